// Points out what may have made the list incomplete or wrong, without stopping the sweep.
import ./code { Code }
import ./numbers { Number, Section }
import ./prose { LineCounter }
import ./titles { Title }

// Returns the sections that have headings, in the order of the text. Some are repeated.
fn headed_sections(code: Code, title: Title) -> List<Section> {
  title.passages.filter_map(
    passage => passage.section.map(number => code.changes.numbering.locate(title.number, number))
  )
}

fn as_decimal(section: Section) -> Number { Number("{section.number}", :decimal) }

// Points out the first heading that's out of order, and wouldn't be with --decimal.
fn about_order(code: Code, title: Title) -> Text? {
  sections = headed_sections(code, title)
  for index in 1..sections.size {
    (above, below) = (sections[index - 1], sections[index])
    if below < above and as_decimal(above) < as_decimal(below) {
      pair = "{code.changes.full_number(below)} follows {code.changes.full_number(above)}"
      return "{title.file_name}: section {pair}, so this code may need --decimal"
    }
  }

  none
}

fn about_title(code: Code, title: Title) -> List<Text> {
  var lines = LineCounter()
  var found = title.warnings.map(
    warning => "{title.file_name}:{lines.line_at(title.text, warning.at)}: {warning.doubt.message}"
  )
  if title.passages.all(passage => passage.section is none) {
    found.push("{title.file_name}: it has no section headings, such as \"§ 12-104.\"")
  }

  if about_order(code, title) is some(warning) { found.push(warning) }
  found
}

fn missing_title(code: Code, number: Number) -> Text {
  advice = match code.changes.numbering {
    :across_code => " (if {number} isn't a title, give the table a title column)"
    :within_title => ""
  }

  "the table renumbers title {number}, which isn't among the files{advice}"
}

// A row for a section that has no heading may be mistyped.
fn missing_sections(code: Code, title: Title) -> List<Text> {
  headed = Set.of(headed_sections(code, title))
  code.changes.moves
    .filter(move => move.from.title == title.number and not headed.has(move.from))
    .map(move => code.changes.full_number(move.from))
    .map(number => "title {title.number} has no section {number}, which the table renumbers")
}

pub fn find_all(code: Code) -> List<Text> {
  var found = code.titles.flat_map(title => about_title(code, title))
  for number in code.renumbered_titles {
    if code.titles.first_where(title => title.number == number) is some(title) {
      found.append(missing_sections(code, title))
    } else {
      found.push(missing_title(code, number))
    }
  }

  for place in code.shared_places() {
    number = code.changes.full_number(place)
    found.push("more than one section of title {place.title} would be numbered {number}")
  }

  found
}
