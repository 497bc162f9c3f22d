// Points out what may have made the list incomplete or wrong, without stopping the sweep.
import ./code { Code }
import ./numbers { Number }
import ./prose { LineCounter }
import ./titles { Title }

fn about_title(title: Title) -> List<Text> {
  var lines = LineCounter()
  var found = title.warnings.map(
    warning => "{title.file_name}:{lines.line_at(title.text, warning.at)}: {warning.doubt.message}"
  )
  if title.passages.all(passage => passage.section is none) {
    found.push("{title.file_name}: it has no section headings, such as \"§ 12-104.\"")
  }

  found
}

fn missing_title(code: Code, number: Number) -> Text {
  advice = match code.changes.numbering {
    :across_code => " (if {number} isn't a title, give the table a title column)"
    :within_title => ""
  }

  "the table renumbers title {number}, which isn't among the files{advice}"
}

pub fn find_all(code: Code) -> List<Text> {
  var found = code.titles.flat_map(title => about_title(title))
  for number in code.renumbered_titles {
    if not code.titles.any(title => title.number == number) {
      found.push(missing_title(code, number))
    }
  }

  for place in code.shared_places() {
    number = code.changes.full_number(place)
    found.push("more than one section of title {place.title} would be numbered {number}")
  }

  found
}
