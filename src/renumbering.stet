// The drafter's table from old section numbers to new ones.
import csv
import ./numbers { Number, Order, Section }

pub type Numbering =
  | across_code   // 12-104 is section 104 of title 12
  | within_title  // each title may have a section 12-104 of its own

// Returns the section that a heading in this title stands for. In title 12, that may be written as
// either 12-104 or 104.
pub fn Numbering.locate(self, title: Number, number: Number) -> Section {
  if self is :across_code and number.split_title() is some(section) and section.title == title {
    return section
  }

  Section { title, number }
}

pub data Move { from: Section, to: Section }

pub type Renumbering {
  pub readonly numbering: Numbering,
  pub readonly order: Order,
  pub readonly moves: List<Move>,
  spellings: Map<Number, Text>,  // each title as the table first writes it, such as 46b or 05
}
  claim spell_their_titles(@spellings)
  claim every i in 0..@moves.size {
    every j in i..@moves.size { @moves[i].from <= @moves[j].from }
  }

pub fn Renumbering.title_text(self, title: Number) -> Text {
  claim title.is_spelled(result)

  @spellings.get(title) else "{title}"
}

// Returns the number by which the table, and the report, know a section.
pub fn Renumbering.full_number(self, section: Section) -> Text {
  match @numbering {
    :across_code => "{@title_text(section.title)}-{section.number}"
    :within_title => "{section.number}"
  }
}

spec fn spell_their_titles(spellings: Map<Number, Text>) -> Bool {
  every title, text in spellings { Number.of_title(text) == title }
}

// Returns the renumbered sections from `first` to `last`, including both, in order.
pub fn Renumbering.covered(self, first: Section, last: Section) -> List<Move> {
  claim every move in result { @moves.has(move) and first <= move.from <= last }
  claim every move in @moves {
    if first <= move.from <= last { result.has(move) }
  }

  start = @moves.partition_point(move => move.from < first)
  end = @moves.partition_point(move => move.from <= last)
  if start <= end { copy @moves[start..end] } else { [] }
}

// All the rows apply at once, so a section moves only once, even to a number that's renumbered.
pub fn Renumbering.new_place(self, section: Section) -> Section {
  claim if @moves.any(move => move.from == section) {
    @moves.any(move => move.from == section and move.to == result)
  } else {
    result == section
  }

  if @covered(section, section).first() is some(move) { move.to } else { section }
}

pub data BadTable { line: Int, reason: Text }

// With no title, the number has to carry its own.
fn read_section(
  title: Str?,
  cell: Str,
  order: Order,
  line: Int,
  edit spellings: Map<Number, Text>,
) -> Section {
  claim if spell_their_titles(old spellings) { spell_their_titles(spellings) }

  number = numbers.parse_section(cell.trim_prefix("§").trim(), order)
    else fail BadTable { line, reason: "\"{cell}\" isn't a section number" }
  section = if title is some(name) {
    parsed = numbers.parse_title(name)
      else fail BadTable { line, reason: "\"{name}\" isn't a title number" }
    Section { title: parsed, number }
  } else {
    number.split_title() else fail BadTable {
      line,
      reason: "{number} doesn't begin with its title, as 12-104 does, so add a title column",
    }
  }

  spelling = Text(title else number.first_part())
  _ = spellings.get_or_insert(Number.of_title(spelling), spelling)
  section
}

fn cell(rows: csv.Reader, column: Str) -> Str? { (try rows.get(column)).trim() }

fn read_move(rows: csv.Reader, order: Order, edit spellings: Map<Number, Text>) -> Move {
  claim if spell_their_titles(old spellings) { spell_their_titles(spellings) }

  (some(old_number), some(new_number)) =
    (cell(rows, "old"), cell(rows, "new")) else panic("the header was checked")
  title = cell(rows, "title")
  new_title = if cell(rows, "new_title") is some(name) and name != "" { name } else { title }
  Move {
    from: read_section(title, old_number, order, rows.line, edit spellings),
    to: read_section(new_title, new_number, order, rows.line, edit spellings),
  }
}

// An unknown column is refused, since a misspelled `title` would change what every row means.
fn read_header(names: [Text]) -> Numbering {
  match names.sorted().join(",") {
    "new,old" => :across_code
    "new,old,title" | "new,new_title,old,title" => :within_title
    else => fail BadTable {
      line: 1,
      reason: "the first row has to be old,new or title,old,new or title,old,new_title,new",
    }
  }
}

fn read_rows(text: Str, order: Order) -> Renumbering {
  var rows = csv.named_reader(text, csv.guess_separator(text))
  rows.rename_columns(name => name.trim().lower_ascii())
  numbering = read_header(rows.names)

  var places = Map<Section, Section>(), spellings = Map<Number, Text>()
  while rows.next() {
    if rows.row.all(each_cell => each_cell.is_blank()) { continue }
    move = read_move(rows, order, edit spellings)
    if places.get(move.from) is some(earlier) and earlier != move.to {
      old_number = cell(rows, "old") else panic("the header was checked")
      reason = "{old_number} already has another new number"
      fail BadTable { line: rows.line, reason }
    }

    places[move.from] = move.to
  }

  var moves = places.map((from, to) => Move { from, to })
  moves.retain(move => move.from != move.to)
  moves.sort_with((a, b) => a.from < b.from)
  Renumbering { numbering, order, moves, spellings }
}

pub fn parse(text: Str, order: Order = :whole) -> Renumbering {
  read_rows(text, order) catch csv.ParseError(e) {
    fail BadTable { line: e.line, reason: "{e.kind.message()}" }
  }
}
