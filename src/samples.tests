// Small codes for the other tests.
import ./clues { Clues }
import ./code { Code }
import ./numbers { Order }
import ./renumbering
import ./sweep
import ./titles

// Each text is a title, with its heading.
pub fn code_of(table_text: Str, texts: [Str], order: Order = :whole) -> Code {
  changes = renumbering.parse(table_text, order) catch e { panic("the table is wrong: {e.reason}") }
  Code(
    texts.map(text => titles.read(text, "", order) else panic("the title has no heading")),
    changes,
  )
}

// Returns the text of a title that has these sections, which are separated by spaces.
pub fn title_with(title: Str, sections: Str) -> Text {
  "TITLE {title}\n" + sections.words().map(number => "§ {number}. Caption.\n").join("")
}

// Returns the words of each citation that's listed in the code's first title.
pub fn listed_in(code: Code) -> List<Text> {
  title = code.titles[0]
  sweep.sweep(code, Clues.of(code.changes) else panic("the table is small"), title)
    .map(finding => finding.span.of(title.text))
}
