// Small codes for the other tests.
import ./clues { Clues }
import ./code { Code }
import ./numbers { Order }
import ./renumbering
import ./report { Group }
import ./sweep { Finding }
import ./titles

// Each text is a title, with its heading.
pub fn code_of(table_text: Str, texts: [Str], order: Order = :whole) -> Code {
  changes = renumbering.parse(table_text, order) catch e { panic("the table is wrong: {e.reason}") }
  Code(
    texts.map(text => titles.read(text, "", order) else panic("the title has no heading")),
    changes,
  )
}

// Returns a heading for each of these sections, which are separated by spaces.
pub fn headings_of(sections: Str) -> Text {
  sections.words().map(number => "§ {number}. Caption.\n").join("")
}

// Returns the text of a title that has these sections. Words that are added go in the last.
pub fn title_with(title: Str, sections: Str) -> Text { "TITLE {title}\n" + headings_of(sections) }

fn clues_of(code: Code) -> Clues { Clues.of(code.changes) else panic("the table is small") }

// Sweeps the title with this index.
pub fn findings_of(code: Code, index: Int = 0) -> List<Finding> {
  sweep.sweep(code, clues_of(code), code.titles[index])
}

// Returns the whole code's list.
pub fn groups_of(code: Code) -> List<Group> { report.gather(code, clues_of(code)) }

// Returns the words of each citation that's listed in the code's first title.
pub fn listed_in(code: Code) -> List<Text> {
  findings_of(code).map(finding => finding.span.of(code.titles[0].text))
}

pub type TitleNumber = Int where 1 <= it <= 3

// Sweeps these words at the end of title 2, and returns its text too. Titles 1, 2 and 3 each have
// sections 3, 101, 104 and 110.
pub fn sweep_among_three(table_text: Str, words: Str) -> (Text, List<Finding>) {
  texts = ["1", "2", "3"].map(title => title_with(title, "3 101 104 110"))
  text = texts[1] + words
  (text, findings_of(code_of(table_text, [texts[0], text, texts[2]]), 1))
}
