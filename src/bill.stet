// The bill of conforming amendments, which makes the list's replacements and renumbers the
// sections.
import ./code { Code }
import ./numbers { Section }
import ./renumbering { Renumbering }

const opening = "Each amendment refers to the code as it stood before this act.\n"

fn name_of(changes: Renumbering, section: Section) -> Text {
  "{changes.full_number(section)} of title {changes.title_text(section.title)}"
}

fn renumbering_text(changes: Renumbering) -> Text {
  var out = "These sections are renumbered, all at once:\n"
  for index, move in changes.moves {
    (from, to) = (name_of(changes, move.from), name_of(changes, move.to))
    out.add("  ({index + 1}) Section {from} becomes section {to}.\n")
  }

  out
}

pub fn draft(code: Code) -> Text {
  var provisions: List<Text> = [opening]
  if not code.changes.moves.is_empty() { provisions.push(renumbering_text(code.changes)) }

  var paragraphs = List<Text>()
  for index, provision in provisions { paragraphs.push("SEC. {index + 1}. {provision}") }
  paragraphs.join("\n")
}
