// The bill of conforming amendments, which makes the list's replacements and renumbers the
// sections.
import printf
import ./code { Code }
import ./numbers { Section }
import ./renumbering { Renumbering }
import ./report { Group }
import ./sweep { Check }
import ./wording

const opening = "Each amendment refers to the code as it stood before this act.\n"

fn quoted(words: Str) -> Text { "“{printf.replace_control_chars(words)}”" }

fn check_lines(checks: [Check]) -> Text {
  checks.map(check => "    [Check: {check.message}]\n").join("")
}

fn name_of(changes: Renumbering, section: Section) -> Text {
  "{changes.full_number(section)} of title {changes.title_text(section.title)}"
}

fn renumbering_text(changes: Renumbering) -> Text {
  var out = "These sections are renumbered, all at once:\n"
  for index, move in changes.moves {
    (from, to) = (name_of(changes, move.from), name_of(changes, move.to))
    out.add("  ({index + 1}) Section {from} becomes section {to}.\n")
  }

  out
}

// An amendment has to name a section, so a citation outside any is left to the drafter.
fn not_drafted_text(groups: [Group]) -> Text {
  var out = ""
  for group in groups {
    if group.section is not none { continue }
    for entry in group.citations {
      (words, replacement) = (wording.plain(entry.text), wording.plain(entry.replacement))
      if words == replacement { continue }
      change = "{quoted(words)} to {quoted(replacement)}"
      out.add("[Not drafted: title {group.title}, line {entry.line}: {change}]\n")
      out.add(check_lines(entry.checks))
    }
  }

  out
}

// The groups are the code's list.
pub fn draft(code: Code, groups: [Group]) -> Text {
  var provisions: List<Text> = [opening]
  if not code.changes.moves.is_empty() { provisions.push(renumbering_text(code.changes)) }

  var paragraphs = List<Text>()
  for index, provision in provisions { paragraphs.push("SEC. {index + 1}. {provision}") }
  not_drafted = not_drafted_text(groups)
  if not not_drafted.is_empty() { paragraphs.push(not_drafted) }
  paragraphs.join("\n")
}
