// The bill of conforming amendments, which makes the list's replacements and renumbers the
// sections.
import printf
import ./checks { Check }
import ./clauses { Amendment, Clause, Edit, Reach }
import ./code { Code }
import ./numbers { Section }
import ./places
import ./prose { Span }
import ./renumbering { Renumbering }
import ./replacements
import ./report { Entry, Group }
import ./titles { Title }
import ./wording { Wording }

const opening = "Each amendment refers to the code as it stood before this act.\n"

fn quoted(words: Str) -> Text { "“{printf.replace_control_chars(words)}”" }

fn check_lines(checks: [Check]) -> Text {
  checks.map(check => "    [Check: {check.message}]\n").join("")
}

const ordinal_words: List<Text> = [
  "first", "second", "third", "fourth", "fifth", "sixth", "seventh", "eighth", "ninth", "tenth",
]

fn ordinal(count: Int) -> Text {
  if ordinal_words.get(count - 1) is some(word) { return word }
  suffix = match count % 10 {
    _ if 11 <= count % 100 <= 13 => "th"
    1 => "st"
    2 => "nd"
    3 => "rd"
    else => "th"
  }

  "{count}{suffix}"
}

fn reach_text(reach: Reach) -> Text {
  match reach {
    :only_place => ""
    :each_place => " each place it appears"
    :ordinals(counts) => {
      list = replacements.join_in_prose(counts.map(count => ordinal(count)), "and")
      " the {list} {if counts.size == 1 { "place" } else { "places" }} it appears"
    }
  }
}

fn clause_text(clause: Clause, ending: Str) -> Text {
  amendment = clause.amendment
  "by striking {quoted(amendment.words)}{reach_text(clause.reach)}"
    + " and inserting {quoted(amendment.replacement)}{ending}\n"
    + check_lines(amendment.checks)
}

// Returns what follows "is amended".
fn clauses_text(all: [Clause]) -> Text {
  if all is [only] { return " {clause_text(only, ".")}" }
  var out = "—\n"
  for index, clause in all {
    ending = match all.size - index {
      1 => "."
      2 => "; and"
      else => ";"
    }

    out.add("  ({index + 1}) {clause_text(clause, ending)}")
  }

  out
}

// A section has several bodies if several headings have its number.
fn clauses_for(code: Code, title: Title, bodies: [Span], entries: [Entry]) -> List<Clause> {
  section = Wording(title.text, bodies)
  spans = entries.map(entry => section.locate(Span { start: entry.start, end: entry.end }))
  edges = places.find_edges(code, title.number, section.text, spans)
  var edits = List<Edit>()
  for index, entry in entries {
    (words, replacement) = (spans[index].of(section.text), wording.plain(entry.replacement))
    if words == replacement { continue }
    amendment = Amendment { words, replacement, checks: entry.checks }
    edits.push(Edit { start: spans[index].start, amendment })
  }

  clauses.gather(section.text, edges, edits)
}

// Returns a provision for each of the title's sections that has something to change.
fn amendments_to(code: Code, title: Title, groups: [Group]) -> List<Text> {
  name = "{title.number}"
  bodies = title.bodies.group_by(body => "{body.section}")
  var provisions = List<Text>()
  for group in groups {
    if group.title != name { continue }
    number = group.section else continue
    all = clauses_for(code, title, bodies[number].map(body => body.span), group.citations)
    if all.is_empty() { continue }
    provisions.push("Section {number} of title {name} is amended{clauses_text(all)}")
  }

  provisions
}

fn name_of(changes: Renumbering, section: Section) -> Text {
  "{changes.full_number(section)} of title {changes.title_text(section.title)}"
}

fn renumbering_text(changes: Renumbering) -> Text {
  var out = "These sections are renumbered, all at once:\n"
  for index, move in changes.moves {
    (from, to) = (name_of(changes, move.from), name_of(changes, move.to))
    out.add("  ({index + 1}) Section {from} becomes section {to}.\n")
  }

  out
}

// An amendment has to name a section, so a citation outside any is left to the drafter.
fn not_drafted_text(groups: [Group]) -> Text {
  var out = ""
  for group in groups {
    if group.section is not none { continue }
    for entry in group.citations {
      (words, replacement) = (wording.plain(entry.text), wording.plain(entry.replacement))
      if words == replacement { continue }
      change = "{quoted(words)} to {quoted(replacement)}"
      out.add("[Not drafted: title {group.title}, line {entry.line}: {change}]\n")
      out.add(check_lines(entry.checks))
    }
  }

  out
}

// The groups are the code's list.
pub fn draft(code: Code, groups: [Group]) -> Text {
  var provisions: List<Text> = [opening]
  for title in code.titles { provisions.append(amendments_to(code, title, groups)) }
  if not code.changes.moves.is_empty() { provisions.push(renumbering_text(code.changes)) }

  var paragraphs = List<Text>()
  for index, provision in provisions { paragraphs.push("SEC. {index + 1}. {provision}") }
  not_drafted = not_drafted_text(groups)
  if not not_drafted.is_empty() { paragraphs.push(not_drafted) }
  paragraphs.join("\n")
}
