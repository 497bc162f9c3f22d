// The list for the drafter, grouped by the section that contains each citation.
import json { Json }
import printf
import ./checks { Check }
import ./clues { Clues }
import ./code { Code }
import ./prose { LineCounter }
import ./renumbering { Move, Renumbering }
import ./sweep { Finding }
import ./titles { Title }

// The numbers are written as in the table.
pub data Change { title: Text, old_number: Text, new_title: Text, new_number: Text }

pub data Entry {
  line: Int,
  start: Int,
  end: Int,
  text: Text,
  replacement: Text,
  renumbered: List<Change>,
  checks: List<Check>,
}

pub data Group { title: Text, section: Text?, file: Text, citations: List<Entry> }

pub Group is Json { writes_null = true }

fn change_of(changes: Renumbering, move: Move) -> Change {
  Change {
    title: changes.title_text(move.from.title),
    old_number: changes.full_number(move.from),
    new_title: changes.title_text(move.to.title),
    new_number: changes.full_number(move.to),
  }
}

// Whether the entry has the finding's offsets, replacement and checks.
spec fn Entry.shows(self, finding: Finding) -> Bool {
  @start == finding.span.start
    and @end == finding.span.end
    and @replacement == finding.replacement
    and @checks == finding.checks
}

spec fn is_heading_of(heading: Text?, finding: Finding) -> Bool {
  if finding.section is some(number) {
    heading is some(text) and text.bytes == number.written()
  } else {
    heading is none
  }
}

fn group_by_section(changes: Renumbering, title: Title, findings: [Finding]) -> List<Group> {
  // Each finding is listed under its own section, and nothing else is listed.
  claim every finding in findings {
    any group in result {
      is_heading_of(group.section, finding)
        and any entry in group.citations { entry.shows(finding) }
    }
  }

  claim result.sum(group => group.citations.size) == findings.size

  var sections = Map<Text?, List<Entry>>(), lines = LineCounter()
  for index, finding in findings {
    invariant sections.values().sum(entries => entries.size) == index
    invariant every done in 0..index {
      any heading, entries in sections {
        is_heading_of(heading, findings[done])
          and any entry in entries { entry.shows(findings[done]) }
      }
    }

    sections.get_or_insert(finding.section.map(number => "{number}"), []).push(Entry {
      line: lines.line_at(title.text, finding.span.start),
      start: finding.span.start,
      end: finding.span.end,
      text: finding.span.of(title.text),
      replacement: finding.replacement,
      renumbered: finding.moves.map(move => change_of(changes, move)),
      checks: finding.checks,
    })
  }

  sections.map((section, citations) => Group {
    title: "{title.number}",
    section,
    file: title.file_name,
    citations,
  })
}

pub fn gather(code: Code, clues: Clues) -> List<Group> {
  proved require clues.are_for(code.changes)

  code.titles.flat_map(
    title => group_by_section(code.changes, title, sweep.sweep(code, clues, title))
  )
}

// A citation may run over several lines, and is someone else's text.
pub fn one_line(text: Str) -> Text { printf.replace_control_chars(text.words().list().join(" ")) }

fn Change.describe(self) -> Text {
  if @title == @new_title { return "{@old_number} -> {@new_number}" }
  "{@old_number} (title {@title}) -> {@new_number} (title {@new_title})"
}

fn add_entry(edit out: Text, entry: Entry) {
  out.add("  line {entry.line}, bytes {entry.start}-{entry.end}\n")
  out.add("    citation:    {one_line(entry.text)}\n")
  out.add("    replacement: {one_line(entry.replacement)}\n")
  for change in entry.renumbered { out.add("    renumbered:  {change.describe()}\n") }
  for check in entry.checks { out.add("    check:       {check.message}\n") }
}

pub fn as_text(groups: [Group]) -> Text {
  var out = ""
  for group in groups {
    place = if group.section is some(number) { "section {number}" } else { "outside any section" }
    out.add("Title {group.title}, {place} ({one_line(group.file)})\n")
    for entry in group.citations { add_entry(edit out, entry) }
    out.add("\n")
  }

  total = groups.sum(group => group.citations.size)
  to_check = groups.sum(group => group.citations.count(entry => not entry.checks.is_empty()))
  out + "{total.with_noun("citation", "citations")} found, {to_check} to check.\n"
}

// Unlike the text, this has each citation and replacement exactly, with its line breaks.
pub fn as_json(groups: [Group]) -> Text { json.encode(groups) + "\n" }
