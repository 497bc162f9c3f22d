// Carries out printed bills as a clerk would, with none of the bill's code, and compares the
// changes with the list's.
import ./bill
import ./report { Group }
import ./samples { code_of, groups_of }

table Words     | text: Str {
  sign          | "§ 12-104"
  wide_sign     | "§\u{a0}12-104"
  wrapped       | "§\n 12-\n104"
  pinpointed    | "§ 12-104(a)"
  in_this_title | "§ 12-104 of this  title"
  elsewhere     | "§ 12-104 of title 30"
  doubtful      | "§ 12-104 thereof"
  longer        | "§ 12-1041 or § 12-104.1 or § 112-104"
  list          | "§§ 12-104 and 12-105"
  range         | "§§ 12-101 to\n12-110"
  bare          | "12-104"
  bare_list     | "12-104, 12-104, 12-104"
  bare_pair     | "12-104, 12-104"
  resumed       | "§§ 12-101 (see § 12-105), 12-104"
  other         | "§ 12-105"
}

table Frame | before: Str     | after: Str {
  plain     | "See "          | ". "
  own_line  | "\nUnder "      | ".\n"
  struck    | "Strike \""     | "\". "
  in_part   | "\nPart 2. On " | ".\n"
}

table Heading | number: Str {
  first       | "12-101"
  moved       | "12-104"
  last        | "12-110"
}

table Rows | text: Str {
  away     | "12,12-104,12,12-204"
  swapped  | "12,12-104,12,12-105\n12,12-105,12,12-104"
  chained  | "12,12-104,12,12-105\n12,12-105,12,12-106"
  retitled | "12,12-104,14,12-104"
}

data Part { heading: Heading, sentences: List<(Frame, Words)> }

// A change to a section, whose text before it is given in place of an offset.
data Change { section: Text, before: Text, words: Text, replacement: Text }

Change is Ordered

fn flat(text: Str) -> Text {
  "|{text}|".replace("-\n", "-").replace("\u{a0}", " ").words().list().join(" ").trim_chars("|")
}

fn is_joined(text: [u8], at: Int, step: Int) -> Bool {
  byte = text.get(at) else return false
  if byte is '-' | '.' { return text.get(at + step) is some('0'..='9') }
  byte.is_digit() or byte.is_letter() or byte == 0xa7
}

fn places_of(text: [u8], words: [u8]) -> List<Int> {
  var places = List<Int>()
  for at in 0..text.size {
    if text[at..].starts_with(words)
        and not is_joined(text, at - 1, -1)
        and not is_joined(text, at + words.size, 1) {
      places.push(at)
    }
  }

  places
}

fn count_of(word: Str) -> Int? {
  words = [
    "first", "second", "third", "fourth", "fifth", "sixth", "seventh", "eighth", "ninth", "tenth",
  ]
  words.find(word).map(index => index + 1) else word.trim_end_chars(ascii_set("stndrh")).to_int()
}

fn between(line: Str, before: Str, after: Str) -> Str {
  (line.cut_text(before).1 else panic("{line} has no {before}")).cut_text(after).0
}

// Each clause is read by itself, against the section as it stood.
fn carry_out(clause: Str, section: Str, text: Str) -> List<Change> {
  (words, replacement) = (between(clause, "striking “", "”"), between(clause, "inserting “", "”"))
  reach = between(clause, "”", " and inserting")
  var places = places_of(text, words)
  if reach == "" {
    expect places.size == 1
  } else if reach == " each place it appears" {
    expect places.size > 1
  } else {
    counts = reach.words().filter_map(word => count_of(word.trim_suffix(",")))
    expect 1 <= counts.size < places.size and counts.is_sorted()
    places = counts.map(count => places[count - 1])
  }

  places.map(at => Change { section, before: text[..at], words, replacement })
}

fn enacted(printed: Str, sections: Map<Text, Text>) -> List<Change> {
  var changes = List<Change>(), section = ""
  for line in printed.lines() {
    if line.contains(" is amended") { section = between(line, ". Section ", " ") }
    if line.contains("by striking") {
      changes.append(carry_out(line, section, flat(sections[section])))
    }
  }

  changes.sorted()
}

// `section_before` gives, for an offset in the title, the text of its section up to there.
fn listed(groups: [Group], section_before: fn(Int) -> Text) -> List<Change> {
  var changes = List<Change>()
  for group in groups {
    section = group.section else panic("the title begins with a section")
    for entry in group.citations {
      (words, replacement) = (flat(entry.text), flat(entry.replacement))
      before = flat(section_before(entry.start))
      if words != replacement { changes.push(Change { section, before, words, replacement }) }
    }
  }

  changes.sorted()
}

// No change is made twice or rests on another, so this holds as well with any clause deleted.
test "carried out, the bill makes exactly the list's replacements" (parts: List<Part>) {
  var text = "TITLE 12\n", sections = Map<Text, Text>()
  var earlier = List<(Int, Text)>()  // where each body begins, and what its section has above it
  for part in parts {
    text.add("\n§ {part.heading.number}")
    sentences = part.sentences.map(((frame, words)) => "{frame.before}{words.text}{frame.after}")
    body = ". Caption. {sentences.join("")}\n"
    edit section = sections.get_or_insert(part.heading.number, "")
    earlier.push((text.size, section))
    section.add(body)
    text.add(body)
  }

  code = code_of("title,old,new_title,new\n{each(Rows.all).text}", [text])
  groups = groups_of(code)
  expect enacted(bill.draft(code, groups), sections) == listed(groups, at => {
    (start, above) = earlier.last_where(it => it.0 <= at) else panic("it's in a section")
    above + text[start..at]
  })
}
