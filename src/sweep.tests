import ./checks
import ./citations
import ./samples { TitleNumber, code_of, findings_of, sweep_among_three }

const moved = "old,new\n12-104,12-204\n12-105,12-205\n"

pub fn findings_in(text: Str) -> List<Finding> { findings_of(code_of(moved, [text])) }

pub fn in_section(words: Str, number: Str = "12-101") -> Text {
  "TITLE 12\n§ {number}. A.\n{words}"
}

pub fn cited(words: Str) -> List<Text> {
  text = in_section(words)
  findings_in(text).map(finding => finding.span.of(text))
}

pub fn checks_of(words: Str, number: Str = "12-101") -> List<Check> {
  findings_in(in_section("See {words}.", number))[0].checks
}

// Returns each finding's words, replacement, moves and checks.
pub fn described(words: Str) -> List<Text> {
  text = in_section(words)
  findings_in(text)
    .map(found => "{found.span.of(text)} | {found.replacement} | {found.moves} {found.checks}")
}

// Sweeps these words in title 2. Three titles each have a 104, which is renumbered in some.
pub fn findings_among(renumbered: [TitleNumber], words: Str) -> List<Finding> {
  rows = renumbered.map(title => "{title},104,{title}000\n").join("")
  sweep_among_three("title,old,new\n{rows}", words).1
}

test "a finding has its section, its offsets and its replacement" {
  [finding] = findings_in(in_section("See § 12-104(a).")) else panic("not one finding")
  expect finding.section == Number("12-101")
  expect finding.span == Span { start: 27, end: 39 }
  expect finding.replacement == "§ 12-204(a)"
  expect finding.checks.is_empty()
}

test "a heading isn't a citation" { expect findings_in(in_section("", "12-104")).is_empty() }

test "a heading may follow a sentence that ends with a decimal" {
  [finding] = findings_in(in_section("See section 12-9.2.\n§ 12-104. B.\nSee § 12-105."))
    else panic("not one finding")
  expect finding.section == Number("12-104")
}

test "a number matches only whole" {
  expect cited("See section {each("12-1041", "112-104", "12-104a", "12-104.1", "12-104-1")}.")
    .is_empty()
}

test "only an amending instruction hides what it quotes" {
  expect cited(`Section 12-105 is amended by striking "section 12-104" and inserting "§ 12-105".`)
    == ["Section 12-105"]
  expect cited(`Section 12-105 "Under section 12-104" is amended.`) == ["Section 12-105"]
  expect cited(`The term "section 12-104 permit" means a permit.`) == ["section 12-104"]
}

test "amending text stays hidden, however it's set and wherever its verb stands" {
  instruction = each(
    `Insert a comma after "section 12-104".`,
    "It is amended by inserting “the term\n“permit”, as in section 12-104,”.",
    `It is amended by striking ""fee" under section 12-104".`,
    `It is amended by striking *"section 12-104"*.`,
    `It is amended, in art. II, by redesignating "section 12-104".`,
  )
  expect cited(instruction).is_empty()
}

test "a range is found though it names no renumbered section" {
  range = each(
    "§ 12-101 to 12-110",
    "12-101 THROUGH 12-110",
    "§ 12-101–110",
    "§ 12-101 to -110",
    "§§ 101-110",
    "secs. 101 - 110",
  )
  [finding] = findings_in(in_section("See {range}.")) else panic("not one finding")
  expect finding.moves.map(move => "{move.from.number}") == ["104", "105"]
}

const scraps: List<Text> = [
  "section ",
  "§§",
  "Sec. ",
  " s. ",
  " ss. ",
  "12-104",
  "12-101",
  "12–110",
  "104",
  "12",
  "-",
  "–",
  " to ",
  " to and including ",
  "sections ",
  "subsection ",
  "—",
  "--",
  "105",
  " and ",
  ", ",
  "; ",
  "(a)",
  "(",
  ")",
  " of this title",
  " thereof",
  " of title ",
  "Title ",
  " U.S.C. ",
  " et seq",
  " ch. ",
  "\"",
  "“",
  "”",
  "'",
  "''",
  "’",
  "s",
  "é",
  " strike ",
  ".",
  ". The ",
  " ",
  "\u{a0}",
  "\n",
  "\n\n§ 12-105. ",
]

test "in any jumble, the clues rule out no citation, and no two findings overlap" (
  picks: List<u8>,
) {
  text = in_section(picks.map(pick => scraps[Int(pick) % scraps.size][..]).join(""))
  code = code_of(moved, [text])
  title = code.titles[0]
  var everything = List<Finding>()
  for passage in title.passages {
    found = citations.find_all(text, passage.span, paragraph_labels: title.paragraph_labels)
    later_numbers = checks.later_numbers(found)
    for at, citation in found {
      later = later_numbers.get(at) else []
      everything.push(examine(code, title, passage.section, citation, later) else continue)
    }
  }

  expect findings_in(text) == everything
  expect everything.flat_map(finding => [finding.span.start, finding.span.end]).is_sorted()
}
