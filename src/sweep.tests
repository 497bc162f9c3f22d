import ./samples { TitleNumber, code_of, findings_of, sweep_among_three }

const moved = "old,new\n12-104,12-204\n12-105,12-205\n"

fn findings_in(text: Str) -> List<Finding> { findings_of(code_of(moved, [text])) }

fn in_section(words: Str, number: Str = "12-101") -> Text { "TITLE 12\n§ {number}. A.\n{words}" }

fn cited(words: Str) -> List<Text> {
  text = in_section(words)
  findings_in(text).map(finding => finding.span.of(text))
}

test "a finding has its section, its offsets and its replacement" {
  [finding] = findings_in(in_section("See § 12-104(a).")) else panic("not one finding")
  expect finding.section == Number("12-101")
  expect finding.span == Span { start: 27, end: 39 }
  expect finding.replacement == "§ 12-204(a)"
  expect finding.checks.is_empty()
}

test "a heading isn't a citation" { expect findings_in(in_section("", "12-104")).is_empty() }

test "a number matches only whole" {
  expect cited("See section {each("12-1041", "112-104", "12-104a", "12-104.1", "12-104-1")}.")
    .is_empty()
}

test "only an amending instruction hides what it quotes" {
  expect cited(`Section 12-105 is amended by striking "section 12-104" and inserting "§ 12-105".`)
    == ["Section 12-105"]
  expect cited(`Section 12-105 "Under section 12-104" is amended.`) == ["Section 12-105"]
  expect cited(`The term "section 12-104 permit" means a permit.`) == ["section 12-104"]
}

test "a range is found though it names no renumbered section" {
  range = each(
    "§ 12-101 to 12-110",
    "12-101 THROUGH 12-110",
    "§ 12-101–110",
    "§ 12-101 to -110",
    "§§ 101-110",
    "secs. 101 - 110",
  )
  [finding] = findings_in(in_section("See {range}.")) else panic("not one finding")
  expect finding.moves.map(move => "{move.from.number}") == ["104", "105"]
}

fn checks_of(words: Str, number: Str = "12-101") -> List<Check> {
  findings_in(in_section("See {words}.", number))[0].checks
}

test "a doubtful citation is listed, with the doubt" {
  expect checks_of("Form 12-104") == [:no_marker]
  expect checks_of("section 12-104 of the Clean Air Act") == [:names_law]
  expect checks_of("section 104 of such title") == [:title_guessed]
  expect checks_of("sections 12-101 to 12-104") == [:reworded]
  expect checks_of("section 12-104 of this chapter") == [:division]
  expect checks_of("section 12-104 of this chapter", "12-105").is_empty()
}

test "after an act's number, a citation is listed as it is alone, with a check for the law" {
  act = each("ch. ", "Ch.", "c. ", "Pub. L. ", "Pub.\nL. No. ") + each("646", "93-406", "12-\n104")
  lead = "({each("June 25, 1948,", "1990")} {act},{each(" ", "\n")}"
  words = each(
    "§ 104",
    "Sec. 12-104(a)",
    "§§ 104, 105",
    "sections 101 to 110",
    "section 104 of such title",
    "title 12, § 104",
    "12-104",
  )
  [alone] = findings_in(in_section("({words}, 62 Stat. 869.)")) else panic("not one finding")
  start = in_section(lead).size
  expect findings_in(in_section("{lead}{words}, 62 Stat. 869.)")) == [
    Finding {
      ..alone,
      span: Span { start, end: start + words.size },
      checks: Check.all.filter(check => check is :names_law or alone.checks.has(check)),
    },
  ]
}

test "what only looks like an act's number adds no check" {
  lead = each("etc. 5,", "each. 5,", "ch. 646", "ch. 646, and", "ch. 646, § 3; see", "ch.,")
  expect checks_of("{lead} § 104").is_empty()
}

const scraps: List<Text> = [
  "section ",
  "§§",
  "Sec. ",
  " s. ",
  " ss. ",
  "12-104",
  "12-101",
  "12–110",
  "104",
  "12",
  "-",
  "–",
  " to ",
  " to and including ",
  "sections ",
  "subsection ",
  "—",
  "--",
  "105",
  " and ",
  ", ",
  "; ",
  "(a)",
  "(",
  ")",
  " of this title",
  " thereof",
  " of title ",
  "Title ",
  " U.S.C. ",
  " et seq",
  " ch. ",
  "\"",
  "“",
  "”",
  "'",
  "''",
  "’",
  "s",
  "é",
  " strike ",
  ".",
  ". The ",
  " ",
  "\u{a0}",
  "\n",
  "\n\n§ 12-105. ",
]

test "in any jumble, the clues rule out no citation, and no two findings overlap" (
  picks: List<u8>,
) {
  text = in_section(picks.map(pick => scraps[Int(pick) % scraps.size][..]).join(""))
  code = code_of(moved, [text])
  title = code.titles[0]
  var everything = List<Finding>()
  for passage in title.passages {
    found = citations.find_all(text, passage.span, paragraph_labels: title.paragraph_labels)
    later_numbers = checks.later_numbers(found)
    for at, citation in found {
      later = later_numbers.get(at) else []
      everything.push(examine(code, title, passage.section, citation, later) else continue)
    }
  }

  expect findings_in(text) == everything
  expect everything.flat_map(finding => [finding.span.start, finding.span.end]).is_sorted()
}

test "a title in front of a divided list may be meant for the rest of it" {
  text =
    "TITLE 30\n§ 104. A.\nSee " + each("12 U.S.C.", "Title 12,") + " § 103, § 104(a). See § 104."
  code = code_of("title,old,new\n12,104,204", [text])
  [finding] = findings_of(code) else panic("not one finding")
  expect finding.replacement == "§ 204(a)" and finding.checks == [:title_guessed]
}

table Joint     | words: Str      | is_conjunction: Bool {
  comma         | ", "            | false
  comma_section | ", section "    | false
  comma_sec     | ",\nSec. "      | false
  comma_sign    | ", § "          | false
  bare_and      | " and "         | true
  or_section    | ", or section " | true
}

data Link { joint: Joint, number: Cited }

table Cited  | words: Str {
  in_full    | "12-104"
  short      | "105"
  pinpointed | "104(a)"
}

// A citation's words, and whether one of its numbers may be no section.
type Listed = (Text, Bool)

// Says, from the parts that a list is made of, which citations it should give.
fn citations_of(start: Str, is_plural: Bool, links: [Link]) -> List<Listed> {
  is_one_list = is_plural or links.last()?.joint.is_conjunction == true
  var listed: List<Listed> = [(Text(start), false)], has_loose_number = false
  for link in links {
    if not is_one_list and link.joint is :comma_section | :comma_sec | :comma_sign {
      listed.push(("{link.joint.words[2..]}{link.number.words}", false))
      has_loose_number = false
      continue
    }

    edit last = listed[listed.size - 1]
    last.0.add(link.joint.words + link.number.words)
    if link.joint is :comma and link.number is not :in_full { has_loose_number = true }
    last.1 = has_loose_number and not is_plural and not link.joint.is_conjunction
  }

  listed
}

test "a title after a list reaches back only as far as the list does" (links: List<Link>) {
  (start, is_plural) =
    each(("section 104", false), ("§ 12-104", false), ("Sec. 104", false), ("sections 104", true))
  words = "Under {start}" + links.map(link => link.joint.words + link.number.words).join("")
  expected = citations_of(start, is_plural, links)
  for (ending, size) in [
    (" feet apply.", expected.size),
    (" of title 30 apply.", expected.size - 1),
  ] {
    text = in_section(words + ending)
    expect findings_in(text).map(found => (Text(found.span.of(text)), found.checks.has(:no_marker)))
      == expected[..size]
  }
}

test "a pinpoint doesn't cut a citation off from its list or its title" {
  pinpoint = each("(a-1)", " (other than subsection (b))", " (relating to class 1 felonies)")
  expect cited("See sections 101{pinpoint} and 104.") == ["sections 101{pinpoint} and 104"]
  expect cited("See section 104{pinpoint} of title 30.").is_empty()
}

test "the end of the sentence before a citation isn't its title" {
  lead = each("It's as under the 1986 Act. ", "File by 5 P.M. ", "(a) Relation to title 30\n\n")
  expect cited("{lead}Section 12-104 applies.") == ["Section 12-104"]
}

expect checks_of("1976 Code Section 12-104") == [:names_law]

test "a citation that begins a sentence is listed as it is alone, however the last one ends" {
  number = each("5", "30", "1986", "title 30", "chapter 3")
  ending =
    each(". ", " Act. ", " Code.\n", " Fee. ", " A. ", " A.M. ", " P.M.\n", "\n\n", " Code\n\n")
  lead = "It's in {number}{ending}"
  words = each("Section 12-104", "§ 104(a)", "Sections 101 to 110", "Sec. 104 of this title")
  [alone] = findings_in(in_section("{words} will do.")) else panic("not one finding")
  start = in_section(lead).size
  expect findings_in(in_section("{lead}{words} will do."))
    == [Finding { ..alone, span: Span { start, end: start + words.size } }]
}

test "the year of a code's edition is no title" {
  name = each("1976 Code", "2019 Minn. Stat.", "1988 U.S.C.")
  expect checks_of("{name} {each("section 12-104", "12-104")}") == [:names_law]
  expect checks_of("{name} § 104") == [:names_law, :title_guessed]
}

test "a section's number isn't a quantity, whatever word follows it" {
  expect cited("A fee of $5 is due under section 104 per vessel.") == ["section 104"]
  expect cited("Under sections 101 and 104 business owners file.") == ["sections 101 and 104"]
}

test "with a marker of its own, a number before a unit is listed with a check" {
  expect checks_of(each("this section 104 days", "section 101 or section 104 hours")) == [:quantity]
  expect cited("See section 101, 104 {each("days", "per centum", "business\ndays")}.").is_empty()
}

test "this article may be wider than this title" {
  text = "TITLE 30\n§ 30-1. A.\nSee § 12-104 of this article."
  expect findings_in(text).map(finding => finding.replacement) == ["§ 12-204 of this article"]
}

test "a law's name needn't begin with a capital" {
  law = each("the federal Clean Air Act", "the 1990 Act", "the act of June 5, 1990", "42 U.S.C.")
  expect checks_of("section 12-104 of {law}") == [:names_law]
}

test "amending text stays hidden, however it's set and wherever its verb stands" {
  instruction = each(
    `Insert a comma after "section 12-104".`,
    "It is amended by inserting “the term\n“permit”, as in section 12-104,”.",
    `It is amended by striking ""fee" under section 12-104".`,
    `It is amended by striking *"section 12-104"*.`,
    `It is amended, in art. II, by redesignating "section 12-104".`,
  )
  expect cited(instruction).is_empty()
}

expect checks_of("sections 12-104 and 12-110 of this chapter", "12-105") == [:division]

test "this chapter goes unchecked only if the citing section and all that it cites move" (
  has_moved: List<Bool>,
  citing_has_moved: Bool,
) {
  list = has_moved.map(it => if it { "12-105, " } else { "12-110, " }).join("") + "12-104"
  citing = if citing_has_moved { "12-105" } else { "12-101" }
  expect checks_of("sections {list} of this chapter", citing).is_empty()
    == (citing_has_moved and not has_moved.has(false))
}

test "a heading may follow a sentence that ends with a decimal" {
  [finding] = findings_in(in_section("See section 12-9.2.\n§ 12-104. B.\nSee § 12-105."))
    else panic("not one finding")
  expect finding.section == Number("12-104")
}

test "two hyphens between numbers make a range" {
  expect findings_in(in_section("See §§ 104--105.")).map(finding => finding.replacement)
    == ["§§ 204--205"]
}

// Returns each finding's words, replacement, moves and checks.
fn described(words: Str) -> List<Text> {
  text = in_section(words)
  findings_in(text)
    .map(found => "{found.span.of(text)} | {found.replacement} | {found.moves} {found.checks}")
}

test "wherever an em dash joins numbers, two hyphens do the same" {
  marker = each("§§ ", "section ", "12 U.S.C. ", "")
  (first, last) = each(
    ("101", "110"),
    ("12-104", "105"),
    ("12-101(a)", "12-110"),
    ("110", "104"),
    ("101(1)", "(3)"),
  )
  dash = each("—", " — ", "—\n")
  words = "See {marker}{first}{dash}{last}"
    + each(if dash == "—\n" { " apply." } else { "." }, " and 105.", " of title 30.", " days.")
  expect described(words.replace("—", "--")) == described(words).map(it => it.replace("—", "--"))
}

// Sweeps these words in title 2. Three titles each have a 104, which is renumbered in some.
fn findings_among(renumbered: [TitleNumber], words: Str) -> List<Finding> {
  rows = renumbered.map(title => "{title},104,{title}000\n").join("")
  sweep_among_three("title,old,new\n{rows}", words).1
}

// Each goes before a title's number.
const further_off: List<Text> = [
  ", title ",
  ",\nTit. ",
  " in title ",
  ", in Title ",
  ", as amended, of title ",
  ", as added by Pub. L. 93-406 (1974), of chapter 3 of title ",
  " (as added by section 3) of title ",
  "\n(see § 3(a) (and § 101)) (b), of title ",
  " (see section 3), title ",
]

test "a title further off is listed if it's renumbered, and else it's as of such title" (
  renumbered: List<TitleNumber>,
  named: TitleNumber,
) {
  words = "See " + each("section 104(a)", "§§ 101 to 110, inclusive", "Sec. 104 of chapter 3")
  ending = each(further_off.map(lead => "{lead}{named}") + [" thereof"])
  candidates = if renumbered.has(named) and ending != " thereof" { [named] } else { renumbered }
  wanted = findings_among(candidates, "{words} of such title.")
  found = findings_among(renumbered, "{words}{ending}.")
  expect found.map(it => (it.span.end + " of such title".size, it.moves, it.checks))
    == wanted.map(it => (it.span.end, it.moves, it.checks))
}

test "a title that belongs to other words changes nothing" {
  ending = each(
    " title 3",
    " and title 3",
    "; title 3",
    "\n\nIn title 3",
    ", as amended, and applied, of title 3",
    ", as amended. Fees, of title 3",
    ", as amended; fees, of title 3",
    ", as amended), of title 3",
    ", as amended,\n\nof title 3",
    " (see section 3 of title 3",
    " (see section 3) of this title",
  )
  expect findings_among([2, 3], "See section 104{ending}.")
    == findings_among([2], "See section 104.")
}

test "nor does one after a citation that states its own" {
  words = each("section 104 of this title", "section 104 of title 2", "Title 2, section 104")
  expect findings_among([2, 3], "See {words}{each(", title 3", " thereof")}.")
    == findings_among([2], "See {words}.")
}

test "a title in front of a divided list still comes before a mere guess" {
  [finding] =
    findings_among([1, 3], "See 3 U.S.C. § 101, § 104 thereof.") else panic("not one finding")
  expect finding.replacement == "§ 3000"
}

// Each ends a citation that its list may go on after.
table Break    | words: Str {
  this_title   | " of this title"
  this_chapter | " of this chapter"
  this_code    | " of this code"
  named        | " of chapter 3 of title 2"
  such_title   | " of such title"
  further_off  | " in title 2"
  inner        | " (as added by section 3)"
  nested       | "(a) (see § 3 (or 2 U.S.C. 101) and 110)\n(relating to fees)"
  both         | " (see § 3) of this title"
}

table Conjunction | words: Str {
  with_and        | " and "
  with_or         | "\nor "
  with_comma      | ", and "
  with_both       | " and/or\n"
}

test "each number that goes on with a list is listed as if it had a marker, with a check" (
  links: List<(Break, Conjunction)>,
) {
  (number, ending) = (each("104", "101 to 110", "3, 104(a), or 110"), each(".", " of title 2."))
  var bare = "See section 101", marked = "See section 101"
  for (interruption, conjunction) in links {
    bare.add("{interruption.words}{conjunction.words}{number}")
    marked.add("{interruption.words}{conjunction.words}section {number}")
  }

  found = findings_among([2], bare + ending)
  wanted = findings_among([2], marked + ending)
  expect found.size == links.size
  expect found.map(it => (it.span.end - it.span.start + "section ".size, it.moves, it.checks))
    == wanted.map(it => (it.span.end - it.span.start, it.moves, [Check.no_marker] + it.checks))
}

test "but not a quantity, or a number after other words" {
  interruption = each(Break.all).words
  rest = each(" and 104 days", " or 104 percent", " 104", ", 104", "; and 104", " and the 104")
  expect findings_among([2], "See section 101{interruption}{rest}.").is_empty()
  expect findings_among([2], "See section 101 of chapter 3 or 104.").is_empty()
}

test "after a plural marker and parentheses, a list goes on at a comma as it does at and" (
  are_commas: List<Bool>,
) {
  start =
    each("sections 101", "§§ 3, 101", "ss. 101", "3 U.S.C. §§ 3", "section 3 and sections 101")
  interruption = each(Break.inner, Break.nested).words
  number = each("104", "101 to 110", "3, 104(a), or 110")
  var with_commas = "See {start}", with_and = "See {start}"
  for is_comma in are_commas {
    with_commas.add("{interruption}{if is_comma { " ,\n  " } else { " and " }}{number}")
    with_and.add("{interruption} and {number}")
  }

  found = findings_among([2, 3], with_commas)
  expect found.size == are_commas.size and found.all(it => it.checks.has(:no_marker))
  expect found == findings_among([2, 3], with_and)
}

test "no other comma leads on" {
  words = each(
    "section 101 (see §§ 3 and 110), 104",
    "section 101 (see § 3) and 110 (see § 3), 104",
    "sections 101 (see § 3) and section 110 (see § 3), 104",
    "sections 101 (see § 3), 104 days",
    "sections 101 (see § 3) of this title, 104",
    "sections 101 of this title, 104",
    "sections 101 thereof, 104",
    "sections 101 (see § 3) 104",
    "sections 101 (see § 3), through 104",
  )
  expect findings_among([2], "See {words}.").is_empty()
}

test "a number at such a comma is listed even if it looks like a remark" {
  expect cited("See §§ 101 (see § 3), 104, of title 12.") == ["104, of title 12"]
  expect cited("See §§ 101 (see § 3), 104 as amended, of title 12 or 105.") == ["104", "105"]
}

expect cited("See sections 101 (see s. 105), 104.") == ["sections 101 (see s. 105), 104"]

test "such a number doesn't take in the citation after it, or its title" {
  expect cited("See section 101 of title 30 or 104, section 105 of title 30.") == ["104"]
  expect cited("See section 101 of title 30 or 105 U.S.C. 104.").is_empty()
  expect checks_of("section 101 of title 30 or 12-104 of this title") == [:no_marker]
}

test "a title in front may be meant for it too" {
  [finding] = findings_among([3], "See 3 U.S.C. §§ 3 (see § 101) and 110 (see § 101) and 104.")
    else panic("not one finding")
  expect finding.replacement == "3000" and finding.checks == [:no_marker, :title_guessed]
}

// Returns what's listed, with offsets from where these words begin.
fn findings_after(renumbered: [TitleNumber], lead: Str, words: Str) -> List<Finding> {
  findings_among(renumbered, lead + words).map(it => Finding {
    ..it,
    span: Span { start: it.span.start - lead.size, end: it.span.end - lead.size },
  })
}

test "a law's name means the same before a citation as after it" (renumbered: List<TitleNumber>) {
  name = each(
    "Internal Revenue Code ",
    "(Clean Air Act\n",
    "Penal\r\n  Code\u{a0}",
    "Cal. Civ. Code ",
    "Anti-fraud Act ",
    "the Workers’ Act ",
    "REVENUE CODE ",
  )
  words = each("section 104", "§§ 101 to 110", "Sec. 104(a) of chapter 3", "§ 104 of title 3")
  expect findings_after(renumbered, "Under {name}", words)
    == findings_after(renumbered, "Under ", "{words} of the Internal Revenue Code")
}

test "other words before it change nothing" {
  lead = each(
    "as in Code ",
    "the penal Code ",
    "Revenue code ",
    "Revenue Codes ",
    "Revenue Code, ",
    "Revenue Code. ",
    "Revenue Code\n\n",
    "Revenue\n\nCode ",
    "Revenue, Code ",
    "the State. Code ",
    "this Act. Code ",
    "Fees.\nCode ",
    "Social Contract ",
    "Revenue (Code ",
  )
  expect findings_after([2], "See {lead}", "§ 104 here")
    == findings_after([2], "See ", "§ 104 here")
}

expect cited("See 6 Del. Code § 104; 12 Del. Code § 105.") == ["12 Del. Code § 105"]

fn with_letters(words: Str) -> Text { words.replace("§§", "ss.").replace("§", "s.") }

test "s. and ss. are read and written as § and §§ are" {
  lead = each("See ", "See\n", "See\u{a0}", "(", "See ch. 5, ", "Title 12, ", "12 U.S.C. ")
  words = each(
    "§ 104",
    "§104(a)",
    "§\n12-104",
    "§§ 101-110",
    "§§ 104 - 105",
    "§ 101 to § 110",
    "§§ 104 to 110 or 3",
    "§ 104, § 105",
    "§ 104; 105; and § 3",
    "section 101 (see § 104)",
    "section 104(a) (but (b) and §§ 3 to 105) (c)",
  )
  ending = each(". Then", " of this title.", " thereof.")

  // "Of this title" overrules a title in front, even past "(see s. 104)".
  is_overruled =
    lead == "Title 12, " and words.starts_with("section") and ending == " of this title."
  wanted = described(if is_overruled { "See {words}{ending}" } else { lead + words + ending })
  expect described(with_letters(lead + words + ending)) == wanted.map(it => with_letters(it))
}

test "so they are in parentheses that a plain list goes on after" {
  text = "See " + each(
    "§§ 101 (as added by § 105) and 104 to 110 of this title",
    "section 104 (see § 3) or § 105 (see § 104), and 104",
    "section 104 (see § 105) of title 30",
  )
  expect described(with_letters(text)) == described(text).map(it => with_letters(it))
}

test "but no number or title is lost to such parentheses" (renumbered: List<TitleNumber>) {
  words = each(
    "sections 101?, 104, and 110",
    "sections 101? through 110",
    "sections 3? and 101 - 110",
    "sections 3? and 101-110",
    "sections 104? and 3 of title 1",
    "sections 104? and 3 of such title",
    "section 104? of the Clean Air Act",
    "section 104? of title 1",
    "1 U.S.C. §§ 3? and 104",
  )
  wanted = findings_among(renumbered, "See " + words.replace("?", " (see rule 3)"))
  found = findings_among(renumbered, "See " + words.replace("?", " (see s. 3)"))
  expect wanted.all(it => found.any(other => other.moves == it.moves))
}

test "no other s is a marker" {
  lead = each("S.", "Ss.", "sS.", "SS.", "owner's.", "owner’s.", "loss.", "U.s.", "5s.", "-s.", "s")
  expect cited("See {lead} 104.").is_empty()
}

test "s. begins no heading, and hides none but a bare number below it" {
  [finding] = findings_in(in_section("Items r. and s.\n§ 12-110. B.\n\ns. 12-104. Fees"))
    else panic("not one finding")
  expect finding.section == Number("12-110") and finding.replacement == "s. 12-204"
}

test "a remark in brackets is read as one in parentheses is" (renumbered: List<TitleNumber>) {
  remark = each("(repealed)", "(now fees)", "(see § 3)", "(see s. 104)", "(see § 104 (fees))")
  words = each(
    "section 104 ?",
    "§§ 101 ?, 104 and 110",
    "§§ 101 ? to 110",
    "section 101 ? or 104",
    "section 104 ? of title 3",
    "3 U.S.C. § 101 ? or § 104",
  )
  wanted = findings_among(renumbered, "See " + words.replace("?", remark))
  found = findings_among(renumbered, "See " + words.replace("?", "[{remark[1..remark.size - 1]}]"))
  expect found.map(it => (it.span, it.moves, it.checks))
    == wanted.map(it => (it.span, it.moves, it.checks))
}

test "a comma between a code's name and a marker changes nothing" (renumbered: List<TitleNumber>) {
  name = each("3 U.S.C.", "3 USC", "3 Del. C.", "1976 Code", "5 P.M.", "§ 101 and 3 U.S.C.")
  words = each("sec. 104", "§§ 101-110", "section 101 or § 104", "s. 104(a)")
  expect findings_among(renumbered, "See {name},{each(" ", "\n")}{words}.")
      .map(it => (it.span.end, it.moves, it.checks))
    == findings_among(renumbered, "See {name}  {words}.")
      .map(it => (it.span.end, it.moves, it.checks))
}

test "but a title after the comma's citation still stands" {
  expect cited("Unlike 42 U.S.C., section 104 of this title applies.")
    == ["section 104 of this title"]
  expect cited("Under 12 U.S.C., 104 owners file.").is_empty()
}
