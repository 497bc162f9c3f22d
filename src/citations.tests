import ./ranges

fn all_in(text: Str) -> List<Citation> { find_all(text, Span { start: 0, end: text.size }) }

fn words_of(text: Str) -> List<Text> { all_in(text).map(citation => citation.span.of(text)) }

fn show(item: Item) -> Text {
  match item {
    :single(only) => "{only.number}"
    :range(first, last) => "{first.number}..{last.number}"
  }
}

fn items_of(text: Str) -> Text {
  all_in(text).map(citation => citation.items.map(item => show(item)).join(" ")).join(" | ")
}

test "each marker introduces a citation" {
  cited =
    each("section ", "Section\n", "SEC. ", "sec.", "§", "§\u{a0}", "subsection ", "") + "12-104"
  expect words_of("See {cited}. Then") == [cited]
}

test "a number is found only whole" {
  expect items_of("section 12-1041, 112-104 and § 12-104.1") == "12-1041 112-104 12-104.1"
  expect items_of("Form A-12-104, x12-104 and intersection 104") == ""
}

test "a pinpoint belongs to its citation" {
  pinpoint = each(
    "(a)(1)",
    " (b)",
    "(a), (b), and (c)",
    "(1)-(3)",
    " (relating to fees)",
    " et seq.",
    ", subsection A, paragraph 2",
  )
  expect words_of("under section 12-104{pinpoint}, a fee") == ["section 12-104{pinpoint}"]
}

expect items_of("section 104 (see section 105)") == "104 | 105"

test "a list is one citation" {
  expect items_of("sections 12-104(a), 12-105, and 12-109") == "12-104 12-105 12-109"
  expect items_of("section 104 or section 105; section 7") == "104 105 | 7"
  expect all_in("section 104, 105, or 106")[0].is_choice
  expect not all_in("sections 104 and 105 or else")[0].is_choice
}

test "a quantity isn't a section" {
  expect items_of("under section 104, 30 days after") == "104"
  expect items_of("from the rate in section 104 to 150 percent") == "104"
  expect items_of("104 of them") == ""
  expect not items_of("a notice under section 12-104 to 500 owners").contains("..")
}

expect items_of("subsection 3 of section 9; subsection 104(a)") == "9 | 104"
expect items_of("section 104 or subsection 2 of this section") == "104"

test "a range has many spellings" {
  joint = each(
    " through ",
    " to ",
    " thru ",
    "–",
    " – ",
    " - ",
    "—",
    "(a) to ",
    " through section ",
    " to and including ",
  )
  end = each("12-108", "108")
  expect items_of("sections 12-104{joint}{end}") == "12-104..{end}"
}

test "a later number may leave out its first part" {
  expect items_of("§§ 12-104, -106, -110 to -115") == "12-104 12-106 12-110..12-115"
  expect items_of("section 104, -5 degrees") == "104"
}

expect words_of("§§ 1 to 5, inclusive, and 9 apply") == ["§§ 1 to 5, inclusive, and 9"]
expect items_of("moved from section 12-110 to section 12-104") == "12-110 12-104"

test "a number with a dash in its middle can be read as a range" {
  for (text, other) in [("§§ 101-110", "101..110"), ("§§ 1–4–1–8", "1-4..1-8"), ("§§ 9-2", "")] {
    range = ranges.as_range(text, :whole, all_in(text)[0].items[0].first())
    expect (range.map(item => show(item)) else "") == other
  }
}

test "a citation stops at the end of the part that's searched" {
  text = "§ 1; § 2 and 3"
  expect find_all(text, Span { start: 5, end: 11 }).map(found => found.span.of(text)) == ["§ 2"]
}

// Expects one citation that takes up all of the text, and returns its scope.
fn scope_of(text: Str) -> Scope {
  sentence = "Under {text}, a fee is due."
  expect words_of(sentence) == [text]
  all_in(sentence)[0].scope
}

test "this title and its parts" {
  cited = each("section 104", "§§ 1 to 5, inclusive,", "sections 12-104(a) and 12-105", "12-104")
  expect scope_of("{cited} of this\ntitle") == Scope { title: :this_title }
  expect scope_of("{cited} of {each("this chapter", "This Part", "part B of this title")}")
    == Scope { title: :this_title, names_division: true }
}

test "a title may be named before or after the numbers" {
  cited = each(
    "section 104 of title 12",
    "section 104 of subchapter II of chapter 3 of Title 12",
    "Title 12, section 104",
    "tit. 12, chapter 3, § 104",
    "12 U.S.C. 104",
    "12 USC § 104(a)",
    "12 Del. C. §§ 104, 105",
  )
  expect scope_of(cited).title is :named(title, _) and title == Number("12")
}

expect scope_of("section 104 of this code") == Scope {}
expect scope_of("section 104 of such title") == Scope { title: :unclear }
expect scope_of("42 U.S.C. 104").names_law

test "the name of a law is noted" {
  law = each(" of the Clean Air Act", " of Public Law 5", " of such Act")
  expect all_in("section 104{law}")[0].scope.title == :unclear
  expect all_in("section 104 of title 5, United States Code")[0].scope.names_law
  expect all_in("a violation under section 104 of the permit")[0].scope == Scope {}
}

test "a neighbor's title isn't taken" {
  expect words_of("under title 5, section 104 of this title") == ["section 104 of this title"]
  expect words_of("section 104 and 42 U.S.C. 1983") == ["section 104", "42 U.S.C. 1983"]
  expect words_of("section 1 of title 2 and section 3") == ["section 1 of title 2", "section 3"]
  expect words_of("WITHIN 30 DAYS UNDER SECTION 104") == ["SECTION 104"]
}

expect items_of("as follows-\n12-104") == "12-104"

test "each side of a comma keeps its own title" {
  first = each("section 104(a)", "Title 12, section 104", "12 U.S.C. § 104", "section 1 or 2")
  second = each("section 105", "sections 105 to 110", "subsection 105(b)") + " of title 30"
  expect words_of("Subject to {first}, {second} applies") == [first, second]
}

test "a part's number isn't left in the middle, so no number is found in the rest of it" {
  number = each("A-12-104", "A12-104", "A–12-104", "A-\n12-104", "II-12-104", "A.12-104")
  expect items_of("section 5 of part {number}") == "5"
  expect scope_of("section 5 of part {number} of title 7").title is :named(title, _)
    and title == Number("7")
}

test "a number with no marker isn't found at the end of a word" {
  expect items_of(
    "section 5 of " + each("this title", "this part-", "title V-") + each("12-104", "12 USC 104")
  ) == "5"
}

expect items_of("§§ 12-101, -104–108, -110") == "12-101 12-104..108 12-110"

expect items_of("subsection (a) of section 9") == "9"

// Each may follow a section's number, or another of these.
table Pinpoint    | words: Str {
  letter          | "(a)"
  digits          | "(12)"
  inserted        | "(a-1)"
  lettered        | "(1-a)"
  decimal         | "(1.5)"
  spaced          | " (b)"
  typeset         | "\u{a0}(b)"
  several         | "(a), (b-2), or (c)"
  remark          | " (relating to fees)"
  wrapped_remark  | "\n  (relating to\nfees)"
  with_number     | " (relating to class 1 felonies)"
  with_pinpoints  | " (other than subsection (b)(1) of this section)"
  named           | ", paragraph (2)"
  named_several   | ", subsections (a) and (b)"
  bare_digits     | ", subsection 1 or 2"
  bare_letters    | ", subsections A, B, and C"
  dotted          | "(1)a."
  dotted_twice    | "(1)b.2."
  dotted_digit    | "(a)1.a."
  dotted_list     | "(1)a., b., or c."
  bracketed       | " [repealed]"
  nested_brackets | " [now part (b) [sic]]"
}

test "no pinpoint changes which sections are cited, or their title" (parts: List<Pinpoint>) {
  pinpoint = parts.map(part => part.words).join("")
  (joint, items) = each((" and ", "101 104"), (", ", "101 104"), (" through ", "101..104"))
  text = "sections 101{pinpoint}{joint}104{pinpoint} of title 30"
  expect items_of(text) == items
  expect scope_of(text).title is :named(title, _) and title == Number("30")
}

test "a citation after a section's number isn't taken for its pinpoint" {
  inner = each("section 104", "§ 104", "12-104", "12-104a", "12 U.S.C. 104")
  (before, after) =
    each((" (", ")"), (" [see ", "]"), (" (see ", ")"), (" (but (a) and ", " apply)"))
  expect words_of("section 101{before}{inner}{after}") == ["section 101", inner]
  expect items_of("section 101, subsection 1 and 12 U.S.C. 104") == "101 | 104"
}

test "nor is the label of the next paragraph" {
  expect words_of("section 101\n(b) Fees") == ["section 101"]
}

expect items_of("sections 10, subsection 1, and 12") == "10 12"
expect items_of("sections 10, subsections 1 and 2, and 12") == "10 12"

expect words_of("Title 30,\n\nsection 104") == ["Title 30,\n\nsection 104"]

test "a law is noted whatever words lead up to its noun, and other things aren't" {
  lead = each("", "the ", "the federal ", "the 1990 ", "said former ", "the state\nclean-air ")
  noun = each("Act", "act of 1969", "code", "law", "statutes", "constitution", "regulations")
  expect all_in("section 104 of {lead}{noun}")[0].scope.names_law
  other = each("permit", "permit under this act", "permit. The act", "permit, as the law allows")
  expect not all_in("section 104 of {lead}{other}")[0].scope.names_law
}

table Entry  | words: Str      | item: Str  | is_citation: Bool {
  number     | "104"           | "104"      | false
  pinpointed | "105(a) or (b)" | "105"      | false
  range      | "106 to 108"    | "106..108" | false
  dashed     | "12-104"        | "12-104"   | true
  marked     | "section 7"     | "7"        | true
}

table Semicolon | words: Str {
  alone         | "; "
  with_and      | ";\nand "
  with_or       | " ; or "
}

// Returns the semicolons that divide a list, by their indexes. A list runs to the first "and" or
// "or" before a third or later entry, unless each has a marker and so is a citation by itself.
fn joining(rest: [(Semicolon, Entry)]) -> Set<Int> {
  var joined = Set<Int>(), since = List<Int>()
  for index, (semicolon, _) in rest {
    since.push(index)
    if since.size < 2 or semicolon is :alone { continue }
    if since.any(at => rest[at].1 is not :marked) { joined.extend(since) }
    since.clear()
  }

  joined
}

test "semicolons make a list only of three or more, with and or or before the last" (
  rest: List<(Semicolon, Entry)>,
) {
  joined = joining(rest)
  var text = "section 7", expected = "7"
  for index, (semicolon, entry) in rest {
    text.add(semicolon.words + entry.words)
    if joined.has(index) {
      expected.add(" {entry.item}")
    } else if entry.is_citation {
      expected.add(" | {entry.item}")
    }
  }

  expect items_of(text) == expected
}

test "such a list has one title, and ends before a quantity" {
  expect scope_of(each("sections 1; 2; and 3 of title 12", "Title 12, §§ 1; 2; 3; or 4")).title
      is :named(title, _)
    and title == Number("12")
  expect items_of("section 101; 104; or 105 days") == "101"
  expect items_of("sections 99, 101; 104; and 105, 106") == "99 101 104 105 106"
}

test "no title reaches across any other semicolon" {
  expect words_of("Title 12, § 1; § 2 of title 30") == ["Title 12, § 1", "§ 2 of title 30"]
  expect all_in("12 U.S.C. § 103; § 104")[1].earlier_title is none
}

expect not all_in("Code Section 104")[0].scope.names_law

table Subsections  | words: Str                 | is_plural: Bool {
  one              | "2"                        | false
  choice           | "1 or 2"                   | false
  with_pinpoints   | "1(a) or 2(b)(1)"          | false
  through          | "1 through 2"              | false
  to               | "1 to 2"                   | true
  including        | "1 to and\nincluding 3"    | true
  hyphen           | "1-3"                      | true
  en_dash          | "9–12"                     | true
  spaced           | "1 - 3"                    | true
  range_first      | "1-3 and 5"                | true
  range_between    | "1, 3-5, and 7"            | true
  range_last       | "1 and 3 to 5"             | true
  inclusive        | "1 to 3, inclusive, and 5" | true
  pinpointed_list  | "1(a), 2, and 3(b)"        | true
  pinpointed_range | "1(a) through 3(b)"        | true
  letters          | "A-C and E"                | true
}

fn Subsections.text(self) -> Text {
  noun = each("subsection", "Subsection", "sub-section", "sub-\n section")
  "{noun}{if @is_plural { "s" } else { "" }} {@words}"
}

test "subsections after a section's number are only its pinpoint" (subsections: Subsections) {
  text = "sections 101, {subsections.text()} and 104 of title 30"
  expect (text, items_of(text)) == (text, "101 104")
  expect scope_of(text).title is :named(title, _) and title == Number("30")
}

test "subsections before their section cite none, though 1-3 could be a section's number" (
  subsections: Subsections,
) {
  (section, cited) =
    each(("this section", ""), ("that\nSection", ""), ("section 101", "101"), ("§ 101", "101"))
  text = "See {subsections.text()}{each(" ", ", ")}of {section}."
  found = all_in(text).filter(it => it.marker is not none or it.items.size > 1)
  expect (text, found.map(it => show(it.items[0])).join(" ")) == (text, Text(cited))
}

test "a subsection with a pinpoint or a dash still cites a section if none follows" {
  number = each("104(a)", "12-104", "12-104(a)")
  rest = each(".", " of this title", " and subsection (b) of this section")
  expect items_of("{each("Subsection", "sub-section")} {number}{rest}") == number.cut('(').0
  expect items_of("subsection 12-104(a) of this section") == "12-104"
}

expect items_of("subsection 2(a) or subsection 3(b) (fees) of this section") == ""
expect items_of("sections 10, subsection 1(a) and 12") == "10 12"
expect words_of("section 10, subsection 1 to 30 days") == ["section 10, subsection 1"]
expect items_of("subsections 12-15(a) and 12-16; subsections 12-10") == "12-15 12-16 | 12-10"

test "to makes a range of unlike numbers, unless one may carry a title or count something" {
  expect items_of("section 105-a to section 107") == "105-a..107"
  expect items_of("section 103 to section 105-1") == "103..105-1"
  expect items_of("section 7 to section 12-104") == "7 12-104"
  expect items_of("section 104-a to 500 owners") == "104-a 500"
}

test "a sentence keeps its period, and a pinpoint keeps its own" {
  cited = "§ 104(a)(1)" + each("a", "b.2", "iv", "a. or b")
  ending =
    each("", " The fee", "\n(2) a fee", "\nb. A fee", "\n\nof fees", "”", ")", " (See below.)")
  expect words_of("See {cited}.{ending}") == [cited]
  rest = each(" applies", ", if due", "; and", ".", ", § 105", "; § 105", " (see s. 3)")
  expect words_of("See {cited}.{rest}")[0] == "{cited}."
}

test "other words after a pinpoint are no such pinpoint" {
  expect words_of("§ 104(a)a., {each("i.e., fees", "A. Smith", "a fee")}") == ["§ 104(a)a."]
  expect items_of("§§ 104(a)1. and 2.5") == "104 2.5"
  expect items_of("§ 104(a)a. or s. 105") == "104 105"
  expect words_of("§ 104(a)and so") == ["§ 104(a)"]
}
