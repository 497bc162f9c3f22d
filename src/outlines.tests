// Writes lists of paragraphs that end in citations, where a label could pass for more of one.
import ./samples { code_of, listed_in }

// Every number that a paragraph may have is a renumbered section's too.
fn listed(words: Str) -> List<Text> {
  rows = [1, 2, 3, 4, 5, 9, 10, 11, 12, 13, 104].map(number => "12,{number},{number}00\n")
  listed_in(code_of("title,old,new\n{rows.join("")}", ["TITLE 12\n\n§ 7. Fees.\n{words}"]))
}

table Style | labels: Str {
  stopped   | "1. 2. 3. 4. 5."
  longer    | "9. 10. 11. 12. 13."
  closed    | "1) 2) 3) 4) 5)"
  digits    | "(1) (2) (3) (4) (5)"
  letters   | "(a) (b) (c) (d) (e)"
  doubled   | "(y) (z) (aa) (bb) (cc)"
  roman     | "(i) (ii) (iii) (iv) (v)"
  capitals  | "(VII) (VIII) (IX) (X) (XI)"
  inserted  | "(a) (a-1) (a-2) (b) (c)"
  lettered  | "(1) (1a) (1b) (2) (2.5)"
  bare      | "A. B. C. D. E."
}

table Cited | words: Str {
  plain     | "section 104"
  pinpoint  | "section 104(a)"
  several   | "§§ 101 and 104(a), (b)"
  named     | "section 104, subsection 1"
  lettered  | "section 104, subsections A"
  titled    | "section 104 of this title"
  federal   | "12 U.S.C. § 104(a)"
}

table Joint | words: Str {
  comma     | ","
  with_or   | " or"
  comma_and | ", and"
  semicolon | "; or"
  em_dash   | "—"
  to        | " to"
}

table Gap  | words: Str {
  line     | "\n"
  indented | " \r\n\t "
  blank    | "\n\n"
}

table Start | words: Str {
  plain     | " a fee under "
  sentence  | " Of the Fees under "
  noun      | " subsection (b) of "
  remark    | " (Repealed) "
  amending  | " Strike \"a\". Then see "
}

type Paragraphs = List<(Gap, Start, Cited, Joint)> where it.size <= 5

test "no citation takes in the next paragraph's number or label" (
  style: Style,
  paragraphs: Paragraphs,
) {
  labels = style.labels.words().list()
  var text = "Under section 104(a)—", expected: List<Text> = ["section 104(a)"]
  for index, (gap, start, cited, joint) in paragraphs {
    text.add("{gap.words}{labels[index]}{start.words}{cited.words}{joint.words}")
    expected.push(cited.words)
  }

  expect (text, listed(text)) == (text, expected)
}

// Each has a ~ before what could be a paragraph's number or label.
const marked: List<Text> = [
  "section~2",
  "§~2",
  "section 104, subsection~(b)",
  "section 104 of title~12",
  "12 U.S.C.~2",
]

const going_on: List<Text> = [
  "section 104(a) or~(b) of this title",
  "section 104(a),~(b), or (c)",
  "sections 101(a) and~(b)(1) (fees) and 104",
  "sections 101(a)—~(b), 104",
  "section 104 (other than (a) or~(b))",
]

const ending: List<Text> = ["section 101 or~2", "sections 1 to~2", "section 104(a) or~(b)"]

test "a citation still wraps straight below a marker, or where it goes on" {
  words = each(marked + going_on).replace("~", each("\n", "\r\n  "))
  expect listed("1. A.\n11. B.\n(a) See {words}. It applies.") == [words]
}

test "or if the label before it begins no line of the section" {
  words = each(marked + going_on + ending).replace("~", "\n")
  above = each("", "1. A.\n(a) B.\n\n§ 8. Tolls.\n", "1) A, (a) B or\n1.5 C.\n(A) D.\n")
  expect listed("{above}See {words}. It applies.\n1. A.\n(a) B.") == [words]
}

test "a label straight below its number is the citation's only if that goes on" {
  words = each("section 104\n(b) of this title", "sections 101\n(b)(1), 104", "§§ 101\n(b) to 110")
  expect listed("(a) See {words}.") == [words]
  expect listed("(a) See section 104\n(b) {each("Fees", "Of the Fees", "in title 30")}.")
    == ["section 104"]
}

test "a title or a law after a label isn't lost" {
  expect listed("(a) See section 104(a) or\n(b) of title 30.").is_empty()
  words = "section 104(a) or\n(b)"
  expect listed("(a) See {words}{each(" of the Fee Act", " thereof", ", title 12")}.") == [words]
}

test "a number that wraps at its dash stays whole" {
  expect listed("1. See section 104-\n2. It applies.").is_empty()
}
