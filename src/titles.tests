fn title_of(text: Str) -> Title {
  read(text, "title-1.txt") else panic("the name has a number")
}

fn outline(text: Str) -> List<Text> {
  title_of(text).passages.filter_map(passage => {
    words = passage.span.of(text).trim()
    section = if passage.section is some(number) { "{number}" } else { "-" }
    if words.is_empty() { none } else { "{section}: {words}" }
  })
}

test "a title's number comes from its heading, or else from its file's name" {
  expect read("The Code\n\nTITLE 12. COURTS\nTitle 3\n", "title-5.txt")?.number == Number("12")
  name = each("code/title-05.txt", "Title_5", "title5.txt", "5.txt")
  expect read("§ 1. Fees.\nTitle 12\n", name)?.number == Number("5")
  expect read("§ 1. Fees.", each("courts.txt", "12/civil.txt")) is none
}

test "text belongs to the section above it, until the chapter ends" {
  expect outline("Preface.\n§ 1. A.\nArticle I\nB.\nCHAPTER 2\nC.\n§ 2. D.")
    == ["-: Preface.", "1: . A.", "1: B.", "-: C.", "2: . D."]
}

test "amending text is left out, and so are the headings in it" {
  text = "§ 1. It is amended to read:\n\"§ 7. A.\n\"§ 8. B.\" C."
  expect outline(text) == ["1: . It is amended to read:", "1: C."]
  expect title_of(text).warnings.is_empty()
}

test "a quotation that's never closed hides nothing" {
  text = "§ 1. Strike \"a.\n§ 2. B."
  expect outline(text) == ["1: . Strike \"a.", "2: . B."]
  expect title_of(text).warnings == [Warning { at: 13, doubt: :unclosed_quotation }]
}

test "a quotation that hides a heading is pointed out" {
  expect title_of("§ 1. Strike \"a.\n§ 2. A 6\" pipe.").warnings
    == [Warning { at: 13, doubt: :quoted_heading }]
}

test "a section's body runs from its designation to the next section or chapter" {
  text =
    "Preface.\n§ 1. A.\nArticle I\nStrike \"B.\n§ 7. C.\"\n§ 1 D.\nCHAPTER 2\nE.\nCHAPTER 3\n§ 2."
  expect title_of(text).bodies.map(body => "{body.section}:{body.span.of(text)}")
    == ["1:. A.\nArticle I\nStrike \"B.\n§ 7. C.\"\n", "1: D.\n", "2:."]
}

table Caption | words: Str {
  plain       | ". Fees."
  no_period   | " Fee defined"
  curly       | " “Fee” defined"
  straight    | " \"Late fee\" defined."
  single      | " ‘Fee’ and ‘toll’ defined"
  typed       | " ``Fee'' defined"
  after_dash  | " — “Fee” defined"
}

table LastLine | words: Str {
  sentence     | "A fee is due."
  place        | "It is paid in Washington, D.C."
  country      | "It is paid in the U.S."
  evening      | "It is due by 5 p.m."
  morning      | "It is due at 9:30 A.M. \r"
  unspaced     | "It is due by 5p.m."
  amending     | "It is amended by striking “a”."
}

test "each heading begins its own section, whatever its caption and the sentence above it" (
  sections: List<(Caption, LastLine)>,
) {
  marker = each("§ ", "Section ")
  var text = "", expected = List<Text>()
  for index, (caption, last_line) in sections {
    text.add("{marker}{index + 1}{caption.words}\n{last_line.words}\n")
    expected.push("{index + 1}")
  }

  expect (text, title_of(text).bodies.map(body => "{body.section}")) == (text, expected)
}

test "but a citation below a code's name, or before a quoted term, begins none" {
  words = each(
    "See {each("12 U.S.C.", "C.R.S.", "12 D.C.", "N.D.C.C.")}\n§ 104. It applies.",
    "Section 104 “plans” are exempt.",
    "Section 104 “Fees” applies{each(" ", "\n")}to boats.",
    "Section 104 “Fees” of the\nCode is amended.",
  )
  expect title_of("§ 1. Fees.\n{words}").bodies.size == 1
}
