fn title_of(text: Str) -> Title {
  read(text, "title-1.txt") else panic("the name has a number")
}

fn outline(text: Str) -> List<Text> {
  title_of(text).passages.filter_map(passage => {
    words = passage.span.of(text).trim()
    section = if passage.section is some(number) { "{number}" } else { "-" }
    if words.is_empty() { none } else { "{section}: {words}" }
  })
}

test "a title's number comes from its heading, or else from its file's name" {
  expect read("The Code\n\nTITLE 12. COURTS\nTitle 3\n", "title-5.txt")?.number == Number("12")
  name = each("code/title-05.txt", "Title_5", "title5.txt", "5.txt")
  expect read("§ 1. Fees.\nTitle 12\n", name)?.number == Number("5")
  expect read("§ 1. Fees.", each("courts.txt", "12/civil.txt")) is none
}

test "text belongs to the section above it, until the chapter ends" {
  expect outline("Preface.\n§ 1. A.\nArticle I\nB.\nCHAPTER 2\nC.\n§ 2. D.")
    == ["-: Preface.", "1: . A.", "1: B.", "-: C.", "2: . D."]
}

test "amending text is left out, and so are the headings in it" {
  text = "§ 1. It is amended to read:\n\"§ 7. A.\n\"§ 8. B.\" C."
  expect outline(text) == ["1: . It is amended to read:", "1: C."]
  expect title_of(text).warnings.is_empty()
}

test "a quotation that's never closed hides nothing" {
  text = "§ 1. Strike \"a.\n§ 2. B."
  expect outline(text) == ["1: . Strike \"a.", "2: . B."]
  expect title_of(text).warnings == [Warning { at: 13, doubt: :unclosed_quotation }]
}

test "a quotation that hides a heading is pointed out" {
  expect title_of("§ 1. Strike \"a.\n§ 2. A 6\" pipe.").warnings
    == [Warning { at: 13, doubt: :quoted_heading }]
}

test "a section's body runs from its label to the next section or chapter" {
  text =
    "Preface.\n§ 1. A.\nArticle I\nStrike \"B.\n§ 7. C.\"\n§ 1 D.\nCHAPTER 2\nE.\nCHAPTER 3\n§ 2."
  expect title_of(text).bodies.map(body => "{body.section}:{body.span.of(text)}")
    == ["1:. A.\nArticle I\nStrike \"B.\n§ 7. C.\"\n", "1: D.\n", "2:."]
}
