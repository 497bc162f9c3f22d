fn quoted(text: Str) -> List<Text> {
  find_all(text).map(quotation => match quotation.closing {
    some(closing) => text[quotation.opening.end..closing.start]
    none => "unclosed"
  })
}

test "every quotation of an instruction is amending text" {
  instruction = each(
    `Section 5 is amended by striking "a" and inserting "b".`,
    `Section 5 is amended in the matter preceding "a" by changing it to "b".`,
    `Sec. 5 shall be amended so that "a" becomes "b".`,
    `Amend section 5 by changing “a” to “b”.`,
    `In subsection (c), strike out the words 'a' and put 'b'.`,
    `(2) by adding at the end the following new subsection (e): "a"; and (3) by deleting "b".`,
    `The words "a" are hereby struck, and "b" takes their place.`,
    `In paragraph (2), "a" is changed to "b".`,
    `Section 5 shall read as follows: "a" and "b".`,
    `Section 5 is amended as follows. (1) In paragraph (2), "a" becomes "b".`,
    `For "a" substitute "b".`,
    "Section 5 is renumbered to read as follows:\n\"a\"\n\"b\"",
  )
  expect quoted(instruction) == ["a", "b"]
}

// Each is the part of a sentence that makes it an instruction, with the quotation that it needs.
const instructions: List<Text> = [
  `insert "v"`,
  `substitute the words "v"`,
  `"v" is struck`,
  `"v", wherever it appears in subsection (b), is struck`,
  `after "v", insert a comma`,
  `insert a comma after "v"`,
  `strike the dash before the word "v"`,
  `section 5 is amended, as to "v"`,
  `this act amends section 5, as to "v"`,
  `as to "v", section 5 is hereby amended`,
  `section 5 is repealed and reenacted as follows: "v"`,
  `sections 5 and 6 are repealed and re-enacted as follows: "v"`,
  `section 5 reads as rewritten: "v"`,
  "sections 5 and 6 read as\nrewritten: \"v\"",
]

// Each is a part of a sentence that gives no instruction by itself.
table Aside | words: Str                                       | quoted: Str {
  plain     | `near "a"`                                       | "a"
  curly     | "near\n“b”"                                      | "b"
  sentences | `near "One. Two."`                               | "One. Two."
  nested    | `near "the 'c' fee"`                             | "the 'c' fee"
  of_a_law  | `near 'd' in 12 U.S.C. § 5 or Pub. L. 93-406`    | "d"
  of_a_part | `near "e" in tit. V, subch. II, pt. B or art. I` | "e"
}

// No quotation of these is amending text.
const neighbors: List<Text> = [
  "",
  `The term "n" means a fee.`,
  `"N" means a fee.`,
  `A sign says "No."`,
  `A sign says "It is amended", or "n".`,
]

test "an instruction hides all its quotations wherever its verb stands, and no others" (
  before: List<Aside>,
  after: List<Aside>,
) {
  parts = before.map(aside => Text(aside.words))
    + [each(instructions)]
    + after.map(aside => Text(aside.words))
  text = "{each(neighbors)} Here, {parts.join(", ")}, too. A fee is \"n\"."
  expect quoted(text)
    == before.map(aside => Text(aside.quoted)) + ["v"] + after.map(aside => Text(aside.quoted))
}

test "other quotations aren't" {
  sentence = each(
    `The term "section 5 permit" means a permit to replace a well.`,
    `In the Act, as amended, "permit" has its usual meaning.`,
    `A notice to replace a well shall read as follows: "See section 5."`,
    `The plan may be amended by a notice headed "Section 5".`,
    `In the Act, as repealed and reenacted, "permit" has its usual meaning.`,
    `The term "fee", added in 1990, means a toll.`,
    `Take the "fee", add the tax, and pay it.`,
    `The board may add a fee for "late filing".`,
    `It (1) isn't a "fee"; (2) is added to the tax.`,
  )
  expect quoted(sentence).is_empty()
}

test "an instruction ends with its sentence" {
  expect quoted(`It is amended by striking "a". The term "b" means c.`) == ["a"]
  expect quoted(`It is amended by adding "a." The term "b" means c.`) == ["a."]
  expect quoted(`Strike "One. Two." and, in Sec. 5, "b".`) == ["One. Two.", "b"]
}

test "and it begins with its sentence" {
  expect quoted(`"A" means a fee.` + each(" ", "\n## ") + `"B" is struck.`) == ["B"]
}

test "a quotation straight after an instruction is its text" {
  lead = each("It is amended by adding a rule.", "Insert the following.")
  expect quoted("{lead}\n\"(a) One.\"\n\"(b) Two.\"") == ["(a) One.", "(b) Two."]
}

expect quoted(`The bill "After 'a', insert 'b'" and the "c" bill failed.`) == ["a", "b"]
expect quoted(`Insert "the term "a" and 'b' here".`) == [`the term "a" and 'b' here`]
expect quoted(`Strike "a and add "b".`) == ["unclosed", "b"]

test "an apostrophe before a quotation doesn't leave part of it out" {
  text = `It is amended, as of the '90s, by striking "the owners' duty under section 5".`
  expect quoted(text) == [`90s, by striking "the owners' duty under section 5`]
}

test "and one inside it doesn't hide what follows" {
  expect quoted(`Strike "the '90s". See section 5 for the owners' duty.`) == ["the '90s"]
}

table Marks | left: Str | right: Str {
  straight  | "\""      | "\""
  curly     | "“"       | "”"
  typed     | "``"      | "''"
}

// Each is a sentence with a quotation between < and >, and a ~ wherever its line may break.
table Quoting  | words: Str {
  before_comma | "It is known as the~<Fee~Act>, and applies."
  before_stop  | "It is known as the~<Fee~Act>. It applies."
  around_stop  | "It is known as the~<Fee~Act.> It applies."
  defining     | "In this part,~<covered~plan> means a plan."
  after_colon  | "In this part:~<Plan>, as a noun, means a plan."
  in_remark    | "A fee (called a~<Toll>) is due."
  two          | "The~<Fee Act>, and the~<Toll Act>, apply."
}

data Paragraph { has_label: Bool, sentences: List<(Quoting, Bool)>, is_spaced: Bool }
data Insertion { marks: Marks, begins_line: Bool, first: Paragraph, rest: List<Paragraph> }

fn Paragraph.text(self, marks: Marks) -> Text {
  sentences = @sentences.map(
    ((sentence, is_wrapped)) => sentence.words.replace("~", if is_wrapped { "\n" } else { " " })
  )
  words = (sentences + ["A fee is due."]).join(" ")
  (if @has_label { "(a) {words}" } else { words })
    .replace("<", marks.left)
    .replace(">", marks.right)
}

test "amending text is hidden to its last mark and no further, however its lines break" (
  insertions: List<Insertion>,
) {
  var text = "", expected = List<Text>()
  for insertion in insertions {
    marks = insertion.marks
    var words = insertion.first.text(marks)
    for paragraph in insertion.rest {
      words.add(
        "{if paragraph.is_spaced { "\n\n" } else { "\n" }}{marks.left}{paragraph.text(marks)}"
      )
    }

    text.add("It is amended by adding:{if insertion.begins_line { "\n" } else { " " }}")
    text.add("{marks.left}{words}{marks.right}\nA 6\" pipe is a {marks.left}main{marks.right}.\n")
    expected.push(words)
  }

  expect quoted(text) == expected
}
