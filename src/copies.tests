import ./samples { code_of, groups_of }

const rows = "title,old,new\n12,104,1204\n12,105,5\n"

fn copies_of(texts: [Str]) -> List<Text> {
  code = code_of(rows, texts)
  groups = groups_of(code)
  code.titles.map(title => conformed(title, groups).into_text() else panic("it's still UTF-8"))
}

test "a copy keeps its byte order mark, line endings and headings" {
  expect copies_of(["\u{feff}TITLE 12\r\n§ 104. Café.\rSee §\r\n104.\n§ 105. B. See § 105"])
    == ["\u{feff}TITLE 12\r\n§ 104. Café.\rSee §\r\n1204.\n§ 105. B. See § 5"]
}

test "a copy has replacements that the list gives out of order" {
  expect copies_of(["TITLE 12\nSee § 104.\n§ 1. A. See § 105.\nChapter 2. B\nSee § 104."])
    == ["TITLE 12\nSee § 1204.\n§ 1. A. See § 5.\nChapter 2. B\nSee § 1204."]
}

// Words that no copy changes. A title may repeat a heading, or go back outside any section.
table Kept  | text: Str {
  first     | "\n\n§ 1. Café.\n"
  moved     | "\r\n\r\n§ 104. Fees.\r\n"
  chapter   | "\n\nChapter 2. Boats\n\n"
  struck    | "Strike “§ 104 of title 12”. "
  longer    | "See § 1041 of title 12. "
  elsewhere | "See § 105 of title 7.\u{a0} "
}

table Cited | before: Str                           | after: Str {
  grown     | "See § 104(a) of title 12. "          | "See § 1204(a) of title 12. "
  shrunk    | "See section\r\n105 of title 12.\r\n" | "See section\r\n5 of title 12.\r\n"
  list      | "See Title 12, §§ 104 and 105. "      | "See Title 12, §§ 1204 and 5. "
  checked   | "See § 104, title 12. "               | "See § 1204, title 12. "
  range     | "See §§ 104 to 105 of title 12. "     | "See §§ 5 to 1204 of title 12. "
  reworded  | "See §§ 1 to 104 of title 12. "       | "See §§ 1 and 1204 of title 12. "
}

type Piece = kept(Kept) | cited(Cited)

// Returns a title, and what its copy should be.
fn written(heading: Str, pieces: [Piece]) -> (Text, Text) {
  var before = Text(heading), after = Text(heading)
  for piece in pieces {
    match piece {
      :kept(words) => {
        before.add(words.text)
        after.add(words.text)
      }
      :cited(words) => {
        before.add(words.before)
        after.add(words.after)
      }
    }
  }

  (before, after)
}

test "each copy has its own title's replacements, and no other change" (
  first: List<Piece>,
  second: List<Piece>,
) {
  (a, b) = (written("TITLE 12\n\n", first), written("\u{feff}TITLE 30\r\n\r\n", second))
  expect copies_of([a.0, b.0]) == [a.1, b.1]
}
