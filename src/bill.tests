import ./numbers { Order }
import ./samples { code_of, groups_of }

// Returns what follows SEC. 1.
fn drafted(table_text: Str, texts: [Str], order: Order = :whole) -> Text {
  first = "SEC. 1. Each amendment refers to the code as it stood before this act.\n"
  code = code_of(table_text, texts, order)
  draft(code, groups_of(code)).strip_prefix(first) else panic("it has no SEC. 1")
}

test "with no row that changes something, nothing is renumbered" {
  expect drafted(each("old,new\n", "old,new\n12-104,12-104\n"), []) == ""
}

test "rows are in the order of their old titles and numbers, and spelled as in the table" {
  rows = "title,old,new_title,new\n46b,10,05,3\n46b,9,,11\n7,200,,1\n7,5,7,5\n"
  expect drafted(rows, []) == """

    SEC. 2. These sections are renumbered, all at once:
      (1) Section 200 of title 7 becomes section 1 of title 7.
      (2) Section 9 of title 46b becomes section 11 of title 46b.
      (3) Section 10 of title 46b becomes section 3 of title 05.

    """
}

test "--decimal decides that order" {
  rows = "old,new\n12-9.2,12-1\n12-9.185,14-2\n"
  (order, first) = each((Order.whole, "12-9.2"), (Order.decimal, "12-9.185"))
  expect drafted(rows, [], order).contains("(1) Section {first} of title 12 becomes")
}

const swap_rows = "title,old,new\n12,104,105\n12,105,104\n"

test "a citation outside any section gets a line after the bill, unless it stays the same" {
  title_12 =
    "TITLE 12\nSee §\n 104 and\n§ 9; §§ 101 to\n110.\n\n§ 104. A.\nCHAPTER 2\n§ 105 thereof."
  title_30 = "TITLE 30\nSee 12 U.S.C. 104 (\u{1b}).\n"
  expect drafted(swap_rows, [title_12, title_30]).cut_text("of title 12.\n\n").1 == """
    [Not drafted: title 12, line 2: “§ 104 and § 9” to “§ 105 and § 9”]
    [Not drafted: title 12, line 9: “§ 105” to “§ 104”]
        [Check: it doesn't say which title it means]
    [Not drafted: title 30, line 2: “12 U.S.C. 104 (\u{fffd})” to “12 U.S.C. 105 (\u{fffd})”]
        [Check: it names a law, which may not be this code]

    """
}

expect [3, 10, 11, 12, 13, 14, 21, 22, 23, 100, 101, 111, 1012].map(it => ordinal(it)).join(" ")
  == "third tenth 11th 12th 13th 14th 21st 22nd 23rd 100th 101st 111th 1012th"

// Returns the SEC.s that amend title 12, if it has this text and its 104 and 105 are swapped.
fn amendments(text: Str) -> List<Text> {
  drafted(swap_rows, ["TITLE 12\n{text}"])
    .trim()
    .split_text("\n\n")
    .filter(paragraph => paragraph.contains(" is amended"))
    .map(paragraph => Text(paragraph))
}

const by_swapping = "by striking “§ 104” the second place it appears and inserting “§ 105”."

test "headings that share a number are one section, in the place of the first that's listed" {
  text = "§ 1. §§ 101 to 110; § 104 of title 3.\n§ 2. A.\nSee § 105.\n§ 1. A.\nSee § 104.\n"
  expect amendments(text) == [
    "SEC. 2. Section 1 of title 12 is amended {by_swapping}",
    "SEC. 3. Section 2 of title 12 is amended by striking “§ 105” and inserting “§ 104”.",
  ]
}

test "a place may be in a part's heading, or in one that's quoted" {
  above = each("Article 2. Under § 104 of title 3", "It is amended to read:\n“§ 104. Fees.”")
  expect amendments("§ 1. A.\n{above}\n\nSee § 104.")
    == ["SEC. 2. Section 1 of title 12 is amended {by_swapping}"]
}

test "but not outside the section, or across the gap between two of its headings" {
  text = "See § 104 of Title 12.\n§ 1. A.\nSee § 104 of Title 12, or § 104 of\n\n"
    + "§ 1 Title 12.\nCHAPTER 2\nSee § 104 of Title 12."
  expected = """
    SEC. 2. Section 1 of title 12 is amended—
      (1) by striking “§ 104 of Title 12” and inserting “§ 105 of Title 12”; and
      (2) {by_swapping}
    """
  expect amendments(text) == [expected]
}

test "a citation that only loses its line break is left out" {
  expect amendments("§ 1. A.\nSee §§\u{a0}101(a)-\n110.\n§ 101. B.\n§ 110. C.").is_empty()
}
