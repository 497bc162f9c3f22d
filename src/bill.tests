import ./clues { Clues }
import ./numbers { Order }
import ./samples { code_of }

// Returns what follows SEC. 1.
fn drafted(table_text: Str, texts: [Str], order: Order = :whole) -> Text {
  first = "SEC. 1. Each amendment refers to the code as it stood before this act.\n"
  code = code_of(table_text, texts, order)
  groups = report.gather(code, Clues.of(code.changes) else panic("the table is small"))
  draft(code, groups).strip_prefix(first) else panic("it has no SEC. 1")
}

test "with no row that changes something, nothing is renumbered" {
  expect drafted(each("old,new\n", "old,new\n12-104,12-104\n"), []) == ""
}

test "rows are in the order of their old titles and numbers, and spelled as in the table" {
  rows = "title,old,new_title,new\n46b,10,05,3\n46b,9,,11\n7,200,,1\n7,5,7,5\n"
  expect drafted(rows, []) == """

    SEC. 2. These sections are renumbered, all at once:
      (1) Section 200 of title 7 becomes section 1 of title 7.
      (2) Section 9 of title 46b becomes section 11 of title 46b.
      (3) Section 10 of title 46b becomes section 3 of title 05.

    """
}

test "--decimal decides that order" {
  rows = "old,new\n12-9.2,12-1\n12-9.185,14-2\n"
  (order, first) = each((Order.whole, "12-9.2"), (Order.decimal, "12-9.185"))
  expect drafted(rows, [], order).contains("(1) Section {first} of title 12 becomes")
}

const swap_rows = "title,old,new\n12,104,105\n12,105,104\n"

test "a citation outside any section gets a line after the bill, unless it stays the same" {
  title_12 =
    "TITLE 12\nSee §\n 104 and\n§ 9; §§ 101 to\n110.\n\n§ 104. A.\nCHAPTER 2\n§ 105 thereof."
  title_30 = "TITLE 30\nSee 12 U.S.C. 104 (\u{1b}).\n"
  expect drafted(swap_rows, [title_12, title_30]).cut_text("of title 12.\n\n").1 == """
    [Not drafted: title 12, line 2: “§ 104 and § 9” to “§ 105 and § 9”]
    [Not drafted: title 12, line 9: “§ 105” to “§ 104”]
        [Check: it doesn't say which title it means]
    [Not drafted: title 30, line 2: “12 U.S.C. 104 (\u{fffd})” to “12 U.S.C. 105 (\u{fffd})”]
        [Check: it names a law, which may not be this code]

    """
}
