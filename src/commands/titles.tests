// Runs the real main, to test which title or law a citation means.
import server/scenarios
import ../main { expect_report, three_moves, title_12_ending }
import ../samples { title_with }

test "a section that moves to another title is listed with both" with scenarios {
  expected = """
    Title 12, section 101 (title-12.txt)
      line 3, bytes 28-53
        citation:    section 104 of this title
        replacement: section 7 of title 14
        renumbered:  104 (title 12) -> 7 (title 14)

    1 citation found, 0 to check.

    """
  text = "TITLE 12\n§ 101. Fees.\nSee  section 104 of this title."
  warning = "title 12 has no section 104, which the table renumbers"
  expect_report("title,old,new_title,new\n12,104,14,7\n", [text], expected, warning: warning)
}

test "a new number is written as the table has it" with scenarios {
  expected = """
    Title 46B, section 46b-1 (title-12.txt)
      line 3, bytes 30-55
        citation:    sections 17a-1 and 46b-15
        replacement: sections 17a-1 and 46b-25
        renumbered:  46b-15 -> 46b-25

    1 citation found, 0 to check.

    """
  text = "TITLE 46b\n§ 46b-1. Fees.\nSee sections 17a-1 and 46b-15."
  warning = "title 46B has no section 46b-15, which the table renumbers"
  expect_report("old,new\n46b-15,46b-25\n", [text], expected, warning: warning)
}

test "this title and this chapter are judged from where the citing section ends up" with scenarios {
  title_12 = """
    TITLE 12

    § 12-101. Scope.
    A fee is due under section 12-104 of this title. It is waived under § 12-104(b) of this chapter.

    § 12-104. Fees.

    § 12-105. Refunds.
    A fee under section 12-104 of this title is refunded, unless § 12-104(b) of this chapter applies.

    """
  expected = """
    Title 12, section 12-101 (title-12.txt)
      line 4, bytes 47-75
        citation:    section 12-104 of this title
        replacement: section 14-304 of title 14
        renumbered:  12-104 (title 12) -> 14-304 (title 14)
      line 4, bytes 96-124
        citation:    § 12-104(b) of this chapter
        replacement: § 14-304(b) of title 14
        renumbered:  12-104 (title 12) -> 14-304 (title 14)
        check:       it names a chapter or part, which the section may have left

    Title 12, section 12-105 (title-12.txt)
      line 9, bytes 177-205
        citation:    section 12-104 of this title
        replacement: section 14-304 of this title
        renumbered:  12-104 (title 12) -> 14-304 (title 14)
      line 9, bytes 226-254
        citation:    § 12-104(b) of this chapter
        replacement: § 14-304(b) of this chapter
        renumbered:  12-104 (title 12) -> 14-304 (title 14)

    4 citations found, 1 to check.

    """
  rows = "old,new\n12-104,14-304\n12-105,14-305\n"
  expect_report(rows, [title_12], expected)
}

test "a title that's named further off is the one that's listed, with a check" with scenarios {
  title_12 = title_12_ending(
    "See section 104, title 30.\nTitle 30 applies, and so does section 105 thereof.\n"
  )
  words = "See section 104, title 12.\nSee section 105, as amended, of title 12.\n"
    + "See section 106 (as added by section 3) of title 12.\nSee section 104.\n"
  expected = """
    Title 12, section 120 (title-12.txt)
      line 9, bytes 128-139
        citation:    section 104
        replacement: section 204
        renumbered:  104 -> 204
        check:       it doesn't say which title it means
      line 10, bytes 181-192
        citation:    section 105
        replacement: section 205
        renumbered:  105 -> 205
        check:       it doesn't say which title it means

    Title 30, section 120 (title-30.txt)
      line 7, bytes 96-107
        citation:    section 104
        replacement: section 204
        renumbered:  104 -> 204
        check:       it doesn't say which title it means
      line 8, bytes 123-134
        citation:    section 105
        replacement: section 205
        renumbered:  105 -> 205
        check:       it doesn't say which title it means
      line 9, bytes 165-176
        citation:    section 106
        replacement: section 206
        renumbered:  106 -> 206
        check:       it doesn't say which title it means

    5 citations found, 5 to check.

    """
  expect_report(three_moves, [title_12, title_with("30", "3 104 105 106 120") + words], expected)
}

test "a citation after a law's name gets its checks" with scenarios {
  words = "Income under Internal Revenue Code section 104 is exempt, as in Code Section 105.\n"
    + "See 6 Del. Code § 106.\n"
  expected = """
    Title 12, section 120 (title-12.txt)
      line 9, bytes 159-170
        citation:    section 104
        replacement: section 204
        renumbered:  104 -> 204
        check:       it names a law, which may not be this code
        check:       it doesn't say which title it means
      line 9, bytes 193-204
        citation:    Section 105
        replacement: Section 205
        renumbered:  105 -> 205

    2 citations found, 1 to check.

    """
  expect_report(three_moves, [title_12_ending(words)], expected)
}

test "a citation in a history note gets a check" with scenarios {
  title_12 = """
    TITLE 12

    § 101. Fees.
    A fee is due under section 104.
    (June 25, 1948, ch. 646, § 104, 62 Stat. 869; Pub. L. 93-406, § 104.)

    § 104. Permits.
    A permit is needed.
    History: 1990 c. 12, § 104.

    """
  expected = """
    Title 12, section 101 (title-12.txt)
      line 4, bytes 43-54
        citation:    section 104
        replacement: section 204
        renumbered:  104 -> 204
      line 5, bytes 81-87
        citation:    § 104
        replacement: § 204
        renumbered:  104 -> 204
        check:       it names a law, which may not be this code
      line 5, bytes 119-125
        citation:    § 104
        replacement: § 204
        renumbered:  104 -> 204
        check:       it names a law, which may not be this code

    Title 12, section 104 (title-12.txt)
      line 9, bytes 187-193
        citation:    § 104
        replacement: § 204
        renumbered:  104 -> 204
        check:       it names a law, which may not be this code

    4 citations found, 3 to check.

    """
  expect_report("title,old,new\n12,104,204\n", [title_12], expected)
}
