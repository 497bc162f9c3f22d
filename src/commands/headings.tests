// Runs the real main, to test which lines are taken for headings.
import server/scenarios
import ../main { expect_report, vessels }

test "a citation that's wrapped to the start of a line is no heading" with scenarios {
  title_30 = """
    TITLE 30

    § 30-1. Fees.
    A fee is due under Section 12-104.

    § 30-2. Fines.
    A violator is punished as provided in Code
    Section 12-104. A fine is due.

    § 30-3. Nets.
    See § 12-104(a).

    """
  expected = """
    Title 30, section 30-1 (title-30.txt)
      line 4, bytes 44-58
        citation:    Section 12-104
        replacement: Section 12-204
        renumbered:  12-104 -> 12-204

    Title 30, section 30-2 (title-30.txt)
      line 8, bytes 120-134
        citation:    Section 12-104
        replacement: Section 12-204
        renumbered:  12-104 -> 12-204

    Title 30, section 30-3 (title-30.txt)
      line 11, bytes 171-183
        citation:    § 12-104(a)
        replacement: § 12-204(a)
        renumbered:  12-104 -> 12-204

    3 citations found, 0 to check.

    """
  expect_report("old,new\n12-104,12-204\n", [vessels, title_30], expected)
}

test "nor is a line with a number of another title" with scenarios {
  title_30 = """
    TITLE 30

    § 30-1. Exemptions.
    These do not apply to a canoe:
    Section 12-104.
    Section 12-105.
    But see § 12-105(a).

    """
  expected = """
    Title 30, section 30-1 (title-30.txt)
      line 5, bytes 62-76
        citation:    Section 12-104
        replacement: Section 12-204
        renumbered:  12-104 -> 12-204
      line 6, bytes 78-92
        citation:    Section 12-105
        replacement: Section 12-205
        renumbered:  12-105 -> 12-205
      line 7, bytes 102-114
        citation:    § 12-105(a)
        replacement: § 12-205(a)
        renumbered:  12-105 -> 12-205

    3 citations found, 0 to check.

    """
  expect_report("old,new\n12-104,12-204\n12-105,12-205\n", [vessels, title_30], expected)
}

test "a heading may follow a caption, but not an unfinished sentence" with scenarios {
  title_12 = """
    TITLE 12

    § 101. Repealed
    § 102. Fines
    A violator is punished as provided in Code
    Section 104. A fine is due.
    See section 104(b).
    § 104. Permits.
    A permit is needed.

    """
  expected = """
    Title 12, section 102 (title-12.txt)
      line 6, bytes 84-95
        citation:    Section 104
        replacement: Section 204
        renumbered:  104 -> 204
      line 7, bytes 116-130
        citation:    section 104(b)
        replacement: section 204(b)
        renumbered:  104 -> 204

    2 citations found, 0 to check.

    """
  expect_report("title,old,new\n12,104,204\n", [title_12], expected)
}

test "a heading may have a quoted caption, or stand below a place or a time" with scenarios {
  text = """
    TITLE 12

    § 5. Scope.
    This title governs fees.

    § 6 “Fee” defined
    A fee is a charge under section 104.
    It is paid in Washington, D.C.
    § 7. Time.
    A fee under section 104 is due by 5 p.m.
    § 8. Waivers.
    A waiver is given under 12 U.S.C.
    § 104. It lasts a year.

    § 104. Fees.

    """
  expected = """
    Title 12, section 6 (title-12.txt)
      line 7, bytes 96-107
        citation:    section 104
        replacement: section 204
        renumbered:  104 -> 204

    Title 12, section 7 (title-12.txt)
      line 10, bytes 164-175
        citation:    section 104
        replacement: section 204
        renumbered:  104 -> 204

    Title 12, section 8 (title-12.txt)
      line 12, bytes 232-248
        citation:    12 U.S.C. § 104
        replacement: 12 U.S.C. § 204
        renumbered:  104 -> 204
        check:       it names a law, which may not be this code

    3 citations found, 1 to check.

    """
  expect_report("title,old,new\n12,104,204\n", [text], expected)
}
