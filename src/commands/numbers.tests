// Runs the real main, to test wrapped numbers, decimal ones and ranges.
import server/scenarios { CommandResult, run_command, write_file }
import ../main { expect_report, vessels, with_tool }
import ../samples { title_with }

test "a number may wrap at its hyphen" with scenarios {
  title_30 = "TITLE 30\n\n§ 30-1. Fees.\nSee section 12-\n104(a). See section 12-\n1041. "
    + "See section 12-104-\n1. See sections 12-101 through 12-\r\n  110.\n"
  expected =
    `[{"title":"30","section":"30-1","file":"title-30.txt","citations":[{"line":4,"start":29,`
      + `"end":47,"text":"section 12-\n104(a)","replacement":"section 12-204(a)",`
      + `"renumbered":[{"title":"12","old_number":"12-104","new_title":"12",`
      + `"new_number":"12-204"}],"checks":[]},{"line":7,"start":98,"end":132,`
      + `"text":"sections 12-101 through 12-\r\n  110",`
      + `"replacement":"sections 12-101 through 12-110 and 12-204","renumbered":[{"title":"12",`
      + `"old_number":"12-104","new_title":"12","new_number":"12-204"}],"checks":["reworded"]}]}]`
  expect_report("old,new\n12-104,12-204\n", [vessels, title_30], "{expected}\n", "--json")
}

const decimal_move = "title,old,new\n12,609.185,609.3\n"

fn decimal_title(words: Str) -> Text {
  title_with("12", "609.18 609.185 609.19 609.21 610.01") + words
}

test "with --decimal, a range covers the fractions between its ends" with scenarios {
  text = decimal_title("See sections 609.18 to 609.21, but not sections 609.19 to 609.21.\n")
  expected = """
    Title 12, section 610.01 (title-12.txt)
      line 7, bytes 114-139
        citation:    sections 609.18 to 609.21
        replacement: sections 609.18 through 609.21 and 609.3
        renumbered:  609.185 -> 609.3
        check:       its sections no longer fit its list or range, so it was reworded

    1 citation found, 1 to check.

    """
  expect_report(decimal_move, [text], expected, "--decimal")
}

test "without it, headings in decimal order get a warning" with scenarios {
  expected = """
    Title 12, section 610.01 (title-12.txt)
      line 7, bytes 114-129
        citation:    section 609.185
        replacement: section 609.3
        renumbered:  609.185 -> 609.3

    1 citation found, 0 to check.

    """
  warning = "title-12.txt: section 609.19 follows 609.185, so this code may need --decimal"
  expect_report(decimal_move, [decimal_title("See section 609.185.\n")], expected, warning: warning)
}

test "a range is found after a later plural or a code's name, or with a spaced hyphen"
    with scenarios {
  text = """
    TITLE 12

    § 101. Scope.
    (a) See section 101 and sections 103-105.
    (b) See § 101 and §§ 103–105.
    (c) See 12 U.S.C. 103-105.
    (d) See section 106 to section 108-a.
    (e) See § 103 - 105.

    § 103. Fees.

    § 104. Fees.

    § 105. Fees.

    § 106. Fees.

    § 107. Fees.

    § 108-a. Fees.

    """
  expected = """
    Title 12, section 101 (title-12.txt)
      line 4, bytes 33-65
        citation:    section 101 and sections 103-105
        replacement: section 101 and sections 203-205
        renumbered:  103 -> 203
        renumbered:  104 -> 204
        renumbered:  105 -> 205
      line 5, bytes 75-100
        citation:    § 101 and §§ 103–105
        replacement: § 101 and §§ 203–205
        renumbered:  103 -> 203
        renumbered:  104 -> 204
        renumbered:  105 -> 205
      line 6, bytes 110-127
        citation:    12 U.S.C. 103-105
        replacement: 12 U.S.C. 203-205
        renumbered:  103 -> 203
        renumbered:  104 -> 204
        renumbered:  105 -> 205
        check:       it names a law, which may not be this code
      line 7, bytes 137-165
        citation:    section 106 to section 108-a
        replacement: section 306 to section 308-a
        renumbered:  106 -> 306
        renumbered:  107 -> 307
        renumbered:  108-a -> 308-a
      line 8, bytes 175-187
        citation:    § 103 - 105
        replacement: § 203 - 205
        renumbered:  103 -> 203
        renumbered:  104 -> 204
        renumbered:  105 -> 205

    5 citations found, 1 to check.

    """
  expect_report(
    "title,old,new\n12,103,203\n12,104,204\n12,105,205\n12,106,306\n12,107,307\n12,108-a,308-a\n",
    [text],
    expected,
  )
}

test "a range runs on from single letters to doubled ones" with scenarios {
  title_15 = """
    TITLE 15

    § 1. Scope.
    See sections 77y to 77bb, inclusive, of this title.

    § 77b. Terms.

    § 77y. Review.

    § 77z. Waivers.

    § 77aa. Schedules.

    § 77bb. Bonds.

    """
  expected = """
    Title 15, section 1 (title-15.txt)
      line 4, bytes 27-73
        citation:    sections 77y to 77bb, inclusive, of this title
        replacement: sections 78y to 78bb, inclusive, of this title
        renumbered:  77y -> 78y
        renumbered:  77z -> 78z
        renumbered:  77aa -> 78aa
        renumbered:  77bb -> 78bb

    1 citation found, 0 to check.

    """
  rows = "title,old,new\n15,77b,76b\n15,77y,78y\n15,77z,78z\n15,77aa,78aa\n15,77bb,78bb\n"
  with_tool(() => {
    write_file("moves.csv", rows)
    write_file("title-15.txt", title_15)
    expect run_command("moves.csv title-15.txt") == CommandResult { stdout: expected }
  })
}
