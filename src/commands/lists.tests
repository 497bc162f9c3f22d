// Runs the real main, to test markers, and where a list ends or goes on.
import server/scenarios
import ../main { expect_report, three_moves, title_12_ending }

test "s. and ss. are markers, in lowercase and as words of their own" with scenarios {
  words = "A fee under s. 104 is due (ss. 105 and 106).\n"
    + "None is due under S. 104, and the loss is the owner's. 104 boats remain.\n"
    + "s. 106. That ends it under § 105.\n"
  expected = """
    Title 12, section 120 (title-12.txt)
      line 9, bytes 136-142
        citation:    s. 104
        replacement: s. 204
        renumbered:  104 -> 204
      line 9, bytes 151-166
        citation:    ss. 105 and 106
        replacement: ss. 205 and 206
        renumbered:  105 -> 205
        renumbered:  106 -> 206
      line 11, bytes 242-248
        citation:    s. 106
        replacement: s. 206
        renumbered:  106 -> 206
      line 11, bytes 269-275
        citation:    § 105
        replacement: § 205
        renumbered:  105 -> 205

    4 citations found, 0 to check.

    """
  expect_report(three_moves, [title_12_ending(words)], expected)
}

test "a comma alone doesn't make a list" with scenarios {
  title_12 = """
    TITLE 12

    § 30. Buoys.
    A buoy is marked.

    § 101. Fees.
    Subject to section 104, section 105 of title 30 applies.
    See section 104, section 105, or section 110 of title 30.
    Under section 110, 30 feet is the limit.
    See section 110, 30, or 104.

    § 104. Permits.
    A permit is needed.

    § 110. Limits.
    The board sets limits.

    """
  title_30 = """
    TITLE 30

    § 104. Nets.
    A net is marked.

    § 105. Traps.
    A trap is marked.

    § 110. Lines.
    A line is marked.

    """
  expected = """
    Title 12, section 101 (title-12.txt)
      line 7, bytes 68-79
        citation:    section 104
        replacement: section 204
        renumbered:  104 -> 204
      line 9, bytes 178-193
        citation:    section 110, 30
        replacement: section 110, 930
        renumbered:  30 -> 930
        check:       it has no "section" or §, so it may not be a citation
      line 10, bytes 217-240
        citation:    section 110, 30, or 104
        replacement: section 110, 930, or 204
        renumbered:  30 -> 930
        renumbered:  104 -> 204

    3 citations found, 1 to check.

    """
  expect_report("title,old,new\n12,104,204\n12,30,930\n", [title_12, title_30], expected)
}

test "semicolons may divide a list, but don't lead to a paragraph's label" with scenarios {
  words = "See §§ 104--106.\nA person who violates section 101; 104; or 105 needs:\n"
    + "(a) 1. A permit under section 106; and\n2. A bond.\n"
  expected = """
    Title 12, section 120 (title-12.txt)
      line 9, bytes 128-141
        citation:    §§ 104--106
        replacement: §§ 204--206
        renumbered:  104 -> 204
        renumbered:  105 -> 205
        renumbered:  106 -> 206
      line 10, bytes 165-189
        citation:    section 101; 104; or 105
        replacement: section 101; 204; or 205
        renumbered:  104 -> 204
        renumbered:  105 -> 205
      line 11, bytes 219-230
        citation:    section 106
        replacement: section 206
        renumbered:  106 -> 206

    3 citations found, 0 to check.

    """
  expect_report("{three_moves}12,2,902\n", [title_12_ending(words)], expected)
}

test "a list goes on after its title, or a citation in parentheses" with scenarios {
  words = "See sections 101 (as added by section 3) and 104.\n"
    + "See section 101 of title 30 or 105 of this title.\n"
    + "It ends under section 101 of this title or 106 days after notice.\n"
  expected =
    `[{"title":"12","section":"120","file":"title-12.txt","citations":[{"line":9,"start":169,`
      + `"end":172,"text":"104","replacement":"204","renumbered":[{"title":"12","old_number":"104",`
      + `"new_title":"12","new_number":"204"}],"checks":["no_marker"]},{"line":10,"start":205,`
      + `"end":222,"text":"105 of this title","replacement":"205 of this title","renumbered":`
      + `[{"title":"12","old_number":"105","new_title":"12","new_number":"205"}],`
      + `"checks":["no_marker"]}]}]`
  expect_report(three_moves, [title_12_ending(words)], "{expected}\n", "--json")
}

test "after a plural marker, a list goes on at a comma too" with scenarios {
  title_12 = """
    TITLE 12

    § 101. Scope.
    A vessel is subject to sections 101 (as added by section 3), 104, and 105.
    Under section 101 (see § 3), 104 inspectors are appointed.
    Under sections 101 and 110 (see § 3), 104 days are allowed.

    § 104. Fees.
    The fee is 40 dollars.

    § 105. Hearings.
    A hearing is open.

    """
  expected = """
    Title 12, section 101 (title-12.txt)
      line 4, bytes 86-98
        citation:    104, and 105
        replacement: 204, and 205
        renumbered:  104 -> 204
        renumbered:  105 -> 205
        check:       it has no "section" or §, so it may not be a citation

    1 citation found, 1 to check.

    """
  expect_report("title,old,new\n12,104,204\n12,105,205\n", [title_12], expected)
}

test "a citation goes on after a pinpoint such as a., a remark in brackets or a code's comma"
    with scenarios {
  text = """
    TITLE 12

    § 101. Scope.
    (a) A tax under § 104(a)(1)a. of Title 30 is due.
    (b) So is one under § 7(a)(1)b.2. of Title 30.
    (c) So is a fee under §§ 103(a)(1)a. and 104.
    (d) So is one under §§ 103 [repealed], 104 and 105.
    (e) A claim under 42 U.S.C., sec. 104 is barred.

    § 103. Fees.

    § 104. Fees.

    § 105. Fees.

    """
  expected = `[{"title":"12","section":"101","file":"title-12.txt","citations":[`
    + `{"line":5,"start":96,"end":122,"text":"§ 7(a)(1)b.2. of Title 30",`
    + `"replacement":"§ 8(a)(1)b.2. of Title 30",`
    + `"renumbered":[{"title":"30","old_number":"7","new_title":"30","new_number":"8"}],"checks":[]},`
    + `{"line":6,"start":146,"end":170,"text":"§§ 103(a)(1)a. and 104",`
    + `"replacement":"§§ 103(a)(1)a. and 204",`
    + `"renumbered":[{"title":"12","old_number":"104","new_title":"12","new_number":"204"}],"checks":[]},`
    + `{"line":7,"start":192,"end":224,"text":"§§ 103 [repealed], 104 and 105",`
    + `"replacement":"§§ 103 [repealed], 204 and 105",`
    + `"renumbered":[{"title":"12","old_number":"104","new_title":"12","new_number":"204"}],"checks":[]}]}]`
    + "\n"
  expect_report(
    "title,old,new\n12,104,204\n30,7,8\n",
    [text, "TITLE 30\n\n§ 7. Fees.\n\n§ 104. Fees.\n"],
    expected,
    "--json",
  )
}

test "a number before a unit is listed only with a marker of its own" with scenarios {
  title_12 = """
    Every sale is subject to section 30.

    § 1. Notice.
    Notice is given under this section 30 days before a sale. It is posted under section 2, 30 days later.

    § 2. Posting.

    § 30. Sales.

    """
  expected =
    `[{"title":"12","section":null,"file":"title-12.txt","citations":[{"line":1,"start":25,`
      + `"end":35,"text":"section 30","replacement":"section 31","renumbered":[{"title":"12",`
      + `"old_number":"30","new_title":"12","new_number":"31"}],"checks":[]}]},{"title":"12",`
      + `"section":"1","file":"title-12.txt","citations":[{"line":4,"start":79,"end":89,`
      + `"text":"section 30","replacement":"section 31","renumbered":[{"title":"12",`
      + `"old_number":"30","new_title":"12","new_number":"31"}],"checks":["quantity"]}]}]`
      + "\n"
  rows = "title,old,new\n12,30,31\n"
  expect_report(rows, [title_12], expected, "--json")
}
