// Runs the real main, to test lists with a title in front.
import server/scenarios
import ../main { expect_report }
import ../samples { headings_of, title_with }

fn expect_claims(table_text: Str, words: Str, expected: Str, options: Str = "") {
  title_12 = title_with("12", "101") + words + headings_of("103 104 105 110")
  title_30 = title_with("30", "1 7 9 104 105")
  expect_report(table_text, [title_12, title_30], expected, options)
}

const moves_in_both = "title,old,new\n12,104,204\n30,7,8\n30,104,604\n30,105,605\n"

test "a citation that follows a federal one is listed" with scenarios {
  words = """
    (a) A claim under 42 U.S.C. § 1983 or section 104 of this title is barred.
    (b) So is one under 29 C.F.R. § 1910.120 (hazardous waste) and § 7 of title 30.
    (c) So is one under 42 U.S.C. 1983 and/or § 104(a) of this title.
    (d) So is one under 42 U.S.C. §§ 1981 and 1983, or
    sections 103 and 104 of this title.

    """
  expected = """
    Title 12, section 101 (title-12.txt)
      line 3, bytes 65-90
        citation:    section 104 of this title
        replacement: section 204 of this title
        renumbered:  104 -> 204
      line 4, bytes 166-182
        citation:    § 7 of title 30
        replacement: § 8 of title 30
        renumbered:  7 -> 8
      line 5, bytes 226-249
        citation:    § 104(a) of this title
        replacement: § 204(a) of this title
        renumbered:  104 -> 204
      line 7, bytes 304-338
        citation:    sections 103 and 104 of this title
        replacement: sections 103 and 204 of this title
        renumbered:  104 -> 204

    4 citations found, 0 to check.

    """
  expect_claims(moves_in_both, words, expected)
}

test "a title in front and a title after each keep to their own citation" with scenarios {
  words = """
    (a) A claim under Title 30, section 7 or section 104 of this title is barred.
    (b) So is one under 30 Del. C. § 7 or § 105 of this title.
    (c) So is one under 30 Del. C. § 9, § 105, or § 104 of this title.

    """
  expected = """
    Title 12, section 101 (title-12.txt)
      line 3, bytes 44-63
        citation:    Title 30, section 7
        replacement: Title 30, section 8
        renumbered:  7 -> 8
      line 3, bytes 67-92
        citation:    section 104 of this title
        replacement: section 204 of this title
        renumbered:  104 -> 204
      line 4, bytes 124-139
        citation:    30 Del. C. § 7
        replacement: 30 Del. C. § 8
        renumbered:  7 -> 8
        check:       it names a law, which may not be this code
      line 5, bytes 202-208
        citation:    § 105
        replacement: § 605
        renumbered:  105 -> 605
        check:       it doesn't say which title it means
      line 5, bytes 213-233
        citation:    § 104 of this title
        replacement: § 204 of this title
        renumbered:  104 -> 204

    5 citations found, 2 to check.

    """
  expect_claims(moves_in_both, words, expected)
}

test "a later number may carry its own title" with scenarios {
  words = """
    (a) A claim under 42 U.S.C. § 1983 or § 12-104 is barred.
    (b) So is one under 42 U.S.C. § 2000e-2 and section 30-7.
    (c) So is one under 15 U.S.C. § 1601 et seq. and §§ 12-104 and 12-110.

    """
  expected = """
    Title 12, section 12-101 (title-12.txt)
      line 3, bytes 68-77
        citation:    § 12-104
        replacement: § 12-204
        renumbered:  12-104 -> 12-204
      line 4, bytes 134-146
        citation:    section 30-7
        replacement: section 30-8
        renumbered:  30-7 -> 30-8
      line 5, bytes 198-220
        citation:    §§ 12-104 and 12-110
        replacement: §§ 12-204 and 12-110
        renumbered:  12-104 -> 12-204

    3 citations found, 0 to check.

    """
  title_12 = title_with("12", "12-101") + words + headings_of("12-104 12-110")
  title_30 = title_with("30", "30-1 30-7")
  expect_report("old,new\n12-104,12-204\n30-7,30-8\n", [title_12, title_30], expected)
}

test "a later citation with no title is guessed, with a check" with scenarios {
  words = """
    (a) A claim under 42 U.S.C. § 1983 or § 104 is barred.
    (b) Under 42 U.S.C. § 1983, § 104 applies.
    (c) So do Title 30, section 9 and section 105.
    (d) So do Title 30, section 9 and section 104.
    (e) So do 42 U.S.C. § 1983 and s. 104 and § 7 of title 30.

    """
  expected = `[{"title":"12","section":"101","file":"title-12.txt","citations":[`
    + `{"line":3,"start":65,"end":71,"text":"§ 104","replacement":"§ 204",`
    + `"renumbered":[{"title":"12","old_number":"104","new_title":"12","new_number":"204"}],`
    + `"checks":["title_guessed"]},`
    + `{"line":4,"start":112,"end":118,"text":"§ 104","replacement":"§ 204",`
    + `"renumbered":[{"title":"12","old_number":"104","new_title":"12","new_number":"204"}],`
    + `"checks":["title_guessed"]},`
    + `{"line":5,"start":162,"end":173,"text":"section 105","replacement":"section 605",`
    + `"renumbered":[{"title":"30","old_number":"105","new_title":"30","new_number":"605"}],`
    + `"checks":["title_guessed"]},`
    + `{"line":6,"start":209,"end":220,"text":"section 104","replacement":"section 204",`
    + `"renumbered":[{"title":"12","old_number":"104","new_title":"12","new_number":"204"}],`
    + `"checks":["title_guessed"]},`
    + `{"line":7,"start":254,"end":260,"text":"s. 104","replacement":"s. 204",`
    + `"renumbered":[{"title":"12","old_number":"104","new_title":"12","new_number":"204"}],`
    + `"checks":["title_guessed"]},`
    + `{"line":7,"start":265,"end":281,"text":"§ 7 of title 30","replacement":"§ 8 of title 30",`
    + `"renumbered":[{"title":"30","old_number":"7","new_title":"30","new_number":"8"}],`
    + `"checks":[]}]}]`
  expect_claims(moves_in_both, words, "{expected}\n", "--json")
}

test "no citation begins at a range's end or a bare number, or in a list with no title in front"
    with scenarios {
  words = """
    (a) A claim under 30 Del. C. §§ 9 and 7 is barred.
    (b) So is one under 30 Del. C. § 1 through § 9.
    (c) So is one under 42 U.S.C. § 1983 or 104.
    (d) So is one under section 9 or section 7 of title 30.
    (e) So is one under 42 U.S.C. § 1983 or section 103 of this title.

    """
  expected = """
    Title 12, section 101 (title-12.txt)
      line 3, bytes 44-67
        citation:    30 Del. C. §§ 9 and 7
        replacement: 30 Del. C. §§ 9 and 8
        renumbered:  7 -> 8
        check:       it names a law, which may not be this code
      line 4, bytes 99-127
        citation:    30 Del. C. § 1 through § 9
        replacement: 30 Del. C. § 1 through § 9
        renumbered:  7 -> 8
        check:       it names a law, which may not be this code
      line 6, bytes 195-229
        citation:    section 9 or section 7 of title 30
        replacement: section 9 or section 8 of title 30
        renumbered:  7 -> 8

    3 citations found, 2 to check.

    """
  expect_claims(moves_in_both, words, expected)
}

test "a bill amends each citation of a list with a title in front" with scenarios {
  words = """
    (a) A claim under 42 U.S.C. § 104 or § 104 is barred.
    (b) So is one under Title 30, section 7 and
    section 104 of this title.

    """
  expected = """
    SEC. 1. Each amendment refers to the code as it stood before this act.

    SEC. 2. Section 101 of title 12 is amended—
      (1) by striking “§ 104” the second place it appears and inserting “§ 204”;
        [Check: it doesn't say which title it means]
      (2) by striking “Title 30, section 7” and inserting “Title 30, section 8”; and
      (3) by striking “section 104 of this title” and inserting “section 204 of this title”.

    SEC. 3. These sections are renumbered, all at once:
      (1) Section 104 of title 12 becomes section 204 of title 12.
      (2) Section 7 of title 30 becomes section 8 of title 30.

    """
  rows = "title,old,new\n12,104,204\n30,7,8\n"
  expect_claims(rows, words, expected, "--bill")
}

test "a title in front that changes gets a check if a later citation states none" with scenarios {
  text = """
    TITLE 12

    § 9. Claims.
    (a) A claim under Title 30, section 7 and section 9 is barred.
    (b) So is one under Title 30, section 7 or section 9 of this title.
    (c) So is one under Title 30, section 7.

    """
  expected = """
    Title 12, section 9 (title-12.txt)
      line 4, bytes 42-61
        citation:    Title 30, section 7
        replacement: Title 5, section 8
        renumbered:  7 (title 30) -> 8 (title 5)
        check:       a later citation may rely on the title that it changes
      line 5, bytes 107-126
        citation:    Title 30, section 7
        replacement: Title 5, section 8
        renumbered:  7 (title 30) -> 8 (title 5)
      line 6, bytes 175-194
        citation:    Title 30, section 7
        replacement: Title 5, section 8
        renumbered:  7 (title 30) -> 8 (title 5)

    3 citations found, 1 to check.

    """
  expect_report(
    "title,old,new_title,new\n30,7,5,8\n",
    [text, "TITLE 30\n\n§ 7. Fees.\n\n§ 9. Fees.\n"],
    expected,
  )
}
