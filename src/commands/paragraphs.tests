// Runs the real main, to test paragraphs and subsections that have a section's number.
import server/scenarios
import ../main { expect_report }

test "a paragraph's number isn't renumbered" with scenarios {
  text = """
    TITLE 12

    § 1. Charges.
    These are due:
    1. A fee under section 101, or
    2. A penalty under section 2.

    § 2. Penalties.
    Unless noted, in this section

    2. A penalty is a fine.

    § 3. Costs.
    These are due:
    1) a fee under section 101 of this title, and
    2) a toll.

    § 4. Fines.
    A fine is set under section 101 or
    2. It may be waived.

    § 5. Bonds.
    These rules apply:
    1. A bond is due under section
    2. It may be waived.

    § 101. Fees.

    """
  expected = """
    Title 12, section 1 (title-12.txt)
      line 6, bytes 90-99
        citation:    section 2
        replacement: section 22
        renumbered:  2 -> 22

    Title 12, section 4 (title-12.txt)
      line 19, bytes 294-310
        citation:    section 101 or 2
        replacement: section 101 or 22
        renumbered:  2 -> 22

    Title 12, section 5 (title-12.txt)
      line 24, bytes 386-395
        citation:    section 2
        replacement: section 22
        renumbered:  2 -> 22

    3 citations found, 0 to check.

    """
  expect_report("title,old,new\n12,2,22\n", [text], expected)
}

test "a paragraph's label is no part of the citation above it" with scenarios {
  text = """
    TITLE 12

    § 100. Terms.
    For purposes of section 104(a)—
    (1) a fee is a charge.

    § 101. Charges.
    These are due:
    (1) a fee under section 104(a), or
    (2) a penalty.

    § 102. Waivers.
    (a) A fee under section 104(a) or
    (b) of this title may be waived.

    § 103. Refunds.
    Fees under section 104(a) or
    (b) are refunded.

    § 104. Fees.

    """
  expected = `[{"title":"12","section":"100","file":"title-12.txt","citations":[`
    + `{"line":4,"start":41,"end":55,"text":"section 104(a)",`
    + `"replacement":"section 204(a) of title 30",`
    + `"renumbered":[{"title":"12","old_number":"104","new_title":"30","new_number":"204"}],"checks":[]}]},`
    + `{"title":"12","section":"101","file":"title-12.txt","citations":[`
    + `{"line":9,"start":131,"end":145,"text":"section 104(a)",`
    + `"replacement":"section 204(a) of title 30",`
    + `"renumbered":[{"title":"12","old_number":"104","new_title":"30","new_number":"204"}],"checks":[]}]},`
    + `{"title":"12","section":"102","file":"title-12.txt","citations":[`
    + `{"line":13,"start":199,"end":234,"text":"section 104(a) or\n(b) of this title",`
    + `"replacement":"section 204(a) or\n(b) of title 30",`
    + `"renumbered":[{"title":"12","old_number":"104","new_title":"30","new_number":"204"}],"checks":[]}]},`
    + `{"title":"12","section":"103","file":"title-12.txt","citations":[`
    + `{"line":17,"start":279,"end":300,"text":"section 104(a) or\n(b)",`
    + `"replacement":"section 204(a) or\n(b) of title 30",`
    + `"renumbered":[{"title":"12","old_number":"104","new_title":"30","new_number":"204"}],"checks":[]}]}]`
    + "\n"
  expect_report(
    "title,old,new_title,new\n12,104,30,204\n",
    [text, "TITLE 30\n\n§ 7. Fees.\n"],
    expected,
    "--json",
  )
}

test "a subsection isn't renumbered" with scenarios {
  text = """
    TITLE 12

    § 1. Scope.
    (a) See section 101, subsections 1 to 2.
    (b) See subsections 1-3.
    (c) See subsection 2(a) of this section.
    (d) See subsection 2(a) of section 101.
    (e) See sub-section 2.
    (f) See subsection 104(a).
    (g) See section 2.

    § 2. Fees.

    § 3. Fees.

    § 101. Fees.

    § 104. Fees.

    """
  expected = """
    Title 12, section 1 (title-12.txt)
      line 9, bytes 201-218
        citation:    subsection 104(a)
        replacement: subsection 204(a)
        renumbered:  104 -> 204
      line 10, bytes 228-237
        citation:    section 2
        replacement: section 22
        renumbered:  2 -> 22

    2 citations found, 0 to check.

    """
  expect_report("title,old,new\n12,2,22\n12,104,204\n", [text], expected)
}
