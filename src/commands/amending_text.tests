// Runs the real main, to test what it leaves alone as amending text.
import server/scenarios
import ../main { expect_report, vessels }

test "an instruction hides what it quotes before its verb, and reenacted text" with scenarios {
  title_30 = """
    TITLE 30

    § 30-8. Amendments.
    Section 30-1 is amended as follows:
    (1) In subsection (a), strike "a toll".
    (2) In subsection (b), after "section 12-104", insert "a fee".
    (3) In subsection (c), for "section 12-104", in both places, substitute "this part".

    § 30-9. More amendments.
    Section 30-2 is repealed and reenacted as follows: "See section 12-104."
    Section 30-3 reads as rewritten: "See section 12-104."
    The term "permit under section 12-104" means a harbor permit. Strike "a toll".

    """
  expected = """
    Title 30, section 30-9 (title-30.txt)
      line 12, bytes 433-447
        citation:    section 12-104
        replacement: section 12-204
        renumbered:  12-104 -> 12-204

    1 citation found, 0 to check.

    """
  expect_report("old,new\n12-104,12-204\n", [vessels, title_30], expected)
}

test "amending text stays hidden when a quotation inside it begins a line" with scenarios {
  text = """
    TITLE 12

    § 101. Name.
    Section 5 is amended by adding: “It is known as the
    “Fee Act”, and applies under section 104.”

    § 102. Plans.
    Section 6 is amended by adding: "In this part,
    "covered
    plan" means a plan under section 104."

    § 103. Tolls.
    Section 7 is amended by adding:
    “(a) A toll is due under section 104, and is known as the
    “Bridge Toll” under section 104.
    “(b) It is paid under section 104.”
    A waiver is given under section 104.

    § 104. Fees.

    """
  expected = """
    Title 12, section 103 (title-12.txt)
      line 17, bytes 447-458
        citation:    section 104
        replacement: section 204
        renumbered:  104 -> 204

    1 citation found, 0 to check.

    """
  expect_report("title,old,new\n12,104,204\n", [text], expected)
}

test "typed marks hide amending text, and a quotation that's never closed hides nothing"
    with scenarios {
  title_12 = """
    TITLE 12

    § 101. Amendments.
    Section 5 is amended by striking ``section 104'' and inserting ``section 9''. A fee is due under section 104.

    § 104. Fees.
    Section 6 is amended by adding “a toll under § 104.

    """
  expected = """
    Title 12, section 101 (title-12.txt)
      line 4, bytes 127-138
        citation:    section 104
        replacement: section 204
        renumbered:  104 -> 204

    Title 12, section 104 (title-12.txt)
      line 7, bytes 202-208
        citation:    § 104
        replacement: § 204
        renumbered:  104 -> 204

    2 citations found, 0 to check.

    """
  rows = "title,old,new\n12,104,204\n"
  warning = "title-12.txt:7: a quotation in an amending instruction is never closed, so its text was searched"
  expect_report(rows, [title_12], expected, warning: warning)
}
