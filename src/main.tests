// These tests run the real main on a simulated machine.
import server/scenarios { CommandResult, read_file, run_command, write_file }
import ./samples { headings_of, title_with }

const moves: [u8] = embed "../example/moves.csv"
const navigation: [u8] = embed "../example/title-12.txt"
const fisheries: [u8] = embed "../example/title-30.txt"

fn with_tool(scene: fn()) {
  files = [("moves.csv", moves), ("12.txt", navigation), ("30.txt", fisheries)]
  scenarios.run(main, autostart: false, files: files, scene)
}

const example_report = """
  Title 12, section 12-101 (12.txt)
    line 4, bytes 72-103
      citation:    section 12-104(a) of this title
      replacement: section 12-204(a) of this title
      renumbered:  12-104 -> 12-204

  Title 30, section 12-107 (30.txt)
    line 7, bytes 147-189
      citation:    sections 12-101 through 12-110 of title 12
      replacement: sections 12-101 through 12-110 and 12-204 through 12-205 of title 12
      renumbered:  12-104 -> 12-204
      renumbered:  12-105 -> 12-205
      check:       its sections no longer fit its list or range, so it was reworded

  2 citations found, 1 to check.

  """

test "the example, with its files in either order" with scenarios {
  with_tool(() => {
    expect run_command("moves.csv 12.txt 30.txt") == CommandResult { stdout: example_report }
    expect run_command("moves.csv 30.txt 12.txt") == CommandResult { stdout: example_report }
  })
}

test "a sweep leaves the files as they were" with scenarios {
  with_tool(() => {
    expect run_command("moves.csv 12.txt 30.txt").exit_code == 0
    for (name, bytes) in [("moves.csv", moves), ("12.txt", navigation), ("30.txt", fisheries)] {
      expect read_file(name) == bytes.utf8()
    }
  })
}

test "a section's citations are listed together" with scenarios {
  with_tool(() => {
    write_file("5.txt", "See 12 USC 12-105.\n§ 1. See 12 USC 12-104; 12 USC 12-105.")
    lines = run_command("moves.csv 5.txt 12.txt").stdout.lines().map(line => Text(line))
    expect lines
        .filter(line => line.starts_with("Title 5") or line.starts_with("  line"))
        .first_items(5)
      == [
        "Title 5, outside any section (5.txt)",
        "  line 1, bytes 4-17",
        "Title 5, section 1 (5.txt)",
        "  line 2, bytes 29-42",
        "  line 2, bytes 44-57",
      ]
  })
}

test "an empty table finds nothing" with scenarios {
  with_tool(() => {
    write_file("none.csv", "old,new\n")
    expect run_command("none.csv 12.txt")
      == CommandResult { stdout: "0 citations found, 0 to check.\n" }
  })
}

fn refused(exit_code: Int, message: Str) -> CommandResult {
  CommandResult { exit_code, stderr: "citesweep: {message}\n" }
}

test "a mistake in the input lists nothing" with scenarios {
  with_tool(() => {
    write_file("bad.csv", "old,new\n12-104,soon\n")
    write_file("notes.txt", "§ 1. Fees.")
    write_file("7.txt", [u8(0xa7), ' ', '1'])
    expect run_command("bad.csv 12.txt") == refused(1, `bad.csv:2: "soon" isn't a section number`)
    expect run_command("moves.csv 12.txt 12.txt")
      == refused(1, "12.txt and 12.txt are both title 12")
    expect run_command("moves.csv notes.txt") == refused(
      1,
      `notes.txt: it needs a heading such as "Title 12", or a name such as title-12.txt`,
    )
    expect run_command("moves.csv 12.txt x") == refused(2, `"x": no such file or folder`)
    expect run_command("moves.csv 7.txt").exit_code == 2
    expect run_command("moves.csv").exit_code == 2
  })
}

test "a warning goes to standard error, and the sweep goes on" with scenarios {
  with_tool(() => {
    write_file("5.txt", "§ 1. A.\nStrike \"section 12-104 of title 12.")
    ran = run_command("moves.csv 5.txt 12.txt")
    expect ran.exit_code == 0 and ran.stdout.ends_with("2 citations found, 0 to check.\n")
    expect ran.stderr
      == "citesweep: warning: 5.txt:2: a quotation in an amending instruction is "
        + "never closed, so its text was searched\n"
  })
}

test "JSON keeps a citation's exact text" with scenarios {
  with_tool(() => {
    write_file("12.txt", "See section\r\n12-104 of this chapter.\r\n§ 12-104. A.")
    expected =
      `[{"title":"12","section":null,"file":"12.txt","citations":[{"line":1,"start":4,"end":35,`
        + `"text":"section\r\n12-104 of this chapter","replacement":"section\r\n12-204 of this chapter",`
        + `"renumbered":[{"title":"12","old_number":"12-104","new_title":"12","new_number":"12-204"}],`
        + `"checks":["division"]}]}]`
    expect run_command("--json moves.csv 12.txt") == CommandResult {
      stdout: "{expected}\n",
      stderr: "citesweep: warning: title 12 has no section 12-105, which the table renumbers\n",
    }
  })
}

// The texts are title 12 and, if there's a second, title 30.
fn expect_report(
  table_text: Str,
  texts: [Str],
  expected: Str,
  options: Str = "",
  warning: Str? = none,
) {
  names = ["title-12.txt", "title-30.txt"][..texts.size]
  stderr = if warning is some(message) { "citesweep: warning: {message}\n" } else { "" }
  with_tool(() => {
    write_file("moves.csv", table_text)
    for index, text in texts { write_file(names[index], text) }
    expect run_command("{options} moves.csv {names.join(" ")}")
      == CommandResult { stdout: expected, stderr }
  })
}

const vessels = """
  TITLE 12

  § 12-101. Scope.
  This applies to vessels.

  § 12-104. Permits.
  A permit is needed.

  § 12-105. Hearings.
  A hearing is held.

  § 12-110. Rules.
  The board makes rules.

  """

test "a citation that's wrapped to the start of a line is no heading" with scenarios {
  title_30 = """
    TITLE 30

    § 30-1. Fees.
    A fee is due under Section 12-104.

    § 30-2. Fines.
    A violator is punished as provided in Code
    Section 12-104. A fine is due.

    § 30-3. Nets.
    See § 12-104(a).

    """
  expected = """
    Title 30, section 30-1 (title-30.txt)
      line 4, bytes 44-58
        citation:    Section 12-104
        replacement: Section 12-204
        renumbered:  12-104 -> 12-204

    Title 30, section 30-2 (title-30.txt)
      line 8, bytes 120-134
        citation:    Section 12-104
        replacement: Section 12-204
        renumbered:  12-104 -> 12-204

    Title 30, section 30-3 (title-30.txt)
      line 11, bytes 171-183
        citation:    § 12-104(a)
        replacement: § 12-204(a)
        renumbered:  12-104 -> 12-204

    3 citations found, 0 to check.

    """
  expect_report("old,new\n12-104,12-204\n", [vessels, title_30], expected)
}

test "nor is a line with a number of another title" with scenarios {
  title_30 = """
    TITLE 30

    § 30-1. Exemptions.
    These do not apply to a canoe:
    Section 12-104.
    Section 12-105.
    But see § 12-105(a).

    """
  expected = """
    Title 30, section 30-1 (title-30.txt)
      line 5, bytes 62-76
        citation:    Section 12-104
        replacement: Section 12-204
        renumbered:  12-104 -> 12-204
      line 6, bytes 78-92
        citation:    Section 12-105
        replacement: Section 12-205
        renumbered:  12-105 -> 12-205
      line 7, bytes 102-114
        citation:    § 12-105(a)
        replacement: § 12-205(a)
        renumbered:  12-105 -> 12-205

    3 citations found, 0 to check.

    """
  expect_report("old,new\n12-104,12-204\n12-105,12-205\n", [vessels, title_30], expected)
}

test "a heading may follow a caption, but not an unfinished sentence" with scenarios {
  title_12 = """
    TITLE 12

    § 101. Repealed
    § 102. Fines
    A violator is punished as provided in Code
    Section 104. A fine is due.
    See section 104(b).
    § 104. Permits.
    A permit is needed.

    """
  expected = """
    Title 12, section 102 (title-12.txt)
      line 6, bytes 84-95
        citation:    Section 104
        replacement: Section 204
        renumbered:  104 -> 204
      line 7, bytes 116-130
        citation:    section 104(b)
        replacement: section 204(b)
        renumbered:  104 -> 204

    2 citations found, 0 to check.

    """
  expect_report("title,old,new\n12,104,204\n", [title_12], expected)
}

test "a number may wrap at its hyphen" with scenarios {
  title_30 = "TITLE 30\n\n§ 30-1. Fees.\nSee section 12-\n104(a). See section 12-\n1041. "
    + "See section 12-104-\n1. See sections 12-101 through 12-\r\n  110.\n"
  expected =
    `[{"title":"30","section":"30-1","file":"title-30.txt","citations":[{"line":4,"start":29,`
      + `"end":47,"text":"section 12-\n104(a)","replacement":"section 12-204(a)",`
      + `"renumbered":[{"title":"12","old_number":"12-104","new_title":"12",`
      + `"new_number":"12-204"}],"checks":[]},{"line":7,"start":98,"end":132,`
      + `"text":"sections 12-101 through 12-\r\n  110",`
      + `"replacement":"sections 12-101 through 12-110 and 12-204","renumbered":[{"title":"12",`
      + `"old_number":"12-104","new_title":"12","new_number":"12-204"}],"checks":["reworded"]}]}]`
  expect_report("old,new\n12-104,12-204\n", [vessels, title_30], "{expected}\n", "--json")
}

test "an instruction hides what it quotes before its verb, and reenacted text" with scenarios {
  title_30 = """
    TITLE 30

    § 30-8. Amendments.
    Section 30-1 is amended as follows:
    (1) In subsection (a), strike "a toll".
    (2) In subsection (b), after "section 12-104", insert "a fee".
    (3) In subsection (c), for "section 12-104", in both places, substitute "this part".

    § 30-9. More amendments.
    Section 30-2 is repealed and reenacted as follows: "See section 12-104."
    Section 30-3 reads as rewritten: "See section 12-104."
    The term "permit under section 12-104" means a harbor permit. Strike "a toll".

    """
  expected = """
    Title 30, section 30-9 (title-30.txt)
      line 12, bytes 433-447
        citation:    section 12-104
        replacement: section 12-204
        renumbered:  12-104 -> 12-204

    1 citation found, 0 to check.

    """
  expect_report("old,new\n12-104,12-204\n", [vessels, title_30], expected)
}

test "a citation in a history note gets a check" with scenarios {
  title_12 = """
    TITLE 12

    § 101. Fees.
    A fee is due under section 104.
    (June 25, 1948, ch. 646, § 104, 62 Stat. 869; Pub. L. 93-406, § 104.)

    § 104. Permits.
    A permit is needed.
    History: 1990 c. 12, § 104.

    """
  expected = """
    Title 12, section 101 (title-12.txt)
      line 4, bytes 43-54
        citation:    section 104
        replacement: section 204
        renumbered:  104 -> 204
      line 5, bytes 81-87
        citation:    § 104
        replacement: § 204
        renumbered:  104 -> 204
        check:       it names a law, which may not be this code
      line 5, bytes 119-125
        citation:    § 104
        replacement: § 204
        renumbered:  104 -> 204
        check:       it names a law, which may not be this code

    Title 12, section 104 (title-12.txt)
      line 9, bytes 187-193
        citation:    § 104
        replacement: § 204
        renumbered:  104 -> 204
        check:       it names a law, which may not be this code

    4 citations found, 3 to check.

    """
  expect_report("title,old,new\n12,104,204\n", [title_12], expected)
}

test "a comma alone doesn't make a list" with scenarios {
  title_12 = """
    TITLE 12

    § 30. Buoys.
    A buoy is marked.

    § 101. Fees.
    Subject to section 104, section 105 of title 30 applies.
    See section 104, section 105, or section 110 of title 30.
    Under section 110, 30 feet is the limit.
    See section 110, 30, or 104.

    § 104. Permits.
    A permit is needed.

    § 110. Limits.
    The board sets limits.

    """
  title_30 = """
    TITLE 30

    § 104. Nets.
    A net is marked.

    § 105. Traps.
    A trap is marked.

    § 110. Lines.
    A line is marked.

    """
  expected = """
    Title 12, section 101 (title-12.txt)
      line 7, bytes 68-79
        citation:    section 104
        replacement: section 204
        renumbered:  104 -> 204
      line 9, bytes 178-193
        citation:    section 110, 30
        replacement: section 110, 930
        renumbered:  30 -> 930
        check:       it has no "section" or §, so it may not be a citation
      line 10, bytes 217-240
        citation:    section 110, 30, or 104
        replacement: section 110, 930, or 204
        renumbered:  30 -> 930
        renumbered:  104 -> 204

    3 citations found, 1 to check.

    """
  expect_report("title,old,new\n12,104,204\n12,30,930\n", [title_12, title_30], expected)
}

test "a section that moves to another title is listed with both" with scenarios {
  expected = """
    Title 12, section 101 (title-12.txt)
      line 3, bytes 28-53
        citation:    section 104 of this title
        replacement: section 7 of title 14
        renumbered:  104 (title 12) -> 7 (title 14)

    1 citation found, 0 to check.

    """
  text = "TITLE 12\n§ 101. Fees.\nSee  section 104 of this title."
  warning = "title 12 has no section 104, which the table renumbers"
  expect_report("title,old,new_title,new\n12,104,14,7\n", [text], expected, warning: warning)
}

test "a new number is written as the table has it" with scenarios {
  expected = """
    Title 46B, section 46b-1 (title-12.txt)
      line 3, bytes 30-55
        citation:    sections 17a-1 and 46b-15
        replacement: sections 17a-1 and 46b-25
        renumbered:  46b-15 -> 46b-25

    1 citation found, 0 to check.

    """
  text = "TITLE 46b\n§ 46b-1. Fees.\nSee sections 17a-1 and 46b-15."
  warning = "title 46B has no section 46b-15, which the table renumbers"
  expect_report("old,new\n46b-15,46b-25\n", [text], expected, warning: warning)
}

const decimal_move = "title,old,new\n12,609.185,609.3\n"

fn decimal_title(words: Str) -> Text {
  title_with("12", "609.18 609.185 609.19 609.21 610.01") + words
}

test "with --decimal, a range covers the fractions between its ends" with scenarios {
  text = decimal_title("See sections 609.18 to 609.21, but not sections 609.19 to 609.21.\n")
  expected = """
    Title 12, section 610.01 (title-12.txt)
      line 7, bytes 114-139
        citation:    sections 609.18 to 609.21
        replacement: sections 609.18 through 609.21 and 609.3
        renumbered:  609.185 -> 609.3
        check:       its sections no longer fit its list or range, so it was reworded

    1 citation found, 1 to check.

    """
  expect_report(decimal_move, [text], expected, "--decimal")
}

test "without it, headings in decimal order get a warning" with scenarios {
  expected = """
    Title 12, section 610.01 (title-12.txt)
      line 7, bytes 114-129
        citation:    section 609.185
        replacement: section 609.3
        renumbered:  609.185 -> 609.3

    1 citation found, 0 to check.

    """
  warning = "title-12.txt: section 609.19 follows 609.185, so this code may need --decimal"
  expect_report(decimal_move, [decimal_title("See section 609.185.\n")], expected, warning: warning)
}

fn title_12_ending(words: Str) -> Text { title_with("12", "2 3 101 104 105 106 120") + words }

test "a mistyped row gets a warning" with scenarios {
  expect_report(
    "title,old,new\n12,140,204\n",
    [title_12_ending("See section 104.\n")],
    "0 citations found, 0 to check.\n",
    warning: "title 12 has no section 140, which the table renumbers",
  )
}

const three_moves = "title,old,new\n12,104,204\n12,105,205\n12,106,206\n"

test "semicolons may divide a list, but don't lead to a paragraph's label" with scenarios {
  words = "See §§ 104--106.\nA person who violates section 101; 104; or 105 needs:\n"
    + "(a) 1. A permit under section 106; and\n2. A bond.\n"
  expected = """
    Title 12, section 120 (title-12.txt)
      line 9, bytes 128-141
        citation:    §§ 104--106
        replacement: §§ 204--206
        renumbered:  104 -> 204
        renumbered:  105 -> 205
        renumbered:  106 -> 206
      line 10, bytes 165-189
        citation:    section 101; 104; or 105
        replacement: section 101; 204; or 205
        renumbered:  104 -> 204
        renumbered:  105 -> 205
      line 11, bytes 219-230
        citation:    section 106
        replacement: section 206
        renumbered:  106 -> 206

    3 citations found, 0 to check.

    """
  expect_report("{three_moves}12,2,902\n", [title_12_ending(words)], expected)
}

test "a title that's named further off is the one that's listed, with a check" with scenarios {
  title_12 = title_12_ending(
    "See section 104, title 30.\nTitle 30 applies, and so does section 105 thereof.\n"
  )
  words = "See section 104, title 12.\nSee section 105, as amended, of title 12.\n"
    + "See section 106 (as added by section 3) of title 12.\nSee section 104.\n"
  expected = """
    Title 12, section 120 (title-12.txt)
      line 9, bytes 128-139
        citation:    section 104
        replacement: section 204
        renumbered:  104 -> 204
        check:       it doesn't say which title it means
      line 10, bytes 181-192
        citation:    section 105
        replacement: section 205
        renumbered:  105 -> 205
        check:       it doesn't say which title it means

    Title 30, section 120 (title-30.txt)
      line 7, bytes 96-107
        citation:    section 104
        replacement: section 204
        renumbered:  104 -> 204
        check:       it doesn't say which title it means
      line 8, bytes 123-134
        citation:    section 105
        replacement: section 205
        renumbered:  105 -> 205
        check:       it doesn't say which title it means
      line 9, bytes 165-176
        citation:    section 106
        replacement: section 206
        renumbered:  106 -> 206
        check:       it doesn't say which title it means

    5 citations found, 5 to check.

    """
  expect_report(three_moves, [title_12, title_with("30", "3 104 105 106 120") + words], expected)
}

test "a list goes on after its title, or a citation in parentheses" with scenarios {
  words = "See sections 101 (as added by section 3) and 104.\n"
    + "See section 101 of title 30 or 105 of this title.\n"
    + "It ends under section 101 of this title or 106 days after notice.\n"
  expected =
    `[{"title":"12","section":"120","file":"title-12.txt","citations":[{"line":9,"start":169,`
      + `"end":172,"text":"104","replacement":"204","renumbered":[{"title":"12","old_number":"104",`
      + `"new_title":"12","new_number":"204"}],"checks":["no_marker"]},{"line":10,"start":205,`
      + `"end":222,"text":"105 of this title","replacement":"205 of this title","renumbered":`
      + `[{"title":"12","old_number":"105","new_title":"12","new_number":"205"}],`
      + `"checks":["no_marker"]}]}]`
  expect_report(three_moves, [title_12_ending(words)], "{expected}\n", "--json")
}

test "a citation after a law's name gets its checks" with scenarios {
  words = "Income under Internal Revenue Code section 104 is exempt, as in Code Section 105.\n"
    + "See 6 Del. Code § 106.\n"
  expected = """
    Title 12, section 120 (title-12.txt)
      line 9, bytes 159-170
        citation:    section 104
        replacement: section 204
        renumbered:  104 -> 204
        check:       it names a law, which may not be this code
        check:       it doesn't say which title it means
      line 9, bytes 193-204
        citation:    Section 105
        replacement: Section 205
        renumbered:  105 -> 205

    2 citations found, 1 to check.

    """
  expect_report(three_moves, [title_12_ending(words)], expected)
}

test "s. and ss. are markers, in lowercase and as words of their own" with scenarios {
  words = "A fee under s. 104 is due (ss. 105 and 106).\n"
    + "None is due under S. 104, and the loss is the owner's. 104 boats remain.\n"
    + "s. 106. That ends it under § 105.\n"
  expected = """
    Title 12, section 120 (title-12.txt)
      line 9, bytes 136-142
        citation:    s. 104
        replacement: s. 204
        renumbered:  104 -> 204
      line 9, bytes 151-166
        citation:    ss. 105 and 106
        replacement: ss. 205 and 206
        renumbered:  105 -> 205
        renumbered:  106 -> 206
      line 11, bytes 242-248
        citation:    s. 106
        replacement: s. 206
        renumbered:  106 -> 206
      line 11, bytes 269-275
        citation:    § 105
        replacement: § 205
        renumbered:  105 -> 205

    4 citations found, 0 to check.

    """
  expect_report(three_moves, [title_12_ending(words)], expected)
}

test "after a plural marker, a list goes on at a comma too" with scenarios {
  title_12 = """
    TITLE 12

    § 101. Scope.
    A vessel is subject to sections 101 (as added by section 3), 104, and 105.
    Under section 101 (see § 3), 104 inspectors are appointed.
    Under sections 101 and 110 (see § 3), 104 days are allowed.

    § 104. Fees.
    The fee is 40 dollars.

    § 105. Hearings.
    A hearing is open.

    """
  expected = """
    Title 12, section 101 (title-12.txt)
      line 4, bytes 86-98
        citation:    104, and 105
        replacement: 204, and 205
        renumbered:  104 -> 204
        renumbered:  105 -> 205
        check:       it has no "section" or §, so it may not be a citation

    1 citation found, 1 to check.

    """
  expect_report("title,old,new\n12,104,204\n12,105,205\n", [title_12], expected)
}

test "--bill is refused with --json" with scenarios {
  with_tool(() => {
    ran = run_command("--bill --json moves.csv 12.txt")
    expect ran.exit_code == 2 and ran.stdout == "" and ran.stderr.contains("--json")
  })
}

test "--bill has the list's warnings and exit statuses" with scenarios {
  with_tool(() => {
    write_file("bad.csv", "old,new\n12-104,soon\n")
    for files in ["moves.csv 30.txt", "bad.csv 12.txt", "moves.csv 12.txt 12.txt", "moves.csv x"] {
      (listed, drafted) = (run_command(files), run_command("--bill {files}"))
      expect listed.stderr != "" and drafted.stderr == listed.stderr
      expect drafted.exit_code == listed.exit_code
      expect drafted.stdout.starts_with("SEC. 1. ") == (listed.exit_code == 0)
    }
  })
}

test "a bill has a SEC. for each section that changes, and a clause for each citation's words"
    with scenarios {
  title_12 = """
    TITLE 12

    § 101. Permits.
    A vessel needs a permit under section 104(a) of this title.

    § 104. Applications.
    An owner applies to the harbor master.

    § 105. Hearings.
    An applicant who is refused under section 104 may ask for a hearing. The fee
    under section
        104 is returned.

    § 106. Appeals.
    An appeal lies to the court.

    § 110. Penalties.
    The fine is 40 dollars.

    """
  title_30 = """
    TITLE 30

    § 7. Boats.
    A boat is subject to sections 104 and 105 of title 12. Its nets are subject to section 104.
    A hearing is held under section 105 (relating to "hearings") of title 12.
    See also 12 U.S.C. § 101 and the rules. Title 12, section 104 applies to a ferry.

    § 104. Nets.
    A net has to be marked.

    """
  expected = """
    SEC. 1. Each amendment refers to the code as it stood before this act.

    SEC. 2. Section 101 of title 12 is amended by striking “section 104(a) of this title” and inserting “section 204(a) of this title”.

    SEC. 3. Section 105 of title 12 is amended by striking “section 104” each place it appears and inserting “section 204”.

    SEC. 4. Section 7 of title 30 is amended—
      (1) by striking “sections 104 and 105 of title 12” and inserting “sections 204 and 205 of title 12”;
      (2) by striking “section 105 (relating to "hearings") of title 12” and inserting “section 205 (relating to "hearings") of title 12”; and
      (3) by striking “Title 12, section 104” and inserting “Title 12, section 204”.

    SEC. 5. These sections are renumbered, all at once:
      (1) Section 104 of title 12 becomes section 204 of title 12.
      (2) Section 105 of title 12 becomes section 205 of title 12.
      (3) Section 106 of title 12 becomes section 206 of title 12.

    """
  rows = "title,old,new\n12,105,205\n12,110,110\n12,104,204\n12,106,206\n"
  expect_report(rows, [title_12, title_30], expected, "--bill")
}

test "a bill counts the places that aren't listed, or are inside a longer citation" with scenarios {
  title_12 = """
    TITLE 12

    § 101. Scope.
    (a) A net is marked under section 104 of title 30.
    (b) A fee is due under section 104.
    (c) See section 1041. See section 104.1. See subsection 104. Section 104 binds the State.
    (d) Section 9 is amended by striking "section 104".
    (e) A permit under section 104(a) lasts a year.
    (f) A refusal under section 104 is final.

    § 104. Fees.
    The fee is 40 dollars.

    """
  expected = """
    SEC. 1. Each amendment refers to the code as it stood before this act.

    SEC. 2. Section 101 of title 12 is amended—
      (1) by striking “section 104” the second and fifth places it appears and inserting “section 204”;
      (2) by striking “Section 104” and inserting “Section 204”; and
      (3) by striking “section 104(a)” and inserting “section 204(a)”.

    SEC. 3. These sections are renumbered, all at once:
      (1) Section 104 of title 12 becomes section 204 of title 12.

    """
  rows = "title,old,new\n12,104,204\n"
  expect_report(rows, [title_12], expected, "--bill")
}

test "a bill may swap numbers, and counts a caption but not a heading's designation"
    with scenarios {
  title_12 = """
    TITLE 12

    § 101. Scope.
    A vessel is subject to sections 101 through 110.

    § 104. Fees.
    A fee under this § 104 is due before a hearing under § 105.
    See §§ 104 and 110.

    § 105. Hearings on fees under § 104.
    A hearing is open, unless § 104 of title 30 applies.

    § 110. Penalties.
    The fine is 40 dollars.

    """
  expected = """
    SEC. 1. Each amendment refers to the code as it stood before this act.

    SEC. 2. Section 104 of title 12 is amended—
      (1) by striking “§ 104” and inserting “§ 105”;
      (2) by striking “§ 105” and inserting “§ 104”; and
      (3) by striking “§§ 104 and 110” and inserting “§§ 105 and 110”.

    SEC. 3. Section 105 of title 12 is amended by striking “§ 104” the first place it appears and inserting “§ 105”.

    SEC. 4. These sections are renumbered, all at once:
      (1) Section 104 of title 12 becomes section 105 of title 12.
      (2) Section 105 of title 12 becomes section 104 of title 12.

    """
  rows = "title,old,new\n12,105,104\n12,104,105\n"
  expect_report(rows, [title_12], expected, "--bill")
}

test "a bill reads a wrapped number unbroken" with scenarios {
  title_12 = """
    TITLE 12

    § 12-101. Scope.
    A permit is issued under section 12-
    104 of this title. It lapses as section 12-104 of this title provides.

    § 12-104. Fees.
    The fee is 40 dollars.

    """
  title_30 = """
    TITLE 30

    § 30-7. Boats.
    Section 30-9 is amended by striking "section 12-
    104". A boat is subject to section 12-104. Form 12-104 is filed with it, and not form 112-104.

    """
  expected = """
    SEC. 1. Each amendment refers to the code as it stood before this act.

    SEC. 2. Section 12-101 of title 12 is amended by striking “section 12-104 of this title” each place it appears and inserting “section 14-304 of title 14”.

    SEC. 3. Section 30-7 of title 30 is amended—
      (1) by striking “section 12-104” the second place it appears and inserting “section 14-304”; and
      (2) by striking “12-104” the third place it appears and inserting “14-304”.
        [Check: it has no "section" or §, so it may not be a citation]

    SEC. 4. These sections are renumbered, all at once:
      (1) Section 5-20 of title 5 becomes section 5-21 of title 5.
      (2) Section 12-104 of title 12 becomes section 14-304 of title 14.

    """
  rows = "old,new\n12-104,14-304\n5-20,5-21\n"
  warning = "the table renumbers title 5, which isn't among the files (if 5 isn't a title, give the table a title column)"
  expect_report(rows, [title_12, title_30], expected, "--bill", warning)
}

test "a bill gives each check after its clause, and ends with what can't be drafted"
    with scenarios {
  title_12 = """
    TITLE 12
    For fees, see § 104.
    Compare Internal Revenue Code section 104.

    § 101. Scope.
    A fee is due under section 104. It's waived as section 104 thereof provides.
    A vessel is subject to sections 101 through 110.

    § 104. Fees.
    The fee is 40 dollars.

    § 110. Penalties.
    A fine is no gift under Internal Revenue Code section 104.

    """
  expected = """
    SEC. 1. Each amendment refers to the code as it stood before this act.

    SEC. 2. Section 101 of title 12 is amended—
      (1) by striking “section 104” the first place it appears and inserting “section 204”;
      (2) by striking “section 104” the second place it appears and inserting “section 204”; and
        [Check: it doesn't say which title it means]
      (3) by striking “sections 101 through 110” and inserting “sections 101 through 110 and 204”.
        [Check: its sections no longer fit its list or range, so it was reworded]

    SEC. 3. Section 110 of title 12 is amended by striking “section 104” and inserting “section 204”.
        [Check: it names a law, which may not be this code]
        [Check: it doesn't say which title it means]

    SEC. 4. These sections are renumbered, all at once:
      (1) Section 104 of title 12 becomes section 204 of title 12.

    [Not drafted: title 12, line 2: “§ 104” to “§ 204”]
    [Not drafted: title 12, line 3: “section 104” to “section 204”]
        [Check: it names a law, which may not be this code]
        [Check: it doesn't say which title it means]

    """
  rows = "title,old,new\n12,104,204\n"
  expect_report(rows, [title_12], expected, "--bill")
}

test "a bill takes --decimal, and has ordinals in digits after the tenth" with scenarios {
  var title_12 = "TITLE 12\n\n§ 609.18. Fees.\n"
  for fee in 1..=22 {
    title = if fee is 1 | 10 | 11 | 22 { "" } else { " of title 30" }
    title_12.add("Fee {fee} is set by section 609.2{title}.\n")
  }

  title_12.add("\n§ 609.185. Hearings.\nA hearing is open.\n\n")
  title_12.add("§ 609.2. Rates.\nThe rate is 40 dollars.\n")
  expected = """
    SEC. 1. Each amendment refers to the code as it stood before this act.

    SEC. 2. Section 609.18 of title 12 is amended by striking “section 609.2” the first, tenth, 11th, and 22nd places it appears and inserting “section 610.2”.

    SEC. 3. These sections are renumbered, all at once:
      (1) Section 609.185 of title 12 becomes section 610.1 of title 12.
      (2) Section 609.2 of title 12 becomes section 610.2 of title 12.

    """
  rows = "title,old,new\n12,609.2,610.2\n12,609.185,610.1\n"
  expect_report(rows, [title_12], expected, "--bill --decimal")
}

fn expect_claims(table_text: Str, words: Str, expected: Str, options: Str = "") {
  title_12 = title_with("12", "101") + words + headings_of("103 104 105 110")
  title_30 = title_with("30", "1 7 9 104 105")
  expect_report(table_text, [title_12, title_30], expected, options)
}

const moves_in_both = "title,old,new\n12,104,204\n30,7,8\n30,104,604\n30,105,605\n"

test "a citation that follows a federal one is listed" with scenarios {
  words = """
    (a) A claim under 42 U.S.C. § 1983 or section 104 of this title is barred.
    (b) So is one under 29 C.F.R. § 1910.120 (hazardous waste) and § 7 of title 30.
    (c) So is one under 42 U.S.C. 1983 and/or § 104(a) of this title.
    (d) So is one under 42 U.S.C. §§ 1981 and 1983, or
    sections 103 and 104 of this title.

    """
  expected = """
    Title 12, section 101 (title-12.txt)
      line 3, bytes 65-90
        citation:    section 104 of this title
        replacement: section 204 of this title
        renumbered:  104 -> 204
      line 4, bytes 166-182
        citation:    § 7 of title 30
        replacement: § 8 of title 30
        renumbered:  7 -> 8
      line 5, bytes 226-249
        citation:    § 104(a) of this title
        replacement: § 204(a) of this title
        renumbered:  104 -> 204
      line 7, bytes 304-338
        citation:    sections 103 and 104 of this title
        replacement: sections 103 and 204 of this title
        renumbered:  104 -> 204

    4 citations found, 0 to check.

    """
  expect_claims(moves_in_both, words, expected)
}

test "a title in front and a title after each keep to their own citation" with scenarios {
  words = """
    (a) A claim under Title 30, section 7 or section 104 of this title is barred.
    (b) So is one under 30 Del. C. § 7 or § 105 of this title.
    (c) So is one under 30 Del. C. § 9, § 105, or § 104 of this title.

    """
  expected = """
    Title 12, section 101 (title-12.txt)
      line 3, bytes 44-63
        citation:    Title 30, section 7
        replacement: Title 30, section 8
        renumbered:  7 -> 8
      line 3, bytes 67-92
        citation:    section 104 of this title
        replacement: section 204 of this title
        renumbered:  104 -> 204
      line 4, bytes 124-139
        citation:    30 Del. C. § 7
        replacement: 30 Del. C. § 8
        renumbered:  7 -> 8
        check:       it names a law, which may not be this code
      line 5, bytes 202-208
        citation:    § 105
        replacement: § 605
        renumbered:  105 -> 605
        check:       it doesn't say which title it means
      line 5, bytes 213-233
        citation:    § 104 of this title
        replacement: § 204 of this title
        renumbered:  104 -> 204

    5 citations found, 2 to check.

    """
  expect_claims(moves_in_both, words, expected)
}

test "a later number may carry its own title" with scenarios {
  words = """
    (a) A claim under 42 U.S.C. § 1983 or § 12-104 is barred.
    (b) So is one under 42 U.S.C. § 2000e-2 and section 30-7.
    (c) So is one under 15 U.S.C. § 1601 et seq. and §§ 12-104 and 12-110.

    """
  expected = """
    Title 12, section 12-101 (title-12.txt)
      line 3, bytes 68-77
        citation:    § 12-104
        replacement: § 12-204
        renumbered:  12-104 -> 12-204
      line 4, bytes 134-146
        citation:    section 30-7
        replacement: section 30-8
        renumbered:  30-7 -> 30-8
      line 5, bytes 198-220
        citation:    §§ 12-104 and 12-110
        replacement: §§ 12-204 and 12-110
        renumbered:  12-104 -> 12-204

    3 citations found, 0 to check.

    """
  title_12 = title_with("12", "12-101") + words + headings_of("12-104 12-110")
  title_30 = title_with("30", "30-1 30-7")
  expect_report("old,new\n12-104,12-204\n30-7,30-8\n", [title_12, title_30], expected)
}

test "a later citation with no title is guessed, with a check" with scenarios {
  words = """
    (a) A claim under 42 U.S.C. § 1983 or § 104 is barred.
    (b) Under 42 U.S.C. § 1983, § 104 applies.
    (c) So do Title 30, section 9 and section 105.
    (d) So do Title 30, section 9 and section 104.
    (e) So do 42 U.S.C. § 1983 and s. 104 and § 7 of title 30.

    """
  expected = `[{"title":"12","section":"101","file":"title-12.txt","citations":[`
    + `{"line":3,"start":65,"end":71,"text":"§ 104","replacement":"§ 204",`
    + `"renumbered":[{"title":"12","old_number":"104","new_title":"12","new_number":"204"}],`
    + `"checks":["title_guessed"]},`
    + `{"line":4,"start":112,"end":118,"text":"§ 104","replacement":"§ 204",`
    + `"renumbered":[{"title":"12","old_number":"104","new_title":"12","new_number":"204"}],`
    + `"checks":["title_guessed"]},`
    + `{"line":5,"start":162,"end":173,"text":"section 105","replacement":"section 605",`
    + `"renumbered":[{"title":"30","old_number":"105","new_title":"30","new_number":"605"}],`
    + `"checks":["title_guessed"]},`
    + `{"line":6,"start":209,"end":220,"text":"section 104","replacement":"section 204",`
    + `"renumbered":[{"title":"12","old_number":"104","new_title":"12","new_number":"204"}],`
    + `"checks":["title_guessed"]},`
    + `{"line":7,"start":254,"end":260,"text":"s. 104","replacement":"s. 204",`
    + `"renumbered":[{"title":"12","old_number":"104","new_title":"12","new_number":"204"}],`
    + `"checks":["title_guessed"]},`
    + `{"line":7,"start":265,"end":281,"text":"§ 7 of title 30","replacement":"§ 8 of title 30",`
    + `"renumbered":[{"title":"30","old_number":"7","new_title":"30","new_number":"8"}],`
    + `"checks":[]}]}]`
  expect_claims(moves_in_both, words, "{expected}\n", "--json")
}

test "no citation begins at a range's end or a bare number, or in a list with no title in front"
    with scenarios {
  words = """
    (a) A claim under 30 Del. C. §§ 9 and 7 is barred.
    (b) So is one under 30 Del. C. § 1 through § 9.
    (c) So is one under 42 U.S.C. § 1983 or 104.
    (d) So is one under section 9 or section 7 of title 30.
    (e) So is one under 42 U.S.C. § 1983 or section 103 of this title.

    """
  expected = """
    Title 12, section 101 (title-12.txt)
      line 3, bytes 44-67
        citation:    30 Del. C. §§ 9 and 7
        replacement: 30 Del. C. §§ 9 and 8
        renumbered:  7 -> 8
        check:       it names a law, which may not be this code
      line 4, bytes 99-127
        citation:    30 Del. C. § 1 through § 9
        replacement: 30 Del. C. § 1 through § 9
        renumbered:  7 -> 8
        check:       it names a law, which may not be this code
      line 6, bytes 195-229
        citation:    section 9 or section 7 of title 30
        replacement: section 9 or section 8 of title 30
        renumbered:  7 -> 8

    3 citations found, 2 to check.

    """
  expect_claims(moves_in_both, words, expected)
}

test "a bill amends each citation of a list with a title in front" with scenarios {
  words = """
    (a) A claim under 42 U.S.C. § 104 or § 104 is barred.
    (b) So is one under Title 30, section 7 and
    section 104 of this title.

    """
  expected = """
    SEC. 1. Each amendment refers to the code as it stood before this act.

    SEC. 2. Section 101 of title 12 is amended—
      (1) by striking “§ 104” the second place it appears and inserting “§ 204”;
        [Check: it doesn't say which title it means]
      (2) by striking “Title 30, section 7” and inserting “Title 30, section 8”; and
      (3) by striking “section 104 of this title” and inserting “section 204 of this title”.

    SEC. 3. These sections are renumbered, all at once:
      (1) Section 104 of title 12 becomes section 204 of title 12.
      (2) Section 7 of title 30 becomes section 8 of title 30.

    """
  rows = "title,old,new\n12,104,204\n30,7,8\n"
  expect_claims(rows, words, expected, "--bill")
}

const seals = "TITLE 5\n\n§ 1. Seal.\nThe seal is round.\n"

const fees = """
  TITLE 12

  § 101. Scope.
  A fee is due under sections 104 and 105 of this title.

  § 104. Fees.
  Section 9 is amended by striking "section 105".
  A late fee is set by § 105(b).

  § 105. Fines.
  No fine exceeds the fee in section 104.

  """

const boats = """
  TITLE 30

  § 7. Boats.
  Section 104 of this title applies. So does section 104 of title 12.

  § 104. Docks.
  A dock needs a permit.

  """

const three_titles = "title-5.txt title-12.txt title-30.txt"
const three_copies = "out/title-5.txt out/title-12.txt out/title-30.txt"

fn with_three_titles(scene: fn()) {
  with_tool(() => {
    write_file("moves.csv", "title,old,new\n12,104,204\n12,105,1205\n")
    write_file("title-5.txt", seals)
    write_file("title-12.txt", fees)
    write_file("title-30.txt", boats)
    scene()
  })
}

// A copy's headings keep their old numbers, so a table that undoes the moves gets these warnings.
fn undoing_warnings(title: Int, old_numbers: [Int], new_numbers: [Int]) -> Text {
  missing = new_numbers.map(new => "title {title} has no section {new}, which the table renumbers")
  taken =
    old_numbers.map(number => "more than one section of title {title} would be numbered {number}")
  (missing + taken).map(message => "citesweep: warning: {message}\n").join("")
}

test "--copies writes each title with its replacements" with scenarios {
  listed = """
    Title 12, section 101 (title-12.txt)
      line 4, bytes 44-78
        citation:    sections 104 and 105 of this title
        replacement: sections 204 and 1205 of this title
        renumbered:  104 -> 204
        renumbered:  105 -> 1205

    Title 12, section 104 (title-12.txt)
      line 8, bytes 164-173
        citation:    § 105(b)
        replacement: § 1205(b)
        renumbered:  105 -> 1205

    Title 12, section 105 (title-12.txt)
      line 11, bytes 218-229
        citation:    section 104
        replacement: section 204
        renumbered:  104 -> 204

    Title 30, section 7 (title-30.txt)
      line 4, bytes 66-89
        citation:    section 104 of title 12
        replacement: section 204 of title 12
        renumbered:  104 -> 204

    4 citations found, 0 to check.

    """
  listed_back = """
    Title 12, section 101 (out/title-12.txt)
      line 4, bytes 44-79
        citation:    sections 204 and 1205 of this title
        replacement: sections 104 and 105 of this title
        renumbered:  204 -> 104
        renumbered:  1205 -> 105

    Title 12, section 104 (out/title-12.txt)
      line 8, bytes 165-175
        citation:    § 1205(b)
        replacement: § 105(b)
        renumbered:  1205 -> 105

    Title 12, section 105 (out/title-12.txt)
      line 11, bytes 220-231
        citation:    section 204
        replacement: section 104
        renumbered:  204 -> 104

    Title 30, section 7 (out/title-30.txt)
      line 4, bytes 66-89
        citation:    section 204 of title 12
        replacement: section 104 of title 12
        renumbered:  204 -> 104

    4 citations found, 0 to check.

    """
  with_three_titles(() => {
    expect run_command("--copies out moves.csv {three_titles}") == CommandResult { stdout: listed }
    expect read_file("out/title-5.txt") == seals
    expect read_file("out/title-30.txt") == boats.replace("104 of title 12", "204 of title 12")

    write_file("back.csv", "title,old,new\n12,204,104\n12,1205,105\n")
    expect run_command("back.csv {three_copies}") == CommandResult {
      stdout: listed_back,
      stderr: undoing_warnings(12, [104, 105], [204, 1205]),
    }
  })
}

test "a later run replaces the copies, and may print the bill" with scenarios {
  drafted = """
    SEC. 1. Each amendment refers to the code as it stood before this act.

    SEC. 2. Section 101 of title 12 is amended by striking “sections 104 and 105 of this title” and inserting “sections 104 and 305 of this title”.

    SEC. 3. Section 104 of title 12 is amended by striking “§ 105(b)” and inserting “§ 305(b)”.

    SEC. 4. These sections are renumbered, all at once:
      (1) Section 105 of title 12 becomes section 305 of title 12.

    """
  listed_back = """
    Title 12, section 101 (out/title-12.txt)
      line 4, bytes 44-78
        citation:    sections 104 and 305 of this title
        replacement: sections 104 and 105 of this title
        renumbered:  305 -> 105

    Title 12, section 104 (out/title-12.txt)
      line 8, bytes 164-173
        citation:    § 305(b)
        replacement: § 105(b)
        renumbered:  305 -> 105

    2 citations found, 0 to check.

    """
  with_three_titles(() => {
    expect run_command("--copies out moves.csv {three_titles}").exit_code == 0
    write_file("second.csv", "title,old,new\n12,105,305\n")
    expect run_command("--bill --copies out second.csv {three_titles}")
      == CommandResult { stdout: drafted }

    write_file("back.csv", "title,old,new\n12,204,104\n12,305,105\n")
    expect run_command("back.csv {three_copies}")
      == CommandResult { stdout: listed_back, stderr: undoing_warnings(12, [104, 105], [204, 305]) }
  })
}

test "a copy is named for its title, and has what's to check or outside any section"
    with scenarios {
  text =
    "TITLE 8\r\nSee section 9 first.\r\n\r\n§ 1. Cafés.\r\nA café is licensed under section\r\n"
      + "9 of this title. See section 9 of the Clean Air Act.\r\n\r\n§ 9. Licenses.\r\n"
      + "A license lasts a year."
  listed = `[{"title":"8","section":null,"file":"code/corporations.txt","citations":[{"line":2,`
    + `"start":13,"end":22,"text":"section 9","replacement":"section 109","renumbered":[`
    + `{"title":"8","old_number":"9","new_title":"8","new_number":"109"}],"checks":[]}]},`
    + `{"title":"8","section":"1","file":"code/corporations.txt","citations":[{"line":5,`
    + `"start":74,"end":98,"text":"section\r\n9 of this title",`
    + `"replacement":"section\r\n109 of this title","renumbered":[{"title":"8",`
    + `"old_number":"9","new_title":"8","new_number":"109"}],"checks":[]},{"line":6,`
    + `"start":104,"end":113,"text":"section 9","replacement":"section 109","renumbered":[`
    + `{"title":"8","old_number":"9","new_title":"8","new_number":"109"}],`
    + `"checks":["names_law","title_guessed"]}]}]`
    + "\n"
  listed_back =
    `[{"title":"8","section":null,"file":"drafts/v2/title-8.txt","citations":[{"line":2,`
      + `"start":13,"end":24,"text":"section 109","replacement":"section 9","renumbered":[`
      + `{"title":"8","old_number":"109","new_title":"8","new_number":"9"}],"checks":[]}]},`
      + `{"title":"8","section":"1","file":"drafts/v2/title-8.txt","citations":[{"line":5,`
      + `"start":76,"end":102,"text":"section\r\n109 of this title",`
      + `"replacement":"section\r\n9 of this title","renumbered":[{"title":"8",`
      + `"old_number":"109","new_title":"8","new_number":"9"}],"checks":[]},{"line":6,`
      + `"start":108,"end":119,"text":"section 109","replacement":"section 9","renumbered":[`
      + `{"title":"8","old_number":"109","new_title":"8","new_number":"9"}],`
      + `"checks":["names_law","title_guessed"]}]}]`
      + "\n"
  with_tool(() => {
    write_file("moves.csv", "title,old,new\n8,9,109\n")
    write_file("code/corporations.txt", text)
    expect run_command("--json --copies drafts/v2 moves.csv code/corporations.txt")
      == CommandResult { stdout: listed }

    write_file("back.csv", "title,old,new\n8,109,9\n")
    expect run_command("--json back.csv drafts/v2/title-8.txt")
      == CommandResult { stdout: listed_back, stderr: undoing_warnings(8, [9], [109]) }
  })
}

test "--copies prints what's printed without it, warnings and all" with scenarios {
  options = each("", "--json ", "--bill ", "--decimal ")
  with_three_titles(() => {
    write_file("odd.txt", "\u{feff}TITLE 046b\r\n§ 1. A.\r\nStrike \"section 104 of title 12.")
    plain = run_command("{options}moves.csv odd.txt {three_titles}")
    expect plain.exit_code == 0 and plain.stderr.contains("warning")
    expect run_command("{options}--copies out moves.csv odd.txt {three_titles}") == plain
    expect read_file("out/title-46B.txt")
      == "\u{feff}TITLE 046b\r\n§ 1. A.\r\nStrike \"section 204 of title 12."
  })
}

test "after a mistake, no folder is made" with scenarios {
  (arguments, exit_code, culprit) = each(
    ("twice.csv title-12.txt", 1, "twice.csv"),
    ("moves.csv title-12.txt 12.txt", 1, "both title 12"),
    ("moves.csv title-12.txt gone.txt", 2, "gone.txt"),
    ("--bill --json moves.csv title-12.txt", 2, "--bill"),
  )
  with_three_titles(() => {
    write_file("twice.csv", "title,old,new\n12,104,204\n12,104,205\n")
    ran = run_command("--copies out {arguments}")
    expect ran.exit_code == exit_code and ran.stdout == "" and ran.stderr.contains(culprit)
    expect not scenarios.main_host().edit_disk(disk => disk.is_folder("out"))
  })
}

fn not_written(message: Str) -> CommandResult { refused(3, "can't write the copies: {message}") }

test "a folder or a copy that can't be written is named, and nothing is listed" with scenarios {
  options = each("", "--json ", "--bill ")
  with_three_titles(() => {
    write_file("redline", "This is no folder.\n")
    expect run_command("{options}--copies redline moves.csv {three_titles}")
      == not_written("redline: it isn't a folder")

    write_file("out/title-12.txt/notes.txt", "")
    expect run_command("{options}--copies out moves.csv {three_titles}")
      == not_written("out/title-12.txt: it's a folder")
  })
}

test "no copy is written if one would replace a title or the table" with scenarios {
  with_three_titles(() => {
    write_file("seals.txt", seals)
    expect run_command("--copies . moves.csv seals.txt title-12.txt")
      == not_written("./title-12.txt would replace title-12.txt, which was supplied")
    expect read_file("title-12.txt") == fees

    // The file under title 30's name is first another title, and then the table.
    for (text, arguments) in [
      (fees, "moves.csv out/title-30.txt"),
      ("title,old,new\n", "out/title-30.txt"),
    ] {
      write_file("out/title-30.txt", text)
      expect run_command("--copies out/../out {arguments} title-5.txt title-30.txt")
        == not_written("out/../out/title-30.txt would replace out/title-30.txt, which was supplied")
      expect read_file("out/title-30.txt") == text and read_file("out/title-5.txt") is none
    }
  })
}

test "copies may go beside titles that have other names" with scenarios {
  with_tool(() => {
    expect run_command("--copies . moves.csv 12.txt 30.txt")
      == CommandResult { stdout: example_report }
    expect read_file("12.txt") == navigation.utf8() and read_file("title-12.txt") is not none
  })
}

const copy_names: List<Text> = ["out/title-5.txt", "out/title-12.txt", "out/title-30.txt"]

// Returns the three copies that a run with this table leaves.
fn copies_with(table_file: Str) -> List<Text?> {
  expect run_command("--copies out {table_file} {three_titles}").exit_code == 0
  copy_names.map(name => read_file(name))
}

test "whatever fails, each copy is whole, and a list means that all are new" with scenarios {
  is_first_run = each(true, false)
  with_three_titles(() => {
    write_file("second.csv", "title,old,new\n12,104,304\n")
    fresh = copies_with("second.csv")
    _ = copies_with("moves.csv")
    if is_first_run {
      for name in copy_names { scenarios.remove_file(name) }
    }

    earlier = copy_names.map(name => read_file(name))
    ran = simulate(() => run_command("--copies out second.csv {three_titles}"))
    for index, name in copy_names {
      left = read_file(name)
      expect left == fresh[index]
        or (left == earlier[index] and ran.exit_code != 0 and ran.stdout == "")
    }

    expect read_file("title-12.txt") == fees and read_file("title-30.txt") == boats
    expect copies_with("second.csv") == fresh
  })
}

test "a disk that fills leaves the earlier copy, and no list" with scenarios {
  with_three_titles(() => {
    earlier = copies_with("moves.csv")
    write_file("second.csv", "title,old,new\n12,104,304\n")
    scenarios.main_host().edit_disk(disk => { disk.free_bytes = fees.size / 2 })
    expect run_command("--copies out second.csv {three_titles}")
      == not_written("out/title-12.txt: the disk is full")
    expect copy_names.map(name => read_file(name)) == earlier
  })
}

test "two runs at once leave one or the other's copy" with scenarios {
  with_three_titles(() => {
    write_file("second.csv", "title,old,new\n12,104,304\n")
    scenarios.check_concurrent(
      "--copies out moves.csv title-12.txt",
      "--copies out second.csv title-12.txt",
    )
  })
}

test "amending text stays hidden when a quotation inside it begins a line" with scenarios {
  text = """
    TITLE 12

    § 101. Name.
    Section 5 is amended by adding: “It is known as the
    “Fee Act”, and applies under section 104.”

    § 102. Plans.
    Section 6 is amended by adding: "In this part,
    "covered
    plan" means a plan under section 104."

    § 103. Tolls.
    Section 7 is amended by adding:
    “(a) A toll is due under section 104, and is known as the
    “Bridge Toll” under section 104.
    “(b) It is paid under section 104.”
    A waiver is given under section 104.

    § 104. Fees.

    """
  expected = """
    Title 12, section 103 (title-12.txt)
      line 17, bytes 447-458
        citation:    section 104
        replacement: section 204
        renumbered:  104 -> 204

    1 citation found, 0 to check.

    """
  expect_report("title,old,new\n12,104,204\n", [text], expected)
}

test "a paragraph's number isn't renumbered" with scenarios {
  text = """
    TITLE 12

    § 1. Charges.
    These are due:
    1. A fee under section 101, or
    2. A penalty under section 2.

    § 2. Penalties.
    Unless noted, in this section

    2. A penalty is a fine.

    § 3. Costs.
    These are due:
    1) a fee under section 101 of this title, and
    2) a toll.

    § 4. Fines.
    A fine is set under section 101 or
    2. It may be waived.

    § 5. Bonds.
    These rules apply:
    1. A bond is due under section
    2. It may be waived.

    § 101. Fees.

    """
  expected = """
    Title 12, section 1 (title-12.txt)
      line 6, bytes 90-99
        citation:    section 2
        replacement: section 22
        renumbered:  2 -> 22

    Title 12, section 4 (title-12.txt)
      line 19, bytes 294-310
        citation:    section 101 or 2
        replacement: section 101 or 22
        renumbered:  2 -> 22

    Title 12, section 5 (title-12.txt)
      line 24, bytes 386-395
        citation:    section 2
        replacement: section 22
        renumbered:  2 -> 22

    3 citations found, 0 to check.

    """
  expect_report("title,old,new\n12,2,22\n", [text], expected)
}

test "a paragraph's label is no part of the citation above it" with scenarios {
  text = """
    TITLE 12

    § 100. Terms.
    For purposes of section 104(a)—
    (1) a fee is a charge.

    § 101. Charges.
    These are due:
    (1) a fee under section 104(a), or
    (2) a penalty.

    § 102. Waivers.
    (a) A fee under section 104(a) or
    (b) of this title may be waived.

    § 103. Refunds.
    Fees under section 104(a) or
    (b) are refunded.

    § 104. Fees.

    """
  expected = `[{"title":"12","section":"100","file":"title-12.txt","citations":[`
    + `{"line":4,"start":41,"end":55,"text":"section 104(a)",`
    + `"replacement":"section 204(a) of title 30",`
    + `"renumbered":[{"title":"12","old_number":"104","new_title":"30","new_number":"204"}],"checks":[]}]},`
    + `{"title":"12","section":"101","file":"title-12.txt","citations":[`
    + `{"line":9,"start":131,"end":145,"text":"section 104(a)",`
    + `"replacement":"section 204(a) of title 30",`
    + `"renumbered":[{"title":"12","old_number":"104","new_title":"30","new_number":"204"}],"checks":[]}]},`
    + `{"title":"12","section":"102","file":"title-12.txt","citations":[`
    + `{"line":13,"start":199,"end":234,"text":"section 104(a) or\n(b) of this title",`
    + `"replacement":"section 204(a) or\n(b) of title 30",`
    + `"renumbered":[{"title":"12","old_number":"104","new_title":"30","new_number":"204"}],"checks":[]}]},`
    + `{"title":"12","section":"103","file":"title-12.txt","citations":[`
    + `{"line":17,"start":279,"end":300,"text":"section 104(a) or\n(b)",`
    + `"replacement":"section 204(a) or\n(b) of title 30",`
    + `"renumbered":[{"title":"12","old_number":"104","new_title":"30","new_number":"204"}],"checks":[]}]}]`
    + "\n"
  expect_report(
    "title,old,new_title,new\n12,104,30,204\n",
    [text, "TITLE 30\n\n§ 7. Fees.\n"],
    expected,
    "--json",
  )
}

test "a subsection isn't renumbered" with scenarios {
  text = """
    TITLE 12

    § 1. Scope.
    (a) See section 101, subsections 1 to 2.
    (b) See subsections 1-3.
    (c) See subsection 2(a) of this section.
    (d) See subsection 2(a) of section 101.
    (e) See sub-section 2.
    (f) See subsection 104(a).
    (g) See section 2.

    § 2. Fees.

    § 3. Fees.

    § 101. Fees.

    § 104. Fees.

    """
  expected = """
    Title 12, section 1 (title-12.txt)
      line 9, bytes 201-218
        citation:    subsection 104(a)
        replacement: subsection 204(a)
        renumbered:  104 -> 204
      line 10, bytes 228-237
        citation:    section 2
        replacement: section 22
        renumbered:  2 -> 22

    2 citations found, 0 to check.

    """
  expect_report("title,old,new\n12,2,22\n12,104,204\n", [text], expected)
}

test "a range is found after a later plural or a code's name, or with a spaced hyphen"
    with scenarios {
  text = """
    TITLE 12

    § 101. Scope.
    (a) See section 101 and sections 103-105.
    (b) See § 101 and §§ 103–105.
    (c) See 12 U.S.C. 103-105.
    (d) See section 106 to section 108-a.
    (e) See § 103 - 105.

    § 103. Fees.

    § 104. Fees.

    § 105. Fees.

    § 106. Fees.

    § 107. Fees.

    § 108-a. Fees.

    """
  expected = """
    Title 12, section 101 (title-12.txt)
      line 4, bytes 33-65
        citation:    section 101 and sections 103-105
        replacement: section 101 and sections 203-205
        renumbered:  103 -> 203
        renumbered:  104 -> 204
        renumbered:  105 -> 205
      line 5, bytes 75-100
        citation:    § 101 and §§ 103–105
        replacement: § 101 and §§ 203–205
        renumbered:  103 -> 203
        renumbered:  104 -> 204
        renumbered:  105 -> 205
      line 6, bytes 110-127
        citation:    12 U.S.C. 103-105
        replacement: 12 U.S.C. 203-205
        renumbered:  103 -> 203
        renumbered:  104 -> 204
        renumbered:  105 -> 205
        check:       it names a law, which may not be this code
      line 7, bytes 137-165
        citation:    section 106 to section 108-a
        replacement: section 306 to section 308-a
        renumbered:  106 -> 306
        renumbered:  107 -> 307
        renumbered:  108-a -> 308-a
      line 8, bytes 175-187
        citation:    § 103 - 105
        replacement: § 203 - 205
        renumbered:  103 -> 203
        renumbered:  104 -> 204
        renumbered:  105 -> 205

    5 citations found, 1 to check.

    """
  expect_report(
    "title,old,new\n12,103,203\n12,104,204\n12,105,205\n12,106,306\n12,107,307\n12,108-a,308-a\n",
    [text],
    expected,
  )
}

test "a heading may have a quoted caption, or stand below a place or a time" with scenarios {
  text = """
    TITLE 12

    § 5. Scope.
    This title governs fees.

    § 6 “Fee” defined
    A fee is a charge under section 104.
    It is paid in Washington, D.C.
    § 7. Time.
    A fee under section 104 is due by 5 p.m.
    § 8. Waivers.
    A waiver is given under 12 U.S.C.
    § 104. It lasts a year.

    § 104. Fees.

    """
  expected = """
    Title 12, section 6 (title-12.txt)
      line 7, bytes 96-107
        citation:    section 104
        replacement: section 204
        renumbered:  104 -> 204

    Title 12, section 7 (title-12.txt)
      line 10, bytes 164-175
        citation:    section 104
        replacement: section 204
        renumbered:  104 -> 204

    Title 12, section 8 (title-12.txt)
      line 12, bytes 232-248
        citation:    12 U.S.C. § 104
        replacement: 12 U.S.C. § 204
        renumbered:  104 -> 204
        check:       it names a law, which may not be this code

    3 citations found, 1 to check.

    """
  expect_report("title,old,new\n12,104,204\n", [text], expected)
}

test "a citation goes on after a pinpoint such as a., a remark in brackets or a code's comma"
    with scenarios {
  text = """
    TITLE 12

    § 101. Scope.
    (a) A tax under § 104(a)(1)a. of Title 30 is due.
    (b) So is one under § 7(a)(1)b.2. of Title 30.
    (c) So is a fee under §§ 103(a)(1)a. and 104.
    (d) So is one under §§ 103 [repealed], 104 and 105.
    (e) A claim under 42 U.S.C., sec. 104 is barred.

    § 103. Fees.

    § 104. Fees.

    § 105. Fees.

    """
  expected = `[{"title":"12","section":"101","file":"title-12.txt","citations":[`
    + `{"line":5,"start":96,"end":122,"text":"§ 7(a)(1)b.2. of Title 30",`
    + `"replacement":"§ 8(a)(1)b.2. of Title 30",`
    + `"renumbered":[{"title":"30","old_number":"7","new_title":"30","new_number":"8"}],"checks":[]},`
    + `{"line":6,"start":146,"end":170,"text":"§§ 103(a)(1)a. and 104",`
    + `"replacement":"§§ 103(a)(1)a. and 204",`
    + `"renumbered":[{"title":"12","old_number":"104","new_title":"12","new_number":"204"}],"checks":[]},`
    + `{"line":7,"start":192,"end":224,"text":"§§ 103 [repealed], 104 and 105",`
    + `"replacement":"§§ 103 [repealed], 204 and 105",`
    + `"renumbered":[{"title":"12","old_number":"104","new_title":"12","new_number":"204"}],"checks":[]}]}]`
    + "\n"
  expect_report(
    "title,old,new\n12,104,204\n30,7,8\n",
    [text, "TITLE 30\n\n§ 7. Fees.\n\n§ 104. Fees.\n"],
    expected,
    "--json",
  )
}

test "a title in front that changes gets a check if a later citation states none" with scenarios {
  text = """
    TITLE 12

    § 9. Claims.
    (a) A claim under Title 30, section 7 and section 9 is barred.
    (b) So is one under Title 30, section 7 or section 9 of this title.
    (c) So is one under Title 30, section 7.

    """
  expected = """
    Title 12, section 9 (title-12.txt)
      line 4, bytes 42-61
        citation:    Title 30, section 7
        replacement: Title 5, section 8
        renumbered:  7 (title 30) -> 8 (title 5)
        check:       a later citation may rely on the title that it changes
      line 5, bytes 107-126
        citation:    Title 30, section 7
        replacement: Title 5, section 8
        renumbered:  7 (title 30) -> 8 (title 5)
      line 6, bytes 175-194
        citation:    Title 30, section 7
        replacement: Title 5, section 8
        renumbered:  7 (title 30) -> 8 (title 5)

    3 citations found, 1 to check.

    """
  expect_report(
    "title,old,new_title,new\n30,7,5,8\n",
    [text, "TITLE 30\n\n§ 7. Fees.\n\n§ 9. Fees.\n"],
    expected,
  )
}

test "this title and this chapter are judged from where the citing section ends up" with scenarios {
  title_12 = """
    TITLE 12

    § 12-101. Scope.
    A fee is due under section 12-104 of this title. It is waived under § 12-104(b) of this chapter.

    § 12-104. Fees.

    § 12-105. Refunds.
    A fee under section 12-104 of this title is refunded, unless § 12-104(b) of this chapter applies.

    """
  expected = """
    Title 12, section 12-101 (title-12.txt)
      line 4, bytes 47-75
        citation:    section 12-104 of this title
        replacement: section 14-304 of title 14
        renumbered:  12-104 (title 12) -> 14-304 (title 14)
      line 4, bytes 96-124
        citation:    § 12-104(b) of this chapter
        replacement: § 14-304(b) of title 14
        renumbered:  12-104 (title 12) -> 14-304 (title 14)
        check:       it names a chapter or part, which the section may have left

    Title 12, section 12-105 (title-12.txt)
      line 9, bytes 177-205
        citation:    section 12-104 of this title
        replacement: section 14-304 of this title
        renumbered:  12-104 (title 12) -> 14-304 (title 14)
      line 9, bytes 226-254
        citation:    § 12-104(b) of this chapter
        replacement: § 14-304(b) of this chapter
        renumbered:  12-104 (title 12) -> 14-304 (title 14)

    4 citations found, 1 to check.

    """
  rows = "old,new\n12-104,14-304\n12-105,14-305\n"
  expect_report(rows, [title_12], expected)
}

test "a number before a unit is listed only with a marker of its own" with scenarios {
  title_12 = """
    Every sale is subject to section 30.

    § 1. Notice.
    Notice is given under this section 30 days before a sale. It is posted under section 2, 30 days later.

    § 2. Posting.

    § 30. Sales.

    """
  expected =
    `[{"title":"12","section":null,"file":"title-12.txt","citations":[{"line":1,"start":25,`
      + `"end":35,"text":"section 30","replacement":"section 31","renumbered":[{"title":"12",`
      + `"old_number":"30","new_title":"12","new_number":"31"}],"checks":[]}]},{"title":"12",`
      + `"section":"1","file":"title-12.txt","citations":[{"line":4,"start":79,"end":89,`
      + `"text":"section 30","replacement":"section 31","renumbered":[{"title":"12",`
      + `"old_number":"30","new_title":"12","new_number":"31"}],"checks":["quantity"]}]}]`
      + "\n"
  rows = "title,old,new\n12,30,31\n"
  expect_report(rows, [title_12], expected, "--json")
}

test "a table may have semicolons, capitals, a § and a row that changes nothing" with scenarios {
  title_12 = """
    TITLE 12

    § 101. Scope.
    See section 104. See also section 105. This is section 101.

    § 104. Fees.

    § 105. Tolls.

    """
  expected = """
    Title 12, section 101 (title-12.txt)
      line 4, bytes 29-40
        citation:    section 104
        replacement: section 204
        renumbered:  104 -> 204
      line 4, bytes 51-62
        citation:    section 105
        replacement: section 204
        renumbered:  105 -> 204

    2 citations found, 0 to check.

    """
  rows = "Title;Old;New\r\n12;§ 104;204\r\n12;105;204\r\n12;101;101\r\n"
  warning = "more than one section of title 12 would be numbered 204"
  expect_report(rows, [title_12], expected, warning: warning)
}

test "typed marks hide amending text, and a quotation that's never closed hides nothing"
    with scenarios {
  title_12 = """
    TITLE 12

    § 101. Amendments.
    Section 5 is amended by striking ``section 104'' and inserting ``section 9''. A fee is due under section 104.

    § 104. Fees.
    Section 6 is amended by adding “a toll under § 104.

    """
  expected = """
    Title 12, section 101 (title-12.txt)
      line 4, bytes 127-138
        citation:    section 104
        replacement: section 204
        renumbered:  104 -> 204

    Title 12, section 104 (title-12.txt)
      line 7, bytes 202-208
        citation:    § 104
        replacement: § 204
        renumbered:  104 -> 204

    2 citations found, 0 to check.

    """
  rows = "title,old,new\n12,104,204\n"
  warning = "title-12.txt:7: a quotation in an amending instruction is never closed, so its text was searched"
  expect_report(rows, [title_12], expected, warning: warning)
}

test "a range runs on from single letters to doubled ones" with scenarios {
  title_15 = """
    TITLE 15

    § 1. Scope.
    See sections 77y to 77bb, inclusive, of this title.

    § 77b. Terms.

    § 77y. Review.

    § 77z. Waivers.

    § 77aa. Schedules.

    § 77bb. Bonds.

    """
  expected = """
    Title 15, section 1 (title-15.txt)
      line 4, bytes 27-73
        citation:    sections 77y to 77bb, inclusive, of this title
        replacement: sections 78y to 78bb, inclusive, of this title
        renumbered:  77y -> 78y
        renumbered:  77z -> 78z
        renumbered:  77aa -> 78aa
        renumbered:  77bb -> 78bb

    1 citation found, 0 to check.

    """
  rows = "title,old,new\n15,77b,76b\n15,77y,78y\n15,77z,78z\n15,77aa,78aa\n15,77bb,78bb\n"
  with_tool(() => {
    write_file("moves.csv", rows)
    write_file("title-15.txt", title_15)
    expect run_command("moves.csv title-15.txt") == CommandResult { stdout: expected }
  })
}

test "a bill stops above a paragraph's label, and has the check for a shared title" with scenarios {
  title_12 = """
    TITLE 12

    § 1. Charges.
    These are due:
    1. A fee under section 2, or
    2. A toll under Title 30, section 7 and section 9.

    § 2. Fees.

    """
  title_30 = """
    TITLE 30

    § 7. Tolls.

    § 9. Waivers.

    """
  expected = """
    SEC. 1. Each amendment refers to the code as it stood before this act.

    SEC. 2. Section 1 of title 12 is amended—
      (1) by striking “section 2” and inserting “section 22”; and
      (2) by striking “Title 30, section 7” and inserting “Title 5, section 8”.
        [Check: a later citation may rely on the title that it changes]

    SEC. 3. These sections are renumbered, all at once:
      (1) Section 2 of title 12 becomes section 22 of title 12.
      (2) Section 7 of title 30 becomes section 8 of title 5.

    """
  rows = "title,old,new_title,new\n12,2,12,22\n30,7,5,8\n"
  expect_report(rows, [title_12, title_30], expected, "--bill")
}

const scope_and_fees = "TITLE 12\n\n§ 101. Scope.\nSee section 104.\n\n§ 104. Fees.\n"

test "two new numbers for one section are refused" with scenarios {
  with_tool(() => {
    write_file("moves.csv", "title,old,new\n12,104,204\n12,104,205\n")
    write_file("title-12.txt", scope_and_fees)
    expect run_command("moves.csv title-12.txt")
      == refused(1, "moves.csv:3: 104 already has another new number")
  })
}

test "two files with one title's heading are refused, whatever their names say" with scenarios {
  with_tool(() => {
    write_file("moves.csv", "title,old,new\n12,104,204\n")
    write_file("title-12.txt", scope_and_fees)
    write_file("title-30.txt", scope_and_fees)
    expect run_command("moves.csv title-12.txt title-30.txt")
      == refused(1, "title-12.txt and title-30.txt are both title 12")
  })
}
