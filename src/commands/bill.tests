// Runs the real main, to test --bill.
import server/scenarios { run_command, write_file }
import ../main { expect_report, with_tool }

test "--bill is refused with --json" with scenarios {
  with_tool(() => {
    ran = run_command("--bill --json moves.csv 12.txt")
    expect ran.exit_code == 2 and ran.stdout == "" and ran.stderr.contains("--json")
  })
}

test "--bill has the list's warnings and exit statuses" with scenarios {
  with_tool(() => {
    write_file("bad.csv", "old,new\n12-104,soon\n")
    for files in ["moves.csv 30.txt", "bad.csv 12.txt", "moves.csv 12.txt 12.txt", "moves.csv x"] {
      (listed, drafted) = (run_command(files), run_command("--bill {files}"))
      expect listed.stderr != "" and drafted.stderr == listed.stderr
      expect drafted.exit_code == listed.exit_code
      expect drafted.stdout.starts_with("SEC. 1. ") == (listed.exit_code == 0)
    }
  })
}

test "a bill has a SEC. for each section that changes, and a clause for each citation's words"
    with scenarios {
  title_12 = """
    TITLE 12

    § 101. Permits.
    A vessel needs a permit under section 104(a) of this title.

    § 104. Applications.
    An owner applies to the harbor master.

    § 105. Hearings.
    An applicant who is refused under section 104 may ask for a hearing. The fee
    under section
        104 is returned.

    § 106. Appeals.
    An appeal lies to the court.

    § 110. Penalties.
    The fine is 40 dollars.

    """
  title_30 = """
    TITLE 30

    § 7. Boats.
    A boat is subject to sections 104 and 105 of title 12. Its nets are subject to section 104.
    A hearing is held under section 105 (relating to "hearings") of title 12.
    See also 12 U.S.C. § 101 and the rules. Title 12, section 104 applies to a ferry.

    § 104. Nets.
    A net has to be marked.

    """
  expected = """
    SEC. 1. Each amendment refers to the code as it stood before this act.

    SEC. 2. Section 101 of title 12 is amended by striking “section 104(a) of this title” and inserting “section 204(a) of this title”.

    SEC. 3. Section 105 of title 12 is amended by striking “section 104” each place it appears and inserting “section 204”.

    SEC. 4. Section 7 of title 30 is amended—
      (1) by striking “sections 104 and 105 of title 12” and inserting “sections 204 and 205 of title 12”;
      (2) by striking “section 105 (relating to "hearings") of title 12” and inserting “section 205 (relating to "hearings") of title 12”; and
      (3) by striking “Title 12, section 104” and inserting “Title 12, section 204”.

    SEC. 5. These sections are renumbered, all at once:
      (1) Section 104 of title 12 becomes section 204 of title 12.
      (2) Section 105 of title 12 becomes section 205 of title 12.
      (3) Section 106 of title 12 becomes section 206 of title 12.

    """
  rows = "title,old,new\n12,105,205\n12,110,110\n12,104,204\n12,106,206\n"
  expect_report(rows, [title_12, title_30], expected, "--bill")
}

test "a bill counts the places that aren't listed, or are inside a longer citation" with scenarios {
  title_12 = """
    TITLE 12

    § 101. Scope.
    (a) A net is marked under section 104 of title 30.
    (b) A fee is due under section 104.
    (c) See section 1041. See section 104.1. See subsection 104. Section 104 binds the State.
    (d) Section 9 is amended by striking "section 104".
    (e) A permit under section 104(a) lasts a year.
    (f) A refusal under section 104 is final.

    § 104. Fees.
    The fee is 40 dollars.

    """
  expected = """
    SEC. 1. Each amendment refers to the code as it stood before this act.

    SEC. 2. Section 101 of title 12 is amended—
      (1) by striking “section 104” the second and fifth places it appears and inserting “section 204”;
      (2) by striking “Section 104” and inserting “Section 204”; and
      (3) by striking “section 104(a)” and inserting “section 204(a)”.

    SEC. 3. These sections are renumbered, all at once:
      (1) Section 104 of title 12 becomes section 204 of title 12.

    """
  rows = "title,old,new\n12,104,204\n"
  expect_report(rows, [title_12], expected, "--bill")
}

test "a bill may swap numbers, and counts a caption but not a heading's designation"
    with scenarios {
  title_12 = """
    TITLE 12

    § 101. Scope.
    A vessel is subject to sections 101 through 110.

    § 104. Fees.
    A fee under this § 104 is due before a hearing under § 105.
    See §§ 104 and 110.

    § 105. Hearings on fees under § 104.
    A hearing is open, unless § 104 of title 30 applies.

    § 110. Penalties.
    The fine is 40 dollars.

    """
  expected = """
    SEC. 1. Each amendment refers to the code as it stood before this act.

    SEC. 2. Section 104 of title 12 is amended—
      (1) by striking “§ 104” and inserting “§ 105”;
      (2) by striking “§ 105” and inserting “§ 104”; and
      (3) by striking “§§ 104 and 110” and inserting “§§ 105 and 110”.

    SEC. 3. Section 105 of title 12 is amended by striking “§ 104” the first place it appears and inserting “§ 105”.

    SEC. 4. These sections are renumbered, all at once:
      (1) Section 104 of title 12 becomes section 105 of title 12.
      (2) Section 105 of title 12 becomes section 104 of title 12.

    """
  rows = "title,old,new\n12,105,104\n12,104,105\n"
  expect_report(rows, [title_12], expected, "--bill")
}

test "a bill reads a wrapped number unbroken" with scenarios {
  title_12 = """
    TITLE 12

    § 12-101. Scope.
    A permit is issued under section 12-
    104 of this title. It lapses as section 12-104 of this title provides.

    § 12-104. Fees.
    The fee is 40 dollars.

    """
  title_30 = """
    TITLE 30

    § 30-7. Boats.
    Section 30-9 is amended by striking "section 12-
    104". A boat is subject to section 12-104. Form 12-104 is filed with it, and not form 112-104.

    """
  expected = """
    SEC. 1. Each amendment refers to the code as it stood before this act.

    SEC. 2. Section 12-101 of title 12 is amended by striking “section 12-104 of this title” each place it appears and inserting “section 14-304 of title 14”.

    SEC. 3. Section 30-7 of title 30 is amended—
      (1) by striking “section 12-104” the second place it appears and inserting “section 14-304”; and
      (2) by striking “12-104” the third place it appears and inserting “14-304”.
        [Check: it has no "section" or §, so it may not be a citation]

    SEC. 4. These sections are renumbered, all at once:
      (1) Section 5-20 of title 5 becomes section 5-21 of title 5.
      (2) Section 12-104 of title 12 becomes section 14-304 of title 14.

    """
  rows = "old,new\n12-104,14-304\n5-20,5-21\n"
  warning = "the table renumbers title 5, which isn't among the files (if 5 isn't a title, give the table a title column)"
  expect_report(rows, [title_12, title_30], expected, "--bill", warning)
}

test "a bill gives each check after its clause, and ends with what can't be drafted"
    with scenarios {
  title_12 = """
    TITLE 12
    For fees, see § 104.
    Compare Internal Revenue Code section 104.

    § 101. Scope.
    A fee is due under section 104. It's waived as section 104 thereof provides.
    A vessel is subject to sections 101 through 110.

    § 104. Fees.
    The fee is 40 dollars.

    § 110. Penalties.
    A fine is no gift under Internal Revenue Code section 104.

    """
  expected = """
    SEC. 1. Each amendment refers to the code as it stood before this act.

    SEC. 2. Section 101 of title 12 is amended—
      (1) by striking “section 104” the first place it appears and inserting “section 204”;
      (2) by striking “section 104” the second place it appears and inserting “section 204”; and
        [Check: it doesn't say which title it means]
      (3) by striking “sections 101 through 110” and inserting “sections 101 through 110 and 204”.
        [Check: its sections no longer fit its list or range, so it was reworded]

    SEC. 3. Section 110 of title 12 is amended by striking “section 104” and inserting “section 204”.
        [Check: it names a law, which may not be this code]
        [Check: it doesn't say which title it means]

    SEC. 4. These sections are renumbered, all at once:
      (1) Section 104 of title 12 becomes section 204 of title 12.

    [Not drafted: title 12, line 2: “§ 104” to “§ 204”]
    [Not drafted: title 12, line 3: “section 104” to “section 204”]
        [Check: it names a law, which may not be this code]
        [Check: it doesn't say which title it means]

    """
  rows = "title,old,new\n12,104,204\n"
  expect_report(rows, [title_12], expected, "--bill")
}

test "a bill takes --decimal, and has ordinals in digits after the tenth" with scenarios {
  var title_12 = "TITLE 12\n\n§ 609.18. Fees.\n"
  for fee in 1..=22 {
    title = if fee is 1 | 10 | 11 | 22 { "" } else { " of title 30" }
    title_12.add("Fee {fee} is set by section 609.2{title}.\n")
  }

  title_12.add("\n§ 609.185. Hearings.\nA hearing is open.\n\n")
  title_12.add("§ 609.2. Rates.\nThe rate is 40 dollars.\n")
  expected = """
    SEC. 1. Each amendment refers to the code as it stood before this act.

    SEC. 2. Section 609.18 of title 12 is amended by striking “section 609.2” the first, tenth, 11th, and 22nd places it appears and inserting “section 610.2”.

    SEC. 3. These sections are renumbered, all at once:
      (1) Section 609.185 of title 12 becomes section 610.1 of title 12.
      (2) Section 609.2 of title 12 becomes section 610.2 of title 12.

    """
  rows = "title,old,new\n12,609.2,610.2\n12,609.185,610.1\n"
  expect_report(rows, [title_12], expected, "--bill --decimal")
}

test "a bill stops above a paragraph's label, and has the check for a shared title" with scenarios {
  title_12 = """
    TITLE 12

    § 1. Charges.
    These are due:
    1. A fee under section 2, or
    2. A toll under Title 30, section 7 and section 9.

    § 2. Fees.

    """
  title_30 = """
    TITLE 30

    § 7. Tolls.

    § 9. Waivers.

    """
  expected = """
    SEC. 1. Each amendment refers to the code as it stood before this act.

    SEC. 2. Section 1 of title 12 is amended—
      (1) by striking “section 2” and inserting “section 22”; and
      (2) by striking “Title 30, section 7” and inserting “Title 5, section 8”.
        [Check: a later citation may rely on the title that it changes]

    SEC. 3. These sections are renumbered, all at once:
      (1) Section 2 of title 12 becomes section 22 of title 12.
      (2) Section 7 of title 30 becomes section 8 of title 5.

    """
  rows = "title,old,new_title,new\n12,2,12,22\n30,7,5,8\n"
  expect_report(rows, [title_12, title_30], expected, "--bill")
}
