// These tests run the real main on a simulated machine. They cover what it prints, its refusals and
// its warnings. Those in commands/ share their helpers, and cover one subject each.
import server/scenarios { CommandResult, read_file, run_command, write_file }
import ./samples { title_with }

const moves: [u8] = embed "../example/moves.csv"
pub const navigation: [u8] = embed "../example/title-12.txt"
const fisheries: [u8] = embed "../example/title-30.txt"

pub fn with_tool(scene: fn()) {
  files = [("moves.csv", moves), ("12.txt", navigation), ("30.txt", fisheries)]
  scenarios.run(main, autostart: false, files: files, scene)
}

pub const example_report = """
  Title 12, section 12-101 (12.txt)
    line 4, bytes 72-103
      citation:    section 12-104(a) of this title
      replacement: section 12-204(a) of this title
      renumbered:  12-104 -> 12-204

  Title 30, section 12-107 (30.txt)
    line 7, bytes 147-189
      citation:    sections 12-101 through 12-110 of title 12
      replacement: sections 12-101 through 12-110 and 12-204 through 12-205 of title 12
      renumbered:  12-104 -> 12-204
      renumbered:  12-105 -> 12-205
      check:       its sections no longer fit its list or range, so it was reworded

  2 citations found, 1 to check.

  """

pub fn refused(exit_code: Int, message: Str) -> CommandResult {
  CommandResult { exit_code, stderr: "citesweep: {message}\n" }
}

// The texts are title 12 and, if there's a second, title 30.
pub fn expect_report(
  table_text: Str,
  texts: [Str],
  expected: Str,
  options: Str = "",
  warning: Str? = none,
) {
  names = ["title-12.txt", "title-30.txt"][..texts.size]
  stderr = if warning is some(message) { "citesweep: warning: {message}\n" } else { "" }
  with_tool(() => {
    write_file("moves.csv", table_text)
    for index, text in texts { write_file(names[index], text) }
    expect run_command("{options} moves.csv {names.join(" ")}")
      == CommandResult { stdout: expected, stderr }
  })
}

pub const vessels = """
  TITLE 12

  § 12-101. Scope.
  This applies to vessels.

  § 12-104. Permits.
  A permit is needed.

  § 12-105. Hearings.
  A hearing is held.

  § 12-110. Rules.
  The board makes rules.

  """

pub fn title_12_ending(words: Str) -> Text { title_with("12", "2 3 101 104 105 106 120") + words }

pub const three_moves = "title,old,new\n12,104,204\n12,105,205\n12,106,206\n"

test "the example, with its files in either order" with scenarios {
  with_tool(() => {
    expect run_command("moves.csv 12.txt 30.txt") == CommandResult { stdout: example_report }
    expect run_command("moves.csv 30.txt 12.txt") == CommandResult { stdout: example_report }
  })
}

test "a sweep leaves the files as they were" with scenarios {
  with_tool(() => {
    expect run_command("moves.csv 12.txt 30.txt").exit_code == 0
    for (name, bytes) in [("moves.csv", moves), ("12.txt", navigation), ("30.txt", fisheries)] {
      expect read_file(name) == bytes.utf8()
    }
  })
}

test "a section's citations are listed together" with scenarios {
  with_tool(() => {
    write_file("5.txt", "See 12 USC 12-105.\n§ 1. See 12 USC 12-104; 12 USC 12-105.")
    lines = run_command("moves.csv 5.txt 12.txt").stdout.lines().map(line => Text(line))
    expect lines
        .filter(line => line.starts_with("Title 5") or line.starts_with("  line"))
        .first_items(5)
      == [
        "Title 5, outside any section (5.txt)",
        "  line 1, bytes 4-17",
        "Title 5, section 1 (5.txt)",
        "  line 2, bytes 29-42",
        "  line 2, bytes 44-57",
      ]
  })
}

test "an empty table finds nothing" with scenarios {
  with_tool(() => {
    write_file("none.csv", "old,new\n")
    expect run_command("none.csv 12.txt")
      == CommandResult { stdout: "0 citations found, 0 to check.\n" }
  })
}

test "JSON keeps a citation's exact text" with scenarios {
  with_tool(() => {
    write_file("12.txt", "See section\r\n12-104 of this chapter.\r\n§ 12-104. A.")
    expected =
      `[{"title":"12","section":null,"file":"12.txt","citations":[{"line":1,"start":4,"end":35,`
        + `"text":"section\r\n12-104 of this chapter","replacement":"section\r\n12-204 of this chapter",`
        + `"renumbered":[{"title":"12","old_number":"12-104","new_title":"12","new_number":"12-204"}],`
        + `"checks":["division"]}]}]`
    expect run_command("--json moves.csv 12.txt") == CommandResult {
      stdout: "{expected}\n",
      stderr: "citesweep: warning: title 12 has no section 12-105, which the table renumbers\n",
    }
  })
}

test "a mistake in the input lists nothing" with scenarios {
  with_tool(() => {
    write_file("bad.csv", "old,new\n12-104,soon\n")
    write_file("notes.txt", "§ 1. Fees.")
    write_file("7.txt", [u8(0xa7), ' ', '1'])
    expect run_command("bad.csv 12.txt") == refused(1, `bad.csv:2: "soon" isn't a section number`)
    expect run_command("moves.csv 12.txt 12.txt")
      == refused(1, "12.txt and 12.txt are both title 12")
    expect run_command("moves.csv notes.txt") == refused(
      1,
      `notes.txt: it needs a heading such as "Title 12", or a name such as title-12.txt`,
    )
    expect run_command("moves.csv 12.txt x") == refused(2, `"x": no such file or folder`)
    expect run_command("moves.csv 7.txt").exit_code == 2
    expect run_command("moves.csv").exit_code == 2
  })
}

const scope_and_fees = "TITLE 12\n\n§ 101. Scope.\nSee section 104.\n\n§ 104. Fees.\n"

test "two new numbers for one section are refused" with scenarios {
  with_tool(() => {
    write_file("moves.csv", "title,old,new\n12,104,204\n12,104,205\n")
    write_file("title-12.txt", scope_and_fees)
    expect run_command("moves.csv title-12.txt")
      == refused(1, "moves.csv:3: 104 already has another new number")
  })
}

test "two files with one title's heading are refused, whatever their names say" with scenarios {
  with_tool(() => {
    write_file("moves.csv", "title,old,new\n12,104,204\n")
    write_file("title-12.txt", scope_and_fees)
    write_file("title-30.txt", scope_and_fees)
    expect run_command("moves.csv title-12.txt title-30.txt")
      == refused(1, "title-12.txt and title-30.txt are both title 12")
  })
}

test "a warning goes to standard error, and the sweep goes on" with scenarios {
  with_tool(() => {
    write_file("5.txt", "§ 1. A.\nStrike \"section 12-104 of title 12.")
    ran = run_command("moves.csv 5.txt 12.txt")
    expect ran.exit_code == 0 and ran.stdout.ends_with("2 citations found, 0 to check.\n")
    expect ran.stderr
      == "citesweep: warning: 5.txt:2: a quotation in an amending instruction is "
        + "never closed, so its text was searched\n"
  })
}

test "a mistyped row gets a warning" with scenarios {
  expect_report(
    "title,old,new\n12,140,204\n",
    [title_12_ending("See section 104.\n")],
    "0 citations found, 0 to check.\n",
    warning: "title 12 has no section 140, which the table renumbers",
  )
}

test "a table may have semicolons, capitals, a § and a row that changes nothing" with scenarios {
  title_12 = """
    TITLE 12

    § 101. Scope.
    See section 104. See also section 105. This is section 101.

    § 104. Fees.

    § 105. Tolls.

    """
  expected = """
    Title 12, section 101 (title-12.txt)
      line 4, bytes 29-40
        citation:    section 104
        replacement: section 204
        renumbered:  104 -> 204
      line 4, bytes 51-62
        citation:    section 105
        replacement: section 204
        renumbered:  105 -> 204

    2 citations found, 0 to check.

    """
  rows = "Title;Old;New\r\n12;§ 104;204\r\n12;105;204\r\n12;101;101\r\n"
  warning = "more than one section of title 12 would be numbered 204"
  expect_report(rows, [title_12], expected, warning: warning)
}
