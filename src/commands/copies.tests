// Runs the real main, to test --copies.
import server/scenarios { CommandResult, read_file, run_command, write_file }
import ../main { example_report, navigation, refused, with_tool }

const seals = "TITLE 5\n\n§ 1. Seal.\nThe seal is round.\n"

const fees = """
  TITLE 12

  § 101. Scope.
  A fee is due under sections 104 and 105 of this title.

  § 104. Fees.
  Section 9 is amended by striking "section 105".
  A late fee is set by § 105(b).

  § 105. Fines.
  No fine exceeds the fee in section 104.

  """

const boats = """
  TITLE 30

  § 7. Boats.
  Section 104 of this title applies. So does section 104 of title 12.

  § 104. Docks.
  A dock needs a permit.

  """

const three_titles = "title-5.txt title-12.txt title-30.txt"
const three_copies = "out/title-5.txt out/title-12.txt out/title-30.txt"

fn with_three_titles(scene: fn()) {
  with_tool(() => {
    write_file("moves.csv", "title,old,new\n12,104,204\n12,105,1205\n")
    write_file("title-5.txt", seals)
    write_file("title-12.txt", fees)
    write_file("title-30.txt", boats)
    scene()
  })
}

// A copy's headings keep their old numbers, so a table that undoes the moves gets these warnings.
fn undoing_warnings(title: Int, old_numbers: [Int], new_numbers: [Int]) -> Text {
  missing = new_numbers.map(new => "title {title} has no section {new}, which the table renumbers")
  taken =
    old_numbers.map(number => "more than one section of title {title} would be numbered {number}")
  (missing + taken).map(message => "citesweep: warning: {message}\n").join("")
}

test "--copies writes each title with its replacements" with scenarios {
  listed = """
    Title 12, section 101 (title-12.txt)
      line 4, bytes 44-78
        citation:    sections 104 and 105 of this title
        replacement: sections 204 and 1205 of this title
        renumbered:  104 -> 204
        renumbered:  105 -> 1205

    Title 12, section 104 (title-12.txt)
      line 8, bytes 164-173
        citation:    § 105(b)
        replacement: § 1205(b)
        renumbered:  105 -> 1205

    Title 12, section 105 (title-12.txt)
      line 11, bytes 218-229
        citation:    section 104
        replacement: section 204
        renumbered:  104 -> 204

    Title 30, section 7 (title-30.txt)
      line 4, bytes 66-89
        citation:    section 104 of title 12
        replacement: section 204 of title 12
        renumbered:  104 -> 204

    4 citations found, 0 to check.

    """
  listed_back = """
    Title 12, section 101 (out/title-12.txt)
      line 4, bytes 44-79
        citation:    sections 204 and 1205 of this title
        replacement: sections 104 and 105 of this title
        renumbered:  204 -> 104
        renumbered:  1205 -> 105

    Title 12, section 104 (out/title-12.txt)
      line 8, bytes 165-175
        citation:    § 1205(b)
        replacement: § 105(b)
        renumbered:  1205 -> 105

    Title 12, section 105 (out/title-12.txt)
      line 11, bytes 220-231
        citation:    section 204
        replacement: section 104
        renumbered:  204 -> 104

    Title 30, section 7 (out/title-30.txt)
      line 4, bytes 66-89
        citation:    section 204 of title 12
        replacement: section 104 of title 12
        renumbered:  204 -> 104

    4 citations found, 0 to check.

    """
  with_three_titles(() => {
    expect run_command("--copies out moves.csv {three_titles}") == CommandResult { stdout: listed }
    expect read_file("out/title-5.txt") == seals
    expect read_file("out/title-30.txt") == boats.replace("104 of title 12", "204 of title 12")

    write_file("back.csv", "title,old,new\n12,204,104\n12,1205,105\n")
    expect run_command("back.csv {three_copies}") == CommandResult {
      stdout: listed_back,
      stderr: undoing_warnings(12, [104, 105], [204, 1205]),
    }
  })
}

test "a later run replaces the copies, and may print the bill" with scenarios {
  drafted = """
    SEC. 1. Each amendment refers to the code as it stood before this act.

    SEC. 2. Section 101 of title 12 is amended by striking “sections 104 and 105 of this title” and inserting “sections 104 and 305 of this title”.

    SEC. 3. Section 104 of title 12 is amended by striking “§ 105(b)” and inserting “§ 305(b)”.

    SEC. 4. These sections are renumbered, all at once:
      (1) Section 105 of title 12 becomes section 305 of title 12.

    """
  listed_back = """
    Title 12, section 101 (out/title-12.txt)
      line 4, bytes 44-78
        citation:    sections 104 and 305 of this title
        replacement: sections 104 and 105 of this title
        renumbered:  305 -> 105

    Title 12, section 104 (out/title-12.txt)
      line 8, bytes 164-173
        citation:    § 305(b)
        replacement: § 105(b)
        renumbered:  305 -> 105

    2 citations found, 0 to check.

    """
  with_three_titles(() => {
    expect run_command("--copies out moves.csv {three_titles}").exit_code == 0
    write_file("second.csv", "title,old,new\n12,105,305\n")
    expect run_command("--bill --copies out second.csv {three_titles}")
      == CommandResult { stdout: drafted }

    write_file("back.csv", "title,old,new\n12,204,104\n12,305,105\n")
    expect run_command("back.csv {three_copies}")
      == CommandResult { stdout: listed_back, stderr: undoing_warnings(12, [104, 105], [204, 305]) }
  })
}

test "a copy is named for its title, and has what's to check or outside any section"
    with scenarios {
  text =
    "TITLE 8\r\nSee section 9 first.\r\n\r\n§ 1. Cafés.\r\nA café is licensed under section\r\n"
      + "9 of this title. See section 9 of the Clean Air Act.\r\n\r\n§ 9. Licenses.\r\n"
      + "A license lasts a year."
  listed = `[{"title":"8","section":null,"file":"code/corporations.txt","citations":[{"line":2,`
    + `"start":13,"end":22,"text":"section 9","replacement":"section 109","renumbered":[`
    + `{"title":"8","old_number":"9","new_title":"8","new_number":"109"}],"checks":[]}]},`
    + `{"title":"8","section":"1","file":"code/corporations.txt","citations":[{"line":5,`
    + `"start":74,"end":98,"text":"section\r\n9 of this title",`
    + `"replacement":"section\r\n109 of this title","renumbered":[{"title":"8",`
    + `"old_number":"9","new_title":"8","new_number":"109"}],"checks":[]},{"line":6,`
    + `"start":104,"end":113,"text":"section 9","replacement":"section 109","renumbered":[`
    + `{"title":"8","old_number":"9","new_title":"8","new_number":"109"}],`
    + `"checks":["names_law","title_guessed"]}]}]`
    + "\n"
  listed_back =
    `[{"title":"8","section":null,"file":"drafts/v2/title-8.txt","citations":[{"line":2,`
      + `"start":13,"end":24,"text":"section 109","replacement":"section 9","renumbered":[`
      + `{"title":"8","old_number":"109","new_title":"8","new_number":"9"}],"checks":[]}]},`
      + `{"title":"8","section":"1","file":"drafts/v2/title-8.txt","citations":[{"line":5,`
      + `"start":76,"end":102,"text":"section\r\n109 of this title",`
      + `"replacement":"section\r\n9 of this title","renumbered":[{"title":"8",`
      + `"old_number":"109","new_title":"8","new_number":"9"}],"checks":[]},{"line":6,`
      + `"start":108,"end":119,"text":"section 109","replacement":"section 9","renumbered":[`
      + `{"title":"8","old_number":"109","new_title":"8","new_number":"9"}],`
      + `"checks":["names_law","title_guessed"]}]}]`
      + "\n"
  with_tool(() => {
    write_file("moves.csv", "title,old,new\n8,9,109\n")
    write_file("code/corporations.txt", text)
    expect run_command("--json --copies drafts/v2 moves.csv code/corporations.txt")
      == CommandResult { stdout: listed }

    write_file("back.csv", "title,old,new\n8,109,9\n")
    expect run_command("--json back.csv drafts/v2/title-8.txt")
      == CommandResult { stdout: listed_back, stderr: undoing_warnings(8, [9], [109]) }
  })
}

test "--copies prints what's printed without it, warnings and all" with scenarios {
  options = each("", "--json ", "--bill ", "--decimal ")
  with_three_titles(() => {
    write_file("odd.txt", "\u{feff}TITLE 046b\r\n§ 1. A.\r\nStrike \"section 104 of title 12.")
    plain = run_command("{options}moves.csv odd.txt {three_titles}")
    expect plain.exit_code == 0 and plain.stderr.contains("warning")
    expect run_command("{options}--copies out moves.csv odd.txt {three_titles}") == plain
    expect read_file("out/title-46B.txt")
      == "\u{feff}TITLE 046b\r\n§ 1. A.\r\nStrike \"section 204 of title 12."
  })
}

test "after a mistake, no folder is made" with scenarios {
  (arguments, exit_code, culprit) = each(
    ("twice.csv title-12.txt", 1, "twice.csv"),
    ("moves.csv title-12.txt 12.txt", 1, "both title 12"),
    ("moves.csv title-12.txt gone.txt", 2, "gone.txt"),
    ("--bill --json moves.csv title-12.txt", 2, "--bill"),
  )
  with_three_titles(() => {
    write_file("twice.csv", "title,old,new\n12,104,204\n12,104,205\n")
    ran = run_command("--copies out {arguments}")
    expect ran.exit_code == exit_code and ran.stdout == "" and ran.stderr.contains(culprit)
    expect not scenarios.main_host().edit_disk(disk => disk.is_folder("out"))
  })
}

fn not_written(message: Str) -> CommandResult { refused(3, "can't write the copies: {message}") }

test "a folder or a copy that can't be written is named, and nothing is listed" with scenarios {
  options = each("", "--json ", "--bill ")
  with_three_titles(() => {
    write_file("redline", "This is no folder.\n")
    expect run_command("{options}--copies redline moves.csv {three_titles}")
      == not_written("redline: it isn't a folder")

    write_file("out/title-12.txt/notes.txt", "")
    expect run_command("{options}--copies out moves.csv {three_titles}")
      == not_written("out/title-12.txt: it's a folder")
  })
}

test "no copy is written if one would replace a title or the table" with scenarios {
  with_three_titles(() => {
    write_file("seals.txt", seals)
    expect run_command("--copies . moves.csv seals.txt title-12.txt")
      == not_written("./title-12.txt would replace title-12.txt, which was supplied")
    expect read_file("title-12.txt") == fees

    // The file under title 30's name is first another title, and then the table.
    for (text, arguments) in [
      (fees, "moves.csv out/title-30.txt"),
      ("title,old,new\n", "out/title-30.txt"),
    ] {
      write_file("out/title-30.txt", text)
      expect run_command("--copies out/../out {arguments} title-5.txt title-30.txt")
        == not_written("out/../out/title-30.txt would replace out/title-30.txt, which was supplied")
      expect read_file("out/title-30.txt") == text and read_file("out/title-5.txt") is none
    }
  })
}

test "copies may go beside titles that have other names" with scenarios {
  with_tool(() => {
    expect run_command("--copies . moves.csv 12.txt 30.txt")
      == CommandResult { stdout: example_report }
    expect read_file("12.txt") == navigation.utf8() and read_file("title-12.txt") is not none
  })
}

const copy_names: List<Text> = ["out/title-5.txt", "out/title-12.txt", "out/title-30.txt"]

// Returns the three copies that a run with this table leaves.
fn copies_with(table_file: Str) -> List<Text?> {
  expect run_command("--copies out {table_file} {three_titles}").exit_code == 0
  copy_names.map(name => read_file(name))
}

test "whatever fails, each copy is whole, and a list means that all are new" with scenarios {
  is_first_run = each(true, false)
  with_three_titles(() => {
    write_file("second.csv", "title,old,new\n12,104,304\n")
    fresh = copies_with("second.csv")
    _ = copies_with("moves.csv")
    if is_first_run {
      for name in copy_names { scenarios.remove_file(name) }
    }

    earlier = copy_names.map(name => read_file(name))
    ran = simulate(() => run_command("--copies out second.csv {three_titles}"))
    for index, name in copy_names {
      left = read_file(name)
      expect left == fresh[index]
        or (left == earlier[index] and ran.exit_code != 0 and ran.stdout == "")
    }

    expect read_file("title-12.txt") == fees and read_file("title-30.txt") == boats
    expect copies_with("second.csv") == fresh
  })
}

test "a disk that fills leaves the earlier copy, and no list" with scenarios {
  with_three_titles(() => {
    earlier = copies_with("moves.csv")
    write_file("second.csv", "title,old,new\n12,104,304\n")
    scenarios.main_host().edit_disk(disk => { disk.free_bytes = fees.size / 2 })
    expect run_command("--copies out second.csv {three_titles}")
      == not_written("out/title-12.txt: the disk is full")
    expect copy_names.map(name => read_file(name)) == earlier
  })
}

test "two runs at once leave one or the other's copy" with scenarios {
  with_three_titles(() => {
    write_file("second.csv", "title,old,new\n12,104,304\n")
    scenarios.check_concurrent(
      "--copies out moves.csv title-12.txt",
      "--copies out second.csv title-12.txt",
    )
  })
}
