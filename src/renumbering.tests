fn section(title: Str, number: Str) -> Section {
  Section { title: Number(title), number: Number(number) }
}

test "without a title column, a number's first part is its title" {
  parsed = parse("old,new\n12-104,14-7\n")
  expect parsed.numbering == :across_code
  expect parsed.moves == [Move { from: section("12", "104"), to: section("14", "7") }]
}

test "with a title column, a section stays in its title unless it's given a new one" {
  parsed = parse("title,old,new_title,new\n5,12-104,,12-204\n5,9,6,9\n")
  expect parsed.numbering == :within_title
  expect parsed.new_place(section("5", "12-104")) == section("5", "12-204")
  expect parsed.new_place(section("5", "9")) == section("6", "9")
  expect parsed.new_place(section("6", "12-104")) == section("6", "12-104")
}

test "a table may come from a spreadsheet" {
  text = each("\u{feff}Old, New\r\n§ 1-1 ,\"1-2\"\r\n,\r\n", "new\told\n1-2\t1-1\n")
  expect parse(text).moves == parse("old,new\n1-1,1-2").moves
}

test "rows apply all at once" {
  parsed = parse("old,new\n1-1,1-2\n1-2,1-1\n")
  expect parsed.new_place(section("1", "1")) == section("1", "2")
  expect parsed.new_place(section("1", "2")) == section("1", "1")
}

test "a repeated row counts once, and a row that changes nothing doesn't count" {
  expect parse("old,new\n1-1,1-2\n1-1,1-2\n1-3,1-3\n").moves.size == 1
}

test "a range covers its ends and what sorts between them" {
  parsed = parse("old,new\n1-1041,2-1\n1-108,2-2\n1-104,2-3\n1-105a,2-4\n1-11,2-5\n3-105,2-6\n")
  covered = parsed.covered(section("1", "104"), section("1", "108"))
  expect covered.map(move => "{move.from.number}") == ["104", "105a", "108"]
}

test "a mistake is refused with its line" {
  expect parse(each("", "1-1,1-2\n", "titel,old,new\n")) fails BadTable { line: 1, .. }
  row = each("1-1,1-3", "1-5,", "1-5,1-6(a)", "104,204", "1-5", "1-5,\"1-6")
  expect parse("old,new\n1-1,1-2\n{row}\n") fails BadTable { line: 3, .. }
  expect parse("title,old,new\nCourts,1,2\n") fails BadTable { line: 2, .. }
}
