import ./citations { all_in, items_of, scope_of, words_of }

test "a list is one citation" {
  expect items_of("sections 12-104(a), 12-105, and 12-109") == "12-104 12-105 12-109"
  expect items_of("section 104 or section 105; section 7") == "104 105 | 7"
  expect all_in("section 104, 105, or 106")[0].is_choice
  expect not all_in("sections 104 and 105 or else")[0].is_choice
}

test "a quantity isn't a section" {
  expect items_of("under section 104, 30 days after") == "104"
  expect items_of("from the rate in section 104 to 150 percent") == "104"
  expect items_of("104 of them") == ""
  expect not items_of("a notice under section 12-104 to 500 owners").contains("..")
}

test "a later number may leave out its first part" {
  expect items_of("§§ 12-104, -106, -110 to -115") == "12-104 12-106 12-110..12-115"
  expect items_of("section 104, -5 degrees") == "104"
}

expect items_of("§§ 12-101, -104–108, -110") == "12-101 12-104..108 12-110"

table Entry  | words: Str      | item: Str  | is_citation: Bool {
  number     | "104"           | "104"      | false
  pinpointed | "105(a) or (b)" | "105"      | false
  range      | "106 to 108"    | "106..108" | false
  dashed     | "12-104"        | "12-104"   | true
  marked     | "section 7"     | "7"        | true
}

table Semicolon | words: Str {
  alone         | "; "
  with_and      | ";\nand "
  with_or       | " ; or "
}

// Returns the semicolons that divide a list, by their indexes. A list runs to the first "and" or
// "or" before a third or later entry, unless each has a marker and so is a citation by itself.
fn joining(rest: [(Semicolon, Entry)]) -> Set<Int> {
  var joined = Set<Int>(), since = List<Int>()
  for index, (semicolon, _) in rest {
    since.push(index)
    if since.size < 2 or semicolon is :alone { continue }
    if since.any(at => rest[at].1 is not :marked) { joined.extend(since) }
    since.clear()
  }

  joined
}

test "semicolons make a list only of three or more, with and or or before the last" (
  rest: List<(Semicolon, Entry)>,
) {
  joined = joining(rest)
  var text = "section 7", expected = "7"
  for index, (semicolon, entry) in rest {
    text.add(semicolon.words + entry.words)
    if joined.has(index) {
      expected.add(" {entry.item}")
    } else if entry.is_citation {
      expected.add(" | {entry.item}")
    }
  }

  expect items_of(text) == expected
}

test "such a list has one title, and ends before a quantity" {
  expect scope_of(each("sections 1; 2; and 3 of title 12", "Title 12, §§ 1; 2; 3; or 4")).title
      is :named(title, _)
    and title == Number("12")
  expect items_of("section 101; 104; or 105 days") == "101"
  expect items_of("sections 99, 101; 104; and 105, 106") == "99 101 104 105 106"
}

test "no title reaches across any other semicolon" {
  expect words_of("Title 12, § 1; § 2 of title 30") == ["Title 12, § 1", "§ 2 of title 30"]
  expect all_in("12 U.S.C. § 103; § 104")[1].earlier_title is none
}
