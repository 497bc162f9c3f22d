import ./citations
import ./prose { Span }
import ./samples { code_of, title_with }

// Lists the renumbered sections that a citation means, each as title/number, with ? for a guess.
fn meant(code: Code, home: Str, text: Str) -> Text {
  [citation] =
    citations.find_all(text, Span { start: 0, end: text.size }) else panic("not one citation")
  reading = resolve(code, text, Number(home), citation)
  mark = if reading.is_guess { "?" } else { "" }
  reading.moves(code).map(move => "{move.from.title}/{move.from.number}{mark}").join(" ")
}

fn by_title() -> Code {
  code_of("title,old,new\n5,12-104,12-204\n5,12-106,12-206\n5,7,8\n", [
    title_with("5", "3 7 9 12-104 12-106"),
    title_with("6", "12-104"),
    title_with("9", "1"),
  ])
}

fn across_code() -> Code {
  code_of("old,new\n12-104,12-204\n", [title_with("12", "12-101 12-104"), title_with("5", "5-104")])
}

test "this title is the one that the citation stands in" {
  text = "section 12-104 of this {each("title", "chapter")}"
  expect meant(by_title(), "5", text) == "5/12-104"
  expect meant(by_title(), each("6", "9"), text) == ""
}

test "so it is where numbers carry their titles" {
  text = "section {each("12-104", "104")} of this {each("title", "chapter")}"
  expect meant(across_code(), "12", text) == "12/104"
  expect meant(across_code(), "5", text) == ""
}

test "a named title is meant wherever the citation stands" {
  expect meant(by_title(), "6", "section 12-104 of title 5") == "5/12-104"
  expect meant(by_title(), "5", "section 12-104 of title 6") == ""
  expect meant(across_code(), "5", each("12 U.S.C. 104", "§ 12-104 of title 12")) == "12/104"
}

test "a number that carries its title needs no other" {
  expect meant(across_code(), "5", each("§ 12-104", "sections 12-101 and 104")) == "12/104"
  expect meant(across_code(), "5", each("section 104", "section 12-1041")) == ""
}

test "with no title, another is guessed only if this one has no such section" {
  expect meant(by_title(), "5", "section 12-104") == "5/12-104"
  expect meant(by_title(), "6", "section 12-104") == ""
  expect meant(by_title(), "9", "section 12-104") == "5/12-104?"
  expect meant(by_title(), "6", "section 12-104 of such title") == "5/12-104?"
}

test "a range means each section in it, once" {
  text = each("sections 12-100 through 12-110", "§§ 12-106 and 12-104 to 12-106")
  expect meant(by_title(), "5", text) == "5/12-104 5/12-106"
}

test "a hyphen makes a range if it begins at a section" {
  expect meant(by_title(), "5", "§§ 3-9") == "5/7"
  expect meant(by_title(), "5", each("§ 3-9", "§§ 2-9")) == ""
  expect meant(across_code(), "12", each("§§ 101–110", "§§ 12-101-12-110")) == "12/104"
}

test "a range whose short end is the lower cites its two ends" {
  expect meant(across_code(), each("5", "12"), "sections 12-104 through 99") == "12/104"
  expect meant(across_code(), "30", "sections 3 to 12-104") == "12/104"
  expect meant(across_code(), "12", "sections 12-110 through 99") == ""
}

test "in a list, a number with no title of its own is in the stated one" {
  stated = each("this title", "this chapter", "title 5")
  expect meant(across_code(), "5", "sections 5-104, 12-101, and 104 of {stated}") == ""
  expect meant(across_code(), "12", "sections 12-101, 5-101, and 104 of this title") == "12/104?"
}

test "a number that begins with another title than the stated one is in doubt" {
  list = each("section 12-104 and section 5-104", "sections 5-104 through 12-110")
  expect meant(across_code(), "5", "{list} of {each("this title", "title 5")}") == "12/104?"
}

test "only a title or a piece of one keeps a citation out of the other titles" {
  (code, home) = each((by_title(), "9"), (across_code(), "5"))
  alone = meant(code, home, "section 12-104")
  expect alone != ""
  piece = each("title", "subtitle", "chapter", "subchapter", "part", "subpart")
  expect meant(code, home, "section 12-104 of this {piece}") == ""
  whole = each("article", "division", "Act", "code")
  expect meant(code, home, "section 12-104 of this {whole}") == alone
}

test "a number with no dash, after one that has a dash, is the section that the code has" {
  code = code_of("title,old,new\n5,12-105,1\n5,13-1,2\n5,105,3\n6,12-105,1", [
    title_with("5", "12-101.5 12-105 12-110 13-1 104-a 105 106"),
    title_with("6", "12-101 12-105 12-110"),
  ])
  expect meant(code, "5", "sections 104-a through 106") == "5/105"
  expect meant(code, "5", "sections 12-101.5 through 110") == "5/12-105"
  expect meant(code, "6", each("sections 12-101 and 105", "§§ 12-101-110")) == "6/12-105"
}

// Each is a title's sections in order, with how a drafter would write each after the first.
const styles: List<(Text, Text)> = [
  ("12-5 12-9 12-15 12-104 13-1", "9 15 104"),
  ("12-101.5 12-102 12-102a 12-110 13-1", "102 102a 110"),
  ("120-4 120-5 120-108 121-1", "5 108"),
  ("4-1-101 4-1-105 4-1-110 4-2-101", "105 110"),
  ("46b-1 46b-15 46b-60 47-1", "15 60"),
  ("104-a 105 110 111", "105 110"),
  ("78j-1 78k 78u 79 80", "78k 78u 79"),
]

test "in each style of numbering, a list or a range cites the sections that it names" {
  (all, later) = each(styles)
  (sections, written) = (all.words().list(), later.words().list())
  is_across_code = each(false, true)
  prefix = if is_across_code { "7-" } else { "" }
  rows = sections.map(number => "7{if is_across_code { "-" } else { "," }}{number},{prefix}900")
  header = if is_across_code { "old,new" } else { "title,old,new" }
  code = code_of("{header}\n{rows.join("\n")}", [title_with("7", all)])
  index = each(0..written.size)
  cited = sections[..index + 2].map(number => "7/{number}")
  start = "sections {prefix}{sections[0]}"
  expect meant(code, "7", "{start} and {written[index]}") == "{cited[0]} {cited[index + 1]}"
  expect meant(code, "7", start + each(" through ", "–") + written[index]) == cited.join(" ")
}

test "a range that ends at a doubled letter covers the single ones" {
  code = code_of("title,old,new\n15,77b,99", [title_with("15", "77a 77b 77z 77aa")])
  expect meant(code, "15", "sections 77a to 77aa") == "15/77b"
}
