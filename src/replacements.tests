import ./citations
import ./references
import ./samples { code_of, title_with }

// The citation stands in title 12, in a section that ends up in `home`. A rewording begins with !.
fn replaced(code: Code, text: Str, home: Str = "12") -> Text {
  [citation] =
    citations.find_all(text, Span { start: 0, end: text.size }) else panic("not one citation")
  reading = references.resolve(code, text, Number("12"), citation)
  replacement =
    Draft { text, citation, reading, changes: code.changes, home: Number(home) }.replacement(code)
  if replacement.is_reworded { "!{replacement.text}" } else { replacement.text }
}

fn across_code() -> Code {
  code_of("old,new\n12-104,12-204\n12-105,12-205\n12-107,14-7\n", [
    title_with("12", "12-101 12-102 12-104 12-105 12-106 12-107 12-108"),
  ])
}

fn by_title() -> Code {
  code_of("title,old,new_title,new\n12,4,,40\n12,7,14,1\n", [title_with("12", "3 4 5 6 7 8")])
}

test "only the numbers change, where that's enough" {
  for (before, after) in [
    ("Section\n12-104(a)(1) of this title", "Section\n12-204(a)(1) of this title"),
    ("§§ 12-101, 12-104(b), and 12-107", "§§ 12-101, 12-204(b), and 14-7"),
    ("secs. 12-104 to 12-105, inclusive", "secs. 12-204 to 12-205, inclusive"),
    ("§§ 12-104–105", "§§ 12-204–12-205"),
    ("§§ 12-101, -104", "§§ 12-101, 12-204"),
    ("§§ 12-104(a) through 99", "§§ 12-204(a) through 12-99"),
    ("§ 12–104 et seq.", "§ 12–204 et seq."),
    ("section 104 of title 12", "section 204 of title 12"),
  ] {
    expect replaced(across_code(), before) == after
  }
}

test "the title changes with a section that leaves it" {
  for (before, after) in [
    ("section 7", "section 1 of title 14"),
    ("section 7(a) of this chapter", "section 1(a) of title 14"),
    ("section 7 of Title 12", "section 1 of Title 14"),
    ("Title 12, section 7", "Title 14, section 1"),
    ("12 U.S.C. 7", "14 U.S.C. 1"),
  ] {
    expect replaced(by_title(), before) == after
  }

  expect replaced(across_code(), "§ 12-107 of this title") == "§ 14-7 of title 14"
}

test "this title is judged from where the citing section ends up" {
  expect replaced(by_title(), "section 7 of this title", home: "14") == "section 1 of this title"
  expect replaced(by_title(), "section 4 of this title", home: "14") == "section 40 of title 12"
  expect replaced(by_title(), "section 4", home: "14") == "section 40 of title 12"
}

test "a list that's split between titles names each" {
  expect replaced(by_title(), "sections 3, 4(a), and 7{each("", " of this title")}")
    == "!sections 3 and 40(a) of this title and section 1 of title 14"
  expect replaced(by_title(), "12 U.S.C. §§ 4 or 7") == "!12 U.S.C. § 40 or 14 U.S.C. § 1"
}

test "a range that's broken up becomes a list" {
  expect replaced(across_code(), "sections 12-101 through 12-108")
    == "!sections 12-101 through 12-108, 12-204 through 12-205, and 14-7"
  expect replaced(by_title(), "SEC. 4(b) to 6(a)") == "!SECS. 5 through 6(a) and 40(b)"
}

test "a comma stays before a title that's added" {
  expect replaced(by_title(), "section 7(a), of this title") == "section 1(a), of title 14"
}

test "a range that wraps at its own dash is written unbroken" {
  expect replaced(across_code(), "§§ 12-104-\n  12-105") == "§§ 12-204-12-205"
}

test "a guessed title is named if its list is split" {
  code = code_of("title,old,new_title,new\n5,4,,40\n5,7,14,1\n", [title_with("12", "1")])
  expect replaced(code, "sections 4 and 7") == "!section 40 of title 5 and section 1 of title 14"
}

test "a title is spelled as the citation has it, or else as the table does" {
  (kept, old_title) = (each("17a", "17A", "07"), each("46b", "46B", "05"))
  new_title = each(old_title, "9c", "9C", "009")
  code = code_of("old,new\n{old_title}-15,{new_title}-25", [title_with("12", "12-1")])
  expect replaced(code, "§§ {kept}-1, 2, and {old_title}-15")
    == "§§ {kept}-1, {kept}-2, and {new_title}-25"
  expect replaced(code, "§ 15 of title {old_title}") == "§ 25 of title {new_title}"
  expect replaced(code, "{old_title} U.S.C. 15") == "{new_title} U.S.C. 25"

  by_column = code_of("title,old,new_title,new\n12,15,{new_title},25", [title_with("12", "15")])
  expect replaced(by_column, "§ 15") == "§ 25 of title {new_title}"
}

test "s. and ss. change places as § and §§ do" {
  expect replaced(by_title(), "s. 4 to 6") == "!ss. 5 through 6 and 40"
  expect replaced(by_title(), "ss. 4 and 7") == "!s. 40 of this title and s. 1 of title 14"
}

test "a title goes after a pinpoint's period, and before a sentence's" {
  expect replaced(by_title(), "§ 7(a)(1)b.2. [fees] applies.") == "§ 1(a)(1)b.2. [fees] of title 14"
  expect replaced(by_title(), "§ 7(a)(1)a. It applies.") == "§ 1(a)(1)a of title 14"
}
