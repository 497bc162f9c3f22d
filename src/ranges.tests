import ./citations { all_in, items_of, show, words_of }
import ./samples { code_of, findings_of, title_with }
import ./sweep { described, findings_in, in_section }

test "a range has many spellings" {
  joint = each(
    " through ",
    " to ",
    " thru ",
    "–",
    " – ",
    " - ",
    "—",
    "(a) to ",
    " through section ",
    " to and including ",
  )
  end = each("12-108", "108")
  expect items_of("sections 12-104{joint}{end}") == "12-104..{end}"
}

expect words_of("§§ 1 to 5, inclusive, and 9 apply") == ["§§ 1 to 5, inclusive, and 9"]
expect items_of("moved from section 12-110 to section 12-104") == "12-110 12-104"

test "a number with a dash in its middle can be read as a range" {
  for (text, other) in [("§§ 101-110", "101..110"), ("§§ 1–4–1–8", "1-4..1-8"), ("§§ 9-2", "")] {
    range = as_range(text, :whole, all_in(text)[0].items[0].first())
    expect (range.map(item => show(item)) else "") == other
  }
}

test "to makes a range of unlike numbers, unless one may carry a title or count something" {
  expect items_of("section 105-a to section 107") == "105-a..107"
  expect items_of("section 103 to section 105-1") == "103..105-1"
  expect items_of("section 7 to section 12-104") == "7 12-104"
  expect items_of("section 104-a to 500 owners") == "104-a 500"
}

test "two hyphens between numbers make a range" {
  expect findings_in(in_section("See §§ 104--105.")).map(finding => finding.replacement)
    == ["§§ 204--205"]
}

test "wherever an em dash joins numbers, two hyphens do the same" {
  marker = each("§§ ", "section ", "12 U.S.C. ", "")
  (first, last) = each(
    ("101", "110"),
    ("12-104", "105"),
    ("12-101(a)", "12-110"),
    ("110", "104"),
    ("101(1)", "(3)"),
  )
  dash = each("—", " — ", "—\n")
  words = "See {marker}{first}{dash}{last}"
    + each(if dash == "—\n" { " apply." } else { "." }, " and 105.", " of title 30.", " days.")
  expect described(words.replace("—", "--")) == described(words).map(it => it.replace("—", "--"))
}

// The rest write each range in many ways, and expect it to cite the same sections in all of them.

// Each has a range's first section, one inside it and its last, and no other lies between them.
table Series  | first: Str | middle: Str | last: Str {
  plain       | "103"      | "104"       | "105"
  to_suffix   | "103"      | "104"       | "105-a"
  dashed      | "12-101"   | "12-104"    | "12-110"
  dash_suffix | "12-101"   | "12-104"    | "12-110-a"
  federal     | "2000e"    | "2000e-2"   | "2000e-17"
  lettered    | "78j"      | "78j-1"     | "78j-3"
}

// Only the middle section is renumbered, so no number in the range's words leads the search to it.
fn covers_middle(series: Series, words: Str) -> Bool {
  sections = title_with("12", "1 2 {series.first} {series.middle} {series.last}")
  code = code_of("title,old,new\n12,{series.middle},9000", ["{sections}See {words}."])
  findings_of(code).any(finding => not finding.moves.is_empty())
}

table Lead     | words: Str {
  plural       | "§§ "
  in_list      | "sections 1, 2, and "
  later_word   | "section 1 and sections "
  later_sign   | "§ 1 or §§ "
  further_on   | "§ 1 and §§ 2 and "
  resumed      | "§§ 1 (see § 2) and "
  code         | "12 U.S.C. "
  code_in_list | "12 Del. C.\n1, "
  bare_code    | "12 USC "
}

test "any dash makes a range after a plural marker or a code's name" (series: Series, lead: Lead) {
  (dash, inner) = each(("-", "-"), ("–", "–"), ("–", "-"), (" - ", "-"))
  words = lead.words + series.first.replace("-", inner) + dash + series.last.replace("-", inner)
  expect (words, covers_middle(series, words)) == (words, true)
}

test "after a singular marker, a word or a spaced hyphen does" (series: Series) {
  marker = each("§ ", "section ", "12 U.S.C. § ")
  joint = each(" through ", " to ", " - ", " -\n") + each("", "section ")
  words = "{marker}{series.first}{joint}{series.last}"
  expect (words, covers_middle(series, words)) == (words, true)
}

test "but no hyphen does that runs downward, begins an item or has no space" (series: Series) {
  (first, last) = (series.first, series.last)
  words = each(
    "§ {last} - {first}",
    "§ {first} - 1 copy",
    "§ {first}\n- § {last}",
    "§ {first}-{last}",
    "§ {first}-{last} and §§ 1 and 2",
    "12 U.S.C. § {first}-{last}",
  )
  expect (words, covers_middle(series, words)) == (words, false)
}
