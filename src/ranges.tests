// Writes each range in many ways, and expects it to cite the same sections in all of them.
import ./samples { code_of, findings_of, title_with }

// Each has a range's first section, one inside it and its last, and no other lies between them.
table Series  | first: Str | middle: Str | last: Str {
  plain       | "103"      | "104"       | "105"
  to_suffix   | "103"      | "104"       | "105-a"
  dashed      | "12-101"   | "12-104"    | "12-110"
  dash_suffix | "12-101"   | "12-104"    | "12-110-a"
  federal     | "2000e"    | "2000e-2"   | "2000e-17"
  lettered    | "78j"      | "78j-1"     | "78j-3"
}

// Only the middle section is renumbered, so no number in the range's words leads the search to it.
fn covers_middle(series: Series, words: Str) -> Bool {
  sections = title_with("12", "1 2 {series.first} {series.middle} {series.last}")
  code = code_of("title,old,new\n12,{series.middle},9000", ["{sections}See {words}."])
  findings_of(code).any(finding => not finding.moves.is_empty())
}

table Lead     | words: Str {
  plural       | "§§ "
  in_list      | "sections 1, 2, and "
  later_word   | "section 1 and sections "
  later_sign   | "§ 1 or §§ "
  further_on   | "§ 1 and §§ 2 and "
  resumed      | "§§ 1 (see § 2) and "
  code         | "12 U.S.C. "
  code_in_list | "12 Del. C.\n1, "
  bare_code    | "12 USC "
}

test "any dash makes a range after a plural marker or a code's name" (series: Series, lead: Lead) {
  (dash, inner) = each(("-", "-"), ("–", "–"), ("–", "-"), (" - ", "-"))
  words = lead.words + series.first.replace("-", inner) + dash + series.last.replace("-", inner)
  expect (words, covers_middle(series, words)) == (words, true)
}

test "after a singular marker, a word or a spaced hyphen does" (series: Series) {
  marker = each("§ ", "section ", "12 U.S.C. § ")
  joint = each(" through ", " to ", " - ", " -\n") + each("", "section ")
  words = "{marker}{series.first}{joint}{series.last}"
  expect (words, covers_middle(series, words)) == (words, true)
}

test "but no hyphen does that runs downward, begins an item or has no space" (series: Series) {
  (first, last) = (series.first, series.last)
  words = each(
    "§ {last} - {first}",
    "§ {first} - 1 copy",
    "§ {first}\n- § {last}",
    "§ {first}-{last}",
    "§ {first}-{last} and §§ 1 and 2",
    "12 U.S.C. § {first}-{last}",
  )
  expect (words, covers_middle(series, words)) == (words, false)
}
