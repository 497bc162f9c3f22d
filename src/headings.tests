fn levels(text: Str) -> List<Level> {
  find_all(text, Span { start: 0, end: text.size }).map(heading => heading.level)
}

test "a section's heading has many forms" {
  designation = each("§ 12-104", "§12-104", "  Sec. 12-104", "SECTION 12-104", "## Section 12-104")
  caption = each(". Fees", ".", "", "\r", " Fees", " - Fees", "—Fees", " [Repealed]")
  expect levels("Text.\n{designation}{caption}\nText.") == [:section(Number("12-104"))]
}

expect levels("12-104. Fees\n\n3. A fee is due.") == [:section(Number("12-104"))]

test "a heading may follow a caption that has no period" {
  expect levels("\u{feff}TITLE 05—Courts\nChapter 1. General\nPart A\n§ 1. Repealed\n§ 2. Fees")
    == [:title(Number("5")), :chapter, :part, :section(Number("1")), :section(Number("2"))]
}

test "a citation that begins a line is no heading" {
  text = each(
    "Section 12-104 applies.",
    "§ 12-104(a) applies.",
    "Title 12, section 104 applies.",
    "section 12-104. Then",
    "as provided in\n§ 12-104. Then",
    "under Title 5,\nSection 12-104. Then",
    "under 12 U.S.C.\n§ 104. Then",
    "under §\n12-104. Then",
  )
  expect levels(text).is_empty()
  expect levels("§ 1. Fees. Whoever violates\n§ 12-104. Then") == [:section(Number("1"))]
}

test "after a line with no period, only a short caption makes a heading" {
  expect levels("A fee is due\n§ 2. Late fees") == [:section(Number("2"))]
  wrapped = each("", " The court shall then decide whether the fee is to be paid at")
  expect levels("A fee is due notwithstanding\n§ 2.{wrapped}").is_empty()
}

fn levels_in_section(text: Str) -> List<Level> { copy levels("§ 1. A.\n{text}")[1..] }

test "in a section, no section begins below a lowercase letter or a colon" {
  above =
    each("A fee is due", "Exempt are:", "Any café", "Part A\nA fee is due as is provided in Code")
  expect not levels_in_section("{above}\n§ 2. Late fees").has(:section(Number("2")))
  expect levels_in_section("{above}\n\n§ 2. Late fees").has(:section(Number("2")))
}

test "but one begins below a caption, or outside a section" {
  above = each(
    "§ 9. Repealed",
    "§ 9. Fees:",
    "§ 9. Fees of U.S. Marshals",
    "§ 9. Fees, etc. of clerks",
    "Part B. Late fees",
    "Part B\nLate fees",
    "A fee is due\nChapter 2. Fines\nIt has these sections:",
  )
  expect levels_in_section("{above}\n§ 2. Late fees").last() == :section(Number("2"))
}

test "a dash that's no number's doesn't hide the heading below it" {
  expect levels(each("-----", "- 5 -", "SECTIONS-") + "\n12-104. Fees")
    == [:section(Number("12-104"))]
}

test "a section begins below any sentence that ends with a number" (parts: List<u8>) {
  number = "12" + parts.map(part => ".{part % 12}").join("") + each("", ".5", "-5", ".5a", ".5(a)")
  expect levels_in_section("See section {number}.\n§ 2. Late fees") == [:section(Number("2"))]
}

expect levels("under {each("s.", "ss.")}\n12-104. Then").is_empty()
