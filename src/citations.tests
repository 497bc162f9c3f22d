fn all_in(text: Str) -> List<Citation> { find_all(text, Span { start: 0, end: text.size }) }

fn words_of(text: Str) -> List<Text> { all_in(text).map(citation => citation.span.of(text)) }

fn show(item: Item) -> Text {
  match item {
    :single(only) => "{only.number}"
    :range(first, last) => "{first.number}..{last.number}"
  }
}

fn items_of(text: Str) -> Text {
  all_in(text).map(citation => citation.items.map(item => show(item)).join(" ")).join(" | ")
}

test "each marker introduces a citation" {
  cited =
    each("section ", "Section\n", "SEC. ", "sec.", "§", "§\u{a0}", "subsection ", "") + "12-104"
  expect words_of("See {cited}. Then") == [cited]
}

test "a number is found only whole" {
  expect items_of("section 12-1041, 112-104 and § 12-104.1") == "12-1041 112-104 12-104.1"
  expect items_of("Form A-12-104, x12-104 and intersection 104") == ""
}

test "a pinpoint belongs to its citation" {
  pinpoint = each(
    "(a)(1)",
    " (b)",
    "(a), (b), and (c)",
    "(1)-(3)",
    " (relating to fees)",
    " et seq.",
    ", subsection A, paragraph 2",
  )
  expect words_of("under section 12-104{pinpoint}, a fee") == ["section 12-104{pinpoint}"]
}

expect items_of("section 104 (see section 105)") == "104 | 105"

test "a list is one citation" {
  expect items_of("sections 12-104(a), 12-105, and 12-109") == "12-104 12-105 12-109"
  expect items_of("section 104 or section 105; section 7") == "104 105 | 7"
  expect all_in("section 104, 105, or 106")[0].is_choice
  expect not all_in("sections 104 and 105 or else")[0].is_choice
}

test "a quantity isn't a section" {
  expect items_of("under section 104, 30 days after") == "104"
  expect items_of("from the rate in section 104 to 150 percent") == "104"
  expect items_of("104 of them") == ""
  expect not items_of("a notice under section 12-104 to 500 owners").contains("..")
}

expect items_of("subsection 3 of section 9; subsection 104(a)") == "9 | 104"

test "a range has many spellings" {
  joint = each(
    " through ",
    " to ",
    " thru ",
    "–",
    " – ",
    " - ",
    "—",
    "(a) to ",
    " through section ",
    " to and including ",
  )
  expect items_of("sections 12-104{joint}{each("12-108", "108")}") == "12-104..12-108"
}

expect words_of("§§ 1 to 5, inclusive, and 9 apply") == ["§§ 1 to 5, inclusive, and 9"]
expect items_of("moved from section 12-110 to section 12-104") == "12-110 12-104"

test "a number with a dash in its middle can be read as a range" {
  for (text, other) in [("§§ 101-110", "101..110"), ("§§ 1–4–1–8", "1-4..1-8"), ("§§ 9-2", "")] {
    expect (all_in(text)[0].items[0].first().as_range(text).map(item => show(item)) else "")
      == other
  }
}

test "a citation stops at the end of the part that's searched" {
  text = "§ 1; § 2 and 3"
  expect find_all(text, Span { start: 5, end: 11 }).map(found => found.span.of(text)) == ["§ 2"]
}
