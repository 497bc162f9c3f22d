import ./sweep { checks_of, cited }

test "a doubtful citation is listed, with the doubt" {
  expect checks_of("Form 12-104") == [:no_marker]
  expect checks_of("section 12-104 of the Clean Air Act") == [:names_law]
  expect checks_of("section 104 of such title") == [:title_guessed]
  expect checks_of("sections 12-101 to 12-104") == [:reworded]
  expect checks_of("section 12-104 of this chapter") == [:division]
  expect checks_of("section 12-104 of this chapter", "12-105").is_empty()
}

test "a section's number isn't a quantity, whatever word follows it" {
  expect cited("A fee of $5 is due under section 104 per vessel.") == ["section 104"]
  expect cited("Under sections 101 and 104 business owners file.") == ["sections 101 and 104"]
}

test "with a marker of its own, a number before a unit is listed with a check" {
  expect checks_of(each("this section 104 days", "section 101 or section 104 hours")) == [:quantity]
  expect cited("See section 101, 104 {each("days", "per centum", "business\ndays")}.").is_empty()
}

expect checks_of("sections 12-104 and 12-110 of this chapter", "12-105") == [:division]

test "this chapter goes unchecked only if the citing section and all that it cites move" (
  has_moved: List<Bool>,
  citing_has_moved: Bool,
) {
  list = has_moved.map(it => if it { "12-105, " } else { "12-110, " }).join("") + "12-104"
  citing = if citing_has_moved { "12-105" } else { "12-101" }
  expect checks_of("sections {list} of this chapter", citing).is_empty()
    == (citing_has_moved and not has_moved.has(false))
}
