import ./citations { all_in, items_of, scope_of, show, words_of }

expect items_of("subsection 3 of section 9; subsection 104(a)") == "9 | 104"
expect items_of("section 104 or subsection 2 of this section") == "104"

expect items_of("subsection (a) of section 9") == "9"

expect items_of("sections 10, subsection 1, and 12") == "10 12"
expect items_of("sections 10, subsections 1 and 2, and 12") == "10 12"

table Subsections  | words: Str                 | is_plural: Bool {
  one              | "2"                        | false
  choice           | "1 or 2"                   | false
  with_pinpoints   | "1(a) or 2(b)(1)"          | false
  through          | "1 through 2"              | false
  to               | "1 to 2"                   | true
  including        | "1 to and\nincluding 3"    | true
  hyphen           | "1-3"                      | true
  en_dash          | "9–12"                     | true
  spaced           | "1 - 3"                    | true
  range_first      | "1-3 and 5"                | true
  range_between    | "1, 3-5, and 7"            | true
  range_last       | "1 and 3 to 5"             | true
  inclusive        | "1 to 3, inclusive, and 5" | true
  pinpointed_list  | "1(a), 2, and 3(b)"        | true
  pinpointed_range | "1(a) through 3(b)"        | true
  letters          | "A-C and E"                | true
}

fn Subsections.text(self) -> Text {
  noun = each("subsection", "Subsection", "sub-section", "sub-\n section")
  "{noun}{if @is_plural { "s" } else { "" }} {@words}"
}

test "subsections after a section's number are only its pinpoint" (subsections: Subsections) {
  text = "sections 101, {subsections.text()} and 104 of title 30"
  expect (text, items_of(text)) == (text, "101 104")
  expect scope_of(text).title is :named(title, _) and title == Number("30")
}

test "subsections before their section cite none, though 1-3 could be a section's number" (
  subsections: Subsections,
) {
  (section, cited) =
    each(("this section", ""), ("that\nSection", ""), ("section 101", "101"), ("§ 101", "101"))
  text = "See {subsections.text()}{each(" ", ", ")}of {section}."
  found = all_in(text).filter(it => it.marker is not none or it.items.size > 1)
  expect (text, found.map(it => show(it.items[0])).join(" ")) == (text, Text(cited))
}

test "a subsection with a pinpoint or a dash still cites a section if none follows" {
  number = each("104(a)", "12-104", "12-104(a)")
  rest = each(".", " of this title", " and subsection (b) of this section")
  expect items_of("{each("Subsection", "sub-section")} {number}{rest}") == number.cut('(').0
  expect items_of("subsection 12-104(a) of this section") == "12-104"
}

expect items_of("subsection 2(a) or subsection 3(b) (fees) of this section") == ""
expect items_of("sections 10, subsection 1(a) and 12") == "10 12"
expect words_of("section 10, subsection 1 to 30 days") == ["section 10, subsection 1"]
expect items_of("subsections 12-15(a) and 12-16; subsections 12-10") == "12-15 12-16 | 12-10"
