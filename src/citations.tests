pub fn all_in(text: Str) -> List<Citation> { find_all(text, Span { start: 0, end: text.size }) }

pub fn words_of(text: Str) -> List<Text> { all_in(text).map(citation => citation.span.of(text)) }

pub fn show(item: Item) -> Text {
  match item {
    :single(only) => "{only.number}"
    :range(first, last) => "{first.number}..{last.number}"
  }
}

pub fn items_of(text: Str) -> Text {
  all_in(text).map(citation => citation.items.map(item => show(item)).join(" ")).join(" | ")
}

// Expects one citation that takes up all of the text, and returns its scope.
pub fn scope_of(text: Str) -> Scope {
  sentence = "Under {text}, a fee is due."
  expect words_of(sentence) == [text]
  all_in(sentence)[0].scope
}

test "a number is found only whole" {
  expect items_of("section 12-1041, 112-104 and § 12-104.1") == "12-1041 112-104 12-104.1"
  expect items_of("Form A-12-104, x12-104 and intersection 104") == ""
}

test "a number with no marker isn't found at the end of a word" {
  expect items_of(
    "section 5 of " + each("this title", "this part-", "title V-") + each("12-104", "12 USC 104")
  ) == "5"
}

expect items_of("as follows-\n12-104") == "12-104"

test "a citation stops at the end of the part that's searched" {
  text = "§ 1; § 2 and 3"
  expect find_all(text, Span { start: 5, end: 11 }).map(found => found.span.of(text)) == ["§ 2"]
}
