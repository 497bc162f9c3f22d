test "any run of white space is one space" {
  space = each(" ", "  ", "\n", " \r\n\t ", "\n\n", "\u{a0}", "\u{2009} ", "\u{2007}", "\u{b}")
  expect plain("§{space}104 (“a”{space}\"é\")") == "§ 104 (“a” \"é\")"
}

test "a number that wraps at its dash is unbroken" {
  words = each("12-?104", "12–?104", "12\u{2011}?104-?1", "A-?12", "101(a)-?110", "1-1, -?5 or -?6")
  expect plain(words.replace("?", each("\n", " \r\n  "))) == words.replace("?", "")
}

test "any other break after a dash is a space" {
  words = each("follows-?104", "101 -?110", "101(a) -?110", "1--?5", "1—?5", "or –?5", "104-?a")
  expect plain(words.replace("?", "\n")) == words.replace("?", " ")
  expect plain("12-{each(" ", "  ", "\n\n")}104") == "12- 104"
}

table Gap | source: Str   | wording: Str {
  space   | " "           | " "
  wide    | "\u{a0}"      | " "
  lines   | " \r\n\r\n  " | " "
  wrap    | "-\n  "       | "-"
  sign    | "§"           | "§"
}

test "each word is found where it ends up" (gaps: List<Gap>) {
  var source = "skipped  0", wanted = "0", words = List<Span>()
  for index, gap in gaps {
    source.add(gap.source)
    words.push(Span { start: source.size, end: source.size + "{index}".size })
    source.add("{index}")
    wanted.add("{gap.wording}{index}")
  }

  wording = Wording(source, [Span { start: 0, end: 4 }, Span { start: 9, end: source.size }])
  expect wording.text == "skip\n{wanted}"
  for index, word in words { expect wording.locate(word).of(wording.text) == "{index}" }
}
