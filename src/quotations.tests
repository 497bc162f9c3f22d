fn quoted(text: Str) -> List<Text> {
  find_all(text).map(quotation => match quotation.closing {
    some(closing) => text[quotation.opening.end..closing.start]
    none => "unclosed"
  })
}

test "each style of marks is paired" {
  (left, right) = each(("\"", "\""), ("“", "”"), ("“", "\""), ("``", "''"), ("'", "'"), ("‘", "’"))
  expect quoted("strike {left}a{right} and add {left}, or b.{right}") == ["a", ", or b."]
}

expect quoted(`add "the term "fee" and 'tax' here" after`)
  == [`the term "fee" and 'tax' here`, "fee", "tax"]

test "a space may come just inside a straight mark" {
  expect quoted(`add " or b" after "a ", and strike "c " and "d"`) == [" or b", "a ", "c ", "d"]
}

test "an apostrophe or an inch mark is no quotation" {
  expect quoted(`the owner's 6" pipe and the owners' duty`).is_empty()
  expect quoted("add 'the owner's and the owners' duty'.") == ["the owner's and the owners' duty"]
  expect quoted("strike 'fees' and add 'taxes' here") == ["fees", "taxes"]
}

test "a long quotation reopens at each paragraph, and closes once" {
  expect quoted("to read:\n\"(a) One.\n  \"(b) Two.\". And")[0] == "(a) One.\n  \"(b) Two."
  expect quoted("“(a) The term\n“fee” means a tax.” And")[0] == "(a) The term\n“fee” means a tax."
}

expect quoted(`strike "a, and add "b" here`) == ["unclosed", "b"]

test "a quotation is whole, wherever one inside it stands and however its lines break" {
  (left, right) = each(("\"", "\""), ("“", "”"), ("``", "''"))
  (inner_left, inner_right) = each((left, right), ("'", "'"))
  words = each("", "the ", "the\n", "the\r\n  ")
    + "{inner_left}late{each(" ", "\n")}fee{inner_right}"
    + each(" is due", "\nis due", ", if due")
  around = each("", "*", "_", "/")
  expect quoted("add {around}{left}{words}{right}{around} here")[0] == words
}

expect quoted(`add "the words 'as follows:'" and 'the "dash—"' here`)
  == ["the words 'as follows:'", "as follows:", `the "dash—"`, "dash—"]

test "a mark that closes nothing else shows that a line began a quotation of its own" {
  (left, right) = each(("\"", "\""), ("“", "”"), ("'", "'"))
  inner = each("(b)", "(b) Fees", "Pay now.", "Fee Act")
  words = "It says:\n{left}{inner}{right}\nIt applies{each(".", " under section 104", " to § 1-4")}"
  expect quoted("add {left}{words}{right} here") == [words, inner]
}

test "but not an inch mark or a possessive, or the mark of a quotation around it" {
  expect quoted("add “(a) One.\n“(b) Two.” for a 6” pipe")[0] == "(a) One.\n“(b) Two."
  expect quoted("add ‘One.\n‘Two.’\nThe owners’ duty")[0] == "One.\n‘Two."
  expect quoted("add “It says “One.\n“Two.”\nThen.”")[0] == "It says “One.\n“Two.”\nThen."
}

test "a paragraph still reopens a quotation below a line with no period" {
  words = each("§ 5. Late fees\n“A fee is due.", "(1) a fee; and\n“(2) a toll", "Fees\n“Part 1")
  expect quoted("add “{words}”.\nSo add:\n“(a) One.”\n\nA 6” pipe")[0] == words
}

expect quoted("add “Strike\n“(b)”, and so on.\n“(c) Fees.”")[0]
  == "Strike\n“(b)”, and so on.\n“(c) Fees."
