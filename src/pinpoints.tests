import ./citations { items_of, scope_of, words_of }
import ./numbers { Number }
import ./samples { TitleNumber }
import ./sweep { cited, findings_among }

test "a pinpoint belongs to its citation" {
  pinpoint = each(
    "(a)(1)",
    " (b)",
    "(a), (b), and (c)",
    "(1)-(3)",
    " (relating to fees)",
    " et seq.",
    ", subsection A, paragraph 2",
  )
  expect words_of("under section 12-104{pinpoint}, a fee") == ["section 12-104{pinpoint}"]
}

expect items_of("section 104 (see section 105)") == "104 | 105"

// Each may follow a section's number, or another of these.
table Pinpoint    | words: Str {
  letter          | "(a)"
  digits          | "(12)"
  inserted        | "(a-1)"
  lettered        | "(1-a)"
  decimal         | "(1.5)"
  spaced          | " (b)"
  typeset         | "\u{a0}(b)"
  several         | "(a), (b-2), or (c)"
  remark          | " (relating to fees)"
  wrapped_remark  | "\n  (relating to\nfees)"
  with_number     | " (relating to class 1 felonies)"
  with_pinpoints  | " (other than subsection (b)(1) of this section)"
  named           | ", paragraph (2)"
  named_several   | ", subsections (a) and (b)"
  bare_digits     | ", subsection 1 or 2"
  bare_letters    | ", subsections A, B, and C"
  dotted          | "(1)a."
  dotted_twice    | "(1)b.2."
  dotted_digit    | "(a)1.a."
  dotted_list     | "(1)a., b., or c."
  bracketed       | " [repealed]"
  nested_brackets | " [now part (b) [sic]]"
}

test "no pinpoint changes which sections are cited, or their title" (parts: List<Pinpoint>) {
  pinpoint = parts.map(part => part.words).join("")
  (joint, items) = each((" and ", "101 104"), (", ", "101 104"), (" through ", "101..104"))
  text = "sections 101{pinpoint}{joint}104{pinpoint} of title 30"
  expect items_of(text) == items
  expect scope_of(text).title is :named(title, _) and title == Number("30")
}

test "a citation after a section's number isn't taken for its pinpoint" {
  inner = each("section 104", "§ 104", "12-104", "12-104a", "12 U.S.C. 104")
  (before, after) =
    each((" (", ")"), (" [see ", "]"), (" (see ", ")"), (" (but (a) and ", " apply)"))
  expect words_of("section 101{before}{inner}{after}") == ["section 101", inner]
  expect items_of("section 101, subsection 1 and 12 U.S.C. 104") == "101 | 104"
}

test "nor is the label of the next paragraph" {
  expect words_of("section 101\n(b) Fees") == ["section 101"]
}

test "a sentence keeps its period, and a pinpoint keeps its own" {
  cited = "§ 104(a)(1)" + each("a", "b.2", "iv", "a. or b")
  ending =
    each("", " The fee", "\n(2) a fee", "\nb. A fee", "\n\nof fees", "”", ")", " (See below.)")
  expect words_of("See {cited}.{ending}") == [cited]
  rest = each(" applies", ", if due", "; and", ".", ", § 105", "; § 105", " (see s. 3)")
  expect words_of("See {cited}.{rest}")[0] == "{cited}."
}

test "other words after a pinpoint are no such pinpoint" {
  expect words_of("§ 104(a)a., {each("i.e., fees", "A. Smith", "a fee")}") == ["§ 104(a)a."]
  expect items_of("§§ 104(a)1. and 2.5") == "104 2.5"
  expect items_of("§ 104(a)a. or s. 105") == "104 105"
  expect words_of("§ 104(a)and so") == ["§ 104(a)"]
}

test "a pinpoint doesn't cut a citation off from its list or its title" {
  pinpoint = each("(a-1)", " (other than subsection (b))", " (relating to class 1 felonies)")
  expect cited("See sections 101{pinpoint} and 104.") == ["sections 101{pinpoint} and 104"]
  expect cited("See section 104{pinpoint} of title 30.").is_empty()
}

test "a remark in brackets is read as one in parentheses is" (renumbered: List<TitleNumber>) {
  remark = each("(repealed)", "(now fees)", "(see § 3)", "(see s. 104)", "(see § 104 (fees))")
  words = each(
    "section 104 ?",
    "§§ 101 ?, 104 and 110",
    "§§ 101 ? to 110",
    "section 101 ? or 104",
    "section 104 ? of title 3",
    "3 U.S.C. § 101 ? or § 104",
  )
  wanted = findings_among(renumbered, "See " + words.replace("?", remark))
  found = findings_among(renumbered, "See " + words.replace("?", "[{remark[1..remark.size - 1]}]"))
  expect found.map(it => (it.span, it.moves, it.checks))
    == wanted.map(it => (it.span, it.moves, it.checks))
}
