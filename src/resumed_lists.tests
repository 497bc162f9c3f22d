// A list may go on after its title, or after parentheses that hold another citation.
import ./checks { Check }
import ./sweep { checks_of, cited, findings_among }

// Each ends a citation that its list may go on after.
table Break    | words: Str {
  this_title   | " of this title"
  this_chapter | " of this chapter"
  this_code    | " of this code"
  named        | " of chapter 3 of title 2"
  such_title   | " of such title"
  further_off  | " in title 2"
  inner        | " (as added by section 3)"
  nested       | "(a) (see § 3 (or 2 U.S.C. 101) and 110)\n(relating to fees)"
  both         | " (see § 3) of this title"
}

table Conjunction | words: Str {
  with_and        | " and "
  with_or         | "\nor "
  with_comma      | ", and "
  with_both       | " and/or\n"
}

test "each number that goes on with a list is listed as if it had a marker, with a check" (
  links: List<(Break, Conjunction)>,
) {
  (number, ending) = (each("104", "101 to 110", "3, 104(a), or 110"), each(".", " of title 2."))
  var bare = "See section 101", marked = "See section 101"
  for (interruption, conjunction) in links {
    bare.add("{interruption.words}{conjunction.words}{number}")
    marked.add("{interruption.words}{conjunction.words}section {number}")
  }

  found = findings_among([2], bare + ending)
  wanted = findings_among([2], marked + ending)
  expect found.size == links.size
  expect found.map(it => (it.span.end - it.span.start + "section ".size, it.moves, it.checks))
    == wanted.map(it => (it.span.end - it.span.start, it.moves, [Check.no_marker] + it.checks))
}

test "but not a quantity, or a number after other words" {
  interruption = each(Break.all).words
  rest = each(" and 104 days", " or 104 percent", " 104", ", 104", "; and 104", " and the 104")
  expect findings_among([2], "See section 101{interruption}{rest}.").is_empty()
  expect findings_among([2], "See section 101 of chapter 3 or 104.").is_empty()
}

test "after a plural marker and parentheses, a list goes on at a comma as it does at and" (
  are_commas: List<Bool>,
) {
  start =
    each("sections 101", "§§ 3, 101", "ss. 101", "3 U.S.C. §§ 3", "section 3 and sections 101")
  interruption = each(Break.inner, Break.nested).words
  number = each("104", "101 to 110", "3, 104(a), or 110")
  var with_commas = "See {start}", with_and = "See {start}"
  for is_comma in are_commas {
    with_commas.add("{interruption}{if is_comma { " ,\n  " } else { " and " }}{number}")
    with_and.add("{interruption} and {number}")
  }

  found = findings_among([2, 3], with_commas)
  expect found.size == are_commas.size and found.all(it => it.checks.has(:no_marker))
  expect found == findings_among([2, 3], with_and)
}

test "no other comma leads on" {
  words = each(
    "section 101 (see §§ 3 and 110), 104",
    "section 101 (see § 3) and 110 (see § 3), 104",
    "sections 101 (see § 3) and section 110 (see § 3), 104",
    "sections 101 (see § 3), 104 days",
    "sections 101 (see § 3) of this title, 104",
    "sections 101 of this title, 104",
    "sections 101 thereof, 104",
    "sections 101 (see § 3) 104",
    "sections 101 (see § 3), through 104",
  )
  expect findings_among([2], "See {words}.").is_empty()
}

test "a number at such a comma is listed even if it looks like a remark" {
  expect cited("See §§ 101 (see § 3), 104, of title 12.") == ["104, of title 12"]
  expect cited("See §§ 101 (see § 3), 104 as amended, of title 12 or 105.") == ["104", "105"]
}

expect cited("See sections 101 (see s. 105), 104.") == ["sections 101 (see s. 105), 104"]

test "such a number doesn't take in the citation after it, or its title" {
  expect cited("See section 101 of title 30 or 104, section 105 of title 30.") == ["104"]
  expect cited("See section 101 of title 30 or 105 U.S.C. 104.").is_empty()
  expect checks_of("section 101 of title 30 or 12-104 of this title") == [:no_marker]
}

test "a title in front may be meant for it too" {
  [finding] = findings_among([3], "See 3 U.S.C. §§ 3 (see § 101) and 110 (see § 101) and 104.")
    else panic("not one finding")
  expect finding.replacement == "3000" and finding.checks == [:no_marker, :title_guessed]
}
