import ./citations { all_in, items_of, scope_of, words_of }
import ./samples { TitleNumber }
import ./sweep { Finding, checks_of, cited, findings_among, findings_in, in_section }

test "this title and its parts" {
  cited = each("section 104", "§§ 1 to 5, inclusive,", "sections 12-104(a) and 12-105", "12-104")
  expect scope_of("{cited} of this\ntitle") == Scope { title: :this_title }
  expect scope_of("{cited} of {each("this chapter", "This Part", "part B of this title")}")
    == Scope { title: :this_title, names_division: true }
}

test "a title may be named before or after the numbers" {
  cited = each(
    "section 104 of title 12",
    "section 104 of subchapter II of chapter 3 of Title 12",
    "Title 12, section 104",
    "tit. 12, chapter 3, § 104",
    "12 U.S.C. 104",
    "12 USC § 104(a)",
    "12 Del. C. §§ 104, 105",
  )
  expect scope_of(cited).title is :named(title, _) and title == Number("12")
}

expect words_of("Title 30,\n\nsection 104") == ["Title 30,\n\nsection 104"]

expect scope_of("section 104 of this code") == Scope {}
expect scope_of("section 104 of such title") == Scope { title: :unclear }
expect scope_of("42 U.S.C. 104").names_law

test "a neighbor's title isn't taken" {
  expect words_of("under title 5, section 104 of this title") == ["section 104 of this title"]
  expect words_of("section 104 and 42 U.S.C. 1983") == ["section 104", "42 U.S.C. 1983"]
  expect words_of("section 1 of title 2 and section 3") == ["section 1 of title 2", "section 3"]
  expect words_of("WITHIN 30 DAYS UNDER SECTION 104") == ["SECTION 104"]
}

test "a part's number isn't left in the middle, so no number is found in the rest of it" {
  number = each("A-12-104", "A12-104", "A–12-104", "A-\n12-104", "II-12-104", "A.12-104")
  expect items_of("section 5 of part {number}") == "5"
  expect scope_of("section 5 of part {number} of title 7").title is :named(title, _)
    and title == Number("7")
}

test "the name of a law is noted" {
  law = each(" of the Clean Air Act", " of Public Law 5", " of such Act")
  expect all_in("section 104{law}")[0].scope.title == :unclear
  expect all_in("section 104 of title 5, United States Code")[0].scope.names_law
  expect all_in("a violation under section 104 of the permit")[0].scope == Scope {}
}

test "a law is noted whatever words lead up to its noun, and other things aren't" {
  lead = each("", "the ", "the federal ", "the 1990 ", "said former ", "the state\nclean-air ")
  noun = each("Act", "act of 1969", "code", "law", "statutes", "constitution", "regulations")
  expect all_in("section 104 of {lead}{noun}")[0].scope.names_law
  other = each("permit", "permit under this act", "permit. The act", "permit, as the law allows")
  expect not all_in("section 104 of {lead}{other}")[0].scope.names_law
}

expect not all_in("Code Section 104")[0].scope.names_law

test "this article may be wider than this title" {
  text = "TITLE 30\n§ 30-1. A.\nSee § 12-104 of this article."
  expect findings_in(text).map(finding => finding.replacement) == ["§ 12-204 of this article"]
}

test "the end of the sentence before a citation isn't its title" {
  lead = each("It's as under the 1986 Act. ", "File by 5 P.M. ", "(a) Relation to title 30\n\n")
  expect cited("{lead}Section 12-104 applies.") == ["Section 12-104"]
}

test "a citation that begins a sentence is listed as it is alone, however the last one ends" {
  number = each("5", "30", "1986", "title 30", "chapter 3")
  ending =
    each(". ", " Act. ", " Code.\n", " Fee. ", " A. ", " A.M. ", " P.M.\n", "\n\n", " Code\n\n")
  lead = "It's in {number}{ending}"
  words = each("Section 12-104", "§ 104(a)", "Sections 101 to 110", "Sec. 104 of this title")
  [alone] = findings_in(in_section("{words} will do.")) else panic("not one finding")
  start = in_section(lead).size
  expect findings_in(in_section("{lead}{words} will do."))
    == [Finding { ..alone, span: Span { start, end: start + words.size } }]
}

expect checks_of("1976 Code Section 12-104") == [:names_law]

test "the year of a code's edition is no title" {
  name = each("1976 Code", "2019 Minn. Stat.", "1988 U.S.C.")
  expect checks_of("{name} {each("section 12-104", "12-104")}") == [:names_law]
  expect checks_of("{name} § 104") == [:names_law, :title_guessed]
}

test "a law's name needn't begin with a capital" {
  law = each("the federal Clean Air Act", "the 1990 Act", "the act of June 5, 1990", "42 U.S.C.")
  expect checks_of("section 12-104 of {law}") == [:names_law]
}

test "a comma between a code's name and a marker changes nothing" (renumbered: List<TitleNumber>) {
  name = each("3 U.S.C.", "3 USC", "3 Del. C.", "1976 Code", "5 P.M.", "§ 101 and 3 U.S.C.")
  words = each("sec. 104", "§§ 101-110", "section 101 or § 104", "s. 104(a)")
  expect findings_among(renumbered, "See {name},{each(" ", "\n")}{words}.")
      .map(it => (it.span.end, it.moves, it.checks))
    == findings_among(renumbered, "See {name}  {words}.")
      .map(it => (it.span.end, it.moves, it.checks))
}

test "but a title after the comma's citation still stands" {
  expect cited("Unlike 42 U.S.C., section 104 of this title applies.")
    == ["section 104 of this title"]
  expect cited("Under 12 U.S.C., 104 owners file.").is_empty()
}
