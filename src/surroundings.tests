import ./checks { Check }
import ./samples { TitleNumber }
import ./sweep { Finding, checks_of, cited, findings_among, findings_in, in_section }

// Each goes before a title's number.
const further_off: List<Text> = [
  ", title ",
  ",\nTit. ",
  " in title ",
  ", in Title ",
  ", as amended, of title ",
  ", as added by Pub. L. 93-406 (1974), of chapter 3 of title ",
  " (as added by section 3) of title ",
  "\n(see § 3(a) (and § 101)) (b), of title ",
  " (see section 3), title ",
]

test "a title further off is listed if it's renumbered, and else it's as of such title" (
  renumbered: List<TitleNumber>,
  named: TitleNumber,
) {
  words = "See " + each("section 104(a)", "§§ 101 to 110, inclusive", "Sec. 104 of chapter 3")
  ending = each(further_off.map(lead => "{lead}{named}") + [" thereof"])
  candidates = if renumbered.has(named) and ending != " thereof" { [named] } else { renumbered }
  wanted = findings_among(candidates, "{words} of such title.")
  found = findings_among(renumbered, "{words}{ending}.")
  expect found.map(it => (it.span.end + " of such title".size, it.moves, it.checks))
    == wanted.map(it => (it.span.end, it.moves, it.checks))
}

test "a title that belongs to other words changes nothing" {
  ending = each(
    " title 3",
    " and title 3",
    "; title 3",
    "\n\nIn title 3",
    ", as amended, and applied, of title 3",
    ", as amended. Fees, of title 3",
    ", as amended; fees, of title 3",
    ", as amended), of title 3",
    ", as amended,\n\nof title 3",
    " (see section 3 of title 3",
    " (see section 3) of this title",
  )
  expect findings_among([2, 3], "See section 104{ending}.")
    == findings_among([2], "See section 104.")
}

test "nor does one after a citation that states its own" {
  words = each("section 104 of this title", "section 104 of title 2", "Title 2, section 104")
  expect findings_among([2, 3], "See {words}{each(", title 3", " thereof")}.")
    == findings_among([2], "See {words}.")
}

test "a title in front of a divided list still comes before a mere guess" {
  [finding] =
    findings_among([1, 3], "See 3 U.S.C. § 101, § 104 thereof.") else panic("not one finding")
  expect finding.replacement == "§ 3000"
}

// Returns what's listed, with offsets from where these words begin.
fn findings_after(renumbered: [TitleNumber], lead: Str, words: Str) -> List<Finding> {
  findings_among(renumbered, lead + words).map(it => Finding {
    ..it,
    span: Span { start: it.span.start - lead.size, end: it.span.end - lead.size },
  })
}

test "a law's name means the same before a citation as after it" (renumbered: List<TitleNumber>) {
  name = each(
    "Internal Revenue Code ",
    "(Clean Air Act\n",
    "Penal\r\n  Code\u{a0}",
    "Cal. Civ. Code ",
    "Anti-fraud Act ",
    "the Workers’ Act ",
    "REVENUE CODE ",
  )
  words = each("section 104", "§§ 101 to 110", "Sec. 104(a) of chapter 3", "§ 104 of title 3")
  expect findings_after(renumbered, "Under {name}", words)
    == findings_after(renumbered, "Under ", "{words} of the Internal Revenue Code")
}

test "other words before it change nothing" {
  lead = each(
    "as in Code ",
    "the penal Code ",
    "Revenue code ",
    "Revenue Codes ",
    "Revenue Code, ",
    "Revenue Code. ",
    "Revenue Code\n\n",
    "Revenue\n\nCode ",
    "Revenue, Code ",
    "the State. Code ",
    "this Act. Code ",
    "Fees.\nCode ",
    "Social Contract ",
    "Revenue (Code ",
  )
  expect findings_after([2], "See {lead}", "§ 104 here")
    == findings_after([2], "See ", "§ 104 here")
}

expect cited("See 6 Del. Code § 104; 12 Del. Code § 105.") == ["12 Del. Code § 105"]

test "after an act's number, a citation is listed as it is alone, with a check for the law" {
  act = each("ch. ", "Ch.", "c. ", "Pub. L. ", "Pub.\nL. No. ") + each("646", "93-406", "12-\n104")
  lead = "({each("June 25, 1948,", "1990")} {act},{each(" ", "\n")}"
  words = each(
    "§ 104",
    "Sec. 12-104(a)",
    "§§ 104, 105",
    "sections 101 to 110",
    "section 104 of such title",
    "title 12, § 104",
    "12-104",
  )
  [alone] = findings_in(in_section("({words}, 62 Stat. 869.)")) else panic("not one finding")
  start = in_section(lead).size
  expect findings_in(in_section("{lead}{words}, 62 Stat. 869.)")) == [
    Finding {
      ..alone,
      span: Span { start, end: start + words.size },
      checks: Check.all.filter(check => check is :names_law or alone.checks.has(check)),
    },
  ]
}

test "what only looks like an act's number adds no check" {
  lead = each("etc. 5,", "each. 5,", "ch. 646", "ch. 646, and", "ch. 646, § 3; see", "ch.,")
  expect checks_of("{lead} § 104").is_empty()
}
