import ./citations { words_of }
import ./numbers { Number }
import ./samples { TitleNumber }
import ./sweep { cited, described, findings_among, findings_in, in_section }

test "each marker introduces a citation" {
  cited =
    each("section ", "Section\n", "SEC. ", "sec.", "§", "§\u{a0}", "subsection ", "") + "12-104"
  expect words_of("See {cited}. Then") == [cited]
}

fn with_letters(words: Str) -> Text { words.replace("§§", "ss.").replace("§", "s.") }

test "s. and ss. are read and written as § and §§ are" {
  lead = each("See ", "See\n", "See\u{a0}", "(", "See ch. 5, ", "Title 12, ", "12 U.S.C. ")
  words = each(
    "§ 104",
    "§104(a)",
    "§\n12-104",
    "§§ 101-110",
    "§§ 104 - 105",
    "§ 101 to § 110",
    "§§ 104 to 110 or 3",
    "§ 104, § 105",
    "§ 104; 105; and § 3",
    "section 101 (see § 104)",
    "section 104(a) (but (b) and §§ 3 to 105) (c)",
  )
  ending = each(". Then", " of this title.", " thereof.")

  // "Of this title" overrules a title in front, even past "(see s. 104)".
  is_overruled =
    lead == "Title 12, " and words.starts_with("section") and ending == " of this title."
  wanted = described(if is_overruled { "See {words}{ending}" } else { lead + words + ending })
  expect described(with_letters(lead + words + ending)) == wanted.map(it => with_letters(it))
}

test "so they are in parentheses that a plain list goes on after" {
  text = "See " + each(
    "§§ 101 (as added by § 105) and 104 to 110 of this title",
    "section 104 (see § 3) or § 105 (see § 104), and 104",
    "section 104 (see § 105) of title 30",
  )
  expect described(with_letters(text)) == described(text).map(it => with_letters(it))
}

test "but no number or title is lost to such parentheses" (renumbered: List<TitleNumber>) {
  words = each(
    "sections 101?, 104, and 110",
    "sections 101? through 110",
    "sections 3? and 101 - 110",
    "sections 3? and 101-110",
    "sections 104? and 3 of title 1",
    "sections 104? and 3 of such title",
    "section 104? of the Clean Air Act",
    "section 104? of title 1",
    "1 U.S.C. §§ 3? and 104",
  )
  wanted = findings_among(renumbered, "See " + words.replace("?", " (see rule 3)"))
  found = findings_among(renumbered, "See " + words.replace("?", " (see s. 3)"))
  expect wanted.all(it => found.any(other => other.moves == it.moves))
}

test "no other s is a marker" {
  lead = each("S.", "Ss.", "sS.", "SS.", "owner's.", "owner’s.", "loss.", "U.s.", "5s.", "-s.", "s")
  expect cited("See {lead} 104.").is_empty()
}

test "s. begins no heading, and hides none but a bare number below it" {
  [finding] = findings_in(in_section("Items r. and s.\n§ 12-110. B.\n\ns. 12-104. Fees"))
    else panic("not one finding")
  expect finding.section == Number("12-110") and finding.replacement == "s. 12-204"
}
