// A comma may or may not mean a list, which decides how far a title reaches.
import ./citations { words_of }
import ./sweep { findings_in, in_section }

test "each side of a comma keeps its own title" {
  first = each("section 104(a)", "Title 12, section 104", "12 U.S.C. § 104", "section 1 or 2")
  second = each("section 105", "sections 105 to 110", "subsection 105(b)") + " of title 30"
  expect words_of("Subject to {first}, {second} applies") == [first, second]
}

table Joint     | words: Str      | is_conjunction: Bool {
  comma         | ", "            | false
  comma_section | ", section "    | false
  comma_sec     | ",\nSec. "      | false
  comma_sign    | ", § "          | false
  bare_and      | " and "         | true
  or_section    | ", or section " | true
}

data Link { joint: Joint, number: Cited }

table Cited  | words: Str {
  in_full    | "12-104"
  short      | "105"
  pinpointed | "104(a)"
}

// A citation's words, and whether one of its numbers may be no section.
type Listed = (Text, Bool)

// Says, from the parts that a list is made of, which citations it should give.
fn citations_of(start: Str, is_plural: Bool, links: [Link]) -> List<Listed> {
  is_one_list = is_plural or links.last()?.joint.is_conjunction == true
  var listed: List<Listed> = [(Text(start), false)], has_loose_number = false
  for link in links {
    if not is_one_list and link.joint is :comma_section | :comma_sec | :comma_sign {
      listed.push(("{link.joint.words[2..]}{link.number.words}", false))
      has_loose_number = false
      continue
    }

    edit last = listed[listed.size - 1]
    last.0.add(link.joint.words + link.number.words)
    if link.joint is :comma and link.number is not :in_full { has_loose_number = true }
    last.1 = has_loose_number and not is_plural and not link.joint.is_conjunction
  }

  listed
}

test "a title after a list reaches back only as far as the list does" (links: List<Link>) {
  (start, is_plural) =
    each(("section 104", false), ("§ 12-104", false), ("Sec. 104", false), ("sections 104", true))
  words = "Under {start}" + links.map(link => link.joint.words + link.number.words).join("")
  expected = citations_of(start, is_plural, links)
  for (ending, size) in [
    (" feet apply.", expected.size),
    (" of title 30 apply.", expected.size - 1),
  ] {
    text = in_section(words + ending)
    expect findings_in(text).map(found => (Text(found.span.of(text)), found.checks.has(:no_marker)))
      == expected[..size]
  }
}
