import ./samples { code_of, title_with }

fn places_in(text: Str, words: Str, listed: [Span] = []) -> List<Int> {
  code = code_of("title,old,new\n", [title_with("12", "101 104 110")])
  find_all(text, find_edges(code, Number("12"), text, listed), [words.bytes])[words.bytes]
}

test "words stand wherever they're whole, even in a longer citation" {
  (before, words, after) = each(
    ("", "§ 104", ""),
    ("See ", "§ 104", "(a)."),
    ("“", "§ 104", ".”"),
    ("12 U.S.C.", "§ 104", "—a"),
    ("a sub-", "section 104", "-related fee"),
    ("", "§ 104(a)", "(1)"),
    ("", "§ 104 of this title", "'s fees"),
    ("", "§ 12-104", "–12-108"),
    ("§ 12-101–", "12-104", ""),
    ("§§ 101-", "104", ""),
    ("§§ 101,", "104", ",110"),
    ("Sec.", "104", ""),
    ("in 5, ", "104", ", 1990"),
    ("$", "104", " is due"),
  )
  expect places_in("{before}{words}{after}", words) == [before.size]
}

test "but not in a longer word or number, or in another case" {
  (words, text) = each(
    ("§ 104", "§ 1041, § 104.1, §§ 104, § 104a, § 104-a, § 104-1, § 104–1, § 104:1, §104"),
    ("section 104", "Section 104; subsection 104; subsection 104(a); intersection 104"),
    ("s. 104", "ss. 104; the owner's. 104; the owner’s. 104; U.s. 104"),
    ("104", "12-104; A-104; 5.104; 1104; $1,104; 104,000; 2,104,000.50; 104th"),
    ("§ 1 of title 3", "§ 1 of title 30; § 1 of title 3-A"),
  )
  expect places_in(text, words).is_empty()
}

expect places_in("104, 104, 104", "104, 104") == [0, 5]
expect places_in("x§ 1; §§ 1", "§ 1", [Span { start: 9, end: 13 }]) == [1, 9]

type Letter = u8 where 'a' <= it <= 'b'
type Phrase = List<Letter> where 1 <= it.size <= 3

test "one reading finds what a search for each phrase does" (
  letters: List<(Letter, Bool)>,
  phrases: List<Phrase>,
) {
  text = letters.map(it => u8(it.0))
  edges = letters.map(it => it.1) + [true]
  wanted = phrases.map(phrase => phrase.map(letter => u8(letter)))
  found = find_all(text, edges, wanted.map(phrase => phrase[..]))
  for phrase in wanted {
    var starts = List<Int>()
    for at in 0..text.size {
      if text[at..].starts_with(phrase) and edges[at] and edges[at + phrase.size] {
        starts.push(at)
      }
    }

    expect found[phrase] == starts
  }
}
