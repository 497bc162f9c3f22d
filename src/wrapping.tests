// Where a sentence's lines break makes no difference to what's listed.
import ./numbers
import ./prose
import ./report
import ./samples { code_of, findings_of, title_with }

const tables: List<Text> = ["old,new\n12-104,12-204", "title,old,new\n12,12-104,12-204"]
const line_breaks: List<Text> = ["\n", " \r\n\t "]

// Each cites 12-104.
const cited: List<Text> = [
  "Section 12-104",
  "§ 12-104",
  "s. 12-104",
  "12-104",
  "Sec. 12-104(a) of this title",
  "Title 12 Section 12-104",
  "sections 12-101 and 12-104 of the same title",
  "sections 12-101 to and including 12-110",
  "Section 12-101 through Section 12-110 of title 12",
]

// Returns what's listed if the first section of title 12 goes on with these words.
fn listing(table_text: Str, words: Str) -> List<Text> {
  text = "TITLE 12\n§ 12-101.{words} See § 12-104(b).\n\n§ 12-104. B.\n\n§ 12-110. C.\n"
  findings_of(code_of(table_text, [text])).map(
    found => "{found.section else panic("it's in no section")} {found.checks} "
      + report.one_line(found.replacement)
  )
}

// Returns the text with a break in each place where one may be, and then with one in all of them.
fn wrapped_after_words(text: Str, line_break: Str) -> List<Text> {
  var versions = List<Text>(), in_all = ""
  for at, byte in text.bytes {
    if byte != ' ' or text.get(at - 1) is not some('a'..='z' | ':') { continue }
    versions.push("{text[..at]}{line_break}{text[at + 1..]}")
  }

  for word in text.split(' ') {
    in_all.add(word)
    in_all.add(if word.get(word.size - 1) is some('a'..='z' | ':') { line_break } else { " " })
  }

  versions + [in_all]
}

test "wrapping a sentence after a lowercase word or a colon changes nothing" {
  table_text = each(tables)
  start = each(" Fees.\n", " Fees. ", " Fees.—", " (a) ", " Fees.\nStrike \"a\". ")
  sentence = each("Obey Code ", "Exempt are: ") + each(cited) + each(". A fine is due.", ".")
  expected = listing(table_text, start + sentence)
  expect expected.size == 2
  for wrapped in wrapped_after_words(sentence, each(line_breaks)) {
    expect (wrapped, listing(table_text, start + wrapped)) == (wrapped, expected)
  }
}

// Returns the text with a break after each dash that a digit follows, and then after all of them.
fn wrapped_at_dashes(text: Str, line_break: Str) -> List<Text> {
  var versions = List<Text>(), in_all = Text(text)
  for at in reverse 0..text.size {
    end = prose.after_any(text, at, numbers.dashes) else continue
    if not prose.is_digit_at(text, end) { continue }
    versions.push("{text[..end]}{line_break}{text[end..]}")
    in_all.insert(end, line_break)
  }

  versions + [in_all]
}

const cited_with_more_dashes: List<Text> = [
  "Section 12–104",
  "section 12\u{2011}104",
  "§§ 12-101, 12-104(a), or 12-110",
  "§§ 12-101, -104",
  "§§ 12-101-12-110",
  "§§ 12-101(a)-12-110",
  "§ 12-104–12-104.5",
  "§ 12-101–110",
  "12 U.S.C. 12-104",
]

const not_cited: List<Text> = [
  "Section 12-1041",
  "Section 112-104",
  "Section 12-104-1",
  "Section 5-12-104",
  "Section 5a-12-104",
  "Form A-12-104",
]

test "nor does wrapping it at a number's dash, and the number still matches only whole" {
  table_text = each(tables)
  words = each(cited + cited_with_more_dashes + not_cited)
  sentence = " Fees.\n" + each("Obey {words}. A fine is due.", "{words}, if need be, applies.")
  expected = listing(table_text, sentence)
  expect expected.size == if not_cited.has(words) { 1 } else { 2 }
  for wrapped in wrapped_at_dashes(sentence, each(line_breaks)) {
    expect (wrapped, listing(table_text, wrapped)) == (wrapped, expected)
  }
}

test "where numbers carry their titles, no line gives a title a section of another" {
  // Title 12 is known from its file, from an old number or from a new one.
  (rows, other) = each(("1-1,1-2", "12"), ("12-104,1-2", "1"), ("1-1,12-204", "1"))
  above = each("", "§ 30-1. Fees\n", "§ 30-1. Fees.\nA fee is due.\n\n", "CHAPTER 2\n")
  line = each("§ ", "Section ", "## Sec. ", "") + "12-104" + each(".", ". Permits")
  text = "TITLE 30\n{above}{line}\n\n§ 30-2. Nets.\n§ 7-1. Traps.\n"
  title = code_of("old,new\n{rows}", [text, title_with(other, "")]).titles[0]
  sections = title.passages.filter_map(passage => passage.section.map(number => "{number}"))
  expect sections.filter(number => number != "30-1") == ["30-2", "7-1"]
}
