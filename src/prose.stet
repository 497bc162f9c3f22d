// Steps through running text. A position is a byte offset, and a function whose name begins with
// `after` returns the position that follows what it looked for, or none if that isn't there.

pub data Span { start: Int, end: Int }

pub fn Span.of(self, text: Str) -> Str { text[@start..@end] }

pub spec fn are_in_order(spans: [Span]) -> Bool {
  (every span in spans { span.start <= span.end }) and every i in 0..spans.size {
    every j in i + 1..spans.size { spans[i].end <= spans[j].start }
  }
}

pub spec fn are_apart(a: Span, b: Span) -> Bool { a.end <= b.start or b.end <= a.start }

// Statutes are often typeset with no-break and thin spaces, above all after a section sign.
const wide_spaces: List<Text> = ["\u{a0}", "\u{2002}", "\u{2003}", "\u{2009}", "\u{202f}"]

// Whether the byte is a space, or could be part of a wide one.
pub fn may_be_space(byte: u8) -> Bool {
  byte.is_space() or byte is 0xc2 | 0xa0 | 0xe2 | 0x80 | 0x82 | 0x83 | 0x89 | 0xaf
}

// Whether a § is here, or a word that could be "section".
pub spec fn may_begin_marker(text: [u8], at: Int) -> Bool {
  (text.get(at) == 0xc2 and text.get(at + 1) == 0xa7)
    or (text.get(at) is some('s' | 'S') and text.get(at - 1) is some(' ' | '\n' | '('))
}

pub spec fn passes_no_marker(text: [u8], start: Int, end: Int) -> Bool {
  every at in start..end { not may_begin_marker(text, at) }
}

pub fn is_digit_at(text: [u8], at: Int) -> Bool { text.get(at) is some('0'..='9') }

pub fn is_capital_at(text: [u8], at: Int) -> Bool { text.get(at) is some('A'..='Z') }

pub fn is_letter_at(text: [u8], at: Int) -> Bool { text.get(at) is some('a'..='z' | 'A'..='Z') }

// Whether there's a letter or a digit here.
pub fn is_word_at(text: [u8], at: Int) -> Bool { is_digit_at(text, at) or is_letter_at(text, at) }

// Returns the end of the run of letters and digits that begins here.
pub fn word_end(text: [u8], at: Int) -> Int {
  claim at <= result <= max(at, text.size)
  claim not is_word_at(text, result) and every i in at..result { is_word_at(text, i) }

  var end = at
  while is_word_at(text, end) { end += 1 }
  end
}

// Whether the phrase is there, in any case.
pub spec fn is_at(text: [u8], at: Int, phrase: [u8]) -> Bool {
  0 <= at
    and at + phrase.size <= text.size
    and every k in 0..phrase.size { text[at + k].lower_ascii() == phrase[k].lower_ascii() }
}

pub inline fn has_at(text: [u8], at: Int, phrase: [u8]) -> Bool {
  claim result == is_at(text, at, phrase)

  found = text.slice(at, at + phrase.size) else return false

  // This only saves time.
  if phrase.size > 0 and found[0].lower_ascii() != phrase[0].lower_ascii() { return false }
  found.equals_no_case_ascii(phrase)
}

// Ignores case. A phrase that ends in a letter doesn't match the start of a longer word.
pub fn after(text: [u8], at: Int, phrase: [u8]) -> Int? {
  claim if result is some(end) { end == at + phrase.size and is_at(text, at, phrase) }

  if not has_at(text, at, phrase) { return none }
  end = at + phrase.size
  if is_letter_at(text, end - 1) and is_letter_at(text, end) { none } else { end }
}

// Takes the first of the phrases that matches.
pub fn after_any(text: [u8], at: Int, phrases: [Text]) -> Int? {
  claim if result is some(end) { at <= end <= text.size }
  claim if result is some(end) {
    any phrase in phrases { end == at + phrase.size and is_at(text, at, phrase) }
  }

  claim if result is none {
    every phrase in phrases { after(text, at, phrase) is none }
  }

  claim if result is some(end) {
    any phrase in phrases { after(text, at, phrase) == end }
  }

  for phrase in phrases {
    if after(text, at, phrase) is some(end) { return end }
  }

  none
}

// Reads words that any space may separate, such as a line break.
pub fn after_words(text: [u8], at: Int, phrase: Str) -> Int? {
  claim if result is some(end) { at <= end <= max(at, text.size) }

  claim if result is some(end) and every byte in phrase.bytes { byte is not 's' | 'S' | 0xc2 } {
    passes_no_marker(text, at, end)
  }

  var end = at
  for word in phrase.words() { end = try after(text, skip_space(text, end), word) }

  end
}

pub fn skip_space(text: [u8], at: Int) -> Int {
  claim at <= result <= max(at, text.size)
  claim text.get(result) is not some(' ' | '\t' | '\r' | '\n')
  claim every i in at..result { text.get(i) is some(byte) and may_be_space(byte) }
  claim passes_no_marker(text, at, result)

  var end = at
  while text.get(end) is some(byte) {
    if byte.is_space() {
      end += 1
    } else if byte >= 0x80 and after_any(text, end, wide_spaces) is some(next) {
      end = next
    } else {
      break
    }
  }

  end
}

// Returns where the space begins that ends here.
pub fn space_start(text: [u8], at: Int) -> Int {
  var start = at
  loop {
    if text.get(start - 1) is some(byte) and byte.is_space() {
      start -= 1
    } else {
      start -= wide_spaces.first_where(space => text[..start].ends_with(space))?.size else break
    }
  }

  start
}

// Skips spaces and at most one comma.
pub fn skip_comma(text: [u8], at: Int) -> Int {
  next = skip_space(text, at)
  skip_space(text, after(text, next, ",") else next)
}

// Whether only indentation comes before this position on its line.
pub fn starts_line(text: [u8], at: Int) -> Bool {
  var start = at
  while text.get(start - 1) is some(' ' | '\t') { start -= 1 }
  text.get(start - 1) is none | some('\n' | '\r' | 0x0c) or text[..start] == "\u{feff}".bytes
}

// Whether a paragraph ends here.
pub fn has_blank_line(text: Str) -> Bool {
  lines = text.split('\n').list()
  lines.size > 2 and lines[1..lines.size - 1].any(line => line.is_blank())
}

// Returns where the next blank line begins, or else the end of the text.
pub fn paragraph_end(text: Str, at: Int) -> Int {
  var start = at
  while text[start..].find('\n') is some(offset) {
    start += offset + 1
    if text[start..].cut('\n').0.is_blank() { return start }
  }

  text.size
}

pub table closer_of(opening: u8) -> u8? {
  '('  => ')'
  '['  => ']'
  else => none
}

// Returns where the parentheses or brackets end that open at each position from here on, if they're
// closed.
pub fn closings(text: [u8], from: Int) -> Map<Int, Int> {
  var ends = Map<Int, Int>(), parentheses = List<Int>(), brackets = List<Int>()
  for at in from..text.size {
    match text[at] {
      '(' => parentheses.push(at)
      '[' => brackets.push(at)
      ')' => if parentheses.pop() is some(start) { ends[start] = at + 1 }
      ']' => if brackets.pop() is some(start) { ends[start] = at + 1 }
      else => {}
    }
  }

  ends
}

// Numbers the lines of positions that come in order, reading the text only once.
pub type LineCounter { at: Int, line: Int }

pub fn LineCounter.new() -> LineCounter { LineCounter { at: 0, line: 1 } }

pub fn LineCounter.line_at(edit self, text: [u8], at: Int) -> Int {
  @line += text[@at..at].count(byte => byte == '\n')
  @at = at
  @line
}

test "a phrase matches in any case, but only as a whole word" {
  expect after("a Section 1", 2, "section") == 9
  expect after("sections", 0, "section") is none
  expect after("sec", 0, "section") is none
  expect after_any("thru 5", 0, ["to", "thru"]) == 4
}

expect skip_space("§\u{a0}\r\n 12", 2) == 7
