// The numbers of sections and titles: where one ends in running text, and what order they come in.
import ./prose { Span, after_any, is_digit_at, is_letter_at, is_word_at, skip_space, word_end }

// How the digits after a period in a section's number sort.
pub type Order =
  | whole    // 104.2, 104.10, 104.15
  | decimal  // 104.1, 104.10, 104.15, 104.2

// The key is the number with plain hyphens, and with one ~ for each digit in front of each run of
// digits. Keys then sort as a code does: 9, 10, 10.1, 10a, 11. A run that begins with 0 gets no ~,
// so that 775.082 comes before 775.09. Each repeat of a letter gets one, so that 77aa follows 77z.
// In decimal order no fraction gets a ~, and a / after one keeps 104.1a before 104.15.
pub data Number { key: Text }

pub Number is Ordered

pub spec fn Number.written(self) -> [u8] { without_padding(@key) }

spec fn without_padding(key: [u8]) -> [u8] { key.filter(byte => byte is not '~' | '/') }

fn unpadded(key: Str) -> Text {
  claim result == without_padding(key)

  var number = ""
  for byte in key.bytes {
    if byte is not '~' | '/' { number.push(byte) }
  }

  number
}

pub Number is Shown {
  fn text(self) -> Text {
    claim result == @written()

    unpadded(@key)
  }
}

// A section's place in the code.
pub data Section { title: Number, number: Number }

pub Section is Ordered

pub const en_dash = "–"

// Publishers set the hyphen of 12-104 as any of these.
pub const dashes: List<Text> = ["-", "\u{2010}", "\u{2011}", en_dash]

// Whether a hyphen here ends its line, and the next begins with a digit after any indentation.
spec fn wraps_at(text: [u8], at: Int) -> Bool {
  line = if text.get(at + 1) == '\r' { at + 3 } else { at + 2 }
  text.get(at) == '-' and text.get(line - 1) == '\n' and any digit in line..text.size {
    text[digit] is '0'..='9' and every i in line..digit { text[i] is ' ' | '\t' }
  }
}

// If a dash here ends its line and the next begins with a digit, returns the space between them.
pub fn break_after_dash(text: [u8], at: Int) -> Span? {
  claim if wraps_at(text, at) { result is not none }
  claim if text.get(at) == '-' and is_digit_at(text, at + 1) { result is none }

  start = try after_any(text, at, dashes)
  end = skip_space(text, start)
  line_end = try text[start..end].find('\n')
  is_wrapped = is_digit_at(text, end) and text[start..end].find_last('\n') == line_end
  if is_wrapped { Span { start, end } } else { none }
}

// 12-104 and A-12-104 may wrap at their first dash, but that of "as follows-" only ends its line.
pub fn may_wrap_after(word: [u8]) -> Bool {
  word.any(byte => byte.is_digit()) or (is_letter_at(word, 0) and word.size <= 2)
}

// Returns where the digits begin that follow a dash here, on its line or at the start of the next.
pub fn digits_after_dash(text: [u8], at: Int) -> Int? {
  claim if result is some(digits) {
    0 <= at < digits
      and is_digit_at(text, digits)
      and every i in at..digits { not is_in_part(text[i]) }
  }

  claim if result is some(digits) and appears_at(text, en_dash, at) {
    at + en_dash.size <= digits
      and every i in at + en_dash.size..digits { prose.may_be_space(text[i]) }
  }

  end = try after_any(text, at, dashes)
  if is_digit_at(text, end) { end } else { break_after_dash(text, at)?.end }
}

// Returns where the next part of a number begins, if the punctuation here leads to one. A dash may
// lead to one or two letters, as in 104-a, but not to a word, as in "104-related".
fn next_part(text: [u8], at: Int) -> Int? {
  claim if result is some(part) {
    at < part and is_word_at(text, part) and prose.passes_no_marker(text, at, part + 1)
  }

  claim if text.get(at) is some('-' | '.' | ':') and is_digit_at(text, at + 1) {
    result is not none
  }

  claim if wraps_at(text, at) { result is not none }

  if text.get(at) is some('.' | ':') {
    return if is_digit_at(text, at + 1) { at + 1 } else { none }
  }

  part = try after_any(text, at, dashes)
  is_suffix = is_letter_at(text, part) and word_end(text, part) - part <= 2
  if is_suffix { part } else { digits_after_dash(text, at) }
}

// Whether the text can be cut here without cutting a number short on its line.
pub spec fn is_clean_cut(text: [u8], at: Int) -> Bool {
  text.get(at - 1) is none | some('\n')
    or text.get(at) is not some('0'..='9' | 'a'..='z' | 'A'..='Z' | '-' | '.' | ':')
}

// Whether no letter or digit follows, and nor does a further part such as the .1 of 12-104.1.
pub spec fn ends_whole(text: [u8], end: Int) -> Bool {
  text.get(end) is not some('0'..='9' | 'a'..='z' | 'A'..='Z')
    and not (text.get(end) is some('-' | '.' | ':') and text.get(end + 1) is some('0'..='9'))
}

// Whether no digit comes before, and nor does an earlier part such as the 5- of 5-12-104.
pub spec fn begins_whole(text: [u8], start: Int) -> Bool {
  text.get(start - 1) is not some('0'..='9')
    and not (text.get(start - 1) is some('-' | '.' | ':')
      and text.get(start - 2) is some('0'..='9'))
}

// Returns the letter or digit that a number here would be the rest of, as in 112-104 or A-12-104.
pub fn joined_byte(text: [u8], at: Int) -> u8? {
  earlier = if text.get(at - 1) is some('-' | '.' | ':') { at - 2 } else { at - 1 }
  if is_word_at(text, earlier) { text[earlier] } else { none }
}

// Returns the end of the whole number, or other word, that begins here.
pub fn token_end(text: [u8], at: Int) -> Int {
  claim at <= result <= max(at, text.size)

  claim ends_whole(text, result)
  claim if is_word_at(text, at) { at < result and is_word_at(text, result - 1) }

  claim prose.passes_no_marker(text, at + 1, result)

  // No part is left on the next line either.
  claim if is_digit_at(text, at) { not wraps_at(text, result) }

  var end = word_end(text, at)

  // This only saves time. 0xe2 is the first byte of each other dash.
  if text.get(end) is not some('-' | '.' | ':' | 0xe2) { return end }
  if break_after_dash(text, end) is not none and not may_wrap_after(text[at..end]) { return end }
  while next_part(text, end) is some(part) {
    invariant at <= end and not is_word_at(text, end) and prose.passes_no_marker(text, at + 1, end)

    end = word_end(text, part)
  }

  end
}

pub fn after_number(text: [u8], at: Int) -> Int? {
  if is_digit_at(text, at) { token_end(text, at) } else { none }
}

// A title may also have a Roman numeral.
pub fn after_title_number(text: [u8], at: Int) -> Int? {
  if after_number(text, at) is some(end) { return end }
  if not is_word_at(text, at) { return none }
  end = word_end(text, at)
  if text[at..end].all(letter => "IVXLC".has(letter)) { end } else { none }
}

// All else in a number belongs to a dash, or to the line break after one.
pub fn is_in_part(byte: u8) -> Bool { byte is '0'..='9' | 'a'..='z' | 'A'..='Z' | '.' | ':' }

// The number with a plain hyphen for each dash, and for any line break after it.
pub spec fn plain(number: [u8]) -> [u8] {
  last = number.last() else return []
  earlier = number[..number.size - 1]
  if is_in_part(last) { return plain(earlier) + [last] }
  if earlier.last() is some(byte) and is_in_part(byte) {
    plain(earlier) + ['-']
  } else {
    plain(earlier)
  }
}

pub proof fn leading_dash_is_dropped(number: [u8], start: Int) {
  require 0 <= start <= number.size and every at in 0..start { not is_in_part(number[at]) }
  claim plain(number) == plain(number[start..])

  if number.size > 0 {
    leading_dash_is_dropped(number[..number.size - 1], min(start, number.size - 1))
  }
}

// Returns how many ~ go in front of this byte of a number.
fn tilde_count(number: [u8], at: Int) -> Int {
  var end = at
  if number[at] is '1'..='9' and not is_digit_at(number, at - 1) {
    while is_digit_at(number, end) { end += 1 }
    return end - at
  }

  // A title's Roman numeral begins its number, and is left alone.
  if at == 0 or not is_letter_at(number, at) or is_letter_at(number, at - 1) { return 0 }
  while number.get(end) == number[at] { end += 1 }
  if is_letter_at(number, end) { 0 } else { end - at - 1 }
}

// It may have been wrapped at a dash.
pub fn Number.new(written: Str, order: Order = :whole) -> Number {
  // No letter or digit is lost or added, so 12-1041 is never 12-104.
  claim result.written() == plain(written)

  var key = "", is_in_fraction = false
  for at, byte in written.bytes {
    // The padding only makes it sort.
    invariant without_padding(key) == plain(written.bytes[..at])

    if is_in_fraction and (byte.is_letter() or byte == ':') { key.push('/') }
    is_in_fraction =
      order is :decimal and byte.is_digit() and (is_in_fraction or written.get(at - 1) == '.')
    tildes = if is_in_fraction { 0 } else { tilde_count(written, at) }
    spec before = key
    for _ in 0..tildes {
      invariant without_padding(key) == without_padding(before)

      key.push('~')
    }

    if is_in_part(byte) {
      key.push(byte)
    } else if at > 0 and is_in_part(written[at - 1]) {
      key.push('-')
    }
  }

  Number { key }
}

// Titles 09-a and 9-A are the same title.
pub fn Number.of_title(written: Str) -> Number {
  var rest = written
  while rest.starts_with("0") and is_digit_at(rest, 1) { rest = rest[1..] }
  Number(rest.upper_ascii())
}

// Whether the text is a way to write this title.
pub spec fn Number.is_spelled(self, text: Str) -> Bool {
  text.bytes == @written() or Number.of_title(text) == self
}

pub fn parse_section(written: Str, order: Order = :whole) -> Number? {
  if after_number(written, 0) == written.size and not written.has('\n') {
    Number(written, order)
  } else {
    none
  }
}

pub fn parse_title(written: Str) -> Number? {
  if after_title_number(written, 0) == written.size and not written.has('\n') {
    Number.of_title(written)
  } else {
    none
  }
}

pub fn Number.has_dash(self) -> Bool { @key.has('-') }

// What follows the last hyphen, or all of it if there's none.
pub spec fn last_part_of(number: [u8]) -> [u8] {
  claim every byte in result { byte != '-' }

  last = number.last() else return []
  if last == '-' { [] } else { last_part_of(number[..number.size - 1]) + [last] }
}

// A number's last part is in its text just as it is, however the dashes before it are set.
pub proof fn last_part_is_written(number: [u8]) {
  spec part = last_part_of(plain(number))
  claim part.size <= number.size and part == number[number.size - part.size..]
  claim if number.last() is some(last) and is_in_part(last) { part.size > 0 }
  claim part.size == number.size or not is_in_part(number[number.size - part.size - 1])

  if number.size > 0 { last_part_is_written(number[..number.size - 1]) }
}

pub fn Number.last_part(self) -> List<u8> {
  claim result == last_part_of(@written())

  var part = List<u8>()
  for at, byte in @key.bytes {
    invariant part == last_part_of(without_padding(@key.bytes[..at]))

    if byte == '-' { part.clear() } else if byte is not '~' | '/' { part.push(byte) }
  }

  part
}

// Whether it's this other number with some first parts in front, as 12-108 is 108.
pub spec fn Number.completes(self, short: [u8]) -> Bool { @written().ends_with(['-'] + short) }

pub proof fn ends_alike(number: Number, short: [u8]) {
  claim if number.completes(short) { last_part_of(number.written()) == last_part_of(short) }

  if number.completes(short) {
    prefix = number.written()[..number.written().size - short.size - 1]
    prove number.written() == prefix + ['-'] + short
  }
}

// Returns the 46b of 46b-15, as it's written.
pub fn Number.first_part(self) -> Text { unpadded(@key.cut('-').0) }

pub fn Number.without_last_part(self) -> Number { Number { key: @key.cut_last('-').0 } }

// Makes 12-108 from 12-104 and 108. Returns none if there's no dash.
pub fn Number.with_last_part(self, part: Number) -> Number? {
  claim if result is some(number) { number.completes(part.written()) }

  (prefix, some(_)) = @key.cut_last('-') else return none
  Number { key: "{prefix}-{part.key}" }
}

// Reads a number that carries its title, as 12-104 does for section 104 of title 12.
pub fn Number.split_title(self) -> Section? {
  // Only the first part is taken off.
  claim (result is not none) == @key.has('-')
  claim if result is some(section) {
    @completes(section.number.written())
      and not @written()[..@written().size - section.number.written().size - 1].has('-')
  }

  (title, some(number)) = @key.cut('-') else return none
  Section { title: Number.of_title(unpadded(title)), number: Number { key: number } }
}

pub fn dashes_in(text: Str, span: Span) -> List<Span> {
  claim every dash in result { span.start <= dash.start }

  var found = List<Span>()
  for start in span.start..span.end {
    if after_any(text, start, dashes) is some(end) { found.push(Span { start, end }) }
  }

  found
}
