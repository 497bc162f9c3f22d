// Reads one section's number in a citation, with its pinpoint.
import ./markers { read_marker }
import ./numbers { Number, Order, after_number }
import ./pinpoints
import ./prose { Span, after, is_digit_at, is_word_at, skip_comma, skip_space }
import ./quantities
import ./scopes
import ./signs

// One section number in a citation. Its pinpoint is what follows it, such as (a)(1) or "et seq."
pub data Mention { number: Number, span: Span, pinpoint: Span }

pub spec fn lies_after(mention: Mention, at: Int, text: Str) -> Bool {
  at <= mention.span.start <= mention.span.end <= mention.pinpoint.end <= text.size
}

pub type Item = single(Mention) | range(Mention, Mention)

pub fn Item.first(self) -> read Mention {
  match self {
    :single(first) | :range(first, _) => first
  }
}

pub fn Item.last(self) -> read Mention {
  match self {
    :single(last) | :range(_, last) => last
  }
}

// The number as the text has it, with plain hyphens.
pub spec fn Mention.as_written(self, text: [u8]) -> [u8] {
  numbers.plain(text.slice(@span.start, @span.end) else [])
}

// Whether its number is all that stands there, with no digit before and no letter or digit after.
// A short one, such as the -105 of "§§ 12-104, -105", gets its first parts from another.
pub spec fn Mention.is_read_from(self, text: [u8]) -> Bool {
  0 <= @span.start <= @span.end <= min(@pinpoint.end, text.size)
    and (@number.written() == @as_written(text) or @number.completes(@as_written(text)))
    and (text.get(@span.start) == '-' or text.get(@span.start - 1) is not some('0'..='9'))
    and text.get(@span.end) is not some('0'..='9' | 'a'..='z' | 'A'..='Z')
}

// Whether it isn't cut out of a longer number. A single one is short only after a hyphen of its
// own, as in "§§ 12-104, -105".
pub spec fn Item.is_whole_in(self, text: [u8]) -> Bool {
  (first, last) = (@first(), @last())
  is_short = text.get(first.span.start) == '-'
  first.is_read_from(text)
    and last.is_read_from(text)
    and (is_short
      or (numbers.begins_whole(text, first.span.start)
        and first.number.written() == first.as_written(text)))
    and first.span.end <= last.span.end
    and last.span.start < last.span.end
    and is_word_at(text, last.span.end - 1)
    and numbers.ends_whole(text, last.span.end)
}

pub spec fn Mention.is_whole_in(self, text: [u8]) -> Bool { Item.single(self).is_whole_in(text) }

pub proof fn stays_whole(item: Item, text: [u8], cut: Int) {
  require 0 <= cut <= text.size
    and numbers.is_clean_cut(text, cut)
    and item.is_whole_in(text[..cut])
  claim item.is_whole_in(text)
}

pub fn mention_of(text: Str, order: Order, start: Int, end: Int) -> Mention {
  claim result.span == Span { start, end } and 0 <= start <= end <= result.pinpoint.end <= text.size
  claim result.number.written() == result.as_written(text)

  Mention {
    number: Number(text[start..end], order),
    span: Span { start, end },
    pinpoint: Span { start: end, end: pinpoints.pinpoint_end(text, end) },
  }
}

pub fn read_mention(text: Str, order: Order, at: Int) -> Mention? {
  claim if result is some(found) { lies_after(found, at, text) }
  claim if result is some(found) {
    found.span.start == at and is_digit_at(text, at) and found.is_whole_in(text)
  }

  claim if text.get(at - 1) == ' ' and is_digit_at(text, at) { result is not none }

  if numbers.joined_byte(text, at) is some('0'..='9') { return none }
  mention_of(text, order, at, try after_number(text, at))
}

// The -105 of "§§ 12-104, -105" is short for 12-105. This returns where its digits begin.
fn short_number_digits(text: Str, at: Int) -> Int? {
  if text.get(at) == '-' { numbers.digits_after_dash(text, at) } else { none }
}

// Returns where a number begins, after any marker.
fn number_start(text: Str, at: Int) -> Int? {
  claim if result is some(start) { at <= start and signs.leads_to_number(text, at, 1) }

  next = skip_space(text, at)
  marker_end = read_marker(text, next)?.span.end else next
  start = skip_space(text, marker_end)
  if not is_digit_at(text, start) and short_number_digits(text, start) is none { return none }
  proof signs.leads_directly(text, marker_end, start, 0)
  start
}

// Returns where the next number of a list or a range begins. It may have a marker of its own.
fn later_number_start(text: Str, at: Int) -> Int? {
  claim if result is some(start) {
    at <= start and signs.leads_to_number(text, at, signs.max_fillers)
  }

  first = skip_space(text, at)
  if after(text, first, "and") is some(and_end) {
    second = skip_space(text, and_end)
    return number_start(text, try after(text, second, "including"))
  }

  number_start(text, at)
}

pub fn read_later_mention(text: Str, order: Order, at: Int, previous: Mention) -> Mention? {
  claim if result is some(found) { lies_after(found, at, text) and found.is_whole_in(text) }
  claim if result is not none { signs.leads_to_number(text, at, signs.max_fillers) }

  start = try later_number_start(text, at)
  has_marker = read_marker(text, skip_space(text, at)) is not none
  if not has_marker and quantities.is_quantity(text, short_number_digits(text, start) else start) {
    return none
  }

  if short_number_digits(text, start) is some(digits) {
    short = try read_mention(text, order, digits)
    number = try previous.number.with_last_part(short.number)
    proof numbers.leading_dash_is_dropped(text.bytes[start..short.span.end], digits - start)
    return Mention { ..short, number, span: Span { start, end: short.span.end } }
  }

  // The 42 of "section 104 and 42 U.S.C. 1983" begins another citation.
  if scopes.read_code_prefix(text, start) is some((_, next))
      and later_number_start(text, next) is not none {
    return none
  }

  read_mention(text, order, start)
}

pub fn item_end(text: Str, item: Item) -> Int {
  end = item.last().pinpoint.end
  after(text, skip_comma(text, end), "inclusive") else end
}

// The number that a short one after this item gets its first parts from.
pub fn Item.stem(self) -> read Mention {
  if @last().number.has_dash() { @last() } else { @first() }
}
