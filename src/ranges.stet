// Reads an item of a list, which is a range or else a single number.
import ./markers { Marking, read_marker }
import ./mentions { Item, Mention, read_later_mention }
import ./numbers { Number, Order, en_dash }
import ./prose { Span, after, after_any, is_digit_at, skip_comma, skip_space }
import ./signs { has_sign, range_words }

// Returns none unless the second number could be the higher, since "moved from section 9 to section
// 4" is no range. It may be short, as the 9 of "12-5 through 9" is.
fn range_of(first: Mention, last: Mention) -> Item? {
  claim if result is some(item) { item == :range(first, last) }

  is_short_and_higher = not last.number.has_dash()
    and first.number.with_last_part(last.number) is some(in_full)
    and first.number < in_full
  if first.number < last.number or is_short_and_higher { :range(first, last) } else { none }
}

fn split_at_dash(text: Str, order: Order, whole: Mention, dash: Span) -> Item? {
  claim if result is some(item) {
    whole.span.end <= item.last().pinpoint.end <= max(whole.span.end, text.size)
  }

  claim if result is some(item) and whole.is_whole_in(text) {
    item is :range(_, _) and item.is_whole_in(text)
  }

  claim if result is some(item) {
    item.first().span.start == whole.span.start
      and numbers.digits_after_dash(text, dash.start) is not none
  }

  last_start = try numbers.digits_after_dash(text, dash.start)
  var first = mentions.mention_of(text, order, whole.span.start, dash.start)

  // The -104 of "§§ 12-101, -104–108" begins as the whole does.
  if text.get(whole.span.start) == '-' {
    var stem = whole.number
    for _ in 1..numbers.dashes_in(text, whole.span).size { stem = stem.without_last_part() }
    first.number = try stem.with_last_part(first.number)
  }

  range_of(first, mentions.mention_of(text, order, last_start, whole.span.end))
}

// One en dash among hyphens, as in 12-104–12-108, is a range's.
fn split_at_en_dash(text: Str, order: Order, whole: Mention) -> Item? {
  claim if result is some(item) and whole.is_whole_in(text) { item.is_whole_in(text) }
  claim if result is some(item) {
    item.first().span.start == whole.span.start and has_sign(text, whole.span.start)
  }

  all_dashes = numbers.dashes_in(text, whole.span)
  [dash] = all_dashes.filter(dash => dash.of(text) == en_dash) else return none

  if all_dashes.size > 1 { split_at_dash(text, order, whole, dash) } else { none }
}

// "§§ 101-110" is a range in some codes and one number in others, so it's read as one number. This
// returns the other reading, for a caller that knows which sections there are.
pub fn as_range(text: Str, order: Order, whole: Mention) -> Item? {
  all_dashes = numbers.dashes_in(text, whole.span)
  is_short = all_dashes.size % 2 == 0  // as in "§§ 12-101-110"
  dash = try if is_short { all_dashes.last() } else { all_dashes.get(all_dashes.size / 2) }
  split_at_dash(text, order, whole, dash)
}

// Returns the readings in which one end has a part more than the other, as in "§§ 2000e–2000e–17".
pub fn as_uneven_ranges(text: Str, order: Order, whole: Mention) -> List<Item> {
  all_dashes = numbers.dashes_in(text, whole.span)
  if all_dashes.is_empty() or all_dashes.size % 2 == 1 { return [] }
  middle = all_dashes.size / 2
  all_dashes[middle - 1..middle + 1].filter_map(dash => split_at_dash(text, order, whole, dash))
}

// Whether its first part could be a title, as that of 105-a or 2000e-17 couldn't.
fn has_title_like_prefix(number: Number) -> Bool {
  first = number.first_part()
  is_digit_at(number.last_part(), 0) and first.size <= 2 and first.to_int() is not none
}

// Whether "to" makes a range with no plural before it, as it doesn't in "a notice under section
// 12-104 to 500 owners".
fn are_alike(first: Number, last: Number, has_marker: Bool) -> Bool {
  if first.has_dash() == last.has_dash() { return true }
  if has_title_like_prefix(if first.has_dash() { first } else { last }) { return false }
  has_marker or (last.has_dash() and "{last}".bytes.any(byte => byte.is_letter()))
}

// Whether the hyphen here has space on both sides, and begins no item such as "- section 105".
fn is_spaced_hyphen(text: Str, previous_end: Int, at: Int) -> Bool {
  next = skip_space(text, at + 1)
  is_bullet = prose.starts_line(text, at)
    and (not is_digit_at(text, next) or prose.has_blank_line(text[previous_end..at]))
  previous_end < at and at + 1 < next and not is_bullet
}

// Unlike `range_of`, this takes the 30 of "§ 12-104 - 30 feet" to be short, and so lower.
fn runs_upward(first: Number, last: Number) -> Bool {
  is_short = not last.has_dash() and is_digit_at(first.last_part(), 0)
  first < (if is_short { first.with_last_part(last) else last } else { last })
}

fn read_range(text: Str, order: Order, first: Mention, marking: Marking) -> Item? {
  claim if result is some(item) and first.is_whole_in(text) { item.is_whole_in(text) }
  claim if result is some(item) {
    item.first() == first
      and (marking is :plural | :code_name or has_sign(text, first.pinpoint.end))
  }

  next = skip_comma(text, first.pinpoint.end)
  joint_end = after_any(text, next, range_words)
  hyphen = skip_space(text, first.pinpoint.end)
  if joint_end is none and marking is not :unmarked and after(text, hyphen, "-") is some(end) {
    takes_any_hyphen = marking is :plural | :code_name
    if not takes_any_hyphen and not is_spaced_hyphen(text, first.pinpoint.end, hyphen) {
      return none
    }

    last = try read_later_mention(text, order, end, first)
    if marking is not :plural and not runs_upward(first.number, last.number) { return none }
    return range_of(first, last)
  }

  end = try joint_end
  last = try read_later_mention(text, order, end, first)
  if marking is not :plural and after(text, next, "to") is not none {
    has_marker = read_marker(text, skip_space(text, end)) is not none
    if not are_alike(first.number, last.number, has_marker) { return none }
  }

  range_of(first, last)
}

pub fn read_item(text: Str, order: Order, first: Mention, marking: Marking) -> Item {
  claim if mentions.lies_after(first, first.span.start, text) {
    first.span.start <= result.last().pinpoint.end <= text.size
  }

  claim if first.is_whole_in(text) { result.is_whole_in(text) }
  claim result.first().span.start == first.span.start
  claim if first.is_whole_in(text) and result is :range(_, _) {
    marking is :plural | :code_name or has_sign(text, first.span.start)
  }

  split_at_en_dash(text, order, first)
    else read_range(text, order, first, marking)
    else :single(first)
}
