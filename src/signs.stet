// The signs that a citation may cover sections that it doesn't name: a range's word or spaced
// hyphen, or a plural marker or a code's name, after which any hyphen can make a range. Each counts
// only if a number may follow.
import ./numbers { en_dash }
import ./prose { is_at, is_digit_at, may_be_space }

pub const plural_markers: List<Text> = ["§§", "sections", "subsections", "secs.", "secs", "ss."]
pub const singular_markers: List<Text> = ["§", "section", "subsection", "sec.", "sec", "s."]
pub const markers: List<Text> = plural_markers + singular_markers
pub const range_words: List<Text> = ["through", "thru", "to", en_dash, "—", "--"]
pub const code_words: List<Text> = ["usc", "usca", "cfr", "code"]
const sign_words: List<Text> = range_words + plural_markers + code_words

// The last two are a spaced hyphen and the end of "U.S.C." Straight after a digit, neither is a
// sign.
pub const all: List<Text> = sign_words + ["-", "."]

// What may come between a sign and its number, as in "to and including section 5".
const fillers: List<Text> = ["and", "including"] + markers
pub const max_fillers = 3

pub spec fn is_space_between(text: [u8], start: Int, end: Int) -> Bool {
  start <= end and every at in start..end { text.get(at) is some(byte) and may_be_space(byte) }
}

// Whether a digit or a hyphen comes next, after any spaces and at most this many fillers.
pub spec fn leads_to_number(text: [u8], at: Int, count: Int) -> Bool {
  decreases count

  any next in at..text.size {
    is_space_between(text, at, next)
      and (text.get(next) is some('0'..='9' | '-')
        or (count > 0 and any filler in fillers {
          is_at(text, next, filler) and leads_to_number(text, next + filler.size, count - 1)
        }))
  }
}

pub spec fn is_sign_at(text: [u8], at: Int) -> Bool {
  any sign in all {
    is_at(text, at, sign)
      and leads_to_number(text, at + sign.size, max_fillers)
      and (sign.size > 1 or not is_digit_at(text, at - 1))
  }
}

pub spec fn has_sign(text: [u8], from: Int) -> Bool {
  any at in from..text.size { is_sign_at(text, at) }
}

fn is_before_number(text: [u8], at: Int, count: Int) -> Bool {
  claim if leads_to_number(text, at, count) { result }

  var next = at
  while text.get(next) is some(byte) {
    if byte is '0'..='9' | '-' { return true }
    may_be_filler = byte.lower_ascii() is 'a' | 'i' | 's' | 0xc2  // This only saves time.
    if count > 0 and may_be_filler and is_before(text, next, fillers, count - 1) { return true }

    if not may_be_space(byte) { break }
    next += 1
  }

  false
}

// Whether one of the words is here, and leads to a number.
fn is_before(text: [u8], at: Int, words: [Text], count: Int) -> Bool {
  claim every word in words {
    if is_at(text, at, word) and leads_to_number(text, at + word.size, count) { result }
  }

  for word in words {
    if prose.has_at(text, at, word) and is_before_number(text, at + word.size, count) {
      return true
    }
  }

  false
}

pub fn begins_at(text: [u8], at: Int) -> Bool {
  claim if is_sign_at(text, at) { result }

  if text.get(at) is not some('-' | '.') { return is_before(text, at, sign_words, max_fillers) }
  (not is_digit_at(text, at - 1) and is_before_number(text, at + 1, max_fillers))
    or (text.get(at + 1) == '-' and is_before(text, at, range_words, max_fillers))
}

pub proof fn leads_directly(text: [u8], at: Int, next: Int, count: Int) {
  require is_space_between(text, at, next) and text.get(next) is some('0'..='9' | '-')
  claim leads_to_number(text, at, count)
}

// Whether a code's name ends here, in a sign that lies from this position on.
pub spec fn ends_code_name(text: [u8], from: Int, end: Int) -> Bool {
  (from < end and text.get(end - 1) == '.' and not is_digit_at(text, end - 2))
    or any word in code_words {
      from <= end - word.size and is_at(text, end - word.size, word)
    }
}

pub proof fn code_name_is_sign(text: [u8], from: Int, end: Int, next: Int) {
  require ends_code_name(text, from, end) and is_space_between(text, end, next)
  claim if is_digit_at(text, next) { has_sign(text, from) }
}

// More text after it, or room for more fillers, takes nothing away.
proof fn still_leads(text: [u8], cut: Int, at: Int, count: Int, more: Int) {
  decreases count
  require 0 <= cut <= text.size and count <= more
  claim if leads_to_number(text[..cut], at, count) { leads_to_number(text, at, more) }

  if count > 0 {
    prove every end in 0..=cut {
      if leads_to_number(text[..cut], end, count - 1) { leads_to_number(text, end, more - 1) }
    } by {
      still_leads(text, cut, end, count - 1, more - 1)
    }
  }
}

pub proof fn still_has_sign(text: [u8], cut: Int, from: Int) {
  require 0 <= cut <= text.size
  claim if has_sign(text[..cut], from) { has_sign(text, from) }

  prove every at in 0..=cut {
    if leads_to_number(text[..cut], at, max_fillers) { leads_to_number(text, at, max_fillers) }
  } by {
    still_leads(text, cut, at, max_fillers, max_fillers)
  }
}
