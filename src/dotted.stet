// Reads a pinpoint such as the a. or b.2. of "§ 104(a)(1)a.", whose period may be the sentence's.
import ./joints
import ./markers
import ./paragraphs
import ./parentheses { after_parentheses }
import ./prose { after_any, is_capital_at, is_digit_at, is_word_at, skip_space }
import ./scopes

// Reads one or two digits, a letter that may be doubled, or a small Roman numeral.
fn after_part(text: Str, at: Int) -> Int? {
  claim if result is some(end) { at <= end <= text.size }

  if not is_word_at(text, at) { return none }
  end = prose.word_end(text, at)
  part = text[at..end].bytes
  is_short =
    part.size <= 2 and part.all(byte => byte == part[0] or (byte.is_digit() and part[0].is_digit()))
  if is_short or (part.size <= 4 and part.all(byte => "ivx".has(byte))) { end } else { none }
}

// Whether a sentence plainly goes on here.
fn is_mid_sentence(text: Str, at: Int) -> Bool {
  text.get(at) is some('a'..='z' | ',' | ';' | ':' | '.' | '&' | '-' | '(' | '[')
    or after_any(text, at, ["–", "—"]) is not none
}

// Whether the period here is the pinpoint's own, since its sentence goes on.
pub fn has_own_period(text: Str, at: Int) -> Bool {
  if text.get(at) != '.' { return false }
  next = skip_space(text, at + 1)
  is_label = paragraphs.after_label(text, next) is not none
  if prose.has_blank_line(text[at..next]) or (is_label and prose.starts_line(text, next)) {
    return false
  }

  if next == at + 1 or text.get(next) is not some('(' | '[') { return is_mid_sentence(text, next) }
  (not is_label and text.get(next + 1) is some('a'..='z'))
    or (after_parentheses(text, next) is some(end) and is_mid_sentence(text, skip_space(text, end)))
}

// Its parts are letters and digits by turns, so "i.e." and 1.5 are none. This stops before a
// period.
fn after_parts(text: Str, at: Int) -> Int? {
  claim if result is some(end) { at <= end <= text.size }

  if markers.may_begin_citation(text, at) or scopes.after_act(text, at) is not none { return none }
  var end = try after_part(text, at)
  while text.get(end) == '.' and is_word_at(text, end + 1) {
    if is_digit_at(text, end - 1) == is_digit_at(text, end + 1) { return none }
    end = try after_part(text, end + 1)
  }

  end
}

// Reads a pinpoint that begins here, and any others in a list or a range with it, as in "a., b. or
// c."
pub fn after_pinpoints(text: Str, at: Int) -> Int? {
  claim if result is some(end) { at <= end <= text.size }

  var end = try after_parts(text, at)
  while has_own_period(text, end) {
    next = joints.after_pinpoint_joint(text, end + 1) else return end + 1
    is_alike = if is_digit_at(text, next) {
      is_digit_at(text, end - 1)
    } else {
      is_capital_at(text, next) == is_capital_at(text, at)
    }

    further = after_parts(text, next) else return end + 1
    if not is_alike or text.get(further) != '.' { return end + 1 }
    end = further
  }

  end
}
