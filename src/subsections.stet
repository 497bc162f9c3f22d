// Tells the numbers and letters of subsections from the numbers of sections.
import ./joints
import ./numbers { Number, after_number, dashes }
import ./prose { after, after_any, is_digit_at, is_word_at, skip_comma, skip_space, word_end }
import ./quantities
import ./scopes
import ./signs { range_words, singular_markers }

const subdivisions: List<Text> = [
  "subsection", "subsections", "subdivision", "subdivisions", "paragraph", "paragraphs",
  "subparagraph", "subparagraphs", "clause", "clauses",
]

// Reads one of those, or "sub-section".
pub fn after_subdivision(text: Str, at: Int) -> Int? {
  claim if result is some(end) { at <= end <= text.size }

  dash = after(text, at, "sub") else return after_any(text, at, subdivisions)
  after_any(text, skip_space(text, try after_any(text, dash, dashes)), ["section", "sections"])
}

// Whether "sub-" comes just before, perhaps at the end of the line above.
pub fn is_after_sub(text: [u8], at: Int) -> Bool {
  ends_with_sub(text.slice(0, at) else return false)
}

fn ends_with_sub(text: [u8]) -> Bool {
  above = text.trim_end()
  dash = dashes.first_where(dash => above.ends_with(dash)) else return false
  start = above.size - dash.size - "sub".size
  prose.has_at(above, start, "sub") and not is_word_at(above, start - 1)
}

// Reads the "section" of "sub-section".
fn after_rest_of_sub(text: Str, at: Int) -> Int? {
  end = try after_any(text, at, ["section", "sections"])
  if is_after_sub(text, at) { end } else { none }
}

// Reads the 1-3 of "subsections 1-3", which has short ends and runs upward.
pub fn after_dashed_range(text: Str, at: Int) -> Int? {
  claim if result is some(end) { at <= end <= text.size }

  dash = word_end(text, at)
  start = try (numbers.digits_after_dash(text, dash) else after_any(text, dash, dashes))
  end = word_end(text, start)
  (first, last) = (text[at..dash], text[start..end])
  is_range = (first.size, first) < (last.size, last)
    and 1 <= first.size
    and last.size <= 2
    and is_digit_at(text, at) == is_digit_at(text, start)
  if is_range and numbers.token_end(text, at) == end { end } else { none }
}

// Reads the A or the 1 of "subsection A, paragraph 1".
fn after_bare_pinpoint(text: Str, at: Int, is_plural: Bool) -> Int? {
  claim if result is some(end) { at <= end <= text.size }

  if is_plural and after_dashed_range(text, at) is some(end) { return end }
  end = word_end(text, at)
  if 1 <= end - at <= 2 and numbers.token_end(text, at) == end { end } else { none }
}

// Skips parentheses that hold no others, with no space before them.
fn parentheses_end(text: Str, at: Int) -> Int {
  claim at <= result <= max(at, text.size)

  var end = at
  while text.get(end) == '('
      and text[end + 1..].find_in(ascii_set("()")) is some(offset)
      and text[end + 1 + offset] == ')' {
    end += offset + 2
  }

  end
}

fn after_range_word(text: Str, at: Int) -> Int? {
  claim if result is some(end) { at <= end <= text.size }

  next = skip_space(text, at)
  end = try (after_any(text, next, range_words) else after(text, next, "-"))
  prose.after_words(text, end, "and including") else end
}

// Reads the "1 or 2" of "subsection 1 or 2", or "1 to 3". A comma leads to a further pinpoint only
// after a plural, since the 12 of "sections 10, subsection 1, and 12" is a section.
pub fn after_bare_pinpoints(text: Str, at: Int, is_plural: Bool) -> Int? {
  claim if result is some(end) { at <= end <= text.size }

  var end = try after_bare_pinpoint(text, at, is_plural), is_last = false
  loop {
    joint = parentheses_end(text, end)
    range_end = after_range_word(text, joint)
    var next = skip_space(text, joint)
    if is_plural {
      next = skip_comma(text, after(text, skip_comma(text, next), "inclusive") else next)
    }

    conjunction_end = after_any(text, next, joints.conjunctions)
    joint_end = range_end else conjunction_end else next
    if text[joint..joint_end].is_blank() or (is_last and range_end is none) { return end }

    pinpoint = skip_space(text, joint_end)
    pinpoint_end = after_bare_pinpoint(text, pinpoint, is_plural) else return end
    is_alike = if is_digit_at(text, end - 1) {
      is_digit_at(text, pinpoint)
    } else {
      prose.is_capital_at(text, pinpoint)
    }

    // So is the 12 of "sections 10, subsection 1(a) and 12".
    is_section = not is_plural and joint > end and text.get(pinpoint_end) != '('
    is_other = scopes.read_code_prefix(text, pinpoint) is not none
      or (range_end is not none and quantities.is_quantity(text, pinpoint))
    if not is_alike or is_section or is_other { return end }
    end = pinpoint_end
    if conjunction_end is not none { is_last = true }
  }
}

// This keeps "subsection 1 or subsection 1 or …" from taking quadratic time.
const max_repeats = 8

// Returns where the list ends that begins with this number. One of short numbers may repeat
// "subsection".
fn list_end(text: Str, at: Int) -> Int {
  var end = at, repeats = 0
  loop {
    next = skip_comma(text, end)
    if after_subdivision(text, next) is some(noun_end) {
      is_short = word_end(text, at) - at <= 2 and is_digit_at(text, skip_space(text, noun_end))
      if not is_short or repeats == max_repeats { return end }
      repeats += 1
      end = noun_end
    } else if parentheses_end(text, next) > next {
      end = parentheses_end(text, next)
    } else {
      end = after_number(text, next)
        else after_range_word(text, next)
        else after_any(text, next, joints.conjunctions)
        else after(text, next, "inclusive")
        else return end
    }
  }
}

// Whether "of this section" or "of section 101" comes next.
fn is_before_section(text: Str, at: Int) -> Bool {
  next = skip_space(text, after(text, skip_comma(text, at), "of") else return false)
  noun = skip_space(text, after_any(text, next, ["this", "that", "such", "said"]) else next)
  after_any(text, noun, singular_markers) is not none
}

// Reads "subsection 3", "subsections 1-3" or "subsection 2(a) of this section" to the end of its
// list. "Subsection 104(a)" and "subsection 12-104" cite a section instead. In "sub-section",
// this begins after the hyphen.
pub fn after_subsections(text: Str, at: Int) -> Int? {
  claim if result is not none { prose.is_at(text, at, "su") or is_after_sub(text, at) }

  // This only saves time.
  if text.get(at) is not some('s' | 'S') { return none }

  noun_end =
    try (after_any(text, at, ["subsection", "subsections"]) else after_rest_of_sub(text, at))
  start = skip_space(text, noun_end)
  end = after_number(text, start) else return noun_end
  number = Number(text[start..end])
  has_pinpoint = text.get(end) == '('
  is_range = prose.has_at(text, noun_end - 1, "s") and after_dashed_range(text, start) is not none
  if number.has_dash() and is_digit_at(number.last_part(), 0) and not is_range { return none }
  last_end = list_end(text, start)
  is_plain = not has_pinpoint and (is_range or not number.has_dash())
  if is_plain or is_before_section(text, last_end) { last_end } else { none }
}
