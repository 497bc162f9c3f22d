// Reads a pinpoint, which is all that narrows a section's number or remarks on it: (a)(1),
// ", subsection 2", "(relating to fees)" or "et seq."
import ./dotted
import ./joints
import ./numbers
import ./parentheses { after_parentheses }
import ./prose { after, after_any, skip_comma, skip_space }
import ./scopes
import ./signs { range_words }
import ./subsections

// Reads parentheses that may have space before them. What could be a paragraph's label is left
// alone.
fn after_spaced_parentheses(text: Str, at: Int) -> Int? {
  claim if result is some(end) { at <= end <= text.size }

  start = skip_space(text, at)
  end = try after_parentheses(text, start)
  is_one_word = numbers.token_end(text, start + 1) + 1 == end
  if is_one_word and prose.starts_line(text, start) { none } else { end }
}

// Skips pinpoints and remarks with no words between them, as far as what could be a paragraph's
// label.
pub fn run_end(text: Str, at: Int) -> Int {
  claim at <= result <= max(at, text.size)

  var end = at
  loop {
    end = after_spaced_parentheses(text, end)
      else (if text.get(end - 1) == ')' { dotted.after_pinpoints(text, end) } else { none })
      else break
  }

  end
}

// Whether the words after a label are a paragraph's own, though they could go on with a citation,
// as in "(2) Of the fees" or "(2) subsection (b) applies".
pub fn begins_clause(text: Str, at: Int) -> Bool {
  next = skip_space(text, at)
  (prose.is_capital_at(text, next) and text.get(next + 1) is some('a'..='z'))
    or subsections.after_subdivision(text, next) is not none
}

// Whether words about a citation's title or law come next. "In title 30" could begin a paragraph.
pub fn is_before_title(text: Str, at: Int) -> Bool {
  (scope, end) = scopes.read_suffix(text, at)
  end > at
    or scope.names_law
    or (scopes.read_later_title(text, at).1 > at
      and after(text, skip_space(text, at), "in") is none)
}

// Reads a pinpoint on the line below its number, if the citation goes on after it.
fn after_wrapped_pinpoint(text: Str, at: Int) -> Int? {
  claim if result is some(end) { at <= end <= text.size }

  end = run_end(text, try after_parentheses(text, skip_space(text, at)))
  joint_end = after_any(text, skip_comma(text, end), joints.conjunctions + range_words)
    else after(text, skip_space(text, end), ",")
  goes_on = is_before_title(text, end)
    or (joint_end is some(next) and joints.next_number(text, next) is not none)
  if goes_on and not begins_clause(text, end) { end } else { none }
}

fn after_further_pinpoint(text: Str, at: Int) -> Int? {
  if text.get(at - 1) is not some(')' | ']' | '.') { return none }
  start = try joints.after_pinpoint_joint(text, at)
  if text.get(start) == '(' { after_parentheses(text, start) } else { none }
}

// Reads the ", subsection A" of "section 12-104, subsection A".
fn after_named_subdivision(text: Str, at: Int) -> Int? {
  claim if result is some(end) { at <= end <= text.size }

  noun_end = try subsections.after_subdivision(text, skip_comma(text, at))
  pinpoint = skip_space(text, noun_end)
  subsections.after_bare_pinpoints(text, pinpoint, is_plural: prose.has_at(text, noun_end - 1, "s"))
    else after_parentheses(text, pinpoint)
}

pub fn pinpoint_end(text: Str, at: Int) -> Int {
  claim at <= result <= max(at, text.size)

  var end = at
  loop {
    end = run_end(text, end)
    end = after_wrapped_pinpoint(text, end)
      else after_further_pinpoint(text, end)
      else after_named_subdivision(text, end)
      else break
  }

  et = after(text, skip_comma(text, end), "et") else return end
  after_any(text, skip_space(text, et), ["seq.", "seq"]) else end
}
