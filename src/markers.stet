// Reads a marker, such as "section" or §, and finds where a citation may begin.
import ./joints
import ./numbers { after_number }
import ./prose { Span, after_any, is_digit_at, is_word_at, skip_space }
import ./scopes
import ./signs { has_sign, plural_markers, singular_markers }
import ./subsections

// What comes before a number in its list, which may have begun in an earlier citation. If it splits
// dashes, a number such as 103-105 may be a range. If it has a plural, the list may go on at a
// comma after parentheses.
pub table Marking       | splits_dashes: Bool | has_plural: Bool {
  unmarked              | false               | false
  singular              | false               | false
  plural                | true                | true
  code_name             | true                | false
  singular_after_plural | false               | true
  resumed_plural        | true                | true
  resumed_code_name     | true                | false
}

// The marking that a citation begins with, if it goes on with a list that ended in `earlier`. `own`
// is its marker's, if it has one.
pub table resumed(own: Marking, earlier: Marking) -> Marking {
  :plural   | _                                => :plural
  :unmarked | :plural or :resumed_plural       => :resumed_plural
  :unmarked | :code_name or :resumed_code_name => :resumed_code_name
  _         | :plural or :resumed_plural or :singular_after_plural => :singular_after_plural
  _         | _                                => :singular
}

// The word or sign that introduces the numbers.
pub data Marker { span: Span, marking: Marking } where marking is :singular | :plural

// Where the number would begin, if "section ", "Section " or "§ " begins a word here.
spec fn after_plain_marker(text: [u8], at: Int) -> Int? {
  if text.get(at - 1) is not some(' ' | '\n' | '(') or subsections.is_after_sub(text, at) {
    return none
  }

  if appears_at(text, "section ", at) or appears_at(text, "Section ", at) { return at + 8 }
  if appears_at(text, "§ ", at) { at + 3 } else { none }
}

// Whether words such as "section 12-104" or "§ 104" begin here, whatever follows them.
pub spec fn is_plain_citation(text: [u8], at: Int) -> Bool {
  after_plain_marker(text, at) is some(start) and is_digit_at(text, start)
}

// Whether it's a comma, a semicolon, a "(" or "[", or a space that no digit follows. So a cut there
// parts no plain citation's marker from its number.
pub spec fn is_cut_point(text: [u8], at: Int) -> Bool {
  text.get(at) is some(byte)
    and (byte is ',' | ';' | '(' | '[' or prose.may_be_space(byte))
    and not (byte == ' ' and is_digit_at(text, at + 1))
}

const letter_markers: List<Text> = ["s.", "ss."]

// These count only in lowercase, and where they begin a line or follow a space or "(".
pub fn after_letter_marker(text: Str, at: Int) -> Int? {
  end = try after_any(text, at, letter_markers)
  is_apart =
    text.get(at - 1) == '(' or prose.space_start(text, at) < at or prose.starts_line(text, at)
  if is_apart and not text[at..end].has('S') { end } else { none }
}

pub fn read_marker(text: Str, at: Int) -> Marker? {
  claim if result is some(marker) {
    marker.span.start == at
      and any word in (if marker.marking is :plural { plural_markers } else { singular_markers }) {
        prose.is_at(text, at, word) and marker.span.end == at + word.size
      }
  }

  claim if after_plain_marker(text, at) is some(start) {
    result is some(marker) and marker.span.end == start - 1
  }

  // This only saves time.
  if text.get(at) is not some('s' | 'S' | 0xc2) { return none }
  if subsections.after_subsections(text, at) is not none { return none }
  if after_any(text, at, letter_markers) is not none and after_letter_marker(text, at) is none {
    return none
  }

  if after_any(text, at, plural_markers) is some(end) {
    return Marker { span: Span { start: at, end }, marking: :plural }
  }

  Marker {
    span: Span { start: at, end: try after_any(text, at, singular_markers) },
    marking: :singular,
  }
}

// Whether a marker is here whose number could stand alone, as that of "§ -105" couldn't.
pub fn is_marked_number(text: Str, at: Int) -> Bool {
  read_marker(text, at) is some(marker) and is_digit_at(text, skip_space(text, marker.span.end))
}

// Finds the § of " and § 104", ", or § 104" or ", § 104".
pub fn marker_after_joint(text: Str, at: Int) -> Int? {
  start = joints.skip_joint(text, at)
  if start > skip_space(text, at) and is_marked_number(text, start) { start } else { none }
}

// Whether these could be the first words of a citation.
pub fn may_begin_citation(text: Str, at: Int) -> Bool {
  if read_marker(text, at) is some(marker) {
    return is_digit_at(text, skip_space(text, marker.span.end))
  }

  end = after_number(text, at) else return false
  scopes.read_code_prefix(text, at) is not none
    or numbers.dashes_in(text, Span { start: at, end })
      .any(dash => not prose.is_letter_at(text, dash.end))
}

// Returns where the first citation may begin in this part of the text.
pub fn first_in(text: Str, span: Span) -> Int? {
  var at = span.start
  while at < span.end {
    if may_begin_citation(text, at) { return at }
    at = if is_word_at(text, at) { numbers.token_end(text, at) } else { at + 1 }
  }

  none
}

fn is_plural_before_number(text: Str, at: Int) -> Bool {
  claim if result { has_sign(text, at) }

  marker = read_marker(text, at) else return false
  start = skip_space(text, marker.span.end)
  if marker.marking is not :plural or text.get(start) is not some('0'..='9' | '-') { return false }
  proof signs.leads_directly(text, marker.span.end, start, signs.max_fillers)
  true
}

// Returns the marking of the list's next number, which begins here or has its marker here.
pub fn Marking.next(self, text: Str, at: Int) -> Marking {
  claim if result.splits_dashes { @splits_dashes or has_sign(text, at) }

  if is_plural_before_number(text, at) { return :plural }
  if self is :unmarked and read_marker(text, at) is not none { :singular } else { self }
}
