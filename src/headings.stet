// Finds the lines that head a title, a chapter or a section.
import unicode
import ./markers
import ./numbers { Number, Order, after_number }
import ./prose { Span, after, after_any, is_capital_at, skip_space }
import ./quotations { closing_marks, opening_marks }
import ./scopes

pub type Level = title(Number) | chapter | part | section(Number)

// The span is its designation, such as "§ 12-104", from the start of the line to the end of the
// number. The caption after it is ordinary text, which may hold a citation.
pub data Heading { level: Level, span: Span }

// Whether the number begins with one of these titles, as 12-104 does with 12.
pub fn is_of_any(number: Number, titles: [Number]) -> Bool {
  not titles.is_empty() and number.split_title() is some(section) and titles.has(section.title)
}

// Whether "defined" comes straight after a quotation.
fn says_defined(words: Str) -> Bool {
  lower = words.lower_ascii()
  closing_marks.any(mark => lower.contains("{mark} defined"))
}

// Whether a caption such as `“Fee” defined` follows the designation. One that spells out its noun
// could begin a sentence, as in `Section 5 “Fees” applies`, so it takes more than the quotation.
fn is_quoted_caption(designation: Str, rest: Str) -> Bool {
  first_letter = after_any(rest, 0, opening_marks) else return false
  caption = rest.trim_end().trim_suffix(".")
  is_capital_at(rest, first_letter)
    and (designation.contains("§")
      or designation.lower_ascii().contains("sec.")
      or says_defined(caption)
      or closing_marks.any(mark => caption.ends_with(mark)))
}

// Whether what follows a number suits a heading, and not a sentence such as "Section 5 applies".
fn is_before_caption(line: Str, at: Int) -> Bool {
  if after_any(line, at, [".", ":"]) is not none { return true }
  var next = skip_space(line, at)
  next = skip_space(line, after_any(line, next, ["--", "-", "–", "—"]) else next)
  next == line.size
    or is_capital_at(line, next)
    or line.get(next) == '['
    or is_quoted_caption(line[..at], line[next..])
}

fn read_designation(line: Str, at: Int, order: Order) -> (Level, Int)? {
  if line.get(at) is some('a'..='z') { return none }
  if scopes.read_title(line, at) is some(number) {
    return (:title(Number.of_title(number.of(line))), number.end)
  }

  if scopes.after_division(line, at) is some(end) {
    is_chapter = after_any(line, at, ["chapter", "subchapter"]) is not none
    return (if is_chapter { :chapter } else { :part }, end)
  }

  marker = markers.read_marker(line, at)
  start = skip_space(line, marker?.span.end else at)
  end = try after_number(line, start)
  number = Number(line[start..end], order)

  // With no marker, "12-104." is a heading, but "3." only labels a paragraph.
  is_section = match marker {
    some(found) => found.marking is :singular and after(line, at, "subsection") is none
    none => number.has_dash() and line.get(end) == '.'
  }

  if is_section { (:section(number), end) } else { none }
}

// The span is within the line.
fn read_heading(line: Str, order: Order) -> Heading? {
  claim if result is some(heading) { 0 <= heading.span.end <= line.size }

  var start = skip_space(line, after(line, 0, "\u{feff}") else 0)
  while line.get(start) == '#' { start += 1 }
  (level, end) = try read_designation(line, skip_space(line, start), order)
  if is_before_caption(line, end) { Heading { level, span: Span { start: 0, end } } } else { none }
}

// Whether the span begins a line that looks like a heading, and holds just its designation.
pub spec fn is_designation(text: [u8], span: Span, order: Order) -> Bool {
  text.get(span.start - 1) is none | some('\n') and any line: Text {
    appears_at(text, line, span.start)
      and read_heading(line, order) is some(heading)
      and heading.span.end == span.end - span.start
  }
}

// How a line ends, which decides whether a "§ 12-104." on the next is a heading or a citation.
type Ending =
  | finished
  | before_caption  // "Article 2", whose caption may have the next line to itself
  | before_number   // "s." or a range's hyphen, which may also end a sentence
  | with_colon
  | without_period
  | mid_sentence

const connectives: List<Text> = [
  "and", "by", "from", "in", "of", "or", "see", "through", "to", "under", "violates", "with",
]

// A line that's filled with wrapped text has more words than this.
const max_caption_words = 8

// A caption with no number beside it has only its length to set it apart from text.
const max_lone_caption_words = 6

fn last_word(line: Str) -> Str {
  trimmed = line.trim_end()
  trimmed[(trimmed.bytes.find_last_where(byte => byte.is_space()) else -1) + 1..]
}

// Whether it ends as "See § 12-101 -" does, and isn't a page's number such as "- 5 -".
fn ends_inside_range(line: Str) -> Bool {
  before = line.trim().strip_suffix(" -") else return false
  prose.is_digit_at(last_word(before).trim_prefix("§"), 0) and not before.starts_with("-")
}

// Whether the word ends as U.S.C. does.
fn is_initials(word: Str) -> Bool {
  word.ends_with(".") and prose.is_letter_at(word, word.size - 2) and word.get(word.size - 3) == '.'
}

// Whether the line ends in the initials of a place or a time. After a number, as in "12 D.C.", a
// place's may still begin a code's name.
fn ends_in_place_or_time(line: Str) -> Bool {
  last = last_word(line)
  if last.trim_start_chars(ascii_set("0123456789:")).lower_ascii() is "a.m." | "p.m." {
    return true
  }

  last is "D.C." | "U.S." and last_word(line.trim_end().trim_suffix(last)).to_int() is none
}

// Whether a section's text begins in what follows its number, as in "§ 5. Fees. A fee is due".
fn has_text(after_designation: Str) -> Bool {
  rest = after_designation.trim_prefix(".").trim()
  if rest.get(0) == '(' and rest.get(2) == ')' { return true }
  is_short = rest.words().count() <= max_caption_words
  for at, byte in rest.bytes {
    if byte != '.' { continue }
    if after_any(rest, at + 1, ["--", "–", "—"]) is some(end) and end < rest.size { return true }
    next = skip_space(rest, at + 1)
    is_abbreviation = is_initials(rest[..at + 1]) or rest.get(next) is some('a'..='z')
    if next > at + 1 and not (is_short and is_abbreviation) { return true }
  }

  false
}

fn ending_of(previous: Ending, line: Str, heading: Heading?) -> Ending {
  var last = last_word(line)
  if last.is_empty() { return :finished }
  if markers.after_letter_marker(last, 0) == last.size or ends_inside_range(line) {
    return :before_number
  }

  if markers.read_marker(last, 0)?.span.end == last.size
      or after_any(last, 0, connectives) == last.size {
    return :mid_sentence
  }

  // A caption needs no period.
  if heading is some(found) {
    rest = line[found.span.end..]
    if found.level is :part and rest.trim_prefix(".").is_blank() { return :before_caption }
    if not has_text(rest) { return :finished }
  }

  may_name_code = is_initials(last) and not ends_in_place_or_time(line)
  if may_name_code or last.ends_with(",") { return :mid_sentence }
  if previous is :before_caption
      and heading is none
      and line.words().count() <= max_lone_caption_words {
    return :finished
  }

  if last.ends_with(":") { return :with_colon }
  if last.next_back() is some(char) and unicode.is_lower(char) {
    :without_period
  } else {
    :finished
  }
}

fn heading_after(
  previous: Ending,
  line: Str,
  is_in_section: Bool,
  other_titles: [Number],
  order: Order,
) -> Heading? {
  heading = try read_heading(line, order)
  if heading.level is :section(number) and is_of_any(number, other_titles) { return none }

  // In a section's text, "Section 5." or "Title 12" may be the rest of a sentence.
  may_be_citation = is_in_section and heading.level is :section(_) | :title(_)
  is_heading = match previous {
    :finished | :before_caption => true
    :before_number => not prose.is_digit_at(line, skip_space(line, 0))
    :with_colon => not may_be_citation
    :without_period => not may_be_citation
      and 1 <= line[heading.span.end..].trim_prefix(".").words().count() <= max_caption_words
    :mid_sentence => false
  }

  if is_heading { heading } else { none }
}

// Whether this line, which begins at `start`, ends inside a number.
fn is_wrapped(text: Str, start: Int, line: Str) -> Bool {
  trimmed = line.trim_end()
  dash = numbers.dashes.first_where(dash => trimmed.ends_with(dash)) else return false
  numbers.break_after_dash(text, start + trimmed.size - dash.size) is not none
    and numbers.may_wrap_after(last_word(line).trim_suffix(dash))
}

// Lines that share a number count as one.
fn line_at(text: Str, start: Int) -> Str {
  claim appears_at(text, result, start)
  claim text.get(start + result.size) is none | some('\n')

  var last_start = start
  loop {
    (line, _) = text[last_start..].cut('\n')
    end = last_start + line.size
    if not is_wrapped(text, last_start, line) { return text[start..end] }
    last_start = end + 1
  }
}

// Returns the headings whose lines begin in this part of the text, in order. A number that
// begins with one of `other_titles` heads no section.
pub fn find_all(
  text: Str,
  within: Span,
  starts_in_section: Bool = false,
  other_titles: [Number] = [],
  order: Order = :whole,
) -> List<Heading> {
  claim every heading in result {
    within.start <= heading.span.start <= heading.span.end <= within.end
  }

  claim every i in 0..result.size {
    every j in i + 1..result.size { result[i].span.end <= result[j].span.start }
  }

  claim every heading in result { is_designation(text, heading.span, order) }

  var found = List<Heading>(), start = within.start, is_in_section = starts_in_section
  var previous: Ending = if text.get(start - 1) is none | some('\n') {
    :finished
  } else {
    :mid_sentence
  }

  while start < within.end {
    invariant start >= within.end
      or previous is :mid_sentence
      or text.get(start - 1) is none | some('\n')

    line = line_at(text[..within.end], start)
    var heading = heading_after(previous, line, is_in_section, other_titles, order)

    // In `Section 5 "Fees" is amended`, the number only seems to end the line. But with no period,
    // the caption of `§ 6 "Fee" defined` is hidden if the sentence below it is an instruction.
    is_cut_short = start + line.size == within.end < text.size
    if is_cut_short
        and heading is some(here)
        and line[here.span.end..].is_blank()
        and not says_defined(text[start..].cut('\n').0) {
      heading = none
    }

    if heading is some(here) {
      found.push(Heading { ..here, span: Span { start, end: start + here.span.end } })
      if here.level is :section(_) | :chapter { is_in_section = here.level is :section(_) }
    }

    previous = ending_of(previous, line, heading)
    start += line.size + 1
  }

  found
}
