// Finds the lines that head a title, a chapter or a section.
import ./citations
import ./numbers { Number, after_number }
import ./prose { Span, after, after_any, is_capital_at, skip_space }
import ./scopes

pub type Level = title(Number) | chapter | part | section(Number)

// The span runs from the start of the line to the end of the number. The caption after it is
// ordinary text, which may hold a citation.
pub data Heading { level: Level, span: Span }

// Whether what follows a number suits a heading, and not a sentence such as "Section 5 applies".
fn is_before_caption(line: Str, at: Int) -> Bool {
  if after_any(line, at, [".", ":"]) is not none { return true }
  var next = skip_space(line, at)
  next = skip_space(line, after_any(line, next, ["--", "-", "–", "—"]) else next)
  next == line.size or is_capital_at(line, next) or line.get(next) == '['
}

fn read_label(line: Str, at: Int) -> (Level, Int)? {
  if line.get(at) is some('a'..='z') { return none }
  if scopes.read_title(line, at) is some(number) {
    return (:title(Number.of_title(number.of(line))), number.end)
  }

  if scopes.after_division(line, at) is some(end) {
    is_chapter = after_any(line, at, ["chapter", "subchapter"]) is not none
    return (if is_chapter { :chapter } else { :part }, end)
  }

  marker = citations.read_marker(line, at)
  start = skip_space(line, marker?.span.end else at)
  end = try after_number(line, start)
  number = Number(line[start..end])

  // With no marker, "12-104." is a heading, but "3." only labels a paragraph.
  is_section = match marker {
    some(found) => not found.is_plural and after(line, at, "subsection") is none
    none => number.has_dash() and line.get(end) == '.'
  }

  if is_section { (:section(number), end) } else { none }
}

// The span is within the line.
fn read_heading(line: Str) -> Heading? {
  claim if result is some(heading) { 0 <= heading.span.end <= line.size }

  var start = skip_space(line, after(line, 0, "\u{feff}") else 0)
  while line.get(start) == '#' { start += 1 }
  (level, end) = try read_label(line, skip_space(line, start))
  if is_before_caption(line, end) { Heading { level, span: Span { start: 0, end } } } else { none }
}

// How a line ends, which decides whether a "§ 12-104." on the next is a heading or a citation.
type Ending = finished | without_period | mid_sentence

const connectives: List<Text> = [
  "and", "by", "from", "in", "of", "or", "see", "through", "to", "under", "violates", "with",
]

fn ending_of(line: Str, heading: Heading?) -> Ending {
  last = line.words().last() else return :finished
  if citations.read_marker(last, 0)?.span.end == last.size
      or after_any(last, 0, connectives) == last.size {
    return :mid_sentence
  }

  // A caption needs no period, but a section's text may begin on its heading's line.
  if heading is some(found) and not line[found.span.end..].trim_prefix(".").contains(". ") {
    return :finished
  }

  is_initials = last.ends_with(".") and last.get(last.size - 3) == '.'  // as in U.S.C.
  if is_initials or last.ends_with(",") { return :mid_sentence }
  if last.get(last.size - 1) is some('a'..='z') { :without_period } else { :finished }
}

// A line that's filled with wrapped text has more words than this.
const max_caption_words = 8

fn heading_after(previous: Ending, line: Str) -> Heading? {
  heading = try read_heading(line)
  is_heading = match previous {
    :finished => true
    :without_period =>
      1 <= line[heading.span.end..].trim_prefix(".").words().count() <= max_caption_words
    :mid_sentence => false
  }

  if is_heading { heading } else { none }
}

// Returns the headings whose lines begin in this part of the text, in order.
pub fn find_all(text: Str, within: Span) -> List<Heading> {
  claim every heading in result {
    within.start <= heading.span.start <= heading.span.end <= within.end
  }

  claim every i in 0..result.size {
    every j in i + 1..result.size { result[i].span.end <= result[j].span.start }
  }

  var found = List<Heading>(), start = within.start
  var previous: Ending = if text.get(start - 1) is none | some('\n') {
    :finished
  } else {
    :mid_sentence
  }

  while start < within.end {
    invariant every earlier in found {
      within.start <= earlier.span.start <= earlier.span.end <= min(start, within.end)
    }

    (line, _) = text[start..within.end].cut('\n')
    heading = heading_after(previous, line)
    if heading is some(here) {
      found.push(Heading { ..here, span: Span { start, end: start + here.span.end } })
    }

    previous = ending_of(line, heading)
    start += line.size + 1
  }

  found
}
