// Finds where words that were read as one citation have to be cut, and read again in parts.
import ./joints
import ./markers { read_marker }
import ./mentions { Mention }
import ./numbers { dashes }
import ./paragraphs
import ./phrases { Phrase }
import ./pinpoints
import ./prose { Span, after_any, is_digit_at, is_word_at, skip_space }
import ./signs { range_words }

// Whether the line above a label in a citation calls for it. That's so if it ends in a marker or
// another word such as "title" that joins nothing, or inside a number.
fn is_called_for(text: Str, label: Span) -> Bool {
  end = prose.space_start(text, label.start)
  if prose.has_blank_line(text[end..label.start]) { return false }
  if text[..end].ends_with("§") { return true }
  if dashes.first_where(dash => text[..end].ends_with(dash)) is some(dash) {
    return is_word_at(text, end - dash.size - 1) and is_digit_at(text, label.start)
  }

  var word = end
  while prose.is_letter_at(text, word - 1) or text.get(word - 1) == '.' { word -= 1 }
  word < end
    and text.get(word - 1) is not some(')' | '0'..='9')
    and after_any(text, word, range_words + ["and", "or", "including"]) != end
}

// Returns the line breaks where a citation has to stop, since a paragraph starts below each.
fn above_paragraphs(text: Str, labels: [Span], citation: Span) -> List<Int> {
  claim every at in result { text.get(at) == '\n' }

  var found = List<Int>(), next_label = text.size
  inside = paragraphs.within(labels, Span { start: citation.start + 1, end: citation.end })
  for label in reverse inside {
    end = pinpoints.run_end(text[..next_label], label.end)
    next_label = label.start
    if is_called_for(text, label) { continue }

    // An "or" that only leads to the next paragraph takes the citation no further.
    has_more = if found.last() is some(limit) {
      end < limit and text[end..limit].bytes.any(byte => byte.is_digit() or byte == '(')
    } else {
      end < citation.end or (label.end <= citation.end and pinpoints.is_before_title(text, end))
    }

    if has_more and not pinpoints.begins_clause(text, end) { continue }
    found.push(text[..label.start].find_last('\n') else panic("the label begins a later line"))
  }

  found.reversed()
}

// Returns the "(" or "[" before the first citation such as "s. 3" in the number's pinpoint.
fn remark_opening(whole_text: Str, mention: Mention) -> Int? {
  claim if result is some(at) { whole_text.get(at) is some('(' | '[') }

  text = whole_text[..mention.pinpoint.end]
  var opening: Int? = none
  for at in mention.pinpoint.start..mention.pinpoint.end {
    if text[at] is '(' | '[' { opening = at }
    if markers.after_letter_marker(text, at) is some(end)
        and is_digit_at(text, skip_space(text, end)) {
      return opening
    }
  }

  none
}

// Whether each number means the same without those before it, their marker or a title of the list.
fn is_plain_list(text: Str, phrase: Phrase) -> Bool {
  phrase.scope.title is :unstated | :this_title and phrase.list.items.all(item => match item {
    :single(only) => not only.number.has_dash()
    :range(first, last) => not first.number.has_dash()
      and not last.number.has_dash()
      and not text[first.pinpoint.end..last.span.start].has('-')
  })
}

// Returns where to cut it so that "(see s. 3)" interrupts it, as "(see § 3)" does. It stays whole
// if that could lose one of its own sections, as in "sections 101 (see s. 3) through 110".
fn at_remarks(text: Str, phrase: Phrase) -> List<Int> {
  claim every at in result { text.get(at) is some('(' | '[') }

  var found = List<Int>(), is_inside_list = false
  for item in phrase.list.items {
    if item is :range(first, _) and remark_opening(text, first) is not none { return [] }
    found.push(remark_opening(text, item.last()) else continue)
    end = item.last().pinpoint.end
    goes_on = phrase.list.ending is :next_citation(_) and joints.semicolon_at(text, end) is not none
    if end == phrase.list.span.end and not goes_on { break }
    has_marker = read_marker(text, joints.skip_joint(text, end)) is not none
    if not has_marker and joints.number_after_conjunction(text, end) is none { return [] }
    is_inside_list = true
  }

  if is_inside_list and not is_plain_list(text, phrase) { [] } else { found }
}

// Returns the commas that make it several citations, as "section 104, section 105 applies" is.
fn at_commas(phrase: Phrase) -> List<Int> {
  if phrase.doubts_commas { phrase.list.commas_before_markers() } else { [] }
}

// No citation reaches across these. Cutting there lets a long run of them be looked along just
// once.
fn at_stray_semicolons(phrase: Phrase) -> List<Int> {
  if phrase.list.ending is :stray_semicolons(semicolons) { semicolons } else { [] }
}

// Returns the cuts of the first kind that the phrase needs, in order. Its parts may need others.
pub fn find_all(text: Str, labels: [Span], phrase: Phrase) -> List<Int> {
  claim if phrase.list.is_whole_in(text) {
    every at in result { at < text.size and markers.is_cut_point(text, at) }
  }

  line_breaks = above_paragraphs(text, labels, phrase.span)
  if not line_breaks.is_empty() { return line_breaks }
  punctuation = at_commas(phrase) + at_stray_semicolons(phrase)
  if punctuation.is_empty() { at_remarks(text, phrase) } else { punctuation }
}
