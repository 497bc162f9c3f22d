// Finds where words that were read as one citation have to be cut, and read again in parts.
import ./markers
import ./mentions { Mention }
import ./numbers { dashes }
import ./paragraphs
import ./pinpoints
import ./prose { Span, after_any, is_digit_at, is_word_at, skip_space }
import ./signs { range_words }

// Whether the line above a label in a citation calls for it. That's so if it ends in a marker or
// another word such as "title" that joins nothing, or inside a number.
fn is_called_for(text: Str, label: Span) -> Bool {
  end = prose.space_start(text, label.start)
  if prose.has_blank_line(text[end..label.start]) { return false }
  if text[..end].ends_with("§") { return true }
  if dashes.first_where(dash => text[..end].ends_with(dash)) is some(dash) {
    return is_word_at(text, end - dash.size - 1) and is_digit_at(text, label.start)
  }

  var word = end
  while prose.is_letter_at(text, word - 1) or text.get(word - 1) == '.' { word -= 1 }
  word < end
    and text.get(word - 1) is not some(')' | '0'..='9')
    and after_any(text, word, range_words + ["and", "or", "including"]) != end
}

// Returns the line breaks where a citation has to stop, since a paragraph starts below each.
pub fn above_paragraphs(text: Str, labels: [Span], citation: Span) -> List<Int> {
  claim every at in result { text.get(at) == '\n' }

  var found = List<Int>(), next_label = text.size
  inside = paragraphs.within(labels, Span { start: citation.start + 1, end: citation.end })
  for label in reverse inside {
    end = pinpoints.labels_end(text[..next_label], label.end)
    next_label = label.start
    if is_called_for(text, label) { continue }

    // An "or" that only leads to the next paragraph takes the citation no further.
    has_more = if found.last() is some(limit) {
      end < limit and text[end..limit].bytes.any(byte => byte.is_digit() or byte == '(')
    } else {
      end < citation.end or (label.end <= citation.end and pinpoints.is_before_title(text, end))
    }

    if has_more and not pinpoints.begins_clause(text, end) { continue }
    found.push(text[..label.start].find_last('\n') else panic("the label begins a later line"))
  }

  found.reversed()
}

// Returns the "(" or "[" before the first citation such as "s. 3" in the number's pinpoint.
pub fn remark_opening(whole_text: Str, mention: Mention) -> Int? {
  claim if result is some(at) { whole_text.get(at) is some('(' | '[') }

  text = whole_text[..mention.pinpoint.end]
  var opening: Int? = none
  for at in mention.pinpoint.start..mention.pinpoint.end {
    if text[at] is '(' | '[' { opening = at }
    if markers.after_letter_marker(text, at) is some(end)
        and is_digit_at(text, skip_space(text, end)) {
      return opening
    }
  }

  none
}
