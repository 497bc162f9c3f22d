// Reads the parentheses or brackets after a section's number, unless they hold a citation.
import ./markers
import ./numbers
import ./prose { is_word_at }

// This keeps "s. 1 (s. 1 (s. 1 (…" from taking quadratic time.
const max_remark_depth = 8

// Reads a pinpoint such as (a) or (b-1), or a remark such as (other than subsection (b)) or
// [repealed]. A remark that may hold a citation of its own is left alone, but for one such as (see
// s. 3), which `cuts.at_remarks` deals with.
pub fn after_parentheses(text: Str, at: Int) -> Int? {
  claim if result is some(end) { at <= end <= text.size }

  opening = try text.get(at)
  closing = try prose.closer_of(opening)
  var end = at + 1, depth = 1
  while depth > 0 {
    byte = try text.get(end)
    if markers.may_begin_citation(text, end)
        and (markers.after_letter_marker(text, end) is none or depth > max_remark_depth) {
      return none
    }

    if byte == opening { depth += 1 } else if byte == closing { depth -= 1 }
    end = if is_word_at(text, end) { numbers.token_end(text, end) } else { end + 1 }
  }

  end
}
