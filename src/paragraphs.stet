// Tells a label, which is the (a) or the 2. that starts a paragraph, from a pinpoint or a number
// that a wrapped citation puts on a new line.
import ./numbers
import ./prose { Span, is_digit_at, is_word_at, skip_space }

// Reads a label such as (a) or (b-1), or one letter or one or two digits before "." or ")".
pub fn after_label(text: Str, at: Int) -> Int? {
  if text.get(at) == '(' {
    end = numbers.token_end(text, at + 1)
    return if is_word_at(text, at + 1) and text.get(end) == ')' { end + 1 } else { none }
  }

  if not is_word_at(text, at) { return none }
  end = if is_digit_at(text, at) and is_digit_at(text, at + 1) { at + 2 } else { at + 1 }
  is_label = text.get(end) == ')' or (text.get(end) == '.' and not is_digit_at(text, end + 1))
  if is_label { end + 1 } else { none }
}

const numerals: List<Text> = ["", "x", "xx", "xxx", "xl"].flat_map(
  tens => ["", "i", "ii", "iii", "iv", "v", "vi", "vii", "viii", "ix"].map(ones => "{tens}{ones}")
)

// Returns what may come just before these digits or lowercase letters, as h or iv does before i or
// v.
fn counts_before(count: Str) -> List<Text> {
  if count.to_int() is some(number) { return ["{number - 1}"] }
  var earlier = List<Text>()
  if numerals.find(count) is some(index) { earlier.push(numerals[index - 1]) }
  if count.bytes.all(letter => letter == count[0]) {
    earlier.push(
      if count[0] == 'a' {
        "z".repeat(count.size - 1)
      } else {
        "{Char(count[0] - 1)}".repeat(count.size)
      }
    )
  }

  earlier
}

// One that was put in later, such as (a-2) or (1b), may follow (a) or (1) as well as (a-1) or (1a).
fn predecessors(label: Str) -> List<Text> {
  (end, first) = (label.size - 1, if label.starts_with("(") { 1 } else { 0 })
  var start = end - 1
  while is_word_at(label, start - 1)
      and is_digit_at(label, start - 1) == is_digit_at(label, start) {
    start -= 1
  }

  (stem, count, closing) = (label[..start], label[start..end], label[end..])
  var labels = counts_before(count.lower_ascii())
    .map(it => "{stem}{if prose.is_capital_at(count, 0) { it.upper_ascii() } else { it }}{closing}")
  if start > first {
    stem_end = stem.bytes.find_last_where(byte => is_word_at([byte], 0)) else panic("it has a stem")
    labels.push("{stem[..stem_end + 1]}{closing}")
  }

  labels
}

// Returns the labels that begin a line, and either follow a blank line or an em dash, or have their
// predecessor at the start of an earlier line of the section. `bounds` are where sections begin and
// end, in order.
pub fn find_all(text: Str, bounds: [Int]) -> List<Span> {
  var found = List<Span>(), earlier = Set<Text>(), passed = 0
  var line_start = 0, is_after_break = false
  for line in text.split('\n') {
    start = skip_space(line, 0)
    if after_label(line, start) is some(end) {
      while bounds.get(passed) is some(bound) and bound <= line_start {
        earlier.clear()
        passed += 1
      }

      label = line[start..end]
      if is_after_break or predecessors(label).any(it => earlier.has(it)) {
        found.push(Span { start: line_start + start, end: line_start + end })
      }

      earlier.add(label)
    }

    words = line[..prose.space_start(line, line.size)]
    is_after_break = words.is_empty() or words.ends_with("—") or words.ends_with("--")
    line_start += line.size + 1
  }

  found
}

// Returns those that begin in this span.
pub fn within(labels: [Span], span: Span) -> [Span] {
  first = labels.partition_point(label => label.start < span.start)
  labels[first..labels.partition_point(label => label.start < span.end)]
}
