// Reads what joins the numbers of a list: commas, semicolons, conjunctions and a range's words.
import ./prose { Span, after, after_any, is_digit_at, skip_comma, skip_space }
import ./quantities
import ./signs { range_words }

pub const conjunctions: List<Text> = ["and/or", "and", "or", "&"]

// Skips any conjunction that begins here, and the space after it.
pub fn skip_conjunction(text: Str, at: Int) -> Int {
  skip_space(text, after_any(text, at, conjunctions) else at)
}

// Skips a comma, a conjunction or both, and the space around them.
pub fn skip_joint(text: Str, at: Int) -> Int { skip_conjunction(text, skip_comma(text, at)) }

pub fn semicolon_at(text: Str, at: Int) -> Int? {
  next = skip_space(text, at)
  if text.get(next) == ';' { next } else { none }
}

// A comma or a semicolon may come before any of the words.
pub type Kind =
  | with_and  // or with "and/or" or "&"
  | with_or
  | comma       // with no word after it
  | semicolon   // with no word after it
  | range_word  // left over, since it leads to a lower number, which is just one more item

// The span runs from the end of one item to the next, or to its marker.
pub data Joint { kind: Kind, span: Span }

pub fn Joint.is_conjunction(self) -> Bool { @kind is :with_and | :with_or }

// Reads what would join the item that ends here to another, whether or not one follows.
pub fn read_joint(text: Str, at: Int) -> Joint? {
  claim if result is some(joint) { joint.span.start == at <= joint.span.end }

  semicolon = semicolon_at(text, at)
  word = if semicolon is some(mark) { skip_space(text, mark + 1) } else { skip_comma(text, at) }
  (kind, end) = if after_any(text, word, conjunctions) is some(word_end) {
    (if after(text, word, "or") is none { Kind.with_and } else { Kind.with_or }, word_end)
  } else if after_any(text, word, range_words) is some(word_end) {
    (Kind.range_word, word_end)
  } else {
    (if semicolon is none { Kind.comma } else { Kind.semicolon }, word)
  }

  if text[at..end].is_blank() { return none }
  Joint { kind, span: Span { start: at, end: skip_space(text, end) } }
}

// Returns where the number begins that comes next, unless it counts something.
pub fn next_number(text: Str, at: Int) -> Int? {
  start = skip_space(text, at)
  if is_digit_at(text, start) and not quantities.is_quantity(text, start) { start } else { none }
}

// Finds the 104 of " and 104" or ", or 104".
pub fn number_after_conjunction(text: Str, at: Int) -> Int? {
  next_number(text, try after_any(text, skip_comma(text, at), conjunctions))
}

// Finds the 104 of ", 104".
pub fn number_after_comma(text: Str, at: Int) -> Int? {
  next_number(text, try after(text, skip_space(text, at), ","))
}

// Reads the ", and " of "104(a), and (c)", or the "-" of "104(1)-(3)".
pub fn after_pinpoint_joint(text: Str, at: Int) -> Int? {
  claim if result is some(end) { at <= end }

  var next = skip_comma(text, at)
  next = after_any(text, next, conjunctions)
    else after_any(text, next, range_words)
    else after(text, next, "-")
    else next
  if text[at..next].is_blank() { none } else { skip_space(text, next) }
}
