// Pairs each opening quotation mark with its closing one.
import extra/multi_search
import ./prose { Span, after_any, is_letter_at, is_word_at, starts_line }

type Kind = single | double
type Facing = left | right | straight

// `` and '' are how the Government Publishing Office types double marks in plain text.
table Sign        | spelling: Str | kind: Kind | facing: Facing {
  straight_double | "\""          | :double    | :straight
  left_double     | "“"           | :double    | :left
  right_double    | "”"           | :double    | :right
  typed_left      | "``"          | :double    | :left
  typed_right     | "''"          | :double    | :right
  straight_single | "'"           | :single    | :straight
  left_single     | "‘"           | :single    | :left
  right_single    | "’"           | :single    | :right
}

data Mark { span: Span, kind: Kind, opens: Bool }

// A straight mark opens if it stands before a word, and closes if it stands after one. One that
// touches no word closes a quotation that has just been opened on its line, and otherwise opens.
fn is_opening(text: Str, span: Span, kind: Kind, previous: Mark?) -> Bool {
  var earlier = text[..span.start]
  before = earlier.next_back() else return true
  is_before_text = is_word_at(text, span.end) or after_any(text, span.end, ["(", "§"]) is not none
  if before is ':' | '-' | '—' { return is_before_text }
  if not (before.is_space() or before is '\u{a0}' | '(' | '[') { return false }
  if is_before_text { return true }
  not (previous is some(mark)
    and mark.opens
    and mark.kind == kind
    and is_one_line(text, mark.span, span))
}

fn is_one_line(text: Str, first: Span, second: Span) -> Bool {
  not text[first.end..second.start].has('\n')
}

fn find_marks(text: Str) -> List<Mark> {
  signs = multi_search.compile(
    Sign.all.map(sign => sign.spelling.bytes),
    :longest,
    ignore_case: false,
  ) else panic("the signs are few, and none is empty")
  var marks = List<Mark>()
  signs.each_match(text, found => {
    sign = Sign.all[found.index]
    span = Span { start: found.start, end: found.end }
    is_apostrophe =
      sign.kind is :single and is_word_at(text, span.start - 1) and is_word_at(text, span.end)
    if is_apostrophe { return }
    opens = match sign.facing {
      :left => true
      :right => false
      :straight => is_opening(text, span, sign.kind, copy marks.last())
    }

    marks.push(Mark { span, kind: sign.kind, opens })
  })

  marks
}

fn is_before_word(text: Str, mark: Mark) -> Bool {
  text.get(mark.span.end) == ' ' and is_letter_at(text, mark.span.end + 1)
}

// Whether this could be the apostrophe of "the owners' duty".
fn may_be_possessive(text: Str, mark: Mark) -> Bool {
  mark.kind is :single and text.get(mark.span.start - 1) == 's' and is_before_word(text, mark)
}

// It's an apostrophe if the next mark, on the same line, closes the quotation in its stead.
fn is_possessive(text: Str, mark: Mark, next: Mark) -> Bool {
  may_be_possessive(text, mark)
    and not next.opens
    and not may_be_possessive(text, next)
    and is_one_line(text, mark.span, next.span)
}

// Each paragraph of a long quotation begins with an opening mark, and only the last is closed. But
// a line may also begin with a term in marks of its own, as in `"Fee" means`.
fn may_continue(text: Str, mark: Mark, next: Mark) -> Bool {
  is_term = not next.opens
    and is_letter_at(text, mark.span.end)
    and is_before_word(text, next)
    and is_one_line(text, mark.span, next.span)
  starts_line(text, mark.span.start) and not is_term
}

// Quotations nest, so one may lie inside another.
pub data Quotation { opening: Span, closing: Span? }
  where opening.start
    <= opening.end
    <= (closing?.start else opening.end)
    <= (closing?.end else opening.end)

// This goes backward, so that a mark that's never closed doesn't cost a search to the end.
fn pair_marks(text: Str, marks: [Mark], edit quotations: List<Quotation>) {
  var closings = List<Span>()
  for index, mark in reverse marks {
    next = marks.get(index + 1)
    if mark.opens {
      shares_closing = next is some(later) and may_continue(text, mark, later)
      closing = if shares_closing { copy closings.last() } else { closings.pop() }
      quotations.push(Quotation { opening: mark.span, closing })
    } else if not (next is some(later) and is_possessive(text, mark, later)) {
      closings.push(mark.span)
    }
  }
}

// Returns a quotation for each opening mark, in order.
pub fn find_all(text: Str) -> List<Quotation> {
  marks = find_marks(text)
  var quotations = List<Quotation>()
  for kind in Kind.all {
    pair_marks(text, marks.filter(mark => mark.kind == kind), edit quotations)
  }

  quotations.sort_by_int(quotation => quotation.opening.start)
  quotations
}
