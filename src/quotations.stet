// Pairs each opening quotation mark with its closing one.
import ./prose { Span, after_any, is_letter_at, is_word_at, skip_space, starts_line }
import ./signs

pub type Kind = single | double
type Facing = left | right | straight

// `` and '' are how the Government Publishing Office types double marks in plain text. The first
// row that fits is taken, so '' has to come before '.
table Sign        | spelling: Str | kind: Kind | facing: Facing {
  straight_double | "\""          | :double    | :straight
  left_double     | "“"           | :double    | :left
  right_double    | "”"           | :double    | :right
  typed_left      | "``"          | :double    | :left
  typed_right     | "''"          | :double    | :right
  straight_single | "'"           | :single    | :straight
  left_single     | "‘"           | :single    | :left
  right_single    | "’"           | :single    | :right
}

fn spellings(is_wanted: fn(Facing) -> Bool) -> List<Text> {
  Sign.all.filter(sign => is_wanted(sign.facing)).map(sign => Text(sign.spelling))
}

// The marks that can open a quotation, those that can close one, and those that can do either.
pub const opening_marks: List<Text> = spellings(facing => facing is not :right)
pub const closing_marks: List<Text> = spellings(facing => facing is not :left)
const straight_marks: List<Text> = spellings(facing => facing is :straight)

data Mark { span: Span, kind: Kind, opens: Bool }

// Whether a straight or curly double mark begins here.
spec fn is_double_at(text: [u8], at: Int) -> Bool {
  text.get(at) == '"' or appears_at(text, "“", at) or appears_at(text, "”", at)
}

spec fn plainly_opens(text: [u8], at: Int) -> Bool {
  appears_at(text, "“", at)
    or (text.get(at) == '"'
      and text.get(at - 1) is some(' ' | '\n')
      and text.get(at + 1) is some('a'..='z' | 'A'..='Z' | '0'..='9' | '('))
}

spec fn plainly_closes(text: [u8], at: Int) -> Bool {
  appears_at(text, "”", at)
    or (text.get(at) == '"'
      and text.get(at - 1) is some('a'..='z' | 'A'..='Z' | '0'..='9' | ')' | '.' | ',' | ';'))
}

// Whether double marks plainly open and close at these places, with no other between them.
pub spec fn is_plain_pair(text: [u8], open: Int, close: Int) -> Bool {
  open < close
    and plainly_opens(text, open)
    and plainly_closes(text, close)
    and every at in open + 1..close {
      not (is_double_at(text, at) or appears_at(text, "``", at) or appears_at(text, "''", at))
    }
}

// Whether what ends here could be a mark.
pub spec fn is_after_mark(text: [u8], at: Int) -> Bool {
  text.get(at - 1) is some('"' | '\'' | '`' | 0x98 | 0x99 | 0x9c | 0x9d)
}

spec fn is_before_mark(text: [u8], at: Int) -> Bool {
  text.get(at) is some('"' | '\'' | '`' | 0xe2)
}

pub spec fn is_between_marks(text: [u8], span: Span) -> Bool {
  span.start < span.end and is_before_mark(text, span.start) and is_after_mark(text, span.end)
}

// Whether the text has such a mark there.
spec fn Mark.is_in(self, text: [u8]) -> Bool {
  at = @span.start
  is_between_marks(text, @span)
    and (@kind is :double)
      == (is_double_at(text, at) or appears_at(text, "``", at) or appears_at(text, "''", at))
    and (if plainly_opens(text, at) { @opens })
    and (if plainly_closes(text, at) { not @opens })
}

spec fn are_in_order(marks: [Mark]) -> Bool {
  every i in 0..marks.size {
    every j in i + 1..marks.size { marks[i].span.end <= marks[j].span.start }
  }
}

// A straight mark opens if it stands before a word, and closes if it stands after one. One that
// touches no word closes a quotation that has just been opened on its line, and otherwise opens.
fn is_opening(text: Str, span: Span, kind: Kind, previous: Mark?) -> Bool {
  claim if text.get(span.start) == '"' and span.end == span.start + 1 {
    (if plainly_opens(text, span.start) { result })
      and (if plainly_closes(text, span.start) { not result })
  }

  var earlier = text[..span.start]
  before = earlier.next_back() else return true
  next = after_any(text, span.end, straight_marks) else span.end  // It may open with another.
  is_before_text = is_word_at(text, next) or after_any(text, next, ["(", "§"]) is not none
  if before is ':' | '-' | '—' | '/' | '*' | '_' { return is_before_text }
  if before is '"' | '\'' | '`' | '“' | '‘' { return is_before_text and previous?.opens == true }
  if not (before.is_space() or before is '\u{a0}' | '(' | '[') { return false }
  if is_before_text { return true }
  not (previous is some(mark)
    and mark.opens
    and mark.kind == kind
    and is_one_line(text, mark.span, span))
}

fn is_one_line(text: Str, first: Span, second: Span) -> Bool {
  not text[first.end..second.start].has('\n')
}

fn sign_at(text: [u8], at: Int) -> Sign? {
  claim if result is some(sign) { appears_at(text, sign.spelling, at) }
  claim if is_double_at(text, at) { result is not none }
  claim if appears_at(text, "''", at) { result == :typed_right }

  // This only saves time. 0xe2 is the first byte of each curly mark.
  if text.get(at) is not some('"' | '\'' | '`' | 0xe2) { return none }
  Sign.all.first_where(sign => text[at..].starts_with(sign.spelling))
}

fn find_marks(text: Str) -> List<Mark> {
  claim are_in_order(result) and every mark in result { mark.is_in(text) }
  claim every at in 0..text.size {
    if is_double_at(text, at) {
      any mark in result { mark.span.start == at }
    }
  }

  var marks = List<Mark>(), at = 0
  while at < text.size {
    invariant are_in_order(marks)
      and every mark in marks { mark.is_in(text) and mark.span.end <= at }

    sign = sign_at(text, at) else {
      at += 1
      continue
    }

    span = Span { start: at, end: at + sign.spelling.size }

    at = span.end
    is_inside_word = is_word_at(text, span.start - 1) and is_word_at(text, span.end)
    if sign.kind is :single and is_inside_word { continue }
    opens = match sign.facing {
      :left => true
      :right => false
      :straight => is_opening(text, span, sign.kind, copy marks.last())
    }

    marks.push(Mark { span, kind: sign.kind, opens })
  }

  marks
}

fn is_before_word(text: Str, mark: Mark) -> Bool {
  text.get(mark.span.end) == ' ' and is_letter_at(text, mark.span.end + 1)
}

// Whether this could be the apostrophe of "the owners' duty".
fn may_be_possessive(text: Str, mark: Mark) -> Bool {
  mark.kind is :single and text.get(mark.span.start - 1) == 's' and is_before_word(text, mark)
}

// It's an apostrophe if the next mark, on the same line, closes the quotation in its stead.
fn is_possessive(text: Str, mark: Mark, next: Mark) -> Bool {
  may_be_possessive(text, mark)
    and not next.opens
    and not may_be_possessive(text, next)
    and is_one_line(text, mark.span, next.span)
}

// Each paragraph of a long quotation begins with an opening mark, and only the last is closed. But
// a line may also begin with a term in marks of its own, as in `"Fee" means`, or mid-sentence.
fn may_continue(text: Str, mark: Mark, next: Mark) -> Bool {
  is_term = not next.opens
    and is_letter_at(text, mark.span.end)
    and is_before_word(text, next)
    and is_one_line(text, mark.span, next.span)
  if is_term or not starts_line(text, mark.span.start) { return false }
  line_above = text[..mark.span.start].trim_end()
  is_mid_sentence =
    line_above.bytes.last() is some('a'..='z') and text.get(mark.span.end) is some('a'..='z')
  not is_mid_sentence
}

// Quotations nest, so one may lie inside another.
pub data Quotation { kind: Kind, opening: Span, closing: Span? }
  where opening.start
    <= opening.end
    <= (closing?.start else opening.end)
    <= (closing?.end else opening.end)

pub fn Quotation.end(self) -> Int { @closing?.end else @opening.end }

// Whether a sentence goes on after this mark, as it does after “Fee Act” in `“Fee Act”, and`.
fn sentence_goes_on(text: Str, closing: Mark) -> Bool {
  text.get(skip_space(text, closing.span.end)) is some('a'..='z' | ',' | ')')
}

// Whether the words between these marks seem to be part of a sentence, and no paragraph.
fn is_phrase(text: Str, opening: Mark, closing: Mark) -> Bool {
  words = text[opening.span.end..closing.span.start]
  if words.starts_with("(") and words.words().get(1) is not none { return false }
  above = text[..opening.span.start].trim_end()
  breaks_off = above.bytes.last() is some('a'..='z' | ',')
    and not prose.has_blank_line(text[above.size..opening.span.start])
  ends_paragraph = text.get(closing.span.start - 1) == '.' and text.get(closing.span.end) != ' '
  sentence_goes_on(text, closing) or (breaks_off and not ends_paragraph)
}

// Whether it follows a number, and one that "section" or § doesn't come before.
fn may_be_inches(text: Str, mark: Mark) -> Bool {
  var start = mark.span.start
  while text.get(start - 1) is some('0'..='9' | '-' | '.') { start -= 1 }
  end = prose.space_start(text, start)
  prose.is_digit_at(text, mark.span.start - 1)
    and not signs.markers.any(marker => prose.has_at(text, end - marker.size, marker))
}

// Whether a mark that seemed to reopen a quotation opened one inside it instead, so that `closing`
// ends only that one. It takes a later mark that closes the outer one or reopens it. `is_near` says
// that no blank line comes before that mark's paragraph.
fn opens_inner(text: Str, opening: Mark, closing: Mark, later: Mark, is_near: Bool) -> Bool {
  if later.opens {
    follows_sentence = text[..later.span.start].trim_end().bytes.last() is some('.' | ';')
    return is_near
      and (follows_sentence or sentence_goes_on(text, closing))
      and is_phrase(text, opening, closing)
  }

  may_be_stray = may_be_inches(text, later) or may_be_possessive(text, later)
  if is_near and not may_be_stray { return true }
  (is_near or not may_be_stray) and is_phrase(text, opening, closing)
}

// A quotation that seems to have ended: its marks, by their indexes, and how many are around it.
data Ended { reopenings: List<Int>, closing: Int, depth: Int }

// The quotations around the mark that's being read.
type Nesting {
  open: List<List<Int>> = [],  // for each, the indexes of the marks that have reopened it
  ended: Ended? = none,        // the last that was reopened, and then closed
  paragraph_end: Int = 0,      // of the paragraph in which it was closed
}

// Whether each mark that was taken to reopen a quotation comes before this index, and opens.
spec fn Nesting.is_before(self, marks: [Mark], end: Int) -> Bool {
  (every reopenings in @open { all_open_before(marks, reopenings, end) })
    and if @ended is some(last) { all_open_before(marks, last.reopenings, end) }
}

spec fn all_open_before(marks: [Mark], indexes: [Int], end: Int) -> Bool {
  every index in indexes { 0 <= index < end and marks.get(index)?.opens == true }
}

// A mark that closes or reopens a quotation may show that the last to end is still open, since its
// last paragraph was really a quotation inside it. This returns the mark that began that one.
fn Nesting.resume_ended(edit self, text: Str, marks: [Mark], index: Int) -> Int? {
  claim if old @is_before(marks, index) {
    @is_before(marks, index) and if result is some(inner) { all_open_before(marks, [inner], index) }
  }

  edit last = @ended else return none
  if last.depth != @open.size { return none }
  inner = try copy last.reopenings.last()
  (opening, closing, mark) = (marks[inner], marks[last.closing], marks[index])
  if @paragraph_end < closing.span.end {
    @paragraph_end = prose.paragraph_end(text, closing.span.end)
  }

  // Inside another quotation, a closing mark may well be that one's.
  if not @open.is_empty() and not is_phrase(text, opening, closing) { return none }
  is_near = prose.space_start(text, mark.span.start) <= @paragraph_end
  if not opens_inner(text, opening, closing, mark, is_near) { return none }
  _ = last.reopenings.pop()
  @open.push(replace(edit last.reopenings, []))
  inner
}

type Role = opening | reopening | closing | apostrophe

// Decides what each mark does, where all are of one kind. A mark that could begin a paragraph
// reopens the quotation around it, unless there's none or a later mark shows otherwise.
fn find_roles(text: Str, marks: [Mark]) -> List<(Span, Role)> {
  claim result.size == marks.size and every i in 0..marks.size { marks[i].may_have(result[i]) }

  var roles = List<(Span, Role)>(), nesting = Nesting {}
  for index, mark in marks {
    invariant nesting.is_before(marks, index)

    next = marks.get(index + 1)
    if not mark.opens and next is some(later) and is_possessive(text, mark, later) {
      roles.push((mark.span, :apostrophe))
      continue
    }

    may_reopen = mark.opens and next is some(later) and may_continue(text, mark, later)
    if (may_reopen or not mark.opens) and nesting.resume_ended(text, marks, index) is some(inner) {
      roles[inner].1 = :opening
    }

    if may_reopen and not nesting.open.is_empty() {
      nesting.open[nesting.open.size - 1].push(index)
      roles.push((mark.span, :reopening))
    } else if mark.opens {
      nesting.open.push([])
      roles.push((mark.span, :opening))
    } else {
      if nesting.open.pop() is some(reopenings) and not reopenings.is_empty() {
        nesting.ended = Ended { reopenings, closing: index, depth: nesting.open.size }
      }

      roles.push((mark.span, :closing))
    }
  }

  roles
}

// Whether the role is this mark's, and suits the way that it faces.
spec fn Mark.may_have(self, role: (Span, Role)) -> Bool {
  role.0 == @span
    and (role.1 is :opening | :reopening) == @opens
    and (@kind is :single or role.1 is not :apostrophe)
}

// The mark that closes a quotation, for someone who reads on from this one with `depth` others open
// inside it.
spec fn closing_mark(marks: [(Span, Role)], from: Int, depth: Int) -> Span? {
  decreases marks.size - from

  (span, role) = marks.get(from) else return none
  match role {
    :opening => closing_mark(marks, from + 1, depth + 1)
    :reopening | :apostrophe => closing_mark(marks, from + 1, depth)
    :closing => if depth == 0 { span } else { closing_mark(marks, from + 1, depth - 1) }
  }
}

// Whether the mark with this index has its quotation, if it opens one.
spec fn is_paired(marks: [(Span, Role)], index: Int, kind: Kind, quotations: [Quotation]) -> Bool {
  if marks.get(index) is some((span, :opening | :reopening)) {
    any quotation in quotations {
      quotation.kind == kind
        and quotation.opening == span
        and quotation.closing == closing_mark(marks, index + 1, 0)
    }
  }
}

spec fn Quotation.is_made_of(self, marks: [(Span, Role)]) -> Bool {
  (any mark in marks { mark.0 == @opening })
    and if @closing is some(closing) {
      any mark in marks { mark.0 == closing }
    }
}

spec fn open_apart(all: [Quotation]) -> Bool {
  every i in 0..all.size {
    every j in 0..all.size { i == j or prose.are_apart(all[i].opening, all[j].opening) }
  }
}

// This goes backward, so that a mark that's never closed doesn't cost a search to the end.
fn pair_marks(marks: [(Span, Role)], kind: Kind) -> List<Quotation> {
  // Each opening mark has a quotation, which runs past those inside it to its own closing mark.
  claim every index in 0..marks.size { is_paired(marks, index, kind, result) }
  claim every quotation in result { quotation.is_made_of(marks) and quotation.kind == kind }
  claim if prose.are_in_order(marks.map(mark => mark.0)) { open_apart(result) }

  var quotations = List<Quotation>(), closings = List<Span>()
  for index, (span, role) in reverse marks {
    invariant every depth in 0..index + 1 {
      closing_mark(marks, index, depth) == closings.get(closings.size - 1 - depth)
    }

    invariant every closing in closings {
      any mark in marks { mark.0 == closing }
    }

    invariant every quotation in quotations {
      any done in index..marks.size { quotation.opening == marks[done].0 }
    }

    match role {
      :opening => quotations.push(Quotation { kind, opening: span, closing: closings.pop() })
      :reopening =>
        quotations.push(Quotation { kind, opening: span, closing: copy closings.last() })
      :closing => closings.push(span)
      :apostrophe => {}
    }
  }

  quotations
}

// Whether it begins and ends with a mark.
pub spec fn Quotation.is_in(self, text: [u8]) -> Bool {
  is_between_marks(text, @opening) and is_after_mark(text, @end())
}

fn find_of_kind(text: Str, all_marks: [Mark], kind: Kind) -> List<Quotation> {
  proved require are_in_order(all_marks) and every mark in all_marks { mark.is_in(text) }
  claim open_apart(result) and every quotation in result {
    quotation.is_in(text)
      and any mark in all_marks { mark.span == quotation.opening and mark.kind == kind }
  }

  claim every first in all_marks {
    every second in all_marks {
      if kind is :double and is_plain_pair(text, first.span.start, second.span.start) {
        any quotation in result {
          quotation.kind is :double
            and quotation.opening == first.span
            and quotation.closing == second.span
        }
      }
    }
  }

  marks = all_marks.filter(mark => mark.kind == kind)
  prove are_in_order(marks)
  prove every mark in marks { mark.is_in(text) and mark.kind == kind }
  roles = find_roles(text, marks)
  prove every i in 0..marks.size {
    roles[i].0 == marks[i].span
      and (roles[i].1 is :opening | :reopening) == marks[i].opens
      and (kind is :single or roles[i].1 is not :apostrophe)
  }

  found = pair_marks(roles, kind)
  prove every i in 0..marks.size {
    every j in 0..marks.size {
      if kind is :double and is_plain_pair(text, marks[i].span.start, marks[j].span.start) {
        j == i + 1 and marks[i].opens and closing_mark(roles, i + 1, 0) == marks[j].span
      }
    }
  }

  found
}

pub spec fn are_sorted(all: [Quotation]) -> Bool {
  every i in 0..all.size {
    every j in i + 1..all.size {
      all[i].opening.start < all[i].opening.end <= all[j].opening.start
    }
  }
}

// Returns a quotation for each opening mark, in order.
pub fn find_all(text: Str) -> List<Quotation> {
  claim every quotation in result { quotation.is_in(text) }
  claim are_sorted(result)

  claim every open in 0..text.size {
    every close in 0..text.size {
      if is_plain_pair(text, open, close) {
        any quotation in result {
          quotation.kind is :double
            and quotation.opening.start == open
            and quotation.closing is some(closing)
            and closing.start == close
            and close < closing.end
        }
      }
    }
  }

  marks = find_marks(text)
  var quotations = find_of_kind(text, marks, :single) + find_of_kind(text, marks, :double)
  quotations.sort_by_int(quotation => quotation.opening.start)
  quotations
}
