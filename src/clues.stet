// Rules out, in one search for all the renumbered sections at once, the passages that can't cite
// any of them. Only the rest are parsed.
import extra/multi_search
import ./citations
import ./prose { is_digit_at, is_letter_at }
import ./renumbering { Renumbering }
import ./signs

// A range can cover a section without naming it, so the signs of a range are clues too. A hyphen
// makes a range only after a plural marker, so those stand in for it.
pub type Clues {
  searcher: multi_search.Searcher,
  number_count: Int,  // The numbers come first among its needles.
}

// Returns none if the table is too large to search for.
pub fn Clues.of(changes: Renumbering) -> Clues? {
  // A number's last part is there however its dashes are set, and whether or not it's cut short.
  var needles = changes.moves.map(move => move.from.number.last_part())
  needles.sort()
  needles.dedup()
  number_count = needles.size
  for sign in signs.all { needles.push(copy sign.bytes) }
  searcher =
    multi_search.compile(needles.map(needle => needle[..]), :overlapping, ignore_case: true)
  Clues { searcher: try searcher, number_count }
}

// Whether the match is more than a piece of a longer number or word.
fn stands_alone(text: [u8], start: Int, end: Int) -> Bool {
  not (is_digit_at(text, start - 1) and is_digit_at(text, start))
    and not (is_digit_at(text, end - 1) and is_digit_at(text, end))
    and not (is_letter_at(text, end - 1) and is_letter_at(text, end))
}

pub fn Clues.are_in(self, text: Str) -> Bool {
  var is_found = false
  @searcher.each_end(text, (end, index) => {
    if is_found or not stands_alone(text, end - @searcher.needle_size(index), end) { return }
    is_found = index < @number_count or citations.later_number_start(text, end) is not none
  })

  is_found
}
