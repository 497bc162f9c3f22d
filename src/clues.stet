// Rules out, in one search for all the renumbered sections at once, the passages that can't cite
// any of them. Only the rest are parsed.
import extra/multi_search
import ./citations { Citation }
import ./code { Code }
import ./mentions { Item }
import ./numbers { Section, last_part_of }
import ./prose { Span, is_at, is_digit_at, is_word_at }
import ./references { Reading }
import ./renumbering { Move, Renumbering }
import ./signs

// A number's last part is there however its dashes are set, and whether or not it's cut short. A
// range can cover a section without naming it, so the signs of a range are clues too.
pub type Clues {
  last_parts: Set<List<u8>>,
  longest: Size,  // of those parts
  needles: List<List<u8>>,
  searcher: multi_search.Searcher,
}
  claim identical(compile(@needles), @searcher)
  claim every part in @last_parts { @needles.has(part) and part.size <= @longest }
  claim every sign in signs.all { @needles.has(sign.bytes) }

fn compile(needles: [List<u8>]) -> multi_search.Searcher? {
  multi_search.compile(needles.map(needle => needle[..]), :first, ignore_case: true)
}

pub spec fn Clues.are_for(self, changes: Renumbering) -> Bool {
  every move in changes.moves { @last_parts.has(last_part_of(move.from.number.written())) }
}

// Returns none if the table is too large to search for.
pub fn Clues.of(changes: Renumbering) -> Clues? {
  claim if result is some(clues) { clues.are_for(changes) }

  last_parts = Set.of(changes.moves.map(move => move.from.number.last_part()))
  needles = last_parts.keys() + signs.all.map(sign => copy sign.bytes)
  longest = needles.map(needle => needle.size).max() else panic("there are signs")
  Clues { searcher: try compile(needles), last_parts, longest, needles }
}

// Returns where the next needle begins.
fn Clues.find(self, text: [u8], from: Int) -> Int? {
  require 0 <= from <= text.size
  claim if result is some(start) { from <= start <= text.size }
  claim every index in 0..@needles.size {
    every at in from..(result else text.size + 1) {
      at + @needles[index].size > text.size
        or text[at..at + @needles[index].size].lower_ascii() != @needles[index].lower_ascii()
    }
  }

  @searcher.find(text, from)?.start
}

proof fn lowers_alike(text: [u8], at: Int, needle: [u8]) {
  require is_at(text, at, needle)
  claim text[at..at + needle.size].lower_ascii() == needle.lower_ascii()
}

// Whether these bytes are here, and are more than a piece of a longer number or word.
spec fn stands_alone(text: [u8], at: Int, part: [u8]) -> Bool {
  appears_at(text, part, at)
    and not is_digit_at(text, at - 1)
    and not is_word_at(text, at + part.size)
}

// Whether the text has a sign of a range, or the last part of a renumbered section's number.
pub spec fn Clues.is_clue_at(self, text: [u8], at: Int) -> Bool {
  signs.is_sign_at(text, at) or any part in @last_parts { stands_alone(text, at, part) }
}

fn Clues.begins_at(self, text: [u8], at: Int) -> Bool {
  claim if @is_clue_at(text, at) { result }

  if not is_digit_at(text, at - 1) {
    for size in 0..@longest + 1 {
      invariant every part in @last_parts {
        if part.size < size { not stands_alone(text, at, part) }
      }

      if is_word_at(text, at + size) { continue }
      if text.slice(at, at + size) is some(part) and @last_parts.has(part) { return true }
    }
  }

  signs.begins_at(text, at)
}

// Whether there may be a clue from this position on.
pub fn Clues.are_in(self, text: [u8], from: Int) -> Bool {
  claim every at in from..text.size {
    if @is_clue_at(text, at) { result }
  }

  var next = from
  while next < text.size {
    invariant from <= next and every at in from..next { not @is_clue_at(text, at) }

    start = @find(text, next) else text.size
    prove every at in next..start {
      every needle in @needles { not is_at(text, at, needle) }
    } by {
      if is_at(text, at, needle) { lowers_alike(text, at, needle) }
    }

    if @begins_at(text, start) { return true }
    next = start + 1
  }

  false
}

// A number that's looked up leaves its last part in the text.
proof fn shows_last_part(text: [u8], item: Item, section: Section) {
  require item is :single(_)
    and item.is_whole_in(text)
    and references.may_mean(item.first().number, section)

  spec part = last_part_of(section.number.written())
  spec span = item.first().span
  claim span.start <= span.end - part.size < span.end
    and stands_alone(text, span.end - part.size, part)

  mention = item.first()
  numbers.ends_alike(mention.number, section.number.written())
  numbers.last_part_is_written(text[span.start..span.end])
}

// However a citation is read, it can't cite a renumbered section without leaving a clue.
pub proof fn Clues.show(
  self,
  code: Code,
  text: [u8],
  within: Span,
  citation: Citation,
  reading: Reading,
  move: Move,
) {
  require @are_for(code.changes)
    and 0 <= within.start
    and within.end <= text.size
    and 0 <= within.end
  require citation.shows_from(text[..within.end], within.start)
    and every item in citation.items { item.is_whole_in(text) }
  require reading.follows(code, citation)
    and code.changes.moves.has(move)
    and reading.cites(move.from)
  claim any at in within.start..within.end { @is_clue_at(text[..within.end], at) }

  if not citation.may_have_range()
      and reading.references.first_where(cited => cited.first <= move.from <= cited.last)
        is some(cited) {
    prove cited.item is :single(_) and citation.items.has(cited.item) and cited.first == move.from
    shows_last_part(text, cited.item, move.from)
    part = last_part_of(move.from.number.written())
    at = cited.item.first().span.end - part.size
    prove stands_alone(text[..within.end], at, part)
    prove @is_clue_at(text[..within.end], at)
  }
}
