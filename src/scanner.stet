// Steps through a passage, and reads each phrase that cites sections.
import ./cuts
import ./markers
import ./mentions
import ./numbers { Order }
import ./phrases { Phrase, Resumption, Resumptions }
import ./prose { Span, is_word_at }
import ./signs { has_sign }
import ./subsections
import ./surroundings { Sequel }

// It reads the text from `start` to its end, and has got as far as `at`.
pub type Scanner {
  pub readonly text: Str,
  pub readonly start: Int,
  pub readonly at: Int,
  order: Order,
  labels: [Span],
  closings: Map<Int, Int>,
  count: Int = 0,            // of the phrases so far
  cuts: List<Int> = [],      // those that lie ahead, with the nearest last
  subsections_end: Int = 0,  // of the last words such as "subsections 1-3 and 5"
  resumptions: Resumptions = Map(),
}
  claim @start <= @at
  claim every cut in @cuts { cut < @text.size and markers.is_cut_point(@text, cut) }
  claim if phrases.any_splits_dashes(@resumptions) { has_sign(@text, @start) }

pub fn Scanner.new(text: Str, start: Int, order: Order, labels: [Span]) -> Scanner {
  claim result.text == text and result.start == start and result.at == start

  Scanner { text, start, at: start, order, labels, closings: prose.closings(text, start) }
}

// Whether it lies from here on, and its numbers are whole.
pub spec fn lies_in(phrase: Phrase, text: [u8], from: Int) -> Bool {
  from <= phrase.span.start <= phrase.span.end <= text.size and every item in phrase.list.items {
    from <= item.first().span.start and item.is_whole_in(text)
  }
}

spec fn Scanner.is_same_passage(self, earlier: Scanner) -> Bool {
  @text == earlier.text and @start == earlier.start
}

// Reads the phrase that begins here. If it turns out to need cuts, it's read again up to the first.
fn Scanner.read_phrase(edit self) -> Phrase? {
  claim @is_same_passage(old self) and @at == old @at
  claim if result is some(phrase) {
    lies_in(phrase, @text, @at)
      and phrase.has_sign_from(@text, @start)
      and prose.passes_no_marker(@text, @at, phrase.span.start)
  }

  claim if markers.is_plain_citation(@text, @at) { result is not none }

  is_alone = @at < @subsections_end and subsections.after_dashed_range(@text, @at) is not none
  loop {
    while @cuts.last() is some(passed) and passed <= @at { _ = @cuts.pop() }
    part = @text[..(@cuts.last() else @text.size)]

    phrase = phrases.read(part, @order, @at, @resumptions, is_alone)
      else phrases.read_after_act(part, @order, @at, @resumptions) else {
        @subsections_end = subsections.after_subsections(part, @at) else @subsections_end
        return none
      }

    prove every item in phrase.list.items { item.is_whole_in(@text) } by {
      mentions.stays_whole(item, @text, part.size)
    }

    proof signs.still_has_sign(@text, part.size, @start)
    needed = cuts.find_all(part, @labels, phrase)
    if needed.is_empty() { return phrase.with_own_period(@text) }
    @cuts.extend(needed.reversed())
  }
}

// Notes each place where the phrase's list goes on.
fn Scanner.note_resumptions(edit self, phrase: Phrase, sequel: Sequel) {
  proved require phrase.has_sign_from(@text, @start)
  claim @is_same_passage(old self) and @at == old @at

  resumption = Resumption {
    head: phrase.resumption?.head else @count,
    title_in_front: phrase.title_in_front(),
    marking: phrase.list.last_marking(),
  }

  for start in surroundings.resumption_starts(@text, @labels, phrase, sequel) {
    @resumptions[start] = resumption
  }

  if phrase.list.ending is :next_citation(start) {
    @resumptions[start] = Resumption { ..resumption, last_semicolon: phrase.list.last_semicolon }
  }
}

// Returns the next phrase, and what follows it.
pub fn Scanner.next(edit self) -> (Phrase, Sequel)? {
  claim @is_same_passage(old self)
  claim if result is some((phrase, _)) {
    lies_in(phrase, @text, old @at)
      and phrase.has_sign_from(@text, @start)
      and @at == phrase.span.end
  }

  // No plain citation is stepped over.
  claim every at in old @at..(result?.0.span.start else @text.size) {
    not markers.is_plain_citation(@text, at)
  }

  while @at < @text.size {
    invariant @is_same_passage(old self) and old @at <= @at
    invariant every at in old @at..@at { not markers.is_plain_citation(@text, at) }

    phrase = @read_phrase() else {
      // Stepping over a whole token keeps 12-104 from being found in 112-104 or A-12-104.
      @at = if is_word_at(@text, @at) { numbers.token_end(@text, @at) } else { @at + 1 }
      continue
    }

    sequel = surroundings.read_sequel(@text, @closings, phrase)
    @note_resumptions(phrase, sequel)
    @at = phrase.span.end
    @count += 1
    return (phrase, sequel)
  }

  none
}
