// Steps through a passage, and reads each phrase that cites sections.
import ./cuts
import ./markers
import ./mentions
import ./numbers { Order }
import ./phrases { Phrase, Resumption, Resumptions }
import ./prose { Span, is_word_at }
import ./signs { has_sign }
import ./subsections
import ./surroundings { Sequel }

// Reads phrases in the order of the text, each only as far as the next cut.
type Reader {
  text: Str,
  order: Order,
  labels: [Span],
  cuts: List<Int> = [],      // those that lie ahead, with the nearest last
  subsections_end: Int = 0,  // of the last words such as "subsections 1-3 and 5"
}
  claim every at in @cuts { at < @text.size and markers.is_cut_point(@text, at) }

// Whether it lies from here on, with whole numbers and a sign of any range.
pub spec fn is_sound(phrase: Phrase, text: [u8], from: Int) -> Bool {
  from <= phrase.span.start <= phrase.span.end <= text.size and every item in phrase.list.items {
    from <= item.first().span.start and item.is_whole_in(text)
  }
}

// Reads the phrase that begins here. If it turns out to need cuts, it's read again up to the first.
fn Reader.read(edit self, at: Int, resumptions: Resumptions) -> Phrase? {
  claim @text == old @text
  claim if result is some(phrase) {
    is_sound(phrase, @text, at)
      and prose.passes_no_marker(@text, at, phrase.span.start)
      and (phrase.has_sign_from(@text, at) or phrases.any_splits_dashes(resumptions))
  }

  claim if markers.is_plain_citation(@text, at) {
    result is some(phrase) and phrase.span.start == at < phrase.span.end
  }

  is_alone = at < @subsections_end and subsections.after_dashed_range(@text, at) is not none
  loop {
    while @cuts.last() is some(passed) and passed <= at { _ = @cuts.pop() }
    part = @text[..(@cuts.last() else @text.size)]
    prove if markers.is_plain_citation(@text, at) { markers.is_plain_citation(part, at) }

    phrase = phrases.read(part, @order, at, resumptions, is_alone)
      else phrases.read_after_act(part, @order, at, resumptions) else {
        @subsections_end = subsections.after_subsections(part, at) else @subsections_end
        return none
      }

    prove every item in phrase.list.items { item.is_whole_in(@text) } by {
      mentions.stays_whole(item, @text, part.size)
    }

    proof signs.still_has_sign(@text, part.size, at)
    needed = cuts.find_all(part, @labels, phrase)
    if needed.is_empty() { return phrase.with_own_period(@text) }
    @cuts.extend(needed.reversed())
  }
}

// Notes each place where the phrase's list goes on. `index` is the phrase's, among those found.
fn add_resumptions(edit resumptions: Resumptions, starts: [Int], phrase: Phrase, index: Int) {
  claim if phrases.any_splits_dashes(resumptions) {
    old phrases.any_splits_dashes(resumptions) or phrase.list.may_have_range()
  }

  resumption = Resumption {
    head: phrase.resumption?.head else index,
    title_in_front: phrase.title_in_front(),
    marking: phrase.list.last_marking(),
  }

  for start in starts { resumptions[start] = resumption }
  if phrase.list.ending is :next_citation(start) {
    resumptions[start] = Resumption { ..resumption, last_semicolon: phrase.list.last_semicolon }
  }
}

pub data Found { phrase: Phrase, sequel: Sequel }

// Returns the phrases from here on, in order.
pub fn find_all(text: Str, from: Int, order: Order, labels: [Span]) -> List<Found> {
  claim every it in result {
    is_sound(it.phrase, text, from) and it.phrase.has_sign_from(text, from)
  }

  claim every i in 0..result.size {
    every j in i + 1..result.size { result[i].phrase.span.end <= result[j].phrase.span.start }
  }

  claim every start in from..text.size {
    if markers.is_plain_citation(text, start) {
      any it in result { it.phrase.span.start <= start < it.phrase.span.end }
    }
  }

  closings = prose.closings(text, from)
  var reader = Reader { text, order, labels }, resumptions = Map<Int, Resumption>()
  var found = List<Found>(), at = from
  while at < text.size {
    invariant from <= at and reader.text == text
    invariant every it in found { it.phrase.span.end <= at }
    invariant if phrases.any_splits_dashes(resumptions) { has_sign(text, from) }
    invariant every start in from..at {
      if markers.is_plain_citation(text, start) {
        any it in found { it.phrase.span.start <= start < it.phrase.span.end }
      }
    }

    phrase = reader.read(at, resumptions) else {
      // Stepping over a whole token keeps 12-104 from being found in 112-104 or A-12-104.
      at = if is_word_at(text, at) { numbers.token_end(text, at) } else { at + 1 }
      continue
    }

    sequel = surroundings.read_sequel(text, closings, phrase)
    starts = surroundings.resumption_starts(text, labels, phrase, sequel)
    add_resumptions(edit resumptions, starts, phrase, found.size)
    at = phrase.span.end
    found.push(Found { phrase, sequel })
  }

  found
}
