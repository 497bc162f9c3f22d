// Recognizes citations of sections, whatever they cite. This module knows nothing of the table.
import ./cuts
import ./markers { Marker }
import ./mentions { Item }
import ./numbers { Number, Order }
import ./paragraphs
import ./phrases { Resumption }
import ./prose { Span, is_word_at }
import ./quantities
import ./scopes { Scope }
import ./signs { has_sign }
import ./subsections
import ./surroundings

pub data Citation {
  span: Span,
  marker: Marker?,
  list: Span,  // the numbers and the words between them
  items: List<Item>,
  is_choice: Bool,           // whether they're joined by "or"
  has_loose_number: Bool,    // one that may be no section, as in "section 110, 30 feet"
  splits_dashes_from: Int?,  // where a number such as 103-105 may begin to be a range
  scope: Scope,
  earlier_title: Number?,  // the 12 of "12 U.S.C. § 103 or § 104", for its second part
  follows_act: Bool,       // as in the history note "ch. 646, § 104"

  // After a title in front, the first number of each later citation whose words state none.
  later_numbers: List<Number>,
}

// Whether it has a range, or may turn out to.
pub spec fn Citation.may_have_range(self) -> Bool {
  @splits_dashes_from is not none or any item in @items { item is :range(_, _) }
}

// Whether its numbers lie from here on, and so does a sign of any range.
pub spec fn Citation.shows_from(self, text: [u8], from: Int) -> Bool {
  (every item in @items {
    from <= item.first().span.start and item.last().span.end <= text.size
  }) and if @may_have_range() { has_sign(text, from) }
}

// Whether a unit follows a number that has its own marker, as in "under this section 30 days".
pub fn Citation.may_be_quantity(self, text: Str) -> Bool {
  @items.any(item => quantities.is_quantity(text, item.last().span.start))
}

// Whether it's like the § 104 of "42 U.S.C. § 1983 or § 104", which may be of either title.
pub fn Citation.is_later_without_title(self) -> Bool {
  @earlier_title is not none and @marker is not none and not @scope.states_title()
}

// Returns the citations that lie wholly within this part of the text, in order. `labels` are those
// that start paragraphs.
pub fn find_all(
  whole_text: Str,
  within: Span,
  order: Order = :whole,
  labels: [Span] = [],
) -> List<Citation> {
  claim every found in result {
    within.start <= found.span.start <= found.span.end <= within.end
  }

  claim every i in 0..result.size {
    every j in i + 1..result.size { result[i].span.end <= result[j].span.start }
  }

  claim if numbers.is_clean_cut(whole_text, within.end) {
    every found in result {
      every item in found.items { item.is_whole_in(whole_text) }
    }
  }

  claim every found in result {
    found.shows_from(whole_text.bytes[..within.end], within.start)
  }

  // No plain citation is stepped over, whatever comes before it.
  claim every start in within.start..within.end {
    if markers.is_plain_citation(whole_text.bytes[..within.end], start) {
      any found in result { found.span.start <= start < found.span.end }
    }
  }

  text = whole_text[..within.end]
  closings = prose.closings(text, within.start)
  var found = List<Citation>(), at = within.start
  var dividers = List<Int>()                // those that lie ahead, with the nearest last
  var resumptions = Map<Int, Resumption>()  // where lists go on
  var subsections_end = at
  while at < text.size {
    invariant within.start <= at
    invariant every earlier in found {
      within.start <= earlier.span.start <= earlier.span.end <= min(at, within.end)
    }

    invariant every divider in dividers {
      divider < text.size and markers.is_cut_point(text, divider)
    }

    invariant every _, resumption in resumptions {
      if resumption.marking.splits_dashes { has_sign(text, within.start) }
    }

    invariant every start in within.start..at {
      if markers.is_plain_citation(text, start) {
        any earlier in found { earlier.span.start <= start < earlier.span.end }
      }
    }

    while dividers.last() is some(passed) and passed <= at { _ = dividers.pop() }
    part = text[..(dividers.last() else text.size)]
    prove if markers.is_plain_citation(text, at) { markers.is_plain_citation(part, at) }

    is_alone = at < subsections_end and subsections.after_dashed_labels(text, at) is not none
    var phrase = phrases.read(part, order, at, resumptions, is_alone)
      else phrases.read_after_act(part, order, at, resumptions) else {
        subsections_end = subsections.after_labels(part, at) else subsections_end

        // Stepping over a whole token keeps 12-104 from being found in 112-104 or A-12-104.
        at = if is_word_at(text, at) { numbers.token_end(text, at) } else { at + 1 }
        continue
      }

    places = cuts.find_all(part, labels, phrase)
    if not places.is_empty() {
      // Read it again, a part at a time.
      dividers.extend(places.reversed())
      continue
    }

    // Where a cut follows a label's period, that only seemed to end the sentence.
    if phrase.ends_before_own_period(text) {
      phrase.span.end += 1
      phrase.list.span.end += 1
    }

    at = phrase.span.end
    sequel = surroundings.read_sequel(text, closings, phrase)
    resumption = Resumption {
      head: phrase.resumption?.head else found.size,
      title_in_front: phrase.title_in_front(),
      marking: phrase.list.last_marking(),
    }

    for start in surroundings.resumption_starts(text, phrase, sequel) {
      if not paragraphs.within(labels, Span { start, end: start + 1 }).is_empty() { continue }
      resumptions[start] = resumption
    }

    if phrase.list.ending is :next_citation(start) {
      resumptions[start] = Resumption { ..resumption, last_semicolon: phrase.list.last_semicolon }
    }

    citation = Citation {
      span: phrase.span,
      marker: phrase.marker,
      list: phrase.list.span,
      items: phrase.list.items,
      is_choice: phrase.list.is_choice(),
      has_loose_number: phrase.has_loose_number(),
      splits_dashes_from: phrase.list.splits_dashes_from(),
      scope: surroundings.scope_of(text, phrase, sequel),
      earlier_title: if sequel.overrules_earlier_title { none } else { phrase.earlier_title() },
      follows_act: phrase.follows_act,
      later_numbers: [],
    }

    if citation.earlier_title is not none and not citation.scope.states_title() {
      found[resumption.head].later_numbers.push(citation.items[0].first().number)
    }

    found.push(citation)
  }

  found
}
