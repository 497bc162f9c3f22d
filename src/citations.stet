// Recognizes citations of sections, whatever they cite. This module knows nothing of the table.
//
// It's the top of the reader, whose modules each import only those named after them here:
// - scanner steps through a passage
// - cuts and surroundings say where a phrase is cut, and what the words around it add
// - phrases reads one citation's own words
// - lists, ranges and mentions read its numbers
// - pinpoints, dotted and parentheses read what follows each number
// - markers, subsections, joints and quantities read the words before and between the numbers
// - paragraphs, scopes, signs, numbers and prose read no citation
import ./markers { Marker }
import ./mentions { Item }
import ./numbers { Number, Order }
import ./phrases { Phrase }
import ./prose { Span }
import ./scanner { Scanner }
import ./scopes { Scope }
import ./signs { has_sign }
import ./surroundings { Sequel }

pub data Citation {
  span: Span,
  marker: Marker?,
  list: Span,  // the numbers and the words between them
  items: List<Item>,
  is_choice: Bool,           // whether they're joined by "or"
  has_loose_number: Bool,    // one that may be no section, as in "section 110, 30 feet"
  splits_dashes_from: Int?,  // where a number such as 103-105 may begin to be a range
  scope: Scope,
  earlier_title: Number?,  // the 12 of "12 U.S.C. § 103 or § 104", for its second part
  follows_act: Bool,       // as in the history note "ch. 646, § 104"
  head: Int?,              // the index of the citation that begins the list that it goes on with
}

// Whether it has a range, or may turn out to.
pub spec fn Citation.may_have_range(self) -> Bool {
  @splits_dashes_from is not none or any item in @items { item is :range(_, _) }
}

// Whether its numbers lie from here on, and so does a sign of any range.
pub spec fn Citation.shows_from(self, text: [u8], from: Int) -> Bool {
  (every item in @items {
    from <= item.first().span.start and item.last().span.end <= text.size
  }) and if @may_have_range() { has_sign(text, from) }
}

fn citation_of(text: Str, take phrase: Phrase, sequel: Sequel) -> Citation {
  Citation {
    span: phrase.span,
    marker: phrase.marker,
    list: phrase.list.span,
    is_choice: phrase.list.is_choice(),
    has_loose_number: phrase.has_loose_number(),
    splits_dashes_from: phrase.list.splits_dashes_from(),
    scope: surroundings.scope_of(text, phrase, sequel),
    earlier_title: if sequel.overrules_earlier_title { none } else { phrase.earlier_title() },
    follows_act: phrase.follows_act,
    head: phrase.resumption?.head,
    items: phrase.list.items,
  }
}

// Returns the citations that lie wholly within this part of the text, in order.
pub fn find_all(
  whole_text: Str,
  within: Span,
  order: Order = :whole,
  paragraph_labels: [Span] = [],
) -> List<Citation> {
  claim every found in result {
    within.start <= found.span.start <= found.span.end <= within.end
  }

  claim every i in 0..result.size {
    every j in i + 1..result.size { result[i].span.end <= result[j].span.start }
  }

  claim if numbers.is_clean_cut(whole_text, within.end) {
    every found in result {
      every item in found.items { item.is_whole_in(whole_text) }
    }
  }

  claim every found in result {
    found.shows_from(whole_text.bytes[..within.end], within.start)
  }

  // No plain citation is stepped over, whatever comes before it.
  claim every start in within.start..within.end {
    if markers.is_plain_citation(whole_text.bytes[..within.end], start) {
      any found in result { found.span.start <= start < found.span.end }
    }
  }

  text = whole_text[..within.end]
  var scanner = Scanner(text, within.start, order, paragraph_labels), found = List<Citation>()
  loop {
    invariant scanner.text == text and scanner.start == within.start
    invariant every earlier in found {
      within.start <= earlier.span.start <= earlier.span.end <= min(scanner.at, within.end)
    }

    invariant every start in within.start..scanner.at {
      if markers.is_plain_citation(text, start) {
        any earlier in found { earlier.span.start <= start < earlier.span.end }
      }
    }

    (phrase, sequel) = scanner.next() else return found
    prove every item in phrase.list.items {
      if numbers.is_clean_cut(whole_text, within.end) { item.is_whole_in(whole_text) }
    } by {
      mentions.stays_whole(item, whole_text, within.end)
    }

    found.push(citation_of(text, phrase, sequel))
  }
}
