// Recognizes citations of sections, whatever they cite. This module knows nothing of the table.
import ./cuts
import ./dotted
import ./joints
import ./lists
import ./markers { Marker, Marking, read_marker }
import ./mentions { Item }
import ./numbers { Number, Order, after_number }
import ./paragraphs
import ./pinpoints
import ./prose { Span, is_digit_at, is_word_at, skip_space }
import ./quantities
import ./scopes { Scope }
import ./signs { has_sign }
import ./subsections
import ./surroundings

// Where the next citation of a list with a title in front begins, and how far the list's semicolons
// are known to reach.
pub data Rest { start: Int, last_semicolon: Int }

pub data Citation {
  span: Span,
  marker: Marker?,
  list: Span,  // the numbers and the words between them
  items: List<Item>,
  is_choice: Bool,           // whether they're joined by "or"
  has_loose_number: Bool,    // one that may be no section, as in "section 110, 30 feet"
  has_plural: Bool,          // whether any of its markers is plural
  splits_dashes_from: Int?,  // where a number such as 103-105 may begin to be a range

  // Where to divide it, if it's really several, as "section 104, section 105 applies" is.
  // `find_all` does that. Any semicolons after it that divide no list are here too, so that a long
  // run of them is looked along only once.
  dividers: List<Int>,
  rest: Rest?,
  scope: Scope = Scope {},
  earlier_title: Number? = none,  // the 12 of "12 U.S.C. § 103 or § 104", for its second part
  follows_act: Bool = false,      // as in the history note "ch. 646, § 104"

  // After a title in front, the first number of each later citation whose words state none.
  later_numbers: List<Number> = [],
}

// Whether its numbers are whole, and would be so in each of its parts.
spec fn Citation.is_whole_in(self, text: [u8]) -> Bool {
  (every item in @items { item.is_whole_in(text) })
    and every at in @dividers { at + 1 < text.size and markers.is_cut_point(text, at) }
}

// Whether it has a range, or may turn out to.
pub spec fn Citation.may_have_range(self) -> Bool {
  @splits_dashes_from is not none or any item in @items { item is :range(_, _) }
}

// Whether its numbers lie from here on, and so does a sign of any range.
pub spec fn Citation.shows_from(self, text: [u8], from: Int) -> Bool {
  (every item in @items {
    from <= item.first().span.start and item.last().span.end <= text.size
  }) and if @may_have_range() { has_sign(text, from) }
}

// Whether a unit follows a number that has its own marker, as in "under this section 30 days".
pub fn Citation.may_be_quantity(self, text: Str) -> Bool {
  @items.any(item => quantities.is_quantity(text, item.last().span.start))
}

// Returns the title in front of it, or else of the list that it goes on with.
pub fn Citation.title_in_front(self) -> Number? {
  if @scope.title is :named(title, number) and number.start < @list.start { return title }
  @earlier_title
}

// Whether it's like the § 104 of "42 U.S.C. § 1983 or § 104", which may be of either title.
pub fn Citation.is_later_without_title(self) -> Bool {
  @earlier_title is not none and @marker is not none and not @scope.states_title()
}

// What the words before some numbers say about their list.
data Lead {
  resumes: Bool = false,  // whether they go on with the list of an earlier citation
  has_title: Bool = false,
  may_be_labels: Bool = false,  // as in "subsections 1-3 and 5", where only 1-3 could be a section
  last_semicolon: Int = 0,
}

// Reads the numbers that begin here, and what joins them. After a title in front, it stops at a
// marker that begins another citation.
fn read_list(
  text: Str,
  order: Order,
  start: Int,
  marker: Marker?,
  first_marking: Marking,
  lead: Lead,
) -> Citation? {
  claim if result is some(found) {
    start <= found.list.end <= text.size and found.is_whole_in(text)
  }

  claim if result is some(found) {
    found.marker == marker
      and is_digit_at(text, start)
      and every item in found.items { start <= item.first().span.start }
  }

  claim if result is some(found) and found.may_have_range() {
    first_marking is :plural | :code_name or has_sign(text, start)
  }

  claim if text.get(start - 1) == ' ' and is_digit_at(text, start) { result is not none }

  list = try if lead.may_be_labels {
    lists.read_first(text, order, start, first_marking)
  } else {
    lists.read(text, order, start, first_marking, lead.has_title, lead.last_semicolon)
  }

  // Commas are in doubt only after a singular marker or an earlier citation.
  doubts_commas = if marker is some(own) { own.marking is :singular } else { lead.resumes }
  var dividers: List<Int> = if doubts_commas { list.commas_before_markers() } else { [] }
  var rest: Rest? = none
  match list.ending {
    :plain => {}
    :next_citation(next) => rest = Rest { start: next, last_semicolon: list.last_semicolon }
    :stray_semicolons(semicolons) => dividers.extend(semicolons)
  }

  Citation {
    span: Span { start: marker?.span.start else start, end: list.span.end },
    marker,
    list: list.span,
    is_choice: list.is_choice(),
    has_loose_number: doubts_commas and list.has_loose_number(),
    has_plural: list.last_marking() is :plural,
    splits_dashes_from: list.splits_dashes_from(),
    items: list.items,
    dividers,
    rest,
  }
}

fn read_marked_list(text: Str, order: Order, at: Int, lead: Lead) -> Citation? {
  claim if result is some(found) { found.is_whole_in(text) and found.shows_from(text, at) }

  claim if markers.is_plain_citation(text, at) { result is not none }

  marker = try read_marker(text, at)
  start = skip_space(text, marker.span.end)
  citation = try read_list(text, order, start, marker, marker.marking, lead)
  proof signs.leads_directly(text, marker.span.end, start, signs.max_fillers)
  citation
}

// Some codes cite with no marker, as in "under 12-104". That takes a number with a dash, unless it
// goes on with the list of an earlier citation.
fn read_bare_list(text: Str, order: Order, at: Int, lead: Lead) -> Citation? {
  number = Span { start: at, end: try after_number(text, at) }
  has_dash = not numbers.dashes_in(text, number).is_empty()
  if not has_dash and not lead.resumes { return none }
  marking: Marking = if lead.resumes { :singular } else { :unmarked }
  citation = try read_list(text, order, at, none, marking, Lead { ..lead, resumes: not has_dash })
  Citation { ..citation, has_loose_number: lead.resumes }
}

// Reads "12 U.S.C. § 104" or "12 U.S.C. 104". In "unlike 42 U.S.C., section 104 of this title", the
// code's name is no part of the citation.
fn read_after_code(text: Str, order: Order, at: Int) -> Citation? {
  claim if result is some(found) { at == found.span.start <= found.span.end <= text.size }
  claim if result is some(found) { found.is_whole_in(text) and found.shows_from(text, at) }

  (scope, next) = try scopes.read_code_prefix(text, at)

  // The 1990 of "1990 Ch. 12, § 104" is a year, and not a title.
  if scopes.after_act(text, skip_space(text, numbers.token_end(text, at))) is not none {
    return none
  }

  lead = Lead { has_title: scope.title is :named(_, _) }
  marking: Marking = if lead.has_title { :code_name } else { :unmarked }
  citation = try (read_marked_list(text, order, next, lead)
    else read_list(text, order, next, none, marking, lead))
  if text[at..next].has(',') and scopes.is_before_stated_title(text, citation.list.end) {
    return none
  }

  Citation { ..citation, span: Span { start: at, end: citation.list.end }, scope }
}

// Reads "Title 12, section 104". In "under title 5, section 104 of this title applies", the first
// title is no part of the citation.
fn read_after_title(text: Str, order: Order, at: Int) -> Citation? {
  claim if result is some(found) { at == found.span.start <= found.span.end <= text.size }
  claim if result is some(found) { found.is_whole_in(text) and found.shows_from(text, at) }

  (scope, next) = try scopes.read_title_prefix(text, at)
  citation = try read_marked_list(text, order, next, Lead { has_title: true })
  (suffix, _) = scopes.read_suffix(text, citation.list.end)
  if suffix.states_title() { return none }
  Citation {
    ..citation,
    span: Span { start: at, end: citation.list.end },
    scope: Scope { ..scope, names_law: suffix.names_law },
  }
}

fn read_citation(text: Str, order: Order, at: Int, lead: Lead = Lead {}) -> Citation? {
  claim if result is some(found) { at == found.span.start <= found.span.end <= text.size }
  claim if result is some(found) { found.is_whole_in(text) and found.shows_from(text, at) }

  claim if result is not none { at < text.size }
  claim if markers.is_plain_citation(text, at) { result is not none }

  // This only saves time. 0xc2 is the first byte of §.
  if text.get(at) is not some('0'..='9' | 's' | 'S' | 't' | 'T' | 0xc2) { return none }
  if is_digit_at(text, at) and numbers.joined_byte(text, at) is not none { return none }
  if (read_after_code(text, order, at) else read_after_title(text, order, at)) is some(whole) {
    return whole
  }

  citation =
    try (read_marked_list(text, order, at, lead) else read_bare_list(text, order, at, lead))
  (scope, end) = scopes.read_suffix(text, citation.list.end)
  Citation { ..citation, span: Span { start: at, end }, scope }
}

// Reads "ch. 646, § 104". The act's own number is no part of the citation.
fn read_after_act(text: Str, order: Order, at: Int) -> Citation? {
  claim if result is some(found) {
    at <= found.span.start <= found.span.end <= text.size
      and found.span.start < text.size
      and prose.passes_no_marker(text, at, found.span.start)
  }

  claim if result is some(found) { found.is_whole_in(text) and found.shows_from(text, at) }

  citation = try read_citation(text, order, try scopes.after_act(text, at))
  Citation { ..citation, follows_act: true }
}

// Whether each number means the same without those before it, their marker or a title of the list.
fn Citation.is_plain_list(self, text: Str) -> Bool {
  @scope.title is :unstated | :this_title and @items.all(item => match item {
    :single(only) => not only.number.has_dash()
    :range(first, last) => not first.number.has_dash()
      and not last.number.has_dash()
      and not text[first.pinpoint.end..last.span.start].has('-')
  })
}

// Returns where to divide it so that "(see s. 3)" interrupts it, as "(see § 3)" does. It stays
// whole if that could lose one of its own sections, as in "sections 101 (see s. 3) through 110".
fn Citation.remark_dividers(self, text: Str) -> List<Int> {
  claim every at in result { text.get(at) is some('(' | '[') }

  var dividers = List<Int>(), is_inside_list = false
  for item in @items {
    if item is :range(first, _) and cuts.remark_opening(text, first) is not none { return [] }
    dividers.push(cuts.remark_opening(text, item.last()) else continue)
    end = item.last().pinpoint.end
    if end == @list.end and (@rest is none or joints.semicolon_at(text, end) is none) { break }
    has_marker = read_marker(text, joints.skip_joint(text, end)) is not none
    if not has_marker and joints.number_after_conjunction(text, end) is none { return [] }
    is_inside_list = true
  }

  if is_inside_list and not @is_plain_list(text) { [] } else { dividers }
}

// Whether it ends with the a of "§ 104(1)a., § 105".
fn Citation.ends_before_own_period(self, text: Str) -> Bool {
  claim if result { @span.end < text.size }

  text.get(@span.end) == '.'
    and @items.last() is some(item)
    and item.last().pinpoint.end == @span.end
    and dotted.has_own_period(text, @span.end)
    and pinpoints.pinpoint_end(text, item.last().span.end) > @span.end
}

// What a list that goes on keeps from its earlier part.
data Resumption {
  title_in_front: Number?,
  first: Int,  // the index of the citation that begins the list
  has_plural: Bool,
  splits_dashes: Bool = false,
  last_semicolon: Int = 0,
}

fn lead_at(text: Str, resumptions: Map<Int, Resumption>, at: Int) -> Lead {
  // This only saves time.
  if text.get(at) is not some('0'..='9' | 's' | 'S' | 0xc2) { return Lead {} }
  Resumption { title_in_front, last_semicolon, .. } = resumptions.get(at) else return Lead {}
  Lead { resumes: true, has_title: title_in_front is not none, last_semicolon }
}

// Returns the citations that lie wholly within this part of the text, in order. `labels` are those
// that start paragraphs.
pub fn find_all(
  whole_text: Str,
  within: Span,
  order: Order = :whole,
  labels: [Span] = [],
) -> List<Citation> {
  claim every found in result {
    within.start <= found.span.start <= found.span.end <= within.end
  }

  claim every i in 0..result.size {
    every j in i + 1..result.size { result[i].span.end <= result[j].span.start }
  }

  claim if numbers.is_clean_cut(whole_text, within.end) {
    every found in result {
      every item in found.items { item.is_whole_in(whole_text) }
    }
  }

  claim every found in result {
    found.shows_from(whole_text.bytes[..within.end], within.start)
  }

  // No plain citation is stepped over, whatever comes before it.
  claim every start in within.start..within.end {
    if markers.is_plain_citation(whole_text.bytes[..within.end], start) {
      any found in result { found.span.start <= start < found.span.end }
    }
  }

  text = whole_text[..within.end]
  closings = prose.closings(text, within.start)
  var found = List<Citation>(), at = within.start
  var dividers = List<Int>()                // those that lie ahead, with the nearest last
  var resumptions = Map<Int, Resumption>()  // where lists go on
  var subsections_end = at
  while at < text.size {
    invariant within.start <= at
    invariant every earlier in found {
      within.start <= earlier.span.start <= earlier.span.end <= min(at, within.end)
    }

    invariant every divider in dividers {
      divider < text.size and markers.is_cut_point(text, divider)
    }

    invariant every _, resumption in resumptions {
      if resumption.splits_dashes { has_sign(text, within.start) }
    }

    invariant every start in within.start..at {
      if markers.is_plain_citation(text, start) {
        any earlier in found { earlier.span.start <= start < earlier.span.end }
      }
    }

    while dividers.last() is some(passed) and passed <= at { _ = dividers.pop() }
    part = text[..(dividers.last() else text.size)]
    prove if markers.is_plain_citation(text, at) { markers.is_plain_citation(part, at) }

    var lead = lead_at(text, resumptions, at)
    lead.may_be_labels =
      at < subsections_end and subsections.after_dashed_labels(text, at) is not none
    citation = read_citation(part, order, at, lead) else read_after_act(part, order, at) else {
      subsections_end = subsections.after_labels(part, at) else subsections_end

      // Stepping over a whole token keeps 12-104 from being found in 112-104 or A-12-104.
      at = if is_word_at(text, at) { numbers.token_end(text, at) } else { at + 1 }
      continue
    }

    prove every item in citation.items {
      if numbers.is_clean_cut(whole_text, within.end) { item.is_whole_in(whole_text) }
    } by {
      mentions.stays_whole(item, whole_text, part.size)
    }

    prove citation.shows_from(text, within.start) by {
      signs.still_has_sign(text, part.size, within.start)
    }

    var places = cuts.above_paragraphs(part, labels, citation.span)
    if places.is_empty() { places = citation.dividers }
    if places.is_empty() { places = citation.remark_dividers(part) }
    if not places.is_empty() {
      // Read it again, a part at a time.
      dividers.extend(places.reversed())
      continue
    }

    resumed = resumptions.get(citation.marker?.span.start else citation.list.start)
    has_plural = citation.has_plural or resumed?.has_plural == true
    var placed = Citation { ..citation, earlier_title: resumed?.title_in_front }

    // Where a divider follows a label's period, that only seemed to end the sentence.
    if citation.ends_before_own_period(text) {
      placed.span.end += 1
      placed.list.end += 1
    }

    at = placed.span.end
    if citation.marker is none and resumed?.splits_dashes == true {
      placed.splits_dashes_from = citation.list.start
    }

    (title_in_front, first) = (placed.title_in_front(), resumed?.first else found.size)
    sequel = surroundings.read_sequel(text, closings, placed)
    for start in surroundings.resumptions(text, placed, sequel, has_plural) {
      if not paragraphs.within(labels, Span { start, end: start + 1 }).is_empty() { continue }
      splits_dashes = placed.splits_dashes_from is not none
      resumptions[start] = Resumption { title_in_front, first, has_plural, splits_dashes }
    }

    if placed.rest is some(Rest { start, last_semicolon }) {
      resumptions[start] = Resumption { title_in_front, first, has_plural, last_semicolon }
    }

    placed.scope = surroundings.scope_of(text, placed, sequel)
    if sequel.overrules_earlier_title { placed.earlier_title = none }
    if placed.earlier_title is not none and not placed.scope.states_title() {
      found[first].later_numbers.push(placed.items[0].first().number)
    }

    found.push(placed)
  }

  found
}
