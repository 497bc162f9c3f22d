// Reads the words of one citation: its list, its marker, and a title before or after them.
import ./dotted
import ./lists { NumberList }
import ./markers { Marker, Marking, read_marker }
import ./numbers { Number, Order, after_number }
import ./pinpoints
import ./prose { Span, is_digit_at, skip_space }
import ./scopes { Scope }
import ./signs { has_sign }

// What a list keeps when it goes on in a later citation.
pub data Resumption {
  head: Int,  // the index of the citation that begins the list
  title_in_front: Number?,
  marking: Marking,         // of the last number so far
  last_semicolon: Int = 0,  // how far its semicolons are known to reach
}

// They're kept by the position of the marker or the number that each list goes on at.
pub type Resumptions = Map<Int, Resumption>

// A citation as its own words give it. It may yet have to be cut, or the words around it may add to
// its scope.
pub data Phrase {
  span: Span,
  marker: Marker?,
  list: NumberList,
  resumption: Resumption? = none,  // of the list that it goes on with
  doubts_commas: Bool = false,     // whether a comma alone may not mean a list
  scope: Scope = Scope {},
  follows_act: Bool = false,
}

// Whether its numbers are whole, and lie from here on.
pub spec fn Phrase.is_read_from(self, text: [u8], from: Int) -> Bool {
  from <= @list.span.start and @list.is_whole_in(text)
}

// Whether there's a sign of any range that it may have, from here on.
pub spec fn Phrase.has_sign_from(self, text: [u8], from: Int) -> Bool {
  if @list.may_have_range() { has_sign(text, from) }
}

// Whether a list that goes on may have a range with no further sign.
pub spec fn any_splits_dashes(resumptions: Resumptions) -> Bool {
  any _, resumption in resumptions { resumption.marking.splits_dashes }
}

// The 12 of "12 U.S.C. § 103 or § 104", for its second part.
pub fn Phrase.earlier_title(self) -> Number? { @resumption?.title_in_front }

// Returns the title in front of it, or else of the list that it goes on with.
pub fn Phrase.title_in_front(self) -> Number? {
  if @scope.title is :named(title, number) and number.start < @list.span.start { return title }
  @earlier_title()
}

// Whether one of its numbers may be no section, as in "section 110, 30 feet". So may any that goes
// on with a list, and has no marker.
pub fn Phrase.has_loose_number(self) -> Bool {
  if @marker is none {
    @resumption is not none
  } else {
    @doubts_commas and @list.has_loose_number()
  }
}

// Reads "section 104". `has_title` says that it has a title of its own in front.
fn read_marked(
  text: Str,
  order: Order,
  at: Int,
  resumptions: Resumptions,
  has_title: Bool = false,
) -> Phrase? {
  claim if result is some(found) {
    found.is_read_from(text, at) and found.has_sign_from(text, at)
  }

  claim if markers.is_plain_citation(text, at) { result is not none }

  marker = try read_marker(text, at)
  start = skip_space(text, marker.span.end)
  resumption = resumptions.get(at)
  list = try lists.read(
    text,
    order,
    start,
    markers.resumed(marker.marking, resumption?.marking else :unmarked),
    has_title or resumption?.title_in_front is not none,
    resumption?.last_semicolon else 0,
  )

  proof signs.leads_directly(text, marker.span.end, start, signs.max_fillers)
  span = Span { start: at, end: list.span.end }
  Phrase { span, marker, list, resumption, doubts_commas: marker.marking is :singular }
}

// Some codes cite with no marker, as in "under 12-104". That takes a number with a dash, unless it
// goes on with the list of an earlier citation.
fn read_bare(
  text: Str,
  order: Order,
  at: Int,
  resumptions: Resumptions,
  is_alone: Bool,
) -> Phrase? {
  number = Span { start: at, end: try after_number(text, at) }
  has_dash = not numbers.dashes_in(text, number).is_empty()
  resumption = resumptions.get(at)
  if not has_dash and resumption is none { return none }
  marking = resumption.map(it => markers.resumed(:unmarked, it.marking)) else :unmarked
  list = try if is_alone {
    lists.read_first(text, order, at, marking)
  } else {
    lists.read(text, order, at, marking, has_title: resumption?.title_in_front is not none)
  }

  Phrase { span: list.span, marker: none, list, resumption, doubts_commas: not has_dash }
}

// Reads "12 U.S.C. § 104" or "12 U.S.C. 104". In "unlike 42 U.S.C., section 104 of this title", the
// code's name is no part of the citation.
fn read_after_code(text: Str, order: Order, at: Int, resumptions: Resumptions) -> Phrase? {
  claim if result is some(found) { at == found.span.start <= found.span.end <= text.size }
  claim if result is some(found) {
    found.is_read_from(text, at) and found.has_sign_from(text, at)
  }

  (scope, next) = try scopes.read_code_prefix(text, at)

  // The 1990 of "1990 Ch. 12, § 104" is a year, and not a title.
  if scopes.after_act(text, skip_space(text, numbers.token_end(text, at))) is not none {
    return none
  }

  has_title = scope.states_title()
  marking: Marking = if has_title { :code_name } else { :unmarked }
  phrase = try (read_marked(text, order, next, resumptions, has_title)
    else lists.read(text, order, next, marking, has_title)
      .map(list => Phrase { span: list.span, marker: none, list }))
  if text[at..next].has(',') and scopes.is_before_stated_title(text, phrase.span.end) {
    return none
  }

  Phrase { ..phrase, span: Span { start: at, end: phrase.span.end }, scope }
}

// Reads "Title 12, section 104". In "under title 5, section 104 of this title applies", the first
// title is no part of the citation.
fn read_after_title(text: Str, order: Order, at: Int, resumptions: Resumptions) -> Phrase? {
  claim if result is some(found) { at == found.span.start <= found.span.end <= text.size }
  claim if result is some(found) {
    found.is_read_from(text, at) and found.has_sign_from(text, at)
  }

  (scope, next) = try scopes.read_title_prefix(text, at)
  phrase = try read_marked(text, order, next, resumptions, has_title: true)
  (suffix, _) = scopes.read_suffix(text, phrase.span.end)
  if suffix.states_title() { return none }
  Phrase {
    ..phrase,
    span: Span { start: at, end: phrase.span.end },
    scope: Scope { ..scope, names_law: suffix.names_law },
  }
}

// Reads the citation that begins here. `is_alone` says that a number with no marker begins no list,
// as in "subsections 1-3 and 5", where only 1-3 could be a section.
pub fn read(text: Str, order: Order, at: Int, resumptions: Resumptions, is_alone: Bool) -> Phrase? {
  claim if result is some(found) { at == found.span.start <= found.span.end <= text.size }
  claim if result is some(found) {
    found.is_read_from(text, at)
      and (found.has_sign_from(text, at) or any_splits_dashes(resumptions))
  }

  claim if result is not none { at < text.size }
  claim if markers.is_plain_citation(text, at) { result is not none }

  // This only saves time. 0xc2 is the first byte of §.
  if text.get(at) is not some('0'..='9' | 's' | 'S' | 't' | 'T' | 0xc2) { return none }
  if is_digit_at(text, at) and numbers.joined_byte(text, at) is not none { return none }
  if read_after_code(text, order, at, resumptions) is some(whole) { return whole }
  if read_after_title(text, order, at, resumptions) is some(whole) { return whole }

  phrase = try (read_marked(text, order, at, resumptions)
    else read_bare(text, order, at, resumptions, is_alone))
  (scope, end) = scopes.read_suffix(text, phrase.span.end)
  Phrase { ..phrase, span: Span { start: at, end }, scope }
}

// Reads "ch. 646, § 104". The act's own number is no part of the citation.
pub fn read_after_act(text: Str, order: Order, at: Int, resumptions: Resumptions) -> Phrase? {
  claim if result is some(found) {
    at <= found.span.start <= found.span.end <= text.size
      and found.span.start < text.size
      and prose.passes_no_marker(text, at, found.span.start)
  }

  claim if result is some(found) {
    found.is_read_from(text, at)
      and (found.has_sign_from(text, at) or any_splits_dashes(resumptions))
  }

  phrase = try read(text, order, try scopes.after_act(text, at), resumptions, is_alone: false)
  Phrase { ..phrase, follows_act: true }
}

// Whether it ends with the a of "§ 104(1)a., § 105".
fn Phrase.ends_before_own_period(self, text: Str) -> Bool {
  claim if result { @span.end < text.size }

  if text.get(@span.end) != '.' { return false }
  last = @list.last_item().last()
  last.pinpoint.end == @span.end
    and dotted.has_own_period(text, @span.end)
    and pinpoints.pinpoint_end(text, last.span.end) > @span.end
}

// A phrase that was read up to a cut may lack its last period, which only seemed to end the
// sentence.
pub fn Phrase.with_own_period(take self, text: Str) -> Phrase {
  if @ends_before_own_period(text) {
    @span.end += 1
    @list.span.end += 1
  }

  self
}
