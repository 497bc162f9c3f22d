// Reads the words around a citation that bear on it, though its offsets don't cover them.
import ./joints
import ./markers
import ./paragraphs
import ./phrases { Phrase }
import ./pinpoints
import ./prose { Span, skip_comma, skip_space }
import ./scopes { Scope }

// Reads parentheses that hold another citation, with any pinpoints and remarks beside them.
// `closings` says where each pair ends, since looking from each citation would take quadratic time.
fn after_interruption(text: Str, closings: Map<Int, Int>, at: Int) -> Int? {
  var end = pinpoints.pinpoint_end(text, at)
  while closings.get(skip_space(text, end)) is some(closing) {
    end = pinpoints.pinpoint_end(text, closing)
  }

  if markers.first_in(text, Span { start: at, end }) is none { none } else { end }
}

// What follows a citation: any parentheses that interrupt it, and any words about its title.
pub data Sequel {
  scope: Scope,
  interruption_end: Int?,
  end: Int,

  // The "of this title" of "12 U.S.C. § 103 or § 104 (see § 3) of this title" does.
  overrules_earlier_title: Bool = false,
}

pub fn read_sequel(text: Str, closings: Map<Int, Int>, phrase: Phrase) -> Sequel {
  interruption_end = after_interruption(text, closings, phrase.span.end)

  // The ", § 105," of "12 U.S.C. § 103, § 104, § 105, of title 30" is no remark on § 104.
  own_end = interruption_end else phrase.span.end
  if phrase.title_in_front() is not none and markers.marker_after_joint(text, own_end) is not none {
    return Sequel { scope: Scope {}, interruption_end, end: own_end }
  }

  may_share_title = phrase.earlier_title() is not none
    and phrase.marker is not none
    and not phrase.scope.states_title()
  if may_share_title and scopes.after_this_title(text, own_end) is some(end) {
    return Sequel { scope: Scope {}, interruption_end, end, overrules_earlier_title: true }
  }

  (scope, end) = match interruption_end {
    some(next) => scopes.read_cut_off_title(text, next)
    none => scopes.read_later_title(text, phrase.span.end)
  }

  Sequel { scope, interruption_end, end }
}

// A title that the citation states itself always stands.
pub fn scope_of(text: Str, phrase: Phrase, sequel: Sequel) -> Scope {
  claim if phrase.scope.title is not :unstated { result.title == phrase.scope.title }

  var scope = phrase.scope
  if scope.title is :unstated {
    scope = Scope { ..sequel.scope, names_division: scope.names_division }
  }

  if scopes.is_after_law(text, phrase.span.start) { scope.note_law() }
  scope
}

// Whether it ends with words such as "of title 30" or "of this code", and not "of chapter 3".
fn ends_with_title(text: Str, phrase: Phrase) -> Bool {
  phrase.span.end > phrase.list.span.end
    and (phrase.scope.title is not :unstated
      or prose.after_words(text, skip_comma(text, phrase.list.span.end), "of this") is not none)
}

// Returns where the 104 of "section 101 of title 30 or 104" or "§§ 101 (see § 3) and 104" begins.
// After a plural marker, a comma does for the "and" of the second. There may be one of each, as in
// "§§ 101 (see § 3), 104 as amended, of title 30 or 105". A list with a title in front goes on
// at a marker too. None goes on at a paragraph's label.
pub fn resumption_starts(text: Str, labels: [Span], phrase: Phrase, sequel: Sequel) -> List<Int> {
  var starts = List<Int>()
  if phrase.list.last_marking().has_plural
      and sequel.interruption_end is some(end)
      and joints.number_after_comma(text, end) is some(start) {
    starts.push(start)
  }

  is_cut_off = sequel.end > phrase.span.end or ends_with_title(text, phrase)
  if is_cut_off and joints.number_after_conjunction(text, sequel.end) is some(start) {
    starts.push(start)
  }

  if phrase.title_in_front() is not none {
    (_, end) = scopes.read_suffix(text, sequel.end)  // as in "Title 30, section 7 of this code"
    if markers.marker_after_joint(text, end) is some(start) { starts.push(start) }
  }

  starts.retain(start => paragraphs.within(labels, Span { start, end: start + 1 }).is_empty())
  starts
}
