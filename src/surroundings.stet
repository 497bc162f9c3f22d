// Reads the words around a citation that bear on it, though its offsets don't cover them.
import ./citations { Citation }
import ./prose { Span, skip_space }
import ./scopes { Scope }

// Reads parentheses that hold another citation, with any labels and remarks beside them.
// `closings` says where each pair ends, since looking from each citation would take quadratic time.
fn after_interruption(text: Str, closings: Map<Int, Int>, at: Int) -> Int? {
  var end = citations.pinpoint_end(text, at)
  while closings.get(skip_space(text, end)) is some(closing) {
    end = citations.pinpoint_end(text, closing)
  }

  if citations.first_in(text, Span { start: at, end }) is none { none } else { end }
}

// What follows a citation: any parentheses that interrupt it, and any words about its title.
pub data Sequel { scope: Scope, end: Int }

pub fn read_sequel(text: Str, closings: Map<Int, Int>, citation: Citation) -> Sequel {
  (scope, end) = match after_interruption(text, closings, citation.span.end) {
    some(next) => scopes.read_cut_off_title(text, next)
    none => scopes.read_later_title(text, citation.span.end)
  }

  Sequel { scope, end }
}

// A title that the citation states itself always stands.
pub fn scope_of(text: Str, citation: Citation, sequel: Sequel) -> Scope {
  claim if citation.scope.title is not :unstated { result.title == citation.scope.title }

  var scope = citation.scope
  if scope.title is :unstated {
    scope = Scope { ..sequel.scope, names_division: scope.names_division }
  }

  if scopes.is_after_law(text, citation.span.start) { scope.note_law() }
  scope
}

// Whether it ends with words such as "of title 30" or "of this code", and not "of chapter 3".
fn ends_with_title(text: Str, citation: Citation) -> Bool {
  citation.span.end > citation.list.end
    and (citation.scope.title is not :unstated
      or prose.after_words(text, prose.skip_comma(text, citation.list.end), "of this") is not none)
}

// Returns where the 104 of "section 101 of title 30 or 104" or "§§ 101 (see § 3) and 104" begins.
pub fn resumption(text: Str, citation: Citation, sequel: Sequel) -> Int? {
  is_cut_off = sequel.end > citation.span.end or ends_with_title(text, citation)
  if is_cut_off { citations.number_after_conjunction(text, sequel.end) } else { none }
}
