// Reads the words around a citation that bear on it, though its offsets don't cover them.
import ./citations { Citation }
import ./prose { Span, skip_space }
import ./scopes { Scope }

// Reads parentheses that hold another citation, with any labels and remarks beside them.
// `closings` says where each pair ends, since looking from each citation would take quadratic time.
fn after_interruption(text: Str, closings: Map<Int, Int>, at: Int) -> Int? {
  var end = citations.pinpoint_end(text, at)
  while closings.get(skip_space(text, end)) is some(closing) {
    end = citations.pinpoint_end(text, closing)
  }

  if citations.first_in(text, Span { start: at, end }) is none { none } else { end }
}

// What follows a citation: any parentheses that interrupt it, and any words about its title.
pub data Sequel { scope: Scope, end: Int }

pub fn read_sequel(text: Str, closings: Map<Int, Int>, citation: Citation) -> Sequel {
  (scope, end) = match after_interruption(text, closings, citation.span.end) {
    some(next) => scopes.read_cut_off_title(text, next)
    none => scopes.read_later_title(text, citation.span.end)
  }

  Sequel { scope, end }
}

// A title that the citation states itself always stands.
pub fn scope_of(citation: Citation, sequel: Sequel) -> Scope {
  claim if citation.scope.title is not :unstated { result.title == citation.scope.title }

  if citation.scope.title is not :unstated { return citation.scope }
  Scope { ..sequel.scope, names_division: citation.scope.names_division }
}
