// Gathers the changes to one section into clauses, each of which says where it applies.
import ./places
import ./prose { Span }
import ./sweep { Check }

// The span is in the section's wording.
pub data Edit { span: Span, replacement: Text, checks: List<Check> }

pub data Amendment { words: Text, replacement: Text, checks: List<Check> }

// Which of the places where its words stand. They're counted from 1, before anything is amended.
pub type Reach = only_place | each_place | ordinals(List<Int>)

pub data Clause { amendment: Amendment, reach: Reach }

fn Edit.amendment(self, text: Str) -> Amendment {
  Amendment { words: @span.of(text), replacement: @replacement, checks: @checks }
}

fn reach_of(all_places: [Int], starts: Set<Int>) -> Reach {
  var ordinals = List<Int>()
  for index, start in all_places {
    if starts.has(start) { ordinals.push(index + 1) }
  }

  if ordinals.size < all_places.size { return :ordinals(ordinals) }
  if all_places.size == 1 { :only_place } else { :each_place }
}

// Returns them in the order of their first edits. An edit that changes nothing gets none.
pub fn gather(text: Str, edges: [Bool], edits: [Edit]) -> List<Clause> {
  var starts = Map<Amendment, Set<Int>>()
  for change in edits {
    amendment = change.amendment(text)
    if amendment.words != amendment.replacement {
      starts.get_or_insert(amendment, Set()).add(change.span.start)
    }
  }

  found = places.find_all(text, edges, edits.map(change => change.span.of(text).bytes))
  starts.map((amendment, own) => Clause {
    amendment,
    reach: reach_of(found[amendment.words.bytes], own),
  })
}
