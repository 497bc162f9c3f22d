// Gathers the changes to one section into clauses, each of which says where it applies.
import ./checks { Check }
import ./places

pub data Amendment { words: Text, replacement: Text, checks: List<Check> }

// A change to the words that begin here in the section's wording.
pub data Edit { start: Int, amendment: Amendment }

// Which of the places where its words stand. They're counted from 1, before anything is amended.
pub type Reach = only_place | each_place | ordinals(List<Int>)

pub data Clause { amendment: Amendment, reach: Reach }

// Whether a clause with this reach changes the words at this position, if they have these places.
spec fn Reach.takes_in(self, all_places: [Int], at: Int) -> Bool {
  match self {
    :only_place => all_places == [at]
    :each_place => all_places.has(at)
    :ordinals(counts) => any count in counts { all_places.get(count - 1) == at }
  }
}

// Whether the clause, carried out by itself on the section as it stood, strikes words from here.
spec fn Clause.strikes_at(self, text: [u8], edges: [Bool], at: Int) -> Bool {
  @reach.takes_in(places.places_before(text, edges, @amendment.words, text.size), at)
}

fn reach_of(all_places: [Int], starts: Set<Int>) -> Reach {
  claim every at: Int {
    result.takes_in(all_places, at) == (all_places.has(at) and starts.has(at))
  }

  var ordinals = List<Int>()
  for index, start in all_places {
    invariant every done in 0..index {
      if starts.has(all_places[done]) { ordinals.has(done + 1) } else { ordinals.size < index }
    }

    if starts.has(start) { ordinals.push(index + 1) }
  }

  if ordinals.size < all_places.size { return :ordinals(ordinals) }
  if all_places.size == 1 { :only_place } else { :each_place }
}

// Returns them in the order of their first edits.
pub fn gather(text: Str, edges: [Bool], edits: [Edit]) -> List<Clause> {
  require every change in edits { not change.amendment.words.is_empty() }
  proved require every change in edits {
    places.stands_at(text, edges, change.amendment.words, change.start)
  }

  // Each edit is made by a clause with its words, its replacement and its checks.
  claim every change in edits {
    any clause in result {
      clause.amendment == change.amendment and clause.strikes_at(text, edges, change.start)
    }
  }

  // No clause changes any other words.
  claim every clause in result {
    every at: Int {
      if clause.strikes_at(text, edges, at) {
        any change in edits { change.start == at and change.amendment == clause.amendment }
      }
    }
  }

  // No edit is made by two.
  claim every i in 0..result.size {
    every j in i + 1..result.size { result[i].amendment != result[j].amendment }
  }

  found = places.find_all(text, edges, edits.map(change => change.amendment.words.bytes))
  var starts = Map<Amendment, Set<Int>>()
  for index, change in edits {
    invariant every done in edits[..index] {
      starts.get(done.amendment) is some(own) and own.has(done.start)
    }

    invariant every amendment, own in starts {
      every at in own {
        any done in edits { done.start == at and done.amendment == amendment }
      }
    }

    invariant every amendment, _ in starts {
      any done in edits { done.amendment == amendment }
    }

    starts.get_or_insert(change.amendment, Set()).add(change.start)
  }

  starts.map((amendment, own) => Clause {
    amendment,
    reach: reach_of(found[amendment.words.bytes], own),
  })
}
