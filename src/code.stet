// The whole code: its titles, and the sections that it has before and after the renumbering.
import ./numbers { Number, Section }
import ./renumbering { Move, Renumbering }
import ./titles { Title }

pub type Code {
  pub readonly titles: List<Title>,
  pub readonly changes: Renumbering,
  pub readonly renumbered_titles: List<Number>,
  before: List<Section>,  // each section that has a heading or a row in the table, in order
  after: List<Section>,   // their new places, in order, with a repeat where two share one
}
  claim is_in_order(@before) and is_in_order(@after)
  claim every move in @changes.moves { @before.has(move.from) }
  claim every section in @before { @after.has(@changes.new_place(section)) }

spec fn is_in_order(sections: [Section]) -> Bool {
  every i in 0..sections.size {
    every j in i..sections.size { sections[i] <= sections[j] }
  }
}

// Where numbers carry their titles, a line of title 30 that begins with 12-104 cites title 12.
fn without_stray_headings(take titles: List<Title>, changes: Renumbering) -> List<Title> {
  if changes.numbering is :within_title { return titles }
  var known = Set.of(titles.map(title => title.number))
  for move in changes.moves { known.extend([move.from.title, move.to.title]) }

  var settled = List<Title>()
  for title in take titles {
    // The sections of title 12-A begin with 12, and are its own.
    own = title.number.split_title()?.title else title.number
    others = known.keys().filter(number => number != own)
    settled.push(title.apart_from(others))
  }

  settled
}

pub fn Code.new(take supplied: List<Title>, take changes: Renumbering) -> Code {
  claim result.changes == changes
  claim every title in result.titles {
    every passage in title.passages {
      if passage.section is some(number) {
        result.before.has(result.changes.numbering.locate(title.number, number))
      }
    }
  }

  titles = without_stray_headings(supplied, changes)
  var before = changes.moves.map(move => move.from)
  var renumbered_titles = before.map(section => section.title)
  renumbered_titles.dedup()
  for title in titles {
    for passage in title.passages {
      if passage.section is some(number) {
        before.push(changes.numbering.locate(title.number, number))
      }
    }
  }

  before.sort()
  before.dedup()
  after = before.map(section => changes.new_place(section)).sorted()
  Code { titles, changes, renumbered_titles, before, after }
}

pub fn Code.has(self, section: Section) -> Bool {
  claim result == @before.has(section)

  @before.get(@before.partition_point(other => other < section)) == section
}

// Returns the places that more than one section ends up in.
pub fn Code.shared_places(self) -> List<Section> {
  var places = List<Section>()
  for index in 1..@after.size {
    if @after[index] == @after[index - 1] { places.push(@after[index]) }
  }

  places.dedup()
  places
}

// Consecutive sections of the renumbered code. For a single one, `first` and `last` are the same.
pub data Run { first: Section, last: Section }

pub spec fn Run.holds(self, section: Section) -> Bool { @first <= section <= @last }

// The sections that a range cites: its ends, and each one of the code's that lies between them.
pub spec fn Code.is_member(self, section: Section, first: Section, last: Section) -> Bool {
  section == first or section == last or (first < section < last and @before.has(section))
}

// Whether one of the range's sections ends up in this place.
pub spec fn Code.gets_member(self, place: Section, first: Section, last: Section) -> Bool {
  place == @changes.new_place(first)
    or place == @changes.new_place(last)
    or any section in @before {
      first < section < last and place == @changes.new_place(section)
    }
}

// Whether the run's ends, and all the sections that the renumbered code has between them, come
// from the range.
pub spec fn Code.holds_only_members(self, run: Run, first: Section, last: Section) -> Bool {
  run.first <= run.last
    and @gets_member(run.first, first, last)
    and @gets_member(run.last, first, last)
    and every place in @after {
      if run.holds(place) { @gets_member(place, first, last) }
    }
}

// Whether no section comes between these two in the renumbered code.
fn Code.are_neighbors(self, lower: Section, higher: Section) -> Bool {
  claim if result {
    every place in @after { not (lower < place < higher) }
  }

  next = @after.get(@after.partition_point(other => other <= lower)) else return true
  next >= higher
}

// The ends are always kept, since a heading that wasn't recognized mustn't drop one.
fn Code.members(self, first: Section, last: Section) -> List<Section> {
  claim every section: Section { result.has(section) == @is_member(section, first, last) }
  claim if first == last { result == [first, last] }

  start = @before.partition_point(other => other <= first)
  end = @before.partition_point(other => other < last)
  var members: List<Section> = [first]
  if start < end { members.extend(@before[start..end]) }
  members + [last]
}

// Returns a move for each place that the range's sections end up in, in the order of those places.
fn Code.moves_of_members(self, first: Section, last: Section) -> List<Move> {
  claim every i in 0..result.size {
    every j in i..result.size { result[i].to <= result[j].to }
  }

  claim every move in result { @gets_member(move.to, first, last) }
  claim if first == last { result.size == 1 }
  claim every section: Section {
    if @is_member(section, first, last) {
      any move in result { move.to == @changes.new_place(section) }
    }
  }

  members = @members(first, last)
  prove every section in members { @is_member(section, first, last) }
  prove every section in members { @gets_member(@changes.new_place(section), first, last) }
  var moves = members.map(from => Move { from, to: @changes.new_place(from) })
  prove every move in moves { @gets_member(move.to, first, last) }
  prove every section in members {
    any move in moves { move.to == @changes.new_place(section) }
  }

  moves.sort_with((a, b) => a.to < b.to)
  prove every move in moves { @gets_member(move.to, first, last) }
  prove every section in members {
    any move in moves { move.to == @changes.new_place(section) }
  }

  spec sorted = moves
  moves.dedup_by(move => move.to)
  prove every earlier in sorted {
    any move in moves { move.to == earlier.to }
  }

  prove every section in members {
    any move in moves { move.to == @changes.new_place(section) }
  }

  moves
}

// Returns the runs that hold what was from `first` to `last`, and nothing else. An end that's cited
// only in part, as in "104(b) through 108", has to remain an end.
pub fn Code.renumber_range(
  self,
  first: Section,
  last: Section,
  is_first_partial: Bool = false,
  is_last_partial: Bool = false,
) -> List<Run> {
  // No section is dropped from the range, and no other is taken in.
  claim every section: Section {
    if @is_member(section, first, last) {
      any run in result { run.holds(@changes.new_place(section)) }
    }
  }

  claim every run in result { @holds_only_members(run, first, last) }

  claim if first == last { result.size == 1 }

  moves = @moves_of_members(first, last)
  var runs = List<Run>()
  for index, move in moves {
    invariant if index > 0 {
      runs.size > 0 and runs[runs.size - 1].last == moves[index - 1].to
    }

    invariant runs.size <= index
    invariant every done in 0..index {
      any run in runs { run.holds(moves[done].to) }
    }

    invariant every run in runs {
      every place in @after {
        if run.holds(place) { @gets_member(place, first, last) }
      }
    }

    invariant every run in runs {
      run.first <= run.last
        and @gets_member(run.first, first, last)
        and @gets_member(run.last, first, last)
    }

    is_joined = moves.get(index - 1) is some(previous)
      and @are_neighbors(previous.to, move.to)
      and belong_together(previous, move, Run { first, last })
      and not (is_first_partial and move.from == first)
      and not (is_last_partial and previous.from == last)
    if is_joined {
      runs[runs.size - 1].last = move.to
    } else {
      runs.push(Run { first: move.to, last: move.to })
    }
  }

  runs
}

// A section that leaves a range isn't joined to those that stay, even with nothing in between. Such
// a range would take in whatever is enacted there later.
fn belong_together(lower: Move, higher: Move, range: Run) -> Bool {
  if range.first <= lower.to and higher.to <= range.last { return true }
  lower.to.title == higher.to.title and lower.from != lower.to and higher.from != higher.to
}
