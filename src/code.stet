// The whole code: its titles, and the sections that it has before and after the renumbering.
import ./numbers { Number, Section }
import ./renumbering { Move, Renumbering }
import ./titles { Title }

pub type Code {
  pub readonly titles: List<Title>,
  pub readonly changes: Renumbering,
  pub readonly renumbered_titles: List<Number>,
  before: List<Section>,  // each section that has a heading or a row in the table, in order
  after: List<Section>,   // their new places, in order, with a repeat where two share one
}

// Where numbers carry their titles, a line of title 30 that begins with 12-104 cites title 12.
fn without_stray_headings(take titles: List<Title>, changes: Renumbering) -> List<Title> {
  if changes.numbering is :within_title { return titles }
  var known = Set.of(titles.map(title => title.number))
  for move in changes.moves { known.extend([move.from.title, move.to.title]) }

  var settled = List<Title>()
  for title in take titles {
    // The sections of title 12-A begin with 12, and are its own.
    own = title.number.split_title()?.title else title.number
    others = known.keys().filter(number => number != own)
    settled.push(title.apart_from(others))
  }

  settled
}

pub fn Code.new(take supplied: List<Title>, take changes: Renumbering) -> Code {
  titles = without_stray_headings(supplied, changes)
  var before = changes.moves.map(move => move.from)
  var renumbered_titles = before.map(section => section.title)
  renumbered_titles.dedup()
  for title in titles {
    for passage in title.passages {
      if passage.section is some(number) {
        before.push(changes.numbering.locate(title.number, number))
      }
    }
  }

  before.sort()
  before.dedup()
  after = before.map(section => changes.new_place(section)).sorted()
  Code { titles, changes, renumbered_titles, before, after }
}

pub fn Code.has(self, section: Section) -> Bool {
  @before.get(@before.partition_point(other => other < section)) == section
}

// Returns the places that more than one section ends up in.
pub fn Code.shared_places(self) -> List<Section> {
  var places = List<Section>()
  for index in 1..@after.size {
    if @after[index] == @after[index - 1] { places.push(@after[index]) }
  }

  places.dedup()
  places
}

// Consecutive sections of the renumbered code. For a single one, `first` and `last` are the same.
pub data Run { first: Section, last: Section }

// Whether no section comes between these two in the renumbered code.
fn Code.are_neighbors(self, lower: Section, higher: Section) -> Bool {
  next = @after.get(@after.partition_point(other => other <= lower)) else return true
  next >= higher
}

// The ends are always kept, since a heading that wasn't recognized mustn't drop one.
fn Code.members(self, first: Section, last: Section) -> List<Section> {
  start = @before.partition_point(other => other <= first)
  end = @before.partition_point(other => other < last)
  var members: List<Section> = [first]
  if start < end { members.extend(@before[start..end]) }
  members + [last]
}

// Returns the runs that hold what was from `first` to `last`, and nothing else. An end that's cited
// only in part, as in "104(b) through 108", has to remain an end.
pub fn Code.renumber_range(
  self,
  first: Section,
  last: Section,
  is_first_partial: Bool = false,
  is_last_partial: Bool = false,
) -> List<Run> {
  var moves = @members(first, last).map(from => Move { from, to: @changes.new_place(from) })
  moves.sort_with((a, b) => a.to < b.to)
  moves.dedup_by(move => move.to)

  var runs = List<Run>()
  for index, move in moves {
    is_joined = moves.get(index - 1) is some(previous)
      and @are_neighbors(previous.to, move.to)
      and belong_together(previous, move, Run { first, last })
      and not (is_first_partial and move.from == first)
      and not (is_last_partial and previous.from == last)
    if is_joined {
      runs[runs.size - 1].last = move.to
    } else {
      runs.push(Run { first: move.to, last: move.to })
    }
  }

  runs
}

// A section that leaves a range isn't joined to those that stay, even with nothing in between. Such
// a range would take in whatever is enacted there later.
fn belong_together(lower: Move, higher: Move, range: Run) -> Bool {
  if range.first <= lower.to and higher.to <= range.last { return true }
  lower.to.title == higher.to.title and lower.from != lower.to and higher.from != higher.to
}
