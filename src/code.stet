// The whole code: its titles, and the sections that it has before and after the renumbering.
import ./numbers { Number, Section }
import ./renumbering { Renumbering }
import ./titles { Title }

pub type Code {
  pub readonly titles: List<Title>,
  pub readonly changes: Renumbering,
  pub readonly renumbered_titles: List<Number>,
  before: List<Section>,  // each section that has a heading or a row in the table, in order
  after: List<Section>,   // their new places, in order, with a repeat where two share one
}

pub fn Code.new(take titles: List<Title>, take changes: Renumbering) -> Code {
  var before = changes.moves.map(move => move.from)
  var renumbered_titles = before.map(section => section.title)
  renumbered_titles.dedup()
  for title in titles {
    for passage in title.passages {
      if passage.section is some(number) {
        before.push(changes.numbering.locate(title.number, number))
      }
    }
  }

  before.sort()
  before.dedup()
  after = before.map(section => changes.new_place(section)).sorted()
  Code { titles, changes, renumbered_titles, before, after }
}

pub fn Code.has(self, section: Section) -> Bool {
  @before.get(@before.partition_point(other => other < section)) == section
}
