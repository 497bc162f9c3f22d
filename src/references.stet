// Works out which sections a citation means.
import ./citations { Citation }
import ./code { Code }
import ./mentions { Item }
import ./numbers { Number, Section }
import ./prose
import ./ranges
import ./renumbering { Move }

// For a single section, `first` and `last` are the same.
pub type Reference {
  pub readonly item: Item,
  pub readonly first: Section,
  pub readonly last: Section,
}
  // One that ran downward would cover nothing, not even its ends.
  claim @first <= @last
  // What's looked up is all of each number, and nothing beyond a single one.
  claim may_mean(@item.first().number, @first) and may_mean(@item.last().number, @last)
  claim if @item is :single(_) { @first == @last }

// Whether this is the section's whole number, with or without its title in front.
pub spec fn has_number(section: Section, number: Number) -> Bool {
  section.number == number or number.split_title() == section
}

// Whether it's that, or has no dash and is the section's last part, as 105 is of 12-105.
pub spec fn may_mean(number: Number, section: Section) -> Bool {
  has_number(section, number)
    or (not number.has_dash() and section.number.completes(number.written()))
}

// One way to read a citation.
pub data Reading {
  title: Number,  // the title of any number that doesn't carry its own
  is_full: Bool,  // whether it writes 12-104, and not 104, for section 104 of title 12
  is_guess: Bool = false,
  references: List<Reference>,
}

// Returns the section that a number means if its first part is a title.
fn in_full(code: Code, number: Number) -> Section? {
  if code.changes.numbering is :across_code { number.split_title() } else { none }
}

fn is_known(code: Code, title: Number, number: Number) -> Bool {
  code.has(Section { title, number })
    or (in_full(code, number) is some(section) and code.has(section))
}

// "§§ 101-110" is a range if there's a section 101, and no section 101-110. One such as
// "§§ 2000e–2000e–17", whose ends are unlike, takes a section at each.
fn settle_dash(code: Code, text: Str, title: Number, item: Item) -> Item {
  claim result == item or (item is :single(whole) and not is_known(code, title, whole.number))

  :single(whole) = item else return item
  if not whole.number.has_dash() or is_known(code, title, whole.number) { return item }
  if ranges.as_range(text, code.changes.order, whole) is some(range)
      and is_known(code, title, range.first().number) {
    return range
  }

  ranges.as_uneven_ranges(text, code.changes.order, whole).first_where(
    range => is_known(code, title, range.first().number)
      and is_known(code, title, range.last().number)
  ) else item
}

// Where the title is stated, 12-104 "of title 5" is title 5's, and not section 104 of title 12.
pub fn carries_title(code: Code, title: Number, is_stated: Bool, number: Number) -> Bool {
  section = in_full(code, number) else return false
  section.title == title or not (is_stated or code.has(Section { title, number }))
}

fn locate(is_full: Bool, title: Number, number: Number) -> Section {
  if is_full and number.split_title() is some(section) {
    section
  } else {
    Section { title, number }
  }
}

// The 105 of "12-101 and 105" is short for 12-105, but that of "104-a and 105" is whole. The code's
// sections tell which. Where they don't, only a range's end is short, and only after digits.
fn lengthen(code: Code, previous: Section, section: Section, ends_range: Bool) -> Section {
  claim result.title == section.title
  claim result == section
    or (not section.number.has_dash() and result.number.completes(section.number.written()))

  if section.number.has_dash() or section.title != previous.title { return section }
  longer = Section {
    ..section,
    number: previous.number.with_last_part(section.number) else return section,
  }

  is_short = if code.has(longer) != code.has(section) {
    code.has(longer)
  } else {
    ends_range and prose.is_digit_at(previous.number.last_part(), 0)
  }

  if is_short { longer } else { section }
}

// Whether the section is in this title, or else its own number begins with the title that it's in.
spec fn keeps_to(title: Number, section: Section, number: Number) -> Bool {
  section.title == title or number.split_title() == section
}

fn Reference.is_within(self, title: Number) -> Bool {
  @first.title == title and @last.title == title
}

// Whether it stands for this item of a list, or for one end of it.
pub spec fn Reference.is_from(self, item: Item) -> Bool {
  @item == item or @item == :single(item.first()) or @item == :single(item.last())
}

// Whether both ends of the item are looked up, and all between them unless it runs downward.
spec fn looks_up(references: [Reference], item: Item) -> Bool {
  references.any(cited => cited.item == item) or any first in references {
    any last in references {
      first.item == :single(item.first())
        and last.item == :single(item.last())
        and last.last < first.first
    }
  }
}

// Whether it looks up the citation's items and no others. After a plural marker or a code's name, a
// number that's no section's may be looked up as a range instead.
pub spec fn Reading.follows(self, code: Code, citation: Citation) -> Bool {
  splits_dashes = citation.splits_dashes_from is not none
  (every item in citation.items {
    looks_up(@references, item)
      or (splits_dashes and item is :single(whole) and not is_known(code, @title, whole.number))
  })
    and every cited in @references {
      splits_dashes or any item in citation.items { cited.is_from(item) }
    }
}

// Whether the first number isn't taken for a short one.
spec fn begins_in_full(references: [Reference]) -> Bool {
  references.is_empty() or has_number(references[0].first, references[0].item.first().number)
}

fn read_in(code: Code, text: Str, citation: Citation, title: Number) -> Reading {
  claim result.follows(code, citation) and begins_in_full(result.references)

  items = citation.items.map(item => {
    splits_dashes = citation.splits_dashes_from is some(start) and start <= item.first().span.start
    if splits_dashes { settle_dash(code, text, title, item) } else { item }
  })

  is_stated = citation.scope.states_title()
  is_full = items.any(
    item => carries_title(code, title, is_stated, item.first().number)
      or carries_title(code, title, is_stated, item.last().number)
  )

  // Unless a title is stated, the 105 of "sections 12-104 and 105" is in that of the number before
  // it.
  var references = List<Reference>(), nearest_title = title
  for index, item in items {
    invariant if is_stated or not is_full { nearest_title == title }

    invariant references.size >= index
    invariant every done in 0..index { looks_up(references, items[done]) }

    invariant if is_stated
        and items.size == 1
        and references is [only]
        and only.item is :single(_) {
      only.is_within(title)
    }

    var first = locate(is_full, nearest_title, item.first().number)
    if references.last() is some(previous) and not item.first().number.has_dash() {
      first = lengthen(code, previous.last, first, ends_range: false)
    }

    if not is_stated { nearest_title = first.title }
    var last = if item is :single(_) {
      first
    } else {
      locate(is_full, nearest_title, item.last().number)
    }

    if item is :range(_, end) and not end.number.has_dash() {
      last = lengthen(code, first, last, ends_range: true)
    }

    if not is_stated { nearest_title = last.title }
    if first <= last {
      references.push(Reference { item, first, last })
    } else {
      references.push(Reference { item: :single(item.first()), first, last: first })
      references.push(Reference { item: :single(item.last()), first: last, last })
    }
  }

  // "Sections 12-104 and 5-104 of title 5" names two titles for one section.
  is_guess = is_stated and not references.all(cited => cited.is_within(title))
  Reading { title, is_full, is_guess, references }
}

// Whether its first number was read as a title and a section, as 12-104 may be.
pub fn Reading.took_title_from_number(self) -> Bool {
  @references.first() is some(cited) and cited.item.first().number.split_title() == cited.first
}

pub spec fn Reading.cites(self, section: Section) -> Bool {
  any cited in @references { cited.first <= section <= cited.last }
}

// Returns the renumbered sections that it cites, each once, in order.
pub fn Reading.moves(self, code: Code) -> List<Move> {
  claim every move in result { code.changes.moves.has(move) and @cites(move.from) }
  claim every move in code.changes.moves {
    if @cites(move.from) { result.has(move) }
  }

  var moves = List<Move>()
  for index, cited in @references {
    invariant every move in moves { code.changes.moves.has(move) and @cites(move.from) }
    invariant every move in code.changes.moves {
      every earlier in @references[..index] {
        if earlier.first <= move.from <= earlier.last { moves.has(move) }
      }
    }

    moves.append(code.changes.covered(cited.first, cited.last))
  }

  moves.sort_with((a, b) => a.from < b.from)
  moves.dedup()
  moves
}

// The title that a citation's words state, where it stands in `home`.
pub spec fn stated_title(citation: Citation, home: Number) -> Number? {
  match citation.scope.title {
    :this_title => home
    :named(title, _) => title
    :unstated | :unclear => none
  }
}

// `home` is the title that the citation stands in. If the citation doesn't say which title it
// means, and may not mean that one, it's better to guess at a renumbered section than to miss one.
pub fn resolve(code: Code, text: Str, home: Number, citation: Citation) -> Reading {
  claim result.follows(code, citation) and begins_in_full(result.references)

  // Where each title numbers its own sections, a stated title is the only one that's cited.
  claim if code.changes.numbering is :within_title {
    every cited in result.references {
      match citation.scope.title {
        :this_title => cited.first.title == home and cited.last.title == home
        :named(title, _) => cited.first.title == title and cited.last.title == title
        :unstated | :unclear => true
      }
    }
  }

  // However sections are numbered, "section N of this title" is in no other title.
  claim if stated_title(citation, home) is some(title)
      and result.references is [only]
      and only.item is :single(_) {
    only.first.title == title and only.last.title == title
  }

  // In a list or a range, only a number that itself begins with another title leaves the stated
  // one, and then the citation is marked as doubtful.
  claim if stated_title(citation, home) is some(title) {
    every cited in result.references {
      keeps_to(title, cited.first, cited.item.first().number)
        and keeps_to(title, cited.last, cited.item.last().number)
    }
  }

  claim if stated_title(citation, home) is some(title) and not result.is_guess {
    every cited in result.references { cited.first.title == title and cited.last.title == title }
  }

  match citation.scope.title {
    :this_title => read_in(code, text, citation, home)
    :named(title, _) => read_in(code, text, citation, title)
    :unstated | :unclear => read_without_title(code, text, home, citation)
  }
}

// Returns none unless it would cite a renumbered section there.
fn guess_in(code: Code, text: Str, citation: Citation, title: Number?) -> Reading? {
  claim if result is some(reading) {
    reading.follows(code, citation) and begins_in_full(reading.references)
  }

  reading = read_in(code, text, citation, try title)
  if reading.moves(code).is_empty() { none } else { Reading { ..reading, is_guess: true } }
}

fn read_without_title(code: Code, text: Str, home: Number, citation: Citation) -> Reading {
  claim result.follows(code, citation) and begins_in_full(result.references)

  if guess_in(code, text, citation, citation.scope.likely_title) is some(likely) { return likely }
  at_home = read_in(code, text, citation, home)
  if guess_in(code, text, citation, citation.earlier_title) is some(shared)
      and at_home.moves(code).is_empty() {
    return shared
  }

  if citation.scope.title is :unclear {
    return guess(code, text, citation, Reading { ..at_home, is_guess: not at_home.is_full })
  }

  is_found = at_home.references.any(cited => code.has(cited.first) or code.has(cited.last))
  if is_found { at_home } else { guess(code, text, citation, at_home) }
}

fn guess(code: Code, text: Str, citation: Citation, at_home: Reading) -> Reading {
  claim if at_home.follows(code, citation) { result.follows(code, citation) }
  claim if begins_in_full(at_home.references) { begins_in_full(result.references) }

  if at_home.is_full or not at_home.moves(code).is_empty() { return at_home }
  for title in code.renumbered_titles {
    if guess_in(code, text, citation, title) is some(elsewhere) { return elsewhere }
  }

  at_home
}
