// Words a citation anew, keeping as much of the drafter's wording as it can.
import ./citations { Citation }
import ./code { Code, Run }
import ./mentions { Mention }
import ./numbers { Number, Section, en_dash }
import ./prose { Span }
import ./references { Reading, Reference }
import ./renumbering { Renumbering }

// `is_reworded` says that more changed than its numbers and its title.
pub data Replacement { text: Text, is_reworded: Bool }

pub data Draft {
  text: Str,  // the whole title's
  citation: read Citation,
  reading: read Reading,
  changes: read Renumbering,
  home: Number,  // the title that the citation will stand in, since its own section may move too
}

// A run of sections, and the part of the citation that it comes from.
data Piece { run: Run, cited: Reference }

fn has_pinpoint(mention: Mention) -> Bool { mention.pinpoint.start < mention.pinpoint.end }

// Whether the pieces hold the new place of each section that was cited, and no other section.
spec fn cite_the_same(code: Code, references: [Reference], pieces: [Piece]) -> Bool {
  (every cited in references {
    every section: Section {
      if code.is_member(section, cited.first, cited.last) {
        any piece in pieces { piece.run.holds(code.changes.new_place(section)) }
      }
    }
  })
    and every piece in pieces {
      references.has(piece.cited)
        and code.holds_only_members(piece.run, piece.cited.first, piece.cited.last)
    }
}

fn pieces_of(code: Code, references: [Reference]) -> List<Piece> {
  claim cite_the_same(code, references, result)
  claim if references is [only] and only.item is :single(_) { result.size == 1 }
  claim result.size >= references.size
  claim if result.size == references.size {
    every i in 0..result.size { result[i].cited == references[i] }
  }

  var pieces = List<Piece>()
  for index, cited in references {
    invariant pieces.size >= index
    invariant if pieces.size == index {
      every i in 0..index { pieces[i].cited == references[i] }
    }

    runs = code.renumber_range(
      cited.first,
      cited.last,
      has_pinpoint(cited.item.first()),
      has_pinpoint(cited.item.last()),
    )
    pieces.append(runs.map(run => Piece { run, cited }))
  }

  pieces
}

// Titles 46b and 46B are the same. This spells one as the citation's numbers do, or else the table.
fn Draft.title_text(self, title: Number) -> Text {
  claim title.is_spelled(result)

  if @reading.is_full {
    for item in @citation.items {
      number = item.first().number
      if number.has_dash() and Number.of_title(number.first_part()) == title {
        return number.first_part()
      }
    }
  }

  @changes.title_text(title)
}

// The old words, from one offset to another.
spec fn Draft.words(self, start: Int, end: Int) -> [u8] { @text.bytes.slice(start, end) else [] }

spec fn Draft.new_number(self, section: Section, old_number: Span) -> [u8] {
  title = if @reading.is_full { @title_text(section.title).bytes + ['-'] } else { [] }
  number = title + section.number.written()
  if @words(old_number.start, old_number.end).contains(en_dash) {
    number.replace("-", en_dash)
  } else {
    number
  }
}

// Writes a section's number with the same kind of dash as the one that it replaces.
fn Draft.spell(self, section: Section, like: Mention) -> Text {
  claim result == @new_number(section, like.span)

  number = if @reading.is_full {
    "{@title_text(section.title)}-{section.number}"
  } else {
    "{section.number}"
  }

  if like.span.of(@text).contains(en_dash) { number.replace("-", en_dash) } else { number }
}

fn Draft.between(self, start: Int, end: Int) -> Str { @text[start..end] }

// Returns what stands between a range's numbers. One that wraps at its dash is written unbroken.
fn Draft.joint(self, first: Mention, last: Mention) -> Str {
  line_break = numbers.break_after_dash(@text, first.pinpoint.end)
  @between(first.span.end, line_break?.start else last.span.start)
}

// Where the last of these pieces' old numbers ends.
spec fn Draft.numbers_end(self, pieces: [Piece]) -> Int {
  pieces.last()?.cited.item.last().span.end else @citation.list.start
}

// The old list as far as there, with each run's ends in place of its old numbers.
spec fn Draft.renumbered(self, pieces: [Piece]) -> [u8] {
  piece = pieces.last() else return []
  earlier = pieces[..pieces.size - 1]
  first = piece.cited.item.first()
  to_first = @renumbered(earlier)
    + @words(@numbers_end(earlier), first.span.start)
    + @new_number(piece.run.first, first.span)
  :range(_, last) = piece.cited.item else return to_first
  joint_end = numbers.break_after_dash(@text, first.pinpoint.end)?.start else last.span.start
  to_first + @words(first.span.end, joint_end) + @new_number(piece.run.last, last.span)
}

spec fn Draft.renumbered_list(self, pieces: [Piece]) -> [u8] {
  @renumbered(pieces) + @words(@numbers_end(pieces), @citation.list.end)
}

// Returns the citation's list with new numbers, where there's one piece for each of its items.
fn Draft.list_in_place(self, pieces: [Piece]) -> Text {
  claim result == @renumbered_list(pieces)

  var list = "", at = @citation.list.start
  for index, piece in pieces {
    invariant list == @renumbered(pieces[..index]) and at == @numbers_end(pieces[..index])

    item = piece.cited.item
    list.add(@between(at, item.first().span.start) + @spell(piece.run.first, item.first()))
    at = item.first().span.end
    if item is :range(first, last) {
      list.add(@joint(first, last) + @spell(piece.run.last, last))
      at = last.span.end
    }
  }

  list + @between(at, @citation.list.end)
}

fn Draft.conjunction(self) -> Str {
  if @citation.is_choice { "or" } else { "and" }
}

pub fn join_in_prose(parts: [Text], conjunction: Str) -> Text {
  if parts.size <= 2 { return parts.join(" {conjunction} ") }
  "{parts[..parts.size - 1].join(", ")}, {conjunction} {parts[parts.size - 1]}"
}

// A pinpoint follows its section to wherever that goes.
fn Draft.spell_piece(self, code: Code, piece: Piece) -> Text {
  (first, last) = (piece.cited.item.first(), piece.cited.item.last())
  var words = @spell(piece.run.first, first)
  is_old_first = piece.run.first == code.changes.new_place(piece.cited.first)
  if is_old_first { words.add(first.pinpoint.of(@text)) }
  if piece.run.first != piece.run.last {
    words.add(" through {@spell(piece.run.last, first)}")
  } else if is_old_first {
    return words
  }

  if piece.run.last == code.changes.new_place(piece.cited.last) {
    words.add(last.pinpoint.of(@text))
  }

  words
}

// Turns "section" into "sections", "§§" into "§", and so on.
fn with_number(marker: Str, is_plural: Bool) -> Text {
  if marker.starts_with("§") {
    return if is_plural { "§§" } else { "§" }
  }

  if marker is "s." | "ss." {
    return if is_plural { "ss." } else { "s." }
  }

  word = marker.trim_end_chars(ascii_set("sS."))
  ending = if not is_plural { "" } else if word == word.upper_ascii() { "S" } else { "s" }
  "{word}{ending}{if marker.ends_with(".") { "." } else { "" }}"
}

// Returns what stands between any title in front and the first number.
fn Draft.marker(self, is_plural: Bool?) -> Text {
  marker = @citation.marker else return ""
  written = marker.span.of(@text)
  word = if is_plural is some(wanted) { with_number(written, wanted) } else { written }
  word + @between(marker.span.end, @citation.list.start)
}

// Whether the numbers alone say which title they're in.
fn Draft.needs_no_title(self) -> Bool {
  @reading.is_full and @citation.scope.title is :unstated | :unclear
}

// Whether the citation's words, as they are, will lead a reader to this title.
fn Draft.leads_to(self, title: Number) -> Bool {
  if @needs_no_title() { return true }
  match @citation.scope.title {
    :this_title => title == @home
    :unstated => title == if @reading.is_guess { @reading.title } else { @home }
    :named(_, _) | :unclear => title == @reading.title
  }
}

// Puts the citation's words about its title around a marker and a list that are in this title.
fn Draft.frame(self, title: Number, middle: Str) -> Text {
  (whole, list) = (@citation.span, @citation.list)
  middle_start = @citation.marker?.span.start else list.start
  (head, tail) = (@between(whole.start, middle_start), @between(list.end, whole.end))
  if @leads_to(title) { return "{head}{middle}{tail}" }
  name = @title_text(title)
  match @citation.scope.title {
    :named(_, number) if number.start < list.start => "{@between(whole.start, number.start)}{name}{@between(number.end, middle_start)}{middle}{tail}"
    :named(_, number) => "{head}{middle}{@between(list.end, number.start)}{name}"
    :unstated | :this_title | :unclear =>
      "{middle}{if tail.starts_with(",") { "," } else { "" }} of title {name}"
  }
}

// Writes the list afresh, with a citation for each title that its sections are now in.
fn Draft.reword(self, code: Code, pieces: [Piece]) -> Text {
  var groups = Map<Number, List<Piece>>()
  for piece in pieces {
    title = if @needs_no_title() { @home } else { piece.run.first.title }
    groups.get_or_insert(title, []).push(piece)
  }

  parts = groups.map((title, group) => {
    is_plural = (group.size > 1 and not @citation.is_choice)
      or group.any(piece => piece.run.first != piece.run.last)
    list = join_in_prose(group.map(piece => @spell_piece(code, piece)), @conjunction())
    part = @frame(title, @marker(is_plural) + list)

    // Left bare, this part would seem to share the title of the next.
    is_bare = groups.size > 1 and @citation.scope.title is :unstated and @leads_to(title)
    if not is_bare { return part }
    if title == @home { "{part} of this title" } else { "{part} of title {@title_text(title)}" }
  })

  join_in_prose(parts, @conjunction())
}

// Whether the text is the old citation around this list, with words that lead to this title.
spec fn Draft.is_in_title(self, text: [u8], list: [u8], title: Number) -> Bool {
  (whole, old_list) = (@citation.span, @citation.list)
  (head, tail) = (@words(whole.start, old_list.start), @words(old_list.end, whole.end))
  is_kept = text == head + list + tail
  is_added = text.ends_with(" of title ".bytes + @title_text(title).bytes)
    and text.starts_with(
      @words(@citation.marker?.span.start else old_list.start, old_list.start) + list
    )
  match @citation.scope.title {
    :this_title => if title == @home { is_kept } else { is_added }
    :unstated if not @reading.is_guess => if title == @home or @reading.is_full {
      is_kept
    } else {
      is_added
    }
    :unstated | :unclear => if title == @reading.title or @reading.is_full {
      is_kept
    } else {
      is_added
    }
    :named(_, _) if title == @reading.title => is_kept
    :named(_, number) if number.start < old_list.start => text
      == @words(whole.start, number.start)
        + @title_text(title).bytes
        + @words(number.end, old_list.start)
        + list
        + tail
    :named(_, number) =>
      text == head + list + @words(old_list.end, number.start) + @title_text(title).bytes
  }
}

pub fn Draft.replacement(self, code: Code) -> Replacement {
  // Unless it's reworded, only its numbers change, and its title if the old one would be wrong.
  claim if not result.is_reworded {
    spec pieces = pieces_of(code, @reading.references)
    spec title = pieces[0].run.first.title
    cite_the_same(code, @reading.references, pieces)
      and pieces.map(piece => piece.cited) == @reading.references
      and @is_in_title(result.text, @renumbered_list(pieces), title)
      and every piece in pieces {
        (piece.run.first.title == title
          or (@reading.is_full and @citation.scope.title is :unstated | :unclear))
      }
  }

  // A citation of one section is never reworded.
  claim if @reading.references is [only] and only.item is :single(_) { not result.is_reworded }

  pieces = pieces_of(code, @reading.references)
  title = pieces[0].run.first.title
  keeps_shape = pieces.size == @reading.references.size
    and pieces.all(piece => piece.cited.item is :single(_) or piece.run.first != piece.run.last)
    and (@needs_no_title() or pieces.all(piece => piece.run.first.title == title))
  if not keeps_shape {
    return Replacement { text: @reword(code, pieces), is_reworded: true }
  }

  Replacement { text: @frame(title, @marker(none) + @list_in_place(pieces)), is_reworded: false }
}
