// Finds the citations of renumbered sections in a title.
import ./citations { Citation }
import ./clues { Clues }
import ./code { Code }
import ./numbers { Number }
import ./prose { Span }
import ./references { Reading }
import ./renumbering { Move }
import ./replacements { Draft }
import ./titles { Passage, Title }

// A reason for the drafter to look at a citation before using its replacement.
pub table Check | message: Str {
  no_marker     | "it has no \"section\" or §, so it may not be a citation"
  quantity      | "a unit follows its number, so it may not be a citation"
  names_law     | "it names a law, which may not be this code"
  title_guessed | "it doesn't say which title it means"
  division      | "it names a chapter or part, which the section may have left"
  reworded      | "its sections no longer fit its list or range, so it was reworded"
  shared_title  | "a later citation may rely on the title that it changes"
}

pub data Finding {
  section: Number?,  // the one that contains it
  span: Span,
  replacement: Text,
  moves: List<Move>,
  checks: List<Check>,
}

fn checks_for(
  text: Str,
  citation: Citation,
  reading: Reading,
  moves_along: Bool,
  is_reworded: Bool,
  changes_shared_title: Bool,
) -> List<Check> {
  scope = citation.scope
  Check.all.filter(check => match check {
    :no_marker =>
      citation.has_loose_number or (citation.marker is none and scope.title is :unstated)
    :quantity => citation.may_be_quantity(text)
    :names_law => scope.names_law or citation.follows_act
    :title_guessed => reading.is_guess
      or (citation.is_later_without_title() and not reading.carries_title())
      or (scope.title is :unclear and not scope.names_law)
    :division => scope.names_division and not (scope.title is :this_title and moves_along)
    :reworded => is_reworded
    :shared_title => changes_shared_title
  })
}

// Returns none if it cites no renumbered section.
fn examine(code: Code, title: Title, section: Number?, citation: Citation) -> Finding? {
  spec cited = references.resolve(code, title.text, title.number, citation).moves(code)
  claim (result is none) == cited.is_empty()
  claim if result is some(finding) {
    finding.span == citation.span and finding.section == section and finding.moves == cited
  }

  // Outside a range, a section is listed only for its whole number, or its whole last part.
  claim if result is some(finding) and not citation.may_have_range() {
    every move in finding.moves {
      any item in citation.items { references.may_mean(item.first().number, move.from) }
    }
  }

  // No section outside a stated title is listed without a check, in any list or range.
  claim if result is some(finding)
      and references.stated_title(citation, title.number) is some(stated)
      and not finding.checks.has(:title_guessed) {
    every move in finding.moves { move.from.title == stated }
  }

  // After a title in front, a citation with a marker and no title of its own always has that check,
  // unless its first number spells out both a title and a section.
  claim if result is some(finding)
      and citation.earlier_title is not none
      and citation.marker is not none
      and references.stated_title(citation, title.number) is none
      and not finding.checks.has(:title_guessed) {
    references.resolve(code, title.text, title.number, citation).references.first() is some(first)
      and first.item.first().number.split_title() == first.first
  }

  // The replacement is worded for the title that the citing section ends up in.
  claim if result is some(finding) {
    spec ends_up_in = if section is some(number) {
      code.changes.new_place(code.changes.numbering.locate(title.number, number)).title
    } else {
      title.number
    }

    spec meant = references.resolve(code, title.text, title.number, citation)
    spec worded = Draft {
      text: title.text,
      citation,
      reading: meant,
      changes: code.changes,
      home: ends_up_in,
    }.replacement(code)

    finding.replacement == worded.text and finding.checks.has(:reworded) == worded.is_reworded
  }

  reading = references.resolve(code, title.text, title.number, citation)
  moves = reading.moves(code)
  if moves.is_empty() { return none }

  // "This chapter" stays true when a chapter moves with the citing section and all that it cites.
  var home = title.number, moves_along = false
  if section is some(number) {
    place = code.changes.numbering.locate(title.number, number)
    new_place = code.changes.new_place(place)
    home = new_place.title
    ends = reading.references.flat_map(item => [item.first, item.last])
    moves_along = new_place != place
      and moves.all(move => move.to.title == home)
      and ends.all(end => code.changes.new_place(end) != end)
  }

  replacement =
    Draft { text: title.text, citation, reading, changes: code.changes, home }.replacement(code)
  changes_shared_title = moves.any(move => move.to.title != reading.title)
    and citation.later_numbers.any(
      number => not references.carries_title(code, title.number, is_stated: false, number)
    )
  checks = checks_for(
    title.text, citation, reading, moves_along, replacement.is_reworded, changes_shared_title,
  )
  Finding { section, span: citation.span, replacement: replacement.text, moves, checks }
}

// Whether each citation in the passage that cites a renumbered section is among the findings.
spec fn lists_all(code: Code, title: Title, passage: Passage, findings: [Finding]) -> Bool {
  if citations.find_all(title.text, passage.span, code.changes.order, title.labels) returns found {
    every citation in found {
      if examine(code, title, passage.section, citation) is some(finding) { findings.has(finding) }
    }
  }
}

// Whether it's the finding of a citation in the passage, whose numbers are whole in the title's
// text.
spec fn Finding.comes_from(self, code: Code, title: Title, passage: Passage) -> Bool {
  any citation: Citation {
    examine(code, title, passage.section, citation) == self
      and passage.span.start <= citation.span.start
      and citation.span.end <= passage.span.end
      and every item in citation.items { item.is_whole_in(title.text) }
  }
}

// A passage with no clue has nothing to list.
proof fn needs_clue(code: Code, clues: Clues, title: Title, passage: Passage) {
  require clues.are_for(code.changes) and title.passages.has(passage) and 0 <= passage.span.end
  require every at in passage.span.start..passage.span.end {
    not clues.is_clue_at(title.text.bytes[..passage.span.end], at)
  }

  claim lists_all(code, title, passage, [])

  if citations.find_all(title.text, passage.span, code.changes.order, title.labels) returns found {
    prove every citation in found { examine(code, title, passage.section, citation) is none } by {
      if examine(code, title, passage.section, citation) is some(finding) {
        reading = references.resolve(code, title.text, title.number, citation)
        clues.show(code, title.text, passage.span, citation, reading, finding.moves[0])
      }
    }
  }
}

// Returns the findings in the order of the text.
pub fn sweep(code: Code, clues: Clues, title: Title) -> List<Finding> {
  proved require clues.are_for(code.changes)

  // No citation that the reader would find is lost, whatever the first search rules out.
  claim every passage in title.passages { lists_all(code, title, passage, result) }

  claim every finding in result {
    any passage in title.passages { finding.comes_from(code, title, passage) }
  }

  // Nothing in amending text is listed, and no words are listed twice.
  claim every finding in result {
    every span in title.quoted { prose.are_apart(finding.span, span) }
  }

  claim every i in 0..result.size {
    every j in i + 1..result.size { result[i].span.end <= result[j].span.start }
  }

  var findings = List<Finding>()
  for index, passage in title.passages {
    invariant every finding in findings {
      every span in title.quoted { prose.are_apart(finding.span, span) }
    }

    invariant every i in 0..findings.size {
      every j in i + 1..findings.size { findings[i].span.end <= findings[j].span.start }
    }

    invariant every finding in findings {
      every later in index..title.passages.size {
        finding.span.end <= title.passages[later].span.start
      }
    }

    invariant every done in 0..index { lists_all(code, title, title.passages[done], findings) }

    if not clues.are_in(title.text[..passage.span.end], passage.span.start) {
      proof needs_clue(code, clues, title, passage)
      continue
    }

    found = citations.find_all(title.text, passage.span, code.changes.order, title.labels)
    for at, citation in found {
      invariant every finding in findings {
        every later in at..found.size { finding.span.end <= found[later].span.start }
      }

      invariant every done in 0..index { lists_all(code, title, title.passages[done], findings) }
      invariant every finding in findings {
        any earlier in title.passages { finding.comes_from(code, title, earlier) }
      }

      invariant every done in 0..at {
        if examine(code, title, passage.section, found[done]) is some(finding) {
          findings.has(finding)
        }
      }

      if examine(code, title, passage.section, citation) is some(finding) { findings.push(finding) }
    }
  }

  findings
}
