// Finds the citations of renumbered sections in a title.
import ./checks { Check, Evidence }
import ./citations { Citation }
import ./clues { Clues }
import ./code { Code }
import ./numbers { Number }
import ./prose { Span }
import ./references
import ./renumbering { Move }
import ./replacements { Draft }
import ./titles { Passage, Title }

pub data Finding {
  section: Number?,  // the one that contains it
  span: Span,
  replacement: Text,
  moves: List<Move>,
  checks: List<Check>,
}

// Returns none if it cites no renumbered section.
fn examine(
  code: Code,
  title: Title,
  section: Number?,
  citation: Citation,
  later_numbers: [Number],
) -> Finding? {
  spec cited = references.resolve(code, title.text, title.number, citation).moves(code)
  claim (result is none) == cited.is_empty()
  claim if result is some(finding) {
    finding.span == citation.span and finding.section == section and finding.moves == cited
  }

  // Outside a range, a section is listed only for its whole number, or its whole last part.
  claim if result is some(finding) and not citation.may_have_range() {
    every move in finding.moves {
      any item in citation.items { references.may_mean(item.first().number, move.from) }
    }
  }

  // No section outside a stated title is listed without a check, in any list or range.
  claim if result is some(finding)
      and references.stated_title(citation, title.number) is some(stated)
      and not finding.checks.has(:title_guessed) {
    every move in finding.moves { move.from.title == stated }
  }

  // After a title in front, a citation with a marker and no title of its own always has that check,
  // unless its first number spells out both a title and a section.
  claim if result is some(finding)
      and citation.earlier_title is not none
      and citation.marker is not none
      and references.stated_title(citation, title.number) is none
      and not finding.checks.has(:title_guessed) {
    references.resolve(code, title.text, title.number, citation).references.first() is some(first)
      and first.item.first().number.split_title() == first.first
  }

  // The replacement is worded for the title that the citing section ends up in.
  claim if result is some(finding) {
    spec ends_up_in = if section is some(number) {
      code.changes.new_place(code.changes.numbering.locate(title.number, number)).title
    } else {
      title.number
    }

    spec meant = references.resolve(code, title.text, title.number, citation)
    spec worded = Draft {
      text: title.text,
      citation,
      reading: meant,
      changes: code.changes,
      home: ends_up_in,
    }.replacement(code)

    finding.replacement == worded.text and finding.checks.has(:reworded) == worded.is_reworded
  }

  reading = references.resolve(code, title.text, title.number, citation)
  moves = reading.moves(code)
  if moves.is_empty() { return none }

  container = section.map(number => {
    place = code.changes.numbering.locate(title.number, number)
    Move { from: place, to: code.changes.new_place(place) }
  })

  home = container?.to.title else title.number
  replacement =
    Draft { text: title.text, citation, reading, changes: code.changes, home }.replacement(code)
  evidence = Evidence {
    code,
    title,
    container,
    citation,
    reading,
    moves,
    replacement,
    later_numbers,
  }

  Finding {
    section,
    span: citation.span,
    checks: Check.all.filter(check => evidence.calls_for(check)),
    replacement: replacement.text,
    moves,
  }
}

// Whether each citation in the passage that cites a renumbered section is among the findings.
spec fn lists_all(code: Code, title: Title, passage: Passage, findings: [Finding]) -> Bool {
  if citations.find_all(
    title.text, passage.span, code.changes.order, title.paragraph_labels,
  ) returns found {
    every at in 0..found.size {
      spec later = checks.later_numbers(found).get(at) else []
      if examine(code, title, passage.section, found[at], later) is some(finding) {
        findings.has(finding)
      }
    }
  }
}

// Whether it's the finding of a citation in the passage, whose numbers are whole in the title's
// text.
spec fn Finding.comes_from(self, code: Code, title: Title, passage: Passage) -> Bool {
  any citation: Citation {
    (any later: List<Number> {
      examine(code, title, passage.section, citation, later) == self
    })
      and passage.span.start <= citation.span.start
      and citation.span.end <= passage.span.end
      and every item in citation.items { item.is_whole_in(title.text) }
  }
}

// A passage with no clue has nothing to list.
proof fn needs_clue(code: Code, clues: Clues, title: Title, passage: Passage) {
  require clues.are_for(code.changes) and title.passages.has(passage) and 0 <= passage.span.end
  require every at in passage.span.start..passage.span.end {
    not clues.is_clue_at(title.text.bytes[..passage.span.end], at)
  }

  claim lists_all(code, title, passage, [])

  if citations.find_all(
    title.text, passage.span, code.changes.order, title.paragraph_labels,
  ) returns found {
    prove every citation in found {
      every later: List<Number> {
        examine(code, title, passage.section, citation, later) is none
      }
    } by {
      if examine(code, title, passage.section, citation, later) is some(finding) {
        reading = references.resolve(code, title.text, title.number, citation)
        clues.show(code, title.text, passage.span, citation, reading, finding.moves[0])
      }
    }
  }
}

// Returns the findings in the order of the text.
pub fn sweep(code: Code, clues: Clues, title: Title) -> List<Finding> {
  proved require clues.are_for(code.changes)

  // No citation that the reader would find is lost, whatever the first search rules out.
  claim every passage in title.passages { lists_all(code, title, passage, result) }

  claim every finding in result {
    any passage in title.passages { finding.comes_from(code, title, passage) }
  }

  // Nothing in amending text is listed, and no words are listed twice.
  claim every finding in result {
    every span in title.quoted { prose.are_apart(finding.span, span) }
  }

  claim every i in 0..result.size {
    every j in i + 1..result.size { result[i].span.end <= result[j].span.start }
  }

  var findings = List<Finding>()
  for index, passage in title.passages {
    invariant every finding in findings {
      every span in title.quoted { prose.are_apart(finding.span, span) }
    }

    invariant every i in 0..findings.size {
      every j in i + 1..findings.size { findings[i].span.end <= findings[j].span.start }
    }

    invariant every finding in findings {
      every later in index..title.passages.size {
        finding.span.end <= title.passages[later].span.start
      }
    }

    invariant every done in 0..index { lists_all(code, title, title.passages[done], findings) }

    if not clues.are_in(title.text[..passage.span.end], passage.span.start) {
      proof needs_clue(code, clues, title, passage)
      continue
    }

    found = citations.find_all(title.text, passage.span, code.changes.order, title.paragraph_labels)
    later_numbers = checks.later_numbers(found)
    for at, citation in found {
      invariant every finding in findings {
        every later in at..found.size { finding.span.end <= found[later].span.start }
      }

      invariant every done in 0..index { lists_all(code, title, title.passages[done], findings) }
      invariant every finding in findings {
        any earlier in title.passages { finding.comes_from(code, title, earlier) }
      }

      invariant every done in 0..at {
        spec later = later_numbers.get(done) else []
        if examine(code, title, passage.section, found[done], later) is some(finding) {
          findings.has(finding)
        }
      }

      later = later_numbers.get(at) else []
      if examine(code, title, passage.section, citation, later) is some(finding) {
        findings.push(finding)
      }
    }
  }

  findings
}
