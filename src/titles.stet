// Divides a title's text into the passages that are searched: all but its amending quotations and
// the designations of its headings.
import ./amendments
import ./headings
import ./numbers { Number, Order }
import ./paragraphs
import ./prose { Span }
import ./quotations

// Text before a chapter's first section is in no section.
pub data Passage { section: Number?, span: Span }

// All that follows a section's designation, with its amending text and the headings of its parts.
pub data Body { section: Number, span: Span }

// Something in a title that may make the sweep wrong.
pub table Doubt      | message: Str {
  unclosed_quotation | "a quotation in an amending instruction is never closed, so its text was searched"
  quoted_heading     | "a quotation in an amending instruction runs over a section heading, so it may lack its closing mark"
}

pub data Warning { at: Int, doubt: Doubt }

pub type Title {
  pub readonly number: Number,
  pub readonly file_name: Text,
  pub readonly text: Text,
  pub readonly quoted: List<Span>,  // amending text, with its marks
  pub readonly passages: List<Passage>,
  pub readonly bodies: List<Body>,
  pub readonly paragraph_labels: List<Span>,
  pub readonly warnings: List<Warning>,
  order: Order,  // of the numbers in its headings
}
  // No amending text is searched, and nothing is searched twice.
  claim every passage in @passages {
    every span in @quoted { prose.are_apart(passage.span, span) }
  }
  claim every i in 0..@passages.size {
    every j in i + 1..@passages.size { @passages[i].span.end <= @passages[j].span.start }
  }
  claim hides_plain_amendments(@text, @quoted)
  // What's listed under a section is in a body with its number.
  claim every passage in @passages { is_in_a_body(passage, @bodies) }
  // All the rest is searched, apart from the designations of headings.
  claim every at in 0..@text.size {
    is_searched(@passages, at) or is_left_out(@text, @quoted, at, @order)
  }
  claim every span in @quoted { quotations.is_between_marks(@text, span) }
  claim every passage in @passages {
    0 <= passage.span.start
      and passage.span.end <= @text.size
      and numbers.is_clean_cut(@text, passage.span.end)
  }

// Whether each plain pair of marks after a plain verb, as in `striking "a"`, lies in one of these.
spec fn hides_plain_amendments(text: [u8], quoted: [Span]) -> Bool {
  every verb: Span {
    every close in 0..text.size {
      if amendments.is_plain_verb(text, verb) and quotations.is_plain_pair(text, verb.end, close) {
        any span in quoted { span.start <= verb.end and close < span.end }
      }
    }
  }
}

spec fn is_in_a_body(passage: Passage, bodies: [Body]) -> Bool {
  passage.section is none or any body in bodies {
    body.section == passage.section
      and body.span.start <= passage.span.start
      and passage.span.end <= body.span.end
  }
}

spec fn is_searched(passages: [Passage], at: Int) -> Bool {
  any passage in passages { passage.span.start <= at < passage.span.end }
}

spec fn is_left_out(text: [u8], quoted: [Span], at: Int, order: Order) -> Bool {
  (any span in quoted { span.start <= at < span.end }) or any designation: Span {
    designation.start <= at < designation.end and headings.is_designation(text, designation, order)
  }
}

// Returns what lies between the span with this index and the one before it.
fn gap_before(spans: [Span], index: Int, size: Int) -> Span {
  Span { start: spans.get(index - 1)?.end else 0, end: spans.get(index)?.start else size }
}

fn find_quoted(text: Str, edit warnings: List<Warning>) -> List<Span> {
  claim prose.are_in_order(result)
  claim hides_plain_amendments(text, result)
  claim every span in result { quotations.is_between_marks(text, span) }

  var quoted = List<Span>()
  found = amendments.find_all(text)
  for index, quotation in found {
    invariant every span in quoted {
      quotations.is_between_marks(text, span)
        and every later in index..found.size { span.end <= found[later].opening.start }
    }

    invariant every done in 0..index {
      if found[done].closing is some(closing) {
        quoted.has(Span { start: found[done].opening.start, end: closing.end })
      }
    }

    at = quotation.opening.start
    closing = quotation.closing else {
      warnings.push(Warning { at, doubt: :unclosed_quotation })
      continue
    }

    quoted.push(Span { start: at, end: closing.end })
  }

  quoted
}

// Reads a name such as title-12.txt or 12.txt.
fn number_in_name(file_name: Str) -> Number? {
  name = file_name.cut_last('/').1 else file_name
  stem = name.cut_last('.').0
  start = prose.after(stem, 0, "title") else 0
  numbers.parse_title(stem[start..].trim_start_chars(ascii_set("-_ ")))
}

// Returns none if neither a heading before the first section nor the file's name gives its number.
pub fn read(take text: Text, file_name: Str, order: Order = :whole) -> Title? {
  divide(text, file_name, none, [], order)
}

// Returns the title without the headings that are numbered as sections of these other titles. Which
// titles there are isn't known until all have been read.
pub fn Title.apart_from(take self, other_titles: [Number]) -> Title {
  // This only saves time.
  has_stray = @warnings.any(warning => warning.doubt is :quoted_heading)
    or @passages.any(
      passage => passage.section is some(number) and headings.is_of_any(number, other_titles)
    )
  if not has_stray { return self }
  divide(take @text, @file_name, @number, other_titles, @order) else panic("its number was given")
}

fn divide(
  take text: Text,
  file_name: Str,
  known_number: Number?,
  other_titles: [Number],
  order: Order,
) -> Title? {
  var warnings = List<Warning>(), passages = List<Passage>(), bodies = List<Body>()
  var number: Number? = none, section: Number? = none, is_past_top = false, body_start = 0
  quoted = find_quoted(text, edit warnings)
  for index in 0..quoted.size + 1 {
    invariant index > quoted.size or every passage in passages {
      passage.span.end <= gap_before(quoted, index, text.size).start
    }

    invariant every at in 0..(if index > quoted.size {
      text.size
    } else {
      gap_before(quoted, index, text.size).start
    }) {
      is_searched(passages, at) or is_left_out(text, quoted, at, order)
    }

    invariant every passage in passages {
      0 <= passage.span.start
        and passage.span.end <= text.size
        and numbers.is_clean_cut(text, passage.span.end)
    }

    invariant every passage in passages {
      is_in_a_body(passage, bodies)
        or (passage.section == section and body_start <= passage.span.start)
    }

    invariant every i in 0..passages.size {
      every j in i + 1..passages.size { passages[i].span.end <= passages[j].span.start }
    }

    invariant index > quoted.size or body_start <= gap_before(quoted, index, text.size).start

    gap = gap_before(quoted, index, text.size)
    found = headings.find_all(text, gap, section is not none, other_titles, order)
    var start = gap.start
    for heading in found {
      // Each passage is cut from a gap, so none touches amending text.
      invariant every passage in passages {
        every span in quoted { prose.are_apart(passage.span, span) }
      }

      invariant every passage in passages {
        is_in_a_body(passage, bodies)
          or (passage.section == section and body_start <= passage.span.start)
      }

      invariant body_start <= start
      invariant every i in 0..passages.size {
        every j in i + 1..passages.size { passages[i].span.end <= passages[j].span.start }
      }

      invariant gap.start <= start
      invariant every passage in passages { passage.span.end <= start }

      passages.push(Passage { section, span: Span { start, end: heading.span.start } })
      start = heading.span.end
      if heading.level is :chapter | :section(_) {
        if section is some(ended) {
          bodies.push(Body {
            section: ended,
            span: Span { start: body_start, end: heading.span.start },
          })
        }

        body_start = start
      }

      match heading.level {
        :title(named) => if not is_past_top {
          number = named
          is_past_top = true
        }
        :chapter => section = none
        :part => {}  // A section may have parts or articles of its own, as a compact does.
        :section(named) => {
          section = named
          is_past_top = true
        }
      }
    }

    passages.push(Passage { section, span: Span { start, end: gap.end } })
    hidden = quoted.get(index) else continue
    hidden_headings = headings.find_all(text, hidden, section is not none, other_titles, order)
    if hidden_headings.any(heading => heading.level is :section(_)) {
      warnings.push(Warning { at: hidden.start, doubt: :quoted_heading })
    }
  }

  if section is some(last) {
    bodies.push(Body { section: last, span: Span { start: body_start, end: text.size } })
  }

  paragraph_labels =
    paragraphs.find_all(text, bodies.flat_map(body => [body.span.start, body.span.end]))
  warnings.sort_by_int(warning => warning.at)
  Title {
    number: try (known_number else number else number_in_name(file_name)),
    file_name,
    text,
    quoted,
    passages,
    bodies,
    paragraph_labels,
    warnings,
    order,
  }
}
