// Text as the bill quotes and compares it. Any run of white space is one space, and a number that
// was wrapped at its dash is unbroken.
import ./numbers
import ./prose { Span }

// From this position in the source, the wording goes on byte for byte from this offset.
data Shift { source: Int, offset: Int }

pub type Wording { pub readonly text: Text, shifts: List<Shift> }

// Returns the end of the white space that begins here, of any kind that Unicode has.
fn space_end(text: Str, at: Int) -> Int {
  var end = at
  while text.bytes.decode_char(end) is some((char, size)) and char.is_space() { end += size }
  end
}

// Returns the letters and digits that end here.
fn word_before(text: Str, end: Int) -> Str {
  var start = end
  while prose.is_word_at(text, start - 1) { start -= 1 }
  text[start..end]
}

// Whether the white space that begins here is inside a number, or a range such as 101(a)-110.
fn is_wrap(text: Str, at: Int) -> Bool {
  dash = numbers.dashes.first_where(dash => text[..at].ends_with(dash)) else return false
  dash_start = at - dash.size
  if numbers.break_after_dash(text, dash_start) is none { return false }
  end = prose.space_start(text, dash_start)
  word = word_before(text, end)
  if end < dash_start {
    // The hyphen of "12-104, -105" begins a number, but that of "101 - 110" stands between two.
    return dash == "-" and text.get(end - 1) != ')' and not word.bytes.any(byte => byte.is_digit())
  }

  if word.is_empty() { text.get(end - 1) != '-' } else { numbers.may_wrap_after(word) }
}

fn Wording.add(edit self, source: Str, span: Span) {
  text = source[..span.end]
  var at = span.start, copied_to = span.start
  @shifts.push(Shift { source: at, offset: @text.size })
  while at < text.size {
    end = space_end(text, at)

    // A single space is copied with the words around it.
    if end == at or text[at..end] == " " {
      at += 1
      continue
    }

    @text.add(text[copied_to..at])
    if not is_wrap(text, at) { @text.push(' ') }
    @shifts.push(Shift { source: end, offset: @text.size })
    at = end
    copied_to = end
  }

  @text.add(text[copied_to..])
}

// The spans are in order. Each gets a line of its own, so that no words run from one to the next.
pub fn Wording.new(source: Str, spans: [Span]) -> Wording {
  var wording = Wording { text: "", shifts: [] }
  for index, span in spans {
    if index > 0 { wording.text.push('\n') }
    wording.add(source, span)
  }

  wording
}

fn Wording.offset_of(self, at: Int) -> Int {
  shift = @shifts[@shifts.partition_point(shift => shift.source <= at) - 1]
  shift.offset + at - shift.source
}

// Returns where these words of the source are in the wording.
pub fn Wording.locate(self, words: Span) -> Span {
  Span { start: @offset_of(words.start), end: @offset_of(words.end) }
}

pub fn plain(words: Str) -> Text { Wording(words, [Span { start: 0, end: words.size }]).text }
