// Finds where words stand in a section, whether or not they're a citation there.
import ./citations
import ./code { Code }
import ./numbers { Number }
import ./prose { Span, after_any, is_digit_at, is_letter_at, is_word_at }
import ./references

// Returns where a word or a number goes on after this punctuation, as in "owner's" or 1,104.
fn rest_of_token(text: Str, at: Int) -> Int? {
  if is_letter_at(text, at - 1) {
    next = try after_any(text, at, ["'", "’", "."])
    return if is_letter_at(text, next) { next } else { none }
  }

  is_thousands = text.get(at) == ','
    and [1, 2, 3].all(step => is_digit_at(text, at + step))
    and not is_word_at(text, at + 4)
  if is_thousands { at + 1 } else { none }
}

// Returns the end of the word, the number or the run of § that begins here, or else of this byte.
fn token_end(text: Str, at: Int) -> Int {
  var end = at
  if is_word_at(text, at) {
    end = numbers.token_end(text, at)
    while rest_of_token(text, end) is some(rest) { end = numbers.token_end(text, rest) }
  } else {
    while prose.has_at(text, end, "§") { end += "§".size }
  }

  max(end, at + 1)
}

// Returns each citation in the text, renumbered or not, and each of its numbers.
fn cited_spans(code: Code, home: Number, text: Str) -> List<Span> {
  var spans = List<Span>()
  for citation in citations.find_all(text, Span { start: 0, end: text.size }, code.changes.order) {
    spans.push(citation.span)
    for cited in references.resolve(code, text, home, citation).references {
      spans.extend([cited.item.first().span, cited.item.last().span])
    }
  }

  spans
}

// Says of each position whether words may begin or end there, without being part of a longer word
// or number. What's read as a citation or its number is whole, as each end of 12-104–12-108 is.
pub fn find_edges(code: Code, home: Number, text: Str, listed: [Span]) -> List<Bool> {
  claim every span in listed {
    result.get(span.start) == true and result.get(span.end) == true
  }

  var edges = List.filled(text.size + 1, false), at = 0
  edges[0] = true
  while at < text.size {
    at = token_end(text, at)
    edges[at] = true
  }

  for span in cited_spans(code, home, text) + listed {
    edges[span.start] = true
    edges[span.end] = true
  }

  edges
}

pub spec fn stands_at(text: [u8], edges: [Bool], words: [u8], at: Int) -> Bool {
  text.slice(at, at + words.size) == words
    and edges.get(at) == true
    and edges.get(at + words.size) == true
}

// Each place before `end` where the words stand, in order.
pub spec fn places_before(text: [u8], edges: [Bool], words: [u8], end: Int) -> [Int] {
  decreases end
  claim every at in result { at < end and stands_at(text, edges, words, at) }
  claim every at in 0..end {
    if stands_at(text, edges, words, at) { result.has(at) }
  }

  if end <= 0 { return [] }
  earlier = places_before(text, edges, words, end - 1)
  if stands_at(text, edges, words, end - 1) { earlier + [end - 1] } else { earlier }
}

spec fn has_size_of(sizes: Map<u8, Set<Int>>, words: [u8]) -> Bool {
  words.first() is some(byte) and sizes.get(byte) is some(known) and known.has(words.size)
}

// Returns where each phrase stands. None is empty. A section may have thousands of different
// citations, so it's read once for them all.
pub fn find_all(text: [u8], edges: [Bool], phrases: [[u8]]) -> Map<List<u8>, List<Int>> {
  claim every phrase in phrases {
    result.get(phrase) is some(found) and found == places_before(text, edges, phrase, text.size)
  }

  var places = Map<List<u8>, List<Int>>(), sizes = Map<u8, Set<Int>>()  // by the first byte
  for index, phrase in phrases {
    invariant every done in 0..index { places.has(phrases[done]) }
    invariant every words, found in places { found.is_empty() and has_size_of(sizes, words) }

    places[phrase] = []
    sizes.get_or_insert(phrase[0], Set()).add(phrase.size)
  }

  for start, byte in text {
    invariant every phrase in phrases { places.has(phrase) }
    invariant every words, found in places {
      has_size_of(sizes, words) and found == places_before(text, edges, words, start)
    }

    if not edges[start] { continue }
    candidates = sizes.get(byte) else continue
    for size in candidates {
      invariant every phrase in phrases { places.has(phrase) }
      invariant every words, found in places {
        has_size_of(sizes, words)
          and found == places_before(
            text,
            edges,
            words,
            if _rest.has(words.size) { start } else { start + 1 },
          )
      }

      if edges.get(start + size) == true
          and edit places.get(text[start..start + size]) is some(found) {
        found.push(start)
      }
    }
  }

  places
}
