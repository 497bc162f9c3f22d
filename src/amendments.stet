// Tells the quotations in amending instructions from all the others.
import ./prose { Span, after, after_any, is_capital_at, is_letter_at, skip_space, word_end }
import ./quotations { Quotation }

// "Is amended" gives an instruction, and "as amended" or "may be amended" doesn't.
const before_amended: List<Text> = ["is", "are", "was", "were", "hereby", "further", "each"]

// The ways to say "amended". The last is "repealed and re-enacted".
const amended_words: List<List<Text>> = [
  ["amended"],
  ["repealed", "and", "reenacted"],
  ["repealed", "and", "re", "enacted"],
]

// These have everyday meanings too, so they count only if they lead straight to the quotation.
const editing_verbs: List<Text> = [
  "strike", "strikes", "striking", "struck", "insert", "inserts", "inserting", "inserted",
  "substitute", "substitutes", "substituting", "substituted", "delete", "deletes", "deleting",
  "deleted", "replace", "replaces", "replacing", "replaced", "add", "adds", "adding", "added",
  "omit", "omits", "omitting", "omitted", "stricken", "repealed", "change", "changes", "changing",
  "changed",
]

// What may come between such a verb and its quotation, as in "inserting in lieu thereof the words".
const fillers: List<Text> = [
  "after", "as", "at", "before", "citation", "clause", "end", "figure", "figures", "following",
  "follows", "for", "in", "its", "language", "lieu", "new", "number", "of", "out", "paragraph",
  "phrase", "place", "reference", "section", "sentence", "subsection", "term", "text", "the",
  "their", "therefor", "thereof", "thereto", "to", "word", "words",
]

// What may come between a quotation and a verb after it, as in
// `"a", wherever it appears, is struck`.
const place_words: List<Text> = [
  "appear", "appears", "both", "clause", "each", "in", "it", "of", "paragraph", "place", "places",
  "section", "subsection", "they", "where", "wherever",
]

// These make an instruction of `after "a", insert a comma`.
const anchors: List<Text> = ["after", "before", "for"]
const commands: List<Text> = ["strike", "insert", "substitute", "delete", "add", "omit"]

const provisions: List<Text> = ["section", "sec", "subsection", "paragraph", "clause"]
const auxiliaries: List<Text> = ["is", "are", "shall", "be", "hereby", "there"]

fn is_among(word: Str, words: [Text]) -> Bool { words.any(each_word => each_word == word) }

// Whether the span holds one word and the space or line break after it.
spec fn is_lone_word(text: [u8], span: Span) -> Bool {
  0 <= span.start
    and span.start + 2 < span.end <= text.size
    and text.get(span.start - 1) is none | some(' ' | '\n')
    and text[span.end - 1] is ' ' | '\n'
    and every at in span.start..span.end - 1 { text[at] is 'a'..='z' | 'A'..='Z' }
}

// Whether that word is one of the commonest verbs of an instruction, in any case.
pub spec fn is_plain_verb(text: [u8], span: Span) -> Bool {
  is_lone_word(text, span) and is_plain_verb_word(text[span.start..span.end - 1].lower_ascii())
}

spec fn is_plain_verb_word(word: [u8]) -> Bool {
  word == "strike"
    or word == "striking"
    or word == "insert"
    or word == "inserting"
    or word == "add"
    or word == "adding"
    or word == "delete"
    or word == "deleting"
    or word == "substitute"
    or word == "substituting"
}

// Leaves out numbers, and labels such as (a).
fn next_word(text: Str, from: Int) -> Span? {
  claim if result is some(word) {
    from <= word.start < word.end <= text.size and is_letter_at(text, word.start)
  }

  claim every lone: Span {
    if is_lone_word(text, lone) and from <= lone.start {
      result is some(word)
        and (word.end < lone.start or (word.start == lone.start and word.end == lone.end - 1))
    }
  }

  var at = from
  while at < text.size {
    invariant every lone: Span {
      if is_lone_word(text, lone) and from <= lone.start { at <= lone.start }
    }

    end = word_end(text, at)
    is_label = end - at == 1 or (text.get(at - 1) == '(' and text.get(end) == ')')
    if is_letter_at(text, at) and not is_label { return Span { start: at, end } }
    at = end + 1
  }

  none
}

fn words_of(text: Str) -> List<Text> {
  claim every lone: Span {
    if is_lone_word(text, lone) and lone.end == text.size {
      result.size > 0
        and result[result.size - 1].bytes == text.bytes[lone.start..lone.end - 1].lower_ascii()
    }
  }

  var words = List<Text>(), at = 0
  while next_word(text, at) is some(word) {
    invariant every lone: Span {
      if is_lone_word(text, lone) and lone.end == text.size and at > lone.start {
        at == lone.end - 1
          and words.size > 0
          and words[words.size - 1].bytes == text.bytes[lone.start..lone.end - 1].lower_ascii()
      }
    }

    words.push(word.of(text).lower_ascii())
    at = word.end
  }

  words
}

// Whether the text says "is amended" or the like, which counts anywhere in a sentence.
fn says_amended(text: Str) -> Bool {
  // This only saves time.
  lower = text.lower_ascii()
  if not ["amend", "enacted", "rewritten"].any(stem => lower.contains(stem)) { return false }

  words = words_of(text)
  for index, word in words {
    rest = words[index + 1..]
    if word == "amends" { return true }
    if word is "read" | "reads" and rest.get(0) == "as" and rest.get(1) == "rewritten" {
      return true
    }

    if not amended_words.any(phrase => rest.first_items(phrase.size) == phrase[..]) { continue }
    if is_among(word, before_amended) or words.get(index - 1) == "shall" { return true }
  }

  false
}

// Whether the text ends in a verb that leads to the quotation after it.
fn leads_to_quotation(text: Str) -> Bool {
  claim every verb: Span {
    if is_plain_verb(text, verb) and verb.end == text.size { result }
  }

  words = words_of(text)
  verb = words.find_last_where(word => not is_among(word, fillers)) else return false
  if words[verb] != "read" { return is_among(words[verb], editing_verbs) }

  // "Section 5 shall read" amends it, but "the notice shall read" only prescribes a form.
  words.get(verb - 1) == "to" or is_among(words[0], provisions)
}

// Whether the instruction follows the quotation, as in `"a" is struck` or `for "a" substitute "b"`.
fn is_before_instruction(text: Str, closing: Span) -> Bool {
  var at = skip_space(text, closing.end)
  while after_any(text, at, auxiliaries) is some(end) { at = skip_space(text, end) }
  not is_capital_at(text, at) and after_any(text, at, editing_verbs) is not none
}

// The same, where a comma or a place comes between. It takes more than the verb then, or
// `"fee", added in 1990` would be an instruction.
fn is_before_later_instruction(text_before: Str, text_after: Str) -> Bool {
  (clause, _) = text_after.cut_in(ascii_set(";:"))
  var at = 0, is_passive = false
  while next_word(clause, at) is some(span) {
    word = span.of(clause).lower_ascii()
    if is_passive and is_among(word, editing_verbs) { return true }
    if is_among(word, commands) { return last_anchor(text_before) is not none }
    is_passive = is_among(word, auxiliaries)
    if not is_passive and not is_among(word, place_words) { break }
    at = span.end
  }

  false
}

// Whether the text ends as "insert a comma after" does.
fn leads_to_anchor(text: Str) -> Bool {
  last_anchor(text) is some("after" | "before")
    and words_of(text).any(word => is_among(word, commands))
}

// Returns the anchor that the text ends with, as "after" or "for the words" does.
fn last_anchor(text: Str) -> Text? {
  words = words_of(text)
  last = try words.last_where(word => is_among(word, anchors) or not is_among(word, fillers))
  if is_among(last, anchors) { copy last } else { none }
}

// A sentence goes on after "is amended as follows." and after these abbreviations.
const unfinished: List<Text> = [
  "follows", "ann", "art", "ch", "cl", "div", "gen", "par", "para", "pt", "pub", "rev", "sec",
  "stat", "subch", "subd", "subsec", "tit",
]

// A sentence that begins with one of these may be the text of an instruction before it.
const doubtful_starts: List<Text> = quotations.opening_marks + ["[", "#"]

// A period ends a sentence if a capital, a label, a section sign or a quotation follows, perhaps
// past a closing mark.
fn next_sentence(text: Str, period: Int) -> Int? {
  claim if result is some(start) {
    period < start and every at in period + 1..start { not is_letter_at(text, at) }
  }

  end = after_any(text, period + 1, quotations.closing_marks) else period + 1
  start = skip_space(text, end)
  is_start = is_capital_at(text, start)
    or after_any(text, start, ["(", "§"]) is not none
    or after_any(text, start, doubtful_starts) is not none
  if start == end or not is_start { return none }

  var word = period
  while is_letter_at(text, word - 1) { word -= 1 }
  is_code_name = text.get(word - 1) == '.' and after(text, start, "§") is not none  // U.S.C. § 5
  if is_code_name or after_any(text, word, unfinished) == period { none } else { start }
}

// Its quotations leave out those that are inside another.
data Sentence { span: Span, quotations: List<Quotation> }

spec fn Sentence.start_of_text_before(self, index: Int) -> Int {
  if @quotations.get(index - 1) is some(earlier) { earlier.end() } else { @span.start }
}

// Whether the verb leads to one of its quotations.
spec fn Sentence.has_verb(self, verb: Span) -> Bool {
  any index in 0..@quotations.size {
    @start_of_text_before(index) <= verb.start and @quotations[index].opening.start == verb.end
  }
}

// Whether the verb and the mark after it lie inside one of its quotations.
spec fn Sentence.quotes_verb(self, verb: Span) -> Bool {
  any outer in @quotations { outer.opening.end <= verb.start and verb.end < outer.end() }
}

// Whether it's a plain verb, with one of these quotations straight after it.
spec fn leads_to_one(text: [u8], all: [Quotation], verb: Span) -> Bool {
  is_plain_verb(text, verb) and any quotation in all { quotation.opening.start == verb.end }
}

// Reads the sentence at the start of `within`. A period inside a quotation doesn't end it.
fn read_sentence(text: Str, all: [Quotation], within: Span) -> Sentence {
  proved require quotations.are_sorted(all) and every quotation in all { quotation.is_in(text) }
  claim every quotation in result.quotations { all.has(quotation) }
  claim every verb: Span {
    if leads_to_one(text, all, verb) and within.start <= verb.start and verb.end < within.end {
      result.span.end <= verb.start
        or (verb.end < result.span.end and (result.has_verb(verb) or result.quotes_verb(verb)))
    }
  }

  var sentence = Sentence { span: within, quotations: [] }
  var read_to = within.start, next_period = within.start  // the earliest place where it could be
  loop {
    invariant sentence.span == within
      and read_to == sentence.start_of_text_before(sentence.quotations.size)
    invariant every verb: Span {
      if leads_to_one(text, all, verb) and within.start <= verb.start {
        read_to <= verb.start or sentence.has_verb(verb) or sentence.quotes_verb(verb)
      }
    }

    next = all.get(all.partition_point(quotation => quotation.opening.start < read_to))
    end = min(next?.opening.start else within.end, within.end)

    while text.bytes.slice(next_period, end)?.find('.') is some(offset) {
      period = next_period + offset
      next_period = period + 1
      start = next_sentence(text, period) else continue
      prove every verb: Span {
        if is_lone_word(text, verb) { start <= verb.start or verb.end <= period }
      }

      sentence.span.end = min(start, within.end)
      return sentence
    }

    if end == within.end { return sentence }
    quotation = next else panic("it begins before the end")

    // No mark ends inside a word, so a verb lies wholly before, inside or after the quotation.
    prove every verb: Span {
      if is_lone_word(text, verb) {
        not (verb.start < quotation.opening.end <= verb.end)
          and not (verb.start < quotation.end() <= verb.end)
      }
    }

    sentence.quotations.push(quotation)
    read_to = quotation.end()

    // The sentence may end just inside the mark.
    next_period = if quotation.closing is some(closing) { closing.start - 1 } else { read_to }
  }
}

// Returns what stands between the quotation with this index and the one before it. A single mark
// may close beyond the double one around it, and so beyond the sentence.
fn Sentence.text_before(self, text: Str, index: Int) -> Str {
  start = if @quotations.get(index - 1) is some(earlier) { earlier.end() } else { @span.start }
  end = @quotations.get(index)?.opening.start else @span.end
  text[start..max(start, end)]
}

fn Sentence.is_instruction(self, text: Str) -> Bool {
  claim every verb: Span {
    if is_plain_verb(text, verb) and @has_verb(verb) { result }
  }

  var lead = @text_before(text, 0)
  if next_word(lead, 0) is some(first) and after(lead, first.start, "amend") == first.end {
    return true
  }

  for index, quotation in @quotations {
    invariant every verb: Span {
      every done in 0..index {
        not (is_plain_verb(text, verb)
          and @start_of_text_before(done) <= verb.start
          and @quotations[done].opening.start == verb.end)
      }
    }

    spec start = @start_of_text_before(index)
    prove every verb: Span {
      if is_plain_verb(text, verb) and start <= verb.start and quotation.opening.start == verb.end {
        lead.size == verb.end - start
          and is_plain_verb(lead, Span { start: verb.start - start, end: lead.size })
      }
    }

    if says_amended(lead) or leads_to_quotation(lead) or leads_to_anchor(lead) { return true }
    rest = @text_before(text, index + 1)
    if quotation.closing is some(closing)
        and (is_before_instruction(text, closing) or is_before_later_instruction(lead, rest)) {
      return true
    }

    lead = rest
  }

  says_amended(lead)
}

// Whether this position is in a quotation that opens at one of these.
spec fn is_taken(all: [Quotation], starts: Set<Int>, at: Int) -> Bool {
  any outer in all {
    starts.has(outer.opening.start) and outer.opening.start <= at < outer.end()
  }
}

spec fn is_unread(unread: [Span], verb: Span) -> Bool {
  any span in unread { span.start <= verb.start and verb.end < span.end }
}

// Returns where the quotations of the instructions open. A quotation in any other sentence is
// searched for instructions of its own.
fn find_in_sentences(text: Str, all: [Quotation]) -> Set<Int> {
  proved require quotations.are_sorted(all) and every quotation in all { quotation.is_in(text) }
  claim every verb: Span {
    if leads_to_one(text, all, verb) { is_taken(all, result, verb.end) }
  }

  var found = Set<Int>(), unread: List<Span> = [Span { start: 0, end: text.size }]
  while unread.pop() is some(span) {
    invariant every verb: Span {
      if leads_to_one(text, all, verb) { is_taken(all, found, verb.end) or is_unread(unread, verb) }
    }

    var at = span.start, is_introduced = false
    while at < span.end {
      invariant every verb: Span {
        if leads_to_one(text, all, verb) {
          is_taken(all, found, verb.end)
            or is_unread(unread, verb)
            or (at <= verb.start and verb.end < span.end)
        }
      }

      sentence = read_sentence(text, all, Span { start: at, end: span.end })
      at = sentence.span.end
      may_run_on = after_any(text, at, doubtful_starts) is not none
      is_instruction = is_introduced
        or ((may_run_on or not sentence.quotations.is_empty()) and sentence.is_instruction(text))
      is_introduced = may_run_on
        and (is_instruction
          or leads_to_quotation(sentence.text_before(text, sentence.quotations.size)))
      for index, quotation in sentence.quotations {
        invariant every verb: Span {
          if leads_to_one(text, all, verb) {
            is_taken(all, found, verb.end)
              or is_unread(unread, verb)
              or (at <= verb.start and verb.end < span.end)
              or any later in index..sentence.quotations.size {
                spec outer = sentence.quotations[later]
                (is_instruction and outer.opening.start <= verb.end < outer.end())
                  or (outer.opening.end <= verb.start and verb.end < min(outer.end(), at))
              }
          }
        }

        if is_instruction {
          found.add(quotation.opening.start)
        } else {
          unread.push(Span { start: quotation.opening.end, end: min(quotation.end(), at) })
        }
      }
    }
  }

  found
}

// Whether all of the quotation, with its marks, lies in one of these that's closed.
pub spec fn is_hidden(quotation: Quotation, amending: [Quotation]) -> Bool {
  any outer in amending {
    outer.closing is not none
      and outer.opening.start <= quotation.opening.start
      and quotation.end() <= outer.end()
  }
}

spec fn opens_inside(quotation: Quotation, amending: [Quotation]) -> Bool {
  any outer in amending { outer.opening.start < quotation.opening.start < outer.end() }
}

// An apostrophe can pass for a single mark, as in `the '90s, strike "the owners' duty"`. So a
// double quotation that opens inside another may close beyond it, and then the two are taken as
// one.
fn merge(all: [Quotation], starts: Set<Int>) -> List<Quotation> {
  proved require quotations.are_sorted(all)
  claim every i in 0..result.size {
    every j in i + 1..result.size { result[i].end() <= result[j].opening.start }
  }

  claim every quotation in all {
    if quotation.kind is :double
        and quotation.closing is not none
        and opens_inside(quotation, result) {
      is_hidden(quotation, result)
    }
  }

  claim every quotation in all {
    if starts.has(quotation.opening.start) {
      is_hidden(quotation, result) or quotation.closing is none
    }
  }

  claim every outer in result {
    (any first in all { first.opening == outer.opening })
      and any last in all { last.end() == outer.end() }
  }

  var found = List<Quotation>()
  for index, quotation in all {
    invariant every outer in found {
      every later in index..all.size {
        outer.opening.start < outer.opening.end <= all[later].opening.start
      }
    }

    is_amending = starts.has(quotation.opening.start)
    if found.last() is some(outer) and quotation.opening.start < outer.end() {
      closing = quotation.closing else continue
      if closing.end > outer.end() and (is_amending or quotation.kind is :double) {
        found[found.size - 1] = Quotation { ..outer, closing }
      }
    } else if is_amending {
      found.push(quotation)
    }
  }

  found
}

// Returns the quotations of amending instructions, in order, leaving out those inside another.
pub fn find_all(text: Str) -> List<Quotation> {
  claim every i in 0..result.size {
    every j in i + 1..result.size { result[i].end() <= result[j].opening.start }
  }

  // No double quotation is hidden only in part.
  claim every quotation in quotations.find_all(text) {
    if quotation.kind is :double
        and quotation.closing is not none
        and opens_inside(quotation, result) {
      is_hidden(quotation, result)
    }
  }

  // Wherever it stands, a double quotation straight after a plain verb is hidden whole.
  claim every quotation in quotations.find_all(text) {
    every verb: Span {
      if is_plain_verb(text, verb)
          and quotation.opening.start == verb.end
          and quotation.kind is :double
          and quotation.closing is not none {
        is_hidden(quotation, result)
      }
    }
  }

  // So is all between the marks of a plain pair there.
  claim every verb: Span {
    every close in 0..text.size {
      if is_plain_verb(text, verb) and quotations.is_plain_pair(text, verb.end, close) {
        any outer in result {
          outer.closing is not none and outer.opening.start <= verb.end and close < outer.end()
        }
      }
    }
  }

  // Only quotations are hidden.
  claim every quotation in result { quotation.is_in(text) }

  all = quotations.find_all(text)
  merge(all, find_in_sentences(text, all))
}
