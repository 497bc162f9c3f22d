// Tells the quotations in amending instructions from all the others.
import ./prose { Span, after_any, is_capital_at, is_letter_at, skip_space, word_end }
import ./quotations { Quotation }

// "Is amended" gives an instruction, and "as amended" or "may be amended" doesn't.
const before_amended: List<Text> = ["is", "are", "was", "were", "hereby", "further", "each"]

// These have everyday meanings too, so they count only if they lead straight to the quotation.
const editing_verbs: List<Text> = [
  "strike", "strikes", "striking", "struck", "insert", "inserts", "inserting", "inserted",
  "substitute", "substitutes", "substituting", "substituted", "delete", "deletes", "deleting",
  "deleted", "replace", "replaces", "replacing", "replaced", "add", "adds", "adding", "added",
  "omit", "omits", "omitting", "omitted", "stricken", "repealed", "change", "changes", "changing",
  "changed",
]

// What may come between such a verb and its quotation, as in "inserting in lieu thereof the words".
const fillers: List<Text> = [
  "after", "as", "at", "before", "citation", "clause", "end", "figure", "figures", "following",
  "follows", "for", "in", "its", "language", "lieu", "new", "number", "of", "out", "paragraph",
  "phrase", "place", "reference", "section", "sentence", "subsection", "term", "text", "the",
  "their", "therefor", "thereof", "thereto", "to", "word", "words",
]

const provisions: List<Text> = ["section", "sec", "subsection", "paragraph", "clause"]
const auxiliaries: List<Text> = ["is", "are", "shall", "be", "hereby", "there"]

fn is_among(word: Str, words: [Text]) -> Bool { words.any(each_word => each_word == word) }

// Leaves out numbers, and labels such as (a).
fn words_of(text: Str) -> List<Text> {
  var words = List<Text>(), at = 0
  while at < text.size {
    end = word_end(text, at)
    is_label = end - at == 1 or (text.get(at - 1) == '(' and text.get(end) == ')')
    if is_letter_at(text, at) and not is_label { words.push(text[at..end].lower_ascii()) }
    at = end + 1
  }

  words
}

// Whether these words, which come before a quotation in its sentence, give an instruction.
fn introduces_amendment(words: [Text]) -> Bool {
  if words.first() == "amend" or words.has("amends") { return true }
  for index in 1..words.size {
    if words[index] != "amended" { continue }
    if is_among(words[index - 1], before_amended) { return true }
    if index >= 2 and words[index - 2] == "shall" { return true }
  }

  verb = words.find_last_where(word => not is_among(word, fillers)) else return false
  if words[verb] != "read" { return is_among(words[verb], editing_verbs) }

  // "Section 5 shall read" amends it, but "the notice shall read" only prescribes a form.
  words.get(verb - 1) == "to" or is_among(words[0], provisions)
}

// Whether the instruction follows the quotation, as in `"a" is struck` or `for "a" substitute "b"`.
fn is_before_instruction(text: Str, closing: Span) -> Bool {
  var at = skip_space(text, closing.end)
  while after_any(text, at, auxiliaries) is some(end) { at = skip_space(text, end) }
  not is_capital_at(text, at) and after_any(text, at, editing_verbs) is not none
}

// A period ends a sentence if a capital, a label or a section sign follows, perhaps past a mark.
fn next_sentence(text: Str, period: Int) -> Int? {
  // An instruction goes on after "is amended as follows."
  if text.get(period) != '.' or text[..period].ends_with("follows") { return none }
  end = after_any(text, period + 1, ["\"", "”", "''", "'", "’"]) else period + 1
  start = skip_space(text, end)
  is_start = is_capital_at(text, start) or after_any(text, start, ["(", "§"]) is not none
  if start > end and is_start { start } else { none }
}

// Returns the start of the last sentence that begins in this span.
fn last_sentence(text: Str, span: Span) -> Int? {
  for at in reverse span.start..span.end {
    if next_sentence(text, at) is some(start) { return start }
  }

  none
}

pub spec fn text_end(quotation: Quotation) -> Int {
  quotation.closing?.end else quotation.opening.end
}

// Returns the quotations of amending instructions, in order, leaving out those inside another.
pub fn find_all(text: Str) -> List<Quotation> {
  claim every i in 0..result.size {
    every j in i + 1..result.size { text_end(result[i]) <= result[j].opening.start }
  }

  var found = List<Quotation>()
  var read_to = 0, is_instruction = false  // That says whether the sentence at read_to is one.
  var next_period = 0  // the earliest place where that sentence's period could be
  for quotation in quotations.find_all(text) {
    invariant every earlier in found { text_end(earlier) <= read_to }

    if quotation.opening.start < read_to { continue }

    var start = read_to
    if last_sentence(text, Span { start: next_period, end: quotation.opening.start })
        is some(later) {
      start = later
      is_instruction = false
    }

    is_instruction = is_instruction
      or introduces_amendment(words_of(text[start..quotation.opening.start]))
      or (quotation.closing is some(closing) and is_before_instruction(text, closing))
    read_to = quotation.opening.end
    next_period = read_to
    if not is_instruction { continue }

    found.push(quotation)
    if quotation.closing is some(closing) {
      read_to = closing.end
      next_period = closing.start - 1  // The sentence may end just inside the mark.
    }
  }

  found
}
