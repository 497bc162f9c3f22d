// Reads the words before or after a citation's numbers that say which title they're in.
import ./numbers { Number, after_title_number }
import ./prose { Span, after, after_any, is_capital_at, is_letter_at, skip_comma, skip_space }
import ./signs

pub type TitleWords =
  | unstated
  | this_title           // "of this title", or of this chapter or another part of it
  | named(Number, Span)  // the span is the title's number
  | unclear              // "of such title", "thereof", or only the name of a law

pub data Scope {
  title: TitleWords = :unstated,
  names_division: Bool = false,  // a chapter, a part or the like
  names_law: Bool = false,       // an act or a code, which may or may not be this one
  likely_title: Number? = none,  // where it's unclear, as the 30 of "section 104, title 30" is
}

pub fn Scope.states_title(self) -> Bool { @title is :this_title | :named(_, _) }

pub fn Scope.note_law(edit self) {
  @names_law = true
  if @title is :unstated { @title = :unclear }
}

const title_parts: List<Text> = ["chapter", "subchapter", "part", "subpart", "subtitle"]

// In some codes, each of the last three holds several titles.
const divisions: List<Text> = title_parts + ["article", "division", "act"]

// Reads "title 12", and returns the span of its number.
pub fn read_title(text: Str, at: Int) -> Span? {
  start = skip_space(text, try after_any(text, at, ["title", "tit."]))
  Span { start, end: try after_title_number(text, start) }
}

// Reads "chapter 3", "part B" or "subchapter II".
pub fn after_division(text: Str, at: Int) -> Int? {
  claim if result is some(end) { at < end <= text.size }

  start = skip_space(text, try after_any(text, at, divisions))
  if is_capital_at(text, start) and not is_letter_at(text, start + 1) { return start + 1 }
  after_title_number(text, start)
}

fn named(text: Str, number: Span) -> TitleWords { :named(Number.of_title(number.of(text)), number) }

// Reads "U.S.C.", "Del." or "USC". An ordinary word isn't taken for one, even in capitals.
fn after_abbreviation(text: Str, at: Int) -> Int? {
  claim if result is some(end) { at <= end }
  claim if result is some(end) { signs.ends_code_name(text, at, end) }

  if not is_capital_at(text, at) or after_any(text, at, ["sec", "secs", "section"]) is not none {
    return none
  }

  var end = at
  while is_letter_at(text, end) or text.get(end) == '.' { end += 1 }
  is_short = text[at..end].split('.').all(part => part.size <= 4)
  if is_short and text.get(end - 1) == '.' { end } else { after_any(text, at, signs.code_words) }
}

// Reads the "12 U.S.C." or "6 Del. C." before a section's number, and returns where that goes on.
// A comma may come before a marker.
pub fn read_code_prefix(text: Str, at: Int) -> (Scope, Int)? {
  claim if result is some((_, next)) { at <= next }
  claim if result is some((_, next)) and prose.is_digit_at(text, next) { signs.has_sign(text, at) }

  number = Span { start: at, end: try numbers.after_number(text, at) }
  var end = try after_abbreviation(text, skip_space(text, number.end))
  while after_abbreviation(text, skip_space(text, end)) is some(next) { end = next }

  proof signs.code_name_is_sign(text, at, end, skip_space(text, end))
  past_comma = skip_comma(text, end)
  is_marker = after_any(text, past_comma, signs.markers) is not none
  next = if is_marker { past_comma } else { skip_space(text, end) }
  if ends_sentence(text, Span { start: skip_space(text, number.end), end }, next) { return none }

  // The 1976 of "1976 Code § 104" is a year.
  is_year = number.of(text).size == 4 and number.of(text).parse_digits(10) is not none
  (Scope { title: if is_year { :unclear } else { named(text, number) }, names_law: true }, next)
}

// Whether what looks like a code's name ends a sentence, as in "the 1986 Act." or "by 5 P.M." One
// word with a period is a name only before a number, as in "62 Stat. 869".
fn ends_sentence(text: Str, name: Span, next: Int) -> Bool {
  is_one_word = prose.word_end(text, name.start) + 1 == name.end
  (is_one_word and not prose.is_digit_at(text, next))
    or after_any(text, name.start, ["a.m.", "p.m."]) == name.end
    or prose.has_blank_line(text[name.end..next])
}

// Reads the "ch. 646," or "Pub. L. 93-406," of a history note, and returns where that goes on.
pub fn after_act(text: Str, at: Int) -> Int? {
  claim if result is some(next) { at <= next and prose.passes_no_marker(text, at, next) }

  // A capital C. ends the name of a code, as in "Civ. C. 12-104, 12-105".
  name_end = try match try text.get(at) {
    'c' => after_any(text, at, ["ch.", "c."])
    'C' => after(text, at, "ch.")
    'p' | 'P' => prose.after_words(text, at, "pub. l.")
    else => none
  }

  number = skip_space(text, prose.after_words(text, name_end, "no.") else name_end)
  skip_space(text, try prose.after_words(text, try numbers.after_number(text, number), ","))
}

// Reads the "Title 12," or "title 12, chapter 3," before a marker, and returns where that goes on.
pub fn read_title_prefix(text: Str, at: Int) -> (Scope, Int)? {
  claim if result is some((_, next)) { at <= next }

  number = try read_title(text, at)
  var scope = Scope { title: named(text, number) }, next = skip_comma(text, number.end)
  while after_division(text, next) is some(end) {
    scope.names_division = true
    next = skip_comma(text, end)
  }

  between = text[number.end..next]
  if prose.has_blank_line(between) and not between.has(',') { none } else { (scope, next) }
}

const law_nouns: List<Text> = ["act", "code", "law", "statutes", "constitution", "regulations"]
const max_law_words = 8

// Whether the words here run on to a law's noun, as "the federal clean air act" does.
fn leads_to_law(text: Str, start: Int) -> Bool {
  var at = start
  for _ in 0..max_law_words {
    if after_any(text, at, law_nouns) is not none { return true }
    if after(text, at, "this") is not none { break }
    end = prose.word_end(text, at)
    at = skip_space(text, after(text, end, "-") else end)
  }

  false
}

// Whether a name follows, as in "of the Clean Air Act", "of Public Law 5" or ", United States
// Code".
fn is_before_law(text: Str, at: Int) -> Bool {
  next = skip_comma(text, at)
  if prose.after_words(text, next, "united states code") is not none { return true }
  name = skip_space(text, after(text, next, "of") else return false)
  first_word = skip_space(text, after_any(text, name, ["the", "such", "that", "said"]) else name)
  is_capital_at(text, first_word)
    or read_code_prefix(text, first_word) is not none
    or leads_to_law(text, first_word)
}

// Returns the word that comes before the space that ends here, with any periods and apostrophes.
fn word_before(text: Str, at: Int) -> Span {
  end = prose.space_start(text, at)
  var start = end
  loop {
    if is_letter_at(text, start - 1) or text.get(start - 1) is some('.' | '-' | '\'') {
      start -= 1
    } else if prose.has_at(text, start - "’".size, "’") {
      start -= "’".size
    } else {
      break
    }
  }

  while start < end and not is_letter_at(text, start) { start += 1 }
  Span { start, end }
}

// Whether two capitalized words such as "Revenue Code", "Air Act" or "Civ. Code" come just before.
pub fn is_after_law(text: Str, at: Int) -> Bool {
  noun = word_before(text, at)
  if not is_capital_at(text, noun.start)
      or after_any(text, noun.start, ["code", "act"]) != noun.end {
    return false
  }

  name = word_before(text, noun.start)
  if not is_capital_at(name.of(text), 0) or prose.has_blank_line(text[name.end..at]) {
    return false
  }

  // A period may end the sentence before, as in "this Act. Code Section 104".
  text[name.end - 1] != '.'
    or (after_abbreviation(text, name.start) == name.end
      and after_any(text, name.start, law_nouns) is none
      and not text[name.end..noun.start].has('\n'))
}

// Reads one link of a chain such as "of chapter 3 of this title", and notes what it says.
fn Scope.read_link(edit self, text: Str, at: Int) -> Int? {
  claim if result is some(end) { at <= end <= text.size }

  start = skip_space(text, try after(text, skip_comma(text, at), "of"))
  if read_title(text, start) is some(number) {
    @title = named(text, number)
    return number.end
  }

  if after_division(text, start) is some(end) {
    @names_division = true
    return numbers.token_end(text, end - 1)  // Its number may go on, as in "part A-1".
  }

  pointer_end =
    after_any(text, start, ["such", "that", "said"]) else prose.after_words(text, start, "the same")
  if pointer_end is some(pointer) {
    noun = skip_space(text, pointer)
    end = try (after(text, noun, "title") else after_any(text, noun, divisions))
    @title = :unclear
    return end
  }

  noun = skip_space(text, try after(text, start, "this"))
  if after_any(text, noun, divisions) is some(end) {
    if after_any(text, noun, title_parts) is not none { @title = :this_title }
    @names_division = true
    return end
  }

  if after(text, noun, "title") is some(end) {
    @title = :this_title
    return end
  }

  after(text, noun, "code")
}

// Reads what follows a citation's numbers, and returns where that ends. The name of a law is noted,
// but isn't read, since there's no telling where it ends.
pub fn read_suffix(text: Str, at: Int) -> (Scope, Int) {
  claim at <= result.1 <= max(at, text.size)

  var scope = Scope {}, end = at
  while scope.title is :unstated and scope.read_link(text, end) is some(next) { end = next }
  if is_before_law(text, end) { scope.note_law() }
  (scope, end)
}

// Whether words such as "of this title" or "of title 30" come next.
pub fn is_before_stated_title(text: Str, at: Int) -> Bool { read_suffix(text, at).0.states_title() }

fn likely(title: Number) -> Scope { Scope { title: :unclear, likely_title: title } }

// Reads a remark between commas, which stays within its sentence, and returns its second comma.
fn end_of_remark(text: Str, at: Int) -> Int? {
  var end = try after(text, skip_space(text, at), ","), depth = 0
  loop {
    match try text.get(end) {
      ',' => return end
      ';' => return none
      '.' if is_capital_at(text, skip_space(text, end + 1)) => return none
      '(' | '[' => depth += 1
      ')' | ']' if depth == 0 => return none
      ')' | ']' => depth -= 1
      else => {}
    }

    end = after_abbreviation(text, end) else max(prose.word_end(text, end), end + 1)
  }
}

fn read_pointer(text: Str, at: Int) -> (Scope, Int)? {
  next = skip_comma(text, at)
  if after(text, next, "thereof") is some(end) { return (Scope { title: :unclear }, end) }
  in_end = after(text, next, "in")
  has_lead = in_end is not none or next > skip_space(text, at)
  if has_lead and read_title(text, skip_space(text, in_end else next)) is some(number) {
    return (likely(Number.of_title(number.of(text))), number.end)
  }

  (suffix, end) = read_suffix(text, try end_of_remark(text, at))
  if suffix.title is :named(title, _) { (likely(title), end) } else { none }
}

// Reads words after a citation that may give its title, and returns where they end: "thereof",
// ", title 30", "in title 30" or ", as amended, of title 30".
pub fn read_later_title(text: Str, at: Int) -> (Scope, Int) {
  if read_pointer(text, at) is some((scope, end)) and not prose.has_blank_line(text[at..end]) {
    (scope, end)
  } else {
    (Scope {}, at)
  }
}

// The same, after parentheses that hold another citation and so cut one off from its suffix.
pub fn read_cut_off_title(text: Str, at: Int) -> (Scope, Int) {
  (suffix, end) = read_suffix(text, at)
  match suffix.title {
    :named(title, _) => (likely(title), end)
    :unclear => (suffix, end)
    :this_title => (Scope {}, end)
    :unstated => read_later_title(text, end)
  }
}

// Reads words such as "of this title", which may come after a remark between commas.
pub fn after_this_title(text: Str, at: Int) -> Int? {
  for start in [at, end_of_remark(text, at) else at] {
    (suffix, end) = read_suffix(text, start)
    if suffix.title is :this_title and not prose.has_blank_line(text[at..end]) { return end }
  }

  none
}
