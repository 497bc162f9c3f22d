// Writes small codes from a plan that says what each citation means, and compares the sweep with
// the plan. What's expected comes from the plan alone.
import ./citations
import ./code { Code }
import ./numbers { Number, Order, Section }
import ./prose { Span }
import ./references
import ./samples { code_of, findings_of, title_with }

// Every title has the first five, whose digits overlap. The last two are free.
const section_numbers = [4, 10, 104, 105, 1041, 7, 204]

// A code with decimal numbers writes those as these, which are in the same order.
const decimals: List<Text> = ["9.1", "9.10", "9.185", "9.19", "10.02", "9.1a", "9.3"]

type Slot = Int where 0 <= it <= 4
type NewSlot = Int where 0 <= it <= 6
type TitleNumber = Int where 1 <= it <= 2
type Place = (Int, Int)  // a title and a section

data Row { title: TitleNumber, slot: Slot, new_title: TitleNumber, new_slot: NewSlot }
type Form = one(Slot) | two(Slot, Slot) | range(Slot, Slot) | range_or_one(Slot, Slot, Slot)

type Where =
  | unstated
  | this_title
  | this_chapter
  | title_after(TitleNumber)
  | title_before(TitleNumber)
  | code_before(TitleNumber)

table Frame | before: Str                            | after: Str              | is_amending: Bool {
  plain     | "See "                                 | "."                     | false
  defined   | "The term \""                          | " fee\" means a fee."   | false
  struck    | "It is amended by striking “"          | "”."                    | true
  inserted  | "Insert \"(a) One.\n\"(b) "            | " applies.\"."          | true
  anchor    | "After \""                             | "\", insert \"a fee\"." | true
  reenacted | "It is repealed and reenacted: \"See " | ".\""                   | true
  rewritten | "It reads as rewritten: “See "         | ".”"                    | true
}

data Sentence {
  title: TitleNumber,
  slot: Slot,
  frame: Frame,
  form: Form,
  scope: Where,
  is_short: Bool,  // whether it writes 104 for 1-104, where numbers carry their titles
}

data Plan { is_across_code: Bool, is_decimal: Bool, rows: List<Row>, sentences: List<Sentence> }

fn place(title: Int, slot: NewSlot) -> Place { (title, section_numbers[slot]) }

fn all_places() -> List<Place> {
  [1, 2].flat_map(title => section_numbers[..5].map(number => (title, number)))
}

fn Plan.new_place(self, from: Place) -> Place {
  row = @rows.first_where(row => place(row.title, row.slot) == from) else return from
  place(row.new_title, row.new_slot)
}

fn Plan.order(self) -> Order {
  if @is_decimal { :decimal } else { :whole }
}

fn Plan.last_part(self, at: Place) -> Text {
  if not @is_decimal { return "{at.1}" }
  decimals[section_numbers.find(at.1) else panic("it's one of the sections")]
}

fn Plan.number(self, at: Place) -> Text {
  "{if @is_across_code { at.0 } else { 12 }}-{@last_part(at)}"
}

fn Plan.section(self, at: Place) -> Section {
  number = if @is_across_code { @last_part(at) } else { @number(at) }
  Section { title: Number("{at.0}"), number: Number(number, @order()) }
}

fn Plan.table_text(self) -> Text {
  var text = if @is_across_code { "old,new\n" } else { "title,old,new_title,new\n" }
  for from in all_places() {
    to = @new_place(from)
    if @is_across_code {
      text.add("{@number(from)},{@number(to)}\n")
    } else {
      text.add("{from.0},{@number(from)},{to.0},{@number(to)}\n")
    }
  }

  text
}

// The sections that some words cite, and those of them that have the pinpoint (c).
data Meaning { cited: List<Place> = [], in_part: List<Place> = [] }

// Returns a citation's words, and what they mean.
fn Plan.cite(self, sentence: Sentence) -> (Text, Meaning) {
  title = if sentence.scope is :title_after(named) | :title_before(named) | :code_before(named) {
    named
  } else {
    sentence.title
  }

  places = all_places().filter(at => at.0 == title)
  names = places.map(at => if @is_across_code and sentence.is_short {
    @last_part(at)
  } else {
    @number(at)
  })

  (list, meaning) = match sentence.form {
    :range(a, b) if a < b =>
      ("sections {names[a]} through {names[b]}", Meaning { cited: copy places[a..b + 1] })
    :range_or_one(a, b, c) if a < b => (
      "secs. {names[a]} to {names[b]}, or {names[c]}(c)",
      Meaning { cited: places[a..b + 1] + [places[c]], in_part: [places[c]] },
    )
    :two(a, b) => (
      "§§ {names[a]}(c) and\n{names[b]}",
      Meaning { cited: [places[a], places[b]], in_part: [places[a]] },
    )
    :one(a) | :range(a, _) | :range_or_one(a, _, _) =>
      ("section {names[a]}", Meaning { cited: [places[a]] })
  }

  words = match sentence.scope {
    :unstated => list
    :this_title => "{list} of this title"
    :this_chapter => "{list} of this chapter"
    :title_after(_) => "{list} of title {title}"
    :title_before(_) => "Title {title}, {list}"
    :code_before(_) => "{title} U.S.C. {list}"
  }

  (words, meaning)
}

data Expected { container: Place, span: Span, meaning: Meaning }

// Returns a title's text, and the citations in it that have to be listed.
fn Plan.write(self, title: Int) -> (Text, List<Expected>) {
  var text = "TITLE {title}\n", expected = List<Expected>()
  for container in all_places().filter(at => at.0 == title) {
    text.add("\n§ {@number(container)}. Caption.\n")
    for sentence in @sentences.filter(it => place(it.title, it.slot) == container) {
      (words, meaning) = @cite(sentence)
      start = text.size + sentence.frame.before.size
      text.add("{sentence.frame.before}{words}{sentence.frame.after} ")
      if not sentence.frame.is_amending and meaning.cited.any(at => @new_place(at) != at) {
        expected.push(Expected {
          container,
          span: Span { start, end: start + words.size },
          meaning,
        })
      }
    }
  }

  (text, expected)
}

fn distinct(take places: List<Place>) -> List<Place> {
  places.sort()
  places.dedup()
  places
}

// A number as a replacement has it, before its title is known.
data Written { word: Text, ends_range: Bool }

fn whole_number(word: Str) -> Int { word.to_int() else panic("\"{word}\" isn't a number") }

fn Plan.value_of(self, last_part: Str) -> Int {
  if not @is_decimal { return whole_number(last_part) }
  section_numbers[decimals.find(last_part) else panic("\"{last_part}\" is no section")]
}

// Adds what these numbers cite in the renumbered code.
fn Plan.look_up(self, list: [Written], stated: Int?, home: Int, edit meaning: Meaning) {
  for written in list {
    (prefix, rest) = written.word.trim_suffix("(c)").cut('-')
    carried = if @is_across_code and rest is not none { whole_number(prefix) } else { none }
    if not @is_across_code { expect prefix == "12" }
    if carried is not none and stated is not none { expect carried == stated }
    at = (carried else stated else home, @value_of(rest else prefix))
    if written.ends_range {
      start = meaning.cited.last() else panic("the range has no start")
      expect start.0 == at.0 and start < at
      meaning.cited.append(all_places().map(from => @new_place(from)).filter(to => start < to < at))
    }

    meaning.cited.push(at)
    if written.word.ends_with("(c)") { meaning.in_part.push(at) }
  }
}

// Reads a replacement a word at a time, with none of the program's code. It knows only the words
// that a drafter would expect there.
fn Plan.meaning_of(self, replacement: Str, home: Int) -> Meaning {
  words = replacement.words().map(word => Text(word.trim_suffix(",")))
  var meaning = Meaning {}, list = List<Written>(), in_front: Int? = none, at = 0
  while at < words.size {
    word = words[at][..]
    if word == "Title" or words.get(at + 1) == "U.S.C." {
      @look_up(list, in_front, home, edit meaning)
      list.clear()
      in_front = whole_number(words[if word == "Title" { at + 1 } else { at }])
      at += 2
    } else if word == "of" {
      expect in_front is none and not list.is_empty()
      stated = match (words[at + 1][..], words[at + 2][..]) {
        ("this", "title" | "chapter") => home
        ("title", number) => whole_number(number)
        else => panic("\"{replacement}\" names no title")
      }

      @look_up(list, stated, home, edit meaning)
      list.clear()
      at += 3
    } else {
      is_marker = word is "section" | "sections" | "sec." | "secs." | "§" | "§§"
      if not is_marker and word is not "and" | "or" | "through" | "to" {
        list.push(Written { word, ends_range: words[at - 1][..] is "through" | "to" })
      }

      at += 1
    }
  }

  @look_up(list, in_front, home, edit meaning)
  Meaning { cited: distinct(meaning.cited), in_part: distinct(meaning.in_part) }
}

// Returns what a replacement cites to the program's own reader, as it would in a later sweep.
fn Plan.cited_by(self, replacement: Str, home: Int) -> List<Place> {
  places = distinct(all_places().map(at => @new_place(at)))
  texts = [1, 2].map(
    title => title_with(
      "{title}",
      places.filter(at => at.0 == title).map(at => @number(at)).join(" "),
    )
  )
  header = if @is_across_code { "old,new" } else { "title,old,new" }
  renumbered = code_of(header, [texts[0], texts[1]], @order())
  cited = citations.find_all(replacement, Span { start: 0, end: replacement.size }, @order())
    .flat_map(
      citation => references.resolve(renumbered, replacement, Number("{home}"), citation).references
    )
  places.filter(at => cited.any(range => range.first <= @section(at) <= range.last))
}

fn check_title(plan: Plan, code: Code, index: Int) {
  (_, expected) = plan.write(index + 1)
  findings = findings_of(code, index)
  expect findings.map(finding => finding.span) == expected.map(wanted => wanted.span)
  for at, finding in findings {
    wanted = expected[at]
    moved = distinct(wanted.meaning.cited.filter(from => plan.new_place(from) != from))
    expect finding.section == Number(plan.number(wanted.container), plan.order())
    expect finding.moves.map(move => (move.from, move.to))
      == moved.map(from => (plan.section(from), plan.section(plan.new_place(from))))
    home = plan.new_place(wanted.container).0
    renumbered = Meaning {
      cited: distinct(wanted.meaning.cited.map(from => plan.new_place(from))),
      in_part: wanted.meaning.in_part.map(from => plan.new_place(from)),
    }

    expect plan.meaning_of(finding.replacement, home) == renumbered
    expect plan.cited_by(finding.replacement, home) == renumbered.cited
  }
}

test "the sweep lists what the plan cites, and its replacements cite the same" (plan: Plan) {
  code = code_of(plan.table_text(), [plan.write(1).0, plan.write(2).0], plan.order())
  for index in 0..2 { check_title(plan, code, index) }
}
