// Writes small codes from a plan that says what each citation means, and compares the sweep with
// the plan. What's expected comes from the plan alone.
import ./citations
import ./clues { Clues }
import ./code { Code }
import ./numbers { Number, Section }
import ./prose { Span }
import ./references
import ./samples { code_of, title_with }
import ./sweep

// Every title has the first five, whose digits overlap. The last two are free.
const section_numbers = [4, 10, 104, 105, 1041, 7, 204]
type Slot = Int where 0 <= it <= 4
type NewSlot = Int where 0 <= it <= 6
type TitleNumber = Int where 1 <= it <= 2
type Place = (Int, Int)  // a title and a section

data Row { title: TitleNumber, slot: Slot, new_title: TitleNumber, new_slot: NewSlot }
type Form = one(Slot) | two(Slot, Slot) | range(Slot, Slot)

type Where =
  | unstated
  | this_title
  | this_chapter
  | title_after(TitleNumber)
  | title_before(TitleNumber)

table Frame | before: Str                            | after: Str              | is_amending: Bool {
  plain     | "See "                                 | "."                     | false
  defined   | "The term \""                          | " fee\" means a fee."   | false
  struck    | "It is amended by striking “"          | "”."                    | true
  inserted  | "Insert \"(a) One.\n\"(b) "            | " applies.\"."          | true
  anchor    | "After \""                             | "\", insert \"a fee\"." | true
  reenacted | "It is repealed and reenacted: \"See " | ".\""                   | true
  rewritten | "It reads as rewritten: “See "         | ".”"                    | true
}

data Sentence { title: TitleNumber, slot: Slot, frame: Frame, form: Form, scope: Where }
data Plan { is_across_code: Bool, rows: List<Row>, sentences: List<Sentence> }

fn place(title: Int, slot: NewSlot) -> Place { (title, section_numbers[slot]) }

fn all_places() -> List<Place> {
  [1, 2].flat_map(title => section_numbers[..5].map(number => (title, number)))
}

fn Plan.new_place(self, from: Place) -> Place {
  row = @rows.first_where(row => place(row.title, row.slot) == from) else return from
  place(row.new_title, row.new_slot)
}

fn Plan.number(self, at: Place) -> Text { "{if @is_across_code { at.0 } else { 12 }}-{at.1}" }

fn Plan.section(self, at: Place) -> Section {
  number = if @is_across_code { "{at.1}" } else { @number(at) }
  Section { title: Number("{at.0}"), number: Number(number) }
}

fn Plan.table_text(self) -> Text {
  var text = if @is_across_code { "old,new\n" } else { "title,old,new_title,new\n" }
  for from in all_places() {
    to = @new_place(from)
    if @is_across_code {
      text.add("{@number(from)},{@number(to)}\n")
    } else {
      text.add("{from.0},{@number(from)},{to.0},{@number(to)}\n")
    }
  }

  text
}

// Returns a citation's words, and the sections that it cites.
fn Plan.cite(self, sentence: Sentence) -> (Text, List<Place>) {
  title = if sentence.scope is :title_after(named) | :title_before(named) {
    named
  } else {
    sentence.title
  }

  (list, cited) = match sentence.form {
    :range(a, b) if a < b => (
      "sections {@number(place(title, a))} through {@number(place(title, b))}",
      section_numbers[a..b + 1].map(number => (Int(title), number)),
    )
    :two(a, b) => (
      "§§ {@number(place(title, a))}(c) and\n{@number(place(title, b))}",
      [a, b].map(slot => place(title, slot)),
    )
    :one(a) | :range(a, _) =>
      ("section {@number(place(title, a))}", [a].map(slot => place(title, slot)))
  }

  words = match sentence.scope {
    :unstated => list
    :this_title => "{list} of this title"
    :this_chapter => "{list} of this chapter"
    :title_after(_) => "{list} of title {title}"
    :title_before(_) => "Title {title}, {list}"
  }

  (words, cited)
}

data Expected { container: Place, span: Span, cited: List<Place> }

// Returns a title's text, and the citations in it that have to be listed.
fn Plan.write(self, title: Int) -> (Text, List<Expected>) {
  var text = "TITLE {title}\n", expected = List<Expected>()
  for container in all_places().filter(at => at.0 == title) {
    text.add("\n§ {@number(container)}. Caption.\n")
    for sentence in @sentences.filter(it => place(it.title, it.slot) == container) {
      (words, cited) = @cite(sentence)
      start = text.size + sentence.frame.before.size
      text.add("{sentence.frame.before}{words}{sentence.frame.after} ")
      if not sentence.frame.is_amending and cited.any(at => @new_place(at) != at) {
        expected.push(Expected { container, span: Span { start, end: start + words.size }, cited })
      }
    }
  }

  (text, expected)
}

fn distinct(take places: List<Place>) -> List<Place> {
  places.sort()
  places.dedup()
  places
}

// Returns what a replacement cites once the code has been renumbered. This alone uses the program's
// own reader, which the first half of the test checks.
fn Plan.cited_by(self, replacement: Str, home: Int) -> List<Place> {
  places = distinct(all_places().map(at => @new_place(at)))
  texts = [1, 2].map(
    title => title_with(
      "{title}",
      places.filter(at => at.0 == title).map(at => @number(at)).join(" "),
    )
  )
  header = if @is_across_code { "old,new" } else { "title,old,new" }
  renumbered = code_of(header, [texts[0], texts[1]])
  cited = citations.find_all(replacement, Span { start: 0, end: replacement.size }).flat_map(
    citation => references.resolve(renumbered, replacement, Number("{home}"), citation).references
  )
  places.filter(at => cited.any(range => range.first <= @section(at) <= range.last))
}

fn check_title(plan: Plan, code: Code, index: Int) {
  (_, expected) = plan.write(index + 1)
  clues = Clues.of(code.changes) else panic("the table is small")
  findings = sweep.sweep(code, clues, code.titles[index])
  expect findings.map(finding => finding.span) == expected.map(wanted => wanted.span)
  for at, finding in findings {
    wanted = expected[at]
    moved = distinct(wanted.cited.filter(from => plan.new_place(from) != from))
    expect finding.section == Number(plan.number(wanted.container))
    expect finding.moves.map(move => (move.from, move.to))
      == moved.map(from => (plan.section(from), plan.section(plan.new_place(from))))
    expect plan.cited_by(finding.replacement, plan.new_place(wanted.container).0)
      == distinct(wanted.cited.map(from => plan.new_place(from)))
  }
}

test "the sweep lists what the plan cites, and its replacements cite the same" (plan: Plan) {
  code = code_of(plan.table_text(), [plan.write(1).0, plan.write(2).0])
  for index in 0..2 { check_title(plan, code, index) }
}
