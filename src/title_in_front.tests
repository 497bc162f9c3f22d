// Writes lists with a title in front from a plan, which says what each citation in them means.
import ./samples { TitleNumber, code_of, findings_of, sweep_among_three }

// Three titles each have a 104, which is renumbered in some. The list stands in title 2.
const home = 2

// A citation's words, the title whose 104 it's listed for, and whether that's marked as a guess.
type Listed = (Text, Text, Bool)

fn listing(is_across_code: Bool, renumbered: [TitleNumber], words: Str) -> List<Listed> {
  header = if is_across_code { "old,new" } else { "title,old,new" }
  rows = renumbered.map(it => if is_across_code { "{it}-104,{it}-204" } else { "{it},104,204" })
  (text, findings) = sweep_among_three("{header}\n{rows.join("\n")}", "See {words}.")
  findings.map(
    found => (
      Text(found.span.of(text)),
      found.moves.map(move => "{move.from.title}").join(" "),
      found.checks.has(:title_guessed),
    )
  )
}

table Front | before: Str | after: Str {
  federal   | ""          | " U.S.C. § "
  unmarked  | ""          | " U.S.C. "
  state     | ""          | " Del. C. §§ "
  title     | "Title "    | ", section "
  chapter   | "tit. "     | ", chapter 3, sections "
}

table Joint | words: Str {
  with_and  | " and "
  with_or   | "\nor "
  with_both | " and/or "
  ampersand | " & "
  comma     | ", "
  comma_or  | ", or\n"
}

table Marker | words: Str {
  word       | "section "
  plural     | "Sections "
  short      | "Sec. "
  sign       | "§\u{a0}"
  signs      | "§§ "
  letter     | "s. "
  letters    | "ss. "
}

// Each cites 104. A ? stands where a number may carry its title.
table Numbers | words: Str {
  alone       | "?104"
  pinpointed  | "?104(a) (fees)"
  onward      | "?104 et seq."
  list        | "?3 or ?104"
  range       | "?101 through § ?110"
  semicolons  | "?3; ?101; or ?104"
}

type Stated =
  | nothing
  | this_title
  | named(TitleNumber)
  | after_comma(TitleNumber)
  | carried(TitleNumber)

// Returns a citation's words, and the title that they state.
fn Stated.around(self, list: Str, is_across_code: Bool) -> (Text, Int?) {
  plain = list.replace("?", "")
  match self {
    :nothing => (plain, none)
    :this_title => ("{plain} of this title", home)
    :carried(title) if is_across_code => (list.replace("?", "{title}-"), title)
    :named(title) | :carried(title) => ("{plain} of title {title}", title)
    :after_comma(title) => ("{plain}, of title {title}", title)
  }
}

data Later { joint: Joint, marker: Marker, numbers: Numbers, stated: Stated, has_remark: Bool }

data Plan {
  is_across_code: Bool,
  renumbered: List<TitleNumber>,
  front: Front,
  title: TitleNumber,
  numbers: Numbers,
  rest: List<Later>,
}

test "each marker after a title in front begins a citation, with its own title or a guess" (
  plan: Plan,
) {
  var text =
    "{plan.front.before}{plan.title}{plan.front.after}{plan.numbers.words.replace("?", "")}"
  var expected = List<Listed>()
  if plan.renumbered.has(plan.title) { expected.push((text, "{plan.title}", false)) }
  for later in plan.rest {
    (words, stated) =
      later.stated.around(later.marker.words + later.numbers.words, plan.is_across_code)
    text.add(later.joint.words + words)
    if later.has_remark { text.add(" (see § 3)") }
    candidates: List<Int> = if stated is some(title) { [title] } else { [home, plan.title] }
    title = candidates.first_where(it => plan.renumbered.any(other => other == it)) else continue
    expected.push((words, "{title}", stated is none))
  }

  expect (text, listing(plan.is_across_code, plan.renumbered, text)) == (text, expected)
}

// Lists the words of each citation, where every title's 104 is renumbered.
fn cited(words: Str) -> List<Text> { listing(false, [1, 2, 3], words).map(it => it.0) }

test "no number is lost from a list with semicolons that's divided" {
  expect cited("3 U.S.C. § 3; 104; or § 104") == ["3 U.S.C. § 3; 104", "§ 104"]
  expect cited("3 U.S.C. § 3; or § 101; or 104") == ["§ 101; or 104"]
  expect cited("3 U.S.C. § 3; 104 (see s. 3); or § 110") == ["3 U.S.C. § 3; 104 (see s. 3)"]
}

test "nor is one that can't stand alone" {
  words = "3 U.S.C. § 3-101{each(", ", " or ")}§ -104"
  expect listing(true, [3], words) == [(words, "3", false)]
}

test "a number that goes on with such a list doesn't take a later citation's title" {
  expect listing(false, [3], "3 U.S.C. §§ 3 (see § 101) and 104 or § 110 of this title")
    == [("104", "3", true)]
}

expect cited("3 U.S.C. §§ 3 and § 101 (see § 3), 104") == ["104"]

test "a year, a law's name or a semicolon that makes no list leaves no title in front" {
  words = each("1976 Code § 3 or § 104", "Revenue Code § 3 or § 104")
  expect listing(false, [2], "{words} of this title").map(it => it.0.contains("§ 3 or § 104"))
    == [true]
  expect listing(false, [2], "3 U.S.C. § 3; or § 104") == [("§ 104", "2", false)]
}

test "a guess at the title that it stands in is still worded for where its section ends up" {
  text = "TITLE 2\n§ 101. A.\nSee 3 U.S.C. § 3 or § 104.\n"
  code = code_of("title,old,new_title,new\n2,101,5,101\n2,104,2,204", [text])
  expect findings_of(code).map(it => (it.replacement, it.checks))
    == [("§ 204 of title 2", [:title_guessed])]
}

// Each leads to a marker that begins nothing, unless it has a title of its own.
table OtherJoint | before: Str | after: Str {
  downward       | " to "      | ""
  em_dash        | " — "       | " and ?3"
  semicolon      | "; "        | "; or ?3"
  third          | "; 101; "   | "; ?3; and ?101"
}

test "whatever leads to a marker, a title in front doesn't take one with a title of its own" (
  renumbered: List<TitleNumber>,
  front: Front,
  title: TitleNumber,
  marker: Marker,
  stated: Stated,
) {
  (is_across_code, joint) = (each(false, true), each(OtherJoint.all))
  first = "{front.before}{title}{front.after}110"
  (words, meant) = stated.around("{marker.words}?104{joint.after}", is_across_code)
  text = first + joint.before + words
  listed = if meant is not none { words } else { text }
  cited_title = meant else title
  is_listed = renumbered.any(it => it == cited_title)
  expected: List<Listed> = if is_listed { [(listed, "{cited_title}", false)] } else { [] }
  expect (text, listing(is_across_code, renumbered, text)) == (text, expected)
}

test "a reference in a federal section to one of this title is listed" {
  expect cited("the words in 42 U.S.C. § 1983 to section 104 of this title")
    == ["section 104 of this title"]
}

test "this title, further off, is read as it is with no title in front" (
  renumbered: List<TitleNumber>,
  front: Front,
  title: TitleNumber,
  joint: Joint,
) {
  words =
    "§ 104{each(" (see § 3)", " (see s. 3)", ", as amended,")} of this {each("title", "part")}"
  expect listing(false, renumbered, "{front.before}{title}{front.after}3{joint.words}{words}")
    == listing(false, renumbered, words)
}

test "and the title in front still holds for the rest of the list" {
  words = "3 U.S.C. § 3 or § 101{each(" (see § 3)", ", as amended,")} of this title or § 104"
  expect listing(false, [3], words) == [("§ 104", "3", true)]
}

test "the list goes on after words about where its first citation is" (
  renumbered: List<TitleNumber>,
  front: Front,
  title: TitleNumber,
  joint: Joint,
) {
  first = "{front.before}{title}{front.after}3"
  place = each(" of chapter 3", " of this code", ", of part B of such title", " thereof")
  expect listing(false, renumbered, "{first}{place}{joint.words}§ 104")
    == listing(false, renumbered, "{first}{joint.words}§ 104")
}

const shared_title = "a later citation may rely on the title that it changes"

// Lists the checks of each citation, where the first title's 101 moves to the second.
fn checks_after_move(is_across_code: Bool, from: Int, to: Int, words: Str) -> List<List<Text>> {
  table_text = if is_across_code {
    "old,new\n{from}-101,{to}-201"
  } else {
    "title,old,new_title,new\n{from},101,{to},201"
  }

  (_, findings) = sweep_among_three(table_text, "See {words}.")
  findings.map(found => found.checks.map(check => Text(check.message)))
}

test "no title in front changes unchecked while a later citation states none" (
  plan: Plan,
  new_title: TitleNumber,
) {
  var text = "{plan.front.before}{plan.title}{plan.front.after}101", is_relied_on = false
  for later in plan.rest {
    (words, stated) =
      later.stated.around(later.marker.words + later.numbers.words, plan.is_across_code)
    text.add(later.joint.words + words)
    if later.has_remark { text.add(" (see § 3)") }
    if stated is none { is_relied_on = true }
  }

  checks = checks_after_move(plan.is_across_code, plan.title, new_title, text)
  expect (text, checks[0].last() == shared_title)
    == (text, is_relied_on and new_title != plan.title)
  expect checks[1..].all(later => not later.has(shared_title))
}

test "a number that goes on with the list relies on it too, but nothing outside the list does" {
  (rest, is_relied_on) = each(
    (" (see § 3) and 104", true),
    (" or § 104 of such title", true),
    (" or § 104 (see § 3) of this title", false),
    (" (see § 104)", false),
    ("; § 104", false),
    (" or 1 U.S.C. § 3 or § 104", false),
  )
  expect checks_after_move(false, 3, 1, "3 U.S.C. § 101{rest}")[0].has(shared_title) == is_relied_on
}

test "a title in front of a divided list may be meant for the rest of it" {
  text =
    "TITLE 30\n§ 104. A.\nSee " + each("12 U.S.C.", "Title 12,") + " § 103, § 104(a). See § 104."
  code = code_of("title,old,new\n12,104,204", [text])
  [finding] = findings_of(code) else panic("not one finding")
  expect finding.replacement == "§ 204(a)" and finding.checks == [:title_guessed]
}
