import ./citations { Citation }
import ./code { Code }
import ./numbers { Number }
import ./quantities
import ./references { Reading }
import ./renumbering { Move }
import ./replacements { Replacement }
import ./titles { Title }

// Decides which checks a listed citation gets.
// A reason for the drafter to look at a citation before using its replacement.
pub table Check | message: Str {
  no_marker     | "it has no \"section\" or §, so it may not be a citation"
  quantity      | "a unit follows its number, so it may not be a citation"
  names_law     | "it names a law, which may not be this code"
  title_guessed | "it doesn't say which title it means"
  division      | "it names a chapter or part, which the section may have left"
  reworded      | "its sections no longer fit its list or range, so it was reworded"
  shared_title  | "a later citation may rely on the title that it changes"
}

// What's known of a citation of renumbered sections, once it has its replacement.
pub data Evidence {
  code: read Code,
  title: read Title,      // the one that it stands in
  container: read Move?,  // of the section that it stands in, which may stay where it is
  citation: read Citation,
  reading: read Reading,
  moves: [Move],
  replacement: read Replacement,
  later_numbers: [Number],  // as the function of that name gives them
}

fn Evidence.lacks_marker(self) -> Bool {
  @citation.has_loose_number or (@citation.marker is none and @citation.scope.title is :unstated)
}

// Whether a unit follows a number that has its own marker, as in "under this section 30 days".
fn Evidence.may_be_quantity(self) -> Bool {
  @citation.items.any(item => quantities.is_quantity(@title.text, item.last().span.start))
}

// Whether it's like the § 104 of "42 U.S.C. § 1983 or § 104", which may be of either title.
fn Evidence.may_share_title(self) -> Bool {
  @citation.earlier_title is not none
    and @citation.marker is not none
    and not @citation.scope.states_title()
    and not @reading.took_title_from_number()
}

fn Evidence.leaves_title_open(self) -> Bool {
  scope = @citation.scope
  @reading.is_guess or @may_share_title() or (scope.title is :unclear and not scope.names_law)
}

// "This chapter" stays true when a chapter moves with the citing section and all that it cites.
fn Evidence.may_have_left_division(self) -> Bool {
  if not @citation.scope.names_division { return false }
  if @citation.scope.title is not :this_title { return true }
  container = @container else return true
  moves_along = container.to != container.from
    and @moves.all(move => move.to.title == container.to.title)
    and @reading.references.all(
      cited => @code.changes.new_place(cited.first) != cited.first
        and @code.changes.new_place(cited.last) != cited.last
    )
  not moves_along
}

// Takes a passage's citations. By the index of each with a title in front, this returns the first
// number of each later citation in its list whose words state no title.
pub fn later_numbers(all: [Citation]) -> Map<Int, List<Number>> {
  var by_head = Map<Int, List<Number>>()
  for citation in all {
    head = citation.head else continue
    if citation.earlier_title is none or citation.scope.states_title() { continue }
    by_head.get_or_insert(head, []).push(citation.items[0].first().number)
  }

  by_head
}

// Such a citation relies on the title in front unless its own number carries one.
fn Evidence.changes_shared_title(self) -> Bool {
  @moves.any(move => move.to.title != @reading.title)
    and @later_numbers.any(
      number => not references.carries_title(@code, @title.number, is_stated: false, number)
    )
}

pub fn Evidence.calls_for(self, check: Check) -> Bool {
  match check {
    :no_marker => @lacks_marker()
    :quantity => @may_be_quantity()
    :names_law => @citation.scope.names_law or @citation.follows_act
    :title_guessed => @leaves_title_open()
    :division => @may_have_left_division()
    :reworded => @replacement.is_reworded
    :shared_title => @changes_shared_title()
  }
}
