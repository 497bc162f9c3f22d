// Reads the numbers and ranges of a citation, and what joins them.
import ./joints { Joint }
import ./markers { Marking, read_marker }
import ./mentions { Item, Mention, read_later_mention, read_mention }
import ./numbers { Number, Order }
import ./prose { Span, is_digit_at, skip_space }
import ./ranges
import ./scopes
import ./signs { has_sign }

// What a comma with no "and" or "or" after it may mean, if it's no list's.
type Doubt =
  | new_citation  // "section 104, section 105 applies"
  | loose_number  // "section 110, 30 feet"

// What leads to an item after the first.
pub data Link { joint: Joint, marking: Marking, doubt: Doubt? }

pub type Ending =
  | plain
  | next_citation(Int)           // at this marker, in a list with a title in front
  | stray_semicolons(List<Int>)  // which lead on to other numbers, but make no list of them

pub data NumberList {
  span: Span,
  items: List<Item>,
  first_marking: Marking,
  links: List<Link> = [],
  last_semicolon: Int = 0,  // how far its semicolons are known to reach
  ending: Ending = :plain,
}

pub spec fn can_cut_at(text: [u8], at: Int) -> Bool {
  at + 1 < text.size and markers.is_cut_point(text, at)
}

// Whether its numbers are whole, and would be so in each of its parts.
pub spec fn NumberList.is_whole_in(self, text: [u8]) -> Bool {
  @span.start <= @span.end <= text.size
    and (every item in @items {
      @span.start <= item.first().span.start and item.is_whole_in(text)
    })
    and (every link in @links {
      if link.doubt == :new_citation { can_cut_at(text, link.joint.span.start) }
    })
    and if @ending is :stray_semicolons(semicolons) {
      every at in semicolons { can_cut_at(text, at) }
    }
}

// Whether it has a range, or may turn out to.
pub spec fn NumberList.may_have_range(self) -> Bool {
  @first_marking.splits_dashes
    or (any link in @links { link.marking.splits_dashes })
    or any item in @items { item is :range(_, _) }
}

// Whether it begins here after this marking, and has a sign of any range that the marking isn't.
pub spec fn NumberList.is_read_at(self, text: [u8], start: Int, marking: Marking) -> Bool {
  @span.start == start
    and @first_marking == marking
    and is_digit_at(text, start)
    and @is_whole_in(text)
    and if @may_have_range() { marking.splits_dashes or has_sign(text, start) }
}

pub fn NumberList.last_item(self) -> read Item { @items[@items.size - 1] }

pub fn NumberList.last_marking(self) -> Marking { @links.last()?.marking else @first_marking }

// Returns where a number such as 103-105 begins to be a possible range.
pub fn NumberList.splits_dashes_from(self) -> Int? {
  if @first_marking.splits_dashes { return @span.start }
  @links.first_where(link => link.marking.splits_dashes)?.joint.span.end
}

pub fn NumberList.is_choice(self) -> Bool { @links.any(link => link.joint.kind is :with_or) }

// An "and" or an "or" before the last item shows that all the commas are the list's.
fn NumberList.doubtful_commas(self, doubt: Doubt) -> List<Int> {
  if @links.last()?.joint.is_conjunction() == true { return [] }
  @links.filter_map(link => if link.doubt == doubt { link.joint.span.start } else { none })
}

// Returns where each item ends that a new citation may follow.
pub fn NumberList.commas_before_markers(self) -> List<Int> { @doubtful_commas(:new_citation) }

pub fn NumberList.has_loose_number(self) -> Bool { not @doubtful_commas(:loose_number).is_empty() }

// Returns the semicolons that lead on from this item to others, and whether they divide a list such
// as "101; 104; or 105". If each of the others has a marker, they're citations of their own.
fn read_semicolons(text: Str, order: Order, first: Item, marking: Marking) -> (List<Int>, Bool) {
  claim every at in result.0 { can_cut_at(text, at) }

  var semicolons = List<Int>(), item = first, has_unmarked = false
  while joints.semicolon_at(text, mentions.item_end(text, item)) is some(semicolon) {
    next = skip_space(text, semicolon + 1)
    start = joints.skip_conjunction(text, next)
    mention = read_later_mention(text, order, start, item.stem()) else break
    semicolons.push(semicolon)
    if read_marker(text, start) is none { has_unmarked = true }
    if start > next and semicolons.size > 1 { return (semicolons, has_unmarked) }
    item = ranges.read_item(text, order, mention, marking)
  }

  (semicolons, false)
}

// Whether a title follows the numbers from `first` to the next marker, or `first` may carry another
// title than the number before it does.
fn has_own_title(text: Str, order: Order, previous: Number, first: Mention) -> Bool {
  if first.number.split_title() is some(own) and own.title != previous.split_title()?.title {
    return true
  }

  var item = ranges.read_item(text, order, first, :plural)
  loop {
    end = mentions.item_end(text, item)
    start = joints.skip_joint(text, joints.semicolon_at(text, end).map(at => at + 1) else end)
    if start == skip_space(text, end) or markers.is_marked_number(text, start) { break }
    mention = read_later_mention(text, order, start, item.stem()) else break
    item = ranges.read_item(text, order, mention, :plural)
  }

  scopes.is_before_stated_title(text, mentions.item_end(text, item))
}

// Looks along any semicolons after the last item, and ends the list if they make none.
fn NumberList.judge_semicolons(edit self, text: Str, order: Order) {
  semicolon = joints.semicolon_at(text, @span.end) else return
  if semicolon <= @last_semicolon { return }
  (ahead, is_list) = read_semicolons(text, order, @last_item(), @last_marking())
  if is_list {
    @last_semicolon = ahead.last() else panic("a list has two")
  } else {
    @ending = :stray_semicolons(ahead)
  }
}

// Whether the number after this joint begins a citation of its own, given a title in front.
fn begins_citation(text: Str, order: Order, previous: Number, joint: Joint, next: Mention) -> Bool {
  markers.is_marked_number(text, joint.span.end)
    and (joint.kind is :with_and | :with_or | :comma or has_own_title(text, order, previous, next))
}

fn doubt_about(text: Str, joint: Joint, next: Mention, has_title: Bool) -> Doubt? {
  if joint.kind is not :comma { return none }
  if not has_title and read_marker(text, joint.span.end) is not none { return :new_citation }
  if next.number.has_dash() { none } else { :loose_number }
}

// Reads the item that begins here, as a list by itself.
pub fn read_first(text: Str, order: Order, start: Int, marking: Marking) -> NumberList? {
  claim if result is some(list) { list.is_read_at(text, start, marking) }
  claim if text.get(start - 1) == ' ' and is_digit_at(text, start) { result is not none }

  item = ranges.read_item(text, order, try read_mention(text, order, start), marking)
  span = Span { start, end: mentions.item_end(text, item) }
  NumberList { span, items: [item], first_marking: marking }
}

// Reads the numbers that begin here. `has_title` says that a title stands in front of them, and
// `last_semicolon` is that of the list that they go on with.
pub fn read(
  text: Str,
  order: Order,
  start: Int,
  marking: Marking,
  has_title: Bool,
  last_semicolon: Int = 0,
) -> NumberList? {
  claim if result is some(list) { list.is_read_at(text, start, marking) }
  claim if text.get(start - 1) == ' ' and is_digit_at(text, start) { result is not none }

  var list = NumberList { ..try read_first(text, order, start, marking), last_semicolon }
  loop {
    invariant list.is_read_at(text, start, marking)

    list.judge_semicolons(text, order)
    if list.ending is not :plain { return list }
    joint = joints.read_joint(text, list.span.end) else return list
    stem = list.last_item().stem()
    next = read_later_mention(text, order, joint.span.end, stem) else return list
    if has_title and begins_citation(text, order, stem.number, joint, next) {
      return NumberList { ..list, ending: :next_citation(joint.span.end) }
    }

    link = Link {
      joint,
      marking: list.last_marking().next(text, joint.span.end),
      doubt: doubt_about(text, joint, next, has_title),
    }

    item = ranges.read_item(text, order, next, link.marking)
    list.span.end = mentions.item_end(text, item)
    list.links.push(link)
    list.items.push(item)
  }
}
