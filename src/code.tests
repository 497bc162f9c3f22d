import ./samples { code_of, title_with }

fn section(number: Int) -> Section { Section { title: Number("1"), number: Number("{number}") } }

// Renumbers "2 through 5" in a title that has sections 1 to 6, and 20.
fn renumbered(rows: Str, is_first_partial: Bool = false, is_last_partial: Bool = false) -> Text {
  code = code_of("title,old,new\n" + rows.words().map(row => "1,{row}\n").join(""), [
    title_with("1", "1 2 3 4 5 6 20"),
  ])
  runs = code.renumber_range(section(2), section(5), is_first_partial, is_last_partial)
  runs
    .map(run => if run.first == run.last {
      "{run.first.number}"
    } else {
      "{run.first.number}-{run.last.number}"
    })
    .join(" ")
}

test "a range that moves whole stays a range" {
  expect renumbered("2,12 3,13 4,14 5,15") == "12-15"
  expect renumbered("2,15 3,14 4,13 5,12") == "12-15"
  expect renumbered("3,4 4,3") == "2-5"
}

test "a section that leaves is cited by itself" {
  expect renumbered("3,13") == "2-5 13"
  expect renumbered("2,12") == "3-5 12"
  expect renumbered("5,15 6,30") == "2-4 15"
  expect renumbered("2,12 5,15") == "3-4 12-15"
}

test "a range doesn't take in a stranger" {
  expect renumbered("2,18 3,19 4,21 5,22") == "18-19 21-22"
  expect renumbered("3,13 20,3") == "2 4-5 13"
}

test "an end that's cited in part stays an end" {
  expect renumbered("2,3 3,2", is_first_partial: true) == "2 3-5"
  expect renumbered("4,5 5,4", is_last_partial: true) == "2-4 5"
}

expect renumbered("2,9 3,9 4,9 5,9") == "9"

test "a title keeps the headings that begin with its own number, and all if there's a title column" {
  (header, title) = each(("old,new", "12-A"), ("title,old,new", "30"))
  code = code_of(header, [title_with(title, "12-A-4"), title_with("12", "12-1")])
  expect code.has(Section { title: Number(title), number: Number("12-A-4") })
}
