import ./samples { code_of, title_with }

test "a sound code has no warnings, even where two sections swap" {
  expect find_all(code_of("old,new\n1-1,1-2\n1-2,1-1", [title_with("1", "1-1 1-2")])).is_empty()
}

test "a new number that's taken is pointed out" {
  rows = each("1-1,1-3", "1-1,1-3\n1-2,1-3")
  expect find_all(code_of("old,new\n{rows}", [title_with("1", "1-1 1-2 1-3")]))
    == ["more than one section of title 1 would be numbered 1-3"]
}

test "so is a renumbered title that wasn't supplied" {
  expect find_all(code_of("title,old,new\n2,1,5", [title_with("1", "1")]))
    == ["the table renumbers title 2, which isn't among the files"]
}

test "so is a title whose sections weren't recognized" {
  expect find_all(code_of("old,new", ["TITLE 1\nNo. 1: Fees"]))
    == [`: it has no section headings, such as "§ 12-104."`]
}
