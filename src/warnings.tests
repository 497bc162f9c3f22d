import ./samples { code_of, title_with }

test "a sound code has no warnings, even where two sections swap" {
  expect find_all(code_of("old,new\n1-1,1-2\n1-2,1-1", [title_with("1", "1-1 1-2")])).is_empty()
}

test "a new number that's taken is pointed out" {
  rows = each("1-1,1-3", "1-1,1-3\n1-2,1-3")
  expect find_all(code_of("old,new\n{rows}", [title_with("1", "1-1 1-2 1-3")]))
    == ["more than one section of title 1 would be numbered 1-3"]
}

test "so is a renumbered title that wasn't supplied" {
  expect find_all(code_of("title,old,new\n2,1,5", [title_with("1", "1")]))
    == ["the table renumbers title 2, which isn't among the files"]
}

test "so is a title whose sections weren't recognized" {
  expect find_all(code_of("old,new", ["TITLE 1\nNo. 1: Fees"]))
    == [`: it has no section headings, such as "§ 12-104."`]
}

// Each has its place in both orders.
table Headed | number: Str | whole: Int | decimal: Int {
  plain      | "9"         | 0          | 0
  tenth      | "9.1"       | 1          | 1
  third      | "9.3"       | 2          | 5
  padded     | "9.10"      | 3          | 2
  short      | "9.19"      | 4          | 4
  long       | "9.185"     | 5          | 3
  next       | "10.02"     | 6          | 6
}

test "a title gets one warning if only --decimal puts a heading after the last" (
  all: List<Headed>,
) {
  sections = [Headed.plain] + all
  (header, prefix) = each(("title,old,new", ""), ("old,new", "1-"))
  between = each("", "CHAPTER 2\n")
  text = "TITLE 1\n" + sections.map(it => "§ {prefix}{it.number}. A.\n").join(between)
  var is_decimal = false
  for at, below in all {
    if below.whole < sections[at].whole and below.decimal > sections[at].decimal {
      is_decimal = true
    }
  }

  expect find_all(code_of(header, [text])).map(warning => warning.ends_with("--decimal"))
    == if is_decimal { [true] } else { [] }
  expect find_all(code_of(header, [text], :decimal)).is_empty()
}

type Small = Int where 1 <= it <= 6

test "each renumbered section that has no heading in its own title is pointed out" (
  headed: List<Small>,
  moved: List<Small>,
) {
  (header, row_prefix, prefix) = each(("title,old,new", "1,", ""), ("old,new", "", "1-"))
  rows = moved.map(number => "{row_prefix}{prefix}{number},{prefix}10{number}\n").join("")
  unchanged = "{row_prefix}{prefix}7,{prefix}7"
  heading_prefix = each("", prefix)
  sections = (headed.map(number => "{heading_prefix}{number}") + ["50"]).join(" ")
  texts = [title_with("1", sections), title_with("2", "1 2 3 4 5 6")]
  missing = [1, 2, 3, 4, 5, 6].filter(
    number => moved.any(it => it == number) and not headed.any(it => it == number)
  )
  expect find_all(code_of("{header}\n{rows}{unchanged}", [texts[0], texts[1]]))
    == missing.map(number => "title 1 has no section {prefix}{number}, which the table renumbers")
}
