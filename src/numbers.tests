fn number_in(text: Str) -> Str? { text[..try after_number(text, 0)] }

test "a number is read to its end" {
  whole = each("12-104", "12-1041", "12-104a", "12-104.1", "12-104-2", "104-a", "2C:12-1", "12–104")
  expect number_in(whole + each("", ".", ". The", ",", "(a)", ": 5", "-related", "—Fees")) == whole
}

test "numbers sort as a code does" {
  in_order = ["9", "12-9", "12-104", "12-104.2", "12-104.10", "12-104a", "12-105", "12-1041", "101"]
  expect in_order.map(written => Number(written)).is_sorted()
  expect ["775.08", "775.082", "775.09", "775.13"].map(written => Number(written)).is_sorted()
}

test "whole numbers sort by their values, and print as they were written" (a: u32, b: u32) {
  expect (Number("12-{a}") < Number("12-{b}")) == (a < b)
  expect "{Number("12-{a}.0{b}")}" == "12-{a}.0{b}"
}

expect Number("12–104") == Number("12-104")
expect parse_section("12-104(a)") is none
expect parse_section("") is none
expect parse_title("09-a") == Number("9-A")
expect parse_title("XII") == Number("XII")
expect parse_title("Courts") is none
expect Number("12-1-104").split_title() == Section { title: Number("12"), number: Number("1-104") }
expect Number("104").split_title() is none

test "a number goes on only at a digit on the very next line" {
  expect number_in("12-\r\n\u{a0} 104.") == "12-\r\n\u{a0} 104"
  expect number_in("12-" + each("\n\n104", " 104", "\n(104)", "\na fee", "-\n104")) == "12"
}

expect Number("12-\r\n  104") == Number("12-104")
expect parse_section("12-\n104") is none

// The letters go from a to z, then from aa to zz, and so on.
fn letters(place: u8) -> Text { "{Char('a' + place % 26)}".repeat(Int(place) / 26 + 1) }

test "lettered numbers sort in the order that they're given out" (a: u8, b: u8) {
  (stem, ending) = (each("77", "12-104", "104-"), each("", "-1"))
  (first, second) = ("{stem}{letters(a)}{ending}", "{stem}{letters(b)}")
  expect (Number(first) < Number(second)) == (a < b)
  expect (Number(first.upper_ascii()) < Number(second.upper_ascii())) == (a < b)
}

// Up to four digits after a period, and what may follow them.
data Fraction { first: Digit, rest: List<Digit>, ending: Ending }
type Digit = Int where 0 <= it <= 9

// These are in order.
table Ending | words: Str {
  bare       | ""
  dashed     | "-2"
  dotted     | ".5"
  with_colon | ":1"
  lettered   | "z"
  doubled    | "aa"
}

fn Fraction.digits(self) -> Text { "{@first}" + @rest.first_items(3).map(it => "{it}").join("") }

fn Fraction.rank(self) -> (Int, Int, Int) {
  value = @digits().pad_end(4, '0').to_int() else panic("they're digits")
  (value, @digits().size, Int(@ending))
}

test "in decimal order, a fraction sorts by its value, and then the shorter first" (
  a: Fraction,
  b: Fraction,
) {
  stem = each("609.", "12-104.", "1.2.")
  (first, second) = (stem + a.digits() + a.ending.words, stem + b.digits() + b.ending.words)
  expect (Number(first, :decimal) < Number(second, :decimal)) == (a.rank() < b.rank())
  expect "{Number(first, :decimal)}" == first
}

test "the digits before a period still sort by their value" {
  in_order = ["9.9", "10.1", "10.1-9", "10.1-10", "10.1aa", "10.10", "10.185", "10.19", "100"]
  expect in_order.map(written => Number(written, :decimal)).is_sorted()
}
