test "a number loses the zeros and the sign that say nothing" {
  (written, shortest) = each(
    ("021.50", "21.5"),
    ("-0.0", "0"),
    ("000", "0"),
    ("100.00", "100"),
    ("-00.050", "-0.05"),
    ("21.000000000000000000001", "21.000000000000000000001"),
  )
  expect shortest_form(written) == shortest
}

test "anything else stays text" {
  text = each("", "-", ".", "021.", ".50", "-.50", "+01", "--01", "01e3", "01.0.0", "01,0", "0٣")
  expect shortest_form(text) == text
}

// A number of hundredths, and the needless zeros and sign that it's written with.
data Spelling { hundredths: Hundredths, leading: Zeros, trailing: Zeros, signs_zero: Bool }
type Hundredths = Int where -100_000 <= it <= 100_000
type Zeros = Int where 0 <= it <= 40

fn Spelling.text(self) -> Text {
  sign = if @hundredths < 0 or (@hundredths == 0 and @signs_zero) { "-" } else { "" }
  (whole, cents) = (@hundredths.abs() / 100, @hundredths.abs() % 100)
  needed = if cents == 0 {
    ""
  } else if cents % 10 == 0 {
    "{cents / 10}"
  } else {
    cents.zero_pad(2)
  }

  fraction = needed + "0".repeat(@trailing)
  "{sign}{"0".repeat(@leading)}{whole}{if fraction.is_empty() { "" } else { "." }}{fraction}"
}

test "every spelling of a number has the same shortest form" (spelling: Spelling) {
  plain = Spelling { ..spelling, leading: 0, trailing: 0, signs_zero: false }
  expect shortest_form(spelling.text()) == plain.text()
}

test "different numbers never have the same shortest form" (a: Spelling, b: Spelling) {
  expect (shortest_form(a.text()) == shortest_form(b.text())) == (a.hundredths == b.hundredths)
}

test "numbers are ordered by their values" (x: Spelling, a: Spelling, b: Spelling) {
  expect is_between(x.text(), a.text(), b.text())
    == (min(a.hundredths, b.hundredths) < x.hundredths < max(a.hundredths, b.hundredths))
}

test "the order is exact however long the numbers are, and leaves out the ends and any text" {
  long = "{each("", "-", "0.", "-9.")}{"9".repeat(400)}"
  expect is_between("{long}2", "{long}1", "{long}3")
  expect not is_between("{long}{each(0, 1, 3, 4)}", "{long}1", "{long}3")
  expect not is_between("5.", "1", "9") and not is_between("5", "1", "toggle")
}
