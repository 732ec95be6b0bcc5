import decimal

test "values are rounded to the nearest hundredth, and a half goes up" {
  expect percent_text(Fraction(1, 3)) == "33.33%"
  expect percent_text(Fraction(1, 32)) == "3.13%"
  expect amount_text(Fraction(2, 3)) == "0.67"
  expect amount_text(Fraction(Int.max_value(), 1)) == "9223372036854775807.00"
}

test "only exact values look impossible or certain" {
  expect percent_text(Fraction(0, 5)) == "0.00%"
  expect percent_text(Fraction(1, 20_001)) == "<0.01%"
  expect percent_text(Fraction(19_999, 20_000)) == ">99.99%"
  expect percent_text(Fraction(5, 5)) == "100.00%"
  expect amount_text(Fraction(0, 5)) == "0.00"
  expect amount_text(Fraction(1, 201)) == "<0.01"
}

test "a share just short of its goal doesn't seem to reach it" {
  expect percent_text(Fraction(89_999, 100_000), goal: 90) == "<90.00%"
  expect percent_text(Fraction(9, 10), goal: 90) == "90.00%"
  expect percent_text(Fraction(90_001, 100_000), goal: 90) == "90.00%"
}

type Step = Int where 0 <= it <= 10_000
type Offset = Int where -10 <= it <= 10

// The claims leave out a call that panics, so this tries values all around each figure and goal.
test "a share near any goal is shown on its own side of that goal" (step: Step, offset: Offset) {
  tenths = (10 * step + offset).clamp(0, 100_000)
  text = percent_text(Fraction(tenths, 100_000), goal: Percent.units(step))
  figure = Percent.read(text.trim_chars(ascii_set("<>%"))) else panic("it has a figure")

  is_shown_short = figure.units < step or (figure.units == step and text.starts_with("<"))
  expect is_shown_short == (tenths < 10 * step)
  expect (text == "0.00%") == (tenths == 0)
  expect (text == "100.00%") == (tenths == 100_000)
}

type Count = Int where it >= 0
type Divisor = Int where it >= 1

test "any amount is shown as its nearest hundredth" (count: Count, divisor: Divisor) {
  hundredths = (200 * i128(count) + divisor) / (2 * i128(divisor))
  expect amount_text(Fraction(count, divisor))
    == if count > 0 and hundredths == 0 { "<0.01" } else { decimal.text(hundredths, 2) }
}

test "a total may be too large for an Int" {
  most = Fraction(Int.max_value(), 1)
  expect amount_text(most.plus(most).plus(Fraction(1, 8))) == "18446744073709551614.13"
}
