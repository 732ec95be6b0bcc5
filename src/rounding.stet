// Rounds exact values for reading. A value is only shown as zero or as 100% if it's exactly that.
import big { Integer, is_rounded_quotient }
import ./fraction { Fraction, natural }
import ./recommend { Percent }

// The nearest whole number of parts, of which `parts` make 1. A half rounds up.
fn nearest(value: Fraction, parts: Int) -> Integer {
  require parts > 0
  claim is_rounded_quotient(
    result.value(),
    value.numerator.value() * parts,
    value.denominator.value(),
    :half_up,
  )

  scaled = value.numerator.mul(natural(parts)).to_integer()
  scaled.div_rounded(value.denominator.to_integer(), :half_up)
    else panic("a denominator isn't zero")
}

// Writes a share from 0 to 1 as a percentage. If the share falls short of `goal`, it's never shown
// as reaching it.
pub fn percent_text(share: Fraction, goal: Percent = 0) -> Text {
  percent = Percent.units(nearest(share, 10_000).to_int() else panic("a share is at most 1"))
  if percent == 0 and not share.numerator.is_zero() { return "<0.01%" }
  if percent == goal and share.is_less(Fraction(goal.units, 10_000)) { return "<{goal}%" }
  if percent == 100 and share.is_less(Fraction(1, 1)) { return ">99.99%" }
  "{percent}%"
}

// Writes an expected number of people or places, to two decimal places.
pub fn amount_text(amount: Fraction) -> Text {
  hundredths = nearest(amount, 100)
  if hundredths.is_zero() and not amount.numerator.is_zero() { return "<0.01" }
  digits = "{hundredths}".pad_start(3, '0')
  "{digits[..digits.size - 2]}.{digits[digits.size - 2..]}"
}

test "values are rounded to the nearest hundredth, and a half goes up" {
  expect percent_text(Fraction(1, 3)) == "33.33%"
  expect percent_text(Fraction(1, 32)) == "3.13%"
  expect amount_text(Fraction(2, 3)) == "0.67"
  expect amount_text(Fraction(Int.max_value(), 1)) == "9223372036854775807.00"
}

test "only exact values look impossible or certain" {
  expect percent_text(Fraction(0, 5)) == "0.00%"
  expect percent_text(Fraction(1, 20_001)) == "<0.01%"
  expect percent_text(Fraction(19_999, 20_000)) == ">99.99%"
  expect percent_text(Fraction(5, 5)) == "100.00%"
  expect amount_text(Fraction(0, 5)) == "0.00"
  expect amount_text(Fraction(1, 201)) == "<0.01"
}

test "a share just short of its goal doesn't seem to reach it" {
  expect percent_text(Fraction(89_999, 100_000), goal: 90) == "<90.00%"
  expect percent_text(Fraction(9, 10), goal: 90) == "90.00%"
  expect percent_text(Fraction(90_001, 100_000), goal: 90) == "90.00%"
}
