test "values are rounded to the nearest hundredth, and a half goes up" {
  expect percent_text(Fraction(1, 3), 2) == "33.33%"
  expect percent_text(Fraction(1, 32), 2) == "3.13%"
  expect amount_text(Fraction(2, 3)) == "0.67"
  expect amount_text(Fraction(Int.max_value(), 1)) == "9223372036854775807.00"
}

test "only exact values look impossible or certain" {
  expect percent_text(Fraction(0, 5), 2) == "0.00%"
  expect percent_text(Fraction(1, 20_001), 2) == "<0.01%"
  expect percent_text(Fraction(19_999, 20_000), 2) == ">99.99%"
  expect percent_text(Fraction(5, 5), 2) == "100.00%"
  expect amount_text(Fraction(0, 5)) == "0.00"
  expect amount_text(Fraction(1, 201)) == "<0.01"
}

test "a share just short of its goal doesn't seem to reach it" {
  expect percent_text(Fraction(89_999, 100_000), 2, goal: 90) == "<90.00%"
  expect percent_text(Fraction(9, 10), 2, goal: 90) == "90.00%"
  expect percent_text(Fraction(90_001, 100_000), 2, goal: 90) == "90.00%"
}

type Step = Int where 0 <= it <= 10_000
type Offset = Int where -10 <= it <= 10

// The claims leave out a call that panics, so this tries values all around each figure and goal.
test "a share near any goal is shown on its own side of that goal" (step: Step, offset: Offset) {
  tenths = (10 * step + offset).clamp(0, 100_000)
  text = percent_text(Fraction(tenths, 100_000), 2, goal: Percent.units(step))
  figure = Percent.read(text.trim_chars(ascii_set("<>%"))) else panic("it has a figure")

  is_shown_short = figure.units < step or (figure.units == step and text.starts_with("<"))
  expect is_shown_short == (tenths < 10 * step)
  expect (text == "0.00%") == (tenths == 0)
  expect (text == "100.00%") == (tenths == 100_000)
}

test "a percentage has just the places that were asked for, and is rounded only once" {
  expect percent_text(Fraction(1, 8), 0) == "13%"
  expect percent_text(Fraction(1, 8), 1) == "12.5%"
  expect percent_text(Fraction(1, 8), 4) == "12.5000%"
  expect percent_text(Fraction(2, 3), 6) == "66.666667%"
  expect percent_text(Fraction(12_499, 100_000), 0) == "12%"
}

test "only exact values look impossible or certain, with the fewest places or the most" {
  expect percent_text(Fraction(0, 5), 0) == "0%"
  expect percent_text(Fraction(1, 201), 0) == "<1%"
  expect percent_text(Fraction(1, 200), 0) == "1%"
  expect percent_text(Fraction(199, 200), 0) == ">99%"
  expect percent_text(Fraction(5, 5), 0) == "100%"
  expect percent_text(Fraction(1, 20_001), 6) == "0.005000%"
  expect percent_text(Fraction(1, 200_000_001), 6) == "<0.000001%"
  expect percent_text(Fraction(199_999_999, 200_000_000), 6) == ">99.999999%"
}

test "a share stays on its own side of a goal that has more places than it's shown with" {
  expect percent_text(Fraction(896, 1000), 0, goal: 90) == "<90%"
  expect percent_text(Fraction(2, 3), 0, goal: 66.67) == "<67%"
  expect percent_text(Fraction(2, 3), 0, goal: 66.66) == "67%"
  expect percent_text(Fraction(914, 1000), 0, goal: 91.4) == ">91%"
  expect percent_text(Fraction(914, 1000), 0, goal: 91.41) == "91%"
  expect percent_text(Fraction(997, 1000), 0, goal: 99.7) == ">99%"
  expect percent_text(Fraction(997, 1000), 0, goal: 99.71) == "<100%"
  expect percent_text(Fraction(89_999, 100_000), 3, goal: 90) == "89.999%"
}

// The shares are in billionths, and run from a whole percent below the goal to one above it.
test "with any places, a mark is true, and a plain figure is on the share's side of the goal" (
  decimals: Decimals,
  step: Step,
  offset: Offset,
) {
  goal = 100_000 * step
  share = (goal + offset * 10.pow(each(0..=6))).clamp(0, 1_000_000_000)
  text = percent_text(Fraction(share, 1_000_000_000), decimals, goal: Percent.units(step))
  figure = decimal.read(text.trim_chars(ascii_set("<>%")), 7) else panic("it has a figure")
  last_place = 10.pow(7 - decimals)
  if text.starts_with("<") {
    expect figure - last_place < share < figure
  } else if text.starts_with(">") {
    expect figure < share < figure + last_place
  } else {
    expect figure - last_place / 2 <= share < figure + last_place / 2
    expect (figure < goal) == (share < goal)
    expect (figure == 0) == (share == 0)
    expect (figure == 1_000_000_000) == (share == 1_000_000_000)
  }
}

type Count = Int where it >= 0
type Divisor = Int where it >= 1

test "any amount is shown as its nearest hundredth" (count: Count, divisor: Divisor) {
  hundredths = (200 * i128(count) + divisor) / (2 * i128(divisor))
  expect amount_text(Fraction(count, divisor))
    == if count > 0 and hundredths == 0 { "<0.01" } else { decimal.text(hundredths, 2) }
}

test "a total may be too large for an Int" {
  most = Fraction(Int.max_value(), 1)
  expect amount_text(most.plus(most).plus(Fraction(1, 8))) == "18446744073709551614.13"
}
