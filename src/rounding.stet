// Rounds exact values for reading. A value is only shown as zero or as 100% if it's exactly that.
import big { Integer, is_rounded_quotient }
import decimal
import ./fraction { Fraction, natural }
import ./recommend { Percent }

// The nearest whole number of parts, of which `parts` make 1. A half rounds up.
fn nearest(value: Fraction, parts: Int) -> Integer {
  require parts > 0
  claim is_rounded_quotient(
    result.value(),
    value.numerator.value() * parts,
    value.denominator.value(),
    :half_up,
  )
  claim result.value() == rounded(value, parts)

  scaled = value.numerator.mul(natural(parts)).to_integer()
  scaled.div_rounded(value.denominator.to_integer(), :half_up)
    else panic("a denominator isn't zero")
}

// The whole number of parts that's nearest to the value, with a half rounded up.
spec fn rounded(value: Fraction, parts: Int) -> Int {
  (2 * parts * value.numerator.value() + value.denominator.value())
    / (2 * value.denominator.value())
}

spec fn is_below(share: Fraction, hundredths_of_percent: Int) -> Bool {
  share.numerator.value() * 10_000 < hundredths_of_percent * share.denominator.value()
}

// How many decimal places a percentage is written with.
pub type Decimals = Int where 0 <= it <= 6

// Writes a share from 0 to 1 as a percentage. It's never shown on the wrong side of `goal`.
pub fn percent_text(share: Fraction, decimals: Decimals, goal: Percent = 0) -> Text {
  // The share is counted in steps of its last decimal place.
  spec all_steps = 100 * pow10(decimals)
  spec nearest_step = rounded(share, all_steps)
  spec figure = fixed_point_text(nearest_step, decimals) + "%"
  spec looks_short = nearest_step * 10_000 < goal.units * all_steps

  // It's the nearest figure, or else a bound that's true and within half a step of the share.
  claim result == figure
    or (result == "<" + fixed_point_text(1, decimals) + "%"
      and share.numerator.value() > 0
      and nearest_step == 0)
    or (result == ">" + fixed_point_text(all_steps - 1, decimals) + "%"
      and is_below(share, 10_000)
      and nearest_step == all_steps)
    or (result == "<" + figure and is_below(share, goal.units) and not looks_short)
    or (result == ">" + figure and not is_below(share, goal.units) and looks_short)

  // A share looks impossible or certain only if it is, and then it always does.
  claim (result == fixed_point_text(0, decimals) + "%") == (share.numerator.value() == 0)
  claim if share.numerator.value() <= share.denominator.value() {
    (result == fixed_point_text(all_steps, decimals) + "%")
      == (share.numerator.value() == share.denominator.value())
  }

  // A plain figure reaches the goal just when the share does.
  claim if result == figure { looks_short == is_below(share, goal.units) }

  whole = 100 * 10.pow(decimals)
  steps = nearest(share, whole).to_int() else panic("a share is at most 1")
  proof figures_differ(steps, whole, decimals)
  prove if share.numerator.value() == share.denominator.value() { steps == whole }
  if steps == 0 and not share.numerator.is_zero() { return "<{figure_text(1, decimals)}" }

  is_short = share.is_less(Fraction(goal.units, 10_000))
  is_shown_short = steps * 10_000 < goal.units * whole
  if is_short and not is_shown_short { return "<{figure_text(steps, decimals)}" }
  if is_shown_short and not is_short { return ">{figure_text(steps, decimals)}" }
  if steps == whole and share.is_less(Fraction(1, 1)) {
    return ">{figure_text(whole - 1, decimals)}"
  }

  figure_text(steps, decimals)
}

fn figure_text(steps: Int, decimals: Decimals) -> Text {
  claim result == fixed_point_text(steps, decimals) + "%"

  "{decimal.text(steps, decimals)}%"
}

proof fn figures_differ(a: Int, b: Int, decimals: Decimals) {
  require a >= 0, b >= 0
  claim (fixed_point_text(a, decimals) == fixed_point_text(b, decimals)) == (a == b)
}

// A goal has two places too, so with those no share is rounded to below a goal that it reaches.
pub proof fn two_places_need_only_three_bounds(share: Fraction, goal: Percent) {
  spec hundredths = rounded(share, 10_000)
  spec figure = fixed_point_text(hundredths, 2) + "%"
  claim if percent_text(share, 2, goal) returns text {
    text == figure
      or (text == "<0.01%" and share.numerator.value() > 0 and hundredths == 0)
      or (text == ">99.99%" and is_below(share, 10_000) and hundredths == 10_000)
      or (text == "<" + figure and is_below(share, goal.units) and hundredths == goal.units)
  }

  prove fixed_point_text(1, 2) == "0.01".bytes and fixed_point_text(9999, 2) == "99.99".bytes
  prove if is_below(share, goal.units) {
    hundredths <= goal.units
  } else {
    hundredths >= goal.units
  }
}

// Writes an expected number of people or places, to two decimal places.
pub fn amount_text(amount: Fraction) -> Text {
  claim result
    == if amount.numerator.value() > 0 and rounded(amount, 100) == 0 {
      "<0.01".bytes
    } else {
      fixed_point_text(rounded(amount, 100), 2)
    }

  claim (result == "0.00") == (amount.numerator.value() == 0)

  hundredths = nearest(amount, 100).to_i128() else panic("each day's people fit in an Int")
  if hundredths == 0 and not amount.numerator.is_zero() { return "<0.01" }
  "{hundredths / 100}.{Int(hundredths % 100).zero_pad(2)}"
}
