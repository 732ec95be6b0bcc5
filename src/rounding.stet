// Rounds exact values for reading. A value is only shown as zero or as 100% if it's exactly that.
import big { Integer, is_rounded_quotient }
import ./fraction { Fraction, natural }
import ./recommend { Percent }

// The nearest whole number of parts, of which `parts` make 1. A half rounds up.
fn nearest(value: Fraction, parts: Int) -> Integer {
  require parts > 0
  claim is_rounded_quotient(
    result.value(),
    value.numerator.value() * parts,
    value.denominator.value(),
    :half_up,
  )
  claim result.value() == rounded(value, parts)

  scaled = value.numerator.mul(natural(parts)).to_integer()
  scaled.div_rounded(value.denominator.to_integer(), :half_up)
    else panic("a denominator isn't zero")
}

// The whole number of parts that's nearest to the value, with a half rounded up.
spec fn rounded(value: Fraction, parts: Int) -> Int {
  (2 * parts * value.numerator.value() + value.denominator.value())
    / (2 * value.denominator.value())
}

spec fn is_below(share: Fraction, hundredths_of_percent: Int) -> Bool {
  share.numerator.value() * 10_000 < hundredths_of_percent * share.denominator.value()
}

// Writes a share from 0 to 1 as a percentage. If the share falls short of `goal`, it's never shown
// as reaching it.
pub fn percent_text(share: Fraction, goal: Percent = 0) -> Text {
  spec figure = fixed_point_text(rounded(share, 10_000), 2)

  // It's the nearest figure, or else a bound that's true and within half a step of the share.
  claim result == figure + "%"
    or (result == "<0.01%" and share.numerator.value() > 0 and rounded(share, 10_000) == 0)
    or (result == ">99.99%" and is_below(share, 10_000) and rounded(share, 10_000) == 10_000)
    or (result == "<" + figure + "%"
      and is_below(share, goal.units)
      and rounded(share, 10_000) == goal.units)

  // A share looks impossible or certain only if it is, and then it always does.
  claim (result == "0.00%") == (share.numerator.value() == 0)
  claim if share.numerator.value() <= share.denominator.value() {
    (result == "100.00%") == (share.numerator.value() == share.denominator.value())
  }

  // A plain figure reaches the goal just when the share does.
  claim if result == figure + "%" {
    (rounded(share, 10_000) < goal.units) == is_below(share, goal.units)
  }

  percent = Percent.units(nearest(share, 10_000).to_int() else panic("a share is at most 1"))
  if percent == 0 and not share.numerator.is_zero() { return "<0.01%" }
  if percent == goal and share.is_less(Fraction(goal.units, 10_000)) { return "<{goal}%" }
  if percent == 100 and share.is_less(Fraction(1, 1)) { return ">99.99%" }
  "{percent}%"
}

// Writes an expected number of people or places, to two decimal places.
pub fn amount_text(amount: Fraction) -> Text {
  claim result
    == if amount.numerator.value() > 0 and rounded(amount, 100) == 0 {
      "<0.01".bytes
    } else {
      fixed_point_text(rounded(amount, 100), 2)
    }

  claim (result == "0.00") == (amount.numerator.value() == 0)

  hundredths = nearest(amount, 100).to_i128() else panic("each day's people fit in an Int")
  if hundredths == 0 and not amount.numerator.is_zero() { return "<0.01" }
  "{hundredths / 100}.{Int(hundredths % 100).zero_pad(2)}"
}
