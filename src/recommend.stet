// Chooses among the rules. Everything here is compared exactly.
import ./fraction { Fraction, at_most, is_difference }
import ./odds { Odds }

pub type Percent = Decimal(2)

// The least share of the quota that a rule has to fill on average.
pub type Target = Percent where 0 <= it <= 100, "must be a percentage from 0 to 100"

fn lowest(chances: [Fraction]) -> Fraction {
  require chances.size > 0
  claim chances.has(result) and every chance in chances { at_most(result, chance) }

  var low = chances[0]
  for chance in chances {
    if chance.is_less(low) { low = chance }
  }

  low
}

fn highest(chances: [Fraction]) -> Fraction {
  require chances.size > 0
  claim chances.has(result) and every chance in chances { at_most(chance, result) }

  var high = chances[0]
  for chance in chances {
    if high.is_less(chance) { high = chance }
  }

  high
}

// The best chance that any party size has, less the worst.
pub fn gap(odds: Odds) -> Fraction {
  claim any high in odds.chances {
    any low in odds.chances {
      is_difference(result, high, low)
        and every chance in odds.chances { at_most(low, chance) and at_most(chance, high) }
    }
  }

  highest(odds.chances).minus(lowest(odds.chances))
}

pub fn meets(odds: Odds, target: Target) -> Bool {
  claim result
    == (odds.usage.numerator.value() * 10_000 >= target.units * odds.usage.denominator.value())

  not odds.usage.is_less(Fraction(target.units, 10_000))
}

// Between equal gaps, the lower cap is better for the trail, and then the fuller quota for
// visitors.
fn is_better(odds: Odds, other: Odds) -> Bool {
  claim if result { at_most(gap(odds), gap(other)) } else { at_most(gap(other), gap(odds)) }

  own_gap = gap(odds)
  other_gap = gap(other)
  if own_gap.is_less(other_gap) { return true }
  if other_gap.is_less(own_gap) { return false }
  if odds.rule.allowance() != other.rule.allowance() {
    return odds.rule.allowance() < other.rule.allowance()
  }

  other.usage.is_less(odds.usage)
}

// Returns the position of the recommended rule, which is the first of any that are alike.
pub fn recommend(candidates: [Odds], target: Target) -> Size? {
  claim (result is none) == every odds in candidates { not meets(odds, target) }
  claim if result is some(chosen) {
    chosen < candidates.size and meets(candidates[chosen], target)
  }

  claim if result is some(chosen) {
    every odds in candidates {
      if meets(odds, target) { at_most(gap(candidates[chosen]), gap(odds)) }
    }
  }

  var best: Size? = none
  for at, odds in candidates {
    invariant if best is some(chosen) {
      chosen < at and meets(candidates[chosen], target) and every i in 0..at {
        if meets(candidates[i], target) { at_most(gap(candidates[chosen]), gap(candidates[i])) }
      }
    } else {
      every i in 0..at { not meets(candidates[i], target) }
    }

    if not meets(odds, target) { continue }
    if best is some(chosen) {
      if not is_better(odds, candidates[chosen]) { continue }
      prove every i in 0..at {
        if meets(candidates[i], target) { at_most(gap(odds), gap(candidates[i])) }
      }
    }

    best = at
  }

  best
}
