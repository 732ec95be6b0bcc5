// Chooses among the rules. Everything here is compared exactly.
import ./fraction { Fraction, at_most, at_most_is_transitive, is_difference }
import ./odds { Day, Odds }

pub type Percent = Decimal(2)

// The least share of the quota that a rule has to fill on average.
pub type Target = Percent where 0 <= it <= 100, "must be a percentage from 0 to 100"

fn lowest(chances: [Fraction]) -> Fraction {
  require chances.size > 0
  claim chances.has(result) and every chance in chances { at_most(result, chance) }

  var low = chances[0]
  for chance in chances {
    if chance.is_less(low) { low = chance }
  }

  low
}

fn highest(chances: [Fraction]) -> Fraction {
  require chances.size > 0
  claim chances.has(result) and every chance in chances { at_most(chance, result) }

  var high = chances[0]
  for chance in chances {
    if high.is_less(chance) { high = chance }
  }

  high
}

// How many sizes, from the smallest up, at least one of the rules can admit.
pub fn sizes_admissible(day: Day, compared: [Odds]) -> Size {
  claim result <= day.applications.by_size.size
  claim every index, entry in day.applications.by_size {
    (index < result) == any odds in compared { entry.size <= day.quota + odds.rule.allowance() }
  }

  compared.map(odds => day.sizes_drawn(odds.rule)).max() else 0
}

// The odds that the rules are judged by, which leave out the sizes that no rule can admit.
pub fn judged_odds(day: Day, compared: [Odds]) -> List<Odds> {
  claim result.size == compared.size and every at, judged in result {
    judged == compared[at].for_smallest(sizes_admissible(day, compared))
  }

  sizes = sizes_admissible(day, compared)
  compared.map(odds => odds.for_smallest(sizes))
}

// The best of the chances, less the worst.
pub fn gap(odds: Odds) -> Fraction {
  claim if odds.chances.size <= 1 { result.numerator.value() == 0 }
  claim odds.chances.is_empty() or any high in odds.chances {
    any low in odds.chances {
      is_difference(result, high, low)
        and every chance in odds.chances { at_most(low, chance) and at_most(chance, high) }
    }
  }

  if odds.chances.is_empty() { return Fraction(0, 1) }
  highest(odds.chances).minus(lowest(odds.chances))
}

pub fn meets(odds: Odds, target: Target) -> Bool {
  claim result
    == (odds.usage.numerator.value() * 10_000 >= target.units * odds.usage.denominator.value())

  not odds.usage.is_less(Fraction(target.units, 10_000))
}

// The smaller gap is better. Between equal gaps, the lower cap is better for the trail, and then
// the fuller quota for visitors.
spec fn is_as_good(odds: Odds, own_gap: Fraction, other: Odds, other_gap: Fraction) -> Bool {
  opaque

  claim if result { at_most(own_gap, other_gap) }

  if not at_most(own_gap, other_gap) { return false }
  if not at_most(other_gap, own_gap) { return true }
  odds.rule.allowance() < other.rule.allowance()
    or (odds.rule.allowance() == other.rule.allowance() and at_most(other.usage, odds.usage))
}

proof fn as_good_is_transitive(
  a: Odds,
  a_gap: Fraction,
  b: Odds,
  b_gap: Fraction,
  c: Odds,
  c_gap: Fraction,
) {
  claim if is_as_good(a, a_gap, b, b_gap) and is_as_good(b, b_gap, c, c_gap) {
    is_as_good(a, a_gap, c, c_gap)
  }

  // The gaps are in order. If the outer two tie, then all three do, and the tie-breaks are in
  // order.
  at_most_is_transitive(a_gap, b_gap, c_gap)
  at_most_is_transitive(b_gap, c_gap, a_gap)
  at_most_is_transitive(c_gap, a_gap, b_gap)
  at_most_is_transitive(c.usage, b.usage, a.usage)
}

fn is_better(odds: Odds, own_gap: Fraction, other: Odds, other_gap: Fraction) -> Bool {
  claim result == not is_as_good(other, other_gap, odds, own_gap)
  claim if result { is_as_good(odds, own_gap, other, other_gap) }

  if own_gap.is_less(other_gap) { return true }
  if other_gap.is_less(own_gap) { return false }
  if odds.rule.allowance() != other.rule.allowance() {
    return odds.rule.allowance() < other.rule.allowance()
  }

  other.usage.is_less(odds.usage)
}

// Returns the position of the recommended rule, which is the first of any that are alike.
pub fn recommend(candidates: [Odds], target: Target) -> Size? {
  claim (result is none) == every odds in candidates { not meets(odds, target) }
  claim if result is some(chosen) {
    chosen < candidates.size and meets(candidates[chosen], target)
  }

  claim if result is some(chosen) {
    every odds in candidates {
      if meets(odds, target) { at_most(gap(candidates[chosen]), gap(odds)) }
    }
  }

  // No rule that meets the target would beat it on a tie.
  claim if result is some(chosen) {
    every odds in candidates {
      if meets(odds, target) {
        is_as_good(candidates[chosen], gap(candidates[chosen]), odds, gap(odds))
      }
    }
  }

  gaps = candidates.map(gap)
  var best: Size? = none
  for at, odds in candidates {
    invariant if best is some(chosen) {
      chosen < at and meets(candidates[chosen], target) and every i in 0..at {
        if meets(candidates[i], target) {
          is_as_good(candidates[chosen], gaps[chosen], candidates[i], gaps[i])
        }
      }
    } else {
      every i in 0..at { not meets(candidates[i], target) }
    }

    if not meets(odds, target) { continue }
    if best is some(chosen) {
      if not is_better(odds, gaps[at], candidates[chosen], gaps[chosen]) { continue }
      prove every i in 0..at {
        if meets(candidates[i], target) { is_as_good(odds, gaps[at], candidates[i], gaps[i]) }
      } by {
        as_good_is_transitive(
          odds,
          gaps[at],
          candidates[chosen],
          gaps[chosen],
          candidates[i],
          gaps[i],
        )
      }
    }

    best = at
  }

  best
}
