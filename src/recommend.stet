// Chooses among the rules. Everything here is compared exactly.
import ./fraction { Fraction, at_most, at_most_is_transitive, is_difference, is_equal }
import ./odds { Day, Odds }
import ./rules { Places, Rule }

pub type Percent = Decimal(2)

// The least share of the quota that a rule has to fill on average.
pub type Target = Percent where 0 <= it <= 100, "must be a percentage from 0 to 100"

fn lowest(chances: [Fraction]) -> Fraction {
  require chances.size > 0
  claim chances.has(result) and every chance in chances { at_most(result, chance) }

  var low = chances[0]
  for chance in chances {
    if chance.is_less(low) { low = chance }
  }

  low
}

fn highest(chances: [Fraction]) -> Fraction {
  require chances.size > 0
  claim chances.has(result) and every chance in chances { at_most(chance, result) }

  var high = chances[0]
  for chance in chances {
    if high.is_less(chance) { high = chance }
  }

  high
}

// The best of the chances, less the worst.
pub fn gap(odds: Odds) -> Fraction {
  claim if odds.chances.size <= 1 { result.numerator.value() == 0 }
  claim odds.chances.is_empty() or any high in odds.chances {
    any low in odds.chances {
      is_difference(result, high, low)
        and every chance in odds.chances { at_most(low, chance) and at_most(chance, high) }
    }
  }

  if odds.chances.is_empty() { return Fraction(0, 1) }
  highest(odds.chances).minus(lowest(odds.chances))
}

// A rule's gap on one day, which leaves out the sizes that no rule can admit.
pub fn day_gap(day: Day, overrun: Places, odds: Odds) -> Fraction {
  gap(odds.for_smallest(day.sizes_admissible(overrun)))
}

// All that a rule is judged by.
pub data Standing { rule: Rule, gap: Fraction, usage: Fraction }

pub fn day_standings(day: Day, overrun: Places, compared: [Odds]) -> List<Standing> {
  spec sizes = day.sizes_admissible(overrun)
  claim result.size == compared.size and every at, odds in compared {
    result[at]
      == Standing { rule: odds.rule, gap: gap(odds.for_smallest(sizes)), usage: odds.usage }
  }

  compared.map(odds => Standing {
    rule: odds.rule,
    gap: day_gap(day, overrun, odds),
    usage: odds.usage,
  })
}

spec fn reaches(usage: Fraction, target: Target) -> Bool {
  usage.numerator.value() * 10_000 >= target.units * usage.denominator.value()
}

pub fn meets(usage: Fraction, target: Target) -> Bool {
  claim result == reaches(usage, target)

  not usage.is_less(Fraction(target.units, 10_000))
}

// The smaller gap is better. Between equal gaps, the lower cap is better for the trail, and then
// the fuller quota for visitors.
spec fn is_as_good(own: Standing, other: Standing) -> Bool {
  opaque

  claim if result { at_most(own.gap, other.gap) }

  if not at_most(own.gap, other.gap) { return false }
  if not at_most(other.gap, own.gap) { return true }
  own.rule.allowance() < other.rule.allowance()
    or (own.rule.allowance() == other.rule.allowance() and at_most(other.usage, own.usage))
}

proof fn as_good_is_transitive(a: Standing, b: Standing, c: Standing) {
  claim if is_as_good(a, b) and is_as_good(b, c) { is_as_good(a, c) }

  // The gaps are in order.
  at_most_is_transitive(a.gap, b.gap, c.gap)

  // If the outer two tie, then the middle one ties with the first.
  at_most_is_transitive(b.gap, c.gap, a.gap)

  // It ties with the last too.
  at_most_is_transitive(c.gap, a.gap, b.gap)

  // The tie-breaks are in order.
  at_most_is_transitive(c.usage, b.usage, a.usage)
}

fn is_better(own: Standing, other: Standing) -> Bool {
  claim result == not is_as_good(other, own)
  claim if result { is_as_good(own, other) }

  if own.gap.is_less(other.gap) { return true }
  if other.gap.is_less(own.gap) { return false }
  if own.rule.allowance() != other.rule.allowance() {
    return own.rule.allowance() < other.rule.allowance()
  }

  other.usage.is_less(own.usage)
}

// Returns the position of the recommended rule, which is the first of any that are alike.
pub fn recommend(candidates: [Standing], target: Target) -> Size? {
  claim (result is none) == every other in candidates { not reaches(other.usage, target) }
  claim if result is some(chosen) {
    chosen < candidates.size and reaches(candidates[chosen].usage, target)
  }

  claim if result is some(chosen) {
    every other in candidates {
      if reaches(other.usage, target) { at_most(candidates[chosen].gap, other.gap) }
    }
  }

  // No rule that meets the target would beat it on a tie.
  claim if result is some(chosen) {
    every other in candidates {
      if reaches(other.usage, target) { is_as_good(candidates[chosen], other) }
    }
  }

  // No earlier rule that meets the target is as good.
  claim if result is some(chosen) {
    every i in 0..chosen {
      if reaches(candidates[i].usage, target) { not is_as_good(candidates[i], candidates[chosen]) }
    }
  }

  var best: Size? = none
  for at, candidate in candidates {
    invariant if best is some(chosen) {
      chosen < at and reaches(candidates[chosen].usage, target) and every i in 0..at {
        if reaches(candidates[i].usage, target) { is_as_good(candidates[chosen], candidates[i]) }
      }
    } else {
      every i in 0..at { not reaches(candidates[i].usage, target) }
    }

    if not meets(candidate.usage, target) { continue }
    if best is some(chosen) {
      if not is_better(candidate, candidates[chosen]) { continue }
      prove every i in 0..at {
        if reaches(candidates[i].usage, target) {
          is_as_good(candidate, candidates[i]) and not is_as_good(candidates[i], candidate)
        }
      } by {
        as_good_is_transitive(candidate, candidates[chosen], candidates[i])
        as_good_is_transitive(candidates[chosen], candidates[i], candidate)
      }
    }

    best = at
  }

  best
}

// Whether they differ only in the terms that their fractions are written in.
pub spec fn stands_alike(own: Standing, other: Standing) -> Bool {
  own.rule == other.rule and is_equal(own.gap, other.gap) and is_equal(own.usage, other.usage)
}

pub proof fn only_values_decide(ours: [Standing], theirs: [Standing], target: Target) {
  require ours.size == theirs.size, every at, own in ours { stands_alike(own, theirs[at]) }
  claim recommend(ours, target) == recommend(theirs, target)

  prove every at, own in ours {
    reaches(own.usage, target) == reaches(theirs[at].usage, target)
  }

  prove every at, own in ours { is_as_good(own, theirs[at]) and is_as_good(theirs[at], own) }

  // Each choice is as good as the other in both lists, so neither can be the earlier.
  if recommend(ours, target) is some(a) and recommend(theirs, target) is some(b) {
    as_good_is_transitive(theirs[a], ours[a], ours[b])
    as_good_is_transitive(theirs[a], ours[b], theirs[b])
    as_good_is_transitive(ours[b], theirs[b], theirs[a])
    as_good_is_transitive(ours[b], theirs[a], ours[a])
  }
}
