// What a rule gives on average, and the running totals that it's worked out from.
import big { Nat }
import ./applications { Applications, Entry, people_in }
import ./fraction { Fraction, natural }
import ./rules { Places, Rule, compared_rules }

pub type Quota = Int where it >= 1
pub data Day { quota: Quota, applications: Applications }

// How many sizes, from the smallest up, are in the rule's draw. It sets the rest aside.
pub fn Day.sizes_drawn(self, rule: Rule) -> Size {
  claim result <= @applications.by_size.size
  claim every index, entry in @applications.by_size {
    (index < result) == (entry.size <= @quota + rule.allowance())
  }

  by_size = @applications.by_size
  by_size.find_where(entry => rule.sets_aside(@quota, entry.size)) else by_size.size
}

// How many sizes, from the smallest up, at least one of the compared rules can admit. These are the
// sizes that count, for a day and for a season.
pub fn Day.sizes_admissible(self, overrun: Places) -> Size {
  claim result <= @applications.by_size.size
  claim every index, entry in @applications.by_size {
    (index < result)
      == any rule in compared_rules(overrun) { entry.size <= @quota + rule.allowance() }
  }

  // No rule has a higher cap than the overrun.
  @sizes_drawn(:overrun(overrun))
}

pub fn Day.admissible(self, overrun: Places) -> [Entry] {
  @applications.by_size[..@sizes_admissible(overrun)]
}

pub data Odds {
  rule: Rule,
  chances: List<Fraction>,  // a party's chance, for each size in the order of the applications
  unused: Fraction,         // the expected number of the quota's places that stay empty
  usage: Fraction,          // the expected share of the quota's places that are filled
  over: Fraction,           // the expected number of people beyond the quota
}

// The odds of a draw that has no parties in it.
pub fn Odds.of_nobody(quota: Quota, rule: Rule) -> Odds {
  Odds {
    rule,
    chances: [],
    unused: Fraction(quota, 1),
    usage: Fraction(0, quota),
    over: Fraction(0, 1),
  }
}

// Keeps the chances of this many sizes, from the smallest up.
pub fn Odds.for_smallest(self, sizes: Size) -> Odds {
  claim result == Odds { ..self, chances: result.chances } and result.chances == @chances[..sizes]

  Odds { ..self, chances: @chances[..sizes] }
}

// Gives a chance of 0 to each of the day's sizes that has none yet.
pub fn Odds.with_set_aside(self, day: Day) -> Odds {
  proved require @chances.size <= day.applications.by_size.size
    and accounts_for_every_place(day.quota, day.applications.by_size[..@chances.size], self)
  claim accounts_for_every_place(day.quota, day.applications.by_size, result)
  claim result == Odds { ..self, chances: result.chances }
  claim every index, chance in result.chances {
    if index < @chances.size { chance == @chances[index] } else { chance.numerator.value() == 0 }
  }

  by_size = day.applications.by_size
  var chances = copy @chances
  for index in @chances.size..by_size.size {
    invariant chances.size == index
    invariant range_list(0, index).sum(i => chances[i].numerator.value() * by_size[i].size)
      == range_list(0, @chances.size).sum(i => @chances[i].numerator.value() * by_size[i].size)

    applied = @unused.denominator.mul(natural(by_size[index].count))
    chances.push(Fraction { numerator: Nat.zero(), denominator: applied })
  }

  Odds { ..self, chances }
}

// Expected numbers so far. Each is a whole number of parts, of which `scale` make 1.
pub type Tally {
  pub readonly day: Day,
  pub readonly rule: Rule,
  pub readonly scale: Nat,
  parties_admitted: List<Nat>,
  people_over: Nat,
}
  claim @parties_admitted.size == @day.applications.by_size.size
  // A party that's larger than the cap is never admitted.
  claim every index, entry in @day.applications.by_size {
    if entry.size > @day.quota + @rule.allowance() { @parties_admitted[index].value() == 0 }
  }
  // Nobody is ever over the quota, unless the rule allows it.
  claim if @rule.allowance() == 0 { @people_over.value() == 0 }

pub fn Tally.new(day: Day, rule: Rule, scale: Nat) -> Tally {
  parties_admitted = List.filled(day.applications.by_size.size, Nat.zero())
  Tally { day, rule, scale, parties_admitted, people_over: Nat.zero() }
}

// The finished tally of a day on which every party gets in, whatever the order.
pub fn Tally.of_everyone(day: Day, rule: Rule) -> Tally {
  // They have to fit all together, and not just one by one.
  proved require people_in(day.applications.by_size) <= day.quota

  parties_admitted = day.applications.by_size.map(entry => natural(entry.count))
  Tally { day, rule, scale: natural(1), parties_admitted, people_over: Nat.zero() }
}

// Counts the admission of one whole party, whose size is at `index` in the applications. `chance`
// is how likely that is to happen with `places_left` free.
pub fn Tally.admit(edit self, index: Size, places_left: Int, chance: Nat) {
  require places_left <= @day.quota

  // No admission is ever counted that would break the cap.
  proved require index < @day.applications.by_size.size
    and places_left > 0
    and @day.applications.by_size[index].size <= places_left + @rule.allowance()

  // It counts for its own size alone, and all of it that doesn't fit in the quota counts as over.
  claim every at, admitted in @parties_admitted {
    admitted.value()
      == (old @parties_admitted)[at].value() + (if at == index { chance.value() } else { 0 })
  }

  claim @people_over.value()
    == (old @people_over).value()
      + chance.value() * max(@day.applications.by_size[index].size - places_left, 0)

  @parties_admitted[index] = @parties_admitted[index].add(chance)
  size = @day.applications.by_size[index].size
  if size > places_left {
    @people_over = @people_over.add(chance.mul(natural(size - places_left)))
  }
}

// Whether the odds give nothing to a draw that the rule's cap forbids.
pub spec fn respects_the_cap(day: Day, odds: Odds) -> Bool {
  odds.chances.size == day.applications.by_size.size
    and (if odds.rule.allowance() == 0 { odds.over.numerator.value() == 0 })
    and every index, entry in day.applications.by_size {
      if entry.size > day.quota + odds.rule.allowance() {
        odds.chances[index].numerator.value() == 0
      }
    }
}

// Whether no chance or usage is above 1, and the people over are within the rule's allowance.
pub spec fn is_within_bounds(odds: Odds) -> Bool {
  (every chance in odds.chances { chance.numerator.value() <= chance.denominator.value() })
    and odds.usage.numerator.value() <= odds.usage.denominator.value()
    and odds.over.numerator.value() <= odds.rule.allowance() * odds.over.denominator.value()
}

// Whether the people admitted, plus the unused places, less the people over, make the quota, and
// the usage is the share that isn't unused. The denominators are given, so that the numerators add.
pub spec fn accounts_for_every_place(quota: Quota, by_size: [Entry], odds: Odds) -> Bool {
  if odds.chances.size != by_size.size { return false }

  scale = odds.unused.denominator.value()
  admitted =
    range_list(0, by_size.size).sum(i => odds.chances[i].numerator.value() * by_size[i].size)
  (every i, entry in by_size { odds.chances[i].denominator.value() == scale * entry.count })
    and odds.over.denominator.value() == scale
    and odds.usage.denominator.value() == scale * quota
    and admitted + odds.unused.numerator.value() - odds.over.numerator.value() == scale * quota
    and odds.usage.numerator.value() + odds.unused.numerator.value() == scale * quota
}

// The chances that were counted aren't proved to be right, so this panics rather than give odds
// that are impossible.
pub fn Tally.odds(self) -> Odds {
  claim result.rule == @rule
  claim result.chances.size == @day.applications.by_size.size
  claim respects_the_cap(@day, result)
  claim is_within_bounds(result)
  claim accounts_for_every_place(@day.quota, @day.applications.by_size, result)
  claim result.over.numerator == @people_over and result.unused.denominator == @scale
  claim every index, chance in result.chances { chance.numerator == @parties_admitted[index] }

  var chances = List<Fraction>(), people = Nat.zero()
  for index, entry in @day.applications.by_size {
    invariant chances.size == index
    invariant people.value() == range_list(0, index)
      .sum(i => chances[i].numerator.value() * @day.applications.by_size[i].size)

    // Parties of one size are interchangeable, so they share that size's admissions equally.
    admitted = @parties_admitted[index]
    applied = @scale.mul(natural(entry.count))
    if admitted.compare(applied) > 0 { panic("no party is admitted twice") }
    chances.push(Fraction { numerator: admitted, denominator: applied })
    people = people.add(admitted.mul(natural(entry.size)))
  }

  if @people_over.compare(@scale.mul(natural(@rule.allowance()))) > 0 {
    panic("the people over are within the allowance")
  }

  places = @scale.mul(natural(@day.quota))
  filled = people.checked_sub(@people_over) else panic("those over the quota were admitted")
  empty = places.checked_sub(filled) else panic("no place is filled twice")
  Odds {
    rule: @rule,
    chances,
    unused: Fraction { numerator: empty, denominator: @scale },
    usage: Fraction { numerator: filled, denominator: places },
    over: Fraction { numerator: @people_over, denominator: @scale },
  }
}
