// Proves that parties that no rule can admit make no difference to anyone else. Nothing here runs.
import ./applications { Applications, Entry, parties_of_size }
import ./draw { compared_odds, odds_under }
import ./odds { Day, Odds }
import ./recommend { Target, day_standings, gap, recommend }
import ./rules { Places, Rule }

// Whether two days differ only in parties that are larger than `cap`.
pub spec fn alike_up_to(cap: Int, day: Day, other: Day) -> Bool {
  day.quota == other.quota and every size: Int {
    if size <= cap {
      parties_of_size(day.applications.by_size, size)
        == parties_of_size(other.applications.by_size, size)
    }
  }
}

spec fn is_ascending(entries: [Entry]) -> Bool {
  every i in 0..entries.size {
    every j in 0..i { entries[j].size < entries[i].size }
  }
}

proof fn a_size_is_listed_once(entries: [Entry], size: Int) {
  require is_ascending(entries)
  claim every entry in entries {
    if entry.size == size { parties_of_size(entries, size) == entry.count }
  }

  claim parties_of_size(entries, size) == 0 or any entry in entries { entry.size == size }

  if entries.size > 0 { a_size_is_listed_once(entries[..entries.size - 1], size) }
}

proof fn the_same_entries_come_first(cap: Int, day: Day, other: Day, sizes: Int) {
  require alike_up_to(cap, day, other), 0 <= sizes <= day.applications.by_size.size
  require every index in 0..sizes { day.applications.by_size[index].size <= cap }
  claim sizes <= other.applications.by_size.size
    and day.applications.by_size[..sizes] == other.applications.by_size[..sizes]

  if sizes > 0 {
    the_same_entries_come_first(cap, day, other, sizes - 1)

    // Each day's next size is in the other's list too, and not earlier. So they're the same size.
    ours = day.applications.by_size
    theirs = other.applications.by_size
    a_size_is_listed_once(ours, ours[sizes - 1].size)
    a_size_is_listed_once(theirs, ours[sizes - 1].size)
    a_size_is_listed_once(ours, theirs[sizes - 1].size)
    a_size_is_listed_once(theirs, theirs[sizes - 1].size)
  }
}

pub proof fn the_same_parties_are_drawn(day: Day, other: Day, rule: Rule) {
  require alike_up_to(day.quota + rule.allowance(), day, other)
  claim day.sizes_drawn(rule) == other.sizes_drawn(rule)
  claim day.applications.by_size[..day.sizes_drawn(rule)]
    == other.applications.by_size[..other.sizes_drawn(rule)]

  the_same_entries_come_first(day.quota + rule.allowance(), day, other, day.sizes_drawn(rule))
  the_same_entries_come_first(day.quota + rule.allowance(), other, day, other.sizes_drawn(rule))
}

// The other figures are equal, and so are the chances of the smallest sizes, as far as both days
// list the same ones.
pub proof fn a_rule_ignores_parties_above_its_cap(
  day: Day,
  other: Day,
  rule: Rule,
  ours: Odds,
  theirs: Odds,
  sizes: Size,
) {
  require alike_up_to(day.quota + rule.allowance(), day, other)
  require ours == odds_under(day, rule), theirs == odds_under(other, rule)
  require sizes <= day.applications.by_size.size, sizes <= other.applications.by_size.size
  require day.applications.by_size[..sizes] == other.applications.by_size[..sizes]
  claim ours.for_smallest(sizes) == theirs.for_smallest(sizes)

  // Both days hold the very same draw.
  the_same_parties_are_drawn(day, other, rule)
  drawn = day.sizes_drawn(rule)
  prove identical(day.applications.smallest(drawn), other.applications.smallest(drawn))

  // Those who are set aside have the same 0.
  prove every at in drawn..sizes { ours.chances[at] == theirs.chances[at] } by {
    ours.chances[at].numerator.equals_by_value(theirs.chances[at].numerator)
    ours.chances[at].denominator.equals_by_value(theirs.chances[at].denominator)
  }
}

pub proof fn parties_that_no_rule_admits_change_nothing(
  day: Day,
  other: Day,
  overrun: Places,
  ours: [Odds],
  theirs: [Odds],
  target: Target,
) {
  require alike_up_to(day.quota + overrun, day, other)
  require ours == compared_odds(day, overrun), theirs == compared_odds(other, overrun)

  // Each rule has the same unused places, people over, usage, and chances for the other sizes. So
  // the gaps are the same, and the advice.
  claim every at in 0..3 {
    if ours[at].for_smallest(day.sizes_admissible(overrun)) returns judged {
      if theirs[at].for_smallest(other.sizes_admissible(overrun)) returns others {
        judged == others and gap(judged) == gap(others)
      }
    }
  }

  claim if day_standings(day, overrun, ours) returns standings {
    if day_standings(other, overrun, theirs) returns others {
      recommend(standings, target) == recommend(others, target)
    }
  }

  sizes = day.sizes_admissible(overrun)
  the_same_parties_are_drawn(day, other, :overrun(overrun))
  a_rule_ignores_parties_above_its_cap(day, other, :skip, ours[0], theirs[0], sizes)
  a_rule_ignores_parties_above_its_cap(day, other, :stop, ours[1], theirs[1], sizes)
  a_rule_ignores_parties_above_its_cap(day, other, :overrun(overrun), ours[2], theirs[2], sizes)
}
