// Proves that parties that no rule can admit make no difference to anyone else. Nothing here runs.
import ./applications { Applications, Entry, parties_of_size }
import ./draw { odds_under }
import ./odds { Day, Odds }
import ./recommend { Target, day_standings, gap, judged_odds, recommend, sizes_admissible }
import ./rules { Places, Rule }

// Whether two days differ only in parties that are larger than `cap`.
pub spec fn alike_up_to(cap: Int, day: Day, other: Day) -> Bool {
  day.quota == other.quota and every size: Int {
    if size <= cap {
      parties_of_size(day.applications.by_size, size)
        == parties_of_size(other.applications.by_size, size)
    }
  }
}

spec fn is_ascending(entries: [Entry]) -> Bool {
  every i in 0..entries.size {
    every j in 0..i { entries[j].size < entries[i].size }
  }
}

proof fn a_size_is_listed_once(entries: [Entry], size: Int) {
  require is_ascending(entries)
  claim every entry in entries {
    if entry.size == size { parties_of_size(entries, size) == entry.count }
  }

  claim parties_of_size(entries, size) == 0 or any entry in entries { entry.size == size }

  if entries.size > 0 { a_size_is_listed_once(entries[..entries.size - 1], size) }
}

proof fn the_same_entries_come_first(cap: Int, day: Day, other: Day, sizes: Int) {
  require alike_up_to(cap, day, other), 0 <= sizes <= day.applications.by_size.size
  require every index in 0..sizes { day.applications.by_size[index].size <= cap }
  claim sizes <= other.applications.by_size.size
    and day.applications.by_size[..sizes] == other.applications.by_size[..sizes]

  if sizes > 0 {
    the_same_entries_come_first(cap, day, other, sizes - 1)

    // Each day's next size is in the other's list too, and not earlier. So they're the same size.
    ours = day.applications.by_size
    theirs = other.applications.by_size
    a_size_is_listed_once(ours, ours[sizes - 1].size)
    a_size_is_listed_once(theirs, ours[sizes - 1].size)
    a_size_is_listed_once(ours, theirs[sizes - 1].size)
    a_size_is_listed_once(theirs, theirs[sizes - 1].size)
  }
}

pub proof fn the_same_parties_are_drawn(day: Day, other: Day, rule: Rule) {
  require alike_up_to(day.quota + rule.allowance(), day, other)
  claim day.sizes_drawn(rule) == other.sizes_drawn(rule)
  claim day.applications.by_size[..day.sizes_drawn(rule)]
    == other.applications.by_size[..other.sizes_drawn(rule)]

  the_same_entries_come_first(day.quota + rule.allowance(), day, other, day.sizes_drawn(rule))
  the_same_entries_come_first(day.quota + rule.allowance(), other, day, other.sizes_drawn(rule))
}

// The other figures are equal, and so are the chances of the smallest sizes, as far as both days
// list the same ones.
pub proof fn a_rule_ignores_parties_above_its_cap(
  day: Day,
  other: Day,
  rule: Rule,
  ours: Odds,
  theirs: Odds,
  sizes: Size,
) {
  require alike_up_to(day.quota + rule.allowance(), day, other)
  require ours == odds_under(day, rule), theirs == odds_under(other, rule)
  require sizes <= day.applications.by_size.size, sizes <= other.applications.by_size.size
  require day.applications.by_size[..sizes] == other.applications.by_size[..sizes]
  claim ours.for_smallest(sizes) == theirs.for_smallest(sizes)

  // Both days hold the very same draw.
  the_same_parties_are_drawn(day, other, rule)
  drawn = day.sizes_drawn(rule)
  prove identical(day.applications.smallest(drawn), other.applications.smallest(drawn))

  // Those who are set aside have the same 0.
  prove every at in drawn..sizes { ours.chances[at] == theirs.chances[at] } by {
    ours.chances[at].numerator.equals_by_value(theirs.chances[at].numerator)
    ours.chances[at].denominator.equals_by_value(theirs.chances[at].denominator)
  }
}

// `ours` and `theirs` are the two days' odds, as main compares them.
pub proof fn parties_that_no_rule_admits_change_nothing(
  day: Day,
  other: Day,
  overrun: Places,
  ours: [Odds],
  theirs: [Odds],
  target: Target,
) {
  require alike_up_to(day.quota + overrun, day, other)
  require ours.size == 3, theirs.size == 3
  require ours[0] == odds_under(day, :skip), theirs[0] == odds_under(other, :skip)
  require ours[1] == odds_under(day, :stop), theirs[1] == odds_under(other, :stop)
  require ours[2] == odds_under(day, :overrun(overrun))
  require theirs[2] == odds_under(other, :overrun(overrun))

  // Each rule has the same unused places, people over, usage, and chances for the other sizes. So
  // the gaps are the same, and the advice.
  claim if judged_odds(day, ours) returns judged {
    if judged_odds(other, theirs) returns others {
      judged == others
        and (every at in 0..3 { gap(judged[at]) == gap(others[at]) })
        and recommend(day_standings(day, ours), target)
          == recommend(day_standings(other, theirs), target)
    }
  }

  sizes = day.sizes_drawn(:overrun(overrun))
  the_same_parties_are_drawn(day, other, :overrun(overrun))
  prove sizes_admissible(day, ours) == sizes and sizes_admissible(other, theirs) == sizes
  a_rule_ignores_parties_above_its_cap(day, other, :skip, ours[0], theirs[0], sizes)
  a_rule_ignores_parties_above_its_cap(day, other, :stop, ours[1], theirs[1], sizes)
  a_rule_ignores_parties_above_its_cap(day, other, :overrun(overrun), ours[2], theirs[2], sizes)
}
