// Follows the places and applicants that remain through every order of the draw at once.
//
// Parties larger than the rule's cap are set aside first, and take no part.
//
// There are three methods for the rest, which give the same odds. This file chooses among them.
// Each is explained in the file of its name, and shapes.stet says what openings and endings are.
import big { Nat }
import ./applications { Applications, people_in }
import ./mixes { estimate_mixes, follow_mixes }
import ./odds {
  Day, Odds, Quota, Tally, accounts_for_every_place, is_within_bounds, respects_the_cap,
}
import ./rules { Places, Rule, compared_rules }
import ./shapes { Openings, estimate_endings, estimate_shapes, follow_shapes }
import ./tails { estimate_tails, excess, follow_tails }

pub type Method =
  | shapes  // suits a crowded day of small parties
  | mixes   // suits a small quota, or a day with a large party
  | tails   // suits a day on which nearly everyone fits

pub fn compared_odds(day: Day, overrun: Places) -> List<Odds> {
  // The rules are spelled out here, so that this checks `compared_rules` too.
  claim result.size == 3 and every at, rule in [Rule.skip, Rule.stop, Rule.overrun(overrun)] {
    odds_under(day, rule) returns _ and result[at] == odds_under(day, rule)
  }

  // This is a loop for the proof's sake. `odds_under` may panic, and inside a `map` the prover
  // can't tell that it has returned.
  var compared = List<Odds>()
  for rule in compared_rules(overrun) { compared.push(odds_under(day, rule)) }
  compared
}

// Uses the method that looks quickest, unless a test gives one.
pub fn odds_under(day: Day, rule: Rule, method: Method? = none) -> Odds {
  claim result.rule == rule
  claim result.chances.size == day.applications.by_size.size
  claim respects_the_cap(day, result)
  claim is_within_bounds(result)
  claim accounts_for_every_place(day.quota, day.applications.by_size, result)

  // If there's room for everyone, everyone gets in.
  claim if day.applications.people <= day.quota { admits_everyone(result, result.chances.size) }

  // Those who are set aside take up none of that room.
  claim if people_in(day.applications.by_size[..day.sizes_drawn(rule)]) <= day.quota {
    admits_everyone(result, day.sizes_drawn(rule))
  }

  // Nothing else about them reaches the draw.
  claim result.for_smallest(day.sizes_drawn(rule))
    == odds_among(day.applications.smallest(day.sizes_drawn(rule)), day.quota, rule, method)

  drawn = day.applications.smallest(day.sizes_drawn(rule))
  odds_among(drawn, day.quota, rule, method).with_set_aside(day)
}

// Whether the smallest `sizes` are all certain to get in, with nobody over the quota.
spec fn admits_everyone(odds: Odds, sizes: Int) -> Bool {
  odds.over.numerator.value() == 0 and every index, chance in odds.chances {
    if index < sizes { chance.numerator.value() == chance.denominator.value() }
  }
}

// The odds of a draw that all of these parties are in, if there are any.
pub fn odds_among(drawn: Applications?, quota: Quota, rule: Rule, method: Method?) -> Odds {
  claim result.rule == rule
  claim if rule.allowance() == 0 { result.over.numerator.value() == 0 }
  claim is_within_bounds(result)
  claim if drawn is some(applications) {
    accounts_for_every_place(quota, applications.by_size, result)
      and if applications.people <= quota { admits_everyone(result, result.chances.size) }
  } else {
    result == Odds.of_nobody(quota, rule)
  }

  applications = drawn else return Odds.of_nobody(quota, rule)
  day = Day { quota, applications }

  // With no limit to cut them short, there'd be a great many openings, and they all end alike.
  if day.applications.people <= day.quota { return Tally.of_everyone(day, rule).odds() }

  plan = if method is some(given) { plan_for(given, day, rule) } else { quickest_plan(day, rule) }
  tally = match plan {
    :shapes(openings) => follow_shapes(day, rule, openings)
    :mixes(scale) => follow_mixes(day, rule, scale)
    :tails => follow_tails(day, rule)
  }

  tally.odds()
}

// A method, with what it starts from. Counting the openings is costly, and is needed both to choose
// between shapes and mixes and to follow either, so the plan passes that work on.
type Plan = shapes(Openings) | mixes(scale: Nat) | tails

// The estimates only measure work, and no chance depends on them.
fn quickest_plan(day: Day, rule: Rule) -> Plan {
  // On a day that suits tails, even counting the openings could take too long.
  if excess(day) <= day.quota and estimate_tails(day) < estimate_shapes(day) { return :tails }

  // The stop rule has no endings, which are the slow part of shapes.
  openings = Openings(day)
  if rule is :stop { return :shapes(openings) }

  mixes = estimate_mixes(day.applications.by_size, rule, day.quota)
  if mixes < estimate_endings(day, rule, openings) {
    :mixes(openings.scale)
  } else {
    :shapes(openings)
  }
}

// Mixes can't follow the stop rule, so shapes stands in for it there.
fn plan_for(method: Method, day: Day, rule: Rule) -> Plan {
  match method {
    :tails => :tails
    :mixes if rule is not :stop => :mixes(Openings(day).scale)
    :mixes | :shapes => :shapes(Openings(day))
  }
}
