// Follows the places and applicants that remain through every order of the draw at once.
//
// Parties larger than the rule's cap are set aside first, and take no part.
//
// A draw begins with an *opening*, in which every party that's drawn fits in the quota. How likely
// an opening is depends only on its number of parties, and the places that it leaves only on its
// number of people. So openings are counted by that shape, and never listed.
//
// If a party is then passed over, an *ending* fills the last places one party at a time. Who was in
// the opening now matters, but that's left undecided for as long as possible. A size is *closed*
// once it no longer fits, and only then do we split by how many of that size the opening had. Draws
// that differ only in closed sizes go on alike, so they're followed together.
//
// A large party makes the endings long, and then it can be quicker to follow the whole draw as
// mixes.stet does. If nearly everyone fits, it's quicker to start from the end, as tails.stet does.
import big { Nat }
import sorted { SortedMap }
import ./applications { Applications, Entry, people_in }
import ./fraction { divide_exactly, natural }
import ./groups { ByShape, Groups, binomials }
import ./mixes { estimate_mixes, follow_mixes }
import ./odds {
  Day, Odds, Quota, Tally, accounts_for_every_place, is_within_bounds, respects_the_cap,
}
import ./rules { Places, Rule, compared_rules }
import ./tails { follow_tails, has_few_tails }

// A point in an ending. Every step leads to one that's earlier in the order of these fields, so
// taking the last one first means that all the ways to reach it have been added up.
data Ending {
  open_sizes: Int,  // how many sizes, from the smallest up, aren't closed
  places_left: Int,
  // For each open size, the parties that haven't come up since the opening. Some were in it.
  unseen: List<Int>,
} where open_sizes == unseen.size >= 1

Ending is Ordered

// For each ending and shape, the chance of getting there with one particular group of that shape as
// the opening's unseen parties.
type Endings = SortedMap<Ending, ByShape>

// The three ways to follow a draw, which give the same odds.
pub type Method = shapes | mixes | tails

pub fn compared_odds(day: Day, overrun: Places) -> List<Odds> {
  // The rules are spelled out here, so that this checks `compared_rules` too.
  claim result.size == 3
    and result[0] == odds_under(day, :skip)
    and result[1] == odds_under(day, :stop)
    and result[2] == odds_under(day, :overrun(overrun))

  compared_rules(overrun).map(rule => odds_under(day, rule))
}

// Uses the method that looks quickest unless one is given. The stop rule has no endings, so it uses
// shapes in place of mixes.
pub fn odds_under(day: Day, rule: Rule, method: Method? = none) -> Odds {
  claim result.rule == rule
  claim result.chances.size == day.applications.by_size.size
  claim respects_the_cap(day, result)
  claim is_within_bounds(result)
  claim accounts_for_every_place(day.quota, day.applications.by_size, result)

  // If there's room for everyone, everyone gets in.
  claim if day.applications.people <= day.quota { admits_everyone(result, result.chances.size) }

  // Those who are set aside take up none of that room.
  claim if people_in(day.applications.by_size[..day.sizes_drawn(rule)]) <= day.quota {
    admits_everyone(result, day.sizes_drawn(rule))
  }

  // Nothing else about them reaches the draw.
  claim result.for_smallest(day.sizes_drawn(rule))
    == odds_among(day.applications.smallest(day.sizes_drawn(rule)), day.quota, rule, method)

  drawn = day.applications.smallest(day.sizes_drawn(rule))
  odds_among(drawn, day.quota, rule, method).with_set_aside(day)
}

// Whether the smallest `sizes` are all certain to get in, with nobody over the quota.
spec fn admits_everyone(odds: Odds, sizes: Int) -> Bool {
  odds.over.numerator.value() == 0 and every index, chance in odds.chances {
    if index < sizes { chance.numerator.value() == chance.denominator.value() }
  }
}

// The odds of a draw that all of these parties are in, if there are any.
pub fn odds_among(drawn: Applications?, quota: Quota, rule: Rule, method: Method?) -> Odds {
  claim result.rule == rule
  claim if rule.allowance() == 0 { result.over.numerator.value() == 0 }
  claim is_within_bounds(result)
  claim if drawn is some(applications) {
    accounts_for_every_place(quota, applications.by_size, result)
      and if applications.people <= quota { admits_everyone(result, result.chances.size) }
  } else {
    result == Odds.of_nobody(quota, rule)
  }

  applications = drawn else return Odds.of_nobody(quota, rule)
  day = Day { quota, applications }

  // With no limit to cut them short, there'd be a great many openings, and they all end alike.
  if day.applications.people <= day.quota { return Tally.of_everyone(day, rule).odds() }

  if method == :tails or (method is none and has_few_tails(day)) {
    return follow_tails(day, rule).odds()
  }

  // groups[n] is formed from the n smallest sizes.
  entries = day.applications.by_size
  var groups: List<Groups> = [Groups(day.quota)]
  for index, entry in entries { groups.push(groups[index].including(entry)) }

  var tally = Tally(day, rule, common_denominator(entries, groups))
  chosen = method else quicker_method(day, rule, entries, groups[entries.size])
  if chosen is :mixes and rule is not :stop {
    follow_mixes(edit tally)
  } else {
    follow_shapes(edit tally, entries, groups)
  }

  tally.odds()
}

// An ending begins with too few places for the largest party, and works through every shape of
// opening for each mix that fills them.
fn quicker_method(day: Day, rule: Rule, entries: [Entry], openings: Groups) -> Method {
  largest = entries.last() else return :shapes
  shapes = F64(openings.counts.rows.sum(row => row.size))
  endings = estimate_mixes(entries, rule, largest.size - 1 - rule.allowance())
  if estimate_mixes(entries, rule, day.quota) < shapes * endings { :mixes } else { :shapes }
}

fn follow_shapes(edit tally: Tally, entries: [Entry], groups: [Groups]) {
  claim tally.rule == old tally.rule and tally.day == old tally.day

  var endings = Endings.new()
  follow_openings(edit tally, entries, groups[entries.size], edit endings)
  while endings.pop_last() is some(next) {
    largest = tally.day.applications.by_size[next.key.open_sizes - 1].size
    if tally.rule.admits(next.key.places_left, largest) {
      draw_next(edit tally, next.key, next.value, groups[next.key.open_sizes], edit endings)
    } else {
      close_size(largest, next.key, next.value, groups[next.key.open_sizes - 1], edit endings)
    }
  }
}

// Each party is drawn from fewer parties than the one before. So the product of every number of
// parties that one could be drawn from is a denominator for every chance.
fn common_denominator(entries: [Entry], groups: [Groups]) -> Nat {
  var pool_sizes = Set<Int>(), parties = 0
  for index, entry in entries {
    parties += entry.count
    for drawn in 0..min(groups[index + 1].counts.rows.size, parties) {
      pool_sizes.add(parties - drawn)
    }
  }

  var product = natural(1)
  for pool_size in pool_sizes { product = product.mul(natural(pool_size)) }
  product
}

// Decides on each party that could be drawn while all those before it have fit in the quota.
fn follow_openings(edit tally: Tally, entries: [Entry], groups: Groups, edit endings: Endings) {
  claim tally.rule == old tally.rule and tally.day == old tally.day

  counts = entries.map(entry => entry.count)
  for index in 0..entries.size {
    entry = tally.day.applications.by_size[index]

    // The chance that one particular group comes first, in any order, and then a party of this
    // size.
    var chance = tally.scale.mul(natural(entry.count))
    for parties, row in groups.without_one(entry.size).counts.rows {
      chance = divide_exactly(chance.mul(natural(max(parties, 1))), natural(counts.sum() - parties))
      for people, count in row {
        places_left = tally.day.quota - people
        match tally.rule.verdict(places_left, entry.size) {
          :admit => tally.admit(index, places_left, chance.mul(count))
          :pass_over => if anyone_fits(tally, places_left) {
            ending = after_seeing(index, counts, places_left)
            endings.get_or_insert(ending, ByShape {}).add(parties, people, chance)
          }
          :end_draw => {}
        }
      }
    }
  }
}

fn anyone_fits(tally: Tally, places_left: Int) -> Bool {
  tally.rule.admits(places_left, tally.day.applications.by_size[0].size)
}

fn after_seeing(index: Size, unseen: [Int], places_left: Int) -> Ending {
  var rest = copy unseen
  rest[index] -= 1
  Ending { open_sizes: rest.size, places_left, unseen: rest }
}

// Admits the next party of an open size. They all fit, since the largest does.
fn draw_next(
  edit tally: Tally,
  ending: Ending,
  chances: ByShape,
  groups: Groups,
  edit endings: Endings,
) {
  proved require ending.open_sizes <= tally.day.applications.by_size.size
    and tally.rule.admits(
      ending.places_left,
      tally.day.applications.by_size[ending.open_sizes - 1].size,
    )
  claim tally.rule == old tally.rule and tally.day == old tally.day

  var openings = groups
  for index, unseen in ending.unseen {
    entry = tally.day.applications.by_size[index]
    for _ in unseen..entry.count { openings = openings.without_one(entry.size) }
  }

  // The next party is any of the unseen ones that weren't in the opening, each as likely.
  for_one_party = openings.adjust(chances, (parties, chance) => {
    waiting = ending.unseen.sum() - parties
    if waiting == 0 { Nat.zero() } else { divide_exactly(chance, natural(waiting)) }
  })

  for index, unseen in ending.unseen {
    if unseen == 0 { continue }
    size = tally.day.applications.by_size[index].size
    other_openings = openings.without_one(size)
    for_size = other_openings.adjust(for_one_party, (_, chance) => chance.mul(natural(unseen)))
    tally.admit(index, ending.places_left, other_openings.total(for_size))

    if anyone_fits(tally, ending.places_left - size) {
      next = after_seeing(index, ending.unseen, ending.places_left - size)
      endings.get_or_insert(next, ByShape {}).add_all(for_size)
    }
  }
}

// Closes the largest open size, by taking every possible number of its parties out of the opening.
fn close_size(size: Int, ending: Ending, chances: ByShape, smaller: Groups, edit endings: Endings) {
  open_sizes = ending.open_sizes - 1
  choices = binomials(ending.unseen[open_sizes], chances.rows.size)
  next = Ending { open_sizes, places_left: ending.places_left, unseen: ending.unseen[..open_sizes] }
  edit target = endings.get_or_insert(next, ByShape {})
  for parties, row in chances.rows {
    for people, chance in row {
      for chosen, ways in choices.first_items(people / size + 1) {
        if not smaller.has_shape(parties - chosen, people - chosen * size) { continue }
        target.add(parties - chosen, people - chosen * size, chance.mul(ways))
      }
    }
  }
}
