// Follows the draw by the *shape* of those admitted: their numbers of parties and of people.
//
// A draw begins with an *opening*, in which every party that's drawn fits in the quota. How likely
// an opening is depends only on its number of parties, and the places that it leaves only on its
// number of people. So openings are counted by that shape, and never listed.
//
// If a party is then passed over, an *ending* fills the last places one party at a time. Who was in
// the opening now matters, but that's left undecided for as long as possible. A size is *closed*
// once it no longer fits, and only then do we split by how many of that size the opening had. Draws
// that differ only in closed sizes go on alike, so they're followed together.
import big { Nat }
import sorted { SortedMap }
import ./applications { Entry }
import ./fraction { divide_exactly, natural }
import ./groups { ByShape, Groups, binomials }
import ./mixes { estimate_mixes }
import ./odds { Day, Tally }
import ./rules { Rule }

// The groups of a day's parties that fit in its quota.
pub type Openings {
  groups: List<Groups>,     // groups[n] is formed from the n smallest sizes
  pub readonly scale: Nat,  // a denominator for every chance
}

pub fn Openings.new(day: Day) -> Openings {
  entries = day.applications.by_size
  var groups: List<Groups> = [Groups(day.quota)]
  for index, entry in entries { groups.push(groups[index].including(entry)) }
  scale = common_denominator(entries, groups)
  Openings { groups, scale }
}

// Each party is drawn from fewer parties than the one before. So the product of every number of
// parties that one could be drawn from is a denominator for every chance.
fn common_denominator(entries: [Entry], groups: [Groups]) -> Nat {
  var pool_sizes = Set<Int>(), parties = 0
  for index, entry in entries {
    parties += entry.count
    for drawn in 0..min(groups[index + 1].counts.rows.size, parties) {
      pool_sizes.add(parties - drawn)
    }
  }

  var product = natural(1)
  for pool_size in pool_sizes { product = product.mul(natural(pool_size)) }
  product
}

// Roughly how many shapes of opening there are, without counting them, on a day whose quota holds
// at least half of its people.
pub fn estimate_shapes(day: Day) -> F64 {
  // There's a shape for each number of parties, and more as they're swapped for the next size up,
  // one at a time. A group or else its complement fits in the quota, so half of them are openings.
  parties = day.applications.parties()
  var shapes = F64(parties), smaller = 0
  for entry in day.applications.by_size {
    smaller += entry.count
    shapes += F64(smaller) * F64(parties - smaller)
  }

  shapes / 2.0
}

// Roughly how much work the endings are. One begins with too few places for the largest party, and
// works through every shape of opening for each mix that fills them.
pub fn estimate_endings(day: Day, rule: Rule, openings: Openings) -> F64 {
  entries = day.applications.by_size
  largest = entries[entries.size - 1]
  shapes = F64(openings.groups[entries.size].counts.rows.sum(row => row.size))
  shapes * estimate_mixes(entries, rule, largest.size - 1 - rule.allowance())
}

// A point in an ending. Every step leads to one that's earlier in the order of these fields, so
// taking the last one first means that all the ways to reach it have been added up.
data Ending {
  open_sizes: Int,  // how many sizes, from the smallest up, aren't closed
  places_left: Int,
  // For each open size, the parties that haven't come up since the opening. Some were in it.
  unseen: List<Int>,
} where open_sizes == unseen.size >= 1

Ending is Ordered

// For each ending and shape, the chance of getting there with one particular group of that shape as
// the opening's unseen parties.
type Endings = SortedMap<Ending, ByShape>

pub fn follow_shapes(day: Day, rule: Rule, openings: Openings) -> Tally {
  claim result.rule == rule and result.day == day

  entries = day.applications.by_size
  groups = openings.groups
  var tally = Tally(day, rule, openings.scale), endings = Endings.new()
  follow_openings(edit tally, entries, groups[entries.size], edit endings)
  while endings.pop_last() is some(next) {
    largest = tally.day.applications.by_size[next.key.open_sizes - 1].size
    if tally.rule.admits(next.key.places_left, largest) {
      draw_next(edit tally, next.key, next.value, groups[next.key.open_sizes], edit endings)
    } else {
      close_size(largest, next.key, next.value, groups[next.key.open_sizes - 1], edit endings)
    }
  }

  tally
}

// Decides on each party that could be drawn while all those before it have fit in the quota.
fn follow_openings(edit tally: Tally, entries: [Entry], groups: Groups, edit endings: Endings) {
  claim tally.rule == old tally.rule and tally.day == old tally.day

  counts = entries.map(entry => entry.count)
  for index in 0..entries.size {
    entry = tally.day.applications.by_size[index]

    // The chance that one particular group comes first, in any order, and then a party of this
    // size.
    var chance = tally.scale.mul(natural(entry.count))
    for parties, row in groups.without_one(entry.size).counts.rows {
      chance = divide_exactly(chance.mul(natural(max(parties, 1))), natural(counts.sum() - parties))
      for people, count in row {
        places_left = tally.day.quota - people
        match tally.rule.verdict(places_left, entry.size) {
          :admit => tally.admit(index, places_left, chance.mul(count))
          :pass_over => if anyone_fits(tally, places_left) {
            ending = after_seeing(index, counts, places_left)
            endings.get_or_insert(ending, ByShape {}).add(parties, people, chance)
          }
          :end_draw => {}
        }
      }
    }
  }
}

fn anyone_fits(tally: Tally, places_left: Int) -> Bool {
  tally.rule.admits(places_left, tally.day.applications.by_size[0].size)
}

fn after_seeing(index: Size, unseen: [Int], places_left: Int) -> Ending {
  var rest = copy unseen
  rest[index] -= 1
  Ending { open_sizes: rest.size, places_left, unseen: rest }
}

// Admits the next party of an open size. They all fit, since the largest does.
fn draw_next(
  edit tally: Tally,
  ending: Ending,
  chances: ByShape,
  groups: Groups,
  edit endings: Endings,
) {
  proved require ending.open_sizes <= tally.day.applications.by_size.size
    and tally.rule.admits(
      ending.places_left,
      tally.day.applications.by_size[ending.open_sizes - 1].size,
    )
  claim tally.rule == old tally.rule and tally.day == old tally.day

  var openings = groups
  for index, unseen in ending.unseen {
    entry = tally.day.applications.by_size[index]
    for _ in unseen..entry.count { openings = openings.without_one(entry.size) }
  }

  // The next party is any of the unseen ones that weren't in the opening, each as likely.
  for_one_party = openings.adjust(chances, (parties, chance) => {
    waiting = ending.unseen.sum() - parties
    if waiting == 0 { Nat.zero() } else { divide_exactly(chance, natural(waiting)) }
  })

  for index, unseen in ending.unseen {
    if unseen == 0 { continue }
    size = tally.day.applications.by_size[index].size
    other_openings = openings.without_one(size)
    for_size = other_openings.adjust(for_one_party, (_, chance) => chance.mul(natural(unseen)))
    tally.admit(index, ending.places_left, other_openings.total(for_size))

    if anyone_fits(tally, ending.places_left - size) {
      next = after_seeing(index, ending.unseen, ending.places_left - size)
      endings.get_or_insert(next, ByShape {}).add_all(for_size)
    }
  }
}

// Closes the largest open size, by taking every possible number of its parties out of the opening.
fn close_size(size: Int, ending: Ending, chances: ByShape, smaller: Groups, edit endings: Endings) {
  open_sizes = ending.open_sizes - 1
  choices = binomials(ending.unseen[open_sizes], chances.rows.size)
  next = Ending { open_sizes, places_left: ending.places_left, unseen: ending.unseen[..open_sizes] }
  edit target = endings.get_or_insert(next, ByShape {})
  for parties, row in chances.rows {
    for people, chance in row {
      for chosen, ways in choices.first_items(people / size + 1) {
        if not smaller.has_shape(parties - chosen, people - chosen * size) { continue }
        target.add(parties - chosen, people - chosen * size, chance.mul(ways))
      }
    }
  }
}
