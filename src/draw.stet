// Follows the places and applicants that remain through every order of the draw at once.
//
// A draw begins with an *opening*, in which every party that's drawn fits in the quota. How likely
// an opening is depends only on its number of parties, and the places that it leaves only on its
// number of people. So openings are counted by those two numbers, and never listed.
import big { Nat }
import ./applications { Entry }
import ./fraction { divide_exactly, natural }
import ./groups { Groups }
import ./odds { Day, Odds, Tally }
import ./rules { Rule }

pub fn odds_of_stopping(day: Day) -> Odds {
  var groups = Groups(day.quota)
  for entry in day.applications.by_size { groups = groups.including(entry) }

  var tally = Tally(day, :stop, common_denominator(day.applications.by_size, groups))
  follow_openings(edit tally, groups)
  tally.odds()
}

// Each name is drawn from fewer parties than the one before. So the product of every number of
// parties that a name could be drawn from is a denominator for every chance.
fn common_denominator(entries: [Entry], groups: Groups) -> Nat {
  parties = entries.sum(entry => entry.count)
  var product = natural(1)
  for drawn in 0..min(groups.counts.rows.size, parties) {
    product = product.mul(natural(parties - drawn))
  }

  product
}

// Decides on each party that could be drawn while all those before it have fit in the quota.
fn follow_openings(edit tally: Tally, groups: Groups) {
  all_parties = tally.day.applications.parties()
  for index in 0..tally.day.applications.by_size.size {
    entry = tally.day.applications.by_size[index]

    // The chance that one particular group comes first, in any order, and then a party of this
    // size.
    var chance = tally.scale.mul(natural(entry.count))
    for parties, row in groups.without_one(entry.size).counts.rows {
      chance = divide_exactly(chance.mul(natural(max(parties, 1))), natural(all_parties - parties))
      for people, count in row {
        places_left = tally.day.quota - people
        if tally.rule.admits(places_left, entry.size) {
          tally.admit(index, places_left, chance.mul(count))
        }
      }
    }
  }
}
