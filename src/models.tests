// Slow and obvious versions of the draw, written from the spec. They share no logic with the
// program.
import ./applications { Applications, Entry }
import ./odds { Day, Odds }
import ./rules { Rule }

pub fn day_of(quota: Int, entries: Str) -> Day {
  parsed = entries.words().map(word => Entry.read(word) else panic("a test's entries are valid"))
  Day { quota, applications: Applications(parsed) catch _ { panic("a test's day is valid") } }
}

// Totals over every order of some parties. `wins` has one for each party, and not for each size.
pub data Totals { wins: List<Int>, orders: Int = 0, unused: Int = 0, over: Int = 0 }

fn hold_draw(rule: Rule, quota: Int, sizes: [Int], order: [Int], edit totals: Totals) {
  cap = if rule is :overrun(extra) { quota + extra } else { quota }
  var people = 0
  for party in order {
    if people >= quota { break }
    if people + sizes[party] <= cap {
      people += sizes[party]
      totals.wins[party] += 1
    } else if rule is :stop {
      break
    }
  }

  totals.orders += 1
  totals.unused += max(quota - people, 0)
  totals.over += max(people - quota, 0)
}

fn each_order(edit order: List<Int>, from: Int, visit: fn([Int])) {
  if from == order.size { visit(order) }
  for next in from..order.size {
    order.swap(from, next)
    each_order(edit order, from + 1, visit)
    order.swap(from, next)
  }
}

pub fn try_every_order(rule: Rule, quota: Int, sizes: [Int]) -> Totals {
  var totals = Totals { wins: List.filled(sizes.size, 0) }
  var parties = List.filled_by(sizes.size, party => Int(party))
  each_order(edit parties, 0, order => hold_draw(rule, quota, sizes, order, edit totals))
  totals
}
