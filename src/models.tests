// Slow and obvious versions of the draw, written from the spec. They share no logic with the
// program.
import big { Nat }
import ./applications { Entry }
import ./rules { Rule }

// Totals over every order of some parties. `wins` has one for each party, and not for each size.
pub data Totals { wins: List<Int>, orders: Int = 0, unused: Int = 0, over: Int = 0 }

fn hold_draw(rule: Rule, quota: Int, sizes: [Int], order: [Int], edit totals: Totals) {
  cap = if rule is :overrun(extra) { quota + extra } else { quota }
  var people = 0
  for party in order.filter(applicant => sizes[applicant] <= cap) {
    if people >= quota { break }
    if people + sizes[party] <= cap {
      people += sizes[party]
      totals.wins[party] += 1
    } else if rule is :stop {
      break
    }
  }

  totals.orders += 1
  totals.unused += max(quota - people, 0)
  totals.over += max(people - quota, 0)
}

pub fn each_order(edit order: List<Int>, from: Int, visit: fn([Int])) {
  if from == order.size { visit(order) }
  for next in from..order.size {
    order.swap(from, next)
    each_order(edit order, from + 1, visit)
    order.swap(from, next)
  }
}

pub fn try_every_order(rule: Rule, quota: Int, sizes: [Int]) -> Totals {
  var totals = Totals { wins: List.filled(sizes.size, 0) }
  var parties = List.filled_by(sizes.size, party => Int(party))
  each_order(edit parties, 0, order => hold_draw(rule, quota, sizes, order, edit totals))
  totals
}

// The same totals for a larger day, with `wins` for each size. Every order counts once.
pub data LargeTotals { wins: List<Nat>, orders: Nat, unused: Nat, over: Nat }

data Progress { waiting: List<Int>, people: Int, has_stopped: Bool }

fn times(ways: Nat, factor: Int) -> Nat { ways.mul(Nat.from_u64(u64(factor))) }

fn factorial(n: Int) -> Nat {
  if n == 0 { Nat.from_u64(1) } else { times(factorial(n - 1), n) }
}

// Draws every party in turn, and counts the orders that lead to each list of who's still waiting.
pub fn draw_one_at_a_time(rule: Rule, quota: Int, entries: [Entry]) -> LargeTotals {
  cap = if rule is :overrun(extra) { quota + extra } else { quota }
  parties = entries.sum(entry => entry.count)
  start = Progress { waiting: entries.map(entry => entry.count), people: 0, has_stopped: false }
  var wins = List.filled(entries.size, Nat.zero())
  var reached = Map.of_pairs([(start, Nat.from_u64(1))])

  for later in reverse 0..parties {
    later_orders = factorial(later)
    var next = Map<Progress, Nat>()
    for progress, ways in reached {
      for index, waiting in progress.waiting {
        if waiting == 0 { continue }
        var after = copy progress
        after.waiting[index] -= 1
        size = entries[index].size
        if not after.has_stopped and after.people < quota and after.people + size <= cap {
          after.people += size
          wins[index] = wins[index].add(times(ways, waiting).mul(later_orders))
        } else if rule is :stop and size <= cap {
          after.has_stopped = true
        }

        edit total = next.get_or_insert(after, Nat.zero())
        total = total.add(times(ways, waiting))
      }
    }

    reached = next
  }

  var unused = Nat.zero(), over = Nat.zero()
  for end, ways in reached {
    unused = unused.add(times(ways, max(quota - end.people, 0)))
    over = over.add(times(ways, max(end.people - quota, 0)))
  }

  LargeTotals { wins, orders: factorial(parties), unused, over }
}
