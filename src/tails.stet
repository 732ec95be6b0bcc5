// Follows the draw from its last party backwards, which is quick if nearly everyone fits.
//
// The *excess* is how many more people applied than the quota holds. A *tail* is a run of parties
// at the end of the order with fewer people than that. The party just before the longest tail is
// the first that doesn't fit in the quota. Everyone before it gets in, so their order is never
// followed.
import big { Nat }
import ./applications { Entry }
import ./fraction { divide_exactly, natural }
import ./mixes { Reached, estimate_mixes, follow_from, reach }
import ./odds { Day, Tally }
import ./rules { Rule }

pub fn excess(day: Day) -> Int { day.applications.people - day.quota }

// Roughly how many tails there are. A tail is any mix of parties with fewer people than the excess,
// whatever the day's rule. Those are just the mixes that fit in one place less than the excess with
// nobody over, which are the ones that the skip rule could admit there.
pub fn estimate_tails(day: Day) -> F64 {
  estimate_mixes(day.applications.by_size, :skip, excess(day) - 1)
}

// For some numbers of parties of each size, the chance that the order ends with just those.
type Tails = Map<List<Int>, Nat>

pub fn follow_tails(day: Day, rule: Rule) -> Tally {
  proved require day.applications.people > day.quota
  claim result.rule == rule and result.day == day

  entries = day.applications.by_size
  var tally = Tally(day, rule, common_denominator(day))
  var tails: Tails = Map.of_pairs([(List.filled(entries.size, 0), tally.scale)])
  var reached = Reached.new()

  // For each size, the expected parties that are in the longest tail, or just before it.
  var late = List.filled(entries.size, Nat.zero())
  while not tails.is_empty() {
    tails = step_back(edit tally, tails, edit late, edit reached)
  }

  admit_early(edit tally, late)
  if rule is not :stop { follow_from(edit tally, reached) }
  tally
}

// Each step back chooses among one party fewer. The smallest parties make the longest tail.
fn common_denominator(day: Day) -> Nat {
  var longest = 0, room = excess(day) - 1
  for entry in day.applications.by_size {
    taken = min(entry.count, room / entry.size)
    longest += taken
    room -= taken * entry.size
  }

  parties = day.applications.parties()
  var product = natural(1)
  for later in 0..=longest { product = product.mul(natural(parties - later)) }
  product
}

// Tries each party that could come just before each tail, and returns the longer tails. If the rule
// passes over the first party that doesn't fit, the tail is left in `reached`, to be drawn.
fn step_back(
  edit tally: Tally,
  tails: Tails,
  edit late: List<Nat>,
  edit reached: Reached,
) -> Tails {
  claim tally.rule == old tally.rule and tally.day == old tally.day

  var longer = Tails()
  for tail, chance in tails {
    for_one_party = divide_exactly(chance, natural(tally.day.applications.parties() - tail.sum()))
    people = people_in_tail(tally.day.applications.by_size, tail)
    for index, in_tail in tail {
      entry = tally.day.applications.by_size[index]
      if in_tail == entry.count { continue }
      for_size = for_one_party.mul(natural(entry.count - in_tail))
      late[index] = late[index].add(for_size)

      // This is what the earlier parties would leave if they all got in.
      places_left = entry.size + people - excess(tally.day)
      if places_left < 0 {
        var with_party = copy tail
        with_party[index] += 1
        edit total = longer.get_or_insert(with_party, Nat.zero())
        total = total.add(for_size)
        continue
      }

      match tally.rule.verdict(places_left, entry.size) {
        :admit => tally.admit(index, places_left, for_size)
        :pass_over => reach(edit reached, tally, places_left, tail, for_size)
        :end_draw => {}
      }
    }
  }

  longer
}

fn people_in_tail(entries: [Entry], tail: [Int]) -> Int {
  var people = 0
  for index, parties in tail { people += parties * entries[index].size }
  people
}

// Every party that isn't late gets in, with nobody over. One larger than the quota is always late.
fn admit_early(edit tally: Tally, late: [Nat]) {
  claim tally.rule == old tally.rule and tally.day == old tally.day

  for index, late_parties in late {
    entry = tally.day.applications.by_size[index]
    if entry.size > tally.day.quota { continue }
    early = tally.scale.mul(natural(entry.count)).checked_sub(late_parties)
      else panic("the late parties are among those that applied")
    tally.admit(index, tally.day.quota, early)
  }
}
