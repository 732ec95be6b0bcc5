// Follows the draw one admission at a time. Draws are followed together when they've admitted the
// same *mix*: as many parties of each size that still fits. The work grows steeply with the quota,
// but a large party adds little to it.
import big { Nat }
import sorted { SortedMap }
import ./applications { Entry }
import ./fraction { divide_exactly, natural }
import ./odds { Day, Tally }
import ./rules { Rule }

// For each number of places left, and of parties waiting in each size that fits, the chance of
// getting there.
pub type Reached = SortedMap<Int, Map<List<Int>, Nat>>

// `scale` has to be a denominator for every chance.
pub fn follow_mixes(day: Day, rule: Rule, scale: Nat) -> Tally {
  // A party that doesn't fit is forgotten, so it can't be one that would stop the draw.
  proved require rule is not :stop
  claim result.rule == rule and result.day == day

  var tally = Tally(day, rule, scale), reached = Reached.new()
  counts = day.applications.by_size.map(entry => entry.count)
  reach(edit reached, tally, day.quota, counts, scale)
  follow_from(edit tally, reached)
  tally
}

// Adds to the chance of having these places left and these parties waiting.
pub fn reach(
  edit reached: Reached,
  tally: Tally,
  places_left: Int,
  take waiting: List<Int>,
  chance: Nat,
) {
  waiting.truncate(sizes_that_fit(tally, places_left))
  edit total = reached.get_or_insert(places_left, Map()).get_or_insert(waiting, Nat.zero())
  total = total.add(chance)
}

// Follows draws that are under way to their ends.
pub fn follow_from(edit tally: Tally, take reached: Reached) {
  proved require tally.rule is not :stop
  claim tally.rule == old tally.rule and tally.day == old tally.day

  // Every admission leaves fewer places, so all the ways to reach the last have been added up.
  while reached.pop_last() is some(next) {
    admit_next(edit tally, next.key, next.value, edit reached)
  }
}

// How many sizes, from the smallest up, can be admitted.
fn sizes_that_fit(tally: Tally, places_left: Int) -> Size {
  by_size = tally.day.applications.by_size
  by_size.find_where(entry => not tally.rule.admits(places_left, entry.size)) else by_size.size
}

// The next party to be admitted is any of the waiting ones, each as likely.
fn admit_next(
  edit tally: Tally,
  places_left: Int,
  chances: Map<List<Int>, Nat>,
  edit reached: Reached,
) {
  claim tally.rule == old tally.rule and tally.day == old tally.day

  for waiting, chance in chances {
    if waiting.sum() == 0 { continue }
    for_one_party = divide_exactly(chance, natural(waiting.sum()))
    for index in 0..sizes_that_fit(tally, places_left) {
      if waiting[index] == 0 { continue }
      for_size = for_one_party.mul(natural(waiting[index]))
      tally.admit(index, places_left, for_size)

      places_after = places_left - tally.day.applications.by_size[index].size
      var rest = copy waiting
      rest[index] -= 1
      reach(edit reached, tally, places_after, rest, for_size)
    }
  }
}

// Roughly how many mixes a draw passes through as it fills some places. This only measures work,
// and no chance depends on it.
pub fn estimate_mixes(entries: [Entry], rule: Rule, places: Int) -> F64 {
  var by_people = Map.of_pairs([(0, 1.0)]), total = 0.0
  for entry in entries {
    if not rule.admits(places, entry.size) { break }

    // With more people than this admitted, the size no longer fits.
    max_people = places - max(entry.size - rule.allowance(), 1)

    var including = Map<Int, F64>()
    for people, mixes in by_people {
      if people > max_people { continue }
      for chosen in 0..=min(entry.count, (max_people - people) / entry.size) {
        including.get_or_insert(people + chosen * entry.size, 0.0) += mixes
        total += mixes
      }
    }

    by_people = including
  }

  total
}
