// Counts groups of parties without listing them. Groups are told apart only by their shape: how
// many parties and how many people they have.
import big { Nat }
import ./applications { Entry }
import ./fraction { divide_exactly, natural }
import ./rules { PartySize, Places }

// A number for each shape, found at `rows[parties][people]`. A missing one is 0.
pub data ByShape { rows: List<Map<Int, Nat>> = [] }

pub fn ByShape.get(self, parties: Int, people: Int) -> read Nat? {
  (try @rows.get(parties)).get(people)
}

pub fn ByShape.add(edit self, parties: Int, people: Int, take amount: Nat) {
  if @rows.size <= parties { @rows.grow_to(parties + 1, Map()) }
  if edit @rows[parties].get(people) is some(total) {
    total = total.add(amount)
  } else {
    @rows[parties][people] = amount
  }
}

pub fn ByShape.add_all(edit self, take other: ByShape) {
  for parties, row in take other.rows {
    for (people, amount) in row.into_list() { @add(parties, people, amount) }
  }
}

// How many groups of each shape can be formed from some parties, up to a number of people.
pub type Groups { pub readonly counts: ByShape, max_people: Places }

// From no parties, there's only the empty group.
pub fn Groups.new(max_people: Places) -> Groups {
  var counts = ByShape {}
  counts.add(0, 0, natural(1))
  Groups { counts, max_people }
}

// The number of ways to choose 0, 1, 2 and so on out of `count`, up to `most`.
pub fn binomials(count: Int, most: Int) -> List<Nat> {
  var ways: List<Nat> = [natural(1)]
  for chosen in 0..min(count, most) {
    ways.push(divide_exactly(ways[chosen].mul(natural(count - chosen)), natural(chosen + 1)))
  }

  ways
}

// The groups that can be formed once these parties are there to choose from too.
pub fn Groups.including(self, entry: Entry) -> Groups {
  choices = binomials(entry.count, @max_people / entry.size)
  var counts = ByShape {}
  for parties, row in @counts.rows {
    for people, count in row {
      for chosen, ways in choices {
        if chosen * entry.size > @max_people - people { break }
        counts.add(parties + chosen, people + chosen * entry.size, count.mul(ways))
      }
    }
  }

  Groups { counts, max_people: @max_people }
}

// The groups that leave out one particular party, which has to be among those to choose from.
pub fn Groups.without_one(self, size: PartySize) -> Groups {
  var counts = ByShape {}
  for parties, row in @counts.rows {
    for people, count in row {
      // A group that has the party is a smaller group that lacks it, with the party added.
      lacking = if counts.get(parties - 1, people - size) is some(having) {
        count.checked_sub(having) else panic("the party was among those to choose from")
      } else {
        count
      }

      if not lacking.is_zero() { counts.add(parties, people, lacking) }
    }
  }

  Groups { counts, max_people: @max_people }
}

pub fn Groups.has_shape(self, parties: Int, people: Int) -> Bool {
  @counts.get(parties, people) is not none
}

// Changes each amount, given its number of parties, and drops the shapes that no group has.
pub fn Groups.adjust(self, amounts: ByShape, change: fn(Int, Nat) -> Nat) -> ByShape {
  var changed = ByShape {}
  for parties, row in amounts.rows {
    for people, amount in row {
      if @has_shape(parties, people) { changed.add(parties, people, change(parties, amount)) }
    }
  }

  changed
}

// The sum over all the groups, each of which is worth the amount for its shape.
pub fn Groups.total(self, amounts: ByShape) -> Nat {
  var sum = Nat.zero()
  for parties, row in amounts.rows {
    for people, amount in row {
      if @counts.get(parties, people) is some(count) { sum = sum.add(amount.mul(count)) }
    }
  }

  sum
}
