// A day's applications, counted by party size.
import ./rules { PartySize }

// Some parties of one size. A ranger writes it as SIZE=COUNT.
pub data Entry { size: PartySize, count: Int } where count >= 0

pub Entry is Shown {
  fn text(self) -> Text { "{@size}={@count}" }
}

pub Entry is FromText {
  misfit = "must be two whole numbers, such as 4=12, with a size of at least 1"

  fn read(text: Str) -> Entry? {
    (size_text, count_text) = text.cut('=')
    size = try PartySize.of(try size_text.parse_digits(10))
    count = try Int.of(try (try count_text).parse_digits(10))
    Entry { size, count }
  }
}

pub type Applications { pub readonly by_size: List<Entry>, pub readonly people: Int }
  // Each size is listed once, so it gets one chance. The smallest is first.
  claim every i in 0..@by_size.size {
    every j in 0..i { @by_size[j].size < @by_size[i].size }
  }
  claim @by_size.size > 0 and every entry in @by_size { entry.count > 0 }
  claim every entry in @by_size { entry.size <= @people }
  claim @people == people_in(@by_size)

pub spec fn people_in(entries: [Entry]) -> Int { entries.sum(entry => entry.size * entry.count) }

pub spec fn parties_of_size(entries: [Entry], size: Int) -> Int {
  entries.sum(entry => if entry.size == size { entry.count } else { 0 })
}

pub table Problem | message: LogLine {
  no_parties      | "there are no applications"
  too_many_people | "there are too many people to count"
}

// Adds up entries that have the same size, and leaves out sizes that nobody applied for.
pub fn Applications.new(entries: [Entry]) -> Applications {
  // No party is lost, invented or given another size.
  claim if succeeds {
    every size: Int {
      parties_of_size(result.by_size, size) == parties_of_size(entries, size)
    }
  }

  // A day is only refused if it has nobody, or more people than an Int can hold.
  claim succeeds == (1 <= people_in(entries) <= Int.max_value())

  var by_size = List<Entry>(), people = 0
  for done, entry in entries {
    invariant people == people_in(by_size) and people == people_in(entries[..done])
    invariant every size: Int {
      parties_of_size(by_size, size) == parties_of_size(entries[..done], size)
    }

    if entry.count == 0 { continue }
    people = Int.of(people + i128(entry.size) * entry.count) else fail Problem.too_many_people

    at = by_size.find_where(listed => listed.size >= entry.size) else by_size.size
    if at < by_size.size and by_size[at].size == entry.size {
      by_size[at].count += entry.count
    } else {
      by_size.insert(at, entry)
    }
  }

  if by_size.is_empty() { fail Problem.no_parties }
  Applications { by_size, people }
}

// Keeps this many sizes, from the smallest up.
pub fn Applications.smallest(self, sizes: Size) -> Applications? {
  proved require sizes <= @by_size.size
  claim if result is some(kept) { kept.by_size == @by_size[..sizes] } else { sizes == 0 }

  if sizes == 0 { return none }
  by_size = copy @by_size[..sizes]
  Applications { by_size, people: by_size.sum(entry => entry.size * entry.count) }
}

pub fn Applications.parties(self) -> Int { @by_size.sum(entry => entry.count) }

pub fn Applications.position_of(self, size: PartySize) -> Size? {
  claim if result is some(at) {
    at < @by_size.size and @by_size[at].size == size
  } else {
    every entry in @by_size { entry.size != size }
  }

  at = @by_size.partition_point(entry => entry.size < size)
  if at < @by_size.size and @by_size[at].size == size { at } else { none }
}
