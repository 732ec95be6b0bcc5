type SmallSize = Int where 1 <= it <= 5
type SmallCount = Int where 0 <= it <= 4
type SmallLimit = Int where 0 <= it <= 20

test "binomials stop at the count or at the limit" {
  expect binomials(4, 9).map(ways => "{ways}").join(" ") == "1 4 6 4 1"
  expect binomials(100, 2).map(ways => "{ways}").join(" ") == "1 100 4950"
  expect "{binomials(100, 50)[50]}" == "100891344545564193334812497256"
}

test "groups are counted by shape, up to the limit" {
  groups = Groups(4).including(Entry { size: 1, count: 3 }).including(Entry { size: 2, count: 2 })
  expect groups.counts.rows.map(row => row.map((people, count) => (people, "{count}")).sorted())
    == [[(0, "1")], [(1, "3"), (2, "2")], [(2, "3"), (3, "6"), (4, "1")], [(3, "1"), (4, "6")]]
}

test "leaving out a party undoes including it" (
  entries: [(SmallSize, SmallCount); 3],
  extra: SmallSize,
  max_people: SmallLimit,
) {
  var plain = Groups(max_people)
  var larger = Groups(max_people).including(Entry { size: extra, count: 1 })
  for (size, count) in entries {
    plain = plain.including(Entry { size, count })
    larger = larger.including(Entry { size, count })
  }

  expect larger.without_one(extra) == plain
}
