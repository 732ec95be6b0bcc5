import ./fraction { Fraction }
import ./models { day_of, try_every_order }

type SmallSize = Int where 1 <= it <= 9
type SmallQuota = Int where 1 <= it <= 24
type FewParties = List<SmallSize> where 1 <= it.size <= 7

fn chances(odds: Odds) -> Text { odds.chances.map(chance => chance.exact_text()).join(" ") }

// Each party is compared by itself, so this also shows that equal sizes have equal chances.
fn expect_same_as_every_order(rule: Rule, quota: Int, sizes: [Int]) {
  day = day_of(quota, sizes.map(size => "{size}=1").join(" "))
  odds = odds_under(day, rule)
  totals = try_every_order(rule, quota, sizes)

  for party, size in sizes {
    index =
      day.applications.by_size.find_where(entry => entry.size == size) else panic("it applied")
    expect odds.chances[index].exact_text()
      == Fraction(totals.wins[party], totals.orders).exact_text()
  }

  places = quota * totals.orders
  expect odds.unused.exact_text() == Fraction(totals.unused, totals.orders).exact_text()
  expect odds.usage.exact_text() == Fraction(places - totals.unused, places).exact_text()
  expect odds.over.exact_text() == Fraction(totals.over, totals.orders).exact_text()
}

// The three orders by size are 223, 232 and 322. They admit 2 and 2, just 2, and just 3.
test "stopping, worked by hand" {
  odds = odds_under(day_of(4, "2=2 3=1"), :stop)
  expect chances(odds) == "1/2 1/3"
  expect odds.unused.exact_text() == "1"
}

// Here 232 goes on past the 3, and admits the second 2.
test "skipping, worked by hand" {
  odds = odds_under(day_of(4, "2=2 3=1"), :skip)
  expect chances(odds) == "2/3 1/3"
  expect odds.unused.exact_text() == "1/3"
}

// The first two parties always get in, and in 232 and 322 they're one over the quota.
test "an overrun, worked by hand" {
  odds = odds_under(day_of(4, "2=2 3=1"), :overrun(1))
  expect chances(odds) == "2/3 2/3"
  expect odds.unused.exact_text() == "0"
  expect odds.over.exact_text() == "2/3"
}

test "the odds are those of trying every order" (quota: SmallQuota, sizes: FewParties) {
  rule = each(Rule.stop, Rule.skip, Rule.overrun(1), Rule.overrun(3))
  expect_same_as_every_order(rule, quota, sizes.map(size => Int(size)))
}

test "long endings, and parties that never fit, match every order at each quota" {
  rule = each(Rule.stop, Rule.skip, Rule.overrun(2))
  expect_same_as_every_order(rule, each(1..=24), [1, 1, 1, 2, 2, 3, 5, 8])
}
