import ./fraction { Fraction, divide_exactly, natural }
import ./models { draw_one_at_a_time, each_order, try_every_order }
import ./rules { PartySize, people_admitted }
import ./samples { FewParties, SmallSize, day_of }

type ModestQuota = Int where 1 <= it <= 24
type SeveralParties = List<SmallSize> where 1 <= it.size <= 7

fn chances(odds: Odds) -> Text { odds.chances.map(chance => chance.exact_text()).join(" ") }

fn odds_by_shapes_and_mixes(day: Day, rule: Rule) -> Odds {
  odds = odds_under(day, rule, :shapes)
  expect odds_under(day, rule, :mixes) == odds
  odds
}

fn figures(odds: Odds) -> List<Text> {
  (odds.chances + [odds.unused, odds.usage, odds.over]).map(figure => figure.exact_text())
}

// Left to choose, the program would try each day with only one of them.
fn odds_by_every_method(day: Day, rule: Rule) -> Odds {
  odds = odds_by_shapes_and_mixes(day, rule)
  expect figures(odds_under(day, rule, :tails)) == figures(odds)
  odds
}

// Each party is compared by itself, so this also shows that equal sizes have equal chances.
fn expect_same_as_every_order(rule: Rule, quota: Int, sizes: [Int]) {
  day = day_of(quota, sizes.map(size => "{size}=1").join(" "))
  odds = odds_by_every_method(day, rule)
  totals = try_every_order(rule, quota, sizes)

  for party, size in sizes {
    index =
      day.applications.by_size.find_where(entry => entry.size == size) else panic("it applied")
    expect odds.chances[index].exact_text()
      == Fraction(totals.wins[party], totals.orders).exact_text()
  }

  places = quota * totals.orders
  expect odds.unused.exact_text() == Fraction(totals.unused, totals.orders).exact_text()
  expect odds.usage.exact_text() == Fraction(places - totals.unused, places).exact_text()
  expect odds.over.exact_text() == Fraction(totals.over, totals.orders).exact_text()
}

// The three orders by size are 223, 232 and 322. They admit 2 and 2, just 2, and just 3.
test "stopping, worked by hand" {
  odds = odds_by_every_method(day_of(4, "2=2 3=1"), :stop)
  expect chances(odds) == "1/2 1/3"
  expect odds.unused.exact_text() == "1"
}

// Here 232 goes on past the 3, and admits the second 2.
test "skipping, worked by hand" {
  odds = odds_by_every_method(day_of(4, "2=2 3=1"), :skip)
  expect chances(odds) == "2/3 1/3"
  expect odds.unused.exact_text() == "1/3"
}

// The first two parties always get in, and in 232 and 322 they're one over the quota.
test "an overrun, worked by hand" {
  odds = odds_by_every_method(day_of(4, "2=2 3=1"), :overrun(1))
  expect chances(odds) == "2/3 2/3"
  expect odds.unused.exact_text() == "0"
  expect odds.over.exact_text() == "2/3"
}

// The party of 5 is never drawn. The party of 4 is, and ends the draw in 141 after one admission.
test "stopping, with parties of the quota's size and larger, worked by hand" {
  odds = odds_by_every_method(day_of(4, "1=2 4=1 5=1"), :stop)
  expect chances(odds) == "1/2 1/3 0"
  expect odds.unused.exact_text() == "5/3"
}

test "the odds are those of trying every order" (quota: ModestQuota, sizes: SeveralParties) {
  rule = each(Rule.stop, Rule.skip, Rule.overrun(1), Rule.overrun(3))
  expect_same_as_every_order(rule, quota, sizes.map(size => Int(size)))
}

test "long endings, and parties that never fit, match every order at each quota" {
  rule = each(Rule.stop, Rule.skip, Rule.overrun(2))
  expect_same_as_every_order(rule, each(1..=24), [1, 1, 1, 2, 2, 3, 5, 8])
}

type Allowance = Int where 0 <= it <= 15
type Scale = Int where 1 <= it <= 1_000_000_000_000

test "large parties and overruns match every order" (
  quota: ModestQuota,
  sizes: FewParties,
  allowance: Allowance,
  scale: Scale,
) {
  rule = each(Rule.stop, Rule.skip, Rule.overrun(allowance * scale))
  expect_same_as_every_order(rule, quota * scale, sizes.map(size => size * scale))
}

test "the chances admit as many people as the draw whose cap is proved" (
  quota: ModestQuota,
  sizes: FewParties,
  allowance: Allowance,
) {
  rule = each(Rule.stop, Rule.skip, Rule.overrun(allowance))
  day = day_of(quota, sizes.map(size => "{size}=1").join(" "))
  odds = odds_by_every_method(day, rule)

  var parties = sizes.map(size => Int(size)), orders = List<List<PartySize>>()
  each_order(edit parties, 0, order => orders.push(order.map(size => PartySize(size))))

  // The people admitted, added up over all the orders.
  var people = 0
  for index, entry in day.applications.by_size {
    chance = odds.chances[index]
    wins = divide_exactly(chance.numerator.mul(natural(orders.size)), chance.denominator)
    people += entry.size * entry.count * (wins.to_integer().to_int() else panic("it's small"))
  }

  claim people == orders.sum(order => people_admitted(rule, quota, order))
}

fn expect_same_as_one_at_a_time(rule: Rule, day: Day) {
  odds = odds_by_every_method(day, rule)
  totals = draw_one_at_a_time(rule, day.quota, day.applications.by_size)

  for index, entry in day.applications.by_size {
    denominator = totals.orders.mul(natural(entry.count))
    expect odds.chances[index].exact_text()
      == Fraction { numerator: totals.wins[index], denominator }.exact_text()
  }

  expect odds.unused.exact_text()
    == Fraction { numerator: totals.unused, denominator: totals.orders }.exact_text()
  expect odds.over.exact_text()
    == Fraction { numerator: totals.over, denominator: totals.orders }.exact_text()
}

type MediumSize = Int where 1 <= it <= 15
type MediumCount = Int where 1 <= it <= 4
type MediumQuota = Int where 1 <= it <= 50

test "a day of up to 16 parties matches drawing one at a time" (
  quota: MediumQuota,
  entries: [(MediumSize, MediumCount); 4],
  allowance: Allowance,
) {
  day = day_of(quota, entries.map(((size, count)) => "{size}={count}").join(" "))
  expect_same_as_one_at_a_time(each(Rule.stop, Rule.skip, Rule.overrun(allowance)), day)
}

// With far more parties than can get in, the common denominator is much less than a factorial.
test "a crowded day, and one with many sizes, match drawing one at a time" {
  day = each(day_of(9, "1=2 2=25 5=30"), day_of(26, "1=2 2=2 3=2 4=2 5=1 7=1 9=1 12=1"))
  expect_same_as_one_at_a_time(each(Rule.stop, Rule.skip, Rule.overrun(2)), day)
}

// test/exact_days.py compares these days with a model, by whichever method is quicker.
test "shapes and mixes agree on days of up to 2,000 applications" {
  set_time_limit(120s)
  (day, overrun) = each(
    (day_of(30, "1=300 2=800 3=300 4=400 5=3 6=200"), 2),
    (day_of(225, "2=1500 7=500"), 3),
    (day_of(60, "1=3 2=500 9=400 15=95 63=1 66=1"), 5),
    (day_of(149, "1=50 2=30 4=10"), 1),
  )
  _ = odds_by_shapes_and_mixes(day, each(Rule.skip, Rule.overrun(overrun)))
}

test "a day of 30 parties that's just over its quota matches drawing one at a time" {
  day = day_of(70 - each(1, 2, 5, 10, 11), "1=14 2=12 4=3 20=1")
  expect_same_as_one_at_a_time(each(Rule.stop, Rule.skip, Rule.overrun(2)), day)
}

test "the largest numbers don't overflow" {
  most = Int.max_value()
  expect chances(odds_by_every_method(day_of(most, "1=2"), :stop)) == "1"
  expect chances(odds_by_shapes_and_mixes(day_of(1, "1={most}"), :skip)) == "1/{most}"
  expect chances(odds_by_every_method(day_of(most - 1, "1=1 {most - 1}=1"), :skip)) == "1/2 1/2"
  expect chances(odds_by_every_method(day_of(most - 1, "1=1 {most - 1}=1"), :overrun(most)))
    == "1/2 1"
}

test "a day with room for everyone is answered at once, however large" {
  odds = odds_under(
    day_of(5_000_000, "1=1000000 3=1000000"),
    each(Rule.stop, Rule.skip, Rule.overrun(2)),
  )
  expect chances(odds) == "1 1"
  expect odds.unused.exact_text() == "1000000"
}

test "a party that's set aside doesn't hold up a day with room for everyone else" {
  odds = odds_under(
    day_of(5_000_000, "1=1000000 3=1000000 6000000=1"),
    each(Rule.stop, Rule.skip, Rule.overrun(2)),
  )
  expect chances(odds) == "1 1 0"
  expect odds.unused.exact_text() == "1000000"
}

test "each kind of day gets the method that suits it" {
  ordinary = "1=30 2=60 3=25 4=35 5=10 6=12 7=3 8=5"
  rule = each(Rule.skip, Rule.overrun(2))
  expect quickest_plan(day_of(130, ordinary), rule) is :shapes(_)
  expect quickest_plan(day_of(40, "{ordinary} 40=1"), rule) is :mixes(_)
  expect quickest_plan(day_of(40, "{ordinary} 40=1"), :stop) is :shapes(_)
  expect quickest_plan(day_of(585, "{ordinary} 40=1"), rule) is :tails
  expect quickest_plan(day_of(585, "{ordinary} 40=1"), :stop) is :tails
}
