// The usage and the chances are percentages.
fn odds_of(rule: Rule, usage: Int, chances: [Int]) -> Odds {
  Odds {
    rule,
    chances: chances.map(chance => Fraction(chance, 100)),
    unused: Fraction(100 - usage, 1),
    usage: Fraction(usage, 100),
    over: Fraction(0, 1),
  }
}

fn choice_among(candidates: [Odds], target: Target) -> Size? {
  standings =
    candidates.map(odds => Standing { rule: odds.rule, gap: gap(odds), usage: odds.usage })
  recommend(standings, target)
}

test "the gap is between the best and the worst chance, wherever they are" {
  expect gap(odds_of(:skip, 90, [40, 70, 20, 50])).exact_text() == "1/2"
  expect gap(odds_of(:skip, 90, [40])).exact_text() == "0"
  expect gap(odds_of(:skip, 90, [])).exact_text() == "0"
}

test "a higher target rules out the fairer rules, and then all of them" {
  candidates = [
    odds_of(:skip, 95, [70, 30]),
    odds_of(:stop, 80, [50, 40]),
    odds_of(:overrun(2), 90, [60, 40]),
  ]
  expect choice_among(candidates, 80) == 1
  expect choice_among(candidates, 80.01) == 2
  expect choice_among(candidates, 95) == 0
  expect choice_among(candidates, 95.01) is none
}

test "equal gaps go to the lower cap, then the higher usage, and then the first" {
  expect choice_among([odds_of(:overrun(2), 99, [60, 50]), odds_of(:stop, 80, [40, 30])], 0) == 1
  expect choice_among([odds_of(:stop, 80, [40, 30]), odds_of(:overrun(2), 99, [60, 50])], 0) == 0
  expect choice_among([odds_of(:stop, 80, [40, 30]), odds_of(:skip, 90, [60, 50])], 0) == 1
  expect choice_among([odds_of(:skip, 80, [40, 30]), odds_of(:stop, 80, [40, 30])], 0) == 0
}
