import ./samples { day_of }

fn july(day_of_month: Int, quota: Int, entries: Str) -> DatedDay {
  date = Date.of(2027, 7, day_of_month) else panic("a test's date is real")
  DatedDay { date, day: day_of(quota, entries) }
}

fn busy_among(season: [DatedDay], overrun: Places) -> BusyDays {
  BusyDays.among(season, overrun) else panic("a test's season has a busy day")
}

test "a day is busy once the parties that some rule can admit exceed its quota" {
  expect not is_busy(day_of(6, "2=3"), 2)
  expect is_busy(day_of(6, "1=1 2=3"), 2)
  expect not is_busy(day_of(6, "2=3 9=1"), 2)
  expect is_busy(day_of(6, "8=1"), 2)
  expect BusyDays.among([july(1, 6, "2=3"), july(2, 6, "9=1")], 2) is none
}

test "the figures cover the busy days, each with its own gap" {
  season = [
    july(3, 6, "1=1 2=2 4=1"),
    july(4, 6, "1=1 2=2 3=1 4=1"),
    july(5, 6, "2=1 4=1"),
    july(6, 6, "5=1"),
  ]
  busy = busy_among(season, 1)
  expect busy.sizes().map(size => "{size}={busy.applied(size)}") == ["1=2", "2=4", "3=1", "4=2"]

  skip = season_odds(busy, :skip)
  expect skip.odds.chances.map(chance => chance.exact_text()) == ["43/60", "29/48", "9/20", "17/40"]
  expect skip.odds.unused.exact_text() == "59/60"
  expect skip.odds.usage.exact_text() == "661/720"
  expect skip.average_gap.exact_text() == "11/36"
  expect skip.widest_gap.exact_text() == "5/12" and skip.widest_on.day == 4
  expect season_odds(busy, :overrun(1)).odds.over.exact_text() == "3/4"
}

// The three gaps are equal, though their fractions aren't in the same terms.
test "the earliest of the widest days is named, wherever it stands" {
  dates = each([1, 2, 3], [2, 1, 3], [3, 2, 1])
  season = [july(dates[0], 4, "2=3"), july(dates[1], 4, "3=5"), july(dates[2], 1, "1=2")]
  expect season_odds(busy_among(season, 0), :skip).widest_on.day == 1
}
