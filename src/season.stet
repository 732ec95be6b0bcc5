// What a rule gives over a season, in which each date is its own draw.
import time { Date }
import ./applications { Entry }
import ./draw { odds_under }
import ./fraction { Fraction, Weighted, at_most, at_most_is_transitive, average, is_equal, total }
import ./odds { Day, Odds }
import ./recommend { Standing, day_gap, gap }
import ./rules { PartySize, Places, Rule }

pub data DatedDay { date: Date, day: Day }

pub fn is_busy(day: Day, overrun: Places) -> Bool {
  claim result
    == (day.quota < day.applications.by_size.sum(entry => {
      if entry.size <= day.quota + overrun { entry.size * entry.count } else { 0 }
    }))

  day.admissible(overrun).sum(entry => entry.size * entry.count) > day.quota
}

// The only days on which the rules can differ, and all that a season's figures are made from.
pub type BusyDays { pub readonly days: List<DatedDay>, pub readonly overrun: Places }
  claim @days.size > 0 and every dated in @days { is_busy(dated.day, @overrun) }

pub fn BusyDays.among(season: [DatedDay], overrun: Places) -> BusyDays? {
  claim every dated in season {
    is_busy(dated.day, overrun) == (result is some(busy) and busy.days.has(dated))
  }

  days = season.filter(dated => is_busy(dated.day, overrun))
  if days.is_empty() { none } else { BusyDays { days, overrun } }
}

// Every size that applied, from the smallest up.
pub fn BusyDays.sizes(self) -> List<PartySize> {
  claim if @days.size == 1 {
    result == @days[0].day.applications.by_size.map(entry => entry.size)
  }

  var sizes = @days.flat_map(dated => dated.day.applications.by_size.map(entry => entry.size))
  spec listed = sizes
  prove if @days.size == 1 {
    sizes == @days[0].day.applications.by_size.map(entry => entry.size)
  }

  sizes.sort()
  prove if @days.size == 1 { sizes == listed }
  sizes.dedup()
  sizes
}

pub fn BusyDays.applied(self, size: PartySize) -> i128 {
  var parties = i128(0)
  for dated in @days {
    applications = dated.day.applications
    if applications.position_of(size) is some(at) { parties += applications.by_size[at].count }
  }

  parties
}

spec fn parties_in(entries: [Entry]) -> Int { entries.sum(entry => entry.count) }

// What one rule gives on one busy day. The gap's weight is the parties that some rule can admit.
pub data DailyOdds { date: Date, day: Day, odds: Odds, gap: Weighted }

pub fn daily_odds(dated: DatedDay, overrun: Places, rule: Rule) -> DailyOdds {
  claim result.date == dated.date and result.day == dated.day
  claim result.odds == odds_under(dated.day, rule)
  claim result.gap.value == gap(result.odds.for_smallest(dated.day.sizes_admissible(overrun)))
  claim result.gap.weight
    == parties_in(dated.day.applications.by_size[..dated.day.sizes_admissible(overrun)])

  odds = odds_under(dated.day, rule)
  own_gap = Weighted {
    value: day_gap(dated.day, overrun, odds),
    weight: dated.day.admissible(overrun).sum(entry => entry.count),
  }

  DailyOdds { date: dated.date, day: dated.day, odds, gap: own_gap }
}

pub fn BusyDays.daily(self, rule: Rule) -> List<DailyOdds> {
  claim result.size == @days.size
  claim every at, dated in @days {
    daily_odds(dated, @overrun, rule) returns _ and result[at] == daily_odds(dated, @overrun, rule)
  }

  // This is a loop for the proof's sake, as in `compared_odds`.
  var daily = List<DailyOdds>()
  for dated in @days { daily.push(daily_odds(dated, @overrun, rule)) }
  daily
}

// A size's chance, weighted by its parties, if any applied that day.
fn DailyOdds.chance_of(self, size: PartySize) -> Weighted? {
  at = try @day.applications.position_of(size)
  Weighted { value: @odds.chances[at], weight: @day.applications.by_size[at].count }
}

fn average_chance(daily: [DailyOdds], size: PartySize) -> Fraction {
  claim if daily.size == 1 {
    every at, entry in daily[0].day.applications.by_size {
      if entry.size == size { is_equal(result, daily[0].odds.chances[at]) }
    }
  }

  average(daily.filter_map(one => one.chance_of(size)))
}

pub fn gaps(daily: [DailyOdds]) -> List<Weighted> {
  claim result.size == daily.size and every at, one in daily { result[at] == one.gap }

  daily.map(one => one.gap)
}

pub fn usages(daily: [DailyOdds]) -> List<Weighted> {
  // Weighting by the quotas makes the average the share of all the places that's filled.
  claim result.size == daily.size and every at, one in daily {
    result[at].value == one.odds.usage and result[at].weight == one.day.quota
  }

  daily.map(one => Weighted { value: one.odds.usage, weight: one.day.quota })
}

// Whether a day has the wider gap, or an equal one and a date that's no later.
spec fn ranks_first(own: DailyOdds, other: DailyOdds) -> Bool {
  at_most(other.gap.value, own.gap.value)
    and if at_most(own.gap.value, other.gap.value) { own.date <= other.date }
}

// The position of the day with the widest gap.
pub fn widest(daily: [DailyOdds]) -> Size {
  require daily.size > 0
  claim result < daily.size and every other in daily { ranks_first(daily[result], other) }

  var best: Size = 0
  for at, next in daily {
    invariant best < daily.size and every i in 0..at { ranks_first(daily[best], daily[i]) }

    if next.gap.value.is_less(daily[best].gap.value) { continue }
    if daily[best].gap.value.is_less(next.gap.value) or next.date < daily[best].date {
      prove every i in 0..at { ranks_first(next, daily[i]) } by {
        at_most_is_transitive(daily[i].gap.value, daily[best].gap.value, next.gap.value)
      }

      best = at
    }
  }

  best
}

pub data SeasonOdds {
  odds: Odds,  // Its chances are in the order of `BusyDays.sizes`.
  average_gap: Fraction,
  widest_gap: Fraction,
  widest_on: Date,
}

pub fn season_odds(busy: BusyDays, rule: Rule) -> SeasonOdds {
  claim result.odds.rule == rule

  spec each_day = busy.daily(rule)
  claim result.average_gap == average(gaps(each_day))
    and result.odds.usage == average(usages(each_day))
  claim result.widest_gap == each_day[widest(each_day)].gap.value
  claim result.widest_on == each_day[widest(each_day)].date

  // A season with one busy day has that day's chances.
  claim if each_day.size == 1 {
    result.odds.chances.size == each_day[0].odds.chances.size
      and every at, chance in each_day[0].odds.chances { is_equal(result.odds.chances[at], chance) }
  }

  daily = busy.daily(rule)
  prove daily[0].day == busy.days[0].day
  prove daily[0].odds.chances.size == daily[0].day.applications.by_size.size
  widest_day = daily[widest(daily)]
  SeasonOdds {
    odds: Odds {
      rule,
      chances: busy.sizes().map(size => average_chance(daily, size)),
      unused: total(daily.map(one => one.odds.unused)),
      usage: average(usages(daily)),
      over: total(daily.map(one => one.odds.over)),
    },
    average_gap: average(gaps(daily)),
    widest_gap: widest_day.gap.value,
    widest_on: widest_day.date,
  }
}

pub fn SeasonOdds.standing(self) -> Standing {
  Standing { rule: @odds.rule, gap: @average_gap, usage: @odds.usage }
}
