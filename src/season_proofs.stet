// Proves what can and can't change a season's figures. Nothing here runs.
import ./draw { compared_odds }
import ./fraction { is_equal }
import ./odds { Day, Odds }
import ./oversized { a_rule_ignores_parties_above_its_cap, alike_up_to, the_same_parties_are_drawn }
import ./recommend { Standing, day_standings, stands_alike }
import ./rules { Places, Rule }
import ./season {
  BusyDays, DailyOdds, DatedDay, SeasonOdds, daily_odds, gaps, is_busy, season_odds, usages,
}

pub proof fn a_quiet_day_changes_nothing(
  longer: [DatedDay],
  shorter: [DatedDay],
  at: Size,
  overrun: Places,
) {
  require at < longer.size, not is_busy(longer[at].day, overrun)
  require shorter == longer[..at] + longer[at + 1..]
  claim BusyDays.among(longer, overrun) == BusyDays.among(shorter, overrun)
}

// With alike standings, `only_values_decide` shows that the advice is the same. `season_odds`
// claims that the chances are too.
pub proof fn one_busy_day_keeps_its_standing(
  busy: BusyDays,
  compared: [Odds],
  at: Size,
  season: SeasonOdds,
  own: [Standing],
) {
  require busy.days.size == 1, at < 3, compared == compared_odds(busy.days[0].day, busy.overrun)
  require season == season_odds(busy, compared[at].rule),
    own == day_standings(busy.days[0].day, busy.overrun, compared)
  claim stands_alike(season.standing(), own[at])
  claim season.widest_gap == own[at].gap

  daily = busy.daily(compared[at].rule)
  prove daily[0].gap.value == own[at].gap
}

pub proof fn oversized_parties_make_no_day_busy(day: Day, other: Day, overrun: Places) {
  require alike_up_to(day.quota + overrun, day, other)
  claim is_busy(day, overrun) == is_busy(other, overrun)

  the_same_parties_are_drawn(day, other, :overrun(overrun))
}

proof fn oversized_parties_leave_a_day_alone(
  dated: DatedDay,
  other: DatedDay,
  overrun: Places,
  rule: Rule,
  ours: DailyOdds,
  theirs: DailyOdds,
) {
  require alike_up_to(dated.day.quota + overrun, dated.day, other.day), rule.allowance() <= overrun
  require ours == daily_odds(dated, overrun, rule), theirs == daily_odds(other, overrun, rule)
  claim ours.gap == theirs.gap and ours.odds.usage == theirs.odds.usage

  the_same_parties_are_drawn(dated.day, other.day, :overrun(overrun))
  sizes = dated.day.sizes_drawn(:overrun(overrun))
  a_rule_ignores_parties_above_its_cap(dated.day, other.day, rule, ours.odds, theirs.odds, sizes)
}

// The recommendation is made from the rules' standings alone, so it's the same too.
pub proof fn oversized_parties_leave_a_season_alone(
  busy: BusyDays,
  other: BusyDays,
  rule: Rule,
  ours: SeasonOdds,
  theirs: SeasonOdds,
) {
  require rule.allowance() <= busy.overrun == other.overrun, busy.days.size == other.days.size
  require every at, dated in busy.days {
    dated.date == other.days[at].date
      and alike_up_to(dated.day.quota + busy.overrun, dated.day, other.days[at].day)
  }

  require ours == season_odds(busy, rule), theirs == season_odds(other, rule)
  claim ours.standing() == theirs.standing()
  claim is_equal(ours.widest_gap, theirs.widest_gap) and ours.widest_on == theirs.widest_on

  our_days = busy.daily(rule)
  their_days = other.daily(rule)
  prove every at, one in our_days {
    one.gap == their_days[at].gap
      and one.odds.usage == their_days[at].odds.usage
      and one.date == their_days[at].date
      and one.day.quota == their_days[at].day.quota
  } by {
    oversized_parties_leave_a_day_alone(
      busy.days[at],
      other.days[at],
      busy.overrun,
      rule,
      one,
      their_days[at],
    )
  }

  prove usages(our_days) == usages(their_days)
}
