// Lays out the comparison of the rules over a season.
import ./recommend { meets, recommend }
import ./report {
  Measure, ReportSettings, TableRow, exact_values, line_recommending, line_recommending_none,
  place_measures, recommendation, rounded_rows, rounded_table, size_measure, warnings,
}
import ./rules { Places, Rule, compared_rules }
import ./season { BusyDays, DatedDay, SeasonOdds, season_odds }

// Each day's number fits in an Int, but their total may not.
fn total_text(days: [DatedDay], one: Str, many: Str, number: fn(DatedDay) -> Int) -> Text {
  var total = i128(0)
  for dated in days { total += number(dated) }
  "{total.text().with_commas()} {if total == 1 { one } else { many }}"
}

fn applicants_text(days: [DatedDay]) -> Text {
  parties = total_text(days, "party", "parties", dated => dated.day.applications.parties())
  people = total_text(days, "person", "people", dated => dated.day.applications.people)
  "{parties} ({people})"
}

fn tables(busy: BusyDays, by_rule: [SeasonOdds], settings: ReportSettings) -> Text {
  compared = by_rule.map(season => season.odds)
  var fairness = List<Measure>()
  for index, size in busy.sizes() {
    fairness.push(size_measure(compared, index, size, busy.applied(size)))
  }

  average_gaps = by_rule.map(season => season.average_gap)
  widest_gaps = by_rule.map(season => season.widest_gap)
  fairness.push(Measure { label: "Average daily gap", unit: :chance, values: average_gaps })
  fairness.push(Measure { label: "Widest daily gap", unit: :chance, values: widest_gaps })
  places = place_measures(compared)

  allowances = compared.map(odds => "{odds.rule.allowance()}")
  rows = [TableRow { label: "Allowed over each day", cells: allowances }]
    + rounded_rows(fairness, settings)
    + [TableRow { label: "Widest on", cells: by_rule.map(season => "{season.widest_on}") }]
    + rounded_rows(places, settings)
  exact = exact_values(compared, fairness + places, settings)
  "{rounded_table(compared, rows, settings)}\n{exact}"
}

const line_for_no_busy_day = "Recommended: none. No day is busy.\n"

pub fn season_report(days: [DatedDay], overrun: Places, settings: ReportSettings) -> Text {
  // Every figure comes from the busy days alone, and is judged by the ranger's target.
  claim before season_odds(busy, _) { BusyDays.among(days, overrun) == busy }
  claim before meets(_, judged_by) { judged_by == settings.target }

  // It's never a rounded usage that's judged.
  claim before meets(usage, _) {
    any season_odds(_, _) returned season { season.odds.usage == usage }
  }

  // The last line names the rule that was chosen by its usage and its average daily gap.
  claim if BusyDays.among(days, overrun) is some(busy) {
    any recommend(standings, judged_by) returned choice {
      judged_by == settings.target
        and standings.size == 3
        and (every at, rule in [Rule.skip, Rule.stop, Rule.overrun(overrun)] {
          standings[at].rule == rule
            and standings[at].gap == season_odds(busy, rule).average_gap
            and standings[at].usage == season_odds(busy, rule).odds.usage
        })
        and if choice is some(chosen) {
          result.ends_with(line_recommending(standings[chosen].rule))
        } else {
          result.ends_with(line_recommending_none)
        }
    }
  } else {
    result.ends_with(line_for_no_busy_day)
  }

  dates = days.size.with_noun("day")
  heading = "{applicants_text(days)} applied on {dates}. The usage target is {settings.target}%.\n"
  warned = days.map(dated => warnings(dated.day, overrun, when: "on {dated.date}, ")).join("")
  busy = BusyDays.among(days, overrun) else return "{heading}\n{warned}{line_for_no_busy_day}"

  by_rule = compared_rules(overrun).map(rule => season_odds(busy, rule))
  busy_dates = busy.days.size.with_noun("busy day")
  places = total_text(busy.days, "place", "places", dated => dated.day.quota)
  sections: List<Text> = [
    "{heading}The figures cover {busy_dates}: {applicants_text(busy.days)} for {places}.\n",
    tables(busy, by_rule, settings),
    warned + recommendation(by_rule.map(season => season.standing()), settings.target),
  ]
  sections.join("\n")
}
