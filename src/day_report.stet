// Lays out the comparison of the rules on one day.
import ./draw { compared_odds }
import ./odds { Day, Odds }
import ./recommend { Standing, day_standings, meets, recommend }
import ./report {
  Measure, ReportSettings, TableRow, exact_values, line_recommending, line_recommending_none,
  place_measures, recommendation, rounded_rows, rounded_table, size_measure, warnings,
}
import ./rules { Places }

fn measures_of(day: Day, compared: [Odds], standings: [Standing]) -> List<Measure> {
  var measures = List<Measure>()
  for index, entry in day.applications.by_size {
    measures.push(size_measure(compared, index, entry.size, entry.count))
  }

  gaps = standings.map(standing => standing.gap)
  measures.push(Measure { label: "Gap between sizes", unit: :chance, values: gaps })
  measures + place_measures(compared)
}

fn tables(day: Day, compared: [Odds], standings: [Standing], settings: ReportSettings) -> Text {
  measures = measures_of(day, compared, standings)
  caps = compared.map(odds => "{i128(day.quota) + odds.rule.allowance()}")
  rows = [TableRow { label: "Cap on people", cells: caps }] + rounded_rows(measures, settings)
  exact = exact_values(compared, measures, settings)
  "{rounded_table(compared, rows, settings)}\n{exact}"
}

pub fn day_report(day: Day, overrun: Places, settings: ReportSettings) -> Text {
  // The tables are of all three rules on this day, with the ranger's settings.
  claim before tables(shown_day, shown_odds, _, shown_settings) {
    shown_day == day and shown_odds == compared_odds(day, overrun) and shown_settings == settings
  }

  // Wherever the report judges a rule, it goes by the ranger's target and an unrounded usage.
  claim before meets(usage, judged_by) {
    judged_by == settings.target and any odds in compared_odds(day, overrun) { odds.usage == usage }
  }

  // The last line names the rule that was chosen.
  claim if recommend(day_standings(day, overrun, compared_odds(day, overrun)), settings.target)
      is some(chosen) {
    result.ends_with(line_recommending(compared_odds(day, overrun)[chosen].rule))
  } else {
    result.ends_with(line_recommending_none)
  }

  compared = compared_odds(day, overrun)
  standings = day_standings(day, overrun, compared)
  parties = day.applications.parties().with_noun("party", "parties")
  people = day.applications.people.with_noun("person", "people")
  places = day.quota.with_noun("place", "places")
  sections: List<Text> = [
    "{parties} ({people}) applied for {places}. The usage target is {settings.target}%.\n",
    tables(day, compared, standings, settings),
    warnings(day, overrun) + recommendation(standings, settings.target),
  ]
  sections.join("\n")
}
