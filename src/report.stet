// Lays out the comparison of the rules for a ranger to read.
import unicode
import ./draw { compared_odds }
import ./fraction { Fraction }
import ./odds { Day, Odds }
import ./recommend { Standing, Target, day_standings, meets, recommend }
import ./rounding { Decimals, amount_text, percent_text }
import ./rules { PartySize, Places, Rule, compared_rules }

// The ranger's choices that shape a report, but change no draw.
pub data ReportSettings { target: Target, decimals: Decimals, shows_long_fractions: Bool }

fn rule_name(rule: Rule) -> Text {
  match rule {
    :skip => "skip"
    :stop => "stop"
    :overrun(extra) => "overrun {extra}"
  }
}

pub type Unit = chance | people | usage

// One quantity, with its value under each rule.
pub data Measure { label: Text, unit: Unit, values: List<Fraction> }

// `index` is the size's position in the chances.
pub fn size_measure(compared: [Odds], index: Size, size: PartySize, applied: i128) -> Measure {
  Measure {
    label: "Party of {size} ({applied} applied)",
    unit: :chance,
    values: compared.map(odds => odds.chances[index]),
  }
}

pub fn place_measures(compared: [Odds]) -> List<Measure> {
  [
    Measure {
      label: "Expected unused places",
      unit: :people,
      values: compared.map(odds => odds.unused),
    },
    Measure {
      label: "Expected people over",
      unit: :people,
      values: compared.map(odds => odds.over),
    },
    Measure { label: "Expected usage", unit: :usage, values: compared.map(odds => odds.usage) },
  ]
}

fn measures_of(day: Day, compared: [Odds], standings: [Standing]) -> List<Measure> {
  var measures = List<Measure>()
  for index, entry in day.applications.by_size {
    measures.push(size_measure(compared, index, entry.size, entry.count))
  }

  gaps = standings.map(standing => standing.gap)
  measures.push(Measure { label: "Gap between sizes", unit: :chance, values: gaps })
  measures + place_measures(compared)
}

fn rounded_text(value: Fraction, unit: Unit, settings: ReportSettings) -> Text {
  match unit {
    :chance => percent_text(value, settings.decimals)
    :people => amount_text(value)
    :usage => percent_text(value, settings.decimals, goal: settings.target)
  }
}

pub data Row { label: Text, cells: List<Text> }

pub fn rounded_rows(measures: [Measure], settings: ReportSettings) -> List<Row> {
  measures.map(measure => Row {
    label: measure.label,
    cells: measure.values.map(value => rounded_text(value, measure.unit, settings)),
  })
}

fn table_text(title: Str, compared: [Odds], rows: [Row]) -> Text {
  var lines: List<List<Text>> = [[title] + compared.map(odds => rule_name(odds.rule))]
  for row in rows { lines.push([row.label] + row.cells) }
  unicode.format_table(
    lines,
    [unicode.Align.left] + List.filled(compared.size, unicode.Align.right),
  )
}

// These rows, and then whether each rule meets the target.
pub fn rounded_table(compared: [Odds], rows: [Row], settings: ReportSettings) -> Text {
  answers =
    compared.map(odds => copy (if meets(odds.usage, settings.target) { "yes" } else { "no" }))
  table_text("Rule", compared, rows + [Row { label: "Meets the target", cells: answers }])
}

const terminal_width = 80

const line_for_long_fractions =
  "These are rounded from exact fractions, which are long. Add --exact to see them.\n"

fn has_long_fraction(measure: Measure) -> Bool {
  measure.values.any(value => value.exact_text().size > terminal_width)
}

// On a busy day a fraction has hundreds of digits, and would bury the rest of the report.
pub fn exact_values(compared: [Odds], measures: [Measure], settings: ReportSettings) -> Text {
  // Reducing all of a season's fractions can take longer than its draws, so stop at a long one.
  if not settings.shows_long_fractions and measures.any(has_long_fraction) {
    return line_for_long_fractions
  }

  rows = measures.map(measure => Row {
    label: measure.label,
    cells: measure.values.map(value => value.exact_text()),
  })

  as_table = table_text("Exact values", compared, rows)
  if as_table.lines().all(line => line.size <= terminal_width) { return as_table }
  if not settings.shows_long_fractions { return line_for_long_fractions }

  var text = "Exact values\n"
  for row in rows {
    for index, cell in row.cells {
      text.add("{row.label}, {rule_name(compared[index].rule)}: {cell}\n")
    }
  }

  text
}

// A size that only some rules bar has a chance of 0 under them, so their gaps then say little about
// the other sizes. `when` leads into each sentence.
pub fn warnings(day: Day, overrun: Places, when: Str = "") -> Text {
  // There's a warning just when some party is larger than some rule's cap.
  claim (result == "") == every entry in day.applications.by_size {
    every rule in compared_rules(overrun) { entry.size <= day.quota + rule.allowance() }
  }

  rules = compared_rules(overrun)
  sizes_in_gap = day.sizes_admissible(overrun)
  var text = ""
  for index, entry in day.applications.by_size {
    barring = rules.filter(rule => rule.sets_aside(day.quota, entry.size))
    if barring.is_empty() { continue }
    rules_and_effect = if index >= sizes_in_gap {
      "any rule, so it's left out of the gap"
    } else {
      "{barring.map(rule_name).join(" or ")}, and its 0% sets the gap"
    }

    text.add("Warning: {when}a party of {entry.size} can never fit under {rules_and_effect}.\n")
  }

  text
}

pub const line_recommending_none = "Recommended: none. No rule meets the usage target.\n"

pub fn line_recommending(rule: Rule) -> Text {
  "Recommended: {rule_name(rule)}. No rule that meets the target has a smaller gap.\n"
}

pub fn recommendation(standings: [Standing], target: Target) -> Text {
  chosen = recommend(standings, target) else return line_recommending_none
  line_recommending(standings[chosen].rule)
}

fn tables(day: Day, compared: [Odds], standings: [Standing], settings: ReportSettings) -> Text {
  measures = measures_of(day, compared, standings)
  caps = compared.map(odds => "{i128(day.quota) + odds.rule.allowance()}")
  rows = [Row { label: "Cap on people", cells: caps }] + rounded_rows(measures, settings)
  exact = exact_values(compared, measures, settings)
  "{rounded_table(compared, rows, settings)}\n{exact}"
}

pub fn day_report(day: Day, overrun: Places, settings: ReportSettings) -> Text {
  // The tables are of all three rules on this day, with the ranger's settings.
  claim before tables(shown_day, shown_odds, _, shown_settings) {
    shown_day == day and shown_odds == compared_odds(day, overrun) and shown_settings == settings
  }

  // Wherever the report judges a rule, it goes by the ranger's target and an unrounded usage.
  claim before meets(usage, judged_by) {
    judged_by == settings.target and any odds in compared_odds(day, overrun) { odds.usage == usage }
  }

  // The last line names the rule that was chosen.
  claim if recommend(day_standings(day, overrun, compared_odds(day, overrun)), settings.target)
      is some(chosen) {
    result.ends_with(line_recommending(compared_odds(day, overrun)[chosen].rule))
  } else {
    result.ends_with(line_recommending_none)
  }

  compared = compared_odds(day, overrun)
  standings = day_standings(day, overrun, compared)
  parties = day.applications.parties().with_noun("party", "parties")
  people = day.applications.people.with_noun("person", "people")
  places = day.quota.with_noun("place", "places")
  sections: List<Text> = [
    "{parties} ({people}) applied for {places}. The usage target is {settings.target}%.\n",
    tables(day, compared, standings, settings),
    warnings(day, overrun) + recommendation(standings, settings.target),
  ]
  sections.join("\n")
}
