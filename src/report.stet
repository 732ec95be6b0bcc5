// The tables, warnings and advice that a day's report and a season's are both made from.
import unicode
import ./fraction { Fraction }
import ./odds { Day, Odds }
import ./recommend { Standing, Target, meets, recommend }
import ./rounding { Decimals, amount_text, percent_text }
import ./rules { PartySize, Places, Rule, compared_rules }

// The ranger's choices that shape a report, but change no draw.
pub data ReportSettings { target: Target, decimals: Decimals, shows_long_fractions: Bool }

fn rule_name(rule: Rule) -> Text {
  match rule {
    :skip => "skip"
    :stop => "stop"
    :overrun(extra) => "overrun {extra}"
  }
}

pub type Unit = chance | people | usage

// One quantity, with its value under each rule.
pub data Measure { label: Text, unit: Unit, values: List<Fraction> }

// `index` is the size's position in the chances.
pub fn size_measure(compared: [Odds], index: Size, size: PartySize, applied: i128) -> Measure {
  Measure {
    label: "Party of {size} ({applied} applied)",
    unit: :chance,
    values: compared.map(odds => odds.chances[index]),
  }
}

pub fn place_measures(compared: [Odds]) -> List<Measure> {
  [
    Measure {
      label: "Expected unused places",
      unit: :people,
      values: compared.map(odds => odds.unused),
    },
    Measure {
      label: "Expected people over",
      unit: :people,
      values: compared.map(odds => odds.over),
    },
    Measure { label: "Expected usage", unit: :usage, values: compared.map(odds => odds.usage) },
  ]
}

fn rounded_text(value: Fraction, unit: Unit, settings: ReportSettings) -> Text {
  match unit {
    :chance => percent_text(value, settings.decimals)
    :people => amount_text(value)
    :usage => percent_text(value, settings.decimals, goal: settings.target)
  }
}

pub data TableRow { label: Text, cells: List<Text> }

pub fn rounded_rows(measures: [Measure], settings: ReportSettings) -> List<TableRow> {
  measures.map(measure => TableRow {
    label: measure.label,
    cells: measure.values.map(value => rounded_text(value, measure.unit, settings)),
  })
}

fn table_text(title: Str, compared: [Odds], rows: [TableRow]) -> Text {
  var lines: List<List<Text>> = [[title] + compared.map(odds => rule_name(odds.rule))]
  for row in rows { lines.push([row.label] + row.cells) }
  unicode.format_table(
    lines,
    [unicode.Align.left] + List.filled(compared.size, unicode.Align.right),
  )
}

// These rows, and then whether each rule meets the target.
pub fn rounded_table(compared: [Odds], rows: [TableRow], settings: ReportSettings) -> Text {
  answers =
    compared.map(odds => copy (if meets(odds.usage, settings.target) { "yes" } else { "no" }))
  table_text("Rule", compared, rows + [TableRow { label: "Meets the target", cells: answers }])
}

const terminal_width = 80

const line_for_long_fractions =
  "These are rounded from exact fractions, which are long. Add --exact to see them.\n"

fn has_long_fraction(measure: Measure) -> Bool {
  measure.values.any(value => value.exact_text().size > terminal_width)
}

// On a busy day a fraction has hundreds of digits, and would bury the rest of the report.
pub fn exact_values(compared: [Odds], measures: [Measure], settings: ReportSettings) -> Text {
  // Reducing all of a season's fractions can take longer than its draws, so stop at a long one.
  if not settings.shows_long_fractions and measures.any(has_long_fraction) {
    return line_for_long_fractions
  }

  rows = measures.map(measure => TableRow {
    label: measure.label,
    cells: measure.values.map(value => value.exact_text()),
  })

  as_table = table_text("Exact values", compared, rows)
  if as_table.lines().all(line => line.size <= terminal_width) { return as_table }
  if not settings.shows_long_fractions { return line_for_long_fractions }

  var text = "Exact values\n"
  for row in rows {
    for index, cell in row.cells {
      text.add("{row.label}, {rule_name(compared[index].rule)}: {cell}\n")
    }
  }

  text
}

// A size that only some rules bar has a chance of 0 under them, so their gaps then say little about
// the other sizes. `when` leads into each sentence.
pub fn warnings(day: Day, overrun: Places, when: Str = "") -> Text {
  // There's a warning just when some party is larger than some rule's cap.
  claim (result == "") == every entry in day.applications.by_size {
    every rule in compared_rules(overrun) { entry.size <= day.quota + rule.allowance() }
  }

  rules = compared_rules(overrun)
  sizes_in_gap = day.sizes_admissible(overrun)
  var text = ""
  for index, entry in day.applications.by_size {
    barring = rules.filter(rule => rule.sets_aside(day.quota, entry.size))
    if barring.is_empty() { continue }
    rules_and_effect = if index >= sizes_in_gap {
      "any rule, so it's left out of the gap"
    } else {
      "{barring.map(rule_name).join(" or ")}, and its 0% sets the gap"
    }

    text.add("Warning: {when}a party of {entry.size} can never fit under {rules_and_effect}.\n")
  }

  text
}

pub const line_recommending_none = "Recommended: none. No rule meets the usage target.\n"

pub fn line_recommending(rule: Rule) -> Text {
  "Recommended: {rule_name(rule)}. No rule that meets the target has a smaller gap.\n"
}

pub fn recommendation(standings: [Standing], target: Target) -> Text {
  chosen = recommend(standings, target) else return line_recommending_none
  line_recommending(standings[chosen].rule)
}
