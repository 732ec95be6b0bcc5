// The whole report for a few small days, written from README.md. Like the model of one
// day, which it builds on, it shares no logic with the program.
import ./report_model {
  Column, Ratio, SmallDay, advice, counted, laid_out, row, two_places, usage_cell,
}

// The dates are in order.
pub data SmallSeason { by_date: Map<Text, SmallDay> }

// A day has up to 5 parties, so its number of orders divides this.
const parts = 120

fn in_parts(ratio: Ratio) -> Int { ratio.top * (parts / ratio.bottom) }

fn possible(day: SmallDay) -> List<Int> {
  day.parties.filter(size => size <= day.quota + day.overrun)
}

fn SmallSeason.busy(self) -> SmallSeason {
  SmallSeason { by_date: @by_date.filter((_, day) => possible(day).sum() > day.quota) }
}

fn SmallSeason.parties(self) -> List<Int> { @by_date.values().flat_map(day => day.parties) }

fn SmallSeason.sizes(self) -> List<Int> { Set.of(@parties()).keys().sorted() }

fn SmallSeason.applied(self, size: Int) -> Int { @parties().count(party => party == size) }

fn SmallSeason.places(self) -> Int { @by_date.values().sum(day => day.quota) }

// The column's cap is how many are allowed over, and its gap is the average one.
data SeasonColumn { column: Column, widest: Ratio, widest_on: Text }

fn SmallSeason.column(self, rule: Size) -> SeasonColumn {
  var wins = Map<Int, Int>(), gaps = List<Int>(), unused = 0, over = 0
  var name = "", allowed = 0, widest = -1, widest_on = ""
  for date, day in @by_date {
    own = day.columns()[rule]
    (name, allowed) = (own.name, own.cap - day.quota)
    for size in day.parties {
      at = day.sizes().find(size) else panic("it applied")
      wins.get_or_insert(size, 0) += in_parts(own.chances[at])
    }

    for _ in possible(day) { gaps.push(in_parts(own.gap)) }
    if in_parts(own.gap) > widest { (widest, widest_on) = (in_parts(own.gap), date) }
    unused += in_parts(own.unused)
    over += in_parts(own.over)
  }

  column = Column {
    name,
    cap: allowed,
    chances: @sizes().map(size => Ratio { top: wins[size], bottom: parts * @applied(size) }),
    gap: Ratio { top: gaps.sum(), bottom: parts * gaps.size },
    unused: Ratio { top: unused, bottom: parts },
    over: Ratio { top: over, bottom: parts },
    usage: Ratio { top: parts * @places() - unused, bottom: parts * @places() },
  }

  SeasonColumn { column, widest: Ratio { top: widest, bottom: parts }, widest_on }
}

fn SmallSeason.columns(self) -> List<SeasonColumn> { [@column(0), @column(1), @column(2)] }

// Each rule's usage, in hundredths of a percent. A target there is the likeliest to go wrong.
pub fn SmallSeason.usages(self) -> List<Int> {
  if @busy().by_date.is_empty() { return [] }
  @busy().columns().map(rule => rule.column.usage.nearest(10_000))
}

fn SmallSeason.tables(self, by_rule: [SeasonColumn], target: Int, decimals: Int) -> Text {
  columns = by_rule.map(rule => rule.column)
  var rounded: List<List<Text>> = [
    row("Rule", columns, column => column.name),
    row("Allowed over each day", columns, column => "{column.cap}"),
  ]
  var exact: List<List<Text>> = [row("Exact values", columns, column => column.name)]
  for at, size in @sizes() {
    label = "Party of {size} ({@applied(size)} applied)"
    rounded.push(row(label, columns, column => column.chances[at].percent(decimals)))
    exact.push(row(label, columns, column => column.chances[at].exact()))
  }

  rounded += [
    row("Average daily gap", columns, column => column.gap.percent(decimals)),
    ["Widest daily gap"] + by_rule.map(rule => rule.widest.percent(decimals)),
    ["Widest on"] + by_rule.map(rule => rule.widest_on),
    row("Expected unused places", columns, column => column.unused.amount()),
    row("Expected people over", columns, column => column.over.amount()),
    row("Expected usage", columns, column => usage_cell(column.usage, target, decimals)),
    row(
      "Meets the target",
      columns,
      column => copy (if column.usage.reaches(target) { "yes" } else { "no" }),
    ),
  ]
  exact += [
    row("Average daily gap", columns, column => column.gap.exact()),
    ["Widest daily gap"] + by_rule.map(rule => rule.widest.exact()),
    row("Expected unused places", columns, column => column.unused.exact()),
    row("Expected people over", columns, column => column.over.exact()),
    row("Expected usage", columns, column => column.usage.exact()),
  ]
  "{laid_out(rounded)}\n{laid_out(exact)}\n"
}

fn SmallSeason.applicants(self) -> Text {
  "{counted(@parties().size, "party", "parties")} ({counted(@parties().sum(), "person", "people")})"
}

pub fn SmallSeason.report(self, target: Int, decimals: Int = 2) -> Text {
  days = counted(@by_date.size, "day", "days")
  first_line = "{@applicants()} applied on {days}. The usage target is {two_places(target)}%.\n"
  warnings = @by_date
    .map((date, day) => day.warnings(day.columns()).replace("Warning: ", "Warning: on {date}, "))
    .join("")
  busy = @busy()
  if busy.by_date.is_empty() {
    return "{first_line}\n{warnings}Recommended: none. No day is busy.\n"
  }

  by_rule = busy.columns()
  busy_days = counted(busy.by_date.size, "busy day", "busy days")
  places = counted(busy.places(), "place", "places")
  "{first_line}The figures cover {busy_days}: {busy.applicants()} for {places}.\n\n"
    + busy.tables(by_rule, target, decimals)
    + warnings
    + advice(by_rule.map(rule => rule.column), target)
}
