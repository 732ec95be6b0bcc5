// The whole report for a small day, written from README.md and NOTES.md. It gets its numbers by
// trying every order, and shares no logic with the program.
import ./models { try_every_order }
import ./rules { Rule }

pub data Ratio { top: Int, bottom: Int }

pub fn Ratio.exact(self) -> Text {
  common = @top.gcd(@bottom)
  if common == @bottom { "{@top / common}" } else { "{@top / common}/{@bottom / common}" }
}

pub fn Ratio.nearest(self, parts: Int) -> Int { (2 * parts * @top + @bottom) / (2 * @bottom) }

// A target is in hundredths of a percent.
pub fn Ratio.reaches(self, target: Int) -> Bool { @top * 10_000 >= target * @bottom }

pub fn two_places(hundredths: Int) -> Text { "{hundredths / 100}.{(hundredths % 100).zero_pad(2)}" }

fn percent_figure(steps: Int, decimals: Int) -> Text {
  digits = steps.zero_pad(decimals + 1)
  point = digits.size - decimals
  if decimals == 0 { "{digits}%" } else { "{digits[..point]}.{digits[point..]}%" }
}

pub fn Ratio.percent(self, decimals: Int) -> Text {
  certain = 10.pow(decimals + 2)
  steps = @nearest(certain)
  if steps == 0 and @top > 0 { return "<{percent_figure(1, decimals)}" }
  if steps == certain and @top < @bottom { return ">{percent_figure(certain - 1, decimals)}" }
  percent_figure(steps, decimals)
}

pub fn Ratio.amount(self) -> Text {
  if @top > 0 and @nearest(100) == 0 { "<0.01" } else { two_places(@nearest(100)) }
}

// What one rule gives. The chances are for each size, from the smallest up.
pub data Column {
  name: Text,
  cap: Int,
  chances: List<Ratio>,
  gap: Ratio,
  unused: Ratio,
  over: Ratio,
  usage: Ratio,
}

pub data SmallDay { quota: Int, overrun: Int, parties: List<Int> }

pub fn SmallDay.sizes(self) -> List<Int> { Set.of(@parties).keys().sorted() }

fn SmallDay.column(self, name: Str, rule: Rule, cap: Int) -> Column {
  totals = try_every_order(rule, @quota, @parties)
  wins = @sizes().map(size => totals.wins[@parties.find(size) else panic("it applied")])
  in_gap = wins[..@sizes().count(size => size <= @quota + @overrun)].sorted()
  spread = if in_gap.size < 2 { 0 } else { in_gap[in_gap.size - 1] - in_gap[0] }
  places = @quota * totals.orders
  Column {
    name,
    cap,
    chances: wins.map(top => Ratio { top, bottom: totals.orders }),
    gap: Ratio { top: spread, bottom: totals.orders },
    unused: Ratio { top: totals.unused, bottom: totals.orders },
    over: Ratio { top: totals.over, bottom: totals.orders },
    usage: Ratio { top: places - totals.unused, bottom: places },
  }
}

pub fn SmallDay.columns(self) -> List<Column> {
  [
    @column("skip", :skip, @quota),
    @column("stop", :stop, @quota),
    @column("overrun {@overrun}", :overrun(@overrun), @quota + @overrun),
  ]
}

// Each percentage in the report, in hundredths. A target near one is the likeliest to go wrong.
pub fn SmallDay.percentages(self) -> List<Int> {
  @columns()
    .flat_map(column => column.chances + [column.gap, column.usage])
    .map(share => share.nearest(10_000))
}

pub fn row(label: Str, columns: [Column], cell: fn(Column) -> Text) -> List<Text> {
  [label] + columns.map(cell)
}

pub fn laid_out(rows: [List<Text>]) -> Text {
  var text = ""
  for cells in rows {
    for at, cell in cells {
      width = rows.map(other => other[at].size).max() else 0
      text.add(if at == 0 { cell.pad_end(width) } else { cell.pad_start(width + 2) })
    }

    text.add("\n")
  }

  text
}

fn SmallDay.tables(self, columns: [Column], target: Int, decimals: Int) -> Text {
  var rounded: List<List<Text>> = [
    row("Rule", columns, column => column.name),
    row("Cap on people", columns, column => "{column.cap}"),
  ]
  var exact: List<List<Text>> = [row("Exact values", columns, column => column.name)]
  for at, size in @sizes() {
    label = "Party of {size} ({@parties.count(party => party == size)} applied)"
    rounded.push(row(label, columns, column => column.chances[at].percent(decimals)))
    exact.push(row(label, columns, column => column.chances[at].exact()))
  }

  rounded += [
    row("Gap between sizes", columns, column => column.gap.percent(decimals)),
    row("Expected unused places", columns, column => column.unused.amount()),
    row("Expected people over", columns, column => column.over.amount()),
    row("Expected usage", columns, column => usage_cell(column.usage, target, decimals)),
    row(
      "Meets the target",
      columns,
      column => copy (if column.usage.reaches(target) { "yes" } else { "no" }),
    ),
  ]
  exact += [
    row("Gap between sizes", columns, column => column.gap.exact()),
    row("Expected unused places", columns, column => column.unused.exact()),
    row("Expected people over", columns, column => column.over.exact()),
    row("Expected usage", columns, column => column.usage.exact()),
  ]
  "{laid_out(rounded)}\n{laid_out(exact)}\n"
}

pub fn usage_cell(usage: Ratio, target: Int, decimals: Int) -> Text {
  full = 10.pow(decimals + 2)
  shown = Ratio { top: usage.nearest(full), bottom: full }
  if shown.top == 0 or shown.reaches(target) == usage.reaches(target) {
    return usage.percent(decimals)
  }

  "{if usage.reaches(target) { ">" } else { "<" }}{percent_figure(shown.top, decimals)}"
}

// These go by who never won in any order, and not by the caps.
pub fn SmallDay.warnings(self, columns: [Column]) -> Text {
  var text = ""
  for at, size in @sizes() {
    if columns[0].chances[at].top > 0 { continue }
    text.add("Warning: a party of {size} can never fit under ")
    text.add(
      if columns[2].chances[at].top > 0 {
        "skip or stop, and its 0% sets the gap.\n"
      } else {
        "any rule, so it's left out of the gap.\n"
      }
    )
  }

  text
}

// Every column's gap has the same denominator, and so has its usage. The sort is stable.
pub fn advice(columns: [Column], target: Int) -> Text {
  ranked = columns
    .filter(column => column.usage.reaches(target))
    .sorted_by(column => (column.gap.top, column.cap, -column.usage.top))
  best = ranked.first() else return "Recommended: none. No rule meets the usage target.\n"
  "Recommended: {best.name}. No rule that meets the target has a smaller gap.\n"
}

pub fn counted(count: Int, one: Str, many: Str) -> Text {
  "{count} {if count == 1 { one } else { many }}"
}

pub fn SmallDay.report(self, target: Int, decimals: Int = 2) -> Text {
  columns = @columns()
  parties = counted(@parties.size, "party", "parties")
  people = counted(@parties.sum(), "person", "people")
  places = counted(@quota, "place", "places")
  "{parties} ({people}) applied for {places}. The usage target is {two_places(target)}%.\n\n"
    + @tables(columns, target, decimals)
    + @warnings(columns)
    + advice(columns, target)
}
