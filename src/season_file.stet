// Reads a season from a spreadsheet's CSV export.
import csv
import time { Date }
import unicode
import ./applications { Applications, Entry, parties_of_size }
import ./headings { Column, with_plain_header }
import ./number_limit { is_too_large, too_large }
import ./odds { Day, Quota }
import ./season { DatedDay }

pub data Mistake { message: Text }

fn on_line(line: Int, problem: Str) -> Mistake { Mistake { message: "line {line}: {problem}" } }

// One row's cells, without the spaces around them.
data Cells { line: Int, values: List<Text> }

// Passes over empty rows.
fn next_cells(edit reader: csv.Reader) -> Cells? {
  loop {
    has_row = reader.next() catch e { fail on_line(e.line, "{e.kind.message()}") }
    if not has_row { return none }
    values = reader.row.map(cell => copy unicode.trim(cell))
    if values.any(value => value != "") { return Cells { line: reader.line, values } }
  }
}

// Where each column is, and all of the headings, with the ignored ones.
data Header { date: Size, size: Size, count: Size?, quota: Size?, names: List<Text> }

fn Header.new(names: [Text]) -> Header {
  Header {
    date: required_column(names, :date),
    size: required_column(names, :size),
    count: column(names, :count),
    quota: column(names, :quota),
    names,
  }
}

// The ignored columns that have names, if a missing count or quota could be among them.
fn Header.doubtful_columns(self) -> List<Text> {
  if @count is not none and @quota is not none { return [] }

  known: List<Size?> = [@date, @size, @count, @quota]
  var ignored = List<Text>()
  for at, name in @names {
    if name != "" and not known.has(at) { ignored.push(name) }
  }

  ignored
}

fn column(names: [Text], wanted: Column) -> Size? {
  if names.count(name => wanted.is_named(name)) > 1 {
    fail Mistake { message: "the header has more than one \"{wanted.name}\" column" }
  }

  names.find_where(name => wanted.is_named(name))
}

fn required_column(names: [Text], wanted: Column) -> Size {
  column(names, wanted) else fail Mistake { message: "the header has no \"{wanted.name}\" column" }
}

data Row { date: Date, entry: Entry, quota: Quota? }

fn Cells.row(self, header: Header) -> Row {
  if @values.size != header.names.size {
    cells = @values.size.with_noun("cell")
    fail on_line(@line, "the row has {cells}, but the header has {header.names.size}")
  }

  date = Date.parse(@values[header.date])
    else fail @bad_value(header.date, "the date must be a real one, written as YYYY-MM-DD")
  size = @number(header.size, "size", least: 1)
  count = if @filled(header.count) is some(at) { @number(at, "count", least: 0) } else { 1 }
  quota: Quota? = if @filled(header.quota) is some(at) {
    @number(at, "quota", least: 1)
  } else {
    none
  }

  Row { date, entry: Entry { size, count }, quota }
}

// An optional column's position, unless the column is absent or its cell is blank.
fn Cells.filled(self, position: Size?) -> Size? {
  if @values[try position] == "" { none } else { position }
}

fn Cells.number(self, at: Size, name: Str, least: Int) -> Int {
  if @values[at].parse_digits(10) is some(digits) and least <= digits <= Int.max_value() {
    return Int(digits)
  }

  if is_too_large(@values[at]) { fail @bad_value(at, "the {name} is {too_large}") }
  fail @bad_value(at, "the {name} must be a whole number of at least {least}")
}

fn Cells.bad_value(self, at: Size, rule: Str) -> Mistake {
  on_line(@line, "{rule}, but got \"{@values[at]}\"")
}

data Sheet { rows: List<Row> = [], doubtful_columns: List<Text> = [] }

// Fails at the first line that's wrong, in whatever way.
fn read_sheet(contents: [u8]) -> Sheet {
  // Below its header, an export that isn't in UTF-8 can only differ from it in ignored columns.
  decoded = with_plain_header(contents).utf8_lossy()
  text = csv.repair(decoded, ',', csv.Leniency { trim_around_quotes: true })
  var reader = csv.reader(text, ',')
  names = next_cells(edit reader) else return Sheet {}
  header = Header(names.values)

  var rows = List<Row>(), quotas = Map<Date, Quota>()
  while next_cells(edit reader) is some(cells) {
    row = cells.row(header)
    if row.quota is some(quota) {
      earlier = quotas.get_or_insert(row.date, quota)
      if quota != earlier {
        at = header.quota else panic("a quota comes from its column")
        fail cells.bad_value(at, "{row.date} already has a quota of {earlier}")
      }
    }

    rows.push(row)
  }

  Sheet { rows, doubtful_columns: header.doubtful_columns() }
}

// Whether the day has just these rows' parties, and their quota or else the usual one.
spec fn adds_up(day: Day, rows: [Row], usual_quota: Quota?) -> Bool {
  (every size: Int {
    parties_of_size(day.applications.by_size, size)
      == parties_of_size(rows.map(row => row.entry), size)
  })
    and ((any row in rows { row.quota == day.quota })
      or (day.quota == usual_quota and every row in rows { row.quota is none }))
}

// Adds up one date's rows. There's no day if they have no parties.
fn day_from(date: Date, rows: [Row], usual_quota: Quota?) -> DatedDay? {
  claim if succeeds {
    if result is some(dated) {
      dated.date == date and adds_up(dated.day, rows, usual_quota)
    } else {
      every row in rows { row.entry.count == 0 }
    }
  }

  applications = Applications(rows.map(row => row.entry)) catch problem {
    match problem {
      :no_parties => return none
      :too_many_people => fail Mistake { message: "{date} has too many people to count" }
    }
  }

  quota = rows.filter_map(row => row.quota).first()
    else usual_quota
    else fail Mistake { message: "{date} has no quota, so give it one or add --quota" }
  DatedDay { date, day: Day { quota, applications } }
}

fn days_from(rows: [Row], usual_quota: Quota?) -> List<DatedDay> {
  // Each date with a party is listed once, with all of its rows, wherever they stand.
  claim if succeeds {
    every row in rows {
      row.entry.count == 0 or any dated in result { dated.date == row.date }
    }
  }

  claim if succeeds {
    every i in 0..result.size {
      every j in 0..i { result[j].date < result[i].date }
    }
  }

  claim if succeeds {
    every dated in result {
      adds_up(dated.day, rows.filter(row => row.date == dated.date), usual_quota)
    }
  }

  by_date = rows.group_by(row => row.date)
  dates = by_date.keys().sorted()
  prove every row in rows { dates.has(row.date) and by_date[row.date].has(row) }
  prove every i in 0..dates.size {
    every j in 0..i { dates[j] < dates[i] }
  }

  var days = List<DatedDay>()
  for done, date in dates {
    invariant every row in rows {
      if row.entry.count > 0 and dates[..done].has(row.date) {
        any dated in days { dated.date == row.date }
      }
    }

    invariant every dated in days {
      every later in done..dates.size { dated.date < dates[later] }
    }

    invariant every i in 0..days.size {
      every j in 0..i { days[j].date < days[i].date }
    }

    invariant every dated in days {
      adds_up(dated.day, rows.filter(row => row.date == dated.date), usual_quota)
    }

    if day_from(date, by_date[date], usual_quota) is some(dated) { days.push(dated) }
  }

  days
}

pub data Season {
  days: List<DatedDay>,          // the dates that have parties, from the earliest
  doubtful_columns: List<Text>,  // the ignored columns that the ranger has to be told of
}

// `usual_quota` is for the dates with no quota.
pub fn read_season(contents: [u8], usual_quota: Quota?) -> Season {
  sheet = read_sheet(contents)
  days = days_from(sheet.rows, usual_quota)
  if days.is_empty() { fail Mistake { message: "there are no applications" } }
  Season { days, doubtful_columns: sheet.doubtful_columns }
}
