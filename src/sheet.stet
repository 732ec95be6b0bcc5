// Reads and checks the rows of a spreadsheet's CSV export.
import csv
import time { Date }
import unicode
import ./applications { Entry }
import ./header { Header, with_plain_header }
import ./number_limit { is_too_large, too_large }
import ./odds { Quota }

pub data Mistake { message: Text }

fn on_line(line: Int, problem: Str) -> Mistake { Mistake { message: "line {line}: {problem}" } }

// One row's cells, without the spaces around them.
data Cells { line: Int, values: List<Text> }

// Passes over empty rows.
fn next_cells(edit reader: csv.Reader) -> Cells? {
  loop {
    has_row = reader.next() catch e { fail on_line(e.line, "{e.kind.message()}") }
    if not has_row { return none }
    values = reader.row.map(cell => copy unicode.trim(cell))
    if values.any(value => value != "") { return Cells { line: reader.line, values } }
  }
}

pub data SheetRow { date: Date, entry: Entry, quota: Quota? }

fn Cells.row(self, header: Header) -> SheetRow {
  if @values.size != header.width {
    cells = @values.size.with_noun("cell")
    fail on_line(@line, "the row has {cells}, but the header has {header.width}")
  }

  date = Date.parse(@values[header.date])
    else fail @bad_value(header.date, "the date must be a real one, written as YYYY-MM-DD")
  size = @number(header.size, "size", least: 1)
  count = if @filled(header.count) is some(at) { @number(at, "count", least: 0) } else { 1 }
  quota: Quota? = if @filled(header.quota) is some(at) {
    @number(at, "quota", least: 1)
  } else {
    none
  }

  SheetRow { date, entry: Entry { size, count }, quota }
}

// An optional column's position, unless the column is absent or its cell is blank.
fn Cells.filled(self, position: Size?) -> Size? {
  if @values[try position] == "" { none } else { position }
}

fn Cells.number(self, at: Size, name: Str, least: Int) -> Int {
  if @values[at].parse_digits(10) is some(digits) and least <= digits <= Int.max_value() {
    return Int(digits)
  }

  if is_too_large(@values[at]) { fail @bad_value(at, "the {name} is {too_large}") }
  fail @bad_value(at, "the {name} must be a whole number of at least {least}")
}

fn Cells.bad_value(self, at: Size, rule: Str) -> Mistake {
  on_line(@line, "{rule}, but got \"{@values[at]}\"")
}

pub data Sheet { rows: List<SheetRow> = [], ignored_columns: List<Text> = [] }

// Fails at the first line that's wrong, in whatever way.
pub fn read_sheet(contents: [u8]) -> Sheet {
  // Below its header, an export that isn't in UTF-8 can only differ from it in ignored columns.
  decoded = with_plain_header(contents).utf8_lossy()
  text = csv.repair(decoded, ',', csv.Leniency { trim_around_quotes: true })
  var reader = csv.reader(text, ',')
  names = next_cells(edit reader) else return Sheet {}
  header = Header(names.values) catch problem { fail Mistake { message: problem.message() } }

  var rows = List<SheetRow>(), quotas = Map<Date, Quota>()
  while next_cells(edit reader) is some(cells) {
    row = cells.row(header)
    if row.quota is some(quota) {
      earlier = quotas.get_or_insert(row.date, quota)
      if quota != earlier {
        at = header.quota else panic("a quota comes from its column")
        fail cells.bad_value(at, "{row.date} already has a quota of {earlier}")
      }
    }

    rows.push(row)
  }

  Sheet { rows, ignored_columns: header.ignored_columns }
}
