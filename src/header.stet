// Works out which column of a season's file is which.
//
// That takes two steps, with the CSV reader between them. `with_plain_header` clears away the
// invisible characters that would hide a heading, and `Header.new` finds the columns among the
// headings that were read. Both go by `meaning_of`.
import unicode

pub type Column = date | size | count | quota

type Meaning = blank | known(Column) | ignored

// Takes a heading with nothing around it.
fn meaning_of(name: [u8]) -> Meaning {
  if name.is_empty() { return :blank }
  column =
    Column.all.first_where(known => name.equals_no_case_ascii(known.name)) else return :ignored
  :known(column)
}

// Where each column is.
pub data Header {
  date: Size,
  size: Size,
  count: Size?,
  quota: Size?,
  width: Size,                  // how many cells a row has
  ignored_columns: List<Text>,  // listed only if a missing count or quota could be among them
}

pub type Problem = missing(Column) | repeated(Column)

pub fn Problem.message(self) -> Text {
  match self {
    :missing(column) => "the header has no \"{column.name}\" column"
    :repeated(column) => "the header has more than one \"{column.name}\" column"
  }
}

pub fn Header.new(names: [Text]) -> Header {
  meanings = names.map(name => meaning_of(name))
  date = position_of(:date, meanings) else fail Problem.missing(:date)
  size = position_of(:size, meanings) else fail Problem.missing(:size)
  count = position_of(:count, meanings)
  quota = position_of(:quota, meanings)
  ignored_columns: List<Text> = if count is none or quota is none {
    names.filter(name => meaning_of(name) is :ignored)
  } else {
    []
  }

  Header { date, size, count, quota, width: names.size, ignored_columns }
}

fn position_of(column: Column, meanings: [Meaning]) -> Size? {
  if meanings.count(meaning => meaning == :known(column)) > 1 { fail Problem.repeated(column) }
  meanings.find(:known(column))
}

fn is_invisible(character: Char) -> Bool {
  character.is_space()
    or unicode.category(character) is :control
    or unicode.is_default_ignorable(character)
}

// Puts a space for each byte that's invisible or isn't UTF-8. Line feeds stay, to be counted.
fn blanked(cell: [u8]) -> List<u8> {
  var shown = List<u8>()
  while shown.size < cell.size {
    at = shown.size
    (character, size) = cell.decode_char(at) else (' ', 1)
    if character != '\n' and is_invisible(character) {
      shown.grow_by(size, ' ')
    } else {
      shown.extend(cell[at..at + size])
    }
  }

  shown
}

const around_a_name = ascii_set(" \n\"")

// What a heading means as it's written, with any quotes and invisible characters around it.
fn meaning_as_written(cell: [u8]) -> Meaning {
  meaning = meaning_of(blanked(cell).trim_chars(around_a_name))

  // Bytes that aren't UTF-8 may be a whole name, in another alphabet.
  if meaning is :blank and cell.utf8() is none { :ignored } else { meaning }
}

// Takes a cell as it's written, and keeps all of its quotes for the CSV reader to judge.
fn plain_heading(cell: [u8]) -> List<u8> {
  shown = blanked(cell)
  if meaning_as_written(cell) is not :ignored { return shown }

  end = shown.trim_end().size
  start = end - shown.trim().size
  if shown[start..].starts_with("\"") { return cell[start..end] }

  // The ranger may be shown an ignored heading, so it only loses the CRs that would be refused.
  concat([cell[..start].replace("\r", " "), cell[start..end], cell[end..].replace("\r", " ")])
}

// Where the first cell ends, unless the file ends with it.
fn end_of_cell(contents: [u8]) -> Size? {
  var is_quoted = false
  for at, byte in contents {
    if byte == '"' { is_quoted = not is_quoted }
    if not is_quoted and byte is ',' | '\n' { return at }
  }

  none
}

// The file with its header made plain, and any blank rows before that. Other rows are unchanged.
// This comes before the file is decoded, when a byte that isn't UTF-8 can still be told from a
// visible U+FFFD, and before it's read as CSV, which would refuse an invisible character that's
// outside a heading's quotes.
pub fn with_plain_header(contents: [u8]) -> List<u8> {
  var plain = List<u8>(), rest = contents, has_name = false
  while end_of_cell(rest) is some(end) {
    plain.extend(plain_heading(rest[..end]))
    has_name = has_name or meaning_as_written(rest[..end]) is not :blank
    if has_name and rest[end] == '\n' { return concat([plain, rest[end..]]) }
    plain.push(rest[end])
    rest = rest[end + 1..]
  }

  // Lines that end in lone CRs look like one long header, and are left for the reader to refuse.
  if contents.has('\r') { contents } else { plain + plain_heading(rest) }
}
