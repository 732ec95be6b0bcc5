// Clears away the invisible characters that would hide a heading. This comes before the file is
// decoded, when a byte that isn't UTF-8 can still be told from a visible U+FFFD, and before it's
// read as CSV, which would refuse one that's outside a heading's quotes.
import unicode

pub type Column = date | size | count | quota

pub fn Column.is_named(self, heading: [u8]) -> Bool { heading.equals_no_case_ascii(@name) }

fn is_invisible(character: Char) -> Bool {
  character.is_space()
    or unicode.category(character) is :control
    or unicode.is_default_ignorable(character)
}

// Puts a space for each byte that's invisible or isn't UTF-8. Line feeds stay, to be counted.
fn blanked(cell: [u8]) -> List<u8> {
  var shown = List<u8>()
  while shown.size < cell.size {
    at = shown.size
    (character, size) = cell.decode_char(at) else (' ', 1)
    if character != '\n' and is_invisible(character) {
      shown.grow_by(size, ' ')
    } else {
      shown.extend(cell[at..at + size])
    }
  }

  shown
}

const around_a_name = ascii_set(" \n\"")

// Bytes that aren't UTF-8 may be a whole name, in another alphabet.
fn is_blank(cell: [u8]) -> Bool {
  cell.utf8() is not none and blanked(cell).trim_chars(around_a_name).is_empty()
}

// Takes a cell as it's written, and keeps all of its quotes for the CSV reader to judge.
fn plain_heading(cell: [u8]) -> List<u8> {
  shown = blanked(cell)
  name = shown.trim_chars(around_a_name)
  if is_blank(cell) or Column.all.any(column => column.is_named(name)) { return shown }

  end = shown.trim_end().size
  start = end - shown.trim().size
  if shown[start..].starts_with("\"") { return cell[start..end] }

  // The ranger may be shown an ignored heading, so it only loses the CRs that would be refused.
  concat([cell[..start].replace("\r", " "), cell[start..end], cell[end..].replace("\r", " ")])
}

// Where the first cell ends, unless the file ends with it.
fn end_of_cell(contents: [u8]) -> Size? {
  var is_quoted = false
  for at, byte in contents {
    if byte == '"' { is_quoted = not is_quoted }
    if not is_quoted and byte is ',' | '\n' { return at }
  }

  none
}

// The file with its header made plain, and any blank rows before that. Other rows are unchanged.
pub fn with_plain_header(contents: [u8]) -> List<u8> {
  var plain = List<u8>(), rest = contents, has_name = false
  while end_of_cell(rest) is some(end) {
    plain.extend(plain_heading(rest[..end]))
    has_name = has_name or not is_blank(rest[..end])
    if has_name and rest[end] == '\n' { return concat([plain, rest[end..]]) }
    plain.push(rest[end])
    rest = rest[end + 1..]
  }

  // Lines that end in lone CRs look like one long header, and are left for the reader to refuse.
  if contents.has('\r') { contents } else { plain + plain_heading(rest) }
}
