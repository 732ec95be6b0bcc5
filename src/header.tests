import ./season_file { days_in, read_season, refusal }

test "a missing or repeated column is named" {
  expect refusal("day,size\n") == `the header has no "date" column`
  expect refusal("date,count\n2027-07-04,2") == `the header has no "size" column`
  name = each("date", "size", "count", "quota")
  expect refusal("date,size,count,quota, {name.upper_ascii()}\n")
    == "the header has more than one \"{name}\" column"
}

test "an invisible character doesn't hide a heading" {
  windows_space: List<u8> = [0xa0]
  heading = each([
    concat(["count", windows_space]),
    copy "count\u{200b}".bytes,
    copy "\u{feff}\u{feff}count".bytes,
    copy "\n\u{feff}count".bytes,
    copy "\"\u{feff}count\"".bytes,
  ])
  expect days_in(concat([heading, ",date,size\n10,2027-07-04,2\n6,2027-07-04,5\n"]))
    == ["2027-07-04 -q 6 2=10 5=6"]
}

// From Unicode's tables: White_Space, the control characters and Default_Ignorable_Code_Point. A
// line feed is left out, since outside quotes it ends the row.
const invisible_ranges: List<(Int, Int)> = [
  (0, 9),
  (0xb, 0xc),
  (0xd, 0xd),
  (0xe, 0x1f),
  (0x20, 0x20),
  (0x7f, 0xa0),
  (0xad, 0xad),
  (0x34f, 0x34f),
  (0x61c, 0x61c),
  (0x115f, 0x1160),
  (0x1680, 0x1680),
  (0x17b4, 0x17b5),
  (0x180b, 0x180f),
  (0x2000, 0x200f),
  (0x2028, 0x202f),
  (0x205f, 0x206f),
  (0x3000, 0x3000),
  (0x3164, 0x3164),
  (0xfe00, 0xfe0f),
  (0xfeff, 0xfeff),
  (0xffa0, 0xffa0),
  (0xfff0, 0xfff8),
  (0x1bca0, 0x1bca3),
  (0x1d173, 0x1d17a),
  (0xe0000, 0xe0fff),
]

// No run of these is UTF-8.
type StrayByte = u8 where 0x80 <= it <= 0xc1 or it >= 0xf5
type Invisible = character(u8, u16) | stray(StrayByte)
type Padding = List<Invisible> where it.size <= 3

fn padding_bytes(padding: Padding) -> List<u8> {
  var bytes = List<u8>()
  for invisible in padding {
    match invisible {
      :character(range, offset) => {
        (first, last) = invisible_ranges[range % invisible_ranges.size]
        character = Char.of(u32(first + offset % (last - first + 1))) else panic("it's listed")
        bytes.extend("{character}")
      }
      :stray(byte) => bytes.push(byte)
    }
  }

  bytes
}

// What stands around a name, and around its quotes if it has any.
data Disguise { inside: (Padding, Padding), outside: (Padding, Padding)? }

fn Disguise.of(self, name: Str) -> List<u8> {
  padded = concat([padding_bytes(@inside.0), name, padding_bytes(@inside.1)])
  (front, back) = @outside else return padded
  concat([padding_bytes(front), "\"", padded, "\"", padding_bytes(back)])
}

const all_headings: List<Text> = ["Date", "size", "COUNT", "quota"]

test "no mix of invisible characters around the columns' names changes what's read" (
  disguises: [Disguise; 4],
  first: u8,
) {
  cells = ["2027-07-04", "2", "10", "9"]
  order = [0, 1, 2, 3].map(at => (at + Int(first)) % 4)
  contents = concat([
    each("", "\u{feff}", "\r\n", "\u{feff}\u{feff}\n,\"\u{200b}\"\n"),
    order.map(at => disguises[at].of(all_headings[at])).join(","),
    each("\n", "\r\n"),
    order.map(at => cells[at]).join(","),
  ])
  expect days_in(contents) == ["2027-07-04 -q 9 2=10"]
}

test "no mix of invisible characters hides a repeated column" (disguise: Disguise) {
  name = each(all_headings)
  expect refusal(concat(["date,size,count,quota,", disguise.of(name), "\n"]))
    == "the header has more than one \"{name.lower_ascii()}\" column"
}

test "no mix of invisible characters gets another heading read, or left unlisted" (
  disguise: Disguise,
) {
  name = each("Trip", "co\u{200b}unt", "count\u{fffd}", "count\u{301}", "count.")
  contents = concat([disguise.of(name), ",date,size\n10,2027-07-04,2"])
  expect days_in(contents) == ["2027-07-04 -q 6 2=1"]
  expect read_season(contents, 6).ignored_columns.map(listed => listed.contains(name)) == [true]
}

test "a CR among the invisible characters around an ignored heading isn't refused" {
  expect days_in("Trip\r\u{0},date,size\nx,2027-07-04,2") == ["2027-07-04 -q 6 2=1"]
}

test "an invisible heading is blank, but one in another encoding is a name" {
  cyrillic: List<u8> = [0xf7, 0xe5, 0xeb]
  contents = concat(["\u{feff}\u{feff},date,size,\"\u{200b}\",", cyrillic, "\n,2027-07-04,2,,10"])
  expect read_season(contents, 6).ignored_columns == ["\u{fffd}\u{fffd}\u{fffd}"]
}

test "invisible characters still count in other rows, and the header's lines are still counted" {
  header = "\u{200b}\ndate,\"\n\u{200b}size\r\n\"\n"
  expect refusal("{header}2027-07-04,2\u{200b}")
    == "line 5: the size must be a whole number of at least 1, but got \"2\u{200b}\""
  expect refusal("{header}\u{200b}") == "line 5: the row has 1 cell, but the header has 2"
}

test "a header with a misplaced quote, or a lone CR as its line ending, is refused" {
  (header, problem) = each(
    ("date,size,count\"\n", "an unquoted cell contains a quote"),
    ("date,size,\"count\"\u{200b}\"\"\n", "there's text after a cell's closing quote"),
    ("date,size,\"count\n", "a quote isn't closed"),
    ("date,size,count\r", "a CR isn't followed by an LF"),
    ("date,size,\r", "a CR isn't followed by an LF"),
  )
  expect refusal("{header}2027-07-04,2,") == "line 1: {problem}"
}
