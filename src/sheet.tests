import ./samples { Huge }
import ./season_file { days_in, refusal }

test "what a spreadsheet adds makes no difference" {
  contents = each(
    "\u{feff}date,size\r\n2027-07-04,2\r\n",
    "\u{feff}\"SIZE\",\"Date\"\n\"2\",\" 2027-07-04\"",
    "\n,,,\n date\t, size \n  \n,\n\"\", ,\n \"2027-07-04\" ,2\u{a0}\n",
    "note,date,,size,,note\n\"a, \"\"b\"\"\nc\",2027-07-04,x,2,,y\n",
  )
  expect days_in(contents) == ["2027-07-04 -q 6 2=1"]
}

test "bytes that aren't UTF-8 only matter in a column that's read" {
  accent: List<u8> = [0xe9]
  expect days_in(concat(["name,date,size\nRen", accent, ",2027-07-04,2"]))
    == ["2027-07-04 -q 6 2=1"]
  expect refusal(concat(["date,size\n2027-07-04,2", accent]))
    == "line 2: the size must be a whole number of at least 1, but got \"2\u{fffd}\""
}

test "a bad date is quoted" {
  date = each("", "2027-02-29", "2100-02-29", "2027-13-01", "2027-7-4", "7/4/2027")
  expect refusal("date,size\n{date},2")
    == "line 2: the date must be a real one, written as YYYY-MM-DD, but got \"{date}\""
}

test "a bad number is quoted" {
  (name, least) = each(("size", 1), ("count", 0), ("quota", 1))
  value = each("{least - 1}", "x", "2.0", "1 2", "+9223372036854775808", "99999999999999999999x")
  cells =
    ["size", "count", "quota"].map(other => copy (if other == name { value[..] } else { "1" }))
  expect refusal("date,size,count,quota\n2027-07-04,{cells.join(",")}")
    == "line 2: the {name} must be a whole number of at least {least}, but got \"{value}\""
}

test "a number beyond the limit is quoted as too large" (huge: Huge) {
  name = each("size", "count", "quota")
  value = each("9223372036854775808", "99999999999999999999", huge.digits())
  cells =
    ["size", "count", "quota"].map(other => copy (if other == name { value[..] } else { "1" }))
  expect refusal("date,size,count,quota\n2027-07-04,{cells.join(",")}")
    == "line 2: the {name} is too large: the limit is 9223372036854775807, but got \"{value}\""
}

test "the limit itself isn't too large, however many zeros lead it" {
  expect days_in("date,size,quota\n2027-07-04,{"0".repeat(40)}2,009223372036854775807")
    == ["2027-07-04 -q 9223372036854775807 2=1"]
}

test "a row needs a size even if it has no parties" {
  expect refusal("date,size,count\n2027-07-04,,0")
    == `line 2: the size must be a whole number of at least 1, but got ""`
}

const bad_rows: List<(Text, Text)> = [
  ("2027-07-04,x,,", `the size must be a whole number of at least 1, but got "x"`),
  ("2027-07-04,2,12,", `2027-07-04 already has a quota of 10, but got "12"`),
  ("2027-07-04,2,10", "the row has 3 cells, but the header has 4"),
  ("2027-07-04,2,1,000,", "the row has 5 cells, but the header has 4"),
  (`2027-07-04,"2"2,,`, "there's text after a cell's closing quote"),
]

test "the first bad line is named, counting empty lines and those inside a cell" {
  (first, problem) = each(bad_rows)
  (second, _) = each(bad_rows)
  lines: List<Text> = [
    "",
    "date,size,quota,note",
    `2027-07-04,2,10,"two`,
    `lines"`,
    "",
    ",,,",
    first,
    second,
  ]
  expect refusal(lines.join(each("\n", "\r\n"))) == "line 7: {problem}"
}

test "a quote that's never closed is named where it opens" {
  expect refusal("date,size\n2027-07-04,\"2\n2027-07-05,2\n") == "line 2: a quote isn't closed"
}
