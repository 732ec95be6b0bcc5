pub fn days_in(contents: [u8], usual_quota: Quota? = 6) -> List<Text> {
  read_season(contents, usual_quota).days.map(dated => {
    entries = dated.day.applications.by_size.map(entry => "{entry}").join(" ")
    "{dated.date} -q {dated.day.quota} {entries}"
  })
}

pub fn refusal(contents: [u8], usual_quota: Quota? = 6) -> Text? {
  _ = read_season(contents, usual_quota) catch mistake { return mistake.message }
  none
}

test "a date's rows add up wherever they stand, and its quota may be on any of them" {
  contents = """
    date,size,count,quota
    2027-07-05,4,2,
    2026-12-31,1,,
    2027-07-05,9,0,12
    2027-07-05,2,1,012
    2027-07-05,4,,
    """
  expect days_in(contents) == ["2026-12-31 -q 6 1=1", "2027-07-05 -q 12 2=1 4=3"]
}

test "a date with no parties is ignored, and needs no quota" {
  contents = "date,size,count,quota\n2027-07-04,2,0,\n2028-02-29,2,1,5\n"
  expect days_in(contents, none) == ["2028-02-29 -q 5 2=1"]
}

test "the earliest date with no quota or too many people is named, after any bad line" {
  crowded = "date,size\n2027-07-05,{Int.max_value()}\n2027-07-04,1\n2027-07-05,1\n"
  expect refusal(crowded) == "2027-07-05 has too many people to count"
  expect refusal(crowded, none) == "2027-07-04 has no quota, so give it one or add --quota"
  expect refusal("{crowded}x", none) == "line 5: the row has 1 cell, but the header has 2"
}

test "a season needs a party" {
  expect refusal(each("", "date,size\n", "date,size,count\n2027-07-04,2,0\n"))
    == "there are no applications"
}

test "a damaged file is read or refused, and never panics" (damage: List<(u8, u8)>) {
  var contents = copy "date,size,count,quota\r\n2027-07-04,\"2\",3,\r\n2027-07-04,4,,10\r\n".bytes
  for (at, byte) in damage.first_items(3) { contents[at % contents.size] = byte }
  expect refusal(contents) != ""
}
