// What the ranger is told about a season's columns.
import server/scenarios { CommandResult, run_command }
import ../main { with_tool }
import ./helpers { refused, run_on, tables_and_advice }

test "a count or a quota under another name is reported as ignored" with scenarios {
  with_tool(() => {
    renamed = "date,size,Party Count, Trip ,\n2027-07-04,2,10,Lake loop,\n2027-07-04,5,6,,\n"
    expect run_on(renamed, "-q 6") == CommandResult {
      stdout: run_on("date,size\n2027-07-04,2\n2027-07-04,5\n", "-q 6").stdout,
      stderr: "permit-odds: ignored columns: \"Party Count\", \"Trip\"\n",
    }

    daily = "date,size,count,Daily Quota\n2027-07-04,2,10,6\n2027-07-04,5,6,6\n"
    expect run_on(daily, "-q 60 --day 2027-07-04") == CommandResult {
      stdout: run_command("-q 60 2=10 5=6").stdout,
      stderr: "permit-odds: ignored columns: \"Daily Quota\"\n",
    }
  })
}

// Headings that name no column: each as it's written, and as it's listed unless it's blank.
const other_headings: List<(Text, Text?)> = [
  ("", none),
  (" \t", none),
  (`""`, none),
  ("counts", "counts"),
  ("Daily Quota", "Daily Quota"),
  (" Trip\u{a0}", "Trip"),
  ("Région", "Région"),
  ("#", "#"),
  (`" size, ""net"" "`, `size, "net"`),
  ("\"Party\ncount\"", `Party\x0acount`),
  ("\u{1b}[2J", `\x1b[2J`),
]

type OtherHeading = Int where 0 <= it < other_headings.size
type OtherColumns = List<(OtherHeading, u8)> where it.size <= 6

test "when counts or quotas are missing, every ignored column that has a name is listed" (
  others: OtherColumns,
  has_count: Bool,
  has_quota: Bool,
) with scenarios {
  // Each column has a heading, a cell, and the name that it's listed by.
  var columns: List<(Text, Text, Text?)> = [("Size", "2", none), ("date", "2027-07-04", none)]
  if has_count { columns.push((" COUNT", "4", none)) }
  if has_quota { columns.push(("quota", "5", none)) }
  plain = copy columns
  for (pick, place) in others {
    (heading, listed) = other_headings[pick]
    columns.insert(place % (columns.size + 1), (heading, "7", listed))
  }

  [without_others, with_others] = [plain, columns].map(sheet => {
    "{sheet.map(column => column.0).join(",")}\n{sheet.map(column => column.1).join(",")}"
  }) else panic("there are two files")

  names = columns.filter_map(column => column.2).map(name => "\"{name}\"").join(", ")
  is_quiet = names == "" or (has_count and has_quota)
  with_tool(() => {
    for arguments in ["-q 6", "-q 6 --day 2027-07-04"] {
      expect run_on(with_others, arguments) == CommandResult {
        stdout: run_on(without_others, arguments).stdout,
        stderr: if is_quiet { "" } else { "permit-odds: ignored columns: {names}\n" },
      }
    }

    // With no report, there's only the reason for that.
    expect run_on(with_others, "-q 6 --day 2027-07-05")
      == refused("there are no applications for 2027-07-05")
  })
}

test "a long list of ignored columns isn't cut short" with scenarios {
  names = List.filled_by(200, at => "\"Question {at}\"").join(", ")
  with_tool(() => {
    expect run_on("date,size,{names}\n2027-07-04,2{",".repeat(200)}", "-q 6").stderr
      == "permit-odds: ignored columns: {names}\n"
  })
}

test "invisible characters lose no count or quota, and hide no repeated column" with scenarios {
  rows = "10,2027-07-04,2,6\r\n6,2027-07-04,5,6\r\n"
  with_tool(() => {
    marked = run_on("\u{feff}\u{feff}count,date,size,Quota \u{200b}\r\n{rows}", "-q 60")
    expect marked == CommandResult { stdout: run_on("count,date,size,quota\n{rows}", "").stdout }
    expect tables_and_advice(marked).has("Party of 5 (6 applied) 6.25% 6.25% 10.42%")
    expect run_on("date,size,count,count\u{200b}\n2027-07-04,2,10,3\n", "-q 6")
      == refused(`the header has more than one "count" column`)
  })
}
