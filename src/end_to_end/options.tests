// Which options are accepted, and which mistake is reported first.
import server/scenarios { CommandResult, run_command, write_file }
import ../main { with_tool }
import ./examples { small_day }
import ./helpers { expect_bad_entry, expect_report, misused, run_on }

test "a mistake is explained, and exits with 2" with scenarios {
  with_tool(() => {
    expect run_command("2=2") == misused("--quota is needed")
    expect run_command("-q 4") == misused("there are no applications")
    expect run_command("-q 0 1=1") == misused("--quota must be at least 1")
    expect run_command("-q 4 -o -1 1=1") == misused("--overrun must be at least 0")
    expect run_command("-q 4 -t 100.01 1=1")
      == misused("--target: must be a percentage from 0 to 100")
    expect run_command("-q 4 2=9223372036854775807")
      == misused("there are too many people to count")
    expect_bad_entry("-q 4 0=1", "0=1")
  })
}

test "--decimals takes a whole number from 0 to 6, and is listed by --help" with scenarios {
  with_tool(() => {
    for bad in ["7", "-1"] {
      expect run_command("-q 9 --decimals {bad} 2=6") == misused("--decimals must be 0 to 6")
    }

    for bad in ["1.5", "2.0", "two", "''"] {
      expect run_command("-q 9 --decimals {bad} 2=6") == misused("--decimals has to be an integer")
    }

    expect run_command("-q 4 --decimals 2 2=2 3=1") == CommandResult { stdout: small_day }
    expect run_command("--help").stdout.contains("\n  --decimals N ")
  })
}

test "a missing quota is reported before a bad value, unless there's a season" with scenarios {
  with_tool(() => {
    for mistake in ["4-3", "-o x 1=1", "-t 200 1=1", "-t 200 1=5 4-3", "--decimals 1 4-3"] {
      expect run_command(mistake) == misused("--quota is needed")
    }

    expect run_command("--season s.csv -t 200")
      == misused("--target: must be a percentage from 0 to 100")
  })
}

test "a quota is noticed however it's given, and nothing else is taken for one" with scenarios {
  with_tool(() => {
    for lookalike in ["-oq", "-etq4", "q", "-3q", "-- -q4", "-- --quota=4", "-- --season s.csv"] {
      expect run_command("4-3 {lookalike}") == misused("--quota is needed")
    }

    for quota in ["-q4", "-q 4", "--quota=4", "--quota 4", "-q 0", "--day 2027-07-04"] {
      expect_bad_entry("4-3 {quota}", "4-3")
    }

    expect run_command("4-3 --quotas 4")
      == misused("unknown option --quotas. Did you mean --quota?")
  })
}

// In the help, a flag has no word for a value after its names. Only --help has no description.
fn short_flag(help_line: Str) -> Text? {
  (names, some(_description)) = help_line.trim().cut_text("  ") else return none
  [short, _long] = names.words().list() else return none
  try short.strip_suffix(",")
}

// This fails if a new flag's letter is left out of `flag_letters`.
test "a quota may follow the letter of any flag that --help lists" with scenarios {
  with_tool(() => {
    flags = run_command("--help").stdout.lines().filter_map(short_flag)
    expect flags.has("-e")
    for flag in flags { expect_bad_entry("4-3 {flag}q4", "4-3") }
  })
}

test "repeated options and sizes may stand anywhere among the entries" with scenarios {
  expected = """
    3 parties (7 people) applied for 4 places. The usage target is 91.67%.

    Rule                       skip    stop  overrun 0
    Cap on people                 4       4          4
    Party of 2 (2 applied)   66.67%  50.00%     66.67%
    Party of 3 (1 applied)   33.33%  33.33%     33.33%
    Gap between sizes        33.33%  16.67%     33.33%
    Expected unused places     0.33    1.00       0.33
    Expected people over       0.00    0.00       0.00
    Expected usage          <91.67%  75.00%    <91.67%
    Meets the target             no      no         no

    Exact values             skip  stop  overrun 0
    Party of 2 (2 applied)    2/3   1/2        2/3
    Party of 3 (1 applied)    1/3   1/3        1/3
    Gap between sizes         1/3   1/6        1/3
    Expected unused places    1/3     1        1/3
    Expected people over        0     0          0
    Expected usage          11/12   3/4      11/12

    Recommended: none. No rule meets the usage target.

    """
  expect_report("-q 9 -t 50 2=1 3=1 7=0 2=1 -q 4 -o 0 -t 91.67", expected)
}

const repeated_season = "--season can only be given once"

test "a second --season is refused" with scenarios {
  with_tool(() => {
    write_file("july.csv", "date,size,count\n2027-07-04,2,10\n2027-07-04,5,6\n")
    write_file("august.csv", "date,size,count\n2027-08-04,1,5\n2027-08-04,2,2\n")
    expect run_command("--season july.csv --season august.csv -q 6") == misused(repeated_season)
  })
}

// Each option's name, and two ways to give it.
const repeatable: List<(Text, Text, Text)> = [
  ("season", "--season season.csv", "--season=other.csv"),
  ("day", "--day 2027-07-04", "--day=2027-07-05"),
  ("quota", "-q5", "--quota 7"),
  ("overrun", "-o 1", "--overrun=3"),
  ("target", "-t .9", "--target 95"),
  ("decimals", "--decimals 0", "--decimals=4"),
  ("exact", "-e", "--exact"),
]

type Repeatable = Int where 0 <= it < repeatable.size
type Uses = List<(Repeatable, Bool)> where it.size <= 8

test "in any mix of options, no season is dropped, and any other's last value counts" (given: Uses)
    with scenarios {
  var words = List<Text>(), last = Map<Text, Text>()
  for (pick, is_first_way) in given {
    (name, first_way, second_way) = repeatable[pick]
    last[name] = if is_first_way { first_way } else { second_way }
    words.push(last[name])
  }

  contents = "date,size,count\n2027-07-04,2,3\n2027-07-04,3,1\n2027-07-05,4,2\n"
  with_tool(() => {
    write_file("other.csv", contents)
    expect run_on(contents, "-q 6 {words.join(" ")}")
      == if last.has("season") {
        misused(repeated_season)
      } else {
        CommandResult { stdout: run_on(contents, "-q 6 {last.values().join(" ")}").stdout }
      }
  })
}
