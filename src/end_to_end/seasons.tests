// A season's whole report, and that of one of its days.
import random
import server/scenarios { CommandResult }
import ../main { with_tool }
import ../report_model { SmallDay, two_places }
import ../rounding { Decimals }
import ../samples { Excess, FewParties, Hundredths, SmallOverrun, SmallQuota }
import ../season_model { SmallSeason }
import ./examples { export_lines, september, two_busy_days }
import ./helpers { expect_season, run_on, tables_and_advice }

test "a season's tables cover its busy days" with scenarios {
  contents = """
    date,size
    2027-07-03,2
    2027-07-04,4
    2027-07-03,1
    2027-07-05,2
    2027-07-03,4
    2027-07-04,2
    2027-07-03,2
    2027-07-04,3
    2027-07-05,4
    2027-07-04,1
    2027-07-04,2
    2027-07-06,5

    """
  expected = """
    12 parties (32 people) applied on 4 days. The usage target is 90.00%.
    The figures cover 2 busy days: 9 parties (21 people) for 12 places.

    Rule                          skip        stop   overrun 1
    Allowed over each day            0           0           1
    Party of 1 (2 applied)      71.67%      54.17%      60.83%
    Party of 2 (4 applied)      60.42%      52.50%      62.50%
    Party of 3 (1 applied)      45.00%      41.67%      51.67%
    Party of 4 (2 applied)      42.50%      42.50%      56.67%
    Average daily gap           30.56%      12.04%       6.48%
    Widest daily gap            41.67%      15.00%      11.67%
    Widest on               2027-07-04  2027-07-04  2027-07-04
    Expected unused places        0.98        2.07        0.45
    Expected people over          0.00        0.00        0.75
    Expected usage              91.81%      82.78%      96.25%
    Meets the target               yes          no         yes

    Exact values               skip     stop  overrun 1
    Party of 1 (2 applied)    43/60    13/24     73/120
    Party of 2 (4 applied)    29/48    21/40        5/8
    Party of 3 (1 applied)     9/20     5/12      31/60
    Party of 4 (2 applied)    17/40    17/40      17/30
    Average daily gap         11/36   13/108      7/108
    Widest daily gap           5/12     3/20       7/60
    Expected unused places    59/60    31/15       9/20
    Expected people over          0        0        3/4
    Expected usage          661/720  149/180      77/80

    Recommended: overrun 1. No rule that meets the target has a smaller gap.

    """
  expect_season(contents, "-q 6 -o 1", expected)
}

test "a spreadsheet's export, with every day's warnings" with scenarios {
  expected = """
    11 parties (58 people) applied on 3 days. The usage target is 80.00%.
    The figures cover 2 busy days: 9 parties (34 people) for 15 places.

    Rule                          skip        stop   overrun 2
    Allowed over each day            0           0           2
    Party of 1 (1 applied)      66.67%      58.33%      58.33%
    Party of 2 (5 applied)      66.67%      63.33%      71.67%
    Party of 7 (1 applied)       0.00%       0.00%      25.00%
    Party of 8 (2 applied)      25.00%      25.00%      37.50%
    Average daily gap           41.67%      37.50%      33.33%
    Widest daily gap            66.67%      66.67%      50.00%
    Widest on               2027-07-10  2027-07-10  2027-07-10
    Expected unused places        3.67        4.08        1.25
    Expected people over          0.00        0.00        1.75
    Expected usage              75.56%      72.78%      91.67%
    Meets the target                no          no         yes

    Exact values             skip     stop  overrun 2
    Party of 1 (1 applied)    2/3     7/12       7/12
    Party of 2 (5 applied)    2/3    19/30      43/60
    Party of 7 (1 applied)      0        0        1/4
    Party of 8 (2 applied)    1/4      1/4        3/8
    Average daily gap        5/12      3/8        1/3
    Widest daily gap          2/3      2/3        1/2
    Expected unused places   11/3    49/12        5/4
    Expected people over        0        0        7/4
    Expected usage          34/45  131/180      11/12

    Warning: on 2027-07-08, a party of 20 can never fit under any rule, so it's left out of the gap.
    Warning: on 2027-07-10, a party of 7 can never fit under skip or stop, and its 0% sets the gap.
    Warning: on 2027-07-10, a party of 8 can never fit under any rule, so it's left out of the gap.
    Recommended: overrun 2. No rule that meets the target has a smaller gap.

    """
  expect_season(export_lines.join("\r\n"), "-t 80", expected)
}

test "the advice goes by the average daily gap, and not by the spread of the season's chances"
    with scenarios {
  expected = """
    28 parties (127 people) applied on 2 days. The usage target is 85.00%.
    The figures cover 2 busy days: 28 parties (127 people) for 18 places.

    Rule                           skip        stop   overrun 1
    Allowed over each day             0           0           1
    Party of 3 (13 applied)      22.89%      18.72%      22.89%
    Party of 4 (1 applied)       20.00%      20.00%      40.00%
    Party of 6 (14 applied)       9.37%       9.37%       9.37%
    Average daily gap             8.43%       4.42%       4.85%
    Widest daily gap             20.00%      15.00%       5.91%
    Widest on                2027-08-06  2027-08-06  2027-08-07
    Expected unused places         0.40        2.02        0.00
    Expected people over           0.00        0.00        0.40
    Expected usage               97.78%      88.75%     100.00%
    Meets the target                yes         yes         yes

    Exact values                   skip         stop   overrun 1
    Party of 3 (13 applied)  3764/16445   3079/16445  3764/16445
    Party of 4 (1 applied)          1/5          1/5         2/5
    Party of 6 (14 applied)    166/1771     166/1771    166/1771
    Average daily gap          545/6468  5713/129360    157/3234
    Widest daily gap                1/5         3/20    314/5313
    Expected unused places          2/5    2561/1265           0
    Expected people over              0            0         2/5
    Expected usage                44/45  20209/22770           1

    Recommended: stop. No rule that meets the target has a smaller gap.

    """
  expect_season(two_busy_days, "-q 50 -o 1 -t 85", expected)
}

test "a date with no parties isn't counted, and the earlier of two widest days is named"
    with scenarios {
  expected = """
    9 parties (17 people) applied on 3 days. The usage target is 90.00%.
    The figures cover 3 busy days: 9 parties (17 people) for 10 places.

    Rule                          skip        stop   overrun 2
    Allowed over each day            0           0           2
    Party of 1 (3 applied)      66.67%      66.67%      66.67%
    Party of 2 (4 applied)      66.67%      50.00%      66.67%
    Party of 3 (2 applied)      33.33%      33.33%      66.67%
    Average daily gap           22.22%      11.11%       0.00%
    Widest daily gap            33.33%      16.67%       0.00%
    Widest on               2027-09-04  2027-09-04  2027-09-04
    Expected unused places        0.67        2.00        0.00
    Expected people over          0.00        0.00        1.33
    Expected usage              93.33%      80.00%     100.00%
    Meets the target               yes          no         yes

    Exact values             skip  stop  overrun 2
    Party of 1 (3 applied)    2/3   2/3        2/3
    Party of 2 (4 applied)    2/3   1/2        2/3
    Party of 3 (2 applied)    1/3   1/3        2/3
    Average daily gap         2/9   1/9          0
    Widest daily gap          1/3   1/6          0
    Expected unused places    2/3     2          0
    Expected people over        0     0        4/3
    Expected usage          14/15   4/5          1

    Recommended: overrun 2. No rule that meets the target has a smaller gap.

    """
  expect_season(september, "", expected)
}

test "with no busy day, there are no tables" with scenarios {
  contents = """
    date,size,count
    2028-02-29,2,3
    2028-02-29,9,1
    2028-03-01,1,1

    """
  expected = """
    5 parties (16 people) applied on 2 days. The usage target is 90.00%.

    Warning: on 2028-02-29, a party of 9 can never fit under any rule, so it's left out of the gap.
    Recommended: none. No day is busy.

    """
  expect_season(contents, "-q 6", expected)
}

test "--day prints that day's own report" with scenarios {
  expected = """
    4 parties (13 people) applied for 10 places. The usage target is 80.00%.

    Rule                      skip    stop  overrun 2
    Cap on people               10      10         12
    Party of 1 (1 applied)  66.67%  58.33%     58.33%
    Party of 2 (2 applied)  66.67%  58.33%     66.67%
    Party of 8 (1 applied)  50.00%  50.00%     75.00%
    Gap between sizes       16.67%   8.33%     16.67%
    Expected unused places    2.67    3.08       1.25
    Expected people over      0.00    0.00       0.50
    Expected usage          73.33%  69.17%     87.50%
    Meets the target            no      no        yes

    Exact values             skip    stop  overrun 2
    Party of 1 (1 applied)    2/3    7/12       7/12
    Party of 2 (2 applied)    2/3    7/12        2/3
    Party of 8 (1 applied)    1/2     1/2        3/4
    Gap between sizes         1/6    1/12        1/6
    Expected unused places    8/3   37/12        5/4
    Expected people over        0       0        1/2
    Expected usage          11/15  83/120        7/8

    Recommended: overrun 2. No rule that meets the target has a smaller gap.

    """
  expect_season(export_lines.join("\r\n"), "--day 2027-07-09 -q 3 -t 80", expected)
}

type FewDays = List<(SmallQuota, FewParties)> where 1 <= it.size <= 4

// The dates are two apart, so that others can be put among them.
fn small_season(days: FewDays, overrun: Int) -> SmallSeason {
  var by_date = Map<Text, SmallDay>()
  for index, (quota, parties) in days {
    by_date["2027-07-1{2 * index + 1}"] = SmallDay {
      quota,
      overrun,
      parties: parties.map(size => Int(size)),
    }
  }

  SmallSeason { by_date }
}

// Each party has a row, and each date's quota is on just one of them.
fn rows_of(season: SmallSeason) -> List<Text> {
  var rows = List<Text>()
  for date, day in season.by_date {
    rows.push("{date},{day.parties[0]},{day.quota}")
    for size in day.parties[1..] { rows.push("{date},{size},") }
  }

  rows
}

fn shuffled_file(take rows: List<Text>, seed: u8) -> Text {
  var generator = random.new(seed)
  generator.shuffle(edit rows)
  "date,size,quota\n{rows.join("\n")}"
}

test "the whole report is the model's, in any order of the rows, and so is each day's" (
  days: FewDays,
  overrun: SmallOverrun,
  target: Hundredths,
  seed: u8,
) with scenarios {
  season = small_season(days, overrun)
  contents = shuffled_file(rows_of(season), seed)
  with_tool(() => {
    for tried in Set.of([Int(target)] + season.usages()) {
      expect run_on(contents, "-o {overrun} -t {two_places(tried)}")
        == CommandResult { stdout: season.report(tried) }
    }

    for date, day in season.by_date {
      expect run_on(contents, "-o {overrun} -t {two_places(target)} --day {date}")
        == CommandResult { stdout: day.report(target) }
    }
  })
}

test "a season's report is the model's with any places, and so is each day's" (
  days: FewDays,
  overrun: SmallOverrun,
  decimals: Decimals,
  pick: u8,
) with scenarios {
  season = small_season(days, overrun)
  contents = shuffled_file(rows_of(season), pick)
  targets = [9000] + season.usages()
  target = targets[pick % targets.size]
  arguments = "-o {overrun} -t {two_places(target)} --decimals {decimals}"
  with_tool(() => {
    expect run_on(contents, arguments) == CommandResult { stdout: season.report(target, decimals) }
    for date, day in season.by_date {
      expect run_on(contents, "{arguments} --day {date}")
        == CommandResult { stdout: day.report(target, decimals) }
    }
  })
}

test "quiet days change neither the tables nor the advice, and oversized parties only their rows" (
  days: FewDays,
  overrun: SmallOverrun,
  target: Hundredths,
  quiet: FewParties,
  excess: Excess,
  seed: u8,
) with scenarios {
  season = small_season(days, overrun)
  quiet_rows = quiet.map(size => "2027-07-1{2 * (seed % 5)},{size},{quiet.sum()}")
  oversized_rows = season.by_date.map((date, day) => "{date},{day.quota + overrun + excess},")
    + ["2027-07-01,{1 + overrun + excess},1"]
  arguments = "-o {overrun} -t {two_places(target)}"
  with_tool(() => {
    [plain, with_quiet, with_oversized] = [List<Text>(), quiet_rows, oversized_rows].map(
      added => tables_and_advice(run_on(shuffled_file(rows_of(season) + added, seed), arguments))
    ) else panic("there are three runs")
    expect with_quiet == plain
    expect with_oversized.filter(line => not line.starts_with("Party of"))
      == plain.filter(line => not line.starts_with("Party of"))
  })
}
