// Parties that are larger than a rule's cap, and which sizes count in a day's gap.
import server/scenarios { run_command }
import ../main { with_tool }
import ../report_model { two_places }
import ../samples { Excess, FewParties, Hundredths, SmallOverrun, SmallQuota }
import ./helpers { expect_line, expect_report, report_lines }

test "a size that can never fit gets a warning" with scenarios {
  with_tool(() => {
    day = "--quota 3 1=1 4=1 9=1"
    expect_line(day, "Party of 4 (1 applied) 0.00% 0.00% 100.00%")
    expect_line(
      day,
      "Warning: a party of 4 can never fit under skip or stop, and its 0% sets the gap.",
    )
    expect_line(
      day,
      "Warning: a party of 9 can never fit under any rule, so it's left out of the gap.",
    )
    expect_line("--quota 3 9=1", "Expected unused places 3.00 3.00 3.00")
  })
}

test "a party that no rule can admit keeps its rows, and is left out of the gap" with scenarios {
  expected = """
    14 parties (47 people) applied for 10 places. The usage target is 50.00%.

    Rule                       skip    stop  overrun 2
    Cap on people                10      10         12
    Party of 1 (5 applied)   49.01%  37.86%     39.00%
    Party of 2 (5 applied)   38.72%  35.68%     40.43%
    Party of 4 (3 applied)   30.52%  30.52%     38.30%
    Party of 20 (1 applied)   0.00%   0.00%      0.00%
    Gap between sizes        18.50%   7.34%      2.13%
    Expected unused places     0.02    0.88       0.00
    Expected people over       0.00    0.00       0.59
    Expected usage           99.84%  91.23%    100.00%
    Meets the target            yes     yes        yes

    Exact values                      skip          stop     overrun 2
    Party of 1 (5 applied)      8831/18018   17054/45045    7027/18018
    Party of 2 (5 applied)     19931/51480   32147/90090  72847/180180
    Party of 4 (3 applied)       1571/5148     1571/5148   13801/36036
    Party of 20 (1 applied)              0             0             0
    Gap between sizes           6665/36036  13231/180180    1921/90090
    Expected unused places       569/36036       718/819             0
    Expected people over                 0             0       136/231
    Expected usage           359791/360360     3736/4095             1

    Warning: a party of 20 can never fit under any rule, so it's left out of the gap.
    Recommended: overrun 2. No rule that meets the target has a smaller gap.

    """
  expect_report("-q 10 -t 50 1=5 2=5 4=3 20=1", expected)
}

test "a party of 44 doesn't turn the advice from the overrun to stop" with scenarios {
  expected = """
    94 parties (291 people) applied for 24 places. The usage target is 90.00%.

    Rule                        skip    stop  overrun 2
    Cap on people                 24      24         26
    Party of 1 (15 applied)   13.70%  10.09%     10.34%
    Party of 2 (40 applied)   10.34%   9.73%     10.38%
    Party of 3 (12 applied)    9.61%   9.37%     10.42%
    Party of 4 (20 applied)    9.06%   9.00%      9.87%
    Party of 6 (6 applied)     8.24%   8.24%      9.06%
    Party of 44 (1 applied)    0.00%   0.00%      0.00%
    Gap between sizes          5.45%   1.85%      1.36%
    Expected unused places     <0.01    1.16       0.00
    Expected people over        0.00    0.00       0.76
    Expected usage           >99.99%  95.16%    100.00%
    Meets the target             yes     yes        yes

    These are rounded from exact fractions, which are long. Add --exact to see them.

    Warning: a party of 44 can never fit under any rule, so it's left out of the gap.
    Recommended: overrun 2. No rule that meets the target has a smaller gap.

    """
  expect_report("-q 24 1=15 2=40 3=12 4=20 6=6 44=1", expected)
}

test "a size that only the overrun can admit still counts in every gap" with scenarios {
  expected = """
    7 parties (27 people) applied for 6 places. The usage target is 80.00%.

    Rule                       skip    stop  overrun 2
    Cap on people                 6       6          8
    Party of 1 (2 applied)   80.00%  58.33%     52.78%
    Party of 2 (2 applied)   66.67%  55.00%     51.39%
    Party of 4 (1 applied)   43.33%  43.33%     58.33%
    Party of 8 (1 applied)    0.00%   0.00%     16.67%
    Party of 9 (1 applied)    0.00%   0.00%      0.00%
    Gap between sizes        80.00%  58.33%     41.67%
    Expected unused places     0.00    0.90       0.00
    Expected people over       0.00    0.00       0.78
    Expected usage          100.00%  85.00%    100.00%
    Meets the target            yes     yes        yes

    Exact values             skip   stop  overrun 2
    Party of 1 (2 applied)    4/5   7/12      19/36
    Party of 2 (2 applied)    2/3  11/20      37/72
    Party of 4 (1 applied)  13/30  13/30       7/12
    Party of 8 (1 applied)      0      0        1/6
    Party of 9 (1 applied)      0      0          0
    Gap between sizes         4/5   7/12       5/12
    Expected unused places      0   9/10          0
    Expected people over        0      0        7/9
    Expected usage              1  17/20          1

    Warning: a party of 8 can never fit under skip or stop, and its 0% sets the gap.
    Warning: a party of 9 can never fit under any rule, so it's left out of the gap.
    Recommended: overrun 2. No rule that meets the target has a smaller gap.

    """
  expect_report("-q 6 -t 80 1=2 2=2 4=1 8=1 9=1", expected)
}

test "under stop, a party of exactly the quota still ends the draw, and a larger one doesn't"
    with scenarios {
  expected = """
    4 parties (11 people) applied for 4 places. The usage target is 50.00%.

    Rule                      skip    stop  overrun 0
    Cap on people                4       4          4
    Party of 1 (2 applied)  66.67%  50.00%     66.67%
    Party of 4 (1 applied)  33.33%  33.33%     33.33%
    Party of 5 (1 applied)   0.00%   0.00%      0.00%
    Gap between sizes       33.33%  16.67%     33.33%
    Expected unused places    1.33    1.67       1.33
    Expected people over      0.00    0.00       0.00
    Expected usage          66.67%  58.33%     66.67%
    Meets the target           yes     yes        yes

    Exact values            skip  stop  overrun 0
    Party of 1 (2 applied)   2/3   1/2        2/3
    Party of 4 (1 applied)   1/3   1/3        1/3
    Party of 5 (1 applied)     0     0          0
    Gap between sizes        1/3   1/6        1/3
    Expected unused places   4/3   5/3        4/3
    Expected people over       0     0          0
    Expected usage           2/3  7/12        2/3

    Warning: a party of 5 can never fit under any rule, so it's left out of the gap.
    Recommended: stop. No rule that meets the target has a smaller gap.

    """
  expect_report("-q 4 -o 0 -t 50 1=2 4=1 5=1", expected)
}

test "with one size left to count, every gap is 0" with scenarios {
  expected = """
    5 parties (24 people) applied for 5 places. The usage target is 90.00%.

    Rule                      skip    stop  overrun 2
    Cap on people                5       5          7
    Party of 2 (3 applied)  66.67%  66.67%    100.00%
    Party of 9 (2 applied)   0.00%   0.00%      0.00%
    Gap between sizes        0.00%   0.00%      0.00%
    Expected unused places    1.00    1.00       0.00
    Expected people over      0.00    0.00       1.00
    Expected usage          80.00%  80.00%    100.00%
    Meets the target            no      no        yes

    Exact values            skip  stop  overrun 2
    Party of 2 (3 applied)   2/3   2/3          1
    Party of 9 (2 applied)     0     0          0
    Gap between sizes          0     0          0
    Expected unused places     1     1          0
    Expected people over       0     0          1
    Expected usage           4/5   4/5          1

    Warning: a party of 9 can never fit under any rule, so it's left out of the gap.
    Recommended: overrun 2. No rule that meets the target has a smaller gap.

    """
  expect_report("-q 5 2=3 9=2", expected)
}

test "with no size left to count, every gap is 0, and the tie goes to skip" with scenarios {
  expected = """
    3 parties (19 people) applied for 3 places. The usage target is 0.00%.

    Rule                     skip   stop  overrun 1
    Cap on people               3      3          4
    Party of 5 (2 applied)  0.00%  0.00%      0.00%
    Party of 9 (1 applied)  0.00%  0.00%      0.00%
    Gap between sizes       0.00%  0.00%      0.00%
    Expected unused places   3.00   3.00       3.00
    Expected people over     0.00   0.00       0.00
    Expected usage          0.00%  0.00%      0.00%
    Meets the target          yes    yes        yes

    Exact values            skip  stop  overrun 1
    Party of 5 (2 applied)     0     0          0
    Party of 9 (1 applied)     0     0          0
    Gap between sizes          0     0          0
    Expected unused places     3     3          3
    Expected people over       0     0          0
    Expected usage             0     0          0

    Warning: a party of 5 can never fit under any rule, so it's left out of the gap.
    Warning: a party of 9 can never fit under any rule, so it's left out of the gap.
    Recommended: skip. No rule that meets the target has a smaller gap.

    """
  expect_report("-q 3 -o 1 -t 0 5=2 9=1", expected)
}

// The report's lines, less the first line and those about a size above `cap`.
fn lines_up_to(cap: Int, arguments: Str) -> List<Text> {
  var lines = List<Text>()
  for line in report_lines(run_command(arguments))[1..] {
    size = match line.words().list() {
      ["Party", "of", number, ..] | ["Warning:", "a", "party", "of", number, ..] => number.to_int()
      else => none
    }

    if size is some(people) and people > cap { continue }
    lines.push(line)
  }

  lines
}

type OversizedCount = Int where 1 <= it <= 1000
type Oversized = List<(Excess, OversizedCount)> where 1 <= it.size <= 3

test "adding parties that no rule can admit changes no other figure, and not the advice" (
  quota: SmallQuota,
  overrun: SmallOverrun,
  parties: FewParties,
  target: Hundredths,
  oversized: Oversized,
) with scenarios {
  cap = quota + overrun
  entries = parties.map(size => "{size}=1").join(" ")
  day = "-q {quota} -o {overrun} -t {two_places(target)} {entries}"
  added = oversized.map(((excess, count)) => "{cap + excess}={count}").join(" ")
  with_tool(() => expect lines_up_to(cap, "{day} {added}") == lines_up_to(cap, day))
}
