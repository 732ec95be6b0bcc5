// These tests run the real main on a simulated machine.
import system { FakeEnv, FakeLog, FakeStdout }
import server/scenarios { CommandResult, run_command }
import ./end_to_end/examples { small_day }
import ./end_to_end/helpers { expect_line, expect_report, report_lines }
import ./report_model { SmallDay, two_places }
import ./rounding { Decimals }
import ./samples { Excess, FewParties, Hundredths, SmallOverrun, SmallQuota }

// Only this file can see main. The other helpers for running it are in command.tests.
pub fn with_tool(scene: fn()) { scenarios.run(main, autostart: false, scene) }

test "the whole report, however the applications are ordered or split" with scenarios {
  with_tool(() => {
    expect run_command("--quota 4 2=2 3=1") == CommandResult { stdout: small_day }
    expect run_command("2=1 3=1 7=0 2=1 -q 4") == CommandResult { stdout: small_day }
  })
}

fn arguments_for(day: SmallDay, target: Int) -> Text {
  entries = day.parties.map(size => "{size}=1").join(" ")
  "-q {day.quota} -o {day.overrun} -t {two_places(target)} {entries}"
}

fn expect_models_report(day: SmallDay, target: Int) {
  expect run_command(arguments_for(day, target)) == CommandResult { stdout: day.report(target) }
}

test "the whole report is the model's, at any target and near one of its own figures" (
  quota: SmallQuota,
  overrun: SmallOverrun,
  parties: FewParties,
  target: Hundredths,
  pick: u8,
) with scenarios {
  day = SmallDay { quota, overrun, parties: parties.map(size => Int(size)) }
  figures = day.percentages()
  figure = figures[pick % figures.size]
  with_tool(() => {
    expect_models_report(day, target)
    expect_models_report(day, figure)
    expect_models_report(day, min(figure + 1, 10_000))
  })
}

// The quotas pass each size, with and without the overrun, and end with room for everyone.
test "the whole report is the model's, with each of its figures as the target" with scenarios {
  day = SmallDay { quota: each(1..=12), overrun: 1, parties: [2, 2, 3, 5] }
  with_tool(() => for target in Set.of(day.percentages()) { expect_models_report(day, target) })
}

// The model's verdicts and advice don't depend on the places.
test "the whole report is the model's with any places, and each rule's usage as the target" (
  quota: SmallQuota,
  overrun: SmallOverrun,
  parties: FewParties,
  decimals: Decimals,
) with scenarios {
  day = SmallDay { quota, overrun, parties: parties.map(size => Int(size)) }
  with_tool(
    () => for target in Set.of(day.columns().map(column => column.usage.nearest(10_000))) {
      expect run_command("{arguments_for(day, target)} --decimals {decimals}")
        == CommandResult { stdout: day.report(target, decimals) }
    }
  )
}

// Stopping fills exactly 75% of the places, and skipping fills 11/12, which is under 91.67%.
test "the target decides which rule is recommended" with scenarios {
  with_tool(() => {
    day = "--quota 4 --overrun 0 2=2 3=1"
    reason = "No rule that meets the target has a smaller gap."
    expect_line("{day} --target 75", "Recommended: stop. {reason}")
    expect_line("{day} --target 75.01", "Recommended: skip. {reason}")
    expect_line("{day} --target 91.67", "Recommended: none. No rule meets the usage target.")
    expect_line("{day} --target 91.67", "Expected usage <91.67% 75.00% <91.67%")
  })
}

// There are two places. Under stop, one is wasted just when the party of 2 is drawn second, and a
// party of 1 gets in if it's first, or second after another of its size.
test "long fractions are printed on request, one to a line" with scenarios {
  with_tool(() => {
    day = "--quota 2 --overrun 0 1=1000000000000000000 2=1"
    expect_line(
      day,
      "These are rounded from exact fractions, which are long. Add --exact to see them.",
    )
    expect_line(
      "{day} --exact",
      "Party of 1 (1000000000000000000 applied), skip: 2/1000000000000000001",
    )
    expect_line(
      "{day} --exact",
      "Party of 1 (1000000000000000000 applied), stop: 1999999999999999999/1000000000000000001000000000000000000",
    )
    expect_line("{day} --exact", "Expected unused places, stop: 1/1000000000000000001")
    expect run_command("--quota 4 --exact 2=2 3=1") == CommandResult { stdout: small_day }
  })
}

// The size has one more digit on the second day, and nothing else in the table changes.
test "the exact table is printed if it's 80 columns wide, and not if it's 81" with scenarios {
  with_tool(() => {
    fitting = run_command("-q 1000 1000=10000000000").stdout
    expect fitting.lines().any(line => line.starts_with("Exact values") and line.size == 80)
    expect not fitting.contains("--exact")

    too_wide = run_command("-q 10000 10000=10000000000").stdout
    expect too_wide.contains("Add --exact") and not too_wide.contains("Exact values")
  })
}

// 100,001 parties want two places. Under stop, the party of 2 may come second and waste one.
test "the report doesn't round a figure to certain or impossible" with scenarios {
  with_tool(() => {
    day = "-q 2 -o 0 1=100000 2=1"
    expect_line(day, "Party of 1 (100000 applied) <0.01% <0.01% <0.01%")
    expect_line(day, "Gap between sizes <0.01% <0.01% <0.01%")
    expect_line(day, "Expected unused places 0.00 <0.01 0.00")
    expect_line(day, "Expected usage 100.00% >99.99% 100.00%")
    expect_line("{day} -t 100", "Expected usage 100.00% <100.00% 100.00%")
    expect_line("{day} -t 100", "Meets the target yes no yes")
  })
}

test "a size that can never fit gets a warning" with scenarios {
  with_tool(() => {
    day = "--quota 3 1=1 4=1 9=1"
    expect_line(day, "Party of 4 (1 applied) 0.00% 0.00% 100.00%")
    expect_line(
      day,
      "Warning: a party of 4 can never fit under skip or stop, and its 0% sets the gap.",
    )
    expect_line(
      day,
      "Warning: a party of 9 can never fit under any rule, so it's left out of the gap.",
    )
    expect_line("--quota 3 9=1", "Expected unused places 3.00 3.00 3.00")
  })
}

test "a party that no rule can admit keeps its rows, and is left out of the gap" with scenarios {
  expected = """
    14 parties (47 people) applied for 10 places. The usage target is 50.00%.

    Rule                       skip    stop  overrun 2
    Cap on people                10      10         12
    Party of 1 (5 applied)   49.01%  37.86%     39.00%
    Party of 2 (5 applied)   38.72%  35.68%     40.43%
    Party of 4 (3 applied)   30.52%  30.52%     38.30%
    Party of 20 (1 applied)   0.00%   0.00%      0.00%
    Gap between sizes        18.50%   7.34%      2.13%
    Expected unused places     0.02    0.88       0.00
    Expected people over       0.00    0.00       0.59
    Expected usage           99.84%  91.23%    100.00%
    Meets the target            yes     yes        yes

    Exact values                      skip          stop     overrun 2
    Party of 1 (5 applied)      8831/18018   17054/45045    7027/18018
    Party of 2 (5 applied)     19931/51480   32147/90090  72847/180180
    Party of 4 (3 applied)       1571/5148     1571/5148   13801/36036
    Party of 20 (1 applied)              0             0             0
    Gap between sizes           6665/36036  13231/180180    1921/90090
    Expected unused places       569/36036       718/819             0
    Expected people over                 0             0       136/231
    Expected usage           359791/360360     3736/4095             1

    Warning: a party of 20 can never fit under any rule, so it's left out of the gap.
    Recommended: overrun 2. No rule that meets the target has a smaller gap.

    """
  expect_report("-q 10 -t 50 1=5 2=5 4=3 20=1", expected)
}

test "a party of 44 doesn't turn the advice from the overrun to stop" with scenarios {
  expected = """
    94 parties (291 people) applied for 24 places. The usage target is 90.00%.

    Rule                        skip    stop  overrun 2
    Cap on people                 24      24         26
    Party of 1 (15 applied)   13.70%  10.09%     10.34%
    Party of 2 (40 applied)   10.34%   9.73%     10.38%
    Party of 3 (12 applied)    9.61%   9.37%     10.42%
    Party of 4 (20 applied)    9.06%   9.00%      9.87%
    Party of 6 (6 applied)     8.24%   8.24%      9.06%
    Party of 44 (1 applied)    0.00%   0.00%      0.00%
    Gap between sizes          5.45%   1.85%      1.36%
    Expected unused places     <0.01    1.16       0.00
    Expected people over        0.00    0.00       0.76
    Expected usage           >99.99%  95.16%    100.00%
    Meets the target             yes     yes        yes

    These are rounded from exact fractions, which are long. Add --exact to see them.

    Warning: a party of 44 can never fit under any rule, so it's left out of the gap.
    Recommended: overrun 2. No rule that meets the target has a smaller gap.

    """
  expect_report("-q 24 1=15 2=40 3=12 4=20 6=6 44=1", expected)
}

test "a size that only the overrun can admit still counts in every gap" with scenarios {
  expected = """
    7 parties (27 people) applied for 6 places. The usage target is 80.00%.

    Rule                       skip    stop  overrun 2
    Cap on people                 6       6          8
    Party of 1 (2 applied)   80.00%  58.33%     52.78%
    Party of 2 (2 applied)   66.67%  55.00%     51.39%
    Party of 4 (1 applied)   43.33%  43.33%     58.33%
    Party of 8 (1 applied)    0.00%   0.00%     16.67%
    Party of 9 (1 applied)    0.00%   0.00%      0.00%
    Gap between sizes        80.00%  58.33%     41.67%
    Expected unused places     0.00    0.90       0.00
    Expected people over       0.00    0.00       0.78
    Expected usage          100.00%  85.00%    100.00%
    Meets the target            yes     yes        yes

    Exact values             skip   stop  overrun 2
    Party of 1 (2 applied)    4/5   7/12      19/36
    Party of 2 (2 applied)    2/3  11/20      37/72
    Party of 4 (1 applied)  13/30  13/30       7/12
    Party of 8 (1 applied)      0      0        1/6
    Party of 9 (1 applied)      0      0          0
    Gap between sizes         4/5   7/12       5/12
    Expected unused places      0   9/10          0
    Expected people over        0      0        7/9
    Expected usage              1  17/20          1

    Warning: a party of 8 can never fit under skip or stop, and its 0% sets the gap.
    Warning: a party of 9 can never fit under any rule, so it's left out of the gap.
    Recommended: overrun 2. No rule that meets the target has a smaller gap.

    """
  expect_report("-q 6 -t 80 1=2 2=2 4=1 8=1 9=1", expected)
}

test "under stop, a party of exactly the quota still ends the draw, and a larger one doesn't"
    with scenarios {
  expected = """
    4 parties (11 people) applied for 4 places. The usage target is 50.00%.

    Rule                      skip    stop  overrun 0
    Cap on people                4       4          4
    Party of 1 (2 applied)  66.67%  50.00%     66.67%
    Party of 4 (1 applied)  33.33%  33.33%     33.33%
    Party of 5 (1 applied)   0.00%   0.00%      0.00%
    Gap between sizes       33.33%  16.67%     33.33%
    Expected unused places    1.33    1.67       1.33
    Expected people over      0.00    0.00       0.00
    Expected usage          66.67%  58.33%     66.67%
    Meets the target           yes     yes        yes

    Exact values            skip  stop  overrun 0
    Party of 1 (2 applied)   2/3   1/2        2/3
    Party of 4 (1 applied)   1/3   1/3        1/3
    Party of 5 (1 applied)     0     0          0
    Gap between sizes        1/3   1/6        1/3
    Expected unused places   4/3   5/3        4/3
    Expected people over       0     0          0
    Expected usage           2/3  7/12        2/3

    Warning: a party of 5 can never fit under any rule, so it's left out of the gap.
    Recommended: stop. No rule that meets the target has a smaller gap.

    """
  expect_report("-q 4 -o 0 -t 50 1=2 4=1 5=1", expected)
}

test "with one size left to count, every gap is 0" with scenarios {
  expected = """
    5 parties (24 people) applied for 5 places. The usage target is 90.00%.

    Rule                      skip    stop  overrun 2
    Cap on people                5       5          7
    Party of 2 (3 applied)  66.67%  66.67%    100.00%
    Party of 9 (2 applied)   0.00%   0.00%      0.00%
    Gap between sizes        0.00%   0.00%      0.00%
    Expected unused places    1.00    1.00       0.00
    Expected people over      0.00    0.00       1.00
    Expected usage          80.00%  80.00%    100.00%
    Meets the target            no      no        yes

    Exact values            skip  stop  overrun 2
    Party of 2 (3 applied)   2/3   2/3          1
    Party of 9 (2 applied)     0     0          0
    Gap between sizes          0     0          0
    Expected unused places     1     1          0
    Expected people over       0     0          1
    Expected usage           4/5   4/5          1

    Warning: a party of 9 can never fit under any rule, so it's left out of the gap.
    Recommended: overrun 2. No rule that meets the target has a smaller gap.

    """
  expect_report("-q 5 2=3 9=2", expected)
}

test "with no size left to count, every gap is 0, and the tie goes to skip" with scenarios {
  expected = """
    3 parties (19 people) applied for 3 places. The usage target is 0.00%.

    Rule                     skip   stop  overrun 1
    Cap on people               3      3          4
    Party of 5 (2 applied)  0.00%  0.00%      0.00%
    Party of 9 (1 applied)  0.00%  0.00%      0.00%
    Gap between sizes       0.00%  0.00%      0.00%
    Expected unused places   3.00   3.00       3.00
    Expected people over     0.00   0.00       0.00
    Expected usage          0.00%  0.00%      0.00%
    Meets the target          yes    yes        yes

    Exact values            skip  stop  overrun 1
    Party of 5 (2 applied)     0     0          0
    Party of 9 (1 applied)     0     0          0
    Gap between sizes          0     0          0
    Expected unused places     3     3          3
    Expected people over       0     0          0
    Expected usage             0     0          0

    Warning: a party of 5 can never fit under any rule, so it's left out of the gap.
    Warning: a party of 9 can never fit under any rule, so it's left out of the gap.
    Recommended: skip. No rule that meets the target has a smaller gap.

    """
  expect_report("-q 3 -o 1 -t 0 5=2 9=1", expected)
}

test "a day with a large party that's 3 people over its quota" with scenarios {
  expected = """
    61 parties (228 people) applied for 225 places. The usage target is 90.00%.

    Rule                       skip    stop  overrun 2
    Cap on people               225     225        227
    Party of 1 (10 applied)  98.72%  97.53%     97.53%
    Party of 2 (20 applied)  98.37%  97.53%     98.09%
    Party of 3 (8 applied)   97.50%  97.50%     98.36%
    Party of 4 (10 applied)  97.50%  97.50%     98.36%
    Party of 5 (4 applied)   97.50%  97.50%     98.36%
    Party of 6 (4 applied)   97.50%  97.50%     98.36%
    Party of 7 (2 applied)   97.50%  97.50%     98.36%
    Party of 8 (2 applied)   97.50%  97.50%     98.36%
    Party of 40 (1 applied)  97.50%  97.50%     98.36%
    Gap between sizes         1.22%   0.04%      0.83%
    Expected unused places     2.23    2.69       1.39
    Expected people over       0.00    0.00       0.46
    Expected usage           99.01%  98.81%     99.38%
    Meets the target            yes     yes        yes

    Exact values                        skip           stop      overrun 2
    Party of 1 (10 applied)      53296/53985  210617/215940  210617/215940
    Party of 2 (20 applied)      53107/53985  210599/215940        359/366
    Party of 3 (8 applied)         3509/3599      3509/3599          60/61
    Party of 4 (10 applied)        3509/3599      3509/3599          60/61
    Party of 5 (4 applied)         3509/3599      3509/3599          60/61
    Party of 6 (4 applied)         3509/3599      3509/3599          60/61
    Party of 7 (2 applied)         3509/3599      3509/3599          60/61
    Party of 8 (2 applied)         3509/3599      3509/3599          60/61
    Party of 40 (1 applied)        3509/3599      3509/3599          60/61
    Gap between sizes              661/53985      77/215940    1783/215940
    Expected unused places       24071/10797    58025/21594          85/61
    Expected people over                   0              0      3339/7198
    Expected usage           2405254/2429325  192025/194346      2728/2745

    Recommended: stop. No rule that meets the target has a smaller gap.

    """
  expect_report("-q 225 1=10 2=20 3=8 4=10 5=4 6=4 7=2 8=2 40=1", expected)
}

test "a day of 181 applications that's 10 people over its quota" with scenarios {
  expected = """
    181 parties (588 people) applied for 578 places. The usage target is 90.00%.

    Rule                       skip    stop  overrun 2
    Cap on people               578     578        580
    Party of 1 (30 applied)  98.93%  97.94%     98.15%
    Party of 2 (60 applied)  98.33%  97.94%     98.28%
    Party of 3 (25 applied)  98.15%  97.93%     98.50%
    Party of 4 (35 applied)  98.02%  97.93%     98.38%
    Party of 5 (10 applied)  97.98%  97.93%     98.35%
    Party of 6 (12 applied)  97.95%  97.92%     98.31%
    Party of 7 (3 applied)   97.93%  97.92%     98.30%
    Party of 8 (5 applied)   97.92%  97.92%     98.28%
    Party of 40 (1 applied)  97.92%  97.92%     98.28%
    Gap between sizes         1.01%   0.02%      0.35%
    Expected unused places     1.07    2.17       0.56
    Expected people over       0.00    0.00       0.79
    Expected usage           99.81%  99.62%     99.90%
    Meets the target            yes     yes        yes

    These are rounded from exact fractions, which are long. Add --exact to see them.

    Recommended: stop. No rule that meets the target has a smaller gap.

    """
  expect_report("-q 578 1=30 2=60 3=25 4=35 5=10 6=12 7=3 8=5 40=1", expected)
}

test "with no decimal places, the percentages are whole and the amounts keep two" with scenarios {
  expected = """
    12 parties (55 people) applied for 9 places. The usage target is 90.00%.

    Rule                    skip  stop  overrun 2
    Cap on people              9     9         11
    Party of 2 (3 applied)   53%   18%        33%
    Party of 5 (5 applied)   11%   11%        18%
    Party of 6 (4 applied)   11%   11%        15%
    Gap between sizes        42%    8%        18%
    Expected unused places  0.45  2.59       0.00
    Expected people over    0.00  0.00       1.11
    Expected usage           95%   71%       100%
    Meets the target         yes    no        yes

    Exact values                 skip       stop  overrun 2
    Party of 2 (3 applied)      19/36      11/60      18/55
    Party of 5 (5 applied)       5/44     73/660  1211/6600
    Party of 6 (4 applied)       7/66       7/66     49/330
    Gap between sizes         167/396     17/220     59/330
    Expected unused places     59/132   1709/660          0
    Expected people over            0          0  1471/1320
    Expected usage          1129/1188  4231/5940          1

    Recommended: overrun 2. No rule that meets the target has a smaller gap.

    """
  expect_report("-q 9 --decimals 0 2=3 5=5 6=4", expected)
}

test "more decimal places show why stop won" with scenarios {
  expected = """
    170 parties (550 people) applied for 8 places. The usage target is 85.00%.

    Rule                           skip      stop  overrun 2
    Cap on people                     8         8         10
    Party of 1 (20 applied)     4.1892%   1.6358%    1.8771%
    Party of 2 (20 applied)     2.1201%   1.4707%    1.8798%
    Party of 3 (30 applied)     1.5161%   1.3508%    1.8780%
    Party of 4 (100 applied)    1.2374%   1.2374%    1.4770%
    Gap between sizes           2.9518%   0.3984%    0.4028%
    Expected unused places         0.00      0.92       0.00
    Expected people over           0.00      0.00       0.73
    Expected usage            100.0000%  88.5108%  100.0000%
    Meets the target                yes       yes        yes

    These are rounded from exact fractions, which are long. Add --exact to see them.

    Recommended: stop. No rule that meets the target has a smaller gap.

    """
  expect_report("-q 8 -t 85 --decimals 4 1=20 2=20 3=30 4=100", expected)
}

test "the target keeps two places, and a half rounds up" with scenarios {
  expected = """
    9 parties (25 people) applied for 3 places. The usage target is 62.50%.

    Rule                    skip  stop  overrun 1
    Cap on people              3     3          4
    Party of 2 (8 applied)   13%   13%        25%
    Party of 9 (1 applied)    0%    0%         0%
    Gap between sizes         0%    0%         0%
    Expected unused places  1.00  1.00       0.00
    Expected people over    0.00  0.00       1.00
    Expected usage           67%   67%       100%
    Meets the target         yes   yes        yes

    Exact values            skip  stop  overrun 1
    Party of 2 (8 applied)   1/8   1/8        1/4
    Party of 9 (1 applied)     0     0          0
    Gap between sizes          0     0          0
    Expected unused places     1     1          0
    Expected people over       0     0          1
    Expected usage           2/3   2/3          1

    Warning: a party of 9 can never fit under any rule, so it's left out of the gap.
    Recommended: skip. No rule that meets the target has a smaller gap.

    """
  expect_report("-q 3 -o 1 -t 62.5 --decimals 0 2=8 9=1", expected)
}

test "whole percentages don't look certain or impossible, or contradict the target" with scenarios {
  with_tool(() => {
    crowded = "-q 2 -o 0 --decimals 0 1=100000 2=1"
    expect_line(crowded, "Party of 1 (100000 applied) <1% <1% <1%")
    expect_line(crowded, "Expected usage 100% >99% 100%")

    // Skipping fills 11/12 of the places.
    expect_line("-q 4 -t 91.67 --decimals 0 2=2 3=1", "Expected usage <92% 75% 100%")

    // Skipping fills 1129/1188 of the places, or 95.03%.
    expect_line("-q 9 -t 95.03 --decimals 0 2=3 5=5 6=4", "Expected usage >95% 71% 100%")
    expect_line("-q 9 -t 95.03 --decimals 0 2=3 5=5 6=4", "Meets the target yes no yes")
  })
}

// The report's lines, less the first line and those about a size above `cap`.
fn lines_up_to(cap: Int, arguments: Str) -> List<Text> {
  var lines = List<Text>()
  for line in report_lines(run_command(arguments))[1..] {
    size = match line.words().list() {
      ["Party", "of", number, ..] | ["Warning:", "a", "party", "of", number, ..] => number.to_int()
      else => none
    }

    if size is some(people) and people > cap { continue }
    lines.push(line)
  }

  lines
}

type OversizedCount = Int where 1 <= it <= 1000
type Oversized = List<(Excess, OversizedCount)> where 1 <= it.size <= 3

test "adding parties that no rule can admit changes no other figure, and not the advice" (
  quota: SmallQuota,
  overrun: SmallOverrun,
  parties: FewParties,
  target: Hundredths,
  oversized: Oversized,
) with scenarios {
  cap = quota + overrun
  entries = parties.map(size => "{size}=1").join(" ")
  day = "-q {quota} -o {overrun} -t {two_places(target)} {entries}"
  added = oversized.map(((excess, count)) => "{cap + excess}={count}").join(" ")
  with_tool(() => expect lines_up_to(cap, "{day} {added}") == lines_up_to(cap, day))
}

test "a report that can't be written is explained, and exits with 1"
    with Env = FakeEnv { arguments: ["-q", "4", "2=2"] },
      Stdout, Console = FakeStdout { lost: true },
      Log = FakeLog.new() {
  expect main() == 1
  expect Log.lines
    == [`permit-odds: the output is incomplete: "standard output": the system reported an error`]
}

test "--exact lists every value of a day whose fractions are long" with scenarios {
  expected = """
    101 parties (282 people) applied for 8 places. The usage target is 90.00%.

    Rule                        skip    stop  overrun 2
    Cap on people                  8       8         10
    Party of 1 (20 applied)    5.73%   3.15%      3.37%
    Party of 2 (31 applied)    3.70%   2.94%      3.39%
    Party of 4 (50 applied)    2.28%   2.28%      2.95%
    Gap between sizes          3.45%   0.87%      0.44%
    Expected unused places      0.00    0.99       0.00
    Expected people over        0.00    0.00       0.68
    Expected usage           100.00%  87.61%    100.00%
    Meets the target             yes      no        yes

    Exact values
    Party of 1 (20 applied), skip: 1177557816049/20549916802800
    Party of 1 (20 applied), stop: 8037144961/255278469600
    Party of 1 (20 applied), overrun 2: 7619920229693/226049084830800
    Party of 2 (31 applied), skip: 76066833041/2054991680280
    Party of 2 (31 applied), stop: 10149073/345638160
    Party of 2 (31 applied), overrun 2: 306481625585/9041963393232
    Party of 4 (50 applied), skip: 1805557/79208745
    Party of 4 (50 applied), stop: 1805557/79208745
    Party of 4 (50 applied), overrun 2: 374404909/12673399200
    Gap between sizes, skip: 709124107969/20549916802800
    Gap between sizes, stop: 15526648807/1786949287200
    Gap between sizes, overrun 2: 1967934960493/452098169661600
    Expected unused places, skip: 0
    Expected unused places, stop: 44263423991/44673732180
    Expected unused places, overrun 2: 0
    Expected people over, skip: 0
    Expected people over, stop: 0
    Expected people over, overrun 2: 15466687747991/22604908483080
    Expected usage, skip: 1
    Expected usage, stop: 313126433449/357389857440
    Expected usage, overrun 2: 1

    Recommended: overrun 2. No rule that meets the target has a smaller gap.

    """
  expect_report("-q 8 --exact 1=20 2=31 4=50", expected)
}

test "a usage that meets the target, but is rounded to below it, is marked" with scenarios {
  expected = """
    23 parties (111 people) applied for 12 places. The usage target is 91.25%.

    Rule                     skip  stop  overrun 1
    Cap on people              12    12         13
    Party of 3 (9 applied)    15%   11%        15%
    Party of 6 (14 applied)    9%    9%         9%
    Gap between sizes          6%    2%         6%
    Expected unused places   0.00  1.02       0.00
    Expected people over     0.00  0.00       0.00
    Expected usage           100%  >91%       100%
    Meets the target          yes   yes        yes

    Exact values                 skip       stop  overrun 1
    Party of 3 (9 applied)    116/759   436/3795    116/759
    Party of 6 (14 applied)  166/1771   166/1771   166/1771
    Gap between sizes        314/5313  562/26565   314/5313
    Expected unused places          0  1296/1265          0
    Expected people over            0          0          0
    Expected usage                  1  1157/1265          1

    Recommended: stop. No rule that meets the target has a smaller gap.

    """
  expect_report("-q 12 -o 1 -t 91.25 --decimals 0 3=9 6=14", expected)
}
