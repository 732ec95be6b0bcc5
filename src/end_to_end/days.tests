// A day's whole report, and its advice.
import server/scenarios { CommandResult, run_command }
import ../main { with_tool }
import ../report_model { SmallDay, two_places }
import ../rounding { Decimals }
import ../samples { FewParties, Hundredths, SmallOverrun, SmallQuota }
import ./examples { small_day }
import ./helpers { expect_line, expect_report }

test "the whole report, however the applications are ordered or split" with scenarios {
  with_tool(() => {
    expect run_command("--quota 4 2=2 3=1") == CommandResult { stdout: small_day }
    expect run_command("2=1 3=1 7=0 2=1 -q 4") == CommandResult { stdout: small_day }
  })
}

// Stopping fills exactly 75% of the places, and skipping fills 11/12, which is under 91.67%.
test "the target decides which rule is recommended" with scenarios {
  with_tool(() => {
    day = "--quota 4 --overrun 0 2=2 3=1"
    reason = "No rule that meets the target has a smaller gap."
    expect_line("{day} --target 75", "Recommended: stop. {reason}")
    expect_line("{day} --target 75.01", "Recommended: skip. {reason}")
    expect_line("{day} --target 91.67", "Recommended: none. No rule meets the usage target.")
    expect_line("{day} --target 91.67", "Expected usage <91.67% 75.00% <91.67%")
  })
}

fn arguments_for(day: SmallDay, target: Int) -> Text {
  entries = day.parties.map(size => "{size}=1").join(" ")
  "-q {day.quota} -o {day.overrun} -t {two_places(target)} {entries}"
}

fn expect_models_report(day: SmallDay, target: Int) {
  expect run_command(arguments_for(day, target)) == CommandResult { stdout: day.report(target) }
}

test "the whole report is the model's, at any target and near one of its own figures" (
  quota: SmallQuota,
  overrun: SmallOverrun,
  parties: FewParties,
  target: Hundredths,
  pick: u8,
) with scenarios {
  day = SmallDay { quota, overrun, parties: parties.map(size => Int(size)) }
  figures = day.percentages()
  figure = figures[pick % figures.size]
  with_tool(() => {
    expect_models_report(day, target)
    expect_models_report(day, figure)
    expect_models_report(day, min(figure + 1, 10_000))
  })
}

// The quotas pass each size, with and without the overrun, and end with room for everyone.
test "the whole report is the model's, with each of its figures as the target" with scenarios {
  day = SmallDay { quota: each(1..=12), overrun: 1, parties: [2, 2, 3, 5] }
  with_tool(() => for target in Set.of(day.percentages()) { expect_models_report(day, target) })
}

// The model's verdicts and advice don't depend on the places.
test "the whole report is the model's with any places, and each rule's usage as the target" (
  quota: SmallQuota,
  overrun: SmallOverrun,
  parties: FewParties,
  decimals: Decimals,
) with scenarios {
  day = SmallDay { quota, overrun, parties: parties.map(size => Int(size)) }
  with_tool(
    () => for target in Set.of(day.columns().map(column => column.usage.nearest(10_000))) {
      expect run_command("{arguments_for(day, target)} --decimals {decimals}")
        == CommandResult { stdout: day.report(target, decimals) }
    }
  )
}

test "a day with a large party that's 3 people over its quota" with scenarios {
  expected = """
    61 parties (228 people) applied for 225 places. The usage target is 90.00%.

    Rule                       skip    stop  overrun 2
    Cap on people               225     225        227
    Party of 1 (10 applied)  98.72%  97.53%     97.53%
    Party of 2 (20 applied)  98.37%  97.53%     98.09%
    Party of 3 (8 applied)   97.50%  97.50%     98.36%
    Party of 4 (10 applied)  97.50%  97.50%     98.36%
    Party of 5 (4 applied)   97.50%  97.50%     98.36%
    Party of 6 (4 applied)   97.50%  97.50%     98.36%
    Party of 7 (2 applied)   97.50%  97.50%     98.36%
    Party of 8 (2 applied)   97.50%  97.50%     98.36%
    Party of 40 (1 applied)  97.50%  97.50%     98.36%
    Gap between sizes         1.22%   0.04%      0.83%
    Expected unused places     2.23    2.69       1.39
    Expected people over       0.00    0.00       0.46
    Expected usage           99.01%  98.81%     99.38%
    Meets the target            yes     yes        yes

    Exact values                        skip           stop      overrun 2
    Party of 1 (10 applied)      53296/53985  210617/215940  210617/215940
    Party of 2 (20 applied)      53107/53985  210599/215940        359/366
    Party of 3 (8 applied)         3509/3599      3509/3599          60/61
    Party of 4 (10 applied)        3509/3599      3509/3599          60/61
    Party of 5 (4 applied)         3509/3599      3509/3599          60/61
    Party of 6 (4 applied)         3509/3599      3509/3599          60/61
    Party of 7 (2 applied)         3509/3599      3509/3599          60/61
    Party of 8 (2 applied)         3509/3599      3509/3599          60/61
    Party of 40 (1 applied)        3509/3599      3509/3599          60/61
    Gap between sizes              661/53985      77/215940    1783/215940
    Expected unused places       24071/10797    58025/21594          85/61
    Expected people over                   0              0      3339/7198
    Expected usage           2405254/2429325  192025/194346      2728/2745

    Recommended: stop. No rule that meets the target has a smaller gap.

    """
  expect_report("-q 225 1=10 2=20 3=8 4=10 5=4 6=4 7=2 8=2 40=1", expected)
}

test "a day of 181 applications that's 10 people over its quota" with scenarios {
  expected = """
    181 parties (588 people) applied for 578 places. The usage target is 90.00%.

    Rule                       skip    stop  overrun 2
    Cap on people               578     578        580
    Party of 1 (30 applied)  98.93%  97.94%     98.15%
    Party of 2 (60 applied)  98.33%  97.94%     98.28%
    Party of 3 (25 applied)  98.15%  97.93%     98.50%
    Party of 4 (35 applied)  98.02%  97.93%     98.38%
    Party of 5 (10 applied)  97.98%  97.93%     98.35%
    Party of 6 (12 applied)  97.95%  97.92%     98.31%
    Party of 7 (3 applied)   97.93%  97.92%     98.30%
    Party of 8 (5 applied)   97.92%  97.92%     98.28%
    Party of 40 (1 applied)  97.92%  97.92%     98.28%
    Gap between sizes         1.01%   0.02%      0.35%
    Expected unused places     1.07    2.17       0.56
    Expected people over       0.00    0.00       0.79
    Expected usage           99.81%  99.62%     99.90%
    Meets the target            yes     yes        yes

    These are rounded from exact fractions, which are long. Add --exact to see them.

    Recommended: stop. No rule that meets the target has a smaller gap.

    """
  expect_report("-q 578 1=30 2=60 3=25 4=35 5=10 6=12 7=3 8=5 40=1", expected)
}
