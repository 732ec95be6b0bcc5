// When the exact fractions are printed, and how.
import server/scenarios { CommandResult, run_command }
import ../main { with_tool }
import ./examples { small_day }
import ./helpers { expect_line, expect_report }

// The size has one more digit on the second day, and nothing else in the table changes.
test "the exact table is printed if it's 80 columns wide, and not if it's 81" with scenarios {
  with_tool(() => {
    fitting = run_command("-q 1000 1000=10000000000").stdout
    expect fitting.lines().any(line => line.starts_with("Exact values") and line.size == 80)
    expect not fitting.contains("--exact")

    too_wide = run_command("-q 10000 10000=10000000000").stdout
    expect too_wide.contains("Add --exact") and not too_wide.contains("Exact values")
  })
}

// There are two places. Under stop, one is wasted just when the party of 2 is drawn second, and a
// party of 1 gets in if it's first, or second after another of its size.
test "long fractions are printed on request, one to a line" with scenarios {
  with_tool(() => {
    day = "--quota 2 --overrun 0 1=1000000000000000000 2=1"
    expect_line(
      day,
      "These are rounded from exact fractions, which are long. Add --exact to see them.",
    )
    expect_line(
      "{day} --exact",
      "Party of 1 (1000000000000000000 applied), skip: 2/1000000000000000001",
    )
    expect_line(
      "{day} --exact",
      "Party of 1 (1000000000000000000 applied), stop: 1999999999999999999/1000000000000000001000000000000000000",
    )
    expect_line("{day} --exact", "Expected unused places, stop: 1/1000000000000000001")
    expect run_command("--quota 4 --exact 2=2 3=1") == CommandResult { stdout: small_day }
  })
}

test "--exact lists every value of a day whose fractions are long" with scenarios {
  expected = """
    101 parties (282 people) applied for 8 places. The usage target is 90.00%.

    Rule                        skip    stop  overrun 2
    Cap on people                  8       8         10
    Party of 1 (20 applied)    5.73%   3.15%      3.37%
    Party of 2 (31 applied)    3.70%   2.94%      3.39%
    Party of 4 (50 applied)    2.28%   2.28%      2.95%
    Gap between sizes          3.45%   0.87%      0.44%
    Expected unused places      0.00    0.99       0.00
    Expected people over        0.00    0.00       0.68
    Expected usage           100.00%  87.61%    100.00%
    Meets the target             yes      no        yes

    Exact values
    Party of 1 (20 applied), skip: 1177557816049/20549916802800
    Party of 1 (20 applied), stop: 8037144961/255278469600
    Party of 1 (20 applied), overrun 2: 7619920229693/226049084830800
    Party of 2 (31 applied), skip: 76066833041/2054991680280
    Party of 2 (31 applied), stop: 10149073/345638160
    Party of 2 (31 applied), overrun 2: 306481625585/9041963393232
    Party of 4 (50 applied), skip: 1805557/79208745
    Party of 4 (50 applied), stop: 1805557/79208745
    Party of 4 (50 applied), overrun 2: 374404909/12673399200
    Gap between sizes, skip: 709124107969/20549916802800
    Gap between sizes, stop: 15526648807/1786949287200
    Gap between sizes, overrun 2: 1967934960493/452098169661600
    Expected unused places, skip: 0
    Expected unused places, stop: 44263423991/44673732180
    Expected unused places, overrun 2: 0
    Expected people over, skip: 0
    Expected people over, stop: 0
    Expected people over, overrun 2: 15466687747991/22604908483080
    Expected usage, skip: 1
    Expected usage, stop: 313126433449/357389857440
    Expected usage, overrun 2: 1

    Recommended: overrun 2. No rule that meets the target has a smaller gap.

    """
  expect_report("-q 8 --exact 1=20 2=31 4=50", expected)
}
