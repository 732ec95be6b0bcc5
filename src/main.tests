// These tests run the real main on a simulated machine.
import server/scenarios { CommandResult, run_command }

fn with_tool(scene: fn()) { scenarios.run(main, autostart: false, scene) }

fn expect_line(arguments: Str, line: Str) {
  outcome = run_command(arguments)
  expect outcome.exit_code == 0
  expect outcome.stdout.lines().map(each_line => each_line.words().list().join(" ")).has(line)
}

fn expect_refusal(arguments: Str, message: Str) {
  expect run_command(arguments)
    == CommandResult { exit_code: 2, stderr: "permit-odds: {message} (see --help)\n" }
}

const small_day = """
  3 parties (7 people) applied for 4 places. The usage target is 90.00%.

  Rule                      skip    stop  overrun 2
  Cap on people                4       4          6
  Party of 2 (2 applied)  66.67%  50.00%     66.67%
  Party of 3 (1 applied)  33.33%  33.33%     66.67%
  Gap between sizes       33.33%  16.67%      0.00%
  Expected unused places    0.33    1.00       0.00
  Expected people over      0.00    0.00       0.67
  Expected usage          91.67%  75.00%    100.00%
  Meets the target           yes      no        yes

  Exact values             skip  stop  overrun 2
  Party of 2 (2 applied)    2/3   1/2        2/3
  Party of 3 (1 applied)    1/3   1/3        2/3
  Gap between sizes         1/3   1/6          0
  Expected unused places    1/3     1          0
  Expected people over        0     0        2/3
  Expected usage          11/12   3/4          1

  Recommended: overrun 2. No rule that meets the target has a smaller gap.

  """

test "the whole report, however the applications are ordered or split" with scenarios {
  with_tool(() => {
    expect run_command("--quota 4 2=2 3=1") == CommandResult { stdout: small_day }
    expect run_command("2=1 3=1 7=0 2=1 -q 4") == CommandResult { stdout: small_day }
  })
}

// Stopping fills exactly 75% of the places, and skipping fills 11/12, which is under 91.67%.
test "the target decides which rule is recommended" with scenarios {
  with_tool(() => {
    day = "--quota 4 --overrun 0 2=2 3=1"
    reason = "No rule that meets the target has a smaller gap."
    expect_line("{day} --target 75", "Recommended: stop. {reason}")
    expect_line("{day} --target 75.01", "Recommended: skip. {reason}")
    expect_line("{day} --target 91.67", "Recommended: none. No rule meets the usage target.")
    expect_line("{day} --target 91.67", "Expected usage <91.67% 75.00% <91.67%")
  })
}

// There's one place, so a party of 1 has to be the first of its size, or under stop the first of
// all.
test "long fractions are printed on request, one to a line" with scenarios {
  with_tool(() => {
    day = "--quota 1 --overrun 0 1=1000000000000000000 2=1"
    expect_line(
      day,
      "These are rounded from exact fractions, which are long. Add --exact to see them.",
    )
    expect_line(
      "{day} --exact",
      "Party of 1 (1000000000000000000 applied), skip: 1/1000000000000000000",
    )
    expect_line(
      "{day} --exact",
      "Party of 1 (1000000000000000000 applied), stop: 1/1000000000000000001",
    )
    expect_line("{day} --exact", "Expected unused places, stop: 1/1000000000000000001")
    expect run_command("--quota 4 --exact 2=2 3=1") == CommandResult { stdout: small_day }
  })
}

test "a size that can never fit gets a warning" with scenarios {
  with_tool(() => {
    day = "--quota 3 1=1 4=1 9=1"
    expect_line(day, "Party of 4 (1 applied) 0.00% 0.00% 100.00%")
    expect_line(
      day,
      "Warning: a party of 4 can never fit under skip or stop, and its 0% sets the gap.",
    )
    expect_line(day, "Warning: a party of 9 can never fit under any rule, and its 0% sets the gap.")
    expect_line("--quota 3 9=1", "Expected unused places 3.00 3.00 3.00")
  })
}

test "the cap is right even if it's too large for an Int" with scenarios {
  most = Int.max_value()
  with_tool(
    () => expect_line("-q {most} -o {most} 1=1", "Cap on people {most} {most} 18446744073709551614")
  )
}

test "a mistake is explained, and exits with 2" with scenarios {
  with_tool(() => {
    expect_refusal("2=2", "--quota is needed")
    expect_refusal("-q 4", "there are no applications")
    expect_refusal("-q 0 1=1", "--quota must be at least 1")
    expect_refusal("-q 4 -o -1 1=1", "--overrun must be at least 0")
    expect_refusal("-q 4 -t 100.01 1=1", "--target: must be a percentage from 0 to 100")
    expect_refusal("-q 4 2=9223372036854775807", "there are too many people to count")
    expect_refusal(
      "-q 4 0=1",
      "SIZE=COUNT must be two whole numbers, such as 4=12, with a size of at least 1",
    )
  })
}
