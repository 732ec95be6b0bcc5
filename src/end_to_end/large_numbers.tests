// Numbers at the limit of an Int, and beyond it.
import server/scenarios { run_command }
import ../main { with_tool }
import ../samples { Huge }
import ./helpers { expect_bad_entry, expect_line, misused, run_on, tables_and_advice }

test "the cap is right even if it's too large for an Int" with scenarios {
  most = Int.max_value()
  with_tool(
    () => expect_line("-q {most} -o {most} 1=1", "Cap on people {most} {most} 18446744073709551614")
  )
}

test "a size counts in the gap if it's within a cap that's too large for an Int" with scenarios {
  most = Int.max_value()
  with_tool(
    () => expect_line("-q 2 -o {most} 1=1 {most - 1}=1", "Gap between sizes 100.00% 100.00% 50.00%")
  )
}

test "each day has its own limits, so a season's totals may be too large for an Int"
    with scenarios {
  most = Int.max_value()
  crowds = [1, 2, 3].map(day => "2027-07-0{day},1,{most},1\n").join("")
  giants = [1, 2, 3].map(day => "2027-08-0{day},{most},1,{most - 1}\n").join("")
  with_tool(() => {
    outcome = run_on("date,size,count,quota\n{crowds}{giants}", "--exact")
    expect outcome.stdout.lines()[1]
      == "The figures cover 6 busy days: 27,670,116,110,564,327,424 parties "
        + "(55,340,232,221,128,654,842 people) for 27,670,116,110,564,327,421 places."

    lines = tables_and_advice(outcome)
    expect lines.has("Party of 1 (27670116110564327421 applied) <0.01% <0.01% <0.01%")
    expect lines.has("Expected unused places 27670116110564327418.00 27670116110564327418.00 0.00")
    expect lines.has("Expected usage, skip: 1/{most}")
    expect lines.count(line => line.starts_with("Widest on")) == 1
  })
}

test "an entry just beyond the limit is quoted, with the limit" with scenarios {
  reason = "SIZE=COUNT has a number that's too large: the limit is 9223372036854775807"
  entry = "2=9223372036854775808"
  with_tool(
    () => expect run_command("-q 6 1=1 {entry}") == misused("{reason}, but got \"{entry}\"")
  )
}

test "a count beyond the limit is refused as too large" with scenarios {
  with_tool(() => {
    in_file = run_on("date,size,count\n2027-07-04,2,9223372036854775808\n", "-q 6")
    for outcome in [in_file, run_command("-q 6 2=9223372036854775808")] {
      expect outcome.exit_code == 2 and outcome.stdout == ""
      expect outcome.stderr.contains("too large")
    }
  })
}

test "a number beyond the limit is refused for its size, wherever it's given" (huge: Huge)
    with scenarios {
  number = huge.digits()
  reason = "SIZE=COUNT has a number that's too large: the limit is 9223372036854775807"
  with_tool(() => {
    for entry in ["2={number}", "{number}=2", "{number}={number}"] {
      expect run_command("-q 6 1=1 {entry} x") == misused("{reason}, but got \"{entry}\"")
    }

    for entry in ["{number}", "{number}=", "x={number}", "2={number}.0", "2={number}=1"] {
      expect_bad_entry("-q 6 {entry}", entry)
    }

    for option in ["--quota", "--overrun", "--decimals"] {
      expect run_command("-q 6 {option} {number} 1=1") == misused("{option} is out of range")
    }
  })
}
