// How a mistake in a season, or in --day, is refused.
import server/scenarios { run_command }
import ../main { with_tool }
import ./examples { export_lines, september }
import ./helpers { misused, refused, run_on }

test "a mistake about a season is explained, and exits with 2" with scenarios {
  with_tool(() => {
    clash =
      "date,size,quota\n2027-07-03,2,10\n\n2027-07-04,2,12\n2027-07-03,4,12\n2027-07-04,x,12\n"
    expect run_on(clash, "")
      == refused(`line 5: 2027-07-03 already has a quota of 10, but got "12"`)
    expect run_on("date,size,quota\n2027-07-03,2,10\n2027-07-04,2,\n", "")
      == refused("2027-07-04 has no quota, so give it one or add --quota")
    expect run_on("date,size,count\n2027-08-06,3,4\n2027-08-06,4\n", "-q 6")
      == refused("line 3: the row has 2 cells, but the header has 3")
    expect run_on("date,size\n", "-q 6") == refused("there are no applications")
    expect run_on("date,size\n2027-07-03,2\n", "-q 6 2=0")
      == misused("--season takes the place of SIZE=COUNT entries")
  })
}

test "--day needs a valid season, with parties on that date" with scenarios {
  with_tool(() => {
    expect run_on("date,size\n2027-02-28,2\n2027-02-29,4\n", "-q 6 --day 2027-02-28")
      == refused(`line 3: the date must be a real one, written as YYYY-MM-DD, but got "2027-02-29"`)
    expect run_on("date,size,quota\n2027-07-03,2,10\n2027-07-04,2,\n", "--day 2027-07-03")
      == refused("2027-07-04 has no quota, so give it one or add --quota")
    expect run_on(export_lines.join("\n"), "--day 2027-07-11")
      == refused("there are no applications for 2027-07-11")
    expect run_on(september, "--day 2027-09-07")
      == refused("there are no applications for 2027-09-07")
    expect run_on(export_lines.join("\n"), "--day 2027-02-29")
      == misused(`--day must be a date, such as 2026-01-02, but got "2027-02-29"`)
    for rest in ["", "-q 6 2=1"] {
      expect run_command("--day 2027-07-03 {rest}") == misused("--day needs --season")
    }
  })
}
