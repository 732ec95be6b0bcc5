import cli
import io
import ./applications { Applications, Entry, people_in }
import ./draw { odds_under }
import ./odds { Day, Quota }
import ./recommend { Target }
import ./report { report }
import ./rules { Places, Rule }

// Prints each party size's exact chance of a permit when a daily quota is filled in random order.
// A party that doesn't fit can be skipped, can stop the draw, or can overrun the quota a little.
// Of the rules that meet the usage target, it recommends the one that treats sizes most alike.
data Options {
  entries: List<Entry>,  // applications by party size: 4=12 is twelve parties of four
  quota: Quota,          // how many people may start the trail
  overrun: Places = 2,   // how many people the overrun rule may admit beyond the quota
  target: Target = 90,   // the percentage of the quota that a rule has to fill on average
  exact: Bool,           // print the exact fractions even if they're too long for a table
}

Options is cli.Cli {
  entries as "SIZE=COUNT"
  quota as "-q --quota PEOPLE"
  overrun as "-o --overrun PEOPLE"
  target as "-t --target PERCENT"
  exact as "-e --exact"
}

fn main() -> u8 {
  // It never exits with 0 after failing to write the report.
  claim if io.with_stdout failed _ { result == 1 }

  // The report is of all three rules, for the day and the target that the ranger gave.
  claim before report(day, compared, target, _) {
    any cli.read<Options>(_, _, _, _, _) returned options {
      day.quota == options.quota
        and people_in(day.applications.by_size) == people_in(options.entries)
        and target == options.target
        and compared.size == 3
        and compared[0].rule is :skip
        and compared[1].rule is :stop
        and compared[2].rule == :overrun(options.overrun)
    }
  }

  options = cli.read<Options>("permit-odds") catch e { return cli.report(e) }
  applications = Applications(options.entries) catch problem {
    return cli.report(cli.invalid("permit-odds", problem.message))
  }

  day = Day { quota: options.quota, applications }
  compared =
    [Rule.skip, Rule.stop, Rule.overrun(options.overrun)].map(rule => odds_under(day, rule))
  io.with_stdout(add => add(report(day, compared, options.target, options.exact))) catch e {
    return io.report(1, "permit-odds: the output is incomplete: {e}")
  }

  0
}
