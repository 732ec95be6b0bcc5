import cli
import io
import system
import time { Date }
import ./applications { Applications, Entry, has_too_large_number, parties_of_size, too_large }
import ./odds { Day, Quota }
import ./recommend { Target }
import ./report { day_report }
import ./rounding { Decimals }
import ./rules { Places }
import ./season_file { read_season }
import ./season_report { season_report }

// Prints each party size's exact chance of a permit when a daily quota is filled in random order.
// A party that doesn't fit can be skipped, can stop the draw, or can overrun the quota a little.
// Of the rules that meet the usage target, it recommends the one that treats sizes most alike.
data Options {
  entries: List<Entry>,    // applications by party size: 4=12 is twelve parties of four
  season: cli.File?,       // a season's applications, as a CSV of date, size, count and quota
  day: Date?,              // report on just this date of the season
  quota: Quota?,           // how many people may start the trail, unless the season's file says
  overrun: Places = 2,     // how many people the overrun rule may admit beyond the quota
  target: Target = 90,     // the percentage of the quota that a rule has to fill on average
  decimals: Decimals = 2,  // how many decimal places the table's percentages have
  exact: Bool,             // print the exact fractions even if they're too long for a table
}
  where season is none or entries.is_empty(), "--season takes the place of SIZE=COUNT entries",
    season is not none or day is none, "--day needs --season",
    season is not none or quota is not none, "--quota is needed"

Options is cli.Cli {
  entries as "SIZE=COUNT"
  season as "--season FILE"
  day as "--day DATE"
  quota as "-q --quota PEOPLE"
  overrun as "-o --overrun PEOPLE"
  target as "-t --target PERCENT"
  decimals as "--decimals N"
  exact as "-e --exact"
}

// The options of a run without --season, with their values unchecked.
data DayOptions {
  entries: List<Text>,
  quota: Text,
  overrun: Text?,
  target: Text?,
  decimals: Text?,
  exact: Bool,
}

DayOptions is cli.Cli {
  entries as "SIZE=COUNT"
  quota as "-q --quota"
  overrun as "-o --overrun"
  target as "-t --target"
  decimals as "--decimals"
  exact as "-e --exact"
}

// A missing quota is reported before a bad value, though Options checks its values first.
fn missing_quota() -> cli.Error? {
  _ = cli.parse<DayOptions>("permit-odds", Env.args().map(word => word[..])) catch mistake {
    if mistake.reason is :missing_option { return mistake }
  }

  none
}

// The message for a bad entry only says SIZE=COUNT, which could be any of them. That for a
// bad --day leaves out the date.
fn naming_bad_value(mistake: cli.Error) -> cli.Error {
  if mistake.reason is not :invalid { return mistake }
  if mistake.name != "SIZE=COUNT" and mistake.name != "--day" { return mistake }

  position = mistake.position else panic("an invalid value has a position")
  value: Text = "{Env.args()[position]}"
  rule = if mistake.name == "--day" {
    "--day {Date.misfit}"
  } else if has_too_large_number(value) {
    "SIZE=COUNT has a number that's {too_large}"
  } else {
    "SIZE=COUNT {Entry.misfit}"
  }

  cli.invalid("permit-odds", system.unquoted_line("{rule}, but got \"{value}\""))
}

// Options keeps just the last, and a List there would have --help say that it can be repeated. In a
// command line that has been accepted, no value or entry looks like this option.
fn seasons_given() -> Int { Env.args().count(word => word.cut('=').0 == "--season") }

fn print(text: Str) -> u8 {
  io.with_stdout(add => add(text)) catch e {
    return io.report(1, "permit-odds: the output is incomplete: {e}")
  }

  0
}

fn run_entries(options: Options) -> u8 {
  applications = Applications(options.entries) catch problem {
    return cli.report(cli.invalid("permit-odds", problem.message))
  }

  quota = options.quota else panic("the options have a season or a quota")
  day = Day { quota, applications }
  print(day_report(day, options.overrun, options.target, options.decimals, options.exact))
}

fn name_ignored_columns(names: [Text]) {
  if names.is_empty() { return }
  listed = names.map(name => "\"{name}\"").join(", ")
  Log.line("permit-odds: ignored columns: {system.unquoted_line(listed)}")
}

fn run_season(path: Path, options: Options) -> u8 {
  contents = io.read(path) catch e { return io.report(1, "permit-odds: {e}") }
  season = read_season(contents, options.quota) catch mistake {
    return io.report(2, "permit-odds: {system.unquoted_line(mistake.message)}")
  }

  text = if options.day is some(date) {
    chosen = season.days.first_where(dated => dated.date == date)
      else return io.report(2, "permit-odds: there are no applications for {date}")
    day_report(chosen.day, options.overrun, options.target, options.decimals, options.exact)
  } else {
    season_report(season.days, options.overrun, options.target, options.decimals, options.exact)
  }

  // This comes first, since a closed pipe can end the program partway through the report.
  name_ignored_columns(season.doubtful_columns)
  print(text)
}

fn main() -> u8 {
  // It never exits with 0 after failing to write the report.
  claim if io.with_stdout failed _ { result == 1 }

  // Any other failure prints nothing.
  claim result == 0 or io.with_stdout failed _ or io.printed() == "".bytes

  // For any valid day, it prints all of the report and nothing else, unless the write fails.
  claim run_season called
    or Applications.new never returned _
    or io.with_stdout failed _
    or (result == 0 and any day_report(_, _, _, _, _) returned text { io.printed() == text.bytes })

  // So it does with --day, for any date that has a party in a valid season.
  claim not (any cli.read<Options>(_, _, _, _, _) returned options {
    any read_season(_, _) returned season {
      any dated in season.days { dated.date == options.day }
    }
  })
    or io.with_stdout failed _
    or (result == 0 and any day_report(_, _, _, _, _) returned text { io.printed() == text.bytes })

  // The report is for the day, the overrun and the settings that the ranger gave.
  claim before day_report(day, overrun, target, decimals, exact) {
    any cli.read<Options>(_, _, _, _, _) returned options {
      (if options.season is none {
        day.quota == options.quota and every size: Int {
          parties_of_size(day.applications.by_size, size) == parties_of_size(options.entries, size)
        }
      } else {
        any read_season(_, _) returned season {
          any dated in season.days { dated.date == options.day and dated.day == day }
        }
      })
        and overrun == options.overrun
        and target == options.target
        and decimals == options.decimals
        and exact == options.exact
    }
  }

  // A season is read from the file, with the ranger's quota, and reported on as the ranger asked.
  claim before read_season(contents, usual_quota) {
    (any io.read(_, _) returned in_file { contents == in_file })
      and any cli.read<Options>(_, _, _, _, _) returned options { usual_quota == options.quota }
  }

  claim before season_report(days, overrun, target, decimals, exact) {
    (any read_season(_, _) returned season { days == season.days })
      and any cli.read<Options>(_, _, _, _, _) returned options {
        overrun == options.overrun
          and target == options.target
          and decimals == options.decimals
          and exact == options.exact
      }
  }

  claim season_report never called
    or io.with_stdout failed _
    or (result == 0
      and any season_report(_, _, _, _, _) returned text { io.printed() == text.bytes })

  options = cli.read<Options>("permit-odds") catch e {
    return cli.report(missing_quota() else naming_bad_value(e))
  }

  if seasons_given() > 1 {
    return cli.report(cli.invalid("permit-odds", "--season can only be given once"))
  }

  if options.season is some(file) { run_season(file.path(), options) } else { run_entries(options) }
}
