// Runs one of two jobs: a day that's given as entries, or a season that's read from a file.
import cli
import io
import system
import ./applications { Applications, parties_of_size }
import ./day_report { day_report }
import ./odds { Day }
import ./options { Options, program_name, read_options, refusal }
import ./report { ReportSettings }
import ./season_file { read_season }
import ./season_report { season_report }

fn with_name(message: LogLine) -> LogLine { "{program_name}: {message}" }

fn print(text: Str) -> u8 {
  io.with_stdout(add => add(text)) catch e {
    return io.report(1, with_name("the output is incomplete: {e}"))
  }

  0
}

fn run_entries(options: Options) -> u8 {
  applications = Applications(options.entries) catch problem {
    return cli.report(refusal(problem.message))
  }

  quota = options.quota else panic("the options have a season or a quota")
  day = Day { quota, applications }
  print(day_report(day, options.overrun, options.report_settings()))
}

fn name_ignored_columns(names: [Text]) {
  if names.is_empty() { return }
  listed = names.map(name => "\"{name}\"").join(", ")
  Log.line(with_name("ignored columns: {system.unquoted_line(listed)}"))
}

fn run_season(path: Path, options: Options) -> u8 {
  contents = io.read(path) catch e { return io.report(1, with_name("{e}")) }
  season = read_season(contents, options.quota) catch mistake {
    return io.report(2, with_name("{system.unquoted_line(mistake.message)}"))
  }

  text = if options.day is some(date) {
    chosen = season.days.first_where(dated => dated.date == date)
      else return io.report(2, with_name("there are no applications for {date}"))
    day_report(chosen.day, options.overrun, options.report_settings())
  } else {
    season_report(season.days, options.overrun, options.report_settings())
  }

  // This comes first, since a closed pipe can end the program partway through the report.
  name_ignored_columns(season.ignored_columns)
  print(text)
}

spec fn is_as_asked(options: Options, overrun: Int, settings: ReportSettings) -> Bool {
  overrun == options.overrun
    and settings.target == options.target
    and settings.decimals == options.decimals
    and settings.shows_long_fractions == options.shows_long_fractions
}

fn main() -> u8 {
  // It never exits with 0 after failing to write the report.
  claim if io.with_stdout failed _ { result == 1 }

  // Any other failure prints nothing.
  claim result == 0 or io.with_stdout failed _ or io.printed() == "".bytes

  // For any valid day, it prints all of the report and nothing else, unless the write fails.
  claim run_season called
    or Applications.new never returned _
    or io.with_stdout failed _
    or (result == 0 and any day_report(_, _, _) returned text { io.printed() == text.bytes })

  // So it does with --day, for any date that has a party in a valid season.
  claim not (any cli.read<Options>(_, _, _, _, _) returned options {
    any read_season(_, _) returned season {
      any dated in season.days { dated.date == options.day }
    }
  })
    or io.with_stdout failed _
    or (result == 0 and any day_report(_, _, _) returned text { io.printed() == text.bytes })

  // The report is for the day, the overrun and the settings that the ranger gave.
  claim before day_report(day, overrun, settings) {
    any cli.read<Options>(_, _, _, _, _) returned options {
      (if options.season is none {
        day.quota == options.quota and every size: Int {
          parties_of_size(day.applications.by_size, size) == parties_of_size(options.entries, size)
        }
      } else {
        any read_season(_, _) returned season {
          any dated in season.days { dated.date == options.day and dated.day == day }
        }
      }) and is_as_asked(options, overrun, settings)
    }
  }

  // A season is read from the file, with the ranger's quota, and reported on as the ranger asked.
  claim before read_season(contents, usual_quota) {
    (any io.read(_, _) returned in_file { contents == in_file })
      and any cli.read<Options>(_, _, _, _, _) returned options { usual_quota == options.quota }
  }

  claim before season_report(days, overrun, settings) {
    (any read_season(_, _) returned season { days == season.days })
      and any cli.read<Options>(_, _, _, _, _) returned options {
        is_as_asked(options, overrun, settings)
      }
  }

  claim season_report never called
    or io.with_stdout failed _
    or (result == 0 and any season_report(_, _, _) returned text { io.printed() == text.bytes })

  options = read_options() catch mistake { return cli.report(mistake) }
  if options.season is some(file) { run_season(file.path(), options) } else { run_entries(options) }
}
