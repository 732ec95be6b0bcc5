// Reads the command line.
//
// The option library does the reading, but there are three things that it can't be asked for: to
// report a missing quota before a bad value, to refuse the repeat of just one option, and to quote
// a bad value. For those, we look at the words that were typed.
import cli
import system
import time { Date }
import ./applications { Entry }
import ./number_limit { has_too_large_number, too_large }
import ./odds { Quota }
import ./recommend { Target }
import ./report { ReportSettings }
import ./rounding { Decimals }
import ./rules { Places }

pub const program_name: Literal = "permit-odds"

// Prints each party size's exact chance of a permit when a daily quota is filled in random order.
// A party that doesn't fit can be skipped, can stop the draw, or can overrun the quota a little.
// Of the rules that meet the usage target, it recommends the one that treats sizes most alike.
pub data Options {
  entries: List<Entry>,        // applications by party size: 4=12 is twelve parties of four
  season: cli.File?,           // a season's applications, as a CSV of date, size, count and quota
  day: Date?,                  // report on just this date of the season
  quota: Quota?,               // how many people may start the trail, unless the season's file says
  overrun: Places = 2,         // how many people the overrun rule may admit beyond the quota
  target: Target = 90,         // the percentage of the quota that a rule has to fill on average
  decimals: Decimals = 2,      // how many decimal places the table's percentages have
  shows_long_fractions: Bool,  // print the exact fractions even if they're too long for a table
}
  where season is none or entries.is_empty(), "--season takes the place of SIZE=COUNT entries",
    season is not none or day is none, "--day needs --season",
    season is not none or quota is not none, "--quota is needed"

pub Options is cli.Cli {
  entries as "SIZE=COUNT"
  season as "--season FILE"
  day as "--day DATE"
  quota as "-q --quota PEOPLE"
  overrun as "-o --overrun PEOPLE"
  target as "-t --target PERCENT"
  decimals as "--decimals N"
  shows_long_fractions as "-e --exact"
}

pub fn Options.report_settings(self) -> ReportSettings {
  ReportSettings {
    target: @target,
    decimals: @decimals,
    shows_long_fractions: @shows_long_fractions,
  }
}

// The letters of the options that take no value, which another letter can follow, as in -eq10.
const flag_letters = ascii_set("e")

pub fn read_options() -> Options {
  options = cli.read<Options>(program_name) catch mistake {
    // Any other mistake is in the shape of the line, such as an unknown option, and comes first.
    if mistake.reason is not :invalid | :bad_number { fail mistake }
    if lacks_quota() { fail refusal("--quota is needed") }
    fail quoting_bad_value(mistake)
  }

  // Options keeps just the last, and a List there would have --help say that it can be repeated.
  if times_given("--season") > 1 { fail refusal("--season can only be given once") }
  options
}

pub fn refusal(message: LogLine) -> cli.Error { cli.invalid(program_name, message) }

// The words that could be options. Once the library has accepted the shape of the line, no value or
// entry among them looks like one.
fn option_words() -> List<Text> {
  words = Env.args().map(word => copy word[..])
  words[..words.find("--") else words.size]
}

fn times_given(long_name: Str) -> Int { option_words().count(word => word.cut('=').0 == long_name) }

fn is_letter_given(letter: u8) -> Bool {
  option_words()
    .any(word => word.starts_with("-") and word.get(word.skip(1, flag_letters)) == letter)
}

// A line with --day is meant for a season, so it isn't asked for a quota.
fn lacks_quota() -> Bool {
  not is_letter_given('q') and ["--quota", "--season", "--day"].all(name => times_given(name) == 0)
}

// The library names just the option, and SIZE=COUNT could be any of the entries. It gives no reason
// apart from its finished message, so the reasons are put together again here.
fn quoting_bad_value(mistake: cli.Error) -> cli.Error {
  position = mistake.position else return mistake
  value: Text = "{Env.args()[position]}"
  reason: Text = match mistake.name[..] {
    "--day" => Date.misfit
    "SIZE=COUNT" if has_too_large_number(value) => "has a number that's {too_large}"
    "SIZE=COUNT" => Entry.misfit
    else => return mistake
  }

  refusal(system.unquoted_line("{mistake.name} {reason}, but got \"{value}\""))
}
