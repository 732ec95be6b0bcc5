// Reads a season, by adding up its file's rows into days.
import time { Date }
import ./applications { Applications, parties_of_size }
import ./odds { Day, Quota }
import ./season { DatedDay }
import ./sheet { Mistake, SheetRow, read_sheet }

// Whether the day has just these rows' parties, and their quota or else the usual one.
spec fn adds_up(day: Day, rows: [SheetRow], usual_quota: Quota?) -> Bool {
  (every size: Int {
    parties_of_size(day.applications.by_size, size)
      == parties_of_size(rows.map(row => row.entry), size)
  })
    and ((any row in rows { row.quota == day.quota })
      or (day.quota == usual_quota and every row in rows { row.quota is none }))
}

// Adds up one date's rows. There's no day if they have no parties.
fn day_from(date: Date, rows: [SheetRow], usual_quota: Quota?) -> DatedDay? {
  claim if succeeds {
    if result is some(dated) {
      dated.date == date and adds_up(dated.day, rows, usual_quota)
    } else {
      every row in rows { row.entry.count == 0 }
    }
  }

  applications = Applications(rows.map(row => row.entry)) catch problem {
    match problem {
      :no_parties => return none
      :too_many_people => fail Mistake { message: "{date} has too many people to count" }
    }
  }

  quota = rows.filter_map(row => row.quota).first()
    else usual_quota
    else fail Mistake { message: "{date} has no quota, so give it one or add --quota" }
  DatedDay { date, day: Day { quota, applications } }
}

fn days_from(rows: [SheetRow], usual_quota: Quota?) -> List<DatedDay> {
  // Each date with a party is listed once, with all of its rows, wherever they stand.
  claim if succeeds {
    every row in rows {
      row.entry.count == 0 or any dated in result { dated.date == row.date }
    }
  }

  claim if succeeds {
    every i in 0..result.size {
      every j in 0..i { result[j].date < result[i].date }
    }
  }

  claim if succeeds {
    every dated in result {
      adds_up(dated.day, rows.filter(row => row.date == dated.date), usual_quota)
    }
  }

  by_date = rows.group_by(row => row.date)
  dates = by_date.keys().sorted()
  prove every row in rows { dates.has(row.date) and by_date[row.date].has(row) }
  prove every i in 0..dates.size {
    every j in 0..i { dates[j] < dates[i] }
  }

  var days = List<DatedDay>()
  for done, date in dates {
    invariant every row in rows {
      if row.entry.count > 0 and dates[..done].has(row.date) {
        any dated in days { dated.date == row.date }
      }
    }

    invariant every dated in days {
      every later in done..dates.size { dated.date < dates[later] }
    }

    invariant every i in 0..days.size {
      every j in 0..i { days[j].date < days[i].date }
    }

    invariant every dated in days {
      adds_up(dated.day, rows.filter(row => row.date == dated.date), usual_quota)
    }

    if day_from(date, by_date[date], usual_quota) is some(dated) { days.push(dated) }
  }

  days
}

pub data Season {
  days: List<DatedDay>,         // the dates that have parties, from the earliest
  ignored_columns: List<Text>,  // those that the ranger has to be told of
}

// `usual_quota` is for the dates with no quota.
pub fn read_season(contents: [u8], usual_quota: Quota?) -> Season {
  sheet = read_sheet(contents)
  days = days_from(sheet.rows, usual_quota)
  if days.is_empty() { fail Mistake { message: "there are no applications" } }
  Season { days, ignored_columns: sheet.ignored_columns }
}
