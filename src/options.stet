// The command line: feeder-balance CONFIG [--date YYYY-MM-DD [--through YYYY-MM-DD]]
import cli
import time

const max_days = 31

// Balances a day of meter readings for each feeder, and uploads a report of the losses.
pub data Options {
  config: cli.File,
  date: time.Date?,     // the day to balance, if it isn't yesterday
  through: time.Date?,  // balance each day from --date through this one, up to 31 days
}
  where through is none or date is not none, "--through needs --date",
    day_count(date, through) >= 1, "--through is before --date",
    day_count(date, through) <= max_days, "--through makes more than 31 days"

pub Options is cli.Cli {
  config as "CONFIG", date as "--date YYYY-MM-DD", through as "--through YYYY-MM-DD"
}

fn day_count(date: time.Date?, through: time.Date?) -> Int {
  (some(first), some(last)) = (date, through) else return 1
  last.day_number() - first.day_number() + 1
}

pub spec fn Options.days_asked(self) -> Int {
  if @date is some(first) and @through is some(last) {
    last.day_number() - first.day_number() + 1
  } else {
    1
  }
}

// Whether `date` is the one to balance once `done` days have been.
pub spec fn Options.asks_for(self, date: time.Date, done: Int) -> Bool {
  done < @days_asked()
    and if @date is some(first) { date.day_number() == first.day_number() + done } else { true }
}
