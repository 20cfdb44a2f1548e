// Chooses the days that a run balances.
import time
import zone
import ./config { Mistake }
import ./day { Day }
import ./options { Options }

pub spec fn is_day_in(day: Day, local: zone.Zone) -> Bool { Day.of(day.date, local) == day }

// Every day is checked before the first is balanced, so that a run that's refused sends nothing.
pub fn chosen_days(options: Options, local: zone.Zone, now: Moment) -> List<Day> fails Mistake {
  claim if succeeds {
    result.size == options.days_asked() and every at, day in result {
      options.asks_for(day.date, at) and is_day_in(day, local) and day.start_of(0) <= now
    }
  }

  first =
    options.date else local.to_local(now).date.plus_days(-1) else panic("today has a yesterday")
  last = options.through else return [begun_day(first, local, now)]
  first.through(last).map(date => {
    begun_day(date, local, now) catch e { fail Mistake { message: "{e} ({date})" } }
  })
}

fn begun_day(date: time.Date, local: zone.Zone, now: Moment) -> Day fails Mistake {
  if local.start_of_day(date) > now { fail Mistake { message: "that day hasn't begun" } }
  Day.of(date, local)
    else fail Mistake { message: "that date doesn't divide into 15-minute intervals" }
}
