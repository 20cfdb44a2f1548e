import time
import zone
import ./day { Day }

// 2027-01-06 in UTC.
pub fn sample_day() -> Day {
  date = time.Date { year: 2027, month: 1, day: 6 }
  Day.of(date, zone.Zone.new_utc()) else panic("that's a day")
}
