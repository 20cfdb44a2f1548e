import time
import web
import zone
import ./config { Gateway }
import ./day { Day }
import ./gateways { Download }

// 2027-01-06 in UTC.
pub fn sample_day() -> Day {
  date = time.Date { year: 2027, month: 1, day: 6 }
  Day.of(date, zone.Zone.new_utc()) else panic("that's a day")
}

pub fn gateway_named(name: config.Name) -> Gateway {
  Gateway { name, site: web.site("http://gateway.example"), time_between_requests: 1s }
}

pub fn download_of(rows: [Str]) -> Download {
  :file(concat(["meter,start,wh\n", rows.join("\n")]), false)
}
