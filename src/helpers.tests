import time
import web
import zone
import ./config { Gateway }
import ./day { Day }
import ./gateways { Download }

// 2027-01-06 in UTC.
pub fn sample_day() -> Day {
  date = time.Date { year: 2027, month: 1, day: 6 }
  Day.of(date, zone.Zone.new_utc()) else panic("that's a day")
}

// Its meters are M0, M1 and M2.
pub fn gateway_named(name: config.Name) -> Gateway {
  meter_ids = Set<Text>.of(["M0", "M1", "M2"])
  Gateway { name, site: web.site("http://gateway.example"), time_between_requests: 1s, meter_ids }
}

pub fn download_of(rows: [Str]) -> Download { :file(concat(["meter,start,wh\n", rows.join("\n")])) }
