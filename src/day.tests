import tzdata

fn day_in(zone_name: Str, date: Str) -> Day? {
  local = tzdata.load(zone_name) else panic("that's a zone")
  Day.of(time.Date.read(date) else panic("that's a date"), local)
}

test "a day runs from one local midnight to the next" {
  expect day_in("Asia/Kathmandu", "2027-01-06") is some(day)
    and day.size == 96
    and "{day.start_of(0)}" == "2027-01-05T18:15:00.000Z"
    and "{day.start_of(-1)}" == "2027-01-05T18:00:00.000Z"
}

test "a day is shorter or longer when the clocks change" {
  expect day_in("Europe/Berlin", "2026-03-29")?.size == 92
  expect day_in("Europe/Berlin", "2026-10-25")?.size == 100
}

fn clock_times_in(zone_name: Str, date: Str) -> List<Text> {
  day = day_in(zone_name, date) else panic("that's a day")
  day.clock_times.map(clock => "{clock}".first_bytes(5))
}

test "each interval starts at the time that the local clock shows, however it changes" {
  expect clock_times_in("Asia/Kathmandu", "2027-01-06") is ["00:00", "00:15", .., "23:45"]
  expect clock_times_in("Europe/Berlin", "2026-03-29")[7..9] == ["01:45", "03:00"]
  expect clock_times_in("Europe/Berlin", "2026-10-25")[11..13] == ["02:45", "02:00"]
  expect clock_times_in("Australia/Lord_Howe", "2026-10-04")[7..9] == ["01:45", "02:30"]
  expect clock_times_in("Asia/Beirut", "2027-03-28") is ["01:00", .., "23:45"]
}

test "a date that doesn't divide into intervals is no day" {
  expect day_in("Pacific/Apia", "2011-12-30") is none
  expect day_in("Africa/Monrovia", "1972-01-07") is none
  expect day_in("UTC", "9999-12-31") is none
}

test "each moment is in the interval that began last" (interval: i16) {
  day = day_in("UTC", "2027-01-06") else panic("that's a day")
  expect day.interval_containing(day.start_of(interval)) == interval
  expect day.interval_containing(day.start_of(interval) + 15m - 1us) == interval
}
