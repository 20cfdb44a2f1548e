// Tests what the command line and the config accept, and how they're refused.
import time
import server/scenarios { Peers, checkpoint, peer_address, run_command }
import ./fake_servers { Servers, last_upload }
import ./scene {
  add_setting, add_to, edit_config, expect_not_uploaded, expect_refusal, nowhere, set_pace,
  with_elm_at, with_no_config, with_servers_down, with_tool, write_config,
}

with scenarios, Peers = Servers {}

test "the day is yesterday in the config's time zone, unless a date is given" {
  with_tool(() => {
    expect run_command("config.json").exit_code == 0 and last_upload().date == "2027-02-28"

    add_setting(`"time_zone": "Pacific/Honolulu"`)
    expect run_command("config.json").exit_code == 0 and last_upload().date == "2027-02-27"

    edit_config("Pacific/Honolulu", "Europe/Berlin")
    expect run_command("config.json --date 2026-10-25").exit_code == 0
    expect "{last_upload().decoded().from}" == "2026-10-24T22:00:00.000Z"
    expect last_upload().intervals.lines().size == 1 + 2 * 100
  })
}

test "a wrong command line is refused" {
  (arguments, message) = each(
    ("", "too few arguments for CONFIG"),
    ("absent.json", "no such file"),
    ("config.json --date 2027-02-30", "--date must be a date"),
    ("config.json --date 9999-12-31", "that day hasn't begun"),
  )
  with_tool(() => expect_refusal(arguments, message))
}

test "a config with no feeders is refused" {
  with_no_config(() => {
    write_config(peer_address("reports"), [("north", peer_address("north"))], [], max_gap: 2)
    set_pace("north", 24h)
    expect_refusal("config.json --date 2027-01-06", "the config has no feeders")
  })
}

test "a day that hasn't begun is refused" {
  (date, time_zone) =
    each(("2072-01-06", "UTC"), ("2999-12-31", "Pacific/Kiritimati"), ("9999-12-31", "UTC"))
  with_tool(() => {
    set_pace("north", 24h)
    add_setting("\"time_zone\": \"{time_zone}\"")
    expect_refusal("config.json --date {date}", "that day hasn't begun")
  })
}

// When 2027-03-28 begins. That night the clocks go forward in Berlin, and skip midnight in Beirut.
table DayStart | time_zone: Str       | at: Str {
  kiritimati   | "Pacific/Kiritimati" | "2027-03-27T10:00:00Z"
  kathmandu    | "Asia/Kathmandu"     | "2027-03-27T18:15:00Z"
  beirut       | "Asia/Beirut"        | "2027-03-27T22:00:00Z"
  berlin       | "Europe/Berlin"      | "2027-03-27T23:00:00Z"
  utc          | "UTC"                | "2027-03-28T00:00:00Z"
  honolulu     | "Pacific/Honolulu"   | "2027-03-28T10:00:00Z"
}

test "a day is balanced from the moment that it begins in the config's time zone, and no sooner" {
  (start, age) = (each(DayStart.all), each(0s - 500ms, 0s, 12h))
  with_tool(() => {
    add_setting("\"time_zone\": \"{start.time_zone}\"")
    midnight = time.parse(start.at) else panic("that's a time")
    scenarios.move_clock(midnight + age - Moment.from_ms(checkpoint().at))
    if age < 0s {
      expect_refusal("config.json --date 2027-03-28", "that day hasn't begun")
    } else {
      expect run_command("config.json --date 2027-03-28").exit_code == 0
      expect last_upload().decoded().from == midnight
    }
  })
}

table ConfigMistake | from: Str                          | to: Str                          | message: Str {
  long_gap          | `: 2,`                             | `: 97,`                          | "max_gap_intervals"
  misspelled        | `: 2,`                             | `: 2, "loss_treshold_wh": 5,`    | "loss_treshold_wh"
  threshold         | `: 2,`                             | `: 2, "loss_threshold_wh": -1,`  | "loss_threshold_wh"
  attempts          | `: 2,`                             | `: 2, "attempts": 0,`            | "attempts"
  timeout           | `: 2,`                             | `: 2, "timeout_seconds": 0,`     | "must be above 0"
  long_timeout      | `: 2,`                             | `: 2, "timeout_seconds": 86401,` | "timeout_seconds: must be above 0, and at most a day"
  zone              | `: 2,`                             | `: 2, "time_zone": "Mars",`      | "there's no time zone called Mars"
  report_url        | `_url": "http`                     | `_url": "ftp`                    | "report_url is a bad url"
  gateway_url       | `"url": "http`                     | `"url": "ftp`                    | "gateway north has a bad url"
  same_gateway      | `"name": "south"`                  | `"name": "north"`                | "two gateways are called north"
  same_feeder       | `"oak"`                            | `"elm"`                          | "two feeders are called elm"
  same_meter        | `"M2"`                             | `"M1"`                           | "feeder elm has meter M1 twice"
  head_below        | `"M2"`                             | `"H1"`                           | "feeder elm has meter H1 twice"
  spaced_id         | `"M2"`                             | `"M2 "`                          | "spaces around it"
  blank_id          | `"M2"`                             | `""`                             | "can't be blank"
  no_gateway        | `"name": "south"`                  | `"name": "west"`                 | "feeder oak uses south, which isn't a gateway"
  no_meters         | `{"gateway": "south", "id": "M1"}` | ""                               | "needs at least one meter"
}

test "a mistake in the config is refused by name" {
  mistake = each(ConfigMistake.all)
  with_tool(() => {
    set_pace("north", 24h)
    edit_config(mistake.from, mistake.to)
    expect_refusal(each("config.json", "config.json --date 2027-01-06"), mistake.message)
  })
}

test "a line loss that isn't 0 to 100 in steps of 0.01 is refused by its key" {
  value = each("100.01", "4.355", "-0.01", "1e30", "4.3500000000000000001", `"4.35"`, "null", "[]")
  with_tool(() => {
    set_pace("north", 24h)
    add_to(each("elm", "oak"), "\"line_loss_percent\": {value}")
    expect_refusal("config.json --date 2027-01-06", "line_loss_percent")
  })
}

table BadLoads | written: Str                                   | message: Str {
  negative     | `[{"wh": -1}]`                                 | "wh must be at least 0"
  fraction     | `[{"wh": 1}, {"wh": 0.5}]`                     | "wh must be a whole number"
  too_large    | `[{"wh": 9223372036854775808}]`                | "wh is out of range"
  quoted       | `[{"wh": "1"}]`                                | "wh must be a whole number"
  no_energy    | `[{}]`                                         | "wh is needed"
  off_quarter  | `[{"wh": 250, "from": "18:10", "to": "06:00"}]` | "from must be a quarter hour"
  day_end      | `[{"wh": 250, "from": "18:00", "to": "24:00"}]` | "to must be a quarter hour"
  short_hour   | `[{"wh": 250, "from": "18:00", "to": "6:00"}]` | "to must be a quarter hour"
  seconds      | `[{"wh": 1, "from": "18:00:00", "to": "06:00"}]` | "from must be a quarter hour"
  null_times   | `[{"wh": 250, "from": null, "to": null}]`      | "from is null"
  no_end       | `[{"wh": 250, "from": "18:00"}]`               | "needs both from and to"
  no_start     | `[{"wh": 250, "to": "18:00"}]`                 | "needs both from and to"
  same_times   | `[{"wh": 250, "from": "18:00", "to": "18:00"}]` | "from and to must differ"
  unknown_key  | `[{"wh": 250, "until": "18:00"}]`              | "isn't allowed here"
  not_a_list   | `{"wh": 250}`                                  | "unmetered must be a list"
  null_list    | "null"                                         | "unmetered is null"
}

test "a mistake in a feeder's loads is refused by its key" {
  mistake = each(BadLoads.all)
  with_tool(() => {
    set_pace("north", 24h)
    add_to("elm", "\"unmetered\": {mistake.written}")
    expect_refusal("config.json --date 2027-01-06", mistake.message)
  })
}

test "a feeder's settings are accepted up to their limits" {
  members = each(
    `"line_loss_percent": 4.35, `
      + `"unmetered": [{"wh": 250, "from": "18:00", "to": "06:00"}, {"wh": 10}]`,
    `"line_loss_percent": 100, "unmetered": [{"wh": 9223372036854775807}, `
      + `{"wh": 9223372036854775807, "from": "23:45", "to": "00:00"}]`,
    `"line_loss_percent": 0, "unmetered": []`,
    `"line_loss_percent": 0.07`,
    `"unmetered": [{"wh": 0, "from": "02:00", "to": "02:15"}]`,
  )
  with_servers_down(() => {
    add_setting(`"time_zone": "Europe/Berlin"`)
    add_to("elm", members)
    expect_not_uploaded(run_command("config.json --date 2026-10-25"))
  })
}

test "the gap limit may be from 0 to 96, and a meter may be on two feeders" {
  (max_gap, arguments) = each((0, "config.json"), (96, "config.json --date 2027-01-06"))
  feeders: [(Str, Str)] = [("elm", "north/H north/B north/M1"), ("branch", "north/B north/M2")]
  with_no_config(() => {
    write_config(nowhere, [("north", "{nowhere}/north")], feeders, max_gap)
    add_setting(`"attempts": 1`)
    set_pace("north", 10ms)
    expect_not_uploaded(run_command(arguments))
  })
}

test "one gateway can't have two names" {
  with_tool(() => {
    edit_config(peer_address("south"), "{peer_address("north")}/")
    expect_refusal("config.json", "two gateways are at")
  })
}

test "a query doesn't make another gateway, and a run that's refused doesn't wait" {
  gateways = [("north", "{nowhere}/g?station=1"), ("south", "{nowhere}/g?station=2")]
  with_elm_at(nowhere, gateways, () => {
    for name in ["north", "south"] { set_pace(name, 24h) }
    expect_refusal("config.json --date 2027-01-06", "two gateways")
  })
}
