// These tests run the real main on a simulated machine, whose clock starts on 2027-03-01 at 09:00
// UTC.
import server/scenarios { CommandResult, peer_address, read_file, run_command, write_file }

with scenarios

// Elm's meters are all at the north gateway, and oak has one at each.
const config_template = `
  {
    "report_url": "REPORTS/balances",
    "max_gap_intervals": 2,
    "gateways": [{"name": "north", "url": "NORTH"}, {"name": "south", "url": "SOUTH"}],
    "feeders": [
      {
        "name": "elm",
        "head": {"gateway": "north", "id": "H1"},
        "downstream": [{"gateway": "north", "id": "M1"}, {"gateway": "north", "id": "M2"}]
      },
      {
        "name": "oak",
        "head": {"gateway": "north", "id": "H2"},
        "downstream": [{"gateway": "south", "id": "M1"}]
      }
    ]
  }
  `

fn with_tool(scene: fn()) {
  text = config_template
    .replace("REPORTS", peer_address("reports"))
    .replace("NORTH", peer_address("north"))
    .replace("SOUTH", peer_address("south"))
  scenarios.run(main, autostart: false, files: [("config.json", text)], scene)
}

fn edit_config(from: Str, to: Str) {
  text = read_file("config.json") else panic("the scene has a config")
  expect text.contains(from)
  write_file("config.json", text.replace(from, to))
}

fn add_setting(member: Str) { edit_config(`"gateways"`, "{member}, \"gateways\"") }

// ## The command line and the config

test "the day is yesterday in the config's time zone, unless a date is given" {
  with_tool(() => {
    expect run_command("config.json").stdout.starts_with("2027-02-28")
    expect run_command("config.json --date 2027-01-06").stdout.starts_with("2027-01-06")

    add_setting(`"time_zone": "Pacific/Honolulu"`)
    expect run_command("config.json").stdout.starts_with("2027-02-27")
  })
}

test "a wrong command line exits with 2" {
  arguments =
    each("", "absent.json", "config.json --date 2027-02-30", "config.json --date 9999-12-31")
  with_tool(() => { expect run_command(arguments).exit_code == 2 })
}

table ConfigMistake | from: Str                          | to: Str                         | message: Str {
  long_gap          | `: 2,`                             | `: 97,`                         | "max_gap_intervals"
  misspelled        | `: 2,`                             | `: 2, "loss_treshold_wh": 5,`   | "loss_treshold_wh"
  threshold         | `: 2,`                             | `: 2, "loss_threshold_wh": -1,` | "loss_threshold_wh"
  attempts          | `: 2,`                             | `: 2, "attempts": 0,`           | "attempts"
  timeout           | `: 2,`                             | `: 2, "timeout_seconds": 0,`    | "must be above 0"
  zone              | `: 2,`                             | `: 2, "time_zone": "Mars",`     | "no time zone called Mars"
  report_url        | `_url": "http`                     | `_url": "ftp`                   | "report_url is a bad url"
  gateway_url       | `"url": "http`                     | `"url": "ftp`                   | "gateway north has a bad url"
  same_gateway      | `"name": "south"`                  | `"name": "north"`               | "two gateways are called north"
  same_feeder       | `"oak"`                            | `"elm"`                         | "two feeders are called elm"
  same_meter        | `"M2"`                             | `"M1"`                          | "feeder elm has meter M1 twice"
  head_below        | `"M2"`                             | `"H1"`                          | "feeder elm has meter H1 twice"
  spaced_id         | `"M2"`                             | `"M2 "`                         | "spaces around it"
  no_gateway        | `"name": "south"`                  | `"name": "west"`                | "oak uses south, which isn't"
  no_meters         | `{"gateway": "south", "id": "M1"}` | ""                              | "needs at least one meter"
}

test "a mistake in the config is named, and exits with 2" {
  mistake = each(ConfigMistake.all)
  with_tool(() => {
    edit_config(mistake.from, mistake.to)
    run = run_command("config.json")
    expect run.exit_code == 2 and run.stderr.contains(mistake.message)
  })
}

test "one gateway can't have two names" {
  with_tool(() => {
    edit_config(peer_address("south"), "{peer_address("north")}/")
    run = run_command("config.json")
    expect run.exit_code == 2 and run.stderr.contains("two gateways are at")
  })
}
