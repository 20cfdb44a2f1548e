// Runs the real main on a simulated machine, whose clock starts on 2027-03-01 at 09:00 UTC.
import server/scenarios {
  CommandResult, Peers, checkpoint, peer_address, read_file, run_command, write_file,
}
import ../main
import ./fake_servers { Servers }

with scenarios, Peers = Servers {}

// Elm's meters are all at the north gateway, and oak has one at each.
const config_template = `
  {
    "report_url": "REPORTS/balances",
    "max_gap_intervals": 2,
    "gateways": [{"name": "north", "url": "NORTH"}, {"name": "south", "url": "SOUTH"}],
    "feeders": [
      {
        "name": "elm",
        "head": {"gateway": "north", "id": "H1"},
        "downstream": [{"gateway": "north", "id": "M1"}, {"gateway": "north", "id": "M2"}]
      },
      {
        "name": "oak",
        "head": {"gateway": "north", "id": "H2"},
        "downstream": [{"gateway": "south", "id": "M1"}]
      }
    ]
  }
  `

pub fn with_tool(scene: fn()) {
  text = config_template
    .replace("REPORTS", peer_address("reports"))
    .replace("NORTH", peer_address("north"))
    .replace("SOUTH", peer_address("south"))
  scenarios.run(main.main, autostart: false, files: [("config.json", text)], scene)
}

pub fn edit_config(from: Str, to: Str) {
  text = read_file("config.json") else panic("the scene has a config")
  expect text.contains(from)
  write_file("config.json", text.replace(from, to))
}

pub fn add_setting(member: Str) { edit_config(`"gateways"`, "{member}, \"gateways\"") }

pub fn add_to_feeder(feeder: Str, members: Str) {
  name = "\"name\": \"{feeder}\""
  edit_config(name, "{name}, {members}")
}

pub fn set_pace(gateway: Str, seconds: Int) {
  name = "\"name\": \"{gateway}\""
  edit_config(name, "{name}, \"seconds_between_requests\": {seconds}")
}

// Returns when each request since the checkpoint reached the gateway, in milliseconds.
pub fn poll_times(since: scenarios.Checkpoint, gateway: Str) -> List<Int> {
  since.outgoing_calls("GET").filter(poll => poll.peer == gateway).map(poll => poll.at)
}

// Returns a config whose servers are all down. Each gateway is a name, a path and more settings.
pub fn offline_config(gateways: [(Str, Str, Str)]) -> Text {
  entries = gateways.map(((name, path, more)) => {
    "\{\"name\": \"{name}\", \"url\": \"http://127.0.0.1:1/{path}\"{more}\}"
  })

  `
    {
      "report_url": "http://127.0.0.1:1/balances",
      "max_gap_intervals": 4,
      "attempts": 1,
      "gateways": [GATEWAYS],
      "feeders": [
        {
          "name": "elm",
          "head": {"gateway": "north", "id": "H"},
          "downstream": [{"gateway": "north", "id": "M"}]
        }
      ]
    }
    `.replace("GATEWAYS", entries.join(", "))
}

// Returns the result, and how many milliseconds the run took.
pub fn timed_run(arguments: Str) -> (CommandResult, Int) {
  began = scenarios.now()
  run = run_command(arguments)
  (run, scenarios.now() - began)
}

// The one feeder is elm, with head H and meter M at the north gateway, which gets one attempt.
pub fn with_elm_alone(scene: fn()) {
  text = offline_config([("north", "north", "")])
    .replace("http://127.0.0.1:1/north", peer_address("north"))
    .replace("http://127.0.0.1:1", peer_address("reports"))
  scenarios.run(main.main, autostart: false, files: [("config.json", text)], scene)
}

// A run that's refused says why and exits with 2, without waiting or sending anything.
pub fn expect_refusal(arguments: Str, message: Str) {
  since = checkpoint()
  (run, took_ms) = timed_run(arguments)
  expect run.exit_code == 2 and run.stdout == "" and run.stderr.contains(message)
  expect since.outgoing_calls("").is_empty() and took_ms < 100
}

pub const three_days = "config.json --date 2027-01-02 --through 2027-01-04"

pub type PaceSeconds = Int where 1 <= it <= 120
