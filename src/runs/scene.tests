// Runs the real main on a simulated machine, whose clock starts on 2027-03-01 at 09:00 UTC.
import server/scenarios {
  CommandResult, Peers, checkpoint, peer_address, read_file, run_command, write_file,
}
import ../helpers { meters_in }
import ../main
import ./fake_servers { Servers }

with scenarios, Peers = Servers {}

// ## The config

const config_template = `
  {
    "report_url": "REPORTS/balances",
    "max_gap_intervals": MAX_GAP,
    "gateways": [GATEWAYS],
    "feeders": [FEEDERS]
  }
  `

// Each gateway is a name and an address. Each feeder is a name and its meters, from the head on, as
// in "north/H north/M".
pub fn write_config(reports: Str, gateways: [(Str, Text)], feeders: [(Str, Str)], max_gap: Int) {
  text = config_template
    .replace("REPORTS", reports)
    .replace("MAX_GAP", "{max_gap}")
    .replace("GATEWAYS", gateways.map(((name, url)) => gateway_entry(name, url)).join(", "))
    .replace("FEEDERS", feeders.map(((name, meters)) => feeder_entry(name, meters)).join(", "))
  write_file("config.json", text)
}

fn gateway_entry(name: Str, url: Str) -> Text { "\{\"name\": \"{name}\", \"url\": \"{url}\"\}" }

fn feeder_entry(name: Str, meters: Str) -> Text {
  entries = meters_in(meters).map(meter => {
    "\{\"gateway\": \"{meter.gateway}\", \"id\": \"{meter.id}\"\}"
  })

  "\{\"name\": \"{name}\", \"head\": {entries[0]}, \"downstream\": [{entries[1..].join(", ")}]\}"
}

pub fn edit_config(from: Str, to: Str) {
  text = read_file("config.json") else panic("the scene has a config")
  expect text.contains(from)
  write_file("config.json", text.replace(from, to))
}

pub fn add_setting(member: Str) { edit_config(`"gateways"`, "{member}, \"gateways\"") }

// `name` is a feeder's or a gateway's.
pub fn add_to(name: Str, members: Str) {
  entry = "\"name\": \"{name}\""
  edit_config(entry, "{entry}, {members}")
}

pub type PaceSeconds = Int where 1 <= it <= 120

pub fn set_pace(gateway: Str, pace: Duration) {
  add_to(gateway, "\"seconds_between_requests\": {pace.float_seconds()}")
}

// ## The scenes

pub fn with_no_config(scene: fn()) { scenarios.run(main.main, autostart: false, scene) }

// Elm's meters are all at the north gateway, and oak has one at each.
pub fn with_tool(scene: fn()) {
  with_no_config(() => {
    write_config(
      peer_address("reports"),
      [("north", peer_address("north")), ("south", peer_address("south"))],
      [("elm", "north/H1 north/M1 north/M2"), ("oak", "north/H2 south/M1")],
      max_gap: 2,
    )
    scene()
  })
}

pub fn with_elm_alone(scene: fn()) {
  with_elm_at(peer_address("reports"), [("north", peer_address("north"))], scene)
}

// Nothing listens here.
pub const nowhere = "http://127.0.0.1:1"

pub fn with_servers_down(scene: fn()) {
  with_elm_at(nowhere, [("north", "{nowhere}/north")], scene)
}

// The one feeder is elm, with head H and meter M at the north gateway. Each server gets one
// attempt.
pub fn with_elm_at(reports: Str, gateways: [(Str, Text)], scene: fn()) {
  with_no_config(() => {
    write_config(reports, gateways, [("elm", "north/H north/M")], max_gap: 4)
    add_setting(`"attempts": 1`)
    scene()
  })
}

// ## Runs

pub const three_days = "config.json --date 2027-01-02 --through 2027-01-04"

// Returns the result, and how many milliseconds the run took.
pub fn timed_run(arguments: Str) -> (CommandResult, Int) {
  began = scenarios.now()
  run = run_command(arguments)
  (run, scenarios.now() - began)
}

// Returns when each request since the checkpoint reached the gateway, in milliseconds.
pub fn poll_times(since: scenarios.Checkpoint, gateway: Str) -> List<Int> {
  since.outgoing_calls("GET").filter(poll => poll.peer == gateway).map(poll => poll.at)
}

// A run that's refused says why and exits with 2, without waiting or sending anything.
pub fn expect_refusal(arguments: Str, message: Str) {
  since = checkpoint()
  (run, took_ms) = timed_run(arguments)
  expect run.exit_code == 2 and run.stdout == "" and run.stderr.contains(message)
  expect since.outgoing_calls("").is_empty() and took_ms < 100
}

// The run got as far as its upload, which the server didn't take.
pub fn expect_not_uploaded(run: CommandResult) {
  expect run.exit_code == 3 and run.stdout == "" and run.stderr.contains("can't upload the report")
}
