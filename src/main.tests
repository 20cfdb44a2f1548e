// These tests run the real main on a simulated machine, whose clock starts on 2027-03-01 at 09:00
// UTC.
import json
import multipart
import tasks
import time
import server/scenarios {
  Behavior, CommandResult, FakeResponse, PeerRequest, Peers, checkpoint, peer_address, read_file,
  run_command, set_peer, set_peer_behavior, wait, write_file,
}
import ./helpers { sample_day }
import ./report

with scenarios

// ## The fake servers

// `uploads` has each accepted form, by its idempotency key. As a real server would, it drops a form
// whose key it has seen. `scripted` has what a server says about a date, in place of its usual
// reply.
shared type Servers {
  uploads: Map<Text, Upload> = Map(),
  scripted: Map<(Text, Text), FakeResponse> = Map(),
}

fn Servers.script(edit self, peer: Text, date: Text, reply: FakeResponse) {
  @scripted[(peer, date)] = reply
}

data Upload { date: Text, report: Text, intervals: Text }

Servers is Peers {
  fn respond(edit self, request: PeerRequest) -> FakeResponse {
    match request.route {
      ["GET", "intervals.csv"] => @scripted.get((request.peer, date_asked_for(request)))
        else FakeResponse { body: meter_file_for(request) }
      ["POST", "balances"] => {
        key = request.header("idempotency-key") else panic("an upload has a key")
        upload = upload_in(request) catch e { panic("a bad form: {e}") }
        if @scripted.get((request.peer, upload.date)) is some(reply) { return reply }
        if not @uploads.has(key) { @uploads[key] = upload }
        FakeResponse { status: 201 }
      }
      else => FakeResponse { status: 404 }
    }
  }
}

with Peers = Servers {}

// The feeders balance, except that 50 Wh more goes into elm at noon, and 7 Wh more into oak at
// 13:00. North's M2 is silent for the two intervals around midnight.
fn meter_file_for(request: PeerRequest) -> Text {
  var start = time.parse(request.query.get("from") else "") else panic("a fetch has a start")
  end = time.parse(request.query.get("to") else "") else panic("a fetch has an end")
  var text = "meter,start,wh\n"
  while start < end {
    clock = "{start}"[11..16]
    if request.peer == "south" {
      text.add("M1,{start},200\n")
    } else {
      text.add("H1,{start},{if clock == "12:00" { 150 } else { 100 }}\nM1,{start},60\n")
      text.add("H2,{start},{if clock == "13:00" { 207 } else { 200 }}\n")
      if clock != "23:45" and clock != "00:00" { text.add("M2,{start},40\n") }
    }

    start += 15m
  }

  text
}

fn date_asked_for(request: PeerRequest) -> Text {
  start = time.parse(request.query.get("from") else "") else panic("a fetch has a start")
  "{time.date(start + 12h)}"
}

fn upload_in(request: PeerRequest) -> Upload {
  content_type = request.header("content-type") else panic("an upload has a type")
  form = multipart.read_with_files(content_type, request.body)
  date = form.fields.get("date") else panic("an upload has a date")
  expect form.files.map(file => (file.header.field_name, file.header.client_file_name))
    == [("report", "report-{date}.json"), ("intervals", "intervals-{date}.csv")]
  expect form.files.map(file => file.header.client_content_type) == ["application/json", "text/csv"]
  Upload {
    date,
    report: form.files[0].content.utf8_lossy(),
    intervals: form.files[1].content.utf8_lossy(),
  }
}

fn last_upload() -> Upload {
  Peers.uploads.values().last() else panic("nothing was uploaded")
}

fn uploaded_dates() -> List<Text> { Peers.uploads.values().map(upload => upload.date) }

fn Upload.decoded(self) -> report.Report { json.decode<report.Report>(@report) }

fn Upload.loss_rows(self) -> List<Text> {
  @intervals.lines().filter(row => row.contains(",loss,")).map(row => "{row}")
}

const elm_loss = "elm,2027-02-28T12:00:00.000Z,loss,150,100,50,0,0,0,50"
const oak_loss = "oak,2027-02-28T13:00:00.000Z,loss,207,200,7,0,0,0,7"

// ## Running the tool

// Elm's meters are all at the north gateway, and oak has one at each.
const config_template = `
  {
    "report_url": "REPORTS/balances",
    "max_gap_intervals": 2,
    "gateways": [{"name": "north", "url": "NORTH"}, {"name": "south", "url": "SOUTH"}],
    "feeders": [
      {
        "name": "elm",
        "head": {"gateway": "north", "id": "H1"},
        "downstream": [{"gateway": "north", "id": "M1"}, {"gateway": "north", "id": "M2"}]
      },
      {
        "name": "oak",
        "head": {"gateway": "north", "id": "H2"},
        "downstream": [{"gateway": "south", "id": "M1"}]
      }
    ]
  }
  `

fn with_tool(scene: fn()) {
  text = config_template
    .replace("REPORTS", peer_address("reports"))
    .replace("NORTH", peer_address("north"))
    .replace("SOUTH", peer_address("south"))
  scenarios.run(main, autostart: false, files: [("config.json", text)], scene)
}

fn edit_config(from: Str, to: Str) {
  text = read_file("config.json") else panic("the scene has a config")
  expect text.contains(from)
  write_file("config.json", text.replace(from, to))
}

fn add_setting(member: Str) { edit_config(`"gateways"`, "{member}, \"gateways\"") }

fn add_to_feeder(feeder: Str, members: Str) {
  name = "\"name\": \"{feeder}\""
  edit_config(name, "{name}, {members}")
}

fn set_pace(gateway: Str, seconds: Int) {
  name = "\"name\": \"{gateway}\""
  edit_config(name, "{name}, \"seconds_between_requests\": {seconds}")
}

// Returns when each request since the checkpoint reached the gateway, in milliseconds.
fn poll_times(since: scenarios.Checkpoint, gateway: Str) -> List<Int> {
  since.outgoing_calls("GET").filter(poll => poll.peer == gateway).map(poll => poll.at)
}

// Returns a config whose servers are all down. Each gateway is a name, a path and more settings.
fn offline_config(gateways: [(Str, Str, Str)]) -> Text {
  entries = gateways.map(((name, path, more)) => {
    "\{\"name\": \"{name}\", \"url\": \"http://127.0.0.1:1/{path}\"{more}\}"
  })

  `
    {
      "report_url": "http://127.0.0.1:1/balances",
      "max_gap_intervals": 4,
      "attempts": 1,
      "gateways": [GATEWAYS],
      "feeders": [
        {
          "name": "elm",
          "head": {"gateway": "north", "id": "H"},
          "downstream": [{"gateway": "north", "id": "M"}]
        }
      ]
    }
    `.replace("GATEWAYS", entries.join(", "))
}

// Returns the result, and how many milliseconds the run took.
fn timed_run(arguments: Str) -> (CommandResult, Int) {
  began = scenarios.now()
  run = run_command(arguments)
  (run, scenarios.now() - began)
}

// ## A night's run

test "it uploads the losses in one post, and prints a summary" {
  summary = """
    Uploaded the report for 2027-02-28.
    feeder elm: 50 Wh lost in 1 interval, 2 estimated, 0 incomplete
    feeder oak: 7 Wh lost in 1 interval, 0 estimated, 0 incomplete

    """
  with_tool(() => {
    since = checkpoint()
    expect run_command("config.json") == CommandResult { stdout: summary }
    expect since.outgoing_calls("POST").size == 1
    expect last_upload().loss_rows() == [elm_loss, oak_loss]
    expect last_upload().decoded().feeders.map(feeder => feeder.totals.loss_wh) == [50, 7]
  })
}

test "the summary puts the worst feeder first, and the upload keeps the config's order" {
  printed = """
    Uploaded the report for 2027-02-28.
    feeder oak: 7 Wh lost in 1 interval, 0 estimated, 0 incomplete
    feeder elm: 6 Wh lost in 1 interval, 2 estimated, 0 incomplete

    """
  with_tool(() => {
    add_to_feeder("elm", `"unmetered": [{"wh": 44}]`)
    expect run_command("config.json") == CommandResult { stdout: printed }
    expect last_upload().decoded().ranking == ["oak", "elm"]
    expect last_upload().decoded().feeders.map(feeder => feeder.name) == ["elm", "oak"]
    expect last_upload().loss_rows().map(row => row[..3]) == ["elm", "oak"]
  })
}

test "a feeder with a silent meter is called not checked, and the exit code stays 0" {
  printed = """
    Uploaded the report for 2027-02-28.
    feeder oak: 7 Wh lost in 1 interval, 0 estimated, 0 incomplete
    feeder elm: not checked, 0 estimated, 96 incomplete (silent: north/M7)

    """
  with_tool(() => {
    edit_config(`"M2"`, `"M7"`)
    expect run_command("config.json") == CommandResult { stdout: printed }
    expect last_upload().decoded().unchecked == ["elm"]
  })
}

test "the config's threshold and gap limit are used" {
  with_tool(() => {
    edit_config(`: 2,`, `: 1, "loss_threshold_wh": 7,`)
    expect run_command("config.json").stdout.contains("0 estimated, 2 incomplete")
    expect last_upload().loss_rows() == [elm_loss]
  })
}

test "a feeder's line loss is allowed for, on that feeder alone" {
  with_tool(() => {
    add_to_feeder("elm", `"line_loss_percent": 4.35`)
    expect run_command("config.json").stdout.contains("feeder elm: 43 Wh lost in 1 interval, ")
    expect last_upload().loss_rows()
      == ["elm,2027-02-28T12:00:00.000Z,loss,150,100,50,0,0,7,43", oak_loss]

    edit_config("4.35", "33")
    expect run_command("config.json").exit_code == 0 and last_upload().loss_rows() == [oak_loss]
  })
}

test "a load goes by the clock in the config's time zone, also on days when it changes" {
  (date, utc_starts) = each<(Str, List<Str>)>(
    ("2027-01-06", ["00:45", "01:00"]),
    ("2026-07-01", ["23:45", "00:00"]),
    ("2026-03-29", ["00:45"]),
    ("2026-10-25", ["23:45", "00:00", "01:00"]),
  )
  with_tool(() => {
    add_setting(`"time_zone": "Europe/Berlin"`)
    add_to_feeder("oak", `"unmetered": [{"wh": 9, "from": "01:45", "to": "02:15"}]`)
    expect run_command("config.json --date {date}").exit_code == 0
    lit = last_upload().intervals.lines().filter(row => row.ends_with(",9,-9"))
    expect lit.map(row => row[15..20]) == utc_starts
  })
}

test "by default the day is UTC's, in summer too, and 1 Wh is a loss that no surplus offsets" {
  rows = "meter,start,wh\nM1,2026-07-01T00:00:00Z,199\nM1,2026-07-01T00:15:00Z,900\n"
  with_tool(() => {
    set_peer_behavior("south", Behavior { body: rows })
    run = run_command("config.json --date 2026-07-01")
    expect run.stdout.contains("feeder oak: 1 Wh lost in 1 interval, 0 estimated, 94 incomplete")
    expect last_upload().loss_rows().last() == "oak,2026-07-01T00:00:00.000Z,loss,200,199,1,0,0,0,1"
    expect "{last_upload().decoded().from}" == "2026-07-01T00:00:00.000Z"
  })
}

test "a gateway that doesn't answer is retried and named, and its meters show no loss" {
  with_tool(() => {
    add_setting(`"attempts": 3`)
    set_peer("south", each(:stall, :drop, :status(503)))
    since = checkpoint()
    run = run_command("config.json")
    expect run.exit_code == 1 and run.stdout.contains("gateway south: unreachable (")
    expect since.outgoing_calls("GET").count(call => call.peer == "south") == 3
    expect last_upload().decoded().gateways.map(gateway => (gateway.name, gateway.status))
      == [("north", :fetched), ("south", :unreachable)]
    expect last_upload().loss_rows() == [elm_loss]
  })
}

test "each gateway is polled at the pace that the config gives it" {
  with_tool(() => {
    edit_config(`"name": "south"`, `"name": "south", "seconds_between_requests": 300`)
    for gateway in ["north", "south"] { set_peer(gateway, :status(500)) }
    since = checkpoint()
    expect run_command("config.json").exit_code == 1

    polls = since.outgoing_calls("GET")
    north = polls.filter(poll => poll.peer == "north")
    south = polls.filter(poll => poll.peer == "south")
    expect north.size == 4 and north[3].at - north[0].at < 15_000
    expect south.size == 4
    for at in 1..4 { expect south[at].at - south[at - 1].at >= 300_000 }
  })
}

test "a run that follows a failed upload at once doesn't poll a gateway too soon" {
  with_tool(() => {
    set_pace("south", 5)
    set_peer("reports", :status(400))
    since = checkpoint()
    for _ in 0..2 { expect run_command("config.json").exit_code == 3 }
    expect poll_times(since, "south") is [first, second] and second - first >= 5000
  })
}

type PaceSeconds = Int where 1 <= it <= 120
data DrawnRun { south: Trouble, is_upload_refused: Bool }
type Trouble = fine | busy | gone | dropping | silent

table response_in(trouble: Trouble) -> scenarios.PeerResponse {
  :fine     => :ok
  :busy     => :status(503)
  :gone     => :status(404)
  :dropping => :drop
  :silent   => :stall
}

test "however runs end, and though each starts as the last one ends, every pace is kept" (
  runs: [DrawnRun; 3],
  north_pace: PaceSeconds,
  south_pace: PaceSeconds,
) {
  with_tool(() => {
    add_setting(`"attempts": 2, "timeout_seconds": 1`)
    set_pace("north", north_pace)
    set_pace("south", south_pace)
    since = checkpoint()
    for run in runs {
      set_peer("south", response_in(run.south))
      set_peer("reports", if run.is_upload_refused { :status(400) } else { :ok })
      _ = run_command("config.json")
    }

    for (gateway, pace) in [("north", north_pace), ("south", south_pace)] {
      times = poll_times(since, gateway)
      expect times.size >= runs.size
      for at in 1..times.size { expect times[at] - times[at - 1] >= pace * 1000 }
    }
  })
}

test "a gateway's time between requests is 1 second, unless the config says otherwise" {
  with_tool(() => {
    write_file("config.json", offline_config([("north", "north", "")]))
    (run, took_ms) = timed_run("config.json --date 2027-01-06")
    expect run.exit_code == 3
      and run.stdout == ""
      and run.stderr.contains("can't upload the report")
    expect 1000 <= took_ms < 1100
  })
}

test "an https server that refuses the connection is named for that, whatever the timeout" {
  (timeout, dates, message) = each(
    ("120", "--date 2027-01-06", "can't upload the report"),
    ("86400", "--date 2027-01-06", "connection refused"),
    ("0.5", "--date 2027-01-06", "connection refused"),
    ("25", "--date 2027-01-02 --through 2027-01-06", "(stopped at 2027-01-02)"),
  )
  with_tool(() => {
    write_file("config.json", offline_config([("north", "north", "")]).replace("http:", "https:"))
    add_setting("\"timeout_seconds\": {timeout}")
    run = run_command("config.json {dates}")
    expect run.exit_code == 3 and run.stdout == "" and run.stderr.contains(message)
  })
}

test "the gateways' first waits run side by side" {
  names: [Str] = ["north", "south", "east", "west"]
  gateways = names.map(name => (name, name, `, "seconds_between_requests": 3`))
  with_tool(() => {
    write_file("config.json", offline_config(gateways))
    (run, took_ms) = timed_run("config.json --date 2027-01-06")
    expect run.exit_code == 3
      and run.stdout == ""
      and run.stderr.contains("can't upload the report")
    expect 3000 <= took_ms < 3100
  })
}

test "a gateway has 30 seconds to answer, unless the config says otherwise" {
  (delay, exit_code) = each((29s, 0), (31s, 1))
  with_tool(() => {
    set_peer("south", :slow(delay))
    expect run_command("config.json").exit_code == exit_code
  })
}

test "a gateway that stalls in mid-file is explained by the config's timeout" {
  problem = "no whole answer within timeout_seconds"
  with_tool(() => {
    add_setting(`"timeout_seconds": 2`)
    set_peer_behavior("south", Behavior { send_duration: 1m })
    expect run_command("config.json").stdout.contains("gateway south: unreachable ({problem})\n")
    expect last_upload().decoded().gateways[1].problem == problem
  })
}

test "the upload waits for the slowest gateway" {
  with_tool(() => {
    add_setting(`"timeout_seconds": 120`)
    set_peer("south", :slow(100s))
    expect run_command("config.json").exit_code == 0
    expect last_upload().loss_rows() == [elm_loss, oak_loss]
  })
}

test "with every gateway down, the report still goes, with no losses" {
  with_tool(() => {
    set_peer("north", :down)
    set_peer("south", :down)
    expect run_command("config.json").exit_code == 1
    expect last_upload().decoded().feeders.map(feeder => feeder.intervals.incomplete) == [96, 96]
  })
}

test "the summary tells of a file that can't be read, and of rejected rows" {
  with_tool(() => {
    set_peer_behavior("south", Behavior { body: "<html>" })
    unreadable = run_command("config.json")
    expect unreadable.exit_code == 1 and unreadable.stdout.contains("gateway south: unreadable")

    rows = "meter,start,wh\nM1,noon,5\nM1,2027-02-28T00:00:00Z,5\n"
    set_peer_behavior("south", Behavior { body: rows })
    damaged = run_command("config.json")
    expect damaged.exit_code == 0 and damaged.stdout.contains("south: 1 row rejected (line 2: ")
  })
}

test "a faulty meter that no feeder lists doesn't hide the problem of one that's listed" {
  with_tool(() => {
    rows = "meter,start,wh\nX9,2027-02-28T00:00:00Z,0.5\nM1,noon,5\nM1,2027-02-28T00:00:00Z,5\n"
    set_peer_behavior("south", Behavior { body: rows })
    expect run_command("config.json").stdout.contains("south: 1 row rejected (line 3: start isn't")
  })
}

// H1 is listed, but only at the north gateway.
table UnlistedId     | text: Str {
  unknown            | "X9"
  at_another_gateway | "H1"
  blank              | ""
}

table AnyStart | text: Str {
  on_time      | "2027-02-28T13:00:00Z"
  late         | "2027-02-28T13:05:00Z"
  unreadable   | "noon"
}

table AnyEnergy | text: Str {
  one           | "1"
  two           | "2"
  fraction      | "0.5"
  blank         | ""
}

test "rows of meters that no feeder lists change nothing that's uploaded or printed" (
  others: List<(UnlistedId, AnyStart, AnyEnergy)>,
) {
  with_tool(() => {
    var rows = "meter,start,wh\nM1,2027-02-28T13:00:00Z,200\n"
    set_peer_behavior("south", Behavior { body: rows })
    (run, upload) = (run_command("config.json"), last_upload())
    expect upload.loss_rows() == [elm_loss, oak_loss]

    for (id, start, wh) in others { rows.add("{id.text},{start.text},{wh.text}\n") }
    set_peer_behavior("south", Behavior { body: rows })
    expect run_command("config.json") == run and last_upload() == upload
  })
}

// ## Files that can't be taken at their word

// The one feeder is elm, with head H and meter M at the north gateway, which gets one attempt.
fn with_elm_alone(scene: fn()) {
  text = offline_config([("north", "north", "")])
    .replace("http://127.0.0.1:1/north", peer_address("north"))
    .replace("http://127.0.0.1:1", peer_address("reports"))
  scenarios.run(main, autostart: false, files: [("config.json", text)], scene)
}

// Joins what `rows_at` gives for the start of each of these intervals of 2027-01-06.
fn rows_for(first: Int, end: Int, rows_at: fn(Moment) -> Text) -> Text {
  List.filled_by(end - first, at => rows_at(sample_day().start_of(first + at))).join("")
}

fn run_on(north_file: Str) -> CommandResult {
  set_peer_behavior("north", Behavior { body: north_file })
  run_command("config.json --date 2027-01-06")
}

fn unreadable_day(problem: Str) -> CommandResult {
  stdout = """
    Uploaded the report for 2027-01-06.
    feeder elm: not checked, 0 estimated, 96 incomplete
    gateway north: unreadable ({problem})

    """
  CommandResult { exit_code: 1, stdout }
}

test "volts under a second header aren't read as energy" {
  morning = rows_for(0, 48, start => "H,{start},1000,11000\nM,{start},1000,230\n")
  afternoon = rows_for(48, 96, start => "H,{start},11000,1000\nM,{start},230,1000\n")
  with_elm_alone(() => {
    expect run_on("meter,start,wh,volts\n{morning}meter,start,volts,wh\n{afternoon}")
      == unreadable_day("line 98: a second header differs from the first")
  })
}

test "a table of varh after the readings doesn't turn a gap into a loss" {
  head = rows_for(0, 96, start => "H,{start},1000\n")
  meter = rows_for(0, 95, start => "M,{start},1000\n")
  with_elm_alone(() => {
    expect run_on("meter,start,wh\n{head}{meter}meter,start,varh\nM,2027-01-06T23:45:00Z,30\n")
      == unreadable_day("line 193: a second header differs from the first")
  })
}

test "a damaged row casts doubt on its meter's reading, even after a quoted comma" {
  site = each(`"Elm St 4"`, `"Elm St, 4"`)
  rows = rows_for(0, 96, start => {
    meter = "{site},M,{start}"
    is_ten = start == sample_day().start_of(40)
    "{site},H,{start},1000\n{if is_ten { "{meter},10\n{meter},\"1000" } else { "{meter},1000" }}\n"
  })

  stdout = """
    Uploaded the report for 2027-01-06.
    feeder elm: 0 Wh lost in 0 intervals, 1 estimated, 0 incomplete
    gateway north: 1 row rejected (line 84: it isn't a CSV row with a cell for each column)

    """
  with_elm_alone(() => {
    expect run_on("site,meter,start,wh\n{rows}") == CommandResult { stdout }
  })
}

test "a file whose every row is rejected is unreadable, and its rows are still counted" {
  (ending, problem) = each(
    ("Z,1000.0", "line 2: wh isn't a whole number that fits in 64 bits"),
    (",1000", "line 2: start isn't an RFC 3339 time"),
    ("Z,1000,", "line 2: it isn't a CSV row with a cell for each column"),
  )
  rows = rows_for(0, 96, start => {
    clock = "{start}".trim_suffix("Z")
    "H,{clock}{ending}\nM,{clock}{ending}\n"
  })

  with_elm_alone(() => {
    expect run_on("meter,start,wh\n{rows}") == unreadable_day(problem)
    expect last_upload().decoded().gateways[0].rejected_rows == 192
  })
}

test "a file with only a header is fetched, and its meters are silent" {
  stdout = """
    Uploaded the report for 2027-01-06.
    feeder elm: not checked, 0 estimated, 96 incomplete (silent: north/H, north/M)

    """
  with_elm_alone(() => {
    expect run_on("meter,start,wh\n") == CommandResult { stdout }
  })
}

// ## The upload

test "an upload that's refused exits with 3" {
  with_tool(() => {
    set_peer("reports", each(:status(400), :down))
    run = run_command("config.json")
    expect run.exit_code == 3 and run.stdout == "" and run.stderr.contains("can't upload")
  })
}

test "an upload is tried again after a status that may pass, and after no other" {
  status = each(301, 400, 401, 404, 408, 413, 429, 500, 501, 502, 503, 504)
  with_tool(() => {
    set_peer("reports", :status(status))
    since = checkpoint()
    run = run_command("config.json")
    expect since.outgoing_calls("POST").size
      == if status is 408 | 429 | 500 | 502 | 503 | 504 { 4 } else { 1 }

    // Only a refusal shows that the server doesn't have the report. A timeout doesn't.
    expect run.exit_code == if status is 400 | 401 | 404 | 413 | 429 { 3 } else { 4 }
  })
}

test "the upload gets the config's timeout and attempts" {
  (delay, exit_code, posts) = each((99s, 0, 1), (101s, 4, 2))
  with_tool(() => {
    add_setting(`"timeout_seconds": 100, "attempts": 2`)
    set_peer("reports", :slow(delay))
    since = checkpoint()
    expect run_command("config.json").exit_code == exit_code
    expect since.outgoing_calls("POST").size == posts
  })
}

test "the server keeps each night's report" {
  with_tool(() => {
    for _ in 0..3 {
      expect run_command("config.json").exit_code == 0
      wait(24h)
    }

    expect Peers.uploads.values().map(upload => upload.date)
      == ["2027-02-28", "2027-03-01", "2027-03-02"]
  })
}

test "a second run for a date gets through, with the readings that the first one lacked" {
  with_tool(() => {
    set_peer("south", :status(404))
    expect run_command("config.json --date 2027-02-28").exit_code == 1

    set_peer("south", :ok)
    expect run_command("config.json --date 2027-02-28").exit_code == 0
    expect Peers.uploads.values().map(upload => upload.loss_rows())
      == [[elm_loss], [elm_loss, oak_loss]]
  })
}

// The server keeps the latest report for a date, so one that's the same as an older one counts too.
test "runs at the same time, with the same report, each have their own key" {
  with_tool(() => {
    runs = simulate(only: [], () => tasks.map_index(3, _ => run_command("config.json")))
    expect runs.all(run => run.exit_code == 0) and Peers.uploads.size == 3
  })
}

test "an upload whose replies are lost is retried under one key, and exits with 4" {
  with_tool(() => {
    set_peer("reports", :slow(40s))
    since = checkpoint()
    expect run_command("config.json").exit_code == 4
    expect since.outgoing_calls("POST").size == 4 and Peers.uploads.size == 1
  })
}

test "whatever fails, no loss is made up, and the exit code tells the truth" {
  with_tool(() => {
    run = simulate(() => run_command("config.json --date 2027-02-28"))
    expect Peers.uploads.size <= 1
    if run.exit_code is 0 | 1 { expect Peers.uploads.size == 1 }
    if run.exit_code is 2 | 3 { expect Peers.uploads.is_empty() }
    for upload in Peers.uploads.values() {
      is_fetched = upload.decoded().gateways.map(gateway => gateway.status is :fetched)
      expect upload.loss_rows() == match is_fetched {
        [true, true] => [elm_loss, oak_loss]
        [true, false] => [elm_loss]
        else => []
      }
    }
  })
}

// ## Several days

const three_days = "config.json --date 2027-01-02 --through 2027-01-04"

fn summary_for(date: Str) -> Text {
  """
    Uploaded the report for {date}.
    feeder elm: 50 Wh lost in 1 interval, 2 estimated, 0 incomplete
    feeder oak: 7 Wh lost in 1 interval, 0 estimated, 0 incomplete

    """
}

test "each day is uploaded, oldest first, and only the summaries are printed" {
  dates: List<Text> = ["2026-12-30", "2026-12-31", "2027-01-01", "2027-01-02"]
  with_tool(() => {
    expect run_command("config.json --date 2026-12-30 --through 2027-01-02")
      == CommandResult { stdout: dates.map(date => summary_for(date)).join("") }
    expect uploaded_dates() == dates
  })
}

test "a day's summary is printed before the next day is fetched" {
  with_tool(() => {
    set_pace("south", 60)
    run = scenarios.start_command(three_days)
    wait(90s)
    expect run.stdout() == summary_for("2027-01-02") and uploaded_dates() == ["2027-01-02"]
    expect run.wait_for_exit(5m) == 0
  })
}

test "a gateway that's unreachable or unreadable on any one day makes the exit code 1" {
  date = each("2027-01-02", "2027-01-03", "2027-01-04")
  with_tool(() => {
    Peers.script("south", date, each(FakeResponse { status: 404 }, FakeResponse { body: "<html>" }))
    run = run_command(three_days)
    expect run.exit_code == 1 and run.stdout.count("gateway south: un") == 1
    expect uploaded_dates() == ["2027-01-02", "2027-01-03", "2027-01-04"]
  })
}

test "a failed upload stops the run, and the day that it names is the one to start again from" {
  (status, exit_code) = each((400, 3), (500, 4))
  with_tool(() => {
    Peers.script("south", "2027-01-02", FakeResponse { status: 404 })
    Peers.script("reports", "2027-01-03", FakeResponse { status })
    since = checkpoint()
    run = run_command(three_days)
    expect run.exit_code == exit_code and uploaded_dates() == ["2027-01-02"]
    expect run.stdout.count("Uploaded") == 1 and poll_times(since, "north").size == 2

    alone = run_command("config.json --date 2027-01-03")
    expect alone.exit_code == exit_code and not alone.stderr.contains("stopped at")
    expect run.stderr == "{alone.stderr.trim_end()} (stopped at 2027-01-03)\n"
  })
}

test "a gateway that was unreachable for one day has all of its attempts again for the next" {
  failure = each(
    FakeResponse { status: 0 },
    FakeResponse { status: 500 },
    FakeResponse { status: 429, headers: [("retry-after", "360")] },
    FakeResponse { status: 503, headers: [("retry-after", "360")] },
  )
  with_tool(() => {
    Peers.script("south", "2027-01-02", failure)
    Peers.script("south", "2027-01-03", FakeResponse { status: 502 })
    since = checkpoint()
    expect run_command(three_days).exit_code == 1
    expect since.outgoing_calls("GET")
        .count(poll => poll.peer == "south" and poll.text.contains("to=2027-01-04"))
      == 4
    expect Peers.uploads.values().map(upload => upload.decoded().gateways[1].status)
      == [:unreachable, :unreachable, :fetched]
  })
}

// What a gateway does whenever it's asked for one day's file.
type Mood = as_usual | gone | dropping | failing | silent | busy | away | garbled | sparse(wh: i32)

fn Mood.reply(self, date: Str) -> FakeResponse? {
  match self {
    :as_usual => none
    :gone => FakeResponse { status: 404 }
    :dropping => FakeResponse { status: 0 }
    :failing => FakeResponse { status: 500 }
    :silent => FakeResponse { delay_ms: 40_000 }
    :busy => FakeResponse { status: 429, headers: [("retry-after", "100")] }
    :away => FakeResponse { status: 503, headers: [("retry-after", "36000")] }
    :garbled => FakeResponse { body: "<html>" }
    // These two readings are next to midnight, so they'd close a gap if another day could see them.
    :sparse(wh) => FakeResponse {
      body: "meter,start,wh\nM1,{date}T00:00:00+01:00,{wh}\nM1,{date}T23:30:00+01:00,{wh}\n",
    }
  }
}

test "whatever a gateway does each day, the days are just as if run alone, and its pace is kept" (
  moods: [Mood; 3],
  pace: PaceSeconds,
) {
  dates: List<Text> = ["2026-10-24", "2026-10-25", "2026-10-26"]
  with_tool(() => {
    add_setting(`"attempts": 2, "time_zone": "Europe/Berlin"`)
    set_pace("south", pace)
    for at, date in dates {
      if moods[at].reply(date) is some(reply) { Peers.script("south", date, reply) }
    }

    since = checkpoint()
    together = run_command("config.json --date 2026-10-24 --through 2026-10-26")
    (uploads, polls) = (Peers.uploads.values(), poll_times(since, "south"))
    for at in 1..polls.size { expect polls[at] - polls[at - 1] >= pace * 1000 }

    // A gateway that's away for hours isn't asked again, and the later days say what it said then.
    skipped = dates[(moods.find(:away) else dates.size - 1) + 1..]
    for date in skipped {
      if Mood.away.reply(date) is some(reply) { Peers.script("south", date, reply) }
    }

    alone = dates.map(date => run_command("config.json --date {date}"))
    expect uploaded_dates() == dates + dates and Peers.uploads.values() == uploads + uploads
    expect poll_times(since, "south").size == 2 * polls.size + skipped.size
    expect together.stdout == alone.map(run => run.stdout).join("")
    expect together.exit_code == alone.map(run => run.exit_code).max()
  })
}

test "whatever fails, no day is skipped or done twice, and the run says how far it got" {
  dates: List<Text> = ["2027-01-02", "2027-01-03", "2027-01-04"]
  with_tool(() => {
    run = simulate(() => run_command(three_days))
    (kept, printed) = (uploaded_dates(), run.stdout.count("Uploaded the report"))
    expect kept == dates.first_items(kept.size) and printed <= kept.size
    if run.exit_code is 0 | 1 { expect kept == dates and printed == dates.size }
    if run.exit_code == 2 { expect kept.is_empty() }
    if run.exit_code == 3 { expect kept.size == printed }
    if run.exit_code is 3 | 4 {
      expect kept.size <= printed + 1 and run.stderr.ends_with(" (stopped at {dates[printed]})\n")
    }
  })
}

test "a run may have 1 to 31 days, by the calendar, and its options in either order" {
  (dates, time_zone, first) = each<(Str, Str, Str)>(
    ("--date 2027-01-02 --through 2027-01-06", "UTC", "2027-01-02"),
    ("--date 2027-01-06 --through 2027-01-06", "UTC", "2027-01-06"),
    ("--date 2026-10-01 --through 2026-10-31", "Europe/Berlin", "2026-10-01"),
    ("--through 2027-01-06 --date 2026-12-07", "UTC", "2026-12-07"),
  )
  with_tool(() => {
    pace = `, "seconds_between_requests": 0.01`
    write_file("config.json", offline_config([("north", "north", pace)]))
    add_setting("\"time_zone\": \"{time_zone}\"")
    run = run_command("config.json {dates}")
    expect run.exit_code == 3 and run.stdout == ""
    expect run.stderr.ends_with(" (stopped at {first})\n")
  })
}

table BadRange | dates: Str                               | message: Str {
  too_long     | "--date 2026-03-01 --through 2026-04-01" | "--through makes more than 31 days"
  all_time     | "--date 0000-01-01 --through 9999-12-31" | "--through makes more than 31 days"
  backward     | "--date 2027-01-06 --through 2027-01-05" | "--through is before --date"
  no_start     | "--through 2027-01-06"                   | "--through needs --date"
  no_date      | "--date 2026-02-27 --through 2026-02-29" | "--through must be a date"
  no_value     | "--date 2026-02-27 --through"            | "--through needs a value"
}

test "a wrong --through is refused by name" {
  range = each(BadRange.all)
  with_tool(() => {
    set_pace("north", 86_400)
    add_setting(`"time_zone": "Europe/Berlin"`)
    expect_refusal("config.json {range.dates}", range.message)
  })
}

test "if any day would be refused alone, it's named, and no day is sent" {
  with_tool(() => {
    add_setting(`"time_zone": "Pacific/Apia"`)
    expect_refusal("config.json --date 2027-03-02", ": that day hasn't begun\n")
    expect_refusal(
      "config.json --date 2027-02-27 --through 2027-03-03",
      ": that day hasn't begun (2027-03-02)\n",
    )
    expect_refusal(
      "config.json --date 2011-12-29 --through 2011-12-31",
      ": that date doesn't divide into 15-minute intervals (2011-12-30)\n",
    )
  })
}

test "the help describes --through" {
  with_tool(() => {
    expect run_command("--help").stdout.contains("--through YYYY-MM-DD  balance each day from")
  })
}

// ## A Retry-After, from one day to the next

const five_days = "config.json --date 2027-01-02 --through 2027-01-06"

fn keep_north_busy(seconds: Int) {
  headers: List<(Text, Text)> = [("retry-after", "{seconds}")]
  set_peer_behavior("north", Behavior { response: :status(429), headers })
}

test "a gateway that asks for an hour is asked once in a run, and every day is still uploaded" {
  with_tool(() => {
    keep_north_busy(3600)
    since = checkpoint()
    (run, took_ms) = timed_run(five_days)
    expect poll_times(since, "north").size == 1 and poll_times(since, "south").size == 5
    expect run.exit_code == 1 and uploaded_dates().size == 5 and took_ms < 6000
    expect run.stdout.count("gateway north: unreachable (it answered with status 429)\n") == 5

    // A new run starts afresh.
    expect run_command(five_days) == run and poll_times(since, "north").size == 2
  })
}

test "a Retry-After on a day's last attempt is waited out on the next day" {
  with_elm_alone(() => {
    keep_north_busy(5)
    since = checkpoint()
    expect run_command(five_days).exit_code == 1

    times = poll_times(since, "north")
    expect times.size == 5
    for at in 1..times.size { expect 5000 <= times[at] - times[at - 1] < 5100 }
  })
}

test "a gateway that isn't asked has the previous day's problem, even if that was in its file" {
  page = FakeResponse { headers: [("retry-after", "3600")], body: "<html>" }
  with_tool(() => {
    Peers.script("south", "2027-01-02", page)
    expect run_command(three_days).exit_code == 1

    south = Peers.uploads.values().map(upload => upload.decoded().gateways[1])
    expect south.map(day => day.status) == [:unreadable, :unreachable, :unreachable]
    expect south.all(day => day.problem == "its file lacks the columns meter, start and wh")
  })
}

table Status | code: Int {
  ok         | 200
  moved      | 301
  gone       | 404
  busy       | 429
  failing    | 500
  away       | 503
}

type RestSeconds = Int where 0 <= it <= 600
type FewAttempts = Int where 1 <= it <= 3

// What a gateway says whenever it's asked for one day's file.
data Answer { status: Status, rest: RestSeconds? }

test "whatever a gateway answers, it's asked as soon as its Retry-After allows, and no sooner" (
  answers: [Answer; 3],
  attempts: FewAttempts,
  pace: PaceSeconds,
) {
  dates: List<Text> = ["2027-01-02", "2027-01-03", "2027-01-04"]
  with_tool(() => {
    add_setting("\"attempts\": {attempts}")
    set_pace("south", pace)
    for at, answer in answers {
      var reply = FakeResponse { status: answer.status.code, body: "meter,start,wh\n" }
      if answer.rest is some(rest) { reply.headers.push(("retry-after", "{rest}")) }
      Peers.script("south", dates[at], reply)
    }

    since = checkpoint()
    var began = scenarios.now(), free_at = 0
    _ = run_command(three_days)
    expect uploaded_dates() == dates

    (north, posts) = (poll_times(since, "north"), since.outgoing_calls("POST"))
    south = Peers.uploads.values().map(upload => upload.decoded().gateways[1])
    all_attempts_ms = (30 + 60 + 2 * pace) * attempts * 1000
    for day, answer in answers {
      polls = poll_times(since, "south").filter(at => began < at <= posts[day].at)
      expect north[day] - began < 1100
      if polls.first() is some(first) {
        expect free_at - began < all_attempts_ms + 100
        expect first < max(free_at, began + pace * 1000) + 100
        expect (south[day].status is :fetched) == (answer.status is :ok)
        if answer.status is :busy | :failing | :away and (answer.rest else 0) <= 60 {
          expect polls.size == attempts
        }
      } else {
        expect free_at - began > all_attempts_ms - 100 and south[day].status is :unreachable
        expect south[day].problem == (south[day - 1].problem else "its Retry-After hasn't passed")
      }

      for at in polls {
        expect at >= free_at
        free_at = at + (answer.rest else 0) * 1000
      }

      began = posts[day].at
    }
  })
}

// ## The command line and the config

test "the day is yesterday in the config's time zone, unless a date is given" {
  with_tool(() => {
    expect run_command("config.json").exit_code == 0 and last_upload().date == "2027-02-28"

    add_setting(`"time_zone": "Pacific/Honolulu"`)
    expect run_command("config.json").exit_code == 0 and last_upload().date == "2027-02-27"

    edit_config("Pacific/Honolulu", "Europe/Berlin")
    expect run_command("config.json --date 2026-10-25").exit_code == 0
    expect "{last_upload().decoded().from}" == "2026-10-24T22:00:00.000Z"
    expect last_upload().intervals.lines().size == 1 + 2 * 100
  })
}

test "a wrong command line exits with 2" {
  arguments =
    each("", "absent.json", "config.json --date 2027-02-30", "config.json --date 9999-12-31")
  with_tool(() => { expect run_command(arguments).exit_code == 2 })
}

fn remove_feeders() {
  text = read_file("config.json") else panic("the scene has a config")
  (settings_and_gateways, _) = text.cut_text(`"feeders"`)
  write_file("config.json", "{settings_and_gateways}\"feeders\": []\}")
}

// A run that's refused says why and exits with 2, without waiting or sending anything.
fn expect_refusal(arguments: Str, message: Str) {
  since = checkpoint()
  (run, took_ms) = timed_run(arguments)
  expect run.exit_code == 2 and run.stdout == "" and run.stderr.contains(message)
  expect since.outgoing_calls("").is_empty() and took_ms < 100
}

test "a config with no feeders is refused" {
  with_tool(() => {
    set_pace("north", 86_400)
    remove_feeders()
    expect_refusal("config.json --date 2027-01-06", "the config has no feeders")
  })
}

test "a day that hasn't begun is refused" {
  (date, time_zone) =
    each(("2072-01-06", "UTC"), ("2999-12-31", "Pacific/Kiritimati"), ("9999-12-31", "UTC"))
  with_tool(() => {
    set_pace("north", 86_400)
    add_setting("\"time_zone\": \"{time_zone}\"")
    expect_refusal("config.json --date {date}", "that day hasn't begun")
  })
}

// When 2027-03-28 begins. That night the clocks go forward in Berlin, and skip midnight in Beirut.
table DayStart | time_zone: Str       | at: Str {
  kiritimati   | "Pacific/Kiritimati" | "2027-03-27T10:00:00Z"
  kathmandu    | "Asia/Kathmandu"     | "2027-03-27T18:15:00Z"
  beirut       | "Asia/Beirut"        | "2027-03-27T22:00:00Z"
  berlin       | "Europe/Berlin"      | "2027-03-27T23:00:00Z"
  utc          | "UTC"                | "2027-03-28T00:00:00Z"
  honolulu     | "Pacific/Honolulu"   | "2027-03-28T10:00:00Z"
}

test "a day is balanced from the moment that it begins in the config's time zone, and no sooner" {
  (start, age) = (each(DayStart.all), each(0s - 500ms, 0s, 12h))
  with_tool(() => {
    add_setting("\"time_zone\": \"{start.time_zone}\"")
    midnight = time.parse(start.at) else panic("that's a time")
    scenarios.move_clock(midnight + age - Moment.from_ms(checkpoint().at))
    if age < 0s {
      expect_refusal("config.json --date 2027-03-28", "that day hasn't begun")
    } else {
      expect run_command("config.json --date 2027-03-28").exit_code == 0
      expect last_upload().decoded().from == midnight
    }
  })
}

table ConfigMistake | from: Str                          | to: Str                          | message: Str {
  long_gap          | `: 2,`                             | `: 97,`                          | "max_gap_intervals"
  misspelled        | `: 2,`                             | `: 2, "loss_treshold_wh": 5,`    | "loss_treshold_wh"
  threshold         | `: 2,`                             | `: 2, "loss_threshold_wh": -1,`  | "loss_threshold_wh"
  attempts          | `: 2,`                             | `: 2, "attempts": 0,`            | "attempts"
  timeout           | `: 2,`                             | `: 2, "timeout_seconds": 0,`     | "must be above 0"
  long_timeout      | `: 2,`                             | `: 2, "timeout_seconds": 86401,` | "at most a day"
  zone              | `: 2,`                             | `: 2, "time_zone": "Mars",`      | "no time zone called Mars"
  report_url        | `_url": "http`                     | `_url": "ftp`                    | "report_url is a bad url"
  gateway_url       | `"url": "http`                     | `"url": "ftp`                    | "gateway north has a bad url"
  same_gateway      | `"name": "south"`                  | `"name": "north"`                | "two gateways are called north"
  same_feeder       | `"oak"`                            | `"elm"`                          | "two feeders are called elm"
  same_meter        | `"M2"`                             | `"M1"`                           | "feeder elm has meter M1 twice"
  head_below        | `"M2"`                             | `"H1"`                           | "feeder elm has meter H1 twice"
  spaced_id         | `"M2"`                             | `"M2 "`                          | "spaces around it"
  blank_id          | `"M2"`                             | `""`                             | "can't be blank"
  no_gateway        | `"name": "south"`                  | `"name": "west"`                 | "oak uses south, which isn't"
  no_meters         | `{"gateway": "south", "id": "M1"}` | ""                               | "needs at least one meter"
}

test "a mistake in the config is named, and exits with 2" {
  mistake = each(ConfigMistake.all)
  with_tool(() => {
    edit_config(mistake.from, mistake.to)
    run = run_command("config.json")
    expect run.exit_code == 2 and run.stderr.contains(mistake.message)
  })
}

test "a timeout of over a day is refused by its key" {
  with_tool(() => {
    set_pace("north", 86_400)
    add_setting(`"timeout_seconds": 86401`)
    expect_refusal("config.json --date 2027-01-06", "timeout_seconds")
  })
}

test "a line loss that isn't 0 to 100 in steps of 0.01 is refused by its key" {
  value = each("100.01", "4.355", "-0.01", "1e30", "4.3500000000000000001", `"4.35"`, "null", "[]")
  with_tool(() => {
    set_pace("north", 86_400)
    add_to_feeder(each("elm", "oak"), "\"line_loss_percent\": {value}")
    expect_refusal("config.json --date 2027-01-06", "line_loss_percent")
  })
}

table BadLoads | written: Str                                   | message: Str {
  negative     | `[{"wh": -1}]`                                 | "wh must be at least 0"
  fraction     | `[{"wh": 1}, {"wh": 0.5}]`                     | "wh must be a whole number"
  too_large    | `[{"wh": 9223372036854775808}]`                | "wh is out of range"
  quoted       | `[{"wh": "1"}]`                                | "wh must be a whole number"
  no_energy    | `[{}]`                                         | "wh is needed"
  off_quarter  | `[{"wh": 250, "from": "18:10", "to": "06:00"}]` | "from must be a quarter hour"
  day_end      | `[{"wh": 250, "from": "18:00", "to": "24:00"}]` | "to must be a quarter hour"
  short_hour   | `[{"wh": 250, "from": "18:00", "to": "6:00"}]` | "to must be a quarter hour"
  seconds      | `[{"wh": 1, "from": "18:00:00", "to": "06:00"}]` | "from must be a quarter hour"
  null_times   | `[{"wh": 250, "from": null, "to": null}]`      | "from is null"
  no_end       | `[{"wh": 250, "from": "18:00"}]`               | "needs both from and to"
  no_start     | `[{"wh": 250, "to": "18:00"}]`                 | "needs both from and to"
  same_times   | `[{"wh": 250, "from": "18:00", "to": "18:00"}]` | "from and to must differ"
  unknown_key  | `[{"wh": 250, "until": "18:00"}]`              | "isn't allowed here"
  not_a_list   | `{"wh": 250}`                                  | "unmetered must be a list"
  null_list    | "null"                                         | "unmetered is null"
}

test "a mistake in a feeder's loads is refused by its key" {
  mistake = each(BadLoads.all)
  with_tool(() => {
    set_pace("north", 86_400)
    add_to_feeder("elm", "\"unmetered\": {mistake.written}")
    expect_refusal("config.json --date 2027-01-06", mistake.message)
  })
}

test "a feeder's settings are accepted up to their limits" {
  members = each(
    `"line_loss_percent": 4.35, `
      + `"unmetered": [{"wh": 250, "from": "18:00", "to": "06:00"}, {"wh": 10}]`,
    `"line_loss_percent": 100, "unmetered": [{"wh": 9223372036854775807}, `
      + `{"wh": 9223372036854775807, "from": "23:45", "to": "00:00"}]`,
    `"line_loss_percent": 0, "unmetered": []`,
    `"line_loss_percent": 0.07`,
    `"unmetered": [{"wh": 0, "from": "02:00", "to": "02:15"}]`,
  )
  with_tool(() => {
    write_file("config.json", offline_config([("north", "north", "")]))
    add_setting(`"time_zone": "Europe/Berlin"`)
    add_to_feeder("elm", members)
    run = run_command("config.json --date 2026-10-25")
    expect run.exit_code == 3
      and run.stdout == ""
      and run.stderr.contains("can't upload the report")
  })
}

test "one gateway can't have two names" {
  with_tool(() => {
    edit_config(peer_address("south"), "{peer_address("north")}/")
    run = run_command("config.json")
    expect run.exit_code == 2 and run.stderr.contains("two gateways are at")
  })
}

test "a query doesn't make another gateway, and a run that's refused doesn't wait" {
  daily = `, "seconds_between_requests": 86400`
  gateways = [("north", "g?station=1", daily), ("south", "g?station=2", daily)]
  with_tool(() => {
    write_file("config.json", offline_config(gateways))
    expect_refusal("config.json --date 2027-01-06", "two gateways")
  })
}
