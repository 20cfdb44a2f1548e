// Tests runs in which a gateway's file has bad rows, or can't be taken at its word.
import server/scenarios { Behavior, CommandResult, Peers, run_command, set_peer_behavior }
import ../helpers { sample_day }
import ./fake_servers { Servers, elm_loss, last_upload, oak_loss }
import ./scene { with_elm_alone, with_tool }

with scenarios, Peers = Servers {}

// ## Bad rows

test "the summary tells of a file that can't be read, and of rejected rows" {
  with_tool(() => {
    set_peer_behavior("south", Behavior { body: "<html>" })
    unreadable = run_command("config.json")
    expect unreadable.exit_code == 1 and unreadable.stdout.contains("gateway south: unreadable")

    rows = "meter,start,wh\nM1,noon,5\nM1,2027-02-28T00:00:00Z,5\n"
    set_peer_behavior("south", Behavior { body: rows })
    damaged = run_command("config.json")
    expect damaged.exit_code == 0 and damaged.stdout.contains("south: 1 row rejected (line 2: ")
  })
}

test "a faulty meter that no feeder lists doesn't hide the problem of one that's listed" {
  with_tool(() => {
    rows = "meter,start,wh\nX9,2027-02-28T00:00:00Z,0.5\nM1,noon,5\nM1,2027-02-28T00:00:00Z,5\n"
    set_peer_behavior("south", Behavior { body: rows })
    expect run_command("config.json").stdout.contains("south: 1 row rejected (line 3: start isn't")
  })
}

// H1 is listed, but only at the north gateway.
table UnlistedId     | text: Str {
  unknown            | "X9"
  at_another_gateway | "H1"
  blank              | ""
}

table AnyStart | text: Str {
  on_time      | "2027-02-28T13:00:00Z"
  late         | "2027-02-28T13:05:00Z"
  unreadable   | "noon"
}

table AnyEnergy | text: Str {
  one           | "1"
  two           | "2"
  fraction      | "0.5"
  blank         | ""
}

test "rows of meters that no feeder lists change nothing that's uploaded or printed" (
  others: List<(UnlistedId, AnyStart, AnyEnergy)>,
) {
  with_tool(() => {
    var rows = "meter,start,wh\nM1,2027-02-28T13:00:00Z,200\n"
    set_peer_behavior("south", Behavior { body: rows })
    (run, upload) = (run_command("config.json"), last_upload())
    expect upload.loss_rows() == [elm_loss, oak_loss]

    for (id, start, wh) in others { rows.add("{id.text},{start.text},{wh.text}\n") }
    set_peer_behavior("south", Behavior { body: rows })
    expect run_command("config.json") == run and last_upload() == upload
  })
}

// ## Files that can't be taken at their word

// Joins what `rows_at` gives for the start of each of these intervals of 2027-01-06.
fn rows_for(first: Int, end: Int, rows_at: fn(Moment) -> Text) -> Text {
  List.filled_by(end - first, at => rows_at(sample_day().start_of(first + at))).join("")
}

fn run_on(north_file: Str) -> CommandResult {
  set_peer_behavior("north", Behavior { body: north_file })
  run_command("config.json --date 2027-01-06")
}

fn unreadable_day(problem: Str) -> CommandResult {
  stdout = """
    Uploaded the report for 2027-01-06.
    feeder elm: not checked, 0 estimated, 96 incomplete
    gateway north: unreadable ({problem})

    """
  CommandResult { exit_code: 1, stdout }
}

test "volts under a second header aren't read as energy" {
  morning = rows_for(0, 48, start => "H,{start},1000,11000\nM,{start},1000,230\n")
  afternoon = rows_for(48, 96, start => "H,{start},11000,1000\nM,{start},230,1000\n")
  with_elm_alone(() => {
    expect run_on("meter,start,wh,volts\n{morning}meter,start,volts,wh\n{afternoon}")
      == unreadable_day("line 98: a second header differs from the first")
  })
}

test "a table of varh after the readings doesn't turn a gap into a loss" {
  head = rows_for(0, 96, start => "H,{start},1000\n")
  meter = rows_for(0, 95, start => "M,{start},1000\n")
  with_elm_alone(() => {
    expect run_on("meter,start,wh\n{head}{meter}meter,start,varh\nM,2027-01-06T23:45:00Z,30\n")
      == unreadable_day("line 193: a second header differs from the first")
  })
}

test "a damaged row casts doubt on its meter's reading, even after a quoted comma" {
  site = each(`"Elm St 4"`, `"Elm St, 4"`)
  rows = rows_for(0, 96, start => {
    meter = "{site},M,{start}"
    is_ten = start == sample_day().start_of(40)
    "{site},H,{start},1000\n{if is_ten { "{meter},10\n{meter},\"1000" } else { "{meter},1000" }}\n"
  })

  stdout = """
    Uploaded the report for 2027-01-06.
    feeder elm: 0 Wh lost in 0 intervals, 1 estimated, 0 incomplete
    gateway north: 1 row rejected (line 84: it isn't a CSV row with a cell for each column)

    """
  with_elm_alone(() => {
    expect run_on("site,meter,start,wh\n{rows}") == CommandResult { stdout }
  })
}

test "a file whose every row is rejected is unreadable, and its rows are still counted" {
  (ending, problem) = each(
    ("Z,1000.0", "line 2: wh isn't a whole number that fits in 64 bits"),
    (",1000", "line 2: start isn't an RFC 3339 time"),
    ("Z,1000,", "line 2: it isn't a CSV row with a cell for each column"),
  )
  rows = rows_for(0, 96, start => {
    clock = "{start}".trim_suffix("Z")
    "H,{clock}{ending}\nM,{clock}{ending}\n"
  })

  with_elm_alone(() => {
    expect run_on("meter,start,wh\n{rows}") == unreadable_day(problem)
    expect last_upload().decoded().gateways[0].rejected_rows == 192
  })
}

test "a file with only a header is fetched, and its meters are silent" {
  stdout = """
    Uploaded the report for 2027-01-06.
    feeder elm: not checked, 0 estimated, 96 incomplete (silent: north/H, north/M)

    """
  with_elm_alone(() => {
    expect run_on("meter,start,wh\n") == CommandResult { stdout }
  })
}
