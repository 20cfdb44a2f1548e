// Tests an ordinary night's run of the whole program. The other tests of whole runs are in runs/,
// by subject, and runs/scene.tests has what they share.
import server/scenarios {
  Behavior, CommandResult, Peers, checkpoint, run_command, set_peer_behavior,
}
import ./runs/fake_servers { Servers, elm_loss, last_upload, oak_loss }
import ./runs/scene { add_setting, add_to, edit_config, with_tool }

with scenarios, Peers = Servers {}

test "it uploads the losses in one post, and prints a summary" {
  summary = """
    Uploaded the report for 2027-02-28.
    feeder elm: 50 Wh lost in 1 interval, 2 estimated, 0 incomplete
    feeder oak: 7 Wh lost in 1 interval, 0 estimated, 0 incomplete

    """
  with_tool(() => {
    since = checkpoint()
    expect run_command("config.json") == CommandResult { stdout: summary }
    expect since.outgoing_calls("POST").size == 1
    expect last_upload().loss_rows() == [elm_loss, oak_loss]
    expect last_upload().decoded().feeders.map(feeder => feeder.totals.loss_wh) == [50, 7]
  })
}

test "the summary puts the worst feeder first, and the upload keeps the config's order" {
  printed = """
    Uploaded the report for 2027-02-28.
    feeder oak: 7 Wh lost in 1 interval, 0 estimated, 0 incomplete
    feeder elm: 6 Wh lost in 1 interval, 2 estimated, 0 incomplete

    """
  with_tool(() => {
    add_to("elm", `"unmetered": [{"wh": 44}]`)
    expect run_command("config.json") == CommandResult { stdout: printed }
    expect last_upload().decoded().ranking == ["oak", "elm"]
    expect last_upload().decoded().feeders.map(feeder => feeder.name) == ["elm", "oak"]
    expect last_upload().loss_rows().map(row => row[..3]) == ["elm", "oak"]
  })
}

test "a feeder with a silent meter is called not checked, and the exit code stays 0" {
  printed = """
    Uploaded the report for 2027-02-28.
    feeder oak: 7 Wh lost in 1 interval, 0 estimated, 0 incomplete
    feeder elm: not checked, 0 estimated, 96 incomplete (silent: north/M7)

    """
  with_tool(() => {
    edit_config(`"M2"`, `"M7"`)
    expect run_command("config.json") == CommandResult { stdout: printed }
    expect last_upload().decoded().unchecked == ["elm"]
  })
}

test "the config's threshold and gap limit are used" {
  with_tool(() => {
    edit_config(`: 2,`, `: 1, "loss_threshold_wh": 7,`)
    expect run_command("config.json").stdout.contains("0 estimated, 2 incomplete")
    expect last_upload().loss_rows() == [elm_loss]
  })
}

test "a feeder's line loss is allowed for, on that feeder alone" {
  with_tool(() => {
    add_to("elm", `"line_loss_percent": 4.35`)
    expect run_command("config.json").stdout.contains("feeder elm: 43 Wh lost in 1 interval, ")
    expect last_upload().loss_rows()
      == ["elm,2027-02-28T12:00:00.000Z,loss,150,100,50,0,0,7,43", oak_loss]

    edit_config("4.35", "33")
    expect run_command("config.json").exit_code == 0 and last_upload().loss_rows() == [oak_loss]
  })
}

test "a load goes by the clock in the config's time zone, also on days when it changes" {
  (date, utc_starts) = each<(Str, List<Str>)>(
    ("2027-01-06", ["00:45", "01:00"]),
    ("2026-07-01", ["23:45", "00:00"]),
    ("2026-03-29", ["00:45"]),
    ("2026-10-25", ["23:45", "00:00", "01:00"]),
  )
  with_tool(() => {
    add_setting(`"time_zone": "Europe/Berlin"`)
    add_to("oak", `"unmetered": [{"wh": 9, "from": "01:45", "to": "02:15"}]`)
    expect run_command("config.json --date {date}").exit_code == 0
    lit = last_upload().intervals.lines().filter(row => row.ends_with(",9,-9"))
    expect lit.map(row => row[15..20]) == utc_starts
  })
}

test "by default the day is UTC's, in summer too, and 1 Wh is a loss that no surplus offsets" {
  rows = "meter,start,wh\nM1,2026-07-01T00:00:00Z,199\nM1,2026-07-01T00:15:00Z,900\n"
  with_tool(() => {
    set_peer_behavior("south", Behavior { body: rows })
    run = run_command("config.json --date 2026-07-01")
    expect run.stdout.contains("feeder oak: 1 Wh lost in 1 interval, 0 estimated, 94 incomplete")
    expect last_upload().loss_rows().last() == "oak,2026-07-01T00:00:00.000Z,loss,200,199,1,0,0,0,1"
    expect "{last_upload().decoded().from}" == "2026-07-01T00:00:00.000Z"
  })
}
