// Tests runs with --through.
import server/scenarios { CommandResult, FakeResponse, Peers, checkpoint, run_command, wait }
import ./fake_servers { Conduct, Servers, uploaded_dates }
import ./scene {
  PaceSeconds, add_setting, expect_not_uploaded, expect_refusal, poll_times, set_pace, three_days,
  with_servers_down, with_tool,
}

with scenarios, Peers = Servers {}

fn summary_for(date: Str) -> Text {
  """
    Uploaded the report for {date}.
    feeder elm: 50 Wh lost in 1 interval, 2 estimated, 0 incomplete
    feeder oak: 7 Wh lost in 1 interval, 0 estimated, 0 incomplete

    """
}

test "each day is uploaded, oldest first, and only the summaries are printed" {
  dates: List<Text> = ["2026-12-30", "2026-12-31", "2027-01-01", "2027-01-02"]
  with_tool(() => {
    expect run_command("config.json --date 2026-12-30 --through 2027-01-02")
      == CommandResult { stdout: dates.map(date => summary_for(date)).join("") }
    expect uploaded_dates() == dates
  })
}

test "a day's summary is printed before the next day is fetched" {
  with_tool(() => {
    set_pace("south", 60s)
    run = scenarios.start_command(three_days)
    wait(90s)
    expect run.stdout() == summary_for("2027-01-02") and uploaded_dates() == ["2027-01-02"]
    expect run.wait_for_exit(5m) == 0
  })
}

test "a gateway that's unreachable or unreadable on any one day makes the exit code 1" {
  date = each("2027-01-02", "2027-01-03", "2027-01-04")
  with_tool(() => {
    Peers.behave("south", date, each(:answers(:gone, none), :garbled))
    run = run_command(three_days)
    expect run.exit_code == 1 and run.stdout.count("gateway south: un") == 1
    expect uploaded_dates() == ["2027-01-02", "2027-01-03", "2027-01-04"]
  })
}

test "a failed upload stops the run, and the day that it names is the one to start again from" {
  (status, exit_code) = each((400, 3), (500, 4))
  with_tool(() => {
    Peers.behave("south", "2027-01-02", :answers(:gone, none))
    Peers.script("reports", "2027-01-03", FakeResponse { status })
    since = checkpoint()
    run = run_command(three_days)
    expect run.exit_code == exit_code and uploaded_dates() == ["2027-01-02"]
    expect run.stdout.count("Uploaded") == 1 and poll_times(since, "north").size == 2

    alone = run_command("config.json --date 2027-01-03")
    expect alone.exit_code == exit_code and not alone.stderr.contains("stopped at")
    expect run.stderr == "{alone.stderr.trim_end()} (stopped at 2027-01-03)\n"
  })
}

test "a gateway that was unreachable for one day has all of its attempts again for the next" {
  failure = each(
    Conduct.dropping,
    :answers(:failing, none),
    :answers(:busy, 360),
    :answers(:unavailable, 360),
  )
  with_tool(() => {
    Peers.behave("south", "2027-01-02", failure)
    Peers.script("south", "2027-01-03", FakeResponse { status: 502 })
    since = checkpoint()
    expect run_command(three_days).exit_code == 1
    expect since.outgoing_calls("GET")
        .count(poll => poll.peer == "south" and poll.text.contains("to=2027-01-04"))
      == 4
    expect Peers.uploads.values().map(upload => upload.decoded().gateways[1].status)
      == [:unreachable, :unreachable, :fetched]
  })
}

// Its Retry-After is either always waited out or never. retry_after.tests draws those in between.
type ClearConduct = Conduct where not (it is :answers(_, some(seconds)) and seconds > 180)

test "whatever a gateway does each day, the days are just as if run alone, and its pace is kept" (
  conducts: [ClearConduct; 3],
  pace: PaceSeconds,
) {
  dates: List<Text> = ["2026-10-24", "2026-10-25", "2026-10-26"]
  with_tool(() => {
    add_setting(`"attempts": 2, "time_zone": "Europe/Berlin"`)
    set_pace("south", 1s * pace)
    for at, date in dates { Peers.behave("south", date, conducts[at]) }

    since = checkpoint()
    together = run_command("config.json --date 2026-10-24 --through 2026-10-26")
    (uploads, polls) = (Peers.uploads.values(), poll_times(since, "south"))
    for at in 1..polls.size { expect polls[at] - polls[at - 1] >= pace * 1000 }

    // A gateway that's away for hours isn't asked again, and the later days say what it said then.
    skipped = dates[(conducts.find(:away_for_hours) else dates.size - 1) + 1..]
    for date in skipped { Peers.behave("south", date, :away_for_hours) }

    alone = dates.map(date => run_command("config.json --date {date}"))
    expect uploaded_dates() == dates + dates and Peers.uploads.values() == uploads + uploads
    expect poll_times(since, "south").size == 2 * polls.size + skipped.size
    expect together.stdout == alone.map(run => run.stdout).join("")
    expect together.exit_code == alone.map(run => run.exit_code).max()
  })
}

test "whatever fails, no day is skipped or done twice, and the run says how far it got" {
  dates: List<Text> = ["2027-01-02", "2027-01-03", "2027-01-04"]
  with_tool(() => {
    run = simulate(() => run_command(three_days))
    (kept, printed) = (uploaded_dates(), run.stdout.count("Uploaded the report"))
    expect kept == dates.first_items(kept.size) and printed <= kept.size
    if run.exit_code is 0 | 1 { expect kept == dates and printed == dates.size }
    if run.exit_code == 2 { expect kept.is_empty() }
    if run.exit_code == 3 { expect kept.size == printed }
    if run.exit_code is 3 | 4 {
      expect kept.size <= printed + 1 and run.stderr.ends_with(" (stopped at {dates[printed]})\n")
    }
  })
}

test "a run may have 1 to 31 days, by the calendar, and its options in either order" {
  (dates, time_zone, first) = each<(Str, Str, Str)>(
    ("--date 2027-01-02 --through 2027-01-06", "UTC", "2027-01-02"),
    ("--date 2027-01-06 --through 2027-01-06", "UTC", "2027-01-06"),
    ("--date 2026-10-01 --through 2026-10-31", "Europe/Berlin", "2026-10-01"),
    ("--through 2027-01-06 --date 2026-12-07", "UTC", "2026-12-07"),
  )
  with_servers_down(() => {
    set_pace("north", 10ms)
    add_setting("\"time_zone\": \"{time_zone}\"")
    run = run_command("config.json {dates}")
    expect_not_uploaded(run)
    expect run.stderr.ends_with(" (stopped at {first})\n")
  })
}

table BadRange | dates: Str                               | message: Str {
  too_long     | "--date 2026-03-01 --through 2026-04-01" | "--through makes more than 31 days"
  all_time     | "--date 0000-01-01 --through 9999-12-31" | "--through makes more than 31 days"
  backward     | "--date 2027-01-06 --through 2027-01-05" | "--through is before --date"
  no_start     | "--through 2027-01-06"                   | "--through needs --date"
  no_date      | "--date 2026-02-27 --through 2026-02-29" | "--through must be a date"
  no_value     | "--date 2026-02-27 --through"            | "--through needs a value"
}

test "a wrong --through is refused by name" {
  range = each(BadRange.all)
  with_tool(() => {
    set_pace("north", 24h)
    add_setting(`"time_zone": "Europe/Berlin"`)
    expect_refusal("config.json {range.dates}", range.message)
  })
}

test "if any day would be refused alone, it's named, and no day is sent" {
  with_tool(() => {
    add_setting(`"time_zone": "Pacific/Apia"`)
    expect_refusal("config.json --date 2027-03-02", ": that day hasn't begun\n")
    expect_refusal(
      "config.json --date 2027-02-27 --through 2027-03-03",
      ": that day hasn't begun (2027-03-02)\n",
    )
    expect_refusal(
      "config.json --date 2011-12-29 --through 2011-12-31",
      ": that date doesn't divide into 15-minute intervals (2011-12-30)\n",
    )
  })
}

test "the help describes --through" {
  with_tool(() => {
    expect run_command("--help").stdout.contains("--through YYYY-MM-DD  balance each day from")
  })
}
