// Tests that no gateway is polled faster than it tolerates, within a run or from one to the next.
import server/scenarios { Peers, checkpoint, run_command, set_peer }
import ./fake_servers { Conduct, Servers }
import ./scene {
  PaceSeconds, add_setting, expect_not_uploaded, nowhere, poll_times, set_pace, timed_run,
  with_elm_at, with_servers_down, with_tool,
}

with scenarios, Peers = Servers {}

test "each gateway is polled at the pace that the config gives it" {
  with_tool(() => {
    set_pace("south", 300s)
    for gateway in ["north", "south"] { set_peer(gateway, :status(500)) }
    since = checkpoint()
    expect run_command("config.json").exit_code == 1

    (north, south) = (poll_times(since, "north"), poll_times(since, "south"))
    expect north.size == 4 and north[3] - north[0] < 15_000
    expect south.size == 4
    for at in 1..4 { expect south[at] - south[at - 1] >= 300_000 }
  })
}

test "a run that follows a failed upload at once doesn't poll a gateway too soon" {
  with_tool(() => {
    set_pace("south", 5s)
    set_peer("reports", :status(400))
    since = checkpoint()
    for _ in 0..2 { expect run_command("config.json").exit_code == 3 }
    expect poll_times(since, "south") is [first, second] and second - first >= 5000
  })
}

data DrawnRun { south: Conduct, is_upload_refused: Bool }

test "however runs end, and though each starts as the last one ends, every pace is kept" (
  runs: [DrawnRun; 3],
  north_pace: PaceSeconds,
  south_pace: PaceSeconds,
) {
  with_tool(() => {
    add_setting(`"attempts": 2, "timeout_seconds": 1`)
    set_pace("north", 1s * north_pace)
    set_pace("south", 1s * south_pace)
    since = checkpoint()
    for run in runs {
      Peers.behave("south", "2027-02-28", run.south)
      set_peer("reports", if run.is_upload_refused { :status(400) } else { :ok })
      _ = run_command("config.json")
    }

    for (gateway, pace) in [("north", north_pace), ("south", south_pace)] {
      times = poll_times(since, gateway)
      expect times.size >= runs.size
      for at in 1..times.size { expect times[at] - times[at - 1] >= pace * 1000 }
    }
  })
}

test "a gateway's time between requests is 1 second, unless the config says otherwise" {
  with_servers_down(() => {
    (run, took_ms) = timed_run("config.json --date 2027-01-06")
    expect_not_uploaded(run)
    expect 1000 <= took_ms < 1100
  })
}

test "the gateways' first waits run side by side" {
  names: [Str] = ["north", "south", "east", "west"]
  with_elm_at(nowhere, names.map(name => (name, "{nowhere}/{name}")), () => {
    for name in names { set_pace(name, 3s) }
    (run, took_ms) = timed_run("config.json --date 2027-01-06")
    expect_not_uploaded(run)
    expect 3000 <= took_ms < 3100
  })
}
