// Tests runs in which a server is slow or doesn't answer.
import server/scenarios { Behavior, Peers, checkpoint, run_command, set_peer, set_peer_behavior }
import ./fake_servers { Servers, elm_loss, last_upload, oak_loss }
import ./scene { add_setting, expect_not_uploaded, poll_times, with_elm_at, with_tool }

with scenarios, Peers = Servers {}

test "a gateway that doesn't answer is retried and named, and its meters show no loss" {
  with_tool(() => {
    add_setting(`"attempts": 3`)
    set_peer("south", each(:stall, :drop, :status(503)))
    since = checkpoint()
    run = run_command("config.json")
    expect run.exit_code == 1 and run.stdout.contains("gateway south: unreachable (")
    expect poll_times(since, "south").size == 3
    expect last_upload().decoded().gateways.map(gateway => (gateway.name, gateway.status))
      == [("north", :fetched), ("south", :unreachable)]
    expect last_upload().loss_rows() == [elm_loss]
  })
}

test "an https server that refuses the connection is named for that, whatever the timeout" {
  (timeout, dates, message) = each(
    ("120", "--date 2027-01-06", "can't upload the report"),
    ("86400", "--date 2027-01-06", "connection refused"),
    ("0.5", "--date 2027-01-06", "connection refused"),
    ("25", "--date 2027-01-02 --through 2027-01-06", "(stopped at 2027-01-02)"),
  )
  with_elm_at("https://127.0.0.1:1", [("north", "https://127.0.0.1:1/north")], () => {
    add_setting("\"timeout_seconds\": {timeout}")
    run = run_command("config.json {dates}")
    expect_not_uploaded(run)
    expect run.stderr.contains(message)
  })
}

test "a gateway has 30 seconds to answer, unless the config says otherwise" {
  (delay, exit_code) = each((29s, 0), (31s, 1))
  with_tool(() => {
    set_peer("south", :slow(delay))
    expect run_command("config.json").exit_code == exit_code
  })
}

test "a gateway that stalls in mid-file is explained by the config's timeout" {
  problem = "no whole answer within timeout_seconds"
  with_tool(() => {
    add_setting(`"timeout_seconds": 2`)
    set_peer_behavior("south", Behavior { send_duration: 1m })
    expect run_command("config.json").stdout.contains("gateway south: unreachable ({problem})\n")
    expect last_upload().decoded().gateways[1].problem == problem
  })
}

test "the upload waits for the slowest gateway" {
  with_tool(() => {
    add_setting(`"timeout_seconds": 120`)
    set_peer("south", :slow(100s))
    expect run_command("config.json").exit_code == 0
    expect last_upload().loss_rows() == [elm_loss, oak_loss]
  })
}

test "with every gateway down, the report still goes, with no losses" {
  with_tool(() => {
    set_peer("north", :down)
    set_peer("south", :down)
    expect run_command("config.json").exit_code == 1
    expect last_upload().decoded().feeders.map(feeder => feeder.intervals.incomplete) == [96, 96]
  })
}
