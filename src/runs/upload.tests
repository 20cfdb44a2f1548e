// Tests the upload's retries, keys and exit codes.
import tasks
import server/scenarios { Peers, checkpoint, run_command, set_peer, wait }
import ./fake_servers { Servers, elm_loss, oak_loss, uploaded_dates }
import ./scene { add_setting, expect_not_uploaded, with_tool }

with scenarios, Peers = Servers {}

test "an upload that's refused exits with 3" {
  with_tool(() => {
    set_peer("reports", each(:status(400), :down))
    expect_not_uploaded(run_command("config.json"))
  })
}

test "an upload is tried again after a status that may pass, and after no other" {
  status = each(301, 400, 401, 404, 408, 413, 429, 500, 501, 502, 503, 504)
  with_tool(() => {
    set_peer("reports", :status(status))
    since = checkpoint()
    run = run_command("config.json")
    expect since.outgoing_calls("POST").size
      == if status is 408 | 429 | 500 | 502 | 503 | 504 { 4 } else { 1 }

    // Only a refusal shows that the server doesn't have the report. A timeout doesn't.
    expect run.exit_code == if status is 400 | 401 | 404 | 413 | 429 { 3 } else { 4 }
  })
}

test "the upload gets the config's timeout and attempts" {
  (delay, exit_code, posts) = each((99s, 0, 1), (101s, 4, 2))
  with_tool(() => {
    add_setting(`"timeout_seconds": 100, "attempts": 2`)
    set_peer("reports", :slow(delay))
    since = checkpoint()
    expect run_command("config.json").exit_code == exit_code
    expect since.outgoing_calls("POST").size == posts
  })
}

test "the server keeps each night's report" {
  with_tool(() => {
    for _ in 0..3 {
      expect run_command("config.json").exit_code == 0
      wait(24h)
    }

    expect uploaded_dates() == ["2027-02-28", "2027-03-01", "2027-03-02"]
  })
}

test "a second run for a date gets through, with the readings that the first one lacked" {
  with_tool(() => {
    set_peer("south", :status(404))
    expect run_command("config.json --date 2027-02-28").exit_code == 1

    set_peer("south", :ok)
    expect run_command("config.json --date 2027-02-28").exit_code == 0
    expect Peers.uploads.values().map(upload => upload.loss_rows())
      == [[elm_loss], [elm_loss, oak_loss]]
  })
}

// The server keeps the latest report for a date, so one that's the same as an older one counts too.
test "runs at the same time, with the same report, each have their own key" {
  with_tool(() => {
    runs = simulate(only: [], () => tasks.map_index(3, _ => run_command("config.json")))
    expect runs.all(run => run.exit_code == 0) and Peers.uploads.size == 3
  })
}

test "an upload whose replies are lost is retried under one key, and exits with 4" {
  with_tool(() => {
    set_peer("reports", :slow(40s))
    since = checkpoint()
    expect run_command("config.json").exit_code == 4
    expect since.outgoing_calls("POST").size == 4 and Peers.uploads.size == 1
  })
}

test "whatever fails, no loss is made up, and the exit code tells the truth" {
  with_tool(() => {
    run = simulate(() => run_command("config.json --date 2027-02-28"))
    expect Peers.uploads.size <= 1
    if run.exit_code is 0 | 1 { expect Peers.uploads.size == 1 }
    if run.exit_code is 2 | 3 { expect Peers.uploads.is_empty() }
    for upload in Peers.uploads.values() {
      is_fetched = upload.decoded().gateways.map(gateway => gateway.status is :fetched)
      expect upload.loss_rows() == match is_fetched {
        [true, true] => [elm_loss, oak_loss]
        [true, false] => [elm_loss]
        else => []
      }
    }
  })
}
