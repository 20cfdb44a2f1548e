// These tests play the reporting server on simulated sockets.
import client
import fake_net
import test_peers { Server, Step, response_steps, send, with_peers }
import tls { Tls }
import ./balance { Rules }
import ./collection { Collection }
import ./day { Window }
import ./helpers { Seconds, SlowTls, sample_day }
import ./report

with fake_net, Http = client.new_pool(quiet: true)

type Outcome = uploaded | not_uploaded | perhaps_uploaded

// The CSV is too large to wait in a socket's buffers.
fn upload_large_report(url: Url = "http://reports:80", timeout: config.Wait = 10s) -> Outcome {
  day = sample_day()
  collected = Collection.of([], [], Window { day, margin: 0 })
  empty = report.write([], collected, day, Rules { max_gap: 0, loss_threshold_wh: 0 })
  documents = Documents { ..empty, intervals_csv: "x".repeat(1 << 20) }
  upload(web.site(url), Patience { attempts: 2, timeout }, documents) catch e {
    return if e.had_no_effect() { :not_uploaded } else { :perhaps_uploaded }
  }

  :uploaded
}

test "a large report is uploaded to a server that reads all of it" {
  run = with_peers(
    1h,
    [Server { port: 80 }],
    [],
    (_, received) => {
      _ = test_peers.read_http_message(edit received) else return []
      response_steps(0, 201, "")
    },
    () => upload_large_report(),
  )
  expect run.result == :uploaded
}

test "a server that says 200 without taking the whole report hasn't confirmed it" {
  stop_reading = Step { action: :limit_reads(0, 1000) }
  ending = each(Step { action: :close }, stop_reading)
  steps = [stop_reading, send(5, "HTTP/1.1 200 OK\r\ncontent-length: 0\r\n\r\n"), ending]
  run = with_peers(
    1h,
    [Server { port: 80 }],
    [],
    (event, _) => if event.kind is :opened { copy steps } else { [] },
    () => upload_large_report(),
  )
  expect run.result == :perhaps_uploaded
}

test "a handshake has 25 seconds, or the timeout if that's less" (
  handshake: Seconds,
  timeout: Seconds,
) {
  run = with Tls = SlowTls { delay: 1s * handshake + 200ms }, Http = client.new_pool(quiet: true) {
    with_peers(
      1h,
      [Server { port: 80 }],
      [],
      (_, received) => {
        _ = test_peers.read_http_message(edit received) else return []
        response_steps(0, 201, "")
      },
      () => upload_large_report("https://reports:80", 1s * timeout + 900ms),
    )
  }

  expect run.result
    == if handshake < 25 and handshake <= timeout { :uploaded } else { :not_uploaded }
}
