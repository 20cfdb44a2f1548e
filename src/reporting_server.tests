// These tests play the reporting server on simulated sockets.
import client
import fake_net
import test_peers { Server, Step, response_steps, send, with_peers }
import tls { Tls }
import ./balance { Rules }
import ./helpers { Seconds, SlowTls, documents_of }

with fake_net, Http = client.new_pool(quiet: true)

type Outcome = uploaded | not_uploaded | perhaps_uploaded

// The CSV is too large to wait in a socket's buffers.
fn upload_large_report(url: Url, timeout: config.Wait) -> Outcome {
  empty = documents_of([], [], Rules { max_gap: 0, loss_threshold_wh: 0 })
  documents = Documents { ..empty, intervals_csv: "x".repeat(1 << 20) }
  upload(web.site(url), Patience { attempts: 2, timeout }, documents) catch e {
    return if e.had_no_effect() { :not_uploaded } else { :perhaps_uploaded }
  }

  :uploaded
}

// The server reads all of each post, and then accepts it.
fn upload_to_accepting_server(url: Url, timeout: config.Wait) -> Outcome? {
  run = with_peers(
    1h,
    [Server { port: 80 }],
    [],
    (_, received) => {
      _ = test_peers.read_http_message(edit received) else return []
      response_steps(0, 201, "")
    },
    () => upload_large_report(url, timeout),
  )
  run.result
}

test "a large report is uploaded to a server that reads all of it" {
  expect upload_to_accepting_server("http://reports:80", 10s) == :uploaded
}

test "a server that says 200 without taking the whole report hasn't confirmed it" {
  stop_reading = Step { action: :limit_reads(0, 1000) }
  ending = each(Step { action: :close }, stop_reading)
  steps = [stop_reading, send(5, "HTTP/1.1 200 OK\r\ncontent-length: 0\r\n\r\n"), ending]
  run = with_peers(
    1h,
    [Server { port: 80 }],
    [],
    (event, _) => if event.kind is :opened { copy steps } else { [] },
    () => upload_large_report("http://reports:80", 10s),
  )
  expect run.result == :perhaps_uploaded
}

test "a handshake has 25 seconds, or the timeout if that's less" (
  handshake: Seconds,
  timeout: Seconds,
) {
  outcome = with Tls = SlowTls { delay: 1s * handshake + 200ms },
      Http = client.new_pool(quiet: true) {
    upload_to_accepting_server("https://reports:80", 1s * timeout + 900ms)
  }

  expect outcome == if handshake < 25 and handshake <= timeout { :uploaded } else { :not_uploaded }
}
