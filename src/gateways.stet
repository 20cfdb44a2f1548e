// Fetches each gateway's file, no faster than the gateway tolerates.
import semaphore
import tasks
import web
import ./config { Gateway, Patience }
import ./day { Window }

const max_gateways_at_once = 64

// This has room for some 60,000 meters, and keeps a faulty gateway from filling the memory.
const max_file_bytes = 256 << 20

pub type Download = file(contents: List<u8>) | unreachable(reason: Text)

shared port Polls = semaphore.Semaphore

// Returns a download for each gateway, in the same order.
pub fn fetch_all(
  gateways: [Gateway],
  window: Window,
  patience: Patience,
  run_began: MonotonicTime,
) -> List<Download> {
  claim result.size == gateways.size
  claim every gateway in gateways { fetch(gateway: gateway) returned _ }
  claim every at, gateway in gateways {
    any fetch(asked, period, _) returned download {
      asked == gateway and period == window and download == result[at]
    }
  }

  // The last run may have polled a gateway just before this one began.
  claim before fetch(gateway, _, _) {
    any Clock.monotonic() returned now { now >= run_began + gateway.time_between_requests }
  }

  with Polls = semaphore.Semaphore.new(max_gateways_at_once) {
    tasks.map(gateways, gateway => {
      // This comes before the permit, so that a slow gateway's wait doesn't hold up the others.
      wait_until(run_began + gateway.time_between_requests)
      semaphore.with_permit(Polls, () => fetch(gateway, window, patience)) catch _ {
        panic("nothing cancels a fetch")
      }
    })
  }
}

fn wait_until(time: MonotonicTime) {
  claim any Clock.monotonic() returned now { now >= time }

  loop {
    now = Clock.monotonic()
    if now >= time { return }
    if tasks.sleep(time - now) is not :woke { panic("nothing cancels a fetch") }
  }
}

pub fn fetch(gateway: Gateway, window: Window, patience: Patience) -> Download {
  // No gateway is marked unreachable without a call, or if the call brought its file.
  claim any web.Client.send(_, _, _) returned sent {
    (result is :file(_)) == (sent is :response(response) and response.status == 200)
  }

  // A file is what that gateway's own address sent, and one call makes all of its attempts.
  claim web.Client.send.calls.size == 1
  claim before web.Client.send(client, _, _) { client.site == gateway.site }
  claim every web.Client.send(_, _, _) returned sent {
    if sent is :response(response) and result is :file(contents) { contents == response.body }
  }

  from = window.day.start_of(window.first())
  to = window.day.start_of(window.end())

  // On a kept connection, the client may repeat a request at once, without waiting for its turn.
  call = web.Request { headers: [("connection", "close")], max_body: max_file_bytes }
  var check = AttemptCheck {}
  outcome = with web.Http = edit check {
    client_for(gateway, patience).send("/intervals.csv?from={from}&to={to}", call)
  }

  match take outcome {
    :response(response) if response.status == 200 => :file(response.body)
    failed if check.last_timed_out or is_timeout(failed) =>
      :unreachable("no whole answer within timeout_seconds")
    :response(response) => :unreachable("it answered with status {response.status}")
    :truncated(200, :ended_early) => :unreachable("its file was cut off")
    :truncated(200, :unmarked_end) => :unreachable(
      "its file may have been cut off: it has no length, and TLS wasn't closed cleanly"
    )
    failed => :unreachable(failed.describe())
  }
}

// Sees each attempt's answer before the client decides whether to try again.
type AttemptCheck {
  // The client doesn't tell of a last attempt that never connected, if an earlier one did.
  last_timed_out: Bool = false,
}

AttemptCheck is web.Http {
  fn send(edit self, url: Url, via: web.Route, request: web.Request) -> web.Http.send {
    // A file with neither a length nor chunks gets through only if it ends with a whole line.
    claim if result is :ok(:response(file)) and file.status == 200 and file.maybe_truncated {
      file.body.size > 0 and file.body[file.body.size - 1] == '\n'
    }

    answer = web.Http.send(url, via, request)
    @last_timed_out = match answer {
      :ok(outcome) => is_timeout(outcome)
      :timed_out => true
      :canceled | :malformed => false
    }

    match take answer {
      // The client takes this for a broken connection.
      :ok(:response(response)) if is_cut_off(response) => :ok(:truncated(200, :ended_early))
      other => other
    }
  }

  forward send_listed,
    send_public,
    count_try,
    new_call,
    read,
    write,
    finish,
    close,
    socket_headers,
    accept_socket,
    run_socket,
    receive,
    send_message,
    unsent_bytes,
    wait_until_sent,
    close_socket,
    wait_to_retry
}

// With neither a length nor chunks, the last line ending is the only sign that a file is whole.
fn is_cut_off(response: web.Response) -> Bool {
  response.status == 200 and response.maybe_truncated and response.body.last() != '\n'
}

fn is_timeout(outcome: web.SendResult) -> Bool {
  outcome is :timed_out
    | :not_sent(:timed_out)
    | :truncated(_, :timed_out | :stalled | :out_of_time)
}

fn client_for(gateway: Gateway, patience: Patience) -> web.Client {
  pace = gateway.time_between_requests

  // The waits between attempts keep the pace, since each starts only when an attempt has ended. The
  // client has no `max_rate`, under which one day's Retry-After would also hold back the next day.
  retry = web.Retry {
    ..patience.retry(),
    first_delay: max(config.first_backoff, pace),
    max_delay: max(config.longest_backoff, pace),
    jitter: false,
    // This leaves time for every attempt and its turn. Without a limit, one gateway's Retry-After
    // could hold up the report for a day.
    time_limit: (patience.timeout + config.longest_backoff + pace * 2) * patience.attempts,
  }

  web.Client { site: gateway.site, timeout: patience.timeout, retry }
}
