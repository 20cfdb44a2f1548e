// Makes a day's call to one gateway, with all of its attempts, and says what came of it.
import web
import ./attempts
import ./config { Gateway, Patience }
import ./day { Window }

// This has room for some 60,000 meters, and keeps a faulty gateway from filling the memory.
const max_file_bytes = 256 << 20

pub type Download = file(contents: List<u8>) | unreachable(reason: Text)

// What came of one gateway on one day. `retry_at` is when its latest Retry-After ends.
pub data Poll { download: Download, retry_at: MonotonicTime? }

// The first attempt is made at once, so the caller has to wait for the gateway's turn.
pub fn fetch_now(gateway: Gateway, window: Window, patience: Patience) -> Poll {
  // No gateway is marked unreachable without a call, or if the call brought its file.
  claim any web.Client.send(_, _, _) returned sent {
    (result.download is :file(_)) == (sent is :response(response) and response.status == 200)
  }

  // A file is what that gateway's own address sent, and one call makes all of its attempts.
  claim web.Client.send.calls.size == 1
  claim before web.Client.send(client, _, _) { client.site == gateway.site }
  claim every web.Client.send(_, _, _) returned sent {
    if sent is :response(response) and result.download is :file(contents) {
      contents == response.body
    }
  }

  from = window.day.start_of(window.first())
  to = window.day.start_of(window.end())

  // On a kept connection, the client may repeat a request at once, without waiting for its turn.
  call = web.Request { headers: [("connection", "close")], max_body: max_file_bytes }
  var watcher = attempts.Watcher.new()
  outcome = with web.Http = edit watcher {
    client_for(gateway, patience).send("/intervals.csv?from={from}&to={to}", call)
  }

  download: Download = match take outcome {
    :response(response) if response.status == 200 => :file(response.body)
    failed => :unreachable(problem_in(failed, watcher))
  }

  Poll { download, retry_at: watcher.retry_at }
}

fn problem_in(failed: web.SendResult, watcher: attempts.Watcher) -> Text {
  if watcher.limit_to_blame(failed) is some(limit) { return limit.problem }

  match failed {
    :response(response) => "it answered with status {response.status}"
    :truncated(200, :ended_early) => "its file was cut off"
    :truncated(200, :unmarked_end) =>
      "its file may have been cut off: it has no length, and TLS wasn't closed cleanly"
    else => failed.describe()
  }
}

// This leaves time for every attempt and its turn. Without a limit, one gateway's Retry-After could
// hold up the report for a day.
pub fn time_for_attempts(gateway: Gateway, patience: Patience) -> Duration {
  longest_wait = config.longest_backoff + gateway.time_between_requests * 2
  (patience.timeout + longest_wait) * patience.attempts
}

fn client_for(gateway: Gateway, patience: Patience) -> web.Client {
  pace = gateway.time_between_requests

  // The waits between attempts keep the pace, since each starts only when an attempt has ended. The
  // client has no `max_rate`, under which an earlier day's Retry-After would use up `time_limit`.
  retry = web.Retry {
    ..patience.retry(),
    first_delay: max(config.first_backoff, pace),
    max_delay: max(config.longest_backoff, pace),
    jitter: false,
    time_limit: time_for_attempts(gateway, patience),
  }

  web.Client { site: gateway.site, timeout: patience.timeout, retry, network: patience.network() }
}
