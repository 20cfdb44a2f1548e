// Fetches each gateway's file, no faster than the gateway tolerates.
import semaphore
import tasks
import web
import ./config { Gateway, Patience }
import ./day { Window }
import ./retry_after { Hold, Holds }
import ./waiting { wait_until }

const max_gateways_at_once = 64

// This has room for some 60,000 meters, and keeps a faulty gateway from filling the memory.
const max_file_bytes = 256 << 20

// The client's timers may count in whole milliseconds.
const timer_rounding = 5ms

pub type Download = file(contents: List<u8>) | unreachable(reason: Text)

// What came of one gateway on one day. `retry_at` is when its latest Retry-After ends.
pub data Poll { download: Download, retry_at: MonotonicTime? }

// What came of all the gateways on one day. `downloads` is in their order, and `retry_times` goes
// by their names.
pub data Round { downloads: List<Download>, retry_times: Map<Text, MonotonicTime> }

shared port Permits = semaphore.Semaphore

pub fn fetch_all(
  gateways: [Gateway],
  window: Window,
  patience: Patience,
  day_began: MonotonicTime,
  holds: Holds,
) -> Round {
  proved require config.have_own_names(gateways)
  claim result.downloads.size == gateways.size
  claim every gateway in gateways { fetch(gateway: gateway) returned _ }
  claim before fetch(_, _, _, since, _) { since == day_began }
  claim every at, gateway in gateways {
    any fetch(asked, period, _, _, hold) returned poll {
      asked == gateway
        and period == window
        and hold == holds.get(gateway.name)
        and poll.download == result.downloads[at]
        and poll.retry_at == result.retry_times.get(gateway.name)
    }
  }

  polls = with Permits = semaphore.Semaphore.new(max_gateways_at_once) {
    tasks.map_index(
      gateways.size,
      at => fetch(gateways[at], window, patience, day_began, holds.get(gateways[at].name)),
    )
  }

  prove every at, gateway in gateways {
    any fetch(asked, period, _, _, hold) returned poll {
      asked == gateway
        and period == window
        and hold == holds.get(gateway.name)
        and poll == polls[at]
    }
  }

  Round.of(gateways, polls)
}

// This takes the polls, so that no file is copied.
fn Round.of(gateways: [Gateway], take polls: List<Poll>) -> Round {
  proved require polls.size == gateways.size and config.have_own_names(gateways)
  claim result.downloads.size == gateways.size
  claim every at, poll in old polls {
    poll.download == result.downloads[at]
      and poll.retry_at == result.retry_times.get(gateways[at].name)
  }

  var downloads = List<Download>(), retry_times = Map<Text, MonotonicTime>()
  for done, poll in take polls {
    invariant downloads.size == done
    invariant every at in 0..done { downloads[at] == (old polls)[at].download }
    invariant every at, gateway in gateways {
      retry_times.get(gateway.name) == if at < done { (old polls)[at].retry_at } else { none }
    }

    if poll.retry_at is some(until) { retry_times[gateways[done].name] = until }
    downloads.push(poll.download)
  }

  Round { downloads, retry_times }
}

pub fn fetch(
  gateway: Gateway,
  window: Window,
  patience: Patience,
  day_began: MonotonicTime,
  hold: Hold?,
) -> Poll {
  // The last run, or the day before, may have polled the gateway just before this day began.
  claim before ask(_, _, _) {
    any Clock.monotonic() returned now { now >= day_began + gateway.time_between_requests }
  }

  // It isn't asked before an earlier day's Retry-After has passed.
  claim before ask(_, _, _) {
    if hold is some(held) {
      any Clock.monotonic() returned now { now >= held.until }
    }
  }

  // Only a Retry-After with too long to go keeps it from being asked, and that one is kept.
  claim ask.calls.size <= 1
  claim if hold is some(held) and held.until - day_began > time_for_attempts(gateway, patience) {
    ask never called
      and result.download == :unreachable(held.problem)
      and result.retry_at == some(held.until)
  } else {
    any ask(asked, period, _) returned poll {
      identical(asked, gateway) and period == window and poll == result
    }
  }

  // The waits come before the permit, so that they don't hold up the other gateways.
  if hold is some(held) {
    if held.outlasts(day_began, time_for_attempts(gateway, patience)) {
      return Poll { download: :unreachable(held.problem), retry_at: held.until }
    }

    wait_until(held.until)
  }

  wait_until(day_began + gateway.time_between_requests)
  semaphore.with_permit(Permits, () => ask(gateway, window, patience)) catch _ {
    panic("nothing cancels a fetch")
  }
}

fn ask(gateway: Gateway, window: Window, patience: Patience) -> Poll {
  // No gateway is marked unreachable without a call, or if the call brought its file.
  claim any web.Client.send(_, _, _) returned sent {
    (result.download is :file(_)) == (sent is :response(response) and response.status == 200)
  }

  // A file is what that gateway's own address sent, and one call makes all of its attempts.
  claim web.Client.send.calls.size == 1
  claim before web.Client.send(client, _, _) { client.site == gateway.site }
  claim every web.Client.send(_, _, _) returned sent {
    if sent is :response(response) and result.download is :file(contents) {
      contents == response.body
    }
  }

  from = window.day.start_of(window.first())
  to = window.day.start_of(window.end())

  // On a kept connection, the client may repeat a request at once, without waiting for its turn.
  call = web.Request { headers: [("connection", "close")], max_body: max_file_bytes }
  var check = AttemptCheck {}
  outcome = with web.Http = edit check {
    client_for(gateway, patience).send("/intervals.csv?from={from}&to={to}", call)
  }

  download: Download = match take outcome {
    :response(response) if response.status == 200 => :file(response.body)
    _ if check.last_met_handshake_limit => :unreachable("its TLS handshake took too long")
    failed if check.last_timed_out or is_timeout(failed) =>
      :unreachable("no whole answer within timeout_seconds")
    :response(response) => :unreachable("it answered with status {response.status}")
    :truncated(200, :ended_early) => :unreachable("its file was cut off")
    :truncated(200, :unmarked_end) => :unreachable(
      "its file may have been cut off: it has no length, and TLS wasn't closed cleanly"
    )
    failed => :unreachable(failed.describe())
  }

  Poll { download, retry_at: check.retry_at }
}

// Sees each attempt's answer before the client decides whether to try again.
type AttemptCheck {
  // The client doesn't tell of a last attempt that never connected, if an earlier one did.
  last_timed_out: Bool = false,
  last_met_handshake_limit: Bool = false,
  // When the latest Retry-After ends.
  retry_at: MonotonicTime? = none,
}

AttemptCheck is web.Http {
  fn send(edit self, url: Url, via: web.Route, request: web.Request) -> web.Http.send {
    // A file with neither a length nor chunks gets through only if it ends with a whole line.
    claim if result is :ok(:response(file)) and file.status == 200 and file.maybe_truncated {
      file.body.size > 0 and file.body[file.body.size - 1] == '\n'
    }

    // No attempt comes before the Retry-After of the one before it has passed.
    claim before web.Http.send(_, _, _) {
      if old @retry_at is some(until) {
        any Clock.monotonic() returned now { now >= until }
      }
    }

    if @retry_at is some(until) and not retry_after.wait_out(until) {
      return :ok(:not_sent(:no_turn(:timed_out)))
    }

    time_up = Clock.monotonic() + min(request.timeout else forever, tasks.deadline_left())

    // Without `is_retried`, an error whose body breaks off would come with no headers.
    answer = web.Http.send(url, web.Route { ..via, is_retried: true }, request)
    @retry_at = retry_after.end_of(answer) else @retry_at

    // The client doesn't say which limit it met, but only the handshake's can end an attempt early.
    @last_met_handshake_limit =
      answer is :ok(:not_sent(:timed_out)) and Clock.monotonic() + timer_rounding < time_up
    @last_timed_out = match answer {
      :ok(outcome) => is_timeout(outcome)
      :timed_out => true
      :canceled | :malformed => false
    }

    match take answer {
      // The client takes this for a broken connection.
      :ok(:response(response)) if is_cut_off(response) => :ok(:truncated(200, :ended_early))
      // A client with one attempt doesn't expect an error that lacks its body.
      :ok(:response(response)) if response.lacks_body() and not via.is_retried =>
        :ok(response.status_alone())
      other => other
    }
  }

  forward send_listed,
    send_public,
    count_try,
    new_call,
    read,
    write,
    finish,
    close,
    socket_headers,
    accept_socket,
    run_socket,
    receive,
    send_message,
    unsent_bytes,
    wait_until_sent,
    close_socket,
    wait_to_retry
}

// With neither a length nor chunks, the last line ending is the only sign that a file is whole.
fn is_cut_off(response: web.Response) -> Bool {
  response.status == 200 and response.maybe_truncated and response.body.last() != '\n'
}

fn is_timeout(outcome: web.SendResult) -> Bool {
  outcome is :timed_out
    | :not_sent(:timed_out)
    | :truncated(_, :timed_out | :stalled | :out_of_time)
}

// This leaves time for every attempt and its turn. Without a limit, one gateway's Retry-After could
// hold up the report for a day.
fn time_for_attempts(gateway: Gateway, patience: Patience) -> Duration {
  longest_wait = config.longest_backoff + gateway.time_between_requests * 2
  (patience.timeout + longest_wait) * patience.attempts
}

fn client_for(gateway: Gateway, patience: Patience) -> web.Client {
  pace = gateway.time_between_requests

  // The waits between attempts keep the pace, since each starts only when an attempt has ended. The
  // client has no `max_rate`, under which an earlier day's Retry-After would use up `time_limit`.
  retry = web.Retry {
    ..patience.retry(),
    first_delay: max(config.first_backoff, pace),
    max_delay: max(config.longest_backoff, pace),
    jitter: false,
    time_limit: time_for_attempts(gateway, patience),
  }

  web.Client { site: gateway.site, timeout: patience.timeout, retry, network: patience.network() }
}
