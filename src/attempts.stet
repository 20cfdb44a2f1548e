// Watches each attempt to get a gateway's file, before the HTTP client decides whether to try
// again.
import tasks
import web
import ./retry_after

// The client's timers may count in whole milliseconds.
const timer_rounding = 5ms

pub table TimeLimit | problem: Str {
  handshake         | "its TLS handshake took too long"
  timeout           | "no whole answer within timeout_seconds"
}

// Stands between the client and the network for one call.
pub type Watcher {
  // When the latest Retry-After ends.
  pub readonly retry_at: MonotonicTime? = none,
  // The limit that ended the last attempt, if one did.
  last_limit: TimeLimit? = none,
}

pub fn Watcher.new() -> Watcher { Watcher {} }

// Returns the limit to blame for a call that brought no file. If the last attempt never connected,
// the client's outcome is that of an earlier one that did, so either of them may have met a limit.
pub fn Watcher.limit_to_blame(self, outcome: web.SendResult) -> TimeLimit? {
  @last_limit else timeout_in(outcome)
}

pub Watcher is web.Http {
  fn send(edit self, url: Url, via: web.Route, request: web.Request) -> web.Http.send {
    // A file with neither a length nor chunks gets through only if it ends with a whole line.
    claim if result is :ok(:response(file)) and file.status == 200 and file.maybe_truncated {
      file.body.size > 0 and file.body[file.body.size - 1] == '\n'
    }

    // No attempt comes before the Retry-After of the one before it has passed.
    claim before web.Http.send(_, _, _) {
      if old @retry_at is some(until) {
        any Clock.monotonic() returned now { now >= until }
      }
    }

    if @retry_at is some(until) and not retry_after.wait_out(until) {
      return :ok(:not_sent(:no_turn(:timed_out)))
    }

    time_up = Clock.monotonic() + min(request.timeout else forever, tasks.deadline_left())

    // Without `is_retried`, an error whose body breaks off would come with no headers.
    answer = web.Http.send(url, web.Route { ..via, is_retried: true }, request)
    @retry_at = retry_after.end_of(answer) else @retry_at
    @last_limit = limit_met(answer, time_up)
    for_client(answer, via)
  }

  forward send_listed,
    send_public,
    count_try,
    new_call,
    read,
    write,
    finish,
    close,
    socket_headers,
    accept_socket,
    run_socket,
    receive,
    send_message,
    unsent_bytes,
    wait_until_sent,
    close_socket,
    wait_to_retry
}

// The client doesn't say which limit it met, but only the handshake's can end an attempt early.
fn limit_met(answer: web.Http.send, time_up: MonotonicTime) -> TimeLimit? {
  match answer {
    :ok(:not_sent(:timed_out)) if Clock.monotonic() + timer_rounding < time_up => :handshake
    :ok(outcome) => timeout_in(outcome)
    :timed_out => :timeout
    :canceled | :malformed => none
  }
}

fn timeout_in(outcome: web.SendResult) -> TimeLimit? {
  match outcome {
    :timed_out | :not_sent(:timed_out) | :truncated(_, :timed_out | :stalled | :out_of_time) =>
      :timeout
    else => none
  }
}

// Rewrites the two kinds of answer that the client would mistake.
fn for_client(take answer: web.Http.send, via: web.Route) -> web.Http.send {
  match take answer {
    // The client takes this for a broken connection.
    :ok(:response(response)) if is_cut_off(response) => :ok(:truncated(200, :ended_early))
    // A client with one attempt doesn't expect an error that lacks its body.
    :ok(:response(response)) if response.lacks_body() and not via.is_retried =>
      :ok(response.status_alone())
    other => other
  }
}

// With neither a length nor chunks, the last line ending is the only sign that a file is whole.
fn is_cut_off(response: web.Response) -> Bool {
  response.status == 200 and response.maybe_truncated and response.body.last() != '\n'
}
