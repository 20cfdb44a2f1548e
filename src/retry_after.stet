// Obeys a gateway's Retry-After, which holds for the rest of a run.
//
// Within a day, `end_of` finds it in an attempt's answer, and `wait_out` delays the next attempt.
// When the day ends, `holds_after` makes it a Hold. On the next day, the gateway is skipped if that
// Hold `outlasts` its attempts, and otherwise its first request waits.
import tasks
import web
import ./collection { GatewayReport }
import ./waiting { wait_until }

// Returns when the answer's Retry-After ends, if it has one.
pub fn end_of(answer: web.Http.send) -> MonotonicTime? {
  :ok(:response(response)) = answer else return none
  rest = try response.retry_after(Clock.now(), forever)
  Clock.monotonic() + rest
}

// Returns false at once if the day's attempts would run out of time first. This can't be left to
// the client, which waits a day at most, and never sees the Retry-After of a file that's cut off.
pub fn wait_out(until: MonotonicTime) -> Bool {
  claim not result or any Clock.monotonic() returned now { now >= until }

  if until - Clock.monotonic() >= tasks.deadline_left() { return false }
  tasks.uncanceled(forever, () => wait_until(until))
  true
}

// When a gateway's Retry-After ends, and its problem on a day when it can't be asked until then.
pub data Hold { until: MonotonicTime, problem: Text }

pub fn Hold.outlasts(self, day_began: MonotonicTime, time_for_attempts: Duration) -> Bool {
  @until - day_began > time_for_attempts
}

// What one day leaves for the next, by the gateway's name.
pub type Holds = Map<Text, Hold>

// `retry_times` has when each gateway's Retry-After ends, and `reports` what became of each that
// day. A gateway that can't be asked on the next day will have this day's problem.
pub fn holds_after(retry_times: Map<Text, MonotonicTime>, reports: [GatewayReport]) -> Holds {
  // No gateway's Retry-After is dropped or changed.
  claim every report in reports {
    result.get(report.name)?.until == retry_times.get(report.name)
  }

  var holds: Holds = Map()
  for report in reports {
    until = retry_times.get(report.name) else continue
    problem = report.problem else "its Retry-After hasn't passed"
    holds[report.name] = Hold { until, problem }
  }

  holds
}
