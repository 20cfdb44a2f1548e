// Decides when each gateway is called: side by side with the others, and no sooner than it
// tolerates.
import semaphore
import tasks
import ./config { Gateway, Patience }
import ./day { Window }
import ./gateway_call { Download, Poll, fetch_now, time_for_attempts }
import ./retry_after { Hold, Holds }
import ./waiting { wait_until }

const max_gateways_at_once = 64

// What came of all the gateways on one day. `downloads` is in their order, and `retry_times` goes
// by their names.
pub data Round { downloads: List<Download>, retry_times: Map<Text, MonotonicTime> }

shared port Permits = semaphore.Semaphore

pub fn fetch_all(
  gateways: [Gateway],
  window: Window,
  patience: Patience,
  day_began: MonotonicTime,
  holds: Holds,
) -> Round {
  proved require config.have_own_names(gateways)
  claim result.downloads.size == gateways.size
  claim every gateway in gateways { fetch_in_turn(gateway: gateway) returned _ }
  claim before fetch_in_turn(_, _, _, since, _) { since == day_began }
  claim every at, gateway in gateways {
    any fetch_in_turn(asked, period, _, _, hold) returned poll {
      asked == gateway
        and period == window
        and hold == holds.get(gateway.name)
        and poll.download == result.downloads[at]
        and poll.retry_at == result.retry_times.get(gateway.name)
    }
  }

  polls = with Permits = semaphore.Semaphore.new(max_gateways_at_once) {
    tasks.map_index(
      gateways.size,
      at => fetch_in_turn(gateways[at], window, patience, day_began, holds.get(gateways[at].name)),
    )
  }

  prove every at, gateway in gateways {
    any fetch_in_turn(asked, period, _, _, hold) returned poll {
      asked == gateway
        and period == window
        and hold == holds.get(gateway.name)
        and poll == polls[at]
    }
  }

  Round.of(gateways, polls)
}

// This takes the polls, so that no file is copied.
fn Round.of(gateways: [Gateway], take polls: List<Poll>) -> Round {
  proved require polls.size == gateways.size and config.have_own_names(gateways)
  claim result.downloads.size == gateways.size
  claim every at, poll in old polls {
    poll.download == result.downloads[at]
      and poll.retry_at == result.retry_times.get(gateways[at].name)
  }

  var downloads = List<Download>(), retry_times = Map<Text, MonotonicTime>()
  for done, poll in take polls {
    invariant downloads.size == done
    invariant every at, gateway in gateways {
      retry_times.get(gateway.name) == if at < done { (old polls)[at].retry_at } else { none }
    }

    if poll.retry_at is some(until) { retry_times[gateways[done].name] = until }
    downloads.push(poll.download)
  }

  Round { downloads, retry_times }
}

// Waits for the gateway's pace, for an earlier day's Retry-After and for a permit, and then calls
// it.
pub fn fetch_in_turn(
  gateway: Gateway,
  window: Window,
  patience: Patience,
  day_began: MonotonicTime,
  hold: Hold?,
) -> Poll {
  // The last run, or the day before, may have polled the gateway just before this day began.
  claim before fetch_now(_, _, _) {
    any Clock.monotonic() returned now { now >= day_began + gateway.time_between_requests }
  }

  // It isn't asked before an earlier day's Retry-After has passed.
  claim before fetch_now(_, _, _) {
    if hold is some(held) {
      any Clock.monotonic() returned now { now >= held.until }
    }
  }

  // Only a Retry-After with too long to go keeps it from being asked, and that one is kept.
  claim fetch_now.calls.size <= 1
  claim if hold is some(held) and held.until - day_began > time_for_attempts(gateway, patience) {
    fetch_now never called
      and result.download == :unreachable(held.problem)
      and result.retry_at == some(held.until)
  } else {
    any fetch_now(asked, period, _) returned poll {
      identical(asked, gateway) and period == window and poll == result
    }
  }

  // The waits come before the permit, so that they don't hold up the other gateways.
  if hold is some(held) {
    if held.outlasts(day_began, time_for_attempts(gateway, patience)) {
      return Poll { download: :unreachable(held.problem), retry_at: held.until }
    }

    wait_until(held.until)
  }

  wait_until(day_began + gateway.time_between_requests)
  semaphore.with_permit(Permits, () => fetch_now(gateway, window, patience)) catch _ {
    panic("nothing cancels a fetch")
  }
}
