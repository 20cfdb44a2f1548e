// Runs the command: reads the config, reconciles each chosen day in turn, and picks the exit code.
import cli
import client
import io
import settings
import ./config
import ./gateway_call
import ./gateways
import ./options { Options }
import ./reconciler { reconcile }
import ./reporting_server
import ./retry_after { Holds }
import ./run_days { chosen_days, is_day_in }
import ./summary

table Exit                   | code: u8 {
  uploaded                   | 0
  uploaded_without_a_gateway | 1
  bad_setup                  | 2
  not_uploaded               | 3
  perhaps_uploaded           | 4
}

fn Exit.with_message(self, message: LogLine) -> u8 { io.report(@code, "feeder-balance: {message}") }

// Nothing reaches the network but the fetches and the upload, and only `reconcile` does either.
claim never uses network except [gateway_call.fetch_now, reporting_server.upload]
claim never uses gateways.fetch_all except [reconcile]
claim never uses reporting_server.upload except [reconcile]

// No fetch skips the wait for its gateway's first turn, or for its Retry-After.
claim never uses gateways.fetch_in_turn except [gateways.fetch_all]
claim never uses gateway_call.fetch_now except [gateways.fetch_in_turn]

fn main() -> u8 {
  // A run doesn't start a day over, which would upload a second report.
  claim before reconcile(_, day, _, _) {
    reconcile never failed
      and every reconcile(_, earlier, _, _) returned _ { earlier.date < day.date }
  }

  // The days are uploaded oldest first, and each only once all of those before it have been.
  claim before reporting_server.upload(_, _, documents) {
    reporting_server.upload never failed and any cli.read<Options>(_, _, _, _, _) returned options {
      options.asks_for(documents.report.date, reporting_server.upload.calls.size)
    }
  }

  // A run that exits with 0 or 1 has uploaded every day that was asked for, unless it showed help.
  claim if result <= 1 { reporting_server.upload never failed }
  claim if result <= 1 {
    cli.read<Options> failed or any cli.read<Options>(_, _, _, _, _) returned options {
      reporting_server.upload.calls.size == options.days_asked()
    }
  }

  // It's 0 only if every gateway's file was fetched on every day, and 1 only if one wasn't.
  claim if result <= 1 {
    (result == 0) == every reconcile(_, _, _, _) returned uploaded {
      every gateway in uploaded.gateways { gateway.status is :fetched }
    }
  }

  // A day is the same in any run: it follows from its date and the config's time zone.
  claim before reconcile(setup, day, _, _) { is_day_in(day, setup.time_zone) }

  // A day's waits for the gateways count from a time after the days before it had ended.
  claim before reconcile(_, _, began, _) {
    after reconcile(_, _, _, _) returned _ { Clock.monotonic() returned began }
  }

  // No report is made of nothing, since it could replace a good one or pass for one.
  claim before reconcile(setup, day, _, _) {
    not setup.feeders.is_empty()
      and any chosen_days(_, _, now) returned _ { day.start_of(0) <= now }
  }

  // A run that's refused sends nothing, and doesn't wait for a gateway's turn.
  claim if result == Exit.bad_setup.code { reconcile never called }

  var began = Clock.monotonic()
  options = cli.read<Options>("feeder-balance") catch e { return cli.report(e) }
  setup = settings.load(() => config.read(cli.given<Options>().config.path())) catch e {
    return Exit.bad_setup.with_message("{e}")
  }

  days = chosen_days(options, setup.time_zone, Clock.now()) catch e {
    return Exit.bad_setup.with_message("{e}")
  }

  var has_every_file = true, holds: Holds = Map()
  for done, day in days {
    invariant reporting_server.upload never failed and reporting_server.upload.calls.size == done

    // Each day has its own connections, since one that was kept may close just as it's used again.
    uploaded = with Http = client.new_pool() { reconcile(setup, day, began, edit holds) } catch e {
      stopped: LogLine = if options.through is none { "" } else { " (stopped at {day.date})" }
      if e.had_no_effect() {
        return Exit.not_uploaded.with_message("can't upload the report: {e}{stopped}")
      }

      return Exit.perhaps_uploaded.with_message(
        "the server didn't confirm the upload: {e}{stopped}"
      )
    }

    for line in summary.lines(uploaded) { Console.print(line) }
    if uploaded.gateways.any(gateway => gateway.status is not :fetched) { has_every_file = false }

    // The next day waits for each gateway's turn, as a new run would.
    began = Clock.monotonic()
  }

  if has_every_file { Exit.uploaded.code } else { Exit.uploaded_without_a_gateway.code }
}
