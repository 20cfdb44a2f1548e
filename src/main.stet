// Runs the command: reads the config, reconciles each chosen day in turn, and picks the exit code.
import cli
import client
import io
import settings
import ./run_days { chosen_days, is_day_in }
import ./collection { Collection }
import ./config { Config }
import ./day { Day, Window }
import ./gateway_call
import ./gateways
import ./options { Options }
import ./report { Report }
import ./reporting_server
import ./retry_after { Holds }
import ./summary

table Exit                   | code: u8 {
  uploaded                   | 0
  uploaded_without_a_gateway | 1
  bad_setup                  | 2
  not_uploaded               | 3
  perhaps_uploaded           | 4
}

fn Exit.with_message(self, message: LogLine) -> u8 { io.report(@code, "feeder-balance: {message}") }

// Nothing reaches the network but the fetches and the upload, and only `reconcile` does either.
claim never uses network except [gateway_call.fetch_now, reporting_server.upload]
claim never uses gateways.fetch_all except [reconcile]
claim never uses reporting_server.upload except [reconcile]

// No fetch skips the wait for its gateway's first turn, or for its Retry-After.
claim never uses gateways.fetch_in_turn except [gateways.fetch_all]
claim never uses gateway_call.fetch_now except [gateways.fetch_in_turn]

fn reconcile(setup: Config, day: Day, began: MonotonicTime, edit holds: Holds) -> Report {
  // The report is uploaded only after every gateway's file has been fetched or marked unreachable.
  claim before reporting_server.upload(_, _, _) {
    every gateway in setup.gateways { gateways.fetch_in_turn(gateway: gateway) returned _ }
  }

  // The uploaded report names every gateway.
  claim before reporting_server.upload(_, _, documents) {
    documents.report.gateways.size == setup.gateways.size
      and every at, gateway in setup.gateways { documents.report.gateways[at].name == gateway.name }
  }

  // It ranks each feeder that has a loss, once, and no other.
  claim before reporting_server.upload(_, _, documents) { documents.report.ranks_each_once() }

  // What's uploaded is worked out from the files that this call fetched, each from its own gateway.
  // Each was asked for enough of the days on each side to measure a gap across midnight.
  claim before reporting_server.upload(_, _, documents) {
    any Collection.of(_, _, _) returned collected {
      documents.are_true_to(setup.feeders, collected, day, setup.rules)
        and (every n, feeder in setup.feeders {
          report.are_real(documents.report.feeders[n].losses, feeder, collected, day)
        })
        and every at, gateway in setup.gateways {
          any gateways.fetch_in_turn(asked, window, _, _, _) returned poll {
            asked == gateway
              and window.day == day
              and window.margin >= setup.rules.max_gap
              and collected.has_file(gateway, poll.download, window)
              and (documents.report.gateways[at].status is :unreachable)
                == (poll.download is :unreachable(_))
          }
        }
    }
  }

  // It depends on nothing but the config, the day and the files, so not on a run's other days.
  claim before reporting_server.upload(_, _, documents) {
    window = Window { day, margin: u8(setup.rules.max_gap) }
    any gateways.fetch_all(_, _, _, _, _) returned round {
      round.downloads.size == setup.gateways.size
        and documents == report.write(
          setup.feeders,
          Collection.of(setup.gateways, round.downloads, window),
          day,
          setup.rules,
        )
    }
  }

  // Each gateway's first wait counts from when this day's work began.
  claim before gateways.fetch_all(_, _, _, since, _) { since == began }

  // It's uploaded once, to the config's server, and the summary is of that report.
  claim reporting_server.upload.calls.size <= 1
  claim before reporting_server.upload(_, _, documents) { documents.report.date == day.date }
  claim if succeeds {
    reporting_server.upload called and reporting_server.upload never failed
  }

  claim if succeeds {
    any reporting_server.upload(server, _, documents) returned _ {
      server == setup.reporting_server and documents.report == result
    }
  }

  window = Window { day, margin: u8(setup.rules.max_gap) }
  round = gateways.fetch_all(setup.gateways, window, setup.patience, began, holds)
  collected = Collection.of(setup.gateways, round.downloads, window)
  holds = retry_after.holds_after(round.retry_times, collected.gateways)
  documents = report.write(setup.feeders, collected, day, setup.rules)
  reporting_server.upload(setup.reporting_server, setup.patience, documents)
  documents.report
}

fn main() -> u8 {
  // A run doesn't start a day over, which would upload a second report.
  claim before reconcile(_, day, _, _) {
    reconcile never failed
      and every reconcile(_, earlier, _, _) returned _ { earlier.date < day.date }
  }

  // The days are uploaded oldest first, and each only once all of those before it have been.
  claim before reporting_server.upload(_, _, documents) {
    reporting_server.upload never failed and any cli.read<Options>(_, _, _, _, _) returned options {
      options.asks_for(documents.report.date, reporting_server.upload.calls.size)
    }
  }

  // A run that exits with 0 or 1 has uploaded every day that was asked for, unless it showed help.
  claim if result <= 1 { reporting_server.upload never failed }
  claim if result <= 1 {
    cli.read<Options> failed or any cli.read<Options>(_, _, _, _, _) returned options {
      reporting_server.upload.calls.size == options.days_asked()
    }
  }

  // It's 0 only if every gateway's file was fetched on every day, and 1 only if one wasn't.
  claim if result <= 1 {
    (result == 0) == every reconcile(_, _, _, _) returned uploaded {
      every gateway in uploaded.gateways { gateway.status is :fetched }
    }
  }

  // A day is the same in any run: it follows from its date and the config's time zone.
  claim before reconcile(setup, day, _, _) { is_day_in(day, setup.time_zone) }

  // A day's waits for the gateways count from a time after the days before it had ended.
  claim before reconcile(_, _, began, _) {
    after reconcile(_, _, _, _) returned _ { Clock.monotonic() returned began }
  }

  // No report is made of nothing, since it could replace a good one or pass for one.
  claim before reconcile(setup, day, _, _) {
    not setup.feeders.is_empty()
      and any chosen_days(_, _, now) returned _ { day.start_of(0) <= now }
  }

  // A run that's refused sends nothing, and doesn't wait for a gateway's turn.
  claim if result == Exit.bad_setup.code { reconcile never called }

  var began = Clock.monotonic()
  options = cli.read<Options>("feeder-balance") catch e { return cli.report(e) }
  setup = settings.load(() => config.read(cli.given<Options>().config.path())) catch e {
    return Exit.bad_setup.with_message("{e}")
  }

  days = chosen_days(options, setup.time_zone, Clock.now()) catch e {
    return Exit.bad_setup.with_message("{e}")
  }

  var has_every_file = true, holds: Holds = Map()
  for done, day in days {
    invariant reporting_server.upload never failed and reporting_server.upload.calls.size == done

    // Each day has its own connections, since one that was kept may close just as it's used again.
    uploaded = with Http = client.new_pool() { reconcile(setup, day, began, edit holds) } catch e {
      stopped: LogLine = if options.through is none { "" } else { " (stopped at {day.date})" }
      if e.had_no_effect() {
        return Exit.not_uploaded.with_message("can't upload the report: {e}{stopped}")
      }

      return Exit.perhaps_uploaded.with_message(
        "the server didn't confirm the upload: {e}{stopped}"
      )
    }

    for line in summary.lines(uploaded) { Console.print(line) }
    if uploaded.gateways.any(gateway => gateway.status is not :fetched) { has_every_file = false }

    // The next day waits for each gateway's turn, as a new run would.
    began = Clock.monotonic()
  }

  if has_every_file { Exit.uploaded.code } else { Exit.uploaded_without_a_gateway.code }
}
