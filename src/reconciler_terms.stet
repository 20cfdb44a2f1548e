// The terms in which claims say what has to be true before a day's upload. None of this runs.
part of reconciler

// Whether every gateway's file has been fetched or marked unreachable.
spec fn has_polled_every_gateway(setup: Config) -> Bool {
  every gateway in setup.gateways { gateways.fetch_in_turn(gateway: gateway) returned _ }
}

spec fn names_every_gateway(written: Report, setup: Config) -> Bool {
  written.gateways.size == setup.gateways.size
    and every at, gateway in setup.gateways { written.gateways[at].name == gateway.name }
}

// Whether the documents are worked out from the files that this call fetched, each from its own
// gateway. Each was asked for enough of the days on each side to measure a gap across midnight.
spec fn are_true_to_own_files(documents: Documents, setup: Config, day: Day) -> Bool {
  any Collection.of(_, _, _) returned collected {
    documents.are_true_to(setup.feeders, collected, day, setup.rules)
      and (every n, feeder in setup.feeders {
        report.are_real(documents.report.feeders[n].losses, feeder, collected, day)
      })
      and documents.report.gateways.size == setup.gateways.size
      and every at, gateway in setup.gateways {
        any gateways.fetch_in_turn(asked, window, _, _, _) returned poll {
          asked == gateway
            and window.day == day
            and window.margin >= setup.rules.max_gap
            and collected.has_file(gateway, poll.download, window)
            and (documents.report.gateways[at].status is :unreachable)
              == (poll.download is :unreachable(_))
        }
      }
  }
}

// Whether the documents depend on nothing but the config, the day and the files, and so not on a
// run's other days.
spec fn follow_from_files_alone(documents: Documents, setup: Config, day: Day) -> Bool {
  window = Window { day, margin: u8(setup.rules.max_gap) }
  any gateways.fetch_all(_, _, _, _, _) returned round {
    round.downloads.size == setup.gateways.size
      and documents == report.write(
        setup.feeders,
        Collection.of(setup.gateways, round.downloads, window),
        day,
        setup.rules,
      )
  }
}
