// Does one day's work: fetches the files, writes the report and uploads it.
part reconciler_terms

import ./collection { Collection }
import ./config { Config }
import ./day { Day, Window }
import ./gateways
import ./report { Documents, Report }
import ./reporting_server { upload }
import ./retry_after { Holds }

// `began` is when the day's work began. `holds` carries each Retry-After from one day to the next.
pub fn reconcile(setup: Config, day: Day, began: MonotonicTime, edit holds: Holds) -> Report {
  claim before upload(_, _, _) { has_polled_every_gateway(setup) }
  claim before upload(_, _, documents) { names_every_gateway(documents.report, setup) }
  claim before upload(_, _, documents) { documents.report.ranks_each_once() }
  claim before upload(_, _, documents) { are_true_to_own_files(documents, setup, day) }
  claim before upload(_, _, documents) { follow_from_files_alone(documents, setup, day) }
  claim before gateways.fetch_all(_, _, _, since, _) { since == began }

  // It's uploaded once, to the config's server, and the summary is of that report.
  claim upload.calls.size <= 1
  claim if succeeds {
    upload never failed and any upload(server, _, documents) returned _ {
      server == setup.reporting_server and documents.report == result
    }
  }

  window = Window { day, margin: u8(setup.rules.max_gap) }
  round = gateways.fetch_all(setup.gateways, window, setup.patience, began, holds)
  collected = Collection.of(setup.gateways, round.downloads, window)
  holds = retry_after.holds_after(round.retry_times, collected.gateways)
  documents = report.write(setup.feeders, collected, day, setup.rules)
  upload(setup.reporting_server, setup.patience, documents)
  documents.report
}
