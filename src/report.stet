// Writes the balance report, which is JSON, and the CSV of the intervals.
part report_terms

import csv
import json { Json }
import time
import ./balance { Interval, Rules, Totals }
import ./collection { Collection, GatewayReport }
import ./config { Feeder, Meter }
import ./day { Day }
import ./expected { Allowance }
import ./gaps { Gap }

pub data Report is Json {
  date: time.Date,
  from: Moment,
  to: Moment,
  max_gap_intervals: Int,
  loss_threshold_wh: Int,
  gateways: List<GatewayReport>,
  feeders: List<FeederReport>,
  ranking: List<Text>,
  unchecked: List<Text>,
}

pub data FeederReport is Json {
  name: Text,
  intervals: Counts,
  totals: Totals,
  losses: List<Loss>,
  gaps: List<MeterGap>,
}

// Whether the feeder has an interval in which every reading is real.
pub fn FeederReport.is_checked(self) -> Bool { @intervals.loss > 0 or @intervals.no_loss > 0 }

pub data Counts is Json { loss: Int, no_loss: Int, estimated: Int, incomplete: Int }
pub data Loss is Json { start: Moment, balance_wh: i128, unexplained_wh: i128 }
pub data MeterGap is Json { meter: Meter, from: Moment, to: Moment, is_filled: Bool }

pub data Documents { report: Report, intervals_csv: Text }

const columns: List<Text> = [
  "feeder", "start", "status", "head_wh", "downstream_wh", "balance_wh", "interpolated_meters",
  "missing_meters", "expected_wh", "unexplained_wh",
]

pub fn write(feeders: [Feeder], collected: Collection, day: Day, rules: Rules) -> Documents {
  claim result.are_true_to(feeders, collected, day, rules)

  // No feeder is accused of a loss on an estimate, or on another feeder's readings.
  claim every n, feeder in feeders {
    are_real(result.report.feeders[n].losses, feeder, collected, day)
  }

  // No feeder with a loss is missing from the ranking, and a crew isn't sent twice or for nothing.
  claim if config.are_named_apart(feeders) { result.report.ranks_each_once() }

  var rows = csv.Writer.for_programs(','), feeder_reports = List<FeederReport>()
  rows.write_row(columns)
  for done, feeder in feeders {
    invariant rows.pending_text() == all_lines(feeders[..done], collected, day, rules)

    intervals = intervals_of(feeder, collected, day, rules)
    write_rows(edit rows, feeder, intervals, day)
    feeder_reports.push(report_on(feeder, intervals, collected, day, rules))
  }

  report = Report {
    date: day.date,
    from: day.start_of(0),
    to: day.start_of(day.size),
    max_gap_intervals: rules.max_gap,
    loss_threshold_wh: rules.loss_threshold_wh,
    gateways: collected.gateways,
    ranking: worst_first(feeder_reports).map(n => feeder_reports[n].name),
    unchecked: feeder_reports.filter(each => not each.is_checked()).map(each => each.name),
    feeders: feeder_reports,
  }

  Documents { report, intervals_csv: rows.take_text() }
}

// Returns the positions of the feeders that have a loss.
fn worst_first(feeders: [FeederReport]) -> List<Int> {
  claim is_worst_first(result, feeders)

  var order = List.filled_by(feeders.size, n => n).filter(n => feeders[n].intervals.loss > 0)
  order.sort_with((first, next) => {
    (first_wh, next_wh) = (feeders[first].totals.loss_wh, feeders[next].totals.loss_wh)
    first_wh > next_wh or (first_wh == next_wh and first < next)
  })

  order
}

fn intervals_of(feeder: Feeder, collected: Collection, day: Day, rules: Rules) -> List<Interval> {
  claim result == own_intervals(feeder, collected, day, rules)

  head = collected.readings_of(feeder.head)
  downstream = feeder.downstream.map(meter => collected.readings_of(meter))
  List.filled_by(day.size, at => {
    allowance = Allowance.of(feeder.line_loss, feeder.unmetered, day.clock_times[at])
    balance.interval_at(head, downstream, at, rules, allowance)
  })
}

fn report_on(
  feeder: Feeder,
  intervals: [Interval],
  collected: Collection,
  day: Day,
  rules: Rules,
) -> FeederReport {
  proved require intervals == own_intervals(feeder, collected, day, rules)
  claim is_report_on(result, feeder, collected, day, rules)
  claim are_real(result.losses, feeder, collected, day)
  claim marks_gaps(result.gaps, feeder, collected, day, rules)

  prove every at, interval in intervals {
    if interval.status is :loss {
      interval.balance is some(sums) and is_real_loss(sums.balance_wh, at, feeder, collected)
    }
  } by {
    flagged_loss_is_real(at, feeder, collected, day, rules)
  }

  FeederReport {
    name: feeder.name,
    intervals: counts_of(intervals),
    totals: balance.totals_of(intervals),
    losses: losses_in(intervals, day),
    gaps: gaps_in(feeder, collected, day, rules),
  }
}

fn write_rows(edit rows: csv.Writer, feeder: Feeder, intervals: [Interval], day: Day) {
  proved require is_plain(rows)
  claim is_plain(rows)
  claim rows.pending_text() == (old rows).pending_text() + feeder_lines(feeder, intervals, day)

  for at, interval in intervals {
    invariant is_plain(rows)
    invariant rows.pending_text()
      == (old rows).pending_text() + range_list(0, at)
        .flat_map(i => csv_line(cells_for(feeder, day.start_of(i), intervals[i])))

    rows.write_row(csv_row(feeder, day.start_of(at), interval))
  }
}

fn csv_row(feeder: Feeder, start: Moment, interval: Interval) -> List<Text> {
  claim result == cells_for(feeder, start, interval)

  var cells: List<Text> = [feeder.name, "{start}", interval.status.name]
  cells.append(match interval.balance {
    some(sums) => ["{sums.head_wh}", "{sums.downstream_wh}", "{sums.balance_wh}"]
    none => ["", "", ""]
  })

  cells.append(["{interval.interpolated_meters}", "{interval.missing_meters}"])
  cells.append(match interval.balance {
    some(sums) => ["{sums.expected_wh}", "{sums.unexplained_wh}"]
    none => ["", ""]
  })

  cells
}

fn counts_of(intervals: [Interval]) -> Counts {
  claim has_counts(result, intervals)

  Counts {
    loss: intervals.count(interval => interval.status is :loss),
    no_loss: intervals.count(interval => interval.status is :no_loss),
    estimated: intervals.count(interval => interval.status is :estimated),
    incomplete: intervals.count(interval => interval.status is :incomplete),
  }
}

fn losses_in(intervals: [Interval], day: Day) -> List<Loss> {
  proved require every each in intervals {
    if each.status is :loss { each.balance is not none }
  }

  claim has_losses(result, intervals, day)

  var losses = List<Loss>()
  for at, interval in intervals {
    if interval.status is :loss and interval.balance is some(sums) {
      losses.push(Loss {
        start: day.start_of(at),
        balance_wh: sums.balance_wh,
        unexplained_wh: sums.unexplained_wh,
      })
    }
  }

  losses
}

fn gaps_in(feeder: Feeder, collected: Collection, day: Day, rules: Rules) -> List<MeterGap> {
  claim marks_gaps(result, feeder, collected, day, rules)

  feeder.meters().flat_map(meter => gaps_of(meter, collected, day, rules))
}

fn gaps_of(meter: Meter, collected: Collection, day: Day, rules: Rules) -> List<MeterGap> {
  claim has_every_gap(result, meter, collected, day, rules)
  claim every listed in result {
    listed.meter == meter and any gap: Gap { stands_for(listed, gap, collected, day, rules) }
  }

  gaps.find_all(collected.readings_of(meter), day.size, rules.max_gap).map(gap => MeterGap {
    meter,
    from: day.start_of(gap.first),
    to: day.start_of(gap.end),
    is_filled: gap.is_filled,
  })
}
