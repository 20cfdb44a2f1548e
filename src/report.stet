// Writes the balance report, which is JSON, and the CSV of the intervals.
import csv
import json { Json }
import time
import ./balance { Interval, Rules, Totals }
import ./collection { Collection, GatewayReport }
import ./config { Feeder, Meter }
import ./day { Day }
import ./gaps

pub data Report is Json {
  date: time.Date,
  from: Moment,
  to: Moment,
  max_gap_intervals: Int,
  loss_threshold_wh: Int,
  gateways: List<GatewayReport>,
  feeders: List<FeederReport>,
}

pub data FeederReport is Json {
  name: Text,
  intervals: Counts,
  totals: Totals,
  losses: List<Loss>,
  gaps: List<MeterGap>,
}

pub data Counts is Json { loss: Int, no_loss: Int, estimated: Int, incomplete: Int }
pub data Loss is Json { start: Moment, balance_wh: i128 }
pub data MeterGap is Json { meter: Meter, from: Moment, to: Moment, is_filled: Bool }

pub data Documents { report: Report, intervals_csv: Text }

const columns: List<Text> = [
  "feeder", "start", "status", "head_wh", "downstream_wh", "balance_wh", "interpolated_meters",
  "missing_meters",
]

pub fn write(feeders: [Feeder], collected: Collection, day: Day, rules: Rules) -> Documents {
  var rows = csv.Writer.for_programs(','), feeder_reports = List<FeederReport>()
  rows.write_row(columns)
  for feeder in feeders {
    head = collected.readings_of(feeder.head)
    downstream = feeder.downstream.map(meter => collected.readings_of(meter))
    intervals = List.filled_by(day.size, at => balance.interval_at(head, downstream, at, rules))
    for at, interval in intervals { rows.write_row(csv_row(feeder, day.start_of(at), interval)) }

    feeder_reports.push(FeederReport {
      name: feeder.name,
      intervals: counts_of(intervals),
      totals: balance.totals_of(intervals),
      losses: losses_in(intervals, day),
      gaps: feeder.meters().flat_map(meter => gaps_of(meter, collected, day, rules)),
    })
  }

  report = Report {
    date: day.date,
    from: day.start_of(0),
    to: day.start_of(day.size),
    max_gap_intervals: rules.max_gap,
    loss_threshold_wh: rules.loss_threshold_wh,
    gateways: collected.gateways,
    feeders: feeder_reports,
  }

  Documents { report, intervals_csv: rows.take_text() }
}

fn csv_row(feeder: Feeder, start: Moment, interval: Interval) -> List<Text> {
  var cells: List<Text> = [feeder.name, "{start}", interval.status.name]
  cells.append(match interval.balance {
    some(sums) => ["{sums.head_wh}", "{sums.downstream_wh}", "{sums.balance_wh}"]
    none => ["", "", ""]
  })

  cells.append(["{interval.interpolated_meters}", "{interval.missing_meters}"])
  cells
}

fn counts_of(intervals: [Interval]) -> Counts {
  Counts {
    loss: intervals.count(interval => interval.status is :loss),
    no_loss: intervals.count(interval => interval.status is :no_loss),
    estimated: intervals.count(interval => interval.status is :estimated),
    incomplete: intervals.count(interval => interval.status is :incomplete),
  }
}

fn losses_in(intervals: [Interval], day: Day) -> List<Loss> {
  var losses = List<Loss>()
  for at, interval in intervals {
    if interval.status is :loss and interval.balance is some(sums) {
      losses.push(Loss { start: day.start_of(at), balance_wh: sums.balance_wh })
    }
  }

  losses
}

fn gaps_of(meter: Meter, collected: Collection, day: Day, rules: Rules) -> List<MeterGap> {
  gaps.find_all(collected.readings_of(meter), day.size, rules.max_gap).map(gap => MeterGap {
    meter,
    from: day.start_of(gap.first),
    to: day.start_of(gap.end),
    is_filled: gap.is_filled,
  })
}
