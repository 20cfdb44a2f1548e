// The terms in which claims say what the report and the CSV hold. None of this runs.
part of report

// Whether the report and the CSV say just what `collected` shows of these feeders on this day.
pub spec fn Documents.are_true_to(
  self,
  feeders: [Feeder],
  collected: Collection,
  day: Day,
  rules: Rules,
) -> Bool {
  @report.date == day.date
    and (@report.from, @report.to) == (day.start_of(0), day.start_of(day.size))
    and @report.max_gap_intervals == rules.max_gap
    and @report.loss_threshold_wh == rules.loss_threshold_wh
    and @report.gateways == collected.gateways
    and @report.feeders.size == feeders.size
    and is_ranking(@report.ranking, @report.feeders)
    and @report.unchecked == unchecked_names(@report.feeders)
    and @intervals_csv == all_lines(feeders, collected, day, rules)
    and every n, feeder in feeders {
      is_report_on(@report.feeders[n], feeder, collected, day, rules)
        and marks_gaps(@report.feeders[n].gaps, feeder, collected, day, rules)
    }
}

// ## Intervals and losses

// A feeder's intervals, worked out from the readings of its own meters and its own settings.
spec fn own_intervals(
  feeder: Feeder,
  collected: Collection,
  day: Day,
  rules: Rules,
) -> List<Interval> {
  head = collected.own_readings(feeder.head)
  downstream = feeder.downstream.map(meter => collected.own_readings(meter))
  range_list(0, day.size).map(at => {
    allowance = Allowance.of(feeder.line_loss, feeder.unmetered, day.clock_times[at])
    balance.interval_at(head, downstream, at, rules, allowance)
  })
}

spec fn has_counts(counts: Counts, intervals: [Interval]) -> Bool {
  counts.loss == intervals.count(each => each.status == :loss)
    and counts.no_loss == intervals.count(each => each.status == :no_loss)
    and counts.estimated == intervals.count(each => each.status == :estimated)
    and counts.incomplete == intervals.count(each => each.status == :incomplete)
}

// Whether `losses` has just the intervals that are losses, in order, with their times and energies.
spec fn has_losses(losses: [Loss], intervals: [Interval], day: Day) -> Bool {
  flagged = range_list(0, intervals.size).filter(at => intervals[at].status is :loss)
  losses.size == flagged.size and every n, at in flagged {
    losses[n].start == day.start_of(at)
      and intervals[at].balance?.balance_wh == losses[n].balance_wh
      and intervals[at].balance?.unexplained_wh == losses[n].unexplained_wh
  }
}

// Whether `report` has the counts, totals and losses of the feeder's own intervals.
spec fn is_report_on(
  report: FeederReport,
  feeder: Feeder,
  collected: Collection,
  day: Day,
  rules: Rules,
) -> Bool {
  opaque

  intervals = own_intervals(feeder, collected, day, rules)
  report.name == feeder.name
    and has_counts(report.intervals, intervals)
    and report.totals == balance.totals_of(intervals)
    and has_losses(report.losses, intervals, day)
}

// Whether every one of the feeder's meters has a real reading in the interval `at`, and by those
// readings `lost_wh` more went in than was used.
spec fn is_real_loss(lost_wh: Int, at: Int, feeder: Feeder, collected: Collection) -> Bool {
  collected.own_readings(feeder.head).get(at) is some(head_wh)
    and (every meter in feeder.downstream { collected.own_readings(meter).has(at) })
    and lost_wh
      == head_wh - feeder.downstream.sum(meter => collected.own_readings(meter).get(at) else 0)
    and lost_wh > 0
}

// Whether each of `losses` is a real one, at the time of one of the day's intervals.
pub spec fn are_real(losses: [Loss], feeder: Feeder, collected: Collection, day: Day) -> Bool {
  every loss in losses {
    any at in 0..day.size {
      loss.start == day.start_of(at) and is_real_loss(loss.balance_wh, at, feeder, collected)
    }
  }
}

proof fn flagged_loss_is_real(
  at: Size,
  feeder: Feeder,
  collected: Collection,
  day: Day,
  rules: Rules,
) {
  require at < day.size

  spec interval = own_intervals(feeder, collected, day, rules)[at]
  claim if interval.status is :loss {
    interval.balance is some(sums) and is_real_loss(sums.balance_wh, at, feeder, collected)
  }
}

// ## The ranking

// Whether `order` has the position of each feeder with a loss, once, and nothing else. A larger
// loss comes first, and equal ones keep their order.
spec fn is_worst_first(order: [Int], feeders: [FeederReport]) -> Bool {
  (every n in order { 0 <= n < feeders.size })
    and (every n, feeder in feeders { order.has(n) == (feeder.intervals.loss > 0) })
    and every later in 0..order.size {
      every earlier in 0..later {
        lead_wh = feeders[order[earlier]].totals.loss_wh - feeders[order[later]].totals.loss_wh
        lead_wh > 0 or (lead_wh == 0 and order[earlier] < order[later])
      }
    }
}

spec fn is_ranking(names: [Text], feeders: [FeederReport]) -> Bool {
  any order: [Int] {
    is_worst_first(order, feeders) and names == order.map(n => feeders[n].name)
  }
}

pub spec fn Report.ranks_each_once(self) -> Bool {
  (every feeder in @feeders { @ranking.has(feeder.name) == (feeder.intervals.loss > 0) })
    and every later in 0..@ranking.size {
      every earlier in 0..later { @ranking[earlier] != @ranking[later] }
    }
}

spec fn unchecked_names(feeders: [FeederReport]) -> [Text] {
  feeders
    .filter(each => each.intervals.loss <= 0 and each.intervals.no_loss <= 0)
    .map(each => each.name)
}

// ## Gaps

// Whether `listed` is `gap` by the clock, and `gap` is a gap in the readings of the meter it names.
spec fn stands_for(
  listed: MeterGap,
  gap: Gap,
  collected: Collection,
  day: Day,
  rules: Rules,
) -> Bool {
  gaps.is_gap(gap, collected.own_readings(listed.meter), day.size, rules.max_gap)
    and listed.from == day.start_of(gap.first)
    and listed.to == day.start_of(gap.end)
    and listed.is_filled == gap.is_filled
}

// Whether each interval in which `meter` has no reading is in one of the gaps listed for it.
spec fn has_every_gap(
  list: [MeterGap],
  meter: Meter,
  collected: Collection,
  day: Day,
  rules: Rules,
) -> Bool {
  every at in 0..day.size {
    collected.own_readings(meter).has(at) or any listed in list {
      listed.meter == meter and any gap: Gap {
        gap.first <= at < gap.end and stands_for(listed, gap, collected, day, rules)
      }
    }
  }
}

// Whether `list` has every gap of the feeder's meters, and nothing else.
spec fn marks_gaps(
  list: [MeterGap],
  feeder: Feeder,
  collected: Collection,
  day: Day,
  rules: Rules,
) -> Bool {
  opaque

  meters = [feeder.head] + feeder.downstream
  (every meter in meters { has_every_gap(list, meter, collected, day, rules) })
    and every listed in list {
      meters.has(listed.meter) and any gap: Gap { stands_for(listed, gap, collected, day, rules) }
    }
}

// ## The CSV

// What each of `columns` holds. The energies are blank where there's no balance.
spec fn cells_for(feeder: Feeder, start: Moment, interval: Interval) -> List<Text> {
  [
    feeder.name,
    "{start}",
    interval.status.name,
    if interval.balance is some(sums) { "{sums.head_wh}" } else { "" },
    if interval.balance is some(sums) { "{sums.downstream_wh}" } else { "" },
    if interval.balance is some(sums) { "{sums.balance_wh}" } else { "" },
    "{interval.interpolated_meters}",
    "{interval.missing_meters}",
    if interval.balance is some(sums) { "{sums.expected_wh}" } else { "" },
    if interval.balance is some(sums) { "{sums.unexplained_wh}" } else { "" },
  ]
}

spec fn csv_line(cells: [Text]) -> [u8] { csv.format_row(cells, cells.size, ',') + "\r\n" }

spec fn feeder_lines(feeder: Feeder, intervals: [Interval], day: Day) -> [u8] {
  range_list(0, intervals.size)
    .flat_map(at => csv_line(cells_for(feeder, day.start_of(at), intervals[at])))
}

// The CSV has its header, and then a line for each interval of each feeder, in order.
spec fn all_lines(feeders: [Feeder], collected: Collection, day: Day, rules: Rules) -> [u8] {
  csv_line(columns) + feeders.flat_map(
    feeder => feeder_lines(feeder, own_intervals(feeder, collected, day, rules), day)
  )
}

// Whether `rows` writes cells unchanged, in lines such as `csv_line` describes.
spec fn is_plain(rows: csv.Writer) -> Bool {
  not rows.escapes_formulas() and rows.separator_byte() == ',' and rows.row_ending() == :crlf
}
