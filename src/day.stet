// Divides a local day into numbered intervals of 15 minutes.
import time
import zone

const interval_length = 15m

// A day has 96 intervals, or 92 or 100 when the clocks change by an hour. A zone that crosses the
// date line may have a date twice.
pub const max_intervals = 2 * 96

pub type IntervalCount = Int where 1 <= it <= max_intervals

pub type Day {
  pub readonly date: time.Date,
  pub readonly size: IntervalCount,
  start: Moment,
  // What the local clock shows as each interval starts. A change of the clocks skips or repeats
  // some.
  pub readonly clock_times: List<time.TimeOfDay>,
}
  claim @clock_times.size == @size

// Returns none for a date that the zone skipped, or that isn't a whole number of intervals long.
pub fn Day.of(date: time.Date, local: zone.Zone) -> Day? {
  claim if result is some(day) {
    every at, clock in day.clock_times { clock == local.to_local(day.start_of(at)).time }
  }

  start = local.start_of_day(date)
  length = local.start_of_day(try date.plus_days(1)) - start
  if length.ms() % interval_length.ms() != 0 { return none }
  size = try IntervalCount.of(length.ms() / interval_length.ms())
  clock_times = List.filled_by(size, at => local.to_local(start + interval_length * at).time)
  Day { date, size, start, clock_times }
}

// Intervals count from 0 at midnight, and go on into the days before and after.
pub fn Day.start_of(self, interval: Int) -> Moment {
  // They're 15 minutes apart, as far as a Moment reaches.
  spec micros = @start.micros() + interval * 900_000_000
  claim if -(1 << 59) <= micros <= 1 << 59 { result.micros() == micros }

  @start + interval_length * interval
}

pub fn Day.interval_containing(self, moment: Moment) -> Int {
  claim 0 <= moment.micros() - (@start.micros() + result * 900_000_000) < 900_000_000

  (moment - @start).micros().floor_div(interval_length.micros())
}

// The day's intervals and `margin` more on each side, from `first` up to but not including `end`.
// With a margin of the longest gap that is filled, a short gap at midnight has both its neighbors.
pub data Window { day: Day, margin: u8 }

pub fn Window.first(self) -> Int { -Int(@margin) }
pub fn Window.end(self) -> Int { @day.size + @margin }

pub fn Window.has(self, interval: Int) -> Bool {
  // It has the day's intervals, and the neighbors of any gap that's no longer than the margin.
  claim result == (-@margin <= interval < @day.size + @margin)

  @first() <= interval < @end()
}
