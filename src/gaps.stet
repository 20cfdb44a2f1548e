// Fills the short gaps in one meter's readings.
must not panic

// A meter's real readings in watt-hours, by the number of their interval. The day's first interval
// is 0, so those of the evening before are negative.
pub type Readings = Map<Int, Int>

// The longest gap that is filled, in intervals. It can be up to a day.
pub type MaxGap = Int where 0 <= it <= 96

// A meter's energy in one interval, in watt-hours.
pub type Energy = real(Int) | interpolated(Int) | missing

pub fn Energy.wh(self) -> Int? {
  claim (result is none) == (self is :missing)
  claim if result is some(wh) { self == :real(wh) or self == :interpolated(wh) }

  match self {
    :real(wh) | :interpolated(wh) => wh
    :missing => none
  }
}

// Whether `at` is in a gap of at most `max_gap` intervals, whose neighbors are `left` and `right`.
spec fn is_in_short_gap(readings: Readings, at: Int, max_gap: Int, left: Int, right: Int) -> Bool {
  left < at < right
    and right - left - 1 <= max_gap
    and readings.has(left)
    and readings.has(right)
    and every between in left + 1..right { not readings.has(between) }
}

// Whether `wh` is within half a watt-hour of the straight line from `first` to `last`, at `step`
// out of `steps`.
spec fn is_on_line(wh: Int, first: Int, last: Int, step: Int, steps: Int) -> Bool {
  -steps <= 2 * (wh * steps - first * (steps - step) - last * step) <= steps
}

pub fn energy_at(readings: Readings, at: Size, max_gap: MaxGap) -> Energy {
  // A real reading is kept as it is, and nothing else passes for one.
  claim (result is :real(_)) == readings.has(at)
  claim if result is :real(wh) { readings.get(at) == some(wh) }

  // Only short gaps are filled.
  claim if result is :interpolated(_) {
    any left: Int, right: Int { is_in_short_gap(readings, at, max_gap, left, right) }
  }

  // Every short gap is filled, with a value between its neighbors and on the line that joins them.
  claim every left: Int, right: Int {
    if is_in_short_gap(readings, at, max_gap, left, right) {
      result is :interpolated(wh)
        and readings.get(left) is some(first)
        and readings.get(right) is some(last)
        and min(first, last) <= wh <= max(first, last)
        and is_on_line(wh, first, last, at - left, right - left)
    }
  }

  if readings.get(at) is some(wh) { return :real(wh) }
  (left, first) = reading_before(readings, at, at - max_gap) else return :missing
  (right, last) = reading_after(readings, at, left + max_gap + 1) else return :missing
  :interpolated(interpolate(first, last, at - left, right - left))
}

// Returns the nearest reading before `at` with its interval, looking back as far as `earliest`.
fn reading_before(readings: Readings, at: Size, earliest: Int) -> (Int, Int)? {
  claim if result is some((found, wh)) {
    earliest <= found < at and readings.get(found) == some(wh)
  }

  claim every other in earliest..at {
    if readings.has(other) { result is some((found, _)) and other <= found }
  }

  for interval in reverse earliest..at {
    if readings.get(interval) is some(wh) { return (interval, wh) }
  }

  none
}

// Returns the nearest reading after `at` with its interval, looking ahead as far as `latest`.
fn reading_after(readings: Readings, at: Size, latest: Int) -> (Int, Int)? {
  claim if result is some((found, wh)) { at < found <= latest and readings.get(found) == some(wh) }
  claim every other in at + 1..=latest {
    if readings.has(other) { result is some((found, _)) and found <= other }
  }

  for interval in at + 1..=latest {
    if readings.get(interval) is some(wh) { return (interval, wh) }
  }

  none
}

// Rounds to the nearest watt-hour, and a half upward.
fn interpolate(first: Int, last: Int, step: Size, steps: Size) -> Int {
  require 0 < step < steps
  claim min(first, last) <= result <= max(first, last)
  claim is_on_line(result, first, last, step, steps)

  weighted = i128(first) * (steps - step) + i128(last) * step
  Int((2 * weighted + steps).floor_div(2 * steps))
}

// A run of intervals with no real reading, from `first` up to but not including `end`.
pub data Gap { first: Size, end: Size, is_filled: Bool }

// Whether `gap` is a whole run of intervals with no reading, as far as it lies in `0..size`, and is
// called filled exactly when its intervals are.
pub spec fn is_gap(gap: Gap, readings: Readings, size: Int, max_gap: MaxGap) -> Bool {
  gap.first < gap.end <= size
    and (gap.first == 0 or readings.has(gap.first - 1))
    and (gap.end == size or readings.has(gap.end))
    and every at in gap.first..gap.end {
      not readings.has(at)
        and gap.is_filled == (energy_at(readings, at, max_gap) is :interpolated(_))
    }
}

// Returns the gaps in the intervals from 0 up to `size`. One that goes beyond them is cut to fit.
pub fn find_all(readings: Readings, size: Size, max_gap: MaxGap) -> List<Gap> {
  // Every gap is marked.
  claim every at in 0..size {
    readings.has(at) or any gap in result { gap.first <= at < gap.end }
  }

  // Nothing else is, and each gap is listed once, in order.
  claim every gap in result { is_gap(gap, readings, size, max_gap) }
  claim every later in 1..result.size { result[later - 1].end < result[later].first }
  claim terminates

  var found = List<Gap>(), at: Size = 0
  while at < size {
    first = at
    while at < size and not readings.has(at) { at += 1 }
    if at == first {
      at += 1
    } else {
      is_filled = energy_at(readings, first, max_gap) is :interpolated(_)
      found.push(Gap { first, end: at, is_filled })
    }
  }

  found
}
