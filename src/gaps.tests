// Returns the energy in each interval of a series that starts at interval 0.
fn filled(series: [Int?], max_gap: MaxGap) -> List<Energy> {
  var readings = Map<Int, Int>()
  for at, reading in series {
    if reading is some(wh) { readings[at] = wh }
  }

  List.filled_by(series.size, at => energy_at(readings, at, max_gap))
}

test "a gap as long as the limit is filled, and a longer one isn't" {
  series: [Int?] = [100, none, none, 400]
  expect filled(series, 2) == [:real(100), :interpolated(200), :interpolated(300), :real(400)]
  expect filled(series, 1) == [:real(100), :missing, :missing, :real(400)]
}

test "a limit of 0 fills nothing" {
  expect filled([1, none, 3], 0) == [:real(1), :missing, :real(3)]
}

test "a gap needs a neighbor on each side" {
  expect filled([none, 5, none], 4) == [:missing, :real(5), :missing]
  expect filled([none, none], 4) == [:missing, :missing]
}

test "a neighbor may be in the day before" {
  expect energy_at(Map.of_pairs([(-2, 10), (1, 40)]), 0, 2) == :interpolated(30)
  expect energy_at(Map.of_pairs([(-2, 10), (1, 40)]), 0, 1) == :missing
}

test "a filled value is rounded to the nearest watt-hour, and a half upward" {
  expect filled([10, none, none, 9], 2)[1..3] == [:interpolated(10), :interpolated(9)]
  expect filled([1, none, 2], 1)[1] == :interpolated(2)
  expect filled([-1, none, -2], 1)[1] == :interpolated(-1)
}

test "the largest readings don't overflow" {
  expect filled([Int.max_value(), none, Int.max_value()], 1)[1] == :interpolated(Int.max_value())
  expect filled([Int.min_value(), none, Int.max_value()], 1)[1] == :interpolated(0)
}

test "each gap is listed once, and cut to the day" {
  readings = Map.of_pairs([(-2, 0), (1, 0), (2, 0), (6, 0), (8, 0)])
  expect find_all(readings, 10, 2) == [
    Gap { first: 0, end: 1, is_filled: true },
    Gap { first: 3, end: 6, is_filled: false },
    Gap { first: 7, end: 8, is_filled: true },
    Gap { first: 9, end: 10, is_filled: false },
  ]
}

test "the listed gaps are just the intervals that are filled or missing" {
  max_gap = each(0, 1, 2, 3)
  for present in 0..256 {
    var readings = Map<Int, Int>()
    for bit in 0..8 {
      if ((present >> bit) & 1) == 1 { readings[bit - 1] = 5 }
    }

    found = find_all(readings, 6, max_gap)
    for at in 0..6 {
      marks = found.filter(gap => gap.first <= at < gap.end).map(gap => gap.is_filled)
      match energy_at(readings, at, max_gap) {
        :real(_) => expect marks == []
        :interpolated(_) => expect marks == [true]
        :missing => expect marks == [false]
      }
    }
  }
}
