fn line_loss_wh(percent: Percent, head_wh: Int) -> i128 {
  Allowance { line_loss: LineLoss { percent } }.expected_wh(head_wh)
}

test "the line loss ignores the head's sign, and is rounded up only if it isn't whole" {
  expect line_loss_wh(4.35, 20_000) == 870
  expect line_loss_wh(4.35, -1001) == 44
  expect line_loss_wh(0.07, 10_000) == 7  // Floats would make this 8.
  expect line_loss_wh(0.01, 1) == 1
  expect line_loss_wh(100, 0) == 0
  expect line_loss_wh(0, Int.max_value()) == 0
  expect "{line_loss_wh(100, Int.min_value())}" == "9223372036854775808"
}

test "every percentage is read exactly" {
  for units in 0..=10_000 {
    written = "{units / 100}.{(units % 100).zero_pad(2)}"
    expect json.decode<LineLoss>(written).percent.units == units
  }

  expect json.decode<LineLoss>(each("4.5", "4.500", "45e-1")).percent == 4.5
}

// Returns the quarter hours, counted from midnight, in which the load is on.
fn quarters_on(written: Str) -> List<Int> {
  load = json.decode<Load>(written)
  List
    .filled_by(96, at => at)
    .filter(at => load.is_on(TimeOfDay.from_ms_since_midnight(at * 900_000)))
}

test "a load is on from its from until just before its to, across midnight if need be" {
  expect quarters_on(`{"wh": 1, "from": "06:00", "to": "06:45"}`) == [24, 25, 26]
  expect quarters_on(`{"wh": 1, "from": "23:30", "to": "00:30"}`) == [0, 1, 94, 95]
  expect quarters_on(`{"wh": 1, "from": "23:45", "to": "00:00"}`) == [95]
  expect quarters_on(`{"wh": 1, "from": "00:00", "to": "00:15"}`) == [0]
  expect quarters_on(`{"wh": 1, "from": "00:15", "to": "00:00"}`).size == 95
  expect quarters_on(`{"wh": 1}`).size == 96
}

test "just the 96 quarter hours are read, and each prints as it was written" {
  for hour in 0..100 {
    for minute in 0..100 {
      written = "{hour.zero_pad(2)}:{minute.zero_pad(2)}"
      is_valid = hour < 24 and minute is 0 | 15 | 30 | 45
      expect QuarterHour.read(written).map(read => "{read}")
        == if is_valid { some(written) } else { none }
    }
  }
}

test "the largest loads add up exactly" {
  largest = Load { wh: Int.max_value() }
  midnight = TimeOfDay.from_ms_since_midnight(0)
  allowance = Allowance.of(LineLoss { percent: 100 }, [largest, largest], midnight)
  expect "{allowance.expected_wh(Int.min_value())}" == "27670116110564327422"
}
