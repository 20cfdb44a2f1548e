const rules = Rules { max_gap: 1, loss_threshold_wh: 10 }
const nothing = Allowance {}
const tenth = Allowance { line_loss: expected.LineLoss { percent: 10 } }

// A meter that has this reading in interval 1, and `around` on each side of it.
fn meter(reading: Int?, around: Int? = none) -> Readings {
  var readings = Map<Int, Int>()
  for at, each in [around, reading, around] {
    if each is some(wh) { readings[at] = wh }
  }

  readings
}

fn all_unexplained(head_wh: Int, downstream_wh: Int, balance_wh: Int) -> Balance {
  Balance { head_wh, downstream_wh, balance_wh, expected_wh: 0, unexplained_wh: balance_wh }
}

test "a balance above the threshold is a loss, and one at the threshold isn't" {
  expect interval_at(meter(111), [meter(60), meter(40)], 1, rules, nothing) == Interval {
    status: :loss,
    balance: all_unexplained(111, 100, 11),
    interpolated_meters: 0,
    missing_meters: 0,
  }

  expect interval_at(meter(110), [meter(60), meter(40)], 1, rules, nothing).status == :no_loss
  expect interval_at(meter(0), [meter(60), meter(40)], 1, rules, nothing).status == :no_loss
}

test "an interpolated value gives a balance but never a loss, at the head or downstream" {
  estimate = Interval {
    status: :estimated,
    balance: all_unexplained(900, 100, 800),
    interpolated_meters: 1,
    missing_meters: 0,
  }

  expect interval_at(meter(900), [meter(60), meter(none, around: 40)], 1, rules, nothing)
    == estimate
  expect interval_at(meter(none, around: 900), [meter(60), meter(40)], 1, rules, nothing)
    == estimate
}

test "an unfilled gap leaves no balance" {
  expect interval_at(meter(900), [meter(none), meter(none, around: 40)], 1, rules, nothing)
    == Interval { status: :incomplete, balance: none, interpolated_meters: 1, missing_meters: 1 }
  expect interval_at(meter(none), [meter(60)], 1, rules, nothing)
    == Interval { status: :incomplete, balance: none, interpolated_meters: 0, missing_meters: 1 }
}

test "energy that a customer exports counts against what the others use" {
  expect interval_at(meter(-20), [meter(30), meter(-70)], 1, rules, nothing).balance
    == all_unexplained(-20, -40, 20)
}

test "sums beyond 64 bits are exact" {
  lowest = meter(Int.min_value())
  interval = interval_at(meter(Int.max_value()), [lowest, lowest], 1, rules, nothing)
  expect interval.status == :loss
  expect interval.balance is some(balance) and "{balance.balance_wh}" == "27670116110564327423"
}

test "a day's totals leave out the estimates, and a surplus doesn't cancel a loss" {
  intervals = [
    interval_at(meter(150), [meter(100)], 1, rules, nothing),
    interval_at(meter(70), [meter(100)], 1, rules, nothing),
    interval_at(meter(900), [meter(none, around: 100)], 1, rules, nothing),
    interval_at(meter(900), [meter(none)], 1, rules, nothing),
  ]
  expect totals_of(intervals)
    == Totals { head_wh: 220, downstream_wh: 200, balance_wh: 20, loss_wh: 50, unexplained_wh: 20 }
}

test "only what's left after the expected energy is held against the threshold, and added up" {
  intervals = [
    interval_at(meter(200), [meter(169)], 1, rules, tenth),
    interval_at(meter(200), [meter(170)], 1, rules, tenth),
    interval_at(meter(-300), [meter(-305)], 1, rules, tenth),
    interval_at(meter(none, around: 900), [meter(100)], 1, rules, tenth),
    interval_at(meter(900), [meter(none)], 1, rules, tenth),
  ]
  expect intervals.map(each => each.status) == [:loss, :no_loss, :no_loss, :estimated, :incomplete]
  expect intervals.map(each => each.balance?.expected_wh) == [20, 20, 30, 90, none]
  expect intervals.map(each => each.balance?.unexplained_wh) == [11, 10, -25, 710, none]
  expect totals_of(intervals) == Totals {
    head_wh: 100,
    downstream_wh: 34,
    balance_wh: 66,
    loss_wh: 11,
    expected_wh: 70,
    unexplained_wh: -4,
  }
}
