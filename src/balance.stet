// Works out a feeder's balance in each interval, decides whether it's a loss, and adds up the day.
must not panic

import json { Json }
import ./day
import ./expected { Allowance }
import ./gaps { MaxGap, Readings, energy_at }

pub type Threshold = Int where it >= 0

pub data Rules { max_gap: MaxGap, loss_threshold_wh: Threshold }

pub type Status =
  | loss        // Every reading is real, and the unexplained energy is above the threshold.
  | no_loss     // Every reading is real, and the unexplained energy isn't above the threshold.
  | estimated   // The balance rests on an interpolated value, so it's never called a loss.
  | incomplete  // A meter is in a gap that wasn't filled, so there is no balance.

// A reading has 64 bits and a list has at most 2^48 items, so any feeder's sum is in this range.
// That leaves room in an i128 to add up a day of them.
pub type Sum = i128 where -max_sum <= it <= max_sum

const max_sum: i128 = 1 << 119

pub data Balance {
  head_wh: Int,
  downstream_wh: Sum,
  balance_wh: Sum,
  expected_wh: Sum,
  unexplained_wh: Sum,
}

pub data Interval {
  status: Status,
  balance: Balance?,
  interpolated_meters: Size,
  missing_meters: Size,
}

pub fn interval_at(
  head: Readings,
  downstream: [Readings],
  at: Size,
  rules: Rules,
  allowance: Allowance,
) -> Interval {
  // An interval is a loss exactly when every meter has a real reading there, and by those readings
  // more than the threshold is unaccounted for, beyond what's expected.
  claim (result.status is :loss)
    == (head.get(at) is some(head_wh)
      and downstream.all(meter => meter.has(at))
      and head_wh - downstream.sum(meter => meter.get(at) else 0) - allowance.expected_wh(head_wh)
        > rules.loss_threshold_wh)

  // There's a balance unless a meter is in an unfilled gap, so a silent meter never counts as 0 Wh.
  claim (result.balance is none)
    == (energy_at(head, at, rules.max_gap) is :missing
      or downstream.any(meter => energy_at(meter, at, rules.max_gap) is :missing))
  claim (result.status is :incomplete) == (result.balance is none)

  // A balance that rests on an interpolated value is an estimate, and so stays out of the totals.
  claim (result.status is :loss | :no_loss)
    == (head.has(at) and downstream.all(meter => meter.has(at)))

  // The counts are of the meters that were interpolated or missing, the head too.
  claim result.interpolated_meters
    == ([head] + downstream).count(meter => energy_at(meter, at, rules.max_gap) is :interpolated(_))
  claim result.missing_meters
    == ([head] + downstream).count(meter => energy_at(meter, at, rules.max_gap) is :missing)

  // The balance is the head's energy minus the sum of the downstream meters'.
  claim if result.balance is some(balance) {
    energy_at(head, at, rules.max_gap).wh() == some(balance.head_wh)
      and balance.downstream_wh
        == downstream.sum(meter => energy_at(meter, at, rules.max_gap).wh() else 0)
      and balance.balance_wh == balance.head_wh - balance.downstream_wh
  }

  // The balance is split exactly into what's expected, which is never negative, and the rest.
  claim if result.balance is some(balance) {
    balance.expected_wh == allowance.expected_wh(balance.head_wh)
      and balance.expected_wh >= 0
      and balance.expected_wh + balance.unexplained_wh == balance.balance_wh
  }

  // No loss is ever reported where the customers used all that was sent to them.
  claim if result.status is :loss { result.balance is some(balance) and balance.balance_wh > 0 }

  head_energy = energy_at(head, at, rules.max_gap)
  var interpolated_meters = if head_energy is :interpolated(_) { 1 } else { 0 }
  var missing_meters = if head_energy is :missing { 1 } else { 0 }
  var downstream_wh: i128 = 0
  for done, meter in downstream {
    invariant (interpolated_meters + missing_meters == 0)
      == (head.has(at) and downstream[..done].all(each => each.has(at)))
    invariant if interpolated_meters + missing_meters == 0 {
      downstream_wh == downstream[..done].sum(each => each.get(at) else 0)
    }

    match energy_at(meter, at, rules.max_gap) {
      :real(wh) => downstream_wh += wh
      :interpolated(wh) => {
        downstream_wh += wh
        interpolated_meters += 1
      }
      :missing => missing_meters += 1
    }
  }

  if missing_meters == 0 and head_energy.wh() is some(head_wh) {
    balance_wh = head_wh - downstream_wh
    expected_wh = allowance.expected_wh(head_wh)
    unexplained_wh = balance_wh - expected_wh
    balance = Balance { head_wh, downstream_wh, balance_wh, expected_wh, unexplained_wh }
    status = status_of(balance, interpolated_meters, rules.loss_threshold_wh)
    Interval { status, balance, interpolated_meters, missing_meters }
  } else {
    Interval { status: :incomplete, balance: none, interpolated_meters, missing_meters }
  }
}

// Expected energy can clear an interval, but can never accuse one, or change its balance.
pub proof fn allowance_only_clears(
  head: Readings,
  downstream: [Readings],
  at: Size,
  rules: Rules,
  allowance: Allowance,
) {
  spec allowed = interval_at(head, downstream, at, rules, allowance)
  spec plain = interval_at(head, downstream, at, rules, Allowance {})
  claim allowed.status == plain.status or (plain.status is :loss and allowed.status is :no_loss)
  claim allowed.balance?.balance_wh == plain.balance?.balance_wh
}

fn status_of(balance: Balance, interpolated_meters: Size, threshold_wh: Threshold) -> Status {
  if interpolated_meters > 0 { return :estimated }
  if balance.unexplained_wh > threshold_wh { :loss } else { :no_loss }
}

// A day's sums. They cover only the intervals in which every reading is real.
pub data Totals is Json {
  head_wh: i128 = 0,
  downstream_wh: i128 = 0,
  balance_wh: i128 = 0,
  loss_wh: i128 = 0,
  expected_wh: i128 = 0,
  unexplained_wh: i128 = 0,
}

pub fn totals_of(intervals: [Interval]) -> Totals {
  proved require intervals.size <= day.max_intervals
  claim result.head_wh == intervals.sum(each => each.measured()?.head_wh else 0)
  claim result.downstream_wh == intervals.sum(each => each.measured()?.downstream_wh else 0)
  claim result.balance_wh == intervals.sum(each => each.measured()?.balance_wh else 0)
  claim result.expected_wh == intervals.sum(each => each.measured()?.expected_wh else 0)
  claim result.unexplained_wh == intervals.sum(each => each.measured()?.unexplained_wh else 0)
  claim result.loss_wh == intervals.sum(each => if each.status is :loss {
    each.balance?.unexplained_wh else 0
  } else {
    0
  })

  var totals = Totals {}
  for done, interval in intervals {
    invariant -done * max_sum <= totals.downstream_wh <= done * max_sum
    invariant -done * max_sum <= totals.balance_wh <= done * max_sum
    invariant -done * max_sum <= totals.expected_wh <= done * max_sum
    invariant -done * max_sum <= totals.unexplained_wh <= done * max_sum
    invariant -done * max_sum <= totals.loss_wh <= done * max_sum

    balance = interval.measured() else continue
    totals.head_wh += balance.head_wh
    totals.downstream_wh += balance.downstream_wh
    totals.balance_wh += balance.balance_wh
    totals.expected_wh += balance.expected_wh
    totals.unexplained_wh += balance.unexplained_wh
    if interval.status is :loss { totals.loss_wh += balance.unexplained_wh }
  }

  totals
}

fn Interval.measured(self) -> Balance? {
  claim result == if @status is :estimated | :incomplete { none } else { @balance }

  match @status {
    :loss | :no_loss => @balance
    :estimated | :incomplete => none
  }
}
