// The energy that a feeder is expected to lose honestly.
import json { Json, RawJson }
import time { TimeOfDay }

pub type Percent = Decimal(2) where 0 <= it <= 100

// The share of the head's energy that's lost in the lines.
pub data LineLoss { percent: Percent = 0 }

// It's read from the JSON as written, since a plain Decimal would take a number in quotes too.
pub LineLoss is StandIn {
  rejection = "must be a number from 0 to 100, in steps of 0.01"

  fn stand_in(self) -> RawJson { json.encode_raw(@percent) }

  fn from_stand_in(take written: RawJson) -> LineLoss? {
    if written.text().starts_with("\"") { return none }
    LineLoss { percent: try json.try_decode<Percent>(written.text()) }
  }
}

pub data QuarterHour { time: TimeOfDay }

pub QuarterHour is Shown {
  fn text(self) -> Text { "{@time.hour.zero_pad(2)}:{@time.minute.zero_pad(2)}" }
}

pub QuarterHour is FromText {
  misfit = "must be a quarter hour, from 00:00 to 23:45"

  fn read(text: Str) -> QuarterHour? {
    parsed = try TimeOfDay.parse(text)
    if text.size == "HH:MM".size and parsed.minute % 15 == 0 {
      QuarterHour { time: parsed }
    } else {
      none
    }
  }
}

pub type LoadEnergy = Int where it >= 0

// An unmetered load, which uses `wh` in each interval that it's on.
pub data Load { wh: LoadEnergy, from: QuarterHour? = none, to: QuarterHour? = none }
  where (from is none) == (to is none), "an unmetered load needs both from and to, or neither",
    from is none or from != to, "an unmetered load's from and to must differ"

pub Load is Json { null_is_none = false }

fn Load.is_on(self, clock: TimeOfDay) -> Bool {
  // Going round the clock from `from`, it's on until `to` is reached.
  claim result
    == if @from is some(from) and @to is some(to) {
      ms_until(from.time, clock) < ms_until(from.time, to.time)
    } else {
      true
    }

  (some(from), some(to)) = (@from, @to) else return true
  if from.time < to.time {
    from.time <= clock < to.time
  } else {
    clock >= from.time or clock < to.time
  }
}

spec fn ms_until(first: TimeOfDay, next: TimeOfDay) -> Int {
  (next.ms_since_midnight() - first.ms_since_midnight()).floor_mod(86_400_000)
}

// A load has 63 bits and a list has at most 2^48 items, so any feeder's loads add up to this range.
pub type LoadSum = i128 where 0 <= it <= 1 << 111

// What a feeder is allowed in one interval.
pub data Allowance { line_loss: LineLoss = LineLoss {}, unmetered_wh: LoadSum = 0 }

// `clock` is the local time at which the interval starts.
pub fn Allowance.of(line_loss: LineLoss, loads: [Load], clock: TimeOfDay) -> Allowance {
  claim never panics
  claim result.line_loss == line_loss
  claim result.unmetered_wh == loads.sum(load => if load.is_on(clock) { load.wh } else { 0 })

  var unmetered_wh: i128 = 0
  for load in loads {
    if load.is_on(clock) { unmetered_wh += load.wh }
  }

  Allowance { line_loss, unmetered_wh }
}

pub fn Allowance.expected_wh(self, head_wh: Int) -> i128 {
  // It's that percentage of the head's energy, whatever its sign, rounded up, and the loads.
  spec share = max(head_wh, -head_wh) * @line_loss.percent.units
  claim (result - @unmetered_wh - 1) * 10_000 < share <= (result - @unmetered_wh) * 10_000
  claim result >= 0

  // A unit is a hundredth of a percent.
  (i128(head_wh).abs() * @line_loss.percent.units + 9_999) / 10_000 + @unmetered_wh
}

// A feeder with neither setting is allowed nothing.
pub proof fn defaults_allow_nothing(clock: TimeOfDay, head_wh: Int) {
  claim Allowance.of(LineLoss {}, [], clock).expected_wh(head_wh) == 0
}
