// The energy that a feeder is expected to lose honestly.
import json { RawJson }

pub type Percent = Decimal(2) where 0 <= it <= 100

// The share of the head's energy that's lost in the lines.
pub data LineLoss { percent: Percent = 0 }

// It's read from the JSON as written, since a plain Decimal would take a number in quotes too.
pub LineLoss is StandIn {
  rejection = "must be a number from 0 to 100, in steps of 0.01"

  fn stand_in(self) -> RawJson { json.encode_raw(@percent) }

  fn from_stand_in(take written: RawJson) -> LineLoss? {
    if written.text().starts_with("\"") { return none }
    LineLoss { percent: try json.try_decode<Percent>(written.text()) }
  }
}

// What a feeder is allowed in one interval.
pub data Allowance { line_loss: LineLoss = LineLoss {} }

pub fn Allowance.expected_wh(self, head_wh: Int) -> i128 {
  // It's that percentage of the head's energy, whatever its sign, rounded up.
  spec share = max(head_wh, -head_wh) * @line_loss.percent.units
  claim (result - 1) * 10_000 < share <= result * 10_000
  claim result >= 0

  // A unit is a hundredth of a percent.
  (i128(head_wh).abs() * @line_loss.percent.units + 9_999) / 10_000
}
