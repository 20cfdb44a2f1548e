fn line_loss_wh(percent: Percent, head_wh: Int) -> i128 {
  Allowance { line_loss: LineLoss { percent } }.expected_wh(head_wh)
}

test "the line loss ignores the head's sign, and is rounded up only if it isn't whole" {
  expect line_loss_wh(4.35, 20_000) == 870
  expect line_loss_wh(4.35, -1001) == 44
  expect line_loss_wh(0.07, 10_000) == 7  // Floats would make this 8.
  expect line_loss_wh(0.01, 1) == 1
  expect line_loss_wh(100, 0) == 0
  expect line_loss_wh(0, Int.max_value()) == 0
  expect "{line_loss_wh(100, Int.min_value())}" == "9223372036854775808"
}

test "every percentage is read exactly" {
  for units in 0..=10_000 {
    written = "{units / 100}.{(units % 100).zero_pad(2)}"
    expect json.decode<LineLoss>(written).percent.units == units
  }

  expect json.decode<LineLoss>(each("4.5", "4.500", "45e-1")).percent == 4.5
}
