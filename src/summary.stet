// Words the summary that's printed once a day's report has been uploaded.
import ./collection { GatewayReport }
import ./config { Meter }
import ./report { FeederReport, Report }

const max_silent_named = 3

pub fn lines(uploaded: Report) -> List<Text> {
  ["Uploaded the report for {uploaded.date}."]
    + feeder_lines(uploaded)
    + uploaded.gateways.filter_map(gateway => gateway_line(gateway))
}

// Only a gateway that had a problem gets a line.
fn gateway_line(gateway: GatewayReport) -> Text? {
  problem = try gateway.problem
  state = match gateway.status {
    :fetched => "{gateway.rejected_rows.with_noun("row", "rows")} rejected"
    :unreachable | :unreadable => "{gateway.status.name}"
  }

  "gateway {gateway.name}: {state} ({problem})"
}

// The ranked feeders come first, then the unchecked, and then the rest in the config's order.
fn feeder_lines(uploaded: Report) -> List<Text> {
  var places = Map<Text, Int>()
  for place, name in uploaded.ranking + uploaded.unchecked { places[name] = place }

  fetched =
    Set<Text>.of(uploaded.gateways.filter(each => each.status is :fetched).map(each => each.name))
  uploaded.feeders
    .map(
      feeder => (places.get(feeder.name) else places.size, feeder_line(feeder, uploaded, fetched))
    )
    .sorted_by(((place, _)) => place)
    .map(((_, line)) => line)
}

fn feeder_line(feeder: FeederReport, uploaded: Report, fetched: Set<Text>) -> Text {
  counts = feeder.intervals
  unsure = "{counts.estimated} estimated, {counts.incomplete} incomplete"
  if not feeder.is_checked() {
    silent = silent_meters(feeder, uploaded, fetched)
    return "feeder {feeder.name}: not checked, {unsure}{note_on(silent)}"
  }

  losses = "{feeder.totals.loss_wh} Wh lost in {counts.loss.with_noun("interval", "intervals")}"
  "feeder {feeder.name}: {losses}, {unsure}"
}

// A meter with no real reading has one gap, as long as the day. The report lists gaps in the order
// of the feeder's meters, with the head's first.
fn silent_meters(feeder: FeederReport, uploaded: Report, fetched: Set<Text>) -> List<Meter> {
  feeder.gaps
    .filter(gap => gap.from == uploaded.from and gap.to == uploaded.to)
    .map(gap => gap.meter)
    .filter(meter => fetched.has(meter.gateway))
}

fn note_on(silent: [Meter]) -> Text {
  if silent.is_empty() { return "" }
  named = silent.first_items(max_silent_named).map(meter => "{meter.gateway}/{meter.id}")
  more = if silent.size > named.size { " and {silent.size - named.size} more" } else { "" }
  " (silent: {named.join(", ")}{more})"
}
