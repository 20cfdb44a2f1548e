import ./expected { LineLoss, Load, Percent, QuarterHour }
import ./helpers { documents_of, download_of, sample_day }

// `series` has the head's readings and then each downstream meter's, from the interval `first` on.
fn documents_for(
  series: [List<Int?>],
  first: Int,
  rules: Rules,
  percent: Percent = 0,
  unmetered: [Load] = [],
) -> Documents {
  var rows = List<Text>()
  for number, readings in series {
    for at, reading in readings {
      if reading is some(wh) { rows.push(helpers.row("M{number}", first + at, "{wh}")) }
    }
  }

  meters = List.filled_by(series.size, number => Meter { gateway: "north", id: "M{number}" })
  feeder = Feeder {
    name: "elm",
    head: meters[0],
    downstream: copy meters[1..],
    line_loss: LineLoss { percent },
    unmetered: copy unmetered,
  }

  documents_of([feeder], [download_of(rows)], rules)
}

test "the report and the CSV of a day with each kind of interval" {
  head: List<Int?> = [100, 130, 500, 100] + List.filled(92, some(0))
  meter: List<Int?> = [100, 100, none, 90]
  documents = documents_for([head, meter], 0, Rules { max_gap: 1, loss_threshold_wh: 10 })
  lines = documents.intervals_csv.lines()
  expect lines.size == 97
  expect lines[..6] == [
    "feeder,start,status,head_wh,downstream_wh,balance_wh,interpolated_meters,missing_meters,"
      + "expected_wh,unexplained_wh",
    "elm,2027-01-06T00:00:00.000Z,no_loss,100,100,0,0,0,0,0",
    "elm,2027-01-06T00:15:00.000Z,loss,130,100,30,0,0,0,30",
    "elm,2027-01-06T00:30:00.000Z,estimated,500,95,405,1,0,0,405",
    "elm,2027-01-06T00:45:00.000Z,no_loss,100,90,10,0,0,0,10",
    "elm,2027-01-06T01:00:00.000Z,incomplete,,,,0,1,,",
  ]

  expected = `
    {"date":"2027-01-06","from":"2027-01-06T00:00:00.000Z","to":"2027-01-07T00:00:00.000Z",
    "max_gap_intervals":1,"loss_threshold_wh":10,
    "gateways":[{"name":"north","status":"fetched","rejected_rows":0}],
    "feeders":[{"name":"elm","intervals":{"loss":1,"no_loss":2,"estimated":1,"incomplete":92},
    "totals":{"head_wh":"330","downstream_wh":"290","balance_wh":"40","loss_wh":"30",
    "expected_wh":"0","unexplained_wh":"40"},
    "losses":[{"start":"2027-01-06T00:15:00.000Z","balance_wh":"30","unexplained_wh":"30"}],
    "gaps":[{"meter":{"gateway":"north","id":"M1"},
    "from":"2027-01-06T00:30:00.000Z","to":"2027-01-06T00:45:00.000Z","is_filled":true},
    {"meter":{"gateway":"north","id":"M1"},
    "from":"2027-01-06T01:00:00.000Z","to":"2027-01-07T00:00:00.000Z","is_filled":false}]}],
    "ranking":["elm"],"unchecked":[]}
    `
  expect json.encode(documents.report) == expected.replace("\n", "")
}

test "a line loss, a load at night and a load that's always on are each allowed for" {
  var head = List<Int?>.filled(96, none), meter = List<Int?>.filled(96, none)
  for (at, sent, used) in [(24, 20_000, 18_820), (48, -1001, -1100), (72, 20_000, 18_820)] {
    head[at] = sent
    meter[at] = used
  }

  loads = json.decode<List<Load>>(`[{"wh": 250, "from": "18:00", "to": "06:00"}, {"wh": 10}]`)
  rules = Rules { max_gap: 0, loss_threshold_wh: 50 }
  documents = documents_for([head, meter], 0, rules, 4.35, loads)
  expect documents.intervals_csv.lines()[1..].filter(row => not row.contains("incomplete")) == [
    "elm,2027-01-06T06:00:00.000Z,loss,20000,18820,1180,0,0,880,300",
    "elm,2027-01-06T12:00:00.000Z,no_loss,-1001,-1100,99,0,0,54,45",
    "elm,2027-01-06T18:00:00.000Z,no_loss,20000,18820,1180,0,0,1130,50",
  ]

  elm = documents.report.feeders[0]
  expect (elm.totals.loss_wh, elm.totals.expected_wh, elm.totals.unexplained_wh) == (300, 2064, 395)
  expect elm.losses
    == [Loss { start: sample_day().start_of(24), balance_wh: 1180, unexplained_wh: 300 }]
}

// ## The ranking

// Feeder n is called Fn. Its head has the nth series from midnight on, and its one meter reads 0.
fn report_for(heads: [List<Int?>], unmetered_wh: [Int]) -> Report {
  var rows = List<Text>(), feeders = List<Feeder>(), meter_ids: List<Text> = ["M"]
  for n, readings in heads {
    for at, reading in readings {
      rows.push(helpers.row("M", at, "0"))
      if reading is some(wh) { rows.push(helpers.row("H{n}", at, "{wh}")) }
    }

    meter_ids.push("H{n}")
    feeders.push(Feeder {
      name: "F{n}",
      head: Meter { gateway: "north", id: "H{n}" },
      downstream: [Meter { gateway: "north", id: "M" }],
      unmetered: [Load { wh: unmetered_wh[n] }],
    })
  }

  rules = Rules { max_gap: 1, loss_threshold_wh: 0 }
  documents_of(feeders, [download_of(rows)], rules, meter_ids).report
}

test "feeders are ranked by their real, unexplained losses, and ties keep their order" {
  heads: List<List<Int?>> = [
    [9],
    [],
    [4, none, 4],  // An estimate would put it first.
    [100],         // So would its expected energy.
    [5, -50, 5],
    [0],
    [4, 5],
    [none],
  ]
  report = report_for(heads, [0, 0, 0, 99, 0, 0, 0, 0])
  expect report.ranking == ["F4", "F0", "F6", "F2", "F3"]
  expect report.unchecked == ["F1", "F7"]
  expect report.feeders.map(feeder => feeder.name) == List.filled_by(8, n => "F{n}")
}

test "losses beyond 64 bits are ranked exactly" {
  most = Int.max_value()
  expect report_for([[most], [most, most], [most, most, 1]], [0, 0, 0]).ranking
    == ["F2", "F1", "F0"]
}

test "both lists are written when they're empty" {
  expect json.encode(report_for([[0]], [0])).ends_with(`"ranking":[],"unchecked":[]}`)
}

test "the ranking and the unchecked feeders match a model" (drawn: [([Small?; 3], Small); 6]) {
  heads = drawn.map(((head, _)) => head.map(reading => reading.map(wh => Int(wh))))
  report = report_for(heads, drawn.map(((_, load)) => Int(load)))

  lost = drawn.map(((head, load)) => head.sum(wh => max(Int(wh else 0) - load, 0)))
  var ranking = List<Text>(), unchecked = List<Text>()
  for wh in reverse 1..13 {
    for n in 0..drawn.size {
      if lost[n] == wh { ranking.push("F{n}") }
    }
  }

  for n, head in heads {
    if head.all(wh => wh is none) { unchecked.push("F{n}") }
  }

  expect (report.ranking, report.unchecked) == (ranking, unchecked)
}

// ## A model, written from SPEC.md, that sees all of each series

type Small = Int where 0 <= it <= 4

// Returns a meter's energy at `at`, or none in a gap that stays.
fn model_energy(readings: [Int?], at: Int, max_gap: Int) -> Int? {
  if at < 0 or at >= readings.size { return none }
  if readings[at] is some(wh) { return wh }
  left = try readings[..at].find_last_where(each => each is not none)
  right = at + try readings[at..].find_where(each => each is not none)
  if right - left - 1 > max_gap { return none }
  (first, last) = (try readings[left], try readings[right])
  (F64(first) + F64((last - first) * (at - left)) / F64(right - left) + 0.5).floor().to_int()
}

// Counts up to the first whole watt-hour that covers the share.
fn model_line_loss(head_wh: Int, percent: Percent) -> Int {
  var wh = 0
  while wh * 10_000 < head_wh.abs() * percent.units { wh += 1 }
  wh
}

type Quarter = Int where 0 <= it <= 95

// It's on for `length` quarter hours from `first`, or always if that's 0.
data DrawnLoad { wh: Small, first: Quarter, length: Quarter }

fn DrawnLoad.as_load(self) -> Load {
  if @length == 0 { return Load { wh: @wh } }
  Load { wh: @wh, from: quarter_hour(@first), to: quarter_hour((@first + @length) % 96) }
}

fn quarter_hour(at: Quarter) -> QuarterHour {
  QuarterHour { time: time.TimeOfDay.from_ms_since_midnight(at * 900_000) }
}

// Returns the loads' energy in each interval of the day.
fn model_unmetered(loads: [DrawnLoad]) -> List<Int> {
  var day = List.filled(96, 0)
  for load in loads {
    length: Int = if load.length == 0 { 96 } else { load.length }
    for step in 0..length { day[(load.first + step) % 96] += load.wh }
  }

  day
}

fn model_cells(
  series: [List<Int?>],
  at: Int,
  rules: Rules,
  percent: Percent,
  loads_wh: Int,
) -> Text {
  energies = series.filter_map(readings => model_energy(readings, at, rules.max_gap))
  real = series.count(readings => readings.get(at) is some(some(_)))
  counts = "{energies.size - real},{series.size - energies.size}"
  if energies.size < series.size { return "incomplete,,,,{counts},," }

  used = energies[1..].sum()
  expected_wh = model_line_loss(energies[0], percent) + loads_wh
  unexplained_wh = energies[0] - used - expected_wh
  status = if real < series.size {
    "estimated"
  } else if unexplained_wh > rules.loss_threshold_wh {
    "loss"
  } else {
    "no_loss"
  }

  "{status},{energies[0]},{used},{energies[0] - used},{counts},{expected_wh},{unexplained_wh}"
}

test "from file to CSV, it matches the model across each midnight" (
  drawn: [[i8?; 12]; 3],
  max_gap: Small,
  threshold: Small,
  is_evening: Bool,
  percent: Percent,
  loads: List<DrawnLoad>,
) {
  series = drawn.map(readings => readings.map(reading => reading.map(wh => Int(wh))))
  first = if is_evening { 90 } else { -6 }
  rules = Rules { max_gap, loss_threshold_wh: threshold }
  documents = documents_for(series, first, rules, percent, loads.map(load => load.as_load()))

  loads_wh = model_unmetered(loads)
  expected = List.filled_by(96, at => model_cells(series, at - first, rules, percent, loads_wh[at]))
  rows = documents.intervals_csv.lines()[1..]
  expect rows.map(row => row.split(',').list()[2..].join(",")) == expected
  expect documents.report.feeders[0].losses.map(
    loss => sample_day().interval_containing(loss.start)
  ) == List.filled_by(96, at => at).filter(at => expected[at].starts_with("loss"))
}
