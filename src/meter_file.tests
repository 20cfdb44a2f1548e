import ./helpers { sample_day }

const listed: List<Text> = ["a", "b", "a,1", "M0", "M1", "M12"]

fn read_text(text: [u8], ids: [Text] = listed) -> MeterFile {
  read(text, Set.of(ids), Window { day: sample_day(), margin: 2 })
}

fn read_rows(rows: [Str]) -> MeterFile { read_text("meter,start,wh\n{rows.join("\n")}") }

// Returns a meter's intervals and readings, in order.
fn MeterFile.of(self, meter: Str) -> List<(Int, Int)> {
  readings = @meters.get(meter) else return []
  readings.map((at, wh) => (at, wh)).sorted()
}

test "rows may come in any order, and with any offset" {
  file = read_rows([
    "a,2027-01-06T00:30:00Z,-7",
    "b,2027-01-06T00:00:00Z,0",
    " a , 2027-01-06T01:15:00+01:00 , 5",
  ])
  expect file.of("a") == [(1, 5), (2, -7)] and file.of("b") == [(0, 0)]
  expect file.rejected_rows == 0
}

test "columns are found by name, in a file from a spreadsheet" {
  file = read_text("\u{feff}wh,volts,start,meter\r\n5,230,2027-01-06T00:00:00Z,\"a,1\"\r\n\r\n")
  expect file.of("a,1") == [(0, 5)] and file.rejected_rows == 0
}

test "other columns may share a name" {
  expect read_text("meter,start,flag,wh,flag\na,2027-01-06T00:00:00Z,x,5,y").of("a") == [(0, 5)]
}

test "other columns may be in Latin-1" {
  u_umlaut: [u8] = [0xfc]
  file = read_text(concat(["meter,start,wh,site\na,2027-01-06T00:00:00Z,5,M", u_umlaut, "hle\n"]))
  expect file.of("a") == [(0, 5)] and file.rejected_rows == 0
}

test "rows outside the window are ignored, and a blank is no reading" {
  file = read_rows([
    "a,2027-01-05T23:15:00Z,1",
    "a,2027-01-05T23:30:00Z,2",
    "a,2027-01-06T12:00:00Z,",
    "a,2027-01-07T00:15:00Z,3",
    "a,2027-01-07T00:30:00Z,4",
    "a,9999-12-31T23:45:00Z,5",
  ])
  expect file.of("a") == [(-2, 2), (97, 3)] and file.rejected_rows == 0
}

table BadRow | text: Str                                    | problem: RowProblem {
  short      | "a,2027-01-06T00:15:00Z"                     | :not_csv
  open_quote | "a,\"2027-01-06T00:15:00Z,5"                 | :not_csv
  no_offset  | "a,2027-01-06T00:15:00,5"                    | :bad_start
  early      | "a,2027-01-06T00:20:00Z,5"                   | :off_interval
  fraction   | "a,2027-01-06T00:15:00Z,1.5"                 | :bad_energy
  huge       | "a,2027-01-06T00:15:00Z,9223372036854775808" | :bad_energy
}

test "a bad row is counted, and the rows around it are kept" {
  bad = each(BadRow.all)
  file = read_rows(["a,2027-01-06T00:00:00Z,1", bad.text, "a,2027-01-06T00:30:00Z,3"])
  expect file.of("a") == [(0, 1), (2, 3)]
  expect file.rejected_rows == 1
  expect file.first_rejection == Rejection { line: 3, problem: bad.problem }
}

test "a line of over a megabyte is counted, even if it has an open quote" {
  file = read_rows(["a,\"{"x".repeat(1 << 20)}", "a,2027-01-06T00:30:00Z,3"])
  expect file.of("a") == [(2, 3)]
    and file.first_rejection == Rejection { line: 2, problem: :not_csv }
}

test "a repeated row counts once, and rows that disagree leave no reading" {
  five = "a,2027-01-06T00:00:00Z,5"
  expect read_rows([five, five]).of("a") == [(0, 5)]

  file = read_rows([five, "a,2027-01-06T00:00:00Z,6", five])
  expect file.of("a") == [] and file.first_rejection == Rejection { line: 3, problem: :conflict }
}

test "a meter that reports every five minutes doesn't pass a third of its energy as the whole" {
  rows: [Str] = ["a,2027-01-06T00:00:00Z,5", "a,2027-01-06T00:05:00Z,5", "a,2027-01-06T00:10:00Z,5"]
  expect read_rows(rows).of("a") == [] and read_rows(rows.reversed()).of("a") == []
}

test "a row off the quarter hour casts doubt even if it's blank" {
  file =
    read_rows(["a,2027-01-06T00:00:00Z,5", "a,2027-01-06T00:05:00Z,", "a,2027-01-06T00:10:00Z,"])
  expect file.of("a") == [] and file.rejected_rows == 2
}

test "a reading isn't trusted because the row that disputes it is broken or unfinished" {
  ending = each("1,500\n", "\"1500\n", "15")
  text = "meter,start,wh\na,2027-01-06T00:00:00Z,5\na,2027-01-06T00:00:00Z,{ending}"
  file = read_text(text)
  expect file.of("a") == [] and file.rejected_rows == 1
}

test "a damaged line's meter and time are found in any column, in quotes or not" {
  good = "start,wh,meter\r\n2027-01-06T00:00:00Z,5,a\r\n"
  damaged = each("2027-01-06T00:00:00Z,1\",a", `"2027-01-06T00:00:00Z","15","a`)
  expect read_text("{good}{damaged}\r\n").of("a") == []
}

test "the last row needs no line ending" {
  file = read_text("meter,start,wh\na,2027-01-06T00:00:00Z,12")
  expect file.of("a") == [(0, 12)] and file.rejected_rows == 0
}

test "a file without the header is refused" {
  text = each("", "<html>\n<body>", "meter,start\n", "meter,start,wh,wh\na,b,1,2\n")
  expect read_text(text) fails NoHeader {}
}

test "a file that lacks one column is refused" {
  expect read_text(
    each("start,wh\nb,1\n", "meter,wh\na,1\n", "meter,start\na,b\n")
  ) fails NoHeader {}
}

test "a file whose first line is damaged is refused, whatever comes later" {
  first = each<Text>(`me"ter,start,wh`, `"meter,start,wh`, "x".repeat((1 << 20) + 1))
  expect read_text("{first}\nmeter,start,wh\na,2027-01-06T00:00:00Z,5") fails NoHeader {}
}

test "a later header counts even if it's padded or damaged, or has no rows below it" {
  header = each(" meter , start , varh ", `"meter","start","varh`, `meter,start,wh,vo"lts`)
  expect read_rows(["a,2027-01-06T00:00:00Z,5", "", header]) fails SecondHeader { line: 4 }
}

test "a line isn't a header if it has a time, or lacks the cell meter or start" {
  line = each(
    "meter,2027-01-06T00:00:00Z,5,start",
    `meter,noon,5,"a,start,b"`,
    "meter,restart,5,x",
    "meters,start,5,x",
  )
  file = read_text("meter,start,wh,note\n{line}\na,2027-01-06T00:00:00Z,5,x")
  expect file.of("a") == [(0, 5)] and file.rejected_rows == 0
}

test "a line with a time isn't a header, even if it's damaged or the time is padded or quoted" {
  line = each(`meter,start,"2027-01-06T00:15:00Z`, `meter,start, "2027-01-06T00:15:00Z" `)
  file = read_rows([line, "a,2027-01-06T00:00:00Z,5"])
  expect file.of("a") == [(0, 5)]
    and file.first_rejection == Rejection { line: 2, problem: :not_csv }
}

test "a damaged line's meter and time are found despite a quote inside, or a megabyte before" {
  damaged =
    each<Text>(`M"1,2027-01-06T00:"00:00Z,7`, "{"x".repeat(1 << 20)},M1,2027-01-06T00:00:00Z")
  file = read_rows(["M1,2027-01-06T00:00:00Z,5", damaged])
  expect file.of("M1") == [] and file.rejected_rows == 1
}

test "a repeated header isn't a bad row of a meter that's called meter" {
  file = read_text("meter,start,wh\nmeter,start,wh\nmeter,2027-01-06T00:00:00Z,5", ids: ["meter"])
  expect file.of("meter") == [(0, 5)] and file.rejected_rows == 0
}

test "a file whose first header lacks a column is refused for that, whatever comes later" {
  expect read_text("{each("Readings", "meter,start,wh,wh")}\nmeter,start,wh\n") fails NoHeader {}
}

test "a damaged row costs no other meter its readings" (junk: List<u8>) {
  other = "m".repeat(junk.size + 1)  // This is too long for the junk to name.
  text = concat(["meter,start,wh\n", junk, "\n{other},2027-01-06T00:00:00Z,5\n"])
  file = read_text(text, ids: listed + [other]) catch SecondHeader(second) {
    // The junk may be a header, and not a row.
    line = junk.split('\n').list()[second.line - 2].replace("\"", "").replace("\u{feff}", "")
    cells = line.split(',').map(cell => cell.trim().utf8_lossy())
    expect cells.has("meter") and cells.has("start") and cells != ["meter", "start", "wh"]
    return
  }

  expect file.of(other) == [(0, 5)]
}

test "a header that only lacks wh is a second header too" {
  expect read_rows(["meter,start", "a,2027-01-06T00:00:00Z,5"]) fails SecondHeader { line: 2 }
}

test "a damaged row casts doubt on its own meter's reading in that interval" {
  file = read_rows(["a,2027-01-06T00:00:00Z,\u{0}", "a,2027-01-06T00:00:00Z,5"])
  expect file.of("a") == [] and file.first_rejection == Rejection { line: 2, problem: :bad_energy }
}

// ## A model, written from NOTES.md's rules on a gateway's file

// With so few meters, times and values, rows often repeat or disagree.
type Few = Int where 0 <= it <= 1
type Value = whole(Few) | blank | damaged(Damage)
data DrawnRow { meter: Few, at: Few, is_late: Bool, value: Value }

table Damage   | cell: [u8] {
  fraction     | "0.5"
  extra_cell   | "1,500"
  open_quote   | "\"1"
  stray_quote  | "1\""
  stray_return | "1\r5"
  not_utf8     | [0x31, 0xa0, 0x35]
}

fn DrawnRow.line(self) -> List<u8> {
  start = sample_day().start_of(@at) + if @is_late { 1s } else { 0s }
  wh = match @value {
    :whole(number) => concat(["{number}"])
    :blank => concat([""])
    :damaged(damage) => concat([damage.cell])
  }

  concat(["M{@meter},{start},", wh])
}

// A row that's on time and blank says nothing. There's a reading if the others are all on time and
// all give one whole number.
fn model_reading(rows: [DrawnRow], meter: Int, at: Int) -> Int? {
  said = rows
    .filter(row => row.meter == meter and row.at == at)
    .filter(row => row.is_late or row.value is not :blank)
  :whole(wh) = (try said.first()).value else return none
  if said.all(row => not row.is_late and row.value == :whole(wh)) { wh } else { none }
}

test "a file's readings match the model's, whatever the order of its rows" (
  rows: List<DrawnRow>,
  has_last_ending: Bool,
) {
  var text = concat(["meter,start,wh"])
  for row in rows { text.append(concat(["\n", row.line()])) }
  if has_last_ending { text.push('\n') }

  file = read_text(text)
  for meter in 0..2 {
    expect file.of("M{meter}")
      == [0, 1].filter_map(at => model_reading(rows, meter, at).map(wh => (at, wh)))
  }
}

type FewRows = List<DrawnRow> where it.size <= 4

// Each row is for a meter of its own, so none disagree. Padding makes a line too long to be a row.
test "each line that isn't a good row is counted, and the first is named" (
  rows: FewRows,
  padded: Few?,
) {
  var text = concat(["meter,start,wh\n"]), bad_lines = List<Int>()
  for number, row in rows {
    is_padded = padded == number
    text.append(concat([
      "{number}",
      row.line(),
      " ".repeat(if is_padded { 1 << 20 } else { 0 }),
      "\n",
    ]))
    if is_padded or row.is_late or row.value is :damaged(_) { bad_lines.push(number + 2) }
  }

  file = read_text(text, ids: List.filled_by(rows.size, number => "{number}M{rows[number].meter}"))
  expect file.rejected_rows == bad_lines.size and file.first_rejection?.line == bad_lines.first()
}

// A cell as any CSV writer would quote it. It has no line break, since a row is one line.
fn quoted(cell: [u8]) -> List<u8> {
  concat(["\"", cell.replace("\"", "\"\"").replace("\n", " "), "\""])
}

test "other columns change nothing, whatever their names, cells and places" (
  name: List<u8>,
  cell: List<u8>,
  has_other: [Bool; 4],
) {
  lines = [
    ["meter", "start", "wh"],
    ["a", "2027-01-06T00:00:00Z", "5"],
    ["a", "2027-01-06T00:15:00Z", "0.5"],
  ]

  var wide = List<u8>()
  for number, line in lines {
    var cells = line.map(text => quoted(text))
    for at in reverse 0..4 {
      if has_other[at] {
        cells.insert(at, quoted(if number == 0 { concat(["x", name]) } else { cell }))
      }
    }

    wide.append(concat([cells.join(","), "\n"]))
  }

  file = read_text(wide)
  expect file.of("a") == [(0, 5)] and file.rejected_rows == 1
  expect file.first_rejection == Rejection { line: 3, problem: :bad_energy }
}

// ## Lines that aren't CSV

const odd_ids: List<Text> = ["M1", "M12", "Oak Rd, 4, rear", "3/4\" main\""]

type OddId = Int where 0 <= it < 4
type Cell = meter(OddId) | start(at: Few, is_late: Bool) | other(OtherCell)

table OtherCell | text: Str {
  blank         | ""
  energy        | "1000"
  site          | "Elm St, 4"
  unlisted      | "M123"
  another_day   | "2027-01-09T00:00:00Z"
}

table Flaw    | text: Str {
  open_quote  | "\"1000"
  stray_quote | "10\"00"
  extra_cells | ",,,"
}

fn Cell.written(self, is_quoted: Bool) -> List<u8> {
  text: Text = match self {
    :meter(number) => odd_ids[number]
    :start(at, is_late) => "{sample_day().start_of(at) + if is_late { 5m } else { 0s }}"
    :other(other) => other.text
  }

  if is_quoted { quoted(text) } else { concat([" {text} "]) }
}

test "a line that isn't CSV takes away just the readings of its meters at its times" (
  cells: List<(Cell, Bool)>,
  flaw: Flaw,
  flaw_at: u8,
  is_first: Bool,
) {
  var written = cells.map(((cell, is_quoted)) => cell.written(is_quoted))
  written.insert(Int(flaw_at) % (cells.size + 1), concat([flaw.text]))
  damaged = concat([written.join(","), "\r\n"])

  var good = List<u8>()
  for id in odd_ids {
    for at in 0..2 {
      good.append(concat([quoted(id), ",{sample_day().start_of(at)},5\r\n"]))
    }
  }

  rows = if is_first { damaged + good } else { good + damaged }
  file = read_text(concat(["meter,start,wh\r\n", rows]), ids: odd_ids)
  expect file.rejected_rows == 1
  for number, id in odd_ids {
    is_named = cells.any(((cell, _)) => cell is :meter(named) and named == number)
    expect file.of(id) == [(0, 5), (1, 5)].filter(((at, _)) => {
      not (is_named and cells.any(((cell, _)) => cell is :start(given, _) and given == at))
    })
  }
}
