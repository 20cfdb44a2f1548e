// Reads a gateway's file, which is CSV with the columns meter, start and wh.
import time
import ./damaged_line
import ./day { Window }
import ./file_lines { SecondHeader }
import ./gaps { Readings }
import ./header { NoHeader, Row }

pub type MeterFile {
  // This has each meter that was asked for, even if it has no readings, and no other.
  pub readonly meters: Map<Text, Readings> = Map(),
  pub readonly rejected_rows: Int = 0,
  pub readonly first_rejection: Rejection? = none,
  // The intervals that a meter has a bad row for. None of its rows there can be trusted.
  doubted: Set<(Text, Int)> = Set(),
}
  claim every (meter, at) in @doubted { @reading(meter, at) is none }

spec fn MeterFile.reading(self, meter: Text, at: Int) -> Int? { (try @meters.get(meter)).get(at) }

// Whether this has the meters and the doubts of `earlier`, and each reading that isn't now doubted.
spec fn MeterFile.follows(self, earlier: MeterFile) -> Bool {
  (every id: Text { @meters.has(id) == earlier.meters.has(id) })
    and (every place in earlier.doubted { @doubted.has(place) })
    and every meter: Text, at: Int {
      if earlier.reading(meter, at) is some(wh) {
        @reading(meter, at) == some(wh) or @doubted.has((meter, at))
      }
    }
}

pub fn MeterFile.empty() -> MeterFile { MeterFile {} }

pub data Rejection { line: Int, problem: RowProblem }

pub table RowProblem | message: Str {
  not_csv            | "it isn't a CSV row with a cell for each column"
  bad_start          | "start isn't an RFC 3339 time"
  off_interval       | "start isn't the start of a 15-minute interval"
  bad_energy         | "wh isn't a whole number that fits in 64 bits"
  conflict           | "another row has a different reading for that meter and interval"
}

// Reads the rows of the meters in `ids`. A bad row is counted and left out, so that one faulty
// meter doesn't cost a whole substation's readings.
pub fn read(contents: [u8], ids: Set<Text>, window: Window) -> MeterFile
    fails NoHeader | SecondHeader {
  claim if succeeds {
    every id: Text { result.meters.has(id) == ids.has(id) }
  }

  var file = MeterFile.empty(), lines = file_lines.Reader.new()
  for id in ids { file.meters[id] = Map() }
  spellings = damaged_line.Spellings.of(ids)

  for line in contents.split('\n') {
    match lines.read(line) {
      :header_or_blank => {}
      :row => file.add(lines.row(), window) catch problem {
        file.reject(lines.line_number, problem)
      }
      :damaged => {
        file.reject(lines.line_number, :not_csv)
        file.doubt_damaged(damaged_line.mentions(line, spellings, window))
      }
    }
  }

  if not lines.has_header() { fail NoHeader {} }
  file
}

fn MeterFile.add(edit self, row: Row, window: Window) {
  // A reading only comes from a row that names its meter, the very start of its interval and its
  // value. No row changes a reading to another value.
  claim every meter: Text, at: Int {
    if @reading(meter, at) is some(wh) and (old self).reading(meter, at) != some(wh) {
      (old self).reading(meter, at) is none
        and meter == row.meter
        and time.parse(row.start) == some(window.day.start_of(at))
        and row.wh.to_int() == some(wh)
    }
  }

  // A good row's reading is kept, unless another row has cast doubt on it or disagrees.
  claim if time.parse(row.start) is some(moment) and row.wh.to_int() is some(value) {
    at = window.day.interval_containing(moment)
    if @meters.has(row.meter)
        and window.has(at)
        and moment == window.day.start_of(at)
        and not (old @doubted).has((row.meter, at)) {
      earlier = (old self).reading(row.meter, at) else value
      @reading(row.meter, at) == if earlier == value { some(value) } else { none }
    }
  }

  // A row casts doubt on the interval that its time is in, unless it's on time and either is blank
  // or has a whole number that no other row disputes.
  claim if time.parse(row.start) is some(moment) {
    at = window.day.interval_containing(moment)
    earlier = (old self).reading(row.meter, at)
    is_good = moment == window.day.start_of(at)
      and (row.wh.is_empty() or (row.wh.to_int() is some(value) and value == (earlier else value)))
    if @meters.has(row.meter) and window.has(at) {
      @doubted.has((row.meter, at)) == (not is_good or (old @doubted).has((row.meter, at)))
    }
  }

  // A row only bears on its own meter, in the interval that its time is in.
  claim every meter: Text, at: Int {
    is_own = meter == row.meter
      and time.parse(row.start) is some(moment)
      and window.day.interval_containing(moment) == at
    is_own
      or (@reading(meter, at) == (old self).reading(meter, at)
        and @doubted.has((meter, at)) == (old @doubted).has((meter, at)))
  }

  claim @follows(old self)

  edit readings = @meters.get(row.meter) else return
  start = time.parse(row.start) else fail RowProblem.bad_start
  at = window.day.interval_containing(start)
  is_on_interval = start == window.day.start_of(at)
  if not window.has(at) or (is_on_interval and row.wh.is_empty()) { return }

  wh = energy_of(row, is_on_interval, readings.get(at)) catch problem {
    @doubt(row.meter, at)
    fail problem
  }

  if not @doubted.has((row.meter, at)) { readings[at] = wh }
}

fn energy_of(row: Row, is_on_interval: Bool, earlier_wh: Int?) -> Int {
  if not is_on_interval { fail RowProblem.off_interval }
  wh = row.wh.to_int() else fail RowProblem.bad_energy
  if earlier_wh is some(earlier) and earlier != wh { fail RowProblem.conflict }
  wh
}

// A line that can't be taken as a row may still show which meters and intervals it was about.
fn MeterFile.doubt_damaged(edit self, mentioned: damaged_line.Mentions) {
  // It never gives a reading.
  claim every meter: Text, at: Int {
    @reading(meter, at) is none or (old self).reading(meter, at) is not none
  }

  claim @follows(old self)

  for meter in mentioned.meters {
    for at in mentioned.intervals { @doubt(meter, at) }
  }
}

fn MeterFile.doubt(edit self, meter: Str, at: Int) {
  edit readings = @meters.get(meter) else return
  _ = readings.swap_remove(at)
  @doubted.add((meter, at))
}

fn MeterFile.reject(edit self, line: Int, problem: RowProblem) {
  @rejected_rows += 1
  if @first_rejection is none { @first_rejection = Rejection { line, problem } }
}
