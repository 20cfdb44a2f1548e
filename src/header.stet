// Finds the columns in a file's first header, and recognizes a later header.
import csv
import time

// The file has no header, or its first one doesn't have meter, start and wh once each.
pub data NoHeader {}

pub data Row { meter: Str, start: Str, wh: Str }

// A file's first header: its names, and where the three columns that are used are.
pub type Header { names: List<Text>, meter_at: Int, start_at: Int, wh_at: Int }

pub fn Header.of(names: [Text]) -> Header fails NoHeader {
  Header {
    names: names.map(name => bare(name)),
    meter_at: only_place_of("meter", names),
    start_at: only_place_of("start", names),
    wh_at: only_place_of("wh", names),
  }
}

fn only_place_of(column: Str, names: [Text]) -> Int fails NoHeader {
  at = names.find_where(name => name == column) else fail NoHeader {}
  if names[at + 1..].any(name => name == column) { fail NoHeader {} }
  at
}

// `cells` has one for each of the header's columns.
pub fn Header.row_of(self, cells: [Text]) -> Row {
  from cells

  Row { meter: cells[@meter_at].trim(), start: cells[@start_at].trim(), wh: cells[@wh_at].trim() }
}

// Whether a later header has just these columns, in their order.
pub fn Header.has_names(self, names: [Text]) -> Bool { @names == names }

// Returns a later line's names if it's a header, which has the cells meter and start, and no time.
pub fn names_in(line: Str) -> List<Text>? {
  // This quick check rules out most rows, so that they aren't split twice.
  if not line.contains("start") { return none }

  // This one is part of the rule: a line with a time is no header, whatever its other cells say.
  if has_time(line) { return none }

  names = cells_of(line).map(cell => bare(cell))
  if names.has("meter") and names.has("start") { names } else { none }
}

const padding = ascii_set("\" \t\r")

// A time has no comma, so it's found without parsing the line, even in a damaged one.
fn has_time(line: Str) -> Bool {
  line.split(',').any(cell => time.parse(cell.trim_chars(padding)) is not none)
}

// A name may have a quoted comma, so the line is read as CSV, as the first header was. If it's
// damaged, its quotes can't be relied on, and every comma ends a cell.
fn cells_of(line: Str) -> List<Text> {
  rows = csv.rows(line, ',') catch _ { return line.split(',').map(cell => "{cell}") }
  rows.join([])
}

// Files that were joined together may each begin with a byte-order mark.
fn bare(name: Str) -> Text { name.replace("\u{feff}", "").trim_chars(padding) }
