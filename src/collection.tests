import ./helpers { collect, download_of, row, sample_day }

test "two gateways may use the same id for different meters" {
  collection = collect([download_of([row("M1", 0, "5")]), download_of([row("M1", 1, "7")])])
  expect collection.readings_of(Meter { gateway: "north", id: "M1" }) == Map.of_pairs([(0, 5)])
  expect collection.readings_of(Meter { gateway: "south", id: "M1" }) == Map.of_pairs([(1, 7)])
  expect collection.readings_of(Meter { gateway: "south", id: "M2" }).is_empty()
}

test "a gateway with no file, or one that isn't meter readings, is named with the reason" {
  collection = collect([:unreachable("timed out"), :file(copy "<html>".bytes)])
  expect collection.gateways == [
    GatewayReport { name: "north", status: :unreachable, problem: "timed out" },
    GatewayReport {
      name: "south",
      status: :unreadable,
      problem: "its file lacks the columns meter, start and wh",
    },
  ]
  expect collection.readings_of(Meter { gateway: "north", id: "M1" }).is_empty()
}

test "rejected rows are counted, and the first is explained" {
  collection = collect([download_of([]), download_of(["M1,noon,5", "M1", row("M2", 0, "5")])])
  expect collection.gateways == [
    GatewayReport { name: "north", status: :fetched },
    GatewayReport {
      name: "south",
      status: :fetched,
      rejected_rows: 2,
      problem: "line 2: start isn't an RFC 3339 time",
    },
  ]
}

// A row that follows one of M1's that's rejected.
table NextRow | text: Str                   | status: GatewayStatus {
  good        | "M2,2027-01-06T00:00:00Z,0" | :fetched
  in_margin   | "M2,2027-01-05T23:45:00Z,5" | :fetched
  blank       | "M2,2027-01-06T00:00:00Z,"  | :unreadable
  unlisted    | "X9,2027-01-06T00:00:00Z,5" | :unreadable
  another_day | "M2,2027-01-09T00:00:00Z,5" | :unreadable
  in_doubt    | "M1,2027-01-06T00:00:00Z,5" | :unreadable
}

test "a file with a rejected row is fetched only if a listed meter is left with a reading" {
  next = each(NextRow.all)
  download = download_of(["M1,2027-01-06T00:00:00Z,5.0", next.text])
  collection = collect([download], margin: 1)
  problem = "line 2: wh isn't a whole number that fits in 64 bits"
  expect collection.gateways
    == [GatewayReport { name: "north", status: next.status, rejected_rows: 1, problem }]
}

// ## Files of several tables

type Place = Int where 0 <= it <= 4

table Column | title: Str {
  wh         | "wh"
  varh       | "varh"
  volts      | "volts"
  site       | "site, town"
  unnamed    | ""
}

// How a table's columns differ from the first table's. Some changes turn out to change nothing.
type Change = same | swap(Place, Place) | rename(Place, Column) | add(Place, Column) | drop(Place)

data DrawnTable { change: Change, has_mark: Bool, is_quoted: Bool, has_returns: Bool }

// Every table keeps the columns meter and start.
fn Change.apply(self, first: [Text]) -> List<Text> {
  var columns = copy first
  match self {
    :same => {}
    :swap(one, other) => columns.swap(one, other)
    :add(at, column) => columns.insert(at, column.title)
    :rename(at, _) | :drop(at) if columns[at] is "meter" | "start" => {}
    :rename(at, column) => columns[at] = column.title
    :drop(at) => _ = columns.remove(at)
  }

  columns
}

// Its one row says that M1 used 5 Wh in the interval `at`, and has 230 in any other column.
fn DrawnTable.text(self, columns: [Text], at: Int) -> Text {
  cells = columns.map(column => match column {
    "meter" => "M1"
    "start" => "{sample_day().start_of(at)}"
    "wh" => "5"
    else => "230"
  })

  "{if @has_mark { "\u{feff}" } else { "" }}{@line(columns)}{@line(cells)}"
}

fn DrawnTable.line(self, cells: [Text]) -> Text {
  written = cells.map(cell => if @is_quoted or cell.has(',') { "\"{cell}\"" } else { cell })
  "{written.join(",")}{if @has_returns { "\r\n" } else { "\n" }}"
}

test "a file's tables are all read if they have the same columns, and otherwise none is" (
  swaps: List<(Place, Place)>,
  first: DrawnTable,
  later: List<DrawnTable>,
) {
  var columns: List<Text> = ["meter", "start", "wh", "volts", "site, town"]
  for (one, other) in swaps { columns.swap(one, other) }

  var text = first.text(columns, 0), readings = Map<Int, Int>.of_pairs([(0, 5)])
  for at, each in later {
    text.add(each.text(each.change.apply(columns), (at + 1) % 96))
    readings[(at + 1) % 96] = 5
  }

  collection = collect([:file(text.into_bytes()), download_of([])])
  kept = collection.readings_of(Meter { gateway: "north", id: "M1" })
  if later.find_where(each => each.change.apply(columns) != columns) is some(at) {
    problem = "line {2 * at + 3}: a second header differs from the first"
    expect kept.is_empty()
    expect collection.gateways[0] == GatewayReport { name: "north", status: :unreadable, problem }
  } else {
    expect kept == readings
    expect collection.gateways[0] == GatewayReport { name: "north", status: :fetched }
  }
}
