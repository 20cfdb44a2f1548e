import ./helpers { download_of, gateway_named, sample_day }

fn collect(north: Download, south: Download) -> Collection {
  asked = [gateway_named("north"), gateway_named("south")]
  Collection.of(asked, [north, south], Window { day: sample_day(), margin: 0 })
}

test "two gateways may use the same id for different meters" {
  collection =
    collect(download_of(["M1,2027-01-06T00:00:00Z,5"]), download_of(["M1,2027-01-06T00:15:00Z,7"]))
  expect collection.readings_of(Meter { gateway: "north", id: "M1" }) == Map.of_pairs([(0, 5)])
  expect collection.readings_of(Meter { gateway: "south", id: "M1" }) == Map.of_pairs([(1, 7)])
  expect collection.readings_of(Meter { gateway: "south", id: "M2" }).is_empty()
}

test "a gateway with no file, or one that isn't meter readings, is named with the reason" {
  collection = collect(:unreachable("timed out"), :file(copy "<html>".bytes))
  expect collection.gateways == [
    GatewayReport { name: "north", status: :unreachable, problem: "timed out" },
    GatewayReport {
      name: "south",
      status: :unreadable,
      problem: "its file lacks the columns meter, start and wh",
    },
  ]
  expect collection.readings_of(Meter { gateway: "north", id: "M1" }).is_empty()
}

test "rejected rows are counted, and the first is explained" {
  collection = collect(download_of([]), download_of(["M1,noon,5", "M1"]))
  expect collection.gateways == [
    GatewayReport { name: "north", status: :fetched },
    GatewayReport {
      name: "south",
      status: :fetched,
      rejected_rows: 2,
      problem: "line 2: start isn't an RFC 3339 time",
    },
  ]
}
