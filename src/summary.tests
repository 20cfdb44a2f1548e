import ./balance { Rules }
import ./config { Feeder }
import ./gateway_call { Download }
import ./helpers { documents_of, download_of, meters_in, row }

// `meters` has the head and then the others.
fn feeder_of(name: config.Name, meters: Str) -> Feeder {
  all = meters_in(meters)
  Feeder { name, head: all[0], downstream: copy all[1..] }
}

// A gap as long as the day is filled.
fn lines_for(feeders: [Feeder], north: Download, south: Download) -> List<Text> {
  rules = Rules { max_gap: 96, loss_threshold_wh: 0 }
  feeder_lines(documents_of(feeders, [north, south], rules).report)
}

test "the ranked feeders come first, then the unchecked, and then the rest" {
  feeders = [
    feeder_of("yew", "north/M0 north/M1"),
    feeder_of("oak", "north/M0 south/M0"),
    feeder_of("elm", "north/M1 north/M0"),
    feeder_of("ash", "north/M0 north/M2"),
    feeder_of("fir", "north/M2 north/M0"),
    feeder_of("box", "south/M1 south/M0"),
  ]
  north = download_of([row("M0", 0, "0"), row("M1", 0, "9"), row("M2", 0, "10")])
  expect lines_for(feeders, north, :unreachable("timed out")) == [
    "feeder fir: 10 Wh lost in 1 interval, 0 estimated, 95 incomplete",
    "feeder elm: 9 Wh lost in 1 interval, 0 estimated, 95 incomplete",
    "feeder oak: not checked, 0 estimated, 96 incomplete",
    "feeder box: not checked, 0 estimated, 96 incomplete",
    "feeder yew: 0 Wh lost in 0 intervals, 0 estimated, 95 incomplete",
    "feeder ash: 0 Wh lost in 0 intervals, 0 estimated, 95 incomplete",
  ]
}

test "the first three silent meters are named, from the head on, and any more are counted" {
  (meters, note) = each(
    ("south/M2 north/M0", "south/M2"),
    ("south/M2 north/M2 north/M0 north/M1", "south/M2, north/M2, north/M1"),
    ("north/M0 south/M2 north/M2 south/M0 north/M1", "south/M2, north/M2, south/M0 and 1 more"),
    ("north/M2 north/M1 south/M1 south/M0 south/M2", "north/M2, north/M1, south/M1 and 2 more"),
  )
  expect lines_for([feeder_of("oak", meters)], download_of([row("M0", 40, "1")]), download_of([]))
    == ["feeder oak: not checked, 0 estimated, 96 incomplete (silent: {note})"]
}

test "a meter isn't silent if its gateway is unreachable or unreadable" {
  all_rejected = download_of([row("M0", 5, "0.5")])
  south = each<Download>(:unreachable("timed out"), :file(copy "<html>".bytes), all_rejected)
  expect lines_for([feeder_of("oak", "south/M0 north/M0")], download_of([]), south)
    == ["feeder oak: not checked, 0 estimated, 96 incomplete (silent: north/M0)"]
}

test "only a real reading within the day keeps a meter from being silent" {
  oak = [feeder_of("oak", "north/M0 north/M1")]
  around =
    download_of([row("M0", -1, "1"), row("M0", 96, "1"), row("M1", 0, "1"), row("M1", 95, "1")])
  expect lines_for(oak, around, download_of([]))
    == ["feeder oak: not checked, 96 estimated, 0 incomplete (silent: north/M0)"]

  unusable = download_of([row("M0", 5, ""), row("M1", 5, "0.5"), row("M2", 5, "1")])
  expect lines_for(oak, unusable, download_of([]))
    == ["feeder oak: not checked, 0 estimated, 96 incomplete (silent: north/M0, north/M1)"]

  apart = download_of([row("M0", 0, "1"), row("M1", 95, "1")])
  expect lines_for(oak, apart, download_of([]))
    == ["feeder oak: not checked, 0 estimated, 96 incomplete"]
}
