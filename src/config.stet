// Reads the analyst's config, and checks that its parts agree.
import json { Json }
import settings
import system
import time
import tzdata
import url as urls
import web
import zone
import ./balance { Rules, Threshold }
import ./expected { LineLoss, Load }
import ./gaps { MaxGap }

pub type Config {
  pub readonly reporting_server: web.Site,
  pub readonly time_zone: zone.Zone,
  pub readonly rules: Rules,
  pub readonly patience: Patience,
  pub readonly gateways: List<Gateway>,
  pub readonly feeders: List<Feeder>,
}
  claim not @feeders.is_empty()
  // No gateway's file can take another's place.
  claim have_own_names(@gateways)
  // A name in the ranking stands for one feeder.
  claim are_named_apart(@feeders)
  claim every feeder in @feeders { is_well_formed(feeder, @gateways) }
  // No feeder's meter is skipped when its gateway's file is read.
  claim every gateway in @gateways { lists_meters(gateway.meter_ids, gateway.name, @feeders) }

pub spec fn have_own_names(gateways: [Gateway]) -> Bool {
  every later, gateway in gateways {
    every earlier in 0..later { gateways[earlier].name != gateway.name }
  }
}

pub spec fn are_named_apart(feeders: [Feeder]) -> Bool {
  every later, feeder in feeders {
    every earlier in 0..later { feeders[earlier].name != feeder.name }
  }
}

// Whether each of a feeder's meters is at one of the gateways, and none is counted twice.
spec fn is_well_formed(feeder: Feeder, gateways: [Gateway]) -> Bool {
  meters = [feeder.head] + feeder.downstream
  every later, meter in meters {
    (any gateway in gateways { gateway.name == meter.gateway })
      and every earlier in 0..later { meters[earlier] != meter }
  }
}

// Whether `ids` has each of the feeders' meters at the gateway called `name`.
spec fn lists_meters(ids: Set<Text>, name: Text, feeders: [Feeder]) -> Bool {
  every feeder in feeders {
    every meter in [feeder.head] + feeder.downstream { meter.gateway != name or ids.has(meter.id) }
  }
}

// How often a server is tried, and how long it has to answer each time.
pub data Patience { attempts: Attempts, timeout: Wait }

pub const first_backoff = 2s
pub const longest_backoff = 1m

pub fn Patience.retry(self) -> web.Retry {
  web.Retry {
    max_attempts: @attempts,
    statuses: [408, 429, 500, 502, 503, 504],
    first_delay: first_backoff,
    max_delay: longest_backoff,
    budget: false,  // A budget would give a server fewer attempts than the config asks for.
  }
}

// Unless connecting has a limit of its own, a TLS handshake gets only 10 seconds. With one, it gets
// up to 25.
pub fn Patience.network(self) -> web.Network { web.Network { connect_timeout: @timeout } }

// `meter_ids` has the ids of its meters that are on a feeder.
pub data Gateway { name: Name, site: web.Site, time_between_requests: Wait, meter_ids: Set<Text> }

pub data Feeder {
  name: Name,
  head: Meter,
  downstream: Meters,
  line_loss: LineLoss = LineLoss {},
  unmetered: List<Load> = [],
}

pub Feeder is Json { line_loss as "line_loss_percent" }

// An id is only unique within its gateway.
pub data Meter is Json { gateway: Name, id: Name }

pub fn Feeder.meters(self) -> List<Meter> { [@head] + @downstream }

pub type Name = Text
  where not it.is_empty() and it == it.trim(), "can't be blank, or have spaces around it"

pub type Meters = List<Meter> where not it.is_empty(), "needs at least one meter"
pub type Attempts = u8 where it >= 1
pub type Wait = time.Seconds where 0s < it <= 24h, "must be above 0, and at most a day"

data ConfigFile is Json {
  report_url: system.Setting,
  time_zone: Text = "UTC",
  max_gap_intervals: MaxGap,
  loss_threshold_wh: Threshold = 0,
  attempts: Attempts = 4,
  timeout_seconds: Wait = 30s,
  gateways: List<GatewayEntry>,
  feeders: List<Feeder>,
}

data GatewayEntry is Json { name: Name, url: system.Setting, seconds_between_requests: Wait = 1s }

pub data Mistake { message: LogLine }

Mistake is Shown {
  fn text(self) -> LogLine { @message }
}

// Call this inside `settings.load`, which lets the file name the servers to connect to.
pub fn read(path: Path) -> Config fails Mistake {
  file = settings.read_json<ConfigFile>(path) catch e { fail Mistake { message: "{e}" } }
  meter_ids = ids_by_gateway(file.feeders.flat_map(feeder => feeder.meters()))
  gateways = file.gateways.map(entry => Gateway {
    name: entry.name,
    site: site_at(entry.url) else fail Mistake { message: "gateway {entry.name} has a bad url" },
    time_between_requests: entry.seconds_between_requests,
    meter_ids: meter_ids.get(entry.name) else Set(),
  })

  check_gateways(gateways)
  check_feeders(file.feeders, gateways)
  Config {
    reporting_server: site_at(file.report_url)
      else fail Mistake { message: "report_url is a bad url" },
    time_zone: tzdata.load(file.time_zone)
      else fail Mistake { message: "there's no time zone called {file.time_zone}" },
    rules: Rules { max_gap: file.max_gap_intervals, loss_threshold_wh: file.loss_threshold_wh },
    patience: Patience { attempts: file.attempts, timeout: file.timeout_seconds },
    gateways,
    feeders: file.feeders,
  }
}

fn ids_by_gateway(meters: [Meter]) -> Map<Text, Set<Text>> {
  claim every meter in meters { result.get(meter.gateway) is some(ids) and ids.has(meter.id) }

  var found = Map<Text, Set<Text>>()
  for meter in meters { found.get_or_insert(meter.gateway, Set()).add(meter.id) }
  found
}

fn site_at(url: system.Setting) -> web.Site? {
  web.site(try settings.parse_url(url)) catch _ { none }
}

fn check_gateways(gateways: [Gateway]) {
  claim if succeeds { have_own_names(gateways) }

  if first_repeat(gateways.map(gateway => gateway.name)) is some(name) {
    fail Mistake { message: "two gateways are called {name}" }
  }

  // One gateway under two names would be polled twice at once.
  if first_repeat(gateways.filter_map(gateway => plain_address(gateway.site))) is some(url) {
    fail Mistake { message: "two gateways are at {url}" }
  }
}

// Spells an address in one way, whatever its host's case, its escapes and its closing slash, and
// whether or not it names the default port.
fn plain_address(site: web.Site) -> Text? {
  address = try site.address_of("/")
  parts = urls.parse(address) else return address
  scheme = parts.normalized_scheme() else return address
  host = parts.normalized_host() else return address
  port = parts.port else if scheme == "https" { 443 } else { 80 }
  path = parts.path.trim_suffix("/")
  "{scheme}://{host}:{port}{path.percent_decode() else path}"
}

fn check_feeders(feeders: [Feeder], gateways: [Gateway]) {
  claim if succeeds { not feeders.is_empty() and are_named_apart(feeders) }
  claim if succeeds {
    every feeder in feeders { is_well_formed(feeder, gateways) }
  }

  if feeders.is_empty() { fail Mistake { message: "the config has no feeders" } }

  gateway_names = Set.of(gateways.map(gateway => gateway.name))
  if first_repeat(feeders.map(feeder => feeder.name)) is some(name) {
    fail Mistake { message: "two feeders are called {name}" }
  }

  for feeder in feeders {
    meters = feeder.meters()
    if first_repeat(meters) is some(meter) {
      fail Mistake { message: "feeder {feeder.name} has meter {meter.id} twice" }
    }

    if meters.first_where(meter => not gateway_names.has(meter.gateway)) is some(meter) {
      fail Mistake { message: "feeder {feeder.name} uses {meter.gateway}, which isn't a gateway" }
    }
  }
}

fn first_repeat<T: Key + Copy + Owned>(items: [T]) -> T? {
  claim (result is none) == every later, item in items {
    every earlier in 0..later { items[earlier] != item }
  }

  var seen = Set<T>()
  for item in items {
    if not seen.add(item) { return item }
  }

  none
}
