// What the modules' tests share.
import net
import tasks
import time
import tls { Tls }
import web
import zone
import ./balance { Rules }
import ./collection { Collection }
import ./config { Feeder, Gateway, Meter }
import ./day { Day, Window }
import ./gateway_call { Download }
import ./report { Documents }

// 2027-01-06 in UTC.
pub fn sample_day() -> Day {
  date = time.Date { year: 2027, month: 1, day: 6 }
  Day.of(date, zone.Zone.new_utc()) else panic("that's a day")
}

// The gateway is named after its address.
pub fn gateway_at(url: Url, time_between_requests: config.Wait = 1s) -> Gateway {
  Gateway { name: Str(url), site: web.site(url), time_between_requests, meter_ids: Set() }
}

// Reads meters that are written as in "north/H south/M".
pub fn meters_in(text: Str) -> List<Meter> {
  text.words().map(word => {
    (gateway, some(id)) = word.cut('/') else panic("that's a meter")
    Meter { gateway, id }
  })
}

// A row for one of the sample day's intervals.
pub fn row(id: Str, at: Int, wh: Str) -> Text { "{id},{sample_day().start_of(at)},{wh}" }

pub fn download_of(rows: [Text]) -> Download {
  :file(concat(["meter,start,wh\n", rows.join("\n")]))
}

const gateway_names: List<config.Name> = ["north", "south"]
const usual_ids: List<Text> = ["M0", "M1", "M2"]

// Collects the sample day. The first download is north's, and any second one is south's.
pub fn collect(downloads: [Download], margin: u8 = 0, meter_ids: [Text] = usual_ids) -> Collection {
  asked = gateway_names[..downloads.size].map(name => {
    Gateway { ..gateway_at("http://gateway.example"), name, meter_ids: Set.of(meter_ids) }
  })

  Collection.of(asked, downloads, Window { day: sample_day(), margin })
}

// Writes the sample day's documents, from downloads such as `collect` takes.
pub fn documents_of(
  feeders: [Feeder],
  downloads: [Download],
  rules: Rules,
  meter_ids: [Text] = usual_ids,
) -> Documents {
  report.write(feeders, collect(downloads, u8(rules.max_gap), meter_ids), sample_day(), rules)
}

// Makes each TLS handshake take this long.
pub data SlowTls { delay: Duration }

pub SlowTls is Tls {
  fn connect(
    self,
    c: net.Conn,
    name: net.Host,
    alpn: [Str],
    trust: tls.TrustStore?,
    identity: tls.Identity?,
  ) -> Tls.connect {
    if tasks.sleep(@delay) is not :woke { return :timed_out }
    Tls.connect(c, name, alpn, trust, identity)
  }

  forward load_identity,
    identity_from_pem,
    identity_with_same_key,
    release,
    load_trust,
    any_trust,
    any_roots,
    any_name,
    plus_system_roots,
    client_versions,
    server_versions,
    optional_client_certificate,
    share_session,
    hello,
    accept,
    server_certificates,
    sign_handshake,
    peer_names,
    peer_certificate,
    peer_chain,
    agreed,
    export_keying_material,
    ending
}

// Whole seconds, to which the tests add a fraction, so that no two limits are met at once.
pub type Seconds = Int where 0 <= it <= 60
