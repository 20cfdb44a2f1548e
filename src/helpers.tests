import net
import tasks
import time
import tls { Tls }
import web
import zone
import ./config { Gateway }
import ./day { Day }
import ./gateway_call { Download }

// 2027-01-06 in UTC.
pub fn sample_day() -> Day {
  date = time.Date { year: 2027, month: 1, day: 6 }
  Day.of(date, zone.Zone.new_utc()) else panic("that's a day")
}

// Its meters are M0, M1 and M2.
pub fn gateway_named(name: config.Name) -> Gateway {
  meter_ids = Set<Text>.of(["M0", "M1", "M2"])
  Gateway { name, site: web.site("http://gateway.example"), time_between_requests: 1s, meter_ids }
}

pub fn download_of(rows: [Str]) -> Download { :file(concat(["meter,start,wh\n", rows.join("\n")])) }

// Makes each TLS handshake take this long.
pub data SlowTls { delay: Duration }

pub SlowTls is Tls {
  fn connect(
    self,
    c: net.Conn,
    name: net.Host,
    alpn: [Str],
    trust: tls.TrustStore?,
    identity: tls.Identity?,
  ) -> Tls.connect {
    if tasks.sleep(@delay) is not :woke { return :timed_out }
    Tls.connect(c, name, alpn, trust, identity)
  }

  forward load_identity,
    identity_from_pem,
    identity_with_same_key,
    release,
    load_trust,
    any_trust,
    any_roots,
    any_name,
    plus_system_roots,
    client_versions,
    server_versions,
    optional_client_certificate,
    share_session,
    hello,
    accept,
    server_certificates,
    sign_handshake,
    peer_names,
    peer_certificate,
    peer_chain,
    agreed,
    export_keying_material,
    ending
}

// Whole seconds, to which the tests add a fraction, so that no two limits are met at once.
pub type Seconds = Int where 0 <= it <= 60
