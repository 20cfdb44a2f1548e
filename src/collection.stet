// Holds a night's readings, and what became of each gateway.
import json { Json }
import ./config { Gateway, Meter }
import ./day { Window }
import ./file_lines { SecondHeader }
import ./gaps { Readings }
import ./gateway_call { Download }
import ./header { NoHeader }
import ./meter_file { MeterFile }

pub type Collection { pub readonly gateways: List<GatewayReport>, files: Map<Text, MeterFile> }

pub data GatewayReport is Json {
  name: Text,
  status: GatewayStatus,
  rejected_rows: Int = 0,
  problem: Text? = none,
}

pub type GatewayStatus = fetched | unreachable | unreadable

// `downloads` has the outcome for each of `asked`, in the same order.
pub fn Collection.of(asked: [Gateway], downloads: [Download], window: Window) -> Collection {
  proved require downloads.size == asked.size and config.have_own_names(asked)

  // Every gateway is named, and is marked unreachable exactly when its file didn't come.
  claim result.gateways.size == asked.size
  claim every at, report in result.gateways {
    report.name == asked[at].name
      and (report.status is :unreachable) == (downloads[at] is :unreachable(_))
  }

  // It's called fetched exactly when its file is of use.
  claim every at, report in result.gateways {
    (report.status is :fetched) == is_usable(asked[at], downloads[at], window)
  }

  // Each gateway's readings are those in its own file.
  claim every at, gateway in asked { result.has_file(gateway, downloads[at], window) }

  var reports = List<GatewayReport>(), files = Map<Text, MeterFile>()
  for at, gateway in asked {
    (report, file) = open(gateway, downloads[at], window)
    reports.push(report)
    files[gateway.name] = file
  }

  Collection { gateways: reports, files }
}

// Whether the readings kept for `gateway` are those in `download`.
pub spec fn Collection.has_file(
  self,
  gateway: Gateway,
  download: Download,
  window: Window,
) -> Bool {
  @files.get(gateway.name) is some(file) and is_read_from(file, gateway, download, window)
}

spec fn is_read_from(
  file: MeterFile,
  gateway: Gateway,
  download: Download,
  window: Window,
) -> Bool {
  if download is :file(contents)
      and meter_file.read(contents, gateway.meter_ids, window) returns sent {
    identical(file, sent)
  } else {
    file.meters.is_empty()
  }
}

// Whether a file came and could be read, and has a reading of a listed meter or no bad row.
spec fn is_usable(gateway: Gateway, download: Download, window: Window) -> Bool {
  download is :file(contents)
    and meter_file.read(contents, gateway.meter_ids, window) returns sent
    and (sent.rejected_rows == 0 or any _, readings in sent.meters { readings.size > 0 })
}

fn open(gateway: Gateway, download: Download, window: Window) -> (GatewayReport, MeterFile) {
  claim result.0.name == gateway.name
  claim (result.0.status is :unreachable) == (download is :unreachable(_))
  claim (result.0.status is :fetched) == is_usable(gateway, download, window)
  claim is_read_from(result.1, gateway, download, window)

  name = gateway.name
  match download {
    :unreachable(reason) => without_file(name, :unreachable, reason)
    :file(contents) => {
      file = meter_file.read(contents, gateway.meter_ids, window) catch e {
        return without_file(name, :unreadable, match e {
          NoHeader(_) => "its file lacks the columns meter, start and wh"
          SecondHeader(second) => "line {second.line}: a second header differs from the first"
        })
      }

      problem = file.first_rejection.map(first => "line {first.line}: {first.problem.message}")
      is_useless = file.rejected_rows != 0 and file.meters.all((_, readings) => readings.is_empty())
      status: GatewayStatus = if is_useless { :unreadable } else { :fetched }
      (GatewayReport { name, status, rejected_rows: file.rejected_rows, problem }, file)
    }
  }
}

fn without_file(name: Str, status: GatewayStatus, problem: Str) -> (GatewayReport, MeterFile) {
  (GatewayReport { name, status, problem }, MeterFile.empty())
}

const no_readings: Readings = Map()

// What the file from a meter's own gateway has under that meter's id.
pub spec fn Collection.own_readings(self, meter: Meter) -> Readings {
  if @files.get(meter.gateway) is some(file) and file.meters.get(meter.id) is some(readings) {
    readings
  } else {
    no_readings
  }
}

// A meter has no readings if its gateway sent no file, or a file that doesn't mention it.
pub fn Collection.readings_of(self, meter: Meter) -> Readings {
  claim identical(result, @own_readings(meter))

  file = @files.get(meter.gateway) else panic("the config's meters are all at its gateways")
  file.meters.get(meter.id) else no_readings
}
