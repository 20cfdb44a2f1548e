// Plays the gateways and the reporting server, for the tests that run the whole program.
import json
import multipart
import time
import server/scenarios { FakeResponse, PeerRequest, Peers }
import ../report { Report }

with scenarios, Peers = Servers {}

// `uploads` has each accepted form, by its idempotency key. As a real server would, it drops a form
// whose key it has seen. `scripted` has what a server says about a date, in place of its usual
// reply.
pub shared type Servers {
  pub uploads: Map<Text, Upload> = Map(),
  pub scripted: Map<(Text, Text), FakeResponse> = Map(),
}

pub fn Servers.script(edit self, peer: Text, date: Text, reply: FakeResponse) {
  @scripted[(peer, date)] = reply
}

pub fn Servers.behave(edit self, gateway: Text, date: Text, conduct: Conduct) {
  match conduct.reply(date) {
    some(reply) => @script(gateway, date, reply)
    none => _ = @scripted.swap_remove((gateway, date))
  }
}

pub data Upload { date: Text, report: Text, intervals: Text }

pub Servers is Peers {
  fn respond(edit self, request: PeerRequest) -> FakeResponse {
    match request.route {
      ["GET", "intervals.csv"] => @scripted.get((request.peer, date_asked_for(request)))
        else FakeResponse { body: meter_file_for(request) }
      ["POST", "balances"] => {
        key = request.header("idempotency-key") else panic("an upload has a key")
        upload = upload_in(request) catch e { panic("a bad form: {e}") }
        if @scripted.get((request.peer, upload.date)) is some(reply) { return reply }
        if not @uploads.has(key) { @uploads[key] = upload }
        FakeResponse { status: 201 }
      }
      else => FakeResponse { status: 404 }
    }
  }
}

// The feeders balance, except that 50 Wh more goes into elm at noon, and 7 Wh more into oak at
// 13:00. North's M2 is silent for the two intervals around midnight.
fn meter_file_for(request: PeerRequest) -> Text {
  var start = time.parse(request.query.get("from") else "") else panic("a fetch has a start")
  end = time.parse(request.query.get("to") else "") else panic("a fetch has an end")
  var text = "meter,start,wh\n"
  while start < end {
    clock = "{start}"[11..16]
    if request.peer == "south" {
      text.add("M1,{start},200\n")
    } else {
      text.add("H1,{start},{if clock == "12:00" { 150 } else { 100 }}\nM1,{start},60\n")
      text.add("H2,{start},{if clock == "13:00" { 207 } else { 200 }}\n")
      if clock != "23:45" and clock != "00:00" { text.add("M2,{start},40\n") }
    }

    start += 15m
  }

  text
}

fn date_asked_for(request: PeerRequest) -> Text {
  start = time.parse(request.query.get("from") else "") else panic("a fetch has a start")
  "{time.date(start + 12h)}"
}

fn upload_in(request: PeerRequest) -> Upload {
  content_type = request.header("content-type") else panic("an upload has a type")
  form = multipart.read_with_files(content_type, request.body)
  date = form.fields.get("date") else panic("an upload has a date")
  expect form.files.map(file => (file.header.field_name, file.header.client_file_name))
    == [("report", "report-{date}.json"), ("intervals", "intervals-{date}.csv")]
  expect form.files.map(file => file.header.client_content_type) == ["application/json", "text/csv"]
  Upload {
    date,
    report: form.files[0].content.utf8_lossy(),
    intervals: form.files[1].content.utf8_lossy(),
  }
}

pub fn last_upload() -> Upload {
  Peers.uploads.values().last() else panic("nothing was uploaded")
}

pub fn uploaded_dates() -> List<Text> { Peers.uploads.values().map(upload => upload.date) }

pub fn Upload.decoded(self) -> Report { json.decode<Report>(@report) }

pub fn Upload.loss_rows(self) -> List<Text> {
  @intervals.lines().filter(row => row.contains(",loss,")).map(row => "{row}")
}

pub const elm_loss = "elm,2027-02-28T12:00:00.000Z,loss,150,100,50,0,0,0,50"
pub const oak_loss = "oak,2027-02-28T13:00:00.000Z,loss,207,200,7,0,0,0,7"

// ## What a gateway may do

// What a gateway does whenever it's asked for one day's file.
pub type Conduct =
  | as_usual
  | answers(status: Status, retry_after: RestSeconds?)  // Its file has only a header.
  | away_for_hours
  | dropping
  | silent
  | garbled
  | sparse(wh: i32)

pub table Status | code: Int {
  ok             | 200
  moved          | 301
  gone           | 404
  busy           | 429
  failing        | 500
  unavailable    | 503
}

pub type RestSeconds = Int where 0 <= it <= 600

fn Conduct.reply(self, date: Str) -> FakeResponse? {
  match self {
    :as_usual => none
    :answers(status, retry_after) => {
      var reply = FakeResponse { status: status.code, body: "meter,start,wh\n" }
      if retry_after is some(seconds) { reply.headers.push(("retry-after", "{seconds}")) }
      reply
    }
    :away_for_hours => FakeResponse { status: 503, headers: [("retry-after", "36000")] }
    :dropping => FakeResponse { status: 0 }
    :silent => FakeResponse { delay_ms: 40_000 }
    :garbled => FakeResponse { body: "<html>" }
    // In Berlin these two readings are next to midnight, so they'd close a gap if another day could
    // see them.
    :sparse(wh) => FakeResponse {
      body: "meter,start,wh\nM1,{date}T00:00:00+01:00,{wh}\nM1,{date}T23:30:00+01:00,{wh}\n",
    }
  }
}
