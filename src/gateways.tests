// These tests play the gateways on simulated sockets. They go through `fetch_all`, so they cover
// gateway_call, attempts and retry_after too.
import client
import fake_net
import test_peers { Server, Step, response_steps, send, with_peers }
import tls { Tls }
import ./collection { GatewayReport }
import ./helpers { Seconds, SlowTls, gateway_at, sample_day }

with fake_net, Http = client.new_pool(quiet: true)

data Heard { port: Int, at_ms: Int, request: Text }
data Outcome { downloads: List<Download>, heard: List<Heard> }

// Ports 80 and 81 accept connections. `answer` gets the port, and how many requests it has had.
fn play(gateways: [Gateway], answer: fn(Int, Int) -> List<Step>) -> Outcome {
  play_with(Setup {}, gateways, answer)
}

// `dials` says how each attempt to connect to port 80 goes, and the last one repeats.
data Setup {
  patience: Patience = Patience { attempts: 3, timeout: 10s },
  dials: List<fake_net.ConnectOutcome> = [],
  days: Int = 1,
}

fn play_with(setup: Setup, gateways: [Gateway], answer: fn(Int, Int) -> List<Step>) -> Outcome {
  window = Window { day: sample_day(), margin: 2 }
  var heard = List<Heard>()

  // With no problem to repeat, a day on which a gateway isn't asked can be told from the others.
  no_problems = gateways.map(gateway => GatewayReport { name: gateway.name, status: :fetched })
  run = with_peers(
    24h * 7,
    [Server { port: 80, dials: setup.dials }, Server { port: 81 }],
    [],
    (event, received) => {
      request = test_peers.read_http_message(edit received) else return []
      heard.push(Heard { port: event.port, at_ms: event.at_ms, request })
      answer(event.port, heard.count(each => each.port == event.port))
    },
    () => {
      var holds: Holds = Map(), downloads = List<Download>()
      for _ in 0..setup.days {
        round = fetch_all(gateways, window, setup.patience, Clock.monotonic(), holds)
        holds = retry_after.holds_after(round.retry_times, no_problems)
        downloads.append(round.downloads)
      }

      downloads
    },
  )
  Outcome { downloads: run.result else panic("the fetches didn't end"), heard }
}

// Returns the time from each request to the next.
fn Outcome.pauses_ms(self) -> List<Int> {
  List.filled_by(@heard.size - 1, at => @heard[at + 1].at_ms - @heard[at].at_ms)
}

fn file(text: Str) -> Download { :file(copy text.bytes) }

fn raw_reply(text: Str) -> List<Step> { [send(0, text), Step { action: :close }] }

fn busy_for(seconds: Int) -> List<Step> {
  raw_reply("HTTP/1.1 429 Busy\r\nretry-after: {seconds}\r\ncontent-length: 0\r\n\r\n")
}

test "a gateway is asked once, for the day and its margin" {
  outcome = play([gateway_at("http://north:80/data")], (_, _) => response_steps(5, 200, "rows"))
  expect outcome.downloads == [file("rows")] and outcome.heard.size == 1
  expect outcome.heard[0].request.starts_with(
    "GET /data/intervals.csv?from=2027-01-05T23%3A30%3A00.000Z&to=2027-01-07T00%3A30%3A00.000Z "
  )
}

type Fault = silence | reset | short_body | error_500 | error_503 | busy | busy_for_a_second

fn Fault.steps(self) -> List<Step> {
  match self {
    :silence => []
    :reset => [Step { action: :reset }]
    :short_body => raw_reply("HTTP/1.1 200 OK\r\ncontent-length: 9\r\n\r\nro")
    :error_500 => response_steps(0, 500, "")
    :error_503 => response_steps(0, 503, "")
    :busy => response_steps(0, 429, "")
    :busy_for_a_second => busy_for(1)
  }
}

test "a gateway that recovers by the last attempt is fetched" {
  fault = each(Fault.all)
  outcome = play([gateway_at("http://north:80")], (_, count) => {
    if count < 3 { fault.steps() } else { response_steps(0, 200, "rows") }
  })

  expect outcome.downloads == [file("rows")]
}

test "a gateway that keeps failing gets every attempt, at its own pace, and is then unreachable" {
  fault = each(Fault.all)
  outcome = play([gateway_at("http://north:80", 5m)], (_, _) => fault.steps())
  expect outcome.downloads is [:unreachable(_)] and outcome.heard.size == 3
  for at in 1..3 {
    expect outcome.heard[at].at_ms - outcome.heard[at - 1].at_ms >= 300_000
  }
}

test "gateways are fetched at once, and a dead one doesn't delay or spoil the others" {
  gateways = [gateway_at("http://dead:80"), gateway_at("http://off:82"), gateway_at("http://up:81")]
  outcome =
    play(gateways, (port, _) => if port == 80 { [] } else { response_steps(0, 200, "rows") })
  expect outcome.downloads is [:unreachable(_), :unreachable(_), last] and last == file("rows")
  expect outcome.heard.any(each => each.port == 81 and 1000 <= each.at_ms < 1050)
}

test "an answer that a retry wouldn't change isn't retried, or taken for a file" {
  status = each(206, 301, 401, 404)
  outcome = play([gateway_at("http://north:80")], (_, _) => response_steps(0, status, "rows"))
  expect outcome.downloads == [:unreachable("it answered with status {status}")]
  expect outcome.heard.size == 1
}

test "of the statuses from 201 to 599, just the six in NOTES.md are retried" {
  var retried = List<Int>()
  for status in 201..600 {
    outcome = play([gateway_at("http://north:80")], (_, _) => response_steps(0, status, ""))
    expect outcome.downloads == [:unreachable("it answered with status {status}")]
    expect outcome.heard.size is 1 | 3
    if outcome.heard.size == 3 { retried.push(status) }
  }

  expect retried == [408, 429, 500, 502, 503, 504]
}

test "a redirect isn't followed" {
  status = each(301, 302, 303, 307, 308)
  redirect = "HTTP/1.1 {status} Moved\r\nlocation: /moved.csv\r\ncontent-length: 0\r\n\r\n"
  outcome = play([gateway_at("http://north:80")], (_, _) => raw_reply(redirect))
  expect outcome.downloads is [:unreachable(_)] and outcome.heard.size == 1
}

test "the waits between attempts double from about 2 seconds up to a minute" {
  setup = Setup { patience: Patience { attempts: 9, timeout: 10s } }
  outcome = play_with(setup, [gateway_at("http://north:80")], (_, _) => response_steps(0, 500, ""))
  expect outcome.heard.size == 9

  for at, wait_ms in [2000, 4000, 8000, 16_000, 32_000, 60_000, 60_000, 60_000] {
    expect wait_ms <= outcome.pauses_ms()[at] <= wait_ms + 50
  }
}

test "a gateway gets every attempt, even if there are 255 and each one times out" {
  setup = Setup { patience: Patience { attempts: 255, timeout: 90s } }
  gateway = gateway_at("http://north:80", each(1s, 2m))
  expect play_with(setup, [gateway], (_, _) => []).heard.size == 255
}

test "many gateways that are failing at once each get every attempt, 64 at a time" {
  gateways = List.filled_by(70, at => gateway_at("http://north:80/{at}", 1ms))
  setup = Setup { patience: Patience { attempts: 5, timeout: 10s } }
  outcome = play_with(setup, gateways, (_, _) => response_steps(9000, 500, ""))
  expect outcome.heard.count(each => each.at_ms < 9000) == 64
  expect outcome.heard.size == 5 * 70 and outcome.downloads.size == 70
}

test "a gateway's first request waits for its own pace, and for no other gateway's" {
  slow = List.filled_by(70, at => gateway_at("http://slow:80/{at}", 1h))
  gateways = slow + [gateway_at("http://quick:81", 5s)]
  outcome = play(gateways, (_, _) => response_steps(0, 200, "rows"))
  expect outcome.heard.size == 71
  for each in outcome.heard {
    pace_ms = if each.port == 81 { 5000 } else { 3_600_000 }
    expect pace_ms <= each.at_ms < pace_ms + 50
  }
}

test "the first wait takes nothing from a gateway's attempts, or from their time" {
  outcome = play([gateway_at("http://north:80", 1h)], (_, count) => {
    if count < 3 { [] } else { response_steps(9900, 200, "rows") }
  })

  expect outcome.downloads == [file("rows")]
}

test "a gateway that drops a kept connection isn't asked again before its turn" {
  kept = send(0, "HTTP/1.1 500 Error\r\ncontent-length: 0\r\n\r\n")
  dropped = each(Step { action: :close }, Step { action: :reset })
  outcome = play([gateway_at("http://north:80", 1500ms)], (_, count) => {
    if count == 1 { [kept] } else { [dropped] }
  })

  expect outcome.heard.size == 3 and outcome.pauses_ms().all(pause => pause >= 1500)
}

test "a request that was slow to connect doesn't crowd the next one" {
  setup = Setup { dials: [:delay(7000), :delay(0)] }
  gateway = gateway_at("http://north:80", 10s)
  outcome = play_with(setup, [gateway], (_, _) => response_steps(0, 500, ""))
  expect outcome.heard.size == 3
  for pause in outcome.pauses_ms() { expect pause >= 10_000 }
}

type DialMs = Int where 0 <= it <= 9000
type PaceMs = Int where 1 <= it <= 600_000

test "however it fails and however long it takes to connect, a gateway's pace is kept" (
  attempts: [(DialMs, Fault); 5],
  pace_ms: PaceMs,
) {
  setup = Setup {
    patience: Patience { attempts: 5, timeout: 10s },
    dials: attempts.map(((dial_ms, _)) => fake_net.ConnectOutcome.delay(dial_ms)),
  }

  gateway = gateway_at("http://north:80", Duration.from_ms(pace_ms))
  outcome = play_with(setup, [gateway], (_, count) => attempts[count - 1].1.steps())
  expect outcome.downloads is [:unreachable(_)] and outcome.heard.size == 5
  for pause in outcome.pauses_ms() { expect pause >= pace_ms }
}

test "a gateway's Retry-After is obeyed" {
  outcome = play([gateway_at("http://north:80")], (_, count) => {
    if count == 1 { busy_for(90) } else { response_steps(0, 200, "rows") }
  })

  expect outcome.downloads == [file("rows")] and outcome.pauses_ms()[0] >= 90_000
}

test "a Retry-After of hours doesn't hold up the report" {
  outcome = play([gateway_at("http://north:80")], (_, _) => busy_for(36_000))
  expect outcome.downloads == [:unreachable("it answered with status 429")]
  expect outcome.heard.size == 1
}

fn without_length(text: Str) -> List<Step> { raw_reply("HTTP/1.1 200 OK\r\n\r\n{text}") }

test "a file with no length that stops in the middle of a line is asked for again" {
  whole = "meter,start,wh\n" + "M,2027-01-06T00:00:00Z,1200\n".repeat(192)
  outcome = play([gateway_at("http://north:80")], (_, count) => {
    without_length(if count == 1 { whole.first_bytes(15 + 96 * 28 + 25) } else { whole })
  })

  expect outcome.heard.size == 2
  expect outcome.downloads == [file(whole)]
}

// ## A Retry-After that's easy to miss

const not_asked: Download = :unreachable("its Retry-After hasn't passed")

// What follows a status and a Retry-After.
table Rest  | text: Str                                | is_closed: Bool {
  whole     | "content-length: 0\r\n\r\n"              | true
  broken    | "content-length: 9\r\n\r\nro"            | true
  stalled   | "content-length: 9\r\n\r\nro"            | false
  too_large | "content-length: 999999999999\r\n\r\nro" | true
}

test "an error's Retry-After holds whatever becomes of its body" {
  (status, rest, attempts) = (each(404, 429, 503), each(Rest.all), each<config.Attempts>(1, 2))
  text = "HTTP/1.1 {status} No\r\nretry-after: 3600\r\n{rest.text}"
  setup = Setup { patience: Patience { attempts, timeout: 10s }, days: 2 }
  outcome = play_with(setup, [gateway_at("http://north:80")], (_, _) => {
    if rest.is_closed { raw_reply(text) } else { [send(0, text)] }
  })

  problem = match rest {
    :whole => "it answered with status {status}"
    :broken =>
      "responded with {status}, but the connection was closed or broken before the body's end"
    :stalled => "no whole answer within timeout_seconds"
    :too_large => "responded with {status}, but its body is over the call's max_body"
  }

  expect outcome.heard.size == 1
  expect outcome.downloads == [:unreachable(problem), not_asked]
}

test "the Retry-After of a file that's cut off is obeyed" {
  cut_off: Download = :unreachable("its file was cut off")
  (seconds, requests, next_day) = each((30, 6, cut_off), (3600, 1, not_asked))
  outcome = play_with(Setup { days: 2 }, [gateway_at("http://north:80")], (_, _) => {
    raw_reply("HTTP/1.1 200 OK\r\nretry-after: {seconds}\r\n\r\nro")
  })

  expect outcome.downloads == [cut_off, next_day]
  expect outcome.heard.size == requests and outcome.pauses_ms().all(ms => 30_000 <= ms < 30_050)
}

// A day's two attempts may take just over 4 days.
test "a Retry-After of more than a day is waited out in full" {
  setup = Setup { patience: Patience { attempts: 2, timeout: 10s }, days: 2 }
  outcome = play_with(setup, [gateway_at("http://north:80", 24h)], (_, _) => busy_for(100_000))
  expect outcome.heard.size == 4
  expect outcome.pauses_ms().all(ms => 100_000_000 <= ms < 100_000_050)
}

test "a Retry-After that's a date, or beyond any clock, holds too" {
  value = each("Fri, 01 Jan 2100 00:00:00 GMT", "99999999999999999999999")
  outcome = play_with(Setup { days: 3 }, [gateway_at("http://north:80")], (_, _) => {
    raw_reply("HTTP/1.1 429 Busy\r\nretry-after: {value}\r\ncontent-length: 0\r\n\r\n")
  })

  expect outcome.heard.size == 1 and outcome.downloads.size == 3
}

// One attempt may take 72 seconds. The slow gateway keeps each day going for 10.
test "a gateway is asked again on the first day that little enough of its Retry-After is left" {
  (seconds, days_skipped) = each((80, 0), (82, 1), (102, 3))
  setup = Setup { patience: Patience { attempts: 1, timeout: 10s }, days: days_skipped + 2 }
  gateways = [gateway_at("http://north:80"), gateway_at("http://slow:81", 10s)]
  outcome = play_with(setup, gateways, (port, count) => {
    if port == 80 and count == 1 { busy_for(seconds) } else { response_steps(0, 200, "rows") }
  })

  [first, second] = outcome.heard.filter(each => each.port == 80) else panic("it's asked twice")
  expect seconds * 1000 <= second.at_ms - first.at_ms < seconds * 1000 + 50
  expect outcome.downloads.count(each => each is :unreachable(_)) == 1 + days_skipped
}

test "gateways that are waiting out a Retry-After hold up no other" {
  busy = List.filled_by(70, at => gateway_at("http://busy:80/{at}"))
  setup = Setup { patience: Patience { attempts: 1, timeout: 10s }, days: 2 }
  outcome = play_with(setup, busy + [gateway_at("http://quick:81")], (port, _) => {
    if port == 80 { busy_for(60) } else { response_steps(0, 200, "rows") }
  })

  expect outcome.heard.size == 2 * 71
  expect outcome.heard.all(each => each.port == 80 or each.at_ms < 2100)
}

// ## Where a file ends

const short_file = "wh\r\n12\n\n3\n"

type Framing = neither | length | chunks
type ByteCount = Int where 0 <= it <= short_file.size

// A reply with the first `size` bytes of `short_file`, which is all that its framing promises.
data Ending { framing: Framing, size: ByteCount }

fn Ending.body(self) -> Str { short_file.first_bytes(@size) }

fn Ending.steps(self) -> List<Step> {
  match @framing {
    :length => response_steps(0, 200, @body())
    :neither => without_length(@body())
    :chunks => {
      chunk = if @size == 0 { "" } else { "{@size.hex(1)}\r\n{@body()}\r\n" }
      raw_reply("HTTP/1.1 200 OK\r\ntransfer-encoding: chunked\r\n\r\n{chunk}0\r\n\r\n")
    }
  }
}

// The lines of `short_file` end after 4, 7, 8 and 10 bytes.
fn Ending.looks_whole(self) -> Bool { @framing is not :neither or @size is 4 | 7 | 8 | 10 }

test "a file is taken exactly when it looks whole, however it's framed and wherever it ends" {
  ending = Ending { framing: each(Framing.all), size: each(0..=short_file.size) }
  outcome = play([gateway_at("http://north:80")], (_, _) => ending.steps())
  if ending.looks_whole() {
    expect outcome.heard.size == 1
    expect outcome.downloads == [file(ending.body())]
  } else {
    expect outcome.heard.size == 3
    expect outcome.downloads is [:unreachable(problem)] and problem.contains("cut off")
  }
}

type Attempt = fault(Fault) | sends(Ending)

test "files that are cut off share their attempts and waits with every other failure" (
  attempts: [Attempt; 3],
) {
  outcome = play([gateway_at("http://north:80")], (_, count) => match attempts[count - 1] {
    :fault(fault) => fault.steps()
    :sends(ending) => ending.steps()
  })

  taken = attempts.find_where(attempt => attempt is :sends(ending) and ending.looks_whole())
  expect outcome.heard.size == 1 + (taken else 2)
  for at, pause in outcome.pauses_ms() {
    wait_ms = [2000, 4000][at] + if attempts[at] == :fault(:silence) { 10_000 } else { 0 }
    expect wait_ms - 50 <= pause <= wait_ms + 50
  }

  if taken is some(at) and attempts[at] is :sends(ending) {
    expect outcome.downloads == [file(ending.body())]
  } else {
    [:unreachable(problem)] = outcome.downloads else panic("no file looked whole")
    if attempts[2] is :sends(_) { expect problem.contains("cut off") }
  }
}

test "a file with no length whose connection is reset is cut off too" {
  steps = [send(0, "HTTP/1.1 200 OK\r\n\r\nwh\n1"), Step { after_ms: 5, action: :reset }]
  outcome = play([gateway_at("http://north:80")], (_, _) => copy steps)
  expect outcome.downloads == [:unreachable("its file was cut off")] and outcome.heard.size == 3
}

test "an error page with no length isn't taken for a file that's cut off" {
  outcome = play([gateway_at("http://north:80")], (_, _) => raw_reply("HTTP/1.1 404 No\r\n\r\nno"))
  expect outcome.downloads == [:unreachable("it answered with status 404")]
  expect outcome.heard.size == 1
}

// ## Running out of time

const out_of_time: Download = :unreachable("no whole answer within timeout_seconds")

// What a gateway sends before it goes quiet.
table Stall   | text: Str {
  at_once     | ""
  in_headers  | "HTTP/1.1 200 OK\r\ncontent-le"
  with_length | "HTTP/1.1 200 OK\r\ncontent-length: 9\r\n\r\nro"
  in_chunk    | "HTTP/1.1 200 OK\r\ntransfer-encoding: chunked\r\n\r\n9\r\nro"
  in_line     | "HTTP/1.1 200 OK\r\n\r\nro"
  after_line  | "HTTP/1.1 200 OK\r\n\r\nrows\n"
  in_redirect | "HTTP/1.1 301 Moved\r\ncontent-length: 9\r\n\r\nro"
  in_refusal  | "HTTP/1.1 404 No\r\ncontent-length: 9\r\n\r\nro"
  in_conflict | "HTTP/1.1 409 No\r\ncontent-length: 9\r\n\r\nro"
  in_error    | "HTTP/1.1 503 Busy\r\ncontent-length: 9\r\n\r\nro"
}

test "wherever the last attempt stalls, and whatever came before, the timeout is named" {
  (earlier, stall) = (each(Fault.all), each(Stall.all))
  outcome = play([gateway_at("http://north:80")], (_, count) => {
    if count < 3 { earlier.steps() } else { [send(0, stall.text)] }
  })

  expect outcome.downloads == [out_of_time] and outcome.heard.size == 3
}

test "if the last attempt can't connect in time, the timeout is named, whatever came before" {
  (earlier, first_dial) = (each(Fault.all), each(fake_net.ConnectOutcome.delay(0), :silent))
  setup = Setup { dials: [first_dial, :silent] }
  outcome = play_with(setup, [gateway_at("http://north:80")], (_, _) => earlier.steps())
  expect outcome.downloads == [out_of_time]
}

// The three attempts have 216 seconds in all, so this wait leaves the next one 6.
test "the timeout is named if a Retry-After left the last attempt only part of its time" {
  (stall, dial) = (each(Stall.all), each(fake_net.ConnectOutcome.delay(0), :silent))
  setup = Setup { dials: [:delay(0), dial] }
  outcome = play_with(setup, [gateway_at("http://north:80")], (_, count) => {
    if count == 1 { busy_for(210) } else { [send(0, stall.text)] }
  })

  expect outcome.downloads == [out_of_time]
}

test "an earlier timeout isn't named if the last attempt failed in some other way" {
  (fault, first_dial) = (each(Fault.all), each(fake_net.ConnectOutcome.delay(0), :silent))
  setup = Setup { dials: [first_dial, :delay(0)] }
  outcome = play_with(setup, [gateway_at("http://north:80")], (_, count) => {
    if count == 1 { [] } else { fault.steps() }
  })

  expect outcome.downloads is [:unreachable(_)]
  expect (outcome.downloads == [out_of_time]) == (fault is :silence)
}

test "if the last attempts are refused a connection, the problem is that of the last that connected" {
  fault = each(Fault.silence, :error_500)
  setup = Setup { dials: [:delay(0), :refused(:not_listening)] }
  outcome = play_with(setup, [gateway_at("http://north:80")], (_, _) => fault.steps())
  expect outcome.downloads
    == [if fault is :silence { out_of_time } else { :unreachable("it answered with status 500") }]
}

// ## Slow handshakes

const slow_handshake: Download = :unreachable("its TLS handshake took too long")

type DialSeconds = Int where 0 <= it <= 9

test "an attempt has all of its timeout, and a handshake 25 seconds of it" (
  dial: DialSeconds,
  handshake: Seconds,
  answer: Seconds,
  timeout: Seconds,
) {
  setup = Setup {
    patience: Patience { attempts: 2, timeout: 1s * timeout + 500ms },
    dials: [:delay(dial * 1000)],
  }

  expected = if handshake >= 25 and dial + 25 <= timeout {
    slow_handshake
  } else if handshake >= 25 or dial + handshake + answer > timeout {
    out_of_time
  } else {
    file("rows")
  }

  with Tls = SlowTls { delay: 1s * handshake + 200ms }, Http = client.new_pool(quiet: true) {
    outcome = play_with(setup, [gateway_at("https://north:80")], (_, _) => {
      response_steps(answer * 1000, 200, "rows")
    })

    expect outcome.downloads == [expected]
  }
}

// A connection that isn't answered is dialed again every 10 seconds.
test "only the last attempt's handshake is blamed, and never a connection that isn't answered" {
  (dials, expected) = each<(List<fake_net.ConnectOutcome>, Download)>(
    ([:silent, :silent, :silent, :delay(0)], slow_handshake),
    ([:delay(0), :silent], out_of_time),
  )
  setup = Setup { patience: Patience { attempts: 2, timeout: 30s }, dials }
  with Tls = SlowTls { delay: 1h }, Http = client.new_pool(quiet: true) {
    outcome = play_with(setup, [gateway_at("https://north:80")], (_, _) => [])
    expect outcome.downloads == [expected]
  }
}

// The two attempts have 364 seconds in all, so this wait leaves the second one 40.
test "a handshake isn't blamed for an attempt that a Retry-After left only part of its time" {
  setup = Setup { patience: Patience { attempts: 2, timeout: 120s }, dials: [:delay(0), :silent] }
  outcome = play_with(setup, [gateway_at("https://north:80")], (_, _) => busy_for(324))
  expect outcome.downloads == [out_of_time]
}
