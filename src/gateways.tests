// These tests play the gateways on simulated sockets.
import client
import fake_net
import test_peers { Server, Step, response_steps, send, with_peers }
import ./helpers { sample_day }

with fake_net, Http = client.new_pool(quiet: true)

const patience = Patience { attempts: 3, timeout: 10s }

data Heard { port: Int, at_ms: Int, request: Text }
data Outcome { downloads: List<Download>, heard: List<Heard> }

fn gateway_at(url: Url, time_between_requests: config.Wait = 1s) -> Gateway {
  Gateway { name: "north", site: web.site(url), time_between_requests }
}

// Ports 80 and 81 accept connections. `answer` gets the port, and how many requests it has had.
fn play(gateways: [Gateway], answer: fn(Int, Int) -> List<Step>) -> Outcome {
  var heard = List<Heard>()
  run = with_peers(
    2h,
    [Server { port: 80 }, Server { port: 81 }],
    [],
    (event, received) => {
      request = test_peers.read_http_message(edit received) else return []
      heard.push(Heard { port: event.port, at_ms: event.at_ms, request })
      answer(event.port, heard.count(each => each.port == event.port))
    },
    () => fetch_all(gateways, Window { day: sample_day(), margin: 2 }, patience),
  )
  Outcome { downloads: run.result else panic("the fetches didn't end"), heard }
}

fn file(text: Str) -> Download { :file(copy text.bytes, false) }

fn raw_reply(text: Str) -> List<Step> { [send(0, text), Step { action: :close }] }

fn busy_for(seconds: Int) -> List<Step> {
  raw_reply("HTTP/1.1 429 Busy\r\nretry-after: {seconds}\r\ncontent-length: 0\r\n\r\n")
}

test "a gateway is asked once, for the day and its margin" {
  outcome = play([gateway_at("http://north:80/data")], (_, _) => response_steps(5, 200, "rows"))
  expect outcome.downloads == [file("rows")] and outcome.heard.size == 1
  expect outcome.heard[0].request.starts_with(
    "GET /data/intervals.csv?from=2027-01-05T23%3A30%3A00.000Z&to=2027-01-07T00%3A30%3A00.000Z "
  )
}

type Fault = silence | reset | short_body | error_500 | error_503

fn Fault.steps(self) -> List<Step> {
  match self {
    :silence => []
    :reset => [Step { action: :reset }]
    :short_body => raw_reply("HTTP/1.1 200 OK\r\ncontent-length: 9\r\n\r\nro")
    :error_500 => response_steps(0, 500, "")
    :error_503 => response_steps(0, 503, "")
  }
}

test "a gateway that recovers by the last attempt is fetched" {
  fault = each(Fault.all)
  outcome = play([gateway_at("http://north:80")], (_, count) => {
    if count < 3 { fault.steps() } else { response_steps(0, 200, "rows") }
  })

  expect outcome.downloads == [file("rows")]
}

test "a gateway that keeps failing gets every attempt, at its own pace, and is then unreachable" {
  fault = each(Fault.all)
  outcome = play([gateway_at("http://north:80", 5m)], (_, _) => fault.steps())
  expect outcome.downloads is [:unreachable(_)] and outcome.heard.size == 3
  for at in 1..3 {
    expect outcome.heard[at].at_ms - outcome.heard[at - 1].at_ms >= 300_000
  }
}

test "gateways are fetched at once, and a dead one doesn't delay or spoil the others" {
  gateways = [gateway_at("http://dead:80"), gateway_at("http://off:82"), gateway_at("http://up:81")]
  outcome =
    play(gateways, (port, _) => if port == 80 { [] } else { response_steps(0, 200, "rows") })
  expect outcome.downloads is [:unreachable(_), :unreachable(_), last] and last == file("rows")
  expect outcome.heard.any(each => each.port == 81 and each.at_ms < 1000)
}

test "an answer that a retry wouldn't change isn't retried, or taken for a file" {
  status = each(206, 301, 401, 404)
  outcome = play([gateway_at("http://north:80")], (_, _) => response_steps(0, status, "rows"))
  expect outcome.downloads == [:unreachable("it answered with status {status}")]
  expect outcome.heard.size == 1
}

test "a gateway's Retry-After is obeyed" {
  outcome = play([gateway_at("http://north:80")], (_, count) => {
    if count == 1 { busy_for(90) } else { response_steps(0, 200, "rows") }
  })

  expect outcome.downloads == [file("rows")] and outcome.heard[1].at_ms >= 90_000
}

test "a Retry-After of hours doesn't hold up the report" {
  outcome = play([gateway_at("http://north:80")], (_, _) => busy_for(36_000))
  expect outcome.downloads == [:unreachable("it answered with status 429")]
  expect outcome.heard.size == 1
}

test "a file that comes with no length may be cut off" {
  outcome = play([gateway_at("http://north:80")], (_, _) => raw_reply("HTTP/1.1 200 OK\r\n\r\nro"))
  expect outcome.downloads is [:file(_, true)]
}
