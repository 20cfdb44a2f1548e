// Tests that a Retry-After holds from one day of a run to the next.
import server/scenarios {
  Behavior, FakeResponse, Peers, checkpoint, run_command, set_peer_behavior,
}
import ./fake_servers { RestSeconds, Servers, Status, uploaded_dates }
import ./scene {
  PaceSeconds, add_setting, poll_times, set_pace, three_days, timed_run, with_elm_alone, with_tool,
}

with scenarios, Peers = Servers {}

const five_days = "config.json --date 2027-01-02 --through 2027-01-06"

fn keep_north_busy(seconds: Int) {
  headers: List<(Text, Text)> = [("retry-after", "{seconds}")]
  set_peer_behavior("north", Behavior { response: :status(429), headers })
}

test "a gateway that asks for an hour is asked once in a run, and every day is still uploaded" {
  with_tool(() => {
    keep_north_busy(3600)
    since = checkpoint()
    (run, took_ms) = timed_run(five_days)
    expect poll_times(since, "north").size == 1 and poll_times(since, "south").size == 5
    expect run.exit_code == 1 and uploaded_dates().size == 5 and took_ms < 6000
    expect run.stdout.count("gateway north: unreachable (it answered with status 429)\n") == 5

    // A new run starts afresh.
    expect run_command(five_days) == run and poll_times(since, "north").size == 2
  })
}

test "a Retry-After on a day's last attempt is waited out on the next day" {
  with_elm_alone(() => {
    keep_north_busy(5)
    since = checkpoint()
    expect run_command(five_days).exit_code == 1

    times = poll_times(since, "north")
    expect times.size == 5
    for at in 1..times.size { expect 5000 <= times[at] - times[at - 1] < 5100 }
  })
}

test "a gateway that isn't asked has the previous day's problem, even if that was in its file" {
  page = FakeResponse { headers: [("retry-after", "3600")], body: "<html>" }
  with_tool(() => {
    Peers.script("south", "2027-01-02", page)
    expect run_command(three_days).exit_code == 1

    south = Peers.uploads.values().map(upload => upload.decoded().gateways[1])
    expect south.map(day => day.status) == [:unreadable, :unreachable, :unreachable]
    expect south.all(day => day.problem == "its file lacks the columns meter, start and wh")
  })
}

type FewAttempts = Int where 1 <= it <= 3

test "whatever a gateway answers, it's asked as soon as its Retry-After allows, and no sooner" (
  answers: [(Status, RestSeconds?); 3],
  attempts: FewAttempts,
  pace: PaceSeconds,
) {
  dates: List<Text> = ["2027-01-02", "2027-01-03", "2027-01-04"]
  with_tool(() => {
    add_setting("\"attempts\": {attempts}")
    set_pace("south", 1s * pace)
    for day, (status, retry_after) in answers {
      Peers.behave("south", dates[day], :answers(status, retry_after))
    }

    since = checkpoint()
    var began = scenarios.now(), free_at = 0
    _ = run_command(three_days)
    expect uploaded_dates() == dates

    (north, posts) = (poll_times(since, "north"), since.outgoing_calls("POST"))
    south = Peers.uploads.values().map(upload => upload.decoded().gateways[1])
    all_attempts_ms = (30 + 60 + 2 * pace) * attempts * 1000
    for day, (status, retry_after) in answers {
      polls = poll_times(since, "south").filter(at => began < at <= posts[day].at)
      expect north[day] - began < 1100
      if polls.first() is some(first) {
        expect free_at - began < all_attempts_ms + 100
        expect first < max(free_at, began + pace * 1000) + 100
        expect (south[day].status is :fetched) == (status is :ok)
        if status is :busy | :failing | :unavailable and (retry_after else 0) <= 60 {
          expect polls.size == attempts
        }
      } else {
        expect free_at - began > all_attempts_ms - 100 and south[day].status is :unreachable
        expect south[day].problem == (south[day - 1].problem else "its Retry-After hasn't passed")
      }

      for at in polls {
        expect at >= free_at
        free_at = at + (retry_after else 0) * 1000
      }

      began = posts[day].at
    }
  })
}
