# Feeder Balance Reconciler
This command helps a loss analyst at an electricity distributor find the feeders that lose energy.
Each night it pulls a day of 15-minute meter readings from the substations' gateways, and fills short
gaps by linear interpolation. For each feeder and interval it works out the *balance*, which is the
energy that went in minus the energy that the customers' meters recorded. It allows for what each
feeder is expected to lose, and ranks the feeders by what's left. Then it uploads a report and a CSV
of the intervals to a reporting server. It flags a loss only where every reading is real, and never
where one was interpolated.

## Try it
This example balances one day for two feeders, elm and oak. Each has a *head* meter, which measures
what goes into it, and *downstream* meters, which measure what its customers use. The config is
example/config.json:

```json
{
  "report_url": "http://127.0.0.1:8470/balances",
  "max_gap_intervals": 4,
  "loss_threshold_wh": 50,
  "gateways": [{"name": "north", "url": "http://127.0.0.1:8470/north"}],
  "feeders": [
    {
      "name": "elm",
      "head": {"gateway": "north", "id": "H1"},
      "downstream": [{"gateway": "north", "id": "M1"}, {"gateway": "north", "id": "M2"}]
    },
    {
      "name": "oak",
      "head": {"gateway": "north", "id": "H2"},
      "downstream": [{"gateway": "north", "id": "M3"}]
    }
  ]
}
```

A small Python script stands in for the gateway and the reporting server, and stops once it has the
upload. Run these commands from the top of the checkout:

```sh
stet build
python3 example/stand_in.py &
tmp/main example/config.json --date 2027-01-06
```

After a second, the program prints a summary:

```text
Uploaded the report for 2027-01-06.
feeder elm: 300 Wh lost in 1 interval, 2 estimated, 0 incomplete
feeder oak: 0 Wh lost in 0 intervals, 0 estimated, 0 incomplete
```

The stand-in saves the report and the CSV in tmp/example. This command picks out the CSV's header and
the intervals that aren't ordinary:

```sh
grep -v no_loss tmp/example/intervals.csv | cut -d , -f 1-6
```

```text
feeder,start,status,head_wh,downstream_wh,balance_wh
elm,2027-01-06T03:00:00.000Z,estimated,1000,1010,-10
elm,2027-01-06T03:15:00.000Z,estimated,1000,1020,-20
elm,2027-01-06T18:00:00.000Z,loss,1300,1000,300
```

Meter M2 has no readings at 03:00 and 03:15. It read 400 Wh before that gap and 430 Wh after it, so
the gap was filled with 410 and 420. Those two intervals are *estimated*, and can never be losses.
At 18:00 every reading is real, and 300 Wh more went into elm than its meters recorded. That's above
the config's threshold of 50, so it's a *loss*. A gap of over four intervals wouldn't have been
filled, and its intervals would be *incomplete*.

## Running it every night
Write a config for your own gateways and feeders, make a release, and run that:

    stet release -o out/feeder-balance
    out/feeder-balance config.json                    # yesterday
    out/feeder-balance config.json --date 2027-01-06
    out/feeder-balance config.json --date 2027-01-02 --through 2027-01-06

Keep the `stet-tls-…` file from `out/` beside the program. Without it a run exits with 101, even over
http.

The exit code is 0 if the report was uploaded and every gateway's file was fetched. The
[reference](#reference) has the other codes, and every setting.

**Running an old day again can replace a good report with an empty one.** A run uploads its report
even if a gateway is down or no longer keeps that day, and the server should keep the latest report
for each date. With `--through`, one command can do that to a whole month. If the gateway sends a
file with only a header, the exit code is still 0.

### What can show a false loss
The program trusts each row that looks right, so these five inputs can show a loss that didn't
happen. Rule them out before you send a crew.
- **A cell has a line break.** A row is one line, so that a stray quote can't swallow the rows after
  it. A line break makes a bad row, even in a quoted cell, and a line inside that cell that looks
  like a row is read as one.
- **The columns change in a way that can't be seen.** A file with a second, different header is
  refused. But that rule can't see a header that spells `meter` or `start` another way, as `Meter` or
  `id`, or one that's on the same line as a row, or columns that change with no header. The rows
  below are then read by the first header, so volts could be taken for energy.
- **The last line is half written.** A file that comes with a length or in chunks needs no last line
  ending. If it's served while it's being written, and ends in `10` for `1000`, that's read as 10 Wh.
- **A meter reports hourly.** That isn't noticed, and each of its readings counts as one interval's.
  A head that does so seems to lose three quarters of each hour's energy.
- **A gateway makes its own estimates.** Every reading in a file counts as real, whatever another
  column says about its quality. So a gateway has to leave its estimates out.

## What's proved, and what's only tested
Stet's compiler proves the rules below for every input. In short, it proves that no loss rests on an
interpolated reading, that only short gaps are filled, that the sums are exact, and that no report is
uploaded before every gateway has been fetched or marked unreachable. Reading the config, splitting a
file into rows, the retries and the summary are only tested. To check it all, run
`stet prove --thorough` and then `stet test --thorough --scripts`.

These are proved of the balances, for any readings:
- An interval is a loss exactly when the head and every downstream meter have a real reading there,
  and their balance, less the expected energy, is above the threshold. Any other interval whose
  readings are all real is `no_loss`. Only those two kinds go into a day's totals.
- A gap is filled exactly when it has a reading on each side and is no longer than the limit. Each
  filled value lies between those two, within half a watt-hour of the line that joins them. A real
  reading is never changed.
- An interval has a balance unless a meter is in an unfilled gap. The balance is exactly the head's
  energy minus the downstream sum, and is exactly expected plus unexplained. None of these can
  overflow, and neither can a day's totals.
- Expected energy is the feeder's own percentage of the head's energy, ignoring the sign and rounded
  up, plus each of its loads that's on by the local clock as the interval starts. It's never
  negative, and it's 0 with a percentage of 0 and no loads.
- Expected energy can turn a `loss` into `no_loss`, and changes no other status and no balance.

These are proved of the report:
- A meter's readings are the ones read under its id from the file that its own gateway just sent. If
  no file came, it has none.
- Each feeder's losses, counts and totals are those of its own meters' intervals, and no loss is left
  out. The CSV has one row for each of those intervals, in order, and no other.
- The report lists every gap of a feeder's meters, and nothing that isn't one. Each is whole, as far
  as it lies in the day, and is called filled exactly when it was.
- The ranking names each feeder with a loss once, and no other, largest `loss_wh` first and ties in
  the config's order. `unchecked` names just the feeders with no interval whose readings are all
  real, in the config's order.
- The report names every gateway, and calls it unreachable exactly when no file came. It calls it
  fetched exactly when its file wasn't refused, and either gives a listed meter a reading or has no
  rejected row. A file that's refused gives no readings. Refusing a file for its headers, and
  counting its rejected rows, are only tested.
- A day's report and CSV depend only on the config, the date and the files, so the same files give
  the same ones whether or not the day is run alone.

These are proved of a run:
- A config that's accepted has no two gateways or feeders with one name, and no feeder with a meter
  twice or at an unknown gateway. Every feeder's meters are looked for in their gateway's file.
- No gateway is polled and no report is made unless the config has a feeder and the day has begun.
  A run that exits with 2 has sent nothing.
- A gateway's first request waits until its time between requests has passed since the run began,
  and on each later day, since the day before ended. The waits between its retries are only tested.
- Once a Retry-After has been noted, neither the day's next attempt nor a day that it's carried to
  asks the gateway before it has passed. A gateway goes unasked for a day exactly when more of it is
  left than its attempts may take. Noting a Retry-After, carrying it from day to day, and working out
  the time that the attempts may take are only tested.
- A day's upload begins only once every gateway has sent its file or been marked unreachable.
- The post goes to the config's server, and has that day's date, report and CSV. A run uploads a day
  at most once, not counting retries, under a key that's drawn at random for it. The upload counts as
  done exactly when the server accepted it and wasn't seen to leave part of it unread.
- Days are uploaded from `--date` on, oldest first, with none skipped or done twice, none past
  `--through`, and none after an upload that failed or wasn't confirmed.
- If its command line was accepted, a run that exits with 0 or 1 has uploaded every day that was asked
  for. It's 1 exactly when one of those reports calls a gateway unreachable or unreadable.

These are proved of a gateway's file:
- A row can only give a reading to the meter that it names, in the interval that starts at its time,
  with its own value.
- A good row's reading is kept, unless that meter has a bad row in the same interval, which then has
  no reading. Here a row is bad if it's off the quarter hour, has a `wh` that's neither blank nor a
  whole number, or disagrees with another row. It spoils no other meter or interval.
- A line that isn't CSV can only take readings away.
- The check for a cut-off file passes one with neither a length nor chunks only if it ends with a line
  ending. That every attempt is checked is only tested.

The proofs have these limits:
- They begin at a file's rows. Splitting a file into rows and cells, passing each row on, and finding
  the meters and times in a line that isn't CSV are only tested.
- They end where a request is handed to the HTTP client. They don't say how many attempts a gateway
  gets or how long each has, or that an upload succeeds.
- They take the options, the config's values, the time now and the time that the run began as given,
  and assume the claims of Stet's own libraries.

The rest is only tested:
- Tests cover reading the config, with its percentages and loads, refusing two gateways at one
  address, and finding the day in a time zone. A zone's clock changes come from the time zone data
  that's built into the program.
- Reading a meter file is compared with a plain model on generated rows, and so is the whole way from
  a file to the CSV. Generated files also test the count of rejected rows, and that other columns and
  unlisted meters change nothing. They test that a second header makes a file unreadable exactly when
  it differs, and which readings a line that isn't CSV takes away. A first header that lacks a
  column, and the words for a problem, have examples.
- Examples check the path and the times that a gateway is asked for, the CSV's header, the JSON's
  field names, and that a feeder's list of gaps has none twice.
- Retries are tested with every status from 201 to 599. The pace between attempts and between runs is
  tested with generated faults and slow connections. Tests also show that the first waits run side by
  side.
- A file is cut at each byte, to test that one that's cut off is retried and never read, and that
  other files are taken. A file that's cut off over https has no test.
- Tests check that a timeout is named, wherever the last attempt stalls. The limit on a TLS
  handshake, and when it's named, are tested with generated delays and against real https servers.
- Tests in six time zones check that a day is refused until just the moment that it begins.
- Examples check that a wrong command line exits with 2, that a run without `--date` balances
  yesterday, that `--through` is held to 1 to 31 days, and the day that a stopped run names.
- Runs of 3 days with generated faults, and one of 31 days, are compared with their days run alone.
  They show that one day's trouble, such as a dropped connection, costs the next day nothing but
  what's left of a Retry-After. Runs with generated statuses and waits test when each gateway is
  asked.
- A server that drops a repeated key tests that each upload's key is new, and that its retries share
  it.
- The summary, and the choice between exit codes 3 and 4, are tested against fake servers and
  simulated faults. That includes the summary's order, and which meters it calls silent.
- A script runs the example above, and compares what it prints with this page.

One rule is checked at run time. Looking up a meter whose gateway wasn't polled stops the program,
though the config's check leaves no such meter.

## Reference

### What a run prints
A run prints a line for each feeder, and one for each gateway that had a problem. The feeders with a
loss come first, worst first, then the unchecked, and then the rest in the config's order. These
lines are from a larger config than the example's:

    feeder elm: 300 Wh lost in 1 interval, 2 estimated, 0 incomplete
    feeder oak: not checked, 0 estimated, 96 incomplete (silent: north/H2, north/M7, south/M1 and 2 more)
    feeder ash: 0 Wh lost in 0 intervals, 0 estimated, 0 incomplete
    gateway east: unreachable (it answered with status 503)

A feeder is unchecked if it has no interval in which every reading is real. A meter is silent if its
gateway's file was fetched, but has no real reading for it within the day. An unchecked feeder's
first three are named, in the config's order with the head first.

| Exit code | Meaning |
|-|-|
| 0 | The report was uploaded, whether or not it has losses |
| 1 | It was uploaded, but a gateway was unreachable or its file was unreadable |
| 2 | The command line or the config is wrong, there are no feeders, or the day hasn't begun. Nothing was sent |
| 3 | It wasn't uploaded. Run it again with `--date` |
| 4 | The server didn't confirm the upload, so it may or may not have the report |
| 101, 141 | The summary couldn't be printed after the upload, or the pipe was closed. A bug gives 101 too |

### The config
The config is a JSON file like the example's. It needs `report_url`, `gateways` and `feeders`, and it
has these settings:

| Setting | Default | Meaning |
|-|-|-|
| `max_gap_intervals` | required | The longest gap that is filled, from 0 to 96 |
| `loss_threshold_wh` | 0 | Unexplained energy has to be above this to be a loss |
| `time_zone` | UTC | Where the day begins and ends, and the loads' clock. Times in the output are always UTC |
| `attempts` | 4 | How many times a gateway or the upload is tried, up to 255 |
| `timeout_seconds` | 30 | The most time for each attempt, including the whole transfer |
| a gateway's `seconds_between_requests` | 1 | The least time between two requests to it |
| a feeder's `line_loss_percent` | 0 | The share of the head's energy that its lines lose, from 0 to 100 in steps of 0.01 |
| a feeder's `unmetered` | none | Its loads that have no meter, such as street lights |

This feeder is expected to lose 4.35% in its lines, and feeds street lights and one constant load:

```json
{
  "name": "elm",
  "head": {"gateway": "north", "id": "H1"},
  "downstream": [{"gateway": "north", "id": "M1"}, {"gateway": "north", "id": "M2"}],
  "line_loss_percent": 4.35,
  "unmetered": [{"wh": 250, "from": "18:00", "to": "06:00"}, {"wh": 10}]
}
```

A load's `wh` is its energy per interval, a whole number of at least 0. Its `from` and `to` are
different quarter hours, from 00:00 to 23:45. It's on in each interval that starts, by the local
clock, at or after `from` and before `to`, across midnight if `to` is earlier. With neither, it's
always on.

An interval's **expected** energy is that percentage of the head's energy, ignoring the sign and
rounded up to a whole watt-hour, plus every load that's on. Its **unexplained** energy is the balance
minus that, and may be negative.

A day begins by the config's time zone, and one that's under way can be balanced.

### Several days
`--through` balances each day from `--date` through that one, oldest first. That's 1 to 31 days. Each
is done as if it had been run alone, with its own waits, attempts, report, CSV and upload, and its
summary is printed once it's uploaded.

Only a gateway's Retry-After holds into later days, even if it came on a day's last attempt. As each
day begins, what's left of it is waited out, if that's within the time that all of the gateway's
attempts may take. That wait takes nothing from those attempts, and delays no other gateway. If more
is left, the gateway isn't asked. It's unreachable for that day, with the previous day's problem, and
the day is still uploaded. A new run starts afresh.

When every day has been uploaded, the exit code is 1 if a gateway was unreachable or unreadable for
any of them, and otherwise 0. If a day's upload fails or isn't confirmed, the run stops with 3 or 4.
The earlier days stay uploaded, and the message ends with the day to start again from:

    feeder-balance: can't upload the report: … (stopped at 2027-01-04)

It exits with 2, and sends nothing, if `--through` isn't a date, comes without `--date`, is before
it or makes more than 31 days, or if any of the days would be refused alone. A closed pipe, as after
`| head`, ends the run with 141, so later days may not have been uploaded.

### A gateway's file
There's no sign-in, at a gateway or at the reporting server.

Each gateway gets `GET URL/intervals.csv?from=TIME&to=TIME`, which covers the day and
`max_gap_intervals` more on each side. It answers with CSV, in which `start` is an RFC 3339 time, and
`wh` is the interval's energy in whole watt-hours, negative for export:

    meter,start,wh
    H1,2027-01-06T00:00:00Z,1250

A file that has a rejected row, and gives no listed meter any reading, is unreadable. The report
still counts its rejected rows, and explains the first. A file with only a header is fetched.

A later line is a header if it has the cells `meter` and `start`, and no time. Unless it has just the
first header's columns, in their order, the file is unreadable, and its problem is "line N: a second
header differs from the first". A repeated header changes nothing, even after a byte-order mark.

A file that comes with neither a length nor chunks has to end with a line ending. If it doesn't, or
is empty, it counts as a broken connection: none of its rows is used, and it's retried like any other
failure. If the last attempt ends so, the gateway is unreachable, and its problem says "cut off".
Over http, a cut exactly at a line's end can't be seen. Over https, such a file is also refused
unless TLS is closed cleanly.

### The upload
The upload is one multipart POST to `report_url`, with an `Idempotency-Key` header and three parts:
- `date` is the day.
- `report` is JSON. It gives each gateway's `status` (`fetched`, `unreachable` or `unreadable`) and
  any `problem`. For each feeder it has counts of its `intervals`, its `totals`, its `losses`, and
  its meters' `gaps`, filled or not. Sums are strings of digits, so that no JSON reader rounds them.
  The totals are `head_wh`, `downstream_wh`, `balance_wh`, `expected_wh`, `unexplained_wh` and
  `loss_wh`, which adds up each loss's `unexplained_wh`. `ranking` names the feeders with a loss,
  largest `loss_wh` first, and ties in the config's order. `unchecked` names the unchecked ones.
- `intervals` is CSV, with a row for each feeder and interval. Its columns are `feeder`, `start`,
  `status`, `head_wh`, `downstream_wh`, `balance_wh`, `interpolated_meters`, `missing_meters`,
  `expected_wh` and `unexplained_wh`.

| An interval's status | Meaning |
|-|-|
| `loss` | Every reading is real, and the unexplained energy is above the threshold |
| `no_loss` | Every reading is real, and the unexplained energy isn't above the threshold |
| `estimated` | A value was interpolated. The energies are given, but it's never a loss |
| `incomplete` | A meter is in a gap that wasn't filled, so the energies are left blank |

### Waits and time limits
A run can't know when the last one polled, so its first request to each gateway waits until that
gateway's time between requests has passed since the run began. These waits run side by side, and
take nothing from a gateway's attempts or their time. Runs that overlap aren't paced against each
other, so let one end before you start the next.

If a gateway's last attempt ran out of time, its problem is "no whole answer within timeout_seconds".

All of a gateway's attempts for a day, with the waits between them, may take `attempts` times the sum
of `timeout_seconds`, a minute and twice its time between requests. By default that's 368 seconds.
So after a long Retry-After, a day's last attempt may get less than `timeout_seconds`. If it runs out
of time, its problem still names that setting.

Over https, a TLS handshake gets 25 seconds, or `timeout_seconds` if that's less, at gateways and the
reporting server alike. If a gateway's last attempt meets that limit before `timeout_seconds` is up,
its problem is "its TLS handshake took too long".

### Size and speed
These figures were measured by hand, and test/night.py runs a gateway with 60,000 meters.

With `max_gap_intervals` at 4, a gateway with 60,000 meters takes about 5 seconds and 530 MB. At 96,
its file is over the limit of 256 MiB. Every gateway's file is held in memory at once, so that adds
up over the gateways. A run with 30,000 small feeders takes about 3 seconds and 760 MB. Days add time
but not memory: 31 days of those 60,000 meters take about 145 seconds. A damaged line that names all
60,000 at every time takes half a second.

### Finding your way in the code
Start at src/main.stet, and then read src/reconciler.stet, which does one day's work in a few lines.
NOTES.md has the rules that must always hold, and the finer ones that this page leaves out.

| Job | Modules in src/ |
|-|-|
| Reading the command line and the config | `options`, `run_days`, `day`, `config` |
| Fetching the files | `gateways`, `gateway_call`, `attempts`, `retry_after`, `waiting` |
| Reading them | `collection`, `meter_file`, `file_lines`, `header`, `damaged_line` |
| Balancing | `gaps`, `expected`, `balance` |
| Reporting | `report`, `reporting_server`, `summary` |

A module's tests are beside it. Those in src/main.tests and src/runs/ run the whole program on a
simulated machine, and the scripts in test/ run the built program over real sockets.
