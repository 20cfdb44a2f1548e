#!/usr/bin/env python3
# Runs the built program, $PROGRAM, over real sockets for the most days that a run may have, and
# then for each of those days alone. The clocks go back on one of them. One server plays the
# reporting server and two gateways, of which one asks for a wait of a second on every fifth day,
# and of hours on the last two.
import datetime
import time
import urllib.parse

import harness

FEEDERS, METERS = 10, 20
DATES = [f"2026-10-{day:02}" for day in range(1, 32)]
INTERVAL = datetime.timedelta(minutes=15)
RETRY_AFTER = {5: 1, 10: 1, 15: 1, 20: 1, 25: 1, 30: 36000, 31: 36000}
polls_of_busy = {}


def meter_file(start, end):
    """The readings differ from day to day, and each feeder's first meter has short gaps."""
    rows = ["meter,start,wh\n"]
    while start < end:
        at, clock = int(start.timestamp()) // 900, start.isoformat()
        for f in range(FEEDERS):
            rows.append(f"H{f},{clock},{METERS * (at % 101) + at % (f + 2)}\n")
            rows.extend(f"M{f}-{m},{clock},{at % 101}\n" for m in range(at % 7 < 2, METERS))
        start += INTERVAL
    return "".join(rows).encode()


class Gateways(harness.Handler):
    protocol_version = "HTTP/1.1"

    def handle(self):
        """It offers to keep each connection, but closes it just as a second request comes."""
        self.handle_one_request()
        self.rfile.read(1)

    def do_GET(self):
        url = urllib.parse.urlsplit(self.path)
        query = dict(urllib.parse.parse_qsl(url.query))
        start, end = (
            datetime.datetime.fromisoformat(query[key].replace("Z", "+00:00"))
            for key in ["from", "to"]
        )
        day, is_busy = (start + 48 * INTERVAL).day, url.path.startswith("/busy/")
        if is_busy:
            polls_of_busy[day] = time.monotonic()
        if is_busy and day in RETRY_AFTER:
            self.reply(429, headers={"Retry-After": RETRY_AFTER[day], "Content-Length": 0})
        else:
            self.reply(200, meter_file(start, end))


server = harness.Server(Gateways)
harness.write_config(
    "config.json",
    reports=server,
    gateways={"calm": server, "busy": server},
    pace=0.01,
    feeders=[
        harness.feeder(
            f"F{f}", ["calm", "busy"][f % 2], f"H{f}", [f"M{f}-{m}" for m in range(METERS)]
        )
        for f in range(FEEDERS)
    ],
    time_zone="Europe/Berlin",
    attempts=1,
)

together = harness.run("config.json", "--date", DATES[0], "--through", DATES[-1])
assert together.returncode == 1, together
assert [upload["date"] for upload in server.uploads] == DATES
assert list(polls_of_busy) == list(range(1, 31)), polls_of_busy
for day in range(1, 30):
    assert polls_of_busy[day + 1] - polls_of_busy[day] >= RETRY_AFTER.get(day, 0), day

alone = [harness.run("config.json", "--date", date) for date in DATES]
assert [each.returncode for each in alone] == [int(day in RETRY_AFTER) for day in range(1, 32)]
assert together.stdout == "".join(each.stdout for each in alone)
assert server.uploads[:len(DATES)] == server.uploads[len(DATES):]
