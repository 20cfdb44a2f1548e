#!/usr/bin/env python3
# Runs the built program, $PROGRAM, over real sockets for the most days that a run may have, and
# then for each of those days alone. The clocks go back on one of them. One server plays the
# reporting server and two gateways, of which one asks for a wait of a second on every fifth day,
# and of hours on the last two.
import datetime
import email
import http.server
import json
import os
import subprocess
import threading
import time
import urllib.parse

FEEDERS, METERS = 10, 20
DATES = [f"2026-10-{day:02}" for day in range(1, 32)]
INTERVAL = datetime.timedelta(minutes=15)
RETRY_AFTER = {5: 1, 10: 1, 15: 1, 20: 1, 25: 1, 30: 36000, 31: 36000}
polls_of_busy = {}
uploads = []


def meter_file(start, end):
    """The readings differ from day to day, and each feeder's first meter has short gaps."""
    rows = ["meter,start,wh\n"]
    while start < end:
        at, clock = int(start.timestamp()) // 900, start.isoformat()
        for f in range(FEEDERS):
            rows.append(f"H{f},{clock},{METERS * (at % 101) + at % (f + 2)}\n")
            rows.extend(f"M{f}-{m},{clock},{at % 101}\n" for m in range(at % 7 < 2, METERS))
        start += INTERVAL
    return "".join(rows).encode()


class Servers(http.server.BaseHTTPRequestHandler):
    protocol_version = "HTTP/1.1"

    def handle(self):
        """It offers to keep each connection, but closes it just as a second request comes."""
        self.handle_one_request()
        self.rfile.read(1)

    def do_GET(self):
        url = urllib.parse.urlsplit(self.path)
        query = dict(urllib.parse.parse_qsl(url.query))
        start, end = (
            datetime.datetime.fromisoformat(query[key].replace("Z", "+00:00"))
            for key in ["from", "to"]
        )
        day, is_busy = (start + 48 * INTERVAL).day, url.path.startswith("/busy/")
        if is_busy:
            polls_of_busy[day] = time.monotonic()
        if is_busy and day in RETRY_AFTER:
            self.reply(429, retry_after=RETRY_AFTER[day])
        else:
            self.reply(200, meter_file(start, end))

    def do_POST(self):
        body = self.rfile.read(int(self.headers["Content-Length"]))
        header = f"Content-Type: {self.headers['Content-Type']}\r\n\r\n".encode()
        parts = email.message_from_bytes(header + body).get_payload()
        uploads.append([part.get_payload(decode=True).decode() for part in parts])
        self.reply(201)

    def reply(self, status, body=b"", retry_after=None):
        self.send_response(status)
        if retry_after:
            self.send_header("Retry-After", str(retry_after))
        self.send_header("Content-Length", str(len(body)))
        self.end_headers()
        self.wfile.write(body)

    def log_message(self, *_):
        pass


def feeder(f):
    gateway = ["calm", "busy"][f % 2]
    meters = [{"gateway": gateway, "id": f"M{f}-{m}"} for m in range(METERS)]
    return {"name": f"F{f}", "head": {"gateway": gateway, "id": f"H{f}"}, "downstream": meters}


def run(*options):
    command = [os.environ["PROGRAM"], "config.json", *options]
    return subprocess.run(command, stdout=subprocess.PIPE, text=True, timeout=300)


server = http.server.ThreadingHTTPServer(("127.0.0.1", int(os.environ["PORT"])), Servers)
threading.Thread(target=server.serve_forever, daemon=True).start()
url = f"http://127.0.0.1:{server.server_port}"

with open("config.json", "w") as config:
    json.dump({
        "report_url": f"{url}/balances",
        "time_zone": "Europe/Berlin",
        "max_gap_intervals": 4,
        "attempts": 1,
        "gateways": [
            {"name": name, "url": f"{url}/{name}", "seconds_between_requests": 0.01}
            for name in ["calm", "busy"]
        ],
        "feeders": [feeder(f) for f in range(FEEDERS)],
    }, config)

together = run("--date", DATES[0], "--through", DATES[-1])
assert together.returncode == 1, together
assert [date for date, _, _ in uploads] == DATES
assert list(polls_of_busy) == list(range(1, 31)), polls_of_busy
for day in range(1, 30):
    assert polls_of_busy[day + 1] - polls_of_busy[day] >= RETRY_AFTER.get(day, 0), day

alone = [run("--date", date) for date in DATES]
assert [each.returncode for each in alone] == [int(day in RETRY_AFTER) for day in range(1, 32)]
assert together.stdout == "".join(each.stdout for each in alone)
assert uploads[:len(DATES)] == uploads[len(DATES):]
