#!/usr/bin/env python3
# Runs the built program, $PROGRAM, over real sockets. One server plays the reporting server and
# four gateways: a busy one with 60,000 meters, one whose connection closes in the middle of a
# reading, one whose file is over the size limit, and one that is out of service.
import csv
import datetime
import io
import json
import time

import harness
from harness import feeder

FEEDERS, METERS = 120, 499
LAMP, LAMPS = {"wh": 2**63 - 1, "from": "18:00", "to": "06:00"}, 10_000
MIDNIGHT = datetime.datetime(2027, 1, 6)
STARTS = {
    at: (MIDNIGHT + datetime.timedelta(minutes=15 * at)).strftime("%Y-%m-%dT%H:%M:%SZ")
    for at in range(-4, 100)
}


def big_file():
    """Feeder f loses f + 1 Wh in intervals 10 and 20, but has a meter that is silent in 20."""
    rows = ["meter,start,wh\n"]
    for f in range(FEEDERS):
        for at, start in STARTS.items():
            lost = f + 1 if at in (10, 20) else 0
            rows.append(f"H{f},{start},{METERS * (100 + at) + lost}\n")
            rows.extend(f"M{f}-{m},{start},{100 + at}\n" for m in range(at == 20, METERS))
    return "".join(rows).encode()


BIG_FILE = big_file()
CUT_FILE = f"meter,start,wh\nH,{STARTS[0]},1200\nM,{STARTS[0]},12".encode()
polls_of_cut = []
polls_of_dead = []


class Gateways(harness.Handler):
    def do_GET(self):
        gateway = self.path.split("/")[1]
        if gateway == "big":
            self.reply(200, BIG_FILE)
        elif gateway == "cut":
            polls_of_cut.append(time.monotonic())
            self.reply(200, CUT_FILE, headers={})
        elif gateway == "huge":
            self.reply(200, headers={"Content-Length": (256 << 20) + 1})
        else:
            polls_of_dead.append(time.monotonic())
            self.reply(503)


server = harness.Server(Gateways)
harness.write_config(
    "config.json",
    reports=server,
    gateways=dict.fromkeys(["big", "cut", "huge", "dead"], server),
    pace=3,
    feeders=[
        feeder("cut", "cut", "H", ["M"]),
        *(
            feeder(f"F{f}", "big", f"H{f}", [f"M{f}-{m}" for m in range(METERS)])
            for f in range(FEEDERS)
        ),
        feeder("lit", "big", "H0", ["M0-1"], line_loss_percent=100, unmetered=[LAMP] * LAMPS),
        feeder("mute", "big", "H0", [f"X{m}" for m in range(METERS)]),
    ],
    attempts=2,
)

began = time.monotonic()
run = harness.run("config.json", "--date", "2027-01-06")
assert run.returncode == 1, run
assert "gateway dead: unreachable (it answered with status 503)" in run.stdout, run.stdout
assert "gateway cut: unreachable (its file was cut off)" in run.stdout, run.stdout
for polls in polls_of_cut, polls_of_dead:
    assert len(polls) == 2 and polls[0] - began >= 3 and polls[1] - polls[0] >= 3, polls

[upload] = server.uploads
assert upload["date"] == "2027-01-06"

report = json.loads(upload["report"])
assert [(each["status"], each["rejected_rows"]) for each in report["gateways"]] == [
    ("fetched", 0), ("unreachable", 0), ("unreachable", 0), ("unreachable", 0),
], report["gateways"]
assert [int(each["totals"]["loss_wh"]) for each in report["feeders"]] == [
    *range(FEEDERS + 1), 0, 0,
]
assert report["ranking"] == [f"F{f}" for f in reversed(range(FEEDERS))]
assert report["unchecked"] == ["cut", "mute"]

lit = report["feeders"][-2]["totals"]
assert int(lit["expected_wh"]) == int(lit["head_wh"]) + 48 * LAMPS * LAMP["wh"], lit
assert int(lit["expected_wh"]) + int(lit["unexplained_wh"]) == int(lit["balance_wh"]), lit

lines = [line for line in run.stdout.splitlines() if line.startswith("feeder ")]
assert [line.split(":")[0] for line in lines] == [
    f"feeder {name}" for name in [*report["ranking"], "cut", "mute", "lit"]
]
assert lines[FEEDERS:-1] == [
    "feeder cut: not checked, 0 estimated, 96 incomplete",
    "feeder mute: not checked, 0 estimated, 96 incomplete"
    " (silent: big/X0, big/X1, big/X2 and 496 more)",
], lines[FEEDERS:]

rows = list(csv.DictReader(io.StringIO(upload["intervals"])))
assert len(rows) == 96 * (FEEDERS + 3)
assert all(row["status"] == "incomplete" for row in rows[:96])
for number, row in enumerate(rows[96:96 * (FEEDERS + 1)]):
    f, at = divmod(number, 96)
    expected = {10: ("loss", f + 1), 20: ("estimated", f + 1)}.get(at, ("no_loss", 0))
    assert (row["status"], int(row["balance_wh"])) == expected, row
