"""Plays the gateway and the reporting server of config.json, for the example in README.md.

It saves one upload in tmp/example, and then stops. If none comes, it stops after ten minutes.
"""
import json
import pathlib
import sys
import threading
import urllib.parse

PROJECT = pathlib.Path(__file__).resolve().parent.parent
sys.path.insert(0, str(PROJECT / "test"))
import harness

USUAL_WH = {"H1": 1000, "M1": 600, "M2": 400, "H2": 500, "M3": 500}
UNUSUAL_WH = {
    # M2 misses two readings, while its use climbs from 400 to 430.
    ("M2", "03:00"): "",
    ("M2", "03:15"): "",
    ("M2", "03:30"): 430,
    ("H1", "03:30"): 1030,
    # 300 Wh more goes into elm than its meters record.
    ("H1", "18:00"): 1300,
}
CLOCK_TIMES = [f"{hour:02}:{minute:02}" for hour in range(24) for minute in (0, 15, 30, 45)]
uploaded = threading.Event()


class StandIn(harness.Handler):
    def do_GET(self):
        rows = [
            f"{meter},2027-01-06T{clock}:00Z,{UNUSUAL_WH.get((meter, clock), wh)}\n"
            for clock in CLOCK_TIMES
            for meter, wh in USUAL_WH.items()
        ]
        self.reply(200, "".join(["meter,start,wh\n", *rows]).encode())

    def do_POST(self):
        super().do_POST()
        uploaded.set()

    def keep(self, upload):
        folder = PROJECT / "tmp/example"
        folder.mkdir(parents=True, exist_ok=True)
        (folder / "report.json").write_bytes(upload["report"].encode())
        (folder / "intervals.csv").write_bytes(upload["intervals"].encode())


config = json.loads((PROJECT / "example/config.json").read_text())
harness.Server(StandIn, urllib.parse.urlsplit(config["report_url"]).port)
uploaded.wait(timeout=600)
