#!/usr/bin/env python3
# Runs the built program, $PROGRAM, against https servers that are slow to begin their TLS handshakes.
# The runs go side by side, and each has a gateway and a reporting server of its own.
import concurrent.futures
import os
import ssl
import subprocess
import time

import harness

FILE = b"meter,start,wh\nH,2027-01-06T00:00:00Z,1000\nM,2027-01-06T00:00:00Z,1000\n"

subprocess.run([
    "openssl", "req", "-x509", "-newkey", "ec", "-pkeyopt", "ec_paramgen_curve:P-256", "-nodes",
    "-keyout", "key.pem", "-out", "cert.pem", "-days", "2", "-subj", "/CN=test",
    "-addext", "subjectAltName=IP:127.0.0.1", "-addext", "basicConstraints=critical,CA:FALSE",
], check=True, capture_output=True)
TLS = ssl.SSLContext(ssl.PROTOCOL_TLS_SERVER)
TLS.load_cert_chain("cert.pem", "key.pem")
os.environ["SSL_CERT_FILE"] = os.path.abspath("cert.pem")  # The program has to trust it.


class Gateway(harness.Handler):
    def do_GET(self):
        self.reply(200, FILE)


class SlowServer(harness.Server):
    """Waits `delay` seconds before each handshake."""

    scheme = "https"

    def __init__(self, delay):
        self.delay = delay
        super().__init__(Gateway)

    def finish_request(self, connection, address):
        time.sleep(self.delay)
        try:
            secured = TLS.wrap_socket(connection, server_side=True)
        except OSError:
            return  # The program has given up.
        with secured:
            super().finish_request(secured, address)


def check(name, timeout, gateway_delay, upload_delay, exit_code, problem):
    harness.write_config(
        f"{name}.json",
        reports=SlowServer(upload_delay),
        gateways={"north": SlowServer(gateway_delay)},
        pace=0.01,
        feeders=[harness.feeder("elm", "north", "H", ["M"])],
        attempts=1,
        timeout_seconds=timeout,
    )

    run = harness.run(f"{name}.json", "--date", "2027-01-06")
    assert run.returncode == exit_code, (name, run)
    problems = [line for line in run.stdout.splitlines() if line.startswith("gateway ")]
    assert problems == ([f"gateway north: unreachable ({problem})"] if problem else []), (name, run)


CASES = [
    ("prompt", 120, 0, 0, 0, None),
    ("slow_gateway", 120, 12, 0, 0, None),
    ("slow_upload", 120, 0, 12, 0, None),
    ("stuck_gateway", 120, 60, 0, 1, "its TLS handshake took too long"),
    ("stuck_upload", 120, 0, 60, 3, None),
    ("same_limits", 25, 60, 0, 1, "no whole answer within timeout_seconds"),
    ("short_timeout", 11, 20, 0, 1, "no whole answer within timeout_seconds"),
]
with concurrent.futures.ThreadPoolExecutor(len(CASES)) as pool:
    list(pool.map(lambda case: check(*case), CASES))
