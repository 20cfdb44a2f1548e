#!/usr/bin/env python3
# Runs the built program, $PROGRAM, against https servers that are slow to begin their TLS handshakes.
# The runs go side by side, and each has a gateway and a reporting server of its own.
import concurrent.futures
import http.server
import json
import os
import ssl
import subprocess
import threading
import time

FILE = b"meter,start,wh\nH,2027-01-06T00:00:00Z,1000\nM,2027-01-06T00:00:00Z,1000\n"

subprocess.run([
    "openssl", "req", "-x509", "-newkey", "ec", "-pkeyopt", "ec_paramgen_curve:P-256", "-nodes",
    "-keyout", "key.pem", "-out", "cert.pem", "-days", "2", "-subj", "/CN=test",
    "-addext", "subjectAltName=IP:127.0.0.1", "-addext", "basicConstraints=critical,CA:FALSE",
], check=True, capture_output=True)
TLS = ssl.SSLContext(ssl.PROTOCOL_TLS_SERVER)
TLS.load_cert_chain("cert.pem", "key.pem")


class Handler(http.server.BaseHTTPRequestHandler):
    def do_GET(self):
        self.reply(200, FILE)

    def do_POST(self):
        self.rfile.read(int(self.headers["Content-Length"]))
        self.reply(201, b"")

    def reply(self, status, body):
        self.send_response(status)
        self.send_header("Content-Length", str(len(body)))
        self.end_headers()
        self.wfile.write(body)

    def log_message(self, *_):
        pass


def serve(delay):
    """Returns the address of a server that waits `delay` seconds before each handshake."""

    class Server(http.server.ThreadingHTTPServer):
        def finish_request(self, connection, address):
            time.sleep(delay)
            try:
                secured = TLS.wrap_socket(connection, server_side=True)
            except OSError:
                return  # The program has given up.
            with secured:
                super().finish_request(secured, address)

    server = Server(("127.0.0.1", 0), Handler)
    threading.Thread(target=server.serve_forever, daemon=True).start()
    return f"https://127.0.0.1:{server.server_port}"


def check(name, timeout, gateway_delay, upload_delay, exit_code, problem):
    with open(f"{name}.json", "w") as config:
        json.dump({
            "report_url": serve(upload_delay),
            "max_gap_intervals": 4,
            "attempts": 1,
            "timeout_seconds": timeout,
            "gateways": [
                {"name": "north", "url": serve(gateway_delay), "seconds_between_requests": 0.01},
            ],
            "feeders": [{
                "name": "elm",
                "head": {"gateway": "north", "id": "H"},
                "downstream": [{"gateway": "north", "id": "M"}],
            }],
        }, config)

    run = subprocess.run(
        [os.environ["PROGRAM"], f"{name}.json", "--date", "2027-01-06"],
        env={**os.environ, "SSL_CERT_FILE": os.path.abspath("cert.pem")},
        capture_output=True, text=True, timeout=300,
    )
    assert run.returncode == exit_code, (name, run)
    problems = [line for line in run.stdout.splitlines() if line.startswith("gateway ")]
    assert problems == ([f"gateway north: unreachable ({problem})"] if problem else []), (name, run)


CASES = [
    ("prompt", 120, 0, 0, 0, None),
    ("slow_gateway", 120, 12, 0, 0, None),
    ("slow_upload", 120, 0, 12, 0, None),
    ("stuck_gateway", 120, 60, 0, 1, "its TLS handshake took too long"),
    ("stuck_upload", 120, 0, 60, 3, None),
    ("same_limits", 25, 60, 0, 1, "no whole answer within timeout_seconds"),
    ("short_timeout", 11, 20, 0, 1, "no whole answer within timeout_seconds"),
]
with concurrent.futures.ThreadPoolExecutor(len(CASES)) as pool:
    list(pool.map(lambda case: check(*case), CASES))
