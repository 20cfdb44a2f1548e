"""Shared by the scripts and the example: a server, a config writer and a runner."""
import email
import http.server
import json
import os
import subprocess
import threading


class Handler(http.server.BaseHTTPRequestHandler):
    """Plays the reporting server. A subclass adds `do_GET` to play the gateways."""

    def do_POST(self):
        body = self.rfile.read(int(self.headers["Content-Length"]))
        self.keep(parts_of(self.headers["Content-Type"], body))
        self.reply(201)

    def keep(self, upload):
        self.server.uploads.append(upload)

    def reply(self, status, body=b"", headers=None):
        """`headers`, if it's given, takes the place of the body's length."""
        self.send_response(status)
        for name, value in ({"Content-Length": len(body)} if headers is None else headers).items():
            self.send_header(name, str(value))
        self.end_headers()
        self.wfile.write(body)

    def log_message(self, *_):
        pass


def parts_of(content_type, body):
    """Returns the text of each part of a form, by its name."""
    form = email.message_from_bytes(f"Content-Type: {content_type}\r\n\r\n".encode() + body)
    return {
        part.get_param("name", header="content-disposition"): part.get_payload(decode=True).decode()
        for part in form.get_payload()
    }


class Server(http.server.ThreadingHTTPServer):
    """Serves on the loopback address until the script ends. `uploads` has each form it was sent."""

    scheme = "http"

    def __init__(self, handler, port=0):
        super().__init__(("127.0.0.1", port), handler)
        self.url = f"{self.scheme}://127.0.0.1:{self.server_port}"
        self.uploads = []
        threading.Thread(target=self.serve_forever, daemon=True).start()


def feeder(name, gateway, head, downstream, **settings):
    meters = [{"gateway": gateway, "id": id} for id in [head, *downstream]]
    return {"name": name, "head": meters[0], "downstream": meters[1:], **settings}


def write_config(path, reports, gateways, pace, feeders, **settings):
    """`reports` is a Server, and `gateways` has the Server of each gateway, by its name."""
    with open(path, "w") as config:
        json.dump({
            "report_url": f"{reports.url}/balances",
            "max_gap_intervals": 4,
            "gateways": [
                {"name": name, "url": f"{server.url}/{name}", "seconds_between_requests": pace}
                for name, server in gateways.items()
            ],
            "feeders": feeders,
            **settings,
        }, config)


def run(*arguments):
    """Runs the built program, $PROGRAM."""
    command = [os.environ["PROGRAM"], *arguments]
    return subprocess.run(command, capture_output=True, text=True, timeout=300)
