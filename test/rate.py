#!/usr/bin/env python3
"""Times the built program's requests as they reach a real lookup service. Unlike the simulated one,
this keeps its connections open, so it also sees what the HTTP client sends of its own accord."""
import http.server
import json
import os
import subprocess
import threading
import time

PROGRAM = os.environ["PROGRAM"]
NAMES = ["acme.a", "acme.b"]


class Registry(http.server.BaseHTTPRequestHandler):
    protocol_version = "HTTP/1.1"

    def do_POST(self):
        names = json.loads(self.rfile.read(int(self.headers["content-length"])))["names"]
        self.server.times.append(time.monotonic())
        answer = next(self.server.answers, Registry.records)
        answer(self, names)

    def records(self, names):
        records = {name: {"holder": "Mallory", "in_use": True} for name in names}
        body = json.dumps({"records": records}).encode()
        self.send_response(200)
        self.send_header("content-length", len(body))
        self.end_headers()
        self.wfile.write(body)

    def hang_up(self, _names):
        self.close_connection = True

    def log_message(self, *_):
        pass


def check(*answers):
    """Screens the names with a service whose first answers are these."""
    server = http.server.ThreadingHTTPServer(("127.0.0.1", 0), Registry)
    server.answers, server.times = iter(answers), []
    threading.Thread(target=server.serve_forever, daemon=True).start()
    started = time.monotonic()
    report = subprocess.check_output(
        [PROGRAM, *"screen marks --rate 60 --batch 1 --workers 1".split()],
        input="\n".join(NAMES),
        env={**os.environ, "LOOKUP_URL": f"http://127.0.0.1:{server.server_port}"},
        text=True,
        timeout=120,
    )
    assert report.count("has the whole mark, in use") == len(NAMES), report

    # A busy machine can only make a request later, so this needs no tolerance.
    seconds = [at - started for at in server.times]
    story = [answer.__name__ for answer in answers], seconds
    assert all(at >= earlier_requests for earlier_requests, at in enumerate(seconds)), story


with open("marks", "w") as file:
    file.write("mark,owner\nAcme,Acme Ltd\n")

check(Registry.records, Registry.hang_up)
