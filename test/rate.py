#!/usr/bin/env python3
"""Times the built program's requests as they reach a real lookup service. Unlike the simulated one,
this keeps its connections open, so it also sees what the HTTP client sends of its own accord."""
import concurrent.futures
import http.server
import itertools
import json
import os
import socket
import struct
import subprocess
import threading
import time

PROGRAM = os.environ["PROGRAM"]
NAMES = ["acme.a", "acme.b"]
PAUSE_SECONDS = 3


class Registry(http.server.BaseHTTPRequestHandler):
    protocol_version = "HTTP/1.1"

    def do_POST(self):
        names = json.loads(self.rfile.read(int(self.headers["content-length"])))["names"]
        self.server.times.append(time.monotonic())
        status, ending = next(self.server.answers, (200, "keep"))
        if status:
            records = {name: {"holder": "Mallory", "in_use": True} for name in names}
            self.reply(status, json.dumps({"records": records}).encode(), ending)
        self.close_connection = ending != "keep"
        if ending == "reset":
            self.connection.setsockopt(socket.SOL_SOCKET, socket.SO_LINGER, struct.pack("ii", 1, 0))
            self.connection.close()

    def reply(self, status, body, ending):
        self.send_response(status)
        if status in (429, 503):
            self.send_header("retry-after", PAUSE_SECONDS)
            self.server.refusals.append(len(self.server.times) - 1)
        self.send_header("content-length", len(body))
        self.end_headers()
        self.wfile.write(body if ending == "keep" else body[:-1])

    def log_message(self, *_):
        pass


def check(answers):
    """Screens the names with a service whose first answers are these."""
    server = http.server.ThreadingHTTPServer(("127.0.0.1", 0), Registry)
    server.answers, server.times, server.refusals = iter(answers), [], []
    threading.Thread(target=server.serve_forever, daemon=True).start()
    started = time.monotonic()
    report = subprocess.check_output(
        [PROGRAM, *"screen marks --rate 60 --batch 1 --workers 1".split()],
        input="\n".join(NAMES),
        env={**os.environ, "LOOKUP_URL": f"http://127.0.0.1:{server.server_port}"},
        text=True,
        timeout=120,
    )
    assert report.count("has the whole mark, in use") == len(NAMES), report

    # A busy machine can only make a request later, so this needs no tolerance.
    seconds = [at - started for at in server.times]
    story = answers, seconds
    assert all(at >= earlier_requests for earlier_requests, at in enumerate(seconds)), story
    assert all(seconds[at + 1] - seconds[at] >= PAUSE_SECONDS for at in server.refusals), story


with open("marks", "w") as file:
    file.write("mark,owner\nAcme,Acme Ltd\n")

# An answer is a status, or none, and what becomes of the connection. Unless that's kept, the body is
# cut off.
ANSWERS = [
    *itertools.product([200, 429, 500, 503], ["keep", "close"]),
    (None, "close"),
    (None, "reset"),
]

# The second answer comes on the first one's connection, if that's still open.
stories = list(itertools.product(ANSWERS, repeat=2))
with concurrent.futures.ThreadPoolExecutor(len(stories)) as pool:
    failures = [run.exception() for run in [pool.submit(check, story) for story in stories]]
assert not any(failures), [failure for failure in failures if failure]
