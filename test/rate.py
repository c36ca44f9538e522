#!/usr/bin/env python3
"""Times the built program's requests as they reach a real lookup service. Unlike the simulated one,
this keeps its connections open, so it also sees what the HTTP client sends of its own accord."""
import concurrent.futures
import itertools
import os
import socket
import struct
import subprocess
import time

from harness import PROGRAM, start_service, write_marks

NAMES = ["acme.a", "acme.b"]
PAUSE_SECONDS = 3
REFUSALS = [429, 503]


def give(lookup, status, ending):
    if status:
        headers = [("retry-after", PAUSE_SECONDS)] if status in REFUSALS else []
        lookup.reply(lambda _: "Mallory", status, headers, is_cut_off=ending != "keep")
    lookup.close_connection = ending != "keep"
    if ending == "reset":
        lookup.connection.setsockopt(socket.SOL_SOCKET, socket.SO_LINGER, struct.pack("ii", 1, 0))
        lookup.connection.close()


def check(answers):
    """Screens the names with a service whose first answers are these."""
    remaining, times, refusals = iter(answers), [], []

    def answer(lookup):
        times.append(time.monotonic())
        status, ending = next(remaining, (200, "keep"))
        if status in REFUSALS:
            refusals.append(len(times) - 1)
        give(lookup, status, ending)

    env = start_service(answer, keeps_connections=True)
    started = time.monotonic()
    report = subprocess.check_output(
        [PROGRAM, *"screen marks --rate 60 --batch 1 --workers 1".split()],
        input="\n".join(NAMES),
        env=env,
        text=True,
        timeout=120,
    )
    assert report.count("has the whole mark, in use") == len(NAMES), report

    # A busy machine can only make a request later, so this needs no tolerance.
    seconds = [at - started for at in times]
    story = answers, seconds
    assert all(at >= earlier_requests for earlier_requests, at in enumerate(seconds)), story
    assert all(seconds[at + 1] - seconds[at] >= PAUSE_SECONDS for at in refusals), story


write_marks("marks", ["Acme"])

# A feed with no close name needs no request, so it works though nothing listens at URL.
no_service = {**os.environ, "LOOKUP_URL": os.environ["URL"]}
totals = subprocess.check_output(
    [PROGRAM, "screen", "marks"], input="flowers.test\n", env=no_service, text=True, timeout=120
)
assert totals.startswith("1 screened, 0 close"), totals

# An answer is a status, or none, and what becomes of the connection. Unless that's kept, the body is
# cut off.
ANSWERS = [
    *itertools.product([200, 429, 500, 503], ["keep", "close"]),
    (None, "close"),
    (None, "reset"),
]

# The second answer comes on the first one's connection, if that's still open.
stories = list(itertools.product(ANSWERS, repeat=2))
with concurrent.futures.ThreadPoolExecutor(len(stories)) as pool:
    failures = [run.exception() for run in [pool.submit(check, story) for story in stories]]
assert not any(failures), [failure for failure in failures if failure]
