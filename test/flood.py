#!/usr/bin/env python3
"""Floods the built program through a named pipe, with a real lookup service on the loopback
address, and checks the rules against what it prints."""
import json
import os
import random
import subprocess
import threading
import time
import zlib

from harness import PROGRAM, start_service, write_marks

MARK_COUNT = 1000
NAME_COUNT = 200_000
RATE = 600

batches = []
first_lookup = threading.Event()


def holder(name):
    return "Owner" if zlib.crc32(name.encode()) % 4 == 0 else "Mallory"


def answer(lookup):
    batches.append(lookup.names)
    first_lookup.set()
    time.sleep(0.2)
    lookup.reply(holder)


def screen(feed):
    env = start_service(answer)
    options = f"--json --backlog 50 --batch 40 --rate {RATE}".split()
    os.mkfifo("feed")
    with open("events", "wb") as out:
        run = subprocess.Popen([PROGRAM, "screen", "marks", "feed", *options], env=env, stdout=out)
    try:
        with open("feed", "wb") as pipe:
            pipe.write(feed[:20_000])
            pipe.flush()
            assert first_lookup.wait(60), "lookups have to go on while the feed is quiet"
            pipe.write(feed[20_000:])
        assert run.wait(240) == 0
    finally:
        run.kill()
    with open("events", "rb") as lines:
        return [json.loads(line) for line in lines]


def edited(name, edits):
    for edit in reversed(edits):
        start, end = edit["at"], edit["at"] + len(edit["from"])
        assert name[start:end] == edit["from"], (name, edit)
        name = name[:start] + edit["to"] + name[end:]
    return name


def whole_marks_in(name, marks):
    stem = name.rpartition(".")[0].replace("-", "")
    return marks & {stem[start:end] for end in range(len(stem) + 1) for start in range(end)}


rng = random.Random(1)
marks = {"".join(rng.choices("abcdefghilmnoprstuw", k=rng.randint(4, 14))) for _ in range(MARK_COUNT)}
write_marks("marks", sorted(marks))
feed = subprocess.check_output([PROGRAM, "invent", "marks", "--count", str(NAME_COUNT)])

started = time.monotonic()
*events, summary = screen(feed)
assert len(batches) <= 1 + (time.monotonic() - started) * RATE / 60

for event in events:
    assert edited(event["name"], event["edits"]) == event["mark"], event
    if event["event"] != "dropped":
        assert (event["event"] == "owned") == (holder(event["registered"]) == "Owner"), event

whole = {(name, mark) for name in feed.decode().split() for mark in whole_marks_in(name, marks)}
kept = {(event["name"], event["mark"]) for event in events if event["event"] != "dropped"}
assert len(whole) > 1000 and whole <= kept, whole - kept

assert len({(event["name"], event["mark"]) for event in events}) == len(events)
assert sorted(name for batch in batches for name in batch) == sorted({name for name, _ in kept})
assert summary["screened"] == NAME_COUNT and summary["dropped"] > 0, summary
assert summary["close"] == len({event["name"] for event in events}), summary
assert summary["close"] == summary["filed"] + summary["owned"] + summary["dropped"], summary
