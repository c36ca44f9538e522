#!/usr/bin/env python3
"""Stops the built program where a simulation can't: with real pipes, and while it's busy."""
import os
import random
import re
import select
import signal
import string
import subprocess
import time

from harness import PROGRAM, write_lines, write_marks


def start(arguments):
    command = [PROGRAM, "screen", *arguments.split(), "--made-up"]
    return subprocess.Popen(command, stdout=subprocess.PIPE, text=True)


def finish(run, seconds=20):
    """Returns the exit code and the rest of the output."""
    try:
        printed, _ = run.communicate(timeout=seconds)
        return run.returncode, printed
    finally:
        run.kill()


def is_whole(printed):
    totals = printed.splitlines()[-1] if printed.endswith("\n") else ""
    return " screened, " in totals or totals.startswith('{"event":"summary"')


def stop_while_it_waits_for_a_pipe(arguments, stop):
    run = start(arguments)
    with open("pipe", "w"):  # This waits until the program has opened it too.
        run.send_signal(stop)
        code, printed = finish(run)
    assert code == (-stop if is_whole(printed) else 3), (arguments, code, printed)


def stop_twice_while_nobody_reads(stop):
    run = start("marks feed --json --batch 5000")
    try:
        run.stdout.readline()
        run.send_signal(stop)
        time.sleep(2)
        assert run.poll() is None
        run.send_signal(stop)
        assert run.wait(20) == -stop
    finally:
        run.kill()


def stop_while_it_screens(names):
    write_lines("busy", names)
    run = start("universities busy --proxies pipe")
    write_lines("pipe", [])  # This waits until the marks have been read.
    time.sleep(2)
    run.terminate()
    has_begun = select.select([run.stdout], [], [], 5)[0]
    if not has_begun:
        run.kill()
    code, printed = finish(run)
    assert has_begun and code == -signal.SIGTERM and is_whole(printed), (names[-1], code)

    # The report is that of a feed which ends where the screening did.
    screened, close, filed, owned, dropped = map(int, re.findall(r"\d+", printed.splitlines()[-1]))
    expected = {name for name in names[:screened] if name.startswith("acme")}
    reported = re.findall(r"^  (\S+): ", printed, re.MULTILINE)
    assert (close, filed, dropped) == (len(expected), len(reported), 0), names[-1]
    assert len(expected - set(reported)) == owned == close - filed, names[-1]


def stop_while_the_made_up_service_screens(names):
    write_lines("busy", [*names, "acne.com"])
    run = start("universities busy --json --batch 5000 --backlog 0")
    run.stdout.readline()  # The last name is dropped, and the others are about to be looked up.
    time.sleep(1.5)
    run.terminate()
    code, printed = finish(run, 5)
    assert code == -signal.SIGTERM and is_whole(printed), code


# The program would inherit a signal that's ignored here, as under nohup.
STOPS = [signal.SIGINT, signal.SIGTERM, signal.SIGHUP]
for stop in STOPS:
    signal.signal(stop, signal.SIG_DFL)

os.mkfifo("pipe")
write_marks("marks", ["Acme"])
write_lines("feed", (f"acme-{number}.com" for number in range(20_000)))

for stop in STOPS:
    stop_twice_while_nobody_reads(stop)
    for inputs in ["pipe feed", "marks pipe", "marks feed --words pipe", "marks feed --proxies pipe"]:
        stop_while_it_waits_for_a_pipe(inputs, stop)
        stop_while_it_waits_for_a_pipe(f"{inputs} --json", stop)

# A name that has the word which these share is compared with every one of them.
rng = random.Random(1)
places = ["".join(rng.choices(string.ascii_lowercase, k=8)) for _ in range(10_000)]
write_marks("universities", ["Acme", *(f"University of {place}" for place in places)])

# After these, the feed is read in the largest pieces.
quick = [f"acme-{number}.com" for number in range(11_000)]
slow = [f"university-{number}.com" for number in range(20_000)]
long_labels = ("x" * 63 + ".") * 2
mixed = [name if at % 200 < 100 else f"acme-x{at}.com" for at, name in enumerate(slow)]
stop_while_it_screens(quick + slow)
stop_while_it_screens(quick + [f"{long_labels}{name}" for name in slow])
stop_while_it_screens(quick + mixed)

unrelated = [name.replace("acme", "shop") for name in quick]
stop_while_the_made_up_service_screens(unrelated + [f"acme-{name}" for name in slow[:600]])
