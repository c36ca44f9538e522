#!/usr/bin/env python3
"""Runs the built program with the longest list of words, on a feed whose coincidences would
otherwise fill the backlog many times over."""
import collections
import functools
import json
import random
import subprocess

from harness import PROGRAM, write_lines, write_marks

WORD_COUNT = 500_000
NAME_COUNT = 200_000
MARKS = ["ge", "hp", "apple", "chase", "paypal"]

rng = random.Random(1)
words = set()
while len(words) < WORD_COUNT:
    syllables = [rng.choice("bcdfghklmnprstvz") + rng.choice("aeiou") for _ in range(rng.randint(2, 7))]
    words.add("".join(syllables))
listed = sorted(words)

imitations = {f"paypa1-{number}.net" for number in range(129)}
names = [f"{''.join(rng.choices(listed, k=rng.randint(1, 3)))}.com" for _ in range(NAME_COUNT)]
names += [f"{rng.choice(listed)}{mark}{rng.choice(listed)}.com" for mark in MARKS for _ in range(50)]
names += sorted(imitations)
rng.shuffle(names)


def is_coincidence(stem, mark):
    @functools.cache
    def best(at):
        """The fewest parts from here on, and whether every such reading lacks the mark."""
        if at == len(stem):
            return 0, True
        return min(
            (best(end)[0] + 1, best(end)[1] and stem[at:end] != mark)
            for end in range(at + 1, len(stem) + 1)
            if end == at + 1 or stem[at:end] == mark or stem[at:end] in words
        )

    return best(0)[1]


write_marks("marks", MARKS)
write_lines("words", listed)
write_lines("feed", names)

options = "--words words --made-up --json --batch 5000".split()
printed = subprocess.check_output([PROGRAM, "screen", "marks", "feed", *options], timeout=240)
*events, summary = map(json.loads, printed.splitlines())

kept = {(event["name"], event["mark"]): event for event in events if event["event"] != "dropped"}
assert all((name, "paypal") in kept for name in imitations)

whole = {(name, mark) for name in names for mark in MARKS if mark in name[:-4]}
assert len(whole) > 15_000 and whole <= kept.keys(), whole - kept.keys()
for (name, mark), event in kept.items():
    stem = name[:-4]
    assert ("reads_as" in event) == (mark in stem and is_coincidence(stem, mark)), event
    assert "".join(event.get("reads_as", stem)) == stem, event

filed = collections.defaultdict(list)
for event in events:
    if event["event"] == "filed":
        filed[event["name"]].append("reads_as" in event)
assert summary["filed"] == len(filed), summary
assert summary["coincidences"] == sum(map(all, filed.values())), summary
assert summary["close"] == summary["filed"] + summary["owned"] + summary["dropped"], summary
