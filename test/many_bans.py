#!/usr/bin/env python3
"""Adds and bans words on a 21x21 grid with 500,000 words, which has to take little memory.

Every slot and every word has six letters, so each add or ban changes the set of every slot.
"""
import random
import string

from support import Session

SHAPE = (["......#" * 3] * 6 + ["#" * 21]) * 3
SLOTS = 108


def status(word_count):
    return f"{word_count * SLOTS:,} candidates in {SLOTS} slots"


rng = random.Random(1)
found = set()
while len(found) < 500_100:
    found.add("".join(rng.choices(string.ascii_uppercase, k=6)))
words = rng.sample(sorted(found), len(found))
unlisted, listed = words[:100], words[100:]

session = Session(SHAPE, listed)
loaded = session.peak_megabytes()
session.edit("add", [f"add {word}" for word in unlisted])
session.edit("ban", [f"ban {word}" for word in listed[:100]])
assert session.statuses == [status(500_100 - abs(step - 100)) for step in range(201)]

changes = [f"added {word}" for word in sorted(unlisted)]
changes += [f"banned {word}" for word in sorted(listed[:100])]
assert session.ask("changes", 200) == changes
peak = session.peak_megabytes()
print(f"peak memory: {loaded:.0f} MB loaded, and {peak:.0f} MB after 200 steps")
assert peak < loaded * 2, "the history keeps too much for each add or ban"

assert session.ask("show 1A", 500_000) == sorted(unlisted + listed[100:])
session.undo_all()
assert session.ask("changes") == ["(no changes)"]
session.finish()
