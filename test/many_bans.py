#!/usr/bin/env python3
"""Adds and bans words on a 21x21 grid with 500,000 words, which has to take little memory.

Every slot and every word has six letters, so each add or ban changes the set of every slot.
"""
import os
import random
import string
import subprocess
import time

SHAPE = (["......#" * 3] * 6 + ["#" * 21]) * 3
SLOTS = 108

rng = random.Random(1)
found = set()
while len(found) < 500_100:
    found.add("".join(rng.choices(string.ascii_uppercase, k=6)))
words = rng.sample(sorted(found), len(found))
unlisted, listed = words[:100], words[100:]

with open("grid", "w") as file:
    file.write("\n".join(SHAPE))
with open("words", "w") as file:
    file.write("\n".join(listed))

program = subprocess.Popen(
    [os.environ["PROGRAM"], "grid", "words"],
    stdin=subprocess.PIPE, stdout=subprocess.PIPE, text=True)


def ask(command, line_count=1):
    print(command, file=program.stdin, flush=True)
    return [program.stdout.readline().strip() for _ in range(line_count)]


def peak_megabytes():
    with open(f"/proc/{program.pid}/status") as file:
        return next(int(line.split()[1]) for line in file if line.startswith("VmHWM:")) / 1024


def status(word_count):
    return f"{word_count * SLOTS:,} candidates in {SLOTS} slots"


def edit(name, commands):
    started = time.monotonic()
    statuses.extend(ask(command)[0] for command in commands)
    print(f"{name}: {(time.monotonic() - started) / len(commands) * 1000:.2f} ms each")


statuses = [program.stdout.readline().strip()]
loaded = peak_megabytes()
edit("add", [f"add {word}" for word in unlisted])
edit("ban", [f"ban {word}" for word in listed[:100]])
assert statuses == [status(500_100 - abs(step - 100)) for step in range(201)]

changes = [f"added {word}" for word in sorted(unlisted)]
changes += [f"banned {word}" for word in sorted(listed[:100])]
assert ask("changes", 200) == changes
peak = peak_megabytes()
print(f"peak memory: {loaded:.0f} MB loaded, and {peak:.0f} MB after 200 steps")
assert peak < loaded * 2, "the history keeps too much for each add or ban"

assert ask("show 1A", 500_000) == sorted(unlisted + listed[100:])
for expected in reversed(statuses[:-1]):
    assert ask("undo") == [expected]
assert ask("changes") == ["(no changes)"]

program.stdin.close()
assert program.wait() == 0
