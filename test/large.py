#!/usr/bin/env python3
"""Fills a Sunday-size grid from 500,000 words with the built program, then undoes every step.

The word list is random, apart from the answers of one hidden fill, which has to survive. First,
a long history of small edits has to take next to no memory. The grid is filled with every slot
locked.

Erasing a square and undoing that are slow, so most are emptied a slot at a time, unless the script
is given --erase-all.
"""
import random
import sys
import time

from support import SHAPE, Session, large_puzzle

rng = random.Random(1)
fill, answers, words = large_puzzle(rng)

started = time.monotonic()
session = Session(SHAPE, words)
ask, peak_megabytes = session.ask, session.peak_megabytes


def show():
    return ask("show", len(SHAPE) + len(answers) + 1)


statuses = [[session.opening]]
print(f"loaded in {time.monotonic() - started:.2f} s: {statuses[0][0]}", end="")
opening = show()


def edit(name, commands):
    started = time.monotonic()
    statuses.extend(ask(command) for command in commands)
    print(f"{name}: {(time.monotonic() - started) / len(commands) * 1000:.2f} ms each")


# An erase works out every slot's set again. If the history kept them all, these steps would take
# six times the memory that loading did.
loaded = peak_megabytes()
edit("enter and erase", ["enter 1 1 e", "erase 1 1"] * 500)
peak = peak_megabytes()
print(f"peak memory: {loaded:.0f} MB loaded, and {peak:.0f} MB after 1,000 steps")
assert peak < loaded * 1.25, "the history keeps too much for each step"

squares = [(r + 1, c + 1, x) for r, row in enumerate(fill) for c, x in enumerate(row) if x != "#"]
rng.shuffle(squares)

# These leave the letters and the words as they were.
edit("ban and add", [f"{verb} {word}" for word in answers[:50] for verb in ["ban", "add"]])
edit("place and clear", [f"place 1A {answers[0]}", "clear 1A"] * 10)
assert show() == opening

# Locking isn't a step, so these replies aren't kept for undo.
names = [line.split()[0] for line in opening[len(SHAPE):-1]]
for count, name in enumerate(reversed(names), 1):
    assert ask(f"lock {name}") == [f"locked {' '.join(names[-count:])}\n"]
assert show() == opening

edit("enter", [f"enter {row} {column} {letter}" for row, column, letter in squares])
assert not any("dead end" in status for [status] in statuses)
assert sorted(line.split()[3] for line in show()[len(SHAPE):-1]) == sorted(answers)

for name in names:
    assert ask(f"unlock {name}") == ask("locks")
assert ask("locks") == ["(no locks)\n"]

# No word has a digit, so this is a dead end.
statuses.append(ask("enter 1 1 7"))
assert statuses[-1][0].startswith("dead end at 1A")

erased = squares if "--erase-all" in sys.argv else squares[:40]
edit("erase", [f"erase {row} {column}" for row, column, _ in erased])
edit("clear", [f"clear {name} all" for name in names if name.endswith("A")])
assert show() == opening

for expected in reversed(statuses[:-1]):
    assert ask("undo") == expected
assert show() == opening

session.finish()
