#!/usr/bin/env python3
"""Checks that a long history takes little memory in the built program, and can all be undone."""
import random
import string
import sys

from support import SHAPE, Session, large_puzzle


def play(name, rows, words, commands, most_megabytes):
    """The commands may add `most_megabytes` to the peak, and so may undoing them."""
    session = Session(rows, words)
    loaded = session.peak_megabytes()
    statuses = [session.opening]
    for command in commands:
        [reply] = session.ask(command)
        statuses.append(session.read_line() if reply.startswith("added") else reply)
        assert session.peak_megabytes() < loaded + most_megabytes, f"{name}: step {len(statuses)}"

    for expected in reversed(statuses[:-1]):
        assert session.ask("undo") == [expected]

    peak = session.peak_megabytes()
    print(f"{name}: {loaded:.0f} MB loaded, and {peak:.0f} MB after {len(commands):,} steps")
    assert peak < loaded + most_megabytes
    session.finish()
    return statuses


rng = random.Random(1)
_, _, words = large_puzzle(rng)

commands = ["enter 1 1 q", "enter 1 2 q"] + ["enter 1 3 q", "erase 1 3"] * 100
statuses = play("erasing at a dead end", SHAPE, words, commands, most_megabytes=20)
assert ["dead end" in status for status in statuses[-2:]] == [True, False]


def made_up(length):
    return "".join(rng.choices(string.ascii_uppercase, k=length))


for verb in ["add", "ban"]:
    commands = [f"{verb} {made_up(15)}" for _ in range(4_000)]
    play(f"{verb} with an empty list", ["." * 15], [], commands, most_megabytes=20)


def random_steps(count, words):
    """Draws edits of each kind in 1A, whose seven squares so go in and out of dead ends.

    A word is new, listed or one that an earlier step used, so some steps change nothing, and others
    lift a ban or ban an added word.
    """
    fitting = [word for word in words if len(word) == 7]
    commands, used, banned = [], [made_up(7)], set()
    while len(commands) < count:
        word = rng.choice([
            made_up(7), made_up(rng.randint(1, 15)), rng.choice(fitting), rng.choice(used)])
        command = rng.choice([
            f"enter 1 {rng.randint(1, 7)} {rng.choice('EEQ7')}",
            f"enter 1 {rng.randint(1, 7)} {rng.choice('EEQ7')}",
            f"erase 1 {rng.randint(1, 7)}",
            f"place 1A {word}",
            "clear 1A",
            "clear 1A all",
            f"add {word}",
            f"ban {word}",
        ])
        if command.startswith("place") and (len(word) != 7 or word in banned):
            continue
        if command.startswith("add"):
            banned.discard(word)
        if command.startswith("ban"):
            banned.add(word)

        used.append(word)
        commands.append(command)

    return commands


# No kind of step may keep anything that grows with the list. Those are megabytes here.
statuses = play("any steps", SHAPE, words, random_steps(500, words), most_megabytes=20)
assert sum("dead end" in status for status in statuses) > 50

# Nor anything that grows with the steps before it. This allows each step about a kilobyte.
few = words[:2_000]
play("many steps", ["......."], few, random_steps(20_000, few), most_megabytes=20)

# These take minutes, so slow/run.sh asks for them.
if "--full-size" in sys.argv:
    for name, commands in {
        "1,000 dead ends": ["enter 1 1 q", "enter 1 2 q"] + ["enter 1 3 q", "erase 1 3"] * 1_000,
        "adds of 15 letters": [f"add {made_up(15)}" for _ in range(10_000)],
        "adds of any length": [f"add {made_up(rng.randint(1, 15))}" for _ in range(10_000)],
        "bans of 15 letters": [f"ban {made_up(15)}" for _ in range(10_000)],
        "bans of listed words": [f"ban {word}" for word in words[:10_000]],
    }.items():
        play(name, SHAPE, words, commands, most_megabytes=60)
