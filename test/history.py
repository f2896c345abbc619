#!/usr/bin/env python3
"""Checks that a long history takes little memory in the built program, and can all be undone."""
import random
import string

from support import SHAPE, Session, large_puzzle


def play(name, rows, words, commands, most_megabytes):
    """The commands may add `most_megabytes` to the peak, and so may undoing them."""
    session = Session(rows, words)
    loaded = session.peak_megabytes()
    statuses = [session.opening]
    for command in commands:
        statuses += session.ask(command)
        assert session.peak_megabytes() < loaded + most_megabytes, f"{name}: step {len(statuses)}"

    for expected in reversed(statuses[:-1]):
        assert session.ask("undo") == [expected]

    peak = session.peak_megabytes()
    print(f"{name}: {loaded:.0f} MB loaded, and {peak:.0f} MB after {len(commands):,} steps")
    assert peak < loaded + most_megabytes
    session.finish()
    return statuses


rng = random.Random(1)
fill, answers, words = large_puzzle(rng)

commands = ["enter 1 1 q", "enter 1 2 q"] + ["enter 1 3 q", "erase 1 3"] * 100
statuses = play("erasing at a dead end", SHAPE, words, commands, most_megabytes=20)
assert ["dead end" in status for status in statuses[-2:]] == [True, False]


def made_up(length):
    return "".join(rng.choices(string.ascii_uppercase, k=length))


for verb in ["add", "ban"]:
    commands = [f"{verb} {made_up(15)}" for _ in range(4_000)]
    play(f"{verb} with an empty list", ["." * 15], [], commands, most_megabytes=20)


def random_steps(count, words):
    """Draws edits of each kind in 1A, whose seven squares so go in and out of dead ends."""
    fitting = [word for word in words if len(word) == 7]
    commands = []
    for _ in range(count):
        commands.append(rng.choice([
            f"enter 1 {rng.randint(1, 7)} {rng.choice('EEQ7')}",
            f"enter 1 {rng.randint(1, 7)} {rng.choice('EEQ7')}",
            f"erase 1 {rng.randint(1, 7)}",
            f"place 1A {rng.choice(fitting)}",
            "clear 1A",
            "clear 1A all",
        ]))

    return commands


# No kind of step may keep anything that grows with the list. Those are megabytes here.
statuses = play("any steps", SHAPE, words, random_steps(400, words), most_megabytes=20)
assert sum("dead end" in status for status in statuses) > 50
