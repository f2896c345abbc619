#!/usr/bin/env python3
"""Checks that a long history takes little memory in the built program, and can all be undone."""
import random
import string
import sys

from support import SHAPE, Session, large_puzzle


def play(name, rows, words, commands, most_megabytes):
    """The commands may add `most_megabytes` to the peak, and so may undoing them."""
    session = Session(rows, words)
    loaded = session.peak_megabytes()
    for count, command in enumerate(commands, 1):
        session.step(command, may_add=True)
        assert session.peak_megabytes() < loaded + most_megabytes, f"{name}: step {count}"

    statuses = list(session.statuses)
    session.undo_all()
    peak = session.peak_megabytes()
    print(f"{name}: {loaded:.0f} MB loaded, and {peak:.0f} MB after {len(commands):,} steps")
    assert peak < loaded + most_megabytes
    session.finish()
    return statuses


def made_up(rng, length):
    return "".join(rng.choices(string.ascii_uppercase, k=length))


def erased_dead_ends(count):
    """Goes into a dead end this many times, and leaves it each time by erasing."""
    return ["enter 1 1 q", "enter 1 2 q"] + ["enter 1 3 q", "erase 1 3"] * count


def random_steps(rng, count, words):
    """Draws edits of each kind in 1A, whose seven squares so go in and out of dead ends.

    A word is new, listed or one that an earlier step used, so some steps change nothing, and others
    lift a ban or ban an added word.
    """
    fitting = [word for word in words if len(word) == 7]
    commands, used, banned = [], [made_up(rng, 7)], set()
    while len(commands) < count:
        word = rng.choice([
            made_up(rng, 7),
            made_up(rng, rng.randint(1, 15)),
            rng.choice(fitting),
            rng.choice(used),
        ])
        command = rng.choice([
            f"enter 1 {rng.randint(1, 7)} {rng.choice('EEQ7')}",
            f"enter 1 {rng.randint(1, 7)} {rng.choice('EEQ7')}",
            f"erase 1 {rng.randint(1, 7)}",
            f"place 1A {word}",
            "clear 1A",
            "clear 1A all",
            f"add {word}",
            f"ban {word}",
        ])
        if command.startswith("place") and (len(word) != 7 or word in banned):
            continue
        if command.startswith("add"):
            banned.discard(word)
        if command.startswith("ban"):
            banned.add(word)

        used.append(word)
        commands.append(command)

    return commands


def check_erasing_at_a_dead_end(words):
    statuses = play("erasing at a dead end", SHAPE, words, erased_dead_ends(100), most_megabytes=20)
    assert ["dead end" in status for status in statuses[-2:]] == [True, False]


def check_many_adds_and_bans(rng):
    for verb in ["add", "ban"]:
        commands = [f"{verb} {made_up(rng, 15)}" for _ in range(4_000)]
        play(f"{verb} with an empty list", ["." * 15], [], commands, most_megabytes=20)


def check_no_step_grows_with_the_list(rng, words):
    """Anything that did would take megabytes here."""
    statuses = play("any steps", SHAPE, words, random_steps(rng, 500, words), most_megabytes=20)
    assert sum("dead end" in status for status in statuses) > 50


def check_no_step_grows_with_the_history(rng, words):
    """This allows each step about a kilobyte."""
    few = words[:2_000]
    play("many steps", ["......."], few, random_steps(rng, 20_000, few), most_megabytes=20)


def check_full_sizes(rng, words):
    """These take minutes, so slow/run.sh asks for them."""
    for name, commands in {
        "1,000 dead ends": erased_dead_ends(1_000),
        "adds of 15 letters": [f"add {made_up(rng, 15)}" for _ in range(10_000)],
        "adds of any length": [f"add {made_up(rng, rng.randint(1, 15))}" for _ in range(10_000)],
        "bans of 15 letters": [f"ban {made_up(rng, 15)}" for _ in range(10_000)],
        "bans of listed words": [f"ban {word}" for word in words[:10_000]],
    }.items():
        play(name, SHAPE, words, commands, most_megabytes=60)


def main():
    rng = random.Random(1)
    _, _, words = large_puzzle(rng)
    check_erasing_at_a_dead_end(words)
    check_many_adds_and_bans(rng)
    check_no_step_grows_with_the_list(rng, words)
    check_no_step_grows_with_the_history(rng, words)
    if "--full-size" in sys.argv:
        check_full_sizes(rng, words)


main()
