#!/usr/bin/env python3
"""Fills a Sunday-size grid from 500,000 words with the built program, then undoes every step.

The word list is random, apart from the answers of one hidden fill, which has to survive. First,
a long history of small edits has to take next to no memory. The grid is filled with every slot
locked.

Erasing a square and undoing that are slow, so most are emptied a slot at a time, unless the script
is given --erase-all.
"""
import random
import sys

from support import SHAPE, Session, large_puzzle


def show(session, slot_count):
    return session.ask("show", len(SHAPE) + slot_count + 1)


def slot_lines(shown):
    """Returns the fields of each slot's line: its name, letters, count and first candidates."""
    return [line.split() for line in shown[len(SHAPE):-1]]


def check_small_edits_take_little_memory(session):
    # An erase works out every slot's set again. If the history kept them all, these steps would
    # take six times the memory that loading did.
    loaded = session.peak_megabytes()
    session.edit("enter and erase", ["enter 1 1 e", "erase 1 1"] * 500)
    peak = session.peak_megabytes()
    print(f"peak memory: {loaded:.0f} MB loaded, and {peak:.0f} MB after 1,000 steps")
    assert peak < loaded * 1.25, "the history keeps too much for each step"


def check_word_edits_cancel_out(session, answers, opening):
    commands = [f"{verb} {word}" for word in answers[:50] for verb in ["ban", "add"]]
    session.edit("ban and add", commands)
    session.edit("place and clear", [f"place 1A {answers[0]}", "clear 1A"] * 10)
    assert show(session, len(answers)) == opening


def check_locking_every_slot(session, names, opening):
    for count, name in enumerate(reversed(names), 1):
        assert session.ask(f"lock {name}") == [f"locked {' '.join(names[-count:])}"]
    assert show(session, len(names)) == opening


def check_hidden_fill_survives(session, squares, answers):
    session.edit("enter", [f"enter {row} {column} {letter}" for row, column, letter in squares])
    assert not any("dead end" in status for status in session.statuses)
    first_candidates = [fields[3] for fields in slot_lines(show(session, len(answers)))]
    assert sorted(first_candidates) == sorted(answers)


def check_unlocking_every_slot(session, names):
    for name in names:
        assert session.ask(f"unlock {name}") == session.ask("locks")
    assert session.ask("locks") == ["(no locks)"]


def check_dead_end(session):
    session.step("enter 1 1 7")  # No word has a digit.
    assert session.statuses[-1].startswith("dead end at 1A")


def check_emptying_the_grid(session, erased, names, opening):
    session.edit("erase", [f"erase {row} {column}" for row, column, _ in erased])
    session.edit("clear", [f"clear {name} all" for name in names if name.endswith("A")])
    assert show(session, len(names)) == opening


def check_undoing_every_step(session, names, opening):
    session.undo_all()
    assert show(session, len(names)) == opening


def main():
    rng = random.Random(1)
    fill, answers, words = large_puzzle(rng)
    squares = [
        (r + 1, c + 1, x) for r, row in enumerate(fill) for c, x in enumerate(row) if x != "#"]
    rng.shuffle(squares)
    erased = squares if "--erase-all" in sys.argv else squares[:40]

    # The checks share one session, so that the last can undo the steps of all the others.
    session = Session(SHAPE, words)
    opening = show(session, len(answers))
    names = [fields[0] for fields in slot_lines(opening)]
    check_small_edits_take_little_memory(session)
    check_word_edits_cancel_out(session, answers, opening)
    check_locking_every_slot(session, names, opening)
    check_hidden_fill_survives(session, squares, answers)
    check_unlocking_every_slot(session, names)
    check_dead_end(session)
    check_emptying_the_grid(session, erased, names, opening)
    check_undoing_every_step(session, names, opening)
    session.finish()


main()
