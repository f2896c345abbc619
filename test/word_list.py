#!/usr/bin/env python3
"""Gives the built program a long, scored word list, and expects every word of it back."""
import random
import string

from support import Session

LENGTHS = range(2, 26)

rng = random.Random(1)
words = ["".join(rng.choices(string.ascii_letters, k=rng.choice(LENGTHS))) for _ in range(100_000)]
lines = [f"{word};{rng.randrange(100)}" for word in words]

# The grid has one slot of each length, and none of them cross.
session = Session(["#".join("." * length for length in LENGTHS)], lines)
shown = session.finish(f"show {index + 1}A" for index in range(len(LENGTHS)))
assert shown == sorted({word.upper() for word in words}, key=lambda word: (len(word), word))
