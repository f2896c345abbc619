#!/usr/bin/env python3
"""Gives the built program a long, scored word list, and expects every word of it back."""
import os
import random
import string
import subprocess

LENGTHS = range(2, 26)

rng = random.Random(1)
words = ["".join(rng.choices(string.ascii_letters, k=rng.choice(LENGTHS))) for _ in range(100_000)]
with open("words", "w") as file:
    file.write("\n".join(f"{word};{rng.randrange(100)}" for word in words))

# The grid has one slot of each length, and none of them cross.
with open("grid", "w") as file:
    file.write("#".join("." * length for length in LENGTHS))

shown = subprocess.run(
    [os.environ["PROGRAM"], "grid", "words"],
    input="".join(f"show {index + 1}A\n" for index in range(len(LENGTHS))),
    stdout=subprocess.PIPE, text=True, check=True)

expected = sorted({word.upper() for word in words}, key=lambda word: (len(word), word))
assert shown.stdout.splitlines()[1:] == expected
