"""What the scripts share: a large puzzle, and a session with the built program."""
import os
import subprocess
import time

TOP = """\
.......#......#......
.......#......#......
.......#......#......
...#.......#.....#...
....#.....#.....#....
.....#...#.....#.....
###...#......#.......
........#........####
.......#....#........
...#.......#......###""".split()
SHAPE = TOP + [".....#.........#....."] + [row[::-1] for row in reversed(TOP)]
LETTERS = "EEEEEEEEEEAAAAAAASSSSSSTTTTTTOOOOOIIIIIRRRRRNNNNNLLLLDDDCCCUUMMPPHHGGBBYFWKVXZJQ"


def large_puzzle(rng):
    """Returns a fill of SHAPE, its answers, and 500,000 words that are random apart from those."""
    answers = []
    while not answers or len(set(answers)) < len(answers):
        fill = ["".join(c if c == "#" else rng.choice(LETTERS) for c in row) for row in SHAPE]
        lines = fill + ["".join(column) for column in zip(*fill)]
        answers = [run for line in lines for run in line.split("#") if len(run) > 1]

    words = set(answers)
    while len(words) < 500_000:
        words.add("".join(rng.choices(LETTERS, k=round(rng.triangular(3, 15, 7)))))

    return fill, answers, rng.sample(sorted(words), len(words))


class Session:
    """Runs $PROGRAM on files that it writes in the current folder.

    `statuses` has the opening status, and then the one after each step that hasn't been undone.
    """

    def __init__(self, rows, words):
        with open("grid", "w") as file:
            file.write("\n".join(rows))
        with open("words", "w") as file:
            file.write("\n".join(words))

        started = time.monotonic()
        self.program = subprocess.Popen(
            [os.environ["PROGRAM"], "grid", "words"],
            stdin=subprocess.PIPE, stdout=subprocess.PIPE, text=True)
        self.statuses = [self.read_line()]
        print(f"loaded in {time.monotonic() - started:.2f} s: {self.statuses[0]}")

    def read_line(self):
        line = self.program.stdout.readline()
        assert line.endswith("\n"), "the program stopped"
        return line[:-1]

    def ask(self, command, line_count=1):
        print(command, file=self.program.stdin, flush=True)
        return [self.read_line() for _ in range(line_count)]

    def step(self, command, may_add=False):
        """Makes one edit. If `may_add`, it may be a `place` that says it added its word."""
        [reply] = self.ask(command)
        self.statuses.append(self.read_line() if may_add and reply.startswith("added") else reply)

    def edit(self, name, commands):
        """Makes these edits, and prints how long they took."""
        started = time.monotonic()
        for command in commands:
            self.step(command)
        print(f"{name}: {(time.monotonic() - started) / len(commands) * 1000:.2f} ms each")

    def undo_all(self):
        """Takes back every step. Each undo has to give the status from before its step."""
        while len(self.statuses) > 1:
            self.statuses.pop()
            assert self.ask("undo") == [self.statuses[-1]]

    def peak_megabytes(self):
        with open(f"/proc/{self.program.pid}/status") as file:
            return next(int(line.split()[1]) for line in file if line.startswith("VmHWM:")) / 1024

    def finish(self, last_commands=()):
        """Ends the input, and returns the lines that are still to be read."""
        self.program.stdin.writelines(f"{command}\n" for command in last_commands)
        self.program.stdin.close()
        lines = self.program.stdout.read().splitlines()
        assert self.program.wait() == 0
        return lines
