"""What the scripts share: a large puzzle, and a session with the built program."""
import os
import subprocess

TOP = """\
.......#......#......
.......#......#......
.......#......#......
...#.......#.....#...
....#.....#.....#....
.....#...#.....#.....
###...#......#.......
........#........####
.......#....#........
...#.......#......###""".split()
SHAPE = TOP + [".....#.........#....."] + [row[::-1] for row in reversed(TOP)]
LETTERS = "EEEEEEEEEEAAAAAAASSSSSSTTTTTTOOOOOIIIIIRRRRRNNNNNLLLLDDDCCCUUMMPPHHGGBBYFWKVXZJQ"


def large_puzzle(rng):
    """Returns a fill of SHAPE, its answers, and 500,000 words that are random apart from those."""
    answers = []
    while not answers or len(set(answers)) < len(answers):
        fill = ["".join(c if c == "#" else rng.choice(LETTERS) for c in row) for row in SHAPE]
        lines = fill + ["".join(column) for column in zip(*fill)]
        answers = [run for line in lines for run in line.split("#") if len(run) > 1]

    words = set(answers)
    while len(words) < 500_000:
        words.add("".join(rng.choices(LETTERS, k=round(rng.triangular(3, 15, 7)))))

    return fill, answers, rng.sample(sorted(words), len(words))


class Session:
    """Runs $PROGRAM on files that it writes in the current folder."""

    def __init__(self, rows, words):
        with open("grid", "w") as file:
            file.write("\n".join(rows))
        with open("words", "w") as file:
            file.write("\n".join(words))

        self.program = subprocess.Popen(
            [os.environ["PROGRAM"], "grid", "words"],
            stdin=subprocess.PIPE, stdout=subprocess.PIPE, text=True)
        self.opening = self.read_line()

    def read_line(self):
        return self.program.stdout.readline()

    def ask(self, command, line_count=1):
        print(command, file=self.program.stdin, flush=True)
        return [self.read_line() for _ in range(line_count)]

    def peak_megabytes(self):
        with open(f"/proc/{self.program.pid}/status") as file:
            return next(int(line.split()[1]) for line in file if line.startswith("VmHWM:")) / 1024

    def finish(self):
        self.program.stdin.close()
        assert self.program.wait() == 0
