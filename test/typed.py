#!/usr/bin/env python3
# Checks large and awkward grids with the built program. Each gets its verdict within a minute, or ten
# seconds up to size 8. Every answer is followed across the grid, and only a graded grid with a name
# leaves anything on the disk.
import collections
import itertools
import os
import pathlib
import random
import subprocess

STEPS = dict(N=(-1, 0), NE=(-1, 1), E=(0, 1), SE=(1, 1), S=(1, 0), SW=(1, -1), W=(0, -1), NW=(-1, -1))
ANSWERS_SHOWN = {"easy": 1, "hard": 1, "needs guessing": 1, "several answers": 2, "no answer": 0, "undecided": 0}


def run(*options, text="", seconds=60):
    command = [os.environ["PROGRAM"], *options]
    return subprocess.run(command, input=text, capture_output=True, text=True, timeout=seconds)


def boxes(side):
    along = range(side)
    return [(row, at) for row in [-1, side] for at in along] + [(at, column) for column in [-1, side] for at in along]


def trail(side, box, direction):
    down, right = STEPS[direction]
    line = [(box[0] + steps * down, box[1] + steps * right) for steps in range(1, side + 1)]
    return [(row, column) for row, column in line if 0 <= row < side and 0 <= column < side]


def counts(side, directions):
    trails = [trail(side, box, direction) for box, direction in zip(boxes(side), directions, strict=True)]
    assert all(trails)
    passes = collections.Counter(square for squares in trails for square in squares)
    return ["".join(str(passes[row, column]) for column in range(side)) for row in range(side)]


# Returns the counts of random arrows, with only these digits left in.
def random_grid(side, seed, digits, straight_weight=1):
    rng = random.Random(seed)
    directions = []
    for box in boxes(side):
        names = [name for name in STEPS if trail(side, box, name)]
        directions += rng.choices(names, [straight_weight if len(name) == 1 else 1 for name in names])
    return ["".join(mark if mark in digits else "." for mark in row) for row in counts(side, directions)]


# Returns the counts of random arrows on just these squares of a grid of 8, and a few more. In most
# grids, one or two of the pattern's numbers are off by one.
def patterned_grid(rng, pattern):
    exact = random_grid(8, rng.random(), "012345678")
    shown = pattern + [(rng.randrange(8), rng.randrange(8)) for _ in range(rng.randrange(5))]
    numbers = {(row, column): int(exact[row][column]) for row, column in shown}
    for square in rng.sample(pattern, rng.choice([0, 1, 1, 2])):
        numbers[square] = abs(numbers[square] + rng.choice([-1, 1]))
    return ["".join(str(numbers.get((row, column), ".")) for column in range(8)) for row in range(8)]


def ring(top, left):
    around = [(0, 1), (0, 2), (1, 3), (2, 3), (3, 2), (3, 1), (2, 0), (1, 0)]
    return [(top + down, left + right) for down, right in around]


def with_reflections(squares):
    turned = squares + [(column, row) for row, column in squares]
    return sorted({seen for row, column in turned for seen in itertools.product([row, 7 - row], [column, 7 - column])})


# With None, any verdict but `undecided` will do.
def expect(verdict, rows):
    result = run("--check", text="\n".join(rows), seconds=10 if len(rows) <= 8 else 60)
    lines = result.stdout.splitlines()
    if verdict is None:
        verdict = lines[0]
        assert verdict != "undecided", rows
    is_graded = verdict in ["easy", "hard"]
    assert (lines[0], result.returncode) == (verdict, 0 if is_graded else 3), (rows, result)
    assert len(lines) == 1 + 4 * ANSWERS_SHOWN[verdict] + 2 * is_graded

    answers = [lines[1 + 4 * at : 5 + 4 * at] for at in range(ANSWERS_SHOWN[verdict])]
    assert all(first < second for first, second in zip(answers, answers[1:]))
    for answer in answers:
        exact = counts(len(rows), [word for line in answer for word in line.split()[1:]])
        assert all(typed in [".", count] for typed, count in zip("".join(rows), "".join(exact)))
    return lines


# These came from altering grids of 8 again and again, to make a search as long as possible.
expect("no answer", "..4...4. .2..4.2. 3.3....3 .3....4. .3..334. ...3...2 4..3.4.. 3..34...".split())
expect("no answer", ".33..3.. .2..2.2. 33.....3 3..3..3. ..4....2 ..35.... ..443.23 ....4.4.".split())
expect("needs guessing", "..4..... .2..4.2. 3.3..2.3 .3...... ....334. ...3...2 4..3.4.. 3..34...".split())
expect("needs guessing", ".3.33.4. ..2343.. .42....3 .4....43 44.3.... .....2.. ..4434.. ..4.4..3".split())
expect("several answers", "..34..43 ....3... .2.....3 33..2.3. 33....2. 5......4 ...23..3 .23..3..".split())

# A pattern's numbers can depend on each other in ways that no one or two of them show.
rng = random.Random(1)
for top, left, _ in itertools.product(range(5), range(5), range(4)):
    expect(None, patterned_grid(rng, ring(top, left)))
for _ in range(100):
    quarter = [(rng.randrange(4), rng.randrange(4)) for _ in range(rng.randint(1, 4))]
    expect(None, patterned_grid(rng, with_reflections(quarter)))

for grade in ["easy", "hard"]:
    made = run("--size", "30", "--grade", grade, "--seed", "3", "--text", "--out", "unmade").stdout
    assert expect(grade, made.replace(" ", "").splitlines()[1:])[-1] == "spare: none"

expect("several answers", ["." * 30] * 30)
expect("needs guessing", ["4" * 30] * 30)
expect("no answer", ["5" * 30] * 30)
expect("several answers", random_grid(30, 1, "012345678"))
expect("easy", random_grid(30, 8, "012345678"))

# A hard grid with hundreds of numbers is the slowest to find the spare ones of.
expect("hard", random_grid(30, 58, "3456", straight_weight=3))
expect("undecided", random_grid(30, 13, "34"))

# One size up from those that are always decided, a ring with a slip outlasts the search.
expect("undecided", "......... ......... ...34.... ..3..4... ..3..3... ...43.... ......... ......... .........".split())

SMALL = "1.32\n43.4\n0.2.\n...2\n"
assert run("--check", "--out", "unmade", text="# a long comment\n" * 1_000_000 + SMALL).returncode == 0
assert run("--check", "--name", "june", "--out", "unmade", text="33\n33\n").returncode == 3
assert run("--check", "--name", "june", "--out", "unmade", text="33\n3\n").returncode == 2
assert os.listdir() == []

assert run("--check", "--name", "here", text=SMALL).returncode == 0
assert run("--check", "--name", "there", "--out", "new/pages", text=SMALL).returncode == 0
assert sorted(str(path) for path in pathlib.Path().glob("**/*.svg")) == [
    "arrows-here-key.svg",
    "arrows-here.svg",
    "new/pages/arrows-there-key.svg",
    "new/pages/arrows-there.svg",
]
