# Helps the scripts to draw grids, have the built program check them, and follow its answers.
import collections
import os
import random
import subprocess

STEPS = dict(N=(-1, 0), NE=(-1, 1), E=(0, 1), SE=(1, 1), S=(1, 0), SW=(1, -1), W=(0, -1), NW=(-1, -1))
ANSWERS_SHOWN = {"easy": 1, "hard": 1, "needs guessing": 1, "several answers": 2, "no answer": 0, "undecided": 0}


def run(*options, text="", seconds=60):
    command = [os.environ["PROGRAM"], *options]
    return subprocess.run(command, input=text, capture_output=True, text=True, timeout=seconds)


def boxes(side):
    along = range(side)
    return [(row, at) for row in [-1, side] for at in along] + [(at, column) for column in [-1, side] for at in along]


def trail(side, box, direction):
    down, right = STEPS[direction]
    line = [(box[0] + steps * down, box[1] + steps * right) for steps in range(1, side + 1)]
    return [(row, column) for row, column in line if 0 <= row < side and 0 <= column < side]


def counts(side, directions):
    trails = [trail(side, box, direction) for box, direction in zip(boxes(side), directions, strict=True)]
    assert all(trails)
    passes = collections.Counter(square for squares in trails for square in squares)
    return ["".join(str(passes[row, column]) for column in range(side)) for row in range(side)]


# Returns the counts of random arrows, with only these digits left in.
def random_grid(side, seed, digits, straight_weight=1):
    rng = random.Random(seed)
    directions = []
    for box in boxes(side):
        names = [name for name in STEPS if trail(side, box, name)]
        directions += rng.choices(names, [straight_weight if len(name) == 1 else 1 for name in names])
    return ["".join(mark if mark in digits else "." for mark in row) for row in counts(side, directions)]


# Returns the report's lines, once every answer in it has been followed across the grid. With None, any
# verdict but `undecided` will do.
def expect(verdict, rows, seconds):
    result = run("--check", text="\n".join(rows), seconds=seconds)
    lines = result.stdout.splitlines()
    if verdict is None:
        verdict = lines[0]
        assert verdict != "undecided", rows
    is_graded = verdict in ["easy", "hard"]
    assert (lines[0], result.returncode) == (verdict, 0 if is_graded else 3), (rows, result)
    assert len(lines) == 1 + 4 * ANSWERS_SHOWN[verdict] + 2 * is_graded

    answers = [lines[1 + 4 * at : 5 + 4 * at] for at in range(ANSWERS_SHOWN[verdict])]
    assert all(first < second for first, second in zip(answers, answers[1:]))
    for answer in answers:
        exact = counts(len(rows), [word for line in answer for word in line.split()[1:]])
        assert all(typed in [".", count] for typed, count in zip("".join(rows), "".join(exact)))
    return lines
