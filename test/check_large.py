#!/usr/bin/env python3
# Checks grids of the largest size. Each has to get its verdict in time.
import os

from grids import expect, random_grid, run

SECONDS = 60


def check_own_puzzles():
    for grade in ["easy", "hard"]:
        made = run("--size", "30", "--grade", grade, "--seed", "3", "--text", "--out", "unmade").stdout
        assert expect(grade, made.replace(" ", "").splitlines()[1:], SECONDS)[-1] == "spare: none"


def check_empty_and_full_grids():
    expect("several answers", ["." * 30] * 30, SECONDS)
    expect("needs guessing", ["4" * 30] * 30, SECONDS)
    expect("no answer", ["5" * 30] * 30, SECONDS)
    expect("several answers", random_grid(30, 1, "012345678"), SECONDS)
    expect("easy", random_grid(30, 8, "012345678"), SECONDS)


# A hard grid with hundreds of numbers is the slowest to find the spare ones of.
def check_crowded_hard_grid():
    expect("hard", random_grid(30, 58, "3456", straight_weight=3), SECONDS)


check_own_puzzles()
check_empty_and_full_grids()
check_crowded_hard_grid()
assert os.listdir() == [], "neither --text nor a check with no name may leave anything on the disk"
