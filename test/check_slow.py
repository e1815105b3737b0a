#!/usr/bin/env python3
# Checks the grids of 8 that are slowest to search. Each has to be decided in time.
import itertools
import os
import random

from grids import expect, random_grid

SECONDS = 10

# These came from altering grids again and again, to make a search as long as possible.
SLOWEST_KNOWN = [
    ("no answer", "..4...4. .2..4.2. 3.3....3 .3....4. .3..334. ...3...2 4..3.4.. 3..34..."),
    ("no answer", ".33..3.. .2..2.2. 33.....3 3..3..3. ..4....2 ..35.... ..443.23 ....4.4."),
    ("needs guessing", "..4..... .2..4.2. 3.3..2.3 .3...... ....334. ...3...2 4..3.4.. 3..34..."),
    ("needs guessing", ".3.33.4. ..2343.. .42....3 .4....43 44.3.... .....2.. ..4434.. ..4.4..3"),
    ("several answers", "..34..43 ....3... .2.....3 33..2.3. 33....2. 5......4 ...23..3 .23..3.."),
]


# Returns the counts of random arrows on just these squares of a grid of 8, and a few more. In most
# grids, one or two of the pattern's numbers are off by one.
def patterned_grid(rng, pattern):
    exact = random_grid(8, rng.random(), "012345678")
    shown = pattern + [(rng.randrange(8), rng.randrange(8)) for _ in range(rng.randrange(5))]
    numbers = {(row, column): int(exact[row][column]) for row, column in shown}
    for square in rng.sample(pattern, rng.choice([0, 1, 1, 2])):
        numbers[square] = abs(numbers[square] + rng.choice([-1, 1]))
    return ["".join(str(numbers.get((row, column), ".")) for column in range(8)) for row in range(8)]


def ring(top, left):
    around = [(0, 1), (0, 2), (1, 3), (2, 3), (3, 2), (3, 1), (2, 0), (1, 0)]
    return [(top + down, left + right) for down, right in around]


def with_reflections(squares):
    turned = squares + [(column, row) for row, column in squares]
    return sorted({seen for row, column in turned for seen in itertools.product([row, 7 - row], [column, 7 - column])})


def check_slowest_known():
    for verdict, rows in SLOWEST_KNOWN:
        expect(verdict, rows.split(), SECONDS)


# A pattern's numbers can depend on each other in ways that no one or two of them show.
def check_rings(rng):
    for top, left, _ in itertools.product(range(5), range(5), range(4)):
        expect(None, patterned_grid(rng, ring(top, left)), SECONDS)


def check_symmetrical_patterns(rng):
    for _ in range(100):
        quarter = [(rng.randrange(4), rng.randrange(4)) for _ in range(rng.randint(1, 4))]
        expect(None, patterned_grid(rng, with_reflections(quarter)), SECONDS)


rng = random.Random(1)
check_slowest_known()
check_rings(rng)
check_symmetrical_patterns(rng)
assert os.listdir() == [], "a check with no name may leave nothing on the disk"
