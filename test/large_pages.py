#!/usr/bin/env python3
# Makes large puzzles with the built program. Both boards have to fit their pages, and the key's arrows
# have to give every printed count.
import collections
import math

from pages import cell, group, make, placing, read_arrow

SIDE = 20


def numbers(page):
    return {(cell(n.get("x")), cell(n.get("y"))): int(n.text) for n in group(page, "numbers")}


def trail(arrow):
    angle = math.radians(arrow.degrees)
    right, down = round(math.sin(angle)), -round(math.cos(angle))
    line = [(arrow.column + steps * right, arrow.row + steps * down) for steps in range(1, SIDE + 1)]
    return [(column, row) for column, row in line if 0 <= column < SIDE and 0 <= row < SIDE]


def check_fit(page):
    left, top, scale = placing(page)
    width = scale * 100 * (SIDE + 2)
    page_width = float(page.get("width"))
    assert 0 < left < page_width / 10 and abs(2 * left + width - page_width) < 0.1
    assert 0 < top and top + width < float(group(page, "caption")[0].get("y")) - 15


def check_counts(puzzle, key):
    arrows = [read_arrow(shape) for shape in group(key, "arrows")]
    assert len(arrows) == 4 * SIDE
    counts = collections.Counter()
    for arrow in arrows:
        assert trail(arrow), arrow
        counts.update(trail(arrow))

    assert numbers(puzzle) and numbers(puzzle) == numbers(key)
    for square, count in numbers(puzzle).items():
        assert counts[square] == count, square


for grade in ["easy", "hard"]:
    made = make(SIDE, grade, seed=1)
    check_fit(made.puzzle)
    check_fit(made.key)
    check_counts(made.puzzle, made.key)
