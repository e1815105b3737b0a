#!/usr/bin/env python3
# Makes a large key with the built program, reads it with a real XML parser, and follows its arrows.
import collections
import math
import os
import re
import subprocess
import xml.etree.ElementTree as xml

SIDE = 20


def group(page, name):
    return page.find(f".//*[@id='{name}']")


def cell(coordinate):
    return int(coordinate) // 100 - 1


def numbers(page):
    return {(cell(n.get("x")), cell(n.get("y"))): int(n.text) for n in group(page, "numbers")}


for grade in ["easy", "hard"]:
    command = [os.environ["PROGRAM"], "--size", str(SIDE), "--grade", grade, "--seed", "1"]
    puzzle, key = map(xml.parse, subprocess.check_output(command, text=True).split())
    assert len(group(key, "arrows")) == 4 * SIDE

    counts = collections.Counter()
    for arrow in group(key, "arrows"):
        x, y, degrees = map(int, re.findall(r"\d+", arrow.get("transform")))
        right, down = round(math.sin(math.radians(degrees))), -round(math.cos(math.radians(degrees)))
        line = [(cell(x) + steps * right, cell(y) + steps * down) for steps in range(1, SIDE + 1)]
        squares = [(column, row) for column, row in line if 0 <= column < SIDE and 0 <= row < SIDE]
        assert squares, arrow.attrib
        counts.update(squares)

    assert numbers(puzzle) and numbers(puzzle) == numbers(key)
    for square, count in numbers(puzzle).items():
        assert counts[square] == count, square
