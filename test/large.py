#!/usr/bin/env python3
# Makes a large key with the built program, reads it with a real XML parser, and follows its arrows.
# It also checks that both boards fit their pages, and gives the last box of the largest grid.
import collections
import math
import os
import re
import subprocess
import xml.etree.ElementTree as xml

SIDE = 20


def group(page, name):
    return page.find(f".//*[@id='{name}']")


def cell(coordinate):
    return int(coordinate) // 100 - 1


def numbers(page):
    return {(cell(n.get("x")), cell(n.get("y"))): int(n.text) for n in group(page, "numbers")}


def check_fit(page):
    board = page.find(".//*[@id='boxes']/..")
    transform = re.fullmatch(r"translate\((\S+) (\S+)\) scale\((\S+)\)", board.get("transform"))
    left, top, scale = map(float, transform.groups())
    width = scale * 100 * (SIDE + 2)
    page_width = float(page.getroot().get("width"))
    assert 0 < left < page_width / 10 and abs(2 * left + width - page_width) < 0.1
    assert 0 < top and top + width < float(group(page, "caption")[0].get("y")) - 15


for grade in ["easy", "hard"]:
    command = [os.environ["PROGRAM"], "--size", str(SIDE), "--grade", grade, "--seed", "1"]
    puzzle, key = map(xml.parse, subprocess.check_output(command, text=True).split())
    assert len(group(key, "arrows")) == 4 * SIDE
    check_fit(puzzle)
    check_fit(key)

    counts = collections.Counter()
    for arrow in group(key, "arrows"):
        x, y, degrees = map(int, re.findall(r"\d+", arrow.get("transform")))
        right, down = round(math.sin(math.radians(degrees))), -round(math.cos(math.radians(degrees)))
        line = [(cell(x) + steps * right, cell(y) + steps * down) for steps in range(1, SIDE + 1)]
        squares = [(column, row) for column, row in line if 0 <= column < SIDE and 0 <= row < SIDE]
        assert squares, arrow.attrib
        counts.update(squares)

    assert numbers(puzzle) and numbers(puzzle) == numbers(key)
    for square, count in numbers(puzzle).items():
        assert counts[square] == count, square

command = [os.environ["PROGRAM"], "--size", "30", "--seed", "3", "--given", "right30"]
line, *names = subprocess.check_output(command, text=True).splitlines()
puzzle, key = map(xml.parse, names)
[given] = group(puzzle, "arrows")
assert given.attrib == group(key, "arrows")[-1].attrib
x, y, degrees = map(int, re.findall(r"\d+", given.get("transform")))
assert (cell(x), cell(y), line) == (30, 29, {270: "right30: W", 315: "right30: NW"}[degrees])
