# Helps the scripts to make a puzzle with the built program, and read its pages with a real XML parser.
import collections
import os
import re
import subprocess
import xml.etree.ElementTree as xml

# `given_line` is what the program printed before the pages' names, or None.
Made = collections.namedtuple("Made", "given_line puzzle key")

# Degrees are clockwise from north.
Arrow = collections.namedtuple("Arrow", "column row degrees")


def make(size, grade, seed, given=None):
    options = ["--size", str(size), "--grade", grade, "--seed", str(seed)] + (["--given", given] if given else [])
    lines = subprocess.check_output([os.environ["PROGRAM"], *options], text=True).splitlines()
    given_line = lines.pop(0) if given else None
    return Made(given_line, *(xml.parse(name).getroot() for name in lines))


def group(page, name):
    return page.find(f".//*[@id='{name}']")


# Returns the board's left, top and scale on the page.
def placing(page):
    board = page.find(".//*[@id='boxes']/..")
    transform = re.fullmatch(r"translate\((\S+) (\S+)\) scale\((\S+)\)", board.get("transform"))
    return map(float, transform.groups())


# Squares count from 0, so a border box is at -1 or at the grid's size.
def cell(coordinate):
    return int(coordinate) // 100 - 1


def read_arrow(shape):
    x, y, degrees = map(int, re.findall(r"\d+", shape.get("transform")))
    return Arrow(cell(x), cell(y), degrees)
