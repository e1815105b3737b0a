#!/usr/bin/env python3
# Gives the last box of the largest grid. The puzzle's page, the key and the printed line have to agree.
from pages import group, make, read_arrow

made = make(30, "hard", seed=3, given="right30")
[shape] = group(made.puzzle, "arrows")
assert shape.attrib == group(made.key, "arrows")[-1].attrib

arrow = read_arrow(shape)
assert (arrow.column, arrow.row) == (30, 29)
assert made.given_line == {270: "right30: W", 315: "right30: NW"}[arrow.degrees]
