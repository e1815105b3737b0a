#!/usr/bin/env python3
# Checks grids that outlast the search. It has to give up in time.
import os

from grids import expect, random_grid

SECONDS = 60

# This is one size up from those that are always decided.
RING_WITH_A_SLIP = "......... ......... ...34.... ..3..4... ..3..3... ...43.... ......... ......... ........."

expect("undecided", RING_WITH_A_SLIP.split(), SECONDS)
expect("undecided", random_grid(30, 13, "34"), SECONDS)
assert os.listdir() == [], "a check with no name may leave nothing on the disk"
