#!/usr/bin/env python3
"""Checks that a slope doesn't make a suggestion slow on a lawn of ordinary size."""
import random

from session import Session

COLUMNS, ROWS = 60, 40
# These take up to about half a second. The rest is left for a slow machine.
MAX_SECONDS = 4


def check(folder, slope, margins, bag_size):
    """The slope fills the lawn but for a flat margin, and the heap is in the northwest corner."""
    left, top, right, bottom = margins
    hill = "." * left + slope * (COLUMNS - left - right) + "." * right
    rows = ["." * COLUMNS] * top + [hill] * (ROWS - top - bottom) + ["." * COLUMNS] * bottom
    rows[0] = "H" + rows[0][1:]

    lawn = Session(folder, rows, bag_size)
    lawn.type(b"2f\r\rkq")
    seconds = lawn.wait_for_exit()
    map_text = lawn.read("numbered-map.txt")
    assert map_text.startswith("Route 1") and "not on this route" not in map_text
    assert seconds < MAX_SECONDS, f"{seconds:.1f} s for slope {slope}, {margins}, bag {bag_size}"


# This one can only be crossed away from the heap.
check("corner", "9", (2, 2, 2, 2), 30)

rng = random.Random(1)
for slope in "0123456789abcdef":
    check(slope, slope, [rng.randint(1, 4) for _ in range(4)], rng.randint(12, 24))
