#!/usr/bin/env python3
"""Has the built program, $PROGRAM, finish a large lawn, and then follows the helper's directions
with a mower of its own, which shares no code with the program."""
import random
import re

from session import Session

SIDE, BAG = 150, 200
# For each direction, its step and its bit in a slope's digit.
MOVES = {"north": (0, -1, 1), "east": (1, 0, 2), "south": (0, 1, 4), "west": (-1, 0, 8)}


def make_rows():
    """Beds and banks never touch each other or the edge, so only the fenced square is out of reach."""
    rng = random.Random(1)
    rows = [["."] * SIDE for _ in range(SIDE)]
    for top in range(10, SIDE - 10, 10):
        for left in range(10, SIDE - 10, 10):
            mark, width, height = rng.choice("..##5a14"), rng.randint(1, 8), rng.randint(1, 8)
            for y in range(top, top + height):
                rows[y][left : left + width] = mark * width
    rows[3][3:6], rows[4][3:6], rows[5][3:6] = "###", "#.#", "###"
    rows[0][0] = "H"
    return ["".join(row) for row in rows]


def mow(rows, map_text):
    """Returns the squares that the directions cut."""
    x = y = load = 0
    cut = set()
    for name, count in re.findall(r"(north|east|south|west) (\d+)", map_text):
        dx, dy, bit = MOVES[name]
        for _ in range(int(count)):
            assert 0 <= x + dx < SIDE and 0 <= y + dy < SIDE, "off the grounds"
            for mark in rows[y][x], rows[y + dy][x + dx]:
                assert mark in ".H" or (mark != "#" and not int(mark, 16) & bit), (x, y, name)
            x, y = x + dx, y + dy
            if rows[y][x] == "H":
                load = 0
            elif (x, y) not in cut:
                cut.add((x, y))
                load += 1
            assert load <= BAG, "the bag is overfilled"
    assert (x, y) == (0, 0), "it doesn't end at the heap"
    return cut


rows = make_rows()
park = Session("park", rows, BAG)

# Walk, suggest a finish, close the list, take the finish, keep it and quit.
park.type(b"2f\r\rkq")
park.wait_for_exit()

map_text = park.read("numbered-map.txt")
grass = {(x, y) for y, row in enumerate(rows) for x, mark in enumerate(row) if mark not in "#H"}
assert grass - mow(rows, map_text) == {(4, 4)}
assert re.search(r"Not cut:\nRow 5, column 5: no way in\n(\f.*\n)?\nLoad 1 ", map_text)
