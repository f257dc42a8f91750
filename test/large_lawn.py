#!/usr/bin/env python3
"""Has the built program, $PROGRAM, finish a large lawn, and then follows the helper's directions
with a mower of its own, which shares no code with the program."""
import fcntl
import json
import os
import pty
import random
import re
import struct
import subprocess
import termios

SIDE, BAG = 150, 200
# For each direction, its step and its bit in a slope's digit.
MOVES = {"north": (0, -1, 1), "east": (1, 0, 2), "south": (0, 1, 4), "west": (-1, 0, 8)}


def make_rows():
    """Beds and banks never touch each other or the edge, so only the fenced square is out of reach."""
    rng = random.Random(1)
    rows = [["."] * SIDE for _ in range(SIDE)]
    for top in range(10, SIDE - 10, 10):
        for left in range(10, SIDE - 10, 10):
            mark, width, height = rng.choice("..##5a14"), rng.randint(1, 8), rng.randint(1, 8)
            for y in range(top, top + height):
                rows[y][left : left + width] = mark * width
    rows[3][3:6], rows[4][3:6], rows[5][3:6] = "###", "#.#", "###"
    rows[0][0] = "H"
    return ["".join(row) for row in rows]


def type_into_program(keys):
    keyboard, terminal = pty.openpty()
    fcntl.ioctl(terminal, termios.TIOCSWINSZ, struct.pack("4H", 24, 80, 0, 0))
    program = subprocess.Popen([os.environ["PROGRAM"], "park"], stdin=terminal, stdout=terminal)
    os.close(terminal)
    screen = b""
    while b"Lawn" not in screen:
        screen += os.read(keyboard, 4096)
    os.write(keyboard, keys)
    try:
        while os.read(keyboard, 4096):
            pass
    except OSError:
        pass  # On Linux, this is how a read says that the program has closed the terminal.
    assert program.wait() == 0


def mow(rows, page):
    """Returns the squares that the directions cut."""
    x = y = load = 0
    cut = set()
    for name, count in re.findall(r"(north|east|south|west) (\d+)", page):
        dx, dy, bit = MOVES[name]
        for _ in range(int(count)):
            assert 0 <= x + dx < SIDE and 0 <= y + dy < SIDE, "off the grounds"
            for mark in rows[y][x], rows[y + dy][x + dx]:
                assert mark in ".H" or (mark != "#" and not int(mark, 16) & bit), (x, y, name)
            x, y = x + dx, y + dy
            if rows[y][x] == "H":
                load = 0
            elif (x, y) not in cut:
                cut.add((x, y))
                load += 1
            assert load <= BAG, "the bag is overfilled"
    assert (x, y) == (0, 0), "it doesn't end at the heap"
    return cut


rows = make_rows()
os.mkdir("park")
with open("park/lawn.json", "w") as file:
    json.dump({"bag_size": BAG, "map": rows}, file)

# Walk, suggest a finish, close the list, take the finish, keep it and quit.
type_into_program(b"2f\r\rkq")

with open("park/numbered-map.txt") as file:
    page = file.read()
grass = {(x, y) for y, row in enumerate(rows) for x, mark in enumerate(row) if mark not in "#H"}
assert grass - mow(rows, page) == {(4, 4)}
assert page.endswith("Not cut:\nRow 5, column 5: no way in\n")
