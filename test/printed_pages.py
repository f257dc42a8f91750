#!/usr/bin/env python3
"""Has the built program print a lawn of 120 by 80 on both papers and reversed, and reads it back."""
import json
import re

from session import Session

COLUMNS, ROWS, BAG = 120, 80, 60
MOVES = {"N": (0, -1), "E": (1, 0), "S": (0, 1), "W": (-1, 0)}
UP, DOWN, RIGHT, LEFT = b"\x1b[A", b"\x1b[B", b"\x1b[C", b"\x1b[D"
# A save waits for half a second, which leaves it this long. It takes about a tenth of that.
MAX_SECONDS = 0.5


def arrows_in(load):
    """Returns the column and row of each arrow or star in a load's panels."""
    places = []
    for ruler, rows in re.findall(r"^( +\d[\d ]*)\n((?: *\d+ .*\n)+)", load, re.M):
        columns = {number.end(): int(number[0]) for number in re.finditer(r"\d+", ruler)}
        for row in rows.splitlines():
            places += [(columns[a.end()], int(row.split()[0])) for a in re.finditer("[<>^v*]", row)]
    return places


def check(text, route, width, height):
    """Returns the squares that each load cuts."""
    pages = [page.splitlines() for page in text.split("\f")]
    for number, lines in enumerate(pages, 1):
        assert lines[0] == f"Route 1, page {number} of {len(pages)}"
        assert len(lines) <= height and max(map(len, lines)) <= width

    for load, number in re.findall(r"^Load (\d+) starts on page (\d+)", text, re.M):
        assert any(line.startswith(f"Load {load} of ") for line in pages[int(number) - 1][2:])

    x = y = 1
    steps, seen, squares, seconds = "", {(x, y)}, 0, 0
    cuts = []
    for load in re.split(r"^Load \d+ of \d+: cuts ", text, flags=re.M)[1:]:
        count, minutes, rest = map(int, re.match(r"(\d+) squares?, time (\d+):(\d+)", load).groups())
        legs = re.findall(r"(north|east|south|west) (\d+)", load)
        letters = "".join(name[0].upper() * int(length) for name, length in legs)
        cut = []
        for letter in letters:
            x, y = x + MOVES[letter][0], y + MOVES[letter][1]
            if (x, y) not in seen:
                seen.add((x, y))
                cut.append((x, y))
        assert sorted(arrows_in(load)) == sorted(cut) and len(cut) == count <= BAG
        cuts.append(set(cut))
        steps, squares, seconds = steps + letters, squares + count, seconds + 60 * minutes + rest

    assert steps == route and squares == 9599
    assert f"\nTime {seconds // 60}:{seconds % 60:02}," in text
    return cuts


def after(keys):
    """Reopens the lawn, types the keys and quits. Returns the processor time and the numbered map."""
    session = Session("park")
    session.type(keys + b"q")
    return session.wait_for_exit(), session.read("numbered-map.txt")


park = Session("park", ["H" + "." * (COLUMNS - 1)] + ["." * COLUMNS] * (ROWS - 1), BAG)
park.type(b"2f\r\rkq")
park.wait_for_exit()
[best] = json.loads(park.read("lawn.json"))["routes"]
check(park.read("numbered-map.txt"), best, 80, 60)

time_taken, sideways = after(b"3p")
assert time_taken < MAX_SECONDS, f"{time_taken:.2f} s to turn the paper and save"
cuts = check(sideways, best, 120, 40)

time_taken, backwards = after(b"3r")
assert time_taken < MAX_SECONDS, f"{time_taken:.2f} s to reverse the route and save"
[reverse] = json.loads(park.read("lawn.json"))["routes"]
assert reverse != best and check(backwards, reverse, 120, 40) == cuts
_, forwards = after(b"3r")
assert forwards == sideways and json.loads(park.read("lawn.json"))["routes"] == [best]

_, no_route = after(RIGHT * (COLUMNS - 1) + DOWN * (ROWS - 1) + b"h")
assert no_route == "There's no kept route that fits the grounds.\n"
_, moved_back = after(LEFT * (COLUMNS - 1) + UP * (ROWS - 1) + b"h")
assert moved_back == sideways
