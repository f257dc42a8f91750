#!/usr/bin/env python3
"""Links the map to a file that the built program may not reach, and checks all that it prints."""
import os
import subprocess

from session import Session

first = Session("front", ["H...", "...."], 8)
first.type(b"2f\rkq")
first.wait_for_exit()
map_text = first.read("numbered-map.txt")
os.rename("front/numbered-map.txt", "helper.txt")
os.symlink("../helper.txt", "front/numbered-map.txt")

linked = Session("front", stderr=subprocess.PIPE)
linked.type(b"\x1b[Cbq")
linked.wait_for_exit()
printed = linked.program.stderr.read().decode()
assert printed == (
    "onepass: The map's link was replaced. The copy it pointed to won't be kept up to date.\n"
), printed
assert linked.read("numbered-map.txt") == "There's no kept route that fits the grounds.\n"
assert linked.read("../helper.txt") == map_text
