#!/usr/bin/env python3
"""Holds down a key that's slow on a large lawn, and checks that saves don't wait for the backlog."""
import json

from session import Session

SIDE, BAG, PRESSES = 200, 60, 400

park = Session("park", ["H" + "." * (SIDE - 1)] + ["." * SIDE] * (SIDE - 1), BAG)
park.type(b"+" * PRESSES)

saved_sizes = {BAG}
while len(saved_sizes) < 3:
    park.wait_briefly()
    saved_sizes.add(json.loads(park.read("lawn.json"))["bag_size"])
    assert BAG + PRESSES not in saved_sizes, "saves waited until every key had been handled"
