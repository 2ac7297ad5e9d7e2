#!/usr/bin/env python3
"""Checks that an answer that can't be written isn't reported as a success."""
from bankfit import run

with open("/dev/full", "wb") as full:
    lost = run("tile 1 by 1\nfield x 4\nread r: x[0][0]", stdout=full)
assert lost.returncode == 3 and "output was lost" in lost.stderr
