#!/usr/bin/env python3
"""Checks that of many swizzles that tie, the same one is chosen on one core as on all of them."""
import os

from bankfit import run

ties = "tile 64 by 64\nfield x 4\nread r for i in 0..64: x[lane%8*8][i]"
on_all = run(ties)
os.sched_setaffinity(0, {min(os.sched_getaffinity(0))})
on_one = run(ties)
assert on_all.returncode == on_one.returncode == 0
assert "^" in on_all.stdout and on_one.stdout == on_all.stdout
