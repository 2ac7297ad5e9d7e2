#!/usr/bin/env python3
"""Checks that the built program does no needless searching at real sizes."""
import os
import resource
import subprocess

# Limits are in seconds of processor time, over all cores, so that a busy machine doesn't matter.
A_FEW_SECONDS = 12


def run(description, limit, *options):
    done = subprocess.run(
        [os.environ["PROGRAM"], *options],
        input=description,
        capture_output=True,
        text=True,
        preexec_fn=lambda: resource.setrlimit(resource.RLIMIT_CPU, (limit, limit)),
    )
    assert done.returncode >= 0, f"stopped after {limit} s of processor time:\n{description}"
    return done


def check_refusal(description, budget, smallest):
    done = run(description, A_FEW_SECONDS, "--budget", str(budget))
    message = f"bankfit: nothing fits: the smallest layout needs a budget of {smallest}\n"
    assert (done.returncode, done.stdout, done.stderr) == (1, "", message), (description, done)


IMAGE = """array 196608
field v 1
read pixels for i in 0..2048 for c in 0..3: v[3*(32*i+lane)+c]
read columns for i in 0..768 for j in 0..8: v[768*(32*j+lane)+i]
"""
TABLE = """array 16383
field key 2
field tag 1
read keys for i in 0..2048: key[i*i*(lane + 1)*(lane + 7)/97 % 16383]
read tags for i in 0..2048: tag[i*i*(lane + 1)*(lane + 7)/97 % 16383]
"""

check_refusal(IMAGE, 49152, 196608)
check_refusal(TABLE, 49150, 49151)
