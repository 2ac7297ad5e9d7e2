#!/usr/bin/env python3
"""Checks that the built program does no needless searching at real sizes."""
import math
import os
import random

from bankfit import answer, describe, run

# Limits are in seconds of processor time, over all cores, so that a busy machine doesn't matter.
A_FEW_SECONDS = 12
WELL_UNDER_A_MINUTE = 100


def check_refusal(description, budget, smallest):
    done = run(description, "--budget", str(budget), cpu_seconds=A_FEW_SECONDS)
    message = f"bankfit: nothing fits: the smallest layout needs a budget of {smallest}\n"
    assert (done.returncode, done.stdout, done.stderr) == (1, "", message), (description, done)


def check_answer(description, cpu_seconds, formulas, size, waits):
    found = answer(description, cpu_seconds=cpu_seconds)
    assert (found.cost, found.formulas) == ((waits, size), formulas), (description, found)


def read_every_field(shape, sizes, steps, index):
    """Describes fields of these sizes, each read at this record, counted in reading order."""
    at = [f"({index}) / {shape[1]}", f"({index}) % {shape[1]}"] if len(shape) == 2 else [index]
    fields = {f"f{n}": size for n, size in enumerate(sizes)}
    return describe(shape, fields, [(field, steps // len(sizes), *at, 1) for field in fields])


def plain_formulas(shape, sizes):
    record = sum(sizes)
    formula = f"{record * shape[1]}*row + {record}*col" if len(shape) == 2 else f"{record}*idx"
    return [formula] + [f"{formula} + {sum(sizes[:n])}" for n in range(1, len(sizes))]


def round_up(size, step):
    return -(-size // step) * step


def smallest_size(records, sizes, word):
    """With no wide reads, no row needs padding, so it only matters where the record is cut."""
    least = [0] + [math.inf] * len(sizes)
    for cut in range(len(sizes)):
        packed, alignment = 0, 1
        for end, size in enumerate(sizes[cut:], cut + 1):
            packed = round_up(packed, size & -size) + size
            alignment = max(alignment, size & -size)
            base = round_up(least[cut], max(alignment, word))
            least[end] = min(least[end], base + records * round_up(packed, alignment))
    return least[-1]


IMAGE = """array 196608
field v 1
read pixels for i in 0..2048 for c in 0..3: v[3*(32*i+lane)+c]
read columns for i in 0..768 for j in 0..8: v[768*(32*j+lane)+i]
"""
TABLE = """array 16383
field key 2
field tag 1
read keys for i in 0..2048: key[i*i*(lane + 1)*(lane + 7)/97 % 16383]
read tags for i in 0..2048: tag[i*i*(lane + 1)*(lane + 7)/97 % 16383]
"""

check_refusal(IMAGE, 49152, 196608)
check_refusal(TABLE, 49150, 49151)

# Scattered reads never end a search for few waits early, but a refusal needs no such search.
rng = random.Random(1)
for shape in (256, 256), (255, 257), (127, 129), (16383,), (65537,), (196608,):
    for count in 1, rng.randrange(2, 7), 32:
        records, sizes = math.prod(shape), rng.choices([1, 1, 2, 3, 4], k=count)
        banks, word = rng.choice([(32, 4), (32, 4), (48, 32)])
        text = read_every_field(shape, sizes, 4096, f"i*i*(lane + 1)*(lane + 7)/97 % {records}")
        smallest = smallest_size(records, sizes, word)
        budget = rng.choice([0, records * sum(sizes) - 1, smallest - 1, smallest - 1])
        check_refusal(text + f"banks {banks}\nword {word}", budget, smallest)

# Only the very last load rules out most layouts. It takes two rows, each with a byte of padding.
quads = "array 196608\nfield v 1\nread quads for i in 0..1024: v[4*(32*i+lane)] wide 4\n"
check_refusal(quads + "read odd: v[196601] wide 2", 262145, 2 * (131072 + 1))

# A palette with a copy for each lane, which nothing can improve on.
for shape in (8192,), (256, 32):
    palette = read_every_field(shape, [1, 1, 1, 1], 8192, "32*(i*i*(lane + 1)/97 % 256) + lane")
    check_answer(palette, A_FEW_SECONDS, plain_formulas(shape, [1, 1, 1, 1]), 32768, 0)

# Each lane keeps to its own bank, in records of an odd number of words with no gaps. So the plain
# array is at the floor, which is a wait in each step if 64 lanes read a word each.
for shape in (8192,), (16389,), (65536,), (128, 64), (255, 256):
    for lanes, words in (32, [[4], [2, 2], [1, 1, 2], [3, 1], [1, 1, 1, 1]]), (64, [[4]]):
        records, sizes = math.prod(shape), sum(rng.choices(words, k=rng.choice([3, 5, 9])), [])
        index = f"{lanes}*(i*i*(lane + 1)/97 % {records // lanes}) + lane"
        text = read_every_field(shape, sizes, 8192, index) + f"lanes {lanes}"
        floor = (lanes // 32 - 1) * (8192 // len(sizes)) * len(sizes)
        check_answer(text, A_FEW_SECONDS, plain_formulas(shape, sizes), records * sum(sizes), floor)

check_answer(IMAGE, WELL_UNDER_A_MINUTE, ["1*idx + 4*(idx >> 8)"], 199680, 0)

# Other images of bytes, read along and then down. Few layouts collide in the first half of the
# steps, and most widths have none that's good. The answer is no worse than a good fold by hand.
for is_one_read in False, True:
    for is_tight in False, True:
        rows, pitch = rng.choice([192, 256]), rng.choice([512, 768, 1024])
        along, down = "32*i + lane", f"{pitch}*(i % {rows // 32} * 32 + lane) + i / {rows // 32}"
        loop = f"for i in 0..{rows * pitch // 32}"
        reads = {f"along {loop}": along, f"down {loop}": down}
        if is_one_read:
            reads = {f"both for k in 0..2 {loop}": f"(1 - k)*({along}) + k*({down})"}
        common = "field v 1\n" + (f"budget {rows * pitch}\n" if is_tight else "")
        flat, by_hand = f"array {rows * pitch}\n", f"tile {rows * pitch // 256} by 256\n"
        for head, at in reads.items():
            flat += f"read {head}: v[{at}]\n"
            by_hand += f"read {head}: v[({at}) / 256][({at}) % 256]\n"
        found = answer(flat + common, cpu_seconds=WELL_UNDER_A_MINUTE)
        folded = answer(by_hand + common, cpu_seconds=WELL_UNDER_A_MINUTE)
        assert found.cost <= folded.cost, (flat, found)

# An FFT of 4,096 values has no waits, and takes a few seconds at most.
with open(os.path.join(os.path.dirname(__file__), "../examples/fft.tile")) as fft:
    assert answer(fft.read(), timeout=10).cost == (0, 32768)
