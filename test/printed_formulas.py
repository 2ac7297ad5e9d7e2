#!/usr/bin/env python3
"""Runs the built program at real sizes, and checks its printed formulas by evaluating them."""
import collections
import itertools
import os
import re
import subprocess


def run(description, *options, timeout=None):
    """Returns each field's address function, the size, and the total of waits, as printed."""
    out = subprocess.run(
        [os.environ["PROGRAM"], *options],
        input=description,
        stdout=subprocess.PIPE,
        text=True,
        check=True,
        timeout=timeout,
    ).stdout.replace(",", "")
    formulas = re.findall(r"^  (\w+)\[(row\]\[col|idx)\] = (.*)$", out, re.M)
    return (
        {name: eval(f"lambda {at.replace('][', ', ')}: {formula}") for name, at, formula in formulas},
        int(re.search(r"(\d+) bytes:", out)[1]),
        int(re.search(r"all reads +\S+ +(\d+)", out)[1]),
    )


def describe(shape, fields, budget, reads):
    """The shape is (rows, columns) or (size,). Each read is (field, steps, *indexes, width)."""
    lines = [("tile {} by {}" if len(shape) == 2 else "array {}").format(*shape), f"budget {budget}"]
    lines += [f"field {name} {size}" for name, size in fields.items()]
    for n, (field, steps, *indexes, width) in enumerate(reads):
        lines.append(f"read r{n} for i in 0..{steps}: {field}[{']['.join(indexes)}] wide {width}")
    return "\n".join(lines)


def check(shape, fields, budget, reads):
    """Checks every element's printed address and index, and every load. Returns the waits."""
    address, total_bytes, printed_waits = run(describe(shape, fields, budget, reads))
    index, *figures = run(describe(shape, fields, budget, reads), "--elements")

    assert figures == [total_bytes, printed_waits]
    assert total_bytes <= budget
    used = bytearray(total_bytes)
    for name, size in fields.items():
        for cell in itertools.product(*map(range, shape)):
            start = address[name](*cell)
            assert index[name](*cell) * size == start, (name, cell)
            assert start % size == 0 and used[start : start + size] == bytes(size), (name, cell)
            used[start : start + size] = b"x" * size

    waits = 0
    for field, steps, *indexes, width in reads:
        cell_of, size = eval(f"lambda i, lane: [{', '.join(indexes)}]"), fields[field]
        for i in range(steps):
            words = set()
            for lane in range(32):
                *r, c = cell_of(i, lane)
                start = address[field](*r, c)
                assert start % (size * width) == 0
                assert all(address[field](*r, c + k) == start + k * size for k in range(width))
                words.update(byte // 4 for byte in range(start, start + size * width))
            waits += max(collections.Counter(word % 32 for word in words).values()) - 1
    assert waits == printed_waits, (waits, printed_waits)
    return waits


# 256 KiB, read by rows and by columns.
both_ways = [("x", 2048, "i>>3", "(i&7)*32+lane", 1), ("x", 2048, "(i&7)*32+lane", "i>>3", 1)]
assert check((256, 256), {"x": 4}, 262144, both_ways) == 0

# Scattered reads, where no layout ends the search early.
scattered = [("x", 1024, "((lane+32*i)*(lane+77*i)*40503>>9)%256", "(lane*lane*i*977>>5)%256", 1)]
check((256, 256), {"x": 4}, 300000, scattered)

# Mixed sizes in an awkward shape, with wide reads that compete with narrow ones.
mixed = [("h", 5, "lane", "8*i", 8)] + [(field, 40, "lane+1", "i", 1) for field in "bhd"]
check((33, 40), {"b": 1, "h": 2, "d": 8}, 15000, mixed)

# 32 fields, which can be cut apart in two billion ways.
many = {f"f{n}": 4 for n in range(32)}
assert check((32, 32), many, 131072, [(field, 32, "lane", "i", 1) for field in many]) == 0

# An awkward array, with wide reads that compete with strided ones. No fold by hand does better.
fields = {"b": 1, "h": 2, "d": 8}
strided = [("h", 4, "8*(32*i+lane)", 8)] + [(field, 6, "(lane<<i)+i", 1) for field in fields]
strided += [(field, 3, "(lane*64+i*8)%1100", 1) for field in fields]
for budget in 12200, 12700, 20000:
    waits = check((1100,), fields, budget, strided)
    by_hand = []
    for w in [1100] + [1 << bits for bits in range(3, 11)]:
        reads = [(field, n, f"({at})/{w}", f"({at})%{w}", wide) for field, n, at, wide in strided]
        if -(-1100 // w) * w * 11 <= budget:
            _, size, count = run(describe((-(-1100 // w), w), fields, budget, reads))
            by_hand.append((count, size))
    assert min(by_hand) == (waits, run(describe((1100,), fields, budget, strided))[1]), by_hand

# An FFT of 4,096 values has no waits, and takes a few seconds at most.
with open(os.path.join(os.path.dirname(__file__), "../examples/fft.tile")) as fft:
    assert run(fft.read(), timeout=10)[1:] == (32768, 0)

# The largest array, read at every stride.
check((1 << 20,), {"x": 4}, 1 << 22, [("x", 16, "lane<<i", 1)])

# The largest array, with the most data and the most lane reads.
longest = "array 1048576\nword 64\n" + "".join(f"field f{n} 1024\n" for n in range(4))
longest += "read r for i in 0..131072: f0[8*i + lane%2]"
assert run(longest)[1:] == (1 << 32, 0)
assert run(longest, "--elements")[0]["f3"]((1 << 20) - 1) == (1 << 22) - 1

# The largest tile, with the most lane reads.
largest = "tile 32768 by 32768\nfield x 4\nread r for i in 0..128 for j in 0..1024: x[32*j+lane][i]"
in_bytes, in_elements = run(largest), run(largest, "--elements")
assert in_bytes[1:] == in_elements[1:] == (1 << 32, 0)
assert in_elements[0]["x"](32767, 32767) * 4 == in_bytes[0]["x"](32767, 32767)

# One more iteration is refused.
over = largest.replace("0..1024", "0..1025").encode()
refusal = subprocess.run([os.environ["PROGRAM"]], input=over, capture_output=True)
assert refusal.returncode == 2 and b"over 4194304" in refusal.stderr

# A generated trace, with a read for each step. It takes seconds, if time grows only with its lines.
trace = "lanes 2\ntile 32 by 32\nfield x 4\n"
trace += "".join(f"read r{n}: x[lane][{n % 32}]\n" for n in range(400_000))
assert run(trace, timeout=60)[1:] == (4096, 0)

# An answer that can't be written isn't reported as a success.
with open("/dev/full", "wb") as full:
    small = b"tile 1 by 1\nfield x 4\nread r: x[0][0]"
    lost = subprocess.run([os.environ["PROGRAM"]], input=small, stdout=full, stderr=subprocess.PIPE)
assert lost.returncode == 3 and b"output was lost" in lost.stderr

# Many swizzles tie here, and the same one is chosen on one core as on all of them.
ties = b"tile 64 by 64\nfield x 4\nread r for i in 0..64: x[lane%8*8][i]"
on_all = subprocess.run([os.environ["PROGRAM"]], input=ties, capture_output=True, check=True)
os.sched_setaffinity(0, {min(os.sched_getaffinity(0))})
on_one = subprocess.run([os.environ["PROGRAM"]], input=ties, capture_output=True, check=True)
assert b"^" in on_all.stdout and on_one.stdout == on_all.stdout
