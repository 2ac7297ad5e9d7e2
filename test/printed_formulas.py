#!/usr/bin/env python3
"""Runs the built program at real sizes, and checks its printed formulas by evaluating them."""
import collections
import itertools

from bankfit import answer, describe


def check(shape, fields, budget, reads):
    """Checks every element's printed address and index, and every load. Returns the answer."""
    description = describe(shape, fields, reads, budget)
    in_bytes, in_elements = answer(description), answer(description, "--elements")
    address, index = in_bytes.at, in_elements.at

    assert in_elements.cost == in_bytes.cost
    assert in_bytes.size <= budget
    used = bytearray(in_bytes.size)
    for name, size in fields.items():
        for cell in itertools.product(*map(range, shape)):
            start = address[name](*cell)
            assert index[name](*cell) * size == start, (name, cell)
            assert start % size == 0 and used[start : start + size] == bytes(size), (name, cell)
            used[start : start + size] = b"x" * size

    waits = 0
    for field, steps, *indexes, width in reads:
        cell_of, size = eval(f"lambda i, lane: [{', '.join(indexes)}]"), fields[field]
        for i in range(steps):
            words = set()
            for lane in range(32):
                *r, c = cell_of(i, lane)
                start = address[field](*r, c)
                assert start % (size * width) == 0
                assert all(address[field](*r, c + k) == start + k * size for k in range(width))
                words.update(byte // 4 for byte in range(start, start + size * width))
            waits += max(collections.Counter(word % 32 for word in words).values()) - 1
    assert waits == in_bytes.waits, (waits, in_bytes.waits)
    return in_bytes


# 256 KiB, read by rows and by columns.
both_ways = [("x", 2048, "i>>3", "(i&7)*32+lane", 1), ("x", 2048, "(i&7)*32+lane", "i>>3", 1)]
assert check((256, 256), {"x": 4}, 262144, both_ways).waits == 0

# Scattered reads, where no layout ends the search early.
scattered = [("x", 1024, "((lane+32*i)*(lane+77*i)*40503>>9)%256", "(lane*lane*i*977>>5)%256", 1)]
check((256, 256), {"x": 4}, 300000, scattered)

# Mixed sizes in an awkward shape, with wide reads that compete with narrow ones.
mixed = [("h", 5, "lane", "8*i", 8)] + [(field, 40, "lane+1", "i", 1) for field in "bhd"]
check((33, 40), {"b": 1, "h": 2, "d": 8}, 15000, mixed)

# 32 fields, which can be cut apart in two billion ways.
many = {f"f{n}": 4 for n in range(32)}
assert check((32, 32), many, 131072, [(field, 32, "lane", "i", 1) for field in many]).waits == 0

# An awkward array, with wide reads that compete with strided ones. No fold by hand does better.
fields = {"b": 1, "h": 2, "d": 8}
strided = [("h", 4, "8*(32*i+lane)", 8)] + [(field, 6, "(lane<<i)+i", 1) for field in fields]
strided += [(field, 3, "(lane*64+i*8)%1100", 1) for field in fields]
for budget in 12200, 12700, 20000:
    found = check((1100,), fields, budget, strided)
    by_hand = []
    for w in [1100] + [1 << bits for bits in range(3, 11)]:
        reads = [(field, n, f"({at})/{w}", f"({at})%{w}", wide) for field, n, at, wide in strided]
        if -(-1100 // w) * w * 11 <= budget:
            by_hand.append(answer(describe((-(-1100 // w), w), fields, reads, budget)).cost)
    assert min(by_hand) == found.cost, by_hand

# The largest array, read at every stride.
check((1 << 20,), {"x": 4}, 1 << 22, [("x", 16, "lane<<i", 1)])
