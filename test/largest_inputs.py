#!/usr/bin/env python3
"""Runs the built program on inputs at its limits, and just over them."""
from bankfit import answer, run

# The largest array, with the most data and the most lane reads.
longest = "array 1048576\nword 64\n" + "".join(f"field f{n} 1024\n" for n in range(4))
longest += "read r for i in 0..131072: f0[8*i + lane%2]"
assert answer(longest).cost == (0, 1 << 32)
assert answer(longest, "--elements").at["f3"]((1 << 20) - 1) == (1 << 22) - 1

# The largest tile, with the most lane reads.
largest = "tile 32768 by 32768\nfield x 4\nread r for i in 0..128 for j in 0..1024: x[32*j+lane][i]"
in_bytes, in_elements = answer(largest), answer(largest, "--elements")
assert in_bytes.cost == in_elements.cost == (0, 1 << 32)
assert in_elements.at["x"](32767, 32767) * 4 == in_bytes.at["x"](32767, 32767)

# One more iteration is refused.
refusal = run(largest.replace("0..1024", "0..1025"))
assert refusal.returncode == 2 and "over 4194304" in refusal.stderr

# A generated trace, with a read for each step. It takes seconds, if time grows only with its lines.
trace = "lanes 2\ntile 32 by 32\nfield x 4\n"
trace += "".join(f"read r{n}: x[lane][{n % 32}]\n" for n in range(400_000))
assert answer(trace, timeout=60).cost == (0, 4096)
