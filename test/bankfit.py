"""What the scripts share: writing a description, running the built program and reading its report."""
import os
import re
import resource
import subprocess
import typing


class Answer(typing.NamedTuple):
    waits: int  # The total of all reads.
    size: int
    formulas: list  # Each field's, as text.
    at: dict  # The same by the field's name, as functions of (row, col) or of idx.

    @property
    def cost(self):
        return self.waits, self.size


def describe(shape, fields, reads, budget=None):
    """The shape is (rows, columns) or (size,). Each read is (field, steps, *indexes, width)."""
    lines = [("tile {} by {}" if len(shape) == 2 else "array {}").format(*shape)]
    lines += [] if budget is None else [f"budget {budget}"]
    lines += [f"field {name} {size}" for name, size in fields.items()]
    for n, (field, steps, *indexes, width) in enumerate(reads):
        lines.append(f"read r{n} for i in 0..{steps}: {field}[{']['.join(indexes)}] wide {width}")
    return "\n".join(lines) + "\n"


def run(description, *options, cpu_seconds=None, timeout=None, stdout=subprocess.PIPE):
    """`cpu_seconds` limits processor time over all cores, and `timeout` limits wall time."""

    def limit_processor_time():
        if cpu_seconds is not None:
            resource.setrlimit(resource.RLIMIT_CPU, (cpu_seconds, cpu_seconds))

    done = subprocess.run(
        [os.environ["PROGRAM"], *options],
        input=description,
        stdout=stdout,
        stderr=subprocess.PIPE,
        text=True,
        timeout=timeout,
        preexec_fn=limit_processor_time,
    )
    assert done.returncode >= 0, f"killed, with cpu_seconds={cpu_seconds}:\n{description}"
    return done


def answer(description, *options, **limits):
    """Runs the program, which has to succeed, and returns what it printed."""
    done = run(description, *options, **limits)
    assert done.returncode == 0, done.stderr
    out = done.stdout.replace(",", "")
    lines = re.findall(r"^  (\w+)\[(row\]\[col|idx)\] = (.*)$", out, re.M)
    return Answer(
        waits=int(re.search(r"all reads +\S+ +(\d+)", out)[1]),
        size=int(re.search(r"(\d+) bytes:", out)[1]),
        formulas=[formula for _, _, formula in lines],
        at={name: eval(f"lambda {at.replace('][', ', ')}: {formula}") for name, at, formula in lines},
    )
