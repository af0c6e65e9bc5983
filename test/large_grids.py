#!/usr/bin/env python3
"""Checks that the built program, $PROGRAM, loads a grid in a time that's in step with its size."""
import os
import subprocess

from helpers import cpu_seconds

SMALL, LARGE = 2_000, 64_000
ALLOWED_SLOWDOWN = 6  # For each item. Comparing every item with every other would make it 32.
CORNER = "input a west 0\noutput b north 0\ncell 0 0: pass west\n"


def seconds_per_item(shape, size):
    """Runs one row of ones through the grid, which has to pass a one to each output."""
    config = shape(size)
    with open("shape.grid", "w") as file:
        file.write(config)
    samples = "1 " * config.count("input ")
    command = [os.environ["PROGRAM"], "run", "shape.grid"]

    before = cpu_seconds()
    run = subprocess.run(command, input=samples, capture_output=True, text=True)
    seconds = cpu_seconds() - before
    assert run.returncode == 0, f"{shape.__name__}: {run.stderr}"
    assert run.stdout.split() == ["1"] * config.count("output "), f"{shape.__name__} is wrong"
    return seconds / size


def repeat(line, size):
    return "".join(line.format(n=n, next=n + 1) + "\n" for n in range(size))


def lanes(size):
    lane = "input a{n} west {n}\noutput b{n} east {n}\ncell {n} 0: pass west"
    return f"grid {size} 1\n" + repeat(lane, size)


def inputs(size):
    return f"grid {size} 1\n{CORNER}" + repeat("input a{n} east {n}", size)


def outputs(size):
    return f"grid 1 1\n{CORNER}" + repeat("output b{n} west 0", size)


def phases(size):
    """Each cell looks for an input in every phase, and finds one in just the first."""
    lane = "input a{n} west {n}\noutput b{n} east {n} phase 1\ncell {n} 0: pass west"
    return f"grid {size // 4} 1 period 4\n" + repeat(lane, size // 4)


def chain(size):
    return f"grid 1 {size + 1}\n{CORNER}" + repeat("cell 0 {next}: pass west", size)


def feedback(size):
    return f"grid 1 {size + 1}\n{CORNER}" + repeat("cell 0 {next}: max west east", size)


slow = []
for shape in lanes, inputs, outputs, phases, chain, feedback:
    slowdown = seconds_per_item(shape, LARGE) / seconds_per_item(shape, SMALL)
    if slowdown >= ALLOWED_SLOWDOWN:
        slow.append(f"{shape.__name__} {slowdown:.0f} times")
assert not slow, f"an item takes longer in a large grid: {', '.join(slow)}"
