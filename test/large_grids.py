#!/usr/bin/env python3
"""Checks that the built program, $PROGRAM, loads a grid in a time that's in step with its size."""
import os
import resource
import subprocess

SMALL, LARGE = 2_000, 64_000
ALLOWED_SLOWDOWN = 6  # For each item. Comparing every item with every other would make it 32.


def cpu_seconds():
    usage = resource.getrusage(resource.RUSAGE_CHILDREN)
    return usage.ru_utime + usage.ru_stime


def seconds_per_item(shape, size):
    """Runs one row of ones through the grid, which has to pass a one to each output."""
    config = shape(size)
    with open("shape.grid", "w") as file:
        file.write(config)
    samples = "1 " * config.count("input ")
    command = [os.environ["PROGRAM"], "run", "shape.grid"]

    before = cpu_seconds()
    run = subprocess.run(command, input=samples, capture_output=True, text=True)
    seconds = cpu_seconds() - before
    assert run.returncode == 0, f"{shape.__name__}: {run.stderr}"
    assert run.stdout.split() == ["1"] * config.count("output "), f"{shape.__name__} is wrong"
    return seconds / size


def check(shape):
    slowdown = seconds_per_item(shape, LARGE) / seconds_per_item(shape, SMALL)
    assert slowdown < ALLOWED_SLOWDOWN, f"{shape.__name__}: {slowdown:.0f} times as slow per item"


def repeat(line, size):
    return "".join(line.format(n=n) + "\n" for n in range(size))


def lanes(size):
    lane = "input a{n} west {n}\noutput b{n} east {n}\ncell {n} 0: pass west"
    return f"grid {size} 1\n" + repeat(lane, size)


check(lanes)
