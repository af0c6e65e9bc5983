#!/usr/bin/env python3
"""Runs the built program, $PROGRAM, with the longest delay beside the shortest.

A million results then wait at one output. That mustn't slow each row, or let memory keep growing.
"""
from helpers import cpu_seconds, expect_batches, expect_end, expect_fixed_memory, start

ROWS, BATCH_ROWS, LONGEST = 8_000_000, 500_000, 1_000_000
ALLOWED_SLOWDOWN = 4  # Moving all that wait after each block would make it about 10.


def results(first_row, delay):
    pairs = ((n, n + delay - 1) for n in range(first_row, first_row + BATCH_ROWS))
    return "".join(f"{n} {ahead if ahead < ROWS else 'x'}\n" for n, ahead in pairs).encode()


def run(delay):
    """Checks the results and the memory, and returns the program's CPU time."""
    with open("ahead.grid", "w") as config:
        config.write("grid 1 1\ninput a west 0\ncell 0 0: pass west\n")
        config.write(f"output here east 0\noutput ahead east 0 delay {delay}\n")
    before = cpu_seconds()
    grid = start("run", "ahead.grid", "samples")

    *early, last = range(0, ROWS, BATCH_ROWS)
    peaks = expect_batches(grid, (results(first_row, delay) for first_row in early))
    report = expect_end(grid, results(last, delay))
    assert f"of which {ROWS + delay} ran a cycle" in report, report
    expect_fixed_memory(peaks)
    assert peaks[-1] < 65_536, f"it took {peaks[-1]} KB"
    return cpu_seconds() - before


with open("samples", "w") as samples:
    samples.writelines(f"{n}\n" for n in range(ROWS))

slowdown = run(LONGEST) / run(1)
assert slowdown < ALLOWED_SLOWDOWN, f"the longest delay takes {slowdown:.0f} times as long"
