#!/usr/bin/env python3
"""Checks that the built program, $PROGRAM, takes no more memory as its stream goes on.

long_stream.py does so for one plain grid. This tries the shapes and options that it leaves out.
"""
import os

from helpers import expect_batches, expect_end, expect_fixed_memory, feed, peak_kilobytes, start

BATCHES, BATCH_ROWS = 20, 100_000
ONES = b"1\n" * BATCH_ROWS


def start_config(config, *arguments):
    with open("shape.grid", "w") as file:
        file.write(config)
    return start("run", "shape.grid", *arguments)


def check_ones(config, options, result, from_file=False):
    """Runs a long stream of ones. `result(n)` is the line that row n has to give."""
    def results(batch):
        rows = range(batch * BATCH_ROWS, (batch + 1) * BATCH_ROWS)
        return "".join(map(result, rows)).encode()

    if from_file:
        with open("samples", "wb") as file:
            file.write(ONES * BATCHES)
    grid = start_config(config, "samples" if from_file else "-", *options)
    feed(grid, [] if from_file else [ONES] * BATCHES)

    batches = [results(batch) for batch in range(BATCHES)]
    peaks = expect_batches(grid, batches[:-3])
    expect_end(grid, b"".join(batches[-3:]))
    expect_fixed_memory(peaks)
    assert peaks[-1] < 16_384, f"it took {peaks[-1]} KB"


def check_lines_without_rows():
    grid = start_config(ONE_CELL)
    peaks = []
    for _ in range(BATCHES):
        grid.stdin.write(b"\n" * 100_000 + (b"#" * 65_000 + b"\n") * 50 + b"7\n")
        grid.stdin.flush()
        peaks.append(peak_kilobytes(grid))
    expect_fixed_memory(peaks)
    assert grid.communicate()[0] == b"7\n" * BATCHES and grid.returncode == 0


def check_endless_line():
    grid = start_config(ONE_CELL)
    try:
        for _ in range(BATCHES):
            os.write(grid.stdin.fileno(), b"1" * 1_000_000)
        raise AssertionError("it kept reading a line with no end")
    except BrokenPipeError:
        assert grid.wait() == 1 and b"line 1: the line is too long" in grid.stderr.read()


ONE_CELL = "grid 1 1\ninput a west 0\noutput b east 0\ncell 0 0: pass west\n"

# Two cells hand a running total back and forth, in the longest rotation.
TOTAL = f"""grid 1 2 period 16
input a west 0
output total east 0 phase 2
cell 0 0: add west east{"; hold" * 15}
cell 0 1 start 0: hold; pass west{"; hold" * 14}
"""

# The near output's results wait for over a block's worth of rows until the far one's come.
LONG = "grid 1 900 period 3\ninput a west 0\noutput near north 0 phase 1\noutput far east 0\n"
LONG += "".join(f"cell 0 {c}: {'add west 1' if c else 'pass west'}\n" for c in range(900))

check_ones(TOTAL, ["--ticks"], lambda n: f"{n + 1}@{16 * n + 2}\n")
check_ones(LONG, ["--queue", "1", "--read-every", "7"], lambda n: "1 900\n")
check_ones(TOTAL, [], lambda n: f"{n + 1}\n", from_file=True)

# Nearly every result is still waiting in this queue when the stream ends.
deep = ["--ticks", "--queue", "2147483647", "--read-every", "1000000"]
check_ones(ONE_CELL, deep, lambda n: f"1@{n + 1}\n")

check_lines_without_rows()
check_endless_line()
