#!/usr/bin/env python3
"""Pipes ten million rows through the built program, $PROGRAM, with late samples and full outputs.

Every result has to come out once and in order, and memory mustn't grow along the way.
"""
import time

from helpers import expect_batches, expect_end, expect_fixed_memory, feed, start

BATCH_ROWS, BATCHES, COLUMNS = 100_000, 100, 300  # The delay is longer than a block.

with open("line.grid", "w") as config:
    config.write(f"grid 1 {COLUMNS}\ninput a west 0\noutput near north 0\noutput far east 0\n")
    config.writelines(f"cell 0 {column}: add west 1\n" for column in range(COLUMNS))

numbers = [None if row % 97 == 0 else row * 7919 - 10**8 for row in range(BATCH_ROWS)]
samples = "\n".join("x" if n is None else str(n) for n in numbers).encode()
results = "".join("x x\n" if n is None else f"{n + 1} {n + COLUMNS}\n" for n in numbers).encode()

grid = start("run", "line.grid", "--read-every", "3")
batches = (samples + f"@{batch * 10**6}\n".encode() for batch in range(BATCHES))
feeder = feed(grid, batches, then_close=False)
time.sleep(0.5)  # Let the real pipes fill too.

# The last results leave only once the input has ended.
early, last = results[:-10_000], results[-10_000:]
expect_fixed_memory(expect_batches(grid, [results] * (BATCHES - 1) + [early]))
feeder.join()
grid.stdin.close()

report = expect_end(grid, last)
assert f"of which {BATCH_ROWS * BATCHES + COLUMNS} ran a cycle" in report, report
assert " 0 for input" not in report and " 0 for output" not in report, report
