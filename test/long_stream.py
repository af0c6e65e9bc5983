#!/usr/bin/env python3
"""Pipes ten million rows through the built program, $PROGRAM, with late samples and full outputs.

Every result has to come out once and in order, and memory mustn't grow along the way.
"""
import os
import subprocess
import threading
import time

BATCH_ROWS, BATCHES, COLUMNS = 100_000, 100, 300  # The delay is longer than a block.

with open("line.grid", "w") as config:
    config.write(f"grid 1 {COLUMNS}\ninput a west 0\noutput near north 0\noutput far east 0\n")
    config.writelines(f"cell 0 {column}: add west 1\n" for column in range(COLUMNS))

numbers = [None if row % 97 == 0 else row * 7919 - 10**8 for row in range(BATCH_ROWS)]
samples = "\n".join("x" if n is None else str(n) for n in numbers).encode()
results = "".join("x x\n" if n is None else f"{n + 1} {n + COLUMNS}\n" for n in numbers).encode()

grid = subprocess.Popen(
    [os.environ["PROGRAM"], "run", "line.grid", "--read-every", "3"],
    stdin=subprocess.PIPE,
    stdout=subprocess.PIPE,
    stderr=subprocess.PIPE,
)


def feed():
    for batch in range(BATCHES):
        grid.stdin.write(samples + f"@{batch * 10**6}\n".encode())
    grid.stdin.flush()


def peak_kilobytes():
    with open(f"/proc/{grid.pid}/status") as status:
        return next(int(line.split()[1]) for line in status if line.startswith("VmHWM"))


feeder = threading.Thread(target=feed, daemon=True)
feeder.start()
time.sleep(0.5)  # Let the real pipes fill too.

peaks = []
for batch in range(BATCHES - 1):
    assert grid.stdout.read(len(results)) == results, f"batch {batch} is wrong"
    peaks.append(peak_kilobytes())
assert peaks[-1] - peaks[0] < 1024, f"memory grew from {peaks[0]} KB to {peaks[-1]} KB"

# The last results leave only once the input has ended.
early = grid.stdout.read(len(results) - 10_000)
feeder.join()
grid.stdin.close()
assert early + grid.stdout.read() == results, "the last batch is wrong"

report = grid.stderr.read().decode()
assert grid.wait() == 0, report
assert f"of which {BATCH_ROWS * BATCHES + COLUMNS} ran a cycle" in report, report
assert " 0 for input" not in report and " 0 for output" not in report, report
