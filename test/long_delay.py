#!/usr/bin/env python3
"""Runs the built program, $PROGRAM, with the longest delay beside the shortest.

A million results then wait at one output. That mustn't slow each row, or let memory keep growing.
"""
import os
import subprocess

ROWS, BATCH_ROWS, LONGEST = 8_000_000, 500_000, 1_000_000
ALLOWED_SLOWDOWN = 4  # Moving all that wait after each block would make it about 10.


def peak_kilobytes(process):
    with open(f"/proc/{process.pid}/status") as status:
        return next(int(line.split()[1]) for line in status if line.startswith("VmHWM"))


def run(delay):
    """Checks the results and the memory, and returns the program's CPU time."""
    with open("ahead.grid", "w") as config:
        config.write("grid 1 1\ninput a west 0\ncell 0 0: pass west\n")
        config.write(f"output here east 0\noutput ahead east 0 delay {delay}\n")
    command = [os.environ["PROGRAM"], "run", "ahead.grid", "samples"]
    grid = subprocess.Popen(command, stdout=subprocess.PIPE, stderr=subprocess.PIPE)

    peaks = []
    for first in range(0, ROWS, BATCH_ROWS):
        # Until the last batch is read, the program is alive and waiting to write it.
        peaks.append(peak_kilobytes(grid))
        pairs = ((n, n + delay - 1) for n in range(first, first + BATCH_ROWS))
        lines = "".join(f"{n} {ahead if ahead < ROWS else 'x'}\n" for n, ahead in pairs).encode()
        assert grid.stdout.read(len(lines)) == lines, f"the batch from row {first} is wrong"

    assert grid.stdout.read() == b"", "there are too many results"
    report = grid.stderr.read().decode()
    _, status, usage = os.wait4(grid.pid, 0)
    assert status == 0 and f"of which {ROWS + delay} ran a cycle" in report, report
    assert peaks[-1] - peaks[1] < 1024 and peaks[-1] < 65_536, f"memory grew: {peaks}"
    return usage.ru_utime + usage.ru_stime


with open("samples", "w") as samples:
    samples.writelines(f"{n}\n" for n in range(ROWS))

slowdown = run(LONGEST) / run(1)
assert slowdown < ALLOWED_SLOWDOWN, f"the longest delay takes {slowdown:.0f} times as long"
