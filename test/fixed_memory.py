#!/usr/bin/env python3
"""Checks that the built program, $PROGRAM, takes no more memory as its stream goes on.

long_stream.py does so for one plain grid. This tries the shapes and options that it leaves out.
"""
import os
import subprocess
import threading

BATCHES = 20
ALLOWED_GROWTH_KB = 1024  # Under a byte for each row of the streams that have short lines.


def peak_kilobytes(process):
    with open(f"/proc/{process.pid}/status") as status:
        return next(int(line.split()[1]) for line in status if line.startswith("VmHWM"))


def start(config, arguments):
    with open("shape.grid", "w") as file:
        file.write(config)
    pipe = subprocess.PIPE
    command = [os.environ["PROGRAM"], "run", "shape.grid", *arguments]
    return subprocess.Popen(command, stdin=pipe, stdout=pipe, stderr=pipe)


def check(name, config, options, samples, result, rows=100_000, from_file=False):
    """Repeats `samples`, which has `rows` rows. `result(n)` is the line that row n has to give."""
    if from_file:
        with open("samples", "wb") as file:
            file.write(samples * BATCHES)
    grid = start(config, ["samples" if from_file else "-", *options])

    def feed():
        for _ in range(0 if from_file else BATCHES):
            grid.stdin.write(samples)
        grid.stdin.close()

    threading.Thread(target=feed, daemon=True).start()
    peaks = []
    for batch in range(BATCHES):
        # Until the last batches are read, the program is alive and waiting to write them.
        if 0 < batch < BATCHES - 2:
            peaks.append(peak_kilobytes(grid))
        lines = "".join(result(n) for n in range(batch * rows, (batch + 1) * rows)).encode()
        assert grid.stdout.read(len(lines)) == lines, f"{name}: batch {batch} is wrong"

    assert grid.stdout.read() == b"", f"{name}: there are too many results"
    assert grid.wait() == 0, f"{name}: {grid.stderr.read().decode()}"
    assert peaks[-1] - peaks[0] < ALLOWED_GROWTH_KB, f"{name}: memory grew: {peaks}"
    assert peaks[-1] < 16_384, f"{name}: it took {peaks[-1]} KB"


def check_lines_without_rows():
    grid = start(ONE_CELL, [])
    peaks = []
    for _ in range(BATCHES):
        grid.stdin.write(b"\n" * 100_000 + (b"#" * 65_000 + b"\n") * 50 + b"7\n")
        grid.stdin.flush()
        peaks.append(peak_kilobytes(grid))
    assert peaks[-1] - peaks[0] < ALLOWED_GROWTH_KB, f"comments: memory grew: {peaks}"
    assert grid.communicate()[0] == b"7\n" * BATCHES and grid.returncode == 0


def check_endless_line():
    grid = start(ONE_CELL, [])
    try:
        for _ in range(BATCHES):
            os.write(grid.stdin.fileno(), b"1" * 1_000_000)
        raise AssertionError("it kept reading a line with no end")
    except BrokenPipeError:
        assert grid.wait() == 1 and b"line 1: the line is too long" in grid.stderr.read()


ONE_CELL = "grid 1 1\ninput a west 0\noutput b east 0\ncell 0 0: pass west\n"

# Two cells hand a running total back and forth, in the longest rotation.
TOTAL = f"""grid 1 2 period 16
input a west 0
output total east 0 phase 2
cell 0 0: add west east{"; hold" * 15}
cell 0 1 start 0: hold; pass west{"; hold" * 14}
"""

# The near output's results wait for over a block's worth of rows until the far one's come.
LONG = "grid 1 900 period 3\ninput a west 0\noutput near north 0 phase 1\noutput far east 0\n"
LONG += "".join(f"cell 0 {c}: {'add west 1' if c else 'pass west'}\n" for c in range(900))

ONES = b"1\n" * 100_000
check("feedback", TOTAL, ["--ticks"], ONES, lambda n: f"{n + 1}@{16 * n + 2}\n")
check("far apart", LONG, ["--queue", "1", "--read-every", "7"], ONES, lambda n: "1 900\n")
check("a file", TOTAL, [], ONES, lambda n: f"{n + 1}\n", from_file=True)

# Nearly every result is still waiting in this queue when the stream ends.
deep = ["--ticks", "--queue", "2147483647", "--read-every", "1000000"]
check("a deep queue", ONE_CELL, deep, ONES, lambda n: f"1@{n + 1}\n")

check_lines_without_rows()
check_endless_line()
