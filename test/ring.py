#!/usr/bin/env python3
"""Runs long rings through the built program, $PROGRAM, from real files and pipes."""
import os
import subprocess
import threading
from concurrent.futures import ThreadPoolExecutor
from contextlib import suppress
from pathlib import Path

from helpers import expect_batches, expect_end, expect_fixed_memory, feed, start

RUN = ["run", "--formulas", "sides.formulas"]
RING = [*RUN, "--ring", "10000"]

# A lap is too long for a spool's buffer. Any number of laps in a ring give the same results each.
ROWS = 100_000
LAP = "".join(f"{n}\n" for n in range(ROWS)).encode()
RESULTS = "".join(f"{(n - 1) % ROWS} {(n + 1) % ROWS}\n" for n in range(ROWS)).encode()

Path("sides.formulas").write_text("input a\noutput back = a[-1]\noutput ahead = a[1]\n")
Path("lap").write_bytes(LAP)
os.mkdir("temp")
os.environ["TMPDIR"] = os.path.abspath("temp")


def run(arguments, samples=b"", **variables):
    command = [os.environ["PROGRAM"], *arguments]
    return subprocess.run(command, input=samples, capture_output=True, env=os.environ | variables)


def expect_one_lap(outcome):
    assert outcome.returncode == 0 and outcome.stdout == RESULTS, outcome.stderr


def expect_laps(laps, from_file):
    """Runs a ring of that many laps, and returns its peak memory before the last."""
    Path("sea").write_bytes(LAP * laps)
    grid = start(*RING, "sea" if from_file else "-")
    feed(grid, [] if from_file else [LAP] * laps)
    peaks = expect_batches(grid, [RESULTS] * (laps - 1))
    report = expect_end(grid, RESULTS)
    assert f"rows    {laps * ROWS + 20_000}," in report, report
    return peaks[-1]


def check_fixed_memory():
    for from_file in True, False:
        expect_fixed_memory([expect_laps(3, from_file), expect_laps(40, from_file)])


def check_runs_at_once():
    alone = run(RING, LAP)
    with ThreadPoolExecutor(8) as pool:
        for outcome in pool.map(lambda _: run(RING, LAP), range(32)):
            assert outcome.stderr == alone.stderr, outcome.stderr
            expect_one_lap(outcome)


def check_folder_that_comes_and_goes():
    """Real runs seldom meet there, so a thread plays a crowd of them."""
    def come_and_go():
        while not is_over.is_set():
            with suppress(OSError):
                os.mkdir("temp/grid-spool", 0o700)
            with suppress(OSError):
                os.rmdir("temp/grid-spool")

    alone, is_over = run(RING, LAP), threading.Event()
    crowd = threading.Thread(target=come_and_go, daemon=True)
    crowd.start()
    for _ in range(100):
        outcome = run(RING, LAP)
        assert outcome.stderr == alone.stderr, outcome.stderr
        expect_one_lap(outcome)
    is_over.set()
    crowd.join()


def check_late_bad_line():
    outcome = run(RING, LAP * 3 + b"oops\n")
    assert outcome.returncode == 1 and outcome.stdout == b"", outcome.stderr
    assert b"line 300001:" in outcome.stderr, outcome.stderr


def check_only_a_long_pipe_needs_a_temporary_file():
    not_a_folder = os.path.abspath("sides.formulas")
    expect_one_lap(run([*RING, "lap"], TMPDIR=not_a_folder))
    assert run(RING, b"1\n2\n3\n", TMPDIR=not_a_folder).stdout == b"3 2\n1 3\n2 1\n"
    outcome = run(RING, LAP, TMPDIR=not_a_folder)
    assert outcome.returncode == 2 and outcome.stdout == b"", outcome.stderr


def check_missing_temporary_folder():
    expect_one_lap(run(RING, LAP, TMPDIR=os.path.abspath("new/temp")))
    assert os.stat("new/temp").st_mode & 0o777 == 0o700 and os.listdir("new/temp") == []


def check_file_that_changes():
    for last_line in b"12345\n", b"#####\n", b"oops!\n":
        Path("sea").write_bytes(LAP * 5)
        grid = start(*RING, "sea")
        grid.stdout.read(1)  # The second reading has begun, and soon waits for this pipe.
        with open("sea", "r+b") as sea:
            sea.seek(-len(last_line), os.SEEK_END)
            sea.write(last_line)
        error = grid.communicate()[1]
        assert grid.returncode == 2 and b"changed" in error, error


def check_link_among_temporary_files():
    os.symlink("../lap", "temp/link")
    expect_one_lap(run([*RING, "temp/link"]))
    assert run([*RUN, "temp/link"]).returncode == 0


check_fixed_memory()
check_runs_at_once()
check_folder_that_comes_and_goes()
check_late_bad_line()
assert os.listdir("temp") == [], "a temporary file was left behind"

check_only_a_long_pipe_needs_a_temporary_file()
check_missing_temporary_folder()
check_file_that_changes()
check_link_among_temporary_files()
