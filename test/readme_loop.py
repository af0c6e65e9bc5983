#!/usr/bin/env python3
"""Runs README.md's loop of time steps, just as it's shown there, with $PROGRAM as tmp/grid."""
import os
import re
import subprocess
from pathlib import Path

PROJECT = Path(__file__).resolve().parent.parent
BLOCKS = re.findall(r"(?:^    .*\n)+", (PROJECT / "README.md").read_text("utf-8"), re.MULTILINE)
[LOOP] = [block for block in BLOCKS if "for step in" in block]
SEA = Path("tmp/sea")
PLAIN = "0 0\n400 300\n800 700\n400 500\n-200 -100\n"

os.mkdir("tmp")
os.symlink(os.environ["PROGRAM"], "tmp/grid")
os.symlink(PROJECT / "examples", "examples")


def run_loop(sea):
    SEA.write_bytes(sea.encode())
    return subprocess.run(["sh", "-c", LOOP], capture_output=True, text=True)


def after_loop(sea):
    outcome = run_loop(sea)
    assert (outcome.returncode, outcome.stdout, outcome.stderr) == (0, "", ""), outcome
    return SEA.read_text()


def total_height(sea):
    return sum(int(line.split()[0]) for line in sea.splitlines())


def check_comment():
    assert after_loop("# now before\n" + PLAIN) == after_loop(PLAIN), "a comment changed the sea"


def check_typo():
    sea = PLAIN.replace("800", "8o0")
    outcome = run_loop(sea)
    assert SEA.read_text() == sea, "a typo changed the sea"
    assert outcome.returncode == 1 and outcome.stderr.count("line 3:") == 1, outcome


def check_total():
    total = total_height(after_loop(PLAIN))
    assert total == 1400, f"the heights total {total}"


check_comment()
check_typo()
check_total()
