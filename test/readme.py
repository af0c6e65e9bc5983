#!/usr/bin/env python3
"""Runs README.md's examples and its loop just as they're shown, with $PROGRAM as tmp/grid."""
import os
import random
import re
import subprocess
from pathlib import Path
from textwrap import dedent

PROJECT = Path(__file__).resolve().parent.parent
README = (PROJECT / "README.md").read_text("utf-8")
BLOCKS = [dedent(block) for block in re.findall(r"^    .*\n(?:\n?    .*\n)*", README, re.MULTILINE)]
[LOOP] = [block for block in BLOCKS if "for step in" in block]
SEA = Path("tmp/sea")
PLAIN = "0 0\n400 300\n800 700\n400 500\n-200 -100\n"
STEPS = 50
rng = random.Random(1)

os.mkdir("tmp")
os.symlink(os.environ["PROGRAM"], "tmp/grid")
os.symlink(PROJECT / "examples", "examples")


def run_loop(sea):
    SEA.write_bytes(sea.encode())
    return subprocess.run(["sh", "-c", LOOP], capture_output=True, text=True)


def after_loop(sea):
    outcome = run_loop(sea)
    assert (outcome.returncode, outcome.stdout, outcome.stderr) == (0, "", ""), outcome
    return SEA.read_text()


def total_height(sea):
    return sum(int(line.split()[0]) for line in sea.splitlines())


def any_rows():
    """Both columns have the same total."""
    now = [rng.randint(-999, 999) for _ in range(rng.randint(1, 12))]
    before = [rng.randint(-999, 999) for _ in now[1:]]
    return list(zip(now, [*before, sum(now) - sum(before)]))


def after_steps(rows, steps):
    for _ in range(steps):
        flux = [(ahead[0] - row[0] + 2) // 4 for row, ahead in zip(rows, rows[1:] + rows[:1])]
        rows = [(2 * now - old + flux[i] - flux[i - 1], now) for i, (now, old) in enumerate(rows)]
    return rows


def plain_text(rows):
    return "".join(f"{now} {before}\n" for now, before in rows)


def any_text(rows):
    """Writes the rows in any of the ways that `run` accepts."""
    text = rng.choice(["", "\ufeff"])
    for row in rows:
        samples = [rng.choice(["{}", "{:+}", "{:06}", "{}@9"]).format(number) for number in row]
        text += rng.choice(["", " ", "\t", "\n", " \r\n", "# now before\n"])
        text += rng.choice([" ", "   ", "\t"]).join(samples)
        text += rng.choice(["", " ", "# 1 2", " # crest"]) + rng.choice(["\n", "\r\n"])
    return rng.choice([text, text.rstrip()])


def check_examples():
    """Each command after a `$` has to print the lines that follow it."""
    sessions = [block for block in BLOCKS if block.startswith("$ ")]
    assert sessions, "there are no examples"
    for example in re.split(r"^\$ ", "".join(sessions), flags=re.MULTILINE)[1:]:
        command, shown = example.split("\n", 1)
        outcome = subprocess.run(["sh", "-c", command], capture_output=True, text=True)
        assert (outcome.returncode, outcome.stdout, outcome.stderr) == (0, shown, ""), outcome


def check_comment():
    assert after_loop("# now before\n" + PLAIN) == after_loop(PLAIN), "a comment changed the sea"


def check_typo():
    sea = PLAIN.replace("800", "8o0")
    outcome = run_loop(sea)
    assert SEA.read_text() == sea, "a typo changed the sea"
    assert outcome.returncode == 1 and outcome.stderr.count("line 3:") == 1, outcome


def check_total():
    total = total_height(after_loop(PLAIN))
    assert total == 1400, f"the heights total {total}"


def check_any_sea():
    for _ in range(30):
        rows = any_rows()
        text = any_text(rows)
        sea = after_loop(text)
        assert sea == plain_text(after_steps(rows, STEPS)), f"{text!r} became {sea!r}"
        assert total_height(sea) == total_height(plain_text(rows)), f"{text!r} changed its total"


def check_any_step_that_fails():
    for step, code in (1, 1), (2, 2), (17, 101), (STEPS, 2):
        # In that step alone, this stand-in fails after a row of results.
        Path("steps").write_text("")
        os.remove("tmp/grid")
        Path("tmp/grid").write_text(f"""#!/bin/sh
            echo >> steps
            [ $(wc -l < steps) -eq {step} ] || exec "$PROGRAM" "$@"
            echo 1 2; echo it broke >&2; exit {code}
        """)
        os.chmod("tmp/grid", 0o755)

        rows = any_rows()
        outcome = run_loop(plain_text(rows))
        assert SEA.read_text() == plain_text(after_steps(rows, step - 1)), f"step {step} spoiled it"
        assert (outcome.returncode, outcome.stderr) == (1, "it broke\n"), outcome


check_examples()
check_comment()
check_typo()
check_total()
check_any_sea()
check_any_step_that_fails()
