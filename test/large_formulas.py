#!/usr/bin/env python3
"""Checks that the built program, $PROGRAM, runs large formulas or refuses them, within seconds."""
import os
import random
import subprocess

from helpers import cpu_seconds

ROWS = 3_000
ALLOWED_SECONDS = 10  # Of processor time. Most take well under one.
rng = random.Random(1)


def grid(arguments, formulas, samples=""):
    with open("large.formulas", "w") as file:
        file.write(formulas)
    command = [os.environ["PROGRAM"], *arguments, "large.formulas"]
    before = cpu_seconds()
    run = subprocess.run(command, input=samples, capture_output=True, text=True, timeout=120)
    seconds = cpu_seconds() - before
    assert seconds < ALLOWED_SECONDS, f"it took {seconds:.0f} s"
    return run


def lines(columns):
    rows = zip(*columns)
    return "".join(" ".join("x" if n is None else str(n) for n in row) + "\n" for row in rows)


def expect_results(formulas, inputs, outputs):
    run = grid(["run", "--formulas"], formulas, lines(inputs))
    assert run.returncode == 0, run.stderr
    assert run.stdout == lines(outputs), "the results are wrong"
    assert grid(["layout"], formulas).stdout == grid(["layout"], formulas).stdout != ""


def expect_refusal(formulas, reason):
    run = grid(["layout"], formulas)
    assert (run.returncode, run.stdout) == (1, "") and reason in run.stderr, run.stderr


def any_column():
    return [rng.randint(-999, 999) for _ in range(ROWS)]


def weighted_sum(column, weights):
    """`weights` is by offset."""
    inside = range(-min(weights), ROWS - max(weights))
    return [
        sum(weight * column[row + k] for k, weight in weights.items()) if row in inside else None
        for row in range(ROWS)
    ]


def chain(formula, length):
    steps = "".join(f"a{n + 1} = {formula.format(a=f'a{n}')}\n" for n in range(length))
    return f"input a0\n{steps}output y = a{length}\n"


def stencil():
    h = any_column()
    curve = weighted_sum(h, {-1000: 1, -1: 1, 0: -4, 1: 1, 1000: 1})
    expect_results("input h\noutput y = h[-1000] + h[-1] + h[1] + h[1000] - 4*h", [h], [curve])


def scattered_rows():
    a = any_column()
    weights = {k: rng.randint(2, 9) for k in rng.sample(range(-1000, 1001), 100)}
    terms = " + ".join(f"{weight}*a[{k}]" for k, weight in weights.items())
    expect_results(f"input a\noutput y = {terms}", [a], [weighted_sum(a, weights)])


def tangle():
    """200 operations, each on any two names before it."""
    columns = [any_column() for _ in range(20)]
    formulas = "".join(f"input a{n}\n" for n in range(20))
    choices = [("min(a{}, a{})", min), ("max(a{}, a{})", max), ("a{} - a{}", int.__sub__)]
    for n in range(20, 220):
        (text, function), i, j = rng.choice(choices), rng.randrange(n), rng.randrange(n)
        formulas += f"output a{n} = {text.format(i, j)}\n"
        columns.append(list(map(function, columns[i], columns[j])))
    expect_results(formulas, columns[:20], columns[20:])


def limits():
    a = any_column()
    expect_results(chain("{a} + 1", 5000), [a], [[n + 5000 for n in a]])
    expect_results(chain("abs(" * 1000 + "{a}" + ")" * 1000, 1), [a], [list(map(abs, a))])
    expect_refusal(chain("{a} + 1", 100_000), "operations")
    expect_refusal(chain("(" * 1_000_000, 1), "nested")
    expect_refusal(chain("{a}[-1000]", 100_000), "cells")
    expect_refusal(chain("{a}[1000]", 100_000), "delay")
    expect_refusal(chain("{a}[-1000] + {a}[1000]", 300), "delay")
    expect_refusal(chain("{a}", 1) + "#" * 10_000_000, "bytes")
    earlier = "".join(f"output a{n + 1} = a{n}[-1]\n" for n in range(100_000))
    expect_refusal(f"input a0\n{earlier}", "operations")


def far_ahead(offsets, inputs, outputs):
    """Piles up offsets for the output y, and then adds more ports."""
    return (
        chain("{a}[1000]", offsets)
        + "".join(f"input unused{n}\n" for n in range(inputs))
        + "".join(f"output y{n} = a0\n" for n in range(outputs))
    )


def many_ports_beside_a_long_delay():
    for inputs, outputs in (0, 20_000), (19_999, 0):
        expect_refusal(far_ahead(499, inputs, outputs), "too large")
    expect_results(far_ahead(499, 0, 2), [[1, 2]], [[None, None], [1, 2], [1, 2]])


def any_ports_beside_their_longest_delay():
    """Whatever the limit is, a file that's near it has to run within seconds."""
    for ports in 3_000, 20_000, 100_000:
        for inputs in 0, rng.randrange(ports), ports:
            outputs, offsets = ports - inputs, 499
            while True:
                formulas = far_ahead(offsets, inputs, outputs)
                run = grid(["run", "--formulas"], formulas, "7" + " 0" * inputs)
                if run.returncode == 0:
                    break
                assert (run.returncode, run.stdout) == (1, "") and offsets > 1, run.stderr
                expect_refusal(formulas, "too large")
                offsets //= 2
            assert run.stdout == "x" + " 7" * outputs + "\n", "the results are wrong"


def fifty_wave_steps():
    """They're near the limits on a sea 1000 points wide, and have to stay within them."""
    formulas = "input h0 h1\n"
    for n in range(1, 51):
        curve = "h[-1000] + h[-1] + h[1] + h[1000] - 4*h".replace("h", f"h{n}")
        formulas += f"h{n + 1} = 2*h{n} - h{n - 1} + scale({curve}, 4096)\n"
    run = grid(["layout"], formulas + "output y = h51")
    assert run.returncode == 0, run.stderr


stencil()
scattered_rows()
tangle()
limits()
many_ports_beside_a_long_delay()
any_ports_beside_their_longest_delay()
fifty_wave_steps()
