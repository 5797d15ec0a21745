#!/usr/bin/env python3
"""Runs the built program on templates of many shapes that have 1,000 variables and 10,000
conditions. Each has to run in good time, and be refused with one more of either."""
import random
from concurrent.futures import ThreadPoolExecutor

from command import run

NAMES = [f"x{i}" for i in range(1000)]
rng = random.Random(1)


def some(count, joint):
    return joint.join(rng.choices(NAMES, k=count))


# Each shape is the `require` lines for 10,000 conditions, which hold when every variable is 1.
SHAPES = {
    "all under the last loop": ["x999 > 0"] * 10_000,
    "chains": [some(101, " <= ") for _ in range(100)],
    "ands": [" and ".join(f"0 < {some(2, ' < 1 + ')}" for _ in range(5)) for _ in range(1000)],
    "unsplit": [f"{some(3, ' <= ')} or not ({some(2, ' < ')} and x0 = 1)" for _ in range(10_000)],
    "equations with a hub": [f"x0 * {some(1, '')} = x999" for _ in range(10_000)],
    "long equations": [f"{some(30, ' + ')} = 30" for _ in range(10_000)],
    "every variable at once": [f"{' + '.join(NAMES)} = 1000"] * 20 + ["x0 > 0"] * 9980,
    "the deepest formula last": ["x0 > 0"] * 9999 + [f"{some(9998, ' * ')} * x999 > 0"],
}


def run_worded(lines, *options):
    return run([*lines, "question: [[x0]]", "answer: [[x999]]"], *options)


def expect_refused(lines, column, limit):
    message = f"exgen: template:{len(lines)}:{column}: a template can have at most {limit}\n"
    for option in "--all", "--plan":
        done = run_worded(lines, option)
        assert (done.code, done.printed, done.told) == (1, "", message), done.told


def check_shape(shape):
    lines = [f"{name} in 1..1" for name in NAMES] + [f"require {text}" for text in SHAPES[shape]]
    done = run_worded(lines, "--all")
    assert done.code == 0, (shape, done.told)
    assert done.sheet() == ([["1"]], [["1"]]), shape
    expect_refused([*lines, "y in 1..1"], 1, "1,000 variables")
    expect_refused([*lines, "require x0 > 0"], 9, "10,000 conditions")


def check_cases(variables, cases):
    """Each case is planned with all of the shared conditions. slow/cases.sh has every limit."""
    lines = [f"{', '.join(['x0', *NAMES[1001 - variables :]])} in 1..1"]
    lines += ["require x0 > 0"] * (10_000 - cases)
    lines += ["question: Q", "answer: A", *(f"case c{i}: x999 = {cases - i}" for i in range(cases))]
    done = run_worded(lines, "--all")
    assert done.code == 0 and f"c{cases - 2} 0, c{cases - 1} 1\n" in done.told, done.told
    assert done.sheet() == ([["Q", "1"]], [["A", "1"]])
    expect_refused([*lines[:-1], "case last: 0 < x0 < 2"], 12, "10,000 conditions")


def check_settings(shape):
    """With every variable set, ranges of any width take no more work."""
    lines = [f"{', '.join(NAMES)} in -1000000000..1000000000"]
    lines += [f"require {text}" for text in SHAPES[shape]]
    settings = [f"--set={name}=1" for name in reversed(NAMES)]
    done = run_worded(lines, "--all", "--limit", 11_000, *settings)
    assert done.code == 0, (shape, done.told)
    assert done.sheet() == ([["1"]], [["1"]]), shape


with ThreadPoolExecutor(3) as pool:
    list(pool.map(check_shape, SHAPES))
    list(pool.map(check_cases, [1000, 2], [2, 20]))
    list(pool.map(check_settings, ["chains", "equations with a hub"]))

# The limit is passed partway through a line, and the rest of it costs nothing.
names = ", ".join(NAMES)
more = "".join(f", y{i}" for i in range(1_000_000))
expect_refused([f"{names}{more} in 1..1"], len(names) + 3, "1,000 variables")
lines = [f"{names} in 1..1", *["require x0 > 0"] * 9999, "require 0 < x0 < 2"]
expect_refused(lines, 9, "10,000 conditions")
