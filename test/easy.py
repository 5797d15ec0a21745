#!/usr/bin/env python3
"""Runs the built program on random exercises that are easy, but have ranges too wide for a poor
plan. The other scripts' ranges are so small that any plan finishes.
"""
import collections
import os
import random
import subprocess
import sys

Run = collections.namedtuple("Run", "code printed told")


def run(lines, *options):
    with open("easy", "w") as file:
        file.write("\n".join([*lines, "question: Q", "answer: A"]))
    command = [os.environ["PROGRAM"], "easy", *map(str, options)]
    done = subprocess.run(command, capture_output=True, text=True)
    return Run(done.returncode, done.stdout, done.stderr)


def check_equation_as_test(rng):
    """An equation that many answers satisfy does as well as the same test in other words."""
    names = [f"x{i}" for i in range(rng.choice([3, 4, 5, 6, 9, 14]))]
    terms = [rng.choice([x, f"{x}^2", f"{x} * {rng.choice(names)}"]) for x in names]
    k = rng.choice([2, 3, 5, 7, 10, 12, 100, 1000])
    left, right = rng.sample(rng.choice([
        ("s mod {k}", "0"), ("(s + x0) mod {k}", "1"), ("s^2 mod {k}", "1"), ("s mod x0", "0"),
        ("s mod {k}", "x0 mod {k}"), ("s - s mod {k}", "s"), ("s / 10 mod 0.5", "0"),
        ("gcd(s, {k})", "1"), ("gcd(s, x0)", "1"), ("(-1)^s", "1"), ("min(s, {k})", "{k}"),
        ("max(s, {k})", "s"),
    ]), 2)
    lines = [f"{', '.join(names)} in 1..{rng.choice([30, 100])}"]
    lines += [f"s in 1..{rng.choice([200_000, 1_000_000])}"]
    total = f"require {rng.choice(['s', 's + 1'])} = {' + '.join(terms)}"
    endings = []
    for test in f"require not {left} != {right}", f"require {left} = {right}":
        exercise = lines + rng.sample([total, test.format(k=k)], 2)
        endings.append(run(exercise).code)
    assert endings == [0, 0], (endings, exercise)


CHECKS = {check_equation_as_test: 150}

for check, rounds in CHECKS.items():
    if check.__name__ in sys.argv[1:] or not sys.argv[1:]:
        for seed in range(rounds):
            check(random.Random(seed))
