#!/usr/bin/env python3
"""Runs random templates with --set, and compares each with brute force and with an edited copy.

test/reference.py and test/cases.py check templates like the copy. An argument sets the number of
templates.
"""
import collections
import itertools
import os
import random
import re
import subprocess
import sys

from reference import ALL_FOUND, NAMES, NONE_EXIST, random_condition, truth, written


def run(ranges, body, *options):
    declarations = [f"{name} in {r[0]}..{r[-1]}" for name, r in ranges.items()]
    with open("settings", "w") as file:
        file.write("\n".join(declarations + body))
    arguments = [os.environ["PROGRAM"], "settings", *map(str, options)]
    done = subprocess.run(arguments, capture_output=True, text=True)
    return done.returncode, done.stdout, done.stderr


def as_options(settings):
    return [word for name, value in settings.items() for word in ("--set", f"{name}={value}")]


def random_body(rng):
    """Returns the lines after the declarations, and what a valid combination satisfies."""
    shared, split = random_condition(rng, 1), random_condition(rng, 0)
    body = [f"require {written(shared, rng)}", "question: [[a]] [[b]] [[c]] [[d]]", "answer: A"]
    if rng.random() < 0.5:
        return body, shared
    body += [f"case yes: {written(split, rng)}", f"case no: {written(('not', split), rng)}"]
    return body, ("and", shared, ("or", split, ("not", split)))


def check(ranges, body, condition, settings, rng):
    """Returns the exit code of a full run."""
    edited = ranges | {name: [value] for name, value in settings.items()}
    limit = ["--limit", rng.randrange(60)]
    count = ["--count", rng.randint(1, 9), "--seed", rng.randrange(100)]
    for options in ["--plan"], ["--all"], ["--all", *limit], count, count + limit:
        assert run(ranges, body, *as_options(settings), *options) == run(edited, body, *options)

    scopes = (dict(zip(NAMES, values)) for values in itertools.product(*ranges.values()))
    valid = [
        tuple(scope.values())
        for scope in scopes
        if settings.items() <= scope.items() and truth(condition, scope) == 1
    ]
    code, printed, told = run(ranges, body, "--all", *as_options(settings))
    found = [tuple(map(int, line.split())) for line in re.findall(r"\d\. ([-\d ]+)\n", printed)]
    assert sorted(found) == valid
    assert (code, told.rpartition(": ")[2].strip()) == (ALL_FOUND if valid else NONE_EXIST)

    # No version is ever outside the author's ranges.
    name = rng.choice(NAMES)
    outside = rng.choice([ranges[name][0] - 1, ranges[name][-1] + 1])
    code_outside, printed, told = run(ranges, body, *as_options(settings | {name: outside}))
    assert (code_outside, printed) == (2, "") and f'"{name}={outside}"' in told
    return code


def main():
    rng = random.Random(1)
    exits = collections.Counter()
    rounds = int(sys.argv[1]) if len(sys.argv) > 1 else 200
    for _ in range(rounds):
        lows = [rng.randint(-3, 2) for _ in NAMES]
        ranges = {name: range(low, low + rng.randint(1, 5)) for name, low in zip(NAMES, lows)}
        body, condition = random_body(rng)
        settings = {name: rng.choice(ranges[name]) for name in rng.sample(NAMES, rng.randint(1, 4))}
        try:
            exits[check(ranges, body, condition, settings, rng)] += 1
        except Exception:
            print(ranges, settings, *body, sep="\n")
            raise

    # Otherwise the comparison would show little.
    assert min(exits[0], exits[3]) > rounds / 4, exits


main()
