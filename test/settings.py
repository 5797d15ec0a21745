#!/usr/bin/env python3
"""Runs random templates with --set, and compares each with brute force and with an edited copy.

test/reference.py and test/cases.py check templates like the copy. An argument sets the number of
templates.
"""
import collections
import random
import sys

from brute_force import NAMES, declarations, random_condition, random_ranges, satisfying, written
from command import ALL_FOUND, NONE_EXIST, run


def as_options(settings):
    return [word for name, value in settings.items() for word in ("--set", f"{name}={value}")]


def random_body(rng):
    """Returns the lines after the declarations, and what a valid combination satisfies."""
    shared, split = random_condition(rng, 1), random_condition(rng, 0)
    body = [f"require {written(shared, rng)}", "question: [[a]] [[b]] [[c]] [[d]]", "answer: A"]
    if rng.random() < 0.5:
        return body, shared
    body += [f"case yes: {written(split, rng)}", f"case no: {written(('not', split), rng)}"]
    return body, ("and", shared, ("or", split, ("not", split)))


def check(ranges, body, condition, settings, rng):
    """Returns the exit code of a full run."""
    edited = ranges | {name: [value] for name, value in settings.items()}
    lines, edited_lines = declarations(ranges) + body, declarations(edited) + body
    limit = ["--limit", rng.randrange(60)]
    count = ["--count", rng.randint(1, 9), "--seed", rng.randrange(100)]
    for options in ["--plan"], ["--all"], ["--all", *limit], count, count + limit:
        assert run(lines, *as_options(settings), *options) == run(edited_lines, *options)

    valid = [
        values
        for values in satisfying(ranges, condition)
        if settings.items() <= set(zip(NAMES, values))
    ]
    full = run(lines, "--all", *as_options(settings))
    assert sorted(full.combinations()) == valid
    assert full.closing().ending == (ALL_FOUND if valid else NONE_EXIST)

    # No version is ever outside the author's ranges.
    name = rng.choice(NAMES)
    outside = rng.choice([ranges[name][0] - 1, ranges[name][-1] + 1])
    refused = run(lines, *as_options(settings | {name: outside}))
    assert (refused.code, refused.printed) == (2, "") and f'"{name}={outside}"' in refused.told
    return full.code


def main():
    rng = random.Random(1)
    exits = collections.Counter()
    rounds = int(sys.argv[1]) if len(sys.argv) > 1 else 200
    for _ in range(rounds):
        ranges = random_ranges(rng, -3, 2, 5)
        body, condition = random_body(rng)
        settings = {name: rng.choice(ranges[name]) for name in rng.sample(NAMES, rng.randint(1, 4))}
        try:
            exits[check(ranges, body, condition, settings, rng)] += 1
        except Exception:
            print(ranges, settings, *body, sep="\n")
            raise

    # Otherwise the comparison would show little.
    assert min(exits[0], exits[3]) > rounds / 4, exits


main()
