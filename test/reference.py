#!/usr/bin/env python3
"""Compares the built program with brute force in Python's fractions, on random templates.

It checks what the proofs don't reach: reading a template, the options, and the printed generator,
which it runs as a program, counting its steps. An argument sets the number of templates.
"""
import collections
import random
import re
import sys
from fractions import Fraction

from brute_force import NAMES, NoValue, declarations, parsed, random_condition, random_ranges
from brute_force import satisfying, truth, value, written
from command import ALL_FOUND, CUT_SHORT, ENOUGH, LOPSIDED, NONE_EXIST, TOO_FEW, run

STEP = "step"

Outcome = collections.namedtuple("Outcome", "generator found steps ending")


def outcome(lines, *options):
    """Runs the program, and checks each question and its answer."""
    done = run(lines, *options)
    found, closing = done.combinations(), done.closing()
    assert done.sheet() == (
        [[f"{a} {b} {c} {d}"] for a, b, c, d in found],
        [[f"{Fraction(a + 10 * b, c * c + 1) - d}"] for a, b, c, d in found],
    )
    assert closing.versions == len(found) and done.told.count("\n") == 1, done.told
    generator = done.generators().removeprefix("Generator\n\n").splitlines()
    return Outcome(generator, found, closing.steps, closing.ending)


def check_runs(lines, valid, rng):
    """Runs the template in full and by --count, with and without a limit. Returns its generator."""
    full = outcome(lines, "--all")
    assert sorted(full.found) == valid and full.ending == (ALL_FOUND if valid else NONE_EXIST)
    events = list(run_listing(full.generator, {}))
    assert [event for event in events if event != STEP] == full.found
    step_positions = [at for at, event in enumerate(events) if event == STEP]
    assert full.steps == len(step_positions)

    # A limit stops the printed generator just before the step that would pass it.
    assert outcome(lines, "--all", "--limit", full.steps) == full
    for limit in {full.steps - 1, rng.randrange(full.steps)}:
        reached = [event for event in events[: step_positions[limit]] if event != STEP]
        stopped = outcome(lines, "--all", "--limit", limit)
        assert stopped == (full.generator, reached, limit, CUT_SHORT), limit

    # Draws take about half of the limit, so this one leaves enough for a full run.
    ample = 2 * (full.steps + len(full.generator))
    for count, limit in (5, 10_000_000), (rng.randint(1, 9), rng.randint(0, ample)):
        picked = outcome(lines, "--count", count, "--limit", limit, "--seed", rng.randrange(100))
        assert len(picked.found) == len(set(picked.found) & set(valid)) <= count, (count, limit)
        assert picked.steps <= limit
        if len(picked.found) == count and picked.steps == limit:
            # The last step was a draw's, or came after the draws had taken about half of the limit.
            most_drawn = limit // 2 + len(full.generator)
            may_have_finished = limit <= most_drawn or 0 <= limit - full.steps <= most_drawn
            assert picked.ending == LOPSIDED or (picked.ending == ENOUGH and may_have_finished)
        elif len(picked.found) == count:
            assert picked.ending == ENOUGH
        elif picked.ending == CUT_SHORT:
            assert picked.steps == limit < ample
        else:
            assert sorted(picked.found) == valid
            assert picked.ending == (TOO_FEW if valid else NONE_EXIST)
    return full.generator


def check_tests_are_early(generator):
    """A test that doesn't read the variable that was set last could have come before it."""
    latest = None
    for line, following in zip(generator, generator[1:]):
        if setting := re.match(r" *(?:for|let) (\w) ", line):
            latest = setting[1]
        starts_calculation = re.fullmatch(r" *let [^#]*", following)
        if latest and re.match(r" *require .*#", line) and not starts_calculation:
            assert re.search(rf"\b{latest}\b", line), line


def run_listing(lines, scope):
    """Yields each combination that the printed generator finds, and STEP as it starts each step."""
    code, _, source = lines[0].partition("#")
    line, rest = code.strip(), lines[1:]
    if source:  # Each test and each calculation names the line that it comes from.
        yield STEP
    if line == "yield (a, b, c, d)":
        yield tuple(scope[name] for name in NAMES)
    elif loop := re.fullmatch(r"(?:for|let) (\w) (?:in|be each of) (-?\d+)\.\.(-?\d+):?", line):
        for x in range(int(loop[2]), int(loop[3]) + 1):
            if line.startswith("for") or x > int(loop[2]):  # A calculation gives its first value.
                yield STEP
            yield from run_listing(rest, {**scope, loop[1]: x})
    elif line.startswith("require "):
        if truth(parsed(line[8:]), scope) == 1:
            yield from run_listing(rest, scope)
    elif line.startswith("if "):
        assert rest[2].strip() == "else:"
        branch = {1: rest[:2], 0: rest[3:6]}.get(truth(parsed(line[3:-1]), scope))
        if branch:
            yield from run_listing(branch + rest[6:], scope)
    else:
        name, formula = re.fullmatch(r"let (\w) = (.*)", line).groups()
        try:
            x = value(parsed(formula), scope)
        except (NoValue, ZeroDivisionError):
            return
        assert x.denominator == 1, "a remainder wasn't checked for"
        yield from run_listing(rest, {**scope, name: x.numerator})


def main():
    rng = random.Random(1)
    solved = nonempty = 0
    rounds = int(sys.argv[1]) if len(sys.argv) > 1 else 400
    for _ in range(rounds):
        ranges = random_ranges(rng, -3, 2, 5)
        conditions = [random_condition(rng, 2) for _ in range(rng.randint(1, 3))]
        lines = declarations(ranges) + [f"require {written(each, rng)}" for each in conditions]
        lines += ["question: [[a]] [[b]] [[c]] [[d]]", "answer: [[(a + 10 * b) / (c^2 + 1) - d]]"]
        valid = satisfying(ranges, *conditions)
        try:
            generator = check_runs(lines, valid, rng)
            check_tests_are_early(generator)
        except AssertionError:
            print(*lines, sep="\n")
            raise
        solved += any("let " in line for line in generator)
        nonempty += bool(valid)

    # Otherwise the comparison would show little.
    assert min(solved, nonempty) > rounds / 4, (solved, nonempty)


main()
