#!/usr/bin/env python3
"""Compares the built program with brute force, on random templates that have cases.

Each case is also run alone, with its line as a `require`, which test/reference.py checks. An
argument sets the number of templates.
"""
import collections
import itertools
import random
import re
import sys

from brute_force import NAMES, declarations, random_condition, random_ranges, satisfying, written
from command import ALL_FOUND, CUT_SHORT, ENOUGH, LOPSIDED, NONE_EXIST, TOO_FEW, run

CASE_NAMES = ["one", "whole", "in", "case", "a", "require", "Not_2"]

# `order` has the combinations in the order that the case's generator finds them in `steps` steps.
Case = collections.namedtuple("Case", "name condition valid generator order steps")
Outcome = collections.namedtuple("Outcome", "picks cut_short steps ending")


def random_conditions(rng):
    """Most of the time, each condition rules out the earlier ones."""
    drawn = [random_condition(rng, 1) for _ in range(rng.randint(1, 5))]
    drawn = [rng.choice([c, ("<", *rng.sample(NAMES, 2))]) for c in drawn]
    conditions = []
    for at, condition in enumerate(drawn):
        for earlier in drawn[:at]:
            if rng.random() < 0.85:
                condition = ("and", condition, ("not", earlier))
        conditions.append(condition)
    return conditions


def random_exercise(rng):
    ranges = random_ranges(rng, -3, 1, 4)
    shared = rng.choice([("!=", *rng.sample(NAMES, 2)), ("not", random_condition(rng, 0))])
    head = declarations(ranges)
    head += [f"require {written(shared, rng)}", "question: [[a]] [[b]] [[c]] [[d]]", "answer: A"]

    lines, cases = list(head), []
    for condition, name in zip(random_conditions(rng), rng.sample(CASE_NAMES, 5)):
        text = written(condition, rng)
        alone = run([*head, *[""] * (len(lines) - len(head)), f"require {text}"], "--all")
        generator = alone.generators().removeprefix("Generator\n\n")
        order, steps = alone.combinations(), alone.closing().steps
        valid = satisfying(ranges, shared, condition)
        cases.append(Case(name, condition, valid, generator, order, steps))
        lines += [f"case {name}: {text}", f"answer: {name} [[a - d]]", f"question: {name}"]
    return lines, cases


def outcome(lines, cases, *options):
    """Checks what holds of any run. Returns none if it rightly says that a key is in doubt."""
    done = run(lines, *options)
    plans = [f"Generator for {case.name}\n\n{case.generator}" for case in cases]
    assert done.generators() == "\n".join(plans)
    true_for = lambda values: [case.name for case in cases if values in case.valid]
    if done.code == 1:
        said = re.search(r"cases (\w+) and (\w+) are both true for \((.*)\)", done.told)
        values = tuple(map(int, re.findall(r"-?\d+", said[3])))
        assert said[1] != said[2] and {said[1], said[2]} <= set(true_for(values))
        assert done.sheet() == ([], []) and done.told.count("\n") == 1
        return None

    found = done.combinations()
    assert len(set(found)) == len(found)
    picks, questions, answers = [], [], []
    for a, b, c, d in found:
        [name] = true_for((a, b, c, d))
        picks.append((name, (a, b, c, d)))
        questions.append([f"{a} {b} {c} {d}", name])
        answers.append(["A", f"{name} {a - d}"])
    assert done.sheet() == (questions, answers)

    tally, _ = done.told.splitlines()
    cut_short = re.findall(r"(\w+) \d+ \(cut short\)", tally)
    counts = collections.Counter(name for name, _ in picks)
    marked = (f"{c.name} {counts[c.name]}{' (cut short)' * (c.name in cut_short)}" for c in cases)
    assert tally == f"exgen: cases: {', '.join(marked)}"
    closing = done.closing()
    assert closing.versions == len(picks)
    return Outcome(picks, cut_short, closing.steps, closing.ending)


def ending(total, wanted, cut_short):
    if total == wanted:
        return LOPSIDED if cut_short else ENOUGH
    if cut_short:
        return CUT_SHORT
    if total == 0:
        return NONE_EXIST
    return TOO_FEW if wanted else ALL_FOUND


def check_all(lines, cases, limit):
    done = outcome(lines, cases, "--all", "--limit", limit)
    if done is None:
        return "doubt"
    ends = list(itertools.accumulate(case.steps for case in cases))
    assert done.cut_short == [case.name for case, end in zip(cases, ends) if end > limit]
    assert done.steps == min(limit, ends[-1])
    everything = [(case.name, values) for case in cases for values in case.order]
    assert done.picks == everything[: len(done.picks)]
    assert all(pick[0] in done.cut_short for pick in everything[len(done.picks) :])
    assert done.ending == ending(len(done.picks), None, done.cut_short)
    return done.ending[0]


def dealt(count, supplies):
    """Deals places in turn, skipping a case whose supply has run out."""
    turns = [name for turn in range(count) for name, supply in supplies if turn < supply]
    return collections.Counter(turns[:count])


def check_count(lines, cases, count, limit, seed):
    done = outcome(lines, cases, "--count", count, "--limit", limit, "--seed", seed)
    if done is None:
        return "doubt"
    counts = collections.Counter(name for name, _ in done.picks)
    supplies = [(c.name, counts[c.name] if c.name in done.cut_short else len(c.valid)) for c in cases]
    assert counts == dealt(count, supplies)

    # Draws take about half of a share, so twice a case's full run is enough for it.
    share = limit // len(cases)
    assert share * len(done.cut_short) <= done.steps <= limit
    for case in cases:
        if case.name in done.cut_short:
            assert share < 2 * (case.steps + case.generator.count("\n"))
    assert done.ending == ending(len(done.picks), count, done.cut_short)
    return done.ending[0]


def main():
    rng = random.Random(1)
    exits = collections.Counter()
    rounds = int(sys.argv[1]) if len(sys.argv) > 1 else 200
    for _ in range(rounds):
        lines, cases = random_exercise(rng)
        steps = sum(case.steps for case in cases)
        try:
            assert all(sorted(case.order) == case.valid for case in cases)
            for limit in steps, steps - 1, rng.randrange(steps):
                exits[check_all(lines, cases, limit)] += 1
            for limit in 10_000_000, rng.randint(0, steps), rng.randint(0, 3 * steps):
                exits[check_count(lines, cases, rng.randint(1, 20), limit, rng.randrange(100))] += 1
        except Exception:
            print("\n".join(lines))
            raise

    # Otherwise the comparison would show little.
    assert min(exits[ending] for ending in (0, 3, 4, "doubt")) > rounds / 10, exits


main()
