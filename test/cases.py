#!/usr/bin/env python3
"""Compares the built program with brute force, on random templates that have cases.

Each case is also run alone, with its line as a `require`, which test/reference.py checks. An
argument sets the number of templates.
"""
import collections
import itertools
import os
import random
import re
import subprocess
import sys

import reference
from reference import NAMES, random_condition, truth, written

CASE_NAMES = ["one", "whole", "in", "case", "a", "require", "Not_2"]

# `order` has the combinations in the order that the case's generator finds them in `steps` steps.
Case = collections.namedtuple("Case", "name condition valid generator order steps")
Run = collections.namedtuple("Run", "picks cut_short steps ending")


def command(lines, *options):
    with open("cases", "w") as file:
        file.write("\n".join(lines))
    arguments = [os.environ["PROGRAM"], "cases", *map(str, options)]
    return subprocess.run(arguments, capture_output=True, text=True)


def holds(condition, values):
    return truth(condition, dict(zip(NAMES, values))) == 1


def random_conditions(rng):
    """Most of the time, each condition rules out the earlier ones."""
    drawn = [random_condition(rng, 1) for _ in range(rng.randint(1, 5))]
    drawn = [rng.choice([c, ("<", *rng.sample(NAMES, 2))]) for c in drawn]
    conditions = []
    for at, condition in enumerate(drawn):
        for earlier in drawn[:at]:
            if rng.random() < 0.85:
                condition = ("and", condition, ("not", earlier))
        conditions.append(condition)
    return conditions


def random_exercise(rng):
    lows = [rng.randint(-3, 1) for _ in NAMES]
    ranges = [range(low, low + rng.randint(1, 4)) for low in lows]
    shared = rng.choice([("!=", *rng.sample(NAMES, 2)), ("not", random_condition(rng, 0))])
    head = [f"{name} in {r[0]}..{r[-1]}" for name, r in zip(NAMES, ranges)]
    head += [f"require {written(shared, rng)}", "question: [[a]] [[b]] [[c]] [[d]]", "answer: A"]
    allowed = [values for values in itertools.product(*ranges) if holds(shared, values)]

    lines, cases = list(head), []
    for condition, name in zip(random_conditions(rng), rng.sample(CASE_NAMES, 5)):
        text = written(condition, rng)
        alone = command([*head, *[""] * (len(lines) - len(head)), f"require {text}"], "--all")
        generator, _, sheet = alone.stdout.removeprefix("Generator\n\n").partition("\nQuestions")
        order = [tuple(map(int, line.split())) for line in re.findall(r"\d\. ([-\d ]+)\n", sheet)]
        steps = int(re.search(r"in ([\d,]+) step", alone.stderr)[1].replace(",", ""))
        valid = [values for values in allowed if holds(condition, values)]
        cases.append(Case(name, condition, valid, generator, order, steps))
        lines += [f"case {name}: {text}", f"answer: {name} [[a - d]]", f"question: {name}"]
    return lines, cases


def run(lines, cases, *options):
    """Checks what holds of any run. Returns none if it rightly says that a key is in doubt."""
    done = command(lines, *options)
    plans, _, sheet = done.stdout.partition("\nQuestions\n\n")
    assert plans == "\n".join(f"Generator for {case.name}\n\n{case.generator}" for case in cases)
    true_for = lambda values: [case.name for case in cases if values in case.valid]
    if done.returncode == 1:
        said = re.search(r"cases (\w+) and (\w+) are both true for \((.*)\)", done.stderr)
        values = tuple(map(int, re.findall(r"-?\d+", said[3])))
        assert said[1] != said[2] and {said[1], said[2]} <= set(true_for(values))
        assert not sheet and done.stderr.count("\n") == 1
        return None

    found = [tuple(map(int, line.split())) for line in re.findall(r"\d\. ([-\d ]+)\n", sheet)]
    assert len(set(found)) == len(found)
    picks, questions, answers = [], "", ""
    for number, (a, b, c, d) in reference.numbered(found):
        [name] = true_for((a, b, c, d))
        picks.append((name, (a, b, c, d)))
        questions += f"{number} {a} {b} {c} {d}\n{' ' * len(number)} {name}\n"
        answers += f"{number} A\n{' ' * len(number)} {name} {a - d}\n"
    assert sheet == (f"{questions}\nAnswer key\n\n{answers}" if found else "")

    tally, closing = done.stderr.splitlines()
    cut_short = re.findall(r"(\w+) \d+ \(cut short\)", tally)
    counts = collections.Counter(name for name, _ in picks)
    marked = (f"{c.name} {counts[c.name]}{' (cut short)' * (c.name in cut_short)}" for c in cases)
    assert tally == f"exgen: cases: {', '.join(marked)}"
    said = re.fullmatch(r"exgen: (\d+) versions? in ([\d,]+) steps?: (.*)", closing)
    assert int(said[1]) == len(picks)
    return Run(picks, cut_short, int(said[2].replace(",", "")), (done.returncode, said[3]))


def ending(total, wanted, cut_short):
    if total == wanted:
        return reference.LOPSIDED if cut_short else reference.ENOUGH
    if cut_short:
        return reference.CUT_SHORT
    if total == 0:
        return reference.NONE_EXIST
    return reference.TOO_FEW if wanted else reference.ALL_FOUND


def check_all(lines, cases, limit):
    done = run(lines, cases, "--all", "--limit", limit)
    if done is None:
        return "doubt"
    ends = list(itertools.accumulate(case.steps for case in cases))
    assert done.cut_short == [case.name for case, end in zip(cases, ends) if end > limit]
    assert done.steps == min(limit, ends[-1])
    everything = [(case.name, values) for case in cases for values in case.order]
    assert done.picks == everything[: len(done.picks)]
    assert all(pick[0] in done.cut_short for pick in everything[len(done.picks) :])
    assert done.ending == ending(len(done.picks), None, done.cut_short)
    return done.ending[0]


def dealt(count, supplies):
    """Deals places in turn, skipping a case whose supply has run out."""
    turns = [name for turn in range(count) for name, supply in supplies if turn < supply]
    return collections.Counter(turns[:count])


def check_count(lines, cases, count, limit, seed):
    done = run(lines, cases, "--count", count, "--limit", limit, "--seed", seed)
    if done is None:
        return "doubt"
    counts = collections.Counter(name for name, _ in done.picks)
    supplies = [(c.name, counts[c.name] if c.name in done.cut_short else len(c.valid)) for c in cases]
    assert counts == dealt(count, supplies)

    # Draws take about half of a share, so twice a case's full run is enough for it.
    share = limit // len(cases)
    assert share * len(done.cut_short) <= done.steps <= limit
    for case in cases:
        if case.name in done.cut_short:
            assert share < 2 * (case.steps + case.generator.count("\n"))
    assert done.ending == ending(len(done.picks), count, done.cut_short)
    return done.ending[0]


def main():
    rng = random.Random(1)
    exits = collections.Counter()
    rounds = int(sys.argv[1]) if len(sys.argv) > 1 else 200
    for _ in range(rounds):
        lines, cases = random_exercise(rng)
        steps = sum(case.steps for case in cases)
        try:
            assert all(sorted(case.order) == case.valid for case in cases)
            for limit in steps, steps - 1, rng.randrange(steps):
                exits[check_all(lines, cases, limit)] += 1
            for limit in 10_000_000, rng.randint(0, steps), rng.randint(0, 3 * steps):
                exits[check_count(lines, cases, rng.randint(1, 20), limit, rng.randrange(100))] += 1
        except Exception:
            print("\n".join(lines))
            raise

    # Otherwise the comparison would show little.
    assert min(exits[ending] for ending in (0, 3, 4, "doubt")) > rounds / 10, exits


main()
