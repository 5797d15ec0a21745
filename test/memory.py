#!/usr/bin/env python3
"""Measures the built program's peak memory, where --count's draws fail and its search finds a lot."""
import random

from command import run


def rising(variables):
    """Twelve of the variables are in order, which no draw finds."""
    names = [f"x{i + 1}" for i in range(variables)]
    return [
        "answer: A",
        f"{', '.join(names)} in 1..100",
        f"require {' <= '.join(names[:12])}",
        f"question: {' '.join(f'[[{name}]]' for name in names)}",
    ]


for variables in 30, 100:
    done = run(rising(variables))
    assert (done.code, len(done.sheet()[0])) == (4, 10), (variables, done.told)
    assert done.megabytes < 100, (variables, done.megabytes)

# Whatever the exercise, a search that finds several times as many takes no more memory.
rng = random.Random(1)
for _ in range(8):
    variables, cases = rng.choice([13, 20, 100, 300]), rng.choice([0, 0, 2, 20])
    lines = rising(variables) + [f"case c{i}: x{variables} mod {cases} = {i}" for i in range(cases)]
    count, limit = rng.choice([1, 20, 500]), max(cases, 1) * 20_000_000 // variables
    options = ["--count", count, "--seed", rng.randrange(100), "--limit"]
    before = run(lines, *options, limit // 4).megabytes
    done = run(lines, *options, limit)
    assert len(done.sheet()[0]) == count, (variables, cases, count)
    assert done.megabytes < before + 20, (variables, cases, count, before, done.megabytes)

# The picks are spread over all that the search finds. That's the first million values of b,
# since each takes two steps, and the draws have had half of the limit.
lines = ["a in 1..1000", "b in 1..1000000000000", "require a < 2", "require b < 2000000"]
done = run(["answer: A", *lines, "question: [[b]]"], "--count", 1000, "--limit", 4_000_000)
tenths = [b // 100_000 for [b] in done.combinations()]
assert done.code == 4 and all(60 < tenths.count(tenth) < 140 for tenth in range(10)), tenths
assert max(tenths) < 10 and tenths[:100] != sorted(tenths[:100])
