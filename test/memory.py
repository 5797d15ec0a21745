#!/usr/bin/env python3
"""Measures the built program's peak memory, where --count's draws fail and its search finds a lot."""
import os
import random
import subprocess


def run(lines, *options):
    """Returns the exit code, the questions and the peak memory in megabytes."""
    with open("memory", "w") as file:
        file.write("\n".join(["answer: A", *lines]))
    command = [os.environ["PROGRAM"], "memory", *map(str, options)]
    child = subprocess.Popen(command, stdout=subprocess.PIPE, stderr=subprocess.DEVNULL, text=True)
    sheet = child.stdout.read().partition("\nQuestions\n\n")[2]
    _, status, usage = os.wait4(child.pid, 0)
    questions = sheet.partition("\nAnswer key")[0].splitlines()
    return os.waitstatus_to_exitcode(status), questions, usage.ru_maxrss / 1000


def rising(variables):
    """Twelve of the variables are in order, which no draw finds."""
    names = [f"x{i + 1}" for i in range(variables)]
    return [
        f"{', '.join(names)} in 1..100",
        f"require {' <= '.join(names[:12])}",
        f"question: {' '.join(f'[[{name}]]' for name in names)}",
    ]


for variables in 30, 100:
    code, questions, megabytes = run(rising(variables))
    assert (code, len(questions)) == (4, 10) and megabytes < 100, (variables, code, megabytes)

# Whatever the exercise, a search that finds several times as many takes no more memory.
rng = random.Random(1)
for _ in range(8):
    variables, cases = rng.choice([13, 20, 100, 300]), rng.choice([0, 0, 2, 20])
    lines = rising(variables) + [f"case c{i}: x{variables} mod {cases} = {i}" for i in range(cases)]
    count, limit = rng.choice([1, 20, 500]), max(cases, 1) * 20_000_000 // variables
    options = ["--count", count, "--seed", rng.randrange(100), "--limit"]
    (_, _, before), (_, questions, after) = (run(lines, *options, n) for n in (limit // 4, limit))
    assert len(questions) == count and after < before + 20, (variables, cases, count, before, after)

# The picks are spread over all that the search finds. That's the first million values of b,
# since each takes two steps, and the draws have had half of the limit.
lines = ["a in 1..1000", "b in 1..1000000000000", "require a < 2", "require b < 2000000"]
code, questions, _ = run([*lines, "question: [[b]]"], "--count", 1000, "--limit", 4_000_000)
tenths = [int(question.split()[1]) // 100_000 for question in questions]
assert code == 4 and all(60 < tenths.count(tenth) < 140 for tenth in range(10)), tenths
assert max(tenths) < 10 and tenths[:100] != sorted(tenths[:100])
