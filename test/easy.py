#!/usr/bin/env python3
"""Runs the built program on random exercises that are easy, but have ranges too wide for a poor
plan. The other scripts' ranges are so small that any plan finishes.
"""
import itertools
import random
import re
import sys

from brute_force import truth, written
from command import run


def run_worded(lines, *options):
    return run([*lines, "question: Q", "answer: A"], *options)


def check_equation_as_test(rng):
    """An equation that many answers satisfy does as well as the same test in other words."""
    names = [f"x{i}" for i in range(rng.choice([3, 4, 5, 6, 9, 14]))]
    terms = [rng.choice([x, f"{x}^2", f"{x} * {rng.choice(names)}"]) for x in names]
    k = rng.choice([2, 3, 5, 7, 10, 12, 100, 1000])
    left, right = rng.sample(rng.choice([
        ("s mod {k}", "0"), ("(s + x0) mod {k}", "1"), ("s^2 mod {k}", "1"), ("s mod x0", "0"),
        ("s mod {k}", "x0 mod {k}"), ("s - s mod {k}", "s"), ("s / 10 mod 0.5", "0"),
        ("gcd(s, {k})", "1"), ("gcd(s, x0)", "1"), ("(-1)^s", "1"), ("min(s, {k})", "{k}"),
        ("max(s, {k})", "s"),
    ]), 2)
    lines = [f"{', '.join(names)} in 1..{rng.choice([30, 100])}"]
    lines += [f"s in 1..{rng.choice([200_000, 1_000_000])}"]
    total = f"require {rng.choice(['s', 's + 1'])} = {' + '.join(terms)}"
    endings = []
    for test in f"require not {left} != {right}", f"require {left} = {right}":
        exercise = lines + rng.sample([total, test.format(k=k)], 2)
        endings.append(run_worded(exercise).code)
    assert endings == [0, 0], (endings, exercise)


def order_of(done):
    """The variables in the order that they're set, with = after each that's calculated."""
    steps = re.findall(r"for (\w+) in|let (\w+) = ", done.printed)
    return [looped or f"{calculated}=" for looped, calculated in steps]


# Each kind of part has its ranges and conditions, where # stands for the part's number.
PARTS = [
    ({"a#": "10..99", "b#": "10..99", "p#": "1..50"}, ["p# = gcd(a#, b#)"]),
    ({"n#": "100..999", "p#": "0..9"}, ["p# = n# mod 10"]),
    ({"p#": "1..1000", "a#": "10..99", "b#": "2..9"}, ["a# * b# = p#"]),
    ({"a#": "1..1000", "b#": "1..9", "p#": "1..8"}, ["p# = a# - b#"]),
    ({"a#": "10..99", "b#": "10..99", "p#": "10..99"}, ["p# = max(a#, b#)"]),
    (
        {"a#": "10..99", "b#": "10..99", "p#": "1..50", "x#": "1..99", "y#": "1..99"},
        ["p# = gcd(a#, b#)", "x# = a# / p#", "y# = b# / p#"],
    ),
    (
        {"a#": "1..3", "b#": "-99..99", "p#": "-400..400", "r#": "-9..-1", "s#": "1..9"},
        ["b# = -a# * (r# + s#)", "p# = a# * r# * s#"],
    ),
    (
        {f"{x}#": "100..999" for x in "abcdefghijkl"} | {"p#": "0..9"},
        [f"p# = ({' + '.join(f'{x}#' for x in 'abcdefghijkl')}) mod 10"],
    ),
]


def in_parts(parts, rng):
    """Declares the variables part by part, or letter by letter."""
    ranges = [
        f"{name} in {values}".replace("#", str(number))
        for number, (names, _) in enumerate(parts)
        for name, values in names.items()
    ]
    if all(part == parts[0] for part in parts) and rng.random() < 0.5:
        ranges.sort(key=lambda line: list(parts[0][0]).index(f"{line[0]}#"))
    conditions = [
        f"require {text}".replace("#", str(number))
        for number, (_, texts) in enumerate(parts)
        for text in texts
    ]
    return ranges + conditions


def calculated(done):
    return {name for name in order_of(done) if name.endswith("=")}


def check_like_parts(rng):
    """However many parts there are, each comes in its turn, and calculates what it would alone."""
    part = rng.choice(PARTS[:-1])
    most = 1000 // len(part[0])
    count = rng.choices([rng.randint(2, 16), rng.randint(17, 60), most], [30, 5, 1])[0]
    alone, done = run_worded(in_parts([part], rng)), run_worded(in_parts([part] * count, rng))
    numbers = [int(name.strip("=")[1:]) for name in order_of(done)]
    assert done.code == 0 and numbers == sorted(numbers), (part, count, done.told)
    assert calculated(done) == {x.replace("0", str(n)) for x in calculated(alone) for n in numbers}


def check_linked_parts(rng):
    """Parts of any kinds have their answers calculated, even if something ties them together."""
    parts = rng.choices(PARTS, k=rng.randint(6, 20))
    lines = in_parts(parts, rng)
    answers = [f"p{number}" for number in range(len(parts))]
    link = rng.choice([
        [],
        ["require p0 != p1"],
        [f"require total = {' + '.join(answers)}"],
        [f"require {answer}x = {answer} mod m" for answer in answers],
    ])
    declared = ["total in -100000..100000", "m in 2..9", *(f"{p}x in 0..8" for p in answers)]
    at = rng.choice([sum(" in " in line for line in lines), len(lines)])
    exercise = declared + lines[:at] + link + lines[at:]
    done = run_worded(exercise)
    equations = sum(" = " in line for line in exercise)
    assert done.code == 0 and len(calculated(done)) == equations, (exercise, done.told)


def random_quotient(rng, depth, leaves):
    if depth == 0 or rng.random() < 0.15:
        return rng.choice(leaves)
    if rng.random() < 0.05:
        return ("^", random_quotient(rng, depth - 1, leaves), "2")
    return (rng.choice("+-*///"), *(random_quotient(rng, depth - 1, leaves) for _ in "lr"))


def check_no_vain_loop(rng):
    """A calculated variable's range costs no steps, unless most of its values solve the equation."""
    while True:
        with_x = rng.choice(["x", random_quotient(rng, rng.randint(1, 3), [*"xxabc"])])
        equation = ("=", with_x, random_quotient(rng, rng.randint(1, 3), [*"aabbcc12"]))
        scopes = itertools.product(range(-1, 3), range(-1, 3), range(-1, 3), [987_654])
        lines = ["a, b, c in -1..2", "x in -1000000..1000000", f"require {written(equation, rng)}"]
        if not any(truth(equation, dict(zip("abcx", scope))) == 1 for scope in scopes):
            done = run_worded(lines, "--all", "--limit", 1000)
            if "x=" in order_of(done):
                assert done.code in (0, 3), lines
                return


def check_draws_go_on(rng):
    """Where valid combinations are common, draws find them, whatever makes a divisor zero."""
    slope = rng.choice(["m", "(m - j)", "m * j", "(m mod 2)", "max(m, 0)", "d", "2 * (m + d)"])
    names = [f"x{i}" for i in range(rng.randint(2, 4))]
    width = rng.choice([5000, 10**6, 10**18])
    lines = ["m, j in -3..3", "d in -1000..1000", "k, y in -9..9"]
    lines += [f"{', '.join(names)} in {-width}..{width}", "require d = m - j", "require x0 < x1"]
    lines += [f"require y = {slope} * {x} + k" for x in names]
    settings = [setting for setting in ("m=0", "j=0", "k=3", "y=3") if rng.random() < 0.7]
    options = ["--count", rng.choice([1, 10, 100]), *(f"--set={setting}" for setting in settings)]
    assert run_worded(lines, *options).code == 0, (lines, options)


CHECKS = {
    check_equation_as_test: 150,
    check_like_parts: 100,
    check_linked_parts: 60,
    check_no_vain_loop: 400,
    check_draws_go_on: 100,
}

for check, rounds in CHECKS.items():
    if check.__name__ in sys.argv[1:] or not sys.argv[1:]:
        for seed in range(rounds):
            check(random.Random(seed))
