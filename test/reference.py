#!/usr/bin/env python3
"""Compares the built program with brute force in Python's fractions, on random templates.

It checks what the proofs don't reach: reading a template, the options, and the printed generator,
which it runs as a program, counting its steps. An argument sets the number of templates.
"""
import ast
import collections
import functools
import itertools
import math
import os
import random
import re
import subprocess
import sys
from fractions import Fraction

NAMES = "abcd"


class NoValue(Exception):
    pass


def whole(x):
    if x.denominator != 1:
        raise NoValue
    return x.numerator


OPERATORS = {
    "+": lambda x, y: x + y,
    "-": lambda x, y: x - y,
    "*": lambda x, y: x * y,
    "/": lambda x, y: x / y,
    "^": lambda x, y: x ** whole(y),
    "mod": lambda x, y: x - y * math.floor(x / y),
}
FUNCTIONS = {
    "gcd": lambda x, y: Fraction(math.gcd(whole(x), whole(y))),
    "lcm": lambda x, y: Fraction(math.lcm(whole(x), whole(y))),
    "min": min,
    "max": max,
    "abs": abs,
}
RELATIONS = {
    "=": lambda x, y: x == y,
    "!=": lambda x, y: x != y,
    "<": lambda x, y: x < y,
    "<=": lambda x, y: x <= y,
    ">": lambda x, y: x > y,
    ">=": lambda x, y: x >= y,
}


# A tree is a name or a number, as text, or a tuple of an operation and its operands.
def random_expr(rng, depth):
    if depth == 0 or rng.random() < 0.2:
        return rng.choice(list(NAMES) * 5 + ["0", "1", "2", "3", "0.5", "01.250", "9" * 19])
    operation = rng.choice(list("+-*") * 4 + list("///^") + ["mod", "negative", *FUNCTIONS])
    first = random_expr(rng, depth - 1)
    if operation in ("negative", "abs"):
        return (operation, first)
    if operation == "^":
        exponents = ["0", "2", "3", *NAMES, ("negative", "a"), ("^", "2", "0")]
        return (operation, first, rng.choice(exponents))
    return (operation, first, random_expr(rng, depth - 1))


# A chain's operands are its expressions and the relations between them.
def random_condition(rng, depth):
    simple = ["="] * 9 + ["chain"] * 3 + [*RELATIONS, "whole", "remainder", "remainder"]
    kind = rng.choice(simple + ["not", "and", "or"] * 2 * depth)
    if kind == "whole":
        return (kind, random_expr(rng, 2))
    if kind == "remainder":  # An equation with a mod of fractions, which can often be solved.
        bottoms = rng.choices(["2", "3", "0.5", *NAMES], [4, 4, 4, 1, 1, 1, 1], k=2)
        left, right = (("/", random_expr(rng, 1), bottom) for bottom in bottoms)
        return ("=", ("mod", left, right), ("/", rng.choice(NAMES), bottoms[0]))
    if kind == "chain":
        operands = [random_expr(rng, 1)]
        for _ in range(rng.randint(2, 4)):
            operands += [rng.choice(["<=", "<=", ">=", ">=", "<", ">", "="]), random_expr(rng, 1)]
        return (kind, *operands)
    if kind in RELATIONS:
        return (kind, random_expr(rng, rng.randint(0, 3)), random_expr(rng, rng.randint(0, 2)))
    return (kind, *(random_condition(rng, depth - 1) for _ in range(1 if kind == "not" else 2)))


# How tightly each operation binds, as README.md and NOTES.md have it.
BINDING = {"or": 0, "and": 1, "not": 2, "chain": 3, "+": 4, "-": 4, "*": 5, "/": 5, "mod": 5}
BINDING |= {"negative": 6, "^": 7} | dict.fromkeys(RELATIONS, 3)


def written(tree, rng, needed=0):
    """Writes a tree with the brackets that it needs, and now and then a pair that it doesn't."""
    if isinstance(tree, str):
        return tree
    operation, *operands = tree
    if operation not in BINDING:
        while operation in FUNCTIONS and len(operands) > 1 and operands[0][0] == operation:
            operands[:1] = operands[0][1:]  # gcd(gcd(a, b), c) is gcd(a, b, c).
        return f"{operation}({', '.join(written(operand, rng) for operand in operands)})"
    binding = BINDING[operation]
    gap = " " if operation.isalpha() and operation != "chain" else rng.choice(["", " "])
    if operation == "chain":
        text = gap.join(written(operand, rng, binding + 1) for operand in operands)
    elif len(operands) == 1:
        text = ("not " if operation == "not" else "-") + written(operands[0], rng, binding)
    else:
        sides = (binding + 1, BINDING["negative"]) if operation == "^" else (binding, binding + 1)
        left, right = (written(operand, rng, side) for operand, side in zip(operands, sides))
        text = gap.join([left, operation, right])
    return f"({text})" if binding < needed or rng.random() < 0.1 else text


def value(tree, scope):
    if isinstance(tree, str):
        return Fraction(scope.get(tree, tree))
    operands = [value(operand, scope) for operand in tree[1:]]
    if tree[0] == "negative":
        return -operands[0]
    return (OPERATORS.get(tree[0]) or FUNCTIONS[tree[0]])(*operands)


def truth(tree, scope):
    """Returns 1 for true, 0 for false, and a half for neither."""
    if tree[0] == "not":
        return 1 - truth(tree[1], scope)
    if tree[0] == "chain":
        return min(truth(link, scope) for link in zip(tree[2::2], tree[1::2], tree[3::2]))
    if tree[0] in ("and", "or"):
        return (min if tree[0] == "and" else max)(truth(side, scope) for side in tree[1:])
    try:
        if tree[0] == "whole":
            return int(value(tree[1], scope).denominator == 1)
        return int(RELATIONS[tree[0]](value(tree[1], scope), value(tree[2], scope)))
    except (NoValue, ZeroDivisionError):
        return 0.5


def main():
    rng = random.Random(1)
    solved = nonempty = 0
    rounds = int(sys.argv[1]) if len(sys.argv) > 1 else 400
    for _ in range(rounds):
        lows = [rng.randint(-3, 2) for _ in NAMES]
        ranges = [range(low, low + rng.randint(1, 5)) for low in lows]
        conditions = [random_condition(rng, 2) for _ in range(rng.randint(1, 3))]
        text = "".join(f"{name} in {r[0]}..{r[-1]}\n" for name, r in zip(NAMES, ranges))
        text += "".join(f"require {written(condition, rng)}\n" for condition in conditions)
        text += "question: [[a]] [[b]] [[c]] [[d]]\nanswer: [[(a + 10 * b) / (c^2 + 1) - d]]\n"
        with open("template", "w") as file:
            file.write(text)

        valid = [
            values
            for values in itertools.product(*ranges)
            if all(truth(condition, dict(zip(NAMES, values))) == 1 for condition in conditions)
        ]
        try:
            generator = check_runs(valid, rng)
            check_tests_are_early(generator)
        except AssertionError:
            print(text)
            raise
        solved += any("let " in line for line in generator)
        nonempty += bool(valid)

    # Otherwise the comparison would show little.
    assert min(solved, nonempty) > rounds / 4, (solved, nonempty)


Run = collections.namedtuple("Run", "generator found steps ending")

# An exit code, and the words that go with it.
ENOUGH = (0, "as many as were asked for")
LOPSIDED = (
    4,
    "as many as were asked for, but the work limit was reached, "
    "so they may favor earlier values (see --limit)",
)
ALL_FOUND = (0, "there are no others")
NONE_EXIST = (3, "no combination satisfies the conditions")
TOO_FEW = (3, "there are no others, so this is fewer than were asked for")
CUT_SHORT = (4, "the work limit was reached, so there may be more (see --limit)")


def check_runs(valid, rng):
    """Runs the template in full and by --count, with and without a limit. Returns its generator."""
    full = run("--all")
    assert sorted(full.found) == valid and full.ending == (ALL_FOUND if valid else NONE_EXIST)
    events = list(run_listing(full.generator, {}))
    assert [event for event in events if event != STEP] == full.found
    step_positions = [at for at, event in enumerate(events) if event == STEP]
    assert full.steps == len(step_positions)

    # A limit stops the printed generator just before the step that would pass it.
    assert run("--all", "--limit", full.steps) == full
    for limit in {full.steps - 1, rng.randrange(full.steps)}:
        reached = [event for event in events[: step_positions[limit]] if event != STEP]
        assert run("--all", "--limit", limit) == (full.generator, reached, limit, CUT_SHORT), limit

    # Draws take about half of the limit, so this one leaves enough for a full run.
    ample = 2 * (full.steps + len(full.generator))
    for count, limit in (5, 10_000_000), (rng.randint(1, 9), rng.randint(0, ample)):
        picked = run("--count", count, "--limit", limit, "--seed", rng.randrange(100))
        assert len(picked.found) == len(set(picked.found) & set(valid)) <= count, (count, limit)
        assert picked.steps <= limit
        if len(picked.found) == count and picked.steps == limit:
            # The last step was a draw's, or came after the draws had taken about half of the limit.
            most_drawn = limit // 2 + len(full.generator)
            may_have_finished = limit <= most_drawn or 0 <= limit - full.steps <= most_drawn
            assert picked.ending == LOPSIDED or (picked.ending == ENOUGH and may_have_finished)
        elif len(picked.found) == count:
            assert picked.ending == ENOUGH
        elif picked.ending == CUT_SHORT:
            assert picked.steps == limit < ample
        else:
            assert sorted(picked.found) == valid
            assert picked.ending == (TOO_FEW if valid else NONE_EXIST)
    return full.generator


def check_tests_are_early(generator):
    """A test that doesn't read the variable that was set last could have come before it."""
    latest = None
    for line, following in zip(generator, generator[1:]):
        if setting := re.match(r" *(?:for|let) (\w) ", line):
            latest = setting[1]
        starts_calculation = re.fullmatch(r" *let [^#]*", following)
        if latest and re.match(r" *require .*#", line) and not starts_calculation:
            assert re.search(rf"\b{latest}\b", line), line


def run(*options):
    """Runs the program, and reads each question's values."""
    command = [os.environ["PROGRAM"], "template", *map(str, options)]
    done = subprocess.run(command, capture_output=True, text=True)
    said = re.fullmatch(r"exgen: ([\d,]+) versions? in ([\d,]+) steps?: (.*)\n", done.stderr)
    assert said, done.stderr
    count, steps = (int(number.replace(",", "")) for number in said.group(1, 2))
    sections = [section.splitlines() for section in done.stdout.split("\n\n")]
    questions, answers = sections[3::2] or ([], [])
    found = [tuple(map(int, question.split()[1:])) for question in questions]
    assert questions == [f"{n} {a} {b} {c} {d}" for n, (a, b, c, d) in numbered(found)]
    assert answers == [
        f"{n} {Fraction(a + 10 * b, c * c + 1) - d}" for n, (a, b, c, d) in numbered(found)
    ]
    assert count == len(found)
    return Run(sections[1], found, steps, (done.returncode, said[3]))


def numbered(items):
    return [(f"{number}.", item) for number, item in enumerate(items, 1)]


@functools.cache
def parsed(text):
    """Reads a printed formula with Python's own parser, whose precedence is the same."""
    for ours, pythons in (("^", "**"), (" mod ", " % "), (" = ", " == ")):
        text = text.replace(ours, pythons)
    return tree_of(ast.parse(text, mode="eval").body)


AST_NAMES = dict(
    Add="+", Sub="-", Mult="*", Div="/", Pow="^", Mod="mod", USub="negative", Not="not", And="and",
    Or="or", Eq="=", NotEq="!=", Lt="<", LtE="<=", Gt=">", GtE=">=",
)


def tree_of(node):
    name = lambda operator: AST_NAMES[type(operator).__name__]
    if isinstance(node, ast.BinOp):
        return (name(node.op), tree_of(node.left), tree_of(node.right))
    if isinstance(node, ast.UnaryOp):
        return (name(node.op), tree_of(node.operand))
    if isinstance(node, ast.BoolOp):
        return (name(node.op), *map(tree_of, node.values))
    if isinstance(node, ast.Call):
        return (node.func.id, *map(tree_of, node.args))
    if isinstance(node, ast.Compare):
        sides = [tree_of(side) for side in [node.left, *node.comparators]]
        return ("and", *zip(map(name, node.ops), sides, sides[1:]))
    return ast.unparse(node)


STEP = "step"


def run_listing(lines, scope):
    """Yields each combination that the printed generator finds, and STEP as it starts each step."""
    code, _, source = lines[0].partition("#")
    line, rest = code.strip(), lines[1:]
    if source:  # Each test and each calculation names the line that it comes from.
        yield STEP
    if line == "yield (a, b, c, d)":
        yield tuple(scope[name] for name in NAMES)
    elif loop := re.fullmatch(r"(?:for|let) (\w) (?:in|be each of) (-?\d+)\.\.(-?\d+):?", line):
        for x in range(int(loop[2]), int(loop[3]) + 1):
            if line.startswith("for") or x > int(loop[2]):  # A calculation gives its first value.
                yield STEP
            yield from run_listing(rest, {**scope, loop[1]: x})
    elif line.startswith("require "):
        if truth(parsed(line[8:]), scope) == 1:
            yield from run_listing(rest, scope)
    elif line.startswith("if "):
        assert rest[2].strip() == "else:"
        branch = {1: rest[:2], 0: rest[3:6]}.get(truth(parsed(line[3:-1]), scope))
        if branch:
            yield from run_listing(branch + rest[6:], scope)
    else:
        name, formula = re.fullmatch(r"let (\w) = (.*)", line).groups()
        try:
            x = value(parsed(formula), scope)
        except (NoValue, ZeroDivisionError):
            return
        assert x.denominator == 1, "a remainder wasn't checked for"
        yield from run_listing(rest, {**scope, name: x.numerator})


if __name__ == "__main__":
    main()
