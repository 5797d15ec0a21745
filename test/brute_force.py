"""Makes up ranges and formulas, and works them out in Python's fractions.

The scripts beside this file check the program against it, so it mustn't borrow from the program.
"""
import ast
import functools
import itertools
import math
from fractions import Fraction

NAMES = "abcd"


class NoValue(Exception):
    pass


def whole(x):
    if x.denominator != 1:
        raise NoValue
    return x.numerator


OPERATORS = {
    "+": lambda x, y: x + y,
    "-": lambda x, y: x - y,
    "*": lambda x, y: x * y,
    "/": lambda x, y: x / y,
    "^": lambda x, y: x ** whole(y),
    "mod": lambda x, y: x - y * math.floor(x / y),
}
FUNCTIONS = {
    "gcd": lambda x, y: Fraction(math.gcd(whole(x), whole(y))),
    "lcm": lambda x, y: Fraction(math.lcm(whole(x), whole(y))),
    "min": min,
    "max": max,
    "abs": abs,
}
RELATIONS = {
    "=": lambda x, y: x == y,
    "!=": lambda x, y: x != y,
    "<": lambda x, y: x < y,
    "<=": lambda x, y: x <= y,
    ">": lambda x, y: x > y,
    ">=": lambda x, y: x >= y,
}


def random_ranges(rng, lowest, highest, most_values):
    """Gives each name a range that starts somewhere from `lowest` to `highest`."""
    lows = [rng.randint(lowest, highest) for _ in NAMES]
    return {name: range(low, low + rng.randint(1, most_values)) for name, low in zip(NAMES, lows)}


def declarations(ranges):
    return [f"{name} in {values[0]}..{values[-1]}" for name, values in ranges.items()]


# A tree is a name or a number, as text, or a tuple of an operation and its operands.
def random_expr(rng, depth):
    if depth == 0 or rng.random() < 0.2:
        return rng.choice(list(NAMES) * 5 + ["0", "1", "2", "3", "0.5", "01.250", "9" * 19])
    operation = rng.choice(list("+-*") * 4 + list("///^") + ["mod", "negative", *FUNCTIONS])
    first = random_expr(rng, depth - 1)
    if operation in ("negative", "abs"):
        return (operation, first)
    if operation == "^":
        exponents = ["0", "2", "3", *NAMES, ("negative", "a"), ("^", "2", "0")]
        return (operation, first, rng.choice(exponents))
    return (operation, first, random_expr(rng, depth - 1))


# A chain's operands are its expressions and the relations between them.
def random_condition(rng, depth):
    simple = ["="] * 9 + ["chain"] * 3 + [*RELATIONS, "whole", "remainder", "remainder"]
    kind = rng.choice(simple + ["not", "and", "or"] * 2 * depth)
    if kind == "whole":
        return (kind, random_expr(rng, 2))
    if kind == "remainder":  # An equation with a mod of fractions, which can often be solved.
        bottoms = rng.choices(["2", "3", "0.5", *NAMES], [4, 4, 4, 1, 1, 1, 1], k=2)
        left, right = (("/", random_expr(rng, 1), bottom) for bottom in bottoms)
        return ("=", ("mod", left, right), ("/", rng.choice(NAMES), bottoms[0]))
    if kind == "chain":
        operands = [random_expr(rng, 1)]
        for _ in range(rng.randint(2, 4)):
            operands += [rng.choice(["<=", "<=", ">=", ">=", "<", ">", "="]), random_expr(rng, 1)]
        return (kind, *operands)
    if kind in RELATIONS:
        return (kind, random_expr(rng, rng.randint(0, 3)), random_expr(rng, rng.randint(0, 2)))
    return (kind, *(random_condition(rng, depth - 1) for _ in range(1 if kind == "not" else 2)))


# How tightly each operation binds, as README.md and NOTES.md have it.
BINDING = {"or": 0, "and": 1, "not": 2, "chain": 3, "+": 4, "-": 4, "*": 5, "/": 5, "mod": 5}
BINDING |= {"negative": 6, "^": 7} | dict.fromkeys(RELATIONS, 3)


def written(tree, rng, needed=0):
    """Writes a tree with the brackets that it needs, and now and then a pair that it doesn't."""
    if isinstance(tree, str):
        return tree
    operation, *operands = tree
    if operation not in BINDING:
        while operation in FUNCTIONS and len(operands) > 1 and operands[0][0] == operation:
            operands[:1] = operands[0][1:]  # gcd(gcd(a, b), c) is gcd(a, b, c).
        return f"{operation}({', '.join(written(operand, rng) for operand in operands)})"
    binding = BINDING[operation]
    gap = " " if operation.isalpha() and operation != "chain" else rng.choice(["", " "])
    if operation == "chain":
        text = gap.join(written(operand, rng, binding + 1) for operand in operands)
    elif len(operands) == 1:
        text = ("not " if operation == "not" else "-") + written(operands[0], rng, binding)
    else:
        sides = (binding + 1, BINDING["negative"]) if operation == "^" else (binding, binding + 1)
        left, right = (written(operand, rng, side) for operand, side in zip(operands, sides))
        text = gap.join([left, operation, right])
    return f"({text})" if binding < needed or rng.random() < 0.1 else text


def value(tree, scope):
    if isinstance(tree, str):
        return Fraction(scope.get(tree, tree))
    operands = [value(operand, scope) for operand in tree[1:]]
    if tree[0] == "negative":
        return -operands[0]
    return (OPERATORS.get(tree[0]) or FUNCTIONS[tree[0]])(*operands)


def truth(tree, scope):
    """Returns 1 for true, 0 for false, and a half for neither."""
    if tree[0] == "not":
        return 1 - truth(tree[1], scope)
    if tree[0] == "chain":
        return min(truth(link, scope) for link in zip(tree[2::2], tree[1::2], tree[3::2]))
    if tree[0] in ("and", "or"):
        return (min if tree[0] == "and" else max)(truth(side, scope) for side in tree[1:])
    try:
        if tree[0] == "whole":
            return int(value(tree[1], scope).denominator == 1)
        return int(RELATIONS[tree[0]](value(tree[1], scope), value(tree[2], scope)))
    except (NoValue, ZeroDivisionError):
        return 0.5


def satisfying(ranges, *conditions):
    """Lists the combinations within the ranges that make every condition true, in order."""
    return [
        values
        for values in itertools.product(*ranges.values())
        if all(truth(condition, dict(zip(ranges, values))) == 1 for condition in conditions)
    ]


@functools.cache
def parsed(text):
    """Reads a printed formula with Python's own parser, whose precedence is the same."""
    for ours, pythons in (("^", "**"), (" mod ", " % "), (" = ", " == ")):
        text = text.replace(ours, pythons)
    return tree_of(ast.parse(text, mode="eval").body)


AST_NAMES = dict(
    Add="+", Sub="-", Mult="*", Div="/", Pow="^", Mod="mod", USub="negative", Not="not", And="and",
    Or="or", Eq="=", NotEq="!=", Lt="<", LtE="<=", Gt=">", GtE=">=",
)


def tree_of(node):
    name = lambda operator: AST_NAMES[type(operator).__name__]
    if isinstance(node, ast.BinOp):
        return (name(node.op), tree_of(node.left), tree_of(node.right))
    if isinstance(node, ast.UnaryOp):
        return (name(node.op), tree_of(node.operand))
    if isinstance(node, ast.BoolOp):
        return (name(node.op), *map(tree_of, node.values))
    if isinstance(node, ast.Call):
        return (node.func.id, *map(tree_of, node.args))
    if isinstance(node, ast.Compare):
        sides = [tree_of(side) for side in [node.left, *node.comparators]]
        return ("and", *zip(map(name, node.ops), sides, sides[1:]))
    return ast.unparse(node)
