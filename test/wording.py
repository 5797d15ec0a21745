#!/usr/bin/env python3
"""Reads the built program's questions and answers as a pupil would, on random wording.

Each has several lines, with blanks of every style. An argument sets the number of templates.
"""
import collections
import itertools
import random
import re
import sys
from fractions import Fraction

from brute_force import NAMES, NoValue, declarations, parsed, random_expr, random_ranges
from brute_force import satisfying, value, written
from command import run

UNITS = ["1", "x", "x^2", "y", "10^x", "1/x", "x + 1", "x-y", "-y", "(x + y)^2", "y^-1"]

# Other units are made up from these, as an author might type or paste them.
STARTS = ["½", "⅔", r"\frac{1}{2}", r"\dfrac{2}{3}", "{10}^x", "{x + y}", "３"]
FACTORS = ["x", "y", "x^2", "x⁻¹", "(x – y)", "|x - y|", "P(A|B)", "P(B)", "|0⟩", "|1⟩"]
FACTORS += ["E[X]", "u[v[1]]", "f(x, y)", "a_{1,2}"]
PLUSES = ["+", "＋", "±", r"\pm "]
MINUSES = ["-", "−", "‐", "‑", "–", "—", "－", "∓", r"\mp "]
SPACES = [" ", " ", "", "\u00a0", "\u2009", "\u200b"]

# A sum of terms is checked by working it out with these, at which no two units are alike.
UNKNOWNS = dict(x=7, y=1009, p=13, q=101, k=17, l=211, e=19, u=23, f=29, z=31)

# What a reader takes each of these for. A fraction is kept as one character, for now.
READINGS = {"P(A|B)": "p", "P(B)": "q", "|0⟩": "k", "|1⟩": "l", "|x - y|": "(y - x)"}
READINGS |= {"E[X]": "e", "u[v[1]]": "u", "f(x, y)": "f", "a_{1,2}": "z"}
READINGS |= {r"\frac{1}{2}": "½", r"\dfrac{2}{3}": "⅔", "３": "3", "⁻¹": "^-1"}
READINGS |= dict.fromkeys(PLUSES, "+") | dict.fromkeys(MINUSES, "-")
READINGS |= dict.fromkeys([*SPACES, "{", "}"], "")  # Once it's typeset, these can't be seen.

# `places` is for a decimal, and `units` for a sum of terms.
Blank = collections.namedtuple("Blank", "style trees places units", defaults=(None, ()))


def random_product(rng):
    start = rng.choice(STARTS) if rng.random() < 0.3 else ""
    return start + "".join(rng.choices(FACTORS, k=rng.randint(1, 2)))


def random_unit(rng):
    text = rng.choice(["", "", "", random_product(rng), random_product(rng), " "])
    if text:
        text += rng.choice(SPACES) + rng.choice(PLUSES + MINUSES) + rng.choice(SPACES)
    return text + random_product(rng)


def random_blank(rng):
    style = rng.choice(["plain", "bracketed", "decimal", "terms"])
    if style == "terms":
        units = rng.sample(UNITS + [random_unit(rng) for _ in UNITS], rng.randint(1, 4))
        units = [rng.choice(SPACES) + unit + rng.choice(SPACES) for unit in units]
        return Blank(style, [random_expr(rng, rng.randint(0, 2)) for _ in units], units=units)
    if style == "decimal":
        divisor = rng.choice(["1", "4", ("negative", "5"), "40", "125", "6"])
        tree = ("/", random_expr(rng, 1), divisor)
        return Blank(style, [tree], places=rng.choice([None, None, None, 0, 2, 3, 30]))
    return Blank(style, [("/", random_expr(rng, 2), rng.choice(["1", ("negative", "6")]))])


def blank_text(blank, rng):
    style = {
        "plain": "",
        "bracketed": ": bracketed",
        "decimal": f": decimal {'' if blank.places is None else blank.places}",
        "terms": f": terms {', '.join(blank.units)}",
    }[blank.style]
    return f"[[{', '.join(written(tree, rng) for tree in blank.trees)}{style}]]"


def can_fill(blank, scope):
    try:
        values = [value(tree, scope) for tree in blank.trees]
    except (NoValue, ZeroDivisionError):
        return False
    if blank.style != "decimal":
        return True
    places = values[0].denominator.bit_length() if blank.places is None else blank.places
    return (values[0] * 10**places).denominator == 1


def worked_out(text):
    """Reads algebra in which a product needs no sign, as in 2x or (1/2)(x + 1), but 2½ is a sum."""
    for seen, meant in READINGS.items():
        text = text.replace(seen, meant)
    text = re.sub(r"(\d*)([½⅔])", r"(\1+\2)", text).replace("½", "1/2").replace("⅔", "2/3")
    text = text.replace("(+", "(").removeprefix("+")
    return value(parsed(re.sub(r"(?<=[\w)])(?=[a-z(])", "*", text)), UNKNOWNS)


def shows(text, blank, scope):
    values = [value(tree, scope) for tree in blank.trees]
    if blank.style == "terms":
        exact = sum(n * worked_out(unit) for n, unit in zip(values, blank.units))
        is_untidy = re.search(r"(?<![\d/^])[01][xy(]|[+-] -|^ ?\+|(^|[+-] )0 | [+-] 0$", text)
        return worked_out(text) == exact and not is_untidy
    [exact] = values
    if blank.style == "decimal":
        places = {None: r"(\.\d*[1-9])?", 0: ""}.get(blank.places, rf"\.\d{{{blank.places}}}")
        sign = "-" if exact < 0 else ""
        return re.fullmatch(rf"{sign}(0|[1-9]\d*){places}", text) and Fraction(text) == exact
    needs_brackets = blank.style == "bracketed" and (exact < 0 or exact.denominator != 1)
    return text == (f"({exact})" if needs_brackets else f"{exact}")


def check_lines(printed, lines, scope):
    for text, blanks in zip(printed, lines, strict=True):
        assert text.startswith("«") and text.endswith("»"), text
        for part, blank in zip(text[1:-1].split("; "), blanks, strict=True):
            assert shows(part, blank, scope), (part, blank, scope)


def main():
    rng = random.Random(1)
    exits = collections.Counter()
    rounds = int(sys.argv[1]) if len(sys.argv) > 1 else 300
    for _ in range(rounds):
        ranges = random_ranges(rng, -4, 2, 3)
        scopes = [dict(zip(NAMES, values)) for values in satisfying(ranges)]

        # Most templates would otherwise have a blank that can't be filled.
        blanks = (random_blank(rng) for _ in itertools.count())
        kept = (b for b in blanks if all(can_fill(b, s) for s in scopes) or rng.random() < 0.1)
        question, answer = (
            [[next(kept) for _ in range(rng.randint(1, 3))] for _ in range(rng.randint(1, 3))]
            for _ in range(2)
        )
        lines = declarations(ranges) + ["question: [[a]] [[b]] [[c]] [[d]]"]
        for pair in itertools.zip_longest(answer, question):
            for kind, line in zip(("answer", "question"), pair):
                if line:
                    text = "; ".join(blank_text(blank, rng) for blank in line)
                    lines.append(f"{kind}: «{text}»")

        # Picking them all at random puts them in another order.
        options = rng.choice([["--all"], ["--count", f"{len(scopes)}"]])
        done = run(lines, *options)
        exits[done.code] += 1
        used = [blank for line in question + answer for blank in line]
        if not all(can_fill(blank, scope) for blank in used for scope in scopes):
            assert done.code == 1 and "Questions" not in done.printed, lines
            assert done.told.endswith("which the conditions allow\n"), lines
            continue

        assert done.code == 0, (lines, done.told)
        questions, answers = done.sheet()
        assert len(questions) == len(scopes), lines
        for values, asked, answered in zip(done.combinations(), questions, answers, strict=True):
            scope = dict(zip(NAMES, values))
            check_lines(asked[1:], question, scope)
            check_lines(answered, answer, scope)

    # Otherwise the comparison would show little.
    assert exits[0] > rounds / 2 and exits[1] > rounds / 50, exits


main()
