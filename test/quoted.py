#!/usr/bin/env python3
"""Draws awkward arguments, and has Python check that each printed suggestion still means them.

harness.py says how to try other seeds.
"""
import ast
import random
import sys
from pathlib import Path

sys.dont_write_bytecode = True
from harness import chosen_seeds, expect_none, run_program

SPACES = ["", " ", "\t", "\f", "\n", "  # why\n", "\\\n"]
PIECES = ["a", "é", " ", "{{", "\\n", "\\\n", "\n", "\t", "\x1b", "\x7f", "\x85", "\xa0", "\u200f", "\u2028", "\u202e"]
FORMS = ["g(%s)", "[*%s]", "(%s, 1)", "(%s)", "(t := %s)", "(lambda: %s)", "(i for i in %s)", "1 + %s"]


def string(rng, depth):
    prefix, quote = rng.choice(["", "r", "f", "f", "rf"]), rng.choice(["'", '"', "'''", '"""'])
    field = "{ " + value(rng, depth - 1) + rng.choice(["", "!r", "=", ":>{w}"]) + "}"
    return prefix + quote + "".join(rng.choices(PIECES + [field] * 5, k=rng.randint(0, 3))) + quote


def value(rng, depth):
    if depth == 0:
        return rng.choice(["tmp", "0x10", "t.a"])
    if rng.random() < 0.5:
        return string(rng, depth)
    return rng.choice(FORMS) % (rng.choice(SPACES) + value(rng, depth - 1))


def draw(seed):
    """Returns a swapped call, and the tree of the call that it should be."""
    rng = random.Random(seed)
    while True:
        argument = value(rng, rng.randint(1, 4))
        try:
            right = ast.parse(f"f({argument}, bucket)")

            # NOTES.md has what happens to one that Python itself can't write on a line.
            if (line := ast.unparse(right)).isprintable() and ast.parse(line):
                return f"f(bucket, {argument})", ast.dump(right)
        except (SyntaxError, ValueError):
            pass


def tree_of(advice):
    try:
        return ast.dump(ast.parse(advice))
    except SyntaxError:
        return None


seeds = chosen_seeds(default_count=2000)
expected = {}
for seed in seeds:
    call, expected[f"s{seed}.py"] = draw(seed)
    Path(f"s{seed}.py").write_bytes(f"def f(boom, bucket): pass\n{call}\n".encode())

advice = {each.file: each.better for each in run_program() if (each.line, each.column) == ("2", "1")}
mistakes = [f"{name}: {advice.get(name)}" for name, tree in expected.items() if tree_of(advice.get(name, "")) != tree]
expect_none(mistakes)
