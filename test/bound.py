#!/usr/bin/env python3
"""Draws signatures, members, dataclass trees and calls, and asks Python where each argument really lands.

Each argument is then named for a parameter that another one lands in. The built program has to put
those right, leave the rest where they are, and say nothing of a call that Python would refuse.

harness.py says how to try other seeds.
"""
import inspect
import random
import sys
from pathlib import Path

sys.dont_write_bytecode = True
from harness import chosen_seeds, expect_none, run_program

NAMES = ["boom", "stick", "bucket", "link", "pin"]
PLAIN_FIELDS = ["int", "int", "int", "int = -1", "ClassVar[int]", "'ClassVar[int]'", "InitVar[int]"]
OPTIONS = ["", "default=-1", "default_factory=list", "init=False", "kw_only=True", "kw_only=False"]
FIELDS = PLAIN_FIELDS + [f"int = field({option})" for option in OPTIONS]
IMPORTS = "from dataclasses import *; from typing import ClassVar"
MEMBER_IMPORTS = "from abc import abstractclassmethod, abstractstaticmethod; from collections import namedtuple"


def parameter_list(rng):
    names = rng.sample(NAMES, rng.randint(2, 5))
    first_default = rng.randint(0, len(names))
    parameters = [name + "=-1" * (at >= first_default) for at, name in enumerate(names)]
    for marker in rng.sample(["/", rng.choice(["*", "*rest"])], rng.randint(0, 2)):
        parameters.insert(rng.randint(0, len(parameters)), marker)
    return ", ".join(parameters + ["**more"] * (rng.random() < 0.3))


def function(rng):
    """Returns some definitions, and an expression to call."""
    listed = parameter_list(rng)
    method = f"class Arm:\n  def f(self, {listed}): pass\narm = Arm()"
    return rng.choice([(f"def f({listed}): pass", "f"), (method, "arm.f"), (method, "Arm.f")])


def member(rng):
    """Draws a kind of member and a way to reach it, which together decide whether it's bound."""
    rest = f"(self, {parameter_list(rng)}): pass"
    name, definition = rng.choice([
        ("f", f"def f{rest}"),
        ("f", f"@staticmethod\n  def f{rest}"),
        ("f", f"@classmethod\n  def f{rest}"),
        ("f", f"@abstractstaticmethod\n  def f{rest}"),
        ("f", f"@abstractclassmethod\n  def f{rest}"),
        ("f", f"@staticmethod\n  def kept{rest}\n  f = kept"),
        ("f", "f = outside"),
        ("f", f"f = namedtuple('f', {rng.sample(NAMES, rng.randint(2, 5))})"),
        ("__new__", f"def __new__{rest}"),
        ("__class_getitem__", f"def __class_getitem__{rest}"),
    ])
    direct = f"{rng.choice(['Arm', 'arm'])}.{name}"
    inherited = f"super({rng.choice(['', 'Long, me', 'Long, Long'])}).{name}"
    keeper = f"{rng.choice(['', '@classmethod'])}\n  def keep(me): global g; g = {inherited}"
    route, callee = rng.choice([
        ("", direct),
        (f"class Cab:\n  g = {direct}", rng.choice(["Cab.g", "Cab().g"])),
        (f"class Cab:\n  def __init__(self): self.g = {direct}", "Cab().g"),
        (f"class Long(Arm):\n  {keeper}\nobject.__new__(Long).keep()", "g"),
    ])
    lines = [MEMBER_IMPORTS, f"def outside{rest}", "class Arm:"]
    return "\n".join([*lines, f"  {definition}", "arm: Arm = object.__new__(Arm)", route]), callee


def dataclass_tree(rng):
    lines, count = [IMPORTS], rng.randint(1, 4)
    for number in range(count):
        decorator = rng.choice(["@dataclass"] * 4 + ["@dataclass(kw_only=True)", "@dataclass(init=False)", ""])
        bases = [f"C{base}" for base in rng.sample(range(number), min(number, rng.randint(1, 2)))]
        names = rng.sample(NAMES, rng.randint(0, 3))
        fields = [f"{name}: {rng.choice(FIELDS if decorator else PLAIN_FIELDS)}" for name in names]
        fields.insert(rng.randint(0, len(fields)), "_: KW_ONLY" if rng.random() < 0.15 else "pass")
        lines += [decorator, f"class C{number}({', '.join(bases)}):", *["  " + each for each in fields]]
    return "\n".join(lines), f"C{count - 1}"


def call_text(start, keywords, values):
    written = [f"{keyword}={value}" if keyword else f"{value}" for keyword, value in zip(keywords, values)]
    return start + ", ".join(written) + ")"


def landings(start, keywords, definitions):
    """Makes a call, and returns the named parameter that each argument arrives in, by its place."""
    places, frames = range(len(keywords)), []
    call = compile(call_text(start, keywords, places), "call", "eval")
    sys.setprofile(lambda frame, event, _: event == "call" and frames.append(dict(frame.f_locals)))
    try:
        eval(call, definitions, {})
    except TypeError:
        return {}
    finally:
        sys.setprofile(None)
    return {value: name for frame in frames for name, value in frame.items() if value in places}


def draw(seed):
    """Returns a file's lines, and by line, each call as it should be if it's wrong."""
    rng = random.Random(seed)
    while True:
        # Dataclasses look up a quoted annotation in their module, so this names one that has ClassVar.
        (code, callee), definitions = rng.choice([function, member, dataclass_tree])(rng), {"__name__": "typing"}
        try:
            exec(code, definitions)
            break
        except (SyntaxError, TypeError):
            pass  # Python refuses many drawn definitions.

    is_unbound = "self" in inspect.signature(eval(callee, definitions)).parameters
    start = callee + ("(arm, " if is_unbound else "(")
    lines, expected = code.split("\n"), {}
    for _ in range(20):
        keywords = [None] * rng.randint(0, 4) + rng.sample(NAMES, rng.randint(0, 3))
        landed = landings(start, keywords, definitions)
        right = [landed.get(at) or rng.choice(NAMES) for at in range(len(keywords))]
        rotated = dict(zip(landed, [*landed][1:] + [*landed][:1]))
        lines.append(call_text(start, keywords, [right[rotated.get(at, at)] for at in range(len(right))]))
        if len(landed) > 1:
            expected[len(lines)] = call_text(start, keywords, right)
    return lines, expected


seeds = chosen_seeds(default_count=1500)
expected = {}
for seed in seeds:
    lines, calls = draw(seed)
    Path(f"s{seed}.py").write_text("\n".join(lines))
    expected.update({f"s{seed}.py:{line}": call for line, call in calls.items()})

advice = {f"{each.file}:{each.line}": each.better for each in run_program()}
places = sorted({place for place, _ in advice.items() ^ expected.items()})
mistakes = [f"{place}: advised {advice.get(place)}, and not {expected.get(place)}" for place in places]
expect_none(mistakes)
assert len(advice) > len(seeds), len(advice)
