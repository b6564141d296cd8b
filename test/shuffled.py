#!/usr/bin/env python3
"""Runs the built program on a large project with shuffled calls, and lets Python judge its advice.

Each variable holds its own name, and each function tests that its parameters got theirs. So the
project runs only if every shuffled call was found and put right, and no right one was disturbed.
Before they're put right, the shuffled calls are also listed and accepted. Some values are multiplied
by constants, which are 1 so that they leave them as they are.
"""
import os
import random
import subprocess
import sys
from pathlib import Path

PARTS, MEASURES = ("boom", "stick", "bucket", "link"), ("angle", "length", "x", "y")
NAMES = [f"{part}_{measure}" for part in PARTS for measure in MEASURES]
MODULE_COUNT, CALLS_PER_MODULE, WIDEST_CALL = int(sys.argv[1]) if sys.argv[1:] else 100, 200, 1000
SCALINGS = ["%s"] * 9 + ["%s * 1", "ONE * %s", "str(-1 * -ONE * %s)"]
rng = random.Random(1)


def routines(parameters):
    listed = ", ".join(parameters)
    check = f"assert [{listed}] == {parameters}"
    return [
        "from dataclasses import dataclass",
        f"def solve({listed}): {check}",
        "class Base:",
        f"    def move(self, {listed}): {check}",
        "    @classmethod",
        f"    def make(cls, {listed}): {check}",
        "class Arm(Base): pass",
        "@dataclass",
        "class Pose:",
        *[f"    {name}: str" for name in parameters],
        f"    def __post_init__(self): assert list(vars(self).values()) == {parameters}",
    ]


def call(parameters):
    """Returns a call, and whether it's wrong."""
    values = rng.sample(parameters, len(parameters)) if rng.random() < 0.1 else parameters
    is_wrong = values != parameters
    values = [rng.choice(SCALINGS) % value for value in values]
    positions = rng.randint(0, len(values))
    keywords = [f"{name}={value}" for name, value in zip(parameters, values)][positions:]
    rng.shuffle(keywords)
    start = rng.choice(["solve(", "routines.solve(", "arm.move(", "Arm.move(arm, ", "Arm.make(", "Pose("])
    return start + ", ".join(values[:positions] + keywords) + ")", is_wrong


def add_module(name, parameters, calls):
    files[f"linkage/{name}.py"] = routines(parameters)
    files[f"uses/{name}.py"] = [
        f"from linkage import {name} as routines",
        f"from linkage.{name} import *",
        "arm = Arm()",
        "ONE = 1",
        *[f"{each} = {each!r}" for each in parameters],
        *[text for text, _ in calls],
    ]
    return sum(is_wrong for _, is_wrong in calls)


def save_and_check(*options):
    for name, lines in files.items():
        Path(name).parent.mkdir(exist_ok=True)
        Path(name).write_text("\n".join(lines))
    return subprocess.run([os.environ["PROGRAM"], *options, "."], capture_output=True, text=True)


files, wrong_count = {"linkage/__init__.py": []}, 0
for number in range(MODULE_COUNT):
    row = rng.sample(NAMES, rng.randint(2, len(NAMES)))
    wrong_count += add_module(f"m{number}", row, [call(row) for _ in range(CALLS_PER_MODULE)])
row = [f"pin{number}_x" for number in range(WIDEST_CALL)]
wrong_count += add_module("wide", row, [(f"solve({', '.join(rng.sample(row, len(row)))})", True)])

ended = save_and_check()
report = ended.stdout.splitlines()
assert ended.returncode == 1 and ended.stderr == "", ended.stderr
assert report[-1].endswith(f": {wrong_count:,} suspicious."), (report[-1], wrong_count)

listed = save_and_check("--list").stdout.splitlines(keepends=True)
assert len(listed) == wrong_count and listed == sorted(listed)
assert not any("*" in line for line in listed)
Path("ok.txt").write_text("".join(listed[::2]))
assert save_and_check("--list", "--accept", "ok.txt").stdout == "".join(listed[1::2])
Path("ok.txt").write_text("".join(listed))
accepted = save_and_check("--accept", "ok.txt")
assert accepted.returncode == 0
assert accepted.stdout == report[-1].partition(": ")[0] + f": 0 suspicious, {wrong_count:,} accepted.\n"

for heading, better in zip(report, report[2:]):
    if better.startswith("  better:  "):
        name, line, _ = heading.split(":", 2)
        files[name][int(line) - 1] = better.removeprefix("  better:  ")

assert save_and_check().returncode == 0
sys.path.insert(0, os.getcwd())
for name, lines in files.items():
    exec("\n".join(lines), {"__name__": "__main__"})
