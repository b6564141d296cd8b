#!/usr/bin/env python3
"""Draws projects of scopes, imports and class trees, and asks Python what each call really reaches.

Every function takes (boom, bucket) and every call passes (bucket, boom), so the built program
reports each call that it resolves. It must never name a function other than the one that Python
reached. A tidy project gives no name two meanings, and there it must also resolve every call.

harness.py says how to try other seeds.
Seeds 3154 and 9439 go against what NOTES.md assumes of a base that can't be resolved.
"""
import builtins
import contextlib
import importlib
import linecache
import os
import sys
from collections import Counter, defaultdict
from pathlib import Path

sys.dont_write_bytecode = True
from drawn_project import FEW_NAMES, METHODS, MODULES, Project
from harness import chosen_seeds, expect_none, run_program


class Witness:
    """Runs a project, and notes where each call arrives. The project sees it through builtins."""

    def __init__(self):
        self.reached, self.run_counts, self.depth, self.waiting = defaultdict(set), Counter(), 0, []

    def run(self, folder):
        vars(builtins).update(
            boom="boom", bucket="bucket", arriving=self.arriving, later=self.waiting.append,
            foreign=self.foreign, Foreign=type("Foreign", (), dict.fromkeys(METHODS, self.foreign)),
            ignoring_errors=contextlib.suppress(Exception), holding=contextlib.nullcontext,
        )
        sys.path.insert(0, folder)
        for name in reversed(MODULES):
            importlib.import_module(name)

        # Functions and methods run again once every module has, since names may be bound anew.
        for definition in self.waiting:
            for method in [*METHODS, *FEW_NAMES["function"]]:
                with contextlib.suppress(Exception):
                    getattr(definition("bucket", "boom"), method)("bucket", "boom")
        sys.path.pop(0)
        for name in MODULES:
            del sys.modules[name]

    def note(self, caller, function):
        if caller.f_code.co_filename != __file__:
            self.reached[f"{os.path.relpath(caller.f_code.co_filename)}:{caller.f_lineno}"].add(function)

    def foreign(self, boom, bucket):
        self.note(sys._getframe(1), "a foreign function")

    @contextlib.contextmanager
    def arriving(self):
        """Each function begins with this. It says whether to run the rest, so that recursion ends."""
        frame = sys._getframe(2)
        path, line = frame.f_code.co_filename, frame.f_code.co_firstlineno
        line += "@" in linecache.getline(path, line)
        self.note(frame.f_back, f"{os.path.relpath(path)}:{line}")
        self.run_counts[path, line] += 1
        self.depth += 1
        yield self.run_counts[path, line] <= 12 and self.depth < 20
        self.depth -= 1


seeds = chosen_seeds(default_count=300)
reached, tidy_folders = {}, set()
for seed in seeds:
    project, witness = Project(seed, is_tidy=seed % 3 == 0), Witness()
    for name, lines in project.files.items():
        Path(f"p{seed}", name).parent.mkdir(parents=True, exist_ok=True)
        Path(f"p{seed}", name).write_text("\n".join(lines))
    witness.run(os.path.abspath(f"p{seed}"))
    reached.update(witness.reached)
    if project.is_tidy:
        tidy_folders.add(f"p{seed}")

resolved = {f"{each.file}:{each.line}": each.reaches for each in run_program()}

mistakes, confirmed = [], Counter()
for call, functions in reached.items():
    is_tidy = call.partition("/")[0] in tidy_folders
    if functions == {resolved.get(call)}:
        confirmed[is_tidy] += 1
    elif call in resolved or is_tidy:
        path, line = call.split(":")
        code = linecache.getline(path, int(line)).strip()
        mistakes.append(f"{call}: {code} reached {sorted(functions)}, and not {resolved.get(call)}")

print(f"Python confirmed {confirmed[True]} calls in tidy projects, and {confirmed[False]} in others.")
expect_none(mistakes)

# The projects ignore their own errors, so make sure that they did get to run.
assert min(confirmed[True], confirmed[False]) > 10 * len(seeds)
