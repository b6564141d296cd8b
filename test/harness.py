"""What the scripts that draw Python files from seeds have in common.

To search further than the gate does, run one by hand in an empty folder:

    PROGRAM=... bound.py FIRST_SEED COUNT
"""
import os
import re
import subprocess
import sys
from collections import namedtuple

Finding = namedtuple("Finding", "file line column better reaches")
FINDING_PATTERN = r"^(\S+):(\d+):(\d+): .*\n.*\n  better:  (.*)\n  reaches: \S+ at (\S+)"


def chosen_seeds(default_count):
    first, count = map(int, sys.argv[1:] or [0, default_count])
    return range(first, first + count)


def run_program():
    """Checks this folder, which has to have a swap and no broken file, and returns the findings."""
    ended = subprocess.run([os.environ["PROGRAM"], "."], capture_output=True, encoding="utf-8")
    assert ended.returncode == 1 and ended.stderr == "", ended.stderr
    return [Finding(*fields) for fields in re.findall(FINDING_PATTERN, ended.stdout, re.M)]


def expect_none(mistakes):
    assert not mistakes, f"{len(mistakes)} mistakes, such as:\n" + "\n".join(mistakes[:20])
