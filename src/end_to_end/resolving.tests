// Which function a call reaches.
import server/scenarios { CommandResult }
import ../main { Files, expect_run }

test "a dataclass and a function are reached through their package" with scenarios {
  pose = """
    from dataclasses import dataclass
    @dataclass
    class Base:
        boom: float
    @dataclass
    class Pose(Base):
        stick: float
        bucket: float = 0
    """
  dig = """
    from linkage import Pose, tip
    Pose(stick, boom, bucket=bucket)
    tip(bucket, boom)
    """
  stdout = """
    Suspicious calls:

    dig.py:2:1: another order is better by 200 points
      written: Pose(stick, boom, bucket=bucket)
      better:  Pose(boom, stick, bucket=bucket)
      reaches: Pose at linkage/pose.py:6
      move stick from boom to stick
        +100 its name fits stick 100%, and boom 0%
      move boom from stick to boom
        +100 its name fits boom 100%, and stick 0%

    dig.py:3:1: another order is better by 200 points
      written: tip(bucket, boom)
      better:  tip(boom, bucket)
      reaches: tip at linkage/tip.py:1
      move bucket from boom to bucket
        +100 its name fits bucket 100%, and boom 0%
      move boom from bucket to boom
        +100 its name fits boom 100%, and bucket 0%

    Checked 2 of 2 calls in 4 files: 2 suspicious.

    """
  files: Files = [
    ("linkage/__init__.py", "from .pose import Pose\nfrom .tip import tip\n"),
    ("linkage/pose.py", pose),
    ("linkage/tip.py", "def tip(boom, bucket): ...\n"),
    ("dig.py", dig),
  ]
  expect_run(files, ".", CommandResult { exit_code: 1, stdout })
}

test "super(), a written receiver and a named tuple are followed" with scenarios {
  code = """
    from collections import namedtuple
    Pin = namedtuple("Pin", "x y")
    class Arm:
        def tip(self, boom, bucket): ...
        def curl(self, rod, head): ...
    class Long(Arm):
        def tip(self, boom, bucket):
            super().tip(bucket, boom)
            Arm.curl(self, head, rod)
            return Pin(y, x)
    """
  stdout = """
    Suspicious calls:

    arm.py:8:9: another order is better by 200 points
      written: super().tip(bucket, boom)
      better:  super().tip(boom, bucket)
      reaches: Arm.tip at arm.py:4
      move bucket from boom to bucket
        +100 its name fits bucket 100%, and boom 0%
      move boom from bucket to boom
        +100 its name fits boom 100%, and bucket 0%

    arm.py:9:9: another order is better by 200 points
      written: Arm.curl(self, head, rod)
      better:  Arm.curl(self, rod, head)
      reaches: Arm.curl at arm.py:5
      move head from rod to head
        +100 its name fits head 100%, and rod 0%
      move rod from head to rod
        +100 its name fits rod 100%, and head 0%

    arm.py:10:16: another order is better by 200 points
      written: Pin(y, x)
      better:  Pin(x, y)
      reaches: Pin at arm.py:2
      move y from x to y
        +100 its name fits y 100%, and x 0%
      move x from y to x
        +100 its name fits x 100%, and y 0%

    Checked 3 of 5 calls in 1 file: 3 suspicious.

    """
  expect_run([("arm.py", code)], "arm.py", CommandResult { exit_code: 1, stdout })
}

test "a call isn't checked if its name has two meanings, or its arguments don't fit"
    with scenarios {
  old = """
    __all__ = ["reach"]
    def clamp(high, low): ...
    def reach(boom, stick): ...
    """
  dig = """
    from limits import *
    from old import *
    clamp(high, low)
    reach(stick, boom, 1)
    if metric:
        def lift(load, height): ...
    else:
        def lift(height, load): ...
    lift(height, load)
    if debug:
        def open(file, mode): ...
    else:
        open = open
    open(mode, file)
    """
  stdout = """
    Suspicious calls:

    dig.py:3:1: another order is better by 200 points
      written: clamp(high, low)
      better:  clamp(low, high)
      reaches: clamp at limits.py:1
      move high from low to high
        +100 its name fits high 100%, and low 0%
      move low from high to low
        +100 its name fits low 100%, and high 0%

    Checked 1 of 4 calls in 3 files: 1 suspicious.

    """
  files: Files = [("limits.py", "def clamp(low, high): ...\n"), ("old.py", old), ("dig.py", dig)]
  expect_run(files, ".", CommandResult { exit_code: 1, stdout })
}

test "a class is still checked when its package's module imports it back" with scenarios {
  files: Files = [
    ("linkage/__init__.py", "from .core import *\nfrom .paths import *\n"),
    ("linkage/core.py", "class Arm:\n    def tip(self, boom_angle, bucket_angle): ...\n"),
    ("linkage/paths.py", "from linkage import Arm\n"),
    ("dig.py", "from linkage import Arm\nArm().tip(bucket_angle, boom_angle)\n"),
  ]
  stdout = """
    Suspicious calls:

    dig.py:2:1: another order is better by 178 points
      written: Arm().tip(bucket_angle, boom_angle)
      better:  Arm().tip(boom_angle, bucket_angle)
      reaches: Arm.tip at linkage/core.py:2
      move bucket_angle from boom_angle to bucket_angle
        +89 its name fits bucket_angle 100%, and boom_angle 11%
      move boom_angle from bucket_angle to boom_angle
        +89 its name fits boom_angle 100%, and bucket_angle 11%

    Checked 1 of 2 calls in 4 files: 1 suspicious.

    """
  expect_run(files, ".", CommandResult { exit_code: 1, stdout })
}

test "a variable that's assigned from itself is checked if it keeps its class" with scenarios {
  code = """
    class Pin:
        def turn(self, stick, boom): ...
    class Link:
        parent: "Link"
        pin: Pin
        def turn(self, boom, stick): ...
    def walk(link: Link):
        link.turn(stick, boom)
        link = link.parent
    def hop(link: Link):
        link = link.pin
        link.turn(stick, boom)
    """
  stdout = """
    Suspicious calls:

    arm.py:8:5: another order is better by 200 points
      written: link.turn(stick, boom)
      better:  link.turn(boom, stick)
      reaches: Link.turn at arm.py:6
      move stick from boom to stick
        +100 its name fits stick 100%, and boom 0%
      move boom from stick to boom
        +100 its name fits boom 100%, and stick 0%

    Checked 1 of 2 calls in 1 file: 1 suspicious.

    """
  expect_run([("arm.py", code)], "arm.py", CommandResult { exit_code: 1, stdout })
}
