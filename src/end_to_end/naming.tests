// What an argument's name is, and how well it fits a parameter.
import server/scenarios { CommandResult }
import ../main { expect_run }

test "a name is seen through keys, getters and conversions, and a wrapped argument is unwrapped"
    with scenarios {
  code = """
    import numpy as np
    def tip(boom, bucket, *rest, **more): ...
    tip(np.radians(
        row["bucket"]), bucket=arm.get_boom(), **options)
    def lift(boom, stick, bucket): ...
    lift(boom, *row, stick)
    def show(angle, digits): ...
    def log(boom, digits):
        show(boom.round(digits), 3)
    """
  stdout = """
    Suspicious calls:

    arm.py:3:1: another order is better by 200 points
      written: tip(np.radians(row['bucket']), bucket=arm.get_boom(), **options)
      better:  tip(arm.get_boom(), bucket=np.radians(row['bucket']), **options)
      reaches: tip at arm.py:2
      move np.radians(row['bucket']) from boom to bucket
        +100 its name fits bucket 100%, and boom 0%
      move arm.get_boom() from bucket to boom
        +100 its name fits boom 100%, and bucket 0%

    Checked 3 of 6 calls in 1 file: 1 suspicious.

    """
  expect_run([("arm.py", code)], "arm.py", CommandResult { exit_code: 1, stdout })
}

test "a key's punctuation hides no swap, and gets no right call flagged" with scenarios {
  code = """
    def lift(boom_angle, boom_length): ...
    lift(row["boom.length"], row["boom:angle"])
    def tip(boom_angle, bucket_angle): ...
    tip(row["/arm/bucket/angle"], row["arm.boom_angle."])
    def turn(boom, angle): ...
    turn(link, row["boom.angle"])
    """
  stdout = """
    Suspicious calls:

    arm.py:2:1: another order is better by 178 points
      written: lift(row["boom.length"], row["boom:angle"])
      better:  lift(row["boom:angle"], row["boom.length"])
      reaches: lift at arm.py:1
      move row["boom.length"] from boom_angle to boom_length
        +89 its name fits boom_length 100%, and boom_angle 11%
      move row["boom:angle"] from boom_length to boom_angle
        +89 its name fits boom_angle 100%, and boom_length 11%

    arm.py:4:1: another order is better by 178 points
      written: tip(row["/arm/bucket/angle"], row["arm.boom_angle."])
      better:  tip(row["arm.boom_angle."], row["/arm/bucket/angle"])
      reaches: tip at arm.py:3
      move row["/arm/bucket/angle"] from boom_angle to bucket_angle
        +89 its name fits bucket_angle 100%, and boom_angle 11%
      move row["arm.boom_angle."] from bucket_angle to boom_angle
        +89 its name fits boom_angle 100%, and bucket_angle 11%

    Checked 3 of 3 calls in 1 file: 2 suspicious.

    """
  expect_run([("arm.py", code)], "arm.py", CommandResult { exit_code: 1, stdout })
}

test "word order and abbreviations count, and letters and an ambiguous abbreviation don't"
    with scenarios {
  code = """
    def place(cab_to_world, world_to_cab): ...
    place(world_to_cab, cab_to_world)
    def reach(boom_length, boom_angle): ...
    reach(boom_ang, boomLen)
    def add(a, b): ...
    add(b, a)
    def aim(position, posture, load): ...
    aim(0, 0, pos)
    """
  stdout = """
    Suspicious calls:

    arm.py:2:1: another order is better by 200 points
      written: place(world_to_cab, cab_to_world)
      better:  place(cab_to_world, world_to_cab)
      reaches: place at arm.py:1
      move world_to_cab from cab_to_world to world_to_cab
        +100 its name fits world_to_cab 100%, and cab_to_world 0%
      move cab_to_world from world_to_cab to cab_to_world
        +100 its name fits cab_to_world 100%, and world_to_cab 0%

    arm.py:4:1: another order is better by 178 points
      written: reach(boom_ang, boomLen)
      better:  reach(boomLen, boom_ang)
      reaches: reach at arm.py:3
      move boom_ang from boom_length to boom_angle
        +89 its name fits boom_angle 100%, and boom_length 11%
      move boomLen from boom_angle to boom_length
        +89 its name fits boom_length 100%, and boom_angle 11%

    Checked 4 of 4 calls in 1 file: 2 suspicious.

    """
  expect_run([("arm.py", code)], "-m 1 arm.py", CommandResult { exit_code: 1, stdout })
}
