// A value keeps its name through a change of units.
import server/scenarios { CommandResult }
import ../main { expect_run }

test "a swap is seen through a change of units, and the constants move too" with scenarios {
  code = """
    def tip(boom_angle, bucket_angle):
        pass
    tip(bucket_angle * DEG, boom_angle * DEG)
    """
  stdout = """
    Suspicious calls:

    arm.py:3:1: another order is better by 178 points
      written: tip(bucket_angle * DEG, boom_angle * DEG)
      better:  tip(boom_angle * DEG, bucket_angle * DEG)
      reaches: tip at arm.py:1
      move bucket_angle * DEG from boom_angle to bucket_angle
        +89 its name fits bucket_angle 100%, and boom_angle 11%
      move boom_angle * DEG from bucket_angle to boom_angle
        +89 its name fits boom_angle 100%, and bucket_angle 11%

    Checked 1 of 1 call in 1 file: 1 suspicious.

    """
  expect_run([("arm.py", code)], "arm.py", CommandResult { exit_code: 1, stdout })
}

test "constants may be on either side, negative, or inside a conversion" with scenarios {
  code = """
    import math
    def tip(boom_angle, bucket_angle):
        pass
    def reach(boom, stick):
        pass
    tip(bucket_angle * math.pi / 180, -(math.pi / 180) * boom_angle)
    reach(float(row["stick"]) / 1000, int(units.MM_PER_M * arm.boom))
    """
  stdout = """
    Suspicious calls:

    arm.py:7:1: another order is better by 200 points
      written: reach(float(row["stick"]) / 1000, int(units.MM_PER_M * arm.boom))
      better:  reach(int(units.MM_PER_M * arm.boom), float(row["stick"]) / 1000)
      reaches: reach at arm.py:4
      move float(row["stick"]) / 1000 from boom to stick
        +100 its name fits stick 100%, and boom 0%
      move int(units.MM_PER_M * arm.boom) from stick to boom
        +100 its name fits boom 100%, and stick 0%

    arm.py:6:1: another order is better by 178 points
      written: tip(bucket_angle * math.pi / 180, -(math.pi / 180) * boom_angle)
      better:  tip(-(math.pi / 180) * boom_angle, bucket_angle * math.pi / 180)
      reaches: tip at arm.py:2
      move bucket_angle * math.pi / 180 from boom_angle to bucket_angle
        +89 its name fits bucket_angle 100%, and boom_angle 11%
      move -(math.pi / 180) * boom_angle from bucket_angle to boom_angle
        +89 its name fits boom_angle 100%, and bucket_angle 11%

    Checked 2 of 4 calls in 1 file: 2 suspicious.

    """
  expect_run([("arm.py", code)], "arm.py", CommandResult { exit_code: 1, stdout })
}

test "other arithmetic, and a product of constants alone, have no name" with scenarios {
  code = """
    def lift(ratio, boom_length, boom_angle):
        pass
    lift(0.5, 1 / ratio, 0.5)
    lift(boom_length * scale, 0.5, 0.5)
    lift(boom_length // 2, 0.5, 0.5)
    lift(boom_angle * DEG + 0.1, 0.5, 0.5)
    lift(BOOM_LENGTH / 1000, 0.5, 30 * DEG)
    lift(boom_length * Scale, 0.5, tmp * 2)
    lift(ratio * 2, boom_length / 1000, boom_angle * DEG)
    """
  stdout = "Checked 7 of 7 calls in 1 file: 0 suspicious.\n"
  expect_run([("arm.py", code)], "arm.py", CommandResult { stdout })
}

test "scaled values vote, and are voted on, by their names" with scenarios {
  code = """
    def tip(boom_angle, bucket_angle):
        pass
    tip(lift * DEG, curl * DEG)
    tip(lift, curl / 2)
    tip(2 * lift, curl)
    tip(curl * DEG, lift)
    """
  stdout = """
    Suspicious calls:

    arm.py:6:1: another order is better by 74 points
      written: tip(curl * DEG, lift)
      better:  tip(lift, curl * DEG)
      reaches: tip at arm.py:1
      move curl * DEG from boom_angle to bucket_angle
        +0 its name fits bucket_angle 0%, and boom_angle 0%
        +37 it's bucket_angle in 3 of 3 other calls (as at arm.py:3:1), and boom_angle in 0
      move lift from bucket_angle to boom_angle
        +0 its name fits boom_angle 0%, and bucket_angle 0%
        +37 it's boom_angle in 3 of 3 other calls (as at arm.py:3:1), and bucket_angle in 0

    Checked 4 of 4 calls in 1 file: 1 suspicious.

    """
  expect_run([("arm.py", code)], "arm.py", CommandResult { exit_code: 1, stdout })
}
