// When a finding says `check by hand`.
import server/scenarios { CommandResult }
import ../main { expect_run }

test "a suggestion says when it has guessed where unnamed arguments go" with scenarios {
  code = """
    def torque(q1, q2, load): ...
    torque(load, q1, q2)
    def hold(q1, q2, load): ...
    hold(load, 0, 0)
    def tip(boom, bucket, q1, q2): ...
    tip(bucket, boom, 0.5, 0.7)
    """
  stdout = """
    Suspicious calls:

    arm.py:6:1: another order is better by 200 points
      written: tip(bucket, boom, 0.5, 0.7)
      better:  tip(boom, bucket, 0.5, 0.7)
      reaches: tip at arm.py:5
      move bucket from boom to bucket
        +100 its name fits bucket 100%, and boom 0%
      move boom from bucket to boom
        +100 its name fits boom 100%, and bucket 0%

    arm.py:2:1: another order is better by 100 points
      written: torque(load, q1, q2)
      better:  torque(q2, q1, load)
      reaches: torque at arm.py:1
      move load from q1 to load
        +100 its name fits load 100%, and q1 0%
      move q2 from load to q1
        it has no informative name, and only makes room
      check by hand: names don't say where these go: q1, q2

    arm.py:4:1: another order is better by 100 points
      written: hold(load, 0, 0)
      better:  hold(0, 0, load)
      reaches: hold at arm.py:3
      move load from q1 to load
        +100 its name fits load 100%, and q1 0%
      move 0 from load to q1
        it has no informative name, and only makes room

    Checked 3 of 3 calls in 1 file: 3 suspicious.

    """
  expect_run([("arm.py", code)], "arm.py", CommandResult { exit_code: 1, stdout })
}

test "a suggestion says when it has guessed where named arguments go" with scenarios {
  code = """
    def line(x1, y1, x2, y2): ...
    line(pivot.y, pivot.x, tip.y, tip.x)
    def force(low, high, load): ...
    force(load, shoulder, 0.5)
    def tip(boom_angle, stick_angle, bucket_angle): ...
    tip(bucket_angle, angles[0], angles[1])
    """
  stdout = """
    Suspicious calls:

    arm.py:2:1: another order is better by 200 points
      written: line(pivot.y, pivot.x, tip.y, tip.x)
      better:  line(tip.x, pivot.y, pivot.x, tip.y)
      reaches: line at arm.py:1
      move pivot.y from x1 to y1
        +50 its name fits y1 50%, and x1 0%
      move pivot.x from y1 to x2
        +50 its name fits x2 50%, and y1 0%
      move tip.y from x2 to y2
        +50 its name fits y2 50%, and x2 0%
      move tip.x from y2 to x1
        +50 its name fits x1 50%, and y2 0%
      check by hand: names don't say where these go: pivot.y, pivot.x, tip.y, tip.x

    arm.py:4:1: another order is better by 100 points
      written: force(load, shoulder, 0.5)
      better:  force(0.5, shoulder, load)
      reaches: force at arm.py:3
      move load from low to load
        +100 its name fits load 100%, and low 0%
      move 0.5 from load to low
        it has no informative name, and only makes room
      check by hand: names don't say where these go: shoulder, 0.5

    arm.py:6:1: another order is better by 95 points
      written: tip(bucket_angle, angles[0], angles[1])
      better:  tip(angles[1], angles[0], bucket_angle)
      reaches: tip at arm.py:5
      move bucket_angle from boom_angle to bucket_angle
        +95 its name fits bucket_angle 100%, and boom_angle 5%
      move angles[1] from bucket_angle to boom_angle
        +0 its name fits boom_angle 10%, and bucket_angle 10%
      check by hand: names don't say where these go: angles[0], angles[1]

    Checked 3 of 3 calls in 1 file: 3 suspicious.

    """
  expect_run([("arm.py", code)], "arm.py", CommandResult { exit_code: 1, stdout })
}

test "there's no warning if other callers settle a tie, or it's unmoved or written alike"
    with scenarios {
  code = """
    def force(low, high, load): ...
    force(shoulder, elbow, load)
    force(load, shoulder, elbow)
    def tip(boom, bucket, low, high): ...
    tip(bucket, boom, shoulder, elbow)
    def hold(low, high, load): ...
    hold(load, rod, rod)
    """
  stdout = """
    Suspicious calls:

    arm.py:5:1: another order is better by 200 points
      written: tip(bucket, boom, shoulder, elbow)
      better:  tip(boom, bucket, shoulder, elbow)
      reaches: tip at arm.py:4
      move bucket from boom to bucket
        +100 its name fits bucket 100%, and boom 0%
      move boom from bucket to boom
        +100 its name fits boom 100%, and bucket 0%

    arm.py:3:1: another order is better by 175 points
      written: force(load, shoulder, elbow)
      better:  force(shoulder, elbow, load)
      reaches: force at arm.py:1
      move load from low to load
        +100 its name fits load 100%, and low 0%
        +25 it's load in 1 of 1 other call (as at arm.py:2:1), and low in 0
      move shoulder from high to low
        +0 its name fits low 0%, and high 0%
        +25 it's low in 1 of 1 other call (as at arm.py:2:1), and high in 0
      move elbow from load to high
        +0 its name fits high 0%, and load 0%
        +25 it's high in 1 of 1 other call (as at arm.py:2:1), and load in 0

    arm.py:7:1: another order is better by 100 points
      written: hold(load, rod, rod)
      better:  hold(rod, rod, load)
      reaches: hold at arm.py:6
      move load from low to load
        +100 its name fits load 100%, and low 0%
      move rod from load to low
        +0 its name fits low 0%, and load 0%

    Checked 4 of 4 calls in 1 file: 3 suspicious.

    """
  expect_run([("arm.py", code)], "arm.py", CommandResult { exit_code: 1, stdout })
}
