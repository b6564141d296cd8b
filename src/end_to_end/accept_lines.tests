// What a call's accept line shows, and so which edits keep the call accepted.
import server/scenarios { CommandResult }
import ../main { Files, expect_run }

test "a call whose values now land elsewhere is reported, and its line is unused" with scenarios {
  line = "accept arm.py in <module>: tip(boom=bucket, stick=stick, bucket=boom)"
  files: Files = [
    ("arm.py", "def tip(stick, boom, bucket): ...\ntip(bucket, stick, boom)\n"),
    ("ok.txt", "# Reviewed when boom came first.\n{line}\n"),
  ]
  stdout = """
    Suspicious calls:

    arm.py:2:1: another order is better by 300 points
      written: tip(bucket, stick, boom)
      better:  tip(stick, boom, bucket)
      reaches: tip at arm.py:1
      move bucket from stick to bucket
        +100 its name fits bucket 100%, and stick 0%
      move stick from boom to stick
        +100 its name fits stick 100%, and boom 0%
      move boom from bucket to boom
        +100 its name fits boom 100%, and bucket 0%

    Unused accept lines:

    ok.txt:2: {line}

    Checked 1 of 1 call in 1 file: 1 suspicious, 0 accepted.

    """
  expect_run(files, "--accept ok.txt arm.py", CommandResult { exit_code: 1, stdout })
}

const retract_line = "accept arm.py in Arm.retract: force(bore=_, head=self.rod, rod=self.head)\n"

test "--list leaves a value's constants out" with scenarios {
  code = """
    def force(bore, head, rod):
        pass
    class Arm:
        def retract(self):
            force(tmp * 2, self.rod * 0.8, BAR * self.head / 10)
    """
  expect_run([("arm.py", code)], "--list arm.py", CommandResult {
    exit_code: 1,
    stdout: retract_line,
  })
}

test "a call stays accepted when its constants are tuned" with scenarios {
  code = """
    def force(bore, head, rod):
        pass
    class Arm:
        def retract(self):
            force(120 * MM, self.rod * 0.75, self.head)
    """
  stdout = "Checked 1 of 1 call in 1 file: 0 suspicious, 1 accepted.\n"
  files: Files = [("arm.py", code), ("ok.txt", retract_line)]
  expect_run(files, "--accept ok.txt arm.py", CommandResult { stdout })
}

test "a line with _ for a scaled value doesn't accept its call" with scenarios {
  files: Files = [
    ("arm.py", "def force(bore, head, rod):\n    pass\nforce(0.12, rod * 0.8, head)\n"),
    ("ok.txt", "accept arm.py in <module>: force(bore=_, head=_, rod=head)\n"),
  ]
  stdout = """
    Suspicious calls:

    arm.py:3:1: another order is better by 200 points
      written: force(0.12, rod * 0.8, head)
      better:  force(0.12, head, rod * 0.8)
      reaches: force at arm.py:1
      move rod * 0.8 from head to rod
        +100 its name fits rod 100%, and head 0%
      move head from rod to head
        +100 its name fits head 100%, and rod 0%

    Unused accept lines:

    ok.txt:1: accept arm.py in <module>: force(bore=_, head=_, rod=head)

    Checked 1 of 1 call in 1 file: 1 suspicious, 0 accepted.

    """
  expect_run(files, "--accept ok.txt arm.py", CommandResult { exit_code: 1, stdout })
}

test "--list shows whole the named values that would be shown alike" with scenarios {
  code = """
    def force(bore, head, rod): ...
    def press(bore, head, rod, load, low, high): ...
    def push():
        force(head, rod * 0.8, rod * 1.2)
    def pull():
        force(head, rod * 1.2, rod * 0.8)
    def hold():
        press(head * 2, rod, rod / 2, load * G, tmp * 2, tmp * 3)
    """
  stdout = """
    accept arm.py in hold: press(bore=head, head=rod, rod=rod / 2, load=load, low=_, high=_)
    accept arm.py in pull: force(bore=head, head=rod * 1.2, rod=rod * 0.8)
    accept arm.py in push: force(bore=head, head=rod * 0.8, rod=rod * 1.2)

    """
  expect_run([("arm.py", code)], "--list arm.py", CommandResult { exit_code: 1, stdout })
}

test "an accepted call is reported again when two values of one name trade places" with scenarios {
  code = """
    def force(bore, head, rod): ...
    def push():
        force(head / 10, rod * 0.8, rod * 1.2)
    def pull():
        force(head, rod * 1.2, rod * 0.8)
    """
  accepted = """
    accept arm.py in push: force(bore=head, head=rod * 0.8, rod=rod * 1.2)
    accept arm.py in pull: force(bore=head, head=rod * 0.8, rod=rod * 1.2)
    """
  stdout = """
    Suspicious calls:

    arm.py:5:5: another order is better by 100 points
      written: force(head, rod * 1.2, rod * 0.8)
      better:  force(rod * 1.2, head, rod * 0.8)
      reaches: force at arm.py:1
      move head from bore to head
        +100 its name fits head 100%, and bore 0%
        +0 it's head in 0 of 1 other call, and bore in 1
      move rod * 1.2 from head to bore
        +0 its name fits bore 0%, and head 0%
      check by hand: names don't say where these go: rod * 1.2, rod * 0.8

    Unused accept lines:

    ok.txt:2: accept arm.py in pull: force(bore=head, head=rod * 0.8, rod=rod * 1.2)

    Checked 2 of 2 calls in 1 file: 1 suspicious, 1 accepted.

    """
  files: Files = [("arm.py", code), ("ok.txt", accepted)]
  expect_run(files, "--accept ok.txt arm.py", CommandResult { exit_code: 1, stdout })
}

test "an accept line doesn't cover what goes to *args" with scenarios {
  stdout = "Checked 1 of 1 call in 1 file: 0 suspicious, 1 accepted.\n"
  files: Files = [
    ("arm.py", "def force(bore, head, *rest): ...\nforce(head, rod * 1.2, rod * 0.8)\n"),
    (
      "ok.txt",
      "# Listed as force(head, rod * 0.8, rod * 1.2).\naccept arm.py in <module>: force(bore=head, head=rod)\n",
    ),
  ]
  expect_run(files, "--accept ok.txt arm.py", CommandResult { stdout })
}
