// What --accept and --list do with the lines.
import server/scenarios { CommandResult, run_command, write_file }
import ../main { Files, expect_run, project, with_files }

const tip = "def tip(boom, bucket): ...\ntip(bucket, boom)\n"
const tip_line = "accept arm.py in <module>: tip(boom=bucket, bucket=boom)"

const torques = """
  def torque(q1, q2, load): ...
  def lift():
      torque(load, q1, q2)
      torque(load, q1, q2)
  def lower():
      torque(load, q1, q2)
  """

const lift_line = "accept arm.py in lift: torque(q1=load, q2=_, load=_)\n"

test "an accepted call leaves the report, and a deliberate swap stays" with scenarios {
  code = """
    def force(bore, head, rod, *extra): ...
    def sweep(start, end):
        return sweep(end, start)
    def retract():
        force(0.14, rod, head)
        force(
            tmp,
            rod=head,
            head=rod,
        )
    """
  list = "# Retracting, so the ports trade places.\r\n"
    + "accept arm.py in retract: force(bore=_, head=rod, rod=head)\r\n\r\n"
    + "  accept arm.py in retract: force(bore=_, head=rod, rod=head) \r\n"
    + "accept arm.py in sweep: sweep(start=end, end=start)"
  stdout = """
    Deliberate swaps, where a function calls itself:

    arm.py:3:12: another order is better by 200 points
      written: sweep(end, start)
      better:  sweep(start, end)
      reaches: sweep at arm.py:2
      move end from start to end
        +100 its name fits end 100%, and start 0%
      move start from end to start
        +100 its name fits start 100%, and end 0%

    Checked 3 of 3 calls in 1 file: 0 suspicious, 2 accepted, and 1 deliberate swap.

    """
  files: Files = [("arm.py", code), ("ok.txt", list)]
  expect_run(files, "--accept ok.txt arm.py", CommandResult { stdout })
}

test "an accepted call is still another caller, and a broken source exits with 2" with scenarios {
  files: Files = [
    ("arm.py", "{tip}def dig():\n    tip(bucket, boom)\n"),
    ("broken.py", "def (\n"),
    ("ok.txt", "{tip_line}\n"),
  ]
  stdout = """
    Suspicious calls:

    arm.py:4:5: another order is better by 200 points
      written: tip(bucket, boom)
      better:  tip(boom, bucket)
      reaches: tip at arm.py:1
      move bucket from boom to bucket
        +100 its name fits bucket 100%, and boom 0%
        +0 it's bucket in 0 of 1 other call, and boom in 1
      move boom from bucket to boom
        +100 its name fits boom 100%, and bucket 0%
        +0 it's boom in 0 of 1 other call, and bucket in 1

    Checked 2 of 2 calls in 1 file: 1 suspicious, 1 accepted.

    """
  stderr = "swapspot: broken.py:1: invalid syntax\n"
  expect_run(files, "--accept ok.txt .", CommandResult { exit_code: 2, stdout, stderr })
}

test "with too few copies of a line, none of its calls is accepted" with scenarios {
  shortfall = "  not accepted: the list allows 1 of these 2 calls\n"
  findings = [(3, shortfall), (4, shortfall), (6, "")].map(((line, ending)) => """
    arm.py:{line}:5: another order is better by 100 points
      written: torque(load, q1, q2)
      better:  torque(q2, q1, load)
      reaches: torque at arm.py:1
      move load from q1 to load
        +100 its name fits load 100%, and q1 0%
        +0 it's load in 0 of 2 other calls, and q1 in 2
      move q2 from load to q1
        it has no informative name, and only makes room
      check by hand: names don't say where these go: q1, q2
    {ending}

    """)
  summary = "Checked 3 of 3 calls in 1 file: 3 suspicious, 0 accepted.\n"
  expect_run([("arm.py", torques), ("ok.txt", lift_line)], "--accept ok.txt arm.py", CommandResult {
    exit_code: 1,
    stdout: "Suspicious calls:\n\n{findings.join("")}{summary}",
  })
}

test "an accept file that can't be used is named, and nothing is printed" with scenarios {
  (file, problem) = each(
    ("ok.txt", "ok.txt:2: expected 'accept ' or '#' at its start"),
    ("gone.txt", "gone.txt: no such file or folder"),
    ("docs", "docs: it's a folder"),
    ("latin.txt", "latin.txt: it isn't UTF-8 text"),
  )
  options = each("", "--list")
  files: Files = [("arm.py", tip), ("ok.txt", "{tip_line}\narm.py:2:1\n"), ("docs/notes.txt", "")]
  with_files(files, () => {
    write_file("latin.txt", concat(["# H", [0xf6], "he\n"]))
    expect run_command("{options} --accept {file} arm.py")
      == CommandResult { exit_code: 2, stderr: "swapspot: {problem}\n" }
  })
}

test "a line's spare copies are unused, even at a margin that flags nothing" with scenarios {
  gone = "accept gone.py in dig: tip(boom=bucket, bucket=_)"
  stdout = """
    Unused accept lines:

    ok.txt:2: {gone}
    ok.txt:3: {tip_line}

    Checked 1 of 1 call in 1 file: 0 suspicious, 0 accepted.

    """
  expect_run(
    [("arm.py", tip), ("ok.txt", "{tip_line}\n  {gone}\n{tip_line}\n")],
    "--margin 201 --accept ok.txt ./arm.py",
    CommandResult { stdout },
  )
}

test "unused lines follow the deliberate swaps, and can't drive the terminal" with scenarios {
  files: Files = [
    ("span.py", "def span(low, high): span(high, low)\n"),
    ("ok.txt", "accept \u{1b}[2J\ta\n"),
  ]
  with_files(files, () => {
    ended = run_command("--accept ./ok.txt span.py")
    expect ended.exit_code == 0
      and ended.stdout.ends_with(
        "%\n\nUnused accept lines:\n\n./ok.txt:1: accept �[2J�a\n\n"
          + "Checked 1 of 1 call in 1 file: 0 suspicious, 0 accepted, and 1 deliberate swap.\n"
      )
  })
}

test "--list prints the line of each suspicious call, sorted" with scenarios {
  linkage = """
    def force(bore, head, rod, *extra): ...
    def sweep(start, end):
        return sweep(end, start)
    """
  arm = """
    from linkage import force
    class Arm:
        def tip(self, boom, bucket): ...
        def retract(self):
            return force(0.12, rod=self.head, head=self.rod)
        def dig(self):
            def step():
                return [lambda: Arm.tip(self, bucket, boom) for _ in range(3)]
    force(bore, rod, head, spare)
    force(bore, rod, head)
    force(bore, head, rod)
    """
  stdout = """
    accept src/arm.py in <module>: force(bore=bore, head=rod, rod=head)
    accept src/arm.py in <module>: force(bore=bore, head=rod, rod=head)
    accept src/arm.py in Arm.dig.step: Arm.tip(boom=bucket, bucket=boom)
    accept src/arm.py in Arm.retract: force(bore=_, head=self.rod, rod=self.head)

    """
  files: Files = [("src/linkage.py", linkage), ("src/arm.py", arm)]
  expect_run(files, "--list ./src", CommandResult { exit_code: 1, stdout })
}

test "--list leaves the errors and the exit code as they are" with scenarios {
  (operands, is_swapped) = each(("code/right.py", false), ("code", true), ("broken.py code", true))
  line = "accept code/deep/swapped.py in <module>: "
    + "solve(boom_angle=bucket_angle, bucket_angle=boom_angle)\n"
  with_files(project, () => {
    expect run_command("--list {operands}")
      == CommandResult { ..run_command(operands), stdout: if is_swapped { line } else { "" } }
  })
}

test "--list prints only the lines that the accept file lacks" with scenarios {
  stdout = lift_line + "accept arm.py in lower: torque(q1=load, q2=_, load=_)\n"
  expect_run(
    [("arm.py", torques), ("ok.txt", lift_line)],
    "--list --accept ok.txt arm.py",
    CommandResult { exit_code: 1, stdout },
  )
}

test "once the list is appended, nothing is suspicious, however the file ended" with scenarios {
  (before, start) = each(
    ("", ""),
    ("\u{feff}", ""),
    ("# why\r\n", ""),
    ("# why\n  ", ""),
    ("# why", "\n"),
    (lift_line.trim(), "\n"),
  )
  with_files([("arm/a\n\u{1b}\u{202e} .py", tip), ("arm.py", torques), ("ok.txt", before)], () => {
    listed = run_command("--list --accept ok.txt arm arm.py")
    expect listed.exit_code == 1 and listed.stdout.starts_with("{start}accept ")

    write_file("ok.txt", before + listed.stdout.trim_suffix(each("", "\n")))
    expect run_command("--accept ok.txt arm arm.py")
      == CommandResult { stdout: "Checked 4 of 4 calls in 2 files: 0 suspicious, 4 accepted.\n" }
    expect run_command("--list --accept ok.txt arm arm.py") == CommandResult {}
  })
}
