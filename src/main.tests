// These tests run the real main, and the real Python, on a simulated machine.
import server/scenarios { CommandResult, main_host, run_command, write_file }

pub type Files = List<(Text, Text)>

// Plays a scene on a machine that has only the given files, which are names and contents.
pub fn with_files(files: Files, scene: fn()) {
  scenarios.run(main, autostart: false, () => {
    for (name, contents) in files { write_file("./{name}", contents) }
    scene()
  })
}

// Runs the command once on such a machine, and expects all that it prints.
pub fn expect_run(files: Files, arguments: Str, expected: CommandResult) {
  with_files(files, () => { expect run_command(arguments) == expected })
}

const solve = "def solve(boom_angle, bucket_angle): pass\n"

// The folder `code` has a right call, a swap, and some broken files that are never read.
pub const project: Files = [
  ("code/right.py", solve + "solve(boom_angle, bucket_angle)\n"),
  ("code/deep/swapped.py", solve + "solve(bucket_angle, boom_angle)\n"),
  ("code/.venv/broken.py", "("),
  ("code/env/site-packages/broken.py", "("),
  ("code/notes.txt", "("),
  ("docs/notes.txt", ""),
  ("broken.py", "x = 1\n)"),
]

test "code with nothing suspicious exits with 0" with scenarios {
  stdout = "Checked 1 of 1 call in 1 file: 0 suspicious.\n"
  expect_run(project, "code/right.py", CommandResult { stdout })
}

test "a folder is searched, each file counts once, and a swap exits with 1" with scenarios {
  with_files(project, () => {
    ended = run_command(each("code", "code/", "code code/deep/swapped.py ./code"))
    expect ended.exit_code == 1 and ended.stderr == ""
    expect ended.stdout.contains("\ncode/deep/swapped.py:2:1: another order is better by 178")
    expect ended.stdout.ends_with("Checked 2 of 2 calls in 2 files: 1 suspicious.\n")
  })
}

test "the margin can be chosen, from 1 up" with scenarios {
  with_files(project, () => {
    expect run_command("code --margin 178").exit_code == 1
    expect run_command("code -m 179").exit_code == 0
    refused = run_command("code --margin 0")
    expect refused.exit_code == 2 and refused.stderr.contains("must be at least 1")
  })
}

test "what can't be checked is named and exits with 2, and the rest is checked" with scenarios {
  (operand, message) = each(
    ("broken.py", "broken.py:2: unmatched ')'"),
    ("gone.py", "gone.py: no such file or folder"),
    ("docs", "docs: it has no Python files"),
  )
  with_files(project, () => {
    expect run_command("{operand} code") == CommandResult {
      exit_code: 2,
      stdout: run_command("code").stdout,
      stderr: "swapspot: {message}\n",
    }
  })
}

test "what can't be parsed inside a folder is named too" with scenarios {
  with_files(project, () => {
    write_file("code/deep/swapped.py", "(")
    expect run_command("code") == CommandResult {
      exit_code: 2,
      stdout: "Checked 1 of 1 call in 1 file: 0 suspicious.\n",
      stderr: "swapspot: code/deep/swapped.py:1: '(' was never closed\n",
    }
  })
}

// A path that's denied can't even be looked at, so it's the listing of its folder that fails.
test "a folder that can't be listed is named" with scenarios {
  (denied, folder, checked) = each(
    ("code/deep/swapped.py", "code/deep", "1 of 1 call in 1 file"),
    ("code/deep", "code", "0 of 0 calls in 0 files"),
  )
  with_files(project, () => {
    main_host().edit_disk(disk => disk.denied.push(denied))
    expect run_command("code") == CommandResult {
      exit_code: 2,
      stdout: "Checked {checked}: 0 suspicious.\n",
      stderr: "swapspot: {folder}: access is denied\n",
    }
  })
}

test "whichever call to the disk fails, the report is whole or says that it isn't" with scenarios {
  failing_call = each(0..40)
  with_files(project, () => {
    main_host().edit_disk(disk => disk.failing_calls.push(failing_call))
    ended = run_command("code")
    if ended.stderr == "" {
      expect ended.exit_code == 1
      expect ended.stdout.ends_with("Checked 2 of 2 calls in 2 files: 1 suspicious.\n")
    } else {
      expect ended.exit_code == 2 and ended.stderr.starts_with("swapspot: code")
    }
  })
}

test "a path is required" with scenarios {
  with_files([], () => {
    expect run_command("").exit_code == 2
    expect run_command("--help").stdout.contains("--margin POINTS")
  })
}

test "a deliberate swap is listed apart, and exits with 0" with scenarios {
  with_files(project, () => {
    write_file("span.py", "def span(low, high):\n  return span(high, low) if low > high else 0\n")
    ended = run_command("span.py")
    expect ended.exit_code == 0 and not ended.stdout.contains("Suspicious")
    expect ended.stdout.starts_with(
      "Deliberate swaps, where a function calls itself:\n\nspan.py:2:10"
    )
    expect ended.stdout.ends_with("0 suspicious, and 1 deliberate swap.\n")

    both = run_command("span.py code")
    expect both.exit_code == 1 and both.stdout.starts_with("Suspicious calls:\n\ncode/deep")
    expect both.stdout.contains("calls itself:\n\nspan.py:2:10")
  })
}

const reach = "def reach(boom_angle, boom_length, stick_angle, stick_length): ...\n"
const right_reach = "reach(boom_angle, boom_length, stick_angle, stick_length)"
const swapped_reach = "reach(stick_angle, boom_length, boom_angle, stick_length)"

test "five copies of a swap are all flagged, and get no points from each other" with scenarios {
  findings = [2, 3, 4, 5, 6].map(line => """
    arm.py:{line}:1: another order is better by 134 points
      written: {swapped_reach}
      better:  {right_reach}
      reaches: reach at arm.py:1
      move stick_angle from boom_angle to stick_angle
        +67 its name fits stick_angle 100%, and boom_angle 33%
        +0 it's stick_angle in 0 of 4 other calls, and boom_angle in 4
      move boom_angle from stick_angle to boom_angle
        +67 its name fits boom_angle 100%, and stick_angle 33%
        +0 it's boom_angle in 0 of 4 other calls, and stick_angle in 4


    """)
  code = reach + "{swapped_reach}\n".repeat(5)
  stdout = "Suspicious calls:\n\n{findings.join("")}Checked 5 of 5 calls in 1 file: 5 suspicious.\n"
  expect_run([("arm.py", code)], "arm.py", CommandResult { exit_code: 1, stdout })
}

test "right calls add to a swap's gain, and its copy takes nothing off" with scenarios {
  findings = [4, 5].map(line => """
    arm.py:{line}:1: another order is better by 184 points
      written: {swapped_reach}
      better:  {right_reach}
      reaches: reach at arm.py:1
      move stick_angle from boom_angle to stick_angle
        +67 its name fits stick_angle 100%, and boom_angle 33%
        +25 it's stick_angle in 2 of 3 other calls (as at arm.py:2:1), and boom_angle in 1
      move boom_angle from stick_angle to boom_angle
        +67 its name fits boom_angle 100%, and stick_angle 33%
        +25 it's boom_angle in 2 of 3 other calls (as at arm.py:2:1), and stick_angle in 1


    """)
  code = reach + "{right_reach}\n".repeat(2) + "{swapped_reach}\n".repeat(2)
  stdout = "Suspicious calls:\n\n{findings.join("")}Checked 4 of 4 calls in 1 file: 2 suspicious.\n"
  expect_run([("arm.py", code)], "--margin 184 arm.py", CommandResult { exit_code: 1, stdout })
}

test "copies can still excuse names that fit only in part" with scenarios {
  code = reach + "reach(pose.stick, boom_length, pose.boom, stick_length)\n".repeat(2)
  stdout = "Checked 2 of 2 calls in 1 file: 0 suspicious.\n"
  expect_run([("arm.py", code)], "arm.py", CommandResult { stdout })
}

test "parameters that differ only in filler words are told apart" with scenarios {
  code = """
    def cool(oil_temp, oil_bar): ...
    cool(oil_bar, self.oilTemp)
    def warm(temp, bar): ...
    warm(bar, temp)
    """
  stdout = """
    Suspicious calls:

    arm.py:2:1: another order is better by 200 points
      written: cool(oil_bar, self.oilTemp)
      better:  cool(self.oilTemp, oil_bar)
      reaches: cool at arm.py:1
      move oil_bar from oil_temp to oil_bar
        +100 its name fits oil_bar 100%, and oil_temp 0%
      move self.oilTemp from oil_bar to oil_temp
        +100 its name fits oil_temp 100%, and oil_bar 0%

    Checked 2 of 2 calls in 1 file: 1 suspicious.

    """
  expect_run([("arm.py", code)], "arm.py", CommandResult { exit_code: 1, stdout })
}

test "a suggestion doesn't swap link and link_bar" with scenarios {
  code = "def lift(link, link_bar, load): ...\nlift(load, link, link_bar)\n"
  stdout = """
    Suspicious calls:

    arm.py:2:1: another order is better by 300 points
      written: lift(load, link, link_bar)
      better:  lift(link, link_bar, load)
      reaches: lift at arm.py:1
      move load from link to load
        +100 its name fits load 100%, and link 0%
      move link from link_bar to link
        +100 its name fits link 100%, and link_bar 0%
      move link_bar from load to link_bar
        +100 its name fits link_bar 100%, and load 0%

    Checked 1 of 1 call in 1 file: 1 suspicious.

    """
  expect_run([("arm.py", code)], "arm.py", CommandResult { exit_code: 1, stdout })
}

test "a suggestion says when it has guessed where unnamed arguments go" with scenarios {
  code = """
    def torque(q1, q2, load): ...
    torque(load, q1, q2)
    def hold(q1, q2, load): ...
    hold(load, 0, 0)
    def tip(boom, bucket, q1, q2): ...
    tip(bucket, boom, 0.5, 0.7)
    """
  stdout = """
    Suspicious calls:

    arm.py:6:1: another order is better by 200 points
      written: tip(bucket, boom, 0.5, 0.7)
      better:  tip(boom, bucket, 0.5, 0.7)
      reaches: tip at arm.py:5
      move bucket from boom to bucket
        +100 its name fits bucket 100%, and boom 0%
      move boom from bucket to boom
        +100 its name fits boom 100%, and bucket 0%

    arm.py:2:1: another order is better by 100 points
      written: torque(load, q1, q2)
      better:  torque(q2, q1, load)
      reaches: torque at arm.py:1
      move load from q1 to load
        +100 its name fits load 100%, and q1 0%
      move q2 from load to q1
        it has no informative name, and only makes room
      check by hand: names don't say where these go: q1, q2

    arm.py:4:1: another order is better by 100 points
      written: hold(load, 0, 0)
      better:  hold(0, 0, load)
      reaches: hold at arm.py:3
      move load from q1 to load
        +100 its name fits load 100%, and q1 0%
      move 0 from load to q1
        it has no informative name, and only makes room

    Checked 3 of 3 calls in 1 file: 3 suspicious.

    """
  expect_run([("arm.py", code)], "arm.py", CommandResult { exit_code: 1, stdout })
}

test "a swap from an inner def is deliberate, unless the names are its own" with scenarios {
  (inner, heading, exit_code, counts) = each(
    (
      "back()",
      "Deliberate swaps, where a function calls itself",
      0,
      "0 suspicious, and 1 deliberate swap",
    ),
    ("piece(start, end)", "Suspicious calls", 1, "1 suspicious"),
  )
  code = """
    def sweep(start, end):
        def {inner}:
            return sweep(end, start)
        return {inner.cut('(').0}
    """
  stdout = """
    {heading}:

    arm.py:3:16: another order is better by 200 points
      written: sweep(end, start)
      better:  sweep(start, end)
      reaches: sweep at arm.py:1
      move end from start to end
        +100 its name fits end 100%, and start 0%
      move start from end to start
        +100 its name fits start 100%, and end 0%

    Checked 1 of 1 call in 1 file: {counts}.

    """
  expect_run([("arm.py", code)], "arm.py", CommandResult { exit_code, stdout })
}

test "a swap is seen through a change of units, and the constants move too" with scenarios {
  code = """
    def tip(boom_angle, bucket_angle):
        pass
    tip(bucket_angle * DEG, boom_angle * DEG)
    """
  stdout = """
    Suspicious calls:

    arm.py:3:1: another order is better by 178 points
      written: tip(bucket_angle * DEG, boom_angle * DEG)
      better:  tip(boom_angle * DEG, bucket_angle * DEG)
      reaches: tip at arm.py:1
      move bucket_angle * DEG from boom_angle to bucket_angle
        +89 its name fits bucket_angle 100%, and boom_angle 11%
      move boom_angle * DEG from bucket_angle to boom_angle
        +89 its name fits boom_angle 100%, and bucket_angle 11%

    Checked 1 of 1 call in 1 file: 1 suspicious.

    """
  expect_run([("arm.py", code)], "arm.py", CommandResult { exit_code: 1, stdout })
}

test "constants may be on either side, negative, or inside a conversion" with scenarios {
  code = """
    import math
    def tip(boom_angle, bucket_angle):
        pass
    def reach(boom, stick):
        pass
    tip(bucket_angle * math.pi / 180, -(math.pi / 180) * boom_angle)
    reach(float(row["stick"]) / 1000, int(units.MM_PER_M * arm.boom))
    """
  stdout = """
    Suspicious calls:

    arm.py:7:1: another order is better by 200 points
      written: reach(float(row["stick"]) / 1000, int(units.MM_PER_M * arm.boom))
      better:  reach(int(units.MM_PER_M * arm.boom), float(row["stick"]) / 1000)
      reaches: reach at arm.py:4
      move float(row["stick"]) / 1000 from boom to stick
        +100 its name fits stick 100%, and boom 0%
      move int(units.MM_PER_M * arm.boom) from stick to boom
        +100 its name fits boom 100%, and stick 0%

    arm.py:6:1: another order is better by 178 points
      written: tip(bucket_angle * math.pi / 180, -(math.pi / 180) * boom_angle)
      better:  tip(-(math.pi / 180) * boom_angle, bucket_angle * math.pi / 180)
      reaches: tip at arm.py:2
      move bucket_angle * math.pi / 180 from boom_angle to bucket_angle
        +89 its name fits bucket_angle 100%, and boom_angle 11%
      move -(math.pi / 180) * boom_angle from bucket_angle to boom_angle
        +89 its name fits boom_angle 100%, and bucket_angle 11%

    Checked 2 of 4 calls in 1 file: 2 suspicious.

    """
  expect_run([("arm.py", code)], "arm.py", CommandResult { exit_code: 1, stdout })
}

test "other arithmetic, and a product of constants alone, have no name" with scenarios {
  code = """
    def lift(ratio, boom_length, boom_angle):
        pass
    lift(0.5, 1 / ratio, 0.5)
    lift(boom_length * scale, 0.5, 0.5)
    lift(boom_length // 2, 0.5, 0.5)
    lift(boom_angle * DEG + 0.1, 0.5, 0.5)
    lift(BOOM_LENGTH / 1000, 0.5, 30 * DEG)
    lift(boom_length * Scale, 0.5, tmp * 2)
    lift(ratio * 2, boom_length / 1000, boom_angle * DEG)
    """
  stdout = "Checked 7 of 7 calls in 1 file: 0 suspicious.\n"
  expect_run([("arm.py", code)], "arm.py", CommandResult { stdout })
}

test "scaled values vote, and are voted on, by their names" with scenarios {
  code = """
    def tip(boom_angle, bucket_angle):
        pass
    tip(lift * DEG, curl * DEG)
    tip(lift, curl / 2)
    tip(2 * lift, curl)
    tip(curl * DEG, lift)
    """
  stdout = """
    Suspicious calls:

    arm.py:6:1: another order is better by 74 points
      written: tip(curl * DEG, lift)
      better:  tip(lift, curl * DEG)
      reaches: tip at arm.py:1
      move curl * DEG from boom_angle to bucket_angle
        +0 its name fits bucket_angle 0%, and boom_angle 0%
        +37 it's bucket_angle in 3 of 3 other calls (as at arm.py:3:1), and boom_angle in 0
      move lift from bucket_angle to boom_angle
        +0 its name fits boom_angle 0%, and bucket_angle 0%
        +37 it's boom_angle in 3 of 3 other calls (as at arm.py:3:1), and bucket_angle in 0

    Checked 4 of 4 calls in 1 file: 1 suspicious.

    """
  expect_run([("arm.py", code)], "arm.py", CommandResult { exit_code: 1, stdout })
}

test "a function that swaps its own scaled parameters is listed apart" with scenarios {
  code = """
    def sweep(start, end):
        if start > end:
            return sweep(end / 2, start / 2)
    """
  stdout = """
    Deliberate swaps, where a function calls itself:

    arm.py:3:16: another order is better by 200 points
      written: sweep(end / 2, start / 2)
      better:  sweep(start / 2, end / 2)
      reaches: sweep at arm.py:1
      move end / 2 from start to end
        +100 its name fits end 100%, and start 0%
      move start / 2 from end to start
        +100 its name fits start 100%, and end 0%

    Checked 1 of 1 call in 1 file: 0 suspicious, and 1 deliberate swap.

    """
  expect_run([("arm.py", code)], "arm.py", CommandResult { stdout })
}

test "--list prints the line of each suspicious call, sorted" with scenarios {
  linkage = """
    def force(bore, head, rod, *extra): ...
    def sweep(start, end):
        return sweep(end, start)
    """
  arm = """
    from linkage import force
    class Arm:
        def tip(self, boom, bucket): ...
        def retract(self):
            return force(0.12, rod=self.head, head=self.rod)
        def dig(self):
            def step():
                return [lambda: Arm.tip(self, bucket, boom) for _ in range(3)]
    force(bore, rod, head, spare)
    force(bore, rod, head)
    force(bore, head, rod)
    """
  stdout = """
    accept src/arm.py in <module>: force(bore=bore, head=rod, rod=head)
    accept src/arm.py in <module>: force(bore=bore, head=rod, rod=head)
    accept src/arm.py in Arm.dig.step: Arm.tip(boom=bucket, bucket=boom)
    accept src/arm.py in Arm.retract: force(bore=_, head=self.rod, rod=self.head)

    """
  files: Files = [("src/linkage.py", linkage), ("src/arm.py", arm)]
  expect_run(files, "--list ./src", CommandResult { exit_code: 1, stdout })
}

test "--list leaves the errors and the exit code as they are" with scenarios {
  (operands, is_swapped) = each(("code/right.py", false), ("code", true), ("broken.py code", true))
  line = "accept code/deep/swapped.py in <module>: "
    + "solve(boom_angle=bucket_angle, bucket_angle=boom_angle)\n"
  with_files(project, () => {
    expect run_command("--list {operands}")
      == CommandResult { ..run_command(operands), stdout: if is_swapped { line } else { "" } }
  })
}

test "an accepted call leaves the report, and a deliberate swap stays" with scenarios {
  code = """
    def force(bore, head, rod, *extra): ...
    def sweep(start, end):
        return sweep(end, start)
    def retract():
        force(0.14, rod, head)
        force(
            tmp,
            rod=head,
            head=rod,
        )
    """
  list = "# Retracting, so the ports trade places.\r\n"
    + "accept arm.py in retract: force(bore=_, head=rod, rod=head)\r\n\r\n"
    + "  accept arm.py in retract: force(bore=_, head=rod, rod=head) \r\n"
    + "accept arm.py in sweep: sweep(start=end, end=start)"
  stdout = """
    Deliberate swaps, where a function calls itself:

    arm.py:3:12: another order is better by 200 points
      written: sweep(end, start)
      better:  sweep(start, end)
      reaches: sweep at arm.py:2
      move end from start to end
        +100 its name fits end 100%, and start 0%
      move start from end to start
        +100 its name fits start 100%, and end 0%

    Checked 3 of 3 calls in 1 file: 0 suspicious, 2 accepted, and 1 deliberate swap.

    """
  files: Files = [("arm.py", code), ("ok.txt", list)]
  expect_run(files, "--accept ok.txt arm.py", CommandResult { stdout })
}

const torques = """
  def torque(q1, q2, load): ...
  def lift():
      torque(load, q1, q2)
      torque(load, q1, q2)
  def lower():
      torque(load, q1, q2)
  """

const lift_line = "accept arm.py in lift: torque(q1=load, q2=_, load=_)\n"

test "with too few copies of a line, none of its calls is accepted" with scenarios {
  shortfall = "  not accepted: the list allows 1 of these 2 calls\n"
  findings = [(3, shortfall), (4, shortfall), (6, "")].map(((line, ending)) => """
    arm.py:{line}:5: another order is better by 100 points
      written: torque(load, q1, q2)
      better:  torque(q2, q1, load)
      reaches: torque at arm.py:1
      move load from q1 to load
        +100 its name fits load 100%, and q1 0%
        +0 it's load in 0 of 2 other calls, and q1 in 2
      move q2 from load to q1
        it has no informative name, and only makes room
      check by hand: names don't say where these go: q1, q2
    {ending}

    """)
  summary = "Checked 3 of 3 calls in 1 file: 3 suspicious, 0 accepted.\n"
  expect_run([("arm.py", torques), ("ok.txt", lift_line)], "--accept ok.txt arm.py", CommandResult {
    exit_code: 1,
    stdout: "Suspicious calls:\n\n{findings.join("")}{summary}",
  })
}

const tip = "def tip(boom, bucket): ...\ntip(bucket, boom)\n"
const tip_line = "accept arm.py in <module>: tip(boom=bucket, bucket=boom)"

test "an accepted call is still another caller, and a broken source exits with 2" with scenarios {
  files: Files = [
    ("arm.py", "{tip}def dig():\n    tip(bucket, boom)\n"),
    ("broken.py", "def (\n"),
    ("ok.txt", "{tip_line}\n"),
  ]
  stdout = """
    Suspicious calls:

    arm.py:4:5: another order is better by 200 points
      written: tip(bucket, boom)
      better:  tip(boom, bucket)
      reaches: tip at arm.py:1
      move bucket from boom to bucket
        +100 its name fits bucket 100%, and boom 0%
        +0 it's bucket in 0 of 1 other call, and boom in 1
      move boom from bucket to boom
        +100 its name fits boom 100%, and bucket 0%
        +0 it's boom in 0 of 1 other call, and bucket in 1

    Checked 2 of 2 calls in 1 file: 1 suspicious, 1 accepted.

    """
  stderr = "swapspot: broken.py:1: invalid syntax\n"
  expect_run(files, "--accept ok.txt .", CommandResult { exit_code: 2, stdout, stderr })
}

test "an accept file that can't be used is named, and nothing is printed" with scenarios {
  (file, problem) = each(
    ("ok.txt", "ok.txt:2: expected 'accept ' or '#' at its start"),
    ("gone.txt", "gone.txt: no such file or folder"),
    ("docs", "docs: it's a folder"),
    ("latin.txt", "latin.txt: it isn't UTF-8 text"),
  )
  options = each("", "--list")
  files: Files = [("arm.py", tip), ("ok.txt", "{tip_line}\narm.py:2:1\n"), ("docs/notes.txt", "")]
  with_files(files, () => {
    write_file("latin.txt", concat(["# H", [0xf6], "he\n"]))
    expect run_command("{options} --accept {file} arm.py")
      == CommandResult { exit_code: 2, stderr: "swapspot: {problem}\n" }
  })
}

test "a call whose values now land elsewhere is reported, and its line is unused" with scenarios {
  line = "accept arm.py in <module>: tip(boom=bucket, stick=stick, bucket=boom)"
  files: Files = [
    ("arm.py", "def tip(stick, boom, bucket): ...\ntip(bucket, stick, boom)\n"),
    ("ok.txt", "# Reviewed when boom came first.\n{line}\n"),
  ]
  stdout = """
    Suspicious calls:

    arm.py:2:1: another order is better by 300 points
      written: tip(bucket, stick, boom)
      better:  tip(stick, boom, bucket)
      reaches: tip at arm.py:1
      move bucket from stick to bucket
        +100 its name fits bucket 100%, and stick 0%
      move stick from boom to stick
        +100 its name fits stick 100%, and boom 0%
      move boom from bucket to boom
        +100 its name fits boom 100%, and bucket 0%

    Unused accept lines:

    ok.txt:2: {line}

    Checked 1 of 1 call in 1 file: 1 suspicious, 0 accepted.

    """
  expect_run(files, "--accept ok.txt arm.py", CommandResult { exit_code: 1, stdout })
}

test "a line's spare copies are unused, even at a margin that flags nothing" with scenarios {
  gone = "accept gone.py in dig: tip(boom=bucket, bucket=_)"
  stdout = """
    Unused accept lines:

    ok.txt:2: {gone}
    ok.txt:3: {tip_line}

    Checked 1 of 1 call in 1 file: 0 suspicious, 0 accepted.

    """
  expect_run(
    [("arm.py", tip), ("ok.txt", "{tip_line}\n  {gone}\n{tip_line}\n")],
    "--margin 201 --accept ok.txt ./arm.py",
    CommandResult { stdout },
  )
}

test "unused lines follow the deliberate swaps, and can't drive the terminal" with scenarios {
  files: Files = [
    ("span.py", "def span(low, high): span(high, low)\n"),
    ("ok.txt", "accept \u{1b}[2J\ta\n"),
  ]
  with_files(files, () => {
    ended = run_command("--accept ./ok.txt span.py")
    expect ended.exit_code == 0
      and ended.stdout.ends_with(
        "%\n\nUnused accept lines:\n\n./ok.txt:1: accept �[2J�a\n\n"
          + "Checked 1 of 1 call in 1 file: 0 suspicious, 0 accepted, and 1 deliberate swap.\n"
      )
  })
}

test "--list prints only the lines that the accept file lacks" with scenarios {
  stdout = lift_line + "accept arm.py in lower: torque(q1=load, q2=_, load=_)\n"
  expect_run(
    [("arm.py", torques), ("ok.txt", lift_line)],
    "--list --accept ok.txt arm.py",
    CommandResult { exit_code: 1, stdout },
  )
}

test "once the list is appended, nothing is suspicious, however the file ended" with scenarios {
  (before, start) = each(
    ("", ""),
    ("\u{feff}", ""),
    ("# why\r\n", ""),
    ("# why\n  ", ""),
    ("# why", "\n"),
    (lift_line.trim(), "\n"),
  )
  with_files([("arm/a\n\u{1b}\u{202e} .py", tip), ("arm.py", torques), ("ok.txt", before)], () => {
    listed = run_command("--list --accept ok.txt arm arm.py")
    expect listed.exit_code == 1 and listed.stdout.starts_with("{start}accept ")

    write_file("ok.txt", before + listed.stdout.trim_suffix(each("", "\n")))
    expect run_command("--accept ok.txt arm arm.py")
      == CommandResult { stdout: "Checked 4 of 4 calls in 2 files: 0 suspicious, 4 accepted.\n" }
    expect run_command("--list --accept ok.txt arm arm.py") == CommandResult {}
  })
}

const retract_line = "accept arm.py in Arm.retract: force(bore=_, head=self.rod, rod=self.head)\n"

test "--list leaves a value's constants out" with scenarios {
  code = """
    def force(bore, head, rod):
        pass
    class Arm:
        def retract(self):
            force(tmp * 2, self.rod * 0.8, BAR * self.head / 10)
    """
  expect_run([("arm.py", code)], "--list arm.py", CommandResult {
    exit_code: 1,
    stdout: retract_line,
  })
}

test "a call stays accepted when its constants are tuned" with scenarios {
  code = """
    def force(bore, head, rod):
        pass
    class Arm:
        def retract(self):
            force(120 * MM, self.rod * 0.75, self.head)
    """
  stdout = "Checked 1 of 1 call in 1 file: 0 suspicious, 1 accepted.\n"
  files: Files = [("arm.py", code), ("ok.txt", retract_line)]
  expect_run(files, "--accept ok.txt arm.py", CommandResult { stdout })
}

test "a line with _ for a scaled value doesn't accept its call" with scenarios {
  files: Files = [
    ("arm.py", "def force(bore, head, rod):\n    pass\nforce(0.12, rod * 0.8, head)\n"),
    ("ok.txt", "accept arm.py in <module>: force(bore=_, head=_, rod=head)\n"),
  ]
  stdout = """
    Suspicious calls:

    arm.py:3:1: another order is better by 200 points
      written: force(0.12, rod * 0.8, head)
      better:  force(0.12, head, rod * 0.8)
      reaches: force at arm.py:1
      move rod * 0.8 from head to rod
        +100 its name fits rod 100%, and head 0%
      move head from rod to head
        +100 its name fits head 100%, and rod 0%

    Unused accept lines:

    ok.txt:1: accept arm.py in <module>: force(bore=_, head=_, rod=head)

    Checked 1 of 1 call in 1 file: 1 suspicious, 0 accepted.

    """
  expect_run(files, "--accept ok.txt arm.py", CommandResult { exit_code: 1, stdout })
}

test "a suggestion says when it has guessed where named arguments go" with scenarios {
  code = """
    def line(x1, y1, x2, y2): ...
    line(pivot.y, pivot.x, tip.y, tip.x)
    def force(low, high, load): ...
    force(load, shoulder, 0.5)
    def tip(boom_angle, stick_angle, bucket_angle): ...
    tip(bucket_angle, angles[0], angles[1])
    """
  stdout = """
    Suspicious calls:

    arm.py:2:1: another order is better by 200 points
      written: line(pivot.y, pivot.x, tip.y, tip.x)
      better:  line(tip.x, pivot.y, pivot.x, tip.y)
      reaches: line at arm.py:1
      move pivot.y from x1 to y1
        +50 its name fits y1 50%, and x1 0%
      move pivot.x from y1 to x2
        +50 its name fits x2 50%, and y1 0%
      move tip.y from x2 to y2
        +50 its name fits y2 50%, and x2 0%
      move tip.x from y2 to x1
        +50 its name fits x1 50%, and y2 0%
      check by hand: names don't say where these go: pivot.y, pivot.x, tip.y, tip.x

    arm.py:4:1: another order is better by 100 points
      written: force(load, shoulder, 0.5)
      better:  force(0.5, shoulder, load)
      reaches: force at arm.py:3
      move load from low to load
        +100 its name fits load 100%, and low 0%
      move 0.5 from load to low
        it has no informative name, and only makes room
      check by hand: names don't say where these go: shoulder, 0.5

    arm.py:6:1: another order is better by 95 points
      written: tip(bucket_angle, angles[0], angles[1])
      better:  tip(angles[1], angles[0], bucket_angle)
      reaches: tip at arm.py:5
      move bucket_angle from boom_angle to bucket_angle
        +95 its name fits bucket_angle 100%, and boom_angle 5%
      move angles[1] from bucket_angle to boom_angle
        +0 its name fits boom_angle 10%, and bucket_angle 10%
      check by hand: names don't say where these go: angles[0], angles[1]

    Checked 3 of 3 calls in 1 file: 3 suspicious.

    """
  expect_run([("arm.py", code)], "arm.py", CommandResult { exit_code: 1, stdout })
}

test "there's no warning if other callers settle a tie, or it's unmoved or written alike"
    with scenarios {
  code = """
    def force(low, high, load): ...
    force(shoulder, elbow, load)
    force(load, shoulder, elbow)
    def tip(boom, bucket, low, high): ...
    tip(bucket, boom, shoulder, elbow)
    def hold(low, high, load): ...
    hold(load, rod, rod)
    """
  stdout = """
    Suspicious calls:

    arm.py:5:1: another order is better by 200 points
      written: tip(bucket, boom, shoulder, elbow)
      better:  tip(boom, bucket, shoulder, elbow)
      reaches: tip at arm.py:4
      move bucket from boom to bucket
        +100 its name fits bucket 100%, and boom 0%
      move boom from bucket to boom
        +100 its name fits boom 100%, and bucket 0%

    arm.py:3:1: another order is better by 175 points
      written: force(load, shoulder, elbow)
      better:  force(shoulder, elbow, load)
      reaches: force at arm.py:1
      move load from low to load
        +100 its name fits load 100%, and low 0%
        +25 it's load in 1 of 1 other call (as at arm.py:2:1), and low in 0
      move shoulder from high to low
        +0 its name fits low 0%, and high 0%
        +25 it's low in 1 of 1 other call (as at arm.py:2:1), and high in 0
      move elbow from load to high
        +0 its name fits high 0%, and load 0%
        +25 it's high in 1 of 1 other call (as at arm.py:2:1), and load in 0

    arm.py:7:1: another order is better by 100 points
      written: hold(load, rod, rod)
      better:  hold(rod, rod, load)
      reaches: hold at arm.py:6
      move load from low to load
        +100 its name fits load 100%, and low 0%
      move rod from load to low
        +0 its name fits low 0%, and load 0%

    Checked 4 of 4 calls in 1 file: 3 suspicious.

    """
  expect_run([("arm.py", code)], "arm.py", CommandResult { exit_code: 1, stdout })
}

test "parameters that differ only in a repeated word, or in case, are told apart" with scenarios {
  code = """
    def torque(theta_dot, theta_dot_dot, load): ...
    torque(load, theta_dot, self.thetaDotDot)
    def area(D_rod, d_rod): ...
    area(d_rod, D_rod)
    def ring(D_rod, d_rod): ...
    ring(D_ROD, 0.5)
    ring(0.5, D_ROD)
    ring(self.D_rod, self.d_rod)
    """
  stdout = """
    Suspicious calls:

    arm.py:2:1: another order is better by 300 points
      written: torque(load, theta_dot, self.thetaDotDot)
      better:  torque(theta_dot, self.thetaDotDot, load)
      reaches: torque at arm.py:1
      move load from theta_dot to load
        +100 its name fits load 100%, and theta_dot 0%
      move theta_dot from theta_dot_dot to theta_dot
        +100 its name fits theta_dot 100%, and theta_dot_dot 0%
      move self.thetaDotDot from load to theta_dot_dot
        +100 its name fits theta_dot_dot 100%, and load 0%

    arm.py:4:1: another order is better by 200 points
      written: area(d_rod, D_rod)
      better:  area(D_rod, d_rod)
      reaches: area at arm.py:3
      move d_rod from D_rod to d_rod
        +100 its name fits d_rod 100%, and D_rod 0%
      move D_rod from d_rod to D_rod
        +100 its name fits D_rod 100%, and d_rod 0%

    Checked 5 of 5 calls in 1 file: 2 suspicious.

    """
  expect_run([("arm.py", code)], "arm.py", CommandResult { exit_code: 1, stdout })
}

test "--list shows whole the named values that would be shown alike" with scenarios {
  code = """
    def force(bore, head, rod): ...
    def press(bore, head, rod, load, low, high): ...
    def push():
        force(head, rod * 0.8, rod * 1.2)
    def pull():
        force(head, rod * 1.2, rod * 0.8)
    def hold():
        press(head * 2, rod, rod / 2, load * G, tmp * 2, tmp * 3)
    """
  stdout = """
    accept arm.py in hold: press(bore=head, head=rod, rod=rod / 2, load=load, low=_, high=_)
    accept arm.py in pull: force(bore=head, head=rod * 1.2, rod=rod * 0.8)
    accept arm.py in push: force(bore=head, head=rod * 0.8, rod=rod * 1.2)

    """
  expect_run([("arm.py", code)], "--list arm.py", CommandResult { exit_code: 1, stdout })
}

test "an accepted call is reported again when two values of one name trade places" with scenarios {
  code = """
    def force(bore, head, rod): ...
    def push():
        force(head / 10, rod * 0.8, rod * 1.2)
    def pull():
        force(head, rod * 1.2, rod * 0.8)
    """
  accepted = """
    accept arm.py in push: force(bore=head, head=rod * 0.8, rod=rod * 1.2)
    accept arm.py in pull: force(bore=head, head=rod * 0.8, rod=rod * 1.2)
    """
  stdout = """
    Suspicious calls:

    arm.py:5:5: another order is better by 100 points
      written: force(head, rod * 1.2, rod * 0.8)
      better:  force(rod * 1.2, head, rod * 0.8)
      reaches: force at arm.py:1
      move head from bore to head
        +100 its name fits head 100%, and bore 0%
        +0 it's head in 0 of 1 other call, and bore in 1
      move rod * 1.2 from head to bore
        +0 its name fits bore 0%, and head 0%
      check by hand: names don't say where these go: rod * 1.2, rod * 0.8

    Unused accept lines:

    ok.txt:2: accept arm.py in pull: force(bore=head, head=rod * 0.8, rod=rod * 1.2)

    Checked 2 of 2 calls in 1 file: 1 suspicious, 1 accepted.

    """
  files: Files = [("arm.py", code), ("ok.txt", accepted)]
  expect_run(files, "--accept ok.txt arm.py", CommandResult { exit_code: 1, stdout })
}

test "a key's punctuation hides no swap, and gets no right call flagged" with scenarios {
  code = """
    def lift(boom_angle, boom_length): ...
    lift(row["boom.length"], row["boom:angle"])
    def tip(boom_angle, bucket_angle): ...
    tip(row["/arm/bucket/angle"], row["arm.boom_angle."])
    def turn(boom, angle): ...
    turn(link, row["boom.angle"])
    """
  stdout = """
    Suspicious calls:

    arm.py:2:1: another order is better by 178 points
      written: lift(row["boom.length"], row["boom:angle"])
      better:  lift(row["boom:angle"], row["boom.length"])
      reaches: lift at arm.py:1
      move row["boom.length"] from boom_angle to boom_length
        +89 its name fits boom_length 100%, and boom_angle 11%
      move row["boom:angle"] from boom_length to boom_angle
        +89 its name fits boom_angle 100%, and boom_length 11%

    arm.py:4:1: another order is better by 178 points
      written: tip(row["/arm/bucket/angle"], row["arm.boom_angle."])
      better:  tip(row["arm.boom_angle."], row["/arm/bucket/angle"])
      reaches: tip at arm.py:3
      move row["/arm/bucket/angle"] from boom_angle to bucket_angle
        +89 its name fits bucket_angle 100%, and boom_angle 11%
      move row["arm.boom_angle."] from bucket_angle to boom_angle
        +89 its name fits boom_angle 100%, and bucket_angle 11%

    Checked 3 of 3 calls in 1 file: 2 suspicious.

    """
  expect_run([("arm.py", code)], "arm.py", CommandResult { exit_code: 1, stdout })
}

test "a class is still checked when its package's module imports it back" with scenarios {
  files: Files = [
    ("linkage/__init__.py", "from .core import *\nfrom .paths import *\n"),
    ("linkage/core.py", "class Arm:\n    def tip(self, boom_angle, bucket_angle): ...\n"),
    ("linkage/paths.py", "from linkage import Arm\n"),
    ("dig.py", "from linkage import Arm\nArm().tip(bucket_angle, boom_angle)\n"),
  ]
  stdout = """
    Suspicious calls:

    dig.py:2:1: another order is better by 178 points
      written: Arm().tip(bucket_angle, boom_angle)
      better:  Arm().tip(boom_angle, bucket_angle)
      reaches: Arm.tip at linkage/core.py:2
      move bucket_angle from boom_angle to bucket_angle
        +89 its name fits bucket_angle 100%, and boom_angle 11%
      move boom_angle from bucket_angle to boom_angle
        +89 its name fits boom_angle 100%, and bucket_angle 11%

    Checked 1 of 2 calls in 4 files: 1 suspicious.

    """
  expect_run(files, ".", CommandResult { exit_code: 1, stdout })
}

test "a variable that's assigned from itself is checked if it keeps its class" with scenarios {
  code = """
    class Pin:
        def turn(self, stick, boom): ...
    class Link:
        parent: "Link"
        pin: Pin
        def turn(self, boom, stick): ...
    def walk(link: Link):
        link.turn(stick, boom)
        link = link.parent
    def hop(link: Link):
        link = link.pin
        link.turn(stick, boom)
    """
  stdout = """
    Suspicious calls:

    arm.py:8:5: another order is better by 200 points
      written: link.turn(stick, boom)
      better:  link.turn(boom, stick)
      reaches: Link.turn at arm.py:6
      move stick from boom to stick
        +100 its name fits stick 100%, and boom 0%
      move boom from stick to boom
        +100 its name fits boom 100%, and stick 0%

    Checked 1 of 2 calls in 1 file: 1 suspicious.

    """
  expect_run([("arm.py", code)], "arm.py", CommandResult { exit_code: 1, stdout })
}

test "a dataclass and a function are reached through their package" with scenarios {
  pose = """
    from dataclasses import dataclass
    @dataclass
    class Base:
        boom: float
    @dataclass
    class Pose(Base):
        stick: float
        bucket: float = 0
    """
  dig = """
    from linkage import Pose, tip
    Pose(stick, boom, bucket=bucket)
    tip(bucket, boom)
    """
  stdout = """
    Suspicious calls:

    dig.py:2:1: another order is better by 200 points
      written: Pose(stick, boom, bucket=bucket)
      better:  Pose(boom, stick, bucket=bucket)
      reaches: Pose at linkage/pose.py:6
      move stick from boom to stick
        +100 its name fits stick 100%, and boom 0%
      move boom from stick to boom
        +100 its name fits boom 100%, and stick 0%

    dig.py:3:1: another order is better by 200 points
      written: tip(bucket, boom)
      better:  tip(boom, bucket)
      reaches: tip at linkage/tip.py:1
      move bucket from boom to bucket
        +100 its name fits bucket 100%, and boom 0%
      move boom from bucket to boom
        +100 its name fits boom 100%, and bucket 0%

    Checked 2 of 2 calls in 4 files: 2 suspicious.

    """
  files: Files = [
    ("linkage/__init__.py", "from .pose import Pose\nfrom .tip import tip\n"),
    ("linkage/pose.py", pose),
    ("linkage/tip.py", "def tip(boom, bucket): ...\n"),
    ("dig.py", dig),
  ]
  expect_run(files, ".", CommandResult { exit_code: 1, stdout })
}

test "super(), a written receiver and a named tuple are followed" with scenarios {
  code = """
    from collections import namedtuple
    Pin = namedtuple("Pin", "x y")
    class Arm:
        def tip(self, boom, bucket): ...
        def curl(self, rod, head): ...
    class Long(Arm):
        def tip(self, boom, bucket):
            super().tip(bucket, boom)
            Arm.curl(self, head, rod)
            return Pin(y, x)
    """
  stdout = """
    Suspicious calls:

    arm.py:8:9: another order is better by 200 points
      written: super().tip(bucket, boom)
      better:  super().tip(boom, bucket)
      reaches: Arm.tip at arm.py:4
      move bucket from boom to bucket
        +100 its name fits bucket 100%, and boom 0%
      move boom from bucket to boom
        +100 its name fits boom 100%, and bucket 0%

    arm.py:9:9: another order is better by 200 points
      written: Arm.curl(self, head, rod)
      better:  Arm.curl(self, rod, head)
      reaches: Arm.curl at arm.py:5
      move head from rod to head
        +100 its name fits head 100%, and rod 0%
      move rod from head to rod
        +100 its name fits rod 100%, and head 0%

    arm.py:10:16: another order is better by 200 points
      written: Pin(y, x)
      better:  Pin(x, y)
      reaches: Pin at arm.py:2
      move y from x to y
        +100 its name fits y 100%, and x 0%
      move x from y to x
        +100 its name fits x 100%, and y 0%

    Checked 3 of 5 calls in 1 file: 3 suspicious.

    """
  expect_run([("arm.py", code)], "arm.py", CommandResult { exit_code: 1, stdout })
}

test "a call isn't checked if its name has two meanings, or its arguments don't fit"
    with scenarios {
  old = """
    __all__ = ["reach"]
    def clamp(high, low): ...
    def reach(boom, stick): ...
    """
  dig = """
    from limits import *
    from old import *
    clamp(high, low)
    reach(stick, boom, 1)
    if metric:
        def lift(load, height): ...
    else:
        def lift(height, load): ...
    lift(height, load)
    if debug:
        def open(file, mode): ...
    else:
        open = open
    open(mode, file)
    """
  stdout = """
    Suspicious calls:

    dig.py:3:1: another order is better by 200 points
      written: clamp(high, low)
      better:  clamp(low, high)
      reaches: clamp at limits.py:1
      move high from low to high
        +100 its name fits high 100%, and low 0%
      move low from high to low
        +100 its name fits low 100%, and high 0%

    Checked 1 of 4 calls in 3 files: 1 suspicious.

    """
  files: Files = [("limits.py", "def clamp(low, high): ...\n"), ("old.py", old), ("dig.py", dig)]
  expect_run(files, ".", CommandResult { exit_code: 1, stdout })
}

test "word order and abbreviations count, and letters and an ambiguous abbreviation don't"
    with scenarios {
  code = """
    def place(cab_to_world, world_to_cab): ...
    place(world_to_cab, cab_to_world)
    def reach(boom_length, boom_angle): ...
    reach(boom_ang, boomLen)
    def add(a, b): ...
    add(b, a)
    def aim(position, posture, load): ...
    aim(0, 0, pos)
    """
  stdout = """
    Suspicious calls:

    arm.py:2:1: another order is better by 200 points
      written: place(world_to_cab, cab_to_world)
      better:  place(cab_to_world, world_to_cab)
      reaches: place at arm.py:1
      move world_to_cab from cab_to_world to world_to_cab
        +100 its name fits world_to_cab 100%, and cab_to_world 0%
      move cab_to_world from world_to_cab to cab_to_world
        +100 its name fits cab_to_world 100%, and world_to_cab 0%

    arm.py:4:1: another order is better by 178 points
      written: reach(boom_ang, boomLen)
      better:  reach(boomLen, boom_ang)
      reaches: reach at arm.py:3
      move boom_ang from boom_length to boom_angle
        +89 its name fits boom_angle 100%, and boom_length 11%
      move boomLen from boom_angle to boom_length
        +89 its name fits boom_length 100%, and boom_angle 11%

    Checked 4 of 4 calls in 1 file: 2 suspicious.

    """
  expect_run([("arm.py", code)], "-m 1 arm.py", CommandResult { exit_code: 1, stdout })
}

test "a name is seen through keys, getters and conversions, and a wrapped argument is unwrapped"
    with scenarios {
  code = """
    import numpy as np
    def tip(boom, bucket, *rest, **more): ...
    tip(np.radians(
        row["bucket"]), bucket=arm.get_boom(), **options)
    def lift(boom, stick, bucket): ...
    lift(boom, *row, stick)
    def show(angle, digits): ...
    def log(boom, digits):
        show(boom.round(digits), 3)
    """
  stdout = """
    Suspicious calls:

    arm.py:3:1: another order is better by 200 points
      written: tip(np.radians(row['bucket']), bucket=arm.get_boom(), **options)
      better:  tip(arm.get_boom(), bucket=np.radians(row['bucket']), **options)
      reaches: tip at arm.py:2
      move np.radians(row['bucket']) from boom to bucket
        +100 its name fits bucket 100%, and boom 0%
      move arm.get_boom() from bucket to boom
        +100 its name fits boom 100%, and bucket 0%

    Checked 3 of 6 calls in 1 file: 1 suspicious.

    """
  expect_run([("arm.py", code)], "arm.py", CommandResult { exit_code: 1, stdout })
}

test "installed packages are skipped, and a folder with no Python files is named" with scenarios {
  stdout = """
    Suspicious calls:

    src/arm.py:2:1: another order is better by 200 points
      written: tip(bucket, boom)
      better:  tip(boom, bucket)
      reaches: tip at src/arm.py:1
      move bucket from boom to bucket
        +100 its name fits bucket 100%, and boom 0%
      move boom from bucket to boom
        +100 its name fits boom 100%, and bucket 0%

    Checked 1 of 1 call in 1 file: 1 suspicious.

    """
  stderr = "swapspot: docs: it has no Python files\n"
  files: Files = [
    ("src/arm.py", "def tip(boom, bucket): ...\ntip(bucket, boom)\n"),
    ("src/.venv/broken.py", "("),
    ("src/env/site-packages/other.py", "def tip(boom, bucket): ...\ntip(bucket, boom)\n"),
    ("src/node_modules/other.py", "def tip(boom, bucket): ...\ntip(bucket, boom)\n"),
    ("docs/notes.txt", "boom\n"),
  ]
  expect_run(files, "src src/arm.py docs", CommandResult { exit_code: 2, stdout, stderr })
}

test "an accept line doesn't cover what goes to *args" with scenarios {
  stdout = "Checked 1 of 1 call in 1 file: 0 suspicious, 1 accepted.\n"
  files: Files = [
    ("arm.py", "def force(bore, head, *rest): ...\nforce(head, rod * 1.2, rod * 0.8)\n"),
    (
      "ok.txt",
      "# Listed as force(head, rod * 0.8, rod * 1.2).\naccept arm.py in <module>: force(bore=head, head=rod)\n",
    ),
  ]
  expect_run(files, "--accept ok.txt arm.py", CommandResult { stdout })
}

test "a margin of 0 is refused, and nothing is checked" with scenarios {
  stderr = "swapspot: --margin: must be at least 1 (see --help)\n"
  files: Files = [("arm.py", "def tip(boom, bucket): ...\ntip(bucket, boom)\n")]
  expect_run(files, "--margin 0 arm.py", CommandResult { exit_code: 2, stderr })
}
