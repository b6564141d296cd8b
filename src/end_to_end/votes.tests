// What other callers can and can't do to a finding.
import server/scenarios { CommandResult }
import ../main { expect_run }

const reach = "def reach(boom_angle, boom_length, stick_angle, stick_length): ...\n"
const right_reach = "reach(boom_angle, boom_length, stick_angle, stick_length)"
const swapped_reach = "reach(stick_angle, boom_length, boom_angle, stick_length)"

test "five copies of a swap are all flagged, and get no points from each other" with scenarios {
  findings = [2, 3, 4, 5, 6].map(line => """
    arm.py:{line}:1: another order is better by 134 points
      written: {swapped_reach}
      better:  {right_reach}
      reaches: reach at arm.py:1
      move stick_angle from boom_angle to stick_angle
        +67 its name fits stick_angle 100%, and boom_angle 33%
        +0 it's stick_angle in 0 of 4 other calls, and boom_angle in 4
      move boom_angle from stick_angle to boom_angle
        +67 its name fits boom_angle 100%, and stick_angle 33%
        +0 it's boom_angle in 0 of 4 other calls, and stick_angle in 4


    """)
  code = reach + "{swapped_reach}\n".repeat(5)
  stdout = "Suspicious calls:\n\n{findings.join("")}Checked 5 of 5 calls in 1 file: 5 suspicious.\n"
  expect_run([("arm.py", code)], "arm.py", CommandResult { exit_code: 1, stdout })
}

test "right calls add to a swap's gain, and its copy takes nothing off" with scenarios {
  findings = [4, 5].map(line => """
    arm.py:{line}:1: another order is better by 184 points
      written: {swapped_reach}
      better:  {right_reach}
      reaches: reach at arm.py:1
      move stick_angle from boom_angle to stick_angle
        +67 its name fits stick_angle 100%, and boom_angle 33%
        +25 it's stick_angle in 2 of 3 other calls (as at arm.py:2:1), and boom_angle in 1
      move boom_angle from stick_angle to boom_angle
        +67 its name fits boom_angle 100%, and stick_angle 33%
        +25 it's boom_angle in 2 of 3 other calls (as at arm.py:2:1), and stick_angle in 1


    """)
  code = reach + "{right_reach}\n".repeat(2) + "{swapped_reach}\n".repeat(2)
  stdout = "Suspicious calls:\n\n{findings.join("")}Checked 4 of 4 calls in 1 file: 2 suspicious.\n"
  expect_run([("arm.py", code)], "--margin 184 arm.py", CommandResult { exit_code: 1, stdout })
}

test "copies can still excuse names that fit only in part" with scenarios {
  code = reach + "reach(pose.stick, boom_length, pose.boom, stick_length)\n".repeat(2)
  stdout = "Checked 2 of 2 calls in 1 file: 0 suspicious.\n"
  expect_run([("arm.py", code)], "arm.py", CommandResult { stdout })
}
