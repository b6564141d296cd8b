// Parameters that differ only in filler words, repeats, case or underscores.
import server/scenarios { CommandResult }
import ../main { expect_run }

test "parameters that differ only in filler words are told apart" with scenarios {
  code = """
    def cool(oil_temp, oil_bar): ...
    cool(oil_bar, self.oilTemp)
    def warm(temp, bar): ...
    warm(bar, temp)
    """
  stdout = """
    Suspicious calls:

    arm.py:2:1: another order is better by 200 points
      written: cool(oil_bar, self.oilTemp)
      better:  cool(self.oilTemp, oil_bar)
      reaches: cool at arm.py:1
      move oil_bar from oil_temp to oil_bar
        +100 its name fits oil_bar 100%, and oil_temp 0%
      move self.oilTemp from oil_bar to oil_temp
        +100 its name fits oil_temp 100%, and oil_bar 0%

    Checked 2 of 2 calls in 1 file: 1 suspicious.

    """
  expect_run([("arm.py", code)], "arm.py", CommandResult { exit_code: 1, stdout })
}

test "a suggestion doesn't swap link and link_bar" with scenarios {
  code = "def lift(link, link_bar, load): ...\nlift(load, link, link_bar)\n"
  stdout = """
    Suspicious calls:

    arm.py:2:1: another order is better by 300 points
      written: lift(load, link, link_bar)
      better:  lift(link, link_bar, load)
      reaches: lift at arm.py:1
      move load from link to load
        +100 its name fits load 100%, and link 0%
      move link from link_bar to link
        +100 its name fits link 100%, and link_bar 0%
      move link_bar from load to link_bar
        +100 its name fits link_bar 100%, and load 0%

    Checked 1 of 1 call in 1 file: 1 suspicious.

    """
  expect_run([("arm.py", code)], "arm.py", CommandResult { exit_code: 1, stdout })
}

test "parameters that differ only in a repeated word, or in case, are told apart" with scenarios {
  code = """
    def torque(theta_dot, theta_dot_dot, load): ...
    torque(load, theta_dot, self.thetaDotDot)
    def area(D_rod, d_rod): ...
    area(d_rod, D_rod)
    def ring(D_rod, d_rod): ...
    ring(D_ROD, 0.5)
    ring(0.5, D_ROD)
    ring(self.D_rod, self.d_rod)
    """
  stdout = """
    Suspicious calls:

    arm.py:2:1: another order is better by 300 points
      written: torque(load, theta_dot, self.thetaDotDot)
      better:  torque(theta_dot, self.thetaDotDot, load)
      reaches: torque at arm.py:1
      move load from theta_dot to load
        +100 its name fits load 100%, and theta_dot 0%
      move theta_dot from theta_dot_dot to theta_dot
        +100 its name fits theta_dot 100%, and theta_dot_dot 0%
      move self.thetaDotDot from load to theta_dot_dot
        +100 its name fits theta_dot_dot 100%, and load 0%

    arm.py:4:1: another order is better by 200 points
      written: area(d_rod, D_rod)
      better:  area(D_rod, d_rod)
      reaches: area at arm.py:3
      move d_rod from D_rod to d_rod
        +100 its name fits d_rod 100%, and D_rod 0%
      move D_rod from d_rod to D_rod
        +100 its name fits D_rod 100%, and d_rod 0%

    Checked 5 of 5 calls in 1 file: 2 suspicious.

    """
  expect_run([("arm.py", code)], "arm.py", CommandResult { exit_code: 1, stdout })
}
