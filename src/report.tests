import ./helpers { analyzed }

test "suspicious calls are listed with their evidence, the clearest first" {
  code = """
    def solve(boom_angle, bucket_angle, *rest, **more): pass
    solve(bucket_angle, 0.5, *extra, **options)
    solve(boom_angle, bucket_angle)
    tip = solve(arm.bucket.angle, bucket_angle=boom)
    print(tip)
    """
  expect analyzed(code).report() == """
    Suspicious calls:

    a.py:4:7: another order is better by 169 points
      written: solve(arm.bucket.angle, bucket_angle=boom)
      better:  solve(boom, bucket_angle=arm.bucket.angle)
      reaches: solve at a.py:1
      move arm.bucket.angle from boom_angle to bucket_angle
        +89 its name fits bucket_angle 100%, and boom_angle 11%
      move boom from bucket_angle to boom_angle
        +80 its name fits boom_angle 80%, and bucket_angle 0%

    a.py:2:1: another order is better by 114 points
      written: solve(bucket_angle, 0.5, *extra, **options)
      better:  solve(0.5, bucket_angle, *extra, **options)
      reaches: solve at a.py:1
      move bucket_angle from boom_angle to bucket_angle
        +89 its name fits bucket_angle 100%, and boom_angle 11%
        +25 it's bucket_angle in 1 of 1 other call (as at a.py:3:1), and boom_angle in 0
      move 0.5 from bucket_angle to boom_angle
        it has no informative name, and only makes room

    Checked 3 of 4 calls in 1 file: 2 suspicious.

    """
}

test "a call that doesn't fit its function isn't checked" {
  expect analyzed("def f(boom, bucket): pass\nf(bucket, boom, 1)").report()
    == "Checked 0 of 1 call in 1 file: 0 suspicious.\n"
}

test "control characters in the code don't reach the terminal" {
  escape = Char(u8(27))
  report = analyzed("def f(boom, bucket): pass\nf(bucket, '{escape}[2J')").report()
  expect report.contains("[2J") and not report.contains("{escape}")
}

test "a tab in an argument is still a tab in the suggestion" {
  report = analyzed("def f(boom, bucket): pass\nf(bucket, g(1,\t'a\tb'))").report()
  expect report.contains(`better:  f(g(1, 'a\tb'), bucket)`)
}

test "a warning leaves out what can't move, and keeps each copy of a value" {
  code = "def f(a, b, load, *rest, c, d=0): pass\nf(load, 0, 0, 1, *xs, 2, c=q1, **more)"
  expect analyzed(code).report().contains("where these go: 0, 0, q1\n\n")
}

const warning = "  check by hand: names don't say where these go: "

// A value that has no informative name.
table Unnamed | written: Str | shown: Str {
  letter      | "q1"         | "q1"
  filler      | "self.tmp"   | "self.tmp"
  literal     | "0"          | "0"
  sum         | "boom + 1"   | "boom + 1"
  broken_sum  | "boom +\n 1" | "boom + 1"
}

// Each parameter is meant to get its own name, or else a value with none. The receiver and what
// goes to `**more` have no informative name either, but can't move.
test "advice that guesses lists every value that it cannot place, and no other advice warns" (
  meant: [Unnamed?; 5],
  swaps: List<(u8, u8)>,
  position_count: u8,
  is_recursive: Bool,
) {
  parameters = ["boom", "stick", "bucket", "load", "pin"]
  right = List.filled_by(5, at => copy (meant[at]?.shown else parameters[at]))
  var order = [0, 1, 2, 3, 4]
  for (first, second) in swaps { order.swap(first % 5, second % 5) }
  arguments = List.filled_by(5, at => {
    keyword = if at < position_count % 6 { "" } else { "{parameters[at]}=" }
    keyword + (meant[order[at]]?.written else parameters[order[at]])
  })

  indent = if is_recursive { "    " } else { "" }
  code = "class Arm:\n  def f(self, {parameters.join(", ")}, **more):\n    pass\n"
    + "{indent}Arm.f(a, {arguments.join(", ")}, extra=7)"
  checked = analyzed(code)
  [finding] = checked.findings() else return
  lines = checked.report().lines().map(line => copy line)

  unnamed = order.filter_map(at => copy try meant[at]?.shown)
  is_moved = lines.has("    it has no informative name, and only makes room")
  is_guess = is_moved and Set.of(unnamed).size > 1
  expect lines.count(line => line.starts_with(warning)) == if is_guess { 1 } else { 0 }
  if is_guess { expect lines[lines.size - 3] == warning + unnamed.join(", ") }

  // Advice that moves an unnamed value without a warning has to be right.
  if is_moved and not is_guess { expect finding.values[1..6] == right }
}
