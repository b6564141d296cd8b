// A function that calls itself with a swap is listed apart.
import server/scenarios { CommandResult, run_command, write_file }
import ../main { expect_run, project, with_files }

test "a deliberate swap is listed apart, and exits with 0" with scenarios {
  with_files(project, () => {
    write_file("span.py", "def span(low, high):\n  return span(high, low) if low > high else 0\n")
    ended = run_command("span.py")
    expect ended.exit_code == 0 and not ended.stdout.contains("Suspicious")
    expect ended.stdout.starts_with(
      "Deliberate swaps, where a function calls itself:\n\nspan.py:2:10"
    )
    expect ended.stdout.ends_with("0 suspicious, and 1 deliberate swap.\n")

    both = run_command("span.py code")
    expect both.exit_code == 1 and both.stdout.starts_with("Suspicious calls:\n\ncode/deep")
    expect both.stdout.contains("calls itself:\n\nspan.py:2:10")
  })
}

test "a swap from an inner def is deliberate, unless the names are its own" with scenarios {
  (inner, heading, exit_code, counts) = each(
    (
      "back()",
      "Deliberate swaps, where a function calls itself",
      0,
      "0 suspicious, and 1 deliberate swap",
    ),
    ("piece(start, end)", "Suspicious calls", 1, "1 suspicious"),
  )
  code = """
    def sweep(start, end):
        def {inner}:
            return sweep(end, start)
        return {inner.cut('(').0}
    """
  stdout = """
    {heading}:

    arm.py:3:16: another order is better by 200 points
      written: sweep(end, start)
      better:  sweep(start, end)
      reaches: sweep at arm.py:1
      move end from start to end
        +100 its name fits end 100%, and start 0%
      move start from end to start
        +100 its name fits start 100%, and end 0%

    Checked 1 of 1 call in 1 file: {counts}.

    """
  expect_run([("arm.py", code)], "arm.py", CommandResult { exit_code, stdout })
}

test "a function that swaps its own scaled parameters is listed apart" with scenarios {
  code = """
    def sweep(start, end):
        if start > end:
            return sweep(end / 2, start / 2)
    """
  stdout = """
    Deliberate swaps, where a function calls itself:

    arm.py:3:16: another order is better by 200 points
      written: sweep(end / 2, start / 2)
      better:  sweep(start / 2, end / 2)
      reaches: sweep at arm.py:1
      move end / 2 from start to end
        +100 its name fits end 100%, and start 0%
      move start / 2 from end to start
        +100 its name fits start 100%, and end 0%

    Checked 1 of 1 call in 1 file: 0 suspicious, and 1 deliberate swap.

    """
  expect_run([("arm.py", code)], "arm.py", CommandResult { stdout })
}
