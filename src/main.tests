// These tests run the real main, and the real Python, on a simulated machine.
import server/scenarios { CommandResult, run_command, write_file }

const solve = "def solve(boom_angle, bucket_angle): pass\n"

fn with_tool(scene: fn()) {
  scenarios.run(main, autostart: false, () => {
    write_file("code/right.py", solve + "solve(boom_angle, bucket_angle)\n")
    write_file("code/deep/swapped.py", solve + "solve(bucket_angle, boom_angle)\n")
    write_file("code/.venv/broken.py", "(")
    write_file("code/env/site-packages/broken.py", "(")
    write_file("code/notes.txt", "(")
    write_file("docs/notes.txt", "")
    write_file("broken.py", "x = 1\n)")
    scene()
  })
}

test "code with nothing suspicious exits with 0" with scenarios {
  with_tool(() => {
    expect run_command("code/right.py")
      == CommandResult { stdout: "Checked 1 of 1 call in 1 file: 0 suspicious.\n" }
  })
}

test "a folder is searched, each file counts once, and a swap exits with 1" with scenarios {
  with_tool(() => {
    ended = run_command(each("code", "code/", "code code/deep/swapped.py ./code"))
    expect ended.exit_code == 1 and ended.stderr == ""
    expect ended.stdout.contains("\ncode/deep/swapped.py:2:1: another order is better by 178")
    expect ended.stdout.ends_with("Checked 2 of 2 calls in 2 files: 1 suspicious.\n")
  })
}

test "the margin can be chosen, from 1 up" with scenarios {
  with_tool(() => {
    expect run_command("code --margin 178").exit_code == 1
    expect run_command("code -m 179").exit_code == 0
    refused = run_command("code --margin 0")
    expect refused.exit_code == 2 and refused.stderr.contains("must be at least 1")
  })
}

test "what can't be checked is named and exits with 2, and the rest is checked" with scenarios {
  (operand, message) = each(
    ("broken.py", "broken.py:2: unmatched ')'"),
    ("gone.py", "gone.py: no such file or folder"),
    ("docs", "docs: it has no Python files"),
  )
  with_tool(() => {
    expect run_command("{operand} code") == CommandResult {
      exit_code: 2,
      stdout: run_command("code").stdout,
      stderr: "swapspot: {message}\n",
    }
  })
}

test "a path is required" with scenarios {
  with_tool(() => {
    expect run_command("").exit_code == 2
    expect run_command("--help").stdout.contains("--margin POINTS")
  })
}

test "a deliberate swap is listed apart, and exits with 0" with scenarios {
  with_tool(() => {
    write_file("span.py", "def span(low, high):\n  return span(high, low) if low > high else 0\n")
    ended = run_command("span.py")
    expect ended.exit_code == 0 and not ended.stdout.contains("Suspicious")
    expect ended.stdout.starts_with(
      "Deliberate swaps, where a function calls itself:\n\nspan.py:2:10"
    )
    expect ended.stdout.ends_with("0 suspicious, and 1 deliberate swap.\n")

    both = run_command("span.py code")
    expect both.exit_code == 1 and both.stdout.starts_with("Suspicious calls:\n\ncode/deep")
    expect both.stdout.contains("calls itself:\n\nspan.py:2:10")
  })
}
