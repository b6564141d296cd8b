// These tests run the real main, and the real Python, on a simulated machine. Those in this file
// are about the command line and the files that it names. Each other rule has a file in
// end_to_end/.
import server/scenarios { CommandResult, main_host, run_command, write_file }

pub type Files = List<(Text, Text)>

// Plays a scene on a machine that has only the given files, which are names and contents.
pub fn with_files(files: Files, scene: fn()) {
  scenarios.run(main, autostart: false, () => {
    for (name, contents) in files { write_file("./{name}", contents) }
    scene()
  })
}

// Runs the command once on such a machine, and expects all that it prints.
pub fn expect_run(files: Files, arguments: Str, expected: CommandResult) {
  with_files(files, () => { expect run_command(arguments) == expected })
}

const solve = "def solve(boom_angle, bucket_angle): pass\n"

// The folder `code` has a right call, a swap, and some broken files that are never read.
pub const project: Files = [
  ("code/right.py", solve + "solve(boom_angle, bucket_angle)\n"),
  ("code/deep/swapped.py", solve + "solve(bucket_angle, boom_angle)\n"),
  ("code/.venv/broken.py", "("),
  ("code/env/site-packages/broken.py", "("),
  ("code/notes.txt", "("),
  ("docs/notes.txt", ""),
  ("broken.py", "x = 1\n)"),
]

test "code with nothing suspicious exits with 0" with scenarios {
  stdout = "Checked 1 of 1 call in 1 file: 0 suspicious.\n"
  expect_run(project, "code/right.py", CommandResult { stdout })
}

test "a path is required" with scenarios {
  with_files([], () => {
    expect run_command("").exit_code == 2
    expect run_command("--help").stdout.contains("--margin POINTS")
  })
}

test "the margin can be chosen, from 1 up" with scenarios {
  with_files(project, () => {
    expect run_command("code --margin 178").exit_code == 1
    expect run_command("code -m 179").exit_code == 0
    refused = run_command("code --margin 0")
    expect refused.exit_code == 2 and refused.stderr.contains("must be at least 1")
  })
}

test "a margin of 0 is refused, and nothing is checked" with scenarios {
  stderr = "swapspot: --margin: must be at least 1 (see --help)\n"
  files: Files = [("arm.py", "def tip(boom, bucket): ...\ntip(bucket, boom)\n")]
  expect_run(files, "--margin 0 arm.py", CommandResult { exit_code: 2, stderr })
}

test "a folder is searched, each file counts once, and a swap exits with 1" with scenarios {
  with_files(project, () => {
    ended = run_command(each("code", "code/", "code code/deep/swapped.py ./code"))
    expect ended.exit_code == 1 and ended.stderr == ""
    expect ended.stdout.contains("\ncode/deep/swapped.py:2:1: another order is better by 178")
    expect ended.stdout.ends_with("Checked 2 of 2 calls in 2 files: 1 suspicious.\n")
  })
}

test "installed packages are skipped, and a folder with no Python files is named" with scenarios {
  stdout = """
    Suspicious calls:

    src/arm.py:2:1: another order is better by 200 points
      written: tip(bucket, boom)
      better:  tip(boom, bucket)
      reaches: tip at src/arm.py:1
      move bucket from boom to bucket
        +100 its name fits bucket 100%, and boom 0%
      move boom from bucket to boom
        +100 its name fits boom 100%, and bucket 0%

    Checked 1 of 1 call in 1 file: 1 suspicious.

    """
  stderr = "swapspot: docs: it has no Python files\n"
  files: Files = [
    ("src/arm.py", "def tip(boom, bucket): ...\ntip(bucket, boom)\n"),
    ("src/.venv/broken.py", "("),
    ("src/env/site-packages/other.py", "def tip(boom, bucket): ...\ntip(bucket, boom)\n"),
    ("src/node_modules/other.py", "def tip(boom, bucket): ...\ntip(bucket, boom)\n"),
    ("docs/notes.txt", "boom\n"),
  ]
  expect_run(files, "src src/arm.py docs", CommandResult { exit_code: 2, stdout, stderr })
}

test "what can't be checked is named and exits with 2, and the rest is checked" with scenarios {
  (operand, message) = each(
    ("broken.py", "broken.py:2: unmatched ')'"),
    ("gone.py", "gone.py: no such file or folder"),
    ("docs", "docs: it has no Python files"),
  )
  with_files(project, () => {
    expect run_command("{operand} code") == CommandResult {
      exit_code: 2,
      stdout: run_command("code").stdout,
      stderr: "swapspot: {message}\n",
    }
  })
}

test "what can't be parsed inside a folder is named too" with scenarios {
  with_files(project, () => {
    write_file("code/deep/swapped.py", "(")
    expect run_command("code") == CommandResult {
      exit_code: 2,
      stdout: "Checked 1 of 1 call in 1 file: 0 suspicious.\n",
      stderr: "swapspot: code/deep/swapped.py:1: '(' was never closed\n",
    }
  })
}

// A path that's denied can't even be looked at, so it's the listing of its folder that fails.
test "a folder that can't be listed is named" with scenarios {
  (denied, folder, checked) = each(
    ("code/deep/swapped.py", "code/deep", "1 of 1 call in 1 file"),
    ("code/deep", "code", "0 of 0 calls in 0 files"),
  )
  with_files(project, () => {
    main_host().edit_disk(disk => disk.denied.push(denied))
    expect run_command("code") == CommandResult {
      exit_code: 2,
      stdout: "Checked {checked}: 0 suspicious.\n",
      stderr: "swapspot: {folder}: access is denied\n",
    }
  })
}

test "whichever call to the disk fails, the report is whole or says that it isn't" with scenarios {
  failing_call = each(0..40)
  with_files(project, () => {
    main_host().edit_disk(disk => disk.failing_calls.push(failing_call))
    ended = run_command("code")
    if ended.stderr == "" {
      expect ended.exit_code == 1
      expect ended.stdout.ends_with("Checked 2 of 2 calls in 2 files: 1 suspicious.\n")
    } else {
      expect ended.exit_code == 2 and ended.stderr.starts_with("swapspot: code")
    }
  })
}
