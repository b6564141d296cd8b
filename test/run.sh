#!/bin/sh
# Tests the output and exit codes of the built program, $PROGRAM. It runs in an empty folder.
set -eu

# Runs a command, saves what it prints in the files out and err, and checks its exit code.
expect_exit() {
  expected_code=$1
  shift
  code=0
  "$@" > out 2> err || code=$?
  if [ "$code" != "$expected_code" ]; then
    echo "$*: expected exit code $expected_code, but got $code: $(cat err)"
    exit 1
  fi
}

expect_text() {
  grep -qF -- "$2" "$1" || { echo "expected '$2' in $1, but got: $(cat "$1")"; exit 1; }
}

mkdir code
cat > code/dig.py <<'END'
open("ran", "w")
def solve(boom_angle, bucket_angle): return "\d"
solve(bucket_angle, boom_angle)
END

expect_exit 1 "$PROGRAM" code
expect_text out 'better:  solve(boom_angle, bucket_angle)'
test ! -e ran  # The code wasn't run.
test ! -s err  # Python's warning about the escape wasn't passed on.
expect_exit 0 "$PROGRAM" --margin 200 code

# The list is adopted as README.md says, even with a file whose name isn't UTF-8.
mkdir old
cp code/dig.py old/
cp code/dig.py "old/$(printf 'h\366he').py"
expect_exit 2 "$PROGRAM" --accept ok.txt old
expect_text err 'ok.txt: no such file'
printf '# Reviewed.' > ok.txt
"$PROGRAM" --list --accept ok.txt old >> ok.txt || test $? = 1
expect_exit 0 "$PROGRAM" --accept ok.txt old
expect_text out '0 suspicious, 2 accepted.'

# A link to a file that's checked anyway counts once.
ln -s dig.py code/link.py
expect_exit 1 "$PROGRAM" code
expect_text out 'in 1 file: 1 suspicious'

# A link out of the folder or to nothing, and a named pipe, are reported. The rest is still checked.
cp code/dig.py outside.py
ln -s ../outside.py code/out.py
ln -s gone.py code/dangling.py
mkfifo code/pipe.py
expect_exit 2 "$PROGRAM" code
expect_text err 'code/out.py'
expect_text err 'code/dangling.py'
expect_text err 'code/pipe.py'
expect_text out 'in 1 file: 1 suspicious'
