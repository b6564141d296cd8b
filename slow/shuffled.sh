#!/bin/sh
# Runs test/shuffled.py on twice as many modules, which takes over a minute. Run it by hand in an
# empty folder, with the built program in $PROGRAM.
exec python3 "$(dirname "$0")/../test/shuffled.py" 200
