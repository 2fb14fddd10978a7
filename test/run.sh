#!/bin/sh
# Runs the built program, $PROGRAM, in an empty folder.
set -eu

printf 'wait 2\nexplain\nwait all\n' | "$PROGRAM" > out
grep -qF 'The fiddles stop' out
