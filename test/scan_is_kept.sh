#!/bin/sh
# The scan is the only record of the floor as it is, so --repaired must never replace it.
set -eu

echo '0 0 -42 0 0' > scan
code=0
"$PROGRAM" - --spacing 500 --repaired scan < scan > report 2> errors || code=$?
test "$(cat scan)" = '0 0 -42 0 0'
test "$code" = 2
