#!/bin/sh
# An 8 m room has a 4 m bay that's 15 mm low. The search only mends it at the default depths, so
# allowing more has to give that same repair.
set -eu

awk 'BEGIN {
  for (row = 1; row <= 161; row++) {
    for (column = 1; column <= 161; column++) {
      printf "%d ", (41 <= row && row <= 121 && 41 <= column && column <= 121) ? -150 : 0
    }
    print ""
  }
}' > bay

"$PROGRAM" bay --spacing 50 --repaired usual > expected || test $? = 1
"$PROGRAM" bay --spacing 50 --repaired deeper --grind 20 --fill 20 > report || test $? = 1
grep -q 'This repair is SUFFICIENT' report
cmp usual deeper
sed 's/(1*5.0 mm allowed)/(20.0 mm allowed)/' expected | cmp - report
