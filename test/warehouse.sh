#!/bin/sh
# Repairs a slab of 100 m by 100 m, which is four million points, and checks the saved repair.
set -eu

# A noisy slope, with a hump or a hollow every 10 m.
awk 'BEGIN {
  for (row = 0; row < 2000; row++) {
    for (column = 0; column < 2000; column++) {
      distance = (row % 200 - 100) ^ 2 + (column % 200 - 100) ^ 2
      peak = (int(row / 200) + int(column / 200)) % 2 ? 60 : -80
      flaw = distance < 900 ? peak * exp(-distance / 80) : 0
      printf "%d ", 100 + row / 3 + column / 5 + rand() * 6 + flaw
    }
    print ""
  }
}' > slab

code=0
"$PROGRAM" slab --spacing 50 --repaired repaired --bag 12.5 > report || code=$?
test "$code" = 1
test "$(grep -c '^Patch' report)" = 100
grep -q '^Recheck   0 of 15,617,568 placements fail' report

# It's one order for all 100 patches.
centiliters=$(awk '/^To marks/ { gsub(/[,.]/, "", $3); print $3 }' report)
grep -q "^Bags      $(((centiliters + 1249) / 1250)) to buy, of 12.5 L each$" report

"$PROGRAM" repaired --spacing 50 > report
grep -q '^Check     0 of 15,617,568 placements fail' report

# A false reading in each of ten flaws costs just those ten their repair.
awk 'NR % 200 == 101 { $NR += 9000 } { print }' slab > stony
code=0
"$PROGRAM" stony --spacing 50 > report || code=$?
test "$code" = 3
test "$(grep -c '^Patch' report)" = 100
test "$(grep -c '^  Remaining none' report)" = 90
