#!/bin/sh
# The scan is the only record of the floor as it is, so --repaired must never replace it, however
# either of them is named. Any other file may be replaced.
set -eu

printf '# a dip\n0 0 -42 0 0\n' > original
cp original scan
ln -s scan link
ln scan twin
mkdir folder

check() { "$PROGRAM" "$1" --spacing 500 --repaired "$output"; }

for way in \
  'check scan' 'check link' 'check twin' 'check /dev/stdin < scan' \
  'check - < scan' 'check - < link' 'check - <> scan' '{ read -r title; check -; } < scan'
do
  for output in scan ./scan folder/../scan link twin copy; do
    echo "$way, saved as $output"
    cp original copy
    code=0
    eval "$way" > report 2> errors || code=$?
    for name in scan link twin; do cmp original "$name"; done
    if [ "$output" = copy ]; then
      test "$code" = 1
      "$PROGRAM" copy --spacing 500 > report
    else
      test "$code" = 2
      test "$(cat errors)" = 'straightedge: --repaired names the scan itself'
    fi
  done
done

# A device, such as a terminal, can be both. This one only fails because it's empty.
output=/dev/null
test "$(check - < /dev/null 2>&1)" = 'straightedge: the scan has no rows'
