#!/usr/bin/env bash
# The scan is the only record of the floor as it is, so --repaired must never replace it, however
# it's read and however the output is named. It may write wherever the scan can't be.
set -eu

# It's longer than a pipe holds, so bash passes it as a here-string in a file that has no name.
{ printf '# %0200000d\n' 0; echo '0 0 -42 0 0'; } > original
cp original scan
ln -s scan link
ln scan twin
mkdir folder
mkfifo fifo
"$PROGRAM" scan --spacing 500 --repaired mended > expected || test $? = 1
"$PROGRAM" mended --spacing 500 > report

check() { "$PROGRAM" "$1" --spacing 500 --repaired "$output"; }

# Reads the scan in the current way, and saves to the current output. Sets `code` to the exit code.
try_saving() {
  echo "$way, saved as $output"
  cp original copy
  rm -f new
  : > empty
  code=0
  eval "$way" > report 2> errors || code=$?
  wait
  for name in scan link twin; do cmp original "$name"; done
}

saves_to() {
  for output in "$@"; do
    try_saving
    test "$code" = 1
    cmp expected report
    test "$output" = copy || cmp original copy
    test "$output" = /dev/null || cmp mended "$output"
  done
}

refuses() {
  message=$1
  shift
  for output in "$@"; do
    try_saving
    test "$code" = 2
    test ! -s report
    test "$(cat errors)" = "straightedge: $message"
    cmp original copy
  done
}

scan_names=(scan ./scan folder/../scan link twin)

# A scan that comes from a file can be told from any other, even from a copy of it.
for way in \
  'check scan' 'check link' 'check twin' 'check /dev/stdin < scan' \
  'check - < scan' 'check - < link' 'check - <> scan' '{ read -r title; check -; } < scan'
do
  refuses '--repaired names the scan itself' "${scan_names[@]}"
  saves_to copy new empty /dev/null
done

# Nothing says where a stream's text came from, so any file with something in it may be the scan.
for way in \
  'cat scan | check -' 'cat scan | check /dev/stdin' 'check <(cat scan)' 'check - < <(cat scan)' \
  'timeout 60 cp scan fifo & check fifo' 'check - <<< "$(cat scan)"' \
  ': > scan; { sleep 0.2; tee scan < original; } | check -'
do
  refuses "--repaired won't replace a file when the scan is piped in" "${scan_names[@]}" copy
  saves_to new empty /dev/null
done

# A device, such as a terminal, can be both. This one only fails because it's empty.
way='check - < /dev/null'
refuses 'the scan has no rows' /dev/null
