#!/usr/bin/env bash
# Nothing says where a stream's text came from, so any file with something in it may be the scan.
# --repaired must replace none of them, whatever the stream. It may write where nothing is lost.
set -eu

# It's longer than a pipe holds, so bash passes it as a here-string in a file that has no name.
{ printf '# %0200000d\n' 0; echo '0 0 -42 0 0'; } > original
cp original scan
ln -s scan link
ln scan twin
mkfifo fifo
"$PROGRAM" scan --spacing 500 --repaired mended > expected || test $? = 1

check() { "$PROGRAM" "$1" --spacing 500 --repaired "$output"; }

for way in \
  'cat scan | check -' 'cat scan | check /dev/stdin' 'check <(cat scan)' 'check - < <(cat scan)' \
  'timeout 60 cp scan fifo & check fifo' 'check - <<< "$(cat scan)"' \
  ': > scan; { sleep 0.2; tee scan < original; } | check -'
do
  for output in scan ./scan link twin copy new empty /dev/null; do
    echo "$way, saved as $output"
    cp original copy
    rm -f new
    : > empty
    code=0
    eval "$way" > report 2> errors || code=$?
    wait
    for name in scan link twin copy; do cmp original "$name"; done
    case $output in
      new | empty | /dev/null)
        test "$code" = 1
        cmp expected report
        test "$output" = /dev/null || cmp mended "$output"
        ;;
      *)
        test "$code" = 2
        test ! -s report
        test "$(cat errors)" = "straightedge: --repaired won't replace a file when the scan is piped in"
        ;;
    esac
  done
done
