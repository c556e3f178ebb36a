#!/bin/sh
# Sends each command's output to a full disk, and expects the built program, $PROGRAM, to say so in
# the same way, however much is lost.
set -eu

if [ ! -c /dev/full ]; then
  echo "this machine has no /dev/full" > "$SKIP_FILE"
  exit 0
fi

"$PROGRAM" invent 100000 > words.txt
"$PROGRAM" pack words.txt -o words.xwd
failures=0

expect_full() {
  code=0
  "$PROGRAM" "$@" > /dev/full 2> error.txt || code=$?
  if [ "$code" -ne 2 ] || ! grep -qx 'crossfill: "standard output": the disk is full' error.txt; then
    echo "$*: exit code $code: $(cat error.txt)"
    failures=$((failures + 1))
  fi
}

echo ... > grid.txt
expect_full invent 5
expect_full invent 100000
expect_full pack words.txt -o /dev/stdout
expect_full list words.xwd
expect_full fill words.xwd grid.txt
expect_full match words.xwd c.t
expect_full match words.xwd --count c.t

# These answers come to more than 200 MB.
yes ....... | head -n 2000 > patterns.txt
expect_full match words.xwd < patterns.txt

test "$failures" -eq 0
