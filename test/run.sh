#!/bin/sh
# Runs the built program, $PROGRAM, on as much data as the spec speaks of.
set -eu
export LC_ALL=C

"$PROGRAM" invent 500000 > words.txt
sort --check --unique words.txt
test "$(wc -l < words.txt)" -eq 500000

"$PROGRAM" pack words.txt -o words.xwd
"$PROGRAM" list words.xwd | cmp - words.txt
test "$(wc -c < words.xwd)" -lt "$(($(wc -c < words.txt) / 2))"
