#!/bin/sh
# Runs the built program, $PROGRAM, on as much data as the spec speaks of.
set -eu
export LC_ALL=C

"$PROGRAM" invent 500000 > words.txt
sort --check --unique words.txt
test "$(wc -l < words.txt)" -eq 500000
