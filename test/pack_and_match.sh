#!/bin/sh
# Runs the built program, $PROGRAM, on as much data as the spec speaks of.
set -eu
export LC_ALL=C

"$PROGRAM" invent 500000 > words.txt
sort --check --unique words.txt
test "$(wc -l < words.txt)" -eq 500000

"$PROGRAM" pack words.txt -o words.xwd
"$PROGRAM" list words.xwd | cmp - words.txt
test "$(wc -c < words.xwd)" -lt "$(($(wc -c < words.txt) / 2))"

# Thousands of partly filled slots, of which some are checked against grep's scan of the list.
awk 'BEGIN { srand(1) } NR % 100 == 0 {
  for (i = 1; i <= length; i++) printf "%s", rand() < 0.4 ? substr($0, i, 1) : "."
  print ""
}' words.txt > patterns.txt
"$PROGRAM" match words.xwd < patterns.txt > matches.txt
cut -d : -f 1 matches.txt | cmp - patterns.txt
awk 'NR % 25 == 0' patterns.txt | while read -r pattern; do
  echo "$pattern: $(grep -x "$pattern" words.txt | paste -s -d ' ')"
done > scanned.txt
awk 'NR % 25 == 0' matches.txt | cmp - scanned.txt
