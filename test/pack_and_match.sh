#!/bin/sh
# Runs the built program, $PROGRAM, on as much data as the spec speaks of.
set -eu
export LC_ALL=C

"$PROGRAM" invent 500000 > words.txt
sort --check --unique words.txt
test "$(wc -l < words.txt)" -eq 500000

"$PROGRAM" pack words.txt -o words.xwd
"$PROGRAM" list words.xwd | cmp - words.txt
test "$(wc -c < words.xwd)" -lt "$(($(wc -c < words.txt) / 2))"

# Thousands of partly filled slots, of which some are checked against grep's scan of the list.
awk 'BEGIN { srand(1) } NR % 100 == 0 {
  for (i = 1; i <= length; i++) printf "%s", rand() < 0.4 ? substr($0, i, 1) : "."
  print ""
}' words.txt > patterns.txt
"$PROGRAM" match words.xwd < patterns.txt > matches.txt
cut -d : -f 1 matches.txt | cmp - patterns.txt
awk 'NR % 25 == 0' patterns.txt | while read -r pattern; do
  echo "$pattern: $(grep -x "$pattern" words.txt | paste -s -d ' ')"
done > scanned.txt
awk 'NR % 25 == 0' matches.txt | cmp - scanned.txt

# The counts agree with the words.
"$PROGRAM" match words.xwd --count < patterns.txt > counts.txt
awk '{ print $1, NF - 1 }' matches.txt | cmp - counts.txt

# The file is the one that the first version wrote, whatever the order, case and line endings.
test "$(cksum < words.xwd)" = "4010380410 1883693"
awk 'BEGIN { srand(1) } { print rand(), toupper($0) "\r" }' words.txt | sort | cut -d ' ' -f 2 |
  "$PROGRAM" pack - -o shuffled.xwd
cmp words.xwd shuffled.xwd
