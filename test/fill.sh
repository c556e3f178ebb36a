#!/bin/sh
# Has the built program, $PROGRAM, fill a full-sized grid from half a million words, and checks the
# answer with other tools.
set -eu
export LC_ALL=C

"$PROGRAM" invent 500000 > words.txt
"$PROGRAM" pack words.txt -o words.xwd
cp "$(dirname "$0")/../examples/daily.txt" grid.txt
"$PROGRAM" fill words.xwd grid.txt > filled.txt

# The grid, with a letter for each blank, is a regular expression that the answer has to match.
paste -s -d / filled.txt | grep -qx "$(paste -s -d / grid.txt | sed 's/\./[a-z]/g')"

# All 80 slots have a listed word, and a different one.
for column in $(seq 15); do cut -c "$column" filled.txt | paste -s -d '\0'; done > columns.txt
cat filled.txt columns.txt | tr '#' '\n' | grep .. | sort -u > entries.txt
test "$(comm -12 entries.txt words.txt | wc -l)" -eq 80

# It's the fill that the first version found.
test "$(cksum < filled.txt)" = "1517815170 240"

# From so few words, this took the first version 974 tries. Settling the slots in another order
# blames other words for the dead ends, and takes far more.
"$PROGRAM" invent 16000 --seed 2 | "$PROGRAM" pack - -o few.xwd
"$PROGRAM" fill few.xwd grid.txt --budget 974 > filled.txt
code=0
"$PROGRAM" fill few.xwd grid.txt --budget 973 2> error.txt || code=$?
test "$code" -eq 3

# An open square of 8 by 8 is too hard for the budget.
code=0
for row in $(seq 8); do echo ........; done > hard.txt
"$PROGRAM" fill words.xwd hard.txt > filled.txt 2> error.txt || code=$?
test "$code" -eq 3
test ! -s filled.txt
grep -q 'budget ran out' error.txt
