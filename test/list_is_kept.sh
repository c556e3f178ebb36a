#!/bin/sh
# Asks the built program, $PROGRAM, to pack a list over itself, and expects it to refuse.
# Tests in Stet can't show this, since their standard input is never a file.
set -eu

printf 'Paris\ncat\n' > original.txt
cp original.txt words.txt

code=0
"$PROGRAM" pack - -o words.txt < words.txt || code=$?
cmp words.txt original.txt
test "$code" -eq 2
