#!/bin/sh
# Asks the built program, $PROGRAM, to pack a list over itself, by every way of reaching the list
# and of naming the output. Tests in Stet can't show this, since their standard input isn't a file.
set -eu

printf '\nParis\ncat\n' > original.txt
failures=0

# Starts with a new list and its links, and runs the command with $out as the output.
try() {
  rm -f words.txt hard.txt soft.txt
  cp original.txt words.txt
  ln words.txt hard.txt
  ln -s words.txt soft.txt
  code=0
  eval "$1" 2> error.txt || code=$?
}

report() {
  echo "$1, with out=$out: $2"
  failures=$((failures + 1))
}

while read -r command; do
  for out in words.txt ./words.txt "$PWD/words.txt" hard.txt soft.txt; do
    try "$command"
    cmp -s words.txt original.txt || report "$command" "the list is lost"
    { [ "$code" -eq 2 ] && grep -q 'would overwrite' error.txt; } || report "$command" "not refused"
  done

  # Any other file may be made, and then replaced.
  rm -f words.xwd
  for out in words.xwd words.xwd; do
    try "$command"
    { [ "$code" -eq 0 ] && [ "$("$PROGRAM" list "$out" | paste -s -d ' ')" = "cat paris" ]; } ||
      report "$command" "not packed"
  done
done <<'COMMANDS'
"$PROGRAM" pack words.txt -o "$out"
"$PROGRAM" pack hard.txt -o "$out"
"$PROGRAM" pack soft.txt -o "$out"
"$PROGRAM" pack /dev/stdin -o "$out" < words.txt
"$PROGRAM" pack - -o "$out" < words.txt
"$PROGRAM" pack - -o "$out" < soft.txt
"$PROGRAM" pack - -o "$out" <> words.txt
{ read -r heading; "$PROGRAM" pack - -o "$out"; } < words.txt
COMMANDS

# A device has no contents to lose, so this is refused only for having no words.
try '"$PROGRAM" pack - -o /dev/null < /dev/null'
test "$code" -eq 2
grep -qx 'crossfill: the word list is empty' error.txt

test "$failures" -eq 0
