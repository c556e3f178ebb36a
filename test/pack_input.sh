#!/bin/sh
# Asks the built program, $PROGRAM, to pack a list over itself, by every way of reaching the list
# and of naming the output. Tests in Stet can't show this, since their standard input isn't a file.
. "$(dirname "$0")/saving_helpers.sh"

set_up mine.txt
printf '\nParis\ncat\n' > original

# Starts with a new copy of the list, and runs the command with this output.
try_output() {
  start_with original absent
  ln mine.txt hard
  try "out='$1'; $command"
}

while read -r command; do
  for name in mine.txt ./mine.txt "$PWD/mine.txt" hard soft; do
    try_output "$name"
    expect ends_with 2 original absent
    expect says 'would overwrite'
  done

  # Any other file may be made, and then replaced.
  rm -f mine.xwd
  for name in mine.xwd mine.xwd; do
    try_output "$name"
    expect ends_with 0 original absent
    expect test "$("$PROGRAM" list "$name" | paste -s -d ' ')" = "cat paris"
  done
done <<'COMMANDS'
"$PROGRAM" pack mine.txt -o "$out"
"$PROGRAM" pack hard -o "$out"
"$PROGRAM" pack soft -o "$out"
"$PROGRAM" pack /dev/stdin -o "$out" < mine.txt
"$PROGRAM" pack - -o "$out" < mine.txt
"$PROGRAM" pack - -o "$out" < soft
"$PROGRAM" pack - -o "$out" <> mine.txt
{ read -r heading; "$PROGRAM" pack - -o "$out"; } < mine.txt
COMMANDS

# A device has no contents to lose, so this is refused only for having no words.
try '"$PROGRAM" pack - -o /dev/null < /dev/null'
expect ends_with 2 original absent
expect says -x 'crossfill: the word list is empty'

finish
