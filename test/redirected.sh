#!/bin/sh
# Has the built program, $PROGRAM, replace a dictionary that its own streams are redirected to, by
# every way of naming it. Tests in Stet can't show this, since their streams aren't files.
set -eu

echo cat > words.txt
"$PROGRAM" pack words.txt -o new
printf 'emu;70\nowl;35\n' | "$PROGRAM" pack - -o had

folder=$(printf 'not utf-8 \377')
mkdir "$folder" other
real=$folder/real
ln -s "$real" soft
ln -s "$PWD/$real" absolute
ln -s ../soft other/softer
ln -s real "$folder/beside"
ln -s "$folder" shortcut
ln -s /dev/stdout printer
ln -s printer far_printer
ln -s /dev/fd/3 third
failures=0

# Starts with a new copy of the dictionary, and packs to $out with $option and $streams.
try() {
  rm -f "$real" old
  cp had "$real"
  code=0
  eval '"$PROGRAM" pack words.txt -o "$out" $option' "$streams" 2> error.txt || code=$?
}

report() {
  echo "-o $out $option $streams: exit code $code: $(cat error.txt)"
  failures=$((failures + 1))
}

is_replaced() {
  [ "$code" -eq 0 ] && cmp -s "$real" new &&
    if [ -n "$option" ]; then cmp -s old had; else [ ! -e old ]; fi
}

is_left_alone() { [ "$code" -eq 2 ] && cmp -s "$real" had && [ ! -e old ]; }

for option in '' '--backup old'; do
  for out in "$real" shortcut/real soft absolute other/softer shortcut/beside; do
    for streams in '>> "$real"' '2>> "$real"' '1<> "$real"' '2<> "$real"' '>> soft 2>&1' \
      '3>> "$real"' '< "$real"'; do
      try
      is_replaced || report
    done

    # The shell has emptied the file, so there's nothing to keep.
    for streams in '> "$real"' '2> "$real"'; do
      try
      { [ "$code" -eq 0 ] && cmp -s "$real" new && [ ! -e old ]; } || report
    done
  done

  # These reach the file only through a descriptor.
  for out in far_printer /dev/fd/3 third; do
    for streams in '>> "$real" 3>&1' '1<> "$real" 3>&1'; do
      try
      is_left_alone || report
    done
  done
done

for link in soft absolute other/softer shortcut/beside; do test -L "$link"; done
test "$failures" -eq 0
