#!/bin/sh
# Has the built program, $PROGRAM, pack to links, pipes, devices and redirected streams. Tests in
# Stet can't show this, since /dev/stdout leads nowhere on their disk.
set -eu

echo cat > words.txt
echo emu > list.txt
"$PROGRAM" pack words.txt -o packed.xwd
cat list.txt packed.xwd > both
printf XWD1cut > damaged.xwd
: > nothing

ln -s out soft
mkdir folder
ln -s ../soft folder/softer
ln -s /dev/stdout printer
mkfifo pipe
failures=0

pack_to() { "$PROGRAM" pack words.txt -o "$1"; }

# Each line has what `out` holds at first, the exit code, what it holds afterward and the command.
while read -r before expected after command; do
  rm -f out
  cp "$before" out
  code=0
  eval "$command" 2> error.txt || code=$?
  if [ "$code" -ne "$expected" ] || ! cmp -s out "$after" ||
    { [ "$code" -eq 2 ] && ! grep -q overwrite error.txt; }; then
    echo "$command, over $before: exit code $code: $(cat error.txt)"
    failures=$((failures + 1))
  fi
done <<'CASES'
list.txt     2  list.txt    pack_to out
list.txt     2  list.txt    pack_to soft
list.txt     2  list.txt    pack_to folder/softer
list.txt     2  list.txt    cat out | "$PROGRAM" pack - -o out
list.txt     2  list.txt    pack_to out >> out
list.txt     2  list.txt    pack_to soft >> out
damaged.xwd  0  packed.xwd  pack_to out
damaged.xwd  0  packed.xwd  pack_to folder/softer
nothing      0  packed.xwd  pack_to out
nothing      0  packed.xwd  pack_to soft
nothing      0  packed.xwd  rm out; pack_to soft
nothing      0  nothing     pack_to /dev/null
nothing      0  packed.xwd  timeout 20 cat pipe > out & pack_to pipe && wait
nothing      0  packed.xwd  pack_to /dev/stdout | cat > out
nothing      0  packed.xwd  pack_to /dev/stdout > out
nothing      0  packed.xwd  pack_to /dev/fd/3 3> out
list.txt     0  both        pack_to /dev/stdout >> out
list.txt     0  both        pack_to /dev/fd/1 >> out
list.txt     0  both        pack_to printer >> out
nothing      0  both        { cat list.txt; pack_to /dev/stdout; } > out
CASES

test "$failures" -eq 0
