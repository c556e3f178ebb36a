#!/bin/sh
# Has the built program, $PROGRAM, keep backups through links, beside streams and at full size.
# Tests in Stet can't show this, since /dev/stdout leads nowhere on their disk.
. "$(dirname "$0")/saving_helpers.sh"

set_up out
cat had new > both

# Each line has the exit code, what `out` and `old` hold afterward, the backup's name if standard
# error should mention one, and the command. At first `out` holds `had`, and `old` holds `damaged`.
while read -r expected out old named command; do
  start_with had damaged
  try "$command"
  expect ends_with "$expected" "$out" "$old"
  mentioned=$(sed -n 's/^[^"]* as "\([^"]*\)".*/\1/p' error.txt)
  expect test "${mentioned:--}" = "$named"
done <<'CASES'
0  new   had      old          pack_to out old
0  new   had      old          pack_to out old >> out
0  new   had      old          pack_to soft old >> out && test -L soft
0  new   had      old          rm old; pack_to soft old && test -L soft && test ! -L old
0  new   had      old_link     pack_to out old_link && test -L old_link
0  new   had      old_link     rm old; pack_to out old_link && test -L old_link
0  new   had      old          ln old hard; pack_to out old && cmp hard damaged
0  new   had      old          rm old; chmod 600 out; pack_to out old && ls -l old | grep -q ^-rw-------
2  had   damaged  out          pack_to soft out
2  had   damaged  soft         pack_to out soft
2  had   damaged  soft         pack_to soft soft
2  had   damaged  hard         ln out hard; pack_to out hard
2  had   damaged  loop         pack_to out loop
2  had   damaged  pipe         pack_to out pipe
2  had   damaged  /dev/null    pack_to out /dev/null
2  had   damaged  /dev/stdout  pack_to out /dev/stdout >> old
0  new   damaged  -            cp new out; pack_to out loop
0  new   damaged  -            cp new out; pack_to soft out
0  new   damaged  -            rm out; pack_to soft old
0  new   damaged  -            pack_to /dev/fd/3 old 3> out
0  new   damaged  -            timeout 20 cat pipe > out & pack_to pipe old && wait
0  both  damaged  -            pack_to /dev/stdout old >> out
0  both  damaged  -            pack_to printer old >> out
2  had   damaged  -            pack_to far_printer old >> out
0  new   damaged  -            pack_to far_printer old > out
CASES

# Half a million ratings are lost by forgetting --scores, and the backup has them.
"$PROGRAM" invent 500000 | awk '{ print $0 ";" NR % 101 }' > many.txt
"$PROGRAM" pack many.txt -o rated.xwd
start_with rated.xwd absent
"$PROGRAM" list rated.xwd | "$PROGRAM" pack - -o plain.xwd
try '"$PROGRAM" list out | "$PROGRAM" pack - -o out --backup old'
expect ends_with 0 plain.xwd rated.xwd

# A backup that stops partway, here at a limit on a file's size, changes neither file.
try "(trap '' XFSZ; ulimit -f 100; pack_to out old)"
expect ends_with 2 plain.xwd rated.xwd
expect says 'backup as "old"'

finish
