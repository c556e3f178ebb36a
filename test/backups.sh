#!/bin/sh
# Has the built program, $PROGRAM, keep backups through links, beside streams and at full size.
# Tests in Stet can't show this, since /dev/stdout leads nowhere on their disk.
set -eu

echo cat > words.txt
echo 'emu;70' > rated.txt
"$PROGRAM" pack words.txt -o new
"$PROGRAM" pack rated.txt -o had
cat had new > both
printf XWD1cut > earlier

ln -s out soft
ln -s old old_link
ln -s loop loop
ln -s /dev/stdout printer
ln -s printer far_printer
mkfifo pipe
failures=0

pack_to() { timeout 20 "$PROGRAM" pack words.txt -o "$1" --backup "$2"; }

# Each line has the exit code, what `out` and `old` hold afterward, the backup's name if standard
# error should mention one, and the command. At first `out` holds `had`, and `old` holds `earlier`.
while read -r expected out old named command; do
  rm -f out old hard
  cp had out
  cp earlier old
  code=0
  eval "$command" 2> error.txt || code=$?
  mentioned=$(sed -n 's/^[^"]* as "\([^"]*\)".*/\1/p' error.txt)
  if [ "$code" -ne "$expected" ] || ! cmp -s out "$out" || ! cmp -s old "$old" ||
    [ "${mentioned:--}" != "$named" ]; then
    echo "$command: exit code $code: $(cat error.txt)"
    failures=$((failures + 1))
  fi
done <<'CASES'
0  new   had      old          pack_to out old
0  new   had      old          pack_to out old >> out
0  new   had      old          pack_to soft old >> out && test -L soft
0  new   had      old          rm old; pack_to soft old && test -L soft && test ! -L old
0  new   had      old_link     pack_to out old_link && test -L old_link
0  new   had      old_link     rm old; pack_to out old_link && test -L old_link
0  new   had      old          ln old hard; pack_to out old && cmp hard earlier
0  new   had      old          rm old; chmod 600 out; pack_to out old && ls -l old | grep -q ^-rw-------
2  had   earlier  out          pack_to soft out
2  had   earlier  soft         pack_to out soft
2  had   earlier  soft         pack_to soft soft
2  had   earlier  hard         ln out hard; pack_to out hard
2  had   earlier  loop         pack_to out loop
2  had   earlier  pipe         pack_to out pipe
2  had   earlier  /dev/null    pack_to out /dev/null
2  had   earlier  /dev/stdout  pack_to out /dev/stdout >> old
0  new   earlier  -            cp new out; pack_to out loop
0  new   earlier  -            cp new out; pack_to soft out
0  new   earlier  -            rm out; pack_to soft old
0  new   earlier  -            pack_to /dev/fd/3 old 3> out
0  new   earlier  -            timeout 20 cat pipe > out & pack_to pipe old && wait
0  both  earlier  -            pack_to /dev/stdout old >> out
0  both  earlier  -            pack_to printer old >> out
2  had   earlier  -            pack_to far_printer old >> out
0  new   earlier  -            pack_to far_printer old > out
CASES

test "$failures" -eq 0

# Half a million ratings are lost by forgetting --scores, and the backup has them.
"$PROGRAM" invent 500000 | awk '{ print $0 ";" NR % 101 }' > many.txt
"$PROGRAM" pack many.txt -o many.xwd
cp many.xwd rated.xwd
"$PROGRAM" list many.xwd | "$PROGRAM" pack - -o many.xwd --backup many.old
cmp many.old rated.xwd
"$PROGRAM" list rated.xwd | "$PROGRAM" pack - -o plain.xwd
cmp many.xwd plain.xwd

# A backup that stops partway, here at a limit on a file's size, changes neither file.
code=0
(trap '' XFSZ; ulimit -f 100; pack_to many.xwd many.old) 2> error.txt || code=$?
test "$code" -eq 2
grep -q 'backup as "many.old"' error.txt
cmp many.xwd plain.xwd
cmp many.old rated.xwd
