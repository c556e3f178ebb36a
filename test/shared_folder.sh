#!/bin/sh
# Has the built program, $PROGRAM, pack over someone else's dictionary in a folder with the sticky
# bit. Tests in Stet can't show this, since their disk doesn't enforce that bit.
set -eu

# Root can set this up, and then do without the rights that an ordinary user lacks.
as_member() { setpriv --bounding-set=-fowner,-chown "$@"; }

mkdir -m 1777 club
if [ "$(id -u)" -ne 0 ] || ! chown 5 club || ! as_member true; then
  echo "this needs root and setpriv" > "$SKIP_FILE"
  exit 0
fi

echo cat > words.txt
echo 'emu;70' | "$PROGRAM" pack - -o earlier
echo 'owl;35' | "$PROGRAM" pack - -o had
cp had club/words.xwd
chmod 666 club/words.xwd
chown 5 club/words.xwd

cp earlier old
code=0
as_member "$PROGRAM" pack words.txt -o club/words.xwd --backup old || code=$?
test "$code" -eq 2
cmp club/words.xwd had
cmp old earlier
