#!/bin/sh
# Has the built program, $PROGRAM, pack over a dictionary that it may write but not replace, such as
# someone else's in a folder with the sticky bit. Tests in Stet can't show this, since their disk
# allows any such rename.
set -eu

# Root can set this up, and then do without the rights that an ordinary user lacks.
as_member() { setpriv --bounding-set=-fowner,-chown "$@"; }

# Nothing gives warning of these. A file that's mounted by itself is busy.
rename_fails() {
  error=$1
  shift
  strace -f -o /dev/null -P "$(pwd -P)/club" -e "inject=/^rename:error=$error" "$@"
}

mkdir -m 1777 club
if [ "$(id -u)" -ne 0 ] || ! chown 5 club || ! as_member true || ! rename_fails EBUSY true; then
  echo "this needs root, setpriv and strace" > "$SKIP_FILE"
  exit 0
fi

echo cat > words.txt
"$PROGRAM" pack words.txt -o new
echo 'emu;70' | "$PROGRAM" pack - -o sound
echo 'owl;35' | "$PROGRAM" pack - -o had
printf XWD1cut > damaged
: > empty
ln -s club/words.xwd soft
ln -s old old_link
failures=0

# Packs to $out by way of the command that's given. The dictionary is $owner's, and `old` starts as
# a copy of $earlier.
try() {
  rm -f club/words.xwd old
  cp had club/words.xwd
  chmod 666 club/words.xwd
  chown "$owner" club/words.xwd
  if [ "$earlier" != absent ]; then cp "$earlier" old; fi
  stamp=$(stat -c '%i %z' old 2>&1 || true)
  code=0
  "$@" "$PROGRAM" pack words.txt -o "$out" --backup "$backup" 2> error.txt || code=$?
}

report() {
  echo "$1, -o $out --backup $backup over $earlier: exit code $code: $(cat error.txt)"
  failures=$((failures + 1))
}

is_replaced() { [ "$code" -eq 0 ] && cmp -s club/words.xwd new && cmp -s old had; }

is_refused() {
  [ "$code" -eq 2 ] && cmp -s club/words.xwd had && [ -L old_link ] &&
    if [ "$earlier" = absent ]; then [ ! -e old ]; else cmp -s old "$earlier"; fi
}

# Then not even a crash could have cost the backup.
is_untouched() { [ "$(stat -c '%i %z' old 2>&1)" = "$stamp" ] && ! grep -q kept error.txt; }

for out in club/words.xwd soft; do
  for backup in old old_link; do
    for earlier in sound damaged empty absent; do
      owner=5
      try as_member
      { is_refused && is_untouched; } || report "as a member"
      try env
      is_replaced || report "as root"

      owner=0
      try as_member
      is_replaced || report "as the owner"
      for error in EBUSY EPERM EACCES; do
        try rename_fails "$error"
        is_refused || report "with $error"
      done
    done
  done
done

test "$failures" -eq 0
