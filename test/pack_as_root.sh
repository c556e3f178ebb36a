#!/bin/sh
# Has the built program, $PROGRAM, pack over a dictionary that it may write but not replace, such as
# someone else's in a folder with the sticky bit. Tests in Stet can't show this, since their disk
# allows any such rename.
. "$(dirname "$0")/saving_helpers.sh"

# Root can set this up, and then do without the rights that an ordinary user lacks.
as_member() { setpriv --bounding-set=-fowner,-chown "$@"; }

# Nothing gives warning of these. A file that's mounted by itself is busy.
rename_fails() {
  error=$1
  shift
  strace -f -o /dev/null -P "$(pwd -P)/club" -e "inject=/^rename:error=$error" "$@"
}

set_up club/words.xwd
chmod 1777 club
if [ "$(id -u)" -ne 0 ] || ! chown 5 club || ! as_member true || ! rename_fails EBUSY true; then
  echo "this needs root, setpriv and strace" > "$SKIP_FILE"
  exit 0
fi

# Packs to $out by way of the command that's given second. The dictionary belongs to the user that's
# given first, and `old` starts as a copy of $earlier.
try_with_owner() {
  start_with had "$earlier"
  chmod 666 "$real"
  chown "$1" "$real"
  stamp=$(stat -c '%i %z' old 2>&1 || true)
  try "$2 \"\$PROGRAM\" pack words.txt -o $out --backup $backup"
}

is_refused() { ends_with 2 had "$earlier" && [ -L old_link ]; }

# Then not even a crash could have cost the backup.
is_untouched() { [ "$(stat -c '%i %z' old 2>&1)" = "$stamp" ] && ! says kept; }

for out in club/words.xwd soft; do
  for backup in old old_link; do
    for earlier in sound damaged empty absent; do
      try_with_owner 5 as_member
      expect is_refused
      expect is_untouched

      try_with_owner 5 env
      expect ends_with 0 new had

      try_with_owner 0 as_member
      expect ends_with 0 new had

      for error in EBUSY EPERM EACCES; do
        try_with_owner 0 "rename_fails $error"
        expect is_refused
      done
    done
  done
done

finish
