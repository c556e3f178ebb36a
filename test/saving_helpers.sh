# What the scripts that try pack's saving have in common. A new case belongs in:
#
#   pack_input.sh    if it's about how the list reaches pack
#   pack_output.sh   if it's about what -o names, or where pack's own streams lead
#   pack_backup.sh   if it's about what --backup names, or whether a backup is made
#   pack_as_root.sh  if only root can set it up
#
# One that needs no link, pipe, device or redirection belongs in src/commands/ instead.
set -eu

failures=0

# Moves to a new folder that has these files and links. $real is then the file that a case packs to.
set_up() {
  cd "$(mktemp -d "$PWD/cases.XXXXXX")"
  real=$1
  mkdir -p "$(dirname "$real")" folder

  # The contents that a file can start or end with. Every case packs words.txt, which gives `new`.
  echo cat > words.txt
  echo emu > list
  "$PROGRAM" pack words.txt -o new
  printf 'emu;70\nowl;35\n' | "$PROGRAM" pack - -o had
  echo 'emu;70' | "$PROGRAM" pack - -o sound
  printf XWD1cut > damaged
  : > empty

  ln -s "$real" soft
  ln -s ../soft folder/softer
  ln -s "$PWD/$real" absolute
  ln -s old old_link
  ln -s loop loop
  ln -s /dev/stdout printer
  ln -s printer far_printer
  ln -s /dev/fd/3 third
  mkfifo pipe
}

# Makes $real and `old` new copies of these two files. Either may be `absent`.
start_with() {
  started="$1 and $2"
  rm -f "$real" old hard
  if [ "$1" != absent ]; then cp "$1" "$real"; fi
  if [ "$2" != absent ]; then cp "$2" old; fi
}

# Packs to the first name, with the second as the backup if there is one.
pack_to() { timeout 20 "$PROGRAM" pack words.txt -o "$1" ${2:+--backup "$2"}; }

# Runs a line of shell, and keeps its exit code and errors.
try() {
  tried=$1
  code=0
  eval "$tried" 2> error.txt || code=$?
}

# Reports the latest try unless this command succeeds.
expect() {
  "$@" && return
  echo "$tried, starting with $started: expected $*, but exit code $code: $(cat error.txt)"
  failures=$((failures + 1))
}

holds() { if [ "$2" = absent ]; then [ ! -e "$1" ]; else cmp -s "$1" "$2"; fi; }

# Takes the exit code, and the files that $real and `old` should now be the same as.
ends_with() { [ "$code" -eq "$1" ] && holds "$real" "$2" && holds old "$3"; }

says() { grep -q "$@" error.txt; }

finish() { test "$failures" -eq 0; }
