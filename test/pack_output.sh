#!/bin/sh
# Has the built program, $PROGRAM, pack to links, pipes, devices and redirected streams. Tests in
# Stet can't show this, since their streams aren't files.
. "$(dirname "$0")/saving_helpers.sh"

set_up out
cat list new > both

# Each line has what `out` holds at first, the exit code, what it holds afterward and the command.
while read -r before expected after command; do
  start_with "$before" absent
  try "$command"
  expect ends_with "$expected" "$after" absent
  if [ "$expected" -eq 2 ]; then expect says overwrite; fi
done <<'CASES'
list     2  list   pack_to out
list     2  list   pack_to soft
list     2  list   pack_to folder/softer
list     2  list   cat out | "$PROGRAM" pack - -o out
list     2  list   pack_to out >> out
list     2  list   pack_to soft >> out
damaged  0  new    pack_to out
damaged  0  new    pack_to folder/softer
empty    0  new    pack_to out
empty    0  new    pack_to soft
absent   0  new    pack_to soft
empty    0  empty  pack_to /dev/null
empty    0  new    timeout 20 cat pipe > out & pack_to pipe && wait
empty    0  new    pack_to /dev/stdout | cat > out
empty    0  new    pack_to /dev/stdout > out
empty    0  new    pack_to /dev/fd/3 3> out
list     0  both   pack_to /dev/stdout >> out
list     0  both   pack_to /dev/fd/1 >> out
list     0  both   pack_to printer >> out
empty    0  both   { cat list; pack_to /dev/stdout; } > out
CASES

# The rest replace a dictionary that pack's own streams are redirected to, by each of its names.
odd_folder=$(printf 'not utf-8 \377')
set_up "$odd_folder/real"
ln -s real "$odd_folder/beside"
ln -s "$odd_folder" shortcut

try_streams() {
  start_with had absent
  try "pack_to '$out' $backup $streams"
}

for backup in '' old; do
  if [ -n "$backup" ]; then kept=had; else kept=absent; fi

  for out in "$real" shortcut/real soft absolute folder/softer shortcut/beside; do
    for streams in '>> "$real"' '2>> "$real"' '1<> "$real"' '2<> "$real"' '>> soft 2>&1' \
      '3>> "$real"' '< "$real"'; do
      try_streams
      expect ends_with 0 new "$kept"
    done

    # The shell has emptied the file, so there's nothing to keep.
    for streams in '> "$real"' '2> "$real"'; do
      try_streams
      expect ends_with 0 new absent
    done
  done

  # These reach the file only through a descriptor.
  for out in far_printer /dev/fd/3 third; do
    for streams in '>> "$real" 3>&1' '1<> "$real" 3>&1'; do
      try_streams
      expect ends_with 2 had absent
    done
  done
done

for link in soft absolute folder/softer shortcut/beside; do expect test -L "$link"; done

finish
