#!/bin/sh
# Runs the built program, $PROGRAM, on different numbers of cores, and expects the same answers.
# Tests in Stet can't show this, since they run parallel loops in order.
set -eu
export LC_ALL=C

if [ "$(nproc)" -lt 2 ]; then
  echo "this machine has only one core" > "$SKIP_FILE"
  exit 0
fi

"$PROGRAM" invent 200000 > many.txt
awk 'BEGIN { srand(1) } NR % 40 == 0 {
  for (i = 1; i <= length; i++) printf "%s", rand() < 0.4 ? substr($0, i, 1) : "?"
  print ""
}' many.txt > patterns.txt

# Several pieces of this list have a mistake, and the first is the one to report.
awk '{ print NR % 50000 == 0 ? "x-ray" : $0 }' many.txt > mistakes.txt

# These are so few that the fill takes many jumps back, but enough for walks to be shared out.
"$PROGRAM" invent 16000 --seed 2 > few.txt
cp "$(dirname "$0")/../examples/daily.txt" grid.txt

# Expects the exit code that's given first, and prints all that the program does.
run() {
  expected=$1
  shift
  code=0
  "$PROGRAM" "$@" 2>&1 || code=$?
  test "$code" -eq "$expected"
}

answers() {
  run 0 pack many.txt -o many.xwd
  run 0 pack few.txt -o few.xwd
  cksum many.xwd few.xwd
  run 2 pack mistakes.txt -o none.xwd
  run 0 match many.xwd < patterns.txt
  run 0 match many.xwd --count < patterns.txt
  run 0 fill many.xwd grid.txt

  # The search takes exactly as many tries, too.
  run 0 fill few.xwd grid.txt --budget 974
  run 3 fill few.xwd grid.txt --budget 973
}

export STET_CORES=1
answers > one.txt
grep -q '^crossfill: line 50000: ' one.txt

for STET_CORES in 2 3 "$(nproc)"; do
  answers > several.txt
  cmp one.txt several.txt
done
