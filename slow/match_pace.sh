#!/bin/sh
# Runs test/match_pace.py on five million words. Start it in an empty folder, with $PROGRAM set.
exec "$(dirname "$0")/../test/match_pace.py" 5000000 1 213153 600
