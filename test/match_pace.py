#!/usr/bin/env python3
"""Gives the built program, $PROGRAM, wide and narrow patterns in one run of match, in several orders.
It has to take about as long as they do apart, in bounded memory, and print as much.

    match_pace.py [WORDS SETS_OF_BLANKS SLOTS MEGABYTES]
"""
import os
import random
import subprocess
import sys
from pathlib import Path

from helpers import PROGRAM, run

word_count, set_count, slot_count, megabytes = map(int, sys.argv[1:] or [500_000, 200, 1_000_000, 400])

if not os.path.exists("/usr/bin/time"):
    Path(os.environ["SKIP_FILE"]).write_text("this machine has no /usr/bin/time")
    sys.exit()


def match(patterns, options):
    """Returns the run's seconds on all cores, which a busy machine changes least, and its size."""
    Path("patterns.txt").write_text("\n".join(patterns))
    command = ["/usr/bin/time", "-f", "%U %S %M", "-o", "usage", PROGRAM, "match", "words.xwd"]
    with open("patterns.txt") as given:
        matching = subprocess.Popen(command + options, stdin=given, stdout=subprocess.PIPE)
    size = int(subprocess.check_output(["wc", "-c"], stdin=matching.stdout))
    assert matching.wait() == 0
    user, system, peak = map(float, Path("usage").read_text().split())
    assert peak < megabytes * 1024, f"{peak} KB"
    return user + system, size


words = run(f"invent {word_count}").stdout.split()
rated = "".join(f"{word};{number % 101}\n" for number, word in enumerate(words))
run("pack - -o words.xwd", rated)
rng = random.Random(1)
blanks = ["?" * length for length in range(3, 16)] * set_count
slots = ["".join("?" if rng.random() < 0.25 else letter for letter in word)
         for word in rng.choices([word for word in words if len(word) > 6], k=slot_count)]
both = blanks + slots
orders = {"first": both, "last": slots + blanks, "scattered": rng.sample(both, len(both))}

for options in [[], ["--scores"]]:
    apart, whole_size = map(sum, zip(match(blanks, options), match(slots, options)))
    for order, patterns in orders.items():
        together, size = match(patterns, options)
        print(f"blanks {order} {options}: {together:.1f} s together, {apart:.1f} s apart", flush=True)
        assert size == whole_size and together < 2.5 * apart
