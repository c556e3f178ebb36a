#!/usr/bin/env python3
"""Gives the built program, $PROGRAM, wide and narrow patterns in one run of match, and expects it to
take about as long as they do apart."""
import os
import random
import subprocess
import zlib
from pathlib import Path

PROGRAM = os.environ["PROGRAM"]


def match(patterns):
    """Returns the run's seconds on all cores, which a busy machine changes least, and a checksum."""
    Path("patterns.txt").write_text("\n".join(patterns))
    with open("patterns.txt") as given:
        run = subprocess.Popen([PROGRAM, "match", "words.xwd"], stdin=given, stdout=subprocess.PIPE)
    checksum = 0
    while piece := run.stdout.read(1 << 20):
        checksum = zlib.crc32(piece, checksum)
    _, status, usage = os.wait4(run.pid, 0)
    assert status == 0
    return usage.ru_utime + usage.ru_stime, checksum


words = subprocess.check_output([PROGRAM, "invent", "500000"], text=True)
subprocess.run([PROGRAM, "pack", "-", "-o", "words.xwd"], input=words, text=True, check=True)
rng = random.Random(1)
blanks = ["?" * length for length in range(3, 16)] * 200
slots = ["".join("?" if rng.random() < 0.25 else letter for letter in word)
         for word in rng.choices([word for word in words.split() if len(word) > 6], k=1_000_000)]

apart = match(blanks)[0] + match(slots)[0]
together = match(blanks + slots)[0]
assert together < 2 * apart, f"{together:.1f} s together, and {apart:.1f} s apart"
