#!/usr/bin/env python3
"""Has $PROGRAM pack, list, match and fill from half a million words with scores."""
import random
import re
import struct
import zlib
from pathlib import Path

from helpers import run

DAILY = (Path(__file__).parent / "../examples/daily.txt").read_text()


def pack(lines, name, **settings):
    # Half a million lines should take about a tenth of a second on an idle machine.
    run(f"pack - -o {name}", "\n".join(lines), seconds=5, **settings)
    return Path(name).read_bytes()


def check_file(scores, rng):
    lines = [f"{word};{score}" for word, score in scores.items()]
    file = pack(lines, "rated.xwd")
    assert len(file) <= 3_000_000

    # It has the automaton of the words alone, so scores leave it minimal.
    plain = pack(scores, "plain.xwd")
    body = b"XWD2" + plain[4:-4] + bytes(scores.values())
    assert file == body + struct.pack("<I", zlib.crc32(body))
    assert pack([f"{word};50" for word in scores], "other.xwd") == plain

    # Corrections win over earlier lines, which have no scores or other ones.
    earlier = [f"{word.upper()} ; {rng.randint(0, 100)}\r" for word in scores]
    rng.shuffle(lines)
    corrected = [*scores, *earlier, *(line.removesuffix(";50") for line in lines)]
    assert pack(corrected, "other.xwd") == file
    assert pack(corrected, "other.xwd", STET_CORES="1") == file


def check_answers(scores, floor, rng):
    kept = "".join(f"{word};{score}\n" for word, score in scores.items() if score >= floor)
    assert run(f"list rated.xwd --scores --min-score {floor}").stdout == kept

    patterns = ["." * length for length in (2, 7, 8, 12, 17)]
    patterns += ["".join(rng.choice([letter, "."]) for letter in word)
                 for word in rng.sample(list(scores), 20)]
    found = [re.findall(rf"^{pattern};\d+$", kept, re.MULTILINE) for pattern in patterns]
    command = f"match rated.xwd --scores --min-score {floor} {' '.join(patterns)}"
    assert run(command).stdout.splitlines() == [
        " ".join([pattern + ":", *words]) for pattern, words in zip(patterns, found)]
    assert run(command + " --count").stdout.splitlines() == [
        f"{pattern}: {len(words)}" for pattern, words in zip(patterns, found)]


def fill_daily(scores, options):
    """Returns the scores of the grid's entries, and what was written to standard error."""
    done = run(f"fill rated.xwd - --scores {options}", DAILY)
    grid, listed = done.stdout.split("\n\n")
    assert re.fullmatch(DAILY.replace(".", "[a-z]"), grid + "\n")

    rows = grid.split()
    entries = re.findall("[a-z]{2,}", " ".join(rows + ["".join(column) for column in zip(*rows)]))
    assert len(set(entries)) == 80
    assert sorted(listed.split()[2::3]) == sorted(f"{word};{scores[word]}" for word in entries)
    return [scores[word] for word in entries], done.stderr


def check_fills(scores):
    favored, _ = fill_daily(scores, "")
    assert sum(favored) >= 70 * len(favored)

    floored, _ = fill_daily(scores, "--min-score 75")
    assert min(floored) >= 75

    best, report = fill_daily(scores, "--best")
    assert min(best) >= 80 and report.startswith(f"the weakest score is {min(best)}, ")


def main():
    rng = random.Random(1)
    scores = {word: rng.randint(0, 100) for word in run("invent 500000").stdout.split()}
    check_file(scores, rng)
    for floor in [0, 60, 100]:
        check_answers(scores, floor, rng)
    check_fills(scores)


main()
