#!/usr/bin/env python3
"""Has $PROGRAM fill grids that are known to have a fill, from a list of the real size.

Each grid starts as random letters, whose entries are added to the list. Other words seldom fit
with those, so a search that dropped one of them would call the grid impossible.
"""
import random
import re
import string

from helpers import run

SHAPES = [
    "/".join(["." * 7] * 7),
    "/".join(["." * 10] * 6),
    "#......#/......../......../......../......../......../#......#",
    "....#..../....#..../........./##.....##/........./....#..../....#....",
]


def entries(rows):
    lines = rows + ["".join(column) for column in zip(*rows)]
    return [entry for line in lines for entry in line.split("#") if len(entry) >= 2]


def plant(rng, shape):
    while True:
        rows = re.sub(r"\.", lambda _: rng.choice(string.ascii_lowercase), shape).split("/")
        if len(set(entries(rows))) == len(entries(rows)):
            return rows


def main():
    rng = random.Random(1)
    planted = [plant(rng, shape) for shape in SHAPES for _ in range(40)]
    words = set(run("invent 300000").stdout.split())
    words.update(entry for rows in planted for entry in entries(rows))
    run("pack - -o words.xwd", "\n".join(sorted(words)))

    for rows in planted:
        # With a fifth of the letters given, some slots start with too many candidates to keep. With
        # far fewer, the open grids take more than a million tries.
        text = "\n".join(rows)
        squares = [at for at, symbol in enumerate(text) if symbol.isalpha()]
        blanks = set(rng.sample(squares, len(squares) * 4 // 5))
        puzzle = "".join("." if at in blanks else symbol for at, symbol in enumerate(text))
        filled = run("fill words.xwd - --budget 1000000", puzzle).stdout

        assert re.fullmatch(puzzle.replace(".", "[a-z]") + "\n", filled), puzzle
        found = entries(filled.split())
        assert len(set(found)) == len(found) and words.issuperset(found), puzzle


main()
