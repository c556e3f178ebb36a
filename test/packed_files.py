#!/usr/bin/env python3
"""Reads the files that $PROGRAM packs, with a reader that's written from the format's description.

It shares no code with the program, so a mistake that's in both the packer and the walk shows here.
"""
import random
import string
import struct
import zlib
from collections import defaultdict
from itertools import combinations, islice, product
from pathlib import Path

from helpers import run


def read_states(file):
    """Returns each state's (letter, ends_word, target) arcs by its offset, and the word count."""
    magic, end = struct.unpack("<4sQ", file[:12])
    word_count, checksum = struct.unpack("<II", file[12 + end:])
    assert magic == b"XWD1" and checksum == zlib.crc32(file[:-4])

    states, arcs, state, at = {end: ()}, [], 0, 0
    while at < end:
        bits = int.from_bytes(file[12 + at:20 + at], "little")
        extra = 0
        while extra < 7 and not bits >> (7 + extra) & 1:
            extra += 1
        address = bits >> (8 + extra) & (1 << 7 * extra) - 1
        at += 1 + extra
        target = end - address // 2 if address % 2 else at + address // 2
        arcs.append((string.ascii_lowercase[bits & 31], bool(bits & 0x20), target))
        if bits & 0x40:
            states[state], arcs, state = tuple(arcs), [], at
    return states, word_count


def words_in(states):
    words, branches = [], [("", 0)]
    while branches:
        prefix, state = branches.pop()
        for letter, ends_word, target in states[state]:
            if ends_word:
                words.append(prefix + letter)
            branches.append((prefix + letter, target))
    return sorted(words)


def check_file(words):
    states, word_count = read_states(Path("words.xwd").read_bytes())
    assert words_in(states) == words and word_count == len(words)

    # If two states had the same endings, the last such pair would have the very same arcs.
    assert len(set(states.values())) == len(states)
    arcs = [arc for state in states.values() for arc in state]
    assert {0} | {target for _, _, target in arcs} == states.keys()
    assert all(ends_word or states[target] for _, ends_word, target in arcs)


def check_matches(words, rng):
    having = defaultdict(set)
    for word in words:
        having[len(word)].add(word)
        for at, letter in enumerate(word):
            having[len(word), at, letter].add(word)

    patterns, lines, counts = [], [], []
    for word in rng.choices(words, k=3000):
        known = rng.uniform(0.3, 1)
        pattern = "".join(letter if rng.random() < known else "?" for letter in word)
        if rng.random() < 0.1:
            pattern = pattern[1:] + rng.choice(string.ascii_lowercase)

        clues = [having[len(word), at, own] for at, own in enumerate(pattern) if own != "?"]
        found = sorted(set.intersection(*sorted([having[len(word)], *clues], key=len)))
        patterns.append(pattern)
        lines.append(" ".join([pattern + ":", *found]))
        counts.append(f"{pattern}: {len(found)}")

    given = "\n".join(patterns)
    assert run("match words.xwd", given).stdout.splitlines() == lines
    assert run("match words.xwd --count", given).stdout.splitlines() == counts

    # A pattern that's alone has its letters tested by the walk, and not by a sieve.
    for pattern, line in zip(patterns[:30], lines):
        assert run(f"match words.xwd {pattern}").stdout == line + "\n"


def word_lists(rng):
    def spell(letters, shortest, longest):
        return "".join(rng.choices(letters, k=rng.randint(shortest, longest)))

    yield run("invent 500000 --seed 3").stdout.split()

    # States with all 26 letters, which are too long to read in one step.
    yield [spell(string.ascii_lowercase, 1, 5) for _ in range(150_000)]

    # The same sets of endings at every depth, in drafts that are far apart.
    endings = [[spell("aez", 1, 4) for _ in range(rng.randint(1, 6))] for _ in range(40)]
    stems = [spell("abcdefghijklm", 3, 7) for _ in range(20_000)]
    stems += [*"nopqrstuvwx", "ya", "yb"]
    yield [stem + ending for stem in stems for ending in rng.choice(endings)]

    # Long words in one group, which begin alike for longer than a sort key or a vector.
    yield ["zz" * rng.randint(1, 20) + spell("az", 0, 12) for _ in range(20_000)]

    # Half a million words such as badokiling, whose stems all lead to states that are nearly alike.
    # Each has the same six endings, after consonants whose places in the alphabet have one sum.
    consonants = "bcdfghjklmnprstvwxyz"
    choices = [own for own in combinations(consonants, 6) if sum(map(ord, own)) == 6 * ord("n")]
    stems = map("".join, product("bdklmnrst", "aeiou", repeat=3))
    yield [stem + consonant + ending
           for stem in islice(stems, 83_333)
           for consonant, ending in zip(rng.sample(rng.choice(choices), 6),
                                        ["al", "ed", "ic", "ing", "or", "ust"])]


def main():
    rng = random.Random(1)
    for given in word_lists(rng):
        rng.shuffle(given)

        # The spec allows seconds, and each of these should take about a tenth of one.
        run("pack - -o words.xwd", "\n".join(given), seconds=5)
        words = sorted(set(given))
        check_file(words)
        check_matches(words, rng)


main()
