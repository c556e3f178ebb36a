"""Times builds of crossfill on a setter's heavy day, and checks that their answers agree.

    python3 bench/heavy_day.py FOLDER PROGRAM... [--only WORD] [--runs N] [--each]

The inputs are made in FOLDER the first time, by the first program. The first answer to each job is
recorded there too, so a slow old build only has to run once.
"""
import argparse
import hashlib
import os
import random
import subprocess
import sys
import time
from pathlib import Path

# The side, the number of slots, how many long words are written in, and the list to fill it from.
GRIDS = [
    (15, 78, 0, "500k"), (15, 76, 2, "500k"), (15, 74, 0, "500k"), (15, 72, 4, "500k"),
    (15, 70, 0, "500k"), (15, 68, 2, "500k"), (15, 66, 0, "500k"), (15, 76, 3, "500k"),
    (15, 78, 0, "100k"), (15, 78, 2, "100k"), (15, 76, 4, "100k"), (15, 74, 0, "100k"),
    (15, 74, 2, "100k"), (15, 72, 0, "100k"), (15, 76, 3, "100k"),
    (21, 140, 0, "500k"), (21, 142, 4, "500k"), (21, 144, 0, "100k"),
    (15, 44, 0, "500k"), (15, 58, 0, "100k"),
]


def slots(side, blocks):
    """Returns every run of open squares, across and then down."""
    lines = [[(y, x) for x in range(side)] for y in range(side)]
    lines += [[(y, x) for y in range(side)] for x in range(side)]
    runs = []
    for line in lines:
        runs.append([])
        for square in line:
            if square in blocks:
                runs.append([])
            else:
                runs[-1].append(square)
    return [run for run in runs if run]


def symmetric_blocks(rng, side, slot_count):
    """Moves blocks about until there are that many slots, and no more long ones than is usual."""
    def cost(blocks):
        runs = slots(side, blocks)
        if any(len(run) < 3 for run in runs):
            return float("inf")
        too_long = sum(max(len(run) - 8, 0) + 9 * (len(run) > 15) for run in runs)
        usual = side + 5 + 3 * max(66 - slot_count, 0)
        threes = sum(len(run) == 3 for run in runs)
        return (6 * abs(len(runs) - slot_count) + max(too_long - usual, 0)
                + max(threes - slot_count // 4, 0) + max(len(blocks) - side * side * 0.18, 0))

    while True:
        blocks = set()
        now = cost(blocks)
        for _ in range(20_000):
            y, x = rng.randrange(side), rng.randrange(side)
            moved = blocks ^ {(y, x), (side - 1 - y, side - 1 - x)}
            then = cost(moved)
            if then <= now + rng.expovariate(0.5):
                blocks, now = moved, then
            if now == 0:
                return blocks


def make_grid(rng, side, slot_count, written, words):
    blocks = symmetric_blocks(rng, side, slot_count)
    letters, taken = {}, set()
    for run in sorted(slots(side, blocks), key=len, reverse=True):
        if written > 0 and taken.isdisjoint(run):
            letters.update(zip(run, rng.choice([w for w in words if len(w) == len(run)])))
            taken.update((y + dy, x + dx) for y, x in run for dy in (-1, 0, 1) for dx in (-1, 0, 1))
            written -= 1
    rows = [["#" if (y, x) in blocks else letters.get((y, x), ".") for x in range(side)]
            for y in range(side)]
    return ["".join(row) for row in rows]


def make_pattern(rng, by_length):
    word = rng.choice(by_length[rng.randint(3, 15)])
    known = rng.sample(range(len(word)), max(1, round(len(word) * rng.uniform(0.1, 0.5))))
    return "".join(letter if at in known else "?" for at, letter in enumerate(word))


def make_inputs(program):
    def save(name, lines):
        Path(name).write_text("".join(line + "\n" for line in lines))

    rng = random.Random(1)
    lists = {"5m": subprocess.check_output([program, "invent", "5000000"], text=True).split(),
             "500k": subprocess.check_output([program, "invent", "500000"], text=True).split()}
    lists["100k"] = sorted(rng.sample(lists["500k"], 100_000))
    for name, words in lists.items():
        save(f"{name}-sorted.txt", words)
        save(f"{name}-shuffled.txt", rng.sample(words, len(words)))
        subprocess.check_call([program, "pack", f"{name}-sorted.txt", "-o", f"{name}.xwd"])

    by_length = {n: [w for w in lists["500k"] if len(w) == n] for n in range(3, 16)}
    save("patterns.txt", [make_pattern(rng, by_length) for _ in range(20_000)])
    for number, (side, slot_count, written, name) in enumerate(GRIDS):
        # A setter wouldn't keep long words that rule out a fill before any word is tried.
        fill = [program, "fill", f"{name}.xwd", f"grid{number}.txt", "--budget", "0"]
        while subprocess.run(fill, capture_output=True).returncode != 3:
            save(f"grid{number}.txt", make_grid(rng, side, slot_count, written, lists[name]))

    save("tiny.txt", ["cat", "cot", "dog"])
    save("square.txt", ["." * 8] * 8)
    save("long.txt", ["".join(rng.choices("ab", k=rng.randint(30, 300))) for _ in range(20_000)])
    save("long-patterns.txt", ["?" * rng.randint(29, 299) + "a" for _ in range(100)])
    save("long-grid.txt", ["." * 40] + ["." + "#" * 39] * 39)
    for name in ["tiny", "long"]:
        subprocess.check_call([program, "pack", f"{name}.txt", "-o", f"{name}.xwd"])
    save("made", [])


def jobs():
    """Yields each job's group, its arguments, and the file for its standard input."""
    for size, times in [("500k", 10), ("5m", 1)]:
        for order in ["sorted", "shuffled"]:
            for _ in range(times):
                yield f"pack {size} {order}", f"pack {size}-{order}.txt -o out.xwd", os.devnull
    yield "match words", "match 500k.xwd", "patterns.txt"
    yield "match counts", "match 500k.xwd --count", "patterns.txt"
    for number, grid in enumerate(GRIDS):
        group = "fill usual" if grid[1] >= 66 else f"fill open {grid[3]}"
        yield group, f"fill {grid[3]}.xwd grid{number}.txt", os.devnull

    # These aren't in the day's work. They show what tuning costs tiny and unusual inputs.
    yield "other tiny", "pack tiny.txt -o out.xwd", os.devnull
    yield "other tiny", "match tiny.xwd c?t", os.devnull
    yield "other one pattern", "match 500k.xwd st?t", os.devnull
    yield "other list", "list 500k.xwd", os.devnull
    yield "other open square", "fill 500k.xwd square.txt", os.devnull
    yield "other long words", "pack long.txt -o out.xwd", os.devnull
    yield "other long words", "match long.xwd", "long-patterns.txt"
    yield "other long words", "fill long.xwd long-grid.txt", os.devnull


def run(program, arguments, input_name):
    """Returns the job's seconds, its peak memory in MB, its exit code and a hash of all it wrote."""
    Path("out.xwd").unlink(missing_ok=True)
    command = ["/usr/bin/time", "-q", "-f", "%M", "-o", "peak", program, *arguments.split()]
    with open(input_name) as given, open("stdout", "w") as out, open("stderr", "w") as error:
        start = time.perf_counter()
        code = subprocess.call(command, stdin=given, stdout=out, stderr=error)
        seconds = time.perf_counter() - start

    written = hashlib.sha256()
    for name in filter(os.path.exists, ["stdout", "stderr", "out.xwd"]):
        written.update(Path(name).read_bytes())
    return seconds, int(Path("peak").read_text()) / 1024, code, written.hexdigest()


def main():
    parser = argparse.ArgumentParser(description=__doc__)
    parser.add_argument("folder", type=Path)
    parser.add_argument("programs", nargs="+", type=os.path.abspath)
    parser.add_argument("--only", default="", help="run just the groups with this in their name")
    parser.add_argument("--runs", type=int, default=1, help="take the best of this many runs")
    parser.add_argument("--each", action="store_true", help="print every job, as well as its group")
    options = parser.parse_args()

    options.folder.mkdir(exist_ok=True)
    os.chdir(options.folder)
    if not Path("made").exists():
        make_inputs(options.programs[0])

    for program in options.programs:
        totals = {}
        for group, arguments, input_name in jobs():
            if options.only not in group:
                continue
            results = [run(program, arguments, input_name) for _ in range(options.runs)]
            recorded = Path("answer " + arguments)
            for _, _, code, written in results:
                if not recorded.exists():
                    recorded.write_text(f"{code} {written}")
                if recorded.read_text() != f"{code} {written}":
                    sys.exit(f"{program} {arguments}: the answer has changed")

            seconds, peak, code, _ = min(results)
            if options.each:
                print(f"  {arguments:40} {seconds:8.3f} s {peak:6.1f} MB  exit {code}", flush=True)
            before = totals.get(group, (0, 0))
            totals[group] = (before[0] + seconds, max(before[1], peak))

        print(program)
        for group, (seconds, peak) in totals.items():
            print(f"  {group:40} {seconds:8.3f} s {peak:6.1f} MB")


main()
