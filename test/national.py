#!/usr/bin/env python3
"""Times releases of tables that cover the whole country. An argument sets the number of small areas.

Machines differ, so each limit is a multiple of what the old module alone takes on the same table.
Only the program's own processor time counts, which leaves out Python's, and any wait for a core.
"""
import os
import pathlib
import random
import resource
import subprocess
import sys
import time

sys.dont_write_bytecode = True
sys.path.insert(0, str(pathlib.Path(__file__).resolve().parent.parent / "legacy"))
import rectangle_rule

# The owner allows 58 s where the old module takes 2 s, and 65 s where it takes 37 s.
COMMUTING_LIMIT = (58 - 2) / 2
SMALL_AREA_LIMIT = (65 - 37) / 37


def written(counts, hidden=()):
    lines = [["Area", *(f"c{column}" for column in range(len(counts[0]))), "Total"]]
    for row, line in enumerate([*counts, [sum(column) for column in zip(*counts)]]):
        fields = ["S" if (row, column) in hidden else count for column, count in enumerate(line)]
        lines.append([f"r{row}" if row < len(counts) else "Total", *fields, sum(line)])
    return "".join(",".join(map(str, line)) + "\n" for line in lines)


def release_in_time(counts, limit):
    started = time.process_time()
    rectangle_rule.hide_rectangles(counts, rectangle_rule.flag_sensitive(counts, 6), 5)
    allowed = limit * (time.process_time() - started)

    command = [os.environ["PROGRAM"], "release"]
    before = resource.getrusage(resource.RUSAGE_CHILDREN).ru_utime
    outcome = subprocess.run(command, input=written(counts), capture_output=True, text=True)
    taken = resource.getrusage(resource.RUSAGE_CHILDREN).ru_utime - before
    assert outcome.returncode == 0, outcome.stderr

    timing = f"{len(counts)} x {len(counts[0])} took {taken:.1f} s, and may take {allowed:.1f} s"
    assert taken <= allowed, timing
    print(timing)
    return outcome.stdout


areas = int(sys.argv[1]) if len(sys.argv) > 1 else 10_000
by_sex = [[1 + i % 100, 40 + i % 23] for i in range(areas)]
blanks = {(row, column) for row in range(areas) if row % 100 < 5 for column in [0, 1]}
assert release_in_time(by_sex, SMALL_AREA_LIMIT) == written(by_sex, blanks)

commuting = [[300 // (1 + (i - j) ** 2) for j in range(1200)] for i in range(1200)]
blanks = {(i, j) for i in range(1200) for j in range(1200) if 8 <= abs(i - j) <= 17}
assert release_in_time(commuting, COMMUTING_LIMIT) == written(commuting, blanks)

# Other tables of those shapes, which need extra blanks too.
rng = random.Random(1)
for columns in [2, 3, 4]:
    largest = rng.randint(100, 300)
    counts = [[rng.randint(0, largest) for _ in range(columns)] for _ in range(5_000)]
    counts = [line for line in counts if sum(line) >= 6]  # A smaller total would be refused.
    release_in_time(counts, SMALL_AREA_LIMIT)
    release_in_time([list(column) for column in zip(*counts)], SMALL_AREA_LIMIT)

# These have no 5s, since the old module is so slow over a 5 among zeros that any time would pass.
for power in [1.5, 2, 3]:
    size = rng.randint(300, 400)
    counts = [
        [int(rng.randint(100, 300) / (1 + abs(i - j) ** power)) for j in range(size)]
        for i in range(size)
    ]
    release_in_time([[6 if n == 5 else n for n in line] for line in counts], COMMUTING_LIMIT)
