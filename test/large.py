#!/usr/bin/env python3
"""Releases large invented tables, and attacks the output with code that the program doesn't share."""
import collections
import csv
import os
import subprocess


def run(arguments, text=None, exit_code=0, seconds=None):
    command = [os.environ["PROGRAM"], *arguments.split()]
    outcome = subprocess.run(command, input=text, stdout=subprocess.PIPE, text=True, timeout=seconds)
    assert outcome.returncode == exit_code, f"{arguments} exited with {outcome.returncode}"
    return outcome.stdout


def units_around(blanks, cell, start, finish, limit):
    """How many single units, up to `limit`, can go from one end of `cell` to the other."""
    room = collections.defaultdict(dict)
    for (row, column), count in blanks.items():
        if (row, column) != cell:
            room[row][column], room[column][row] = limit, count

    for units in range(limit):
        previous, queue = {start: None}, collections.deque([start])
        while queue and finish not in previous:
            node = queue.popleft()
            for other, left in room[node].items():
                if left > 0 and other not in previous:
                    previous[other] = node
                    queue.append(other)
        if finish not in previous:
            return units

        node = finish
        while node != start:
            room[previous[node]][node] -= 1
            room[node][previous[node]] += 1
            node = previous[node]
    return limit


def check(rows, columns, required_range, threshold=6):
    table = run(f"invent --rows {rows} --columns {columns}")
    original = csv.reader(table.splitlines())
    options = f"--range {required_range} --threshold {threshold}"
    released = csv.reader(run(f"release {options}", table).splitlines())

    blanks = {}
    for row, lines in enumerate(zip(original, released, strict=True)):
        for column, (before, after) in enumerate(zip(*lines, strict=True)):
            is_count = 1 <= row <= rows and 1 <= column <= columns
            if is_count and after == "S":
                blanks[f"row {row}", f"column {column}"] = int(before)
            else:
                assert after == before, f"{row}, {column} changed"
                assert not (is_count and 1 <= int(before) < threshold), f"{row}, {column} is shown"

    sensitive = {cell: count for cell, count in blanks.items() if 1 <= count < threshold}
    assert sensitive
    for cell, count in sensitive.items():
        row, column = cell
        down = units_around(blanks, cell, row, column, count)
        up = units_around(blanks, cell, column, row, max(required_range, threshold))
        assert down + up >= required_range, f"{cell} is exposed"
        assert count + up >= threshold, f"{cell} is known to be small"


def check_refused(rows, columns, required_range, threshold):
    table = run(f"invent --rows {rows} --columns {columns}")

    # No cell can exceed its row's total, so nothing can protect a small count in a small row.
    lines = [[int(field) for field in line.split(",")[1:]] for line in table.splitlines()[1:-1]]
    assert any(
        total < max(required_range, threshold) and 1 <= count < threshold
        for *counts, total in lines
        for count in counts
    )

    options = f"--range {required_range} --threshold {threshold}"
    assert run(f"release {options}", table, exit_code=1, seconds=30) == ""


check(rows=67, columns=20, required_range=20)
check(rows=100, columns=100, required_range=5)
check(rows=600, columns=20, required_range=5)
check(rows=200, columns=12, required_range=1, threshold=20)
check(rows=30, columns=30, required_range=150, threshold=20)
check_refused(rows=30, columns=12, required_range=150, threshold=20)
check_refused(rows=2400, columns=20, required_range=1000, threshold=6)
check_refused(rows=2400, columns=20, required_range=5, threshold=1000)

# Unlike `release`, `audit` runs both methods on a table that its totals rule out.
table = run("invent --rows 30 --columns 12")
assert ",exposed\n" in run("audit --range 150 --threshold 20", table, exit_code=1)
