#!/usr/bin/env python3
"""Releases large invented tables, and attacks the output with code that the program doesn't share."""
import collections
import csv
import os
import random
import shlex
import subprocess


def run(arguments, text=None, exit_code=0, seconds=None):
    command = [os.environ["PROGRAM"], *shlex.split(arguments)]
    outcome = subprocess.run(command, input=text, stdout=subprocess.PIPE, text=True, timeout=seconds)
    assert outcome.returncode == exit_code, f"{arguments} exited with {outcome.returncode}"
    return outcome.stdout


def units_around(blanks, cell, start, finish, limit):
    """How many single units, up to `limit`, can go from one end of `cell` to the other."""
    room = collections.defaultdict(dict)
    for (tail, head), count in blanks.items():
        if (tail, head) != cell:
            room[tail][head], room[head][tail] = limit, count

    for units in range(limit):
        previous, queue = {start: None}, collections.deque([start])
        while queue and finish not in previous:
            node = queue.popleft()
            for other, left in room[node].items():
                if left > 0 and other not in previous:
                    previous[other] = node
                    queue.append(other)
        if finish not in previous:
            return units

        node = finish
        while node != start:
            room[previous[node]][node] -= 1
            room[node][previous[node]] += 1
            node = previous[node]
    return limit


def attack(table, required_range, threshold, more_options="", kept=()):
    """Releases a table, checks that it's safe, and returns the totals that were hidden."""
    original = list(csv.reader(table.splitlines()))
    options = f"--range {required_range} --threshold {threshold} {more_options}"
    options += "".join(f" --keep-row {shlex.quote(label)}" for label in kept)
    released = csv.reader(run(f"release {options}", table).splitlines())

    # A blank is an edge, in the direction that raises it. Flow enters a row by its total, and
    # leaves a column by its total.
    blanks, hidden_totals = {}, []
    for row, lines in enumerate(zip(original, released, strict=True)):
        for column, (before, after) in enumerate(zip(*lines, strict=True)):
            is_number = row > 0 and column > 0
            if is_number and after == "S":
                assert lines[0][0] not in kept, f"{row}, {column} is in a kept row"
                in_last_row, in_last_column = row == len(original) - 1, column == len(lines[0]) - 1
                ends = f"row {row}", f"column {column}"
                blanks[ends if in_last_row == in_last_column else ends[::-1]] = int(before)
                if in_last_row or in_last_column:
                    hidden_totals.append(int(before))
            else:
                assert after == before, f"{row}, {column} changed"
                assert not (is_number and 1 <= int(before) < threshold), f"{row}, {column} is shown"

    sensitive = {cell: count for cell, count in blanks.items() if 1 <= count < threshold}
    assert sensitive
    for cell, count in sensitive.items():
        tail, head = cell
        down = units_around(blanks, cell, tail, head, count)
        up = units_around(blanks, cell, head, tail, max(required_range, threshold))
        assert down + up >= required_range, f"{cell} is exposed"
        assert count + up >= threshold, f"{cell} is known to be small"
    return hidden_totals


def check(rows, columns, required_range, threshold=6):
    assert attack(run(f"invent --rows {rows} --columns {columns}"), required_range, threshold) == []


def check_tiny_areas(rows, columns, areas, extra_totals, required_range=5, threshold=6):
    header, *lines, _ = run(f"invent --rows {rows} --columns {columns}").splitlines()
    counts = [[int(field) for field in line.split(",")[1:-1]] for line in lines]
    rng = random.Random(1)
    for _ in range(areas):
        people = rng.choices(range(columns), k=rng.randint(1, 5))
        counts.insert(rng.randrange(rows), [people.count(column) for column in range(columns)])
    counts.append([sum(column) for column in zip(*counts)])
    table = "\n".join([header, *(",".join(map(str, ["x", *row, sum(row)])) for row in counts)])

    hidden_totals = attack(table, required_range, threshold, "--hide-totals")
    assert len(hidden_totals) == areas + extra_totals, hidden_totals


def check_kept_rows(rows, columns, required_range, more_options="", threshold=6):
    """Keeps every row that has no small count, and returns the totals that were hidden."""
    table = run(f"invent --rows {rows} --columns {columns}")
    lines = list(csv.reader(table.splitlines()))[1:-1]
    kept = [label for label, *counts in lines if not any(1 <= int(n) < threshold for n in counts)]
    assert kept
    return attack(table, required_range, threshold, more_options, kept)


def check_refused(rows, columns, required_range, threshold):
    table = run(f"invent --rows {rows} --columns {columns}")

    # No cell can exceed its row's total, so nothing can protect a small count in a small row.
    lines = [[int(field) for field in line.split(",")[1:]] for line in table.splitlines()[1:-1]]
    assert any(
        total < max(required_range, threshold) and 1 <= count < threshold
        for *counts, total in lines
        for count in counts
    )

    options = f"--range {required_range} --threshold {threshold}"
    assert run(f"release {options}", table, exit_code=1, seconds=30) == ""


check(rows=67, columns=20, required_range=20)
check(rows=100, columns=100, required_range=5)
check(rows=600, columns=20, required_range=5)
check(rows=200, columns=12, required_range=1, threshold=20)
check(rows=30, columns=30, required_range=150, threshold=20)
check_tiny_areas(rows=67, columns=20, areas=1, extra_totals=1)
check_tiny_areas(rows=600, columns=20, areas=36, extra_totals=0)
assert check_kept_rows(rows=600, columns=20, required_range=5) == []
assert check_kept_rows(rows=67, columns=12, required_range=400, more_options="--hide-totals")
check_refused(rows=30, columns=12, required_range=150, threshold=20)
check_refused(rows=2400, columns=20, required_range=1000, threshold=6)
check_refused(rows=2400, columns=20, required_range=5, threshold=1000)

# Unlike `release`, `audit` runs both methods on a table that its totals rule out.
table = run("invent --rows 30 --columns 12")
assert ",exposed\n" in run("audit --range 150 --threshold 20", table, exit_code=1)
