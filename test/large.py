#!/usr/bin/env python3
"""Releases large invented tables, and attacks the output with code that the program doesn't share."""
import collections
import csv
import os
import subprocess


def run(arguments, text=None):
    command = [os.environ["PROGRAM"], *arguments.split()]
    return subprocess.run(command, input=text, stdout=subprocess.PIPE, text=True, check=True).stdout


def units_around(blanks, cell, start, finish, limit):
    """How many single units, up to `limit`, can go from one end of `cell` to the other."""
    room = collections.defaultdict(dict)
    for (row, column), count in blanks.items():
        if (row, column) != cell:
            room[row][column], room[column][row] = limit, count

    for units in range(limit):
        previous, queue = {start: None}, collections.deque([start])
        while queue and finish not in previous:
            node = queue.popleft()
            for other, left in room[node].items():
                if left > 0 and other not in previous:
                    previous[other] = node
                    queue.append(other)
        if finish not in previous:
            return units

        node = finish
        while node != start:
            room[previous[node]][node] -= 1
            room[node][previous[node]] += 1
            node = previous[node]
    return limit


def check(rows, columns, required_range):
    table = run(f"invent --rows {rows} --columns {columns}")
    original = csv.reader(table.splitlines())
    released = csv.reader(run(f"release --range {required_range}", table).splitlines())

    blanks = {}
    for row, lines in enumerate(zip(original, released, strict=True)):
        for column, (before, after) in enumerate(zip(*lines, strict=True)):
            is_count = 1 <= row <= rows and 1 <= column <= columns
            if is_count and after == "S":
                blanks[f"row {row}", f"column {column}"] = int(before)
            else:
                assert after == before, f"{row}, {column} changed"
                assert not (is_count and 1 <= int(before) <= 5), f"{row}, {column} is published"

    sensitive = {cell: count for cell, count in blanks.items() if 1 <= count <= 5}
    assert sensitive
    for cell, count in sensitive.items():
        row, column = cell
        down = units_around(blanks, cell, row, column, count)
        up = units_around(blanks, cell, column, row, required_range)
        assert down + up >= required_range, f"{cell} is exposed"


check(rows=67, columns=20, required_range=20)
check(rows=100, columns=100, required_range=5)
check(rows=600, columns=20, required_range=5)
