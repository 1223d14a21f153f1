"""The old way of protecting a table: flag the small counts, and hide a rectangle around each.

A table is a list of rows of counts, without totals. A cell is a (row, column) pair.
"""


def flag_sensitive(table, threshold):
    """Returns the cells that count somebody, but fewer than `threshold`."""
    return [
        (row, column)
        for row, counts in enumerate(table)
        for column, count in enumerate(counts)
        if 0 < count < threshold
    ]


def hide_rectangles(table, sensitive, required_range):
    """Returns the sensitive cells, and the three other corners of a rectangle for each.

    Each rectangle is chosen by itself, with no regard for what is already hidden. If none is wide
    enough the cheapest is used anyway, so the result isn't always safe.
    """
    hidden = set(sensitive)
    for cell in sensitive:
        hidden.update(
            cheapest_corners(table, cell, required_range) or cheapest_corners(table, cell, 0)
        )
    return sorted(hidden)


def cheapest_corners(table, cell, required_range):
    """Returns the three corners with the least sum that give `cell` its range, or [] if none do."""
    row, column = cell
    count = table[row][column]

    # The cell can fall by at most its own count. Its two neighbours have to give it the rest.
    least = required_range - count
    in_row = neighbours(table[row], column, least)
    in_column = neighbours([counts[column] for counts in table], row, least)

    corners, best_cost = [], float("inf")
    for beside, other_column in in_row:
        for below, other_row in in_column:
            if beside + below >= best_cost:
                break
            opposite = table[other_row][other_column]
            cost = beside + below + opposite
            if cost < best_cost and min(beside, below) + min(count, opposite) >= required_range:
                corners = [(row, other_column), (other_row, column), (other_row, other_column)]
                best_cost = cost
    return corners


def neighbours(counts, own_index, least):
    """Returns (count, index) for a line's other counts of `least` or more, smallest first."""
    return sorted(
        (count, index) for index, count in enumerate(counts) if index != own_index and count >= least
    )
