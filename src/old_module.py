"""The Python side of old_module.stet."""
import rectangle_rule
from stet import Place


def flag_sensitive(counts, threshold):
    return [Place(*cell) for cell in rectangle_rule.flag_sensitive(counts, threshold)]


def hide_rectangles(counts, sensitive, required_range):
    cells = [(place.row, place.column) for place in sensitive]
    return [Place(*cell) for cell in rectangle_rule.hide_rectangles(counts, cells, required_range)]
