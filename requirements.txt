# files: legacy/rectangle_rule.py
