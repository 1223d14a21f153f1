#!/usr/bin/env python3
"""Breaks the old module in a copy of the built program, and checks that no table gets out."""
import os
import pathlib
import shutil
import subprocess

TABLE = ",a,b,T\nx,2,10,12\ny,20,30,50\nT,22,40,62\n"

program = shutil.copy(os.environ["PROGRAM"], ".")
foreign = shutil.copytree(os.environ["PROGRAM"] + ".foreign", program + ".foreign", symlinks=True)
[module] = pathlib.Path(foreign).glob("*/project/rectangle_rule.py")
original = module.read_text()

# Otherwise Python would run the bytecode of the original.
shutil.rmtree(module.parent / "__pycache__")


def check(function, body, reason):
    module.write_text(f"{original}\nimport os, sys\ndef {function}(*_): {body}\n")
    for command in ["release", "audit"]:
        outcome = subprocess.run([program, command], input=TABLE, capture_output=True, text=True)
        assert outcome.returncode == 3 and outcome.stdout == "", (function, body, outcome)
        assert outcome.stderr.endswith(f"withhold: the Python module failed: {reason}\n"), outcome


for function in ["flag_sensitive", "hide_rectangles"]:
    check(function, "raise ValueError('broken')", "ValueError: broken")
    check(function, "return [(2, 0)]", "it named a cell outside the table")
    for body in ["sys.exit(0)", "os._exit(0)", "return [(-1, 0)]"]:
        check(function, body, "it stopped, or its answer wasn't a list of cells")

# Nor may what Python prints reach standard output.
check("flag_sensitive", "print(2, flush=True); return []",
      "it didn't flag every count below the threshold")
