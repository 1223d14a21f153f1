#!/bin/sh
# Runs test/national.py with all 50,000 small areas, which takes minutes. Run `stet build` first.
cd "$(dirname "$0")/.." && PROGRAM=${PROGRAM:-tmp/main} exec test/national.py 50000
