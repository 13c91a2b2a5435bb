#!/usr/bin/env python3
# Checks that seven pictures give the very bytes that they always have, on one core and on all. They
# are big enough to be shared among the cores, so this covers the vector code and the threads.
#
# The digests came from a program with no tuning: commit 7c93d53, with the two later changes to
# what's drawn. 2e4a9af never prints a row if one as close was found in fewer bytes, and a55feb8
# gives a tie between two fixed colors to the one whose code may be shorter.
#
# After a change for speed or tidiness, a digest that differs is a bug. Renew them only if a change
# is meant to alter what's drawn, or these pictures. Then:
# 1. Make any such change in src/model too, so that `stet test` still compares the two versions.
# 2. Run `stet build && PROGRAM=tmp/main test/same.py`, which lists the digests that differ.
# 3. Copy those below, and say in the commit why they changed. The three JPEGs that share a digest
#    have the same pixels, so they must still share one.
import hashlib
import random
import zlib

from helpers import writers
from helpers.program import drawing_on_any_cores
from helpers.writers import PROGRESSIVE, SEQUENTIAL, jpeg


def png(width, height, color_type, channels):
    rng = random.Random(1)

    def pick_filter(y):
        return rng.choice([1, 2, 3, 4, 4, 4]) if y % 200 else 0

    lines = writers.filtered_lines(rng, width * channels, height, pick_filter, variety=50000)
    return writers.png(width, height, 8, color_type, zlib.compress(lines))


changed = {}
for name, picture, options, budget, expected in [
    ("gray PNG", png(1501, 1000, 0, 1), "-w 31 -c 16", 1500, "59f4329a4c8aa34c"),
    ("color PNG", png(1501, 1000, 2, 3), "-w 200 -c true", 60000, "48fd6f5f19ba2b5f"),
    ("transparent PNG", png(1501, 1000, 6, 4), "-w 80", 8000, "b5dece1dd9913923"),
    ("sequential JPEG", jpeg(101, 60, (2, 2), SEQUENTIAL), "-w 80", 8000, "938e4f0ebde5ab14"),
    ("restarts", jpeg(101, 60, (2, 2), SEQUENTIAL, 37), "-w 80", 8000, "938e4f0ebde5ab14"),
    ("progressive JPEG", jpeg(101, 60, (2, 2), PROGRESSIVE), "-w 80", 8000, "938e4f0ebde5ab14"),
    ("full color", jpeg(131, 90, (1, 1), SEQUENTIAL), "-w 60 -c true", 9000, "b3f817958c932ca5"),
]:
    found = hashlib.sha256(drawing_on_any_cores(options, budget, picture)).hexdigest()[:16]
    if found != expected:
        changed[name] = found
assert not changed, changed
