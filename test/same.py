#!/usr/bin/env python3
# Checks that the built program, with its vector code and threads, prints the very bytes that the
# plain program from before the tuning does, once it's given the same mends to what's drawn. The
# pictures are big enough to be shared among the cores.
import hashlib
import random
import zlib

from helpers import writers
from helpers.program import drawing_on_any_cores
from helpers.writers import PROGRESSIVE, SEQUENTIAL, jpeg


def png(width, height, color_type, channels):
    rng = random.Random(1)

    def pick_filter(y):
        return rng.choice([1, 2, 3, 4, 4, 4]) if y % 200 else 0

    lines = writers.filtered_lines(rng, width * channels, height, pick_filter, variety=50000)
    return writers.png(width, height, 8, color_type, zlib.compress(lines))


for name, picture, options, budget, expected in [
    ("gray PNG", png(1501, 1000, 0, 1), "-w 31 -c 16", 1500, "59f4329a4c8aa34c"),
    ("color PNG", png(1501, 1000, 2, 3), "-w 200 -c true", 60000, "48fd6f5f19ba2b5f"),
    ("transparent PNG", png(1501, 1000, 6, 4), "-w 80", 8000, "b5dece1dd9913923"),
    ("sequential JPEG", jpeg(101, 60, (2, 2), SEQUENTIAL), "-w 80", 8000, "938e4f0ebde5ab14"),
    ("restarts", jpeg(101, 60, (2, 2), SEQUENTIAL, 37), "-w 80", 8000, "938e4f0ebde5ab14"),
    ("progressive JPEG", jpeg(101, 60, (2, 2), PROGRESSIVE), "-w 80", 8000, "938e4f0ebde5ab14"),
    ("full color", jpeg(131, 90, (1, 1), SEQUENTIAL), "-w 60 -c true", 9000, "b3f817958c932ca5"),
]:
    found = hashlib.sha256(drawing_on_any_cores(options, budget, picture)).hexdigest()[:16]
    assert found == expected, (name, found)
