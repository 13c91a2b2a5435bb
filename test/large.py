#!/usr/bin/env python3
# Runs pictures of real and of extreme sizes through the built program, whose vector code and
# threads the other tests don't run, and checks every rule on the bytes that it prints.
import random

from helpers import writers
from helpers.program import run
from helpers.rules import check_row


def png(width, height):
    """Slanting stripes of many lengths and colors."""
    rng = random.Random(1)
    lines = writers.stripes(rng, width, height, lambda: rng.randbytes(3), 1 + width // 40)
    return writers.rgb_png(lines, level=1)


def check(picture, width, rows, colors, spare_per_cell, size_options=None, fill=0):
    """Each row has `width` columns, of which the last `fill` are spaces after its reset."""
    least = rows * (width + (9 if colors == "16" else 14))
    budget = least + int(spare_per_cell * rows * (width - fill))
    options = f"{size_options or f'-w {width}'} -c {colors}"
    assert run(f"{options} -b {least - 1}", picture).least_budget() == least

    done = run(f"{options} -b {budget}", picture)
    lines = done.page(budget)
    assert len(lines) == rows and len(done.output) >= 0.95 * budget, (options, len(done.output))
    for line in lines:
        assert line.endswith("m" + " " * fill)
        check_row(line[: len(line) - fill], width - fill)


photograph = png(6000, 4000)
for colors in ["16", "256", "true"]:
    for spare_per_cell in [0, 0.1, 2]:
        check(photograph, 80, 27, colors, spare_per_cell)
check(photograph, 400, 133, "true", 2)
check(png(20000, 1), 65535, 2, "256", 0.01)
check(png(2, 20000), 2, 10000, "true", 2)
check(b"P2 1 2 255 0 0", 1000, 1000, "256", 0)  # The most cells. Being flat, they take one search.

check(png(600, 900), 32, 24, "256", 2, "--height 24")
check(photograph, 73, 24, "true", 2, "--height 24")
check(photograph, 80, 24, "true", 2, "-w 80 --height 24", fill=7)
check(photograph, 62500, 16, "true", 2, "-w 62500 --height 16", fill=62451)
check(png(20, 40000), 2, 2000, "true", 2, "--height 2999")
check(b"P5 1 131070 255 " + bytes(131070), 1, 65535, "256", 0, "--height 65535")
check(b"P5 1 131070 255 " + bytes(131070), 15, 65535, "256", 0, "-w 15 --height 65535", fill=14)

# The header is enough to refuse a budget. This map's pixels would take 10 GB, and they're left out
# so that any attempt to read them shows.
huge_map = writers.png(60000, 60000, 1, 0, b"")
assert run("-b 2k", huge_map).least_budget() == 3760

# It's enough to refuse a drawing, too. The second has the most cells that can be asked for, and the
# JPEG, whose scan is cut short, is only tall once it's upright.
sideways = writers.jpeg(40, 1, (1, 1), writers.SEQUENTIAL)[:-40] + b"\xff\xd9"
for picture, width, rows in [
    (writers.png(1, 60000, 8, 0, b""), 80, 2_400_000),
    (writers.png(1, 2**31 - 1, 8, 0, b""), 65535, (65535 * (2**31 - 1) + 1) // 2),
    (writers.oriented(sideways, 6), 200, 6300),
]:
    for budget in ["0", "1G", str(2**63 - 1)]:
        message = run(f"-w {width} -b {budget}", picture).refusal(2)
        assert f"too large: at width {width} it has {width * rows} cells" in message, message

# And to refuse a height, which comes first. Upright, the JPEG is 5 by 315 pixels.
for picture, height, rows in [
    (writers.png(1, 131071, 8, 0, b""), 65535, 65536),
    (writers.png(1, 2**31 - 1, 8, 0, b""), 65535, 2**30),
    (writers.oriented(sideways, 6), 31, 32),
]:
    message = run(f"-w 65535 --height {height} -b 0", picture).refusal(2)
    assert message.endswith(f"it has {rows} rows, and --height is {height}"), message
