#!/usr/bin/env python3
# Gives damaged pictures to the built program, with its vector code and threads. Each has to get
# either one message and no drawing, or a whole drawing that keeps the rules.
#
# For a longer search, run it by hand: PROGRAM=tmp/main test/damaged.py SEED COUNT
import random
import re
import sys
import zlib
from collections import Counter

from helpers import writers
from helpers.program import run
from helpers.rules import check_row
from helpers.writers import ONE_BY_ONE, PROGRESSIVE, SEQUENTIAL, jpeg, oriented

seed, count = map(int, sys.argv[1:] or [0, 2000])
rng = random.Random(seed)

TOO_LARGE = r"the drawing is too large: at width (\d+) it has (\d+) cells, and the most is 1000000"


def outcome(file, width=8, budget=2000):
    """Returns the exit code and the message."""
    done = run(f"-w {width} -b {budget}", file, timeout=60)
    if done.exit_code == 0:
        for line in done.page(budget):
            check_row(line, width)
        return 0, ""
    if done.exit_code == 1:
        assert done.least_budget() > budget
        return 1, done.refusal(1)

    message = done.refusal(2)
    if too_large := re.fullmatch(TOO_LARGE, message):  # A damaged size can ask for any rows.
        assert int(too_large[1]) == width and int(too_large[2]) > 1_000_000, message
    else:
        assert message.startswith(("the picture", "this isn't")), message
    return 2, message


def damaged(original, near=None):
    """Changes, drops or repeats a few bytes. That's just after one of the places `near`, if any."""
    data = bytearray(original)
    for _ in range(rng.choice([1, 1, 1, 2, 8])):
        at = rng.choice(near) + rng.randrange(20) if near else rng.randrange(len(original))
        size = rng.randint(1, 40)
        flipped = bytes(byte ^ 1 << rng.randrange(8) for byte in data[at : at + 1])
        size, new = rng.choice(
            [(1, flipped)] * 4
            + [(1, rng.randbytes(1)), (1, b"\0"), (1, b"\xff"), (size, bytes(size))]
            + [(size, b""), (0, data[at : at + size])]
        )
        data[at : at + size] = new
    return bytes(data)


def lines_in_every_filter(width, height, bits):
    size = (width * bits + 7) // 8
    return writers.filtered_lines(rng, size, height, lambda y: rng.randrange(5), variety=5000)


CHANNELS = {0: 1, 2: 3, 3: 1, 4: 2, 6: 4}
FORMS = [(1, 0), (8, 0), (16, 0), (8, 2), (16, 2), (2, 3), (4, 3), (8, 3), (8, 4), (8, 6), (16, 6)]


def damaged_png():
    """Its chunks' checksums are right, so that the damage gets past them."""
    depth, color_type = rng.choice(FORMS)
    width, height = (rng.randint(1, rng.choice([9, 70, 700])) for _ in range(2))
    lines = lines_in_every_filter(width, height, depth * CHANNELS[color_type])
    parts = {"width": width, "height": height, "depth": depth, "color_type": color_type}
    chunks = [b"PLTE" + rng.randbytes(768), b"tRNS" + rng.randbytes(rng.choice([0, 2, 6, 99]))]
    chunks.append(b"eXIf" + writers.tiff(rng.randint(1, 8)))
    where = rng.choice(["header", "palette", "exif", "lines", "codes", "stream"])
    if where == "header":
        name = rng.choice([*parts, "interlace"])
        bit = rng.randrange(32 if name in ("width", "height") else 5)
        parts[name] = parts.get(name, 0) ^ 1 << bit
    elif where == "palette":
        chunks[0] = chunks[0][: rng.randrange(4, 772)]
    elif where == "exif":
        chunks[2] = b"eXIf" + damaged(chunks[2][4:])
    elif where == "lines":
        lines = damaged(lines)

    strategy = rng.choice([zlib.Z_DEFAULT_STRATEGY, zlib.Z_FIXED, zlib.Z_RLE, zlib.Z_HUFFMAN_ONLY])
    packer = zlib.compressobj(rng.choice([0, 1, 6]), wbits=rng.randint(9, 15), strategy=strategy)
    compressed = packer.compress(lines) + packer.flush()
    if where in ("codes", "stream"):
        compressed = damaged(compressed, [0, 20] if where == "codes" else None)
    return writers.png(**parts, compressed=compressed, chunks=chunks)


# The first is long enough to be skimmed in pieces.
JPEGS = [jpeg(50, 30, (2, 2), SEQUENTIAL), jpeg(50, 30, (2, 2), PROGRESSIVE)] + [
    jpeg(19, 9, sampling, scans, restart)
    for sampling, restart in [((1, 1), 0), ((2, 1), 7), ((4, 2), 19)]
    for scans in [SEQUENTIAL, PROGRESSIVE, ONE_BY_ONE]
]


def damaged_jpeg():
    file = oriented(rng.choice(JPEGS), rng.randint(1, 8))
    markers = [found.start() for found in re.finditer(rb"\xff[\xc0-\xcf\xd8-\xfe]", file)]
    return damaged(file, rng.choice([markers, None]))


def damaged_netpbm():
    text = b"P2 # A comment\n9 7 999\n" + b"998 0 17 " * 21
    return damaged(rng.choice([text, b"P6 9 7 255\n" + bytes(189), b"P5 9 7 300\n" + bytes(126)]))


# Damage that's found only after most of the picture has been sampled still stops the drawing. With
# an impossible budget, it isn't looked for.
lines = lines_in_every_filter(700, 700, 8)
last = len(lines) - 701
stream = zlib.compress(lines)
for file, message in [
    (writers.png(700, 700, 8, 0, stream[:-9]), "the picture is cut short"),
    (writers.png(700, 701, 8, 0, stream), "the picture is cut short"),
    (writers.png(700, 699, 8, 0, stream), "the picture is damaged: bad compressed data"),
    (
        writers.png(700, 700, 8, 0, stream[:-4] + b"sums"),
        "the picture is damaged: bad compressed data",
    ),
    (
        writers.png(700, 700, 8, 0, zlib.compress(lines[:last] + b"\5" + lines[last + 1 :])),
        "the picture is damaged: bad filter",
    ),
    (
        writers.png(700, 700, 8, 3, zlib.compress(bytes(701 * 700 - 1) + b"\1"), [b"PLTErgb"]),
        "the picture is damaged: bad palette",
    ),
    # Zeros are read past a scan's end, and in the second file they run off the end of a block.
    (JPEGS[0][:-40] + b"\xff\xd9", "the picture is cut short"),
    (JPEGS[1][:-40] + b"\xff\xd9", "the picture is damaged: bad run of zeros"),
]:
    assert outcome(file) == (2, message), (message, outcome(file))
    assert outcome(file, budget=1)[0] == 1, message

# A file with no end is found out while its size is being read, so before the budget is checked.
for file in JPEGS[:2]:
    for budget in [2000, 1]:
        assert outcome(file[:-40], budget=budget) == (2, "the picture is cut short")

exits = Counter()
for number in range(count):
    make = rng.choice([damaged_png] * 4 + [damaged_jpeg] * 5 + [damaged_netpbm])
    try:
        exits[make, outcome(make(), rng.choice([1, 8, 23]))[0]] += 1
    except Exception as problem:
        raise AssertionError(f"file {number} of seed {seed}, from {make.__name__}") from problem

# Some damage only changes the pixels, so a program that refused everything would be wrong too.
for make in [damaged_png, damaged_jpeg, damaged_netpbm]:
    assert exits[make, 0] > 0 and exits[make, 2] > 0, exits
