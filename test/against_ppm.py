#!/usr/bin/env python3
# Checks that the built program draws indexed PNGs, and turned JPEGs and PNGs, just as it does the
# same pixels in a PPM, which has no quick reader. The pixels are worked out here, from the
# standards.
import random
import zlib

from helpers import writers
from helpers.program import drawing_on_any_cores
from helpers.writers import ONE_BY_ONE, PROGRESSIVE, SEQUENTIAL, jpeg, oriented, ppm

rng = random.Random(3)


def check_same(name, files, width):
    outputs = {drawing_on_any_cores(f"-w {width} -c true", 1_000_000, file) for file in files}
    assert len(outputs) == 1, name


def check_indexed(depth, count, width, height):
    """The first third of the colors are partly clear."""
    colors = [rng.randbytes(3) for _ in range(count)]
    alphas = rng.randbytes(count // 3)
    shown = [
        bytes(round((value * alpha + 255 * (255 - alpha)) / 255) for value in color)
        for color, alpha in zip(colors, alphas.ljust(count, b"\xff"))
    ]

    indexes = writers.stripes(rng, width, height, lambda: rng.randrange(count), 9)
    bits = [f"{index:0{depth}b}" for index in range(count)]
    size = (width * depth + 7) // 8

    # What pads a line means nothing, even if it's not in the palette.
    padded = ("".join([bits[index] for index in line]).ljust(8 * size, "1") for line in indexes)
    lines = b"".join(b"\0" + int(line, 2).to_bytes(size, "big") for line in padded)

    chunks = [b"PLTE" + b"".join(colors), b"tRNS" + alphas]
    indexed = writers.png(width, height, depth, 3, zlib.compress(lines), chunks)
    plain = ppm([[shown[index] for index in line] for line in indexes])
    check_same(("indexed", depth, count), [indexed, plain], 50)


# The quick reader looks colors up in pages of 64.
for depth, count in [(1, 2), (2, 3), (4, 13), (8, 64), (8, 65), (8, 200), (8, 256)]:
    check_indexed(depth, count, 1501, 1100)


def upright(lines, orientation):
    """Exif names the sides of the picture that the stored first line and first column lie along."""
    first_line, first_column = [
        ("top", "left"), ("top", "right"), ("bottom", "right"), ("bottom", "left"),
        ("left", "top"), ("right", "top"), ("right", "bottom"), ("left", "bottom"),
    ][orientation - 1]
    if first_line in ("bottom", "right"):
        lines = lines[::-1]
    if first_column in ("bottom", "right"):
        lines = [line[::-1] for line in lines]
    return lines if first_line in ("top", "bottom") else list(zip(*lines))


# Flat gray blocks decode exactly. The first coefficient's step is 16, which is 2 levels.
ACROSS, DOWN = 37, 22
dcs = [[rng.randrange(-64, 64) for _ in range(2 * ACROSS)] for _ in range(2 * DOWN)]
grays = [
    [bytes([128 + 2 * dcs[y // 8][x // 8]] * 3) for x in range(16 * ACROSS - 5)]
    for y in range(16 * DOWN - 3)
]
flat = [
    jpeg(ACROSS, DOWN, (2, 2), scans, block_at=lambda c, x, y: [0 if c else dcs[y][x]] + [0] * 63)
    for scans in [SEQUENTIAL, PROGRESSIVE, ONE_BY_ONE]
]

# With color and detail, the quick readers are compared with the plain one.
detailed = [jpeg(67, 50, (2, 1), scans) for scans in [SEQUENTIAL, PROGRESSIVE, ONE_BY_ONE]]

for orientation in range(1, 9):
    files = [oriented(file, orientation) for file in flat] + [ppm(upright(grays, orientation))]
    check_same(("flat", orientation), files, 30)
    check_same(("detailed", orientation), [oriented(file, orientation) for file in detailed], 21)

# A PNG's Exif data may come before its pixels or after them.
for width, height, columns in [(701, 450, 30), (450, 701, 1), (3, 2, 21)]:
    pixels = writers.stripes(rng, width, height, lambda: rng.randbytes(3), 1 + width // 20, slant=2)
    for orientation in range(1, 9):
        said = [b"eXIf" + writers.tiff(orientation)]
        files = [
            writers.rgb_png(pixels, chunks=said),
            writers.rgb_png(pixels, late_chunks=said),
            ppm(upright(pixels, orientation)),
        ]
        check_same(("PNG", width, orientation), files, columns)
