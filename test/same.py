#!/usr/bin/env python3
# Checks that the built program, with its vector code and threads, prints the very bytes that the
# plain program did before it was tuned. The pictures are big enough to be shared among the cores.
import hashlib
import os
import random
import struct
import subprocess
import zlib


def png(width, height, color_type, channels):
    """Every filter, over small differences that repeat."""
    rng = random.Random(1)
    size = width * channels
    steps = bytes(rng.choices([0, 1, 255, 9], [60, 8, 8, 1], k=50000 + size))
    lines = b"".join(
        bytes([rng.choice([1, 2, 3, 4, 4, 4]) if y % 200 else 0])
        + steps[rng.randrange(50000) :][:size]
        for y in range(height)
    )

    def chunk(named):
        return struct.pack(">I", len(named) - 4) + named + struct.pack(">I", zlib.crc32(named))

    header = b"IHDR" + struct.pack(">IIBBBBB", width, height, 8, color_type, 0, 0, 0)
    chunks = [header, b"IDAT" + zlib.compress(lines), b"IEND"]
    return b"\x89PNG\r\n\x1a\n" + b"".join(map(chunk, chunks))


# One Huffman table serves for DC and AC. Its codes have from 2 to 16 bits.
SYMBOLS = sorted(
    [0, 0xF0] + [16 * zeros + size for zeros in range(16) for size in range(1, 10)],
    key=lambda symbol: symbol // 16 + symbol % 16,
)
COUNTS = [0, 1, 2, 3, 3, 3, 4, 4, 4, 4, 4, 4, 10, 20, 30, 50]
CODES, code = {}, 0
for length, count in enumerate(COUNTS, 1):
    for _ in range(count):
        CODES[SYMBOLS[len(CODES)]] = f"{code:0{length}b}"
        code += 1
    code *= 2


def coded(zeros, value):
    size = abs(value).bit_length()
    extra = f"{value if value > 0 else value + (1 << size) - 1:0{size}b}" if size else ""
    return CODES[16 * zeros + size] + extra


def ac_bits(values, lowest_bit, is_refinement):
    sizes = [abs(value) >> lowest_bit for value in values]
    is_new = [size == 1 if is_refinement else size > 0 for size in sizes]
    end = max((at + 1 for at in range(len(sizes)) if is_new[at]), default=0)
    bits, corrections, zeros = "", "", 0
    for at, size in enumerate(sizes):
        if size and not is_new[at]:
            corrections += str(size & 1)
        elif size or (zeros == 15 and at < end):
            bits += coded(zeros, size if values[at] > 0 else -size) + corrections
            corrections, zeros = "", 0
        else:
            zeros += 1
    return bits + (CODES[0] + corrections if end < len(sizes) else "")


def jpeg(across, down, sampling, scans, restart=0):
    """Units of random blocks. A scan is its components, first and last coefficients, and bits."""
    rng = random.Random(2)
    h, v = sampling
    shapes = [(h, v), (1, 1), (1, 1)]
    acs = [[round(rng.gauss(0, 9 / at)) for at in range(1, 64)] for _ in range(500)]
    blocks = {
        (c, x, y): [(x * (c + 2) + y * 3) // 2 % 80 - 40 + rng.randrange(5)] + rng.choice(acs)
        for c, (wide, tall) in enumerate(shapes)
        for y in range(down * tall)
        for x in range(across * wide)
    }

    def segment(marker, body):
        return struct.pack(">BBH", 255, marker, len(body) + 2) + bytes(body)

    def interval(units, first, last, high, low):
        bits, dcs = [], [0, 0, 0]
        for c, x, y in (block for unit in units for block in unit):
            block = blocks[c, x, y]
            if first == 0:
                dc = block[0] >> low
                bits.append(str(dc & 1) if high else coded(0, dc - dcs[c]))
                dcs[c] = dc
            if last > 0:
                bits.append(ac_bits(block[max(first, 1) : last + 1], low, high > 0))
        text = "".join(bits)
        text += "1" * (-len(text) % 8)
        return int(text, 2).to_bytes(len(text) // 8, "big").replace(b"\xff", b"\xff\0")

    frame = struct.pack(">BHHB", 8, 8 * v * down - 3, 8 * h * across - 5, 3)
    frame += bytes([1, 16 * h + v, 0, 2, 17, 0, 3, 17, 0])
    file = b"\xff\xd8" + segment(0xDB, [0] + [16 + at for at in range(64)])
    file += segment(0xC0 if len(scans) == 1 else 0xC2, frame)
    file += segment(0xC4, [0] + COUNTS + SYMBOLS) + segment(0xC4, [16] + COUNTS + SYMBOLS)
    file += segment(0xDD, struct.pack(">H", restart))
    for components, first, last, high, low in scans:
        if len(components) == 1:
            units = [[block] for block in blocks if block[0] == components[0]]
        else:
            units = [
                [
                    (c, x * wide + right, y * tall + below)
                    for c, (wide, tall) in enumerate(shapes)
                    for below in range(tall)
                    for right in range(wide)
                ]
                for y in range(down)
                for x in range(across)
            ]
        members = [byte for c in components for byte in (c + 1, 0)]
        file += segment(0xDA, [len(components)] + members + [first, last, 16 * high + low])
        step = restart or len(units)
        for number, start in enumerate(range(0, len(units), step)):
            file += bytes([255, 0xD0 + (number - 1) % 8]) if number else b""
            file += interval(units[start : start + step], first, last, high, low)
    return file + b"\xff\xd9"


ALL = [0, 1, 2]
SEQUENTIAL = [(ALL, 0, 63, 0, 0)]
PROGRESSIVE = (
    [(ALL, 0, 0, 0, 1), ([0], 1, 5, 0, 2), ([1], 1, 63, 0, 1), ([2], 1, 63, 0, 1)]
    + [([0], 6, 63, 0, 2), ([0], 1, 63, 2, 1), (ALL, 0, 0, 1, 0)]
    + [([c], 1, 63, 1, 0) for c in ALL]
)

for name, picture, options, expected in [
    ("gray PNG", png(1501, 1000, 0, 1), "-w 31 -b 1500 -c 16", "59f4329a4c8aa34c"),
    ("color PNG", png(1501, 1000, 2, 3), "-w 200 -b 60k -c true", "f50ab2bc34127d87"),
    ("transparent PNG", png(1501, 1000, 6, 4), "-w 80 -b 8k", "947a4cc84d2f7672"),
    ("sequential JPEG", jpeg(101, 60, (2, 2), SEQUENTIAL), "-w 80 -b 8k", "58072a8acd8bb808"),
    ("restarts", jpeg(101, 60, (2, 2), SEQUENTIAL, 37), "-w 80 -b 8k", "58072a8acd8bb808"),
    ("progressive JPEG", jpeg(101, 60, (2, 2), PROGRESSIVE), "-w 80 -b 8k", "58072a8acd8bb808"),
    ("full color", jpeg(131, 90, (1, 1), SEQUENTIAL), "-w 60 -b 9k -c true", "36df7bc94938cf49"),
]:
    command = [os.environ["PROGRAM"]] + options.split()
    for cores in [{}, {"STET_CORES": "1"}]:
        output = subprocess.check_output(command, input=picture, env=os.environ | cores)
        found = hashlib.sha256(output).hexdigest()[:16]
        assert found == expected, (name, cores, found)
