# Writes picture files for the scripts.
import random
import struct
import zlib


def png(width, height, depth, color_type, compressed, chunks=(), interlace=0, late_chunks=()):
    """Each of the other chunks is its name and then its body."""

    def chunk(named):
        return struct.pack(">I", len(named) - 4) + named + struct.pack(">I", zlib.crc32(named))

    header = b"IHDR" + struct.pack(">IIBBBBB", width, height, depth, color_type, 0, 0, interlace)
    named = [header, *chunks, b"IDAT" + compressed, *late_chunks, b"IEND"]
    return b"\x89PNG\r\n\x1a\n" + b"".join(map(chunk, named))


def ppm(lines):
    """Each line is a list of pixels, and each pixel is three bytes."""
    return b"P6 %d %d 255\n" % (len(lines[0]), len(lines)) + b"".join(map(b"".join, lines))


def rgb_png(lines, level=-1, **chunks):
    """The lines are as for `ppm`, and none is filtered."""
    stored = b"".join(b"\0" + b"".join(line) for line in lines)
    return png(len(lines[0]), len(lines), 8, 2, zlib.compress(stored, level), **chunks)


def stripes(rng, width, height, pick_pixel, longest, slant=1):
    """Lines of stripes up to `longest` pixels wide, each `slant` pixels on from the one above."""
    pixels = []
    while len(pixels) < width + slant * height:
        pixels += [pick_pixel()] * rng.randint(1, longest)
    return [pixels[slant * y : slant * y + width] for y in range(height)]


def filtered_lines(rng, line_size, height, pick_filter, variety):
    """A PNG's stored lines, of small differences. They repeat, since only `variety` are made."""
    steps = bytes(rng.choices([0, 1, 255, 9], [60, 8, 8, 1], k=variety + line_size))
    return b"".join(
        bytes([pick_filter(y)]) + steps[rng.randrange(variety) :][:line_size] for y in range(height)
    )


# One Huffman table serves for DC and AC. Its codes have from 2 to 16 bits.
SYMBOLS = sorted(
    [0, 0xF0] + [16 * zeros + size for zeros in range(16) for size in range(1, 10)],
    key=lambda symbol: symbol // 16 + symbol % 16,
)
COUNTS = [0, 1, 2, 3, 3, 3, 4, 4, 4, 4, 4, 4, 10, 20, 30, 50]
CODES, code = {}, 0
for length, count in enumerate(COUNTS, 1):
    for _ in range(count):
        CODES[SYMBOLS[len(CODES)]] = f"{code:0{length}b}"
        code += 1
    code *= 2


def coded(zeros, value):
    size = abs(value).bit_length()
    extra = f"{value if value > 0 else value + (1 << size) - 1:0{size}b}" if size else ""
    return CODES[16 * zeros + size] + extra


def ac_bits(values, lowest_bit, is_refinement):
    sizes = [abs(value) >> lowest_bit for value in values]
    is_new = [size == 1 if is_refinement else size > 0 for size in sizes]
    end = max((at + 1 for at in range(len(sizes)) if is_new[at]), default=0)
    bits, corrections, zeros = "", "", 0
    for at, size in enumerate(sizes):
        if size and not is_new[at]:
            corrections += str(size & 1)
        elif size or (zeros == 15 and at < end):
            bits += coded(zeros, size if values[at] > 0 else -size) + corrections
            corrections, zeros = "", 0
        else:
            zeros += 1
    return bits + (CODES[0] + corrections if end < len(sizes) else "")


def segment(marker, body):
    return struct.pack(">BBH", 255, marker, len(body) + 2) + bytes(body)


def jpeg(across, down, sampling, scans, restart=0, block_at=None):
    """Units of blocks, which are random unless `block_at` gives them by component, x and y.

    A scan is its components, its first and last coefficients, and its bits. The picture is 5 pixels
    narrower than its units, and 3 shorter.
    """
    rng = random.Random(2)
    h, v = sampling
    shapes = [(h, v), (1, 1), (1, 1)]
    acs = [[round(rng.gauss(0, 9 / at)) for at in range(1, 64)] for _ in range(500)]

    def random_block(c, x, y):
        return [(x * (c + 2) + y * 3) // 2 % 80 - 40 + rng.randrange(5)] + rng.choice(acs)

    blocks = {
        (c, x, y): (block_at or random_block)(c, x, y)
        for c, (wide, tall) in enumerate(shapes)
        for y in range(down * tall)
        for x in range(across * wide)
    }

    def interval(units, first, last, high, low):
        bits, dcs = [], [0, 0, 0]
        for c, x, y in (block for unit in units for block in unit):
            block = blocks[c, x, y]
            if first == 0:
                dc = block[0] >> low
                bits.append(str(dc & 1) if high else coded(0, dc - dcs[c]))
                dcs[c] = dc
            if last > 0:
                bits.append(ac_bits(block[max(first, 1) : last + 1], low, high > 0))
        text = "".join(bits)
        text += "1" * (-len(text) % 8)
        return int(text, 2).to_bytes(len(text) // 8, "big").replace(b"\xff", b"\xff\0")

    frame = struct.pack(">BHHB", 8, 8 * v * down - 3, 8 * h * across - 5, 3)
    frame += bytes([1, 16 * h + v, 0, 2, 17, 0, 3, 17, 0])
    file = b"\xff\xd8" + segment(0xDB, [0] + [16 + at for at in range(64)])
    file += segment(0xC0 if scans[0][2] == 63 else 0xC2, frame)
    file += segment(0xC4, [0] + COUNTS + SYMBOLS) + segment(0xC4, [16] + COUNTS + SYMBOLS)
    file += segment(0xDD, struct.pack(">H", restart))
    for components, first, last, high, low in scans:
        if len(components) == 1:
            units = [[block] for block in blocks if block[0] == components[0]]
        else:
            units = [
                [
                    (c, x * wide + right, y * tall + below)
                    for c, (wide, tall) in enumerate(shapes)
                    for below in range(tall)
                    for right in range(wide)
                ]
                for y in range(down)
                for x in range(across)
            ]
        members = [byte for c in components for byte in (c + 1, 0)]
        file += segment(0xDA, [len(components)] + members + [first, last, 16 * high + low])
        step = restart or len(units)
        for number, start in enumerate(range(0, len(units), step)):
            file += bytes([255, 0xD0 + (number - 1) % 8]) if number else b""
            file += interval(units[start : start + step], first, last, high, low)
    return file + b"\xff\xd9"


ALL = [0, 1, 2]
SEQUENTIAL = [(ALL, 0, 63, 0, 0)]
ONE_BY_ONE = [([c], 0, 63, 0, 0) for c in ALL]  # Only the plain reader takes these.
PROGRESSIVE = (
    [(ALL, 0, 0, 0, 1), ([0], 1, 5, 0, 2), ([1], 1, 63, 0, 1), ([2], 1, 63, 0, 1)]
    + [([0], 6, 63, 0, 2), ([0], 1, 63, 2, 1), (ALL, 0, 0, 1, 0)]
    + [([c], 1, 63, 1, 0) for c in ALL]
)


def tiff(orientation):
    return b"MM" + struct.pack(">HIHHHIHHI", 42, 8, 1, 0x112, 3, 1, orientation, 0, 0)


def oriented(file, orientation):
    """Gives a JPEG an Exif orientation."""
    return file[:2] + segment(0xE1, b"Exif\0\0" + tiff(orientation)) + file[2:]
