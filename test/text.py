#!/usr/bin/env python3
# Sets texts of 2 MB beside a picture with the built program, and checks the rules on the bytes that
# it prints. Columns are counted with Python's and the C library's tables, and not the program's.
import ctypes
import locale
import os
import random
import re
import resource
import subprocess
import unicodedata

from helpers.rules import check_row

SIZE = 2_000_000
CONTROL = re.compile("[\x00-\x1f\x7f-\x9f]")

with open("map.ppm", "wb") as file:
    file.write(b"P6 32 32 255 " + random.Random(1).randbytes(3 * 32 * 32))


def run(text, *options):
    """Also returns the processor time, which the other scripts don't disturb."""
    before = resource.getrusage(resource.RUSAGE_CHILDREN)
    command = [os.environ["PROGRAM"], "map.ppm", *map(str, options)]
    done = subprocess.run(command, input=text, capture_output=True)
    after = resource.getrusage(resource.RUSAGE_CHILDREN)
    return done, after.ru_utime + after.ru_stime - before.ru_utime - before.ru_stime


def columns(line):
    spacing = [char for char in line if unicodedata.category(char) != "Mn"]
    return len(spacing) + sum(unicodedata.east_asian_width(char) == "W" for char in spacing)


def check(name, text, width, page):
    options = ["-t", "-", "-w", width, "--page", page, "-b"]
    rows = (width + 1) // 2
    refused, _ = run(text.encode(), *options, 0)
    least = int(re.search(rb"at least (\d+) bytes", refused.stderr)[1])
    refused, _ = run(text.encode(), *options, least - 1)
    assert (refused.returncode, refused.stdout) == (1, b""), name
    assert len(run(text.encode(), *options, least)[0].stdout) == least, name

    spare = 2 * width * rows
    done, seconds = run(text.encode(), *options, least + spare)
    assert done.returncode == 0 and len(done.stdout) <= least + spare, name
    alone, seconds_alone = run(b"", "-w", width, "-b", rows * (width + 14) + spare)
    assert seconds - seconds_alone < 1, (name, seconds)

    *lines, after = done.stdout.decode().split("\n")
    assert after == "", name
    for at, row in enumerate(alone.stdout.decode().split("\n")[:-1]):
        check_row(row, width)
        assert lines[at].startswith(row), (name, at)
        lines[at] = " " * width + lines[at][len(row) :]
    for line in set(lines):
        assert columns(line) <= page and not CONTROL.search(line), (name, line)
    wanted = CONTROL.sub("\ufffd", re.sub("[ \u3000\t\r\f\n]", "", text))
    assert "".join(lines).replace(" ", "") == wanted, name


rng = random.Random(1)
WORDS = ["the", "ford", "“night,”", "cafe\u0301", "—", "地図地図", "\x1b[2J", "\x9b", "\n", "\n\n", "x" * 90]
WORDS += ["\n\u3000\u3000", "\f"]
novel = " ".join(rng.choices(WORDS, [30, 30, 5, 5, 2, 2, 1, 1, 5, 1, 0.1, 1, 1], k=SIZE // 5))
for width, page in [(1, 5), (40, 80), (40, 65535)]:
    check("a novel", novel, width, page)
    check("one word", "x" * SIZE, width, page)
check("one Chinese word", "地" * (SIZE // 3), 1, 5)
check("one letter and its accents", "e" + "\u0301" * (SIZE // 2), 1, 5)
check("controls", "\x00" * SIZE, 1, 5)
check("the most words", "a " * (SIZE // 2), 40, 65535)
check("the most paragraphs", "a\n\n" * (SIZE // 3), 1, 5)
check("the most lines", "\n" * SIZE + "a", 1, 5)

# Terminals commonly go by wcwidth. Every character that it gives a column gets a paragraph that's
# too wide for one line. glibc widens eight that Unicode doesn't, and README.md goes by Unicode.
locale.setlocale(locale.LC_CTYPE, "C.UTF-8")
wcwidth = ctypes.CDLL(None).wcwidth
visible = [code for code in range(0x110000) if wcwidth(code) > 0 and not 0x3248 <= code <= 0x324F]
assert len(visible) > 100_000
text = "x" + "".join("\n\n" + chr(code) * 6 for code in visible)
done, _ = run(text.encode(), "-t", "-", "-w", 1, "--page", 5, "-b", "1G")
assert done.returncode == 0
lines = done.stdout.decode().split("\n")[1:]
too_wide = [f"U+{ord(line[0]):04X}" for line in lines if sum(wcwidth(ord(c)) for c in line) > 5]
assert not too_wide, too_wide

# One bad byte at the very end is enough to refuse it all.
refused, _ = run(novel.encode() + b"\xe5", "-t", "-", "-b", "1G")
assert (refused.returncode, refused.stdout) == (2, b"")
assert refused.stderr == b"blockpic: \"standard input\": it isn't UTF-8 text\n", refused.stderr
