#!/usr/bin/env python3
# Sets texts of 2 MB beside a picture with the built program, and checks the rules on the bytes that
# it prints. Columns are counted with Python's and the C library's tables, and not the program's.
import ctypes
import locale
import random
import re
import unicodedata

from helpers.program import run
from helpers.rules import check_row

SIZE = 2_000_000
CONTROL = re.compile("[\x00-\x1f\x7f-\x9f]")

with open("map.ppm", "wb") as file:
    file.write(b"P6 32 32 255 " + random.Random(1).randbytes(3 * 32 * 32))


def columns(line):
    spacing = [char for char in line if unicodedata.category(char) != "Mn"]
    return len(spacing) + sum(unicodedata.east_asian_width(char) == "W" for char in spacing)


def check(name, text, width, page):
    def run_with(budget):
        return run(f"map.ppm -t - -w {width} --page {page} -b {budget}", text.encode())

    least = run_with(0).least_budget()
    assert run_with(least - 1).least_budget() == least, name
    assert len(run_with(least).output) == least, name

    rows = (width + 1) // 2
    spare = 2 * width * rows
    budget_alone = rows * (width + 14) + spare
    done, alone = run_with(least + spare), run(f"map.ppm -w {width} -b {budget_alone}", b"")
    assert done.seconds - alone.seconds < 1, (name, done.seconds)

    lines = done.page(least + spare)
    for at, row in enumerate(alone.page(budget_alone)):
        check_row(row, width)
        assert lines[at].startswith(row), (name, at)
        lines[at] = " " * width + lines[at][len(row) :]
    for line in set(lines):
        assert columns(line) <= page and not CONTROL.search(line), (name, line)
    wanted = CONTROL.sub("\ufffd", re.sub("[ \u3000\t\r\f\n]", "", text))
    assert "".join(lines).replace(" ", "") == wanted, name


rng = random.Random(1)
WORDS = ["the", "ford", "“night,”", "cafe\u0301", "—", "地図地図", "\x1b[2J", "\x9b", "\n", "\n\n", "x" * 90]
WORDS += ["\n\u3000\u3000", "\f"]
novel = " ".join(rng.choices(WORDS, [30, 30, 5, 5, 2, 2, 1, 1, 5, 1, 0.1, 1, 1], k=SIZE // 5))
for width, page in [(1, 5), (40, 80), (40, 65535)]:
    check("a novel", novel, width, page)
    check("one word", "x" * SIZE, width, page)
check("one Chinese word", "地" * (SIZE // 3), 1, 5)
check("one letter and its accents", "e" + "\u0301" * (SIZE // 2), 1, 5)
check("controls", "\x00" * SIZE, 1, 5)
check("the most words", "a " * (SIZE // 2), 40, 65535)
check("the most paragraphs", "a\n\n" * (SIZE // 3), 1, 5)
check("the most lines", "\n" * SIZE + "a", 1, 5)

# Terminals commonly go by wcwidth. Every character that it gives a column gets a paragraph that's
# too wide for one line. glibc widens eight that Unicode doesn't, and README.md goes by Unicode.
locale.setlocale(locale.LC_CTYPE, "C.UTF-8")
wcwidth = ctypes.CDLL(None).wcwidth
visible = [code for code in range(0x110000) if wcwidth(code) > 0 and not 0x3248 <= code <= 0x324F]
assert len(visible) > 100_000
text = "x" + "".join("\n\n" + chr(code) * 6 for code in visible)
lines = run("map.ppm -t - -w 1 --page 5 -b 1G", text.encode()).page(10**9)[1:]
too_wide = [f"U+{ord(line[0]):04X}" for line in lines if sum(wcwidth(ord(c)) for c in line) > 5]
assert not too_wide, too_wide

# One bad byte at the very end is enough to refuse it all.
message = run("map.ppm -t - -b 1G", novel.encode() + b"\xe5").refusal(2)
assert message == "\"standard input\": it isn't UTF-8 text", message
