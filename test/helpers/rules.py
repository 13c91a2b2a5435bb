# Checks the rules about width and colors on a row that the built program has printed.
import re

CODE = r"[34]8;5;\d+|[34]8;2;\d+;\d+;\d+|(?:[349]|10)[0-7]"
RUN = re.compile(rf"\x1b\[({CODE})(?:;({CODE}))?m([ ▀-▐▔-▟]+)")


def check_row(row, width):
    assert row.endswith("\x1b[m"), "the colors aren't reset"
    assert RUN.sub("", row) == "\x1b[m", "there's something besides colors and blocks"
    current, columns = {}, 0
    for first, second, characters in RUN.findall(row):
        for code in filter(None, (first, second)):
            is_ink = code[0] in "39"
            assert current.get(is_ink) != code, "a color is set again"
            assert characters[0] != (" " if is_ink else "█"), "a color is set and isn't shown"
            current[is_ink] = code
        columns += len(characters)
    assert columns == width, columns
