# blockpic

Draws a picture in colored block characters, in no more bytes than you allow, so that it appears quickly over a slow connection.

    stet build -o tmp/blockpic
    tmp/blockpic test/pictures/gradient.jpg --width 40 --budget 2k
    tmp/blockpic -w 40 -b 6k --colors true < test/pictures/gradient.png > picture.txt
    cat picture.txt

It reads PNG, JPEG, PPM and PGM, from a file or from standard input.

| Option | Meaning |
|-|-|
| `-b`, `--budget` | The most bytes to print, such as `6000`, `8k` (8,000) or `8KiB`. It's required. |
| `-w`, `--width` | The columns in every row, 80 by default. The number of rows follows from the picture's proportions. |
| `-c`, `--colors` | `256` by default. `true` looks much better if your terminal has 24-bit color. `16` has the shortest codes. |

The least budget is `width + 14` bytes for each row, or `width + 9` with 16 colors, and gives only stripes. Twice that is easy to recognize, and four times is close to the best that blocks can do. For a 4:3 picture at 80 columns, those are about 3, 6 and 12 kB.

It exits with 1 for an impossible budget, and says what the least is. It exits with 2 for a wrong option or a picture that it can't read, and with 3 if output was lost.

## How it works
Each cell is resampled to 8 × 8 dots, and each block character is a 64-bit mask over them (`grid`, `blocks`, `patch`). A row is a shortest path through pairs of foreground and background colors, where a step costs its error plus a price for each byte (`offers`, `search`). Bisection finds the price at which the picture fits, and the remaining bytes go to the rows that gain most (`coder`, `budget`). `row` writes the bytes.

On four cores, an 80-column picture takes about 20 ms, or 0.1 to 0.2 s from a 24-megapixel file.

## What's proved
- The picture that's printed is never larger than the budget, counting every byte.
- A budget is refused exactly when it's less than the least one above.
- Every row is one line, with exactly the requested number of spaces and block characters, and ends by resetting the colors.
- The color changes chosen for a row's cells are never redundant: each sets a color that isn't set already and that the next character shows, and none that's needed is left out. Spelling them as control codes is only tested, on a strict simulated terminal.

These are about runs that finish, and don't rule out a crash.

## What's only tested
- Reading the options and the picture, and refusing a damaged picture without a crash.
- The number of rows, the resampling and the error of a cell, against hand-worked cases and plain versions.
- That the search finds the cheapest row in the colors it's offered, against a plain search on short rows. Which colors it's offered, and how the budget is shared, are heuristics, so the picture isn't always the best possible.
- The rules about size, width and colors, on the built program's output, up to 24 megapixels and 65,535 columns.
