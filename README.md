# blockpic

Draws a picture in colored block characters, in no more bytes than you allow, so that it appears quickly over a slow connection.

    stet build -o tmp/blockpic
    tmp/blockpic test/pictures/gradient.jpg --width 40 --budget 2k
    tmp/blockpic -w 40 -b 6k --colors true < test/pictures/gradient.png > picture.txt
    cat picture.txt

It reads PNG, JPEG, PPM and PGM, from a file or from standard input.

| Option | Meaning |
|-|-|
| `-b`, `--budget` | The most bytes to print, such as `6000`, `8k` (8,000) or `8KiB`. It's required. |
| `-w`, `--width` | The columns in every row, 80 by default. The number of rows follows from the picture's proportions. |
| `-c`, `--colors` | `256` by default. `true` looks much better if your terminal has 24-bit color. `16` has the shortest codes. |

The least budget is `width + 14` bytes for each row, or `width + 9` with 16 colors, and gives only stripes. Twice that is easy to recognize, and four times is close to the best that blocks can do. For a 4:3 picture at 80 columns, those are about 3, 6 and 12 kB.

It exits with 1 for an impossible budget, and says what the least is. It exits with 2 for a wrong option or a picture that it can't read, and with 3 if output was lost.

## How it works
Each cell is resampled to 8 × 8 dots, and each block character is a 64-bit mask over them (`grid`, `sampler`, `blocks`, `patch`). A row is a shortest path through pairs of foreground and background colors, where a step costs its error plus a price for each byte (`offers`, `swatch`, `search`, `costs`). Bisection finds the price at which the picture fits, and the remaining bytes go to the rows that gain most (`coder`, `budget`). `row` writes the bytes.

PNG and JPEG each have two readers (`formats`). The quick one resamples lines as it decodes them, on several cores (`crew`, `relay`), and so needn't hold the whole picture. The plain one does hold it, and words every complaint about the picture's data. It takes over for a damaged file, an impossible budget, or a rare form: an interlaced PNG, one over 65,536 pixels wide, or a JPEG in RGB, with unusual sampling, or in several sequential scans.

## Speed
On four cores with AVX-512, a 24-megapixel photograph at 80 columns takes 35 to 70 ms, and a tiny picture 1 ms. Memory is mostly the file and the cells.

`bench/make_load.c` writes a folder of 60 made-up photographs, maps and scans, with options for 80 to 240 columns. `bench/time_load.py` times builds on it, and checks that they print the same.

| Pictures | Time for all | Most memory |
|-|-|-|
| 23 sequential JPEGs | 1.0 s | 23 MB |
| 7 progressive JPEGs | 0.4 s | 22 MB |
| 30 PNGs | 0.8 s | 17 MB or less |

About half of that time is the search. Without AVX-512, it all takes a fifth longer.

## What's proved
- The picture that's printed is never larger than the budget, counting every byte.
- For a given number of rows, a budget is refused exactly when it's less than the least one above.
- Every row is one line, with exactly the requested number of spaces and block characters, and ends by resetting the colors. Two steps of that are checked on every run, and not proved: that resampling gives each row that many cells, and that a row comes back from another core as wide as it was made.
- The color changes chosen for a row's cells are never redundant: each sets a color that isn't set already and that the next character shows, and none that's needed is left out. Spelling them as control codes is only tested, on a strict simulated terminal.

These are about runs that finish, and don't rule out a crash.

## What's only tested
- Reading the options and the picture, and refusing a damaged picture without a crash.
- That the quick readers give just what the plain ones do, on generated and on damaged files.
- The number of rows, the resampling and the error of a cell, against hand-worked cases and plain versions.
- That the fast resampling, offers and search give exactly the answers of the plain versions in `src/model`.
- That the search finds the cheapest row in the colors it's offered, against a plain search on short rows. Which colors it's offered, and how the budget is shared, are heuristics, so the picture isn't always the best possible.
- The rules about size, width and colors, on the built program's output, up to 24 megapixels and 65,535 columns.
- That the built program prints the same bytes on one core as on all, and the same as before it was tuned, for seven pictures.
