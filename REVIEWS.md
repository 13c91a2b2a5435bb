# Reviews

## 2027-01-09, at 8285596: no bug found

### What was tried, on the built program
- **`--height` and text.** 2,000 random pages, with JPEGs in all 8 orientations and heights at each edge, against a model written from the ticket and README.md. The width, the rows, the least budget, one byte less and every byte of the page agreed. So did the columns of nearly every Unicode 14 character. The 189 that differed, such as the trigrams, look like later changes to Unicode.
- **Readers.** 900 JPEGs from libjpeg, with varied sampling, restarts and scans, were drawn nearly as libjpeg's own pixels are. 1,200 PNGs of every type, depth, filter and interlacing gave the very bytes of the same pixels in a PPM. Also Go's test pictures, a JPEG inside or after another, and 6,000 damaged JPEGs, none of which crashed it or printed with a refusal.
- **Budget and colors.** 1,500 drawings of 1 to 65,535 columns, from the least budget up, kept their budget, width and resets, and set no color again.
- **Size.** A million cells in 1 to 62,500 columns, 65,535 rows and one more, a PNG of 600 megapixels, a PPM of 2.2 GB, false sizes in headers, and texts of 10 MB. None of those that were timed took 6 s.
- **Files and pipes.** Odd option values and file names, links, a file cut short while it's read, a full disk, a reader and a writer that wait 70 s, and the program piped into itself.

### For the owner to decide
README.md or NOTES.md names the first four. Each was seen.
1. **A line can wrap.** `❤️❤️❤️` counts as 3 columns, and many terminals draw it in 6. Beside the picture, a wrapped line would split the rows. U+202E is passed on too, as you chose.
2. **The least budget can show the wrong hue, with no warning.** `printf 'P2 1 1 255 255' | blockpic -w 4 -b 36` draws white as cyan, and `-b 37` draws one white row and one cyan. That least is the figure that a refusal suggests.
3. **`--page` goes by the width before `--height` narrows it.** `-t FILE -w 77 --height 2` is refused for a square picture, though it would take 4 of the 80 columns.
4. **A small file can take gigabytes.** A blank 1-bit PNG of 20,000 by 30,000 took 150 MB with `--height 24`, but 1.7 GB with `--height 1`. One of 20,000,000 by 1 took 2.3 GB. A million cells of noise in 62,500 columns took 1.5 GB with `-c true`, where README.md gives 1.3.
5. **Some files that have all their pixels are refused as damaged.** They were made by hand, and I know of no common program that writes them:
   - a binary PGM with a comment straight after its maximum, `P5 1 1 255#c\n\n\0`, which the format allows
   - a PNG with one spare byte after its compressed data
   - a JPEG with two zeros between its header's segments.
6. **A PNG's Exif orientation is ignored,** so such a picture is drawn, and fitted to `--height`, on its side. Of two Exif segments in a JPEG, the last counts.

## 2027-01-09, at be53b5c: one small bug

### The bug: 13 visible characters are counted as no columns, so a line can be wider than the page
    printf 'abcdefgh۝' | blockpic test/pictures/gradient.jpg -w 4 --page 14 -b 1k -t -

- **The right answer** has `abcdefgh` beside the first row and `۝` (U+06DD, the Arabic end of a verse) beside the second. There's room for 8 columns. README.md gives no width to an *invisible* format character, and one column to "any other", and this one is visible. Rule 9 in NOTES.md says that no line is wider than the page.
- **The program** puts all nine beside the first row, and exits with 0. That line has 15 columns by `wc -L`. In tmux, such a line wrapped and split the picture's rows.
- The same goes for U+0600 to U+0605, U+070F, U+0890, U+0891, U+08E2, U+110BD and U+110CD. glibc gives each of them one column. Only some Arabic, Syriac and Kaithi texts have them.

### What was tried, on the built program
This review looked where the last one didn't.
- **Likeness,** by a separate renderer and measure of error. 3,900 drawings of 16 pictures, from the least budget to 50 times that, never lost over 5% to a smaller budget. 48 drawings, rendered and fed back in, came out exactly in no more bytes. So did random blocks in random colors, given room, and each of the 16 and the 240 colors at one more byte a row than the least.
- **Real files.** 4,300 pictures from other programs, such as icons, screenshots and photographs, were drawn as closely as Go's pixels for them are. The only ones refused were CMYK, damaged or not what they were named.
- **Other machines.** 500 JPEGs gave the same answer with 1 to 64 cores, and 120 pictures the same without AVX-512, under valgrind. 800 PNGs with every zlib strategy, window and flush, and with animation chunks, matched the same pixels in a PPM.
- **Terminals.** 60 pages in a dozen scripts in tmux, where only the bug above and ㉈ (2 columns in glibc) wrapped a line. A slow terminal, pipe or socket, blocking or not, lost nothing when the program was resized, or stopped and continued. Also closed streams, a limit on file size, and a picture replaced or rewritten while it's read.
- **Past 32 bits.** A JPEG of 1.3 GB from a file and a pipe, one of 900 megapixels, a PNG of 1 GB, and PNGs with 4.6 GB of lines were drawn rightly. The slowest was interlaced, and took 19 s and 6 GB. A text of 100 MB took 1.5 s and 1.4 GB.

### For the owner to decide
README.md or NOTES.md names the first four. Each was seen.
1. **Ctrl-C leaves the colors on.** It did in 20 of 20 drawings to a stalled terminal, and the output can end in the middle of a control. SPEC.md says that the colors are reset at the end, and a slow connection makes an interruption likely.
2. **A white map on a transparent ground is drawn blank,** with no warning, even if the PNG names a black background.
3. **Some manuscripts lose their paragraphs.** Chinese or Japanese ones that are indented with U+3000 run together. So do those separated by U+2029, or by a line with only a form feed, which is shown as U+FFFD.
4. **Damage to a JPEG can be drawn with no warning.** Of 400 flipped bits in two photographs, 318 were drawn, and one of those more than doubled the error. Of 800 runs of 512 bytes that were lost or zeroed, all but 15 were refused.
5. **`-c true` can be worse than `256` on a tight budget,** though it has all of those colors. At 80 columns and 3,186 bytes, a gray gradient of 640 by 480 had 23% more error, and at 12 columns an icon had 51% more.
6. **Pixels are always taken to be square.** A PNG that says it has 200 by 100 dots to the inch, as a fax may, is drawn at half its height.
