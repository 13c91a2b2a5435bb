# Reviews

## 2027-01-09, at 8285596: no bug found

### What was tried, on the built program
- **`--height` and text.** 2,000 random pages, with JPEGs in all 8 orientations and heights at each edge, against a model written from the ticket and README.md. The width, the rows, the least budget, one byte less and every byte of the page agreed. So did the columns of nearly every Unicode 14 character. The 189 that differed, such as the trigrams, look like later changes to Unicode.
- **Readers.** 900 JPEGs from libjpeg, with varied sampling, restarts and scans, were drawn nearly as libjpeg's own pixels are. 1,200 PNGs of every type, depth, filter and interlacing gave the very bytes of the same pixels in a PPM. Also Go's test pictures, a JPEG inside or after another, and 6,000 damaged JPEGs, none of which crashed it or printed with a refusal.
- **Budget and colors.** 1,500 drawings of 1 to 65,535 columns, from the least budget up, kept their budget, width and resets, and set no color again.
- **Size.** A million cells in 1 to 62,500 columns, 65,535 rows and one more, a PNG of 600 megapixels, a PPM of 2.2 GB, false sizes in headers, and texts of 10 MB. None of those that were timed took 6 s.
- **Files and pipes.** Odd option values and file names, links, a file cut short while it's read, a full disk, a reader and a writer that wait 70 s, and the program piped into itself.

### For the owner to decide
README.md or NOTES.md names the first four. Each was seen.
1. **A line can wrap.** `❤️❤️❤️` counts as 3 columns, and many terminals draw it in 6. Beside the picture, a wrapped line would split the rows. U+202E is passed on too, as you chose.
2. **The least budget can show the wrong hue, with no warning.** `printf 'P2 1 1 255 255' | blockpic -w 4 -b 36` draws white as cyan, and `-b 37` draws one white row and one cyan. That least is the figure that a refusal suggests.
3. **`--page` goes by the width before `--height` narrows it.** `-t FILE -w 77 --height 2` is refused for a square picture, though it would take 4 of the 80 columns.
4. **A small file can take gigabytes.** A blank 1-bit PNG of 20,000 by 30,000 took 150 MB with `--height 24`, but 1.7 GB with `--height 1`. One of 20,000,000 by 1 took 2.3 GB. A million cells of noise in 62,500 columns took 1.5 GB with `-c true`, where README.md gives 1.3.
5. **Some files that have all their pixels are refused as damaged.** They were made by hand, and I know of no common program that writes them:
   - a binary PGM with a comment straight after its maximum, `P5 1 1 255#c\n\n\0`, which the format allows
   - a PNG with one spare byte after its compressed data
   - a JPEG with two zeros between its header's segments.
6. **A PNG's Exif orientation is ignored,** so such a picture is drawn, and fitted to `--height`, on its side. Of two Exif segments in a JPEG, the last counts.
