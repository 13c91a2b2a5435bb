# Notes

## Open questions about the spec
- **Which budget is impossible?** Bare spaces would fill the width but show nothing, so here a picture needs at least one color in each row. A budget too small for that is refused. The picture is never cropped or squashed to make it fit.
- **Is a reset at the end of every row redundant?** Here it isn't. A terminal that scrolls paints the new line in the current background, so a color left on would smear across the screen. The reset also lets a pager show any row by itself.
- **Does the budget count the carriage returns that a terminal driver adds?** Here it counts the bytes that the command writes. A driver may send one more for each row.
- **How hard must it look for a shorter way to draw a row?** No search can try every row in every color. Here bytes count as not making the picture closer if a shorter row that's as close is among those that it tries.
- **Must a larger budget always give a closer picture?** Here it nearly always does, but sharing out the bytes is a heuristic. In a very small picture, one more byte has been seen to add 9% to the error. Ruling that out would take a much slower search.
- **Should the colors be reset if the drawing is interrupted?** Here they aren't. After Ctrl-C in the middle of a row, that row's colors stay on. The command could finish the row first, but that wouldn't help once the bytes are waiting in the connection.
- **What if damage can't be seen?** JPEG and PPM have no checksum, so a changed byte may only change the pixels, and a text PPM that's cut in its last number looks complete. Such a file is drawn, whole.
- **How much may a JPEG's scan have left over?** The standard allows nothing, but some cameras leave a few bytes or pad with zeros. Here 32 bytes and then any zeros are let through. More means that the size or the codes are damaged, so the file is refused, though most viewers would show what they could. Damage that leaves less over isn't seen.

## Rules that must always hold
1. I'm never sent more bytes than my budget, counting every character, color control and newline.
2. Within the limit of a million cells, if my budget is impossible, I'm told so and nothing is drawn. Any other budget gets a picture.
3. Every row is exactly as wide as I asked.
4. My terminal's colors are reset at the end of every row, and so at the end of the picture.
5. I never pay for a redundant color change: each one sets a color that isn't set already, and that the next character shows.
6. A damaged picture gets a message, and never a crash or half a drawing.
7. A drawing of more than a million cells gets a message and nothing else, without first using memory for its cells.
8. When I'm told the least budget, that budget is accepted and one byte less is refused.

## Other rules
- A cell is taken to be twice as tall as it's wide. The number of rows is rounded to the nearest, and is at least 1.
- The width can be up to 65,535, which is the most that a terminal can report. It isn't compared with your terminal's.
- The output is UTF-8, and a block character is taken to be one column wide. Some East Asian terminal settings draw it two wide.
- The output is the same in a file or a pipe as on a terminal, and no environment variable changes it.
- Of several faults, the first of these is reported: a wrong option, whatever is found while the picture's size is being read, a drawing that's too large, an impossible budget, and damage in a PNG's or a JPEG's pixels. Reading the size takes in all of a PPM or PGM, a PNG's chunks and a JPEG's headers.
- A budget is a ceiling. Bytes that wouldn't make the picture closer aren't spent.
- `--colors 16` assumes xterm's colors, which a theme may change. The other choices never use those 16.
- Whatever is transparent is drawn on white.
- A JPEG is turned upright by its Exif orientation. Color profiles and gamma are ignored.
- Of several pictures in one PPM or PGM file, the first is drawn. A file with anything else after its samples, apart from blanks, is refused as damaged. So is a binary one whose header ends in CR LF.
- CMYK, 12-bit, lossless and arithmetic-coded JPEGs are refused as unsupported. So is one with no Huffman table at all before its first scan, as a webcam's frame may be, or with a height of 0 in its header, which means that the height comes later. All those are found in the headers, so they're refused whatever the budget. Any other trouble with tables or sizes is damage.
- A JPEG's components are taken for red, green and blue only if it has no JFIF segment, and its Adobe segment says so or, failing one, they're named R, G and B.
- At the very least budget, only the colors with the shortest codes fit, so the stripes can be the wrong hue. One more byte for each row allows any of the 16 or the 256.
