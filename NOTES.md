# Notes

## Open questions
None.

## Rules that must always hold
1. I'm never sent more bytes than my budget, counting every character, filling space, color control and newline, of the picture and of my text.
2. If the picture can fit my `--height` and is within the limit of a million cells, I'm refused a budget only if it's impossible, and I'm then told the least. That budget is accepted, and one byte less is refused. It includes my text's cost, and the spaces that fill the rows.
3. When I give `--width`, every row has exactly that many columns, even if `--height` narrows the picture.
4. The picture never has more rows than my `--height`, and it's drawn in the most columns that keep it within that height. It's never cropped, squashed or made larger, for my height or for my budget.
5. My terminal's colors are reset at the end of every row, before any spaces that fill it, and so at the end of the picture.
6. I never pay for a redundant color change: each one sets a color that isn't set already, and that the next character shows.
7. Every character of my words is shown once, in order, and no line is wider than the page. My text is never shortened to fit the budget.
8. Nothing in my text can send a control to my terminal.
9. A refusal is a message and nothing else: never a crash, half a drawing or any of my text. That goes for an impossible budget, a damaged picture, one that's too tall even in one column, and a drawing of more than a million cells, which is refused without first using memory for its cells.

## Other rules
- A cell is taken to be twice as tall as it's wide.
- The width isn't compared with your terminal's.
- The output is UTF-8, and a block character is taken to be one column wide. Some East Asian terminal settings draw it two wide.
- The output is the same in a file or a pipe as on a terminal, and no environment variable changes it.
- A wrong option is reported before any other fault. A fault that's found while the picture's size is being read comes after one in the text, and before the three refusals that README.md numbers. Reading the size takes in all of a PPM or PGM, a PNG's chunks and a JPEG's headers. Damage in a PNG's or a JPEG's pixels comes last.
- The budget counts the bytes that the command writes, and not the carriage return that a terminal driver may add to each row.
- A budget is a ceiling. Bytes that wouldn't make the picture closer aren't spent. No search can try every row in every color, so that goes by whether a shorter row that's as close is among those that it tries.
- A larger budget nearly always gives a closer picture, but needn't, since sharing out the bytes is a heuristic. In a very small picture, one more byte has been seen to add 9% to the error.
- The reset at the end of every row doesn't count as redundant. A terminal that scrolls paints the new line in the current background, so a color left on would smear across the screen. The reset also lets a pager show any row by itself.
- `--colors 16` assumes xterm's colors, which a theme may change. The other choices never use those 16.
- Whatever is transparent is drawn on white.
- A JPEG or a PNG is turned upright by its Exif orientation. If it gives several, the last counts, and Exif data that's damaged says nothing, though a PNG's checksum of it must be right. Color profiles and gamma are ignored.
- A file whose damage can't be seen is drawn, whole. JPEG and PPM have no checksum, so a changed byte may only change the pixels, and a text PPM that's cut in its last number looks complete.
- Spare bytes in a PNG's image data are ignored once its compressed stream has ended. Every checksum must still be right, and the stream must hold just the picture's lines.
- A JPEG's scan may have 32 bytes left over and then any zeros, as some cameras leave. With more, the file is refused as damaged, though most viewers would show what they could. Damage that leaves less over isn't seen.
- Of several pictures in one PPM or PGM file, the first is drawn. A file with anything else after its samples, apart from blanks, is refused as damaged. So is a binary one whose header ends in CR LF, unless that CR ends a comment.
- In a binary PPM or PGM, comments may come straight after the maximum, and one blank must follow them. As the format says, a comment ends with its first CR or LF, so the LF of a CR LF is that blank.
- CMYK, 12-bit, lossless and arithmetic-coded JPEGs are refused as unsupported. So is one with two components or more than four, with no Huffman table at all before its first scan, as a webcam's frame may be, or with a height of 0 in its header, which means that the height comes later. All those are found in the headers, so they're refused whatever the budget. Any other trouble with tables or sizes is damage, and so are zeros between a JPEG's segments.
- A JPEG's components are taken for red, green and blue only if it has no JFIF segment, and its Adobe segment says so or, failing one, they're named R, G and B.
- At the very least budget, only the colors with the shortest codes fit, so the stripes can be the wrong hue. One more byte for each row allows any of the 16 or the 256.
- Nothing separates words but the characters that README.md names, so a no-break space is part of a word. Only a newline ends a line of the manuscript. A form feed or a carriage return by itself doesn't, so a file from a classic Mac is one paragraph.
- The marks that change the direction of text, such as U+202E, are passed on, as are U+2028 and U+2029. A terminal that obeys them may show a line's characters in another order.
- Only a byte order mark at the very start is dropped. Any other is a character of no width.
- A word that's too wide beside the picture is cut even if it would fit whole below it. No hyphen is added.
- A combining accent is any character of no width, so no word is cut before one of those. A word may be cut before a mark that takes a column, as some vowel signs in Indian scripts do.
- The empty line between paragraphs is kept even where it's the first line below the picture.
- A text with no words gives the picture alone, but still at half the page unless `--width` is given, and the page must still be 4 columns wider.
