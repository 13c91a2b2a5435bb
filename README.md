# blockpic

blockpic draws a picture in a terminal with colored block characters, in no more bytes than you allow, so that it appears quickly over a slow connection. It's for a writer who works in a remote terminal and wants a map or a photograph beside the manuscript. It reads PNG, JPEG, PPM and PGM pictures.

## Drawing a picture
From the top of this project, build the program and draw the sample picture, 40 columns wide and in at most 2,000 bytes:

    stet build -o tmp/blockpic
    tmp/blockpic test/pictures/gradient.jpg --width 40 --budget 2k

That prints 18 rows of a color gradient. The next command sets a text beside the picture, on a page of 100 columns. The one after it reads a picture from standard input, keeps it within 24 rows, and saves it to be shown later.

    tmp/blockpic test/pictures/gradient.jpg --text SPEC.md --page 100 --budget 6k
    tmp/blockpic --height 24 --budget 6k < test/pictures/gradient.png > tmp/picture.txt
    cat tmp/picture.txt

| Option | Meaning |
|-|-|
| `-b`, `--budget` | The most bytes to print, such as `6000`, `8k` (8,000) or `8KiB`. It's required. |
| `-w`, `--width` | The columns in every row of the picture, from 1 to 65,535. It's 80 by default, or with `--text` half the page, rounded down. The number of rows follows from the picture's proportions. |
| `--height` | The most rows that the picture may have, from 1 to 65,535. A taller one is drawn in fewer columns. |
| `-c`, `--colors` | It's `256` by default. `true` looks much better if your terminal has 24-bit color and the budget isn't tight. `16` has the shortest codes. |
| `-t`, `--text` | A UTF-8 text to set beside the picture. `-` is standard input, if the picture is in a file. |
| `--page` | The page's columns with `--text`, 80 by default and up to 65,535. It must be at least 4 more than the picture's, before `--height` narrows it. |

The least budget is `width + 14` bytes for each row, or `width + 9` with 16 colors. That gives each row one color, so it draws only stripes. Twice that is easy to recognize, and four times is close to the best that blocks can do. For a 4:3 picture at 80 columns, those are about 3, 6 and 12 kB. If you allow too little, blockpic draws nothing and tells you the least that would do.

## What's proved
Stet's compiler proves the rules in this section for every input. The proofs are about runs that finish, so they don't cover one that crashes or runs out of memory. They start from the options, the text's bytes and the picture's size as they were read. Reading those, with the options' defaults, is only tested, and so is that the drawing looks like the picture.

**The budget**
- The page that's printed is never larger than the budget, counting every byte of the picture and the text. Apart from help, nothing else goes to standard output.
- The picture is drawn as it would be alone, with the budget less the bytes that the text and any filling spaces add. Without those, the page is just the picture's rows.
- Of the ways to draw a row that it has found, the coder never chooses one if another is as close in fewer bytes, or closer in as many. The row of spaces that the least budget gives is always among them, and the search has from 1 to 24 colors offered for each cell. Measuring how close a row is, and passing the chosen rows on to be printed, are only tested.

**The picture**
- It has the number of rows that's nearest its proportions, and at least one.
- It never has more rows than `--height`. It's drawn in the requested width, unless that gives too many rows, and then in the greatest that doesn't.
- When you give `--width`, every row has exactly that many columns, whatever the height. When you don't, no row is filled.
- Every row is one line: the picture's spaces and block characters, a reset of the colors, and any plain spaces that fill it. Any text beside it comes after those and two more spaces.
- No color change that's printed is redundant: each sets a color that isn't set already, and that the next character shows. That goes by the colors' codes. That one shade never gets both a numbered code and a 24-bit one is only tested.

**The text**
- Apart from spaces, its lines have just the characters of the words, once each and in order, with U+FFFD for each control character. Where the spaces and the line breaks go is only tested.
- No line has a control character in it, from U+0000 to U+001F or U+007F to U+009F.
- No line is wider than the page, counting the row and the two spaces before it. That goes by the program's count of each character's columns, which is only tested, and which a terminal may not share.

**Refusals**
- A text that can't be read exits with 2, before the picture is looked at.
- Once the picture's size is known, the first of these that applies is reported, before a PNG's or a JPEG's pixels are decoded or any cell is made:
  1. It has more rows than `--height` even in one column. That exits with 2, and the message has those rows.
  2. The drawing would have more than 1,000,000 cells. That exits with 2, and the message has their number.
  3. The budget is less than the least one above, with the text's cost. That exits with 1, and the message has the true least: that budget is accepted, and one byte less is refused.
- If none applies, it goes on to write the page, unless it finds fault with the picture's data.
- Nothing else exits with 1. Nothing else exits with 2, apart from options or a picture that couldn't be read. With either code, none of the picture or the text is printed.
- Once the options are accepted, it exits with 0 only after writing the whole page.

**Damaged pictures.** No file can crash this program's readers, quick or plain, or the resampling, by an index out of range or a number that doesn't fit. That proof stops short of:
- the code that passes work between cores (`crew`, `relay`), and the libraries, such as the `gzip` that the plain PNG reader calls
- the offers, the search and the rest of the coder, which only see a picture once it has been read
- running out of memory, or never finishing
- a JPEG's scan of more than 2^56 bits.

## What's checked on every run
The prover can't follow a value through `crew` or `relay`, which only the quick readers use.
- A quick reader's rows and cells are counted. If any were lost, the plain reader takes over, and that's proved to give them all.
- Each job and stage checks that its numbers and buffers are as the last one left them. A failure there would be a crash.

## What's only tested
These are tried on examples and on generated inputs, but not proved:
- Reading the options, and that the readers give a file's true size and pixels, accept a sound file and notice damage.
- That a wrong option or a damaged picture exits with 2, and lost output with 3.
- That a refusal's message reaches standard error.
- Where words, lines and paragraphs start and where a word is cut, by hand-worked cases and against the plain version in `src/model`.
- That a JPEG, PPM or PGM with data left over is refused.
- That a JPEG with no Huffman tables, a height of 0 or an unusual number of components is called unsupported and not damaged.
- That the quick readers give just what the plain ones do, on generated and on damaged files.
- The resampling and the error of a cell, against hand-worked cases and plain versions.
- That the fast resampling, offers and search give exactly the answers of the plain versions in `src/model`.
- That the codes spell the colors that were chosen, on a strict simulated terminal.
- That the search finds the cheapest row in the colors it's offered, against a plain search on short rows. Which colors it's offered, and how the budget is shared, are heuristics, so the picture isn't always the best possible.
- That no row would be as close in fewer bytes with one cell made a space or like the one before, and that of two fixed colors that are equally near, the one with the shorter code is used.

## Using it in detail
### Fitting a height
A picture that's taller than `--height` keeps its proportions, and is drawn in the most columns that give no more rows. So with `--height 24`, a map of 600 by 900 pixels takes 32 columns and 24 rows, in place of 80 and 60. A picture is never made larger, and one that's too tall even in one column is refused.

If you give `--width`, each row of a narrowed picture is filled to that width with plain spaces, after its reset. Those count in the budget. The least budget, the limit on cells and the figures in their messages then go by your width and the narrowed picture's rows. Without `--width` no row is filled, and they go by the narrowed picture.

### Text beside the picture
The text starts two spaces to the right of the picture's rows, and has the whole page below it. `--height` counts only the picture's rows, and unless you give `--width`, the text gets the columns that the picture gives up. Each line takes as many words as fit, and a word that's too wide for the line that it starts is cut. A paragraph starts after a line with no words, or at a line that begins with a space or a tab, and one empty line separates paragraphs. The ideographic space, U+3000, counts as a space. Control characters are shown as U+FFFD, apart from the tabs, carriage returns, form feeds and newlines that separate words.

The budget covers the whole page, and the text is never shortened. Its cost is every byte that it adds, so the least budget is the one above plus that cost, and the picture gets what's left.

**Columns.** Each Unicode character is counted by itself, by Unicode 17. It takes two columns if it's East Asian wide or fullwidth, as Chinese and most emoji are. It takes none if it's a combining accent, an invisible format character other than the soft hyphen, or a joining Hangul vowel or final consonant. Any other takes one, and that includes the 13 visible format characters, such as U+06DD. So an emoji made of several characters counts as their sum, and may be cut between them: 👍 with a skin tone is 4, a flag is 2, and ❤ is 1 even with U+FE0F after it. A terminal that draws one of those wider may wrap that line.

### Exit codes
| Code | Meaning |
|-|-|
| 0 | The whole page was printed. |
| 1 | The budget is impossible. |
| 2 | An option is wrong, the text or the picture can't be read, the picture can't fit `--height`, or the drawing is too large. |
| 3 | Some of the output was lost. |

### Limits
- A drawing can have at most 1,000,000 cells, which is its width times its rows. Only the picture counts, and a text has no limit.
- A picture's pixels have no limit, so a huge one can still use up memory. Nothing is drawn then, and the command exits with 102 or is killed.
- Pixels are taken to be square, whatever the file says. So a fax with 200 by 100 dots to the inch is drawn at half its height.
- On a tight budget, `-c true` can look worse than `256`, though it has all of those colors.
- If you interrupt a drawing, as with Ctrl-C, the colors of the row that it was in stay on. To reset them, run `printf '\033[m\n'` or `tput sgr0`.

NOTES.md has the finer rules, such as which files count as damaged.

### Speed and memory
On four cores with AVX-512, a 24-megapixel photograph at 80 columns takes 35 to 70 ms, and a tiny picture takes 1 or 2 ms. Without AVX-512, a drawing takes about a fifth longer. A text of 2 MB adds 20 to 120 ms and under 100 MB, whether it's one word or a million.

Most of the memory is for the file and the cells. But a core also holds the pixels of a whole row of cells, which at just a few columns is most of the picture, and it takes 5 kB for each column that it searches. A million cells take under 10 s. With `-c true`, which needs the most, they can take about 550 MB in 1,000 columns, 1.6 GB in 62,500, and 2 GB in just one.

## Working on it
The names in this section are those of the modules in src/.

### How it works
`main` reads the options (`options`) and the files, and works out the picture's columns and rows (`footprint`). `printing` then checks the size and the budget, and makes the page. `messages` words the refusals.

The text is split into words (`words`) and set in lines (`layout`) as soon as the picture's size is known. The picture is drawn with what's left of the budget, and `page` fills its rows and joins the two.

Each cell is resampled to 8 × 8 dots, and each block character is a 64-bit mask over them (`grid`, `sampler`, `blocks`, `patch`). A row is a shortest path through pairs of foreground and background colors, where a step costs its error plus a price for each byte (`offers`, `swatch`, `search`, `costs`). Bisection finds the price at which the picture fits, and the remaining bytes go to the rows that gain most (`coder`, `budget`). `row` writes the bytes, and `screen` is the terminal that the claims read them with.

PNG and JPEG each have two readers (`formats`). The quick one resamples lines as it decodes them, on several cores (`crew`, `relay`, `workload`), and so needn't hold the whole picture. The plain one does hold it, and words every complaint about the picture's data. It takes over for a damaged file or a rare form: an interlaced PNG, one over 65,536 pixels wide, or a JPEG in RGB, with unusual sampling, or in several sequential scans.

### Checking a change
Run `stet prove --thorough`, and then `stet test --thorough --scripts`.

Each module's tests are beside it, and those in src/command run the whole command on a simulated machine. src/model has slow, plain versions of the fast code. They're kept apart from it on purpose, so that one slip can't change both.

The scripts in test/ run the built program, with its vector code and threads. What they share is in test/helpers.
- `large.py` checks the rules about size, width, height and colors, up to 24 megapixels, 65,535 columns and 65,535 rows.
- `same.py` checks that seven pictures give the bytes that they always have, on one core and on all. Its opening comment says when and how to renew its digests.
- `against_ppm.py` checks indexed PNGs, and JPEGs and PNGs in all 8 orientations, against the same pixels in a PPM.
- `text.py` checks the rules about text, and the time that it adds, on texts of 2 MB and pages of 5 to 65,535 columns. It also checks that no character makes a line too wide by the C library's `wcwidth`, apart from U+3248 to U+324F, which glibc widens.
- `damaged.py` checks that each of 2,000 damaged files gets one message and no drawing, or else a whole drawing that keeps the rules.
- `run.sh` tries the program with a shell's files and pipes.

### Timing a change
`bench/make_load.c` writes a folder of 60 made-up photographs, maps and scans, with options for 80 to 240 columns. `bench/time_load.py` times builds on it, and checks that they print the same. These are its figures on four cores with AVX-512. A little over half of the time goes to the search.

| Pictures | Time for all | Most memory |
|-|-|-|
| 23 sequential JPEGs | 1.2 s | 25 MB |
| 7 progressive JPEGs | 0.5 s | 23 MB |
| 30 PNGs | 1.0 s | 19 MB |
