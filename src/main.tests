// These tests run the real main on a simulated machine.
import codec
import server/scenarios { CommandResult, run_command, start_command, write_file }
import ./jpeg/edits
import ./jpeg/frame as jpeg_frame
import ./jpeg/writer

fn with_tool(scene: fn()) {
  scenarios.run(main, autostart: false, files: [("flag.ppm", flag), ("novel.txt", "It was")], scene)
}

// Red above white, beside blue. At a width of 2, it's one row.
const flag = "P3 2 2 255  255 0 0  0 0 255  255 255 255  0 0 255"
const flag_row = "^[38;5;196;48;5;231m▀^[48;5;21m ^[m"

const cut_short = "P2 1 2 255 9"
const gradient_png: [u8] = embed "../test/pictures/gradient.png"
const gradient_jpeg: [u8] = embed "../test/pictures/gradient.jpg"

// A square one is drawn in half as many rows as columns.
fn black(across: Int, down: Int) -> Text { "P2 {across} {down} 255 {"0 ".repeat(across * down)}" }

fn black_row(width: Int) -> Text { "^[48;5;16m{" ".repeat(width)}^[m" }

fn filled_row(drawn_width: Int, printed_width: Int) -> Text {
  black_row(drawn_width) + " ".repeat(printed_width - drawn_width)
}

// In what's printed, ^ stands for ESC.
fn printed(text: Str) -> CommandResult { CommandResult { stdout: text.replace("^", "\u{1b}") } }

fn black_rows(width: Int, rows: Int) -> CommandResult {
  printed("{black_row(width)}\n".repeat(rows))
}

const chapter = "We cross at the ford\nby night, she said.\n\nNobody answered her.\n"

// The chapter on a page of 14 columns, with a picture of two such rows in 4 of them.
fn chapter_beside(row: Str) -> CommandResult {
  printed("{row}  We cross\n{row}  at the\nford by night,\nshe said.\n\nNobody\nanswered her.\n")
}

fn refused(exit_code: u8, message: Str) -> CommandResult {
  CommandResult { exit_code, stderr: "blockpic: {message}\n" }
}

fn too_tall(rows: Int, height: Int) -> CommandResult {
  refused(
    2,
    "the picture is too tall: even at width 1 it has {rows} rows, and --height is {height}",
  )
}

fn too_large(width: Int, cells: Int) -> CommandResult {
  refused(
    2,
    "the drawing is too large: at width {width} it has {cells} cells, and the most is 1000000",
  )
}

fn impossible(width: Int, least: Int) -> CommandResult {
  refused(
    1,
    "the budget is impossible: at width {width}, this picture needs at least {least} bytes",
  )
}

test "a picture is read from a file or from standard input" with scenarios {
  with_tool(() => {
    expected = printed("{flag_row}\n")
    expect run_command("flag.ppm -w 2 -b 1k") == expected
    expect run_command("--width 2 --budget 38", input: flag) == expected
    expect run_command("- -w 2 -b 38 --colors 256", input: flag) == expected
  })
}

test "each palette has its own codes" with scenarios {
  with_tool(() => {
    gray = "P2 2 2 255 120 120 120 120"
    expect run_command("-w 2 -b 99 -c 16", input: gray) == printed("^[100m  ^[m\n")
    expect run_command("-w 2 -b 99 -c 256", input: gray) == printed("^[48;5;243m  ^[m\n")
    expect run_command("-w 2 -b 99 -c true", input: gray) == printed("^[48;2;120;120;120m  ^[m\n")
  })
}

test "an exact color's code has its red, green and blue in that order" with scenarios {
  with_tool(() => {
    expect run_command("-w 2 -c true -b 1k", input: "P3 1 1 255 10 20 200")
      == printed("^[48;2;10;20;200m  ^[m\n")
  })
}

test "a KiB is 1,024 bytes, and a k is 1,000" with scenarios {
  with_tool(() => {
    expect run_command("-w 71 -b 1KiB", input: black(3, 1)) == black_rows(71, 12)
    expect run_command("-w 71 -b 1k", input: black(3, 1)) == impossible(71, 1020)
  })
}

test "the width is 80 unless it's given" with scenarios {
  with_tool(() => {
    expect run_command("-b 94", input: black(80, 1)) == black_rows(80, 1)
  })
}

test "an impossible budget is refused, with the least that would do" with scenarios {
  with_tool(() => {
    for budget in [0, 15] {
      expect run_command("flag.ppm -w 2 -b {budget}") == impossible(2, 16)
    }

    expect run_command("flag.ppm -w 2 -b 16").stdout.size == 16
  })
}

type Small = Int where 1 <= it <= 6

test "any picture is drawn in its least budget, and refused in a byte less" (
  across: Small,
  down: Small,
  width: Small,
) with scenarios {
  set_time_limit(120s)
  (colors, row_overhead) = each(("16", 9), ("256", 14), ("true", 14))
  least = grid.row_count(across, down, width) * (width + row_overhead)
  with_tool(() => {
    (options, picture) = ("-w {width} -c {colors}", black(across, down))
    expect run_command("{options} -b {least - 1}", input: picture) == impossible(width, least)
    expect run_command("{options} -b {least}", input: picture).stdout.size == least
  })
}

test "the least budget is given in full for the largest drawings" with scenarios {
  with_tool(() => {
    expect run_command("-w 1000 -b 1M", input: black(1, 2)) == impossible(1000, 1_014_000)
    expect run_command("-w 1414 -b 1M -c 16", input: black(1, 1)) == impossible(1414, 1_006_061)
  })
}

test "a drawing of over a million cells is refused, whatever its budget" with scenarios {
  with_tool(() => {
    expect run_command("-w 1001 -b 8k", input: black(1, 2)) == too_large(1001, 1_002_001)
    expect run_command("-w 1001 -b 2M", input: black(1, 2)) == too_large(1001, 1_002_001)
    expect run_command("-w 1415 -b 1M -c 16", input: black(1, 1)) == too_large(1415, 1_001_820)
    expect run_command("-w 65535 -b 10G", input: black(1, 1)) == too_large(65535, 2_147_450_880)
  })
}

test "a million cells are allowed, and one more isn't" with scenarios {
  with_tool(() => {
    expect run_command("-w 1000 -b 1M", input: black(1, 2)).exit_code == 1
    expect run_command("-w 9901 -b 1M", input: black(49, 1)) == too_large(9901, 1_000_001)
  })
}

test "a wrong option or a picture that's cut short is reported before the size" with scenarios {
  with_tool(() => {
    expect run_command("-w 65535 -b 10G -c 8", input: black(1, 1)).stderr
      .contains("--colors must be")
    expect run_command("-w 65535 -b 10G", input: cut_short)
      == refused(2, "the picture is cut short")
  })
}

test "there's no limit on the budget" with scenarios {
  with_tool(() => {
    expect run_command("-w 2 -b 10G", input: black(1, 1)) == black_rows(2, 1)
  })
}

test "a picture that can't be read is refused" with scenarios {
  with_tool(() => {
    expect run_command("map.png -b 9k") == refused(2, "\"map.png\": no such file or folder")
    expect run_command("novel.txt -b 9k")
      == refused(2, "this isn't a PNG, JPEG, PPM or PGM picture")
    expect run_command("-b 9k", input: "P6 9 9 255 abc") == refused(2, "the picture is cut short")
  })
}

test "a wrong option is refused and named, before any file is read" with scenarios {
  with_tool(() => {
    for (options, name) in [
      ("flag.ppm", "--budget"),
      ("flag.ppm -b lots", "--budget"),
      ("flag.ppm -b -1", "--budget"),
      ("flag.ppm -b 9k -w 0", "width"),
      ("flag.ppm -b 9k -w 65536", "width"),
      ("flag.ppm -b 9k -c 8", "--colors"),
      ("flag.ppm -b 1k --height 0", "--height"),
      ("flag.ppm -b 9k --height -1", "--height"),
      ("flag.ppm -b 9k --height 65536", "--height"),
      ("flag.ppm -b 9k --height 1.5", "--height"),
      ("flag.ppm -b 9k --height", "--height"),
      ("-b 8k -t -", "--text"),
      ("-b 8k - --text -", "--text"),
      ("-b 8k gone.png --page 80", "--page"),
      ("-b 8k gone.png -t gone.txt -w 77", "--page"),
      ("-b 8k gone.png -t gone.txt -w 65535 --page 65535", "--page"),
      ("-b 8k gone.png -t gone.txt --page 6", "--page"),
      ("-b 8k gone.png -t gone.txt --page 1", "--page"),
      ("-b 8k gone.png -t gone.txt --page 0", "--page"),
      ("-b 8k gone.png -t gone.txt --page 65536", "--page"),
      ("-b 8k gone.png -t gone.txt -c 8", "--colors"),
    ] {
      run = run_command(options, input: black(1, 1))
      expect run.exit_code == 2 and run.stdout == "" and run.stderr.lines()[0].contains(name)
    }
  })
}

test "lost output is reported" with scenarios {
  with_tool(() => {
    process = start_command("flag.ppm -w 2 -b 1k")
    process.close_output()
    expect process.wait_for_exit(1m) == 3
  })
}

test "a format is told by its contents" with scenarios {
  with_tool(() => {
    write_file("gradient", each(gradient_png, gradient_jpeg))

    // The mean is (97, 158, 126), and color 72 is (95, 175, 135).
    expect run_command("gradient -w 1 -b 15") == printed("^[48;5;72m ^[m\n")
  })
}

fn write_base64(name: Str, text: Str) {
  write_file(name, codec.from_base64(text) else panic("not base64"))
}

test "a PNG that's stored on its side is drawn upright" with scenarios {
  with_tool(() => {
    // A black pixel left of a white one, in orientation 6.
    write_base64(
      "sideways.png",
      "iVBORw0KGgoAAAANSUhEUgAAAAIAAAABCAAAAADRSSBWAAAAGmVYSWZNTQAqAAAACAABARIAAwAAAAEABgAAAAAAANZnS2kAAAALSURBVHicY2D4DwABAgEAQr68aAAAAABJRU5ErkJggg==",
    )

    expect run_command("sideways.png -w 2 -b 1k") == printed("^[48;5;16m  ^[m\n^[48;5;231m  ^[m\n")

    // It's fitted to a height upright, too.
    expect run_command("sideways.png --height 2 -b 0") == impossible(2, 32)
  })
}

test "a comment may come straight after a binary picture's maximum" with scenarios {
  with_tool(() => {
    expect run_command("-w 2 -b 16", input: "P5 1 1 255#c\n\n\u{0}") == black_rows(2, 1)
  })
}

test "of several pictures in a PGM, the first is drawn" with scenarios {
  with_tool(() => {
    expect run_command("-w 2 -b 1k", input: "P2 1 2 1000 0 1000\nP2 1 1 255 99\n")
      == printed("^[48;5;16m  ^[m\n^[48;5;231m  ^[m\n")
  })
}

test "a binary PGM whose header ends in CR LF is refused" with scenarios {
  with_tool(() => {
    expect run_command("-w 2 -b 1k", input: "P5\r\n1 1\r\n255\r\nA")
      == refused(2, "the picture is damaged: bad length")
  })
}

test "a PNG may have a spare byte after its compressed stream" with scenarios {
  with_tool(() => {
    write_base64(
      "spare.png",
      "iVBORw0KGgoAAAANSUhEUgAAAAEAAAABCAAAAAA6fptVAAAAC0lEQVR4nGNgAAAAAgABAPVIAYMAAAAASUVORK5CYII=",
    )

    expect run_command("spare.png -w 2 -b 1k") == black_rows(2, 1)
  })
}

fn unsupported_jpeg(form: Str) -> CommandResult {
  refused(2, "the picture uses a form of JPEG that {form}, which isn't supported")
}

test "a JPEG that leaves out its Huffman tables is named as unsupported" with scenarios {
  with_tool(() => {
    (before, _, after) = edits.cut_at_tables(gradient_jpeg)
    write_file("webcam.jpg", concat([before, after]))
    for budget in [9000, 0] {
      expect run_command("webcam.jpg -b {budget}")
        == unsupported_jpeg("leaves out its Huffman tables")
    }
  })
}

test "a JPEG that gives its height after its first scan is named as unsupported" with scenarios {
  with_tool(() => {
    late_height = writer.segment(0xDC, [0, 18])
    write_file("fax.jpg", edits.ending_with(edits.resized(copy gradient_jpeg, 20, 0), late_height))
    for budget in [9000, 0] {
      expect run_command("fax.jpg -b {budget}")
        == unsupported_jpeg("gives its height after its first scan")
    }
  })
}

test "a JPEG with two components is named as unsupported" with scenarios {
  with_tool(() => {
    var two = jpeg_frame.Frame.read([8, 0, 8, 0, 8, 1, 1, 0x11, 0], 100)
    two.components.push(jpeg_frame.Component { ..two.components[0], id: 2 })
    two.make_blocks()
    write_file("duotone.jpg", writer.file_of(two, [writer.Pass { components: [0, 1] }], 0))
    for budget in [9000, 0] {
      expect run_command("duotone.jpg -b {budget}") == unsupported_jpeg("has 2 color components")
    }
  })
}

test "text goes beside the picture and then below it, within one budget" with scenarios {
  with_tool(() => {
    write_file("ch.txt", chapter)
    expect run_command("-t ch.txt -w 4 --page 14 -b 101", input: black(1, 1))
      == chapter_beside(black_row(4))

    for budget in [100, 36, 0] {
      expect run_command("-t ch.txt -w 4 --page 14 -b {budget}", input: black(1, 1))
        == impossible(4, 101)
    }
  })
}

test "text may be on standard input, and the picture takes half the page" with scenarios {
  with_tool(() => {
    write_file("map.pgm", black(1, 1))
    row = black_row(10)
    text = "\u{feff}\r\nOne.\r\n\tTwo\t too.\r\n \r\n\r\n"
    expect run_command("map.pgm --text - --page 21 -b 1k", input: text)
      == printed("{row}  One.\n{row}\n{row}  Two too.\n{row}\n{row}\n")
  })
}

test "the page is 80 columns unless it's given" with scenarios {
  with_tool(() => {
    write_file("ch.txt", "x".repeat(38 + 80 + 1))
    expect run_command("-t ch.txt -b 1k", input: black(40, 1))
      == printed("{black_row(40)}  {"x".repeat(38)}\n{"x".repeat(80)}\nx\n")
  })
}

test "words are cut by their columns" with scenarios {
  with_tool(() => {
    write_file("ch.txt", "a cafe\u{301}s 地図地図地図地 “x”")
    row = black_row(4)
    expect run_command("-t ch.txt -w 4 --page 10 -b 1k", input: black(1, 1))
      == printed("{row}  a\n{row}  cafe\u{301}\ns\n地図地図地\n図地 “x”\n")
  })
}

test "the sign for the end of a verse takes a column" with scenarios {
  with_tool(() => {
    write_file("ch.txt", "abcdefgh\u{6dd}")
    row = black_row(2)
    expect run_command("-t ch.txt -w 2 --page 12 -b 1k", input: black(1, 2))
      == printed("{row}  abcdefgh\n{row}  \u{6dd}\n")
  })
}

test "paragraphs may be indented with U+3000" with scenarios {
  with_tool(() => {
    write_file("ch.txt", "\u{3000}\u{3000}山高。\n\u{3000}\u{3000}水长！\u{3000}月明。\n")
    expect run_command("-t ch.txt -w 2 -b 1k", input: black(1, 1))
      == printed("{black_row(2)}  山高。\n\n水长！ 月明。\n")
  })
}

test "a form feed separates words, and a line with only one separates paragraphs" with scenarios {
  with_tool(() => {
    write_file("ch.txt", "One.\n\u{c}\nTwo\n\u{c}and\u{c}three.\n")
    expect run_command("-t ch.txt -w 2 -b 1k", input: black(1, 1))
      == printed("{black_row(2)}  One.\n\nTwo and three.\n")
  })
}

test "controls in the text never reach the terminal" with scenarios {
  with_tool(() => {
    write_file("ch.txt", "a\u{1b}[2Jb\u{9b} c\u{7}")
    expect run_command("-t ch.txt -w 2 -b 56", input: flag)
      == printed("{flag_row}  a\u{fffd}[2Jb\u{fffd} c\u{fffd}\n")
  })
}

test "the picture is the one that it gets alone, with the budget less the text's cost"
    with scenarios {
  with_tool(() => {
    for budget in 16..=39 {
      alone = run_command("flag.ppm -w 2 -b {budget}").stdout
      expect run_command("flag.ppm -t novel.txt -w 2 --page 6 -b {budget + 8}")
        == printed(alone.replace("\n", "  It\nwas\n"))
    }
  })
}

test "a text with no words gives the picture alone" with scenarios {
  with_tool(() => {
    for text in ["", "\u{feff} \r\n\t\n"] {
      expect run_command("flag.ppm -t - -w 2 -b 38", input: text)
        == run_command("flag.ppm -w 2 -b 38")
      expect run_command("flag.ppm -t - -b 0", input: text) == impossible(40, 1080)
    }

    write_file("ch.txt", " \t\r\n\n")
    expect run_command("-t ch.txt --page 9 -b 36", input: black(1, 1)) == black_rows(4, 2)
  })
}

test "a page may be just 4 columns wider than the picture, and up to 65,535" with scenarios {
  with_tool(() => {
    for options in ["-w 76", "--page 7", "-w 1 --page 5", "-w 1 --page 65535"] {
      expect run_command("-t novel.txt -b 8k {options}", input: black(1, 1)).exit_code == 0
    }
  })
}

test "a text that can't be read is named, before any trouble with the picture" with scenarios {
  with_tool(() => {
    write_file("latin.txt", [u8('c'), 'a', 'f', 0xE9])
    for picture in ["-", "gone.png", "flag.ppm", "flag.ppm -w 2000 --page 3000"] {
      expect run_command("{picture} -t gone.txt -b 0", input: cut_short)
        == refused(2, "\"gone.txt\": no such file or folder")
      expect run_command("{picture} -t latin.txt -b 0", input: cut_short)
        == refused(2, "\"latin.txt\": it isn't UTF-8 text")
    }
  })
}

test "a picture that's refused prints none of the text" with scenarios {
  with_tool(() => {
    expect run_command("-t novel.txt -b 8k", input: cut_short)
      == refused(2, "the picture is cut short")
    expect run_command("-t novel.txt -w 1001 --page 2000 -b 0", input: black(1, 2))
      == too_large(1001, 1_002_001)

    // This damage is only found in the pixels, after the text has been set.
    write_file("torn.jpg", edits.torn(gradient_jpeg, 38))
    expect run_command("torn.jpg -t novel.txt -b 0").exit_code == 1
    expect run_command("torn.jpg -t novel.txt -b 8k") == refused(2, "the picture is cut short")
  })
}

test "the limit of a million cells counts only the picture" with scenarios {
  with_tool(() => {
    expect run_command("-t novel.txt -w 1000 --page 65535 -b 1M", input: black(1, 2))
      == impossible(1000, 1_014_008)
  })
}

test "the help gives the options for text" with scenarios {
  with_tool(() => {
    help = run_command("--help").stdout
    expect help.contains("-t, --text FILE") and help.contains("--page N")
  })
}

test "a picture that's taller than --height is drawn in fewer columns" with scenarios {
  with_tool(() => {
    expect run_command("--height 1 -b 18", input: black(3, 2)) == black_rows(4, 1)
    expect run_command("--height 200 -b 3000", input: black(1, 400)) == black_rows(1, 200)
    expect run_command("--height 24 -b 8k", input: black(6, 9)) == black_rows(32, 24)
    for width in [32, 33, 41666] {
      expect run_command("--height 24 -b 2M -w {width}", input: black(6, 9))
        == printed("{filled_row(32, width)}\n".repeat(24))
    }
  })
}

test "a picture that's within --height is drawn as it is without it" with scenarios {
  with_tool(() => {
    expect run_command("--height 1 -b 1k", input: black(40, 1)) == black_rows(80, 1)
    for height in [1, 5, 65535] {
      expect run_command("-w 2 --height {height} -b 38", input: flag) == printed("{flag_row}\n")
    }
  })
}

test "a narrowed picture is the one that its width gives" with scenarios {
  with_tool(() => {
    write_file("gradient", each(gradient_png, gradient_jpeg))

    // It's 20 by 18 pixels, so 7 columns take 3.15 rows, and 8 take 3.6.
    drawn = run_command("gradient --height 3 -b 300")
    expect drawn.stdout.lines().size == 3
    expect drawn == run_command("gradient -w 7 -b 300")
  })
}

test "without --width, the least budget and the limit on cells go by the narrowed picture"
    with scenarios {
  with_tool(() => {
    expect run_command("--height 2 -b 35", input: black(1, 1)) == impossible(4, 36)
    expect run_command("--height 2 -b 36", input: black(1, 1)) == black_rows(4, 2)

    // Half of this page is 32,767 columns.
    options = "-t empty.txt --page 65535 -b 1M"
    write_file("empty.txt", "")
    expect run_command("{options} --height 1000", input: black(1, 2)) == impossible(1000, 1_014_000)
    expect run_command("{options} --height 1001", input: black(1, 2)) == too_large(1001, 1_002_001)
  })
}

test "a picture that's too tall in one column is refused, before its cells or its budget"
    with scenarios {
  with_tool(() => {
    for options in ["-b 0", "-b 1G", "-b 0 -w 1", "-b 0 -w 65535", "-b 8k -t novel.txt"] {
      expect run_command("--height 1 {options}", input: black(1, 3)) == too_tall(2, 1)
    }

    expect run_command("--height 199 -b 8k", input: black(1, 400)) == too_tall(200, 199)
  })
}

test "a bad text or a picture that's cut short is reported before the height" with scenarios {
  with_tool(() => {
    expect run_command("--height 1 -t gone.txt -b 0", input: black(1, 3))
      == refused(2, "\"gone.txt\": no such file or folder")
    expect run_command("--height 1 -b 0", input: "P2 1 3 255 0 0")
      == refused(2, "the picture is cut short")
  })
}

test "text has the rest of the page beside a narrowed picture, and goes on below the height"
    with scenarios {
  with_tool(() => {
    write_file("ch.txt", chapter)
    expect run_command("-t ch.txt --page 14 --height 2 -b 101", input: black(1, 1))
      == chapter_beside(black_row(4))

    expect run_command("-t ch.txt --page 14 --height 2 -b 100", input: black(1, 1))
      == impossible(4, 101)
  })
}

test "the page must have room for the width that's asked for, whatever the height" with scenarios {
  with_tool(() => {
    run = run_command("-t novel.txt -w 77 --height 2 -b 8k", input: black(1, 1))
    expect run.exit_code == 2 and run.stdout == "" and run.stderr.contains("--page must be")
  })
}

test "the help gives --height, and -h still asks for help" with scenarios {
  with_tool(() => { expect run_command("-h").stdout.contains("\n  --height N ") })
}

test "a narrowed picture's rows are filled to --width, and the spaces count in the budget"
    with scenarios {
  with_tool(() => {
    picture = black(1, 2)
    expect run_command("-w 4 --height 2 -b 36", input: picture)
      == printed("{filled_row(2, 4)}\n".repeat(2))
    expect run_command("-w 4 --height 2 -b 35", input: picture) == impossible(4, 36)
  })
}

test "the spaces come after the reset, whatever the palette and the blocks" with scenarios {
  with_tool(() => {
    expect run_command("-w 4 --height 2 -c 16 -b 28", input: "P2 1 2 255 120 120")
      == printed("^[100m  ^[m  \n".repeat(2))
    expect run_command("-w 6 --height 1 -b 42", input: flag) == printed("{flag_row}    \n")
  })
}

test "text starts two spaces after a filled row" with scenarios {
  with_tool(() => {
    write_file("ch.txt", chapter)
    (row, picture) = (filled_row(2, 4), black(1, 2))
    expect run_command("-t ch.txt -w 4 --page 14 --height 2 -b 101", input: picture)
      == chapter_beside(row)

    expect run_command("-t ch.txt -w 4 --page 14 --height 2 -b 100", input: picture)
      == impossible(4, 101)
  })
}

test "a filled picture is the one that it gets alone, with the budget less the spaces"
    with scenarios {
  with_tool(() => {
    write_file("gradient", gradient_png)
    for budget in [63, 64, 100, 200] {
      alone = run_command("gradient -w 7 -b {budget}").stdout
      expect alone.lines().size == 3
      expect run_command("gradient -w 12 --height 3 -b {budget + 3 * 5}")
        == printed(alone.replace("\n", "     \n"))
    }
  })
}

test "the limit on cells counts the spaces that fill the rows" with scenarios {
  with_tool(() => {
    expect run_command("-w 65535 --height 16 -b 10G", input: black(1, 1))
      == too_large(65535, 1_048_560)
    expect run_command("-w 62501 --height 16 -b 0", input: black(1, 1))
      == too_large(62501, 1_000_016)
    expect run_command("-w 62500 --height 16 -b 0", input: black(1, 1))
      == impossible(62500, 1_000_224)

    // It has only 10 rows in one column, and too many in two.
    expect run_command("-w 65535 --height 19 -b 0", input: black(1, 20))
      == impossible(65535, 655_490)
  })
}
