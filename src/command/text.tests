// A text beside the picture, and what it costs.
import server/scenarios { run_command, write_file }
import ../jpeg/edits
import ../main {
  black, black_row, black_rows, chapter, chapter_beside, cut_short, flag, flag_row, gradient_jpeg,
  impossible, printed, refused, too_large, with_tool,
}

test "text goes beside the picture and then below it, within one budget" with scenarios {
  with_tool(() => {
    write_file("ch.txt", chapter)
    expect run_command("-t ch.txt -w 4 --page 14 -b 101", input: black(1, 1))
      == chapter_beside(black_row(4))

    for budget in [100, 36, 0] {
      expect run_command("-t ch.txt -w 4 --page 14 -b {budget}", input: black(1, 1))
        == impossible(4, 101)
    }
  })
}

test "text may be on standard input, and the picture takes half the page" with scenarios {
  with_tool(() => {
    write_file("map.pgm", black(1, 1))
    row = black_row(10)
    text = "\u{feff}\r\nOne.\r\n\tTwo\t too.\r\n \r\n\r\n"
    expect run_command("map.pgm --text - --page 21 -b 1k", input: text)
      == printed("{row}  One.\n{row}\n{row}  Two too.\n{row}\n{row}\n")
  })
}

test "the page is 80 columns unless it's given" with scenarios {
  with_tool(() => {
    write_file("ch.txt", "x".repeat(38 + 80 + 1))
    expect run_command("-t ch.txt -b 1k", input: black(40, 1))
      == printed("{black_row(40)}  {"x".repeat(38)}\n{"x".repeat(80)}\nx\n")
  })
}

test "words are cut by their columns" with scenarios {
  with_tool(() => {
    write_file("ch.txt", "a cafe\u{301}s 地図地図地図地 “x”")
    row = black_row(4)
    expect run_command("-t ch.txt -w 4 --page 10 -b 1k", input: black(1, 1))
      == printed("{row}  a\n{row}  cafe\u{301}\ns\n地図地図地\n図地 “x”\n")
  })
}

test "the sign for the end of a verse takes a column" with scenarios {
  with_tool(() => {
    write_file("ch.txt", "abcdefgh\u{6dd}")
    row = black_row(2)
    expect run_command("-t ch.txt -w 2 --page 12 -b 1k", input: black(1, 2))
      == printed("{row}  abcdefgh\n{row}  \u{6dd}\n")
  })
}

test "paragraphs may be indented with U+3000" with scenarios {
  with_tool(() => {
    write_file("ch.txt", "\u{3000}\u{3000}山高。\n\u{3000}\u{3000}水长！\u{3000}月明。\n")
    expect run_command("-t ch.txt -w 2 -b 1k", input: black(1, 1))
      == printed("{black_row(2)}  山高。\n\n水长！ 月明。\n")
  })
}

test "a form feed separates words, and a line with only one separates paragraphs" with scenarios {
  with_tool(() => {
    write_file("ch.txt", "One.\n\u{c}\nTwo\n\u{c}and\u{c}three.\n")
    expect run_command("-t ch.txt -w 2 -b 1k", input: black(1, 1))
      == printed("{black_row(2)}  One.\n\nTwo and three.\n")
  })
}

test "controls in the text never reach the terminal" with scenarios {
  with_tool(() => {
    write_file("ch.txt", "a\u{1b}[2Jb\u{9b} c\u{7}")
    expect run_command("-t ch.txt -w 2 -b 56", input: flag)
      == printed("{flag_row}  a\u{fffd}[2Jb\u{fffd} c\u{fffd}\n")
  })
}

test "the picture is the one that it gets alone, with the budget less the text's cost"
    with scenarios {
  with_tool(() => {
    for budget in 16..=39 {
      alone = run_command("flag.ppm -w 2 -b {budget}").stdout
      expect run_command("flag.ppm -t novel.txt -w 2 --page 6 -b {budget + 8}")
        == printed(alone.replace("\n", "  It\nwas\n"))
    }
  })
}

test "a text with no words gives the picture alone" with scenarios {
  with_tool(() => {
    for text in ["", "\u{feff} \r\n\t\n"] {
      expect run_command("flag.ppm -t - -w 2 -b 38", input: text)
        == run_command("flag.ppm -w 2 -b 38")
      expect run_command("flag.ppm -t - -b 0", input: text) == impossible(40, 1080)
    }

    write_file("ch.txt", " \t\r\n\n")
    expect run_command("-t ch.txt --page 9 -b 36", input: black(1, 1)) == black_rows(4, 2)
  })
}

test "the limit of a million cells counts only the picture" with scenarios {
  with_tool(() => {
    expect run_command("-t novel.txt -w 1000 --page 65535 -b 1M", input: black(1, 2))
      == impossible(1000, 1_014_008)
  })
}

test "a text that can't be read is named, before any trouble with the picture" with scenarios {
  with_tool(() => {
    write_file("latin.txt", [u8('c'), 'a', 'f', 0xE9])
    for picture in ["-", "gone.png", "flag.ppm", "flag.ppm -w 2000 --page 3000"] {
      expect run_command("{picture} -t gone.txt -b 0", input: cut_short)
        == refused(2, "\"gone.txt\": no such file or folder")
      expect run_command("{picture} -t latin.txt -b 0", input: cut_short)
        == refused(2, "\"latin.txt\": it isn't UTF-8 text")
    }
  })
}

test "a picture that's refused prints none of the text" with scenarios {
  with_tool(() => {
    expect run_command("-t novel.txt -b 8k", input: cut_short)
      == refused(2, "the picture is cut short")
    expect run_command("-t novel.txt -w 1001 --page 2000 -b 0", input: black(1, 2))
      == too_large(1001, 1_002_001)

    // This damage is only found in the pixels, after the text has been set.
    write_file("torn.jpg", edits.torn(gradient_jpeg, 38))
    expect run_command("torn.jpg -t novel.txt -b 0").exit_code == 1
    expect run_command("torn.jpg -t novel.txt -b 8k") == refused(2, "the picture is cut short")
  })
}
