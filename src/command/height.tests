// A picture that --height narrows, and the spaces that fill its rows to --width.
import server/scenarios { run_command, write_file }
import ../main {
  black, black_row, black_rows, chapter, chapter_beside, filled_row, flag, flag_row, gradient_jpeg,
  gradient_png, impossible, printed, refused, too_large, too_tall, with_tool,
}

test "a picture that's taller than --height is drawn in fewer columns" with scenarios {
  with_tool(() => {
    expect run_command("--height 1 -b 18", input: black(3, 2)) == black_rows(4, 1)
    expect run_command("--height 200 -b 3000", input: black(1, 400)) == black_rows(1, 200)
    expect run_command("--height 24 -b 8k", input: black(6, 9)) == black_rows(32, 24)
    for width in [32, 33, 41666] {
      expect run_command("--height 24 -b 2M -w {width}", input: black(6, 9))
        == printed("{filled_row(32, width)}\n".repeat(24))
    }
  })
}

test "a picture that's within --height is drawn as it is without it" with scenarios {
  with_tool(() => {
    expect run_command("--height 1 -b 1k", input: black(40, 1)) == black_rows(80, 1)
    for height in [1, 5, 65535] {
      expect run_command("-w 2 --height {height} -b 38", input: flag) == printed("{flag_row}\n")
    }
  })
}

test "a narrowed picture is the one that its width gives" with scenarios {
  with_tool(() => {
    write_file("gradient", each(gradient_png, gradient_jpeg))

    // It's 20 by 18 pixels, so 7 columns take 3.15 rows, and 8 take 3.6.
    drawn = run_command("gradient --height 3 -b 300")
    expect drawn.stdout.lines().size == 3
    expect drawn == run_command("gradient -w 7 -b 300")
  })
}

test "without --width, the least budget and the limit on cells go by the narrowed picture"
    with scenarios {
  with_tool(() => {
    expect run_command("--height 2 -b 35", input: black(1, 1)) == impossible(4, 36)
    expect run_command("--height 2 -b 36", input: black(1, 1)) == black_rows(4, 2)

    // Half of this page is 32,767 columns.
    options = "-t empty.txt --page 65535 -b 1M"
    write_file("empty.txt", "")
    expect run_command("{options} --height 1000", input: black(1, 2)) == impossible(1000, 1_014_000)
    expect run_command("{options} --height 1001", input: black(1, 2)) == too_large(1001, 1_002_001)
  })
}

test "text has the rest of the page beside a narrowed picture, and goes on below the height"
    with scenarios {
  with_tool(() => {
    write_file("ch.txt", chapter)
    expect run_command("-t ch.txt --page 14 --height 2 -b 101", input: black(1, 1))
      == chapter_beside(black_row(4))

    expect run_command("-t ch.txt --page 14 --height 2 -b 100", input: black(1, 1))
      == impossible(4, 101)
  })
}

test "a narrowed picture's rows are filled to --width, and the spaces count in the budget"
    with scenarios {
  with_tool(() => {
    picture = black(1, 2)
    expect run_command("-w 4 --height 2 -b 36", input: picture)
      == printed("{filled_row(2, 4)}\n".repeat(2))
    expect run_command("-w 4 --height 2 -b 35", input: picture) == impossible(4, 36)
  })
}

test "the spaces come after the reset, whatever the palette and the blocks" with scenarios {
  with_tool(() => {
    expect run_command("-w 4 --height 2 -c 16 -b 28", input: "P2 1 2 255 120 120")
      == printed("^[100m  ^[m  \n".repeat(2))
    expect run_command("-w 6 --height 1 -b 42", input: flag) == printed("{flag_row}    \n")
  })
}

test "a filled picture is the one that it gets alone, with the budget less the spaces"
    with scenarios {
  with_tool(() => {
    write_file("gradient", gradient_png)
    for budget in [63, 64, 100, 200] {
      alone = run_command("gradient -w 7 -b {budget}").stdout
      expect alone.lines().size == 3
      expect run_command("gradient -w 12 --height 3 -b {budget + 3 * 5}")
        == printed(alone.replace("\n", "     \n"))
    }
  })
}

test "text starts two spaces after a filled row" with scenarios {
  with_tool(() => {
    write_file("ch.txt", chapter)
    (row, picture) = (filled_row(2, 4), black(1, 2))
    expect run_command("-t ch.txt -w 4 --page 14 --height 2 -b 101", input: picture)
      == chapter_beside(row)

    expect run_command("-t ch.txt -w 4 --page 14 --height 2 -b 100", input: picture)
      == impossible(4, 101)
  })
}

test "the limit on cells counts the spaces that fill the rows" with scenarios {
  with_tool(() => {
    expect run_command("-w 65535 --height 16 -b 10G", input: black(1, 1))
      == too_large(65535, 1_048_560)
    expect run_command("-w 62501 --height 16 -b 0", input: black(1, 1))
      == too_large(62501, 1_000_016)
    expect run_command("-w 62500 --height 16 -b 0", input: black(1, 1))
      == impossible(62500, 1_000_224)

    // It has only 10 rows in one column, and too many in two.
    expect run_command("-w 65535 --height 19 -b 0", input: black(1, 20))
      == impossible(65535, 655_490)
  })
}

test "a picture that's too tall in one column is refused, before its cells or its budget"
    with scenarios {
  with_tool(() => {
    for options in ["-b 0", "-b 1G", "-b 0 -w 1", "-b 0 -w 65535", "-b 8k -t novel.txt"] {
      expect run_command("--height 1 {options}", input: black(1, 3)) == too_tall(2, 1)
    }

    expect run_command("--height 199 -b 8k", input: black(1, 400)) == too_tall(200, 199)
  })
}

test "a bad text or a picture that's cut short is reported before the height" with scenarios {
  with_tool(() => {
    expect run_command("--height 1 -t gone.txt -b 0", input: black(1, 3))
      == refused(2, "\"gone.txt\": no such file or folder")
    expect run_command("--height 1 -b 0", input: "P2 1 3 255 0 0")
      == refused(2, "the picture is cut short")
  })
}
