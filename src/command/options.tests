// The options, their defaults and the help, and the streams that the command uses.
import server/scenarios { run_command, start_command }
import ../main { black, black_rows, flag, flag_row, impossible, printed, with_tool }

test "a picture is read from a file or from standard input" with scenarios {
  with_tool(() => {
    expected = printed("{flag_row}\n")
    expect run_command("flag.ppm -w 2 -b 1k") == expected
    expect run_command("--width 2 --budget 38", input: flag) == expected
    expect run_command("- -w 2 -b 38 --colors 256", input: flag) == expected
  })
}

test "lost output is reported" with scenarios {
  with_tool(() => {
    process = start_command("flag.ppm -w 2 -b 1k")
    process.close_output()
    expect process.wait_for_exit(1m) == 3
  })
}

test "the width is 80 unless it's given" with scenarios {
  with_tool(() => {
    expect run_command("-b 94", input: black(80, 1)) == black_rows(80, 1)
  })
}

test "each palette has its own codes" with scenarios {
  with_tool(() => {
    gray = "P2 2 2 255 120 120 120 120"
    expect run_command("-w 2 -b 99 -c 16", input: gray) == printed("^[100m  ^[m\n")
    expect run_command("-w 2 -b 99 -c 256", input: gray) == printed("^[48;5;243m  ^[m\n")
    expect run_command("-w 2 -b 99 -c true", input: gray) == printed("^[48;2;120;120;120m  ^[m\n")
  })
}

test "an exact color's code has its red, green and blue in that order" with scenarios {
  with_tool(() => {
    expect run_command("-w 2 -c true -b 1k", input: "P3 1 1 255 10 20 200")
      == printed("^[48;2;10;20;200m  ^[m\n")
  })
}

test "a KiB is 1,024 bytes, and a k is 1,000" with scenarios {
  with_tool(() => {
    expect run_command("-w 71 -b 1KiB", input: black(3, 1)) == black_rows(71, 12)
    expect run_command("-w 71 -b 1k", input: black(3, 1)) == impossible(71, 1020)
  })
}

test "a wrong option is refused and named, before any file is read" with scenarios {
  with_tool(() => {
    for (options, name) in [
      ("flag.ppm", "--budget"),
      ("flag.ppm -b lots", "--budget"),
      ("flag.ppm -b -1", "--budget"),
      ("flag.ppm -b 9k -w 0", "width"),
      ("flag.ppm -b 9k -w 65536", "width"),
      ("flag.ppm -b 9k -c 8", "--colors"),
      ("flag.ppm -b 1k --height 0", "--height"),
      ("flag.ppm -b 9k --height -1", "--height"),
      ("flag.ppm -b 9k --height 65536", "--height"),
      ("flag.ppm -b 9k --height 1.5", "--height"),
      ("flag.ppm -b 9k --height", "--height"),
      ("-b 8k -t -", "--text"),
      ("-b 8k - --text -", "--text"),
      ("-b 8k gone.png --page 80", "--page"),
      ("-b 8k gone.png -t gone.txt -w 77", "--page"),
      ("-b 8k gone.png -t gone.txt -w 65535 --page 65535", "--page"),
      ("-b 8k gone.png -t gone.txt --page 6", "--page"),
      ("-b 8k gone.png -t gone.txt --page 1", "--page"),
      ("-b 8k gone.png -t gone.txt --page 0", "--page"),
      ("-b 8k gone.png -t gone.txt --page 65536", "--page"),
      ("-b 8k gone.png -t gone.txt -c 8", "--colors"),
    ] {
      run = run_command(options, input: black(1, 1))
      expect run.exit_code == 2 and run.stdout == "" and run.stderr.lines()[0].contains(name)
    }
  })
}

test "a page may be just 4 columns wider than the picture, and up to 65,535" with scenarios {
  with_tool(() => {
    for options in ["-w 76", "--page 7", "-w 1 --page 5", "-w 1 --page 65535"] {
      expect run_command("-t novel.txt -b 8k {options}", input: black(1, 1)).exit_code == 0
    }
  })
}

test "the page must have room for the width that's asked for, whatever the height" with scenarios {
  with_tool(() => {
    run = run_command("-t novel.txt -w 77 --height 2 -b 8k", input: black(1, 1))
    expect run.exit_code == 2 and run.stdout == "" and run.stderr.contains("--page must be")
  })
}

test "the help gives the options for text" with scenarios {
  with_tool(() => {
    help = run_command("--help").stdout
    expect help.contains("-t, --text FILE") and help.contains("--page N")
  })
}

test "the help gives --height, and -h still asks for help" with scenarios {
  with_tool(() => { expect run_command("-h").stdout.contains("\n  --height N ") })
}
