// The least budget and the limit on cells, for a picture by itself.
import server/scenarios { run_command }
import ../grid
import ../main { black, black_rows, cut_short, impossible, refused, too_large, with_tool }

type Small = Int where 1 <= it <= 6

test "an impossible budget is refused, with the least that would do" with scenarios {
  with_tool(() => {
    for budget in [0, 15] {
      expect run_command("flag.ppm -w 2 -b {budget}") == impossible(2, 16)
    }

    expect run_command("flag.ppm -w 2 -b 16").stdout.size == 16
  })
}

test "any picture is drawn in its least budget, and refused in a byte less" (
  across: Small,
  down: Small,
  width: Small,
) with scenarios {
  set_time_limit(120s)
  (colors, row_overhead) = each(("16", 9), ("256", 14), ("true", 14))
  least = grid.row_count(across, down, width) * (width + row_overhead)
  with_tool(() => {
    (options, picture) = ("-w {width} -c {colors}", black(across, down))
    expect run_command("{options} -b {least - 1}", input: picture) == impossible(width, least)
    expect run_command("{options} -b {least}", input: picture).stdout.size == least
  })
}

test "the least budget is given in full for the largest drawings" with scenarios {
  with_tool(() => {
    expect run_command("-w 1000 -b 1M", input: black(1, 2)) == impossible(1000, 1_014_000)
    expect run_command("-w 1414 -b 1M -c 16", input: black(1, 1)) == impossible(1414, 1_006_061)
  })
}

test "there's no limit on the budget" with scenarios {
  with_tool(() => {
    expect run_command("-w 2 -b 10G", input: black(1, 1)) == black_rows(2, 1)
  })
}

test "a drawing of over a million cells is refused, whatever its budget" with scenarios {
  with_tool(() => {
    expect run_command("-w 1001 -b 8k", input: black(1, 2)) == too_large(1001, 1_002_001)
    expect run_command("-w 1001 -b 2M", input: black(1, 2)) == too_large(1001, 1_002_001)
    expect run_command("-w 1415 -b 1M -c 16", input: black(1, 1)) == too_large(1415, 1_001_820)
    expect run_command("-w 65535 -b 10G", input: black(1, 1)) == too_large(65535, 2_147_450_880)
  })
}

test "a million cells are allowed, and one more isn't" with scenarios {
  with_tool(() => {
    expect run_command("-w 1000 -b 1M", input: black(1, 2)).exit_code == 1
    expect run_command("-w 9901 -b 1M", input: black(49, 1)) == too_large(9901, 1_000_001)
  })
}

test "a wrong option or a picture that's cut short is reported before the size" with scenarios {
  with_tool(() => {
    expect run_command("-w 65535 -b 10G -c 8", input: black(1, 1)).stderr
      .contains("--colors must be")
    expect run_command("-w 65535 -b 10G", input: cut_short)
      == refused(2, "the picture is cut short")
  })
}
