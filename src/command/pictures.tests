// The formats of picture that the command reads, and those that it refuses.
import codec
import server/scenarios { CommandResult, run_command, write_file }
import ../jpeg/edits
import ../jpeg/frame as jpeg_frame
import ../jpeg/writer
import ../main { black_rows, gradient_jpeg, gradient_png, impossible, printed, refused, with_tool }

fn write_base64(name: Str, text: Str) {
  write_file(name, codec.from_base64(text) else panic("not base64"))
}

fn unsupported_jpeg(form: Str) -> CommandResult {
  refused(2, "the picture uses a form of JPEG that {form}, which isn't supported")
}

test "a format is told by its contents" with scenarios {
  with_tool(() => {
    write_file("gradient", each(gradient_png, gradient_jpeg))

    // The mean is (97, 158, 126), and color 72 is (95, 175, 135).
    expect run_command("gradient -w 1 -b 15") == printed("^[48;5;72m ^[m\n")
  })
}

test "a picture that can't be read is refused" with scenarios {
  with_tool(() => {
    expect run_command("map.png -b 9k") == refused(2, "\"map.png\": no such file or folder")
    expect run_command("novel.txt -b 9k")
      == refused(2, "this isn't a PNG, JPEG, PPM or PGM picture")
    expect run_command("-b 9k", input: "P6 9 9 255 abc") == refused(2, "the picture is cut short")
  })
}

test "a comment may come straight after a binary picture's maximum" with scenarios {
  with_tool(() => {
    expect run_command("-w 2 -b 16", input: "P5 1 1 255#c\n\n\u{0}") == black_rows(2, 1)
  })
}

test "of several pictures in a PGM, the first is drawn" with scenarios {
  with_tool(() => {
    expect run_command("-w 2 -b 1k", input: "P2 1 2 1000 0 1000\nP2 1 1 255 99\n")
      == printed("^[48;5;16m  ^[m\n^[48;5;231m  ^[m\n")
  })
}

test "a binary PGM whose header ends in CR LF is refused" with scenarios {
  with_tool(() => {
    expect run_command("-w 2 -b 1k", input: "P5\r\n1 1\r\n255\r\nA")
      == refused(2, "the picture is damaged: bad length")
  })
}

test "a PNG that's stored on its side is drawn upright" with scenarios {
  with_tool(() => {
    // A black pixel left of a white one, in orientation 6.
    write_base64(
      "sideways.png",
      "iVBORw0KGgoAAAANSUhEUgAAAAIAAAABCAAAAADRSSBWAAAAGmVYSWZNTQAqAAAACAABARIAAwAAAAEABgAAAAAAANZnS2kAAAALSURBVHicY2D4DwABAgEAQr68aAAAAABJRU5ErkJggg==",
    )

    expect run_command("sideways.png -w 2 -b 1k") == printed("^[48;5;16m  ^[m\n^[48;5;231m  ^[m\n")

    // It's fitted to a height upright, too.
    expect run_command("sideways.png --height 2 -b 0") == impossible(2, 32)
  })
}

test "a PNG may have a spare byte after its compressed stream" with scenarios {
  with_tool(() => {
    write_base64(
      "spare.png",
      "iVBORw0KGgoAAAANSUhEUgAAAAEAAAABCAAAAAA6fptVAAAAC0lEQVR4nGNgAAAAAgABAPVIAYMAAAAASUVORK5CYII=",
    )

    expect run_command("spare.png -w 2 -b 1k") == black_rows(2, 1)
  })
}

test "a JPEG that leaves out its Huffman tables is named as unsupported" with scenarios {
  with_tool(() => {
    (before, _, after) = edits.cut_at_tables(gradient_jpeg)
    write_file("webcam.jpg", concat([before, after]))
    for budget in [9000, 0] {
      expect run_command("webcam.jpg -b {budget}")
        == unsupported_jpeg("leaves out its Huffman tables")
    }
  })
}

test "a JPEG that gives its height after its first scan is named as unsupported" with scenarios {
  with_tool(() => {
    late_height = writer.segment(0xDC, [0, 18])
    write_file("fax.jpg", edits.ending_with(edits.resized(copy gradient_jpeg, 20, 0), late_height))
    for budget in [9000, 0] {
      expect run_command("fax.jpg -b {budget}")
        == unsupported_jpeg("gives its height after its first scan")
    }
  })
}

test "a JPEG with two components is named as unsupported" with scenarios {
  with_tool(() => {
    var two = jpeg_frame.Frame.read([8, 0, 8, 0, 8, 1, 1, 0x11, 0], 100)
    two.components.push(jpeg_frame.Component { ..two.components[0], id: 2 })
    two.make_blocks()
    write_file("duotone.jpg", writer.file_of(two, [writer.Pass { components: [0, 1] }], 0))
    for budget in [9000, 0] {
      expect run_command("duotone.jpg -b {budget}") == unsupported_jpeg("has 2 color components")
    }
  })
}
