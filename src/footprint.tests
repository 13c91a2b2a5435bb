// The picture is square, so it takes half as many rows as columns.
fn footprint_at_10(is_width_given: Bool, most_rows: Height?) -> Footprint {
  request = Request { asked_width: 10, is_width_given, most_rows, budget: 0, palette: :fixed }
  Footprint.of(formats.open(copy "P2 1 1 255 0".bytes), request)
}

test "a picture that fits is drawn and printed in the asked width" {
  expect footprint_at_10(each(false, true), each(none, some(Height(5))))
    == Footprint { drawn_width: 10, printed_width: 10, rows: 5 }
}

test "a narrowed picture is printed in the asked width only if that was given" {
  expect footprint_at_10(true, 2) == Footprint { drawn_width: 4, printed_width: 10, rows: 2 }
  expect footprint_at_10(false, 2) == Footprint { drawn_width: 4, printed_width: 4, rows: 2 }
}
