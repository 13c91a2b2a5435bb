// The plain version of ../sampler.stet, which works out every dot of an upright picture in F64s.
import ../blocks { dot_count, side }
import ../grid { Dots, Width }
import ../picture { Length, Picture }

// Returns the cells of one row. Each dot is the mean of the part of the picture that it covers.
pub fn sample_row(picture: Picture, width: Width, row: Int) -> List<Dots> {
  rows = grid.row_count(picture.width, picture.height, width)
  across = List.filled_by(width * side, x => Span.of(x, width * side, picture.width))
  var cells = List.filled(width, [[u8(0); dot_count]; 3])
  var mixed = List.filled(3 * picture.width, F64(0))
  for y in 0..side {
    down = Span.of(row * side + y, rows * side, picture.height)
    mixed.fill(0.0)
    for at, share in down.shares { add_line(edit mixed, picture.line(down.first + at), share) }

    for x, span in across {
      var mean = [F64(0); 3]
      for at, share in span.shares {
        for channel in 0..3 {
          mean[channel] += share * mixed[3 * (span.first + at) + channel]
        }
      }

      for channel in 0..3 {
        level = (mean[channel] + 0.5).to_int_clamped(0, 255)
        cells[x / side][channel][y * side + x % side] = u8(level)
      }
    }
  }

  cells
}

fn add_line(edit mixed: [F64], line: [u8], share: F64) {
  require mixed.size == line.size

  for at in 0..line.size { mixed[at] += share * F64(line[at]) }
}

// The pixels that one dot covers along an axis, and the share of the dot that each of them fills.
type Span { first: Int, shares: List<F64> }

fn Span.of(dot: Int, dots: Int, pixels: Length) -> Span {
  // In these units a dot is `pixels` long and a pixel is `dots` long, so every edge is whole.
  (start, end) = (dot * pixels, (dot + 1) * pixels)
  first = start / dots
  shares = List.filled_by(end.ceil_div(dots) - first, at => {
    pixel = first + at
    F64(min(end, (pixel + 1) * dots) - max(start, pixel * dots)) / F64(pixels)
  })

  Span { first, shares }
}
