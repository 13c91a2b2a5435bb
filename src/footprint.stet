// Works out the cells that a picture takes on the page. It has three widths:
// - The *asked* width is --width, or its default.
// - The *drawn* width is the picture's own, which is less if --height narrows it.
// - The *printed* width is a whole row's. Spaces fill it to --width, if that was given.
import ./formats { Source }
import ./grid { Height, RowCount, TooTall, Width }
import ./options { Request }

pub type Footprint {
  pub readonly drawn_width: Width,
  pub readonly printed_width: Width,
  pub readonly rows: RowCount,
}
  claim @drawn_width <= @printed_width

pub fn Footprint.of(source: Source, request: Request) -> Footprint fails TooTall {
  spec asked = request.asked_width
  claim fails == (request.most_rows is some(most) and source.grid(1).rows > most)
  claim if fails TooTall(e) {
    e.least == source.grid(1).rows and e.height == request.most_rows
  }

  claim if succeeds {
    is_widest(result.drawn_width, source, asked, request.most_rows)
  }

  claim if succeeds {
    result.rows == source.grid(result.drawn_width).rows
      and result.printed_width == if request.is_width_given { asked } else { result.drawn_width }
  }

  drawn_width = if request.most_rows is some(most) {
    source.grid(request.asked_width).width_within(most)
  } else {
    request.asked_width
  }

  printed_width = if request.is_width_given { request.asked_width } else { drawn_width }
  Footprint { drawn_width, printed_width, rows: source.grid(drawn_width).rows }
}

// Whether `drawn` is the asked width or, if that gives too many rows, the greatest that doesn't.
spec fn is_widest(drawn: Width, source: Source, asked: Width, most_rows: Height?) -> Bool {
  if most_rows is some(most) and source.grid(asked).rows > most {
    drawn < asked and source.grid(drawn).rows <= most and every wider: Width {
      if wider > drawn { source.grid(wider).rows > most }
    }
  } else {
    drawn == asked
  }
}

// The spaces that follow each row's reset.
pub fn Footprint.fill(self) -> Size { @printed_width - @drawn_width }
