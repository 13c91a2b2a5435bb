// Makes colors, cells and rows for tests to work on.
import random
import ./color { Rgb }
import ./grid { Dots }

pub fn dots_of(paint: fn(Int, Int) -> Rgb) -> Dots {
  var dots = [[u8(0); 64]; 3]
  for at in 0..64 {
    for channel, value in paint(at % 8, at / 8) { dots[channel][at] = value }
  }

  dots
}

pub fn random_rgb(edit rng: random.Rng) -> Rgb {
  [u8(rng.below(256)), u8(rng.below(256)), u8(rng.below(256))]
}

// A row of flat, two-colored and grainy cells, in colors that may be close or far apart.
pub fn random_row(edit rng: random.Rng) -> List<Dots> {
  spread = 1 << rng.below(9)
  darkest = rng.below(257 - spread)
  colors = List.filled_by(1 + rng.below(40), _ => {
    var rgb: Rgb = [0; 3]
    for edit value in rgb { value = u8(darkest + rng.below(spread)) }
    rgb
  })

  List.filled_by(1 + rng.below(48), _ => {
    (first, second) = (colors[rng.below(colors.size)], colors[rng.below(colors.size)])
    (kind, across, down) = (rng.below(3), rng.below(9), rng.below(9))
    dots_of((x, y) => match kind {
      0 => first
      1 => if (x < across) == (y < down) { first } else { second }
      else => colors[rng.below(colors.size)]
    })
  })
}
