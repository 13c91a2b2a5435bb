import random
import ./plain

fn flat(rgb: Rgb) -> Patch { Patch.of(plain.dots_of((_, _) => rgb)) }

test "a cell is offered its own two colors, even if they're equally light" {
  (red, blue): (Rgb, Rgb) = ([100, 0, 0], [0, 0, 150])
  patch = Patch.of(plain.dots_of((x, _) => if x < 3 { red } else { blue }))
  [offer] = offers_for([patch], :full) else panic("not one offer")
  expect offer.has(swatch.of(:exact(red))) and offer.has(swatch.of(:exact(blue)))
}

test "a cell is offered the mean of the run ahead, and the run's dark and light" {
  offer = offers_for([flat([10; 3]), flat([20; 3]), flat([200; 3]), flat([210; 3])], :full)[0]
  for level in [10, 15, 110, 205] { expect offer.has(swatch.of(:exact([u8(level); 3]))) }
}

test "every color offered is in the palette, and is offered once" (seed: u16, palette: Palette) {
  var rng = random.new(seed)
  patches = List.filled_by(40, _ => {
    sides = [plain.random_rgb(edit rng), plain.random_rgb(edit rng)]
    Patch.of(plain.dots_of((x, _) => sides[x / 4]))
  })

  for offer in offers_for(patches, palette) {
    expect offer
      .map(each_swatch => swatch.color_of(each_swatch))
      .all(color => palette.nearest(color.rgb()) == color)
    expect Set.of(offer).size == offer.size
  }
}
