import random
import ./generate
import ./model/offers as model
import ./model/patch as model_patch

fn flat(rgb: Rgb) -> Patch { Patch.of(generate.dots_of((_, _) => rgb)) }

test "a cell is offered its own two colors, even if they're equally light" {
  (red, blue): (Rgb, Rgb) = ([100, 0, 0], [0, 0, 150])
  patch = Patch.of(generate.dots_of((x, _) => if x < 3 { red } else { blue }))
  offers = offers_for([patch], :full)
  offer = offers.at(0)
  expect offer.has(swatch.of(:exact(red))) and offer.has(swatch.of(:exact(blue)))
}

test "a cell is offered the mean of the run ahead, and the run's dark and light" {
  offers = offers_for([flat([10; 3]), flat([20; 3]), flat([200; 3]), flat([210; 3])], :full)
  offer = offers.at(0)
  for level in [10, 15, 110, 205] { expect offer.has(swatch.of(:exact([u8(level); 3]))) }
}

test "every color offered is in the palette, and is offered once" (seed: u16, palette: Palette) {
  var rng = random.new(seed)
  patches = List.filled_by(40, _ => {
    sides = [generate.random_rgb(edit rng), generate.random_rgb(edit rng)]
    Patch.of(generate.dots_of((x, _) => sides[x / 4]))
  })

  offers = offers_for(patches, palette)
  for at in 0..patches.size {
    offer = offers.at(at)
    expect offer
      .map(each_swatch => swatch.color_of(each_swatch))
      .all(color => palette.nearest(color.rgb()) == color)
    expect Set.of(offer).size == offer.size
  }
}

test "the offers are the plain version's, in the same order" (seed: u16, palette: Palette) {
  set_time_limit(120s)
  var rng = random.new(seed)
  row_dots = generate.random_row(edit rng)
  (patches, plain_patches) =
    (row_dots.map(dots => Patch.of(dots)), row_dots.map(dots => model_patch.Patch.of(dots)))
  offers = offers_for(patches, palette)
  for at, expected in model.offers_for(plain_patches, palette) {
    expect offers.at(at) == expected.map(color => swatch.of(color))
  }

  expect mean_color(patches) == model.mean_color(plain_patches)
}
