import random
import ./color { Color }
import ./generate
import ./model/patch as model
import ./plain

test "an error is what comparing each dot gives" (seed: u16, ink: Color, paper: Color) {
  var rng = random.new(seed)
  dots = generate.dots_of((_, _) => generate.random_rgb(edit rng))
  errors = Patch.of(dots).errors(ink.rgb(), paper.rgb())
  expect errors.solid == plain.error(dots, plain.shown(:solid(ink)))
  expect errors.space == plain.error(dots, plain.shown(:space(paper)))
  expect errors.block == plain.error(dots, plain.shown(:block(errors.shape, ink, paper)))
  expect errors.space == Patch.of(dots).flat_error(paper.rgb())
  expect errors.shape == model.Patch.of(dots).best_block(ink.rgb(), paper.rgb())
}

test "the parts add up to what's under each block's mask" (seed: u16) {
  var rng = random.new(seed)
  dots = generate.dots_of((_, _) => generate.random_rgb(edit rng))
  patch = Patch.of(dots)
  for at, area in model.Patch.of(dots).inked {
    var parts = [Amount(0); part_count]
    for part, count in part_dots { parts[part] = count }
    expect under_block(at, parts, dot_count) == area.count
    for channel, sum in area.sums {
      for part in 0..part_count { parts[part] = patch.sum(channel, part) }
      expect under_block(at, parts, patch.whole[channel]) == sum
    }
  }
}

test "the largest error fits" {
  white = Patch.of([[255; 64]; 3])
  expect white.flat_error([0; 3]) == 64 * 9 * 255 * 255
  expect white.errors([0; 3], [255; 3]).block == 8 * 9 * 255 * 255
  expect white.errors([255; 3], [0; 3]).block == 8 * 9 * 255 * 255
}

test "each block is recognized from its own picture" {
  (ink, paper): (Rgb, Rgb) = ([200, 30, 0], [0, 30, 90])
  for block in Block.all {
    drawn = plain.shown(:block(block, :exact(ink), :exact(paper)))
    patch = Patch.of(generate.dots_of((x, y) => drawn.dot(x, y)))
    expect patch.errors(ink, paper).shape == block and not patch.is_even
  }
}

test "a patch of one color is even" (rgb: Rgb) {
  expect Patch.of(generate.dots_of((_, _) => rgb)).is_even
}
