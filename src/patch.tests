import random
import ./plain

test "an error is what comparing each dot gives" (seed: u16, cell: Cell) {
  var rng = random.new(seed)
  dots = plain.dots_of((_, _) => plain.random_rgb(edit rng))
  expect Patch.of(dots).error(cell) == plain.error(dots, plain.shown(cell))
}

test "the largest error fits" {
  white = Patch.of([[255; 64]; 3])
  expect white.error(:space(:fixed(16))) == 64 * 9 * 255 * 255
}

test "each block is recognized from its own picture" {
  (ink, paper): (Rgb, Rgb) = ([200, 30, 0], [0, 30, 90])
  for block in Block.all {
    drawn = plain.shown(:block(block, :exact(ink), :exact(paper)))
    expect Patch.of(plain.dots_of((x, y) => drawn.dot(x, y))).best_block(ink, paper) == block
  }
}
