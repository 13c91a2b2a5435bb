// The plain version of ../patch.stet, which adds up the dots under every block.
import ../blocks { Block, block_count, dot_count }
import ../color { Rgb, channel_weights }
import ../grid { Dots }
import ../row { Cell }

// The number of some of a cell's dots, and their sum in each channel.
pub data Area { count: u16, sums: [u16; 3] }

pub type Patch {
  pub readonly whole: Area,
  pub readonly inked: [Area; block_count],  // What's under each block's mask.
  pub readonly error_in_black: i32,
}

pub fn Patch.of(dots: Dots) -> Patch {
  var inked = [Area { count: 0, sums: [0; 3] }; block_count]
  for at, block in Block.all { inked[at] = Area.under(dots, block.mask) }

  var error_in_black = 0
  for channel in 0..3 {
    for dot in dots[channel] { error_in_black += channel_weights[channel] * dot * dot }
  }

  Patch { whole: Area.under(dots, u64.max_value()), inked, error_in_black: i32(error_in_black) }
}

fn Area.under(dots: Dots, mask: u64) -> Area {
  var sums = [u16(0); 3]
  for channel in 0..3 {
    var sum: u16 = 0
    for at in 0..dot_count {
      sum += if (mask >> at) & 1 == 1 { u16(dots[channel][at]) } else { 0 }
    }

    sums[channel] = sum
  }

  Area { count: u16(mask.count_ones()), sums }
}

// How much the area's error changes if it's drawn in this color and not in black.
fn Area.error_change(self, rgb: Rgb) -> Int {
  var change = 0
  for channel, value in rgb {
    change += channel_weights[channel] * value * (Int(@count) * value - 2 * Int(@sums[channel]))
  }

  change
}

fn Patch.flat_error(self, rgb: Rgb) -> Int { @error_in_black + @whole.error_change(rgb) }

// How much the error changes if the block is inked over a cell of this paper.
fn Patch.inking_change(self, block: Block, ink: Rgb, paper: Rgb) -> Int {
  area = @inked[Int(block)]
  area.error_change(ink) - area.error_change(paper)
}

pub fn Patch.error(self, cell: Cell) -> Int {
  match cell {
    :space(color) | :solid(color) => @flat_error(color.rgb())
    :block(shape, ink, paper) =>
      @flat_error(paper.rgb()) + @inking_change(shape, ink.rgb(), paper.rgb())
  }
}

// Returns the block that looks most like the patch in these colors.
pub fn Patch.best_block(self, ink: Rgb, paper: Rgb) -> Block {
  Block.all.min_by(block => @inking_change(block, ink, paper)) else panic("there are no blocks")
}
