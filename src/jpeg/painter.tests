import random
import ../picture { Turn }

test "a row of groups has the pixels that the plain painting has" (seed: u16) {
  set_time_limit(120s)
  var rng = random.new(seed)
  (sampling, width) = (u8(0x11 + 16 * rng.below(4) + rng.below(2)), u8(1 + rng.below(200)))
  var frame = Frame.read([8, 0, 8, 0, width, 3, 1, sampling, 0, 2, 0x11, 0, 3, 0x11, 0], 1000)
  frame.make_blocks()
  (used, largest) = (1 + rng.below(64), 1 << rng.below(16))
  for edit component in frame.components {
    for edit step in component.steps { step = u16(1 + rng.below(8)) }
    for edit block in component.blocks {
      for edit value in block[..used] { value = i16(rng.below(2 * largest) - largest) }
    }
  }

  painter = Painter.new(frame, Grid.new(width, 8, Turn {}, 1)) else panic("an unusual frame")
  var canvas = Canvas.new(painter)
  for group in 0..painter.groups {
    var batches = batches_of(frame, painter, group)
    painter.paint(edit batches, 0, group, edit canvas)
  }

  expected = frame.picture(false)
  run = 8 * painter.across
  for y in 0..8 {
    for x in 0..width {
      for channel, value in expected.pixel(x, y) {
        place = (x / (lanes * run) * 3 + channel) * lanes * run + x % run * lanes + x / run % lanes
        expect canvas.lines[y * painter.line_size() + place] == value
      }
    }
  }
}

fn batches_of(frame: Frame, painter: Painter, group: Int) -> List<Batch> {
  frame.components.flat_map(part => List.filled_by(part.across * part.down, block => {
    var batch: Batch = [[0; lanes]; 64]
    for unit in group * lanes..min((group + 1) * lanes, painter.units_across) {
      at = (block / part.across * painter.units_across + unit) * part.across + block % part.across
      for place, value in part.blocks[at] { batch[place][unit % lanes] = value }
    }

    batch
  }))
}
