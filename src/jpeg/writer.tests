// Writes a frame as a JPEG file for tests, by following the standard's encoder.
import cursor/bits
import ./frame { Block, Frame }

pub fn segment(code: u8, body: [u8]) -> List<u8> {
  concat([[u8(0xFF), code], u16(body.size + 2).be_bytes(), body])
}

// The components that a scan has.
pub data Pass { components: List<Int> }

// Every step is 1. The symbols below 128 have codes of 8 bits, and the others of 12.
pub fn file_of(frame: Frame, passes: [Pass], restart_interval: u16) -> List<u8> {
  var counts = [u8(0); 16]
  (counts[7], counts[11]) = (128, 128)
  codes = concat([counts, List.filled_by(256, symbol => u8(symbol))])
  header = concat([
    [u8(8)],
    u16(frame.height).be_bytes(),
    u16(frame.width).be_bytes(),
    [u8(frame.components.size)],
    frame.components.flat_map(part => [part.id, u8(16 * part.across + part.down), 0]),
  ])

  concat([
    [u8(0xFF), 0xD8],
    segment(0xFE, "a comment"),
    segment(0xDB, concat([[u8(0)], [u8(1); 64]])),
    segment(0xC0, header),
    segment(0xC4, concat([[u8(0)], codes, [u8(0x10)], codes])),
    segment(0xDD, restart_interval.be_bytes()),
    passes.flat_map(pass => scan_of(frame, pass, restart_interval)),
    [u8(0xFF), 0xFF, 0xD9],
  ])
}

// Lists the component and the block for each block of each unit.
fn units_of(frame: Frame, pass: Pass) -> List<List<(Int, Block)>> {
  var units = List<List<(Int, Block)>>()
  is_alone = pass.components.size == 1
  (across, down) = if is_alone {
    frame.blocks_used(frame.components[pass.components[0]])
  } else {
    (frame.units_across(), frame.units_down())
  }

  for unit in 0..across * down {
    units.push(pass.components.flat_map(at => {
      part = frame.components[at]
      (wide, tall) = if is_alone { (1, 1) } else { (part.across, part.down) }
      List.filled_by(wide * tall, n => {
        (x, y) = (unit % across * wide + n % wide, unit / across * tall + n / wide)
        (at, part.blocks[y * frame.units_across() * part.across + x])
      })
    }))
  }

  units
}

fn scan_of(frame: Frame, pass: Pass, restart_interval: u16) -> List<u8> {
  members = pass.components.flat_map(at => [frame.components[at].id, 0])
  var out = segment(0xDA, concat([[u8(pass.components.size)], members, [u8(0), 63, 0]]))
  units = units_of(frame, pass)
  intervals = units.chunks(if restart_interval == 0 { units.size } else { restart_interval }).list()
  for number, interval in intervals {
    if number > 0 { out.extend([0xFF, u8(0xD0 + (number - 1) % 8)]) }
    var encoder = Encoder { writer: bits.Writer.new() }
    for unit in interval {
      for (component, block) in unit { encoder.put_block(component, block) }
    }

    for byte in encoder.writer.finish() {
      out.push(byte)
      if byte == 0xFF { out.push(0) }
    }
  }

  out
}

type Encoder { writer: bits.Writer, last_dc: [Int; 3] = [0; 3] }

fn Encoder.put_symbol(edit self, symbol: Int) {
  if symbol < 128 { @writer.put(symbol, 8) } else { @writer.put(0x800 + symbol - 128, 12) }
}

fn Encoder.put_value(edit self, zeros: Int, value: Int) {
  size = u64(value.abs()).bit_width()
  @put_symbol(16 * zeros + size)
  @writer.put(if value < 0 { value - 1 + (1 << size) } else { value }, size)
}

fn Encoder.put_block(edit self, component: Int, block: Block) {
  @put_value(0, block[0] - @last_dc[component])
  @last_dc[component] = block[0]

  var zeros = 0
  for value in block[1..] {
    if value == 0 {
      zeros += 1
      continue
    }

    for _ in 0..zeros / 16 { @put_symbol(0xF0) }
    @put_value(zeros % 16, value)
    zeros = 0
  }

  if zeros > 0 { @put_symbol(0) }
}
