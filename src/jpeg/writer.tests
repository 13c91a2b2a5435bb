// Writes a frame as a JPEG file for tests, by following the standard's encoder.
import cursor/bits
import ./frame { Block, Frame }

pub fn segment(code: u8, body: [u8]) -> List<u8> {
  concat([[u8(0xFF), code], u16(body.size + 2).be_bytes(), body])
}

// What a scan has: its components, its coefficients, and which of their bits.
pub data Pass {
  components: List<Int>,
  first: u8 = 0,
  last: u8 = 63,
  previous_bit: u8 = 0,
  lowest_bit: u8 = 0,
}

// Every step is 1. The symbols below 128 have codes of 8 bits, and the others of 12.
pub fn file_of(frame: Frame, passes: [Pass], restart_interval: u16) -> List<u8> {
  var counts = [u8(0); 16]
  (counts[7], counts[11]) = (128, 128)
  codes = concat([counts, List.filled_by(256, symbol => u8(symbol))])
  header = concat([
    [u8(8)],
    u16(frame.height).be_bytes(),
    u16(frame.width).be_bytes(),
    [u8(frame.components.size)],
    frame.components.flat_map(part => [part.id, u8(16 * part.across + part.down), 0]),
  ])

  concat([
    [u8(0xFF), 0xD8],
    segment(0xFE, "a comment"),
    segment(0xDB, concat([[u8(0)], [u8(1); 64]])),
    segment(if passes[0].last == 63 { 0xC0 } else { 0xC2 }, header),
    segment(0xC4, concat([[u8(0)], codes, [u8(0x10)], codes])),
    segment(0xDD, restart_interval.be_bytes()),
    passes.flat_map(pass => scan_of(frame, pass, restart_interval)),
    [u8(0xFF), 0xFF, 0xD9],
  ])
}

// Lists the component and the block for each block of each unit.
fn units_of(frame: Frame, pass: Pass) -> List<List<(Int, Block)>> {
  var units = List<List<(Int, Block)>>()
  is_alone = pass.components.size == 1
  (across, down) = if is_alone {
    frame.blocks_used(frame.components[pass.components[0]])
  } else {
    (frame.units_across(), frame.units_down())
  }

  for unit in 0..across * down {
    units.push(pass.components.flat_map(at => {
      part = frame.components[at]
      (wide, tall) = if is_alone { (1, 1) } else { (part.across, part.down) }
      List.filled_by(wide * tall, n => {
        (x, y) = (unit % across * wide + n % wide, unit / across * tall + n / wide)
        (at, part.blocks[y * frame.units_across() * part.across + x])
      })
    }))
  }

  units
}

fn scan_of(frame: Frame, pass: Pass, restart_interval: u16) -> List<u8> {
  members = pass.components.flat_map(at => [frame.components[at].id, 0])
  selection = [pass.first, pass.last, 16 * pass.previous_bit + pass.lowest_bit]
  var out = segment(0xDA, concat([[u8(pass.components.size)], members, selection]))
  units = units_of(frame, pass)
  intervals = units.chunks(if restart_interval == 0 { units.size } else { restart_interval }).list()
  for number, interval in intervals {
    if number > 0 { out.extend([0xFF, u8(0xD0 + (number - 1) % 8)]) }
    var encoder = Encoder { writer: bits.Writer.new() }
    for unit in interval {
      for (component, block) in unit { encoder.put_block(pass, component, block) }
    }

    encoder.put_ended_blocks()
    for byte in encoder.writer.finish() {
      out.push(byte)
      if byte == 0xFF { out.push(0) }
    }
  }

  out
}

type Encoder {
  writer: bits.Writer,
  last_dc: [Int; 3] = [0; 3],
  ended_blocks: Int = 0,
  ended_bits: List<Int> = [],  // The refining bits in the ends of those blocks.
}

fn Encoder.put_symbol(edit self, symbol: Int) {
  if symbol < 128 { @writer.put(symbol, 8) } else { @writer.put(0x800 + symbol - 128, 12) }
}

fn Encoder.put_value(edit self, zeros: Int, value: Int) {
  size = u64(value.abs()).bit_width()
  @put_symbol(16 * zeros + size)
  @writer.put(if value < 0 { value - 1 + (1 << size) } else { value }, size)
}

fn Encoder.put_bits(edit self, take refining: List<Int>) {
  for bit in refining { @writer.put(bit, 1) }
}

fn Encoder.put_ended_blocks(edit self) {
  if @ended_blocks == 0 { return }
  size = u64(@ended_blocks).bit_width() - 1
  @put_symbol(16 * size)
  @writer.put(replace(edit @ended_blocks, 0), size)
  @put_bits(replace(edit @ended_bits, []))
}

fn Encoder.put_block(edit self, pass: Pass, component: Int, block: Block) {
  if pass.first == 0 {
    dc = Int(block[0]) >> pass.lowest_bit
    if pass.previous_bit > 0 {
      @writer.put(dc & 1, 1)
    } else {
      @put_value(0, dc - @last_dc[component])
    }

    @last_dc[component] = dc
  }

  values =
    block[max(pass.first, 1)..pass.last + 1].map(value => Int(value) / (1 << pass.lowest_bit))
  is_known = values.map(value => pass.previous_bit > 0 and value.abs() > 1)
  last_new = List
      .filled_by(values.size, at => values[at] != 0 and not is_known[at])
      .find_last_where(is_new => is_new)
    else -1

  var zeros = 0, refining = List<Int>()
  for at, value in values {
    if value == 0 {
      zeros += 1
      continue
    }

    while zeros > 15 and at <= last_new {
      @put_ended_blocks()
      @put_symbol(0xF0)
      @put_bits(replace(edit refining, []))
      zeros -= 16
    }

    if is_known[at] {
      refining.push(value.abs() & 1)
    } else {
      @put_ended_blocks()
      @put_value(replace(edit zeros, 0), value)
      @put_bits(replace(edit refining, []))
    }
  }

  if zeros > 0 or not refining.is_empty() {
    @ended_blocks += 1
    @ended_bits.append(refining)
  }

  if pass.first == 0 { @put_ended_blocks() }  // A sequential scan ends one block at a time.
}
