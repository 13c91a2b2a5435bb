// Moves bytes a vector at a time. The callers' buffers have room for a vector past their ends.
must only panic explicitly

import masks

pub const width = 32
pub type Vector = [u8; width]
pub type Period = Int where 1 <= it <= width

pub inline fn load(bytes: [u8], at: Int) -> Vector {
  source = bytes[at..][..width]
  var vector = [u8(0); width]
  for k in 0..width { vector[k] = source[k] }
  vector
}

pub inline fn store(edit bytes: [u8], at: Int, vector: Vector) {
  edit target = bytes[at..][..width]
  for k in 0..width { target[k] = vector[k] }
}

// Returns how many bytes come before the first that differs, which is `width` if none does.
pub inline fn common_size(a: Vector, b: Vector) -> Int {
  masks.bitmask_x32(k => a[k] != b[k]).trailing_zeros()
}

// Returns the first `period` bytes, over and over.
pub inline fn repeated(vector: Vector, period: Period) -> Vector {
  var made = [u8(0); width]
  for k in 0..width { made[k] = vector[remainders[period][k] % width] }
  made
}

// Returns the size of the whole periods in some bytes, up to a vector's.
pub inline fn round_down(size: Int, period: Period) -> Int { size - remainders[period][size] }

const remainders = make_remainders()

fn make_remainders() -> [[u8; width + 1]; width + 1] {
  var made = [[u8(0); width + 1]; width + 1]
  for period in 1..=width {
    for size in 0..=width { made[period][size] = u8(size % period) }
  }

  made
}
