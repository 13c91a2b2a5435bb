// Chooses the colors that the search tries at each cell.
//
// A color that's set here may be kept for many cells. So besides those that suit this cell, it's
// offered those that suit the runs of cells that begin with it.
//
// It works on 16 cells at a time, with one in each lane.
import masks
import cpu/simd512
import ./blocks { dot_count }
import ./color { Palette, Rgb, channel_weights }
import ./patch { Amount, Patch, block_lanes, part_count, part_dots, under_block }
import ./search { Offers, max_offered }
import ./swatch { Swatch }

// The lengths of the runs that are offered one color, and of those that are offered two.
const flat_runs = [1, 2, 4, 8, 16, 32]
const split_runs = [2, 4, 12]

const lanes = 16

// The lists by cell go on past the row's end, with nothing more in them, for as far as a run can.
const padding = lanes + 32

// The red, green and blue sums of some dots, and then their number, for each lane.
type Tallies = [[i32; lanes]; 4]
const counts = 3

type Total = i32 where 0 <= it <= 65535 * dot_count * 255
type SideAmount = i16 where 0 <= it <= dot_count * 255

// Each list has one of a tally's numbers. A cell's sides are what its best split divides it into.
type Survey { before: [List<Total>; 4], sides: [[List<SideAmount>; 4]; 2] }

fn Survey.of(patches: [Patch]) -> Survey {
  claim every at in 0..patches.size {
    result.before[counts][at] < result.before[counts][patches.size]
  }

  size = patches.size + padding
  var before = [List.filled(size, Total(0)); 4], sides = [[List.filled(size, SideAmount(0)); 4]; 2]
  for at, patch in patches {
    // The count of dots grows with each cell, so no run that begins in the row is empty.
    invariant every done in 0..=at { before[counts][done] == done * dot_count }

    inside = best_split(patch)
    for item, whole in [patch.whole[0], patch.whole[1], patch.whole[2], dot_count] {
      before[item][at + 1] = before[item][at] + whole
      (sides[0][item][at], sides[1][item][at]) =
        (SideAmount(inside[item]), SideAmount(whole - inside[item]))
    }
  }

  for edit sums in before { sums[patches.size + 1..].fill(sums[patches.size]) }
  Survey { before, sides }
}

pub simd fn offers_for(patches: [Patch], palette: Palette) -> Offers {
  claim result.size() == patches.size

  simd512.enable()
  survey = Survey.of(patches)
  var offers = Offers.new(), candidates = Candidates { palette }
  for first in 0..patches.size by lanes {
    invariant offers.size() == min(first, patches.size)

    candidates.count = 0
    candidates.add(survey.rest_of_row(first, patches.size), also_fixed: true)
    spec filled = min(patches.size - first, lanes)
    for length in flat_runs {
      invariant candidates.fills(filled)

      candidates.add(survey.run(first, length), also_fixed: length is 1 | 4 | 16)
    }

    for side in 0..2 { candidates.add(survey.side(side, first), also_fixed: true) }

    for length in split_runs {
      invariant candidates.fills(filled)

      for tone in survey.dark_and_light(first, length) {
        candidates.add(tone, also_fixed: length == 4)
      }
    }

    for lane in 0..min(patches.size - first, lanes) {
      invariant offers.size() == first + lane

      var offer = [swatch.unset; max_offered + 1], size = 0
      for at, colors in candidates.colors[..candidates.count] {
        invariant min(at, 1) <= size <= at

        offer[size] = colors[lane]
        size += Int(colors[lane] != swatch.unset)
      }

      offers.push(offer[..size])
    }
  }

  offers.shrink()
  offers
}

// Each lane's colors, in the order that they're offered. One that's there already is left unset.
type Candidates {
  palette: Palette,
  count: Int = 0,
  colors: [[Swatch; lanes]; max_offered] = [[swatch.unset; lanes]; max_offered],
}

// Whether the first few lanes each have a color to offer.
spec fn Candidates.fills(self, lane_count: Int) -> Bool {
  @count > 0 and every lane in 0..lanes {
    if lane < lane_count { @colors[0][lane] != swatch.unset }
  }
}

// Adds the color that's nearest each lane's mean, if it has any dots. In the full palette,
// `also_fixed` adds the nearest fixed color too. Its code is about half as long, so it may be the
// better buy, but an offer hasn't room for one beside every exact color.
simd fn Candidates.add(edit self, dots: Tallies, also_fixed: Bool) {
  claim @count > old @count
  claim if old @count > 0 { @colors[0] == old @colors[0] }
  claim if old @count == 0 {
    every lane in 0..lanes {
      if dots[counts][lane] > 0 { @colors[0][lane] != swatch.unset }
    }
  }

  simd512.enable()
  var means = [[u8(0); lanes]; 3]
  for channel in 0..3 {
    for lane in 0..lanes {
      // The quotient of numbers this small is never rounded up to a whole one.
      count = max(dots[counts][lane], 1)
      mean = (F64(dots[channel][lane]) + F64(count >> 1)) / F64(count)
      means[channel][lane] = u8(mean.to_int_clamped(0, 255))
    }
  }

  var numbered = [swatch.unset; lanes], exact = [swatch.unset; lanes]
  if @palette is :basic {
    numbered = swatch.nearest_basic(means)
  } else {
    for lane in 0..lanes {
      rgb: Rgb = [means[0][lane], means[1][lane], means[2][lane]]
      numbered[lane] = swatch.nearest_fixed(rgb)
      exact[lane] = swatch.nearest_full(rgb, numbered[lane])
    }
  }

  if @palette is :full { @add_new(exact, dots[counts]) }
  if @palette is not :full or also_fixed { @add_new(numbered, dots[counts]) }
}

inline fn Candidates.add_new(edit self, colors: [Swatch; lanes], dot_counts: [i32; lanes]) {
  var new = [swatch.unset; lanes]
  for lane in 0..lanes {
    new[lane] = if dot_counts[lane] > 0 { colors[lane] } else { swatch.unset }
  }

  for earlier in @colors[..@count] {
    for lane in 0..lanes {
      new[lane] = if earlier[lane] == colors[lane] { swatch.unset } else { new[lane] }
    }
  }

  @colors[@count] = new
  @count += 1
}

// Returns the mean color of all the patches.
pub fn mean_color(patches: [Patch]) -> Rgb {
  require not patches.is_empty()

  count = dot_count * patches.size
  var mean: Rgb = [0; 3]
  for channel in 0..3 {
    mean[channel] = u8((patches.sum(patch => Int(patch.whole[channel])) + count / 2) / count)
  }

  mean
}

// The runs of `length` cells that begin at each lane's cell.
inline fn Survey.run(self, first: Int, length: Int) -> Tallies {
  var tallies = [[i32(0); lanes]; 4]
  for item in 0..4 {
    (starts, ends) = (@before[item][first..][..lanes], @before[item][first + length..][..lanes])
    for lane in 0..lanes { tallies[item][lane] = ends[lane] - starts[lane] }
  }

  tallies
}

// The runs from each lane's cell to the end of the row.
inline fn Survey.rest_of_row(self, first: Int, width: Int) -> Tallies {
  var tallies = [[i32(0); lanes]; 4]
  for item in 0..4 {
    (starts, total) = (@before[item][first..][..lanes], @before[item][width])
    for lane in 0..lanes { tallies[item][lane] = total - starts[lane] }
  }

  tallies
}

inline fn Survey.side(self, side: Int, first: Int) -> Tallies {
  var tallies = [[i32(0); lanes]; 4]
  for item in 0..4 {
    amounts = @sides[side][item][first..][..lanes]
    for lane in 0..lanes { tallies[item][lane] = i32(amounts[lane]) }
  }

  tallies
}

// Sorts the sides of each run's cells into those that are darker than its mean, and the rest.
simd fn Survey.dark_and_light(self, first: Int, length: Int) -> [Tallies; 2] {
  simd512.enable()
  whole = @run(first, length)
  var dark = [[i32(0); lanes]; 4], light = [[i32(0); lanes]; 4]
  for at in first..first + length {
    for which in 0..2 {
      side = @side(which, at)
      for lane in 0..lanes {
        // These products are below 2^27, so they're exact.
        is_dark = lightness(side, lane) * F64(whole[counts][lane])
          < lightness(whole, lane) * F64(side[counts][lane])
        for item in 0..4 {
          dark[item][lane] += if is_dark { side[item][lane] } else { 0 }
        }
      }
    }
  }

  for item in 0..4 {
    for lane in 0..lanes { light[item][lane] = whole[item][lane] - dark[item][lane] }
  }

  [dark, light]
}

inline fn lightness(dots: Tallies, lane: Int) -> F64 {
  weighted([F64(dots[0][lane]), F64(dots[1][lane]), F64(dots[2][lane])])
}

// Divides a patch by the mask that leaves the least error, if each side gets its own mean color.
// Returns the tally of what's under that mask.
simd fn best_split(patch: Patch) -> [i32; 4] {
  simd512.enable()
  var inked = [[i32(0); block_lanes]; 4]
  for item in 0..4 {
    var parts = [Amount(0); part_count]
    for part in 0..part_count {
      parts[part] = if item == counts { part_dots[part] } else { i32(patch.sum(item, part)) }
    }

    whole: Amount = if item == counts { dot_count } else { i32(patch.whole[item]) }
    for lane in 0..block_lanes { inked[item][lane] = under_block(lane, parts, whole) }
  }

  // How much less error the two sides have in their mean colors than in black.
  var gains = [F64(0); block_lanes]
  for lane in 0..block_lanes {
    inside = [F64(inked[0][lane]), F64(inked[1][lane]), F64(inked[2][lane])]
    outside = [
      F64(patch.whole[0]) - inside[0],
      F64(patch.whole[1]) - inside[1],
      F64(patch.whole[2]) - inside[2],
    ]
    count = F64(inked[counts][lane])
    gains[lane] = squared(inside) / count + squared(outside) / (F64(dot_count) - count)
  }

  var best = [F64(0); 8]
  for start in 0..block_lanes by 8 {
    for k in 0..8 {
      best[k] = if gains[start + k] > best[k] { gains[start + k] } else { best[k] }
    }
  }

  best = greater_of_each_two(greater_of_each_two(greater_of_each_two(best, 4), 2), 1)
  block = masks.bitmask_x32(lane => gains[lane] == best[lane % 8]).trailing_zeros()
  [inked[0][block], inked[1][block], inked[2][block], inked[counts][block]]
}

inline fn greater_of_each_two(gains: [F64; 8], apart: Int) -> [F64; 8] {
  var greater = [F64(0); 8]
  for k in 0..8 {
    greater[k] = if gains[k ^ apart] > gains[k] { gains[k ^ apart] } else { gains[k] }
  }

  greater
}

inline fn squared(sums: [F64; 3]) -> F64 {
  weighted([sums[0] * sums[0], sums[1] * sums[1], sums[2] * sums[2]])
}

inline fn weighted(sums: [F64; 3]) -> F64 {
  F64(channel_weights[0]) * sums[0]
    + F64(channel_weights[1]) * sums[1]
    + F64(channel_weights[2]) * sums[2]
}
