// Chooses the colors that the search tries at each cell.
//
// A color that's set here may be kept for many cells. So besides those that suit this cell, it's
// offered those that suit the runs of cells that begin with it.
import ./color { Color, Palette, Rgb, channel_weights }
import ./patch { Area, Patch }
import ./search { Offer }
import ./swatch

// The lengths of the runs that are offered one color, and of those that are offered two.
const flat_runs = [1, 2, 4, 8, 16, 32]
const split_runs = [2, 4, 12]

pub fn offers_for(patches: [Patch], palette: Palette) -> List<Offer> {
  claim result.size == patches.size

  halves = patches.map(patch => best_split(patch))
  var sums_before: List<Tally> = [Tally {}]
  for at, patch in patches {
    sums_before.push(sums_before[at].plus(Tally.of(patch.whole())))
  }

  List.filled_by(patches.size, at => {
    var colors = List<Color>()
    add_colors(edit colors, sums_before[patches.size].minus(sums_before[at]), palette, true)
    for length in flat_runs {
      run = sums_before[min(at + length, patches.size)].minus(sums_before[at])
      add_colors(edit colors, run, palette, length is 1 | 4 | 16)
    }

    for side in halves[at] { add_colors(edit colors, side, palette, true) }
    for length in split_runs {
      for tone in dark_and_light(halves[at..].first_items(length)) {
        if tone.count > 0 { add_colors(edit colors, tone, palette, length == 4) }
      }
    }

    Offer(colors.map(color => swatch.of(color)))
  })
}

// A fixed color's code is about half as long as an exact one's, so it may be the better buy.
fn add_colors(edit colors: List<Color>, dots: Tally, palette: Palette, also_fixed: Bool) {
  colors.push_unique(palette.nearest(dots.mean()))
  if also_fixed and palette is :full { colors.push_unique(Palette.fixed.nearest(dots.mean())) }
}

// Returns the mean color of all the patches.
pub fn mean_color(patches: [Patch]) -> Rgb {
  require not patches.is_empty()

  var total = Tally {}
  for patch in patches { total = total.plus(Tally.of(patch.whole())) }
  total.mean()
}

// Divides a patch by the mask that leaves the least error, if each side gets its own mean color.
fn best_split(patch: Patch) -> [Tally; 2] {
  whole = Tally.of(patch.whole())
  inked = patch.inked().max_by(area => Tally.of(area).gain() + whole.minus(Tally.of(area)).gain())
  inside = Tally.of(inked else panic("there are no blocks"))
  [inside, whole.minus(inside)]
}

// Sorts the sides of a run's cells into those that are darker than its mean, and the rest.
fn dark_and_light(run: [[Tally; 2]]) -> [Tally; 2] {
  var whole = Tally {}, dark = Tally {}
  for sides in run { whole = whole.plus(sides[0]).plus(sides[1]) }
  for sides in run {
    for side in sides {
      if side.lightness() * whole.count < whole.lightness() * side.count { dark = dark.plus(side) }
    }
  }

  [dark, whole.minus(dark)]
}

// An Area that may span many cells.
type Tally { count: Int = 0, red: Int = 0, green: Int = 0, blue: Int = 0 }

fn Tally.of(area: Area) -> Tally {
  Tally { count: area.count, red: area.sums[0], green: area.sums[1], blue: area.sums[2] }
}

fn Tally.plus(self, other: Tally) -> Tally {
  Tally {
    count: @count + other.count,
    red: @red + other.red,
    green: @green + other.green,
    blue: @blue + other.blue,
  }
}

fn Tally.minus(self, other: Tally) -> Tally {
  Tally {
    count: @count - other.count,
    red: @red - other.red,
    green: @green - other.green,
    blue: @blue - other.blue,
  }
}

fn Tally.mean(self) -> Rgb { [@mean_of(@red), @mean_of(@green), @mean_of(@blue)] }

fn Tally.mean_of(self, sum: Int) -> u8 { u8((sum + @count / 2) / @count) }

fn Tally.lightness(self) -> Int { weighted(@red, @green, @blue) }

// How much less error the dots have in their mean color than in black.
fn Tally.gain(self) -> F64 {
  F64(weighted(@red * @red, @green * @green, @blue * @blue)) / F64(@count)
}

fn weighted(red: Int, green: Int, blue: Int) -> Int {
  channel_weights[0] * red + channel_weights[1] * green + channel_weights[2] * blue
}
