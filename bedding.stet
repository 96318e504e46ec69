// Says how a mark lies at each place in a layer, turned and bent along the bedding.

import ./bitmap { Rect }
import ./columns { Grid }
import ./contact { cuts_that_reach }
import ./crossings { Crossings, normalized }
import ./cuts { Overlay }
import ./region { Point, Region }
import ./shafts { Shafts }
import ./symbol { Pose, Symbol }

// Marks are turned in steps of this many degrees, so that only a few poses have to be drawn.
pub const turn_step = 3

// Pixels are counted from the top left corner of the layer's window.
pub type Bedding =
  | even(F64)               // It has this dip everywhere.
  | uncut(Crossings)        // It follows the boundaries.
  | cut(Crossings, Shafts)  // It follows the boundaries and the cuts, a piece at a time.

// Returns the bedding of a layer that no cut reaches.
pub fn Bedding.new(
  outline: [Point],
  holes: [List<Point>],
  window: Rect,
  is_upright: Bool,
) -> Bedding {
  :uncut(Crossings.of_boundaries(outline, holes, Grid { window, is_upright }))
}

// The region has to have the cuts' ink among its lines.
pub fn Bedding.among_cuts(
  outline: [Point],
  holes: [List<Point>],
  region: Region,
  is_upright: Bool,
  overlay: Overlay,
) -> Bedding {
  grid = Grid { window: region.window, is_upright }
  cuts = cuts_that_reach(outline, holes, region, grid, overlay)
  if cuts.is_empty() {
    return Bedding.new(outline, holes, region.window, is_upright)
  }

  crossings = Crossings.among_cuts(outline, holes, cuts, grid, overlay.line_width)
  shafts = Shafts.new(region.inside, grid, (column, y) => crossings.steer(column, y))
  :cut(crossings, shafts)
}

// Says whether its marks mostly run up and down.
pub fn Bedding.is_upright(self) -> Bool {
  match self {
    :even(dip) => dip.abs() > 45.0
    :uncut(crossings) | :cut(crossings, _) => crossings.is_upright
  }
}

// Returns the pose in which a mark that's centered on a pixel lies along the bedding. It's turned
// by at most 90 degrees either way.
pub fn Bedding.pose_at(self, symbol: Symbol, x: Int, y: Int) -> Pose {
  // A mark can only be beyond its layer's end, or in no piece, if it doesn't fit in any pose.
  match self {
    :even(dip) => Pose { degrees: round_to_even(dip / F64(turn_step)) * turn_step }
    :uncut(crossings) => {
      pose_along(symbol, x, y, (at_x, at_y) => crossings.dip_at(at_x, at_y)) else Pose {}
    }
    :cut(crossings, shafts) => {
      piece = shafts.piece_at(crossings.locate(x, y)) else return Pose {}

      // Its ends only look at its own piece, so that it doesn't bend toward what's across a cut.
      pose = pose_along(symbol, x, y, (at_x, at_y) => {
        crossings.dip_in_place(try shafts.source_for(piece, crossings.locate(at_x, at_y)))
      })

      pose else Pose { degrees: if crossings.is_upright { 90 } else { 0 } }
    }
  }
}

// Returns none if there's no dip at the mark's center.
inline fn pose_along(symbol: Symbol, x: Int, y: Int, dip_at: fn(Int, Int) -> F64?) -> Pose? {
  middle = try dip_at(x, y)
  steps = round_to_even(middle / F64(turn_step))
  quarter = F64(symbol.shape.width) / 4.0
  (cosine, sine) = directions[steps + 90 / turn_step]
  (dx, dy) = (round_to_even(quarter * cosine), round_to_even(quarter * sine))
  first_bend = normalized((dip_at(x - dx, y - dy) else middle) - middle)
  second_bend = normalized(middle - (dip_at(x + dx, y + dy) else middle))

  sag = round_to_even(smooth_bend(first_bend, second_bend).to_radians() * quarter)
  Pose { degrees: steps * turn_step, sag: sag.clamp(-symbol.max_sag(), symbol.max_sag()) }
}

// Adds up the bends in a mark's two halves. A fold bends them about alike. A corner only bends one,
// and following that would make a hook, so neither counts for more than three times the other.
fn smooth_bend(first: F64, second: F64) -> F64 {
  if first * second <= 0.0 { return 0.0 }
  min((first + second).abs(), 4.0 * min(first.abs(), second.abs())).copysign(first)
}

// The cosine and sine of each step from -90 to 90 degrees.
const directions: List<(F64, F64)> = List.filled_by(180 / turn_step + 1, step => {
  angle = F64(step * turn_step - 90).to_radians()
  (angle.cos(), angle.sin())
})

// A number that's halfway between two whole ones goes to the even one.
fn round_to_even(number: F64) -> Int {
  number.round_half_even().to_int() else panic("a dip is finite")
}
