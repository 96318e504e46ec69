// Works out which way the bedding runs at each place in a layer.
//
// It runs along the boundary above and the boundary below, and turns evenly from one to the other
// in between. So a layer's vertical ends have no effect. A cut hides what's beyond it, and only
// steers the marks that lie on top of an erosion surface. Dips are in degrees clockwise, and two
// dips that differ by 180 are the same.

import ./bitmap { Rect }
import ./columns { Grid, column_width, middle_of }
import ./contact { cuts_that_reach }
import ./cuts { Cut, Overlay }
import ./lips { Meeting, rounding_error }
import ./region { Point, Region }
import ./rings { RingEdge }
import ./segment { Segment }
import ./shafts { Shafts }
import ./smoothing { bends_of, chord_of, smoothing_length }
import ./steering { Role, Vicinity }
import ./symbol { Pose, Symbol }

// Marks are turned in steps of this many degrees, so that only a few poses have to be drawn.
pub const turn_step = 3

data Crossing { y: F64, dip: F64, role: Role }

// Each column's crossings are in order from the top. If the layer is upright, x and y are swapped.
pub type Bedding {
  columns: List<List<Crossing>>,
  pub readonly is_upright: Bool,
  even_dip: F64? = none,
  shafts: Shafts? = none,  // Only a layer with cuts needs these.
}

// Returns bedding that has the same dip everywhere.
pub fn Bedding.even(dip: F64) -> Bedding {
  Bedding { columns: [], is_upright: dip.abs() > 45.0, even_dip: dip }
}

// The other methods count pixels from the top left corner of `window`.
pub fn Bedding.new(
  outline: [Point],
  holes: [List<Point>],
  window: Rect,
  is_upright: Bool,
) -> Bedding {
  Bedding.of_lines(outline, holes, [], Grid { window, is_upright }, Vicinity.empty())
}

// The region has to have the cuts' ink among its lines.
pub fn Bedding.among_cuts(
  outline: [Point],
  holes: [List<Point>],
  region: Region,
  is_upright: Bool,
  overlay: Overlay,
) -> Bedding {
  grid = Grid { window: region.window, is_upright }
  cuts = cuts_that_reach(outline, holes, region, grid, overlay)
  if cuts.is_empty() {
    return Bedding.new(outline, holes, region.window, is_upright)
  }

  // Smoothing goes to the end of a short edge, and as far again.
  vicinity = Vicinity.new(cuts, grid, overlay.line_width, leeway: 2.0 * smoothing_length)
  bedding = Bedding.of_lines(outline, holes, cuts, grid, vicinity)
  shafts =
    Shafts.new(region.inside, grid, (column, y) => bedding.dip_in_column(column, y) is not none)
  Bedding { ..bedding, shafts }
}

fn Bedding.of_lines(
  outline: [Point],
  holes: [List<Point>],
  cuts: [Cut],
  grid: Grid,
  vicinity: Vicinity,
) -> Bedding {
  var bedding = Bedding {
    columns: List.filled(grid.column_count(), []),
    is_upright: grid.is_upright,
  }

  for cut in cuts {
    // An open line is the first half of a ring that goes there and back.
    line = grid.placed(bends_of(cut.points))
    bedding.add_edges(line + line.reversed(), line.size - 1, Role.of(cut, grid), grid, vicinity)
  }

  bedding.add_edges(grid.placed(outline), outline.size, :boundary, grid, vicinity)
  for hole in holes {
    bedding.add_edges(grid.placed(hole), hole.size, :boundary, grid, vicinity)
  }

  // Of two edges that start at one point, the one that dips more goes on below the other.
  for edit column in bedding.columns { column.sort_by(crossing => (crossing.y, crossing.dip)) }

  bedding
}

// Adds the first `count` edges of a ring.
fn Bedding.add_edges(
  edit self,
  ring: [Point],
  count: Int,
  own: Role,
  grid: Grid,
  vicinity: Vicinity,
) {
  for at in 0..count {
    edge = RingEdge { ring, at }
    grid.each_crossed(edge.segment(), (column, y) => {
      crossing = Crossing.of(edge, own, column, y, @columns[column], vicinity)
      @columns[column].push(crossing)
    })
  }
}

// Works out how an edge steers where it crosses a column. `earlier` has the column's crossings so
// far, and those of the cuts come first.
fn Crossing.of(
  edge: RingEdge,
  own: Role,
  column: Int,
  y: F64,
  earlier: [Crossing],
  vicinity: Vicinity,
) -> Crossing {
  here = Point { x: middle_of(column), y }
  role = vicinity.role_at(own, column, here)
  if role is :barrier { return Crossing { y, dip: 0.0, role } }

  rivals = vicinity.rivals_of(role, column, here)
  chord = chord_of(edge, here, step => rivals.any(rival => rival.is_within(vicinity.reach, step)))

  // The only other role that a line can take on is a floor's, when a boundary comes near one.
  if role != own and floor_near(y, earlier, vicinity.reach) is some(floor) {
    return Crossing.at_floor(edge, here, chord, floor, vicinity.reach)
  }

  Crossing { y, dip: chord.dip(), role }
}

// Returns the crossing of a boundary that's within reach of an erosion surface.
fn Crossing.at_floor(
  edge: RingEdge,
  here: Point,
  chord: Segment,
  floor: Crossing,
  reach: F64,
) -> Crossing {
  meeting = Meeting { edge, here, floor_y: floor.y, floor_dip: floor.dip, reach }
  dip = meeting.own_dip(chord) else return Crossing { ..floor, y: here.y }

  // Rounding mustn't put the lip of a channel above the base that it starts on.
  y = if here.y.is_near(floor.y, rounding_error) { floor.y } else { here.y }
  Crossing { y, dip, role: :floor }
}

// Returns where an erosion surface crosses a column, if that's within reach of `y`.
fn floor_near(y: F64, crossings: [Crossing], reach: F64) -> Crossing? {
  crossings.first_where(crossing => {
    crossing.role is :floor and (crossing.y - y).abs() * crossing.dip.to_radians().cos() <= reach
  })
}

// Returns a pixel's column, and how far down that it is.
inline fn Bedding.locate(self, x: Int, y: Int) -> (Int, Int) {
  (across, down) = if @is_upright { (y, x) } else { (x, y) }
  (across.floor_div(column_width), down)
}

// Returns a dip from -90 to 90, or none if the pixel is beyond an end of the layer.
pub fn Bedding.dip_at(self, x: Int, y: Int) -> F64? { @dip_in_place(@locate(x, y)) }

inline fn Bedding.dip_in_place(self, place: (Int, Int)) -> F64? {
  dip = try @dip_in_column(place.0, place.1)
  if @is_upright { normalized(90.0 - dip) } else { dip }
}

// Returns none if nothing steers a mark there.
inline fn Bedding.dip_in_column(self, column: Int, y: Int) -> F64? {
  crossings = try @columns.get(column)
  depth = F64(y) + 0.5
  passed = crossings.partition_point(crossing => crossing.y <= depth)
  if passed == 0 { return crossings.first()?.dip }
  above = crossings[passed - 1]
  below = crossings.get(passed) else return above.dip
  if not above.role.steers_below {
    return if below.role.steers_above { below.dip } else { none }
  }

  if not below.role.steers_above { return above.dip }

  // This goes by way of level even where it's shorter by vertical, which would cut across a hinge.
  above.dip + (below.dip - above.dip) * (depth - above.y) / (below.y - above.y)
}

// Brings an angle from -270 to 270 into -90 to 90, by adding or taking away a half turn.
fn normalized(degrees: F64) -> F64 {
  if degrees > 90.0 { degrees - 180.0 } else if degrees < -90.0 { degrees + 180.0 } else { degrees }
}

// Returns the pose in which a mark that's centered on a pixel lies along the bedding. It's turned
// by at most 90 degrees either way.
pub fn Bedding.pose_at(self, symbol: Symbol, x: Int, y: Int) -> Pose {
  if @even_dip is some(dip) {
    return Pose { degrees: nearest(dip / F64(turn_step)) * turn_step }
  }

  // A mark can only be beyond its layer's end, or in no piece, if it doesn't fit in any pose.
  shafts = @shafts
    else return pose_along(symbol, x, y, (at_x, at_y) => @dip_at(at_x, at_y)) else Pose {}
  piece = shafts.piece_at(@locate(x, y)) else return Pose {}

  // Its ends only look at its own piece, so that it doesn't bend toward what's across a cut.
  pose = pose_along(symbol, x, y, (at_x, at_y) => {
    @dip_in_place(try shafts.source_for(piece, @locate(at_x, at_y)))
  })

  pose else Pose { degrees: if @is_upright { 90 } else { 0 } }
}

// Returns none if there's no dip at the mark's center.
inline fn pose_along(symbol: Symbol, x: Int, y: Int, dip_at: fn(Int, Int) -> F64?) -> Pose? {
  middle = try dip_at(x, y)
  steps = nearest(middle / F64(turn_step))
  quarter = F64(symbol.shape.width) / 4.0
  (cosine, sine) = directions[steps + 90 / turn_step]
  (dx, dy) = (nearest(quarter * cosine), nearest(quarter * sine))
  first_bend = normalized((dip_at(x - dx, y - dy) else middle) - middle)
  second_bend = normalized(middle - (dip_at(x + dx, y + dy) else middle))

  sag = nearest(smooth_bend(first_bend, second_bend).to_radians() * quarter)
  Pose { degrees: steps * turn_step, sag: sag.clamp(-symbol.max_sag(), symbol.max_sag()) }
}

// Adds up the bends in a mark's two halves. A fold bends them about alike. A corner only bends one,
// and following that would make a hook, so neither counts for more than three times the other.
fn smooth_bend(first: F64, second: F64) -> F64 {
  if first * second <= 0.0 { return 0.0 }
  min((first + second).abs(), 4.0 * min(first.abs(), second.abs())).copysign(first)
}

// The cosine and sine of each step from -90 to 90 degrees.
const directions: List<(F64, F64)> = List.filled_by(180 / turn_step + 1, step => {
  angle = F64(step * turn_step - 90).to_radians()
  (angle.cos(), angle.sin())
})

fn nearest(number: F64) -> Int {
  number.round_half_even().to_int() else panic("a dip is finite")
}
