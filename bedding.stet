// Works out which way the bedding runs at each place in a layer.
//
// It runs along the boundary above and the boundary below, and turns evenly from one to the other
// in between. So a layer's vertical ends have no effect. A cut hides what's beyond it, and only
// steers the marks that lie on top of an erosion surface. Dips are in degrees clockwise, and two
// dips that differ by 180 are the same.

import ./bitmap { Rect }
import ./columns { Grid, column_width, middle_of }
import ./contact { cuts_that_reach }
import ./cuts { Cut, Overlay }
import ./region { Point, Region }
import ./segment { Segment }
import ./shafts { Shafts }
import ./steering { Role, Vicinity }
import ./symbol { Pose, Symbol }

// Edges that are shorter than this are mostly noise from tracing, so their dips are averaged.
const smoothing_length = 12.0

// A long edge that's steeper than this is taken for an end or a fault, and isn't averaged with the
// short ones beside it.
const steepest_smoothed = 65.0

// A boundary and an erosion surface whose dips are closer than this are taken to be parallel. That
// saves following a straight boundary to its ends from each column.
const least_angle = 0.1

// Marks are turned in steps of this many degrees, so that only a few poses have to be drawn.
pub const turn_step = 3

data Crossing { y: F64, dip: F64, role: Role }

// Each column's crossings are in order from the top. If the layer is upright, x and y are swapped.
pub type Bedding {
  columns: List<List<Crossing>>,
  pub readonly is_upright: Bool,
  even_dip: F64? = none,
  shafts: Shafts? = none,  // Only a layer with cuts needs these.
}

// Returns bedding that has the same dip everywhere.
pub fn Bedding.even(dip: F64) -> Bedding {
  Bedding { columns: [], is_upright: dip.abs() > 45.0, even_dip: dip }
}

// The other methods count pixels from the top left corner of `window`.
pub fn Bedding.new(
  outline: [Point],
  holes: [List<Point>],
  window: Rect,
  is_upright: Bool,
) -> Bedding {
  Bedding.of_lines(outline, holes, [], Grid { window, is_upright }, Vicinity.empty())
}

// The region has to have the cuts' ink among its lines.
pub fn Bedding.among_cuts(
  outline: [Point],
  holes: [List<Point>],
  region: Region,
  is_upright: Bool,
  overlay: Overlay,
) -> Bedding {
  grid = Grid { window: region.window, is_upright }
  cuts = cuts_that_reach(outline, holes, region, grid, overlay)
  if cuts.is_empty() {
    return Bedding.new(outline, holes, region.window, is_upright)
  }

  // Smoothing goes to the end of a short edge, and as far again.
  vicinity = Vicinity.new(cuts, grid, overlay.line_width, leeway: 2.0 * smoothing_length)
  bedding = Bedding.of_lines(outline, holes, cuts, grid, vicinity)
  shafts =
    Shafts.new(region.inside, grid, (column, y) => bedding.dip_in_column(column, y) is not none)
  Bedding { ..bedding, shafts }
}

fn Bedding.of_lines(
  outline: [Point],
  holes: [List<Point>],
  cuts: [Cut],
  grid: Grid,
  vicinity: Vicinity,
) -> Bedding {
  var bedding = Bedding {
    columns: List.filled(grid.column_count(), []),
    is_upright: grid.is_upright,
  }

  for cut in cuts {
    // An open line is the first half of a ring that goes there and back.
    line = grid.placed(bends_of(cut.points))
    bedding.add_edges(line + line.reversed(), line.size - 1, Role.of(cut, grid), grid, vicinity)
  }

  bedding.add_edges(grid.placed(outline), outline.size, :boundary, grid, vicinity)
  for hole in holes {
    bedding.add_edges(grid.placed(hole), hole.size, :boundary, grid, vicinity)
  }

  // Of two edges that start at one point, the one that dips more goes on below the other.
  for edit column in bedding.columns { column.sort_by(crossing => (crossing.y, crossing.dip)) }

  bedding
}

// Leaves out each vertex that's in line with those on either side. Otherwise a straight surface
// with short edges would be averaged with where it turns away from the layer.
fn bends_of(line: [Point]) -> List<Point> {
  var bends: List<Point> = [line[0]]
  for at in 1..line.size - 1 {
    shortcut = Segment { from: bends[bends.size - 1], to: line[at + 1] }
    if not shortcut.is_within(1e-9, Segment.at(line[at])) { bends.push(line[at]) }
  }

  bends + [line[line.size - 1]]
}

// Adds the first `count` edges of a ring.
fn Bedding.add_edges(
  edit self,
  ring: [Point],
  count: Int,
  own: Role,
  grid: Grid,
  vicinity: Vicinity,
) {
  for at in 0..count {
    grid.each_crossed(Segment { from: ring[at], to: ring[(at + 1) % ring.size] }, (column, y) => {
      here = Point { x: middle_of(column), y }
      var crossing = Crossing { y, dip: 0.0, role: vicinity.role_at(own, column, here) }
      if crossing.role is not :barrier {
        rivals = vicinity.rivals_of(crossing.role, column, here)
        chord = chord_of_edge(ring, at, here, step => {
          rivals.any(rival => rival.is_within(vicinity.reach, step))
        })

        crossing.dip = dip_along(chord.from, chord.to)
        if crossing.role != own and floor_near(y, @columns[column], vicinity.reach) is some(floor) {
          kept = Meeting { ring, at, here, floor, reach: vicinity.reach }.own_dip(chord)
          crossing.dip = kept else floor.dip

          // Rounding mustn't put the lip of a channel above the base that it starts on.
          if kept is not none and y.is_near(floor.y, 1e-6) { crossing.y = floor.y }
        }
      }

      @columns[column].push(crossing)
    })
  }
}

// Returns where an erosion surface crosses a column, if that's within reach of `y`.
fn floor_near(y: F64, crossings: [Crossing], reach: F64) -> Crossing? {
  crossings.first_where(crossing => {
    crossing.role is :floor and (crossing.y - y).abs() * crossing.dip.to_radians().cos() <= reach
  })
}

// A boundary is within reach of an erosion surface at `here`, on the edge that starts at
// `ring[at]`.
data Meeting { ring: [Point], at: Int, here: Point, floor: Crossing, reach: F64 }

// Returns the dip that the boundary keeps if it only meets the surface at an angle, as a bed does
// at the lip of a buried channel. That's none if it runs along it. It's judged by all of its
// straight stretch, so that more vertices make no difference.
fn Meeting.own_dip(self, chord: Segment) -> F64? {
  // Edges that are in line count as one, and a long one isn't averaged with a bank beside it.
  exact = dip_along(@ring[@at], @ring[(@at + 1) % @ring.size])
  if @parting_stretch(exact, tolerance: 1e-6) is some(edge)
      and distance(edge.from, edge.to) >= smoothing_length {
    return exact
  }

  // A line that's within reach of the surface can at most go from one side of it to the other.
  dip = dip_along(chord.from, chord.to)
  if drift(chord.from, chord.to, @floor.dip) > 2.0 * @reach { return dip }
  @parting_stretch(dip, tolerance: @reach / 2.0).map(_ => dip)
}

// Returns the stretch of the boundary that stays near a straight line at this dip, if that draws
// away from the surface's line and ends out of its reach.
fn Meeting.parting_stretch(self, dip: F64, tolerance: F64) -> Segment? {
  if dip.is_near(@floor.dip, least_angle) { return none }
  (from, to) = (@straight_on(@at, -1, dip, tolerance), @straight_on(@at + 1, 1, dip, tolerance))
  on_floor = Point { ..@here, y: @floor.y }
  parts = drift(from, to, @floor.dip) > @reach
    and [from, to].any(end => drift(on_floor, end, @floor.dip) > @reach)
  if parts { Segment { from, to } } else { none }
}

// Follows the ring from one vertex until it turns back or leaves the line, and returns the last
// point before that.
fn Meeting.straight_on(self, start: Int, step: Int, dip: F64, tolerance: F64) -> Point {
  heading = (@ring[(@at + 1) % @ring.size].x - @ring[@at].x) * F64(step)
  var reached = @here
  for count in 0..@ring.size {
    point = @ring[(start + count * step).floor_mod(@ring.size)]
    if (point.x - reached.x) * heading < 0.0 or drift(@here, point, dip) > tolerance { break }
    reached = point

    // By now it has plainly parted from the surface, so there's no need to go on.
    if drift(@here, point, @floor.dip) > 3.0 * @reach
        and distance(@here, point) >= smoothing_length {
      break
    }
  }

  reached
}

// Returns how far one point is from the line that goes through another at this dip.
fn drift(from: Point, to: Point, dip: F64) -> F64 {
  angle = dip.to_radians()
  ((to.y - from.y) * angle.cos() - (to.x - from.x) * angle.sin()).abs()
}

// Returns the line that gives an edge its dip at one point. The edge starts at `ring[at]`, and
// isn't vertical. A short one is averaged with those beside it, but only up to a cut.
fn chord_of_edge(ring: [Point], at: Int, here: Point, meets_cut: fn(Segment) -> Bool) -> Segment {
  next = (at + 1) % ring.size
  var (from, to) = (ring[at], ring[next])
  if distance(from, to) < smoothing_length {
    heading = (to.x - from.x).sign()
    if not meets_cut(Segment { from, to: here }) { from = walk(ring, at, -1, -heading, meets_cut) }
    if not meets_cut(Segment { from: here, to }) { to = walk(ring, next, 1, heading, meets_cut) }
  }

  Segment { from, to }
}

fn dip_along(a: Point, b: Point) -> F64 { ((b.y - a.y) / (b.x - a.x)).atan().to_degrees() }

// Follows the ring a short way from one vertex, and returns the last point that got further in x.
// It stops where the ring turns back, so that it doesn't go around the end of a thin layer.
fn walk(
  ring: [Point],
  start: Int,
  step: Int,
  heading: F64,
  meets_cut: fn(Segment) -> Bool,
) -> Point {
  var reached = ring[start], previous = ring[start], length = 0.0
  for count in 1..ring.size {
    point = ring[(start + count * step).floor_mod(ring.size)]
    (span, progress) = (distance(previous, point), (point.x - previous.x) * heading)

    // A step between two long edges has no vertex within reach to be averaged with.
    is_long = span >= smoothing_length
    if is_long and progress > 0.0 and dip_along(previous, point).abs() <= steepest_smoothed {
      end = part_way(previous, point, (smoothing_length - length) / span)
      return if meets_cut(Segment { from: previous, to: end }) { reached } else { end }
    }

    length += span
    if length > smoothing_length or progress < 0.0 { break }
    if meets_cut(Segment { from: previous, to: point }) { break }
    if progress > 0.0 { reached = point }
    previous = point
  }

  reached
}

fn part_way(from: Point, to: Point, part: F64) -> Point {
  Point { x: from.x + (to.x - from.x) * part, y: from.y + (to.y - from.y) * part }
}

fn distance(a: Point, b: Point) -> F64 { (b.x - a.x).hypot(b.y - a.y) }

// Returns a pixel's column, and how far down that it is.
inline fn Bedding.locate(self, x: Int, y: Int) -> (Int, Int) {
  (across, down) = if @is_upright { (y, x) } else { (x, y) }
  (across.floor_div(column_width), down)
}

// Returns a dip from -90 to 90, or none if the pixel is beyond an end of the layer.
pub fn Bedding.dip_at(self, x: Int, y: Int) -> F64? { @dip_in_place(@locate(x, y)) }

inline fn Bedding.dip_in_place(self, place: (Int, Int)) -> F64? {
  dip = try @dip_in_column(place.0, place.1)
  if @is_upright { normalized(90.0 - dip) } else { dip }
}

// Returns none if nothing steers a mark there.
inline fn Bedding.dip_in_column(self, column: Int, y: Int) -> F64? {
  crossings = try @columns.get(column)
  depth = F64(y) + 0.5
  passed = crossings.partition_point(crossing => crossing.y <= depth)
  if passed == 0 { return crossings.first()?.dip }
  above = crossings[passed - 1]
  below = crossings.get(passed) else return above.dip
  if not above.role.steers_below {
    return if below.role.steers_above { below.dip } else { none }
  }

  if not below.role.steers_above { return above.dip }

  // This goes by way of level even where it's shorter by vertical, which would cut across a hinge.
  above.dip + (below.dip - above.dip) * (depth - above.y) / (below.y - above.y)
}

// Brings an angle from -270 to 270 into -90 to 90, by adding or taking away a half turn.
fn normalized(degrees: F64) -> F64 {
  if degrees > 90.0 { degrees - 180.0 } else if degrees < -90.0 { degrees + 180.0 } else { degrees }
}

// Returns the pose in which a mark that's centered on a pixel lies along the bedding. It's turned
// by at most 90 degrees either way.
pub fn Bedding.pose_at(self, symbol: Symbol, x: Int, y: Int) -> Pose {
  if @even_dip is some(dip) {
    return Pose { degrees: nearest(dip / F64(turn_step)) * turn_step }
  }

  // A mark can only be beyond its layer's end, or in no piece, if it doesn't fit in any pose.
  shafts = @shafts
    else return pose_along(symbol, x, y, (at_x, at_y) => @dip_at(at_x, at_y)) else Pose {}
  piece = shafts.piece_at(@locate(x, y)) else return Pose {}

  // Its ends only look at its own piece, so that it doesn't bend toward what's across a cut.
  pose = pose_along(symbol, x, y, (at_x, at_y) => {
    @dip_in_place(try shafts.source_for(piece, @locate(at_x, at_y)))
  })

  pose else Pose { degrees: if @is_upright { 90 } else { 0 } }
}

// Returns none if there's no dip at the mark's center.
inline fn pose_along(symbol: Symbol, x: Int, y: Int, dip_at: fn(Int, Int) -> F64?) -> Pose? {
  middle = try dip_at(x, y)
  steps = nearest(middle / F64(turn_step))
  quarter = F64(symbol.shape.width) / 4.0
  (cosine, sine) = directions[steps + 90 / turn_step]
  (dx, dy) = (nearest(quarter * cosine), nearest(quarter * sine))
  first_bend = normalized((dip_at(x - dx, y - dy) else middle) - middle)
  second_bend = normalized(middle - (dip_at(x + dx, y + dy) else middle))

  sag = nearest(smooth_bend(first_bend, second_bend).to_radians() * quarter)
  Pose { degrees: steps * turn_step, sag: sag.clamp(-symbol.max_sag(), symbol.max_sag()) }
}

// Adds up the bends in a mark's two halves. A fold bends them about alike. A corner only bends one,
// and following that would make a hook, so neither counts for more than three times the other.
fn smooth_bend(first: F64, second: F64) -> F64 {
  if first * second <= 0.0 { return 0.0 }
  min((first + second).abs(), 4.0 * min(first.abs(), second.abs())).copysign(first)
}

// The cosine and sine of each step from -90 to 90 degrees.
const directions: List<(F64, F64)> = List.filled_by(180 / turn_step + 1, step => {
  angle = F64(step * turn_step - 90).to_radians()
  (angle.cos(), angle.sin())
})

fn nearest(number: F64) -> Int {
  number.round_half_even().to_int() else panic("a dip is finite")
}
