// Works out the dip at each place in a layer, from where its lines cross each column.
//
// The bedding runs along the boundary above and the boundary below, and turns evenly from one to
// the other in between. So a layer's vertical ends have no effect. A cut hides what's beyond it,
// and only steers the marks that lie on top of an erosion surface. Dips are in degrees clockwise,
// and two dips that differ by 180 are the same.

import ./columns { Grid, column_width, middle_of }
import ./cuts { Cut }
import ./lips { Meeting, rounding_error }
import ./region { Point }
import ./rings { RingEdge }
import ./segment { Segment }
import ./smoothing { bends_of, chord_of, smoothing_length }
import ./steering { Role, Vicinity }

data Crossing { y: F64, dip: F64, role: Role }

// Each column's crossings are in order from the top. If the layer is upright, x and y are swapped.
pub type Crossings { columns: List<List<Crossing>>, pub readonly is_upright: Bool }

pub fn Crossings.of_boundaries(outline: [Point], holes: [List<Point>], grid: Grid) -> Crossings {
  Crossings.of_lines(outline, holes, [], grid, Vicinity.empty())
}

pub fn Crossings.among_cuts(
  outline: [Point],
  holes: [List<Point>],
  cuts: [Cut],
  grid: Grid,
  line_width: Int,
) -> Crossings {
  // Smoothing goes to the end of a short edge, and as far again.
  vicinity = Vicinity.new(cuts, grid, line_width, leeway: 2.0 * smoothing_length)
  Crossings.of_lines(outline, holes, cuts, grid, vicinity)
}

fn Crossings.of_lines(
  outline: [Point],
  holes: [List<Point>],
  cuts: [Cut],
  grid: Grid,
  vicinity: Vicinity,
) -> Crossings {
  var crossings = Crossings {
    columns: List.filled(grid.column_count(), []),
    is_upright: grid.is_upright,
  }

  for cut in cuts {
    // An open line is the first half of a ring that goes there and back.
    line = grid.placed(bends_of(cut.points))
    crossings.add_edges(line + line.reversed(), line.size - 1, Role.of(cut, grid), grid, vicinity)
  }

  crossings.add_edges(grid.placed(outline), outline.size, :boundary, grid, vicinity)
  for hole in holes {
    crossings.add_edges(grid.placed(hole), hole.size, :boundary, grid, vicinity)
  }

  // Of two edges that start at one point, the one that dips more goes on below the other.
  for edit column in crossings.columns { column.sort_by(crossing => (crossing.y, crossing.dip)) }

  crossings
}

// Adds the first `count` edges of a ring.
fn Crossings.add_edges(
  edit self,
  ring: [Point],
  count: Int,
  own: Role,
  grid: Grid,
  vicinity: Vicinity,
) {
  for at in 0..count {
    edge = RingEdge.new(ring, at)
    grid.each_crossed(edge.segment, (column, y) => {
      crossing = Crossing.of(edge, own, column, y, @columns[column], vicinity)
      @columns[column].push(crossing)
    })
  }
}

// Works out how an edge steers where it crosses a column. `earlier` has the column's crossings so
// far, and those of the cuts come first.
fn Crossing.of(
  edge: RingEdge,
  own: Role,
  column: Int,
  y: F64,
  earlier: [Crossing],
  vicinity: Vicinity,
) -> Crossing {
  here = Point { x: middle_of(column), y }
  role = vicinity.role_at(own, column, here)
  if role is :barrier { return Crossing { y, dip: 0.0, role } }

  rivals = vicinity.rivals_of(role, column, here)
  chord = chord_of(edge, here, step => rivals.any(rival => rival.is_within(vicinity.reach, step)))

  // The only other role that a line can take on is a floor's, when a boundary comes near one.
  if role != own and floor_near(y, earlier, vicinity.reach) is some(floor) {
    return Crossing.at_floor(edge, here, chord, floor, vicinity.reach)
  }

  Crossing { y, dip: chord.dip(), role }
}

// Returns the crossing of a boundary that's within reach of an erosion surface.
fn Crossing.at_floor(
  edge: RingEdge,
  here: Point,
  chord: Segment,
  floor: Crossing,
  reach: F64,
) -> Crossing {
  meeting = Meeting { edge, here, floor_y: floor.y, floor_dip: floor.dip, reach }
  dip = meeting.own_dip(chord) else return Crossing { ..floor, y: here.y }

  // Rounding mustn't put the lip of a channel above the base that it starts on.
  y = if here.y.is_near(floor.y, rounding_error) { floor.y } else { here.y }
  Crossing { y, dip, role: :floor }
}

// Returns where an erosion surface crosses a column, if that's within reach of `y`.
fn floor_near(y: F64, crossings: [Crossing], reach: F64) -> Crossing? {
  crossings.first_where(crossing => {
    crossing.role is :floor and (crossing.y - y).abs() * crossing.dip.to_radians().cos() <= reach
  })
}

// Returns a pixel's column, and how far down that it is.
pub inline fn Crossings.locate(self, x: Int, y: Int) -> (Int, Int) {
  (across, down) = if @is_upright { (y, x) } else { (x, y) }
  (across.floor_div(column_width), down)
}

// Returns a dip from -90 to 90, or none if the pixel is beyond an end of the layer.
pub fn Crossings.dip_at(self, x: Int, y: Int) -> F64? { @dip_in_place(@locate(x, y)) }

pub inline fn Crossings.dip_in_place(self, place: (Int, Int)) -> F64? {
  dip = try @dip_in_column(place.0, place.1)
  if @is_upright { normalized(90.0 - dip) } else { dip }
}

// Says whether anything steers a mark in this row of a column.
pub fn Crossings.steer(self, column: Int, y: Int) -> Bool { @dip_in_column(column, y) is not none }

// Returns none if nothing steers a mark there.
inline fn Crossings.dip_in_column(self, column: Int, y: Int) -> F64? {
  crossings = try @columns.get(column)
  depth = F64(y) + 0.5
  passed = crossings.partition_point(crossing => crossing.y <= depth)
  if passed == 0 { return crossings.first()?.dip }
  above = crossings[passed - 1]
  below = crossings.get(passed) else return above.dip
  if not above.role.steers_below {
    return if below.role.steers_above { below.dip } else { none }
  }

  if not below.role.steers_above { return above.dip }

  // This goes by way of level even where it's shorter by vertical, which would cut across a hinge.
  above.dip + (below.dip - above.dip) * (depth - above.y) / (below.y - above.y)
}

// Brings an angle from -270 to 270 into -90 to 90, by adding or taking away a half turn.
pub fn normalized(degrees: F64) -> F64 {
  if degrees > 90.0 { degrees - 180.0 } else if degrees < -90.0 { degrees + 180.0 } else { degrees }
}
