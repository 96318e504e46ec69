// Tells a boundary that runs along an erosion surface from one that only meets it at an angle, as a
// bed's base does at the lip of a buried channel. The first steers at the surface's dip, and the
// second keeps its own.

import ./region { Point }
import ./rings { RingEdge, Way }
import ./segment { Segment }
import ./smoothing { smoothing_length }

// Two places that are within this many pixels only differ by rounding.
pub const rounding_error = 1e-6

// A boundary and an erosion surface whose dips are closer than this are taken to be parallel. That
// saves following a straight boundary to its ends from each column.
const least_angle = 0.1

// A boundary is within `reach` of an erosion surface, at the point `here` on one of its edges. The
// surface crosses that column at `floor_y`.
pub data Meeting { edge: RingEdge, here: Point, floor_y: F64, floor_dip: F64, reach: F64 }

// A line that runs along the surface can at most go from one side of it to the other.
fn Meeting.widest_wander(self) -> F64 { 2.0 * @reach }

// A line that has drifted further than this has left the surface, wherever it started.
fn Meeting.plainly_apart(self) -> F64 { 3.0 * @reach }

// A traced boundary still counts as straight if it keeps this near to a line.
fn Meeting.tracing_error(self) -> F64 { @reach / 2.0 }

// Returns the dip that the boundary keeps, or none if it runs along the surface. It's judged by all
// of its straight stretch, so that more vertices make no difference. `chord` is the edge, smoothed.
pub fn Meeting.own_dip(self, chord: Segment) -> F64? {
  // Edges that are in line count as one, and a long one isn't averaged with a bank beside it.
  exact = @edge.segment.dip()
  if @parting_stretch(exact, rounding_error) is some(stretch)
      and stretch.length() >= smoothing_length {
    return exact
  }

  dip = chord.dip()
  if chord.drift(@floor_dip) > @widest_wander() { return dip }
  @parting_stretch(dip, @tracing_error()).map(_ => dip)
}

// Returns the stretch of the boundary that stays near a straight line at this dip, if that draws
// away from the surface's line and ends out of its reach.
fn Meeting.parting_stretch(self, dip: F64, tolerance: F64) -> Segment? {
  if dip.is_near(@floor_dip, least_angle) { return none }
  stretch = Segment {
    from: @straight_on(:backward, dip, tolerance),
    to: @straight_on(:forward, dip, tolerance),
  }

  on_floor = Point { ..@here, y: @floor_y }
  parts = stretch.drift(@floor_dip) > @reach
    and [stretch.from, stretch.to].any(
      to => Segment { from: on_floor, to }.drift(@floor_dip) > @reach
    )
  if parts { stretch } else { none }
}

// Follows the ring until it turns back or leaves the line, and returns the last point before that.
fn Meeting.straight_on(self, way: Way, dip: F64, tolerance: F64) -> Point {
  var covered = Segment { from: @here, to: @edge.end(way) }
  if covered.drift(dip) > tolerance { return @here }
  heading = @edge.run(way)
  @edge.follow(way, step => {
    further = Segment { ..covered, to: step.to }
    if @has_plainly_parted(covered)
        or step.run() * heading < 0.0
        or further.drift(dip) > tolerance {
      return false
    }

    covered = further
    true
  })

  covered.to
}

// Once a stretch has, there's no need to follow it further.
fn Meeting.has_plainly_parted(self, stretch: Segment) -> Bool {
  stretch.drift(@floor_dip) > @plainly_apart() and stretch.length() >= smoothing_length
}
