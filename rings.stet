// Follows a ring of points from one of its edges, in either direction.

import ./region { Point }
import ./segment { Segment }

// The edge that starts at `ring[at]`. The last point is joined to the first.
pub type RingEdge { ring: [Point], at: Int, pub readonly segment: Segment }

// Forward is in the order of the ring's points.
pub type Way = backward | forward

pub fn RingEdge.new(ring: [Point], at: Int) -> RingEdge {
  RingEdge { ring, at, segment: Segment { from: ring[at], to: ring[(at + 1) % ring.size] } }
}

// Returns the end that's reached by going this way.
pub fn RingEdge.end(self, way: Way) -> Point {
  if way is :forward { @segment.to } else { @segment.from }
}

// Returns how far the edge goes to the right, if it's followed this way.
pub fn RingEdge.run(self, way: Way) -> F64 {
  if way is :forward { @segment.run() } else { -@segment.run() }
}

// Visits each of the ring's other edges in turn, going this way, until `goes_on` returns false.
pub fn RingEdge.follow(self, way: Way, goes_on: fn(Segment) -> Bool) {
  var from = @end(way)
  for count in 1..@ring.size {
    to = @ring[(if way is :forward { @at + 1 + count } else { @at - count }).floor_mod(@ring.size)]
    if not goes_on(Segment { from, to }) { return }
    from = to
  }
}
