// Measures a straight line, and says whether two come near each other.

import ./region { Point }

// The ends may be the same, for a single point.
pub data Segment { from: Point, to: Point }

pub fn Segment.at(point: Point) -> Segment { Segment { from: point, to: point } }

// How far it goes to the right.
pub fn Segment.run(self) -> F64 { @to.x - @from.x }

pub fn Segment.length(self) -> F64 { @run().hypot(@to.y - @from.y) }

// It's in degrees clockwise, from -90 to 90.
pub fn Segment.dip(self) -> F64 { ((@to.y - @from.y) / @run()).atan().to_degrees() }

// Returns how far its end is from the line that goes through its start at this dip.
pub fn Segment.drift(self, dip: F64) -> F64 {
  angle = dip.to_radians()
  ((@to.y - @from.y) * angle.cos() - @run() * angle.sin()).abs()
}

// Returns the first part of it, where 1 is the whole.
pub fn Segment.shortened(self, part: F64) -> Segment {
  Segment {
    ..self,
    to: Point { x: @from.x + @run() * part, y: @from.y + (@to.y - @from.y) * part },
  }
}

pub fn Segment.is_within(self, reach: F64, other: Segment) -> Bool {
  if @is_beyond(reach, other) or other.is_beyond(reach, self) { return false }
  @parts(other) and other.parts(self)
    or @passes(other.from, reach)
    or @passes(other.to, reach)
    or other.passes(@from, reach)
    or other.passes(@to, reach)
}

// Says whether this one is wholly to the right of the other, or below it, by more than `reach`.
fn Segment.is_beyond(self, reach: F64, other: Segment) -> Bool {
  min(@from.x, @to.x) > max(other.from.x, other.to.x) + reach
    or min(@from.y, @to.y) > max(other.from.y, other.to.y) + reach
}

// Says whether the other's ends are on opposite sides of the line through this one.
fn Segment.parts(self, other: Segment) -> Bool {
  (@side_of(other.from) < 0.0) != (@side_of(other.to) < 0.0)
}

// Returns how far a point is to one side, times the segment's length.
fn Segment.side_of(self, point: Point) -> F64 {
  (@to.x - @from.x) * (point.y - @from.y) - (@to.y - @from.y) * (point.x - @from.x)
}

fn Segment.passes(self, point: Point, reach: F64) -> Bool {
  (dx, dy) = (@to.x - @from.x, @to.y - @from.y)
  for (end, inward) in [(@from, 1.0), (@to, -1.0)] {
    (x, y) = (point.x - end.x, point.y - end.y)
    if (x * dx + y * dy) * inward <= 0.0 { return x * x + y * y <= reach * reach }
  }

  @side_of(point).abs() <= reach * (dx * dx + dy * dy).sqrt()
}
