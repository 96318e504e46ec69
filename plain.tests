// Slow and obvious geometry, for tests to compare the package with.

import ./region { Point }

pub fn ring(corners: [(Int, Int)]) -> List<Point> {
  corners.map(((x, y)) => Point { x: F64(x), y: F64(y) })
}

pub fn box(left: Int, top: Int, right: Int, bottom: Int) -> List<Point> {
  ring([(left, top), (right, top), (right, bottom), (left, bottom)])
}

// Says whether a pixel's center is inside a polygon, by counting the edges that are above it.
pub fn is_inside(polygon: [Point], x: Int, y: Int) -> Bool {
  (px, py) = (F64(x) + 0.5, F64(y) + 0.5)
  var above = 0
  for at, a in polygon {
    b = polygon[(at + 1) % polygon.size]
    if (a.x < px) != (b.x < px) and a.y + (b.y - a.y) * (px - a.x) / (b.x - a.x) < py { above += 1 }
  }

  above % 2 == 1
}

// Returns how far a pixel's center is from a polygon's nearest edge.
pub fn distance_to_edge(polygon: [Point], x: Int, y: Int) -> F64 {
  var nearest = F64.infinity()
  for at, a in polygon {
    b = polygon[(at + 1) % polygon.size]
    (px, py, dx, dy) = (F64(x) + 0.5 - a.x, F64(y) + 0.5 - a.y, b.x - a.x, b.y - a.y)
    along = if a == b { 0.0 } else { ((px * dx + py * dy) / (dx * dx + dy * dy)).clamp(0.0, 1.0) }
    nearest = min(nearest, (px - along * dx).hypot(py - along * dy))
  }

  nearest
}

// Returns the dip in degrees at a point, going evenly from the edge above it to the edge below.
pub fn dip_between(rings: [List<Point>], x: F64, y: F64) -> F64? {
  var crossings = List<(F64, F64)>()
  for polygon in rings {
    for at, a in polygon {
      b = polygon[(at + 1) % polygon.size]
      if (a.x <= x) == (b.x <= x) { continue }
      slope = (b.y - a.y) / (b.x - a.x)
      crossings.push((a.y + slope * (x - a.x), slope.atan().to_degrees()))
    }
  }

  // Of two edges that start at one point, the one that dips more goes on below the other.
  (top, top_dip) = try crossings.filter(edge => edge.0 <= y).max_by(edge => edge)
  (base, base_dip) = try crossings.filter(edge => edge.0 > y).min_by(edge => edge)
  top_dip + (base_dip - top_dip) * (y - top) / (base - top)
}

// Returns the layer between two curves, with a vertex every `step` pixels.
pub fn between(width: Int, step: Int, top: fn(F64) -> F64, base: fn(F64) -> F64) -> List<Point> {
  var points = List<Point>()
  for x in 0..=width by step { points.push(Point { x: F64(x), y: top(F64(x)) }) }
  for x in 0..=width by step {
    points.push(Point { x: F64(width - x), y: base(F64(width - x)) })
  }

  points
}
