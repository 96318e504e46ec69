// The columns in which a layer's bedding is sampled.

import ./bitmap { Rect }
import ./region { Point, each_crossing }
import ./segment { Segment }

pub const column_width = 4

// Pixels are counted from the window's corner. If the layer is upright, x and y are swapped.
pub data Grid { window: Rect, is_upright: Bool }

pub fn Grid.column_count(self) -> Int {
  (if @is_upright { @window.height } else { @window.width }).ceil_div(column_width)
}

// Converts points that are counted from the section's corner.
pub fn Grid.placed(self, points: [Point]) -> List<Point> {
  points.map(point => {
    moved = Point { x: point.x - F64(@window.x), y: point.y - F64(@window.y) }
    if @is_upright { moved.transposed() } else { moved }
  })
}

pub fn middle_of(column: Int) -> F64 { (F64(column) + 0.5) * F64(column_width) }

// Visits each column whose middle an edge crosses, with the y of the crossing.
pub fn Grid.each_crossed(self, edge: Segment, visit: fn(Int, F64)) {
  each_crossing(in_columns(edge.from), in_columns(edge.to), 0, @column_count(), (column, y) => {
    visit(column, y)
  })
}

// Visits each column whose middle is no further to the side of an edge than `reach`.
pub fn Grid.each_near(self, edge: Segment, reach: F64, visit: fn(Int)) {
  left = Point { x: min(edge.from.x, edge.to.x) - reach, y: 0.0 }
  right = Point { x: max(edge.from.x, edge.to.x) + reach, y: 0.0 }
  @each_crossed(Segment { from: left, to: right }, (column, _) => visit(column))
}

fn in_columns(point: Point) -> Point { Point { ..point, x: point.x / F64(column_width) } }
