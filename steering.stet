// Says which stretches of a layer's lines count as cuts, and so which marks they steer.

import ./columns { Grid }
import ./cuts { Cut }
import ./region { Point }
import ./segment { Segment }

// What a line does to the marks above it and below it. Where lines run together, they all have the
// role that's last in this table.
pub table Role | steers_above: Bool | steers_below: Bool {
  boundary     | true               | true
  floor        | true               | false
  barrier      | false              | false
}

pub fn Role.of(cut: Cut, grid: Grid) -> Role {
  match cut.kind {
    :erosion => if grid.is_upright { :barrier } else { :floor }
    :fault | :limit => :barrier
  }
}

fn Role.outranks(self, other: Role) -> Bool { Int(self) > Int(other) }

// A line within this distance of a cut counts as the cut. The thousandth of a pixel keeps rounding
// from deciding about one that's exactly a line width away.
pub fn reach_for(line_width: Int) -> F64 { F64(line_width) + 0.001 }

data Edge { segment: Segment, role: Role }

// The edges of a layer's cuts, on its grid. Each column lists those that pass near it.
pub type Vicinity {
  edges: List<Edge> = [],
  columns: List<List<u32>> = [],
  pub readonly reach: F64 = 0.0,
  leeway: F64 = 0.0,
}

pub fn Vicinity.empty() -> Vicinity { Vicinity {} }

// `leeway` is how far from a column's middle it will be asked about.
pub fn Vicinity.new(cuts: [Cut], grid: Grid, line_width: Int, leeway: F64) -> Vicinity {
  reach = reach_for(line_width)
  var edges = List<Edge>(), columns = List.filled(grid.column_count(), List<u32>())
  for cut in cuts {
    points = grid.placed(cut.points)
    for at in 1..points.size {
      segment = Segment { from: points[at - 1], to: points[at] }
      grid.each_near(segment, reach + leeway, column => columns[column].push(u32(edges.size)))
      edges.push(Edge { segment, role: Role.of(cut, grid) })
    }
  }

  Vicinity { edges, columns, reach, leeway }
}

// Returns the role that a line has where it crosses a column's middle.
pub fn Vicinity.role_at(self, own: Role, column: Int, point: Point) -> Role {
  listed = @columns.get(column) else return own
  var role = own
  for at in listed {
    edge = @edges[at]
    if edge.role.outranks(role) and edge.segment.is_within(@reach, Segment.at(point)) {
      role = edge.role
    }
  }

  role
}

// Returns the edges that could change a line's role, within the leeway of where it crosses a
// column.
pub fn Vicinity.rivals_of(self, role: Role, column: Int, point: Point) -> List<Segment> {
  listed = @columns.get(column) else return []
  listed.filter_map(at => {
    edge = @edges[at]
    is_rival =
      edge.role.outranks(role) and edge.segment.is_within(@reach + @leeway, Segment.at(point))
    if is_rival { some(edge.segment) } else { none }
  })
}
