// Finds the cuts that reach a layer. Its bedding is given no others, so they can't move its marks.

import ./columns { Grid, middle_of }
import ./cuts { Cut, Overlay }
import ./region { Point, Region, bounds, each_edge }
import ./segment { Segment }
import ./steering { reach_for }

// Returns the cuts that have ink on the layer, or come within a line width of it in any column, in
// view or not. The region has to have their ink among its lines.
pub fn cuts_that_reach(
  outline: [Point],
  holes: [List<Point>],
  region: Region,
  grid: Grid,
  overlay: Overlay,
) -> List<Cut> {
  nearby = overlay.cuts_around(bounds(outline))
  if nearby.is_empty() { return [] }
  spans = spans_of([copy outline] + holes, grid)
  nearby.filter(cut => {
    comes_near(grid.placed(cut.points), spans, grid, reach_for(overlay.line_width))
      or overlay.inks(cut, region.boundary, region.window)
  })
}

fn comes_near(line: [Point], spans: [List<Segment>], grid: Grid, reach: F64) -> Bool {
  (line.size - 1).any_below(at => {
    edge = Segment { from: line[at], to: line[at + 1] }
    var is_near = false
    grid.each_near(edge, reach, column => {
      is_near = is_near or spans[column].any(span => span.is_within(reach, edge))
    })

    is_near
  })
}

// Returns the parts of each column's middle that are inside the first ring, and none of the others.
fn spans_of(rings: [List<Point>], grid: Grid) -> List<List<Segment>> {
  var crossings = List.filled(grid.column_count(), List<(F64, Int)>())
  for at, ring in rings {
    each_edge(grid.placed(ring), (from, to) => {
      grid.each_crossed(Segment { from, to }, (column, y) => crossings[column].push((y, at)))
    })
  }

  List.filled_by(crossings.size, column => {
    var spans = List<Segment>(), entered = Set<Int>(), top = Point { x: middle_of(column), y: 0.0 }
    for (y, ring) in crossings[column].sorted_by(crossing => crossing) {
      if entered.size == 1 and entered.has(0) {
        spans.push(Segment { from: top, to: Point { ..top, y } })
      }

      if entered.has(ring) { _ = entered.swap_remove(ring) } else { entered.add(ring) }
      top.y = y
    }

    spans
  })
}
