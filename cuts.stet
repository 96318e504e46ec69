// Faults, erosion surfaces and limits, which are lines that cut the beds without bending them.

import ./bitmap { Bitmap, Rect }
import ./region { Pen, Point, bounds }

// `weight` is how many line widths it's drawn at.
pub table CutKind | weight: Int {
  fault           | 3
  erosion         | 1
  limit           | 1
}

// An open line through two or more points.
pub data Cut { kind: CutKind, points: List<Point> }

// Each number is a cut's position in the list, from 0.
pub type BadCut = too_few_points(Int) | point_out_of_range(Int)

BadCut is Shown {
  fn text(self) -> Text {
    match self {
      :too_few_points(at) => "cut {at} has fewer than two different points"
      :point_out_of_range(at) => "cut {at} has a coordinate that isn't from -1e12 to 1e12"
    }
  }
}

// The cuts of a section. They're kept in a standard order and direction, so that the caller's can't
// affect the drawing.
pub type Cuts { list: List<Cut> = [] }

pub fn Cuts.new(cuts: [Cut]) -> Cuts fails BadCut {
  var list = List<Cut>()
  for at, cut in cuts {
    if not cut.points.all(point => point.is_in_range()) { fail :point_out_of_range(at) }
    var points = copy cut.points
    points.dedup()
    if points.size < 2 { fail :too_few_points(at) }
    if coordinates(points.reversed()) < coordinates(points) { points.reverse() }
    list.push(Cut { kind: cut.kind, points })
  }

  list.sort_by(cut => (Int(cut.kind), coordinates(cut.points)))
  Cuts { list }
}

internal const no_cuts = Cuts {}

fn coordinates(points: [Point]) -> List<(F64, F64)> { points.map(point => (point.x, point.y)) }

// A section's cuts, drawn by themselves. Each bitmap starts at the section's top left corner, and
// only reaches as far as its ink does.
pub data Overlay {
  cuts: List<Cut> = [],
  boxes: List<Rect> = [],  // Each has all that its cut could reach, in view or not.
  view: Rect = Rect { x: 0, y: 0, width: 0, height: 0 },
  line_width: Int = 1,
  ink: Bitmap = Bitmap.new(0, 0),
  faults: Faults = Faults {},
}

pub fn Overlay.of(cuts: Cuts, view: Rect, line_width: Int) -> Overlay {
  Overlay {
    cuts: cuts.list,
    boxes: cuts.list.map(cut => bounds(cut.points).grown((cut.kind.weight + 1) * line_width)),
    view,
    line_width,
    ink: drawn(cuts.list, view, line_width),
    faults: Faults.of(cuts.list, view, line_width),
  }
}

pub fn Overlay.has_faults(self) -> Bool { @faults.ink.width > 0 }

// Returns the cuts that might reach a layer with these bounds.
pub fn Overlay.cuts_around(self, area: Rect) -> List<Cut> {
  List
    .filled_by(@cuts.size, at => at)
    .filter(at => @boxes[at].intersection(area) is not none)
    .map(at => @cuts[at])
}

// Says whether a cut has ink on any pixel of a mask that covers `window`.
pub fn Overlay.inks(self, cut: Cut, mask: Bitmap, window: Rect) -> Bool {
  var is_inked = false
  cut.each_dab(window, @view, @line_width, dab => { is_inked = is_inked or mask.has_ink_in(dab) })
  is_inked
}

// The ink of the faults. `steep` has the edges that a level leader can cross, and `flat` those that
// an upright one can, so those in between are in both.
pub data Faults {
  ink: Bitmap = Bitmap.new(0, 0),
  steep: Bitmap = Bitmap.new(0, 0),
  flat: Bitmap = Bitmap.new(0, 0),
}

fn Faults.of(cuts: [Cut], view: Rect, line_width: Int) -> Faults {
  faults = cuts.filter(cut => cut.kind is :fault)
  edges = faults.flat_map(fault => {
    List.filled_by(fault.points.size - 1, at => Cut {
      kind: :fault,
      points: fault.points[at..at + 2],
    })
  })

  // A leader runs along an edge that it meets at under 1 in 2, which is 27 degrees.
  Faults {
    ink: drawn(faults, view, line_width),
    steep: drawn(edges.filter(edge => 2.0 * edge.rise() >= edge.run()), view, line_width),
    flat: drawn(edges.filter(edge => 2.0 * edge.run() >= edge.rise()), view, line_width),
  }
}

fn Cut.run(self) -> F64 { (@points[1].x - @points[0].x).abs() }
fn Cut.rise(self) -> F64 { (@points[1].y - @points[0].y).abs() }

// Says whether an area has a fault in it, and none that a leader could cross.
pub fn Faults.run_along(self, area: Rect, is_level: Bool) -> Bool {
  @ink.has_ink_in(area)
    and not (if is_level { @steep.has_ink_in(area) } else { @flat.has_ink_in(area) })
}

fn drawn(cuts: [Cut], view: Rect, line_width: Int) -> Bitmap {
  var (width, height) = (0, 0)
  for cut in cuts {
    cut.each_dab(view, view, line_width, dab => {
      (width, height) = (max(width, dab.right()), max(height, dab.bottom()))
    })
  }

  var ink = Bitmap.new(width, height)
  for cut in cuts { cut.each_dab(view, view, line_width, dab => ink.fill(dab)) }
  ink
}

// Visits each dab of ink that the cut leaves in `window`, counted from that window's corner.
fn Cut.each_dab(self, window: Rect, view: Rect, line_width: Int, visit: fn(Rect)) {
  Pen { window, view, width: @kind.weight * line_width }.each_dab_along(@points, dab => {
    if dab.intersection(Rect { ..window, x: 0, y: 0 }) is some(shown) { visit(shown) }
  })
}
