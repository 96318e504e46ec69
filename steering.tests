// Compares the marks in a drawing with a slow reading of the rules for cuts.

import random
import ./cuts { CutKind }
import ./drafting { Underlay, marks_of }
import ./layer { Layer }
import ./pictures { pieces_of, plotted }
import ./plain { ring }
import ./ranges { UpToThree }
import ./scenes { Scene, cut, made_of, turned_back }
import ./style { Style }
import ./symbol { Symbol }

// One edge of a boundary, or else of a cut.
data Line { a: Point, b: Point, kind: CutKind? }

fn Line.dip(self) -> F64 { ((@b.y - @a.y) / (@b.x - @a.x)).atan().to_degrees() }
fn Line.length(self) -> F64 { (@b.x - @a.x).hypot(@b.y - @a.y) }

fn Line.depth_at(self, x: F64) -> F64? {
  if (@a.x <= x) == (@b.x <= x) { return none }
  @a.y + (@b.y - @a.y) * (x - @a.x) / (@b.x - @a.x)
}

fn Line.distance_to(self, x: F64, y: F64) -> F64 {
  (dx, dy) = (@b.x - @a.x, @b.y - @a.y)
  along = (((x - @a.x) * dx + (y - @a.y) * dy) / (dx * dx + dy * dy)).clamp(0.0, 1.0)
  (x - @a.x - along * dx).hypot(y - @a.y - along * dy)
}

// Returns how far a point is to one side of the line, if that went on for ever.
fn Line.height_of(self, point: Point) -> F64 {
  ((@b.x - @a.x) * (point.y - @a.y) - (@b.y - @a.y) * (point.x - @a.x)) / @length()
}

data Model { lines: List<Line>, line_width: F64, is_upright: Bool }

fn is_erosion(line: Line) -> Bool { line.kind is some(:erosion) }

fn Model.cuts_at(self, x: F64, y: F64) -> List<Line> {
  @lines.filter(line => line.kind is not none and line.distance_to(x, y) <= @line_width + 0.001)
}

// What a mark sees one way. `dip` is none if that doesn't steer it.
data Sight { distance: F64, dip: F64? }

// `way` is -1 to look up, and 1 to look down.
fn Model.look(self, x: F64, y: F64, way: F64) -> Sight {
  ahead =
    @lines.filter_map(line => (try line.depth_at(x), line)).filter(seen => (seen.0 - y) * way > 0.0)
  (depth, first) =
    ahead.min_by(seen => (seen.0 * way, seen.1.dip() * way)) else panic("it's in the layer")
  cuts = @cuts_at(x, depth)
  is_on_floor = way > 0.0 and not @is_upright and cuts.all(is_erosion)
  distance = (depth - y).abs()
  if not (cuts.is_empty() or is_on_floor) { return Sight { distance, dip: none } }
  followed = cuts.first_where(line => {
    first.kind is none
      and line.depth_at(x) is some(y_of_cut)
      and @cuts_at(x, y_of_cut).all(is_erosion)
      and @runs_along(first, line)
  })

  Sight { distance, dip: (followed else first).dip() }
}

// An edge only meets a surface if it draws away from it by over a line width, and ends further than
// that from its line.
fn Model.runs_along(self, edge: Line, surface: Line) -> Bool {
  (a, b) = (surface.height_of(edge.a), surface.height_of(edge.b))
  min((a - b).abs(), max(a.abs(), b.abs())) <= @line_width + 0.001
}

// `x` is the middle of a column, and `y` is a row of pixels.
fn Model.steered_dip(self, x: Int, y: Int) -> F64? {
  [up, down] = [-1.0, 1.0].map(way => @look(F64(x), F64(y) + 0.5, way)) else panic("two ways")
  above = up.dip else return down.dip
  below = down.dip else return above
  (above * down.distance + below * up.distance) / (up.distance + down.distance)
}

// `places` has the column and the row of each place in the mark's piece where something steers.
fn Model.dip(self, x: Int, y: Int, places: [(Int, Int)]) -> F64 {
  middle = x / 4 * 4 + 2
  (column, row) = places.min_by(
    ((column, row)) => ((column - middle).abs(), column, (row - y).abs(), row)
  ) else return 0.0
  @steered_dip(column, row) else panic("something steers there")
}

const side = 120

test "marks among any cuts have the dips that a slow reading of the rules gives" (
  seed: Int,
  line_width: UpToThree,
  is_upright: Bool,
) {
  set_time_limit(120s)
  var rng = random.new(seed)

  // No edge is short enough to be smoothed, and the bed starts at the section's edge, as columns
  // do.
  top = List.filled_by(4, at => (at * 47 - 9, rng.below(50) - 20))
  base = List.filled_by(4, at => (at * 47 - 9, 90 + rng.below(50)))
  lens: List<(Int, Int)> = [(30, 60), (60, 45 + rng.below(9)), (90, 60 + rng.below(9))]
  rings = [top + base.reversed(), lens].first_items(1 + rng.below(2)).map(corners => ring(corners))
  cuts = List.filled_by(1 + rng.below(5), _ => {
    anywhere =
      List.filled_by(2 + rng.below(2), at => (at * 59 + rng.below(45), rng.below(180) - 30))
    points = [top, base, anywhere, anywhere][rng.below(4)]
    cut(
      CutKind.all[rng.below(3)],
      points[rng.below(points.size - 1)..].first_items(2 + rng.below(3)),
    )
  })

  lines = rings.flat_map(points => edges_of(points + [points[0]], none))
    + cuts.flat_map(line => edges_of(line.points, line.kind))
  model = Model { lines, line_width: F64(line_width), is_upright }

  // The model is always the right way up, and an upright layer is its mirror image.
  clay = Layer { ..made_of("Clay", rings[0], Symbol.clay()), holes: rings[1..], spacing: 3 }
  scene = Scene(side, side, [clay], Style { line_width }, cuts).turned(is_upright)
  fills = scene.draw().fills
  spaces = Underlay.of(scene, fills).spaces_in(scene.layers[0])
  open = plotted(side, side, (x, y) => if is_upright { spaces.get(y, x) } else { spaces.get(x, y) })

  for piece in pieces_of(open, joins_corners: false) {
    pixels = Set.of(piece)
    places = piece.filter(((x, y)) => {
      x % 4 == 2 and pixels.has((x - 1, y)) and model.steered_dip(x, y) is not none
    })

    for mark in marks_of(fills[0]).flat_map(marks => marks) {
      (x, y, degrees) = turned_back(mark, is_upright)
      if not pixels.has((x, y)) { continue }
      expect (F64(degrees) - model.dip(x, y, places)).to_radians().sin().abs() <= 1.501.to_radians()
    }
  }
}

fn edges_of(points: [Point], kind: CutKind?) -> List<Line> {
  List.filled_by(points.size - 1, at => Line { a: points[at], b: points[at + 1], kind })
}
