// Works out where a drawing's lines and symbols should be, a pixel at a time. It uses none of the
// code that rasterizes layers or puts them together, so a slip there can't change it too.

import ./bitmap { Bitmap }
import ./cuts { Cut }
import ./ground { Mark }
import ./layer { Layer }
import ./pebbles { Fill }
import ./pictures { ink_of, plotted }
import ./plain { is_inside }
import ./region { Point }
import ./scenes { Scene }
import ./symbol { Symbol }

pub fn marks_of(fill: Fill) -> List<List<Mark>> {
  if fill is :symbols(marks) { marks } else { [] }
}

pub fn pixels_of(symbol: Symbol, mark: Mark) -> List<(Int, Int)> {
  sprite = symbol.posed(mark.pose)
  ink_of(sprite.ink).map(((x, y)) => (mark.x + x - sprite.center_x, mark.y + y - sprite.center_y))
}

// Returns a symbol with its hollows filled from top to bottom and then from side to side, and its
// center. A row that's still blank is like the one above it.
pub fn body_of(symbol: Symbol, mark: Mark) -> List<(Int, Int)> {
  var ink = List<(Int, Int)>()
  for x, column in pixels_of(symbol, mark).group_by(pixel => pixel.0) {
    depths = column.map(pixel => pixel.1)
    for y in least(depths)..=greatest(depths) { ink.push((x, y)) }
  }

  rows = ink.map(pixel => pixel.1) + [mark.y]
  var body = List<(Int, Int)>(), columns: List<Int> = [mark.x]
  for y in least(rows)..=greatest(rows) {
    if ink.any(pixel => pixel.1 == y) {
      columns = ink.filter(pixel => pixel.1 == y).map(pixel => pixel.0)
    }

    if y == mark.y { columns.push(mark.x) }
    for x in least(columns)..=greatest(columns) { body.push((x, y)) }
  }

  body
}

fn least(numbers: [Int]) -> Int { numbers.min() else panic("there are some") }
fn greatest(numbers: [Int]) -> Int { numbers.max() else panic("there are some") }

pub fn is_in_layer(layer: Layer, x: Int, y: Int) -> Bool {
  is_inside(layer.outline, x, y) and not layer.holes.any(hole => is_inside(hole, x, y))
}

// Returns a layer's lines in a scene. None goes outside the outline or into a hole.
pub fn lines_of(layer: Layer, scene: Scene) -> List<(Int, Int)> {
  (width, height, line_width) = (scene.width, scene.height, Int(scene.style.line_width))
  of_holes = layer.holes.map(hole => traced(hole, width, height, line_width))
  var lines = traced(layer.outline, width, height, line_width)
    + of_holes.flat_map(line => line.filter(((x, y)) => is_inside(layer.outline, x, y)))
  for at, hole in layer.holes {
    own = Set.of(of_holes[at])
    lines.retain(((x, y)) => own.has((x, y)) or not is_inside(hole, x, y))
  }

  lines
}

pub fn lines_of_cuts(scene: Scene) -> Bitmap {
  (width, height, line_width) = (scene.width, scene.height, Int(scene.style.line_width))
  var ink = Bitmap.new(width, height)
  for Cut { kind, points } in scene.cuts {
    pen = if kind is :fault { 3 * line_width } else { line_width }
    for (x, y) in traced(points + points.reversed(), width, height, pen) { ink.set(x, y) }
  }

  ink
}

// Puts a square pen on each corner, and on each edge at every pixel along its longer direction.
fn traced(ring: [Point], width: Int, height: Int, line_width: Int) -> List<(Int, Int)> {
  var stops = ring.map(point => (point.x, point.y))
  for at, a in ring {
    b = ring[(at + 1) % ring.size]
    if (b.x - a.x).abs() >= (b.y - a.y).abs() {
      stops += stops_between((a.x, a.y), (b.x, b.y), -line_width, width + line_width)
    } else {
      stops += stops_between((a.y, a.x), (b.y, b.x), -line_width, height + line_width)
        .map(((y, x)) => (x, y))
    }
  }

  var pixels = List<(Int, Int)>()
  for (x, y) in stops {
    (left, top) = (pixel_for(x, width) - line_width / 2, pixel_for(y, height) - line_width / 2)
    for row in max(top, 0)..min(top + line_width, height) {
      for column in max(left, 0)..min(left + line_width, width) { pixels.push((column, row)) }
    }
  }

  pixels
}

// Returns where an edge passes the middles of the pixels `first..end`, by its first coordinate.
fn stops_between(a: (F64, F64), b: (F64, F64), first: Int, end: Int) -> List<(F64, F64)> {
  (low, high) = if a.0 < b.0 { (a, b) } else { (b, a) }
  List
    .filled_by(end - first, at => F64(first + at) + 0.5)
    .filter(along => low.0 <= along < high.0)
    .map(along => (along, low.1 + (along - low.0) * (high.1 - low.1) / (high.0 - low.0)))
}

// A line along the section's far edge is drawn just inside it.
fn pixel_for(position: F64, size: Int) -> Int {
  if position == F64(size) { size - 1 } else { position.floor().to_int() else panic("in range") }
}

// What a section should have before any callout is added. `lines` has the cuts too.
pub data Underlay { lines: Bitmap, symbols: Bitmap, bodies: Bitmap }

pub fn Underlay.of(scene: Scene, fills: [Fill]) -> Underlay {
  blank = Bitmap.new(scene.width, scene.height)
  var underlay = Underlay { lines: lines_of_cuts(scene), symbols: blank, bodies: blank }
  for at, layer in scene.layers {
    if fills[at] is :out_of_view { continue }
    for (x, y) in lines_of(layer, scene) { underlay.lines.set(x, y) }
    for portion, marks in marks_of(fills[at]) {
      for mark in marks {
        for (x, y) in pixels_of(layer.mix[portion].symbol, mark) { underlay.symbols.set(x, y) }
        for (x, y) in body_of(layer.mix[portion].symbol, mark) {
          expect not underlay.bodies.get(x, y)  // No symbol is in another's hollow.
          underlay.bodies.set(x, y)
        }
      }
    }
  }

  underlay
}

// Returns the pixels of a layer that no line or cut is on.
pub fn Underlay.spaces_in(self, layer: Layer) -> Bitmap {
  plotted(@lines.width, @lines.height, (x, y) => is_in_layer(layer, x, y) and not @lines.get(x, y))
}
