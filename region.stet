// Rasterizes a layer's polygon.

import ./bitmap { Bitmap, Pixel, Rect }

// A position in pixels from the section's top left corner. Pixel (0, 0) has its center at (0.5,
// 0.5).
pub data Point { x: F64, y: F64 }

// Up to here, an F64 still places a point to within a thousandth of a pixel.
const farthest = 1e12

// This is false for a NaN too.
pub fn Point.is_in_range(self) -> Bool { @x.abs() <= farthest and @y.abs() <= farthest }

internal fn Point.transposed(self) -> Point { Point { x: @y, y: @x } }

// The pixels of one layer. Each bitmap covers `window`, which is a part of the section.
pub data Region {
  window: Rect,
  boundary: Bitmap,  // The lines around the layer and its holes, and any cuts through it.
  inside: Bitmap,    // The pixels of the layer that those lines leave blank.
}

internal spec fn Region.is_sound(self) -> Bool {
  @inside.width == @window.width
    and @inside.height == @window.height
    and @boundary.is_sized_like(@inside)
    and every pixel: Pixel { not (@inside.has(pixel) and @boundary.has(pixel)) }
}

// Returns none if the layer is out of view. The points have to be in range.
pub fn rasterize(outline: [Point], holes: [List<Point>], view: Rect, line_width: Int) -> Region? {
  claim if result is some(region) { region.is_sound() }

  if enclosed_by(outline, view) is :nothing { return none }
  if holes.any(hole => enclosed_by(hole, view) is :everything) { return none }
  window = try bounds(outline).grown(line_width).intersection(view)
  var Footprint { inside, cover } = Pen { window, view, width: line_width }.footprint(outline)

  // A hole only takes pixels away, so its line is left just where the layer is beside it.
  for hole in holes {
    area = bounds(hole).grown(line_width).intersection(window) else continue
    gone = Pen { window: area, view, width: line_width }.footprint(hole)
    inside.erase(gone.cover, area.x - window.x, area.y - window.y)
    cover.erase(gone.inside, area.x - window.x, area.y - window.y)
  }

  if not cover.has_ink_in(Rect { ..window, x: 0, y: 0 }) { return none }
  var boundary = cover
  boundary.erase(inside, 0, 0)
  Region { window, boundary, inside }
}

// Makes some ink, which is counted from the section's corner, into lines of the layer.
pub fn Region.cut_by(edit self, ink: Bitmap) {
  claim @window == old @window and if (old self).is_sound() { @is_sound() }
  claim every pixel: Pixel {
    is_cut = (old @inside).has(pixel) and ink.has(pixel.from(-@window.x, -@window.y))
    if (old self).is_sound() {
      @inside.has(pixel) == ((old @inside).has(pixel) and not is_cut)
        and @boundary.has(pixel) == ((old @boundary).has(pixel) or is_cut)
    }
  }

  @boundary.paint(@inside, 0, 0)
  @inside.erase(ink.cropped(@window), 0, 0)
  @boundary.erase(@inside, 0, 0)
}

// Returns where symbols and the gaps around them may go. Two neighbors seldom give their common
// boundary the same vertices, so this leaves out a pixel that the neighbor's line may stray into.
pub fn Region.room(self) -> Bitmap {
  claim result.is_sized_like(@inside)
  claim every pixel: Pixel { result.has(pixel) == @inside.surrounds(pixel) }

  @inside.shrunk()
}

// Returns every pixel that belongs to the layer.
pub fn Region.cover(self) -> Bitmap {
  claim every pixel: Pixel {
    result.has(pixel) == (@inside.has(pixel) or @boundary.has(pixel))
  }

  var cover = copy @inside
  cover.paint(@boundary, 0, 0)
  cover
}

// How much of the section is inside a ring. A ring that only touches the border doesn't divide it,
// though its line would be drawn there.
type Enclosed = nothing | a_part | everything

fn enclosed_by(ring: [Point], view: Rect) -> Enclosed {
  if ring.size.any_below(at => enters(ring[at], ring[(at + 1) % ring.size], view)) {
    return :a_part
  }

  if interior(ring, Rect { ..view, width: 1, height: 1 }).get(0, 0) {
    :everything
  } else {
    :nothing
  }
}

// Says whether an edge gets past the section's border.
fn enters(from: Point, to: Point, view: Rect) -> Bool {
  (left, right, top, bottom) = (F64(view.x), F64(view.right()), F64(view.y), F64(view.bottom()))
  if max(from.x, to.x) <= left or min(from.x, to.x) >= right { return false }
  if max(from.y, to.y) <= top or min(from.y, to.y) >= bottom { return false }

  // It could still pass by a corner, with the whole section on one side of it.
  corners = [(left, top), (right, top), (left, bottom), (right, bottom)]
  sides = corners.map(((x, y)) => (to.x - from.x) * (y - from.y) - (to.y - from.y) * (x - from.x))
  from == to or sides.any(side => side < 0.0) and sides.any(side => side > 0.0)
}

pub fn bounds(points: [Point]) -> Rect {
  var low = points[0], high = points[0]
  for point in points {
    low = Point { x: min(low.x, point.x), y: min(low.y, point.y) }
    high = Point { x: max(high.x, point.x), y: max(high.y, point.y) }
  }

  (x, y) = (pixel_at(low.x), pixel_at(low.y))
  Rect { x, y, width: pixel_at(high.x) - x + 1, height: pixel_at(high.y) - y + 1 }
}

// Returns the pixels of `window` whose centers are inside the ring, by the even-odd rule.
fn interior(ring: [Point], window: Rect) -> Bitmap {
  claim result.width == window.width and result.height == window.height

  var mask = Bitmap.new(window.width, window.height)
  each_edge(ring, (from, to) => {
    each_crossing(from.transposed(), to.transposed(), window.y, window.bottom(), (y, x) => {
      // A crossing that's left of the window affects its whole row.
      column = max(first_center_from(x) - window.x, 0)
      if column < window.width { mask.flip(column, y - window.y) }
    })
  })

  mask.fill_between_crossings()
  mask
}

// The last point is joined to the first.
pub fn each_edge(ring: [Point], visit: fn(Point, Point)) {
  for at, point in ring { visit(point, ring[(at + 1) % ring.size]) }
}

// Visits each column in `first..end` whose center line the edge crosses, from left to right, with
// the y of the crossing. An edge gives the same answers whichever way it runs, so that neighbors
// agree about it.
pub fn each_crossing(from: Point, to: Point, first: Int, end: Int, visit: fn(Int, F64)) {
  (left, right) = if from.x < to.x { (from, to) } else { (to, from) }
  for x in max(first_center_from(left.x), first)..min(first_center_from(right.x), end) {
    visit(x, left.y + (F64(x) + 0.5 - left.x) * (right.y - left.y) / (right.x - left.x))
  }
}

pub fn pixel_at(position: F64) -> Int {
  position.floor().to_int() else panic("points are checked to be in range")
}

// Returns the first pixel whose center is at or after the position.
fn first_center_from(position: F64) -> Int { -pixel_at(0.5 - position) }

// Draws lines with a square nib, on a bitmap that covers `window`.
pub data Pen { window: Rect, view: Rect, width: Int }

// The pixels that are within a ring's line, and those along with the line itself.
data Footprint { inside: Bitmap, cover: Bitmap }

fn Pen.footprint(self, ring: [Point]) -> Footprint {
  claim result.inside.width == @window.width and result.inside.height == @window.height
  claim result.cover.is_sized_like(result.inside)

  var inside = interior(ring, @window), cover = Bitmap.new(@window.width, @window.height)
  @trace(ring, edit cover)
  inside.erase(cover, 0, 0)
  cover.paint(inside, 0, 0)
  Footprint { inside, cover }
}

fn Pen.trace(self, ring: [Point], edit lines: Bitmap) {
  claim lines.is_sized_like(old lines)

  each_edge(ring, (from, to) => @each_dab_up_to(from, to, dab => lines.fill(dab)))
}

// Visits each square that the nib inks along an open line, counted from the window's corner.
pub fn Pen.each_dab_along(self, line: [Point], visit: fn(Rect)) {
  for at in 1..line.size { @each_dab_up_to(line[at - 1], line[at], dab => visit(dab)) }
  visit(@dab(line[line.size - 1]))
}

fn Pen.each_dab_up_to(self, from: Point, to: Point, visit: fn(Rect)) {
  reach = @window.grown(@width)
  visit(@dab(from))
  if (to.x - from.x).abs() >= (to.y - from.y).abs() {
    each_crossing(from, to, reach.x, reach.right(), (x, y) => {
      visit(@dab(Point { x: F64(x) + 0.5, y }))
    })
  } else {
    each_crossing(from.transposed(), to.transposed(), reach.y, reach.bottom(), (y, x) => {
      visit(@dab(Point { x, y: F64(y) + 0.5 }))
    })
  }
}

fn Pen.dab(self, at: Point) -> Rect {
  // A line along the section's right or bottom edge would fall just outside it.
  x = pixel_at(at.x) - Int(at.x == F64(@view.right()))
  y = pixel_at(at.y) - Int(at.y == F64(@view.bottom()))
  back = @width / 2
  Rect { x: x - back - @window.x, y: y - back - @window.y, width: @width, height: @width }
}
