// The way that a leader takes from its dot, in level and upright legs.
//
// It ends at a blank place for the tag, or at the margin to the right of the layers or below them.
// The margin always has room, so its tags are placed afterward.

import ./anchors { Anchor }
import ./bitmap { Bitmap, Pixel, Rect }
import ./sheet { Sheet }
import ./style { Style }

pub table Heading | dx: Int | dy: Int | is_level: Bool {
  up              | 0       | -1      | false
  down            | 0       | 1       | false
  right           | 1       | 0       | true
  left            | -1      | 0       | true
}

// A straight part of a leader, which starts at the pixel (x, y).
pub data Leg { x: Int, y: Int, heading: Heading, length: Int = 0 }

// Returns the pixel that's this far along.
pub fn Leg.at(self, step: Int) -> (Int, Int) { (@x + @heading.dx * step, @y + @heading.dy * step) }

// Returns what the pen passes over.
pub fn Leg.area(self, style: Style) -> Rect {
  (end_x, end_y) = @at(@length)
  pen = style.pen_at(min(@x, end_x), min(@y, end_y))
  Rect { ..pen, width: pen.width + (end_x - @x).abs(), height: pen.height + (end_y - @y).abs() }
}

// Returns a slice across the leg's end, one pixel thick, with `beside` more pixels on each side.
pub fn Leg.slice(self, beside: Int, style: Style) -> Rect {
  (x, y) = @at(@length)
  around = style.pen_at(x, y).grown(beside)
  if @heading.is_level { Rect { ..around, x, width: 1 } } else { Rect { ..around, y, height: 1 } }
}

internal spec fn Leg.ends_at_margin(self, extent: Rect) -> Bool {
  @heading is :right and @x + @length == extent.x + extent.width
    or @heading is :down and @y + @length == extent.y + extent.height
}

// Returns the leg as long as it would have to be to reach the margin, if it's headed there.
pub fn Leg.to_margin(self, extent: Rect) -> Leg? {
  claim if result is some(whole) { whole.ends_at_margin(extent) }

  match @heading {
    :right => Leg { ..self, length: extent.right() - @x }
    :down => Leg { ..self, length: extent.bottom() - @y }
    :up | :left => none
  }
}

// `leg` is the last one, and `earlier` has any before it, from the dot. If there's no tag yet, the
// route ends at the margin.
pub data Route {
  anchor: Anchor,
  earlier: List<Leg> = [],
  leg: Leg,
  tag: Rect? = none,
  is_crowded: Bool = false,
}

// Says that a route starts at one of the anchors, and ends where its tag would cover no layer.
internal spec fn Route.serves(self, anchors: [Anchor], tag: Bitmap, sheet: Sheet) -> Bool {
  anchors.has(@anchor)
    and if @tag is some(area) {
      is_place_for(tag, area, sheet)
    } else {
      @leg.ends_at_margin(sheet.extent)
    }
}

internal spec fn is_place_for(tag: Bitmap, area: Rect, sheet: Sheet) -> Bool {
  opaque
  area.width == tag.width
    and area.height == tag.height
    and every pixel: Pixel { not (area.has(pixel) and sheet.cover.has(pixel)) }
}

pub fn Route.legs(self) -> List<Leg> { @earlier + [@leg] }

// Returns the space around each earlier leg, which the last one and its tag keep out of.
pub fn Route.surroundings(self, style: Style) -> List<Rect> {
  @earlier.map(leg => leg.area(style).grown(style.clearance()))
}

// Returns a route for each heading, whose one leg has no length yet.
pub fn straight_from(anchor: Anchor) -> List<Route> {
  claim every route in result { route.anchor == anchor and route.tag is none }

  Heading.all.map(heading => Route { anchor, leg: Leg { x: anchor.x, y: anchor.y, heading } })
}
