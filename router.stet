// Finds each leader a way out from among the layers, that keeps clear of the other callouts.
//
// A way ends at a blank place for the tag, or at the margin to the right of the layers or below
// them. The margin always has room, so its tags are placed afterward.

import ./bitmap { Bitmap, Rect }
import ./sheet { Sheet, Style }

// A place that a leader could point at, and how thick the layer is there.
pub data Anchor { x: Int, y: Int, thickness: Int }

// A level leader is easily taken for bedding, so its length counts for more.
pub table Heading | dx: Int | dy: Int | cost_per_pixel: Int {
  up              | 0       | -1      | 1
  down            | 0       | 1       | 1
  right           | 1       | 0       | 3
  left            | -1      | 0       | 3
}

// What else makes a callout harder to read, each in pixels of leader.
const hidden_pixel_cost = 3
const pinched_anchor_cost = 200
const crossing_cost = 1 << 40

// A straight part of a leader, which starts at the pixel (x, y).
pub data Leg { x: Int, y: Int, heading: Heading, length: Int = 0 }

// Returns the pixel that's this far along.
pub fn Leg.at(self, step: Int) -> (Int, Int) { (@x + @heading.dx * step, @y + @heading.dy * step) }

// Returns what the pen passes over.
pub fn Leg.area(self, style: Style) -> Rect {
  (end_x, end_y) = @at(@length)
  pen = style.pen_at(min(@x, end_x), min(@y, end_y))
  Rect { ..pen, width: pen.width + (end_x - @x).abs(), height: pen.height + (end_y - @y).abs() }
}

// Returns a cut through the leg, with `beside` more pixels on each side.
fn Leg.across(self, step: Int, beside: Int, style: Style) -> Rect {
  (x, y) = @at(step)
  around = style.pen_at(x, y).grown(beside)
  if @heading.dx == 0 { Rect { ..around, y, height: 1 } } else { Rect { ..around, x, width: 1 } }
}

// The dot is at the start of the leg. If there's no tag yet, the leg ends at the margin.
pub data Route { leg: Leg, tag: Rect? }

// `level` has what a level leader has to keep clear of, which is the other level ones and all the
// dots and tags. `upright` is the same for an upright one.
pub type Router { sheet: read Sheet, style: Style, level: Bitmap, upright: Bitmap }

pub fn Router.new(sheet: Sheet, style: Style) -> Router {
  blank = Bitmap.new(sheet.extent.width, sheet.extent.height)
  Router { sheet, style, level: blank, upright: blank }
}

fn Router.in_the_way(self, heading: Heading) -> read Bitmap {
  if heading.dx == 0 { @upright } else { @level }
}

fn Router.crossable(self, heading: Heading) -> read Bitmap {
  if heading.dx == 0 { @level } else { @upright }
}

// Chooses the clearest way for a tag like this one, and keeps later ones off it.
pub fn Router.add(edit self, anchors: [Anchor], tag: Bitmap) -> Route {
  route = @clearest(anchors, tag) else @last_resort(anchors)
  leg = route.leg
  edit taken = if leg.heading.dx == 0 { @upright } else { @level }
  taken.fill(leg.area(@style))
  @take_up(@style.dot_at(leg.x, leg.y))
  if route.tag is some(area) { @take_up(area) }
  route
}

fn Router.take_up(edit self, area: Rect) {
  @level.fill(area)
  @upright.fill(area)
}

fn Router.clearest(self, anchors: [Anchor], tag: Bitmap) -> Route? {
  thickest = anchors.map(anchor => anchor.thickness).max() else panic("a layer in view has pixels")
  var starts = List<(Leg, Int)>()
  for Anchor { x, y, thickness } in anchors {
    if @is_taken(@style.dot_at(x, y).grown(@style.leeway())) { continue }
    cost = if thickness * 3 < thickest * 2 { pinched_anchor_cost * @style.text_scale } else { 0 }
    for heading in Heading.all { starts.push((Leg { x, y, heading }, cost)) }
  }

  // Finding a short way early saves following the others far.
  starts.sort_by(((leg, cost)) => {
    @to_margin(leg).map(whole => cost + @length_cost(whole, tag)) else Int.max_value()
  })

  var best: Route? = none, limit = Int.max_value()
  for (start, base_cost) in starts {
    route = @follow(start, tag, limit - base_cost) else continue
    cost = base_cost + @cost_of(route, tag)
    if cost < limit { (best, limit) = (route, cost) }
  }

  best
}

// If there's no clear way, this goes straight to the margin, past other callouts if it can.
fn Router.last_resort(self, anchors: [Anchor]) -> Route {
  legs = anchors.flat_map(anchor => {
    Heading.all.filter_map(heading => @to_margin(Leg { x: anchor.x, y: anchor.y, heading }))
  })

  leg = legs.min_by(leg => {
    is_in_the_way = @is_taken(@style.dot_at(leg.x, leg.y).grown(1))
      or @in_the_way(leg.heading).has_ink_in(leg.area(@style).grown(1))
    (is_in_the_way, leg.length)
  }) else panic("there's a margin to the right of every anchor")

  Route { leg, tag: none }
}

// Returns the leg as long as it would have to be to reach the margin, if it's headed there.
fn Router.to_margin(self, leg: Leg) -> Leg? {
  match leg.heading {
    :right => Leg { ..leg, length: @sheet.extent.right() - leg.x }
    :down => Leg { ..leg, length: @sheet.extent.bottom() - leg.y }
    :up | :left => none
  }
}

// Lengthens a leg until it reaches the margin or a place for the tag. Returns none if something is
// in its way, or it would cost more than `limit`.
fn Router.follow(self, start: Leg, tag: Bitmap, limit: Int) -> Route? {
  var leg = start, next_try = max(tag.height, @style.clearance())
  while leg.length * leg.heading.cost_per_pixel < limit {
    (x, y) = leg.at(leg.length)
    if x < 0 or y < 0 { return none }
    if @in_the_way(leg.heading).has_ink_in(leg.across(leg.length, @style.leeway(), @style)) {
      return none
    }

    if x == @sheet.extent.right() or y == @sheet.extent.bottom() { return Route { leg, tag: none } }
    if leg.length == next_try {
      if @place_for(tag, leg) is some(area) { return Route { leg, tag: area } }
      next_try += @style.clearance()
    }

    leg.length += 1
  }

  none
}

// Returns where the tag would be at the end of the leg, if that's blank and not in the margin.
fn Router.place_for(self, tag: Bitmap, leg: Leg) -> Rect? {
  (end_x, end_y) = leg.at(leg.length)

  // A tag beside the top or the left edge slides along it, to stay in the picture.
  (centered_x, centered_y) = (max(end_x - tag.width / 2, 0), max(end_y - tag.height / 2, 0))
  (x, y) = match leg.heading {
    :up => (centered_x, end_y - tag.height + 1)
    :down => (centered_x, end_y)
    :right => (end_x, centered_y)
    :left => (end_x - tag.width + 1, centered_y)
  }

  area = Rect { x, y, width: tag.width, height: tag.height }
  if area.intersection(@sheet.extent) != area { return none }
  around = area.grown(@style.clearance())
  if @sheet.cover.has_ink_in(around) or @is_taken(around) { none } else { area }
}

fn Router.is_taken(self, area: Rect) -> Bool {
  @level.has_ink_in(area) or @upright.has_ink_in(area)
}

fn Router.cost_of(self, route: Route, tag: Bitmap) -> Int {
  leg = route.leg
  var cost = if route.tag is none {
    @length_cost(leg, tag)
  } else {
    leg.length * leg.heading.cost_per_pixel
  }

  if @crossable(leg.heading).has_ink_in(leg.area(@style)) { cost += crossing_cost }
  for step in 0..=leg.length {
    if @sheet.bodies.has_ink_in(leg.across(step, 0, @style).grown(@style.gap)) {
      cost += hidden_pixel_cost
    }
  }

  cost
}

// A leg that reaches the margin goes on a little further. It's no better for being very short.
fn Router.length_cost(self, leg: Leg, tag: Bitmap) -> Int {
  max(leg.length + 2 * @style.clearance(), tag.height) * leg.heading.cost_per_pixel
}
