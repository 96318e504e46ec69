// Points a lettered tag at each layer that's too thin for its symbols.
//
// A callout never moves a symbol, since that would let one layer rearrange another. So its tag goes
// where there's no layer, and its leader is broken wherever it would come near a symbol.

import ./anchors { Anchor }
import ./bitmap { Bitmap, Rect }
import ./lettering { tag }
import ./margin { Margin }
import ./router { Heading, Leg, Request, Route, find_routes }
import ./sheet { Sheet, Style }
import ./stamps { halo_reach }

// The dot is at the pixel (x, y), which is in the layer. Its leader may bend on the way to the tag.
pub data Callout {
  letters: Text,
  x: Int,
  y: Int,
  tag: Rect,

  // There was no clear way out, so the leader may run along a line or touch other callouts.
  is_crowded: Bool = false,
}

pub data ThinLayer { letters: Text, anchors: List<Anchor> }

// The part of a leader that's in the margin. It moves sideways by `shift`, just after its start.
data Tail { leg: Leg, shift: Int }

data Plan { callout: Callout, route: Route, tail: Tail? }

// Returns a callout for each layer, and the finished section. That's larger than the sheet if some
// tags are outside it.
pub fn add_callouts(
  take sheet: Sheet,
  layers: [ThinLayer],
  style: Style,
) -> (List<Callout>, Bitmap) {
  if layers.is_empty() { return ([], take sheet.ink) }
  plans = plan_all(sheet, layers, style)
  (plans.map(plan => plan.callout), finish(sheet, plans, style))
}

fn plan_all(sheet: Sheet, layers: [ThinLayer], style: Style) -> List<Plan> {
  tags = layers.map(layer => tag(layer.letters, style.text_scale))
  requests =
    List.filled_by(layers.size, at => Request { anchors: layers[at].anchors, tag: tags[at] })
  routes = find_routes(sheet, requests, style)

  var in_margins = line_up(routes, tags, :right, sheet.extent.height, style)
  for at, ending in line_up(routes, tags, :down, sheet.extent.width, style) {
    in_margins[at] = ending
  }

  List.filled_by(layers.size, at => {
    route = routes[at]
    ending = in_margins.get(at)
    area = route.tag else ending?.tag else panic("a route ends at its tag or in a margin")
    callout = Callout {
      letters: layers[at].letters,
      x: route.anchor.x,
      y: route.anchor.y,
      tag: area,
      is_crowded: route.is_crowded,
    }

    Plan { callout, route, tail: ending?.tail }
  })
}

data Ending { tail: Tail, tag: Rect }

// Finishes the routes that go into one margin, and returns them by their positions.
fn line_up(
  routes: [Route],
  tags: [Bitmap],
  heading: Heading,
  length: Int,
  style: Style,
) -> Map<Int, Ending> {
  is_level = heading is :right
  var arrivals = List<(Int, Int)>(), tag_size = 0
  for at, Route { leg, tag: area, .. } in routes {
    if area is not none or leg.heading != heading { continue }
    arrivals.push((if is_level { leg.y } else { leg.x }, at))
    tag_size = max(tag_size, if is_level { tags[at].height } else { tags[at].width })
  }

  arrivals.sort()
  pitch = max(tag_size, 2 * style.line_width) + style.clearance()
  slots = Margin { length, tag_size, pitch }.slots(arrivals.map(((entry, _)) => entry))
  var endings = Map<Int, Ending>()
  for order, (entry, at) in arrivals {
    (slot, leg, width, height) = (slots[order], routes[at].leg, tags[at].width, tags[at].height)
    (x, y) = leg.at(leg.length)

    // A leader that would meet its tag near the middle looks better without a kink.
    is_near = (slot.middle - entry).abs() <= tag_size / 4 - style.line_width / 2
    tail = Tail {
      leg: Leg { x, y, heading, length: slot.depth + 2 * style.clearance() },
      shift: if is_near { 0 } else { slot.middle - entry },
    }

    area = if is_level {
      Rect { x: x + tail.leg.length, y: slot.middle - height / 2, width, height }
    } else {
      Rect { x: slot.middle - width / 2, y: y + tail.leg.length, width, height }
    }

    endings[at] = Ending { tail, tag: area }
  }

  endings
}

fn finish(take sheet: Sheet, plans: [Plan], style: Style) -> Bitmap {
  var (width, height) = (Int(sheet.ink.width), Int(sheet.ink.height))
  for Plan { callout, .. } in plans {
    for area in [callout.tag, style.dot_at(callout.x, callout.y)] {
      (width, height) = (max(width, area.right()), max(height, area.bottom()))
    }
  }

  var section = take sheet.ink
  if (width, height) != (section.width, section.height) {
    section = section.enlarged(width, height)
  }

  for Plan { callout, route, tail } in plans {
    draw_dot(sheet.bodies, style.dot_at(callout.x, callout.y), style.gap, edit section)
    for leg in route.legs() {
      draw_behind(sheet.bodies, leg.area(style), style.gap, edit section)
    }

    Tail { leg, shift } = tail else continue

    // Only the straight start of a tail is near enough to the layers to pass a symbol.
    start = Leg { ..leg, length: style.clearance() }
    draw_behind(sheet.bodies, start.area(style), style.gap, edit section)
    for step in start.length..=leg.length {
      (x, y) = leg.at(step)
      aside = shift.sign() * min(step - start.length, shift.abs())
      section.fill(style.pen_at(x + aside * leg.heading.dy, y + aside * leg.heading.dx))
    }
  }

  // If a leader had to cross a tag, the tag is on top.
  for plan in plans {
    Callout { letters, tag: area, .. } = plan.callout
    section.clear(area)
    section.paint(tag(letters, style.text_scale), area.x, area.y)
  }

  section
}

// Inks the pixels of a rectangle that are clear of every symbol.
fn draw_behind(bodies: Bitmap, area: Rect, gap: Int, edit section: Bitmap) {
  for y in area.y..area.bottom() {
    for x in area.x..area.right() {
      pixel = Rect { x, y, width: 1, height: 1 }
      if not bodies.has_ink_in(pixel.grown(gap)) { section.fill(pixel) }
    }
  }
}

// A leader keeps out of a square around each pixel of a symbol, whose corners can reach into the
// next layer and would hide a dot there. So a dot only keeps out of the symbol's halo.
fn draw_dot(bodies: Bitmap, area: Rect, gap: Int, edit section: Bitmap) {
  for y in area.y..area.bottom() {
    for x in area.x..area.right() {
      if not is_in_halo(bodies, x, y, gap) { section.fill(Rect { x, y, width: 1, height: 1 }) }
    }
  }
}

fn is_in_halo(bodies: Bitmap, x: Int, y: Int, gap: Int) -> Bool {
  for dy in -gap..=gap {
    reach = halo_reach(gap, dy)
    if bodies.has_ink_in(Rect { x: x - reach, y: y + dy, width: 2 * reach + 1, height: 1 }) {
      return true
    }
  }

  false
}
