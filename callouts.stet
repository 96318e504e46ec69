// Points a lettered tag at each layer, or piece of one, that has no symbols.
//
// A callout never moves a symbol, since that would let one layer rearrange another. So its tag goes
// where there's no layer, and its leader is broken wherever it would all but touch a symbol.

import ./anchors { Site }
import ./bitmap { Bitmap, Pixel, Rect }
import ./dots { has_room_for_dot, shows_dot }
import ./lettering { tag }
import ./margin { Margin }
import ./obstacles { breaks_leader, is_far_from, is_mostly_hidden, is_within_gap }
import ./route { Heading, Leg, Route, is_place_for }
import ./router { Request, find_routes }
import ./sheet { Sheet }
import ./style { Style }

// The dot is at the pixel (x, y), which is in the layer. Its leader may bend on the way to the tag.
pub data Callout {
  layer: Int,     // Its position in the list that was drawn.
  letters: Text,  // If the layer has a code, it's that, as it was written.
  x: Int,
  y: Int,
  tag: Rect,

  // The straight parts of the leader, with their breaks, from the dot to the tag or the margin.
  legs: List<Rect> = [],

  // There was no clear way out, so the leader may run along a line or touch other callouts.
  is_crowded: Bool = false,

  // No place was found where the dot stands out from the lines and cuts, or no way out on which at
  // least half of the leader shows.
  is_hidden: Bool = false,
}

internal spec fn Callout.dot(self) -> Pixel { Pixel { x: @x, y: @y } }

// What one callout has to point at. `row` is its layer's row in the legend.
pub data Target { layer: Int, row: Int, site: Site }

// The part of a leader that's in the margin. It moves sideways by `shift`, just after its start.
data Tail { leg: Leg, shift: Int }

data Plan { callout: Callout, tail: Tail? }

// Says that a callout has a target's layer and letters, and that its dot is in its site.
internal spec fn Callout.is_for(self, target: Target, letters: Map<Int, Text>) -> Bool {
  @layer == target.layer and letters.get(target.row) == some(@letters) and target.site.has(@dot())
}

internal spec fn is_on_a_leader(callouts: [Callout], pixel: Pixel) -> Bool {
  opaque
  any callout in callouts {
    any leg in callout.legs { leg.has(pixel) }
  }
}

// Says that a callout is hidden, or that the section has ink in its dot that the sheet hasn't.
internal spec fn Callout.shows_or_tells(self, section: Bitmap, sheet: Sheet, style: Style) -> Bool {
  @is_hidden or any pixel: Pixel {
    style.dot_at(@x, @y).has(pixel) and section.has(pixel) and not sheet.ink.has(pixel)
  }
}

// Says that the section has all of the sheet's ink, and no more within the gap of a symbol, except
// for leaders that keep their own gap.
internal spec fn spares(section: Bitmap, sheet: Sheet, callouts: [Callout], style: Style) -> Bool {
  every pixel: Pixel {
    if sheet.ink.has(pixel) {
      section.has(pixel)
    } else {
      not section.has(pixel)
        or not sheet.cover.has(pixel)
        or is_far_from(sheet.bodies, pixel, style.gap)
        or is_on_a_leader(callouts, pixel) and is_far_from(sheet.symbols, pixel, style.leader_gap())
    }
  }
}

// Returns a callout for each target, and the finished section. That's larger than the sheet if some
// tags are outside it. `letters` has what the tags of each row say.
pub fn add_callouts(
  take sheet: Sheet,
  targets: [Target],
  letters: Map<Int, Text>,
  style: Style,
) -> (List<Callout>, Bitmap) {
  claim terminates
  claim result.0.size == targets.size
    and every at, target in targets { result.0[at].is_for(target, letters) }
  claim if (old sheet).is_sound() { spares(result.1, old sheet, result.0, style) }
  claim every callout in result.0 { callout.shows_or_tells(result.1, old sheet, style) }

  if targets.is_empty() { return ([], take sheet.ink) }
  plans = plan_all(sheet, targets, letters, style)
  (plans.map(plan => plan.callout), finish(sheet, plans, style))
}

// Says that a plan's tag and its tail cover no layer.
spec fn Plan.is_harmless(self, sheet: Sheet, style: Style) -> Bool {
  is_place_for(tag(@callout.letters, style.text_scale), @callout.tag, sheet)
    and if @tail is some(tail) { tail.starts_at_margin(sheet.extent) }
}

spec fn Tail.starts_at_margin(self, extent: Rect) -> Bool {
  Leg { ..@leg, length: 0 }.ends_at_margin(extent)
}

fn plan_all(sheet: Sheet, targets: [Target], letters: Map<Int, Text>, style: Style) -> List<Plan> {
  claim result.size == targets.size
    and every at, target in targets { result[at].callout.is_for(target, letters) }
  claim if sheet.is_sound() {
    every plan in result { plan.is_harmless(sheet, style) }
  }

  claim every plan in result {
    plan.callout.is_hidden or has_room_for_dot(sheet, plan.callout.x, plan.callout.y, style)
  }

  tags = targets.map(target => tag(letters[target.row], style.text_scale))
  anchors = targets.map(target => target.site.anchors(sheet, style))
  requests = List.filled_by(targets.size, at => Request { anchors: anchors[at], tag: tags[at] })
  routes = find_routes(sheet, requests, style)
  prove every at, target in targets { target.site.has(routes[at].anchor.pixel()) }

  var in_margins = line_up(routes, tags, :right, sheet, style)
  for at, ending in line_up(routes, tags, :down, sheet, style) {
    invariant are_in_margins(in_margins, tags, sheet)

    in_margins[at] = ending
  }

  inner_tags = routes.filter_map(route => route.tag)
  List.filled_by(targets.size, at => {
    route = routes[at]
    ending = in_margins.get(at)
    area = route.tag else ending?.tag else panic("a route ends at its tag or in a margin")
    tail_length = ending?.tail.leg.length else 0

    // Only a crowded leader goes under a tag, and it has just one leg.
    crossed =
      inner_tags.filter(other => route.is_crowded and other.meets_any([route.leg.area(style)]))
    callout = Callout {
      layer: targets[at].layer,
      letters: letters[targets[at].row],
      x: route.anchor.x,
      y: route.anchor.y,
      tag: area,
      legs: route.legs().map(leg => leg.area(style)),
      is_crowded: route.is_crowded,
      is_hidden: not shows_dot(sheet, route.anchor.x, route.anchor.y, style)
        or is_mostly_hidden(route.legs(), tail_length, crossed, sheet, style),
    }

    Plan { callout, tail: ending?.tail }
  })
}

data Ending { tail: Tail, tag: Rect }

spec fn are_in_margins(endings: Map<Int, Ending>, tags: [Bitmap], sheet: Sheet) -> Bool {
  every at, ending in endings {
    0 <= at < tags.size
      and ending.tail.starts_at_margin(sheet.extent)
      and if sheet.is_sound() { is_place_for(tags[at], ending.tag, sheet) }
  }
}

// Finishes the routes that go into one margin, and returns them by their positions.
fn line_up(
  routes: [Route],
  tags: [Bitmap],
  heading: Heading,
  sheet: Sheet,
  style: Style,
) -> Map<Int, Ending> {
  proved require every route in routes {
    route.tag is not none or route.leg.ends_at_margin(sheet.extent)
  }

  claim are_in_margins(result, tags, sheet)

  is_level = heading.is_level
  length = if is_level { sheet.extent.height } else { sheet.extent.width }
  var arrivals = List<(Int, Int)>(), tag_size = 0
  for at, Route { leg, tag: area, .. } in routes {
    invariant every arrival in arrivals { arrives(routes, arrival.1, heading) }

    if area is not none or leg.heading != heading { continue }
    arrivals.push((if is_level { leg.y } else { leg.x }, at))
    tag_size = max(tag_size, if is_level { tags[at].height } else { tags[at].width })
  }

  arrivals.sort()
  pitch = max(tag_size, 2 * style.line_width) + style.clearance()
  slots = Margin { length, tag_size, pitch }.slots(arrivals.map(((entry, _)) => entry))
  var endings = Map<Int, Ending>()
  for order, (entry, at) in arrivals {
    (slot, leg, width, height) = (slots[order], routes[at].leg, tags[at].width, tags[at].height)
    (x, y) = leg.at(leg.length)

    // A leader that would meet its tag near the middle looks better without a kink. It mustn't
    // miss a tag that's much narrower than the widest.
    own_size = if is_level { height } else { width }
    slack = min(tag_size / 4, (own_size - 1) / 2)
    is_near = (slot.middle - entry).abs() <= slack - style.line_width / 2
    tail = Tail {
      leg: Leg { x, y, heading, length: slot.depth + style.least_tail() },
      shift: if is_near { 0 } else { slot.middle - entry },
    }

    area = if is_level {
      Rect { x: x + tail.leg.length, y: slot.middle - height / 2, width, height }
    } else {
      Rect { x: slot.middle - width / 2, y: y + tail.leg.length, width, height }
    }

    endings[at] = Ending { tail, tag: area }
  }

  endings
}

spec fn arrives(routes: [Route], at: Int, heading: Heading) -> Bool {
  0 <= at < routes.size and routes[at].tag is none and routes[at].leg.heading == heading
}

fn finish(take sheet: Sheet, plans: [Plan], style: Style) -> Bitmap {
  spec before = old sheet
  spec callouts = plans.map(plan => plan.callout)

  proved require if sheet.is_sound() {
    every plan in plans { plan.is_harmless(sheet, style) }
  }

  claim if before.is_sound() { spares(result, before, callouts, style) }
  claim every plan in plans { plan.callout.has_dot_in(result, before.bodies, style) }

  var (width, height) = (Int(sheet.ink.width), Int(sheet.ink.height))
  for done, Plan { callout, .. } in plans {
    invariant every plan in plans[..done] {
      dot = style.dot_at(plan.callout.x, plan.callout.y)
      dot.right() <= width and dot.bottom() <= height
    }

    for area in [callout.tag, style.dot_at(callout.x, callout.y)] {
      (width, height) = (max(width, area.right()), max(height, area.bottom()))
    }
  }

  var section = replace(edit sheet.ink, Bitmap.new(0, 0))
  if (width, height) != (section.width, section.height) {
    section = section.enlarged(width, height)
  }

  for Plan { callout, tail } in plans {
    invariant if before.is_sound() { spares(section, before, callouts, style) }

    for leg in callout.legs { draw_leg(sheet, leg, style, edit section) }

    Tail { leg, shift } = tail else continue

    // Only the straight start of a tail is near enough to the layers to pass a symbol.
    start = Leg { ..leg, length: style.clearance() }
    draw_behind(sheet.bodies, start.area(style), style.gap, edit section)
    for step in start.length..=leg.length {
      (x, y) = leg.at(step)
      aside = shift.sign() * min(step - start.length, shift.abs())
      section.fill(style.pen_at(x + aside * leg.heading.dy, y + aside * leg.heading.dx))
    }
  }

  // If a leader had to cross a tag, the tag is on top.
  for plan in plans {
    Callout { letters, tag: area, .. } = plan.callout
    section.clear(area)
    section.paint(tag(letters, style.text_scale), area.x, area.y)
  }

  // Dots come last, so that nothing can rub one out.
  for Plan { callout, .. } in plans {
    draw_behind(sheet.bodies, style.dot_at(callout.x, callout.y), style.gap, edit section)
  }

  section
}

// Says that all of an area is ink that's on the paper and outside the gap of every body.
spec fn is_drawn_behind(section: Bitmap, area: Rect, bodies: Bitmap, gap: Int) -> Bool {
  every pixel: Pixel {
    if area.has(pixel) and section.spans(pixel) and is_far_from(bodies, pixel, gap) {
      section.has(pixel)
    }
  }
}

spec fn Callout.has_dot_in(self, section: Bitmap, bodies: Bitmap, style: Style) -> Bool {
  dot = style.dot_at(@x, @y)
  dot.right() <= section.width
    and dot.bottom() <= section.height
    and is_drawn_behind(section, dot, bodies, style.gap)
}

// Says that ink was only added, and none within the gap of a body.
spec fn is_added_behind(section: Bitmap, earlier: Bitmap, bodies: Bitmap, gap: Int) -> Bool {
  every pixel: Pixel {
    if earlier.has(pixel) {
      section.has(pixel)
    } else {
      not section.has(pixel) or is_far_from(bodies, pixel, gap)
    }
  }
}

// Inks the pixels of a rectangle that are outside the gap of every symbol.
fn draw_behind(bodies: Bitmap, area: Rect, gap: Size, edit section: Bitmap) {
  claim section.is_sized_like(old section) and is_added_behind(section, old section, bodies, gap)
  claim is_drawn_behind(section, area, bodies, gap)

  for y in area.y..area.bottom() {
    for x in area.x..area.right() {
      invariant is_drawn_behind(section, Rect { ..area, height: y - area.y }, bodies, gap)

      pixel = Rect { x, y, width: 1, height: 1 }
      if not is_within_gap(bodies, pixel, gap) { section.fill(pixel) }
    }
  }
}

fn draw_leg(sheet: Sheet, area: Rect, style: Style, edit section: Bitmap) {
  claim section.is_sized_like(old section)
  claim every pixel: Pixel {
    if (old section).has(pixel) {
      section.has(pixel)
    } else {
      not section.has(pixel)
        or area.has(pixel) and is_far_from(sheet.symbols, pixel, style.leader_gap())
    }
  }

  for y in area.y..area.bottom() {
    for x in area.x..area.right() {
      pixel = Rect { x, y, width: 1, height: 1 }
      if not breaks_leader(sheet, pixel, style) { section.fill(pixel) }
    }
  }
}
