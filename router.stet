// Finds each leader a way out from among the layers, that keeps clear of the other callouts and
// only meets a line to cross it. If it can, it finds one where at least half of the leader shows.

import ./anchors { Anchor }
import ./bitmap { Bitmap, Rect }
import ./obstacles { is_mostly_hidden }
import ./route { Heading, Leg, Route, is_place_for, straight_from }
import ./sheet { Sheet, Style }

// A level leader is easily taken for bedding, so its length counts for more.
fn cost_per_pixel(heading: Heading) -> Int {
  if heading.is_level { 3 } else { 1 }
}

// What else makes a callout harder to read, each in pixels of leader.
const hidden_pixel_cost = 3
const poor_anchor_cost = 200
const crossing_cost = 1 << 40
const hidden_leader_cost = 1 << 50

spec fn are_starts(routes: [Route], anchors: [Anchor]) -> Bool {
  every route in routes { anchors.has(route.anchor) and route.tag is none }
}

pub data Request { anchors: [Anchor], tag: Bitmap }

internal spec fn serve_all(routes: [Route], requests: [Request], sheet: Sheet) -> Bool {
  routes.size == requests.size
    and every at, request in requests { routes[at].serves(request.anchors, request.tag, sheet) }
}

// Each attempt takes about as long as the first, and later ones seldom help.
const attempts = 6

// If a second attempt leaves more setbacks than this, another order won't clear them.
const most_worth_retrying = 8

// Once an attempt has given up on this many callouts, a second search for each only doubles its
// time.
const most_worth_a_second_search = 50

// A leader with more bends than this would be hard to follow.
const most_bends = 3

// Returns a route for each request. If some are crowded out, or lose the places where their dots
// would show, it starts again with those first.
pub fn find_routes(sheet: Sheet, requests: [Request], style: Style) -> List<Route> {
  claim serve_all(result, requests, sheet)

  var order = List.filled_by(requests.size, at => at), best = List<Route>()
  for attempt in 0..attempts {
    invariant attempt == 0 or serve_all(best, requests, sheet)

    var router = Router.new(sheet, style)
    if attempt > 0 { router.make_frugal(requests) }
    var found = Map<Int, Route>()
    for at in order {
      invariant every key, route in found {
        0 <= key < requests.size and route.serves(requests[key].anchors, requests[key].tag, sheet)
      }

      found[at] = router.add(requests[at].anchors, requests[at].tag)
    }

    routes = List.filled_by(requests.size, at => found[at])
    if attempt == 0 or setbacks(routes) < setbacks(best) { best = routes }
    (crowded, displaced) = setbacks(best)
    left = crowded + displaced
    if left == 0 or attempt > 0 and left > most_worth_retrying { break }
    order.sort_by(
      at => not (routes[at].is_crowded or routes[at].is_displaced or routes[at].is_over_held_place)
    )
  }

  best
}

// Returns how many routes are crowded, and how many others are displaced, which is less bad.
fn setbacks(routes: [Route]) -> (Int, Int) {
  (
    routes.count(route => route.is_crowded),
    routes.count(route => route.is_displaced and not route.is_crowded),
  )
}

data Router {
  sheet: read Sheet,
  lines: Bitmap,
  style: Style,

  // Whether to take the shortest way even from a pinched anchor, to leave room for other leaders.
  is_frugal: Bool = false,

  // A place for the dot of each layer whose turn hasn't come, if the router is frugal.
  held: Bitmap = Bitmap.new(0, 0),

  given_up: Size = 0,

  // What a level leader has to keep clear of, which is the other level ones and all the dots and
  // tags, and the same for an upright one.
  level: Bitmap,
  upright: Bitmap,
}

fn Router.new(sheet: Sheet, style: Style) -> Router {
  blank = Bitmap.new(sheet.extent.width, sheet.extent.height)
  Router { sheet, lines: sheet.lines(), style, level: blank, upright: blank }
}

fn Router.make_frugal(edit self, requests: [Request]) {
  @is_frugal = true
  @held = Bitmap.new(@sheet.extent.width, @sheet.extent.height)
  for request in requests { @held.fill(@place_to_hold(request.anchors)) }
}

fn Router.place_to_hold(self, anchors: [Anchor]) -> Rect {
  @style.dot_at(anchors[0].x, anchors[0].y)
}

fn Router.in_the_way(self, heading: Heading) -> read Bitmap {
  if heading.is_level { @level } else { @upright }
}

fn Router.crossable(self, heading: Heading) -> read Bitmap {
  if heading.is_level { @upright } else { @level }
}

// Chooses the clearest way for a tag like this one, and keeps later ones off it.
fn Router.add(edit self, anchors: [Anchor], tag: Bitmap) -> Route {
  claim @sheet == old @sheet and result.serves(anchors, tag, @sheet)

  @held.clear(@place_to_hold(anchors))

  // A dot only goes where it's lost if the other callouts have left it nowhere else.
  can_show = anchors.any(anchor => not anchor.is_lost and @is_free(anchor))
  usable = anchors.filter(anchor => not (can_show and anchor.is_lost))
  var route =
    @clearest(usable, tag, most_bends) else @over_held_places(usable, tag) else @last_resort(usable)
  route.is_displaced = route.anchor.is_lost and anchors.any(anchor => not anchor.is_lost)
  if route.is_crowded { @given_up += 1 }
  for leg in route.legs() {
    edit taken = if leg.heading.is_level { @level } else { @upright }
    taken.fill(leg.area(@style))
  }

  @take_up(@style.dot_at(route.anchor.x, route.anchor.y))
  if route.tag is some(area) { @take_up(area) }
  route
}

fn Router.take_up(edit self, area: Rect) {
  @level.fill(area)
  @upright.fill(area)
}

// Returns the cheapest of the clear ways that have the fewest bends. It's only a mostly hidden one
// if they all are.
fn Router.clearest(self, anchors: [Anchor], tag: Bitmap, bends: Int) -> Route? {
  claim if result is some(route) { route.serves(anchors, tag, @sheet) }

  var starts = anchors.filter(anchor => @is_free(anchor)).flat_map(anchor => straight_from(anchor))
  starts.retain(start => not @sets_off_along_fault(start.leg))
  var fallback: Route? = none
  for _ in 0..=bends {
    invariant are_starts(starts, anchors)

    // Finding a short way early saves following the others far.
    var priced = starts.map(start => (@cost_so_far(start), start))
    priced.sort_by(((cost, start)) => {
      start.leg.to_margin(@sheet.extent).map(whole => cost + @margin_cost(whole, tag))
        else Int.max_value()
    })

    var best: Route? = none
    var limit = if fallback is none { Int.max_value() } else { hidden_leader_cost }
    for (base_cost, start) in priced {
      route = @extended(start, tag, limit - base_cost) else continue

      // These go from the quickest test to the slowest.
      var cost = base_cost + @last_length_cost(route, tag)
      if cost >= limit or @in_the_way(route.leg.heading).has_ink_in(route.leg.area(@style)) {
        continue
      }

      cost += @cost_of_crossing(route.leg)
      if cost < limit { cost += @cost_of_gaps(route.leg) }
      if cost >= limit or @clear_length(route) < route.leg.length { continue }
      if @hides(route) { cost += hidden_leader_cost }
      if cost < limit { (best, limit) = (route, cost) }
    }

    if best is not none and limit < hidden_leader_cost { return best }
    if fallback is none { fallback = best }
    starts = starts.flat_map(start => @turns_from(start, must_show: fallback is not none))
  }

  fallback
}

// A layer's line may be all that's between the leader and a fault that its dot is against.
fn Router.sets_off_along_fault(self, leg: Leg) -> Bool {
  @sheet.faults.run_along(@style.dot_at(leg.x, leg.y), leg.heading.is_level)
}

// Returns the ways to go on, from the last open place before a leg is blocked.
fn Router.turns_from(self, route: Route, must_show: Bool) -> List<Route> {
  claim every turn in result { turn.anchor == route.anchor and turn.tag is none }

  // One that's headed up or left is blocked by the picture's edge, if not before.
  whole = route.leg.to_margin(@sheet.extent)
    else Leg { ..route.leg, length: max(route.leg.x, route.leg.y) }
  var leg = Leg { ..whole, length: @clear_length(Route { ..route, leg: whole }) }
  while not @can_bend(leg) {
    if leg.length <= 0 { return [] }
    leg.length -= 1
  }

  // A detour is no help to a leader that's been lost before it gets there.
  earlier = route.earlier + [leg]
  if must_show and is_mostly_hidden(earlier, 0, [], @sheet, @style) { return [] }
  (x, y) = leg.at(leg.length)
  Heading.all.filter(heading => heading.is_level != leg.heading.is_level).map(heading => {
    Route { anchor: route.anchor, earlier, leg: Leg { x, y, heading } }
  })
}

// A bend has to be in plain sight, and far enough along to be told from the dot or the last bend.
fn Router.can_bend(self, leg: Leg) -> Bool {
  (x, y) = leg.at(leg.length)
  around = @style.pen_at(x, y).grown(@style.leeway())
  leg.length >= @style.clearance() + @style.leeway()
    and around.intersection(@sheet.extent) == around
    and not @sheet.bodies.has_ink_in(around.grown(@style.gap))
    and not @sheet.ink.has_ink_in(around)
    and not @is_taken(around)
}

// A layer whose place is taken may well have another, so that's better than giving up on this one.
fn Router.over_held_places(edit self, anchors: [Anchor], tag: Bitmap) -> Route? {
  claim @sheet == old @sheet
  claim if result is some(route) { route.serves(anchors, tag, @sheet) }

  if not @is_frugal or @given_up >= most_worth_a_second_search { return none }
  held = replace(edit @held, Bitmap.new(0, 0))
  route = @clearest(anchors, tag, bends: 0)
  @held = held
  Route { ..try route, is_over_held_place: true }
}

// If there's no clear way, this goes straight to the margin, past other callouts if it can, and
// then where half of it shows.
fn Router.last_resort(self, anchors: [Anchor]) -> Route {
  claim anchors.has(result.anchor)
    and result.tag is none
    and result.leg.ends_at_margin(@sheet.extent)

  routes = anchors.flat_map(anchor => straight_from(anchor)).filter_map(route => {
    Route { ..route, leg: try route.leg.to_margin(@sheet.extent), is_crowded: true }
  })

  // Measuring what shows is slow, so that's only done for a way that would otherwise be the best.
  var best = 0, lowest = (true, true, Int.max_value())
  for at, route in routes {
    leg = route.leg
    is_in_the_way = @is_taken(@style.dot_at(leg.x, leg.y).grown(1))
      or @in_the_way(leg.heading).has_ink_in(leg.area(@style).grown(1))
    if (is_in_the_way, false, leg.length) >= lowest { continue }
    rank = (is_in_the_way, @hides(route), leg.length)
    if rank < lowest { (best, lowest) = (at, rank) }
  }

  routes.get(best) else panic("there's a margin to the right of every anchor")
}

// Lengthens the last leg until it reaches a place for the tag or the margin, whatever is in its
// way. Returns none if it never would, or would cost more than `limit`.
fn Router.extended(self, start: Route, tag: Bitmap, limit: Int) -> Route? {
  claim if result is some(route) and start.tag is none { route.serves([start.anchor], tag, @sheet) }

  whole = start.leg.to_margin(@sheet.extent)
  own = start.surroundings(@style)
  var leg = Leg { ..start.leg, length: max(tag.height, @style.clearance()) }
  loop {
    if whole is some(last) and leg.length >= last.length { return Route { ..start, leg: last } }
    (x, y) = leg.at(leg.length)
    if x < 0 or y < 0 or leg.length * cost_per_pixel(leg.heading) >= limit { return none }
    if @place_for(tag, leg) is some(area) and not area.meets_any(own) {
      return Route { ..start, leg, tag: area }
    }

    leg.length += @style.clearance()
  }
}

// Returns how much of the last leg is clear, or -1 if even its start isn't.
fn Router.clear_length(self, route: Route) -> Int {
  // It mustn't loop back to where it was before its last bend.
  own = route.surroundings(@style).first_items(max(route.earlier.size - 1, 0))
  var leg = Leg { ..route.leg, length: 0 }, contact = Contact {}
  while leg.length <= route.leg.length {
    if not @can_end(leg, edit contact) or leg.slice(0, @style).meets_any(own) { break }
    leg.length += 1
  }

  leg.length - 1
}

// How many steps in a row have had a line on or beside them, how many of those have had a fault,
// and which sides it's been on.
data Contact { steps: Int = 0, on_fault: Int = 0, is_before: Bool = false, is_after: Bool = false }

// Says whether the leg's last step is clear, given its contact with lines up to there.
fn Router.can_end(self, leg: Leg, edit contact: Contact) -> Bool {
  berth = leg.slice(@style.leeway(), @style)
  if @in_the_way(leg.heading).has_ink_in(berth) or @held.has_ink_in(berth) { return false }

  // The picture can't grow upward or to the left, to give a leader its blank sides.
  slice = leg.slice(1, @style)
  if slice.x < 0 or slice.y < 0 { return false }
  if not @lines.has_ink_in(slice) {
    // A line that was only on one side was grazed and not crossed, unless the dot is against it.
    is_at_dot = leg.length - contact.steps <= @style.line_width + 1
    was_grazed = contact.steps > 0 and not (contact.is_before and contact.is_after or is_at_dot)
    contact = Contact {}
    return not was_grazed
  }

  if @sheet.faults.run_along(slice, leg.heading.is_level) { return false }
  contact.steps += 1
  contact.on_fault += Int(@sheet.faults.ink.has_ink_in(slice))
  contact.is_before = contact.is_before or @lines.has_ink_in(Rect { ..slice, width: 1, height: 1 })
  contact.is_after = contact.is_after
    or @lines.has_ink_in(Rect { x: slice.right() - 1, y: slice.bottom() - 1, width: 1, height: 1 })

  // Crossing a leader at the same time would make a blot.
  contact.steps <= longest_crossing(@style.fault_width())
    and contact.steps - contact.on_fault <= longest_crossing(@style.line_width)
    and not @crossable(leg.heading).has_ink_in(slice.grown(1))
}

// This is long enough to cross a line at about 30 degrees.
fn longest_crossing(line_width: Int) -> Int { 3 * line_width + 2 }

// Returns where the tag would be at the end of the leg, if that's blank and not in the margin.
fn Router.place_for(self, tag: Bitmap, leg: Leg) -> Rect? {
  claim if result is some(area) { is_place_for(tag, area, @sheet) }

  (end_x, end_y) = leg.at(leg.length)
  if @sheet.cover.get(end_x, end_y) { return none }

  // A tag beside the top or the left edge slides along it, to stay in the picture.
  (centered_x, centered_y) = (max(end_x - tag.width / 2, 0), max(end_y - tag.height / 2, 0))
  (x, y) = match leg.heading {
    :up => (centered_x, end_y - tag.height + 1)
    :down => (centered_x, end_y)
    :right => (end_x, centered_y)
    :left => (end_x - tag.width + 1, centered_y)
  }

  area = Rect { x, y, width: tag.width, height: tag.height }
  if area.intersection(@sheet.extent) != area { return none }
  around = area.grown(@style.clearance())
  if @sheet.cover.has_ink_in(around) or @is_taken(around) { none } else { area }
}

fn Router.is_taken(self, area: Rect) -> Bool {
  @level.has_ink_in(area) or @upright.has_ink_in(area)
}

fn Router.is_free(self, anchor: Anchor) -> Bool {
  not @is_taken(@style.dot_at(anchor.x, anchor.y).grown(@style.leeway()))
}

// Returns the cost of all but the last leg.
fn Router.cost_so_far(self, route: Route) -> Int {
  // A fault is wider than a dot, and would swallow it.
  Anchor { x, y, is_pinched, .. } = route.anchor
  flaws =
    Int(is_pinched and not @is_frugal) + Int(@sheet.faults.ink.has_ink_in(@style.dot_at(x, y)))
  flaws * poor_anchor_cost * @style.text_scale + route.earlier.sum(
    leg => leg.length * cost_per_pixel(leg.heading) + @cost_of_crossing(leg) + @cost_of_gaps(leg)
  )
}

fn Router.last_length_cost(self, route: Route, tag: Bitmap) -> Int {
  leg = route.leg
  if route.tag is none { @margin_cost(leg, tag) } else { leg.length * cost_per_pixel(leg.heading) }
}

fn Router.cost_of_crossing(self, leg: Leg) -> Int {
  if @crossable(leg.heading).has_ink_in(leg.area(@style)) { crossing_cost } else { 0 }
}

// Estimates the cost of the parts of a leg that are in the gaps of symbols, where it's broken or
// hard to pick out. Each is longer than the stride, so none is missed.
fn Router.cost_of_gaps(self, leg: Leg) -> Int {
  stride = 2 * @style.gap
  var hidden = 0
  for sample in 0..=leg.length / stride {
    slice = Leg { ..leg, length: sample * stride }.slice(0, @style)
    if @sheet.bodies.has_ink_in(slice.grown(@style.gap)) { hidden += stride }
  }

  hidden * hidden_pixel_cost
}

// It isn't known yet how long a leader's tail will be, so this allows for the shortest.
fn Router.hides(self, route: Route) -> Bool {
  tail_length = if route.tag is none { @style.least_tail() } else { 0 }
  is_mostly_hidden(route.legs(), tail_length, [], @sheet, @style)
}

// A leg that reaches the margin goes on a little further. It's no better for being very short.
fn Router.margin_cost(self, leg: Leg, tag: Bitmap) -> Int {
  max(leg.length + @style.least_tail(), tag.height) * cost_per_pixel(leg.heading)
}
