// Finds each leader a way out from among the layers, that keeps clear of the other callouts and
// only meets a line to cross it. If it can, it finds one where at least half of the leader shows.

import ./anchors { Anchor }
import ./bitmap { Bitmap, Rect }
import ./board { Board }
import ./obstacles { is_mostly_hidden }
import ./prices { Prices, length_costing }
import ./route { Heading, Leg, Route, straight_from }
import ./sheet { Sheet, Style }
import ./steps { can_bend, can_set_off, clear_length }
import ./tagging { extended }

const hidden_leader_cost = 1 << 50

spec fn are_starts(routes: [Route], anchors: [Anchor]) -> Bool {
  every route in routes { anchors.has(route.anchor) and route.tag is none }
}

pub data Request { anchors: [Anchor], tag: Bitmap }

internal spec fn serve_all(routes: [Route], requests: [Request], sheet: Sheet) -> Bool {
  routes.size == requests.size
    and every at, request in requests { routes[at].serves(request.anchors, request.tag, sheet) }
}

// Each attempt takes about as long as the first, and later ones seldom help.
const attempts = 6

// If a second attempt leaves more setbacks than this, another order won't clear them.
const most_worth_retrying = 8

// Once an attempt has given up on this many callouts, a second search for each only doubles its
// time.
const most_worth_a_second_search = 50

// A leader with more bends than this would be hard to follow.
const most_bends = 3

// Returns a route for each request. If some are crowded out, or lose the places where their dots
// would show, it starts again with those first.
pub fn find_routes(sheet: Sheet, requests: [Request], style: Style) -> List<Route> {
  claim serve_all(result, requests, sheet)

  var order = List.filled_by(requests.size, at => at), best = List<Route>()
  for attempt in 0..attempts {
    invariant attempt == 0 or serve_all(best, requests, sheet)

    var router = Router { board: Board.new(sheet, style) }
    if attempt > 0 { router.make_frugal(requests) }
    var found = Map<Int, Route>()
    for at in order {
      invariant every key, route in found {
        0 <= key < requests.size and route.serves(requests[key].anchors, requests[key].tag, sheet)
      }

      found[at] = router.add(requests[at].anchors, requests[at].tag)
    }

    routes = List.filled_by(requests.size, at => found[at])
    if attempt == 0 or setbacks(routes) < setbacks(best) { best = routes }
    (crowded, displaced) = setbacks(best)
    left = crowded + displaced
    if left == 0 or attempt > 0 and left > most_worth_retrying { break }
    order.sort_by(
      at => not (routes[at].is_crowded or routes[at].is_displaced or routes[at].is_over_held_place)
    )
  }

  best
}

// Returns how many routes are crowded, and how many others are displaced, which is less bad.
fn setbacks(routes: [Route]) -> (Int, Int) {
  (
    routes.count(route => route.is_crowded),
    routes.count(route => route.is_displaced and not route.is_crowded),
  )
}

data Router {
  board: Board,

  // Whether to take the shortest way even from a pinched anchor, to leave room for other leaders.
  is_frugal: Bool = false,

  // A place for the dot of each layer whose turn hasn't come, if the router is frugal.
  held: Bitmap = Bitmap.new(0, 0),

  given_up: Size = 0,
}

fn Router.make_frugal(edit self, requests: [Request]) {
  @is_frugal = true
  @held = Bitmap.new(@board.sheet.extent.width, @board.sheet.extent.height)
  for request in requests { @held.fill(@place_to_hold(request.anchors)) }
}

fn Router.place_to_hold(self, anchors: [Anchor]) -> Rect {
  @board.style.dot_at(anchors[0].x, anchors[0].y)
}

// Chooses the clearest way for a tag like this one, and keeps later ones off it.
fn Router.add(edit self, anchors: [Anchor], tag: Bitmap) -> Route {
  claim @board.sheet == old @board.sheet and result.serves(anchors, tag, @board.sheet)

  @held.clear(@place_to_hold(anchors))

  // A dot only goes where it's lost if the other callouts have left it nowhere else.
  can_show = anchors.any(anchor => not anchor.is_lost and @board.is_free(anchor))
  usable = anchors.filter(anchor => not (can_show and anchor.is_lost))
  var route =
    @clearest(usable, tag, most_bends) else @over_held_places(usable, tag) else @last_resort(usable)
  route.is_displaced = route.anchor.is_lost and anchors.any(anchor => not anchor.is_lost)
  if route.is_crowded { @given_up += 1 }
  @board.add(route)
  route
}

// Returns the cheapest of the clear ways that have the fewest bends. It's only a mostly hidden one
// if they all are.
fn Router.clearest(self, anchors: [Anchor], tag: Bitmap, bends: Int) -> Route? {
  claim if result is some(route) { route.serves(anchors, tag, @board.sheet) }

  prices = Prices { board: @board, tag, minds_pinches: not @is_frugal }
  var starts =
    anchors.filter(anchor => @board.is_free(anchor)).flat_map(anchor => straight_from(anchor))
  starts.retain(start => can_set_off(start.leg, @board))
  var fallback: Route? = none
  for _ in 0..=bends {
    invariant are_starts(starts, anchors)

    // Finding a short way early saves following the others far.
    var priced = starts.map(start => (prices.so_far(start), start))
    priced.sort_by(((cost, start)) => {
      start.leg.to_margin(@board.sheet.extent).map(whole => cost + prices.into_margin(whole))
        else Int.max_value()
    })

    var best: Route? = none
    var limit = if fallback is none { Int.max_value() } else { hidden_leader_cost }
    for (base_cost, start) in priced {
      too_long = length_costing(limit - base_cost, start.leg.heading)
      route = extended(start, tag, too_long, @board) else continue

      // These go from the quickest test to the slowest.
      var cost = base_cost + prices.of_last_length(route)
      if cost >= limit
          or @board.in_the_way(route.leg.heading).has_ink_in(route.leg.area(@board.style)) {
        continue
      }

      cost += prices.of_crossing(route.leg)
      if cost < limit { cost += prices.of_gaps(route.leg) }
      if cost >= limit or clear_length(route, @board, @held) < route.leg.length { continue }
      if @hides(route) { cost += hidden_leader_cost }
      if cost < limit { (best, limit) = (route, cost) }
    }

    if best is not none and limit < hidden_leader_cost { return best }
    if fallback is none { fallback = best }
    starts = starts.flat_map(start => @turns_from(start, must_show: fallback is not none))
  }

  fallback
}

// Returns the ways to go on, from the last open place before a leg is blocked.
fn Router.turns_from(self, route: Route, must_show: Bool) -> List<Route> {
  claim every turn in result { turn.anchor == route.anchor and turn.tag is none }

  // One that's headed up or left is blocked by the picture's edge, if not before.
  whole = route.leg.to_margin(@board.sheet.extent)
    else Leg { ..route.leg, length: max(route.leg.x, route.leg.y) }
  var leg = Leg { ..whole, length: clear_length(Route { ..route, leg: whole }, @board, @held) }
  while not can_bend(leg, @board) {
    if leg.length <= 0 { return [] }
    leg.length -= 1
  }

  // A detour is no help to a leader that's been lost before it gets there.
  earlier = route.earlier + [leg]
  if must_show and is_mostly_hidden(earlier, 0, [], @board.sheet, @board.style) { return [] }
  (x, y) = leg.at(leg.length)
  Heading.all.filter(heading => heading.is_level != leg.heading.is_level).map(heading => {
    Route { anchor: route.anchor, earlier, leg: Leg { x, y, heading } }
  })
}

// A layer whose place is taken may well have another, so that's better than giving up on this one.
fn Router.over_held_places(edit self, anchors: [Anchor], tag: Bitmap) -> Route? {
  claim @board.sheet == old @board.sheet
  claim if result is some(route) { route.serves(anchors, tag, @board.sheet) }

  if not @is_frugal or @given_up >= most_worth_a_second_search { return none }
  held = replace(edit @held, Bitmap.new(0, 0))
  route = @clearest(anchors, tag, bends: 0)
  @held = held
  Route { ..try route, is_over_held_place: true }
}

// If there's no clear way, this goes straight to the margin, past other callouts if it can, and
// then where half of it shows.
fn Router.last_resort(self, anchors: [Anchor]) -> Route {
  claim anchors.has(result.anchor)
    and result.tag is none
    and result.leg.ends_at_margin(@board.sheet.extent)

  routes = anchors.flat_map(anchor => straight_from(anchor)).filter_map(route => {
    Route { ..route, leg: try route.leg.to_margin(@board.sheet.extent), is_crowded: true }
  })

  // Measuring what shows is slow, so that's only done for a way that would otherwise be the best.
  var best = 0, lowest = (true, true, Int.max_value())
  for at, route in routes {
    leg = route.leg
    is_in_the_way = @board.is_taken(@board.style.dot_at(leg.x, leg.y).grown(1))
      or @board.in_the_way(leg.heading).has_ink_in(leg.area(@board.style).grown(1))
    if (is_in_the_way, false, leg.length) >= lowest { continue }
    rank = (is_in_the_way, @hides(route), leg.length)
    if rank < lowest { (best, lowest) = (at, rank) }
  }

  routes.get(best) else panic("there's a margin to the right of every anchor")
}

// It isn't known yet how long a leader's tail will be, so this allows for the shortest.
fn Router.hides(self, route: Route) -> Bool {
  tail_length = if route.tag is none { @board.style.least_tail() } else { 0 }
  is_mostly_hidden(route.legs(), tail_length, [], @board.sheet, @board.style)
}
