// Searches for one leader's way out from among the layers. If it can, it finds one where at least
// half of the leader shows.

import ./anchors { Anchor }
import ./bitmap { Bitmap }
import ./board { Board }
import ./obstacles { is_mostly_hidden }
import ./prices { Prices, length_costing }
import ./route { Heading, Leg, Route, straight_from }
import ./steps { can_bend, can_set_off, clear_length }
import ./tagging { extended }

// A clear way also keeps off the places that are `held`. `minds_pinches` is as in Prices.
pub data Search { board: read Board, tag: read Bitmap, held: read Bitmap, minds_pinches: Bool }

fn Search.prices(self) -> Prices {
  Prices { board: @board, tag: @tag, minds_pinches: @minds_pinches }
}

spec fn are_starts(routes: [Route], anchors: [Anchor]) -> Bool {
  every route in routes { anchors.has(route.anchor) and route.tag is none }
}

// Returns the cheapest of the clear ways that have the fewest bends. It's only a mostly hidden one
// if they all are.
pub fn Search.clearest(self, anchors: [Anchor], most_bends: Int) -> Route? {
  claim if result is some(route) { route.serves(anchors, @tag, @board.sheet) }

  var starts =
    anchors.filter(anchor => @board.is_free(anchor)).flat_map(anchor => straight_from(anchor))
  starts.retain(start => can_set_off(start.leg, @board))
  var fallback: Route? = none
  for bends in 0..=most_bends {
    invariant are_starts(starts, anchors)

    if bends > 0 {
      starts = starts.flat_map(start => @turns_from(start, must_show: fallback is not none))
    }

    Cheapest { shown, hidden } = @cheapest(starts)
    if shown is some(way) { return way.route }
    if fallback is none { fallback = hidden?.route }
  }

  fallback
}

data Priced { route: Route, cost: Int }

// The best way so far of which at least half shows, and the best of which less does.
data Cheapest { shown: Priced? = none, hidden: Priced? = none }

fn cost_to_beat(best: Priced?) -> Int { best?.cost else Int.max_value() }

spec fn Search.is_from(self, best: Priced?, starts: [Route]) -> Bool {
  if best is some(way) {
    any start in starts { way.route.serves([start.anchor], @tag, @board.sheet) }
  }
}

// Finishes each start with no more bends, and returns the cheapest of those that are clear.
fn Search.cheapest(self, starts: [Route]) -> Cheapest {
  proved require every start in starts { start.tag is none }
  claim @is_from(result.shown, starts) and @is_from(result.hidden, starts)

  prices = @prices()

  // Finding a short way early saves following the others far.
  var priced = starts.map(route => Priced { route, cost: prices.so_far(route) })
  priced.sort_by(start => {
    whole = start.route.leg.to_margin(@board.sheet.extent) else return Int.max_value()
    start.cost + prices.into_margin(whole)
  })

  var best = Cheapest {}
  for start in priced {
    way = @finished(start, limit: cost_to_beat(best.shown)) else continue
    if not @hides(way.route) {
      best.shown = way
    } else if way.cost < cost_to_beat(best.hidden) {
      best.hidden = way
    }
  }

  best
}

// Takes the last leg on to its end. Returns none unless it's clear, and all of the route costs less
// than `limit`.
fn Search.finished(self, start: Priced, limit: Int) -> Priced? {
  claim if result is some(way) and start.route.tag is none {
    way.route.serves([start.route.anchor], @tag, @board.sheet)
  }

  too_long = length_costing(limit - start.cost, start.route.leg.heading)
  route = try extended(start.route, @tag, too_long, @board)
  (leg, prices) = (route.leg, @prices())

  // These go from the quickest test to the slowest.
  var cost = start.cost + prices.of_last_length(route)
  if cost >= limit or @board.in_the_way(leg.heading).has_ink_in(leg.area(@board.style)) {
    return none
  }

  cost += prices.of_crossing(leg)
  if cost < limit { cost += prices.of_gaps(leg) }
  if cost >= limit or clear_length(route, @board, @held) < leg.length { return none }
  Priced { route, cost }
}

// Returns the ways to go on, from the last open place before a leg is blocked.
fn Search.turns_from(self, route: Route, must_show: Bool) -> List<Route> {
  claim every turn in result { turn.anchor == route.anchor and turn.tag is none }

  // One that's headed up or left is blocked by the picture's edge, if not before.
  whole = route.leg.to_margin(@board.sheet.extent)
    else Leg { ..route.leg, length: max(route.leg.x, route.leg.y) }
  var leg = Leg { ..whole, length: clear_length(Route { ..route, leg: whole }, @board, @held) }
  while not can_bend(leg, @board) {
    if leg.length <= 0 { return [] }
    leg.length -= 1
  }

  // A detour is no help to a leader that's been lost before it gets there.
  earlier = route.earlier + [leg]
  if must_show and is_mostly_hidden(earlier, 0, [], @board.sheet, @board.style) { return [] }
  (x, y) = leg.at(leg.length)
  Heading.all.filter(heading => heading.is_level != leg.heading.is_level).map(heading => {
    Route { anchor: route.anchor, earlier, leg: Leg { x, y, heading } }
  })
}

// If there's no clear way, this goes straight to the margin, past other callouts if it can, and
// then where half of it shows.
pub fn Search.last_resort(self, anchors: [Anchor]) -> Route {
  claim anchors.has(result.anchor)
    and result.tag is none
    and result.leg.ends_at_margin(@board.sheet.extent)

  routes = anchors.flat_map(anchor => straight_from(anchor)).filter_map(route => {
    Route { ..route, leg: try route.leg.to_margin(@board.sheet.extent), is_crowded: true }
  })

  // Measuring what shows is slow, so that's only done for a way that would otherwise be the best.
  var best = 0, lowest = (true, true, Int.max_value())
  for at, route in routes {
    leg = route.leg
    is_in_the_way = @board.is_taken(@board.style.dot_at(leg.x, leg.y).grown(1))
      or @board.in_the_way(leg.heading).has_ink_in(leg.area(@board.style).grown(1))
    if (is_in_the_way, false, leg.length) >= lowest { continue }
    rank = (is_in_the_way, @hides(route), leg.length)
    if rank < lowest { (best, lowest) = (at, rank) }
  }

  routes.get(best) else panic("there's a margin to the right of every anchor")
}

// It isn't known yet how long a leader's tail will be, so this allows for the shortest.
fn Search.hides(self, route: Route) -> Bool {
  tail_length = if route.tag is none { @board.style.least_tail() } else { 0 }
  is_mostly_hidden(route.legs(), tail_length, [], @board.sheet, @board.style)
}
