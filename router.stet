// Decides the order in which the callouts get their routes, and when to try again in another.

import ./anchors { Anchor }
import ./bitmap { Bitmap, Rect }
import ./board { Board }
import ./route { Route }
import ./search { Search }
import ./sheet { Sheet }
import ./style { Style }

pub data Request { anchors: [Anchor], tag: Bitmap }

internal spec fn serve_all(routes: [Route], requests: [Request], sheet: Sheet) -> Bool {
  routes.size == requests.size
    and every at, request in requests { routes[at].serves(request.anchors, request.tag, sheet) }
}

// Each retry takes about as long as the first attempt, and later ones seldom help.
const most_retries = 5

// If a retry leaves more setbacks than this, another order won't clear them.
const most_worth_retrying = 8

// Once an attempt has given up on this many callouts, a second search for each only doubles its
// time.
const most_worth_a_second_search = 50

// A leader with more bends than this would be hard to follow.
const most_bends = 3

// The first attempt gives each callout the way that's best for it. A retry has two means of leaving
// room for the later ones. It holds a place for each of their dots, and it takes the shortest way
// even from a pinched anchor.
table Tactic | holds_places: Bool | minds_pinches: Bool {
  first      | false              | true
  retry      | true               | false
}

// Why a callout should go earlier in the next attempt.
type Trouble =
  | crowded          // It found no clear way.
  | displaced        // Its dot is lost, since others have taken the places where it would show.
  | over_held_place  // It may have crowded out a later callout.

// Each list has an item for each request.
data Attempt { routes: List<Route>, troubles: List<Trouble?> }

// Returns a route for each request. If some are crowded out, or lose the places where their dots
// would show, it starts again with those first.
pub fn find_routes(sheet: Sheet, requests: [Request], style: Style) -> List<Route> {
  claim serve_all(result, requests, sheet)

  var order = List.filled_by(requests.size, at => at)
  var best = Attempt.of(order, :first, sheet, requests, style), troubles = copy best.troubles
  for _ in 0..most_retries {
    if best.setbacks() == (0, 0) { break }
    order.sort_by(at => troubles[at] is none)
    latest = Attempt.of(order, :retry, sheet, requests, style)
    troubles = latest.troubles
    if latest.setbacks() < best.setbacks() { best = latest }
    (crowded, displaced) = best.setbacks()
    if crowded + displaced > most_worth_retrying { break }
  }

  best.routes
}

// Routes the requests at these positions, one after another.
fn Attempt.of(
  order: [Int],
  tactic: Tactic,
  sheet: Sheet,
  requests: [Request],
  style: Style,
) -> Attempt {
  claim serve_all(result.routes, requests, sheet)

  var router = Router { board: Board.new(sheet, style), tactic }
  if tactic.holds_places { router.hold_places(requests) }
  var found = Map<Int, Route>(), troubles: List<Trouble?> = List.filled(requests.size, none)
  for at in order {
    invariant every key, route in found {
      0 <= key < requests.size and route.serves(requests[key].anchors, requests[key].tag, sheet)
    }

    (route, trouble) = router.add(requests[at])
    found[at] = route
    troubles[at] = trouble
  }

  Attempt { routes: List.filled_by(requests.size, at => found[at]), troubles }
}

// Returns how many callouts are crowded, and how many others are displaced, which is less bad.
fn Attempt.setbacks(self) -> (Int, Int) {
  (
    @troubles.count(trouble => trouble is some(:crowded)),
    @troubles.count(trouble => trouble is some(:displaced)),
  )
}

// An attempt that's under way.
data Router {
  board: Board,
  tactic: Tactic,

  // A place for the dot of each callout whose turn hasn't come, if the tactic holds any.
  held: Bitmap = Bitmap.new(0, 0),

  given_up: Size = 0,
}

fn Router.hold_places(edit self, requests: [Request]) {
  @held = Bitmap.new(@board.sheet.extent.width, @board.sheet.extent.height)
  for request in requests { @held.fill(request.place_to_hold(@board.style)) }
}

fn Request.place_to_hold(self, style: Style) -> Rect { style.dot_at(@anchors[0].x, @anchors[0].y) }

// Chooses a request's route, and keeps later ones off it.
fn Router.add(edit self, request: Request) -> (Route, Trouble?) {
  claim @board.sheet == old @board.sheet
  claim result.0.serves(request.anchors, request.tag, @board.sheet)

  @held.clear(request.place_to_hold(@board.style))
  (route, is_over_held_place) = @choose(request)
  @board.add(route)
  if route.is_crowded { @given_up += 1 }
  trouble = trouble_with(route, request.anchors, is_over_held_place)
  (route, trouble)
}

// Returns the clearest route, and whether it had to ignore the held places.
fn Router.choose(self, request: Request) -> (Route, Bool) {
  claim result.0.serves(request.anchors, request.tag, @board.sheet)

  // A dot only goes where it's lost if the other callouts have left it nowhere else.
  can_show = request.anchors.any(anchor => not anchor.is_lost and @board.is_free(anchor))
  usable = request.anchors.filter(anchor => not (can_show and anchor.is_lost))
  search = Search {
    board: @board,
    tag: request.tag,
    held: @held,
    minds_pinches: @tactic.minds_pinches,
  }

  if search.clearest(usable, most_bends) is some(route) { return (route, false) }

  // A layer whose place is taken may well have another, so that's better than giving up on this
  // one.
  if @tactic.holds_places and @given_up < most_worth_a_second_search {
    nowhere = Bitmap.new(0, 0)
    second = Search { ..search, held: nowhere }
    if second.clearest(usable, most_bends: 0) is some(route) { return (route, true) }
  }

  (search.last_resort(usable), false)
}

// Returns the worst of a route's troubles.
fn trouble_with(route: Route, anchors: [Anchor], is_over_held_place: Bool) -> Trouble? {
  if route.is_crowded { return :crowded }
  if route.anchor.is_lost and anchors.any(anchor => not anchor.is_lost) { return :displaced }
  if is_over_held_place { :over_held_place } else { none }
}
