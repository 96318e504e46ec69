// Finds where a leader ends, at a blank place for its tag or else at the margin.

import ./bitmap { Bitmap, Rect }
import ./board { Board }
import ./route { Leg, Route, is_place_for }

// Lengthens the last leg until it reaches a place for the tag or the margin, whatever is in its
// way. Returns none if it never would, or if it gets `too_long` while it's looking.
pub fn extended(start: Route, tag: Bitmap, too_long: Int, board: Board) -> Route? {
  claim if result is some(route) and start.tag is none {
    route.serves([start.anchor], tag, board.sheet)
  }

  whole = start.leg.to_margin(board.sheet.extent)
  own = start.surroundings(board.style)
  var leg = Leg { ..start.leg, length: max(tag.height, board.style.clearance()) }
  loop {
    if whole is some(last) and leg.length >= last.length { return Route { ..start, leg: last } }
    (x, y) = leg.at(leg.length)
    if x < 0 or y < 0 or leg.length >= too_long { return none }
    if place_for(tag, leg, board) is some(area) and not area.meets_any(own) {
      return Route { ..start, leg, tag: area }
    }

    leg.length += board.style.clearance()
  }
}

// Returns where the tag would be at the end of the leg, if that's blank and not in the margin.
fn place_for(tag: Bitmap, leg: Leg, board: Board) -> Rect? {
  claim if result is some(area) { is_place_for(tag, area, board.sheet) }

  (end_x, end_y) = leg.at(leg.length)
  if board.sheet.cover.get(end_x, end_y) { return none }

  // A tag beside the top or the left edge slides along it, to stay in the picture.
  (centered_x, centered_y) = (max(end_x - tag.width / 2, 0), max(end_y - tag.height / 2, 0))
  (x, y) = match leg.heading {
    :up => (centered_x, end_y - tag.height + 1)
    :down => (centered_x, end_y)
    :right => (end_x, centered_y)
    :left => (end_x - tag.width + 1, centered_y)
  }

  area = Rect { x, y, width: tag.width, height: tag.height }
  if area.intersection(board.sheet.extent) != area { return none }
  around = area.grown(board.style.clearance())
  if board.sheet.cover.has_ink_in(around) or board.is_taken(around) { none } else { area }
}
