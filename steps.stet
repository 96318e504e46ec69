// Judges each step of a leader: which ways it may set off, how far it may go on, and where it may
// bend. It keeps clear of the other callouts, and only meets a line or a fault to cross it.

import ./bitmap { Bitmap, Rect }
import ./board { Board }
import ./route { Leg, Route }
import ./style { Style }

// A layer's line may be all that's between the leader and a fault that its dot is against, so the
// first leg is judged by all of the dot.
pub fn can_set_off(leg: Leg, board: Board) -> Bool {
  not runs_along_fault(leg, board.style.dot_at(leg.x, leg.y), board)
}

fn runs_along_fault(leg: Leg, area: Rect, board: Board) -> Bool {
  board.sheet.faults.run_along(area, leg.heading.is_level)
}

// Returns how much of the last leg is clear, or -1 if even its start isn't. It also keeps away from
// the places that are `held`.
pub fn clear_length(route: Route, board: Board, held: Bitmap) -> Int {
  // It mustn't loop back to where it was before its last bend.
  own = route.surroundings(board.style).first_items(max(route.earlier.size - 1, 0))
  var leg = Leg { ..route.leg, length: 0 }, passage = Passage {}
  while leg.length <= route.leg.length {
    is_clear = has_leeway(leg, board, held)
      and passage.step_to_end_of(leg, board)
      and not leg.slice(0, board.style).meets_any(own)
    if not is_clear { break }
    leg.length += 1
  }

  leg.length - 1
}

// Says whether the leg's end is far enough from the other callouts and the held places.
fn has_leeway(leg: Leg, board: Board, held: Bitmap) -> Bool {
  berth = leg.slice(board.style.leeway(), board.style)
  not (board.in_the_way(leg.heading).has_ink_in(berth) or held.has_ink_in(berth))
}

// A leader's way through one line: how many steps in a row have had the line on or beside them, how
// many of those have had a fault, and which sides it's been on.
data Passage { steps: Int = 0, on_fault: Int = 0, is_before: Bool = false, is_after: Bool = false }

// Takes the leg's last step, and says whether that's blank on both sides or else crosses a line.
fn Passage.step_to_end_of(edit self, leg: Leg, board: Board) -> Bool {
  // The picture can't grow upward or to the left, to give a leader its blank sides.
  slice = leg.slice(1, board.style)
  if slice.x < 0 or slice.y < 0 { return false }
  if not board.lines.has_ink_in(slice) {
    was_grazed = @only_grazed(leg, board.style)
    self = Passage {}
    return not was_grazed
  }

  if runs_along_fault(leg, slice, board) { return false }
  @steps += 1
  @on_fault += Int(board.sheet.faults.ink.has_ink_in(slice))
  @is_before = @is_before or board.lines.get(slice.x, slice.y)
  @is_after = @is_after or board.lines.get(slice.right() - 1, slice.bottom() - 1)

  // Crossing a leader at the same time would make a blot.
  @is_brief(board.style) and not board.crossable(leg.heading).has_ink_in(slice.grown(1))
}

// A line that was only on one side was grazed and not crossed, unless the dot is against it.
fn Passage.only_grazed(self, leg: Leg, style: Style) -> Bool {
  is_at_dot = leg.length - @steps <= style.line_width + 1
  @steps > 0 and not (@is_before and @is_after or is_at_dot)
}

// A fault is wider than other lines, so it may take longer to cross.
fn Passage.is_brief(self, style: Style) -> Bool {
  @steps <= longest_crossing(style.fault_width())
    and @steps - @on_fault <= longest_crossing(style.line_width)
}

// This is long enough to cross a line at about 30 degrees.
fn longest_crossing(line_width: Int) -> Int { 3 * line_width + 2 }

// A bend has to be in plain sight, and far enough along to be told from the dot or the last bend.
pub fn can_bend(leg: Leg, board: Board) -> Bool {
  (x, y) = leg.at(leg.length)
  Board { sheet, style, .. } = board
  around = style.pen_at(x, y).grown(style.leeway())
  leg.length >= style.clearance() + style.leeway()
    and around.intersection(sheet.extent) == around
    and not sheet.bodies.has_ink_in(around.grown(style.gap))
    and not sheet.ink.has_ink_in(around)
    and not board.is_taken(around)
}
