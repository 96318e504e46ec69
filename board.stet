// The sheet as the next leader finds it, with what the earlier callouts have taken up.

import ./anchors { Anchor }
import ./bitmap { Bitmap, Rect }
import ./route { Heading, Route }
import ./sheet { Sheet }
import ./style { Style }

pub type Board {
  pub readonly sheet: read Sheet,
  pub readonly lines: Bitmap,  // The sheet's ink without its symbols.
  pub readonly style: Style,

  // What a level leader has to keep clear of, which is the other level ones and all the dots and
  // tags, and the same for an upright one.
  level: Bitmap,
  upright: Bitmap,
}

pub fn Board.new(sheet: Sheet, style: Style) -> Board {
  claim result.sheet == sheet

  blank = Bitmap.new(sheet.extent.width, sheet.extent.height)
  Board { sheet, lines: sheet.lines(), style, level: blank, upright: blank }
}

// Keeps later callouts off a route's leader, its dot and its tag.
pub fn Board.add(edit self, route: Route) {
  claim @sheet == old @sheet

  for leg in route.legs() {
    edit taken = if leg.heading.is_level { @level } else { @upright }
    taken.fill(leg.area(@style))
  }

  @take_up(@style.dot_at(route.anchor.x, route.anchor.y))
  if route.tag is some(area) { @take_up(area) }
}

fn Board.take_up(edit self, area: Rect) {
  @level.fill(area)
  @upright.fill(area)
}

// Returns what a leader with this heading has to keep clear of.
pub fn Board.in_the_way(self, heading: Heading) -> read Bitmap {
  if heading.is_level { @level } else { @upright }
}

// Returns what it would cross, at a right angle.
pub fn Board.crossable(self, heading: Heading) -> read Bitmap {
  if heading.is_level { @upright } else { @level }
}

pub fn Board.is_taken(self, area: Rect) -> Bool {
  @level.has_ink_in(area) or @upright.has_ink_in(area)
}

// Says whether a dot at the anchor would be clear of the earlier callouts.
pub fn Board.is_free(self, anchor: Anchor) -> Bool {
  not @is_taken(@style.dot_at(anchor.x, anchor.y).grown(@style.leeway()))
}
