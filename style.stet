// How heavily a section is drawn, and the measures of a callout that follow from that.

import ./bitmap { Rect }
import ./cuts { CutKind }
import ./layer { Length }

pub data Style {
  // The least blank space between a symbol and anything else, except a callout's leader.
  gap: Length = 2,
  line_width: Length = 1,

  // Letters are 7 pixels high, times this.
  text_scale: Length = 1,
}

internal fn Style.fault_width(self) -> Int { CutKind.fault.weight * @line_width }

// What a leader's pen covers, and what a dot does, when their middles are at a pixel.
internal fn Style.pen_at(self, x: Int, y: Int) -> Rect {
  Rect { x: x - @line_width / 2, y: y - @line_width / 2, width: @line_width, height: @line_width }
}

internal fn Style.dot_at(self, x: Int, y: Int) -> Rect {
  Rect { x, y, width: 1, height: 1 }.grown(@line_width)
}

// A dot just clears the end of a layer when it's this far along.
internal fn Style.dot_inset(self) -> Int { @line_width + 1 }

// The blank between a leader and a symbol.
internal fn Style.leader_gap(self) -> Size { min(@line_width, @gap) }

// The blank between two callouts. It's enough to keep two leaders apart when they slant.
internal fn Style.leeway(self) -> Int { @line_width + 1 }

// The blank around a tag.
internal fn Style.clearance(self) -> Int { max(@gap, max(3 * @text_scale, 2 * @line_width + 1)) }

// A leader that reaches the margin goes on at least this far to its tag.
internal fn Style.least_tail(self) -> Int { 2 * @clearance() }
