// Puts a price on how hard a callout is to read, in pixels of upright leader.

import ./anchors { Anchor }
import ./bitmap { Bitmap }
import ./board { Board }
import ./route { Heading, Leg, Route }

const broken_pixel_cost = 3
const poor_anchor_cost = 200
const crossing_cost = 1 << 40

// A level leader is easily taken for bedding, so its length counts for more.
fn cost_per_pixel(heading: Heading) -> Int {
  if heading.is_level { 3 } else { 1 }
}

fn length_cost(leg: Leg) -> Int { leg.length * cost_per_pixel(leg.heading) }

// Returns the least length at which a leg would use up the budget.
pub fn length_costing(budget: Int, heading: Heading) -> Int {
  budget.ceil_div(cost_per_pixel(heading))
}

// The prices of one callout's routes. Unless it `minds_pinches`, a pinched anchor is as good as
// any.
pub data Prices { board: read Board, tag: read Bitmap, minds_pinches: Bool }

// Returns the cost of the anchor, and of all but the last leg.
pub fn Prices.so_far(self, route: Route) -> Int {
  @of_anchor(route.anchor)
    + route.earlier.sum(leg => length_cost(leg) + @of_crossing(leg) + @of_gaps(leg))
}

fn Prices.of_anchor(self, anchor: Anchor) -> Int {
  flaws = Int(anchor.is_pinched and @minds_pinches) + Int(anchor.is_on_fault)
  flaws * poor_anchor_cost * @board.style.text_scale
}

pub fn Prices.of_last_length(self, route: Route) -> Int {
  if route.tag is none { @into_margin(route.leg) } else { length_cost(route.leg) }
}

// A leg that reaches the margin goes on a little further. It's no better for being very short.
pub fn Prices.into_margin(self, leg: Leg) -> Int {
  length_cost(Leg { ..leg, length: max(leg.length + @board.style.least_tail(), @tag.height) })
}

pub fn Prices.of_crossing(self, leg: Leg) -> Int {
  if @board.crossable(leg.heading).has_ink_in(leg.area(@board.style)) { crossing_cost } else { 0 }
}

// Estimates the cost of the parts of a leg that are in the gaps of symbols, where it's broken or
// hard to pick out. Each is longer than the stride, so none is missed.
pub fn Prices.of_gaps(self, leg: Leg) -> Int {
  Board { sheet, style, .. } = @board
  stride = 2 * style.gap
  var broken = 0
  for sample in 0..=leg.length / stride {
    slice = Leg { ..leg, length: sample * stride }.slice(0, style)
    if sheet.bodies.has_ink_in(slice.grown(style.gap)) { broken += stride }
  }

  broken * broken_pixel_cost
}
