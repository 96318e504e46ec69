// Fills an A0 sheet at 300 dpi with thin beds, and checks that each has a callout of its own.

import pebbles { Layer, Point, Portion, Rect, Symbol }

const width = 14_043
const thickness = 9
const layer_count = 1103

fn main() -> u8 {
  layers = List.filled_by(layer_count, at => {
    (top, base) = (at * thickness, (at + 1) * thickness)
    corners = [(0, top), (width, top), (width, base), (0, base)]
    outline = corners.map(((x, y)) => Point { x: F64(x), y: F64(y) })
    Layer { name: "Bed {at}", outline, mix: [Portion { symbol: Symbol.gravel() }] }
  })

  var tags = List<Rect>()
  for at, fill in pebbles.draw(width, layer_count * thickness, layers).fills {
    if fill is :callout(callout)
        and not callout.is_crowded
        and at * thickness < callout.y < (at + 1) * thickness
        and tags.all(other => are_apart(other, callout.tag)) {
      tags.push(callout.tag)
    }
  }

  Console.print("{tags.size} of {layer_count} beds have a callout of their own")
  if tags.size == layer_count { 0 } else { 1 }
}

fn are_apart(a: Rect, b: Rect) -> Bool {
  a.right() < b.x or b.right() < a.x or a.bottom() < b.y or b.bottom() < a.y
}
