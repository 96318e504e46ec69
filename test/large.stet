// Draws an A0 sheet at 300 dpi, and checks that every pixel of ink is accounted for.

import pebbles { Layer, Point, Portion, Symbol }

const width = 14_043
const height = 9_933
const layer_count = 43
const thickness = height / layer_count

fn main() -> u8 {
  mix: List<Portion> = [
    Portion { symbol: Symbol.gravel(), share: 20 },
    Portion { symbol: Symbol.sand(), share: 50 },
    Portion { symbol: Symbol.clay(), share: 30 },
  ]

  layers = List.filled_by(layer_count, at => {
    (top, base) = (at * thickness, (at + 1) * thickness)
    corners = [(0, top), (width, top), (width, base), (0, base)]
    outline = corners.map(((x, y)) => Point { x: F64(x), y: F64(y) })
    Layer { name: "Bed {at}", outline, mix, seed: at }
  })

  drawing = pebbles.draw(width, height, layers)

  // The level lines, and the two sides between them.
  var ink = (layer_count + 1) * width + 2 * (height - layer_count - 1)
  for at, fill in drawing.fills {
    :symbols(marks) = fill else {
      Log.line("layer {at} has no symbols")
      return 1
    }

    for portion, list in marks { ink += list.size * mix[portion].symbol.shape.ink_count() }
  }

  // A symbol that was clipped, or drawn over something else, would leave less.
  Console.print("{drawing.section.ink_count()} pixels of ink, and {ink} were expected")
  if drawing.section.ink_count() == ink { 0 } else { 1 }
}
