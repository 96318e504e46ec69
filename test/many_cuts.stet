// Draws an A0 sheet at 300 dpi of dipping beds among faults, and checks that no mark is bent.

import pebbles { Cut, Cuts, Layer, Point, Portion, Symbol }

const width = 14_043
const height = 9_933
const fault_count = 20

// Each bed dips at 21 degrees, and has a vertex every 5 pixels.
fn boundary(at: Int) -> List<Point> {
  List.filled_by(width / 5 + 2, step => Point {
    x: F64(5 * step),
    y: F64(400 * at + 2 * step - 5600),
  })
}

fn main() -> u8 {
  layers = List.filled_by(39, at => {
    outline = boundary(at) + boundary(at + 1).reversed()
    Layer { name: "Bed {at}", outline, mix: [Portion { symbol: Symbol.clay() }], seed: at }
  })

  surfaces = List.filled_by(20, at => Cut { kind: :erosion, points: boundary(2 * at) })

  // They keep off the corners, where a piece would have nothing to steer it.
  faults = List.filled_by(fault_count, at => {
    x = F64(600 + at * 600)
    Cut { kind: :fault, points: [Point { x: x + 2000.0, y: 0.0 }, Point { x, y: F64(height) }] }
  })

  var (marks, wrong) = (0, 0)
  for fill in pebbles.draw(width, height, layers, cuts: Cuts.new(surfaces + faults)).fills {
    :symbols(lists) = fill else continue
    marks += lists[0].size
    wrong += lists[0].count(mark => mark.pose.degrees != 21 or mark.pose.sag != 0)
  }

  Console.print("{wrong} of {marks} marks aren't straight at 21 degrees")
  if wrong == 0 and marks > 700_000 { 0 } else { 1 }
}
