// Whether a callout's dot can be seen among the lines and cuts.

import ./cuts { Cut, Cuts }
import ./drafting { Underlay, lines_of_cuts }
import ./layer { Layer }
import ./pebbles { Callout, draw }
import ./pictures { ink_of, plotted }
import ./plain { box }
import ./reading { flaws_in }
import ./scenes { borehole, cut, made_of }
import ./sheet { Style }
import ./symbol { Symbol }

// Returns each callout, and whether its dot has ink where the lines and cuts leave a blank.
fn dots_in(
  width: Int,
  height: Int,
  layers: [Layer],
  line_width: Int,
  cuts: List<Cut> = [],
) -> List<(Callout, Bool)> {
  drawing = draw(width, height, layers, Style { line_width }, Cuts.new(cuts))
  var lines = Underlay.of(layers, drawing.fills, width, height, line_width).lines
  lines.paint(lines_of_cuts(cuts, width, height, line_width), 0, 0)
  drawing.callouts.map(callout => {
    (left, top, side) = (callout.x - line_width, callout.y - line_width, 2 * line_width + 1)
    own = plotted(side, side, (x, y) => {
      drawing.section.get(left + x, top + y) and not lines.get(left + x, top + y)
    })

    (callout, not ink_of(own).is_empty())
  })
}

fn expect_plain_dots(width: Int, depths: [Int], line_width: Int, count: Int) {
  (height, log) = (depths[depths.size - 1], borehole(width, depths))
  expect dots_in(width, height, log, line_width).map(dot => dot.1) == List.filled(count, true)
  expect flaws_in(width, height, log, Style { line_width }) == []
}

test "the dot of thin topsoil stands out from the section's top line" {
  var log = borehole(100, [0, 2, 100])
  for edit bed in log {
    for edit point in bed.outline {
      if point.y == 2.0 { point.y = 1.5 }
    }
  }

  expect dots_in(100, 100, log, 1) is [(_, true)]
  expect flaws_in(100, 100, log) == []
}

test "the dots of two beds that are all line stand out, above them and below" {
  expect_plain_dots(100, [0, 40, 41, 42, 100], line_width: 1, count: 2)
  expect_plain_dots(200, [0, 80, 84, 88, 200], line_width: 4, count: 2)
}

test "the callouts of beds inside a solid band are hidden, and those at its faces aren't" {
  dots = dots_in(100, 100, borehole(100, [0, 40, 41, 42, 43, 44, 45, 100]), 1)
  expect dots.map(dot => dot.1) == [true, false, false, false, true]
  expect dots.map(dot => dot.0.is_hidden) == [false, true, true, true, false]
}

test "the dot of a gouge stands out from its fault, and its leader leaves sideways" {
  (left, right, line_width) = each((98, 102, 1), (92, 108, 4))
  layers = [
    made_of("Clay", box(0, 0, left, 200), Symbol.clay()),
    made_of("Gouge", box(left, 0, right, 200), Symbol.gravel()).with_code("FG"),
    made_of("Sand", box(right, 0, 200, 200), Symbol.sand()),
  ]

  cuts = [cut(:fault, [(100, 0), (100, 200)])]
  [(callout, stands_out)] = dots_in(200, 200, layers, line_width, cuts) else panic("one callout")
  expect stands_out and callout.legs[0].height == line_width
  expect flaws_in(200, 200, layers, Style { line_width }, cuts) == []
}
