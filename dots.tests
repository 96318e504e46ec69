// Whether a callout's dot can be seen among the lines and cuts.

import random
import ./bitmap { Rect }
import ./cuts { Cut, CutKind }
import ./drafting { Underlay, lines_of }
import ./pebbles { Callout }
import ./pictures { ink_of, plotted }
import ./plain { between, box, ring }
import ./ranges { UpToFour }
import ./reading { flaws_in, unexcused_flaws }
import ./region { Point }
import ./scenes { Scene, borehole, cut, made_of }
import ./style { Style }
import ./symbol { Symbol }

// Returns each callout, and whether its dot has ink where the lines and cuts leave a blank.
fn dots_in(scene: Scene) -> List<(Callout, Bool)> {
  (drawing, line_width) = (scene.draw(), Int(scene.style.line_width))
  lines = Underlay.of(scene, drawing.fills).lines
  drawing.callouts.map(callout => {
    (left, top, side) = (callout.x - line_width, callout.y - line_width, 2 * line_width + 1)
    own = plotted(side, side, (x, y) => {
      drawing.section.get(left + x, top + y) and not lines.get(left + x, top + y)
    })

    (callout, not ink_of(own).is_empty())
  })
}

fn expect_plain_dots(width: Int, depths: [Int], line_width: Int, count: Int) {
  scene = Scene(width, depths[depths.size - 1], borehole(width, depths), Style { line_width })
  expect dots_in(scene).map(dot => dot.1) == List.filled(count, true)
  expect flaws_in(scene) == []
}

test "the dot of thin topsoil stands out from the section's top line" {
  var log = borehole(100, [0, 2, 100])
  for edit bed in log {
    for edit point in bed.outline {
      if point.y == 2.0 { point.y = 1.5 }
    }
  }

  scene = Scene(100, 100, log)
  expect dots_in(scene) is [(_, true)]
  expect flaws_in(scene) == []
}

test "the dots of two beds that are all line stand out, above them and below" {
  expect_plain_dots(100, [0, 40, 41, 42, 100], line_width: 1, count: 2)
  expect_plain_dots(200, [0, 80, 84, 88, 200], line_width: 4, count: 2)
}

test "the callouts of beds inside a solid band are hidden, and those at its faces aren't" {
  dots = dots_in(Scene(100, 100, borehole(100, [0, 40, 41, 42, 43, 44, 45, 100])))
  expect dots.map(dot => dot.1) == [true, false, false, false, true]
  expect dots.map(dot => dot.0.is_hidden) == [false, true, true, true, false]
}

test "a dot that only shows at its bed's end goes there, even if another callout came first" {
  scene = Scene(160, 100, borehole(100, [0, 40, 41, 42, 43, 100]))
  expect dots_in(scene).map(dot => dot.1) == [true, true, true]
  expect flaws_in(scene) == []

  // Here the top bed's leader would leave by that end. There's only room for one dot on it.
  dots = dots_in(Scene(160, 100, borehole(100, [0, 40, 41, 42, 43, 44, 45, 100])))
  expect dots.count(dot => dot.1) == 3 and dots.all(dot => dot.0.is_hidden != dot.1)
}

test "the dot of a gouge stands out from its fault, and its leader leaves sideways" {
  (left, right, line_width) = each((98, 102, 1), (92, 108, 4))
  layers = [
    made_of("Clay", box(0, 0, left, 200), Symbol.clay()),
    made_of("Gouge", box(left, 0, right, 200), Symbol.gravel()).with_code("FG"),
    made_of("Sand", box(right, 0, 200, 200), Symbol.sand()),
  ]

  scene = Scene(200, 200, layers, Style { line_width }, [cut(:fault, [(100, 0), (100, 200)])])
  [(callout, stands_out)] = dots_in(scene) else panic("one callout")
  expect stands_out and callout.legs[0].height == line_width
  expect flaws_in(scene) == []
}

// Returns a stack of beds, of which most are all line or nearly, and
// some cuts that run along those. It may dip, start at the top, have paper beside it, or be on its
// side.
fn random_band(edit rng: random.Rng, line_width: Int) -> Scene {
  (width, slope) = ([100, 70][rng.below(2)], [0.0, rng.float() * 0.4][rng.below(2)])
  var depths: List<F64> = [0.0], depth = [0.0, 30.0][rng.below(2)]
  for _ in 0..2 + rng.below(5) {
    if depth > 0.0 { depths.push(depth) }
    depth += F64(line_width) * [1.0, 0.5 + rng.float() * 2.0, 4.0][rng.below(3)]
  }

  depths.push(depth + 40.0)
  layers = List.filled_by(depths.size - 1, at => {
    outline = between(width, width, x => depths[at] + x * slope, x => depths[at + 1] + x * slope)
    made_of("Bed {at}", outline, Symbol.gravel())
  })

  cuts = List.filled_by(rng.below(3), _ => {
    (points, shift) = (layers[rng.below(layers.size)].outline[..2], F64(rng.below(3) * line_width))
    Cut {
      kind: CutKind.all[rng.below(3)],
      points: points.map(point => Point { ..point, y: point.y + shift }),
    }
  })

  Scene(100, 100, layers, Style { line_width }, cuts).turned(is_on_its_side: rng.chance(0.5))
}

test "among any thin beds and cuts, a dot stands out if it can, and is hidden if it doesn't" (
  seed: Int,
  line_width: UpToFour,
) {
  set_time_limit(120s)
  var rng = random.new(seed)
  scene = random_band(edit rng, line_width)
  drawing = scene.draw()
  expect unexcused_flaws(scene, drawing) == []

  lines = Underlay.of(scene, drawing.fills).lines
  blank = plotted(100, 100, (x, y) => not lines.get(x, y))
  for (callout, stands_out) in dots_in(scene) {
    own = lines_of(scene.layers[callout.layer], scene)
    if stands_out or not own.has((callout.x, callout.y)) { continue }

    // No place on its lines would show it, unless another callout is in the way.
    places = own
      .map(((x, y)) => Rect { x, y, width: 1, height: 1 }.grown(line_width))
      .filter(dot => blank.has_ink_in(dot))
    taken = drawing.callouts.filter(other => other != callout).flat_map(other => {
      other.legs
        + [other.tag, Rect { x: other.x, y: other.y, width: 1, height: 1 }.grown(line_width)]
    })

    expect places.is_empty()
      or places.any(
        dot => taken.any(area => dot.grown(line_width + 1).intersection(area) is not none)
      )
  }
}

test "the dot of a gouge of any width stands out, and its leader leaves it sideways" {
  (line_width, lean) = (each(1, 2, 4), each(0, 30))
  (half, is_on_its_side) = (each(1..4) * line_width, each(false, true))
  layers = [(0, 60 - half), (60 - half, 60 + half), (60 + half, 120)].map(((left, right)) => {
    outline = ring([(left, 0), (right, 0), (right + lean, 120), (left + lean, 120)])
    made_of("Bed {left}", outline, Symbol.gravel())
  })

  scene = Scene(150, 150, layers, Style { line_width }, [cut(:fault, [(60, 0), (60 + lean, 120)])])
  for (callout, stands_out) in dots_in(scene.turned(is_on_its_side)) {
    expect stands_out and not callout.is_hidden and not callout.is_crowded
    leg = callout.legs[0]
    expect line_width == if is_on_its_side { leg.width } else { leg.height }
  }
}
