// How much of a leader shows among the symbols that it passes.

import random
import ./bitmap { Bitmap, Rect }
import ./drafting { Underlay, marks_of }
import ./layer { Layer }
import ./lettering { tag }
import ./pebbles { draw }
import ./pictures { excerpt, ink_of }
import ./plain { box, ring }
import ./ranges { UpToEight, UpToFour }
import ./reading { flaws_in, has_ink_near, unexcused_flaws }
import ./scenes { Scene, made_of, magnified, random_mix }
import ./style { Style }
import ./symbol { Symbol }

// Returns sand that's 300 square with a thin lens in its middle, all `scale` times as large.
fn buried_lens(scale: Int) -> List<Layer> {
  lens = box(130 * scale, 147 * scale, 170 * scale, 153 * scale)
  sand = made_of("Sand", box(0, 0, 300 * scale, 300 * scale), magnified(Symbol.sand(), scale))
  [
    Layer { ..sand, holes: [lens], spacing: 8 * scale },
    Layer { ..made_of("Lens", lens, magnified(Symbol.gravel(), scale)), spacing: 8 * scale },
  ]
}

test "most of a leader shows through sand with a wide gap, on a screen and in print" {
  (scale, gap) = each((1, 4), (1, 8), (3, 12))
  side = 300 * scale
  scene = Scene(side, side, buried_lens(scale), Style { gap, line_width: scale, text_scale: scale })
  drawing = scene.draw()
  [callout] = drawing.callouts else panic("one callout")
  expect callout.letters == "A"
    and not (callout.is_crowded or callout.is_hidden)
    and callout.tag.y > side

  Underlay { lines, symbols, .. } = Underlay.of(scene, drawing.fills)
  way = List.filled_by(side - callout.y, step => callout.y + step)
  shown = way.count(y => drawing.section.get(callout.x, y) and not symbols.get(callout.x, y))
  expect 2 * shown >= way.size

  // There's a line width of blank between each grain and the leader.
  for (x, y) in ink_of(drawing.section) {
    expect symbols.get(x, y) or lines.get(x, y) or not has_ink_near(symbols, x, y, scale)
  }
}

test "no grain makes way for a leader" {
  // How many grains there have always been, and the sums of their positions.
  (gap, grains) = each((4, (885, 132_804, 133_613)), (8, (442, 66_354, 65_430)))
  marks = marks_of(draw(300, 300, buried_lens(1), Style { gap }).fills[0])[0]
  expect (marks.size, marks.sum(mark => mark.x), marks.sum(mark => mark.y)) == grains
}

test "a callout says that it's hidden if the symbols leave no way for its leader" {
  lens = box(430, 447, 470, 453)
  dust = made_of("Dust", box(0, 0, 900, 900), Symbol.new("Dust", Bitmap.from_art("#")))
  layers = [Layer { ..dust, holes: [lens], spacing: 1 }, made_of("Lens", lens, Symbol.gravel())]
  drawing = draw(900, 900, layers, Style { gap: 1 })
  [callout] = drawing.callouts else panic("one callout")
  expect callout.is_hidden and not callout.is_crowded
  expect excerpt(drawing.section, callout.tag) == tag("A", 1)
}

test "a leader bends if symbols would hide it on every straight way out" {
  // The lens is in a passage through the dust, which runs to the left and then down.
  lens = box(100, 47, 140, 53)
  passage = ring([(0, 20), (160, 20), (160, 80), (40, 80), (40, 400), (0, 400)])
  dust = made_of("Dust", box(0, 0, 400, 400), Symbol.new("Dust", Bitmap.from_art("#")))
  layers = [
    Layer { ..dust, holes: [passage], spacing: 1 },
    Layer { ..made_of("Sand", passage, Symbol.sand()), holes: [lens] },
    made_of("Lens", lens, Symbol.gravel()),
  ]

  scene = Scene(400, 400, layers, Style { gap: 1 })
  expect flaws_in(scene) == []
  expect scene.draw().callouts[0].legs.size > 1
}

test "half of a leader shows among any symbols, unless it can't and the callout says so" (
  seed: Int,
  gap: UpToEight,
  line_width: UpToFour,
  spacing: UpToEight,
) {
  set_time_limit(120s)
  var rng = random.new(seed)
  (left, top, side) = (10 + rng.below(80), 10 + rng.below(80), 160)
  lens = box(left, top, left + 5 + rng.below(40), top + 6)
  mix = random_mix(edit rng)
  layers = [
    Layer { name: "Host", outline: box(0, 0, side, side), holes: [lens], mix, spacing },
    made_of("Lens", lens, Symbol.gravel()),
  ]

  scene = Scene(side, side, layers, Style { gap, line_width })
  drawing = scene.draw()
  expect unexcused_flaws(scene, drawing) == []

  // It mustn't give up while half of the way straight down from its dot is well clear of the
  // symbols.
  bodies = Underlay.of(scene, drawing.fills).bodies
  for callout in drawing.callouts.filter(callout => callout.is_hidden) {
    down = List.filled_by(side - callout.y, step => {
      Rect { x: callout.x - line_width / 2, y: callout.y + step, width: line_width, height: 1 }
    })

    broken = down.count(slice => bodies.has_ink_in(slice.grown(min(line_width, gap))))
    expect 2 * broken > down.size or callout.is_crowded
  }
}
