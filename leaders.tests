// How much of a leader shows among the symbols that it passes.

import ./drafting { Underlay, marks_of }
import ./layer { Layer }
import ./pebbles { draw }
import ./pictures { ink_of }
import ./plain { box }
import ./reading { callouts_of }
import ./scenes { made_of, magnified }
import ./sheet { Style }
import ./symbol { Symbol }

// Returns sand that's 300 square with a thin lens in its middle, all `scale` times as large.
fn buried_lens(scale: Int) -> List<Layer> {
  lens = box(130 * scale, 147 * scale, 170 * scale, 153 * scale)
  sand = made_of("Sand", box(0, 0, 300 * scale, 300 * scale), magnified(Symbol.sand(), scale))
  [
    Layer { ..sand, holes: [lens], spacing: 8 * scale },
    Layer { ..made_of("Lens", lens, magnified(Symbol.gravel(), scale)), spacing: 8 * scale },
  ]
}

test "most of a leader shows through sand with a wide gap, on a screen and in print" {
  (scale, gap) = each((1, 4), (1, 8), (3, 12))
  (layers, side) = (buried_lens(scale), 300 * scale)
  drawing = draw(side, side, layers, Style { gap, line_width: scale, text_scale: scale })
  [callout] = callouts_of(drawing) else panic("one callout")
  expect callout.letters == "A" and not callout.is_crowded and callout.tag.y > side

  Underlay { lines, symbols, .. } = Underlay.of(layers, drawing.fills, side, side, scale)
  way = List.filled_by(side - callout.y, step => callout.y + step)
  shown = way.count(y => drawing.section.get(callout.x, y) and not symbols.get(callout.x, y))
  expect 2 * shown >= way.size

  // There's a line width of blank between each grain and the leader.
  for (x, y) in ink_of(drawing.section) {
    if symbols.get(x, y) or lines.get(x, y) { continue }
    for near_y in y - scale..=y + scale {
      for near_x in x - scale..=x + scale {
        expect not symbols.get(near_x, near_y)
          or (near_x - x).pow(2) + (near_y - y).pow(2) >= (scale + 1).pow(2)
      }
    }
  }
}

test "no grain makes way for a leader" {
  // How many grains there have always been, and the sums of their positions.
  (gap, grains) = each((4, (885, 132_804, 133_613)), (8, (442, 66_354, 65_430)))
  marks = marks_of(draw(300, 300, buried_lens(1), Style { gap }).fills[0])[0]
  expect (marks.size, marks.sum(mark => mark.x), marks.sum(mark => mark.y)) == grains
}
