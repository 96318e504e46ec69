// Says where a callout's dot stands out from the lines and cuts. There are two rules for that.
//
// `shows_dot` judges one place, and has the last word on whether a dot is lost. It's too slow to
// ask about every pixel of a layer, so `poor_places_in` sifts those a word at a time, to say where
// a lost dot shouldn't be moved to. They differ in two ways:
// - Only `shows_dot` knows that a dot is cut away in a symbol's gap, so it still judges each place
//   that passes the sift.
// - Only `shows_dot` counts the paper that can be added past a layer's end, at the section's edge.
//   A dot that reaches onto that does show, but it looks like a blot, so none is moved there.

import ./bitmap { Bitmap, Pixel, Rect }
import ./obstacles { is_far_from, is_within_gap }
import ./sheet { Sheet }
import ./style { Style }

// Says whether a dot here would have any ink of its own, where the sheet has none.
pub fn shows_dot(sheet: Sheet, x: Int, y: Int, style: Style) -> Bool {
  claim if result { has_room_for_dot(sheet, x, y, style) }

  dot = style.dot_at(x, y)
  for row in max(dot.y, 0)..dot.bottom() {
    for column in max(dot.x, 0)..dot.right() {
      pixel = Rect { x: column, y: row, width: 1, height: 1 }
      if not sheet.ink.get(column, row) and not is_within_gap(sheet.bodies, pixel, style.gap) {
        return true
      }
    }
  }

  false
}

// The picture can grow to the right and downward, but not the other ways.
internal spec fn has_room_for_dot(sheet: Sheet, x: Int, y: Int, style: Style) -> Bool {
  any pixel: Pixel {
    style.dot_at(x, y).has(pixel)
      and pixel.x >= 0
      and pixel.y >= 0
      and is_far_from(sheet.bodies, pixel, style.gap)
      and not sheet.ink.has(pixel)
  }
}

// Returns the pixels of an area on which a dot would cover no blank. Past the section's edge, it
// only counts the blank that's beside the layer. `is_tall` says which way the layer runs.
pub fn poor_places_in(area: Rect, is_tall: Bool, ink: Bitmap, line_width: Int) -> Bitmap {
  around = area.grown(line_width)
  (right, bottom) = if is_tall {
    (around.right(), Int(ink.height))
  } else {
    (Int(ink.width), around.bottom())
  }

  var blank = Bitmap.new(around.width, around.height), solid = copy blank
  blank.fill(Rect { x: -around.x, y: -around.y, width: right, height: bottom })
  blank.erase(ink.cropped(around), 0, 0)
  solid.fill(Rect { ..around, x: 0, y: 0 })
  solid.erase(blank, 0, 0)
  for _ in 0..line_width { solid = solid.shrunk() }
  solid.cropped(Rect { ..area, x: line_width, y: line_width })
}
