// Says where the symbols keep a callout from being drawn.

import ./bitmap { Bitmap, Pixel, Rect }
import ./clearance { is_near }
import ./route { Leg }
import ./sheet { Sheet }
import ./stamps { halo_reach }
import ./style { Style }

// Says whether a leader would have to leave any of the area blank, for a symbol or its hollows.
pub fn breaks_leader(sheet: Sheet, area: Rect, style: Style) -> Bool {
  claim result or every pixel: Pixel {
    if area.has(pixel) { is_far_from(sheet.symbols, pixel, style.leader_gap()) }
  }

  sheet.bodies.has_ink_in(area) or is_within_gap(sheet.symbols, area, style.leader_gap())
}

// Says whether less than half of a leader's length would show at its full width, for the symbols
// and these tags. Its tail is in the margin, where it all shows.
pub fn is_mostly_hidden(
  legs: [Leg],
  tail_length: Int,
  tags: [Rect],
  sheet: Sheet,
  style: Style,
) -> Bool {
  var may_hide = (legs.sum(leg => leg.length) + tail_length) / 2
  for leg in legs {
    for length in 0..leg.length {
      slice = Leg { ..leg, length }.slice(0, style)
      if breaks_leader(sheet, slice, style) or slice.meets_any(tags) { may_hide -= 1 }
      if may_hide < 0 { return true }
    }
  }

  false
}

// Says that a pixel is more than the gap from all of the ink.
internal spec fn is_far_from(ink: Bitmap, pixel: Pixel, gap: Int) -> Bool {
  opaque
  every own: Pixel { not (ink.has(own) and is_near(own, pixel, gap)) }
}

// Says whether any of the area is within the gap of some ink.
pub fn is_within_gap(ink: Bitmap, area: Rect, gap: Size) -> Bool {
  claim result or every pixel: Pixel {
    if area.has(pixel) { is_far_from(ink, pixel, gap) }
  }

  claim if result and area.width == 1 and area.height == 1 {
    not is_far_from(ink, Pixel { x: area.x, y: area.y }, gap)
  }

  if not ink.has_ink_in(area.grown(gap)) { return false }
  for y in area.y - gap..area.bottom() + gap {
    invariant every own: Pixel {
      every pixel: Pixel {
        not (ink.has(own) and area.has(pixel) and is_near(pixel, own, gap) and own.y < y)
      }
    }

    // The area's nearest row reaches furthest.
    nearest = max(area.y, min(y, area.bottom() - 1))
    reach = halo_reach(gap, y - nearest)
    prove every own: Pixel {
      every pixel: Pixel {
        if area.has(pixel) and own.y == y and is_near(pixel, own, gap) {
          is_near(Pixel { ..pixel, y: nearest }, own, gap)
        }
      }
    }

    if ink.has_ink_in(Rect { x: area.x - reach, y, width: area.width + 2 * reach, height: 1 }) {
      return true
    }
  }

  false
}
