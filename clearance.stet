// What it means for a symbol to be whole and to touch nothing, in the words that the claims use.

import ./bitmap { Pixel }
import ./symbol { Sprite }

// Says that two pixels are less than `gap` + 1 apart, center to center. With any gap, that includes
// a pixel itself and its eight neighbors.
internal spec fn is_near(a: Pixel, b: Pixel, gap: Int) -> Bool {
  opaque

  claim if gap >= 0 and a == b { result }
  claim if gap >= 1 and (a.x - b.x).abs() <= 1 and (a.y - b.y).abs() <= 1 { result }
  claim if gap >= 0 and result { -gap <= b.x - a.x <= gap and -gap <= b.y - a.y <= gap }

  (b.x - a.x) * (b.x - a.x) + (b.y - a.y) * (b.y - a.y) < (gap + 1) * (gap + 1)
}

// Says that a sprite has ink at this offset from its center.
internal spec fn has_offset(sprite: Sprite, offset: Pixel) -> Bool {
  sprite.ink.has_at(-sprite.center_x, -sprite.center_y, offset)
}

// Says that a halo has every pixel that's near a sprite's ink, when their centers are together.
internal spec fn is_halo_of(halo: Sprite, sprite: Sprite, gap: Int) -> Bool {
  opaque
  every own: Pixel {
    every pixel: Pixel {
      if has_offset(sprite, own) and is_near(own, pixel, gap) { has_offset(halo, pixel) }
    }
  }
}

internal proof fn near_when_moved(a: Pixel, b: Pixel, x: Int, y: Int, gap: Int) {
  claim is_near(a.from(x, y), b.from(x, y), gap) == is_near(a, b, gap)
}

proof fn near_with_wider_gap(a: Pixel, b: Pixel, gap: Int, wider: Int) {
  require 0 <= gap <= wider
  claim if is_near(a, b, gap) { is_near(a, b, wider) }
}

internal proof fn wider_halo_will_do(halo: Sprite, sprite: Sprite, margin: Int) {
  require is_halo_of(halo, sprite, margin)
  claim every gap in 0..=margin { is_halo_of(halo, sprite, gap) }

  prove every gap in 0..=margin {
    every own: Pixel {
      every pixel: Pixel {
        if is_near(own, pixel, gap) { is_near(own, pixel, margin) }
      }
    }
  } by {
    near_with_wider_gap(own, pixel, gap, margin)
  }
}
