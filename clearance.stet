// What it means for a symbol to be whole and to touch nothing, in the words that the claims use.

import ./bitmap { Bitmap, Pixel }
import ./symbol { Sprite }

// Says that two pixels are less than `gap` + 1 apart, center to center. With any gap, that includes
// a pixel itself and its eight neighbors.
internal spec fn is_near(a: Pixel, b: Pixel, gap: Int) -> Bool {
  opaque

  claim if gap >= 0 and a == b { result }
  claim if gap >= 1 and (a.x - b.x).abs() <= 1 and (a.y - b.y).abs() <= 1 { result }
  claim if gap >= 0 and result { -gap <= b.x - a.x <= gap and -gap <= b.y - a.y <= gap }

  (b.x - a.x) * (b.x - a.x) + (b.y - a.y) * (b.y - a.y) < (gap + 1) * (gap + 1)
}

// Says that a sprite has ink at this offset from its center.
internal spec fn has_offset(sprite: Sprite, offset: Pixel) -> Bool {
  sprite.ink.has_at(-sprite.center_x, -sprite.center_y, offset)
}

// Says that a halo has every pixel that's near a sprite's ink, when their centers are together.
internal spec fn is_halo_of(halo: Sprite, sprite: Sprite, gap: Int) -> Bool {
  opaque
  every own: Pixel {
    every pixel: Pixel {
      if has_offset(sprite, own) and is_near(own, pixel, gap) { has_offset(halo, pixel) }
    }
  }
}

// A sprite with its center at (x, y).
internal spec data Figure { sprite: Sprite?, x: Int, y: Int }

internal spec fn Figure.has(self, pixel: Pixel) -> Bool {
  @sprite is some(sprite) and has_offset(sprite, pixel.from(@x, @y))
}

// Returns the same figure, counted from a corner at (x, y).
internal spec fn Figure.from(self, x: Int, y: Int) -> Figure {
  Figure { ..self, x: @x - x, y: @y - y }
}

// Says that a pixel is in the figure, or within the gap of it.
internal spec fn Figure.reaches(self, pixel: Pixel, gap: Int) -> Bool {
  opaque

  claim if gap >= 0 and @has(pixel) { result }

  any own: Pixel { @has(own) and is_near(own, pixel, gap) }
}

// Says that the picture has all of the figure, and no other ink within the gap.
internal spec fn Figure.is_clear_in(self, picture: Bitmap, gap: Int) -> Bool {
  @sprite is not none and every pixel: Pixel {
    if @reaches(pixel, gap) { picture.has(pixel) == @has(pixel) }
  }
}

// Says that the figure and its gap are all on the ink of a mask.
internal spec fn Figure.is_within(self, mask: Bitmap, gap: Int) -> Bool {
  every pixel: Pixel {
    if @reaches(pixel, gap) { mask.has(pixel) }
  }
}

// Says that no pixel of the other figure is in this one, or within the gap of it.
internal spec fn Figure.is_apart_from(self, other: Figure, gap: Int) -> Bool {
  opaque
  every pixel: Pixel {
    if other.has(pixel) { not @reaches(pixel, gap) }
  }
}

internal proof fn reach_when_moved(figure: Figure, x: Int, y: Int, gap: Int) {
  claim every pixel: Pixel { figure.from(x, y).has(pixel.from(x, y)) == figure.has(pixel) }
  claim every pixel: Pixel {
    if figure.reaches(pixel, gap) { figure.from(x, y).reaches(pixel.from(x, y), gap) }
  }
}

internal proof fn narrower_gap_reaches_less(figure: Figure, narrow: Int, wide: Int) {
  require 0 <= narrow <= wide
  claim every pixel: Pixel {
    if figure.reaches(pixel, narrow) { figure.reaches(pixel, wide) }
  }
}

internal proof fn apart_when_moved(a: Figure, b: Figure, x: Int, y: Int, gap: Int) {
  require a.from(x, y).is_apart_from(b.from(x, y), gap)
  claim a.is_apart_from(b, gap)

  reach_when_moved(a, x, y, gap)
}

internal proof fn apart_both_ways(a: Figure, b: Figure, gap: Int) {
  require a.is_apart_from(b, gap)
  claim b.is_apart_from(a, gap)
}

internal proof fn halo_has_reach(halo: Sprite, sprite: Sprite, x: Int, y: Int, gap: Int) {
  require is_halo_of(halo, sprite, gap)
  claim every pixel: Pixel {
    if Figure { sprite, x, y }.reaches(pixel, gap) {
      halo.ink.has_at(x - halo.center_x, y - halo.center_y, pixel)
    }
  }

  prove every own: Pixel {
    every pixel: Pixel {
      if Figure { sprite, x, y }.has(own) and is_near(own, pixel, gap) {
        has_offset(halo, pixel.from(x, y))
      }
    }
  } by {
    near_when_moved(own, pixel, x, y, gap)
  }
}

internal proof fn near_when_moved(a: Pixel, b: Pixel, x: Int, y: Int, gap: Int) {
  claim is_near(a.from(x, y), b.from(x, y), gap) == is_near(a, b, gap)
}

internal proof fn wider_halo_will_do(halo: Sprite, sprite: Sprite, padding: Int) {
  require is_halo_of(halo, sprite, padding)
  claim every gap in 0..=padding { is_halo_of(halo, sprite, gap) }
}
