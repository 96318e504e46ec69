// Helpers that make and read pictures a pixel at a time, for tests.

import random
import ./bitmap { Bitmap, Rect }

// Wide enough for three words.
pub type Width = Int where 0 <= it <= 140
pub type Height = Int where 0 <= it <= 9

// Returns a bitmap in which about `density` pixels in 255 are ink.
pub fn speckled(width: Int, height: Int, density: u8, seed: Int) -> Bitmap {
  var rng = random.new(seed), picture = Bitmap.new(width, height)
  for y in 0..height {
    for x in 0..width {
      if rng.below(255) < density { picture.set(x, y) }
    }
  }

  picture
}

// Returns the position of each pixel of ink.
pub fn ink_of(picture: Bitmap) -> List<(Int, Int)> {
  var found = List<(Int, Int)>()
  for y in 0..picture.height {
    for x in 0..picture.width {
      if picture.get(x, y) { found.push((x, y)) }
    }
  }

  found
}

// Builds a bitmap a pixel at a time.
pub fn plotted(width: Int, height: Int, is_ink: fn(Int, Int) -> Bool) -> Bitmap {
  var picture = Bitmap.new(width, height)
  for y in 0..height {
    for x in 0..width {
      if is_ink(x, y) { picture.set(x, y) }
    }
  }

  picture
}

pub fn excerpt(picture: Bitmap, area: Rect) -> Bitmap {
  plotted(area.width, area.height, (x, y) => picture.get(area.x + x, area.y + y))
}

// Says whether `part` is somewhere in the picture, with no extra ink in its box.
pub fn shows(picture: Bitmap, part: Bitmap) -> Bool {
  var blank = speckled(part.width, part.height, 255, 0)
  blank.erase(part, 0, 0)
  picture.height.any_below(
    y => picture.width.any_below(
      x => picture.holds(part, x, y) and not picture.overlaps(blank, x, y)
    )
  )
}

// Splits the ink into groups of pixels that touch, side to side or else even at a corner.
pub fn pieces_of(picture: Bitmap, joins_corners: Bool = true) -> List<List<(Int, Int)>> {
  var seen = Bitmap.new(picture.width, picture.height), pieces = List<List<(Int, Int)>>()
  for (x, y) in ink_of(picture) {
    if seen.get(x, y) { continue }
    seen.set(x, y)
    var piece: List<(Int, Int)> = [(x, y)], done = 0
    while done < piece.size {
      (px, py) = piece[done]
      done += 1
      for ny in py - 1..=py + 1 {
        for nx in px - 1..=px + 1 {
          if nx != px and ny != py and not joins_corners { continue }
          if not picture.get(nx, ny) or seen.get(nx, ny) { continue }
          seen.set(nx, ny)
          piece.push((nx, ny))
        }
      }
    }

    pieces.push(piece)
  }

  pieces
}
