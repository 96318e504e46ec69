// Finds places for one symbol at a time, spread evenly over what's still free in a layer.

import random
import ./bedding { Bedding }
import ./bitmap { Bitmap, Rect }
import ./stamps { Margin, Stamps }
import ./symbol { Pose }

// One symbol in the picture. (x, y) is the pixel that its sprite's center is on.
pub data Mark { x: Int, y: Int, pose: Pose }

// A layer that's being filled. `free` has the pixels of its room that no symbol's body covers.
pub data Ground { free: Bitmap, ink: Bitmap, bedding: read Bedding, rng: random.Rng }

pub fn Ground.new(room: Bitmap, bedding: Bedding, seed: Int) -> Ground {
  Ground { free: room, ink: Bitmap.new(room.width, room.height), bedding, rng: random.new(seed) }
}

// Draws `count` of a symbol, or fewer if there's no place left for another.
pub fn Ground.place(edit self, edit stamps: Stamps, count: Int) -> List<Mark> {
  var marks = List<Mark>()
  marks.reserve(count)

  // Guessing is quick and looks best, so it goes on for as long as it finds most of the places.
  while marks.size < count {
    missing = count - marks.size
    @guess(edit stamps, missing, edit marks)
    if (count - marks.size) * 2 > missing { break }
  }

  if marks.size < count { @search(edit stamps, count, edit marks) }
  marks
}

// How many places are tried in a cell with each margin, before going on to the next.
table tries(margin: Margin) -> Int {
  :roomy => 10
  :snug  => 12
  :least => 8
}

// Splits the free ground into `count` cells of equal area, and tries to put one symbol in each.
fn Ground.guess(edit self, edit stamps: Stamps, count: Int, edit marks: List<Mark>) {
  // Cells have the shape of the symbol's halo, since long marks in square cells gather in stacks.
  halo = stamps.roomy_extent(@bedding)
  cell_area = @free.ink_count() / count
  cell_height = (cell_area * halo.height / halo.width).isqrt()
  side = max(min(cell_height, cell_area.isqrt()) / 2, 1)
  squares = @sample_squares(side, max(cell_height / side, 1))
  var start = 0
  for cell in 1..=count {
    end = squares.size.mul_div(cell, count, :floor) else panic("it's at most the size")
    if start < end and @guess_in(edit stamps, squares[start..end], side) is some(mark) {
      marks.push(mark)
    }

    start = end
  }
}

// A top left corner.
data Corner { x: u32, y: u32 }

// Returns squares of a grid, each with a chance that's the part of it that is free. They're in
// bands of `band_rows` rows, a column at a time, so that any few in a row make a compact cell.
fn Ground.sample_squares(edit self, side: Int, band_rows: Int) -> List<Corner> {
  var squares = List<Corner>()
  height = side * band_rows
  stretch = side * 128.ceil_div(side)
  for top in 0..@free.height by height {
    for left in 0..@free.width by stretch {
      // A thin layer that dips leaves most of its window empty.
      if not @free.has_ink_in(Rect { x: left, y: top, width: stretch, height }) { continue }
      for x in left..left + stretch by side {
        for y in top..top + height by side {
          bits = @rng.next()
          if @free.get(x + pick(bits, side), y + pick(bits >> 20, side)) {
            squares.push(Corner { x: u32(x), y: u32(y) })
          }
        }
      }
    }
  }

  squares
}

// Uses the lowest 20 of some random bits to choose a number below `limit`.
inline fn pick(bits: u64, limit: Int) -> Int { (Int(bits & 0xf_ffff) * limit) >> 20 }

fn Ground.guess_in(edit self, edit stamps: Stamps, squares: [Corner], side: Int) -> Mark? {
  for margin in Margin.all {
    for _ in 0..tries(margin) {
      bits = @rng.next()
      square = squares[pick(bits >> 40, squares.size)]
      (x, y) = (Int(square.x) + pick(bits, side), Int(square.y) + pick(bits >> 20, side))
      if @free.get(x, y) and @try_at(edit stamps, x, y, margin) is some(mark) { return mark }
    }
  }

  none
}

// Draws the symbol at a pixel, if it has this margin there. Nothing else draws a symbol.
fn Ground.try_at(edit self, edit stamps: Stamps, x: Int, y: Int, margin: Margin) -> Mark? {
  chosen = stamps.choose(@bedding, x, y)
  stamp = stamps.made[chosen]
  halo = stamp.halos[Int(margin)]
  if not @free.holds(halo.ink, x - halo.center_x, y - halo.center_y) { return none }

  (left, top) = (x - stamp.ink.center_x, y - stamp.ink.center_y)
  @free.erase(stamp.body.ink, left, top)
  @ink.paint(stamp.ink.ink, left, top)
  Mark { x, y, pose: stamp.pose }
}

// A tile is one word wide.
const tile_height = 16

// Tries every free pixel, until there are `count` marks. Tiles take turns in a random order, so
// that the symbols don't gather at one end.
fn Ground.search(edit self, edit stamps: Stamps, count: Int, edit marks: List<Mark>) {
  var tiles = List<Corner>()
  for y in 0..@free.height by tile_height {
    for x in 0..@free.width by 64 {
      if @free.has_ink_in(Rect { x, y, width: 64, height: tile_height }) {
        tiles.push(Corner { x: u32(x), y: u32(y) })
      }
    }
  }

  @rng.shuffle(edit tiles)
  while not tiles.is_empty() {
    var unfinished = List<Corner>()
    for tile in tiles {
      mark = @search_in(edit stamps, tile) else continue
      marks.push(mark)
      if marks.size == count { return }
      unfinished.push(tile)
    }

    tiles = unfinished
  }
}

fn Ground.search_in(edit self, edit stamps: Stamps, tile: Corner) -> Mark? {
  // A pixel that's in the way at one place is usually in the way at the next, and is far quicker to
  // test than a whole halo.
  var obstacle: (Int, Int)? = none
  for y in Int(tile.y)..Int(tile.y) + tile_height {
    var centers = @free.word_at(tile.x, y)
    while centers != 0 {
      x = Int(tile.x) + centers.trailing_zeros()
      centers &= centers - 1
      chosen = stamps.choose(@bedding, x, y)
      halo = stamps.made[chosen].halos[Int(Margin.least)]
      (left, top) = (x - halo.center_x, y - halo.center_y)
      if obstacle is some(pixel) and halo.ink.get(pixel.0 - left, pixel.1 - top) { continue }
      if not @free.encloses(halo.ink, left, top) { continue }
      obstacle = @free.last_blank_under(halo.ink, left, top)
      if obstacle is none { return @try_at(edit stamps, x, y, :least) }
    }
  }

  none
}
