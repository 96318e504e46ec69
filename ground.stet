// Finds places for one symbol at a time, spread evenly over what's still free in a layer.

import random
import ./bedding { Bedding }
import ./bitmap { Bitmap, Pixel, Rect }
import ./clearance { Figure, apart_both_ways, halo_has_reach }
import ./stamps { Padding, Stamps }
import ./symbol { Pose, Symbol }

// One symbol in the picture. (x, y) is the pixel that its sprite's center is on.
pub data Mark { x: Int, y: Int, pose: Pose }

internal spec fn Mark.figure(self, symbol: Symbol) -> Figure {
  Figure { sprite: symbol.sprite_in(@pose), x: @x, y: @y }
}

// A layer that's being filled. `free` has the pixels of its room that no symbol's body covers.
pub data Ground { free: Bitmap, ink: Bitmap, bedding: read Bedding, rng: random.Rng }

// The two masks of a Ground at one moment.
internal spec data Masks { free: Bitmap, ink: Bitmap }

internal spec fn Ground.masks(self) -> Masks { Masks { free: @free, ink: @ink } }

// Says that none of the ink is on free ground.
internal spec fn Masks.are_sound(self) -> Bool {
  @free.is_sized_like(@ink) and every pixel: Pixel { not (@ink.has(pixel) and @free.has(pixel)) }
}

// Says that these masks are the earlier ones with the marks added. Each mark's gap was all free
// ground, and it has no other mark in it.
internal spec fn Masks.added(
  self,
  marks: [Mark],
  symbol: Symbol,
  gap: Int,
  earlier: Masks,
) -> Bool {
  opaque

  claim if result { @are_sound() }

  @are_sound()
    and @free.is_sized_like(earlier.free)
    and (every pixel: Pixel {
      if @free.has(pixel) { earlier.free.has(pixel) }
    })
    and (every pixel: Pixel {
      @ink.has(pixel)
        == (earlier.ink.has(pixel) or any mark in marks { mark.figure(symbol).has(pixel) })
    })
    and (every mark in marks {
      mark.figure(symbol).sprite is not none and mark.figure(symbol).is_within(earlier.free, gap)
    })
    and every i in 0..marks.size {
      every j in 0..marks.size {
        if i != j {
          marks[i].figure(symbol).is_apart_from(marks[j].figure(symbol), gap)
        }
      }
    }
}

// A figure that's drawn already is apart from one whose gap is all free.
internal proof fn drawn_is_apart_from_free(drawn: Figure, next: Figure, masks: Masks, gap: Int) {
  require masks.are_sound(), next.is_within(masks.free, gap)
  require every pixel: Pixel {
    if drawn.has(pixel) { masks.ink.has(pixel) }
  }

  claim drawn.is_apart_from(next, gap) and next.is_apart_from(drawn, gap)

  apart_both_ways(next, drawn, gap)
}

proof fn more_added(
  start: Masks,
  first: [Mark],
  middle: Masks,
  second: [Mark],
  end: Masks,
  symbol: Symbol,
  gap: Int,
) {
  require middle.added(first, symbol, gap, start), end.added(second, symbol, gap, middle)
  claim end.added(first + second, symbol, gap, start)

  prove every a in first {
    every b in second {
      a.figure(symbol).is_apart_from(b.figure(symbol), gap)
        and b.figure(symbol).is_apart_from(a.figure(symbol), gap)
    }
  } by {
    drawn_is_apart_from_free(a.figure(symbol), b.figure(symbol), middle, gap)
  }
}

pub fn Ground.new(room: Bitmap, bedding: Bedding, seed: Int) -> Ground {
  claim result.masks().are_sound() and result.free == room
  claim every pixel: Pixel { not result.ink.has(pixel) }

  Ground { free: room, ink: Bitmap.new(room.width, room.height), bedding, rng: random.new(seed) }
}

// Draws `count` of a symbol, or fewer if there's no place left for another.
pub fn Ground.place(edit self, edit stamps: Stamps, count: Int) -> List<Mark> {
  proved require @masks().are_sound()
  claim result.size <= max(count, 0)
  claim stamps.symbol == old stamps.symbol and stamps.gap == old stamps.gap
  claim @masks().added(result, stamps.symbol, stamps.gap, (old self).masks())

  var marks = List<Mark>()
  marks.reserve(count)

  // Guessing is quick and looks best, so it goes on for as long as it finds most of the places.
  while marks.size < count {
    decreases count - marks.size

    missing = count - marks.size
    spec before = @masks()
    found = @guess(edit stamps, missing)
    proof more_added((old self).masks(), marks, before, found, @masks(), stamps.symbol, stamps.gap)
    marks += found
    if (count - marks.size) * 2 > missing { break }
  }

  if marks.size < count {
    spec before = @masks()
    found = @search(edit stamps, count - marks.size)
    proof more_added((old self).masks(), marks, before, found, @masks(), stamps.symbol, stamps.gap)
    marks += found
  }

  marks
}

// How many places are tried in a cell with each padding, before going on to the next.
table tries(padding: Padding) -> Int {
  :roomy => 10
  :snug  => 12
  :least => 8
}

// Splits the free ground into `count` cells of equal area, and tries to put one symbol in each.
fn Ground.guess(edit self, edit stamps: Stamps, count: Int) -> List<Mark> {
  proved require @masks().are_sound()
  claim result.size <= max(count, 0)
  claim stamps.symbol == old stamps.symbol and stamps.gap == old stamps.gap
  claim @masks().added(result, stamps.symbol, stamps.gap, (old self).masks())

  // Cells have the shape of the symbol's halo, since long marks in square cells gather in stacks.
  halo = stamps.roomy_extent(@bedding)
  cell_area = @free.ink_count() / count
  cell_height = (cell_area * halo.height / halo.width).isqrt()
  side = max(min(cell_height, cell_area.isqrt()) / 2, 1)
  squares = @sample_squares(side, max(cell_height / side, 1))
  var marks = List<Mark>(), start = 0
  marks.reserve(count)
  for cell in 1..count + 1 {
    spec before = @masks()
    end = squares.size.mul_div(cell, count, :floor) else panic("it's at most the size")
    if start < end and @guess_in(edit stamps, squares[start..end], side) is some(mark) {
      proof more_added(
        (old self).masks(),
        marks,
        before,
        [mark],
        @masks(),
        stamps.symbol,
        stamps.gap,
      )
      marks.push(mark)
    }

    start = end
  }

  marks
}

// A top left corner.
data Corner { x: u32, y: u32 }

// Returns squares of a grid, each with a chance that's the part of it that is free. They're in
// bands of `band_rows` rows, a column at a time, so that any few in a row make a compact cell.
fn Ground.sample_squares(edit self, side: Int, band_rows: Int) -> List<Corner> {
  var squares = List<Corner>()
  height = side * band_rows
  stretch = side * 128.ceil_div(side)
  for top in 0..@free.height by height {
    for left in 0..@free.width by stretch {
      // A thin layer that dips leaves most of its window empty.
      if not @free.has_ink_in(Rect { x: left, y: top, width: stretch, height }) { continue }
      for x in left..left + stretch by side {
        for y in top..top + height by side {
          bits = @rng.next()
          if @free.get(x + pick(bits, side), y + pick(bits >> 20, side)) {
            squares.push(Corner { x: u32(x), y: u32(y) })
          }
        }
      }
    }
  }

  squares
}

// Uses the lowest 20 of some random bits to choose a number below `limit`.
inline fn pick(bits: u64, limit: Int) -> Int { (Int(bits & 0xf_ffff) * limit) >> 20 }

fn Ground.guess_in(edit self, edit stamps: Stamps, squares: [Corner], side: Int) -> Mark? {
  proved require @masks().are_sound()
  claim stamps.symbol == old stamps.symbol and stamps.gap == old stamps.gap
  claim if result is some(mark) {
    @masks().added([mark], stamps.symbol, stamps.gap, (old self).masks())
  } else {
    @masks() == (old self).masks()
  }

  for padding in Padding.all {
    for _ in 0..tries(padding) {
      bits = @rng.next()
      square = squares[pick(bits >> 40, squares.size)]
      (x, y) = (Int(square.x) + pick(bits, side), Int(square.y) + pick(bits >> 20, side))
      if @free.get(x, y) and @try_at(edit stamps, x, y, padding) is some(mark) { return mark }
    }
  }

  none
}

// Draws the symbol at a pixel, if it has this padding there. Nothing else draws a symbol.
fn Ground.try_at(edit self, edit stamps: Stamps, x: Int, y: Int, padding: Padding) -> Mark? {
  proved require @masks().are_sound()
  claim stamps.symbol == old stamps.symbol and stamps.gap == old stamps.gap
  claim if result is some(mark) {
    @masks().added([mark], stamps.symbol, stamps.gap, (old self).masks())
  } else {
    @masks() == (old self).masks()
  }

  chosen = stamps.choose(@bedding, x, y)
  stamp = stamps.made[chosen]
  halo = stamp.halos[Int(padding)]
  if not @free.holds(halo.ink, x - halo.center_x, y - halo.center_y) { return none }

  proof unfold stamp.is_of(stamps.symbol, stamps.gap)
  proof halo_has_reach(halo, stamp.ink, x, y, stamps.gap)
  (left, top) = (x - stamp.ink.center_x, y - stamp.ink.center_y)
  @free.erase(stamp.body.ink, left, top)
  @ink.paint(stamp.ink.ink, left, top)
  Mark { x, y, pose: stamp.pose }
}

// A block is one word wide.
const block_height = 16

// Tries every free pixel, until it has drawn `count` marks. Blocks take turns in a random order, so
// that the symbols don't gather at one end.
fn Ground.search(edit self, edit stamps: Stamps, count: Int) -> List<Mark> {
  proved require @masks().are_sound()
  proved require count > 0
  claim result.size <= count
  claim stamps.symbol == old stamps.symbol and stamps.gap == old stamps.gap
  claim @masks().added(result, stamps.symbol, stamps.gap, (old self).masks())

  var blocks = List<Corner>()
  for y in 0..@free.height by block_height {
    for x in 0..@free.width by 64 {
      if @free.has_ink_in(Rect { x, y, width: 64, height: block_height }) {
        blocks.push(Corner { x: u32(x), y: u32(y) })
      }
    }
  }

  @rng.shuffle(edit blocks)
  var marks = List<Mark>()
  while not blocks.is_empty() {
    decreases (count - marks.size, blocks.size)
    invariant marks.size < count
    invariant @masks().added(marks, stamps.symbol, stamps.gap, (old self).masks())

    var unfinished = List<Corner>()
    for block in blocks {
      spec before = @masks()
      mark = @search_in(edit stamps, block) else continue
      proof more_added(
        (old self).masks(),
        marks,
        before,
        [mark],
        @masks(),
        stamps.symbol,
        stamps.gap,
      )
      marks.push(mark)
      if marks.size == count { return marks }
      unfinished.push(block)
    }

    blocks = unfinished
  }

  marks
}

fn Ground.search_in(edit self, edit stamps: Stamps, block: Corner) -> Mark? {
  proved require @masks().are_sound()
  claim stamps.symbol == old stamps.symbol and stamps.gap == old stamps.gap
  claim if result is some(mark) {
    @masks().added([mark], stamps.symbol, stamps.gap, (old self).masks())
  } else {
    @masks() == (old self).masks()
  }

  // A pixel that's in the way at one place is usually in the way at the next, and is far quicker to
  // test than a whole halo.
  var obstacle: (Int, Int)? = none
  for y in Int(block.y)..Int(block.y) + block_height {
    var centers = @free.word_at(block.x, y)
    while centers != 0 {
      x = Int(block.x) + centers.trailing_zeros()
      centers &= centers - 1
      chosen = stamps.choose(@bedding, x, y)
      halo = stamps.made[chosen].halos[Int(Padding.least)]
      (left, top) = (x - halo.center_x, y - halo.center_y)
      if obstacle is some(pixel) and halo.ink.get(pixel.0 - left, pixel.1 - top) { continue }
      if not @free.encloses(halo.ink, left, top) { continue }
      obstacle = @free.last_blank_under(halo.ink, left, top)
      if obstacle is none { return @try_at(edit stamps, x, y, :least) }
    }
  }

  none
}
