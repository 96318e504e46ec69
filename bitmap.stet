// One-bit pictures, stored and compared 64 pixels at a time.

// A width or a height in pixels. The limit keeps every pixel's position well inside an Int.
pub type Extent = Int where 0 <= it <= 1 << 30

// The pixels from (x, y) up to but not including (x + width, y + height).
pub data Rect { x: Int, y: Int, width: Int, height: Int }

pub fn Rect.right(self) -> Int { @x + @width }
pub fn Rect.bottom(self) -> Int { @y + @height }

// A position, for claims. Those here say what a function does to each pixel, and not to each word.
internal spec data Pixel { x: Int, y: Int }

// Returns the same pixel, counted from a corner at (x, y).
internal spec fn Pixel.from(self, x: Int, y: Int) -> Pixel { Pixel { x: @x - x, y: @y - y } }

spec fn Pixel.is_in_word(self, column: Int, y: Int) -> Bool {
  @y == y and 0 <= @x - 64 * column < 64
}

// Says that the pixel comes before a word, in reading order.
spec fn Pixel.is_before(self, column: Int, y: Int) -> Bool {
  @y < y or @y == y and @x < 64 * column
}

internal spec fn Rect.has(self, pixel: Pixel) -> Bool {
  @x <= pixel.x < @x + @width and @y <= pixel.y < @y + @height
}

internal fn Rect.grown(self, by: Int) -> Rect {
  Rect { x: @x - by, y: @y - by, width: @width + 2 * by, height: @height + 2 * by }
}

// Returns the pixels that are in both rectangles, if there are any.
internal fn Rect.intersection(self, other: Rect) -> Rect? {
  x = max(@x, other.x)
  y = max(@y, other.y)
  width = min(@right(), other.right()) - x
  height = min(@bottom(), other.bottom()) - y
  if width > 0 and height > 0 { Rect { x, y, width, height } } else { none }
}

internal fn Rect.meets_any(self, others: [Rect]) -> Bool {
  others.any(other => other.intersection(self) is not none)
}

// Each pixel is ink or blank. x runs to the right, and y runs down.
//
// A word's lowest bit is its leftmost pixel, and bits past the width are always 0. Each row ends
// with a spare word, so that a stamp can straddle two words anywhere without a branch.
pub type Bitmap {
  pub readonly width: Extent,
  pub readonly height: Extent,
  stride: Extent,
  words: List<u64>,
}
  claim @stride == (@width + 63) / 64 + 1 and @words.size == @stride * @height
  claim every pixel: Pixel {
    if pixel.x >= @width { not has_bit(@word(pixel.x / 64, pixel.y), pixel.x % 64) }
  }

Bitmap is Equal

// Says that a pixel is ink, as `get` does.
internal spec fn Bitmap.has(self, pixel: Pixel) -> Bool {
  opaque

  claim if result { @spans(pixel) }

  @spans(pixel) and has_bit(@word(pixel.x / 64, pixel.y), pixel.x % 64)
}

internal spec fn Bitmap.spans(self, pixel: Pixel) -> Bool {
  0 <= pixel.x < @width and 0 <= pixel.y < @height
}

internal spec fn Bitmap.is_sized_like(self, other: Bitmap) -> Bool {
  @width == other.width and @height == other.height
}

spec fn Bitmap.word(self, column: Int, y: Int) -> u64 {
  opaque
  if 0 <= column < @stride and 0 <= y < @height {
    @words.get(y * @stride + column) else 0
  } else {
    0
  }
}

// Says that a word has the 64 pixels that start at (x, y).
internal spec fn Bitmap.reads_as(self, word: u64, x: Int, y: Int) -> Bool {
  every k in 0..64 { has_bit(word, k) == @has(Pixel { x: x + k, y }) }
}

// Says that a word for this column has no bits past the width.
spec fn Bitmap.has_room_for(self, word: u64, column: Int) -> Bool {
  every k in 0..64 {
    if has_bit(word, k) { 64 * column + k < @width }
  }
}

proof fn word_has_pixels(bitmap: Bitmap, column: Int, y: Int) {
  claim bitmap.reads_as(bitmap.word(column, y), 64 * column, y)
}

inline fn Bitmap.load(self, column: Int, y: Int) -> u64 {
  proved require 0 <= column < @stride and 0 <= y < @height
  claim result == @word(column, y) and @reads_as(result, 64 * column, y)

  @words[y * @stride + column]
}

inline fn Bitmap.store(edit self, column: Int, y: Int, word: u64) {
  proved require 0 <= column < @stride and 0 <= y < @height
  proved require @has_room_for(word, column)
  claim @is_sized_like(old self) and @word(column, y) == word
  claim every other: Pixel {
    if (other.x, other.y) != (column, y) {
      @word(other.x, other.y) == (old self).word(other.x, other.y)
    }
  }

  claim every pixel: Pixel {
    @has(pixel)
      == if pixel.is_in_word(column, y) {
        has_bit(word, pixel.x - 64 * column)
      } else {
        (old self).has(pixel)
      }
  }

  @words[y * @stride + column] = word
}

// The character at this position, counting from 0, is neither ink nor blank.
pub data BadArt { row: Int, column: Int }

BadArt is Shown {
  fn text(self) -> Text {
    "row {@row}, column {@column} of the art isn't '#', '.' or a space"
  }
}

// Returns a blank bitmap.
pub fn Bitmap.new(width: Extent, height: Extent) -> Bitmap {
  claim result.width == width and result.height == height
  claim every pixel: Pixel { not result.has(pixel) }

  stride = width.ceil_div(64) + 1
  Bitmap { width, height, stride, words: List.filled(stride * height, u64(0)) }
}

// Reads a picture with a line for each row, where '#' is ink, and '.' or a space is blank.
pub fn Bitmap.from_art(art: Str) -> Bitmap fails BadArt {
  rows = art.lines()
  var bitmap = Bitmap.new(rows.map(row => row.size).max() else 0, rows.size)
  for y, row in rows {
    for x, character in row.bytes {
      match character {
        '#' => bitmap.set(x, y)
        '.' | ' ' => {}
        else => fail BadArt { row: y, column: x }
      }
    }
  }

  bitmap
}

// Returns the picture in the form that `from_art` reads.
pub fn Bitmap.to_art(self) -> Text {
  var art = ""
  for y in 0..@height {
    if y > 0 { art.push('\n') }
    for x in 0..@width {
      art.push(if @get(x, y) { '#' } else { '.' })
    }
  }

  art
}

// Returns the rows from the top down, each padded to whole bytes. A byte's highest bit is its
// leftmost pixel, and 1 is ink.
pub fn Bitmap.packed_rows(self) -> List<u8> {
  row_bytes = @width.ceil_div(8)
  var bytes = List<u8>()
  bytes.reserve(row_bytes * @height + 8)
  for y in 0..@height {
    for word in @row(y) { bytes.put_be64(word.reverse_bits()) }
    bytes.truncate(row_bytes * (y + 1))
  }

  bytes
}

// Reads the form that `packed_rows` returns, or returns none if there's the wrong number of bytes.
pub fn Bitmap.from_packed_rows(width: Extent, height: Extent, bytes: [u8]) -> Bitmap? {
  row_bytes = width.ceil_div(8)
  if bytes.size != row_bytes * height { return none }
  var bitmap = Bitmap.new(width, height)
  for y in 0..height {
    for at, byte in bytes[y * row_bytes..(y + 1) * row_bytes] {
      pixels = u64(byte.reverse_bits()) << (at % 8 * 8)
      bitmap.put(at / 8, y, pixels & span_bits(at / 8, 0, width), true)
    }
  }

  bitmap
}

// Returns the contents of a binary PBM file.
pub fn Bitmap.to_pbm(self) -> List<u8> { concat(["P4\n{@width} {@height}\n", @packed_rows()]) }

// Says whether a pixel is ink. Everything outside the bitmap is blank.
pub fn Bitmap.get(self, x: Int, y: Int) -> Bool {
  claim result == @has(Pixel { x, y })

  0 <= x < @width and 0 <= y < @height and ((@load(x >> 6, y) >> (x & 63)) & 1) == 1
}

// Inks a pixel.
pub fn Bitmap.set(edit self, x: Int, y: Int) {
  require 0 <= x < @width, 0 <= y < @height

  claim @is_sized_like(old self)
  claim every pixel: Pixel {
    @has(pixel) == ((old self).has(pixel) or pixel == Pixel { x, y })
  }

  @put(x >> 6, y, u64(1) << (x & 63), true)
}

pub fn Bitmap.ink_count(self) -> Int {
  var count = 0
  for word in @words { count += word.count_ones() }
  count
}

// Returns a row's words, without the spare one.
internal fn Bitmap.row(self, y: Int) -> [u64] {
  proved require 0 <= y < @height
  claim result.size == @stride - 1
  claim every column in 0..result.size { result[column] == @word(column, y) }

  @words[y * @stride..(y + 1) * @stride - 1]
}

// Returns the 64 pixels of a row that start at x. Everything outside the bitmap is blank.
internal fn Bitmap.word_at(self, x: Int, y: Int) -> u64 {
  claim @reads_as(result, x, y)

  if not (0 <= y < @height and -64 < x < @width) { return 0 }
  if x < 0 { join_words(0, @load(0, y), x + 64) } else { @straddling(x >> 6, x & 63, y) }
}

// Returns where the ink, or else the blank, that starts at x in a row ends. If it reaches the
// right edge, the answer is at least the width.
internal fn Bitmap.run_end(self, x: Int, y: Int, is_ink: Bool) -> Int {
  claim result >= x and (result >= @width or @has(Pixel { x: result, y }) != is_ink)
  claim every pixel: Pixel {
    if pixel.y == y and x <= pixel.x < result { @has(pixel) == is_ink }
  }

  var end = x
  while end < @width {
    decreases @width - end
    invariant end >= x and every pixel: Pixel {
      if pixel.y == y and x <= pixel.x < end { @has(pixel) == is_ink }
    }

    word = @word_at(end, y)
    others = if is_ink { ~word } else { word }
    prove every pixel: Pixel {
      if pixel.y == y and 0 <= pixel.x - end < 64 {
        has_bit(others, pixel.x - end) == (@has(pixel) != is_ink)
      }
    }

    if others != 0 { return end + others.trailing_zeros() }
    end += 64
  }

  end
}

// Says whether `stamp` would lie within the bitmap, with its top left corner at (x, y).
pub fn Bitmap.encloses(self, stamp: Bitmap, x: Int, y: Int) -> Bool {
  0 <= x <= @width - stamp.width and 0 <= y <= @height - stamp.height
}

// Says that the stamp has ink at a pixel, with its top left corner at (x, y).
internal spec fn Bitmap.has_at(self, x: Int, y: Int, pixel: Pixel) -> Bool {
  @has(pixel.from(x, y))
}

// Says whether the stamp lies within the bitmap, and all of its ink falls on ink.
internal fn Bitmap.holds(self, stamp: Bitmap, x: Int, y: Int) -> Bool {
  claim result
    == (@encloses(stamp, x, y) and every pixel: Pixel {
      if stamp.has_at(x, y, pixel) { @has(pixel) }
    })

  @encloses(stamp, x, y) and not @any_under(stamp, x, y, is_ink: false)
}

// Returns the last blank pixel under the stamp's ink, in reading order.
internal fn Bitmap.last_blank_under(self, stamp: Bitmap, x: Int, y: Int) -> (Int, Int)? {
  require @encloses(stamp, x, y)

  claim if result is some(blank) {
    stamp.has_at(x, y, Pixel { x: blank.0, y: blank.1 })
      and not @has(Pixel { x: blank.0, y: blank.1 })
  } else {
    every pixel: Pixel {
      if stamp.has_at(x, y, pixel) { @has(pixel) }
    }
  }

  for row in reverse 0..stamp.height {
    invariant every pixel: Pixel {
      if stamp.has_at(x, y, pixel) and pixel.y >= y + row { @has(pixel) }
    }

    for column, ink in reverse stamp.row(row) {
      invariant every pixel: Pixel {
        if stamp.has_at(x, y, pixel) and not pixel.from(x, y).is_before(column, row) { @has(pixel) }
      }

      blank = ink & ~@word_at(x + column * 64, y + row)
      proof word_has_pixels(stamp, column, row)

      if blank != 0 {
        prove has_bit(blank, blank.bit_width() - 1)
        return (x + column * 64 + blank.bit_width() - 1, y + row)
      }
    }
  }

  none
}

// Says whether any of the stamp's ink falls on ink.
internal fn Bitmap.overlaps(self, stamp: Bitmap, x: Int, y: Int) -> Bool {
  require @encloses(stamp, x, y)

  claim result == any pixel: Pixel { stamp.has_at(x, y, pixel) and @has(pixel) }

  @any_under(stamp, x, y, is_ink: true)
}

// Says whether any pixel under the stamp's ink is ink, or else whether any is blank.
inline fn Bitmap.any_under(self, stamp: Bitmap, x: Int, y: Int, is_ink: Bool) -> Bool {
  proved require @encloses(stamp, x, y)
  claim result == any pixel: Pixel { stamp.has_at(x, y, pixel) and @has(pixel) == is_ink }

  (first, shift) = (x >> 6, x & 63)
  for row in 0..stamp.height {
    for column, ink in stamp.row(row) {
      invariant every pixel: Pixel {
        if stamp.has_at(x, y, pixel) and pixel.from(x, y).is_before(column, row) {
          @has(pixel) != is_ink
        }
      }

      under = @straddling(first + column, shift, y + row)
      found = ink & if is_ink { under } else { ~under }
      proof word_has_pixels(stamp, column, row)
      prove every pixel: Pixel {
        if pixel.from(x, y).is_in_word(column, row) {
          has_bit(found, pixel.x - x - 64 * column)
            == (stamp.has_at(x, y, pixel) and @has(pixel) == is_ink)
        }
      }

      if found != 0 { return true }
    }
  }

  false
}

// Returns the 64 pixels that start `shift` pixels into a word.
inline fn Bitmap.straddling(self, column: Int, shift: Int, y: Int) -> u64 {
  proved require 0 <= column < @stride - 1 and 0 <= shift < 64 and 0 <= y < @height
  claim @reads_as(result, 64 * column + shift, y)

  join_words(@load(column, y), @load(column + 1, y), shift)
}

// Returns the 64 pixels that start `shift` pixels into `left`.
inline fn join_words(left: u64, right: u64, shift: Int) -> u64 {
  require 0 <= shift < 64

  claim every k in 0..64 {
    has_bit(result, k)
      == if k + shift < 64 { has_bit(left, k + shift) } else { has_bit(right, k + shift - 64) }
  }

  (left >> shift) | ((right <<% 1) <<% (63 - shift))
}

// Adds the stamp's ink, with its top left corner at (x, y). The stamp has to fit.
pub fn Bitmap.paint(edit self, stamp: Bitmap, x: Int, y: Int) {
  require @encloses(stamp, x, y)

  claim @is_sized_like(old self) and @encloses(stamp, x, y)
  claim every pixel: Pixel {
    @has(pixel) == ((old self).has(pixel) or stamp.has_at(x, y, pixel))
  }

  @combine(stamp, x, y, to_ink: true)
}

// Blanks the pixels under the stamp's ink.
internal fn Bitmap.erase(edit self, stamp: Bitmap, x: Int, y: Int) {
  require @encloses(stamp, x, y)

  claim @is_sized_like(old self)
  claim every pixel: Pixel {
    @has(pixel) == ((old self).has(pixel) and not stamp.has_at(x, y, pixel))
  }

  @combine(stamp, x, y, to_ink: false)
}

// Returns a copy with blank space added at the right and the bottom.
internal fn Bitmap.enlarged(self, width: Extent, height: Extent) -> Bitmap {
  claim result.width == width and result.height == height
  claim every pixel: Pixel { result.has(pixel) == @has(pixel) }

  var larger = Bitmap.new(width, height)
  larger.paint(self, 0, 0)
  larger
}

// Returns the pixels of an area, which may reach outside the bitmap.
internal fn Bitmap.cropped(self, area: Rect) -> Bitmap {
  claim result.width == area.width and result.height == area.height
  claim every pixel: Pixel {
    result.has(pixel) == (result.spans(pixel) and @has(pixel.from(-area.x, -area.y)))
  }

  var piece = Bitmap.new(area.width, area.height)
  for y in 0..piece.height {
    for column in 0..piece.stride - 1 {
      invariant every pixel: Pixel {
        piece.has(pixel)
          == (pixel.is_before(column, y)
            and piece.spans(pixel)
            and @has(pixel.from(-area.x, -area.y)))
      }

      word = @word_at(area.x + 64 * column, area.y + y)
      piece.store(column, y, word & span_bits(column, 0, piece.width))
    }
  }

  piece
}

// Returns the x of each column that has any ink, from the left.
internal fn Bitmap.inked_columns(self) -> List<Int> {
  var merged = Bitmap.new(@width, 1)
  for y in 0..@height {
    for column in 0..@stride - 1 { merged.put(column, 0, @load(column, y), to_ink: true) }
  }

  List.filled_by(@width, x => x).filter(x => merged.get(x, 0))
}

// Returns the y of each row that has any ink, from the top.
internal fn Bitmap.inked_rows(self) -> List<Int> {
  List.filled_by(@height, y => y).filter(y => @row(y).any(word => word != 0))
}

// Inks or blanks the pixels under the stamp's ink.
inline fn Bitmap.combine(edit self, stamp: Bitmap, x: Int, y: Int, to_ink: Bool) {
  proved require @encloses(stamp, x, y)
  claim @is_sized_like(old self)
  claim every pixel: Pixel {
    @has(pixel) == if stamp.has_at(x, y, pixel) { to_ink } else { (old self).has(pixel) }
  }

  (first, shift) = (x >> 6, x & 63)
  for row in 0..stamp.height {
    var previous = u64(0)
    for column, ink in stamp.row(row) {
      invariant @is_sized_like(old self) and previous == stamp.word(column - 1, row)
      invariant every pixel: Pixel {
        @has(pixel)
          == if stamp.has_at(x, y, pixel) and pixel.is_before(first + column, y + row) {
            to_ink
          } else {
            (old self).has(pixel)
          }
      }

      proof word_has_pixels(stamp, column - 1, row)
      proof word_has_pixels(stamp, column, row)
      bits = moved_right(previous, ink, shift)
      prove stamp.reads_as(bits, 64 * column - shift, row)
      @put(first + column, y + row, bits, to_ink)
      previous = ink
    }

    last = stamp.stride - 1
    proof word_has_pixels(stamp, last - 1, row)
    spilled = moved_right(previous, 0, shift)
    prove stamp.reads_as(spilled, 64 * last - shift, row)
    @put(first + last, y + row, spilled, to_ink)
  }
}

// Moves a word right by `shift` pixels, and fills the gap from the word before it.
inline fn moved_right(previous: u64, word: u64, shift: Int) -> u64 {
  require 0 <= shift < 64

  claim every k in 0..64 {
    has_bit(result, k)
      == if k >= shift { has_bit(word, k - shift) } else { has_bit(previous, k - shift + 64) }
  }

  (word <<% shift) | ((previous >> 1) >> (63 - shift))
}

// Inks the part of the rectangle that's within the bitmap.
internal fn Bitmap.fill(edit self, area: Rect) {
  claim @is_sized_like(old self)
  claim every pixel: Pixel {
    @has(pixel) == ((old self).has(pixel) or area.has(pixel) and @spans(pixel))
  }

  @change(area, true)
}

// Blanks the part of the rectangle that's within the bitmap.
internal fn Bitmap.clear(edit self, area: Rect) {
  claim @is_sized_like(old self)
  claim every pixel: Pixel {
    @has(pixel) == ((old self).has(pixel) and not area.has(pixel))
  }

  @change(area, false)
}

inline fn Bitmap.change(edit self, area: Rect, to_ink: Bool) {
  claim @is_sized_like(old self)
  claim every pixel: Pixel {
    @has(pixel) == if area.has(pixel) and @spans(pixel) { to_ink } else { (old self).has(pixel) }
  }

  left = max(area.x, 0)
  right = min(area.right(), @width)
  if left >= right { return }
  for y in max(area.y, 0)..min(area.bottom(), @height) {
    for column in left >> 6..((right - 1) >> 6) + 1 {
      invariant every pixel: Pixel {
        @has(pixel)
          == if area.has(pixel) and @spans(pixel) and pixel.is_before(column, y) {
            to_ink
          } else {
            (old self).has(pixel)
          }
      }

      @put(column, y, span_bits(column, left, right), to_ink)
    }
  }
}

// Inks or blanks some of the pixels in a word.
inline fn Bitmap.put(edit self, column: Int, y: Int, bits: u64, to_ink: Bool) {
  proved require 0 <= column < @stride and 0 <= y < @height
  proved require @has_room_for(bits, column)
  claim @is_sized_like(old self)
  claim every pixel: Pixel {
    @has(pixel)
      == if pixel.is_in_word(column, y) and has_bit(bits, pixel.x - 64 * column) {
        to_ink
      } else {
        (old self).has(pixel)
      }
  }

  word = @load(column, y)
  @store(column, y, if to_ink { word | bits } else { word & ~bits })
}

// Draws a line just inside each of the bitmap's edges.
internal fn Bitmap.frame(edit self, thickness: Int) {
  @fill(Rect { x: 0, y: 0, width: @width, height: thickness })
  @fill(Rect { x: 0, y: @height - thickness, width: @width, height: thickness })
  @fill(Rect { x: 0, y: 0, width: thickness, height: @height })
  @fill(Rect { x: @width - thickness, y: 0, width: thickness, height: @height })
}

internal fn Bitmap.has_ink_in(self, area: Rect) -> Bool {
  claim result == any pixel: Pixel { area.has(pixel) and @has(pixel) }

  left = max(area.x, 0)
  right = min(area.right(), @width)
  if left >= right { return false }
  for y in max(area.y, 0)..min(area.bottom(), @height) {
    for column in left >> 6..((right - 1) >> 6) + 1 {
      invariant every pixel: Pixel {
        if area.has(pixel) and pixel.is_before(column, y) { not @has(pixel) }
      }

      found = @load(column, y) & span_bits(column, left, right)

      if found != 0 { return true }
    }
  }

  false
}

// Returns the bits of a row's word that are in `left..right`, which has to reach into that word.
fn span_bits(column: Int, left: Int, right: Int) -> u64 {
  proved require left < column * 64 + 64 and column * 64 < right
  claim every k in 0..64 { has_bit(result, k) == (left <= column * 64 + k < right) }

  from_left = u64.max_value() <<% max(left - column * 64, 0)
  from_left & (u64.max_value() >> max(column * 64 + 64 - right, 0))
}

internal fn Bitmap.flip(edit self, x: Int, y: Int) {
  require 0 <= x < @width, 0 <= y < @height

  claim @is_sized_like(old self)

  @put(x >> 6, y, u64(1) << (x & 63), to_ink: not @get(x, y))
}

// Inks exactly the pixels that have an odd amount of ink at or before them in their row. That turns
// the places where a polygon's edges cross each row into the polygon's inside.
internal fn Bitmap.fill_between_crossings(edit self) {
  claim @is_sized_like(old self)
  claim every pixel: Pixel {
    @has(pixel) == (@spans(pixel) and (old self).is_odd_up_to(pixel.x, pixel.y))
  }

  spec crossings = self
  for y in 0..@height {
    var carry = u64(0)
    for column in 0..@stride - 1 {
      invariant @is_sized_like(crossings)
        and carry == if crossings.is_odd_up_to(64 * column - 1, y) { u64.max_value() } else { 0 }
      invariant every pixel: Pixel {
        @has(pixel)
          == if pixel.is_before(column, y) {
            @spans(pixel) and crossings.is_odd_up_to(pixel.x, pixel.y)
          } else {
            crossings.has(pixel)
          }
      }

      word = running_parity(@load(column, y), carry)
      prove every k in 0..64 {
        has_bit(word, k) == crossings.is_odd_up_to(64 * column + k, y)
      }

      carry = 0 -% (word >> 63)
      @store(column, y, word & span_bits(column, 0, @width))
    }
  }
}

internal spec fn Bitmap.is_odd_up_to(self, x: Int, y: Int) -> Bool {
  x >= 0 and @is_odd_up_to(x - 1, y) != @has(Pixel { x, y })
}

// Flips each bit if the one before it ends up set. `carry` has the bit before the first, 64 times.
inline fn running_parity(word: u64, carry: u64) -> u64 {
  proved require carry == 0 or carry == u64.max_value()
  claim has_bit(result, 0) == ((carry != 0) != has_bit(word, 0))
  claim every k in 1..64 {
    has_bit(result, k) == (has_bit(result, k - 1) != has_bit(word, k))
  } by bits

  var parity = word
  if word != 0 {
    for step in 0..6 { parity ^= parity <<% (1 << step) }
  }

  parity ^ carry
}

// Returns the pixels that are ink along with all eight of their neighbors.
internal fn Bitmap.shrunk(self) -> Bitmap {
  claim result.is_sized_like(self)
  claim every pixel: Pixel { result.has(pixel) == @surrounds(pixel) }

  var inner = Bitmap.new(@width, @height)
  for y in 1..@height - 1 {
    var before = u64(0), word = @stacked(0, y)
    for column in 0..@stride - 1 {
      invariant inner.is_sized_like(self)
        and @is_stacked(before, column - 1, y)
        and @is_stacked(word, column, y)
      invariant every pixel: Pixel {
        inner.has(pixel) == (pixel.is_before(column, y) and @surrounds(pixel))
      }

      after = @stacked(column + 1, y)
      kept = word & join_words(before, word, 63) & join_words(word, after, 1)

      inner.store(column, y, kept)
      (before, word) = (word, after)
    }
  }

  inner
}

internal spec fn Bitmap.surrounds(self, pixel: Pixel) -> Bool {
  @has_stack(pixel.x - 1, pixel.y)
    and @has_stack(pixel.x, pixel.y)
    and @has_stack(pixel.x + 1, pixel.y)
}

// Says that a pixel is ink, and so are those above and below it.
spec fn Bitmap.has_stack(self, x: Int, y: Int) -> Bool {
  @has(Pixel { x, y: y - 1 }) and @has(Pixel { x, y }) and @has(Pixel { x, y: y + 1 })
}

spec fn Bitmap.is_stacked(self, word: u64, column: Int, y: Int) -> Bool {
  every k in 0..64 { has_bit(word, k) == @has_stack(64 * column + k, y) }
}

// Returns the pixels of a word that have ink above and below them too.
inline fn Bitmap.stacked(self, column: Int, y: Int) -> u64 {
  proved require 0 <= column < @stride and 1 <= y < @height - 1
  claim @is_stacked(result, column, y)

  @load(column, y - 1) & @load(column, y) & @load(column, y + 1)
}
