import ./pictures { Height, Width, ink_of, plotted, speckled }

expect Bitmap.from_art("#.#\n #").to_art() == "#.#\n.#."
expect Bitmap.from_art("").ink_count() == 0
expect Bitmap.from_art("##\n#o") fails BadArt { row: 1, column: 1 }

test "a PBM file has the leftmost pixel in the highest bit" {
  pixels: List<u8> = [0x80, 0x40, 0x60, 0x00]
  expect Bitmap.from_art("#........#\n.##").to_pbm() == concat(["P4\n10 2\n", pixels])
}

test "packed rows hold every pixel" (width: Width, height: Height, seed: Int) {
  picture = speckled(width, height, 128, seed)
  bytes = picture.packed_rows()
  row_bytes = (width + 7) / 8
  expect bytes.size == row_bytes * height
  expect picture
    == plotted(width, height, (x, y) => ((bytes[y * row_bytes + x / 8] >> (7 - x % 8)) & 1) == 1)
}

test "a stamp is tested and drawn by words as it would be by pixels, at every offset" {
  width = each(1, 5, 63, 64, 65, 128)
  ground = speckled(192, 4, each(0, 3, 128, 252, 255), width)
  stamp = speckled(width, 2, 100, 7)
  ink = ink_of(stamp)
  for left in 0..=192 - width {
    expect ground.holds(stamp, left, 1) == ink.all(((x, y)) => ground.get(left + x, 1 + y))
    expect ground.overlaps(stamp, left, 1) == ink.any(((x, y)) => ground.get(left + x, 1 + y))
    blanks = ink.map(((x, y)) => (left + x, 1 + y)).filter(((x, y)) => not ground.get(x, y))
    expect ground.last_blank_under(stamp, left, 1) == blanks.last()

    var painted = copy ground, erased = copy ground
    painted.paint(stamp, left, 1)
    erased.erase(stamp, left, 1)
    expect painted == plotted(192, 4, (x, y) => ground.get(x, y) or stamp.get(x - left, y - 1))
    expect erased == plotted(192, 4, (x, y) => ground.get(x, y) and not stamp.get(x - left, y - 1))
  }
}

test "a stamp that hangs over an edge isn't held" {
  ground = speckled(64, 4, 255, 0)
  stamp = speckled(2, 2, 255, 0)
  expect ground.holds(stamp, 0, 0) and ground.holds(stamp, 62, 2)
  (x, y) = each((-1, 0), (0, -1), (63, 0), (0, 3))
  expect not ground.holds(stamp, x, y)
}

test "rectangles are clipped to the bitmap" (width: Width, left: i8, top: i8, size: u8, seed: Int) {
  area = Rect { x: left, y: top % 8, width: size, height: size % 7 }
  inside = plotted(width, 6, (x, y) => area.x <= x < area.right() and area.y <= y < area.bottom())
  var filled = Bitmap.new(width, 6)
  filled.fill(area)
  expect filled == inside
  expect filled.ink_count() == ink_of(inside).size

  sparse = speckled(width, 6, 4, seed)
  expect sparse.has_ink_in(area) == ink_of(sparse).any(((x, y)) => inside.get(x, y))

  var cleared = copy sparse
  cleared.clear(area)
  expect cleared == plotted(width, 6, (x, y) => sparse.get(x, y) and not inside.get(x, y))
}

test "shrinking keeps the pixels that are surrounded by ink" (
  width: Width,
  height: Height,
  seed: Int,
) {
  picture = speckled(width, height, 240, seed)
  expect picture.shrunk() == plotted(width, height, (x, y) => {
    [-1, 0, 1].all(dx => [-1, 0, 1].all(dy => picture.get(x + dx, y + dy)))
  })
}

test "a word can be read from anywhere" (width: Width, left: Int, seed: Int) {
  picture = speckled(width, 2, 128, seed)
  x = left % 150
  for y in -1..3 {
    for bit in 0..64 {
      expect ((picture.word_at(x, y) >> bit) & 1) == u64(Int(picture.get(x + bit, y)))
    }
  }
}

expect Bitmap.from_packed_rows(3, 2, [0xbf, 0x40])?.ink_count() == 3
expect Bitmap.from_packed_rows(9, 1, [0xff]) is none

test "packed rows read back the same" (width: Width, height: Height, seed: Int) {
  picture = speckled(width, height, 128, seed)
  expect Bitmap.from_packed_rows(width, height, picture.packed_rows()) == picture
}
