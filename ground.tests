import ./pictures { ink_of, pieces_of, plotted, speckled }
import ./plain { box, ring }
import ./symbol { Symbol }

fn flat_bedding(room: Bitmap) -> Bedding {
  window = Rect { x: 0, y: 0, width: room.width, height: room.height }
  Bedding.new(box(0, 0, room.width, room.height), [], window, false)
}

fn any_stock() -> Symbol {
  each(Symbol.gravel(), Symbol.sand(), Symbol.silt(), Symbol.clay())
}

test "each symbol that's placed is one whole piece of ink" {
  room = speckled(200, 100, 255, 0)
  bedding = flat_bedding(room)
  var ground = Ground.new(room, bedding, 1), stamps = Stamps.new(any_stock(), 1, 8)
  expect ground.place(edit stamps, 50).size == 50

  pieces = pieces_of(ground.ink)
  expect pieces.size == 50 and pieces.all(piece => piece.size == stamps.symbol.shape.ink_count())
}

test "symbols are spread evenly" (seed: Int) {
  room = speckled(240, 120, 255, 0)
  bedding = flat_bedding(room)
  var ground = Ground.new(room, bedding, seed), stamps = Stamps.new(Symbol.sand(), 2, 8)
  marks = ground.place(edit stamps, 288)

  // Each of eight blocks should get 36.
  for block in 0..8 {
    expect 28 <= marks.count(mark => mark.y / 60 * 4 + mark.x / 60 == block) <= 44
  }
}

test "the one place where a pebble fits is found" (left: u8, top: u8, seed: Int) {
  (x0, y0) = (Int(left), Int(top) % 30)

  // Elsewhere, the room is cut into strips that are too thin.
  room = plotted(300, 40, (x, y) => (x + y) % 5 != 0 or (x0 <= x < x0 + 13 and y0 <= y < y0 + 9))
  bedding = flat_bedding(room)
  var ground = Ground.new(room, bedding, seed), stamps = Stamps.new(Symbol.gravel(), 1, 8)
  expect ground.place(edit stamps, 3).size == 1
}

// Says whether a symbol with no hollows or notches could be added, with a blank pixel all around
// it.
fn has_space_for(shape: Bitmap, room: Bitmap, ink: Bitmap) -> Bool {
  ink_of(room).any(((left, top)) => {
    (shape.height + 2).all_below(dy => {
      (shape.width + 2).all_below(
        dx => room.get(left + dx, top + dy) and not ink.get(left + dx, top + dy)
      )
    })
  })
}

test "it only gives up when there's no place left" (seed: Int) {
  room = speckled(150, 40, 252, seed)
  bedding = flat_bedding(room)
  symbol = each(Symbol.sand(), Symbol.clay())
  var ground = Ground.new(room, bedding, seed), stamps = Stamps.new(symbol, 1, 8)
  expect has_space_for(symbol.shape, room, ground.ink)
  marks = ground.place(edit stamps, 1000)
  expect marks.size < 1000 and marks.size == pieces_of(ground.ink).size
  expect not has_space_for(symbol.shape, room, ground.ink)
}

// Layer.pattern relies on this when it's down to one symbol.
test "a turned mark is placed if it fits anywhere, whatever the seed" (seed: Int, density: u8) {
  room = speckled(90, 40, 200 + density % 50, seed)
  window = Rect { x: 0, y: 0, width: 90, height: 40 }
  bedding = Bedding.new(ring([(0, 0), (45, -40), (90, 0), (90, 60), (0, 40)]), [], window, false)
  var ground = Ground.new(room, bedding, seed), stamps = Stamps.new(Symbol.clay(), 1, 8)
  fits = ink_of(room).any(((x, y)) => {
    chosen = stamps.choose(bedding, x, y)
    halo = stamps.made[chosen].halos[Int(Padding.least)]
    ink_of(halo.ink).all(((dx, dy)) => room.get(x + dx - halo.center_x, y + dy - halo.center_y))
  })

  expect ground.place(edit stamps, 1).size == Int(fits)
}

test "long marks seldom gather in stacks" {
  room = speckled(980, 450, 255, 0)
  bedding = flat_bedding(room)
  var ground = Ground.new(room, bedding, 0), stamps = Stamps.new(Symbol.shale(), 2, 8)
  marks = ground.place(edit stamps, 1000)
  crowded =
    marks.count(a => marks.any(b => a != b and (a.x - b.x).abs() < 41 and (a.y - b.y).abs() <= 4))
  expect crowded < 150
}
