import ./plain { box, ring }
import ./region { rasterize }

fn layer_of(outline: [Point], mix: [(Symbol, u32)]) -> Layer {
  Layer { name: "Test", outline, mix: mix.map(((symbol, share)) => Portion { symbol, share }) }
}

// Returns how many of each symbol the layer gets, with a gap of 2.
fn counts_of(layer: Layer) -> List<Int>? {
  view = Rect { x: 0, y: 0, width: 2000, height: 2000 }
  region = rasterize(layer.outline, layer.holes, view, 1) else panic("in view")
  (try layer.pattern(region, region.room(), 2)).marks.map(list => list.size)
}

test "a thick layer gets as many symbols as its spacing calls for" {
  expect counts_of(layer_of(box(0, 0, 201, 101), [(Symbol.sand(), 1)])) == [200]
  expect counts_of(Layer { ..layer_of(box(0, 0, 201, 101), [(Symbol.sand(), 1)]), spacing: 18 })
    == [50]
}

test "a layer is too thin exactly when a symbol and its gaps don't fit between its lines" {
  (symbol, thickness) = (each(Symbol.gravel(), Symbol.sand(), Symbol.clay()), each(1..18))

  // Each side takes a spare pixel and a gap of 2, and the upper line is within the thickness.
  fits = thickness >= symbol.shape.height + 7
  expect (counts_of(layer_of(box(0, 0, 300, thickness), [(symbol, 1)])) is not none) == fits
}

test "a rare symbol that doesn't fit makes a layer too thin, unless its share is 0" {
  seam = box(0, 0, 300, 11)
  expect counts_of(layer_of(seam, [(Symbol.sand(), 9999), (Symbol.gravel(), 1)])) is none
  expect counts_of(layer_of(seam, [(Symbol.sand(), 9999), (Symbol.gravel(), 0)])) is some([_, 0])
}

test "a small layer isn't too thin just because its mix has many traces" {
  traces = List.filled(each(0..12), (Symbol.sand(), u32(1)))
  expect counts_of(layer_of(box(0, 0, 22, 18), [(Symbol.gravel(), u32(1000))] + traces))
    is some([1, ..])
}

test "a long seam with one bulge is too thin, though the bulge alone isn't" {
  expect counts_of(layer_of(box(0, 0, 30, 20), [(Symbol.gravel(), 1)])) is not none
  seam = ring([(0, 0), (1900, 0), (1900, 8), (30, 8), (30, 20), (0, 20)])
  expect counts_of(layer_of(seam, [(Symbol.gravel(), 1)])) is none
}

test "a seam with room for one pebble is too thin once its area calls for more than four" {
  // Each pebble is allowed 19 by 15 pixels, and these have 4.4 and 5.6 times that.
  (length, counts) = each((150, some(1)), (200, none))
  seam = ring([(0, 0), (length, 0), (length, 8), (22, 8), (22, 18), (0, 18)])
  expect counts_of(layer_of(seam, [(Symbol.gravel(), 1)]))?.sum() == counts
}

test "proportions hold when the pebbles only fit in the thick end of a wedge" {
  wedge = ring([(0, 0), (900, 0), (0, 22)])
  counts =
    counts_of(layer_of(wedge, [(Symbol.sand(), 1), (Symbol.gravel(), 3)])) else panic("filled")
  (sand, gravel) = (counts[0], counts[1])
  expect gravel >= 15 and (F64(sand) - F64(sand + gravel) / 4.0).abs() < 1.0
}

test "a thick layer is filled, however tightly it's asked to be packed" (
  gravel: u32,
  silt: u8,
  clay: u8,
  seed: Int,
) {
  mix = [(Symbol.silt(), u32(silt)), (Symbol.gravel(), gravel), (Symbol.clay(), u32(clay) + 1)]
  layer = Layer {
    ..layer_of(ring([(0, 0), (120, 40), (120, 140), (0, 100)]), mix),
    spacing: 1,
    seed,
  }

  counts = counts_of(layer) else panic("filled")
  whole = F64(gravel) + F64(silt) + F64(clay) + 1.0
  for at, (_, share) in mix {
    expect (F64(counts[at]) - F64(counts.sum()) * F64(share) / whole).abs() < 1.0
  }
}

test "symbols that get in each other's way don't make a thick layer too thin" {
  level = Symbol.new("Level", Bitmap.from_art("#".repeat(100)))
  plumb = Symbol.new("Plumb", Bitmap.from_art("#\n".repeat(100)))
  mix = [(level, u32(each(1, 99))), (plumb, u32(1))]
  counts =
    counts_of(Layer { ..layer_of(box(0, 0, 600, 600), mix), spacing: 1 }) else panic("filled")
  expect counts.sum() >= 40
}
