import ./pictures { ink_of, pieces_of, plotted, speckled }

fn aligned(art: Str) -> Symbol { Symbol.new("Test", Bitmap.from_art(art), :aligned) }

expect Symbol.new("Air", Bitmap.new(3, 3)) fails BlankSymbol { name: "Air" }
expect aligned("....\n.#..\n..#.\n....").shape.to_art() == "#.\n.#"

expect aligned("#..\n###").posed(Pose { degrees: 90 }).ink.to_art() == "##\n#.\n#."
expect aligned("#####").posed(Pose { degrees: 45 }).ink.to_art() == "#..\n.#.\n..#"

test "a mark sags in the middle" {
  expect aligned("#########").posed(Pose { sag: 2 }).ink.to_art() == """
    #.......#
    .#.....#.
    ..#####..
    """
}

type Side = Int where 1 <= it <= 24

test "a symbol that isn't turned or bent is unchanged" (
  width: Side,
  height: Side,
  density: u8,
  seed: Int,
) {
  symbol = Symbol.new("Test", speckled(width, height, density, seed)) catch _ { return }
  expect symbol.posed(Pose {}).ink == symbol.shape
}

test "no pose breaks a symbol into more pieces" (
  width: Side,
  height: Side,
  degrees: i8,
  seed: Int,
) {
  symbol = Symbol.new("Test", speckled(width, height, 100, seed)) catch _ { return }
  for sag in -symbol.max_sag()..=symbol.max_sag() {
    expect pieces_of(symbol.posed(Pose { degrees, sag }).ink).size <= pieces_of(symbol.shape).size
  }
}

test "a dash keeps its length, and points the way that it was turned" {
  degrees = each(-90..91)
  sprite = Symbol.shale().posed(Pose { degrees })
  (sine, cosine) = (F64(degrees).to_radians().sin(), F64(degrees).to_radians().cos())
  var (first, last) = (0.0, 0.0)
  for (x, y) in ink_of(sprite.ink) {
    (dx, dy) = (F64(x - sprite.center_x), F64(y - sprite.center_y))
    expect (dy * cosine - dx * sine).abs() < 0.71
    first = min(first, dx * cosine + dy * sine)
    last = max(last, dx * cosine + dy * sine)
  }

  expect first.is_near(-20.0, 0.71) and last.is_near(20.0, 0.71)
}

test "a solid symbol gets no pinholes" {
  ink = Symbol.new("Block", speckled(16, 8, 255, 0))
    .posed(Pose { degrees: each(0..91), sag: each(0, 4) }).ink
  pinholes = plotted(ink.width, ink.height, (x, y) => {
    not ink.get(x, y)
      and ink.get(x - 1, y)
      and ink.get(x + 1, y)
      and ink.get(x, y - 1)
      and ink.get(x, y + 1)
  })

  expect pinholes.ink_count() == 0
}
