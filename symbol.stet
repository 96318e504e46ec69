// Symbols, and how one is turned and bent without coming apart.

part stock

import ./bitmap { Bitmap }

// A scattered symbol is always drawn as it was given. An aligned one is given lying flat, and is
// turned and bent to follow the bedding.
pub type Kind = scattered | aligned

// `shape` has ink, and no blank border.
pub type Symbol { pub readonly name: Text, pub readonly shape: Bitmap, pub readonly kind: Kind }

Symbol is Equal

pub data BlankSymbol { name: Text }

BlankSymbol is Shown {
  fn text(self) -> Text { "the symbol for {@name} has no ink" }
}

// `name` is the material's name in the legend. Any blank border around `shape` is dropped.
pub fn Symbol.new(name: Str, shape: Bitmap, kind: Kind = :scattered) -> Symbol fails BlankSymbol {
  pixels = ink_pixels(shape)
  if pixels.is_empty() { fail BlankSymbol { name } }
  Symbol { name, shape: plot(pixels).0, kind }
}

// A symbol is bent so that its middle is `sag` pixels below its ends, and then turned clockwise.
pub data Pose { degrees: Int = 0, sag: Int = 0 }

// A symbol in one pose. The center is the pixel of `ink` that it was turned about.
pub data Sprite { ink: Bitmap, center_x: Int, center_y: Int }

// Past this, the ends would be bent by more than 45 degrees, and the symbol would be hard to read.
pub fn Symbol.max_sag(self) -> Int { @shape.width / 4 }

// Pixels that touch in the symbol are joined in every pose.
pub fn Symbol.posed(self, pose: Pose) -> Sprite {
  require -@max_sag() <= pose.sag <= @max_sag()

  warp = Warp.new(@shape, pose)
  var pixels = List<Position>()
  for (x, y) in ink_pixels(@shape) {
    here = warp.forward(x, y)
    pixels.push(here)
    for (dx, dy) in [(1, 0), (-1, 1), (0, 1), (1, 1)] {
      if @shape.get(x + dx, y + dy) { bridge(here, warp.forward(x + dx, y + dy), edit pixels) }
    }

    // Moving each pixel by itself would leave pinholes in solid areas.
    for (dx, dy) in [(1, 0), (-1, 0), (0, 1), (0, -1)] {
      beside = (here.0 + dx, here.1 + dy)
      if is_solid_at(@shape, warp.backward(beside)) { pixels.push(beside) }
    }
  }

  (ink, corner) = plot(pixels, also_enclosing: (0, 0))
  Sprite { ink, center_x: -corner.0, center_y: -corner.1 }
}

// This is `posed`, in a form that a claim can use for any pose.
internal fn Symbol.sprite_in(self, pose: Pose) -> Sprite? {
  if -@max_sag() <= pose.sag <= @max_sag() { @posed(pose) } else { none }
}

// A pixel's x and y.
type Position = (Int, Int)

// Maps a symbol's pixels to their offsets from its center in some pose.
data Warp { center_x: F64, center_y: F64, curvature: F64, sine: F64, cosine: F64 }

fn Warp.new(shape: Bitmap, pose: Pose) -> Warp {
  half = F64(shape.width) / 2.0
  angle = F64(pose.degrees).to_radians()
  Warp {
    center_x: F64(shape.width / 2),
    center_y: F64(shape.height / 2),
    curvature: F64(pose.sag) / (half * half),
    sine: angle.sin(),
    cosine: angle.cos(),
  }
}

fn Warp.forward(self, x: Int, y: Int) -> Position {
  along = F64(x) - @center_x
  across = F64(y) - @center_y - @curvature * along * along
  (round_outward(along * @cosine - across * @sine), round_outward(along * @sine + across * @cosine))
}

fn Warp.backward(self, offset: Position) -> (F64, F64) {
  (x, y) = (F64(offset.0), F64(offset.1))
  along = x * @cosine + y * @sine
  across = y * @cosine - x * @sine
  (along + @center_x, across + @center_y + @curvature * along * along)
}

// A position that's halfway between two pixels goes to the one that's further from the center.
fn round_outward(position: F64) -> Int { whole(position.round()) }

fn whole(position: F64) -> Int { position.to_int() else panic("a warped pixel is finite") }

// Says whether the pixels on all sides of a position are ink.
fn is_solid_at(shape: Bitmap, position: (F64, F64)) -> Bool {
  (x, y) = (whole(position.0.floor()), whole(position.1.floor()))
  shape.get(x, y) and shape.get(x + 1, y) and shape.get(x, y + 1) and shape.get(x + 1, y + 1)
}

// Adds the pixels between two others, if those don't touch.
fn bridge(from: Position, to: Position, edit pixels: List<Position>) {
  (dx, dy) = (to.0 - from.0, to.1 - from.1)
  steps = max(dx.abs(), dy.abs())
  for step in 1..steps {
    pixels.push((from.0 + dx * step / steps, from.1 + dy * step / steps))
  }
}

fn ink_pixels(shape: Bitmap) -> List<Position> {
  var pixels = List<Position>()
  for y in 0..shape.height {
    for x in 0..shape.width {
      if shape.get(x, y) { pixels.push((x, y)) }
    }
  }

  pixels
}

// Returns the smallest bitmap that shows the pixels, and the position of its top left corner.
fn plot(pixels: [Position], also_enclosing: Position? = none) -> (Bitmap, Position) {
  var low = also_enclosing else pixels[0], high = low
  for (x, y) in pixels {
    low = (min(low.0, x), min(low.1, y))
    high = (max(high.0, x), max(high.1, y))
  }

  var picture = Bitmap.new(high.0 - low.0 + 1, high.1 - low.1 + 1)
  for (x, y) in pixels { picture.set(x - low.0, y - low.1) }
  (picture, low)
}
