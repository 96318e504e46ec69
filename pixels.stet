// Any set of pixels, whether they join or not.

import ./bitmap { Bitmap, Pixel, Rect }

// Each run is part of one row, and they're in reading order. A layer may have many long, slanting
// pieces, so a bitmap for each would take far more memory.
pub data PixelSet { runs: List<Rect> }

internal spec fn PixelSet.has(self, pixel: Pixel) -> Bool {
  opaque
  any run in @runs { run.has(pixel) }
}

internal spec fn is_all_ink(run: Rect, shape: Bitmap) -> Bool {
  opaque
  every pixel: Pixel {
    if run.has(pixel) { shape.has(pixel) }
  }
}

internal spec fn PixelSet.is_in(self, shape: Bitmap) -> Bool {
  every run in @runs { is_all_ink(run, shape) }
}

// Returns all of a shape's ink.
pub fn PixelSet.of(shape: Bitmap) -> PixelSet {
  claim result.is_in(shape)

  PixelSet { runs: runs_in(shape) }
}

pub fn PixelSet.size(self) -> Int { @runs.sum(run => run.width) }

pub fn PixelSet.has_any(self, ink: Bitmap) -> Bool { @runs.any(run => ink.has_ink_in(run)) }

// Returns the smallest bitmap that shows the pixels, and the position of its top left corner.
pub fn PixelSet.plot(self) -> (Bitmap, Int, Int) {
  claim every pixel: Pixel {
    if result.0.has(pixel) { @has(pixel.from(-result.1, -result.2)) }
  }

  (top, bottom) = (@runs[0].y, @runs[@runs.size - 1].bottom())
  var left = @runs[0].x, right = left
  for run in @runs { (left, right) = (min(left, run.x), max(right, run.right())) }

  var shape = Bitmap.new(right - left, bottom - top)
  for run in @runs { shape.fill(Rect { ..run, x: run.x - left, y: run.y - top }) }

  (shape, left, top)
}

fn runs_in(shape: Bitmap) -> List<Rect> {
  claim every run in result { is_all_ink(run, shape) }

  var runs = List<Rect>()
  for y in 0..shape.height {
    var x = shape.run_end(0, y, is_ink: false)
    while x < shape.width {
      decreases shape.width - x

      end = shape.run_end(x, y, is_ink: true)
      runs.push(Rect { x, y, width: end - x, height: 1 })
      x = shape.run_end(end, y, is_ink: false)
    }
  }

  runs
}
