// Splits a shape into pieces, whose pixels join side to side.

import ./bitmap { Bitmap, Pixel, Rect }

// Each run is part of one row, and they're in reading order. A layer may have many long, slanting
// pieces, so a bitmap for each would take far more memory.
pub data Piece { runs: List<Rect> }

internal spec fn Piece.has(self, pixel: Pixel) -> Bool {
  opaque
  any run in @runs { run.has(pixel) }
}

internal spec fn is_all_ink(run: Rect, shape: Bitmap) -> Bool {
  opaque
  every pixel: Pixel {
    if run.has(pixel) { shape.has(pixel) }
  }
}

internal spec fn Piece.is_in(self, shape: Bitmap) -> Bool {
  every run in @runs { is_all_ink(run, shape) }
}

// Returns all of a shape's ink, whether it's joined or not.
pub fn Piece.of(shape: Bitmap) -> Piece {
  claim result.is_in(shape)

  Piece { runs: runs_in(shape) }
}

pub fn Piece.size(self) -> Int { @runs.sum(run => run.width) }

pub fn Piece.has_any(self, ink: Bitmap) -> Bool { @runs.any(run => ink.has_ink_in(run)) }

// Returns the smallest bitmap that shows the piece, and the position of its top left corner.
pub fn Piece.plot(self) -> (Bitmap, Int, Int) {
  claim every pixel: Pixel {
    if result.0.has(pixel) { @has(pixel.from(-result.1, -result.2)) }
  }

  (top, bottom) = (@runs[0].y, @runs[@runs.size - 1].bottom())
  var left = @runs[0].x, right = left
  for run in @runs { (left, right) = (min(left, run.x), max(right, run.right())) }

  var shape = Bitmap.new(right - left, bottom - top)
  for run in @runs { shape.fill(Rect { ..run, x: run.x - left, y: run.y - top }) }

  (shape, left, top)
}

// Returns the pieces in the reading order of their first pixels.
pub fn pieces_in(shape: Bitmap) -> List<Piece> {
  claim terminates
  claim every piece in result { piece.is_in(shape) }

  runs = runs_in(shape)

  // Each run is linked to an earlier one of its piece, or to itself if it's the first so far.
  var links = List.filled_by(runs.size, at => at), above = 0
  for at, run in runs {
    while (runs[above].y + 1, runs[above].right()) <= (run.y, run.x) {
      decreases runs.size - above

      above += 1
    }

    for other in above..at {
      if runs[other].y == run.y or runs[other].x >= run.right() { break }
      (first, second) = (first_of(other, edit links), first_of(at, edit links))
      links[max(first, second)] = min(first, second)
    }
  }

  var pieces = Map<Int, Piece>()
  for at, run in runs {
    invariant every _, piece in pieces { piece.is_in(shape) }

    pieces.get_or_insert(first_of(at, edit links), Piece { runs: [] }).runs.push(run)
  }

  pieces.values()
}

// Follows a run's links to their end, and shortens them on the way.
fn first_of(run: Int, edit links: List<Int>) -> Int {
  var at = run
  while links[at] < at {
    decreases at

    next = links[at]
    links[at] = links[next]
    at = next
  }

  at
}

fn runs_in(shape: Bitmap) -> List<Rect> {
  claim every run in result { is_all_ink(run, shape) }

  var runs = List<Rect>()
  for y in 0..shape.height {
    var x = shape.run_end(0, y, is_ink: false)
    while x < shape.width {
      decreases shape.width - x

      end = shape.run_end(x, y, is_ink: true)
      runs.push(Rect { x, y, width: end - x, height: 1 })
      x = shape.run_end(end, y, is_ink: false)
    }
  }

  runs
}
