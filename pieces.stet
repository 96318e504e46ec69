// Splits a shape into pieces, whose pixels join side to side.

import ./bitmap { Bitmap }
import ./pixels { PixelSet }

// Only `pieces_in` makes one, so its pixels do join.
pub type Piece { pub readonly pixels: PixelSet }

// Returns the pieces in the reading order of their first pixels.
pub fn pieces_in(shape: Bitmap) -> List<Piece> {
  claim terminates
  claim every piece in result { piece.pixels.is_in(shape) }

  runs = PixelSet.of(shape).runs

  // Each run is linked to an earlier one of its piece, or to itself if it's the first so far.
  var links = List.filled_by(runs.size, at => at), above = 0
  for at, run in runs {
    while (runs[above].y + 1, runs[above].right()) <= (run.y, run.x) {
      decreases runs.size - above

      above += 1
    }

    for other in above..at {
      if runs[other].y == run.y or runs[other].x >= run.right() { break }
      (first, second) = (first_of(other, edit links), first_of(at, edit links))
      links[max(first, second)] = min(first, second)
    }
  }

  var pieces = Map<Int, Piece>()
  for at, run in runs {
    invariant every _, piece in pieces { piece.pixels.is_in(shape) }

    first = first_of(at, edit links)
    pieces.get_or_insert(first, Piece { pixels: PixelSet { runs: [] } }).pixels.runs.push(run)
  }

  pieces.values()
}

// Follows a run's links to their end, and shortens them on the way.
fn first_of(run: Int, edit links: List<Int>) -> Int {
  var at = run
  while links[at] < at {
    decreases at

    next = links[at]
    links[at] = links[next]
    at = next
  }

  at
}
