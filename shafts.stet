// Says which piece of a layer a pixel is in, and where in that piece its marks get their dip.

import ./bitmap { Bitmap }
import ./columns { Grid, column_width }
import ./pieces { Piece, pieces_in }

// The rows `top..=bottom` of a column, which are in one piece and have no line across them.
data Shaft {
  piece: Int,
  top: Int,
  bottom: Int,

  // The nearest column in which something steers this piece.
  source: Int? = none,
  is_steered: Bool = false,
}

fn Shaft.distance_to(self, y: Int) -> Int { (y - y.clamp(@top, @bottom)).abs() }

// Each column's shafts are in order from the top. Positions are on the layer's grid.
pub type Shafts { columns: List<List<Shaft>> }

// `is_steered` is asked about one row of each shaft, and is given the column first.
pub fn Shafts.new(inside: Bitmap, grid: Grid, is_steered: fn(Int, Int) -> Bool) -> Shafts {
  pieces = pieces_in(inside)
  var shafts = Shafts { columns: List.filled(grid.column_count(), []) }
  for piece, Piece { pixels } in pieces {
    for run in pixels.runs {
      // A column's middle is between two pixels, and a line that crosses it may only ink one.
      if not grid.is_upright {
        for column in first_column_after(run.x)..first_column_after(run.right() - 1) {
          shafts.add(piece, column, run.y)
        }
      } else if run.y % column_width == column_width / 2 {
        for x in run.x..run.right() {
          if inside.get(x, run.y - 1) { shafts.add(piece, run.y / column_width, x) }
        }
      }
    }
  }

  for at in 0..shafts.columns.size {
    edit column = shafts.columns[at]
    column.sort_by(shaft => shaft.top)
    for edit shaft in column { shaft.is_steered = is_steered(at, shaft.top) }
  }

  shafts.find_sources(pieces.size)
  shafts
}

// Returns the first column whose middle is to the right of a pixel.
fn first_column_after(x: Int) -> Int { (x + column_width / 2) / column_width }

// A piece's pixels have to come in order down the column.
fn Shafts.add(edit self, piece: Int, column: Int, y: Int) {
  edit shafts = @columns[column]
  if shafts.last() is some(last) and last.piece == piece and last.bottom == y - 1 {
    shafts[shafts.size - 1].bottom = y
  } else {
    shafts.push(Shaft { piece, top: y, bottom: y })
  }
}

fn Shafts.find_sources(edit self, piece_count: Int) {
  var steered = List.filled(piece_count, List<Int>())
  for at, column in @columns {
    for shaft in column {
      if shaft.is_steered { steered[shaft.piece].push(at) }
    }
  }

  for at in 0..@columns.size {
    for edit shaft in @columns[at] {
      others = steered[shaft.piece]
      next = others.partition_point(other => other < at)
      shaft.source = others[max(next - 1, 0)..].first_items(2).min_by(other => (other - at).abs())
    }
  }
}

// A place is a column and a row. Returns none if there's a line there, or it isn't in the layer.
pub fn Shafts.piece_at(self, place: (Int, Int)) -> Int? {
  (column, y) = place
  shafts = try @columns.get(column)
  shaft = try shafts.get(shafts.partition_point(shaft => shaft.bottom < y))
  if shaft.top <= y { shaft.piece } else { none }
}

// Returns the place whose dip a piece has here. That's none if nothing steers the
// piece, or if it isn't in this column.
pub fn Shafts.source_for(self, piece: Int, place: (Int, Int)) -> (Int, Int)? {
  (column, y) = place
  own = try @nearest(column, y, shaft => shaft.piece == piece)
  if own.is_steered { return (column, y.clamp(own.top, own.bottom)) }
  source = try own.source
  lender = @nearest(source, y, shaft => shaft.piece == piece and shaft.is_steered)
    else panic("a source has a steered shaft")
  (source, y.clamp(lender.top, lender.bottom))
}

fn Shafts.nearest(self, column: Int, y: Int, is_wanted: fn(Shaft) -> Bool) -> Shaft? {
  shafts = try @columns.get(column)
  passed = shafts.partition_point(shaft => shaft.bottom < y)
  below = shafts[passed..].first_where(shaft => is_wanted(shaft))
  if below is some(shaft) and shaft.top <= y { return shaft }
  above = shafts[..passed].last_where(shaft => is_wanted(shaft)) else return below
  if below is some(shaft) and shaft.distance_to(y) < above.distance_to(y) { shaft } else { above }
}
