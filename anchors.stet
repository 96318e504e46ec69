// Chooses the places in a layer where its callouts' dots could go.

import ./bitmap { Bitmap, Pixel }
import ./sheet { Tile }

// A place that a leader could point at, and whether the layer has less room there than elsewhere.
pub data Anchor { x: Int, y: Int, is_pinched: Bool }

const anchor_count = 24

internal spec fn Anchor.pixel(self) -> Pixel { Pixel { x: @x, y: @y } }

// Returns the anchors for each callout that a layer needs. Each `number` gives other places, so
// that the leaders of a stack of thin layers can run side by side.
pub fn anchors_in(tile: Tile, number: Int, line_width: Int) -> List<List<Anchor>> {
  claim result.size == tile.callouts_due()
  claim every at, piece in tile.blank_pieces {
    every anchor in result[at] { tile.has_in(piece, anchor.pixel()) }
  }

  claim if tile.is_sound() {
    every anchors in result {
      every anchor in anchors { tile.has(tile.cover, anchor.pixel()) }
    }
  }

  window = tile.region.window
  if tile.pattern is none and tile.blank_pieces.is_empty() {
    // A dot on a line could mean the layer on either side, but some layers are little else.
    inside = Strip.of(tile.region.inside)
    is_mostly_line = inside.places.size <= 2 * clear_inset(line_width)
    strip = if is_mostly_line { Strip.of(tile.cover) } else { inside }
    return [anchors_along(strip, window.x, window.y, is_mostly_line, number, line_width)]
  }

  List.filled_by(tile.blank_pieces.size, at => {
    (shape, x, y) = tile.blank_pieces[at].plot()
    anchors_along(Strip.of(shape), window.x + x, window.y + y, false, number + at, line_width)
  })
}

// A dot just clears the end of a strip when it's this far along.
fn clear_inset(line_width: Int) -> Int { line_width + 1 }

// Returns places all along a strip whose top left corner is at (left, top), from its middle
// outward.
fn anchors_along(
  strip: Strip,
  left: Int,
  top: Int,
  has_lines: Bool,
  number: Int,
  line_width: Int,
) -> List<Anchor> {
  claim every anchor in result { strip.shape.has_at(left, top, anchor.pixel()) }

  // A dot looks better from `roomy`.
  (clear, roomy) = (clear_inset(line_width), 5 * line_width)
  length = strip.places.size
  (least_inset, good_inset) = (min(clear, (length - 1) / 2), min(roomy, (length - 1) / 2))
  offset = number * 618 % 1000
  var picks = List.filled_by(anchor_count, at => {
    least_inset + (length - 2 * least_inset) * (at * 1000 + offset) / (anchor_count * 1000)
  })

  for inset in [least_inset, good_inset] { picks.extend([inset, length - 1 - inset]) }
  picks.sort_by(pick => ((2 * pick - length).abs(), pick))
  picks.dedup()
  runs = picks.map(pick => strip.first_run_at(strip.places[pick]))
  thickest = runs.map(((start, end)) => end - start).max() else panic("there are picks")
  List.filled_by(picks.size, at => {
    (pick, (start, end)) = (picks[at], runs[at])
    (x, y) = strip.middle_of(strip.places[pick], start, end, has_lines)
    Anchor {
      x: left + x,
      y: top + y,
      is_pinched: min(pick, length - 1 - pick) < good_inset or (end - start) * 3 < thickest * 2,
    }
  })
}

// A shape that's measured along its length. `places` has its columns, or its rows if it's tall.
data Strip { shape: read Bitmap, is_tall: Bool, places: List<Int> }

fn Strip.of(shape: Bitmap) -> Strip {
  claim result.shape == shape

  (columns, rows) = (shape.inked_columns(), shape.inked_rows())
  is_tall = rows.size > columns.size
  Strip { shape, is_tall, places: if is_tall { rows } else { columns } }
}

fn Strip.pixel(self, along: Int, across: Int) -> (Int, Int) {
  if @is_tall { (across, along) } else { (along, across) }
}

fn Strip.has(self, along: Int, across: Int) -> Bool {
  (x, y) = @pixel(along, across)
  @shape.get(x, y)
}

spec fn Strip.is_run(self, along: Int, start: Int, end: Int) -> Bool {
  opaque
  0 <= start < end and every across in start..end { @is_ink(along, across) }
}

spec fn Strip.is_ink(self, along: Int, across: Int) -> Bool {
  if @is_tall {
    @shape.has(Pixel { x: across, y: along })
  } else {
    @shape.has(Pixel { x: along, y: across })
  }
}

fn Strip.middle_of(self, along: Int, start: Int, end: Int, has_lines: Bool) -> (Int, Int) {
  claim if @is_run(along, start, end) { @shape.has(Pixel { x: result.0, y: result.1 }) }

  // The line at a layer's base is drawn just outside it.
  across = (start + end - Int(has_lines)) / 2
  @pixel(along, across)
}

// Returns where the first run of ink across one of the places starts and ends.
fn Strip.first_run_at(self, along: Int) -> (Int, Int) {
  claim @is_run(along, result.0, result.1)

  breadth = if @is_tall { @shape.width } else { @shape.height }
  var start = 0
  while not @has(along, start) {
    decreases breadth - start

    start += 1
    if start >= breadth { panic("each of the places has ink") }
  }

  var end = start
  while @has(along, end) {
    decreases breadth - end

    end += 1
  }

  (start, end)
}
