// Chooses the places in a layer where its callouts' dots could go.

import ./bitmap { Bitmap, Pixel, Rect }
import ./obstacles { shows_dot }
import ./pieces { Piece }
import ./pixels { PixelSet }
import ./sheet { Sheet }
import ./spread { spread }
import ./style { Style }
import ./tile { Tile }

// A place that a leader could point at.
pub data Anchor {
  x: Int,
  y: Int,
  is_pinched: Bool,   // The layer has less room there than elsewhere.
  is_on_fault: Bool,  // A fault is wider than a dot, and would swallow some of it.
  is_lost: Bool,      // A dot there wouldn't stand out from the lines.
}

const anchor_count = 24

internal spec fn Anchor.pixel(self) -> Pixel { Pixel { x: @x, y: @y } }

// Everywhere that one callout's dot may go, counted from (left, top). That's a piece of its layer,
// or else all of that layer's lines. Each `number` gives other anchors, so that the leaders of a
// stack of thin layers can run side by side.
pub data Site { pixels: PixelSet, left: Int, top: Int, is_line: Bool, number: Int }

internal spec fn Site.has(self, pixel: Pixel) -> Bool { @pixels.has(pixel.from(@left, @top)) }

internal spec fn Site.is_in(self, tile: Tile) -> Bool {
  every pixel: Pixel {
    if @has(pixel) { tile.has(tile.cover, pixel) and tile.calls_for(pixel) }
  }
}

internal spec fn Site.is_for(self, piece: Piece, tile: Tile) -> Bool {
  @pixels == piece.pixels and @left == tile.region.window.x and @top == tile.region.window.y
}

// Returns a site for each callout that a layer needs.
pub fn sites_in(tile: Tile, number: Int) -> List<Site> {
  proved require tile.is_sound()
  claim result.size == tile.callouts_due()
  claim every at, piece in tile.blank_pieces() { result[at].is_for(piece, tile) }
  claim every site in result { site.is_in(tile) }

  Rect { x: left, y: top, .. } = tile.region.window
  match tile.labels {
    :in_pieces(pieces) => List.filled_by(pieces.size, at => {
      Site { pixels: pieces[at].pixels, left, top, is_line: false, number: number + at }
    })
    :on_line => [
      Site { pixels: PixelSet.of(tile.region.boundary), left, top, is_line: true, number },
    ]
  }
}

// Returns places all along the site. If a dot would stand out anywhere in it, the first is one
// such.
pub fn Site.anchors(self, sheet: Sheet, style: Style) -> List<Anchor> {
  claim every anchor in result { @has(anchor.pixel()) }

  (shape, x, y) = @pixels.plot()
  area = Rect { x: @left + x, y: @top + y, width: shape.width, height: shape.height }
  usual = if @is_line { one_stretch(shape, sheet.faults.ink.cropped(area)) } else { copy shape }
  strip = Strip.of(usual)
  anchors = @anchors_along(strip, area, sheet, style)
  if not anchors.any(anchor => anchor.is_lost) { return anchors }

  lost = lost_in(area, strip.is_tall, sheet.ink, style.line_width)
  var open = without(usual, lost)
  if open.ink_count() == 0 { open = without(shape, lost) }
  if open.ink_count() == 0 { return anchors }
  (anchors + @anchors_along(Strip.of(open), area, sheet, style)).sorted_by(anchor => anchor.is_lost)
}

// Returns the pixels of an area on which a dot would cover no blank. It may reach past the
// section's edge beside its layer, but past the layer's end it would only look like a blot on that
// edge.
fn lost_in(area: Rect, is_tall: Bool, ink: Bitmap, line_width: Int) -> Bitmap {
  around = area.grown(line_width)
  (right, bottom) = if is_tall {
    (around.right(), Int(ink.height))
  } else {
    (Int(ink.width), around.bottom())
  }

  var blank = Bitmap.new(around.width, around.height), solid = copy blank
  blank.fill(Rect { x: -around.x, y: -around.y, width: right, height: bottom })
  blank.erase(ink.cropped(around), 0, 0)
  solid.fill(Rect { ..around, x: 0, y: 0 })
  solid.erase(blank, 0, 0)
  for _ in 0..line_width { solid = solid.shrunk() }
  solid.cropped(Rect { ..area, x: line_width, y: line_width })
}

fn without(shape: Bitmap, other: Bitmap) -> Bitmap {
  claim every pixel: Pixel {
    if result.has(pixel) { shape.has(pixel) }
  }

  var rest = copy shape
  rest.erase(other, 0, 0)
  rest
}

// Returns one stretch of a layer's lines, between its gaps and the faults, so that a dot on them
// stays on one side of those. Of the longer stretches, the last is nearest to a margin.
fn one_stretch(lines: Bitmap, faults: Bitmap) -> Bitmap {
  claim every pixel: Pixel {
    if result.has(pixel) { lines.has(pixel) }
  }

  var rest = without(lines, faults)
  Strip { is_tall, places, .. } = Strip.of(rest)
  stretches = List.filled_by(places.size, at => at).chunks_by(at => places[at] - at)
  longest = stretches.map(stretch => stretch.size).max() else return copy lines
  chosen = stretches.last_where(stretch => 2 * stretch.size >= longest) else panic("one is longest")

  // Clear what's before it, and what's after it.
  (width, height, start) = (Int(rest.width), Int(rest.height), places[chosen[0]])
  for shift in [start - if is_tall { height } else { width }, start + chosen.size] {
    rest.clear(
      if is_tall {
        Rect { x: 0, y: shift, width, height }
      } else {
        Rect { x: shift, y: 0, width, height }
      }
    )
  }

  rest
}

// Returns places all along a strip that covers `area`, from its middle outward.
fn Site.anchors_along(self, strip: Strip, area: Rect, sheet: Sheet, style: Style) -> List<Anchor> {
  claim every anchor in result { strip.shape.has_at(area.x, area.y, anchor.pixel()) }

  // A dot can't clear both ends of a very short strip, and looks better from further in.
  length = strip.places.size
  least_inset =
    min(if length > 2 * style.dot_inset() { style.dot_inset() } else { 1 }, (length - 1) / 2)
  good_inset = min(5 * style.line_width, (length - 1) / 2)
  offset = spread(@number, 1000)
  var picks = List.filled_by(anchor_count, at => {
    least_inset + (length - 2 * least_inset) * (at * 1000 + offset) / (anchor_count * 1000)
  })

  for inset in [least_inset, good_inset] { picks.extend([inset, length - 1 - inset]) }
  picks.sort_by(pick => ((2 * pick - length).abs(), pick))
  picks.dedup()
  runs = picks.map(pick => strip.first_run_at(strip.places[pick]))
  thickest = runs.map(((start, end)) => end - start).max() else panic("there are picks")
  List.filled_by(picks.size, at => {
    (pick, (start, end)) = (picks[at], runs[at])
    (x, y) = strip.middle_of(strip.places[pick], start, end, @is_line)
    Anchor {
      x: area.x + x,
      y: area.y + y,
      is_pinched: min(pick, length - 1 - pick) < good_inset or (end - start) * 3 < thickest * 2,
      is_on_fault: sheet.faults.ink.has_ink_in(style.dot_at(area.x + x, area.y + y)),
      is_lost: not shows_dot(sheet, area.x + x, area.y + y, style),
    }
  })
}

// A shape that's measured along its length. `places` has its columns, or its rows if it's tall.
data Strip { shape: read Bitmap, is_tall: Bool, places: List<Int> }

fn Strip.of(shape: Bitmap) -> Strip {
  claim result.shape == shape

  (columns, rows) = (shape.inked_columns(), shape.inked_rows())
  is_tall = rows.size > columns.size
  Strip { shape, is_tall, places: if is_tall { rows } else { columns } }
}

fn Strip.pixel(self, along: Int, across: Int) -> (Int, Int) {
  if @is_tall { (across, along) } else { (along, across) }
}

fn Strip.has(self, along: Int, across: Int) -> Bool {
  (x, y) = @pixel(along, across)
  @shape.get(x, y)
}

spec fn Strip.is_run(self, along: Int, start: Int, end: Int) -> Bool {
  opaque
  0 <= start < end and every across in start..end { @is_ink(along, across) }
}

spec fn Strip.is_ink(self, along: Int, across: Int) -> Bool {
  if @is_tall {
    @shape.has(Pixel { x: across, y: along })
  } else {
    @shape.has(Pixel { x: along, y: across })
  }
}

fn Strip.middle_of(self, along: Int, start: Int, end: Int, has_lines: Bool) -> (Int, Int) {
  claim if @is_run(along, start, end) { @shape.has(Pixel { x: result.0, y: result.1 }) }

  // The line at a layer's base is drawn just outside it.
  across = (start + end - Int(has_lines)) / 2
  @pixel(along, across)
}

// Returns where the first run of ink across one of the places starts and ends.
fn Strip.first_run_at(self, along: Int) -> (Int, Int) {
  claim @is_run(along, result.0, result.1)

  breadth = if @is_tall { @shape.width } else { @shape.height }
  var start = 0
  while not @has(along, start) {
    decreases breadth - start

    start += 1
    if start >= breadth { panic("each of the places has ink") }
  }

  var end = start
  while @has(along, end) {
    decreases breadth - end

    end += 1
  }

  (start, end)
}
