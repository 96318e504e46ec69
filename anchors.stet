// Chooses the places in a layer where its callouts' dots could go.

import ./bitmap { Bitmap, Pixel, Rect }
import ./dots { poor_places_in, shows_dot }
import ./pieces { Piece }
import ./pixels { PixelSet }
import ./sheet { Sheet }
import ./spread { spread }
import ./strip { Strip }
import ./style { Style }
import ./tile { Tile }

// A place that a leader could point at.
pub data Anchor {
  x: Int,
  y: Int,
  is_pinched: Bool,   // The layer has less room there than elsewhere.
  is_on_fault: Bool,  // A fault is wider than a dot, and would swallow some of it.
  is_lost: Bool,      // A dot there wouldn't stand out from the lines.
}

const anchor_count = 24

internal spec fn Anchor.pixel(self) -> Pixel { Pixel { x: @x, y: @y } }

// Everywhere that one callout's dot may go, counted from (left, top). That's a piece of its layer,
// or else all of that layer's lines. Each `number` gives other anchors, so that the leaders of a
// stack of thin layers can run side by side.
pub data Site { pixels: PixelSet, left: Int, top: Int, is_line: Bool, number: Int }

internal spec fn Site.has(self, pixel: Pixel) -> Bool { @pixels.has(pixel.from(@left, @top)) }

internal spec fn Site.is_in(self, tile: Tile) -> Bool {
  every pixel: Pixel {
    if @has(pixel) { tile.has(tile.cover, pixel) and tile.calls_for(pixel) }
  }
}

internal spec fn Site.is_for(self, piece: Piece, tile: Tile) -> Bool {
  @pixels == piece.pixels and @left == tile.region.window.x and @top == tile.region.window.y
}

// Returns a site for each callout that a layer needs.
pub fn sites_in(tile: Tile, number: Int) -> List<Site> {
  proved require tile.is_sound()
  claim result.size == tile.callouts_due()
  claim every at, piece in tile.blank_pieces() { result[at].is_for(piece, tile) }
  claim every site in result { site.is_in(tile) }

  Rect { x: left, y: top, .. } = tile.region.window
  match tile.labels {
    :in_pieces(pieces) => List.filled_by(pieces.size, at => {
      Site { pixels: pieces[at].pixels, left, top, is_line: false, number: number + at }
    })
    :on_line => [
      Site { pixels: PixelSet.of(tile.region.boundary), left, top, is_line: true, number },
    ]
  }
}

// Returns places all along the site, with those where a dot is lost at the end. It looks in these
// parts, in this order:
// 1. The usual part of the site, which is all of a piece, or one stretch of a line.
// 2. If a dot is lost at any of those, whatever is left of that part without its poor places.
// 3. If nothing is, what's left of the whole site, so a dot only changes its stretch to be seen.
pub fn Site.anchors(self, sheet: Sheet, style: Style) -> List<Anchor> {
  claim every anchor in result { @has(anchor.pixel()) }

  (whole, x, y) = @pixels.plot()
  area = Rect { x: @left + x, y: @top + y, width: whole.width, height: whole.height }
  usual = if @is_line { one_stretch(whole, sheet.faults.ink.cropped(area)) } else { copy whole }
  strip = Strip.of(usual)
  anchors = @anchors_along(strip, area, sheet, style)
  if not anchors.any(anchor => anchor.is_lost) { return anchors }

  poor = poor_places_in(area, strip.is_tall, sheet.ink, style.line_width)
  open = without(usual, poor) else without(whole, poor) else return anchors

  // The lost ones are kept, last, in case other callouts take all the rest.
  (anchors + @anchors_along(Strip.of(open), area, sheet, style)).sorted_by(anchor => anchor.is_lost)
}

// Returns what's left of a shape when another is rubbed out, if anything is.
fn without(shape: Bitmap, other: Bitmap) -> Bitmap? {
  claim every pixel: Pixel {
    if result is some(rest) and rest.has(pixel) { shape.has(pixel) }
  }

  var rest = copy shape
  rest.erase(other, 0, 0)
  if rest.has_ink_in(Rect { x: 0, y: 0, width: rest.width, height: rest.height }) {
    rest
  } else {
    none
  }
}

// Returns one stretch of a layer's lines, between its gaps and the faults, so that a dot on them
// stays on one side of those. Of the longer stretches, the last is nearest to a margin.
fn one_stretch(lines: Bitmap, faults: Bitmap) -> Bitmap {
  claim every pixel: Pixel {
    if result.has(pixel) { lines.has(pixel) }
  }

  rest = without(lines, faults) else return copy lines
  strip = Strip.of(rest)
  stretches = strip.stretches()
  longest = stretches.map(stretch => stretch.length()).max() else panic("it has ink")
  chosen =
    stretches.last_where(stretch => 2 * stretch.length() >= longest) else panic("one is longest")
  strip.only(chosen)
}

// Returns places all along a strip that covers `area`, from its middle outward.
fn Site.anchors_along(self, strip: Strip, area: Rect, sheet: Sheet, style: Style) -> List<Anchor> {
  claim every anchor in result { strip.shape.has_at(area.x, area.y, anchor.pixel()) }

  // A dot can't clear both ends of a very short strip, and looks better from further in.
  length = strip.places.size
  least_inset =
    min(if length > 2 * style.dot_inset() { style.dot_inset() } else { 1 }, (length - 1) / 2)
  good_inset = min(5 * style.line_width, (length - 1) / 2)
  offset = spread(@number, 1000)
  var picks = List.filled_by(anchor_count, at => {
    least_inset + (length - 2 * least_inset) * (at * 1000 + offset) / (anchor_count * 1000)
  })

  for inset in [least_inset, good_inset] { picks.extend([inset, length - 1 - inset]) }
  picks.sort_by(pick => ((2 * pick - length).abs(), pick))
  picks.dedup()
  runs = picks.map(pick => strip.first_run_at(strip.places[pick]))
  thickest = runs.map(((start, end)) => end - start).max() else panic("there are picks")
  List.filled_by(picks.size, at => {
    (pick, (start, end)) = (picks[at], runs[at])
    middle = strip.middle_of(strip.places[pick], start, end, @is_line)
    (x, y) = (area.x + middle.0, area.y + middle.1)
    Anchor {
      x,
      y,
      is_pinched: min(pick, length - 1 - pick) < good_inset or (end - start) * 3 < thickest * 2,
      is_on_fault: sheet.faults.ink.has_ink_in(style.dot_at(x, y)),
      is_lost: not shows_dot(sheet, x, y, style),
    }
  })
}
