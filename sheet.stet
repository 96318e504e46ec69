// Puts finished layers together, and refuses those that would spoil each other's symbols.

import ./bitmap { Bitmap, Pixel, Rect }
import ./cuts { CutKind, Faults, Overlay }
import ./layer { Code, Layer, Length, Pattern }
import ./lettering { tag }
import ./pieces { Piece, pieces_in }
import ./region { Region, rasterize }

pub data Style {
  // The least blank space between a symbol and anything else, except a callout's leader.
  gap: Length = 2,
  line_width: Length = 1,

  // Letters are 7 pixels high, times this.
  text_scale: Length = 1,
}

internal fn Style.fault_width(self) -> Int { CutKind.fault.weight * @line_width }

// These are the measures of a callout.
internal fn Style.pen_at(self, x: Int, y: Int) -> Rect {
  Rect { x: x - @line_width / 2, y: y - @line_width / 2, width: @line_width, height: @line_width }
}

internal fn Style.dot_at(self, x: Int, y: Int) -> Rect {
  Rect { x, y, width: 1, height: 1 }.grown(@line_width)
}

// A dot just clears the end of a layer when it's this far along.
internal fn Style.dot_inset(self) -> Int { @line_width + 1 }

// The blank between a leader and a symbol.
internal fn Style.leader_gap(self) -> Size { min(@line_width, @gap) }

// The blank between two callouts. It's enough to keep two leaders apart when they slant.
internal fn Style.leeway(self) -> Int { @line_width + 1 }

// The blank around a tag.
internal fn Style.clearance(self) -> Int { max(@gap, max(3 * @text_scale, 2 * @line_width + 1)) }

// A leader that reaches the margin goes on at least this far to its tag.
internal fn Style.least_tail(self) -> Int { 2 * @clearance() }

// One layer, drawn by itself. `cover` and `room` are as in Region, but before any cuts, so that a
// cut can't excuse an overlap.
pub data Tile {
  region: Region,
  cover: Bitmap,
  room: Bitmap,
  pattern: Pattern?,

  // The pieces of the region's inside that get a callout. They have no symbol, and are at least as
  // large as a tag, unless that would leave the layer with neither.
  blank_pieces: List<Piece> = [],
}

// A layer with no symbols needs one, even if it has to point at its line.
internal spec fn Tile.callouts_due(self) -> Int { max(@blank_pieces.size, Int(@pattern is none)) }

// The pixels in a tag of one letter, at a text scale of 1.
const tag_area: Int = tag("A", 1).width * tag("A", 1).height

// Says that one of the tile's bitmaps has a pixel, counted from the section's corner.
internal spec fn Tile.has(self, bitmap: Bitmap, pixel: Pixel) -> Bool {
  bitmap.has_at(@region.window.x, @region.window.y, pixel)
}

internal spec fn Tile.has_in(self, piece: Piece, pixel: Pixel) -> Bool {
  piece.has(pixel.from(@region.window.x, @region.window.y))
}

// Says that a dot here would be in one of the blank pieces, or else in no piece at all.
internal spec fn Tile.calls_for(self, pixel: Pixel) -> Bool {
  @has(@region.boundary, pixel) or any piece in @blank_pieces { @has_in(piece, pixel) }
}

// Says that the tile's bitmaps are nested as they should be.
internal spec fn Tile.is_sound(self) -> Bool {
  opaque
  @region.is_sound()
    and (every piece in @blank_pieces { piece.is_in(@region.inside) })
    and every pixel: Pixel {
      @cover.has(pixel) == (@region.inside.has(pixel) or @region.boundary.has(pixel))
        and (if @room.has(pixel) { @cover.has(pixel) })
        and (if @pattern is some(pattern) and pattern.ink.has(pixel) {
          pattern.bodies.has(pixel) and @room.has(pixel)
        })
    }
}

// Says that no cut has any ink between the tile's lines.
internal spec fn Tile.is_cut_by(self, overlay: Overlay) -> Bool {
  opaque
  every pixel: Pixel { not (@has(@region.inside, pixel) and overlay.ink.has(pixel)) }
}

// Says that no pixel of the other layer, or of its lines, is in this one's room.
internal spec fn Tile.keeps_out(self, other: Tile) -> Bool {
  opaque
  every pixel: Pixel { not (@has(@room, pixel) and other.has(other.cover, pixel)) }
}

// Returns none if the layer is out of view. It's given no other layer, so none can affect it.
pub fn Tile.of(layer: Layer, view: Rect, style: Style, overlay: Overlay = Overlay {}) -> Tile? {
  claim terminates
  claim if result is some(tile) { tile.is_sound() }
  claim if result is some(tile) and tile.pattern is some(pattern) {
    pattern.is_drawn(layer.mix, tile.room, tile.region.window, style.gap)
      and pattern.is_drawn(layer.mix, tile.region.inside, tile.region.window, style.gap)
  }

  claim if result is some(tile) { tile.is_cut_by(overlay) }

  var region = try rasterize(layer.outline, layer.holes, view, style.line_width)
  room = region.room()
  pattern = if overlay.ink.has_ink_in(region.window) {
    region.cut_by(overlay.ink)
    layer.pattern(region, region.room(), style.gap, overlay)
  } else {
    layer.pattern(region, room, style.gap, overlay)
  }

  blank_pieces = pieces_to_label(region, pattern, style)
  Tile { cover: region.cover(), pattern, region, room, blank_pieces }
}

fn pieces_to_label(region: Region, pattern: Pattern?, style: Style) -> List<Piece> {
  claim every piece in result { piece.is_in(region.inside) }

  var pieces = pieces_in(region.inside)
  least = tag_area * style.text_scale * style.text_scale
  largest = pieces.map(piece => piece.size()).max() else return []
  if pattern is not none or largest >= least {
    pieces.retain(piece => {
      piece.size() >= least and not (pattern is some(drawn) and piece.has_any(drawn.ink))
    })

    return pieces
  }

  if is_mostly_line(region, style) { return [] }

  // Any of the larger ones will do. A dipping bed may have one at each step of its lines, so the
  // choice goes by where the layer is, which keeps the dots of a stack of such beds apart.
  pieces.retain(piece => 4 * piece.size() >= 3 * largest)
  per_thousand = (region.window.y + region.window.right()) * 618 % 1000
  [pieces[pieces.size * per_thousand / 1000]]
}

// A dot on a line could mean the layer on either side, but some layers are little else.
fn is_mostly_line(region: Region, style: Style) -> Bool {
  (open, ends) = (length_of(region.inside), 2 * style.dot_inset())
  open <= ends and length_of(region.boundary) > open + ends
}

fn length_of(shape: Bitmap) -> Int { max(shape.inked_columns().size, shape.inked_rows().size) }

// A layer's symbols, and the pieces that get a callout, are the same with any code or none.
pub proof fn code_changes_no_tile(
  layer: Layer,
  code: Code?,
  view: Rect,
  style: Style,
  overlay: Overlay,
) {
  claim identical(
    Tile.of(Layer { ..layer, code }, view, style, overlay),
    Tile.of(layer, view, style, overlay),
  )
}

// Each bitmap is the size of the section, and has the pixels of all the tiles and cuts so far.
// `extent` reaches from the section's top left corner to the right and the bottom of those.
pub data Sheet {
  ink: Bitmap,
  cover: Bitmap,
  room: Bitmap,
  symbols: Bitmap,
  bodies: Bitmap,
  extent: Rect,
  faults: Faults = Faults {},  // These are sized as in Overlay.
}

internal spec fn Sheet.is_sound(self) -> Bool {
  @extent.x == 0 and @extent.y == 0 and every pixel: Pixel {
    (if @ink.has(pixel) { @cover.has(pixel) }) and (if @cover.has(pixel) { @extent.has(pixel) })
  }
}

// Says that the sheet has the tile, and that the only ink in its room, between its lines, is its
// own.
internal spec fn Sheet.shows(self, tile: Tile) -> Bool {
  opaque
  every pixel: Pixel {
    is_symbol = tile.pattern is some(pattern) and tile.has(pattern.ink, pixel)
    (if tile.has(tile.cover, pixel) { @cover.has(pixel) })
      and (if tile.has(tile.region.boundary, pixel) { @ink.has(pixel) })
      and (if tile.has(tile.room, pixel) { @room.has(pixel) })
      and (if tile.has(tile.room, pixel) and tile.has(tile.region.inside, pixel) {
        @ink.has(pixel) == is_symbol
      })
      and (if is_symbol { @symbols.has(pixel) and @bodies.has(pixel) })
  }
}

pub fn Sheet.new(view: Rect) -> Sheet {
  claim if view.x == 0 and view.y == 0 { result.is_sound() }

  Sheet {
    ink: Bitmap.new(view.width, view.height),
    cover: Bitmap.new(view.width, view.height),
    room: Bitmap.new(view.width, view.height),
    symbols: Bitmap.new(view.width, view.height),
    bodies: Bitmap.new(view.width, view.height),
    extent: Rect { ..view, width: 0, height: 0 },
  }
}

internal spec fn Sheet.has_place_for(self, tile: Tile) -> Bool {
  every pixel: Pixel {
    not (@room.has(pixel) and tile.has(tile.cover, pixel))
      and not (@cover.has(pixel) and tile.has(tile.room, pixel))
  }
}

// Says whether the tile reaches into another layer's room, or another layer reaches into its room.
pub fn Sheet.clashes_with(self, tile: Tile) -> Bool {
  claim result == not @has_place_for(tile)

  Rect { x, y, .. } = tile.region.window
  @room.overlaps(tile.cover, x, y) or @cover.overlaps(tile.room, x, y)
}

pub fn Sheet.add(edit self, tile: Tile) {
  spec fits = (old self).is_sound() and tile.is_sound() and (old self).has_place_for(tile)

  claim if fits { @is_sound() and @shows(tile) }
  claim if fits {
    every other: Tile {
      if (old self).shows(other) {
        @shows(other) and other.keeps_out(tile) and tile.keeps_out(other)
      }
    }
  }

  Rect { x, y, .. } = tile.region.window
  @extent.width = max(@extent.width, tile.region.window.right())
  @extent.height = max(@extent.height, tile.region.window.bottom())
  @ink.paint(tile.region.boundary, x, y)
  @cover.paint(tile.cover, x, y)
  @room.paint(tile.room, x, y)
  if tile.pattern is some(pattern) {
    @ink.paint(pattern.ink, x, y)
    @symbols.paint(pattern.ink, x, y)
    @bodies.paint(pattern.bodies, x, y)
  }
}

// Cuts go on after the last tile, since a tile would clash with one that's in its room.
pub fn Sheet.add_cuts(edit self, overlay: Overlay) {
  claim if (old self).is_sound() { @is_sound() }
  claim every pixel: Pixel {
    if overlay.ink.has(pixel) { @ink.has(pixel) }
  }

  claim every tile: Tile {
    if (old self).shows(tile) and tile.is_cut_by(overlay) { @shows(tile) }
  }

  @extent.width = max(@extent.width, overlay.ink.width)
  @extent.height = max(@extent.height, overlay.ink.height)
  @ink.paint(overlay.ink, 0, 0)
  @cover.paint(overlay.ink, 0, 0)
  @faults = overlay.faults
}

// Returns the ink without the symbols.
pub fn Sheet.lines(self) -> Bitmap {
  var lines = copy @ink
  lines.erase(@bodies, 0, 0)
  lines
}

// Returns the position of the first layer that clashes with the tile. There has to be one.
pub fn find_clash(layers: [Layer], tile: Tile, view: Rect, style: Style) -> Int {
  var alone = Sheet.new(view)
  alone.add(tile)
  found = layers.find_where(layer => {
    region = rasterize(layer.outline, layer.holes, view, style.line_width) else return false
    alone.clashes_with(Tile { cover: region.cover(), room: region.room(), pattern: none, region })
  })

  found else panic("the sheet only has these layers")
}
