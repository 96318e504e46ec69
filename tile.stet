// Draws one layer by itself, so that no other can affect it.

import ./bitmap { Bitmap, Pixel, Rect }
import ./cuts { Overlay }
import ./layer { Code, Layer, Pattern }
import ./lettering { tag }
import ./pieces { Piece, pieces_in }
import ./region { Region, rasterize }
import ./style { Style }

// One layer, drawn by itself. `cover` and `room` are as in Region, but before any cuts, so that a
// cut can't excuse an overlap.
pub data Tile {
  region: Region,
  cover: Bitmap,
  room: Bitmap,
  pattern: Pattern?,

  // The pieces of the region's inside that get a callout. They have no symbol, and are at least as
  // large as a tag, unless that would leave the layer with neither.
  blank_pieces: List<Piece> = [],
}

// A layer with no symbols needs one, even if it has to point at its line.
internal spec fn Tile.callouts_due(self) -> Int { max(@blank_pieces.size, Int(@pattern is none)) }

// The pixels in a tag of one letter, at a text scale of 1.
const tag_area: Int = tag("A", 1).width * tag("A", 1).height

// Says that one of the tile's bitmaps has a pixel, counted from the section's corner.
internal spec fn Tile.has(self, bitmap: Bitmap, pixel: Pixel) -> Bool {
  bitmap.has_at(@region.window.x, @region.window.y, pixel)
}

internal spec fn Tile.has_in(self, piece: Piece, pixel: Pixel) -> Bool {
  piece.has(pixel.from(@region.window.x, @region.window.y))
}

// Says that a dot here would be in one of the blank pieces, or else in no piece at all.
internal spec fn Tile.calls_for(self, pixel: Pixel) -> Bool {
  @has(@region.boundary, pixel) or any piece in @blank_pieces { @has_in(piece, pixel) }
}

// Says that the tile's bitmaps are nested as they should be.
internal spec fn Tile.is_sound(self) -> Bool {
  opaque
  @region.is_sound()
    and (every piece in @blank_pieces { piece.is_in(@region.inside) })
    and every pixel: Pixel {
      @cover.has(pixel) == (@region.inside.has(pixel) or @region.boundary.has(pixel))
        and (if @room.has(pixel) { @cover.has(pixel) })
        and (if @pattern is some(pattern) and pattern.ink.has(pixel) {
          pattern.bodies.has(pixel) and @room.has(pixel)
        })
    }
}

// Says that no cut has any ink between the tile's lines.
internal spec fn Tile.is_clear_of(self, overlay: Overlay) -> Bool {
  opaque
  every pixel: Pixel { not (@has(@region.inside, pixel) and overlay.ink.has(pixel)) }
}

// Says that no pixel of the other layer, or of its lines, is in this one's room.
internal spec fn Tile.keeps_out(self, other: Tile) -> Bool {
  opaque
  every pixel: Pixel { not (@has(@room, pixel) and other.has(other.cover, pixel)) }
}

// Returns none if the layer is out of view. It's given no other layer, so none can affect it.
pub fn Tile.of(layer: Layer, view: Rect, style: Style, overlay: Overlay = Overlay {}) -> Tile? {
  claim terminates
  claim if result is some(tile) { tile.is_sound() }
  claim if result is some(tile) and tile.pattern is some(pattern) {
    pattern.is_drawn(layer.mix, tile.room, tile.region.window, style.gap)
      and pattern.is_drawn(layer.mix, tile.region.inside, tile.region.window, style.gap)
  }

  claim if result is some(tile) { tile.is_clear_of(overlay) }

  var region = try rasterize(layer.outline, layer.holes, view, style.line_width)
  room = region.room()
  pattern = if overlay.ink.has_ink_in(region.window) {
    region.cut_by(overlay.ink)
    layer.pattern(region, region.room(), style.gap, overlay)
  } else {
    layer.pattern(region, room, style.gap, overlay)
  }

  blank_pieces = pieces_to_label(region, pattern, style)
  Tile { cover: region.cover(), pattern, region, room, blank_pieces }
}

fn pieces_to_label(region: Region, pattern: Pattern?, style: Style) -> List<Piece> {
  claim every piece in result { piece.is_in(region.inside) }

  var pieces = pieces_in(region.inside)
  least = tag_area * style.text_scale * style.text_scale
  largest = pieces.map(piece => piece.size()).max() else return []
  if pattern is not none or largest >= least {
    pieces.retain(piece => {
      piece.size() >= least and not (pattern is some(drawn) and piece.has_any(drawn.ink))
    })

    return pieces
  }

  if is_mostly_line(region, style) { return [] }

  // Any of the larger ones will do. A dipping bed may have one at each step of its lines, so the
  // choice goes by where the layer is, which keeps the dots of a stack of such beds apart.
  pieces.retain(piece => 4 * piece.size() >= 3 * largest)
  per_thousand = (region.window.y + region.window.right()) * 618 % 1000
  [pieces[pieces.size * per_thousand / 1000]]
}

// A dot on a line could mean the layer on either side, but some layers are little else.
fn is_mostly_line(region: Region, style: Style) -> Bool {
  (open, ends) = (length_of(region.inside), 2 * style.dot_inset())
  open <= ends and length_of(region.boundary) > open + ends
}

fn length_of(shape: Bitmap) -> Int { max(shape.inked_columns().size, shape.inked_rows().size) }

// A layer's symbols, and the pieces that get a callout, are the same with any code or none.
pub proof fn code_changes_no_tile(
  layer: Layer,
  code: Code?,
  view: Rect,
  style: Style,
  overlay: Overlay,
) {
  claim identical(
    Tile.of(Layer { ..layer, code }, view, style, overlay),
    Tile.of(layer, view, style, overlay),
  )
}
