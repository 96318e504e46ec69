// Draws one layer by itself, so that no other can affect it.

import ./bitmap { Bitmap, Pixel, Rect }
import ./cuts { Overlay }
import ./labels { Labels }
import ./layer { Code, Layer, Pattern }
import ./pieces { Piece }
import ./region { Region, rasterize }
import ./style { Style }

// One layer, drawn by itself. `cover` and `room` are as in Region, but before any cuts, so that a
// cut can't excuse an overlap.
pub data Tile { region: Region, cover: Bitmap, room: Bitmap, pattern: Pattern?, labels: Labels }

// The pieces of the region's inside that get a callout.
internal spec fn Tile.blank_pieces(self) -> List<Piece> { @labels.pieces() }

// A layer with no symbols needs one, even if it has to point at its line.
internal spec fn Tile.callouts_due(self) -> Int { max(@blank_pieces().size, Int(@pattern is none)) }

// Says that one of the tile's bitmaps has a pixel, counted from the section's corner.
internal spec fn Tile.has(self, bitmap: Bitmap, pixel: Pixel) -> Bool {
  bitmap.has_at(@region.window.x, @region.window.y, pixel)
}

internal spec fn Tile.has_in(self, piece: Piece, pixel: Pixel) -> Bool {
  piece.pixels.has(pixel.from(@region.window.x, @region.window.y))
}

// Says that a dot here would be in one of the blank pieces, or else in no piece at all.
internal spec fn Tile.calls_for(self, pixel: Pixel) -> Bool {
  @has(@region.boundary, pixel) or any piece in @blank_pieces() { @has_in(piece, pixel) }
}

// Says that the tile's bitmaps are nested as they should be, and that its labels fit them.
internal spec fn Tile.is_sound(self) -> Bool {
  opaque
  @region.is_sound()
    and @labels.suit(@pattern)
    and (every piece in @blank_pieces() { piece.pixels.is_in(@region.inside) })
    and every pixel: Pixel {
      @cover.has(pixel) == (@region.inside.has(pixel) or @region.boundary.has(pixel))
        and (if @room.has(pixel) { @cover.has(pixel) })
        and (if @pattern is some(pattern) and pattern.ink.has(pixel) {
          pattern.bodies.has(pixel) and @room.has(pixel)
        })
    }
}

// Says that no cut has any ink between the tile's lines.
internal spec fn Tile.is_clear_of(self, overlay: Overlay) -> Bool {
  opaque
  every pixel: Pixel { not (@has(@region.inside, pixel) and overlay.ink.has(pixel)) }
}

// Says that no pixel of the other layer, or of its lines, is in this one's room.
internal spec fn Tile.keeps_out(self, other: Tile) -> Bool {
  opaque
  every pixel: Pixel { not (@has(@room, pixel) and other.has(other.cover, pixel)) }
}

// Returns none if the layer is out of view. It's given no other layer, so none can affect it.
pub fn Tile.of(layer: Layer, view: Rect, style: Style, overlay: Overlay = Overlay {}) -> Tile? {
  claim terminates
  claim if result is some(tile) { tile.is_sound() }
  claim if result is some(tile) and tile.pattern is some(pattern) {
    pattern.is_drawn(layer.mix, tile.room, tile.region.window, style.gap)
      and pattern.is_drawn(layer.mix, tile.region.inside, tile.region.window, style.gap)
  }

  claim if result is some(tile) { tile.is_clear_of(overlay) }

  var region = try rasterize(layer.outline, layer.holes, view, style.line_width)
  room = region.room()
  pattern = if overlay.ink.has_ink_in(region.window) {
    region.cut_by(overlay.ink)
    layer.pattern(region, region.room(), style.gap, overlay)
  } else {
    layer.pattern(region, room, style.gap, overlay)
  }

  labels = Labels.of(region, pattern, style)
  Tile { cover: region.cover(), pattern, region, room, labels }
}

// A layer's symbols, and the pieces that get a callout, are the same with any code or none.
pub proof fn code_changes_no_tile(
  layer: Layer,
  code: Code?,
  view: Rect,
  style: Style,
  overlay: Overlay,
) {
  claim identical(
    Tile.of(Layer { ..layer, code }, view, style, overlay),
    Tile.of(layer, view, style, overlay),
  )
}
