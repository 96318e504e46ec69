// Puts finished layers together, and refuses those that would spoil each other's symbols.

import ./bitmap { Bitmap, Pixel, Rect }
import ./cuts { Faults, Overlay }
import ./layer { Layer }
import ./region { rasterize }
import ./style { Style }
import ./tile { Tile }

// Each bitmap is the size of the section, and has the pixels of all the tiles and cuts so far.
// `extent` reaches from the section's top left corner to the right and the bottom of those.
pub data Sheet {
  ink: Bitmap,
  cover: Bitmap,
  room: Bitmap,
  symbols: Bitmap,
  bodies: Bitmap,
  extent: Rect,
  faults: Faults = Faults {},  // These are sized as in Overlay.
}

internal spec fn Sheet.is_sound(self) -> Bool {
  @extent.x == 0 and @extent.y == 0 and every pixel: Pixel {
    (if @ink.has(pixel) { @cover.has(pixel) }) and (if @cover.has(pixel) { @extent.has(pixel) })
  }
}

// Says that the sheet has the tile, and that the only ink in its room, between its lines, is its
// own.
internal spec fn Sheet.shows(self, tile: Tile) -> Bool {
  opaque
  every pixel: Pixel {
    is_symbol = tile.pattern is some(pattern) and tile.has(pattern.ink, pixel)
    (if tile.has(tile.cover, pixel) { @cover.has(pixel) })
      and (if tile.has(tile.region.boundary, pixel) { @ink.has(pixel) })
      and (if tile.has(tile.room, pixel) { @room.has(pixel) })
      and (if tile.has(tile.room, pixel) and tile.has(tile.region.inside, pixel) {
        @ink.has(pixel) == is_symbol
      })
      and (if is_symbol { @symbols.has(pixel) and @bodies.has(pixel) })
  }
}

pub fn Sheet.new(view: Rect) -> Sheet {
  claim if view.x == 0 and view.y == 0 { result.is_sound() }

  Sheet {
    ink: Bitmap.new(view.width, view.height),
    cover: Bitmap.new(view.width, view.height),
    room: Bitmap.new(view.width, view.height),
    symbols: Bitmap.new(view.width, view.height),
    bodies: Bitmap.new(view.width, view.height),
    extent: Rect { ..view, width: 0, height: 0 },
  }
}

internal spec fn Sheet.has_place_for(self, tile: Tile) -> Bool {
  every pixel: Pixel {
    not (@room.has(pixel) and tile.has(tile.cover, pixel))
      and not (@cover.has(pixel) and tile.has(tile.room, pixel))
  }
}

// Says whether the tile reaches into another layer's room, or another layer reaches into its room.
pub fn Sheet.clashes_with(self, tile: Tile) -> Bool {
  claim result == not @has_place_for(tile)

  Rect { x, y, .. } = tile.region.window
  @room.overlaps(tile.cover, x, y) or @cover.overlaps(tile.room, x, y)
}

pub fn Sheet.add(edit self, tile: Tile) {
  spec fits = (old self).is_sound() and tile.is_sound() and (old self).has_place_for(tile)

  claim if fits { @is_sound() and @shows(tile) }
  claim if fits {
    every other: Tile {
      if (old self).shows(other) {
        @shows(other) and other.keeps_out(tile) and tile.keeps_out(other)
      }
    }
  }

  Rect { x, y, .. } = tile.region.window
  @extent.width = max(@extent.width, tile.region.window.right())
  @extent.height = max(@extent.height, tile.region.window.bottom())
  @ink.paint(tile.region.boundary, x, y)
  @cover.paint(tile.cover, x, y)
  @room.paint(tile.room, x, y)
  if tile.pattern is some(pattern) {
    @ink.paint(pattern.ink, x, y)
    @symbols.paint(pattern.ink, x, y)
    @bodies.paint(pattern.bodies, x, y)
  }
}

// Cuts go on after the last tile, since a tile would clash with one that's in its room.
pub fn Sheet.add_cuts(edit self, overlay: Overlay) {
  claim if (old self).is_sound() { @is_sound() }
  claim every pixel: Pixel {
    if overlay.ink.has(pixel) { @ink.has(pixel) }
  }

  claim every tile: Tile {
    if (old self).shows(tile) and tile.is_clear_of(overlay) { @shows(tile) }
  }

  @extent.width = max(@extent.width, overlay.ink.width)
  @extent.height = max(@extent.height, overlay.ink.height)
  @ink.paint(overlay.ink, 0, 0)
  @cover.paint(overlay.ink, 0, 0)
  @faults = overlay.faults
}

// Returns the ink without the symbols.
pub fn Sheet.lines(self) -> Bitmap {
  var lines = copy @ink
  lines.erase(@bodies, 0, 0)
  lines
}

// Returns the position of the first layer that clashes with the tile. There has to be one.
pub fn find_clash(layers: [Layer], tile: Tile, view: Rect, style: Style) -> Int {
  var alone = Sheet.new(view)
  alone.add(tile)
  found = layers.find_where(layer => {
    region = rasterize(layer.outline, layer.holes, view, style.line_width) else return false
    (cover, room) = (region.cover(), region.room())
    alone.clashes_with(Tile { region, cover, room, pattern: none, labels: :on_line })
  })

  found else panic("the sheet only has these layers")
}
