// Puts finished layers together, and refuses those that would spoil each other's symbols.

import ./bitmap { Bitmap, Rect }
import ./layer { Layer, Length, Pattern }
import ./region { Region, rasterize }

pub data Style {
  // The least blank space between a symbol and anything else.
  gap: Length = 2,
  line_width: Length = 1,

  // Letters are 7 pixels high, times this.
  text_scale: Length = 1,
}

// One layer, drawn by itself. `cover` and `room` are as in Region.
pub data Tile { region: Region, cover: Bitmap, room: Bitmap, pattern: Pattern? }

// Returns none if the layer is out of view. It's given no other layer, so none can affect it.
pub fn Tile.of(layer: Layer, view: Rect, style: Style) -> Tile? {
  region = try rasterize(layer.outline, layer.holes, view, style.line_width)
  room = region.room()
  Tile { cover: region.cover(), pattern: layer.pattern(region, room, style.gap), region, room }
}

// Each bitmap is the size of the section, and has the pixels of all the tiles so far.
pub data Sheet { ink: Bitmap, cover: Bitmap, room: Bitmap, bodies: Bitmap }

pub fn Sheet.new(view: Rect) -> Sheet {
  Sheet {
    ink: Bitmap.new(view.width, view.height),
    cover: Bitmap.new(view.width, view.height),
    room: Bitmap.new(view.width, view.height),
    bodies: Bitmap.new(view.width, view.height),
  }
}

// Says whether the tile reaches into another layer's room, or another layer reaches into its room.
pub fn Sheet.clashes_with(self, tile: Tile) -> Bool {
  Rect { x, y, .. } = tile.region.window
  @room.overlaps(tile.cover, x, y) or @cover.overlaps(tile.room, x, y)
}

pub fn Sheet.add(edit self, tile: Tile) {
  Rect { x, y, .. } = tile.region.window
  @ink.paint(tile.region.boundary, x, y)
  @cover.paint(tile.cover, x, y)
  @room.paint(tile.room, x, y)
  if tile.pattern is some(pattern) {
    @ink.paint(pattern.ink, x, y)
    @bodies.paint(pattern.bodies, x, y)
  }
}

// Returns the position of the first layer that clashes with the tile. There has to be one.
pub fn find_clash(layers: [Layer], tile: Tile, view: Rect, style: Style) -> Int {
  var alone = Sheet.new(view)
  alone.add(tile)
  found = layers.find_where(layer => {
    region = rasterize(layer.outline, layer.holes, view, style.line_width) else return false
    alone.clashes_with(Tile { cover: region.cover(), room: region.room(), pattern: none, region })
  })

  found else panic("the sheet only has these layers")
}
