// Puts finished layers together, and refuses those that would spoil each other's symbols.

import ./bitmap { Bitmap, Rect }
import ./layer { Layer, Length, Pattern }
import ./region { Region, rasterize }

pub data Style {
  // The least blank space between a symbol and anything else.
  gap: Length = 2,
  line_width: Length = 1,

  // Letters are 7 pixels high, times this.
  text_scale: Length = 1,
}

// These are the measures of a callout.
internal fn Style.pen_at(self, x: Int, y: Int) -> Rect {
  Rect { x: x - @line_width / 2, y: y - @line_width / 2, width: @line_width, height: @line_width }
}

internal fn Style.dot_at(self, x: Int, y: Int) -> Rect {
  Rect { x, y, width: 1, height: 1 }.grown(@line_width)
}

// The blank between two callouts. It's enough to keep two leaders apart when they slant.
internal fn Style.leeway(self) -> Int { @line_width + 1 }

// The blank around a tag.
internal fn Style.clearance(self) -> Int { max(@gap, max(3 * @text_scale, 2 * @line_width + 1)) }

// One layer, drawn by itself. `cover` and `room` are as in Region.
pub data Tile { region: Region, cover: Bitmap, room: Bitmap, pattern: Pattern? }

// Returns none if the layer is out of view. It's given no other layer, so none can affect it.
pub fn Tile.of(layer: Layer, view: Rect, style: Style) -> Tile? {
  region = try rasterize(layer.outline, layer.holes, view, style.line_width)
  room = region.room()
  Tile { cover: region.cover(), pattern: layer.pattern(region, room, style.gap), region, room }
}

// Each bitmap is the size of the section, and has the pixels of all the tiles so far. `extent`
// reaches from the section's top left corner to the right and the bottom of those tiles.
pub data Sheet { ink: Bitmap, cover: Bitmap, room: Bitmap, bodies: Bitmap, extent: Rect }

pub fn Sheet.new(view: Rect) -> Sheet {
  Sheet {
    ink: Bitmap.new(view.width, view.height),
    cover: Bitmap.new(view.width, view.height),
    room: Bitmap.new(view.width, view.height),
    bodies: Bitmap.new(view.width, view.height),
    extent: Rect { ..view, width: 0, height: 0 },
  }
}

// Says whether the tile reaches into another layer's room, or another layer reaches into its room.
pub fn Sheet.clashes_with(self, tile: Tile) -> Bool {
  Rect { x, y, .. } = tile.region.window
  @room.overlaps(tile.cover, x, y) or @cover.overlaps(tile.room, x, y)
}

pub fn Sheet.add(edit self, tile: Tile) {
  Rect { x, y, .. } = tile.region.window
  @extent.width = max(@extent.width, tile.region.window.right())
  @extent.height = max(@extent.height, tile.region.window.bottom())
  @ink.paint(tile.region.boundary, x, y)
  @cover.paint(tile.cover, x, y)
  @room.paint(tile.room, x, y)
  if tile.pattern is some(pattern) {
    @ink.paint(pattern.ink, x, y)
    @bodies.paint(pattern.bodies, x, y)
  }
}

// Returns the ink without the symbols.
pub fn Sheet.lines(self) -> Bitmap {
  var lines = copy @ink
  lines.erase(@bodies, 0, 0)
  lines
}

// Returns the position of the first layer that clashes with the tile. There has to be one.
pub fn find_clash(layers: [Layer], tile: Tile, view: Rect, style: Style) -> Int {
  var alone = Sheet.new(view)
  alone.add(tile)
  found = layers.find_where(layer => {
    region = rasterize(layer.outline, layer.holes, view, style.line_width) else return false
    alone.clashes_with(Tile { cover: region.cover(), room: region.room(), pattern: none, region })
  })

  found else panic("the sheet only has these layers")
}
