// Fills geological sections with whole symbols. Start with `draw`.

pub module

import parallel
import ./bitmap
import ./callouts { Anchor, Planner, anchors_in }
import ./ground
import ./layer as layering
import ./legend { Draft }
import ./region
import ./sheet { Sheet, Tile, find_clash }
import ./symbol

pub type Bitmap = bitmap.Bitmap
pub type Extent = bitmap.Extent
pub type Rect = bitmap.Rect
pub type BadArt = bitmap.BadArt

pub type Symbol = symbol.Symbol
pub type Kind = symbol.Kind
pub type BlankSymbol = symbol.BlankSymbol
pub type Pose = symbol.Pose
pub type Sprite = symbol.Sprite

pub type Point = region.Point
pub type Layer = layering.Layer
pub type Portion = layering.Portion
pub type Length = layering.Length
pub type Style = sheet.Style
pub type Mark = ground.Mark
pub type Callout = callouts.Callout
pub type Legend = legend.Legend
pub type Entry = legend.Entry

// A section's width or height in pixels.
pub type Side = Int where 1 <= it <= 1 << 24

// What became of a layer. `symbols` has a list of marks for each portion of its mix.
pub type Fill = symbols(List<List<Mark>>) | callout(Callout) | out_of_view

pub data Drawing {
  // It's the size that was asked for, and more at the right or the bottom if a tag has to go there.
  section: Bitmap,

  legend: Legend,
  fills: List<Fill>,  // One for each layer, in the order that they were given.
}

// Each number is a layer's position in the list, from 0.
pub type Problem =
  | too_few_points(Int)
  | point_out_of_range(Int)
  | empty_mix(Int)
  | overlap(Int, Int)

Problem is Shown {
  fn text(self) -> Text {
    match self {
      :too_few_points(at) => "layer {at} has an outline or a hole with fewer than three points"
      :point_out_of_range(at) => "layer {at} has a coordinate that isn't from -1e12 to 1e12"
      :empty_mix(at) => "layer {at} has no symbol with a share above 0"
      :overlap(first, second) => "layers {first} and {second} overlap. For a lens, cut a hole"
    }
  }
}

// This many layers are drawn side by side, which limits how many tiles are in memory.
const batch_size = 16

// A layer that's waiting for its callout, and its row in the legend.
data Thin { at: Int, row: Int, anchors: List<Anchor> }

// Draws a section. The same arguments always give the same drawing.
pub fn draw(width: Side, height: Side, layers: [Layer], style: Style = Style {}) -> Drawing
    fails Problem {
  for at, layer in layers { check(layer, at) }

  view = Rect { x: 0, y: 0, width, height }
  var paper = Sheet.new(view), key = Draft.new(), fills = List<Fill>(), thin = List<Thin>()
  for batch in layers.chunks(batch_size) {
    tiles = parallel.map(batch, layer => Tile.of(layer, view, style))
    for drawn in take tiles {
      at = fills.size
      fills.push(:out_of_view)
      tile = take drawn else continue
      if paper.clashes_with(tile) { fail :overlap(find_clash(layers, tile, view, style), at) }
      paper.add(tile)
      row = key.add(layers, at)
      if tile.pattern is none {
        thin.push(Thin { at, row, anchors: anchors_in(tile, thin.size) })
      }

      if take tile.pattern is some(pattern) { fills[at] = :symbols(take pattern.marks) }
    }
  }

  // Callouts come last, since they have to keep clear of every layer.
  var planner = Planner.new(style)
  for layer in thin {
    fills[layer.at] = :callout(planner.add(paper, key.letter(layer.row), layer.anchors))
  }

  Drawing { section: planner.draw(paper), legend: key.finish(layers, style), fills }
}

fn check(layer: Layer, at: Int) fails Problem {
  check_ring(layer.outline, at)
  for hole in layer.holes { check_ring(hole, at) }
  if layer.mix.all(portion => portion.share == 0) { fail :empty_mix(at) }
}

fn check_ring(ring: [Point], at: Int) fails Problem {
  if ring.size < 3 { fail :too_few_points(at) }
  if not ring.all(point => point.is_in_range()) { fail :point_out_of_range(at) }
}
