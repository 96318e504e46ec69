// Fills geological sections with whole symbols. Start with `draw`.

pub module

part proofs/pebbles

import parallel
import ./anchors { Anchor, anchors_in }
import ./bitmap { Pixel }
import ./callouts { ThinLayer, add_callouts, is_on_a_leader, spares }
import ./clearance { Figure, narrower_gap_reaches_less, reach_when_moved }
import ./ground
import ./layer as layering { are_apart, follows_mix }
import ./legend { Draft, are_alike }
import ./obstacles { is_far_from }
import ./region
import ./sheet { Sheet, Tile, find_clash }
import ./symbol

pub type Bitmap = bitmap.Bitmap
pub type Extent = bitmap.Extent
pub type Rect = bitmap.Rect
pub type BadArt = bitmap.BadArt

pub type Symbol = symbol.Symbol
pub type Kind = symbol.Kind
pub type BlankSymbol = symbol.BlankSymbol
pub type Pose = symbol.Pose
pub type Sprite = symbol.Sprite

pub type Point = region.Point
pub type Layer = layering.Layer
pub type Portion = layering.Portion
pub type Length = layering.Length
pub type Style = sheet.Style
pub type Mark = ground.Mark
pub type Callout = callouts.Callout
pub type Legend = legend.Legend
pub type Entry = legend.Entry

// A section's width or height in pixels.
pub type Side = Int where 1 <= it <= 1 << 24

// What became of a layer. `symbols` has a list of marks for each portion of its mix.
pub type Fill = symbols(List<List<Mark>>) | callout(Callout) | out_of_view

pub data Drawing {
  // It's the size that was asked for, and more at the right or the bottom if callouts go there.
  section: Bitmap,

  legend: Legend,
  fills: List<Fill>,        // One for each layer, in the order that they were given.
  callouts: List<Callout>,  // All of them, in the order of their layers.
}

// Each number is a layer's position in the list, from 0.
pub type Problem =
  | too_few_points(Int)
  | point_out_of_range(Int)
  | empty_mix(Int)
  | overlap(Int, Int)

Problem is Shown {
  fn text(self) -> Text {
    match self {
      :too_few_points(at) => "layer {at} has an outline or a hole with fewer than three points"
      :point_out_of_range(at) => "layer {at} has a coordinate that isn't from -1e12 to 1e12"
      :empty_mix(at) => "layer {at} has no symbol with a share above 0"
      :overlap(first, second) => "layers {first} and {second} overlap. For a lens, cut a hole"
    }
  }
}

// Draws a section. The same arguments always give the same drawing.
pub fn draw(width: Side, height: Side, layers: [Layer], style: Style = Style {}) -> Drawing
    fails Problem {
  spec page = Rect { x: 0, y: 0, width, height }

  // Each layer gets what it would if there were no others.
  claim if succeeds {
    result.fills.size == layers.size and every at in 0..layers.size {
      is_fill_of(result.fills[at], Tile.of(layers[at], page, style))
    }
  }

  claim if succeeds {
    every at in 0..layers.size {
      if result.fills[at] is :symbols(marks) { follows_mix(marks, layers[at]) }
    }
  }

  // The picture has each symbol whole and inside its layer, with no other ink within the gap but
  // leaders, which keep a gap of their own.
  claim if succeeds {
    every at in 0..layers.size {
      if result.fills[at] is :symbols(marks) {
        are_shown(
          marks,
          layers[at],
          Tile.of(layers[at], page, style),
          result.section,
          result.callouts,
          style,
        )
      }
    }
  }

  // No other layer comes within the gap of a symbol, even where its ink would be hidden under it.
  claim if succeeds {
    every at in 0..layers.size {
      every other in 0..layers.size {
        if other != at and result.fills[at] is :symbols(marks) {
          are_clear_of(marks, layers[at], Tile.of(layers[other], page, style), style.gap)
        }
      }
    }
  }

  // No line is broken.
  claim if succeeds {
    every at in 0..layers.size {
      has_lines_of(result.section, Tile.of(layers[at], page, style))
    }
  }

  // A callout's dot is in its own layer, or on that layer's line.
  claim if succeeds {
    every at in 0..layers.size {
      if result.fills[at] is :callout(callout) {
        Tile.of(layers[at], page, style) is some(tile)
          and belongs_to(Pixel { x: callout.x, y: callout.y }, tile)
      }
    }
  }

  // The legend lists each layer in view once, under its name and the letters of its callout.
  claim if succeeds { is_key_to(result.legend.entries, layers, result.fills) }

  for at, layer in layers { check(layer, at) }

  view = Rect { x: 0, y: 0, width, height }
  var paper = Sheet.new(view), key = Draft.new()
  job = Job { layers, view, style }
  outcomes = job.lay_down(edit paper, edit key)

  // Callouts come last, since they have to keep clear of every layer.
  spec (laid, unlettered) = (paper, key)
  thin = thin_layers(outcomes, edit key)
  (callouts, section) = add_callouts(paper, thin, style)
  proof picture_is_right(job, outcomes, laid, section, callouts)
  spec known = outcomes
  fills = fills_from(outcomes, callouts)
  legend = key.finish(layers, style)
  proof legend_is_right(layers, known, fills, unlettered, key, legend.entries)
  Drawing { section, legend, fills, callouts }
}

// Gives letters to the rows of the layers that are too thin, and returns those layers in order.
fn thin_layers(outcomes: [Outcome], edit key: Draft) -> List<ThinLayer> {
  claim terminates
  claim key.has_rows_of(old key) and are_thin_ones(result, outcomes, key)

  var thin = List<ThinLayer>()
  for outcome in outcomes {
    if outcome is :too_thin(row, anchors) {
      thin.push(ThinLayer { letters: key.letter(row), anchors })
    }
  }

  thin
}

// There's a callout for each layer that's too thin, in order.
fn fills_from(take outcomes: List<Outcome>, callouts: [Callout]) -> List<Fill> {
  claim result.size == (old outcomes).size and are_fills_from(result, old outcomes, callouts)

  var fills = List<Fill>(), used = 0
  for at, outcome in take outcomes {
    invariant fills.size == at and used == thin_before(old outcomes, at)

    fills.push(match take outcome {
      :filled(marks) => :symbols(marks)
      :too_thin(_, _) => {
        used += 1
        :callout(callouts[used - 1])
      }
      :hidden => :out_of_view
    })
  }

  fills
}

// Says that each layer in view is in one row of the legend, which has its name and any letters that
// its callout has. Layers only share a row if they're alike, and no two rows have the same letters.
spec fn is_key_to(entries: [Entry], layers: [Layer], fills: [Fill]) -> Bool {
  opaque
  fills.size == layers.size
    and (every at, fill in fills {
      (fill is not :out_of_view) == any entry in entries { entry.layers.has(at) }
    })
    and (every entry in entries {
      entry.layers.size > 0 and every at in entry.layers { 0 <= at < layers.size }
    })
    and (every entry in entries {
      every at in entry.layers {
        entry.name == layers[at].name
          and are_alike(layers[at], layers[entry.layers[0]])
          and if fills[at] is :callout(callout) { entry.letters == some(callout.letters) }
      }
    })
    and every row, entry in entries {
      every other in 0..row {
        (entry.letters is none or entry.letters != entries[other].letters)
          and every at in entry.layers { not entries[other].layers.has(at) }
      }
    }
}

spec fn is_fill_of(fill: Fill, tile: Tile?) -> Bool {
  drawn = tile else return fill is :out_of_view
  pattern = drawn.pattern else return fill is :callout(_)
  fill is :symbols(marks) and marks == pattern.marks
}

spec fn are_shown(
  marks: [List<Mark>],
  layer: Layer,
  drawn: Tile?,
  section: Bitmap,
  callouts: [Callout],
  style: Style,
) -> Bool {
  opaque
  tile = drawn else return false
  marks.size == layer.mix.size
    and are_apart(marks, layer.mix, style.gap)
    and every portion, list in marks {
      every mark in list {
        is_shown(mark.figure(layer.mix[portion].symbol), tile, section, callouts, style)
      }
    }
}

spec fn is_shown(
  figure: Figure,
  tile: Tile,
  section: Bitmap,
  callouts: [Callout],
  style: Style,
) -> Bool {
  figure.is_clear_in(section, min(style.line_width, style.gap)) and every pixel: Pixel {
    if figure.reaches(pixel, style.gap) {
      tile.has(tile.region.inside, pixel)
        and (section.has(pixel) == figure.has(pixel) or is_on_a_leader(callouts, pixel))
    }
  }
}

spec fn are_clear_of(marks: [List<Mark>], layer: Layer, other: Tile?, gap: Int) -> Bool {
  opaque
  tile = other else return true
  marks.size == layer.mix.size and every portion, list in marks {
    every mark in list {
      every pixel: Pixel {
        not (mark.figure(layer.mix[portion].symbol).reaches(pixel, gap) and belongs_to(pixel, tile))
      }
    }
  }
}

// Says that a pixel is between a layer's lines, or on one.
spec fn belongs_to(pixel: Pixel, tile: Tile) -> Bool {
  tile.has(tile.region.inside, pixel) or tile.has(tile.region.boundary, pixel)
}

spec fn has_lines_of(section: Bitmap, drawn: Tile?) -> Bool {
  opaque
  tile = drawn else return true
  every pixel: Pixel {
    if tile.has(tile.region.boundary, pixel) { section.has(pixel) }
  }
}

// A Fill before there are any callouts. `too_thin` has the layer's row in the legend.
type Outcome = filled(List<List<Mark>>) | too_thin(Int, List<Anchor>) | hidden

spec fn is_outcome_of(outcome: Outcome, tile: Tile?) -> Bool {
  drawn = tile else return outcome is :hidden
  pattern = drawn.pattern
    else return outcome is :too_thin(_, anchors)
      and every anchor in anchors { drawn.has(drawn.cover, Pixel { x: anchor.x, y: anchor.y }) }

  outcome is :filled(marks) and marks == pattern.marks
}

data Job { layers: [Layer], view: Rect, style: Style }

// This many layers are drawn side by side, which limits how many tiles are in memory.
const batch_size = 16

// Draws each layer by itself, and adds it to the sheet and the legend.
fn Job.lay_down(self, edit paper: Sheet, edit key: Draft) -> List<Outcome> fails Problem {
  proved require paper.is_sound() and key.is_blank()
  claim if succeeds { are_listed(result, @layers, key) }
  claim if succeeds { paper.is_sound() and @is_on(paper, @layers.size) }
  claim if succeeds {
    result.size == @layers.size and every at in 0..result.size {
      is_outcome_of(result[at], Tile.of(@layers[at], @view, @style))
    }
  }

  var outcomes = List<Outcome>()
  while outcomes.size < @layers.size {
    decreases @layers.size - outcomes.size

    start = outcomes.size
    batch = @layers[start..].first_items(batch_size)
    tiles = parallel.map(batch, layer => Tile.of(layer, @view, @style))
    for offset, tile in tiles {
      invariant outcomes.size == start + offset
        and paper.is_sound()
        and @is_on(paper, start + offset)
      invariant are_listed(outcomes, @layers, key)
      invariant every at in 0..outcomes.size {
        is_outcome_of(outcomes[at], Tile.of(@layers[at], @view, @style))
      }

      outcome = @add(tile, start + offset, edit paper, edit key)
      outcomes.push(outcome)
    }
  }

  outcomes
}

fn Job.add(self, drawn: Tile?, at: Int, edit paper: Sheet, edit key: Draft) -> Outcome
    fails Problem {
  proved require paper.is_sound() and 0 <= at < @layers.size and @is_on(paper, at)
  proved require identical(drawn, Tile.of(@layers[at], @view, @style))
  proved require key.is_for(@layers, at)
  claim terminates
  claim if succeeds {
    key.is_for(@layers, at + 1) and is_listing(result, at, old key, key)
  }

  claim if succeeds { paper.is_sound() and @is_on(paper, at + 1) }
  claim if succeeds { is_outcome_of(result, drawn) }

  tile = drawn else return :hidden
  if paper.clashes_with(tile) { fail :overlap(find_clash(@layers, tile, @view, @style), at) }
  paper.add(tile)
  row = key.add(@layers, at)
  pattern = tile.pattern else return :too_thin(row, anchors_in(tile, at, @style.line_width))
  :filled(pattern.marks)
}

fn check(layer: Layer, at: Int) fails Problem {
  check_ring(layer.outline, at)
  for hole in layer.holes { check_ring(hole, at) }
  if layer.mix.all(portion => portion.share == 0) { fail :empty_mix(at) }
}

fn check_ring(ring: [Point], at: Int) fails Problem {
  if ring.size < 3 { fail :too_few_points(at) }
  if not ring.all(point => point.is_in_range()) { fail :point_out_of_range(at) }
}
