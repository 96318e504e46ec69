// Fills geological sections with whole symbols. Start with `draw`.
//
// This has the names that a caller uses, and `draw` with the Job that does its work. The terms of
// its claims are in promises.stet, and the steps that prove them in proofs/pebbles.stet.

pub module

part promises, proofs/pebbles

import parallel
import ./anchors { sites_in }
import ./bitmap { Pixel }
import ./callouts { Target, add_callouts, is_on_a_leader, spares }
import ./clearance { Figure, narrower_gap_reaches_less, reach_when_moved }
import ./cuts as cutting { Overlay, no_cuts }
import ./ground
import ./layer as layering { are_apart, follows_mix }
import ./legend {
  Draft, are_alike, find_clashing_codes, have_clashing_codes, have_own_codes, is_no_code,
}
import ./obstacles { is_far_from }
import ./region
import ./sheet { Sheet, find_clash }
import ./style
import ./symbol
import ./tile { Tile }

pub type Bitmap = bitmap.Bitmap
pub type Extent = bitmap.Extent
pub type Rect = bitmap.Rect
pub type BadArt = bitmap.BadArt

pub type Symbol = symbol.Symbol
pub type Kind = symbol.Kind
pub type BlankSymbol = symbol.BlankSymbol
pub type Pose = symbol.Pose
pub type Sprite = symbol.Sprite

pub type Point = region.Point
pub type Layer = layering.Layer
pub type Portion = layering.Portion
pub type Dip = layering.Dip
pub type BadDip = layering.BadDip
pub type Code = layering.Code
pub type BadCode = layering.BadCode
pub type Length = layering.Length
pub type Cut = cutting.Cut
pub type CutKind = cutting.CutKind
pub type Cuts = cutting.Cuts
pub type BadCut = cutting.BadCut
pub type Style = style.Style
pub type Mark = ground.Mark
pub type Callout = callouts.Callout
pub type Legend = legend.Legend
pub type Entry = legend.Entry

// A section's width or height in pixels.
pub type Side = Int where 1 <= it <= 1 << 24

// What became of a layer. `symbols` has a list of marks for each portion of its mix. A layer with
// none has a `callout`, which is its first. Either kind may have others in `Drawing.callouts`.
pub type Fill = symbols(List<List<Mark>>) | callout(Callout) | out_of_view

pub data Drawing {
  // It's the size that was asked for, and more at the right or the bottom if callouts go there.
  section: Bitmap,

  legend: Legend,
  fills: List<Fill>,        // One for each layer, in the order that they were given.
  callouts: List<Callout>,  // All of them, in the order of their layers.
}

// Each number is a layer's position in the list, from 0.
pub type Problem =
  | too_few_points(Int)
  | point_out_of_range(Int)
  | empty_mix(Int)
  | overlap(Int, Int)
  | same_code(Int, Int)

Problem is Shown {
  fn text(self) -> Text {
    match self {
      :too_few_points(at) => "layer {at} has an outline or a hole with fewer than three points"
      :point_out_of_range(at) => "layer {at} has a coordinate that isn't from -1e12 to 1e12"
      :empty_mix(at) => "layer {at} has no symbol with a share above 0"
      :overlap(first, second) => "layers {first} and {second} overlap. For a lens, cut a hole"
      :same_code(first, second) => {
        "layers {first} and {second} have codes that read the same, so they need the same name, "
          + "mix and spacing, and the code written the same way"
      }
    }
  }
}

// Draws a section. The same arguments always give the same drawing.
pub fn draw(
  width: Side,
  height: Side,
  layers: [Layer],
  style: Style = Style {},
  cuts: Cuts = no_cuts,
) -> Drawing fails Problem {
  spec page = Rect { x: 0, y: 0, width, height }
  spec traced = Overlay.of(cuts, page, style.line_width)

  // Each layer gets what it would if there were no others.
  claim if succeeds {
    result.fills.size == layers.size and every at in 0..layers.size {
      is_fill_of(result.fills[at], Tile.of(layers[at], page, style, traced))
    }
  }

  claim if succeeds {
    every at in 0..layers.size {
      if result.fills[at] is :symbols(marks) { follows_mix(marks, layers[at]) }
    }
  }

  // The picture has each symbol whole and inside its layer, with no other ink within the gap but
  // leaders, which keep a gap of their own.
  claim if succeeds {
    every at in 0..layers.size {
      if result.fills[at] is :symbols(marks) {
        are_shown(
          marks,
          layers[at],
          Tile.of(layers[at], page, style, traced),
          result.section,
          result.callouts,
          style,
        )
      }
    }
  }

  // No other layer comes within the gap of a symbol, even where its ink would be hidden under it.
  claim if succeeds {
    every at in 0..layers.size {
      every other in 0..layers.size {
        if other != at and result.fills[at] is :symbols(marks) {
          are_clear_of(marks, layers[at], Tile.of(layers[other], page, style, traced), style.gap)
        }
      }
    }
  }

  // No line is broken.
  claim if succeeds {
    every at in 0..layers.size {
      has_lines_of(result.section, Tile.of(layers[at], page, style, traced))
    }
  }

  // Each cut is drawn whole, and none has any ink within the gap of a symbol.
  claim if succeeds {
    every pixel: Pixel {
      if traced.ink.has(pixel) { result.section.has(pixel) }
    }
  }

  claim if succeeds {
    every at in 0..layers.size {
      if result.fills[at] is :symbols(marks) { avoid(marks, layers[at], traced.ink, style.gap) }
    }
  }

  // A callout's dot is in one of the pieces that its layer's own tile picks, or on that layer's
  // line.
  claim if succeeds {
    every callout in result.callouts {
      0 <= callout.layer < layers.size
        and Tile.of(layers[callout.layer], page, style, traced) is some(tile)
        and belongs_to(callout.dot(), tile)
        and tile.calls_for(callout.dot())
    }
  }

  // A callout's dot has ink where no layer's line or cut has any, unless it's said to be hidden.
  claim if succeeds {
    every callout in result.callouts {
      callout.is_hidden or stands_out(callout, result.section, layers, page, style, traced)
    }
  }

  // A layer has the callouts that its own tile calls for, with a dot in each blank piece.
  claim if succeeds {
    every at in 0..layers.size {
      has_callouts(at, Tile.of(layers[at], page, style, traced), result.callouts)
        and if result.fills[at] is :callout(callout) {
          callout.layer == at and result.callouts.has(callout)
        }
    }
  }

  // If a layer has a code, each of its callouts has that, as it was written. If it has none, their
  // letters don't read as any layer's code.
  claim if succeeds { have_codes(result.callouts, layers) }

  // Only layers that are alike have codes that read the same, and only others are refused for that.
  claim if succeeds { have_own_codes(layers) }
  claim if fails :same_code(first, second) {
    0 <= first < second < layers.size and have_clashing_codes(layers[first], layers[second])
  }

  // The legend lists each layer in view once, under its name and the letters of its callouts. Its
  // only other row is the last, and it has that just if a fault is in view.
  claim if succeeds {
    entries = result.legend.entries
    rows = entries.size - Int(traced.has_faults())
    rows >= 0
      and is_key_to(entries[..rows], layers, result.fills, result.callouts)
      and if traced.has_faults() { entries[rows].is_for_faults() }
  }

  for at, layer in layers { check(layer, at) }
  if find_clashing_codes(layers) is some((first, second)) { fail :same_code(first, second) }

  view = Rect { x: 0, y: 0, width, height }
  var paper = Sheet.new(view), key = Draft.new(), targets = List<Target>()
  overlay = Overlay.of(cuts, view, style.line_width)
  job = Job { layers, view, style, overlay }
  outcomes = job.lay_down(edit paper, edit key, edit targets)
  paper.add_cuts(overlay)

  // Callouts come last, since they have to keep clear of every layer and cut.
  spec (laid, known) = (paper, outcomes)
  letters = key.letters_of(targets.map(target => target.row), layers)
  (callouts, section) = add_callouts(paper, targets, letters, style)
  proof picture_is_right(job, outcomes, laid, section, callouts)
  proof dots_stand_out(job, laid, section, callouts)
  proof callouts_are_right(job, targets, letters, callouts)
  fills = fills_from(outcomes, callouts)
  legend = key.finish(layers, letters, overlay.has_faults(), style)
  proof legend_is_right(
    layers,
    known,
    fills,
    targets,
    callouts,
    key,
    letters,
    legend.entries[..legend.entries.size - Int(overlay.has_faults())],
  )
  Drawing { section, legend, fills, callouts }
}

// A Fill before there are any callouts. `too_thin` has the position of the layer's first target.
type Outcome = filled(List<List<Mark>>) | too_thin(Int) | out_of_view

data Job { layers: [Layer], view: Rect, style: Style, overlay: read Overlay }

// This many layers are drawn side by side, which limits how many tiles are in memory.
const batch_size = 16

// Draws each layer by itself, and adds it to the sheet, the legend and the callouts' targets.
fn Job.lay_down(
  self,
  edit paper: Sheet,
  edit key: Draft,
  edit targets: List<Target>,
) -> List<Outcome> fails Problem {
  proved require paper.is_sound() and key.is_blank() and targets.is_empty()
  claim if succeeds { are_listed(result, @layers, key) and have_rows(targets, key) }

  claim if succeeds {
    @are_aimed(targets, @layers.size) and have_first_targets(result, targets)
  }

  claim if succeeds { paper.is_sound() and @is_on(paper, @layers.size) }
  claim if succeeds {
    result.size == @layers.size and every at in 0..result.size {
      is_outcome_of(result[at], Tile.of(@layers[at], @view, @style, @overlay))
    }
  }

  var outcomes = List<Outcome>()
  while outcomes.size < @layers.size {
    decreases @layers.size - outcomes.size

    start = outcomes.size
    batch = @layers[start..].first_items(batch_size)
    tiles = parallel.map(batch, layer => Tile.of(layer, @view, @style, @overlay))
    for offset, tile in tiles {
      invariant outcomes.size == start + offset
        and paper.is_sound()
        and @is_on(paper, start + offset)
      invariant are_listed(outcomes, @layers, key) and have_rows(targets, key)
      invariant @are_aimed(targets, start + offset) and have_first_targets(outcomes, targets)
      invariant every at in 0..outcomes.size {
        is_outcome_of(outcomes[at], Tile.of(@layers[at], @view, @style, @overlay))
      }

      outcome = @add(tile, start + offset, edit paper, edit key, edit targets)
      outcomes.push(outcome)
    }
  }

  outcomes
}

fn Job.add(
  self,
  drawn: Tile?,
  at: Int,
  edit paper: Sheet,
  edit key: Draft,
  edit targets: List<Target>,
) -> Outcome fails Problem {
  proved require paper.is_sound() and 0 <= at < @layers.size and @is_on(paper, at)
  proved require identical(drawn, Tile.of(@layers[at], @view, @style, @overlay))
  proved require key.is_for(@layers, at) and have_rows(targets, key) and @are_aimed(targets, at)
  claim terminates
  claim if succeeds {
    key.is_for(@layers, at + 1) and is_listing(result, at, old key, key)
  }

  claim if succeeds { paper.is_sound() and @is_on(paper, at + 1) }
  claim if succeeds {
    is_outcome_of(result, drawn) and has_first_target(result, at, targets)
  }

  claim if succeeds { have_rows(targets, key) and @are_aimed(targets, at + 1) }
  claim targets.size >= (old targets).size
    and every earlier, target in old targets { targets[earlier] == target }

  tile = drawn else return :out_of_view
  if paper.clashes_with(tile) { fail :overlap(find_clash(@layers, tile, @view, @style), at) }
  paper.add(tile)
  row = key.add(@layers, at)
  first = targets.size
  targets += sites_in(tile, at).map(site => Target { layer: at, row, site })
  proof more_aimed(self, at, drawn, old targets, targets[first..])

  pattern = tile.pattern else return :too_thin(first)
  :filled(pattern.marks)
}

fn fills_from(take outcomes: List<Outcome>, callouts: [Callout]) -> List<Fill> {
  claim result.size == (old outcomes).size and are_fills_from(result, old outcomes, callouts)

  var fills = List<Fill>()
  for at, outcome in take outcomes {
    invariant fills.size == at

    fills.push(match take outcome {
      :filled(marks) => :symbols(marks)
      :too_thin(first) => :callout(callouts[first])
      :out_of_view => :out_of_view
    })
  }

  fills
}

fn check(layer: Layer, at: Int) fails Problem {
  check_ring(layer.outline, at)
  for hole in layer.holes { check_ring(hole, at) }
  if layer.mix.all(portion => portion.share == 0) { fail :empty_mix(at) }
}

fn check_ring(ring: [Point], at: Int) fails Problem {
  if ring.size < 3 { fail :too_few_points(at) }
  if not ring.all(point => point.is_in_range()) { fail :point_out_of_range(at) }
}
