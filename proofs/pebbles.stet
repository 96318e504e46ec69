// The steps from each layer's own pattern to the finished picture.

part of pebbles

spec fn Job.tile(self, at: Int) -> Tile? {
  require 0 <= at < @layers.size

  Tile.of(@layers[at], @view, @style, @overlay)
}

spec fn is_outcome_of(outcome: Outcome, tile: Tile?) -> Bool {
  drawn = tile else return outcome is :out_of_view
  pattern = drawn.pattern else return outcome is :too_thin(_)
  outcome is :filled(marks) and marks == pattern.marks
}

// Says that the sheet shows the first `count` layers, and that none reaches into another's room.
spec fn Job.is_on(self, paper: Sheet, count: Int) -> Bool {
  opaque
  count <= @layers.size and every at in 0..count {
    if @tile(at) is some(tile) {
      paper.shows(tile) and every other in 0..count {
        if other != at and @tile(other) is some(neighbor) { tile.keeps_out(neighbor) }
      }
    }
  }
}

proof fn picture_is_right(
  job: Job,
  outcomes: [Outcome],
  paper: Sheet,
  section: Bitmap,
  callouts: [Callout],
) {
  spec (count, gap) = (job.layers.size, job.style.gap)

  require outcomes.size == count, every at in 0..count { is_outcome_of(outcomes[at], job.tile(at)) }
  require job.is_on(paper, count), spares(section, paper, callouts, job.style)

  claim every at in 0..count {
    if outcomes[at] is :filled(marks) {
      are_shown(marks, job.layers[at], job.tile(at), section, callouts, job.style)
    }
  } by {
    symbols_are_shown(
      outcomes[at],
      job.layers[at],
      job.tile(at),
      paper,
      section,
      callouts,
      job.style,
    )
  }

  claim every at in 0..count {
    every other in 0..count {
      if other != at and outcomes[at] is :filled(marks) {
        are_clear_of(marks, job.layers[at], job.tile(other), gap)
      }
    }
  } by {
    symbols_are_clear(outcomes[at], job.layers[at], job.tile(at), job.tile(other), gap)
  }

  claim every at in 0..count {
    if outcomes[at] is :filled(marks) { avoid(marks, job.layers[at], job.overlay.ink, gap) }
  } by {
    symbols_avoid_cuts(outcomes[at], job.layers[at], job.tile(at), job.overlay, gap)
  }

  claim every at in 0..count { has_lines_of(section, job.tile(at)) }
}

spec fn is_tile_for(drawn: Tile?, layer: Layer, gap: Int) -> Bool {
  tile = drawn else return true
  tile.is_sound()
    and if tile.pattern is some(pattern) {
      pattern.is_drawn(layer.mix, tile.room, tile.region.window, gap)
        and pattern.is_drawn(layer.mix, tile.region.inside, tile.region.window, gap)
    }
}

proof fn figure_is_shown(
  figure: Figure,
  tile: Tile,
  paper: Sheet,
  section: Bitmap,
  callouts: [Callout],
  style: Style,
) {
  spec gap = style.gap
  spec local = figure.from(tile.region.window.x, tile.region.window.y)

  require tile.is_sound(), paper.shows(tile), spares(section, paper, callouts, style)
  require tile.pattern is some(pattern) and local.is_clear_in(pattern.ink, gap)
  require local.is_within(tile.room, gap), local.is_within(tile.region.inside, gap)

  claim is_shown(figure, tile, section, callouts, style)

  reach_when_moved(figure, tile.region.window.x, tile.region.window.y, gap)
  prove every pixel: Pixel {
    if figure.reaches(pixel, gap) {
      tile.has(tile.room, pixel)
        and tile.has(tile.region.inside, pixel)
        and paper.cover.has(pixel)
        and paper.ink.has(pixel) == figure.has(pixel)
    }
  }

  prove every own: Pixel {
    if figure.has(own) {
      figure.reaches(own, gap) and paper.symbols.has(own) and paper.bodies.has(own)
    }
  }

  narrower_gap_reaches_less(figure, style.leader_gap(), gap)
}

proof fn symbols_are_shown(
  outcome: Outcome,
  layer: Layer,
  drawn: Tile?,
  paper: Sheet,
  section: Bitmap,
  callouts: [Callout],
  style: Style,
) {
  require is_outcome_of(outcome, drawn),
    is_tile_for(drawn, layer, style.gap),
    spares(section, paper, callouts, style)
  require if drawn is some(tile) { paper.shows(tile) }
  claim if outcome is :filled(marks) { are_shown(marks, layer, drawn, section, callouts, style) }

  if drawn is some(tile) and tile.pattern is some(pattern) {
    prove every portion, list in pattern.marks {
      every mark in list {
        is_shown(mark.figure(layer.mix[portion].symbol), tile, section, callouts, style)
      }
    } by {
      figure_is_shown(mark.figure(layer.mix[portion].symbol), tile, paper, section, callouts, style)
    }
  }
}

proof fn symbols_are_clear(outcome: Outcome, layer: Layer, drawn: Tile?, other: Tile?, gap: Int) {
  require is_outcome_of(outcome, drawn), is_tile_for(drawn, layer, gap)
  require if drawn is some(tile) and other is some(neighbor) {
    tile.keeps_out(neighbor) and neighbor.is_sound()
  }

  claim if outcome is :filled(marks) { are_clear_of(marks, layer, other, gap) }

  if drawn is some(tile) and tile.pattern is some(pattern) and other is some(neighbor) {
    prove every portion, list in pattern.marks {
      every mark in list {
        every pixel: Pixel {
          if mark.figure(layer.mix[portion].symbol).reaches(pixel, gap) {
            tile.has(tile.room, pixel)
          }
        }
      }
    } by {
      reach_when_moved(
        mark.figure(layer.mix[portion].symbol),
        tile.region.window.x,
        tile.region.window.y,
        gap,
      )
    }
  }
}

proof fn symbols_avoid_cuts(
  outcome: Outcome,
  layer: Layer,
  drawn: Tile?,
  overlay: Overlay,
  gap: Int,
) {
  require is_outcome_of(outcome, drawn), is_tile_for(drawn, layer, gap)
  require if drawn is some(tile) { tile.is_clear_of(overlay) }
  claim if outcome is :filled(marks) { avoid(marks, layer, overlay.ink, gap) }

  if drawn is some(tile) and tile.pattern is some(pattern) {
    prove every portion, list in pattern.marks {
      every mark in list {
        every pixel: Pixel {
          if mark.figure(layer.mix[portion].symbol).reaches(pixel, gap) {
            tile.has(tile.region.inside, pixel)
          }
        }
      }
    } by {
      reach_when_moved(
        mark.figure(layer.mix[portion].symbol),
        tile.region.window.x,
        tile.region.window.y,
        gap,
      )
    }
  }
}

// Says that each of these layers is in one row if it's in view.
spec fn are_listed(outcomes: [Outcome], layers: [Layer], key: Draft) -> Bool {
  key.is_for(layers, outcomes.size)
    and every at, outcome in outcomes { is_listed(outcome, at, key) }
}

spec fn is_listed(outcome: Outcome, at: Int, key: Draft) -> Bool {
  (outcome is not :out_of_view) == (any row: Int { key.lists(row, at) }) and every row: Int {
    every other: Int {
      if key.lists(row, at) and key.lists(other, at) { row == other }
    }
  }
}

spec fn is_listing(outcome: Outcome, at: Int, earlier: Draft, key: Draft) -> Bool {
  is_listed(outcome, at, key) and every row: Int {
    every other: Int {
      other == at or key.lists(row, other) == earlier.lists(row, other)
    }
  }
}

// Says that each target has its layer's row.
spec fn have_rows(targets: [Target], key: Draft) -> Bool {
  every target in targets { key.lists(target.row, target.layer) }
}

// Says that the targets are those of the first `count` layers.
spec fn Job.are_aimed(self, targets: [Target], count: Int) -> Bool {
  opaque
  count <= @layers.size
    and (every target in targets {
      0 <= target.layer < count and is_within(target, @tile(target.layer))
    })
    and every at in 0..count { has_targets(at, @tile(at), targets) }
}

spec fn is_within(target: Target, drawn: Tile?) -> Bool {
  opaque
  drawn is some(tile) and target.site.is_in(tile)
}

spec fn has_targets(at: Int, drawn: Tile?, targets: [Target]) -> Bool {
  opaque
  count = targets.count(target => target.layer == at)
  tile = drawn else return count == 0
  count == tile.callouts_due() and every piece in tile.blank_pieces() {
    any target in targets { target.layer == at and target.site.is_for(piece, tile) }
  }
}

proof fn more_aimed(job: Job, at: Int, drawn: Tile?, earlier: [Target], added: [Target]) {
  require 0 <= at < job.layers.size, identical(drawn, job.tile(at)), job.are_aimed(earlier, at)
  require every target in added { target.layer == at and is_within(target, drawn) }
  require if drawn is some(tile) {
    added.size == tile.callouts_due()
      and every index, piece in tile.blank_pieces() { added[index].site.is_for(piece, tile) }
  } else {
    added.size == 0
  }

  claim job.are_aimed(earlier + added, at + 1)
}

spec fn has_first_target(outcome: Outcome, at: Int, targets: [Target]) -> Bool {
  if outcome is :too_thin(first) { 0 <= first < targets.size and targets[first].layer == at }
}

spec fn have_first_targets(outcomes: [Outcome], targets: [Target]) -> Bool {
  every at, outcome in outcomes { has_first_target(outcome, at, targets) }
}

spec fn are_for(callouts: [Callout], targets: [Target], letters: Map<Int, Text>) -> Bool {
  callouts.size == targets.size
    and every at, target in targets { callouts[at].is_for(target, letters) }
}

proof fn callouts_are_right(
  job: Job,
  targets: [Target],
  letters: Map<Int, Text>,
  callouts: [Callout],
) {
  require job.are_aimed(targets, job.layers.size), are_for(callouts, targets, letters)
  claim every callout in callouts {
    0 <= callout.layer < job.layers.size
      and job.tile(callout.layer) is some(tile)
      and belongs_to(callout.dot(), tile)
      and tile.calls_for(callout.dot())
  }

  claim every at in 0..job.layers.size { has_callouts(at, job.tile(at), callouts) }
}

proof fn dots_stand_out(job: Job, paper: Sheet, section: Bitmap, callouts: [Callout]) {
  require job.is_on(paper, job.layers.size)
  require every pixel: Pixel {
    if job.overlay.ink.has(pixel) { paper.ink.has(pixel) }
  }

  require every callout in callouts { callout.shows_or_tells(section, paper, job.style) }
  claim every callout in callouts {
    callout.is_hidden or stands_out(callout, section, job.layers, job.view, job.style, job.overlay)
  }
}

spec fn are_fills_from(fills: [Fill], outcomes: [Outcome], callouts: [Callout]) -> Bool {
  fills.size <= outcomes.size and every at, fill in fills {
    match outcomes[at] {
      :filled(marks) => fill is :symbols(own) and own == marks
      :too_thin(first) => fill is :callout(callout) and callouts.get(first) == some(callout)
      :out_of_view => fill is :out_of_view
    }
  }
}

proof fn legend_is_right(
  layers: [Layer],
  outcomes: [Outcome],
  fills: [Fill],
  targets: [Target],
  callouts: [Callout],
  key: Draft,
  letters: Map<Int, Text>,
  entries: [Entry],
) {
  require outcomes.size == layers.size, are_listed(outcomes, layers, key)
  require fills.size == layers.size, are_fills_from(fills, outcomes, callouts)
  require have_rows(targets, key),
    are_for(callouts, targets, letters),
    key.has_entries(entries, layers, letters)
  require have_own_codes(layers),
    key.is_tagged_by(letters, layers),
    every row, _ in letters {
      any target in targets { target.row == row }
    }

  claim is_key_to(entries, layers, fills, callouts) and have_codes(callouts, layers)
}
