// The terms in which `draw` makes its claims. None of this is run.

part of pebbles

spec fn has_callouts(at: Int, drawn: Tile?, callouts: [Callout]) -> Bool {
  opaque
  count = callouts.count(callout => callout.layer == at)
  tile = drawn else return count == 0
  count == tile.callouts_due() and every piece in tile.blank_pieces() {
    any callout in callouts { callout.layer == at and tile.has_in(piece, callout.dot()) }
  }
}

spec fn stands_out(
  callout: Callout,
  section: Bitmap,
  layers: [Layer],
  page: Rect,
  style: Style,
  traced: Overlay,
) -> Bool {
  opaque
  any pixel: Pixel {
    (pixel.x - callout.x).abs() <= style.line_width
      and (pixel.y - callout.y).abs() <= style.line_width
      and section.has(pixel)
      and not traced.ink.has(pixel)
      and every at in 0..layers.size {
        if Tile.of(layers[at], page, style, traced) is some(tile) {
          not tile.has(tile.region.boundary, pixel)
        }
      }
  }
}

spec fn have_codes(callouts: [Callout], layers: [Layer]) -> Bool {
  every callout in callouts {
    0 <= callout.layer < layers.size
      and if layers[callout.layer].code is some(code) {
        callout.letters == code.text
      } else {
        is_no_code(callout.letters, layers)
      }
  }
}

// Says that each layer in view is in one row of the legend, which has its name and just the letters
// that its callouts have. Layers only share a row if they're alike, and no two rows' tags read the
// same.
spec fn is_key_to(entries: [Entry], layers: [Layer], fills: [Fill], callouts: [Callout]) -> Bool {
  opaque
  fills.size == layers.size
    and (every at, fill in fills {
      (fill is not :out_of_view) == any entry in entries { entry.layers.has(at) }
    })
    and (every entry in entries {
      entry.layers.size > 0 and every at in entry.layers { 0 <= at < layers.size }
    })
    and (every entry in entries {
      every at in entry.layers {
        entry.name == layers[at].name
          and are_alike(layers[at], layers[entry.layers[0]])
          and every callout in callouts {
            callout.layer != at or entry.letters == some(callout.letters)
          }
      }
    })
    and (every entry in entries {
      entry.letters is none or any callout in callouts { entry.layers.has(callout.layer) }
    })
    and every row, entry in entries {
      every other in 0..row {
        are_told_apart(entry, entries[other])
          and every at in entry.layers { not entries[other].layers.has(at) }
      }
    }
}

spec fn are_told_apart(a: Entry, b: Entry) -> Bool {
  if a.letters is some(first) and b.letters is some(second) {
    first.upper_ascii() != second.upper_ascii()
  }
}

spec fn is_fill_of(fill: Fill, tile: Tile?) -> Bool {
  drawn = tile else return fill is :out_of_view
  pattern = drawn.pattern else return fill is :callout(_)
  fill is :symbols(marks) and marks == pattern.marks
}

spec fn are_shown(
  marks: [List<Mark>],
  layer: Layer,
  drawn: Tile?,
  section: Bitmap,
  callouts: [Callout],
  style: Style,
) -> Bool {
  opaque
  tile = drawn else return false
  marks.size == layer.mix.size
    and are_apart(marks, layer.mix, style.gap)
    and every portion, list in marks {
      every mark in list {
        is_shown(mark.figure(layer.mix[portion].symbol), tile, section, callouts, style)
      }
    }
}

spec fn is_shown(
  figure: Figure,
  tile: Tile,
  section: Bitmap,
  callouts: [Callout],
  style: Style,
) -> Bool {
  figure.is_clear_in(section, min(style.line_width, style.gap)) and every pixel: Pixel {
    if figure.reaches(pixel, style.gap) {
      tile.has(tile.region.inside, pixel)
        and (section.has(pixel) == figure.has(pixel) or is_on_a_leader(callouts, pixel))
    }
  }
}

spec fn are_clear_of(marks: [List<Mark>], layer: Layer, other: Tile?, gap: Int) -> Bool {
  opaque
  tile = other else return true
  marks.size == layer.mix.size and every portion, list in marks {
    every mark in list {
      every pixel: Pixel {
        not (mark.figure(layer.mix[portion].symbol).reaches(pixel, gap) and belongs_to(pixel, tile))
      }
    }
  }
}

spec fn avoid(marks: [List<Mark>], layer: Layer, ink: Bitmap, gap: Int) -> Bool {
  opaque
  marks.size == layer.mix.size and every portion, list in marks {
    every mark in list {
      every pixel: Pixel {
        not (mark.figure(layer.mix[portion].symbol).reaches(pixel, gap) and ink.has(pixel))
      }
    }
  }
}

// Says that a pixel is between a layer's lines, or on one.
spec fn belongs_to(pixel: Pixel, tile: Tile) -> Bool {
  tile.has(tile.region.inside, pixel) or tile.has(tile.region.boundary, pixel)
}

spec fn has_lines_of(section: Bitmap, drawn: Tile?) -> Bool {
  opaque
  tile = drawn else return true
  every pixel: Pixel {
    if tile.has(tile.region.boundary, pixel) { section.has(pixel) }
  }
}
