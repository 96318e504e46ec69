// The key to a section, with a row for each material that's in view.

import ./bitmap { Bitmap, Rect }
import ./layer { Code, Layer, Portion }
import ./lettering { lettered, letters_for, number_for, tag }
import ./region { Point }
import ./shares { sum_of }
import ./style { Style }
import ./tile { Tile }

// One row. Layers share a row if they have the same name, mix, spacing and code. The row for faults
// comes last, and has no layers.
pub data Entry {
  name: Text,
  layers: List<Int>,  // Their positions in the list that was drawn.
  letters: Text?,     // What their callouts say, if any has one.
  swatch: Bitmap,     // A sample of their pattern, in a frame, or else of a fault's line.
}

// `picture` shows all the entries. They're also given apart, for setting in a font of your own.
pub data Legend { picture: Bitmap, entries: List<Entry> }

// Says that two layers can share a row.
internal spec fn are_alike(a: Layer, b: Layer) -> Bool {
  a.name == b.name and a.mix == b.mix and a.spacing == b.spacing and a.code == b.code
}

// Says that two layers' tags would read the same, though they can't share a row.
internal spec fn have_clashing_codes(a: Layer, b: Layer) -> Bool {
  a.code is some(first)
    and b.code is some(second)
    and first.text.upper_ascii() == second.text.upper_ascii()
    and not are_alike(a, b)
}

internal spec fn have_own_codes(layers: [Layer]) -> Bool {
  every a in layers {
    every b in layers { not have_clashing_codes(a, b) }
  }
}

internal spec fn is_no_code(letters: Str, layers: [Layer]) -> Bool {
  every layer in layers {
    if layer.code is some(code) { code.text.upper_ascii() != letters.upper_ascii() }
  }
}

fn can_share_row(a: Layer, b: Layer) -> Bool {
  a.code == b.code and a.name == b.name and a.mix == b.mix and a.spacing == b.spacing
}

// Returns the positions of two layers that one tag would name, though they can't share a row.
pub fn find_clashing_codes(layers: [Layer]) -> (Int, Int)? {
  claim if result is some((first, second)) {
    0 <= first < second < layers.size and have_clashing_codes(layers[first], layers[second])
  } else {
    have_own_codes(layers)
  }

  var owners = Map<Text, Int>()
  for at, layer in layers {
    invariant every capitals, owner in owners {
      0 <= owner < at and layers[owner].code is some(code) and code.text.upper_ascii() == capitals
    }

    invariant every earlier in layers[..at] {
      if earlier.code is some(code) {
        owners.get(code.text.upper_ascii()) is some(owner) and are_alike(layers[owner], earlier)
      }
    }

    code = layer.code else continue
    owner = owners.get_or_insert(code.text.upper_ascii(), at)
    if not can_share_row(layers[owner], layer) { return (owner, at) }
  }

  none
}

// An entry that has no letters or swatch yet.
data Row { layers: List<Int>, code: Code? }

// Gathers the rows while a section is drawn.
pub type Draft { rows: List<Row> = [], by_name: Map<Text, List<Int>> = Map() }

// Says that a row lists the layer at this position.
internal spec fn Draft.lists(self, row: Int, at: Int) -> Bool {
  0 <= row < @rows.size and @rows[row].layers.has(at)
}

internal spec fn Draft.is_blank(self) -> Bool { @rows.is_empty() and @by_name.is_empty() }

// Says that each row has layers that are alike, from among the first `count`, and unlike those of
// any other row.
internal spec fn Draft.is_for(self, layers: [Layer], count: Int) -> Bool {
  opaque
  count <= layers.size
    and (every row in @rows {
      row.layers.size > 0 and every at in row.layers { 0 <= at < count }
    })
    and (every row in @rows {
      every at in row.layers {
        are_alike(layers[at], layers[row.layers[0]]) and layers[at].code == row.code
      }
    })
    and (every at, row in @rows {
      every other in 0..at {
        not are_alike(layers[row.layers[0]], layers[@rows[other].layers[0]])
      }
    })
    and (every at, row in @rows {
      @by_name.get(layers[row.layers[0]].name) is some(namesakes) and namesakes.has(at)
    })
    and every name, namesakes in @by_name {
      every row in namesakes {
        0 <= row < @rows.size and layers[@rows[row].layers[0]].name == name
      }
    }
}

pub fn Draft.new() -> Draft {
  claim result.is_blank()

  Draft {}
}

// Lists `layers[at]`, and returns the position of its row.
pub fn Draft.add(edit self, layers: [Layer], at: Int) -> Int {
  proved require @is_for(layers, at)
  claim @is_for(layers, at + 1)
  claim every row: Int {
    every other: Int {
      @lists(row, other) == ((old self).lists(row, other) or row == result and other == at)
    }
  }

  layer = layers[at]
  edit namesakes = @by_name.get_or_insert(layer.name, [])
  for row in namesakes {
    if can_share_row(layers[@rows[row].layers[0]], layer) {
      @rows[row].layers.push(at)
      return row
    }
  }

  namesakes.push(@rows.size)
  @rows.push(Row { layers: [at], code: layer.code })
  @rows.size - 1
}

// Says that a row with a code is tagged with that, and that any other's tag looks like no other
// tag, and no layer's code.
internal spec fn Draft.is_tagged_by(self, letters: Map<Int, Text>, layers: [Layer]) -> Bool {
  every row, own in letters {
    0 <= row < @rows.size
      and if @rows[row].code is some(code) {
        own == code.text
      } else {
        is_no_code(own, layers) and every other, theirs in letters {
          other == row or own.upper_ascii() != theirs.upper_ascii()
        }
      }
  }
}

// Returns what the tag of each of these rows says. That's its code, or else the next letters that
// can't be taken for any layer's code.
pub fn Draft.letters_of(self, tagged: [Int], layers: [Layer]) -> Map<Int, Text> {
  proved require @is_for(layers, layers.size)
  claim terminates
  claim @is_tagged_by(result, layers)
  claim every row: Int { result.has(row) == tagged.has(row) }

  codes = Set.of(layers.filter_map(layer => layer.code.map(code => code.text.upper_ascii())))
  var letters = Map<Int, Text>(), turn = 0
  for done, row in tagged {
    invariant turn >= 0 and every other: Int { letters.has(other) == tagged[..done].has(other) }
    invariant @is_tagged_by(letters, layers)
    invariant every other, own in letters {
      if @rows[other].code is none {
        own.upper_ascii() == own and number_for(own.bytes) <= turn and not codes.has(own)
      } else {
        codes.has(own.upper_ascii())
      }
    }

    if @rows[row].code is some(code) {
      letters[row] = code.text
    } else if not letters.has(row) {
      while codes.has(letters_for(turn)) {
        decreases codes.count(code => number_for(code.bytes) > turn)

        turn += 1
      }

      letters[row] = letters_for(turn)
      turn += 1
    }
  }

  letters
}

internal spec fn Draft.has_entries(
  self,
  entries: [Entry],
  layers: [Layer],
  letters: Map<Int, Text>,
) -> Bool {
  entries.size == @rows.size and every at, entry in entries {
    entry.layers == @rows[at].layers
      and entry.letters == letters.get(at)
      and entry.layers.size > 0
      and 0 <= entry.layers[0] < layers.size
      and entry.name == layers[entry.layers[0]].name
  }
}

internal spec fn Entry.is_for_faults(self) -> Bool {
  @name == "Fault" and @layers.is_empty() and @letters is none
}

pub fn Draft.finish(
  self,
  layers: [Layer],
  letters: Map<Int, Text>,
  has_faults: Bool,
  style: Style,
) -> Legend {
  claim terminates
  claim result.entries.size == @rows.size + Int(has_faults)
    and @has_entries(result.entries[..@rows.size], layers, letters)
  claim if has_faults { result.entries[@rows.size].is_for_faults() }

  // The swatches look best if they're all as wide as each other.
  width = @rows.map(row => swatch_size(layers[row.layers[0]], style).0).max()
    else least_swatch_width * style.text_scale
  var entries = List.filled_by(@rows.size, at => {
    row = @rows[at]
    layer = layers[row.layers[0]]
    Entry {
      name: layer.name,
      layers: row.layers,
      letters: letters.get(at),
      swatch: swatch(layer, width, style),
    }
  })

  if has_faults { entries.push(fault_entry(width, style)) }
  Legend { picture: lay_out(entries, layers, style), entries }
}

fn fault_entry(width: Int, style: Style) -> Entry {
  var line = Bitmap.new(width, style.fault_width())
  line.fill(Rect { x: 0, y: 0, width, height: line.height })
  Entry { name: "Fault", layers: [], letters: none, swatch: line }
}

fn lay_out(entries: [Entry], layers: [Layer], style: Style) -> Bitmap {
  blank = Bitmap.new(0, 0)
  tags =
    entries.map(entry => entry.letters.map(letters => tag(letters, style.text_scale)) else blank)
  tag_width = tags.map(picture => picture.width).max() else 0
  swatch_width = entries.map(entry => entry.swatch.width).max() else 0
  space = max(8 * style.text_scale, style.gap)

  var lines = List<Bitmap>()
  for at, entry in entries {
    columns = [
      widened(tags[at], tag_width),
      widened(entry.swatch, swatch_width),
      entry.layers.first().map(first => caption(layers[first], style))
        else lettered(entry.name, style.text_scale),
    ]
    lines.push(side_by_side(columns, space))
  }

  stacked(lines, space)
}

const least_swatch_width = 72

// Returns a width and a height that leave room for a few of the largest symbol.
fn swatch_size(layer: Layer, style: Style) -> (Int, Int) {
  apart = max(layer.spacing, style.gap)
  var width = least_swatch_width * style.text_scale, height = 36 * style.text_scale
  for Portion { symbol, share } in layer.mix {
    if share == 0 { continue }
    width = max(width, (symbol.shape.width + apart) * 5 / 2)
    height = max(height, (symbol.shape.height + apart) * 5 / 2)
  }

  (width, height)
}

// The widest lines and gaps need about ten of these.
const most_enlargements = 16

// Fills a box just as the layer itself would be filled, if it were level and thick enough.
fn swatch(layer: Layer, least_width: Int, style: Style) -> Bitmap {
  claim terminates

  var view = Rect { x: 0, y: 0, width: least_width, height: swatch_size(layer, style).1 }
  var sample = Layer { name: "", outline: [], mix: layer.mix, spacing: layer.spacing }
  for _ in 0..=most_enlargements {
    corners = [(0, 0), (view.width, 0), (view.width, view.height), (0, view.height)]
    sample.outline = corners.map(((x, y)) => Point { x: F64(x), y: F64(y) })
    tile = Tile.of(sample, view, style) else panic("it fills the view")
    if tile.pattern is some(pattern) {
      var picture = copy tile.region.boundary
      picture.paint(pattern.ink, 0, 0)
      return picture
    }

    // Wide lines and gaps can leave too little room.
    view = Rect { ..view, width: view.width * 3 / 2, height: view.height * 3 / 2 }
  }

  panic("a box that's 600 times as wide and high has room for any style")
}

// The layer's name, and under it each symbol with its name and its share. So a symbol is shown even
// if it's too rare to turn up in the swatch.
fn caption(layer: Layer, style: Style) -> Bitmap {
  scale = style.text_scale
  whole = sum_of(layer.shares())
  keys = layer.mix.filter(portion => portion.share > 0).map(portion => {
    label = lettered("{portion.symbol.name} {percentage(portion.share, whole)}", scale)
    side_by_side([copy portion.symbol.shape, label], max(5 * scale, style.gap))
  })

  stacked(
    [lettered(layer.name, scale), side_by_side(keys, max(14 * scale, style.gap))],
    max(6 * scale, style.gap),
  )
}

// A trace isn't rounded to nothing, nor the rest to everything.
fn percentage(share: Int, whole: Int) -> Text {
  if share * 100 < whole { return "<1%" }
  if share < whole and share * 100 > whole * 99 { return ">99%" }
  "{(share * 200 + whole) / (whole * 2)}%"
}

fn widened(picture: Bitmap, width: Int) -> Bitmap { picture.enlarged(width, picture.height) }

// Lines up the middles of the pictures. One with no width takes no space.
fn side_by_side(pictures: [Bitmap], space: Int) -> Bitmap {
  shown = pictures.filter(picture => picture.width > 0)
  height = shown.map(picture => picture.height).max() else 0
  var row =
    Bitmap.new(shown.sum(picture => Int(picture.width)) + space * max(shown.size - 1, 0), height)
  var x = 0
  for picture in shown {
    row.paint(picture, x, (height - picture.height) / 2)
    x += picture.width + space
  }

  row
}

// Lines up the left edges of the pictures.
fn stacked(pictures: [Bitmap], space: Int) -> Bitmap {
  height = pictures.sum(picture => Int(picture.height)) + space * max(pictures.size - 1, 0)
  var column = Bitmap.new(pictures.map(picture => picture.width).max() else 0, height), y = 0
  for picture in pictures {
    column.paint(picture, 0, y)
    y += picture.height + space
  }

  column
}
