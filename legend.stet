// The key to a section, with a row for each material that's in view.

import ./bitmap { Bitmap, Rect }
import ./layer { Layer }
import ./lettering { lettered, letters_for, tag }
import ./region { Point }
import ./shares { sum_of }
import ./sheet { Style, Tile }

// One row. Layers share a row if they have the same name, mix and spacing.
pub data Entry {
  name: Text,
  layers: List<Int>,  // Their positions in the list that was drawn.
  letters: Text?,     // What their callouts say, if any has one.
  swatch: Bitmap,     // A sample of their pattern, in a frame.
}

// `picture` shows all the entries. They're also given apart, for setting in a font of your own.
pub data Legend { picture: Bitmap, entries: List<Entry> }

// Gathers the entries while a section is drawn.
pub type Draft {
  style: Style,
  entries: List<Entry> = [],
  by_name: Map<Text, List<Int>> = Map(),
  letters_used: Size = 0,
}

pub fn Draft.new(style: Style) -> Draft { Draft { style } }

// Lists `layers[at]`, and returns the position of its entry.
pub fn Draft.add(edit self, layers: [Layer], at: Int) -> Int {
  layer = layers[at]
  edit namesakes = @by_name.get_or_insert(layer.name, [])
  for row in namesakes {
    first = layers[@entries[row].layers[0]]
    if first.mix == layer.mix and first.spacing == layer.spacing {
      @entries[row].layers.push(at)
      return row
    }
  }

  namesakes.push(@entries.size)
  @entries.push(Entry {
    name: layer.name,
    layers: [at],
    letters: none,
    swatch: swatch(layer, @style),
  })

  @entries.size - 1
}

// Returns an entry's letters, and gives it the next ones if it has none yet.
pub fn Draft.letter(edit self, row: Int) -> Text {
  if @entries[row].letters is some(letters) { return letters }
  letters = letters_for(@letters_used)
  @letters_used += 1
  @entries[row].letters = letters
  letters
}

pub fn Draft.finish(take self, layers: [Layer]) -> Legend {
  scale = @style.text_scale
  tags = @entries.map(entry => if entry.letters is some(letters) {
    tag(letters, scale)
  } else {
    Bitmap.new(0, 0)
  })

  tag_width = tags.map(picture => picture.width).max() else 0
  swatch_width = @entries.map(entry => entry.swatch.width).max() else 0
  space = max(8 * scale, @style.gap)

  var rows = List<Bitmap>()
  for at, entry in @entries {
    columns = [
      widened(tags[at], tag_width),
      widened(entry.swatch, swatch_width),
      caption(layers[entry.layers[0]], @style),
    ]
    rows.push(side_by_side(columns, space))
  }

  Legend { picture: stacked(rows, space), entries: take @entries }
}

// Fills a box just as the layer itself would be filled, if it were level and thick enough.
fn swatch(layer: Layer, style: Style) -> Bitmap {
  apart = max(layer.spacing, style.gap)
  var width = 72 * style.text_scale, height = 36 * style.text_scale
  for portion in layer.mix {
    if portion.share == 0 { continue }
    width = max(width, 2 * (portion.symbol.shape.width + apart))
    height = max(height, 2 * (portion.symbol.shape.height + apart))
  }

  loop {
    (right, bottom) = (F64(width), F64(height))
    outline =
      [(0.0, 0.0), (right, 0.0), (right, bottom), (0.0, bottom)].map(((x, y)) => Point { x, y })
    sample = Layer { name: "", outline, mix: layer.mix, spacing: layer.spacing }
    tile =
      Tile.of(sample, Rect { x: 0, y: 0, width, height }, style) else panic("it fills the view")
    if tile.pattern is some(pattern) {
      var picture = copy tile.region.boundary
      picture.paint(pattern.ink, 0, 0)
      return picture
    }

    // Wide lines and gaps can leave too little room.
    (width, height) = (width * 3 / 2, height * 3 / 2)
  }
}

// The layer's name, and under it each symbol with its name and its share. So a symbol is shown even
// if it's too rare to turn up in the swatch.
fn caption(layer: Layer, style: Style) -> Bitmap {
  scale = style.text_scale
  whole = sum_of(layer.shares())
  keys = layer.mix.filter(portion => portion.share > 0).map(portion => {
    label = lettered("{portion.symbol.name} {percentage(portion.share, whole)}", scale)
    side_by_side([copy portion.symbol.shape, label], max(5 * scale, style.gap))
  })

  stacked(
    [lettered(layer.name, scale), side_by_side(keys, max(14 * scale, style.gap))],
    max(6 * scale, style.gap),
  )
}

// A trace isn't rounded to nothing, nor the rest to everything.
fn percentage(share: Int, whole: Int) -> Text {
  if share * 100 < whole { return "<1%" }
  if share < whole and share * 100 > whole * 99 { return ">99%" }
  "{(share * 200 + whole) / (whole * 2)}%"
}

fn widened(picture: Bitmap, width: Int) -> Bitmap { picture.enlarged(width, picture.height) }

// Lines up the middles of the pictures. One with no width takes no space.
fn side_by_side(pictures: [Bitmap], space: Int) -> Bitmap {
  shown = pictures.filter(picture => picture.width > 0)
  height = shown.map(picture => picture.height).max() else 0
  var row =
    Bitmap.new(shown.sum(picture => Int(picture.width)) + space * max(shown.size - 1, 0), height)
  var x = 0
  for picture in shown {
    row.paint(picture, x, (height - picture.height) / 2)
    x += picture.width + space
  }

  row
}

// Lines up the left edges of the pictures.
fn stacked(pictures: [Bitmap], space: Int) -> Bitmap {
  height = pictures.sum(picture => Int(picture.height)) + space * max(pictures.size - 1, 0)
  var column = Bitmap.new(pictures.map(picture => picture.width).max() else 0, height), y = 0
  for picture in pictures {
    column.paint(picture, 0, y)
    y += picture.height + space
  }

  column
}
