# pebbles

This Stet package fills geological sections with symbols, such as ovals for gravel, dots for sand
and dashes for clay. You give it each layer's polygon and the proportions of its symbols, and it
returns a one-bit picture of the section and a legend to match.

Unlike a pattern fill, it keeps every symbol whole and clear of everything else. Bedding marks turn
and bend with their layer. A layer that's too thin for its symbols gets a lettered callout, and
editing one layer never moves the symbols in another.

## Drawing a section

In an empty folder, start a program and add the package. PATH is the folder that has this README.

    stet new . tool empty
    stet add PATH geo/pebbles

Replace src/main.stet with this:

```stet
import geo/pebbles { Bitmap, Layer, Point, Portion, Symbol }

fn polygon(corners: [(F64, F64)]) -> List<Point> { corners.map(((x, y)) => Point { x, y }) }

fn main() {
  shell = Symbol.new("Shells", Bitmap.from_art(".###.\n#...#\n#...#"))
  layers: List<Layer> = [
    Layer {
      name: "Beach gravel",
      outline: polygon([(0.0, 0.0), (300.0, 0.0), (300.0, 110.0), (0.0, 50.0)]),
      mix: [Portion { symbol: Symbol.gravel(), share: 3 }, Portion { symbol: shell, share: 1 }],
    },
    Layer {
      name: "Clay",
      outline: polygon([(0.0, 50.0), (300.0, 110.0), (300.0, 200.0), (0.0, 200.0)]),
      mix: [Portion { symbol: Symbol.clay() }],
    },
  ]

  drawing = pebbles.draw(300, 200, layers)
  Stdout.write(drawing.section.to_pbm())  // The legend is in drawing.legend.picture.
}
```

Then run it, and open section.pbm in an image editor that reads PBM, such as GIMP.

    stet run > section.pbm

Coordinates are pixels from the top left corner, with y running down. Layers may run off the
section, but they mustn't overlap, so a lens needs a hole of the same shape in the layer around it.

| Name | What it's for |
|-|-|
| `draw(width, height, layers, style, cuts)` | It returns a `Drawing`, or fails with a `Problem` that names the layer. The style and the cuts are optional. |
| `Layer` | It needs a `name`, an `outline` and a `mix`. It may have `holes`, a `spacing` (8 pixels), a `seed`, and `is_upright` for a dyke. |
| `Symbol.new(name, bitmap, kind)` | It makes a `:scattered` or an `:aligned` symbol. `gravel()`, `sand()`, `silt()`, `clay()` and `shale()` are ready made. |
| `Style` | Its `gap` (2 pixels) is the least space around a symbol. For print, raise that, `line_width` and `text_scale`, and use larger symbols. |
| `Drawing` | It has the `section`, the `legend` and all the `callouts`. Its `fills` have each layer's `:symbols`, or else its first `:callout`, or `:out_of_view`. |
| `Bitmap` | Make one by `from_art`, `from_packed_rows`, `set` or `paint`. Read it by `to_pbm`, `packed_rows`, `to_art` or `get`. |

For a fuller picture, with folds, lenses, cuts and the legend, run the demo from this folder:

    stet build demo/main.stet -o tmp/demo && tmp/demo > tmp/section.pbm

### Faults, erosion surfaces and dips

Marks follow the top and the base of their layer. Where an edge isn't bedding, run a cut along it,
within a line width. A cut is an open line through two or more points, and it's drawn wherever it's
in view. It shifts nothing, so you still give the outlines.
- A `:fault` steers no marks. It's three line widths thick, and gets a row in the legend.
- An `:erosion` surface, such as the ground or a channel's floor, only steers the marks above it.
- A `:limit`, such as the foot of what's known, steers none.

You can also give a layer a dip of its own, from -90 to 90 degrees and positive down to the right.
Its marks then all lie straight at that dip, to the nearest 3 degrees.

```stet
import geo/pebbles { Cut, Cuts, Layer, Point, Portion, Symbol }

fn line(points: [(F64, F64)]) -> List<Point> { points.map(((x, y)) => Point { x, y }) }

fn main() {
  clay = Layer {
    name: "Clay",
    outline: line([(0.0, 20.0), (110.0, 20.0), (200.0, 200.0), (0.0, 200.0)]),
    mix: [Portion { symbol: Symbol.clay() }],
  }

  shale = Layer {
    name: "Shale",
    outline: line([(110.0, 20.0), (400.0, 20.0), (400.0, 200.0), (200.0, 200.0)]),
    mix: [Portion { symbol: Symbol.shale() }],
  }

  cuts = Cuts.new([
    Cut { kind: :fault, points: line([(100.0, 0.0), (200.0, 200.0)]) },
    Cut { kind: :erosion, points: line([(0.0, 20.0), (400.0, 20.0)]) },
    Cut { kind: :limit, points: line([(0.0, 200.0), (400.0, 200.0)]) },
  ])

  drawing = pebbles.draw(400, 200, [clay, shale.with_dip(30.0)], cuts: cuts)
  Stdout.write(drawing.section.to_pbm())
}
```

### Callouts and unit codes

Holes, cuts and pinching out can split a layer into pieces. Each piece that has no symbol gets a
callout, if it's as large as a tag of one letter, and a layer with no symbols always gets at least
one. A `Callout` has its `layer`, a dot at `x` and `y`, a `tag` with its `letters`, and the `legs`
of the leader that joins them. The section grows to the right or downward to hold the tags.

Tags are lettered from A on each sheet. To have a unit read the same on every sheet, give its layer
a code of one to four characters, each a digit or a letter from A to Z in either case. Tags show it
in capitals, and `draw` refuses two different units whose codes read the same.

```stet
import geo/pebbles { Layer, Point, Portion, Symbol }

fn bed(name: Str, top: F64, base: F64, symbol: Symbol) -> Layer {
  corners = [(0.0, top), (100.0, top), (100.0, base), (0.0, base)]
  Layer { name, outline: corners.map(((x, y)) => Point { x, y }), mix: [Portion { symbol }] }
}

fn main() {
  drawing = pebbles.draw(100, 200, [
    bed("Sand", 0.0, 100.0, Symbol.sand()),
    bed("Upper peat", 100.0, 106.0, Symbol.clay()).with_code("PT1"),  // Its tag reads PT1.
    bed("Lag", 106.0, 112.0, Symbol.gravel()),                        // This one's reads A.
    bed("Gravel", 112.0, 200.0, Symbol.gravel()),
  ])

  Stdout.write(drawing.section.to_pbm())
}
```

NOTES.md has the finer rules.

## What's proved and what's tested

These are proved of every drawing that `draw` returns. Most of the claims are at the top of that
function.
- **Symbols are whole.** The picture has every pixel of each symbol in `fills`, and the symbol and
  its gap are inside its own layer.
- **Symbols touch nothing.** No other symbol, layer, line or cut comes within the gap. Only a leader
  may, and it stays a line width away, or the gap if that's smaller.
- **Lines are whole.** No layer's line is broken, and no cut's.
- **Counts follow the proportions.** Each is less than one from its exact share of the layer's
  total, so a rare symbol may not appear. The placing checks this on every call.
- **Editing one layer moves no symbol in another.** A layer's symbols, and which of its pieces get a
  callout, depend only on that layer, the section's size, the style and the cuts. They don't depend
  on its code.
- **Nothing is left blank.** Each layer in view has a symbol or a callout, and each blank piece that
  was picked for a callout has a dot in it. Finding and picking the pieces is only tested.
- **A callout's dot is in its own layer, or on that layer's line.** It has ink where no line or cut
  has any, or else the callout is marked hidden.
- **A callout has its layer's code.** If the layer has none, its letters don't read as any code.
- **The legend lists each layer in view once,** with its name and its callouts' letters. Layers only
  share an entry if they have the same name, mix, spacing and code, and no two entries' letters read
  the same. The only other entry is a last one for "Fault", if one was found in view.
- **Only layers that can share an entry have codes that read the same.** When `draw` fails with
  `:same_code`, it names two that can't.

It's also proved that `with_dip` and `with_code` accept just what's described above, that testing
and painting a bitmap a word at a time is right for each pixel, and that filling a layer, adding the
callouts and making the legend always come to an end.

The proofs take the pixels of a layer, a cut or a turned symbol as the package works them out. They
don't say that the leaders, tags and legend can be read in the pictures, and they don't rule out a
panic.

The rest is only tested, mostly on generated sections, against plain code that works a pixel at a
time:
- Layers and cuts are where their points say, and bad or overlapping ones are refused.
- Marks follow the boundaries, the cuts or their layer's own dip, and don't come apart when turned.
- A cut moves no symbols in a layer that it doesn't reach, and the cuts' order changes nothing.
- Thin layers get no symbols, and thick ones do.
- Each tag is whole, and its leader can be followed to its dot, unless a callout is crowded.
- A callout is only marked hidden or crowded with good reason, and the picture has no stray ink.
- Each row of the legend shows its own tag, swatch, name and symbols, and like layers share a row.
- Bitmaps are read and written correctly.

## Limits

**Callouts**
- A callout has `is_crowded` set if no clear way out was found. Its tag is whole, but its leader
  goes straight out, and may run along a line or spoil other callouts. With lines of one pixel, a
  log that's 60 wide has room for a hundred beds of 4 pixels in a row, but only about twenty of 2 or
  3. Heavier lines need more room. Clusters of tiny lenses, logs that are close together, slivers at
  the section's edge and thin beds in tiny pieces can be crowded too.
- A callout has `is_hidden` set if less than half of its leader shows among the symbols. Use wider
  spacing or thinner lines. It's also set if its dot doesn't stand out, because the bed is lost in
  lines or under a fault, or other callouts have taken the places that would show it. Use thinner
  lines or a larger scale.
- A thin piece or a small lens may show only a lesser symbol of its mix, with no callout. Make the
  piece a layer of its own, or leave the lesser symbols out of the lens.
- A seam of exactly 2 pixels that dips gently gets a callout at each step of its lines. Make it a
  little thicker.
- A unit with no thickness in view still gets a callout and a row. End its outline where it pinches
  out.

**Marks**
- If nothing in view steers a piece, as can happen between two faults, its marks are level. Give the
  layer a dip.
- An overturned hinge, or a bed that wavers about vertical, needs `is_upright`.
- An end that's almost vertical can tilt a mark, even though a cut runs beside it. Put the cut right
  on that end, or give the layer a dip.
- A sloping base that's traced in whole pixels may waver at the lip of a buried channel. Trace it
  to a tenth of a pixel.

**Holes**
- Two holes that share an edge leave a line along it, so a lens that fills both is refused as an
  overlap. Give them as one hole.
- A dyke is also refused if each bed's hole is only that bed's part of it. A hole may reach outside
  its layer, so give the whole dyke as each bed's hole.

**The legend**
- The same proportions, written two ways, such as 3 to 1 and 75 to 25, don't share a row. Write them
  the same way.
- It's lettered in capitals, and has printable ASCII, the degree sign, dashes and the letters of
  Latin-1. Any other character is a solid block. `legend.entries` has the names as they were given,
  for setting in a font of your own.

**Speed**
- On four cores, an A0 sheet at 300 dpi with 40 layers and 850,000 symbols takes 0.6 s, as
  bench/main.stet measures. Callouts are slower. A thousand thin layers take 6 s, or up to two
  minutes with a fault through them, and 900 buried lenses take 20 s.
- The tags of a long run of thin beds fan out, and make a large picture. A log of 1,000 grows to
  11,000 by 16,000 pixels, and one of 10,000 takes 2.2 GB.
