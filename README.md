# pebbles

A Stet package that fills geological sections with symbols, such as ovals for gravel, dots for sand
and dashes for clay. You give it each layer's polygon and the proportions of its symbols, and it
returns a one-bit section and a legend to match.

Every symbol is whole, and touches nothing. Bedding marks turn and bend with their layer, and
faults and erosion surfaces cut them without bending them. A layer that's too thin gets a lettered
callout, as does a blank piece of one, and editing one layer never moves the symbols in another.

## Using it

Add it to your project with `stet add PATH geo/pebbles`, where PATH is this folder.

```stet
import geo/pebbles { Bitmap, Layer, Point, Portion, Symbol }

fn polygon(corners: [(F64, F64)]) -> List<Point> { corners.map(((x, y)) => Point { x, y }) }

fn main() {
  shell = Symbol.new("Shells", Bitmap.from_art(".###.\n#...#\n#...#"))
  layers: List<Layer> = [
    Layer {
      name: "Beach gravel",
      outline: polygon([(0.0, 0.0), (300.0, 0.0), (300.0, 110.0), (0.0, 50.0)]),
      mix: [Portion { symbol: Symbol.gravel(), share: 3 }, Portion { symbol: shell, share: 1 }],
    },
    Layer {
      name: "Clay",
      outline: polygon([(0.0, 50.0), (300.0, 110.0), (300.0, 200.0), (0.0, 200.0)]),
      mix: [Portion { symbol: Symbol.clay() }],
    },
  ]

  drawing = pebbles.draw(300, 200, layers)
  Stdout.write(drawing.section.to_pbm())  // The legend is in drawing.legend.picture.
}
```

Coordinates are pixels from the top left corner, with y running down. Layers may run off the
section, but mustn't overlap, so a lens needs a hole of the same shape in the layer around it. A
hole may reach outside its layer, so a dyke can be the same hole in each bed that it cuts. Moving a
hole or a shared boundary edits each layer that has it, and rearranges their symbols.

For a fuller picture, with folds, lenses, cuts, callouts, a code and the legend, build the demo:

    stet build demo/main.stet -o tmp/demo && tmp/demo > tmp/section.pbm

| Name | What it's for |
|-|-|
| `draw(width, height, layers, style, cuts)` | Returns a `Drawing`, or fails with a `Problem` that names the layer. The style and the cuts are optional. |
| `Layer` | `name`, `outline` and `mix`, and optionally `holes`, `spacing` (8 pixels), `seed`, and `is_upright` for a dyke. |
| `layer.with_dip(degrees)` | Returns the layer with a dip of its own, or fails with a `BadDip` that has its name. |
| `layer.with_code(code)` | Returns the layer with a code for its tags, or fails with a `BadCode` that has its name. |
| `Cuts.new(list)` | Checks a list of `Cut`, or fails with a `BadCut` that has the bad one's position. |
| `Symbol.new(name, bitmap, kind)` | Your own symbol, `:scattered` or `:aligned`. `gravel()`, `sand()`, `silt()`, `clay()` and `shale()` are ready made. |
| `Style` | `gap` (2 pixels) is the least space between a symbol and anything but a leader. For print, raise it, `line_width` and `text_scale`, and use larger symbols. |
| `Drawing` | `section`, `legend`, all the `callouts`, and `fills`, which has each layer's `:symbols` with their positions and poses, or else its first `:callout`, or `:out_of_view`. |
| `Bitmap` | In by `from_art`, `from_packed_rows` or `set`. Out by `to_pbm`, `packed_rows`, `to_art` or `get`. `paint` puts one on another. |

NOTES.md has the finer rules.

## Cuts and dips

Marks take every sloping or level edge for bedding, unless a cut runs along it. A cut is an open
line through two or more points. It may cross layers and other cuts, or end anywhere, and it's drawn
wherever it's in view. It shifts nothing, so you still give the outlines.

```stet
import geo/pebbles { Cut, Cuts, Layer, Point, Portion, Symbol }

fn line(points: [(F64, F64)]) -> List<Point> { points.map(((x, y)) => Point { x, y }) }

fn main() {
  clay = Layer {
    name: "Clay",
    outline: line([(0.0, 20.0), (110.0, 20.0), (200.0, 200.0), (0.0, 200.0)]),
    mix: [Portion { symbol: Symbol.clay() }],
  }

  shale = Layer {
    name: "Shale",
    outline: line([(110.0, 20.0), (400.0, 20.0), (400.0, 200.0), (200.0, 200.0)]),
    mix: [Portion { symbol: Symbol.shale() }],
  }

  cuts = Cuts.new([
    Cut { kind: :fault, points: line([(100.0, 0.0), (200.0, 200.0)]) },
    Cut { kind: :erosion, points: line([(0.0, 20.0), (400.0, 20.0)]) },
    Cut { kind: :limit, points: line([(0.0, 200.0), (400.0, 200.0)]) },
  ])

  drawing = pebbles.draw(400, 200, [clay, shale.with_dip(30.0)], cuts: cuts)
  Stdout.write(drawing.section.to_pbm())
}
```

| Kind | Its line | The marks that it steers |
|-|-|-|
| `:fault` | Three line widths | None. |
| `:erosion`, such as the ground or a channel's floor | Ordinary | Those above it, except where it runs along a fault or a limit. |
| `:limit`, such as the foot of what's known | Ordinary | None. |

A mark looks up and down as far as the first boundary or cut, in view or not. Any stretch of a
boundary that's within a line width of a cut counts as that cut, so they needn't share vertices.
That's measured from the cut's middle, and not from the edge of its ink, even for a fault.
- If both ways steer, the mark's dip goes evenly between them, by way of level. If one does, it
  follows that one.
- A straight base that only meets an erosion surface at an angle keeps its own dip, however many
  vertices it has. One that slopes and is traced in whole pixels may still waver there.
- If neither does, it takes its dip from the nearest column of its own piece where one does.
- **If nothing steers a piece in any of its columns that are in view, its marks are level,** however
  the rest of the layer dips. That can happen between two faults, or in a corner of the section. If
  it's wrong, give the layer a dip.
- An upright layer looks left and right, no cut steers it, and its last resort is upright. Its dips
  go from one side's to the other's by way of vertical. **So an overturned hinge, or a bed that
  wavers about vertical, needs an upright layer.**

A layer's own dip is from -90 to 90 degrees, and is positive down to the right. All of its marks lie
straight at that dip, to the nearest 3 degrees, whatever its boundaries and cuts.

Symbols keep as clear of a cut as of a boundary, and proportions hold for the layer as a whole. A
leader may cross a cut, and no tag touches one. If any fault is in view, the legend ends with a row
for "Fault", whose entry has no `layers`.

## Callouts and crowding

Holes, cuts, the section's edge and pinching out can split a layer into pieces. A piece is a space
in view between the layer's own lines and any cuts, whose pixels join side to side.
- Each piece with no symbol gets one callout, if it has as many pixels as a tag of one letter.
  That's 169, times the square of `text_scale`.
- A smaller piece stays blank, except that a layer with no symbols always has at least one callout.
  Only that layer, the section's size, the style and the cuts decide which piece has it.
- A thin arm of a piece that has symbols stays blank, since the eye can follow it.

So a layer may have both symbols and callouts, or several callouts, which share its letters. Look
for them in `drawing.callouts`, since `fills` doesn't have them all.

A `Callout` has its `layer`, its `letters`, its dot at `x` and `y`, its `tag`, and the `legs` of its
leader. You can follow the leader from the tag to the dot: it may bend, and cross a line or another
leader, but it doesn't run along either or touch another callout's tag or dot. The section grows to
the right or downward to hold the tags.

A leader may come inside a symbol's gap. It's only broken in a symbol's hollows, and where it would
leave less than a line width of blank to a symbol, or less than the gap if that's smaller. At least
half of its length, from the dot to the tag, shows at its full width. If no such way is found, the
callout has `is_hidden` set, and keeps its other rules. That happens where the symbols are close for
the width of the lines, as with single pixels at a `spacing` of 1, or the ready-made sand with a
`line_width` and a `gap` of 4. Wider spacing or thinner lines will cure it.

A dot is a square of twice the line width and a pixel, and its middle is in its layer or on that
layer's line. It has to stand out, with ink of its own where the lines and cuts leave a blank.
**If no place would show it, the callout has `is_hidden` set too.** That happens to a bed that's
inside a solid band of lines, as the middle one is of three beds that are each a line width thick,
or to one that's under a fault's ink. It also happens if other callouts have taken the places that
would show it, or another layer's line covers its piece. Thinner lines or a larger scale will cure
it.

There's always room for a tag, so the limit is on getting a leader out from among the layers. It
needs a level or upright way with at most three bends, each in an open spot outside the symbols'
gaps, and it has to stay a line width and a pixel away from other dots, tags and parallel leaders.
With lines of one pixel, on a log that's 60 wide:
- Level beds of 4 pixels or more have room to leave by the right side, even a hundred in a row.
- Of thinner beds in a row, only every second or third can. The rest leave by the bottom, and each
  takes up 4 pixels of the width. So twenty beds of 2 or 3 pixels fit, and thirty don't. Near that
  limit it depends on where the symbols lie, so a log of under twenty is sometimes crowded too.

Heavier lines need more room in proportion. Tight clusters of tiny lenses, logs that are close side
by side, and layers that are only a few pixels in view can also be crowded. So can thin beds that
their own lines or cuts break into tiny pieces, since a dot has to stay in one. The search doesn't
try every way, so there it sometimes misses one that exists.

Past the limit, the section is still drawn, and every tag is whole. A callout that found no way has
`is_crowded` set. Its leader goes straight out, and may run along a line or a cut, or spoil other
callouts.

## Unit codes

Tags are lettered from A on each sheet, so a unit's letter depends on which other beds are thin. To
have it read the same on every sheet, give its layer a code.

```stet
import geo/pebbles { Layer, Point, Portion, Symbol }

fn bed(name: Str, top: F64, base: F64, symbol: Symbol) -> Layer {
  corners = [(0.0, top), (100.0, top), (100.0, base), (0.0, base)]
  Layer { name, outline: corners.map(((x, y)) => Point { x, y }), mix: [Portion { symbol }] }
}

fn main() {
  drawing = pebbles.draw(100, 200, [
    bed("Sand", 0.0, 100.0, Symbol.sand()),
    bed("Upper peat", 100.0, 106.0, Symbol.clay()).with_code("PT1"),  // Its tag reads PT1.
    bed("Lag", 106.0, 112.0, Symbol.gravel()),                        // This one's reads A.
    bed("Gravel", 112.0, 200.0, Symbol.gravel()),
  ])

  Stdout.write(drawing.section.to_pbm())
}
```

A code has one to four characters, each a digit or a letter from A to Z, in either case. The layer's
callouts and its row of the legend show it in capitals, in a tag that's as wide as it needs. The
`letters` of a `Callout` or an `Entry` have it as you wrote it. To remove one, set `code` to `none`.
- Layers with no code are lettered in order, from A, and one with a code doesn't take a turn. **They
  skip every layer's code,** even one that's in no tag, so with a code of "A" or "a" anywhere in
  the list, they start from B.
- Layers with the same name, mix and spacing share a row if they have the same code, written the
  same way, or none has one.
- **No other two layers may have codes that read the same in capitals,** whether they're thick or
  thin, in view or not. `draw` fails with `:same_code`, which has the positions of both.
- A code doesn't bring a callout with it, and a row whose layers have no callout has no tag.
- A code moves no symbol, and doesn't change which pieces get a callout. A wider tag may have to go
  elsewhere, so a dot can move within its piece.

## Lettering

The legend's picture is lettered in capitals. It has all of printable ASCII, the degree sign, and
the letters of Latin-1 with their accents, of which ß, µ, ª and º keep their own shapes. An en or em
dash is drawn as a hyphen. Any other character is drawn as a solid block, and that includes an
accent that's given as a separate character. `legend.entries` has the names as they were given, for
setting in a font of your own.

## Speed

bench/main.stet draws A0 sheets at 300 dpi, which have 139 million pixels. On four cores, 40 folded
layers with 850,000 symbols take 0.6 s, and 1,000 thin ones that need 1,178 callouts take 7 s. With
20 faults and 40 erosion surfaces, the 40 layers take 0.8 s. Layers are drawn in parallel.

A long run of thin beds makes a large picture, since their tags fan out both ways. A log of 1,000
beds that are 5 pixels thick grows to 11,000 by 16,000 pixels, and one of 10,000 takes 2.2 GB
and half a minute. Buried lenses that need callouts are slow too: 400 in a section that's 4,000
pixels square take 3 s, and 900 in one of 9,000 take 20 s. A hidden leader is only accepted after
the other ways have been measured, which takes about 0.05 s for one that's 2,000 pixels long.

A fault through thin beds buries pieces of them, as a dyke does. One across the 1,000 thin layers
brings them to 2,132 callouts, which take about two minutes.

## What's proved and what's tested

These are proved of every drawing that `draw` returns. Most of the claims are at the top of that
function.
- **Symbols are whole.** The picture has every pixel of each symbol in `fills`. The symbol and the
  gap around it are inside its own layer.
- **Symbols touch nothing.** No other symbol, layer, line or cut comes within the gap. Only a
  leader's `legs` may, and they stay a line width away, or the gap if that's smaller.
- **Lines are whole.** No layer's line is broken, and no cut's.
- **Counts follow the proportions.** Each count in `fills` is less than one from its exact share of
  the layer's total, so a rare symbol may not appear. The placing checks this on every call, and
  starts again with fewer symbols if it has to.
- **Editing one layer moves no symbol in another.** A layer's symbols, and how many callouts it
  gets, depend only on that layer, the section's size, the style and the cuts. They don't depend on
  its code.
- **No layer is left blank.** Each layer in view has at least one symbol or a callout.
- **Each blank piece that's as large as a tag gets one callout,** whatever the codes and the other
  layers. Finding those pieces is only tested.
- **A layer with no symbols and only smaller pieces gets just one callout.**
- **No code and no other layer changes which of a layer's pieces get its dots,** however small they
  are. Telling one piece from another is only tested.
- **A callout points at its own layer.** Its `x` and `y` are in that layer or on its line.
- **A dot stands out, or its callout is hidden.** The picture has ink in the dot's square where no
  layer's line and no cut has any. That it's only hidden if it has to be is only tested.
- **A callout has its layer's code,** as it was written, in its `letters`. If the layer has none,
  they don't read as any layer's code.
- **The legend lists each layer in view once,** in `legend.entries`, under its name. Layers only
  share an entry if they have the same name, mix, spacing and code.
- **An entry has the letters of its layers' callouts,** or none if they have no callout.
- **No two entries' letters read the same,** in capitals.
- **Layers whose codes read the same are alike.** They have the same name, mix and spacing, and the
  code is written the same way. When `draw` fails with `:same_code`, it names two that aren't.
- **The only other entry is a last one for "Fault",** which is there just when a fault is in view.
  Finding whether one is in view is only tested.

These are proved too:
- `with_dip` accepts just the dips from -90 to 90. `with_code` accepts just the codes described
  above, and keeps them as written.
- Testing, painting, erasing, filling, cropping and shrinking a bitmap a word at a time do the right
  thing to each pixel.
- Filling a layer, adding the callouts and making the legend can't go on for ever.

The proofs have three limits:
- They take the pixels of a layer or a cut as the package rasterizes them, and a symbol's as
  `Symbol.posed` gives them.
- They cover what's in `callouts` and `legend.entries`, and not that the leaders, tags and legend
  can be read in the pictures.
- They don't rule out a panic. Indexes, arithmetic and a few assumptions are checked at run time.

The rest is only tested, mostly on generated sections of up to 50 layers, against plain code that
works a pixel at a time. REVIEWS.md has two bugs that the tests miss, numbered 4 and 7.
- A layer's pixels and lines are where its outline and holes say, and so is whether it's in view. A
  cut's ink is where its points say.
- Marks follow the boundaries, the cuts or their layer's own dip, and don't come apart when they're
  turned or bent. Where all that steers a piece has one dip, they lie straight at it. A straight
  base keeps its own dip over a buried channel, however many vertices it has.
- A cut moves no symbols in a layer that's over a line width from its ink, and the order and the
  direction of the cuts change nothing.
- Thin layers get no symbols, and thick ones do.
- The pieces that get a callout are just those that have no symbol and are as large as a tag of one
  letter, or else one place in a layer with no symbols. The dot of a bed that's all line stays on
  one side of a fault, if it can stand out there.
- Each tag shows its letters or its code whole, and `with_code` changes nothing else in a layer.
- Layers that are alike do share a row, and those with no code are lettered in order.
- A callout's dot and tag show in the picture, and the tag's leader can be followed to that dot,
  unless the callout is crowded or a crowded one comes near it. Its `legs` are on that leader,
  which is only broken where it has to be. No tag touches a cut.
- A callout is hidden exactly when its dot doesn't stand out, or less than half of its leader shows.
  A dot on its layer's line stands out if it can anywhere on that line, unless another callout is in
  the way. A lone leader isn't hidden if half of the way straight down from its dot is clear.
- A crowded callout has no clear, straight way from its dot to the right or downward, unless over 50
  are crowded. How many are crowded is limited on a fixed set of 270 sections.
- The picture has no ink but lines, symbols and callouts, and none in a symbol's hollows.
- Each row of the legend's picture has its own tag, swatch, name and symbols.
- The characters that are lettered are those listed above, and different capitals look different.
- Good layers and cuts are accepted, and bad ones are refused. So are layers that overlap, unless
  both are very thin.
- Bitmaps are read and written correctly as art, packed rows and PBM.
