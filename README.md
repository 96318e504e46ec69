# pebbles

A Stet package that fills geological sections with symbols, such as ovals for gravel, dots for sand
and dashes for clay. You give it each layer's polygon and the proportions of its symbols, and it
returns a one-bit section and a legend to match.

Every symbol is whole, and touches nothing. Bedding marks turn and bend with their layer. A layer
that's too thin gets a lettered callout, and editing one layer never moves the symbols in another.

## Using it

Add it to your project with `stet add PATH geo/pebbles`, where PATH is this folder.

```stet
import geo/pebbles { Bitmap, Layer, Point, Portion, Symbol }

fn polygon(corners: [(F64, F64)]) -> List<Point> { corners.map(((x, y)) => Point { x, y }) }

fn main() {
  shell = Symbol.new("Shells", Bitmap.from_art(".###.\n#...#\n#...#"))
  layers: List<Layer> = [
    Layer {
      name: "Beach gravel",
      outline: polygon([(0.0, 0.0), (300.0, 0.0), (300.0, 110.0), (0.0, 50.0)]),
      mix: [Portion { symbol: Symbol.gravel(), share: 3 }, Portion { symbol: shell, share: 1 }],
    },
    Layer {
      name: "Clay",
      outline: polygon([(0.0, 50.0), (300.0, 110.0), (300.0, 200.0), (0.0, 200.0)]),
      mix: [Portion { symbol: Symbol.clay() }],
    },
  ]

  drawing = pebbles.draw(300, 200, layers)
  Stdout.write(drawing.section.to_pbm())  // The legend is in drawing.legend.picture.
}
```

Coordinates are pixels from the top left corner, with y running down. Layers may run off the
section, but mustn't overlap, so a lens needs a hole of the same shape in the layer around it.

For a fuller picture, with folds, lenses, callouts and the legend, build the demo:

    stet build demo/main.stet -o tmp/demo && tmp/demo > tmp/section.pbm

| Name | What it's for |
|-|-|
| `draw(width, height, layers, style)` | Returns a `Drawing`, or fails with a `Problem` that names the layer. The style is optional. |
| `Layer` | `name`, `outline` and `mix`, and optionally `holes`, `spacing` (8 pixels), `seed`, and `is_upright` for a dyke. |
| `Symbol.new(name, bitmap, kind)` | Your own symbol, `:scattered` or `:aligned`. `gravel()`, `sand()`, `silt()`, `clay()` and `shale()` are ready made. |
| `Style` | `gap` (2 pixels) is the least space around a symbol. For print, raise it, `line_width` and `text_scale`, and use larger symbols. |
| `Drawing` | `section`, `legend`, and `fills`, which has each layer's `:symbols` with their positions and poses, its `:callout`, or `:out_of_view`. |
| `Bitmap` | In by `from_art`, `from_packed_rows` or `set`. Out by `to_pbm`, `packed_rows`, `to_art` or `get`. `paint` puts one on another. |

NOTES.md has the finer rules.

## Speed

bench/main.stet draws A0 sheets at 300 dpi, which have 139 million pixels. On four cores, 40 folded
layers with 850,000 symbols take 0.3 s, and 1,000 layers that all need callouts take 5 s. Layers are
drawn in parallel.

## What's proved and what's tested

These are proved of every drawing that `draw` returns, and are about its `fills`:
- A layer's symbols, their positions and their poses depend only on that layer, the section's size
  and the style. So does whether it gets a callout.
- A layer with symbols has at least one, and each count differs by less than one from its exact
  share of the layer's total. The placing tests its own counts on every call, and starts again with
  fewer symbols if they don't match. That it comes to an end is only tested.

The rest is only tested, mostly on generated sections, against plain code that works a pixel at a
time:
- The picture shows each symbol in `fills` whole, inside its layer, and clear of all other ink.
- Marks follow the boundaries, and don't come apart when they're turned or bent.
- Thin layers get callouts and thick ones don't, and the legend matches the section.
- Good layers are accepted, and bad or overlapping ones are refused.

Indexes and arithmetic are checked at run time.
