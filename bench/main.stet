// Times sections that fill an A0 sheet at 300 dpi.

import pebbles { Bitmap, Cut, Cuts, Layer, Point, Portion, Symbol }

const width = 14_043
const height = 9_933

// Returns `count` folded layers that are each `thickness` deep.
fn folded(count: Int, thickness: F64, mix: [Portion], spacing: Int) -> List<Layer> {
  boundaries = List.filled_by(count + 1, at => {
    List.filled_by(1001, step => {
      x = F64(step * width) / 1000.0
      Point { x, y: F64(at) * thickness + 400.0 * (x / 900.0).sin() - 400.0 }
    })
  })

  List.filled_by(count, at => {
    Layer {
      name: "Bed {at}",
      outline: boundaries[at] + boundaries[at + 1].reversed(),
      mix,
      spacing,
      seed: at,
    }
  })
}

fn enlarged(symbol: Symbol, scale: Int) -> Symbol {
  var shape = Bitmap.new(symbol.shape.width * scale, symbol.shape.height * scale)
  for y in 0..shape.height {
    for x in 0..shape.width {
      if symbol.shape.get(x / scale, y / scale) { shape.set(x, y) }
    }
  }

  Symbol.new(symbol.name, shape, symbol.kind)
}

// Returns `count` faults across the whole sheet, and an erosion surface along the top of each
// layer.
fn cuts_through(layers: [Layer], count: Int) -> List<Cut> {
  faults = List.filled_by(count, at => {
    x = F64(at * width / count)
    Cut { kind: :fault, points: [Point { x, y: 0.0 }, Point { x: x + 3000.0, y: F64(height) }] }
  })

  faults
    + layers.map(layer => Cut { kind: :erosion, points: layer.outline[..layer.outline.size / 2] })
}

fn time(name: Str, layers: [Layer], cuts: List<Cut> = []) {
  start = Clock.monotonic()
  drawing = pebbles.draw(width, height, layers, cuts: Cuts.new(cuts))
  elapsed = Clock.monotonic() - start
  symbols = drawing.fills.sum(fill => if fill is :symbols(marks) {
    marks.sum(list => list.size)
  } else {
    0
  })

  callouts = drawing.callouts.size
  Console.print(
    "{name}: {symbols.with_commas()} symbols and {callouts} callouts in {elapsed.ms()} ms"
  )
}

fn main() {
  till: List<Portion> = [
    Portion { symbol: Symbol.gravel(), share: 20 },
    Portion { symbol: Symbol.sand(), share: 50 },
    Portion { symbol: Symbol.clay(), share: 30 },
  ]

  large = till.map(portion => Portion { ..portion, symbol: enlarged(portion.symbol, 4) })
  time("40 layers", folded(40, 270.0, till, 8))
  time(
    "40 layers and 60 cuts",
    folded(40, 270.0, till, 8),
    cuts_through(folded(40, 270.0, till, 8), 20),
  )
  time("one layer", folded(1, 10_800.0, till, 8))
  time("symbols four times as large", folded(40, 270.0, large, 24))
  time("more symbols than can fit", folded(40, 270.0, till, 1))
  time("more large symbols than can fit", folded(40, 270.0, large[..1], 1))
  time("more marks than can fit", folded(40, 270.0, [Portion { symbol: Symbol.shale() }], 1))
  time("1,000 thin layers", folded(1000, 10.0, till, 8))
}
