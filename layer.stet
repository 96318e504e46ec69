// A layer as the caller describes it, and its pattern, which depends on no other layer.

import ./bedding { Bedding }
import ./bitmap { Bitmap, Rect }
import ./ground { Ground, Mark }
import ./region { Point, Region }
import ./shares { apportion, are_in_proportion, sum_of }
import ./stamps { Stamps }
import ./symbol { Symbol }

// A distance in pixels. The limit, over 2 cm at 1,200 dpi, keeps halos and swatches to a sane size.
pub type Length = Int where 1 <= it <= 1024

// Shares are relative to each other, so they can be percentages or parts.
pub data Portion { symbol: Symbol, share: u32 = 1 }

pub data Layer {
  name: Text,
  outline: List<Point>,
  mix: List<Portion>,
  holes: List<List<Point>> = [],

  // The usual distance between symbols.
  spacing: Length = 8,

  // Whether marks follow the layer's sides, as in a dyke, in place of its top and base.
  is_upright: Bool = false,

  // Another seed gives another arrangement.
  seed: Int = 0,
}

internal fn Layer.shares(self) -> List<u32> { @mix.map(portion => portion.share) }

// The bitmaps cover the region's window, but marks are counted from the section's corner.
pub data Pattern {
  marks: List<List<Mark>>,  // A list for each portion of the mix.
  ink: Bitmap,
  bodies: Bitmap,
}

pub spec fn follows_mix(marks: [List<Mark>], layer: Layer) -> Bool {
  are_in_proportion(marks.map(list => list.size), layer.shares())
    and marks.any(list => list.size > 0)
}

// A layer that takes less than one in this many of the symbols that it should would look blank.
const sparsest = 4

// Returns none if the layer is too thin for its symbols. The layer has to have some share.
internal fn Layer.pattern(self, region: Region, room: Bitmap, gap: Length) -> Pattern? {
  claim if result is some(pattern) { follows_mix(pattern.marks, self) }

  // Finding the bedding would be wasted on a layer that has no marks to turn.
  bedding = if @mix.any(portion => portion.symbol.kind is :aligned) {
    Bedding.new(@outline, @holes, region.window, @is_upright)
  } else {
    Bedding.new([], [], region.window, false)
  }

  var stamps = @mix.map(portion => Stamps.new(portion.symbol, gap, @spacing))
  for at, portion in @mix {
    if portion.share == 0 { continue }
    var empty = Ground.new(room, bedding, @seed)
    if empty.place(edit stamps[at], 1).is_empty() { return none }
  }

  shares = @shares()
  order = @largest_first()
  wanted = @symbols_wanted(region.inside.ink_count(), gap)
  var total = wanted
  while total > 0 and total * sparsest >= wanted {
    counts = apportion(total, shares)
    var ground = Ground.new(room, bedding, @seed)
    var marks = List.filled(counts.size, List<Mark>()), last = 0
    for at in order {
      last = at
      marks[at] = ground.place(edit stamps[at], counts[at])
      if marks[at].size < counts[at] { break }
    }

    if marks.map(list => list.size) == counts {
      var bodies = copy room
      bodies.erase(ground.free, 0, 0)
      return Pattern { marks: moved(marks, region.window), ink: take ground.ink, bodies }
    }

    // Start again with a little less than the last symbol had room for. It may have been crowded
    // out by larger ones, so don't give up more than a quarter at once.
    supported = marks[last].size * sum_of(shares) / shares[last]
    total = max(supported * 15 / 16, total * 3 / 4)
  }

  none
}

// Each symbol is allowed its own box, and the spacing on two sides of that.
fn Layer.symbols_wanted(self, area: Int, gap: Length) -> Int {
  apart = max(@spacing, gap)
  var weighted = 0.0
  for portion in @mix {
    shape = portion.symbol.shape
    weighted += F64(portion.share) * F64((shape.width + apart) * (shape.height + apart))
  }

  count = (F64(area) * F64(sum_of(@shares())) / weighted).to_int() else panic("it's under the area")
  max(count, @mix.count(portion => portion.share > 0))
}

// Small symbols can go between large ones, but would leave no room for them if they went first.
fn Layer.largest_first(self) -> List<Int> {
  List.filled_by(@mix.size, at => at).sorted_by(at => {
    shape = @mix[at].symbol.shape
    -(shape.width + @spacing) * (shape.height + @spacing)
  })
}

fn moved(marks: [List<Mark>], window: Rect) -> List<List<Mark>> {
  marks.map(list => list.map(mark => Mark { ..mark, x: mark.x + window.x, y: mark.y + window.y }))
}
