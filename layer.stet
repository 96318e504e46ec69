// A layer as the caller describes it, and its pattern, which depends on no other layer.

part proofs/layer

import ./bedding { Bedding }
import ./bitmap { Bitmap, Pixel, Rect }
import ./clearance { Figure, apart_when_moved, reach_when_moved }
import ./cuts { Overlay }
import ./ground { Ground, Mark, Masks, drawn_is_apart_from_free }
import ./region { Point, Region }
import ./shares { apportion, are_in_proportion, sum_of }
import ./stamps { Stamps }
import ./symbol { Symbol }

// A distance in pixels. The limit, over 2 cm at 1,200 dpi, keeps halos and swatches to a sane size.
pub type Length = Int where 1 <= it <= 1024

// Shares are relative to each other, so they can be percentages or parts.
pub data Portion { symbol: Symbol, share: u32 = 1 }

pub data Layer {
  name: Text,
  outline: List<Point>,
  mix: List<Portion>,
  holes: List<List<Point>> = [],

  // The usual distance between symbols.
  spacing: Length = 8,

  // Whether marks follow the layer's sides, as in a dyke, in place of its top and base.
  is_upright: Bool = false,

  // Another seed gives another arrangement.
  seed: Int = 0,

  // If there's one, all the marks lie straight at it. Set it by `with_dip`.
  dip: Dip? = none,

  // If there's one, its callouts show that in place of letters. Set it by `with_code`.
  code: Code? = none,
}

// It's from -90 to 90, and positive down to the right.
pub type Dip { pub readonly degrees: F64 }

Dip is Equal

pub data BadDip { name: Text, degrees: F64 }

BadDip is Shown {
  fn text(self) -> Text {
    "layer {@name} has a dip of {@degrees}, which isn't from -90 to 90"
  }
}

// Returns the layer with all of its marks straight at this dip, whatever its boundaries and cuts.
pub fn Layer.with_dip(take self, degrees: F64) -> Layer fails BadDip {
  claim succeeds == (-90.0 <= degrees <= 90.0)

  if not (-90.0 <= degrees <= 90.0) { fail BadDip { name: @name, degrees } }
  Layer { ..self, dip: Dip { degrees } }
}

// One to four digits or letters from A to Z, as they were written.
pub type Code { pub readonly text: Text }

Code is Equal

pub data BadCode { name: Text, code: Text }

BadCode is Shown {
  fn text(self) -> Text {
    "layer {@name} has the code \"{@code}\", which isn't one to four digits or letters from A to Z"
  }
}

// Returns the layer with a code for its tags, such as "PT1". That doesn't give it a callout.
pub fn Layer.with_code(take self, code: Str) -> Layer fails BadCode {
  claim succeeds
    == (1 <= code.size <= 4
      and every byte in code.bytes { byte is '0'..='9' | 'A'..='Z' | 'a'..='z' })

  claim if succeeds { result.code is some(own) and own.text == code }

  if not (1 <= code.size <= 4 and code.bytes.all(byte => byte.is_digit() or byte.is_letter())) {
    fail BadCode { name: @name, code }
  }

  Layer { ..self, code: Code { text: code } }
}

internal fn Layer.shares(self) -> List<u32> { @mix.map(portion => portion.share) }

// The bitmaps cover the region's window, but marks are counted from the section's corner.
pub data Pattern {
  marks: List<List<Mark>>,  // A list for each portion of the mix.
  ink: Bitmap,
  bodies: Bitmap,
}

// Says that there are some marks, and that each symbol's count is within one of its share of them.
pub spec fn follows_mix(marks: [List<Mark>], layer: Layer) -> Bool {
  counts = marks.map(list => list.size)
  counts.sum() > 0 and are_in_proportion(counts, layer.shares())
}

// Says that no two of a layer's marks are within the gap of each other.
internal spec fn are_apart(marks: [List<Mark>], mix: [Portion], gap: Int) -> Bool {
  opaque
  marks.size == mix.size and every portion, list in marks {
    every at, mark in list {
      every other_portion, other_list in marks {
        every other_at, other in other_list {
          (portion == other_portion and at == other_at)
            or mark.figure(mix[portion].symbol)
              .is_apart_from(other.figure(mix[other_portion].symbol), gap)
        }
      }
    }
  }
}

// Says that each mark and its gap are in the room, where the ink is that mark's and no other.
internal spec fn Pattern.is_drawn(
  self,
  mix: [Portion],
  room: Bitmap,
  window: Rect,
  gap: Int,
) -> Bool {
  are_apart(@marks, mix, gap)
    and (every pixel: Pixel {
      if @ink.has(pixel) { @bodies.has(pixel) and room.has(pixel) }
    })
    and @marks.size == mix.size
    and every portion, list in @marks {
      every mark in list {
        figure = mark.figure(mix[portion].symbol).from(window.x, window.y)
        figure.is_clear_in(@ink, gap) and figure.is_within(room, gap)
      }
    }
}

// Returns none if the layer is too thin for its symbols.
internal fn Layer.pattern(
  self,
  region: Region,
  room: Bitmap,
  gap: Length,
  overlay: Overlay = Overlay {},
) -> Pattern? {
  require @mix.any(portion => portion.share > 0)

  claim terminates
  claim if result is some(pattern) { follows_mix(pattern.marks, self) }
  claim if result is some(pattern) { pattern.is_drawn(@mix, room, region.window, gap) }

  bedding = @bedding(region, overlay)
  var stamps = @mix.map(portion => Stamps.new(portion.symbol, gap, @spacing))
  shares = @shares()
  order = @hardest_first()
  due = @symbols_due(region.inside.ink_count(), gap)

  // A small layer still tries for as many symbols as its mix has, but isn't judged by that.
  wanted = max(due, @mix.count(portion => portion.share > 0))
  var total = wanted
  loop {
    decreases total
    invariant total > 0 and are_stamps_of(stamps, @mix, gap)

    counts = apportion(total, shares)
    var ground = Ground.new(room, bedding, @seed)
    var marks = List.filled(counts.size, List<Mark>()), last = 0
    proof nothing_laid_out(marks, @mix, ground.masks(), room, gap)
    for done, at in order {
      invariant every earlier in order[..done] { marks[earlier].size == counts[earlier] }
      invariant are_stamps_of(stamps, @mix, gap)
        and is_laid_out(marks, @mix, ground.masks(), room, gap)

      last = at
      spec before = ground.masks()
      placed = ground.place(edit stamps[at], counts[at])
      proof more_laid_out(marks, @mix, before, at, placed, ground.masks(), room, gap)
      marks[at] = placed
      if marks[at].size < counts[at] { break }
    }

    // Symbols can crowd each other out of a layer of any thickness, so each is judged by itself.
    if total == wanted {
      counts_due = apportion(due, shares)
      for at in order {
        invariant are_stamps_of(stamps, @mix, gap)

        least = fewest_that_will_do(counts_due[at], shares[at])
        if marks[at].size >= least { continue }
        var empty = Ground.new(room, bedding, @seed)
        if empty.place(edit stamps[at], least).size < least { return none }
      }
    }

    if marks.map(list => list.size) == counts {
      var bodies = copy room
      bodies.erase(ground.free, 0, 0)
      shown = moved(marks, region.window)
      proof laid_out_when_moved(marks, shown, @mix, ground.masks(), room, region.window, gap)
      return Pattern { marks: shown, ink: take ground.ink, bodies }
    }

    if total == 1 { panic("each symbol has been seen to fit by itself") }

    // Start again with a little less than the last symbol had room for. It may have been crowded
    // out, so don't give up more than a quarter at once.
    prove marks[last].size < counts[last]
    supported = marks[last].size * sum_of(shares) / shares[last]
    prove 0 <= supported < total
    total = max(supported - supported / 16, max(total * 3 / 4, 1))
  }
}

fn Layer.bedding(self, region: Region, overlay: Overlay) -> Bedding {
  // Finding the bedding would be wasted on a layer that has no marks to turn.
  if @mix.all(portion => portion.symbol.kind is :scattered) { return Bedding.even(0.0) }
  if @dip is some(dip) { return Bedding.even(dip.degrees) }
  Bedding.among_cuts(@outline, @holes, region, @is_upright, overlay)
}

// With under a quarter of the symbols that it should have, a layer would look blank.
fn fewest_that_will_do(count: Int, share: u32) -> Int {
  if share == 0 { 0 } else { max(count.ceil_div(4), 1) }
}

// Averages a measure of the symbols' widths and heights, by their shares.
fn Layer.mean(self, measure: fn(Int, Int) -> Int) -> F64 {
  var sum = 0.0
  for Portion { symbol, share } in @mix {
    sum += F64(share) * F64(measure(symbol.shape.width, symbol.shape.height))
  }

  sum / F64(sum_of(@shares()))
}

// Returns how many symbols an area calls for.
fn Layer.symbols_due(self, area: Int, gap: Length) -> Size {
  // Boxes that are placed at random jam when they cover a little over half of the ground. Asking
  // for more than that is slow, and looks no denser.
  allowance = max(@area_per_symbol(@spacing), 2.0 * @area_per_symbol(gap))
  (F64(area) / allowance).to_int() else panic("it's less than the area")
}

// Each symbol is allowed its own box, and padding on two sides of that.
fn Layer.area_per_symbol(self, padding: Length) -> F64 {
  boxes = @mean((width, height) => (width + padding) * (height + padding))

  // Wide symbols and tall ones get in each other's way, so together they need more than that.
  max(boxes, @mean((width, _) => width + padding) * @mean((_, height) => height + padding))
}

// Small symbols can go between large ones, but would leave no room for them if they went first. A
// symbol is judged by the area in which it would hit an average one.
fn Layer.hardest_first(self) -> List<Int> {
  claim is_permutation(result, range_list(0, @mix.size))

  (mean_width, mean_height) = (@mean((width, _) => width), @mean((_, height) => height))
  List.filled_by(@mix.size, at => at).sorted_by(at => {
    shape = @mix[at].symbol.shape
    -(F64(shape.width + 2 * @spacing) + mean_width)
      * (F64(shape.height + 2 * @spacing) + mean_height)
  })
}

fn moved(marks: [List<Mark>], window: Rect) -> List<List<Mark>> {
  claim result.map(list => list.size) == marks.map(list => list.size)
  claim are_moved(result, marks, window)

  marks.map(list => list.map(mark => Mark { ..mark, x: mark.x + window.x, y: mark.y + window.y }))
}
