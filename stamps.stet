// The masks that say how much room a symbol needs, made once for each pose that a layer uses.

import ./bedding { Bedding, turn_step }
import ./bitmap { Bitmap, Pixel, Rect }
import ./clearance { has_offset, is_halo_of, is_near, near_when_moved, wider_halo_will_do }
import ./symbol { Pose, Sprite, Symbol }

// A symbol is first tried with plenty of room around it, which spreads the symbols evenly.
pub type Padding = roomy | snug | least

pub data Stamp {
  pose: Pose,
  ink: Sprite,

  // The ink with its hollows filled, so that nothing else is drawn inside a pebble. It always
  // includes the center.
  body: Sprite,

  // For each padding, the body and the pixels around it.
  halos: List<Sprite>,
}

// Says that the stamp shows the symbol in its pose, and that its masks cover what they should.
internal spec fn Stamp.is_of(self, symbol: Symbol, gap: Int) -> Bool {
  opaque
  symbol.sprite_in(@pose) == @ink
    and (every pixel: Pixel {
      if @ink.ink.has(pixel) { @body.ink.has(pixel) }
    })
    and every halo in @halos { is_halo_of(halo, @ink, gap) }
}

// `slots` has an entry for each pose, which is its position in `made`.
pub type Stamps {
  pub readonly symbol: Symbol,
  pub readonly gap: Int,
  paddings: List<Int>,
  slots: List<u32?>,
  pub readonly made: List<Stamp>,
}
  claim @gap >= 1 and every padding in @paddings { padding >= @gap }
  claim every stamp in @made { stamp.is_of(@symbol, @gap) }

const turn_count = 180 / turn_step + 1

pub fn Stamps.new(symbol: Symbol, gap: Int, spacing: Int) -> Stamps {
  require gap >= 1

  claim result.symbol == symbol and result.gap == gap

  pose_count = if symbol.kind is :aligned { turn_count * (2 * symbol.max_sag() + 1) } else { 1 }
  paddings = Padding.all.map(padding => match padding {
    :roomy => max(spacing * 3 / 4, gap)
    :snug => max(spacing / 2, gap)
    :least => gap
  })

  Stamps { symbol, gap, paddings, slots: List.filled(pose_count, none), made: [] }
}

// Returns the position in `made` of the stamp to use at a pixel.
pub fn Stamps.choose(edit self, bedding: Bedding, x: Int, y: Int) -> Int {
  claim @symbol == old @symbol and @gap == old @gap

  var pose = Pose {}, slot = 0
  if @symbol.kind is :aligned {
    pose = bedding.pose_at(@symbol, x, y)
    slot = (pose.sag + @symbol.max_sag()) * turn_count + (pose.degrees + 90) / turn_step
  }

  if @slots[slot] is some(known) { return known }
  @slots[slot] = u32(@made.size)
  @made.push(make_stamp(@symbol, pose, @paddings))
  @made.size - 1
}

// Returns the box of the symbol and its widest padding on two sides, as it lies in level bedding.
pub fn Stamps.roomy_extent(self, bedding: Bedding) -> Rect {
  padding = @paddings[Int(Padding.roomy)]
  (along, across) = (@symbol.shape.width + padding, @symbol.shape.height + padding)
  if @symbol.kind is :aligned and bedding.is_upright() {
    Rect { x: 0, y: 0, width: across, height: along }
  } else {
    Rect { x: 0, y: 0, width: along, height: across }
  }
}

fn make_stamp(symbol: Symbol, pose: Pose, paddings: [Int]) -> Stamp {
  proved require every padding in paddings { padding >= 0 }
  claim every gap: Size {
    if every padding in paddings { padding >= gap } { result.is_of(symbol, gap) }
  }

  ink = symbol.sprite_in(pose) else panic("a pose's sag is clamped")
  spans = body_spans(Sprite { ..ink, ink: with_columns_filled(ink.ink) })
  halos = paddings.map(padding => halo(ink, spans, padding))
  prove every at in 0..paddings.size {
    every gap in 0..=paddings[at] { is_halo_of(halos[at], ink, gap) }
  } by {
    wider_halo_will_do(halos[at], ink, paddings[at])
  }

  Stamp { pose, ink, body: halo(ink, spans, 0), halos }
}

// Fills the hollows that open to the left or the right, which no row has ink on both sides of.
fn with_columns_filled(shape: Bitmap) -> Bitmap {
  claim result.is_sized_like(shape)
  claim every pixel: Pixel {
    if shape.has(pixel) { result.has(pixel) }
  }

  var filled = copy shape
  for x in 0..shape.width {
    var top = shape.height, bottom = 0
    for y in 0..shape.height {
      if shape.get(x, y) { (top, bottom) = (min(top, y), y) }
    }

    filled.fill(Rect { x, y: top, width: 1, height: bottom - top })
  }

  filled
}

// The first and the last pixel of the body in one row.
data Span { first: Int, last: Int }

spec fn spans_cover(spans: [Span], ink: Bitmap) -> Bool {
  every pixel: Pixel {
    if ink.has(pixel) and pixel.y < spans.size {
      spans[pixel.y].first <= pixel.x <= spans[pixel.y].last
    }
  }
}

fn body_spans(sprite: Sprite) -> List<Span> {
  claim result.size == sprite.ink.height and spans_cover(result, sprite.ink)

  var spans = List<Span>(), span = Span { first: sprite.center_x, last: sprite.center_x }
  for y in 0..sprite.ink.height {
    invariant spans.size == y and spans_cover(spans, sprite.ink)

    // A blank row, as between two dots on a slant, is as wide as the row above it.
    var is_first = true
    for x in 0..sprite.ink.width {
      invariant is_first or span.first < x
      invariant every pixel: Pixel {
        if sprite.ink.has(pixel) and pixel.y == y and pixel.x < x {
          not is_first and span.first <= pixel.x <= span.last
        }
      }

      if not sprite.ink.get(x, y) { continue }
      span = Span { first: if is_first { x } else { span.first }, last: x }
      is_first = false
    }

    if y == sprite.center_y {
      span = Span { first: min(span.first, sprite.center_x), last: max(span.last, sprite.center_x) }
    }

    spans.push(span)
  }

  spans
}

// Returns the pixels that are less than `padding` + 1 from the body, center to center.
fn halo(sprite: Sprite, spans: [Span], padding: Int) -> Sprite {
  proved require padding >= 0 and spans.size == sprite.ink.height and spans_cover(spans, sprite.ink)
  claim is_halo_of(result, sprite, padding)
  claim if padding == 0 {
    every pixel: Pixel {
      if sprite.ink.has(pixel) { result.ink.has(pixel) }
    }
  }

  var ink = Bitmap.new(sprite.ink.width + 2 * padding, sprite.ink.height + 2 * padding)
  for dy in -padding..padding + 1 {
    invariant every own: Pixel {
      every pixel: Pixel {
        if sprite.ink.has(own) and is_near(own, pixel, padding) and pixel.y - own.y < dy {
          ink.has_at(-padding, -padding, pixel)
        }
      }
    }

    reach = halo_reach(padding, dy)
    for y, span in spans {
      invariant every own: Pixel {
        every pixel: Pixel {
          if sprite.ink.has(own)
              and is_near(own, pixel, padding)
              and (pixel.y - own.y < dy or pixel.y - own.y == dy and own.y < y) {
            ink.has_at(-padding, -padding, pixel)
          }
        }
      }

      width = span.last - span.first + 1 + 2 * reach
      ink.fill(Rect { x: padding + span.first - reach, y: padding + y + dy, width, height: 1 })
    }
  }

  grown = Sprite { ink, center_x: sprite.center_x + padding, center_y: sprite.center_y + padding }
  prove every own: Pixel {
    every pixel: Pixel {
      if has_offset(sprite, own) and is_near(own, pixel, padding) { has_offset(grown, pixel) }
    }
  } by {
    near_when_moved(own, pixel, -sprite.center_x, -sprite.center_y, padding)
  }

  grown
}

// Returns how far a pixel's halo goes to each side, in the row that's `dy` below it.
pub fn halo_reach(padding: Int, dy: Int) -> Int {
  claim every a: Pixel {
    every b: Pixel {
      if b.y - a.y == dy { is_near(a, b, padding) == (-result <= b.x - a.x <= result) }
    }
  }

  ((padding + 1) * (padding + 1) - dy * dy - 1).isqrt()
}
