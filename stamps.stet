// The masks that say how much room a symbol needs, made once for each pose that a layer uses.

import ./bedding { Bedding, turn_step }
import ./bitmap { Bitmap, Rect }
import ./symbol { Pose, Sprite, Symbol }

// A symbol is first tried with plenty of room around it, which spreads the symbols evenly.
pub type Margin = roomy | snug | least

pub data Stamp {
  pose: Pose,
  ink: Sprite,

  // The ink with its hollows filled, so that nothing else is drawn inside a pebble. It always
  // includes the center.
  body: Sprite,

  // For each margin, the body and the pixels around it.
  halos: List<Sprite>,
}

// `slots` has an entry for each pose, which is its position in `made`.
pub type Stamps {
  pub readonly symbol: Symbol,
  margins: List<Int>,
  slots: List<u32?>,
  pub readonly made: List<Stamp>,
}

const turn_count = 180 / turn_step + 1

pub fn Stamps.new(symbol: Symbol, gap: Int, spacing: Int) -> Stamps {
  pose_count = if symbol.kind is :aligned { turn_count * (2 * symbol.max_sag() + 1) } else { 1 }
  margins = Margin.all.map(margin => match margin {
    :roomy => max(spacing * 3 / 4, gap)
    :snug => max(spacing / 2, gap)
    :least => gap
  })

  Stamps { symbol, margins, slots: List.filled(pose_count, none), made: [] }
}

// Returns the position in `made` of the stamp to use at a pixel.
pub fn Stamps.choose(edit self, bedding: Bedding, x: Int, y: Int) -> Int {
  var pose = Pose {}, slot = 0
  if @symbol.kind is :aligned {
    pose = bedding.pose_at(@symbol, x, y)
    slot = (pose.sag + @symbol.max_sag()) * turn_count + (pose.degrees + 90) / turn_step
  }

  if @slots[slot] is some(known) { return known }
  @slots[slot] = u32(@made.size)
  @made.push(make_stamp(@symbol, pose, @margins))
  @made.size - 1
}

// Returns the box of the symbol and its widest margin on two sides, as it lies in level bedding.
pub fn Stamps.roomy_extent(self, bedding: Bedding) -> Rect {
  margin = @margins[Int(Margin.roomy)]
  (along, across) = (@symbol.shape.width + margin, @symbol.shape.height + margin)
  if @symbol.kind is :aligned and bedding.is_upright {
    Rect { x: 0, y: 0, width: across, height: along }
  } else {
    Rect { x: 0, y: 0, width: along, height: across }
  }
}

fn make_stamp(symbol: Symbol, pose: Pose, margins: [Int]) -> Stamp {
  ink = symbol.posed(pose)
  spans = body_spans(ink)
  halos = margins.map(margin => halo(ink, spans, margin))
  Stamp { pose, ink, body: halo(ink, spans, 0), halos }
}

// The first and the last pixel of the body in one row.
data Span { first: Int, last: Int }

fn body_spans(sprite: Sprite) -> List<Span> {
  var spans = List<Span>(), span = Span { first: sprite.center_x, last: sprite.center_x }
  for y in 0..sprite.ink.height {
    // A blank row, as in the middle of "=", is as wide as the row above it.
    var is_first = true
    for x in 0..sprite.ink.width {
      if not sprite.ink.get(x, y) { continue }
      span = Span { first: if is_first { x } else { span.first }, last: x }
      is_first = false
    }

    if y == sprite.center_y {
      span = Span { first: min(span.first, sprite.center_x), last: max(span.last, sprite.center_x) }
    }

    spans.push(span)
  }

  spans
}

// Returns the pixels that are less than `margin` + 1 from the body, center to center.
fn halo(sprite: Sprite, spans: [Span], margin: Int) -> Sprite {
  var ink = Bitmap.new(sprite.ink.width + 2 * margin, sprite.ink.height + 2 * margin)
  for dy in -margin..=margin {
    reach = halo_reach(margin, dy)
    for y, span in spans {
      width = span.last - span.first + 1 + 2 * reach
      ink.fill(Rect { x: margin + span.first - reach, y: margin + y + dy, width, height: 1 })
    }
  }

  Sprite { ink, center_x: sprite.center_x + margin, center_y: sprite.center_y + margin }
}

// Returns how far a pixel's halo goes to each side, in the row that's `dy` below it.
pub fn halo_reach(margin: Int, dy: Int) -> Int {
  ((margin + 1) * (margin + 1) - dy * dy - 1).isqrt()
}
