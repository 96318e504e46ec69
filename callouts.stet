// Points a lettered tag at each layer that's too thin for its symbols.
//
// A callout never moves a symbol, since that would let one layer rearrange another. So its tag goes
// where there's no layer, and its leader is broken wherever it would come near a symbol.

import ./bitmap { Bitmap, Rect }
import ./lettering { tag }
import ./sheet { Sheet, Style, Tile }

// The leader runs straight from the pixel (x, y), which is in the layer, to the tag.
pub data Callout { letters: Text, x: Int, y: Int, tag: Rect }

// A place that a leader could point at, and how thick the layer is there.
pub data Anchor { x: Int, y: Int, thickness: Int }

const anchor_count = 24

// Returns places all along a layer, from its middle outward. Each `number` gives other places, so
// that the leaders of a stack of thin layers can run side by side.
pub fn anchors_in(tile: Tile, number: Int) -> List<Anchor> {
  columns = tile.cover.inked_columns()
  offset = number * 618 % 1000
  var picks =
    List.filled_by(anchor_count, at => columns.size * (at * 1000 + offset) / (anchor_count * 1000))
  inset = min(6, (columns.size - 1) / 2)
  picks.extend([inset, columns.size - 1 - inset])
  picks.sort_by(pick => (2 * pick - columns.size).abs())
  picks.map(pick => {
    x = columns[pick]
    var top = 0
    while not tile.cover.get(x, top) { top += 1 }
    var bottom = top
    while tile.cover.get(x, bottom) { bottom += 1 }
    window = tile.region.window
    Anchor { x: window.x + x, y: window.y + (top + bottom) / 2, thickness: bottom - top }
  })
}

// A level leader is easily taken for bedding, so its length counts for more.
table Heading | dx: Int | dy: Int | cost_per_pixel: Int {
  up          | 0       | -1      | 1
  down        | 0       | 1       | 1
  right       | 1       | 0       | 3
  left        | -1      | 0       | 3
}

// What else makes a callout harder to read, each in pixels of leader.
const hidden_pixel_cost = 3
const pinched_anchor_cost = 200
const crossing_cost = 1 << 40

data Plan { callout: Callout, leader: Rect, cost: Int }

// `taken` has the tags and leaders that are planned so far. It grows as they leave the section.
pub type Planner { style: Style, plans: List<Plan> = [], taken: Bitmap = Bitmap.new(0, 0) }

pub fn Planner.new(style: Style) -> Planner { Planner { style } }

// Chooses the clearest callout. There always is one, since the picture can grow downward.
pub fn Planner.add(edit self, sheet: Sheet, letters: Str, anchors: [Anchor]) -> Callout {
  size = tag(letters, @style.text_scale)
  thickest = anchors.map(anchor => anchor.thickness).max() else panic("a layer in view has pixels")
  var best: Plan? = none
  for anchor in anchors {
    base_cost = if anchor.thickness * 3 < thickest * 2 {
      pinched_anchor_cost * @style.text_scale
    } else {
      0
    }

    for heading in Heading.all {
      limit = best?.cost else Int.max_value()
      (leader, area) = @reach_blank(sheet, anchor, heading, size, limit - base_cost) else continue
      var cost = base_cost + max(leader.width, leader.height) * heading.cost_per_pixel
      if @taken.has_ink_in(leader.grown(@style.gap)) { cost += crossing_cost }
      if cost < limit { cost += hidden_pixel_cost * @hidden_length(sheet, leader) }
      if cost < limit {
        best = Plan {
          callout: Callout { letters, x: anchor.x, y: anchor.y, tag: area },
          leader,
          cost,
        }
      }
    }
  }

  plan = best else panic("there's blank space below the section")
  @take_up(plan.leader)
  @take_up(plan.callout.tag)
  @plans.push(plan)
  plan.callout
}

// Returns the shortest leader to a blank place for the tag, and that place. Returns none if it
// would cost more than `limit`, or would leave the picture at the top or the left.
fn Planner.reach_blank(
  self,
  sheet: Sheet,
  anchor: Anchor,
  heading: Heading,
  size: Bitmap,
  limit: Int,
) -> (Rect, Rect)? {
  nib = Rect {
    x: anchor.x - @style.line_width / 2,
    y: anchor.y - @style.line_width / 2,
    width: @style.line_width,
    height: @style.line_width,
  }

  clearance = max(@style.gap, 3 * @style.text_scale)

  // A tag beside the top or the left edge slides along it, to stay in the picture.
  (centered_x, centered_y) = (max(anchor.x - size.width / 2, 0), max(anchor.y - size.height / 2, 0))
  var length = size.height
  while length * heading.cost_per_pixel < limit {
    (x, y) = match heading {
      :up => (centered_x, anchor.y - length - size.height + 1)
      :down => (centered_x, anchor.y + length)
      :right => (anchor.x + length, centered_y)
      :left => (anchor.x - length - size.width + 1, centered_y)
    }

    if x < 0 or y < 0 { return none }
    area = Rect { x, y, width: size.width, height: size.height }
    around = area.grown(clearance)
    if not sheet.cover.has_ink_in(around) and not @taken.has_ink_in(around) {
      return (swept(nib, heading.dx * length, heading.dy * length), area)
    }

    length += clearance
  }

  none
}

// Returns what a rectangle passes over, as it moves along one axis.
fn swept(area: Rect, dx: Int, dy: Int) -> Rect {
  Rect {
    x: area.x + min(dx, 0),
    y: area.y + min(dy, 0),
    width: area.width + dx.abs(),
    height: area.height + dy.abs(),
  }
}

// Returns how much of a leader's length would be hidden by symbols.
fn Planner.hidden_length(self, sheet: Sheet, leader: Rect) -> Int {
  var hidden = 0
  for step in 0..max(leader.width, leader.height) {
    slice = if leader.height > leader.width {
      Rect { ..leader, y: leader.y + step, height: 1 }
    } else {
      Rect { ..leader, x: leader.x + step, width: 1 }
    }

    hidden += Int(sheet.bodies.has_ink_in(slice.grown(@style.gap)))
  }

  hidden
}

fn Planner.take_up(edit self, area: Rect) {
  // Growing by more than is needed saves copying it for every tag.
  (width, height) = (max(area.right(), @taken.width), max(area.bottom(), @taken.height))
  if width > @taken.width { @taken = @taken.enlarged(width + width / 8, @taken.height) }
  if height > @taken.height { @taken = @taken.enlarged(@taken.width, height + height / 8) }
  @taken.fill(area)
}

// Returns the finished section, which is larger than the sheet if some tags are outside it.
pub fn Planner.draw(self, take sheet: Sheet) -> Bitmap {
  var (width, height) = (Int(sheet.ink.width), Int(sheet.ink.height))
  for plan in @plans {
    width = max(width, plan.callout.tag.right())
    height = max(height, plan.callout.tag.bottom())
  }

  var section = take sheet.ink
  if (width, height) != (section.width, section.height) {
    section = section.enlarged(width, height)
  }

  for plan in @plans {
    dot = Rect { x: plan.callout.x, y: plan.callout.y, width: 1, height: 1 }.grown(
      @style.line_width
    )
    draw_behind(sheet.bodies, plan.leader, @style.gap, edit section)
    draw_behind(sheet.bodies, dot, @style.gap, edit section)
  }

  // If a leader had to cross a tag, the tag is on top.
  for plan in @plans {
    Callout { letters, tag: area, .. } = plan.callout
    var backing = Bitmap.new(area.width, area.height)
    backing.fill(Rect { ..area, x: 0, y: 0 })
    section.erase(backing, area.x, area.y)
    section.paint(tag(letters, @style.text_scale), area.x, area.y)
  }

  section
}

// Inks the pixels of a rectangle that are clear of every symbol.
fn draw_behind(bodies: Bitmap, area: Rect, gap: Int, edit section: Bitmap) {
  for y in area.y..area.bottom() {
    for x in area.x..area.right() {
      pixel = Rect { x, y, width: 1, height: 1 }
      if not bodies.has_ink_in(pixel.grown(gap)) { section.fill(pixel) }
    }
  }
}
