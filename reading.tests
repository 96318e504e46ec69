// Follows each callout through the finished picture, a pixel at a time, as its reader would.

import ./bitmap { Bitmap, Rect }
import ./drafting { Underlay, is_in_layer, lines_of }
import ./layer { Layer }
import ./pebbles { Callout, Drawing }
import ./pictures { ink_of, plotted }
import ./sheet { Style }

// The middle of the pen at one point of a leader, and the way that it was moving.
data Step { x: Int, y: Int, dx: Int, dy: Int }

// `bodies` has the symbols, near which a leader isn't drawn.
data Page { picture: Bitmap, bodies: Bitmap, style: Style }

pub fn callouts_of(drawing: Drawing) -> List<Callout> {
  drawing.fills.filter_map(fill => if fill is :callout(callout) { some(callout) } else { none })
}

// Returns whatever would keep a reader from following each tag to its own dot.
pub fn flaws_in(width: Int, height: Int, layers: [Layer], style: Style = Style {}) -> List<Text> {
  drawing = pebbles.draw(width, height, layers, style) catch problem { return ["{problem}"] }
  Underlay { lines, symbols, bodies } =
    Underlay.of(layers, drawing.fills, width, height, style.line_width)
  var flaws = List<Text>()
  for at, fill in drawing.fills {
    if fill is :callout(callout) and not is_well_inside(callout, layers[at], width, height, style) {
      flaws.push("{callout.letters}'s dot isn't inside its layer")
    }
  }

  page = Page { picture: drawing.section, bodies, style }
  if ink_of(lines).any(((x, y)) => not page.picture.get(x, y)) { flaws.push("a line is broken") }
  added = ink_of(page.picture).filter(((x, y)) => not lines.get(x, y) and not symbols.get(x, y))
  if added.any(((x, y)) => page.is_by_symbol(x, y)) { flaws.push("a callout touches a symbol") }

  callouts = callouts_of(drawing)
  leaders = callouts.map(callout => page.follow(callout) else [])
  for at, callout in callouts {
    name = callout.letters
    if leaders[at].is_empty() { flaws.push("{name}'s tag doesn't lead to its dot") }
    if not page.only_crosses(leaders[at], lines) { flaws.push("{name}'s leader runs along a line") }
    pens = leaders[at].map(step => page.pen_at(step.x, step.y))
    var others = Bitmap.new(page.picture.width, page.picture.height)
    for other_at, other in callouts {
      if other_at == at { continue }
      if touches(pens, other.tag) { flaws.push("{name}'s leader touches {other.letters}'s tag") }
      if touches(pens, page.dot_of(other)) or touches([page.dot_of(callout)], page.dot_of(other)) {
        flaws.push("{name} touches {other.letters}'s dot")
      }

      for step in leaders[other_at] { others.fill(page.pen_at(step.x, step.y)) }
    }

    if not page.only_crosses(leaders[at], others) {
      flaws.push("{name}'s leader runs along another")
    }
  }

  var explained = Bitmap.new(page.picture.width, page.picture.height)
  for at, callout in callouts {
    explained.fill(callout.tag)
    explained.fill(page.dot_of(callout))
    for step in leaders[at] {
      explained.fill(page.pen_at(step.x, step.y).grown(style.line_width))
    }
  }

  if added.any(((x, y)) => not explained.get(x, y)) { flaws.push("there's stray ink") }
  flaws
}

// A dot can only be on its layer's line if no stretch between the lines is longer than a dot
// and a pixel more.
fn is_well_inside(callout: Callout, layer: Layer, width: Int, height: Int, style: Style) -> Bool {
  lines = Set.of(lines_of(layer, width, height, style.line_width))
  if not lines.has((callout.x, callout.y)) { return is_in_layer(layer, callout.x, callout.y) }
  inside =
    ink_of(plotted(width, height, (x, y) => is_in_layer(layer, x, y) and not lines.has((x, y))))
  length = max(Set.of(inside.map(pixel => pixel.0)).size, Set.of(inside.map(pixel => pixel.1)).size)
  length <= 2 * style.line_width + 2
}

fn square(x: Int, y: Int) -> Rect { Rect { x, y, width: 1, height: 1 } }

fn pixels_in(area: Rect) -> List<(Int, Int)> {
  List.filled_by(
    area.width * area.height,
    at => (area.x + at % area.width, area.y + at / area.width),
  )
}

fn touches(areas: [Rect], other: Rect) -> Bool {
  areas.any(area => area.grown(1).intersection(other) is not none)
}

fn Page.dot_of(self, callout: Callout) -> Rect {
  square(callout.x, callout.y).grown(@style.line_width)
}

fn Page.pen_at(self, x: Int, y: Int) -> Rect {
  width = Int(@style.line_width)
  Rect { x: x - width / 2, y: y - width / 2, width, height: width }
}

// Says whether each pixel is ink, or has a reason not to be.
fn Page.shows(self, area: Rect) -> Bool {
  pixels_in(area).all(((x, y)) => @picture.get(x, y) or @is_by_symbol(x, y))
}

fn Page.is_by_symbol(self, x: Int, y: Int) -> Bool {
  @bodies.has_ink_in(square(x, y).grown(@style.gap))
}

// Returns the way from the tag to its dot, or none unless exactly one line leaves the tag, and that
// has no forks. A reader goes straight on wherever they can, as at a crossing or a symbol.
fn Page.follow(self, callout: Callout) -> List<Step>? {
  (area, width) = (callout.tag, Int(@style.line_width))
  (before, after) = (width - width / 2, width / 2)
  var ways = List<Step>()
  for x in area.x..area.right() {
    ways.push(Step { x, y: area.y - before, dx: 0, dy: -1 })
    ways.push(Step { x, y: area.bottom() + after, dx: 0, dy: 1 })
  }

  for y in area.y..area.bottom() {
    ways.push(Step { x: area.x - before, y, dx: -1, dy: 0 })
    ways.push(Step { x: area.right() + after, y, dx: 1, dy: 0 })
  }

  var steps = List<Step>()
  while steps.size < 4 * (@picture.width + @picture.height) {
    [step] = ways.filter(way => @shows(@pen_at(way.x, way.y))) else return none
    steps.push(step)
    if (step.x, step.y) == (callout.x, callout.y) { return steps }

    // A dot can be so near the top or the left that the pen hangs over the edge.
    is_at_edge = step.x + step.dx < after or step.y + step.dy < after
    if is_at_edge and touches([square(step.x, step.y)], @dot_of(callout)) { return steps }
    ahead = Step { ..step, x: step.x + step.dx, y: step.y + step.dy }
    ways = if @shows(@pen_at(ahead.x, ahead.y)) { [ahead] } else { turns_from(step) }
  }

  none
}

// Returns the steps that turn by 45 or 90 degrees.
fn turns_from(step: Step) -> List<Step> {
  pixels_in(square(0, 0).grown(1))
    .filter(((dx, dy)) => (dx, dy) != (0, 0) and dx * step.dx + dy * step.dy >= 0)
    .map(((dx, dy)) => Step { x: step.x + dx, y: step.y + dy, dx, dy })
}

// Says whether the leader has none of this ink on or beside it, but where it crosses a line at
// about 30 degrees or more.
fn Page.only_crosses(self, leader: [Step], ink: Bitmap) -> Bool {
  longest = 3 * @style.line_width + 2
  leader.split_where(step => not ink.has_ink_in(@across(step))).all(run => run.size <= longest)
}

// Returns a cut through the leader, with a pixel more on each side.
fn Page.across(self, step: Step) -> Rect {
  around = @pen_at(step.x, step.y).grown(1)
  if step.dy == 0 {
    Rect { ..around, x: step.x, width: 1 }
  } else if step.dx == 0 {
    Rect { ..around, y: step.y, height: 1 }
  } else {
    around
  }
}
