// Follows each callout through the finished picture, a pixel at a time, as its reader would.

import ./bitmap { Bitmap, Rect }
import ./cuts { Cut }
import ./drafting { Underlay, is_in_layer, lines_of, lines_of_cuts }
import ./layer { Layer }
import ./lettering
import ./pebbles { Callout, Drawing }
import ./pictures { excerpt, ink_of, plotted }
import ./scenes { Scene }
import ./style { Style }

// The middle of the pen at one point of a leader, and the way that it was moving.
data Step { x: Int, y: Int, dx: Int, dy: Int }

// `bodies` has the symbols with their hollows. `added` has the ink that's neither a line nor a
// symbol. `steep` has the parts of faults that a level leader can cross, and `flat` those that an
// upright one can.
data Page {
  picture: Bitmap,
  lines: Bitmap,
  cuts: Bitmap,
  faults: Bitmap,
  steep: Bitmap,
  flat: Bitmap,
  symbols: Bitmap,
  bodies: Bitmap,
  added: Bitmap,
  style: Style,
}

fn Page.of(scene: Scene, drawing: Drawing) -> Page {
  Underlay { lines, symbols, bodies } = Underlay.of(scene, drawing.fills)
  picture = drawing.section
  added = plotted(picture.width, picture.height, (x, y) => {
    picture.get(x, y) and not lines.get(x, y) and not symbols.get(x, y)
  })

  faults = scene.cuts.filter(cut => cut.kind is :fault)
  edges = faults.flat_map(cut => {
    List.filled_by(cut.points.size - 1, at => Cut { ..cut, points: cut.points[at..at + 2] })
  })

  Page {
    picture,
    lines,
    cuts: lines_of_cuts(scene),
    faults: lines_of_cuts(Scene { ..scene, cuts: faults }),
    steep: lines_of_cuts(Scene { ..scene, cuts: edges.filter(edge => slope_of(edge) >= 0.5) }),
    flat: lines_of_cuts(Scene { ..scene, cuts: edges.filter(edge => slope_of(edge) <= 2.0) }),
    symbols,
    bodies,
    added,
    style: scene.style,
  }
}

fn slope_of(edge: Cut) -> F64 {
  ((edge.points[1].y - edge.points[0].y) / (edge.points[1].x - edge.points[0].x)).abs()
}

// As much of a callout's leader as a reader could follow from its tag, and what that covers. If the
// callout is crowded, `areas` has everywhere that its leader may be. `courses` has each way that it
// may take, with a step for every pixel from its dot to its tag.
data Leader { callout: Callout, steps: List<Step>, areas: List<Rect>, courses: List<List<Step>> }

fn Leader.is_whole(self) -> Bool { not @courses.is_empty() }

// Each tag has to be whole, and clear of the others.
pub fn expect_legible_tags(drawing: Drawing, scale: Int) {
  callouts = drawing.callouts
  for at, callout in callouts {
    area = callout.tag
    expect excerpt(drawing.section, area) == lettering.tag(callout.letters, scale)
    expect callouts[..at].all(other => other.tag.grown(1).intersection(area) is none)
  }
}

// Returns whatever would keep a reader from following each tag to its own dot, or make the caller
// think that they couldn't.
pub fn flaws_in(scene: Scene) -> List<Text> {
  drawing = scene.draw() catch problem { return ["{problem}"] }
  crowded = drawing.callouts.filter(callout => callout.is_crowded)
  hidden = drawing.callouts.filter(callout => callout.is_hidden)
  unexcused_flaws(scene, drawing)
    + crowded.map(callout => "{callout.letters} is crowded")
    + hidden.map(callout => "{callout.letters} is hidden")
}

// A crowded callout is only excused if something is in its way, and only excuses another leader
// that it comes near.
pub fn unexcused_flaws(scene: Scene, drawing: Drawing) -> List<Text> {
  page = Page.of(scene, drawing)
  corner = corner_of(scene.layers, drawing, page.cuts)
  leaders = drawing.callouts.map(callout => page.leader_of(callout, corner, drawing))
  var flaws = page.flaws_of_ink(leaders)
  for at, leader in leaders {
    others = leaders[..at] + leaders[at + 1..]
    flaws += page.flaws_of_ends(leader.callout, scene)
    flaws += page.flaws_of_report(leader, others)
    flaws += if leader.callout.is_crowded {
      page.flaws_of_crowded(leader, others, corner)
    } else {
      page.flaws_of_clear(leader, others)
    }
  }

  flaws
}

// Checks that the picture has all of its lines, and no ink that it shouldn't.
fn Page.flaws_of_ink(self, leaders: [Leader]) -> List<Text> {
  var flaws = List<Text>()
  if ink_of(@lines).any(((x, y)) => not @picture.get(x, y)) { flaws.push("a line is broken") }
  if ink_of(@added).any(((x, y)) => @is_by_symbol(x, y)) {
    flaws.push("a callout touches a symbol")
  }

  if leaders.all(leader => leader.is_whole()) {
    if @has_stray_ink(leaders) { flaws.push("there's stray ink") }
    if @has_more_in_gaps_than(leaders) { flaws.push("a dot or a tag is in a symbol's gap") }
  }

  flaws
}

// Checks a callout's dot and its tag.
fn Page.flaws_of_ends(self, callout: Callout, scene: Scene) -> List<Text> {
  var flaws = List<Text>()
  if not @is_well_inside(callout, scene) {
    flaws.push("{callout.letters}'s dot isn't inside its layer")
  }

  if not @has_dot(callout) { flaws.push("{callout.letters}'s dot isn't drawn") }
  if @cuts.has_ink_in(callout.tag.grown(1)) { flaws.push("{callout.letters}'s tag is on a cut") }
  flaws
}

// Checks what the caller is told: whether a callout is hidden, and where its legs are.
fn Page.flaws_of_report(self, leader: Leader, others: [Leader]) -> List<Text> {
  Callout { letters, is_hidden, .. } = leader.callout
  tags = others.map(other => other.callout.tag)
  var flaws = List<Text>()
  if not @shows_own_ink(@dot_of(leader.callout)) {
    if not is_hidden { flaws.push("{letters}'s dot is lost in the lines") }
  } else if leader.is_whole() and leader.courses.all(way => @shows_half(way, tags) == is_hidden) {
    flaws.push("{letters} is wrong about whether half of its leader shows")
  }

  if leader.is_whole() and not leader.courses.any(way => @has_legs(way, leader.callout)) {
    flaws.push("{letters}'s legs aren't where its leader is")
  }

  flaws
}

fn Page.leader_of(self, callout: Callout, corner: (Int, Int), drawing: Drawing) -> Leader {
  if not callout.is_crowded {
    (steps, is_whole) = @follow(callout)
    courses = if is_whole { [course_of(steps, callout)] } else { List<List<Step>>() }
    return Leader { callout, steps, areas: @pens_along(steps), courses }
  }

  // It goes straight out, under any tags or along the paper's edge, and then slants to its own tag.
  paper = Rect { x: 0, y: 0, width: @picture.width, height: @picture.height }
  (tag, tags) = (callout.tag, drawing.callouts.map(other => other.tag))
  var areas = List<Rect>(), courses = List<List<Step>>()
  for way in ways_out(callout, corner) {
    (last, pens) = (way[way.size - 1], @pens_along(way).filter_map(pen => pen.intersection(paper)))
    is_past_layers = if last.dy == 0 { tag.x > last.x } else { tag.y > last.y }
    if is_past_layers and pens.all(pen => @shows(pen) or tags.any(area => touches([pen], area))) {
      areas += pens + [around_both(square(last.x, last.y), tag)]
      courses.push(onward(way[0], if last.dy == 0 { tag.x - callout.x } else { tag.y - callout.y }))
    }
  }

  Leader { callout, steps: [], areas, courses }
}

// Returns some steps in a straight line, of which this is the first.
fn onward(step: Step, count: Int) -> List<Step> {
  List.filled_by(count, at => Step { ..step, x: step.x + at * step.dx, y: step.y + at * step.dy })
}

// Adds the steps at each end of a leader where the pen would overlap the tag or the paper's edge.
fn course_of(steps: [Step], callout: Callout) -> List<Step> {
  var first = steps[0]
  while not has_pixel(callout.tag, first.x - first.dx, first.y - first.dy) {
    first = Step { ..first, x: first.x - first.dx, y: first.y - first.dy }
  }

  last = steps[steps.size - 1]
  onward(first, distance(steps[0], first.x, first.y))
    + steps[..steps.size - 1]
    + onward(last, distance(last, callout.x, callout.y) + 1)
}

fn distance(step: Step, x: Int, y: Int) -> Int { max((step.x - x).abs(), (step.y - y).abs()) }

// Says whether at least half of the steps have their whole width clear of symbols and other tags.
fn Page.shows_half(self, course: [Step], tags: [Rect]) -> Bool {
  shown = course.count(step => {
    pixels_in(@across(step, beside: 0))
      .all(((x, y)) => not @is_by_symbol(x, y) and not tags.any(tag => has_pixel(tag, x, y)))
  })

  2 * shown >= course.size
}

// Says whether the pen passes over all of the legs, outside the callout's own tag.
fn Page.has_legs(self, course: [Step], callout: Callout) -> Bool {
  passed = Set.of(@pens_along(course).flat_map(pen => pixels_in(pen)))
  callout.legs
    .flat_map(leg => pixels_in(leg))
    .all(((x, y)) => { passed.has((x, y)) or has_pixel(callout.tag, x, y) })
}

fn Page.has_more_in_gaps_than(self, leaders: [Leader]) -> Bool {
  var rest = copy @added
  for leader in leaders {
    for course in leader.courses {
      for pen in @pens_along(course) { rest.clear(pen) }
    }
  }

  ink_of(rest).any(((x, y)) => has_ink_near(@bodies, x, y, @style.gap))
}

fn Page.flaws_of_clear(self, followed: Leader, others: [Leader]) -> List<Text> {
  var clear = Bitmap.new(@picture.width, @picture.height), crowded = copy clear
  for Leader { callout: other, areas, .. } in others {
    if other.is_crowded {
      for area in areas + [@dot_of(other)] { crowded.fill(area.grown(@style.line_width + 1)) }
    } else {
      for area in areas { clear.fill(area) }
    }
  }

  // A reader who's lost at a crowded leader may wander anywhere, so then only the legs are judged.
  is_spoiled = (followed.areas + [followed.callout.tag]).any(area => crowded.has_ink_in(area))
  var leader = copy followed
  if is_spoiled and not leader.is_whole() {
    leader.steps.retain(step => followed.callout.legs.any(leg => has_pixel(leg, step.x, step.y)))
    leader.areas = followed.callout.legs
  }

  (name, dot) = (leader.callout.letters, @dot_of(leader.callout))
  var flaws = List<Text>()
  if not @only_crosses(leader.steps, @lines, @faults) {
    flaws.push("{name}'s leader runs along a line")
  }

  if @runs_along_fault(leader.steps, leader.callout) {
    flaws.push("{name}'s leader runs along a fault")
  }

  if bends_in(leader.steps) > 3 { flaws.push("{name}'s leader has too many bends") }

  for Leader { callout: other, .. } in others {
    if touches(leader.areas, other.tag) {
      flaws.push("{name}'s leader touches {other.letters}'s tag")
    }

    if not other.is_crowded and touches(leader.areas + [dot], @dot_of(other)) {
      flaws.push("{name} touches {other.letters}'s dot")
    }
  }

  if not @only_crosses(leader.steps, clear) { flaws.push("{name}'s leader runs along another") }
  if not leader.is_whole() and not is_spoiled { flaws.push("{name}'s tag doesn't lead to its dot") }
  flaws
}

// Counts the right angles, and not the slants in the margin.
fn bends_in(steps: [Step]) -> Int {
  List
    .filled_by(max(steps.size - 1, 0), at => (steps[at], steps[at + 1]))
    .count(((a, b)) => a.dx * b.dx + a.dy * b.dy == 0)
}

fn Page.flaws_of_crowded(self, leader: Leader, others: [Leader], corner: (Int, Int)) -> List<Text> {
  callout = leader.callout
  if not leader.is_whole() { return ["{callout.letters} has no leader"] }

  var taken = copy @added
  for area in leader.areas + [@dot_of(callout)] { taken.clear(area) }
  for other in others {
    for area in other.areas + [@dot_of(other.callout), other.callout.tag] { taken.fill(area) }
  }

  berth = @style.line_width + 1
  has_way_out = ways_out(callout, corner).any(way => {
    (@pens_along(way) + [@dot_of(callout)]).all(area => not taken.has_ink_in(area.grown(berth)))
      and @crosses_lines_squarely(way)
      and not @runs_along_fault(way, callout)
  })

  if has_way_out {
    ["{callout.letters} is said to be crowded, and has a way out"]
  } else {
    []
  }
}

// Says whether a straight way has blank on both sides, but where a line passes from one to the
// other.
fn Page.crosses_lines_squarely(self, way: [Step]) -> Bool {
  @across(way[0]).x >= 0
    and @across(way[0]).y >= 0
    and @only_crosses(way, @lines, @faults)
    and way
      .map(step => @across(step))
      .split_where(slice => not @lines.has_ink_in(slice))
      .all(run => {
        run.is_empty()
          or run.any(slice => @lines.get(slice.x, slice.y))
            and run.any(slice => @lines.get(slice.right() - 1, slice.bottom() - 1))
      })
}

// Returns the pixel that's just to the right of all the layers and cuts in view, and just below
// them.
fn corner_of(layers: [Layer], drawing: Drawing, of_cuts: Bitmap) -> (Int, Int) {
  (width, height) = (Int(of_cuts.width), Int(of_cuts.height))
  var corner = (0, 0)
  for (x, y) in ink_of(of_cuts) { corner = (max(corner.0, x + 1), max(corner.1, y + 1)) }
  for at, layer in layers {
    if drawing.fills[at] is :out_of_view { continue }
    for point in layer.outline {
      corner.0 = max(corner.0, (point.x + 1.0).to_int_clamped(0, width))
      corner.1 = max(corner.1, (point.y + 1.0).to_int_clamped(0, height))
    }
  }

  corner
}

// Returns the straight ways from a dot to the right of the layers, and to below them.
fn ways_out(callout: Callout, corner: (Int, Int)) -> List<List<Step>> {
  Callout { x, y, .. } = callout
  [
    List.filled_by(max(corner.0 - x, 0) + 1, at => Step { x: x + at, y, dx: 1, dy: 0 }),
    List.filled_by(max(corner.1 - y, 0) + 1, at => Step { x, y: y + at, dx: 0, dy: 1 }),
  ]
}

fn Page.has_stray_ink(self, leaders: [Leader]) -> Bool {
  var stray = copy @added
  for Leader { callout, areas, .. } in leaders {
    stray.clear(callout.tag)
    stray.clear(@dot_of(callout))
    for area in areas { stray.clear(area.grown(@style.line_width)) }
  }

  stray.ink_count() > 0
}

// A dot can only be on its layer's line if no stretch between the lines is longer than a dot
// and a pixel more.
fn Page.is_well_inside(self, callout: Callout, scene: Scene) -> Bool {
  (layer, width, height) = (scene.layers[callout.layer], scene.width, scene.height)
  lines = Set.of(lines_of(layer, scene) + ink_of(@cuts))
  if not lines.has((callout.x, callout.y)) { return is_in_layer(layer, callout.x, callout.y) }
  inside =
    ink_of(plotted(width, height, (x, y) => is_in_layer(layer, x, y) and not lines.has((x, y))))
  length = max(Set.of(inside.map(pixel => pixel.0)).size, Set.of(inside.map(pixel => pixel.1)).size)
  length <= 2 * @style.line_width + 2
}

fn square(x: Int, y: Int) -> Rect { Rect { x, y, width: 1, height: 1 } }

fn pixels_in(area: Rect) -> List<(Int, Int)> {
  List.filled_by(
    area.width * area.height,
    at => (area.x + at % area.width, area.y + at / area.width),
  )
}

pub fn has_pixel(area: Rect, x: Int, y: Int) -> Bool {
  area.x <= x < area.right() and area.y <= y < area.bottom()
}

fn around_both(a: Rect, b: Rect) -> Rect {
  (x, y) = (min(a.x, b.x), min(a.y, b.y))
  Rect { x, y, width: max(a.right(), b.right()) - x, height: max(a.bottom(), b.bottom()) - y }
}

fn touches(areas: [Rect], other: Rect) -> Bool {
  areas.any(area => area.grown(1).intersection(other) is not none)
}

fn Page.dot_of(self, callout: Callout) -> Rect {
  square(callout.x, callout.y).grown(@style.line_width)
}

fn Page.pen_at(self, x: Int, y: Int) -> Rect {
  width = Int(@style.line_width)
  Rect { x: x - width / 2, y: y - width / 2, width, height: width }
}

fn Page.pens_along(self, steps: [Step]) -> List<Rect> { steps.map(step => @pen_at(step.x, step.y)) }

// Says whether each pixel is ink, or has a reason not to be.
fn Page.shows(self, area: Rect) -> Bool {
  pixels_in(area).all(((x, y)) => @picture.get(x, y) or @is_by_symbol(x, y))
}

// Says whether even a leader has to leave this pixel blank.
fn Page.is_by_symbol(self, x: Int, y: Int) -> Bool {
  @bodies.get(x, y) or has_ink_near(@symbols, x, y, min(@style.line_width, @style.gap))
}

// Says whether inking a pixel would leave less than this much blank to some of the ink.
pub fn has_ink_near(ink: Bitmap, x: Int, y: Int, blank: Int) -> Bool {
  around = square(x, y).grown(blank)
  ink.has_ink_in(around) and pixels_in(around).any(((near_x, near_y)) => {
    ink.get(near_x, near_y) and (near_x - x).pow(2) + (near_y - y).pow(2) < (blank + 1).pow(2)
  })
}

// A dot has its middle, and all else that's on the paper and not within the gap of a symbol.
fn Page.has_dot(self, callout: Callout) -> Bool {
  @picture.get(callout.x, callout.y) and pixels_in(@dot_of(callout)).all(((x, y)) => {
    x < 0 or y < 0 or @picture.get(x, y) or has_ink_near(@bodies, x, y, @style.gap)
  })
}

fn Page.shows_own_ink(self, dot: Rect) -> Bool { @added.has_ink_in(dot) }

// Says whether a leader or its dot is anywhere against a fault that goes the same way as it does.
fn Page.runs_along_fault(self, leader: [Step], callout: Callout) -> Bool {
  leader.any(step => {
    area = if (step.x, step.y) == (callout.x, callout.y) { @dot_of(callout) } else { @across(step) }
    @faults.has_ink_in(area) and not (if step.dy == 0 { @steep } else { @flat }).has_ink_in(area)
  })
}

// Returns the way from the tag, and whether it got to the dot. It only does if exactly one line
// leaves the tag, and that has no forks. A reader goes straight on wherever they can, as at a
// crossing or a symbol.
fn Page.follow(self, callout: Callout) -> (List<Step>, Bool) {
  (area, width) = (callout.tag, Int(@style.line_width))
  (before, after) = (width - width / 2, width / 2)
  var ways = List<Step>()
  for x in area.x..area.right() {
    ways.push(Step { x, y: area.y - before, dx: 0, dy: -1 })
    ways.push(Step { x, y: area.bottom() + after, dx: 0, dy: 1 })
  }

  for y in area.y..area.bottom() {
    ways.push(Step { x: area.x - before, y, dx: -1, dy: 0 })
    ways.push(Step { x: area.right() + after, y, dx: 1, dy: 0 })
  }

  var steps = List<Step>()
  while steps.size < 4 * (@picture.width + @picture.height) {
    [step] = ways.filter(way => @shows(@pen_at(way.x, way.y))) else break
    steps.push(step)
    if (step.x, step.y) == (callout.x, callout.y) { return (steps, true) }

    // A dot can be so near the top or the left that the pen hangs over the edge.
    is_at_edge = step.x + step.dx < after or step.y + step.dy < after
    if is_at_edge and touches([square(step.x, step.y)], @dot_of(callout)) { return (steps, true) }
    ahead = Step { ..step, x: step.x + step.dx, y: step.y + step.dy }
    ways = if @shows(@pen_at(ahead.x, ahead.y)) { [ahead] } else { turns_from(step) }
  }

  (steps, false)
}

// Returns the steps that turn by 45 or 90 degrees.
fn turns_from(step: Step) -> List<Step> {
  pixels_in(square(0, 0).grown(1))
    .filter(((dx, dy)) => (dx, dy) != (0, 0) and dx * step.dx + dy * step.dy >= 0)
    .map(((dx, dy)) => Step { x: step.x + dx, y: step.y + dy, dx, dy })
}

// Says whether the leader has none of this ink on or beside it, but where it crosses a line at
// about 30 degrees or more. That takes longer at a fault, if the ink has those.
fn Page.only_crosses(self, leader: [Step], ink: Bitmap, faults: Bitmap = Bitmap.new(0, 0)) -> Bool {
  leader.split_where(step => not ink.has_ink_in(@across(step))).all(run => {
    run.size <= 9 * @style.line_width + 2
      and run.count(step => not faults.has_ink_in(@across(step))) <= 3 * @style.line_width + 2
  })
}

// Returns a slice across the leader, with `beside` more pixels on each side.
fn Page.across(self, step: Step, beside: Int = 1) -> Rect {
  around = @pen_at(step.x, step.y).grown(beside)
  if step.dy == 0 {
    Rect { ..around, x: step.x, width: 1 }
  } else if step.dx == 0 {
    Rect { ..around, y: step.y, height: 1 }
  } else {
    around
  }
}
