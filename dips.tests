// Which way marks lie at a hinge, or in a layer that has cuts or a dip of its own.

import random
import ./cuts { Cut, CutKind, Cuts }
import ./drafting { lines_of_cuts, marks_of, pixels_of }
import ./ground { Mark }
import ./layer { BadDip, Layer, Portion }
import ./pebbles { Fill, draw }
import ./plain { between, box, dip_between, ring }
import ./ranges { UpToEight, UpToThree }
import ./reading { has_ink_near }
import ./region { Point }
import ./scenes { Scene, cut, made_of, turned_back }
import ./style { Style }
import ./symbol { Pose, Symbol }

// Returns each pose that the first symbol of a layer's mix has.
fn poses_in(fill: Fill) -> List<Pose> { Set.of(marks_of(fill)[0].map(mark => mark.pose)).keys() }

fn straight_at(degrees: Int) -> List<Pose> { [Pose { degrees }] }

// Its limbs dip 50 degrees, and its hinge is 50 pixels further right at the base than at the top.
const leaning_fold = [(0, 190), (150, 10), (350, 250), (350, 340), (200, 160), (0, 400)]

test "marks pass through level across the hinge of a steep fold that leans" {
  clay = made_of("Clay", ring(leaning_fold), Symbol.clay())
  marks = marks_of(draw(350, 410, [clay]).fills[0])[0]
  expect marks.all(mark => mark.pose.degrees.abs() <= 51)
  at_hinge = marks.filter(mark => 160 <= mark.x <= 190 and 100 <= mark.y <= 130)
  expect not at_hinge.is_empty() and at_hinge.all(mark => mark.pose.degrees.abs() <= 20)
}

test "marks pass through vertical across the hinge of an upright layer" {
  clay = made_of("Clay", ring(leaning_fold), Symbol.clay())
  scene = Scene(350, 410, [clay]).turned(is_on_its_side: true)
  expect poses_in(scene.draw().fills[0]).all(pose => pose.degrees.abs() >= 39)
}

test "no mark is steeper than the limbs of a smooth fold that leans" {
  outline = between(
    400,
    5,
    x => 90.0 - 80.0 * ((x - 160.0) / 50.0).cos(),
    x => 300.0 - 80.0 * ((x - 240.0) / 50.0).cos(),
  )

  fills = draw(400, 400, [made_of("Clay", outline, Symbol.clay())]).fills
  expect poses_in(fills[0]).all(pose => pose.degrees.abs() <= 60)
}

test "a mark's dip goes evenly from its layer's top to its base, however steep and unlike they are" (
  seed: Int,
  is_upright: Bool,
) {
  set_time_limit(120s)
  var rng = random.new(seed)

  // Each edge dips by up to 81 degrees either way, and none is short enough to be smoothed.
  top = List.filled_by(6, at => (at * 20, rng.below(130)))
  base = List.filled_by(6, at => (100 - at * 20, 170 + rng.below(130)))
  outline = ring(top + base)
  scene = Scene(300, 300, [made_of("Clay", outline, Symbol.clay())]).turned(is_upright)
  for mark in marks_of(scene.draw().fills[0])[0] {
    (along, across, degrees) = turned_back(mark, is_upright)
    dip = dip_between([outline], F64(along / 4 * 4 + 2), F64(across) + 0.5) else panic("inside")
    expect (F64(degrees) - dip).to_radians().sin().abs() <= 1.501.to_radians()
  }
}

fn tapering_clay() -> Layer {
  made_of("Clay", ring([(0, 20), (300, 60), (300, 140), (0, 180)]), Symbol.clay())
}

fn limits_of_tapering_clay() -> List<Cut> {
  [cut(:limit, [(0, 20), (300, 60)]), cut(:limit, [(0, 180), (300, 140)])]
}

test "a layer's own dip lays all of its marks straight, and leaves its legend as it was" {
  clay = Layer { ..tapering_clay(), is_upright: each(false, true) }
  cuts = Cuts.new(limits_of_tapering_clay().first_items(each(0, 2)))
  drawing = draw(300, 200, [clay.with_dip(-25.0)], cuts: cuts)
  expect poses_in(drawing.fills[0]) == straight_at(-24)
  expect drawing.legend.picture == draw(300, 200, [clay]).legend.picture
}

test "any dip from -90 to 90 is followed to the nearest 3 degrees" {
  tenths = if each(true, false) { each(-900, 900) } else { each(-30..30) * 30 + each(1, 14, 16) }
  shale = made_of("Shale", ring([(0, 0), (50, 20), (99, 0), (99, 99), (0, 80)]), Symbol.shale())
  [pose] = poses_in(draw(99, 99, [shale.with_dip(F64(tenths) / 10.0)]).fills[0]) else panic("one")
  expect pose.sag == 0 and pose.degrees % 3 == 0 and (10 * pose.degrees - tenths).abs() < 15
}

test "a dip that's halfway between two steps goes to the even one" {
  (dip, degrees) = each((1.5, 0), (-1.5, 0), (4.5, 6), (7.5, 6), (-4.5, -6))
  clay = made_of("Clay", box(0, 0, 100, 100), Symbol.clay()).with_dip(dip)
  expect poses_in(draw(100, 100, [clay]).fills[0]) == straight_at(degrees)
}

test "a dip that's out of range or not a number is refused, and its layer named" {
  clay = made_of("Clay", box(0, 100, 400, 200), Symbol.clay())
  degrees = each(91.0, -90.001, F64.nan(), F64.infinity())
  expect clay.with_dip(degrees) fails BadDip { name: "Clay", .. }
}

test "the message for a bad dip has the layer's name and the dip" {
  _ = made_of("Clay", box(0, 0, 100, 100), Symbol.clay()).with_dip(91.0) catch problem {
    expect "{problem}" == "layer Clay has a dip of 91, which isn't from -90 to 90"
    return
  }

  panic("it was accepted")
}

test "level beds stay level beside a fault, even one that's given a pixel to the side" {
  layers = [
    made_of("Clay", ring([(0, 0), (200, 0), (350, 300), (0, 300)]), Symbol.clay()),
    made_of("Shale", ring([(200, 0), (600, 0), (600, 300), (350, 300)]), Symbol.shale()),
  ]

  shift = each(0, 1)
  fault = cut(:fault, [(190 + shift, -20), (360 + shift, 320)])
  scene = Scene(600, 300, layers, cuts: [fault])
  drawing = scene.draw()
  for fill in drawing.fills { expect poses_in(fill) == straight_at(0) }
  expect drawing.section.holds(lines_of_cuts(scene), 0, 0)
  expect drawing.callouts.is_empty()
  expect drawing.legend.entries.map(entry => entry.name) == ["Clay", "Shale", "Fault"]
}

const channel = [(80, 20), (130, 90), (230, 90), (280, 20)]

test "a channel's floor steers the marks in the channel, and not those that it cuts into" {
  layers = [
    made_of("Clay", ring([(0, 20)] + channel + [(400, 20), (400, 200), (0, 200)]), Symbol.clay()),
    made_of("Channel", ring(channel), Symbol.clay()),
  ]

  fills = draw(400, 200, layers, cuts: Cuts.new([cut(:erosion, channel)])).fills
  expect poses_in(fills[0]) == straight_at(0)
  marks = marks_of(fills[1])[0]
  (left, right) = (marks.filter(mark => mark.x < 128), marks.filter(mark => mark.x >= 232))
  expect left.size > 3 and left.all(mark => mark.pose.degrees > 0)
  expect right.size > 3 and right.all(mark => mark.pose.degrees < 0)
}

test "each side of a fault through one layer has its own dip, and the counts are for both" {
  outline =
    ring([(0, 20), (160, 20), (170, 40), (400, 132), (400, 260), (250, 200), (240, 180), (0, 180)])
  mix: List<Portion> = [
    Portion { symbol: Symbol.clay(), share: 3 },
    Portion { symbol: Symbol.sand() },
  ]
  fault = cut(:fault, [(150, 0), (300, 300)])
  scene = Scene(400, 300, [Layer { name: "Sandy clay", outline, mix }], cuts: [fault])
  drawing = scene.draw()
  [dashes, dots] = marks_of(drawing.fills[0]) else panic("it's thick")
  expect dashes.size > 200 and (4 * dots.size - (dots.size + dashes.size)).abs() < 4
  for Mark { x, y, pose } in dashes {
    expect pose == Pose { degrees: if x < 150 + y / 2 { 0 } else { 21 } }
  }

  line = lines_of_cuts(scene)
  expect drawing.section.holds(line, 0, 0)
  ink = dashes.flat_map(mark => pixels_of(Symbol.clay(), mark))
    + dots.flat_map(mark => pixels_of(Symbol.sand(), mark))
  expect not ink.any(((x, y)) => has_ink_near(line, x, y, 2))
}

test "marks are level between two limits" {
  fills = draw(300, 200, [tapering_clay()], cuts: Cuts.new(limits_of_tapering_clay())).fills
  expect poses_in(fills[0]) == straight_at(0)
}

test "an erosion surface doesn't steer where it runs along a fault or a limit" {
  clay = made_of("Clay", ring([(0, 20), (300, 20), (300, 140), (0, 180)]), Symbol.clay())
  cuts = [cut(:erosion, [(0, 180), (300, 140)]), cut(each(:fault, :limit), [(0, 181), (300, 141)])]
  expect poses_in(draw(300, 200, [clay], cuts: Cuts.new(cuts)).fills[0]) == straight_at(0)
}

test "a cut that's out of view stops a boundary from steering" {
  clay = made_of("Clay", ring([(0, -300), (200, -100), (200, 80), (0, 80)]), Symbol.clay())
  cuts = Cuts.new([cut(each(:fault, :erosion, :limit), [(-9, -50), (209, -20)])])
  drawing = draw(200, 100, [clay], cuts: cuts)
  expect poses_in(drawing.fills[0]) == straight_at(0) and drawing.legend.entries.size == 1
}

test "no cut steers an upright layer, whose last resort is upright" {
  dyke = Layer {
    ..made_of("Dyke", ring([(40, 0), (100, 0), (160, 200), (60, 200)]), Symbol.clay()),
    is_upright: true,
  }

  (count, degrees) = each((1, 72), (2, 90))
  walls = [cut(:erosion, [(40, 0), (60, 200)]), cut(:erosion, [(100, 0), (160, 200)])]
  fills = draw(200, 200, [dyke], cuts: Cuts.new(walls.first_items(count))).fills
  expect poses_in(fills[0]) == straight_at(degrees)
}

test "dipping beds keep their dip between the ground and a limit" {
  layers = [
    made_of("Shale", ring([(0, 20), (700, 20), (1150, 280), (450, 280)]), Symbol.shale()),
    made_of("Clay", ring([(0, 20), (450, 280), (0, 280)]), Symbol.clay()),
  ]

  cuts = Cuts.new([cut(:erosion, [(0, 20), (900, 20)]), cut(:limit, [(0, 280), (1200, 280)])])
  drawing = draw(900, 300, layers, cuts: cuts)
  for fill in drawing.fills { expect poses_in(fill) == straight_at(30) }
  expect marks_of(drawing.fills[0])[0].count(mark => 450 <= mark.x <= 700) > 100
  expect drawing.legend.entries.size == 2
}

// Its top dips at 21 degrees up to x = 100 and at -21 from x = 300, and is a limit in between.
fn sagging_clay() -> (Layer, List<Cut>) {
  outline = ring([(0, 0), (100, 40), (300, 40), (400, 0), (400, 140), (0, 140)])
  cuts = [cut(:limit, [(100, 40), (300, 40)]), cut(:limit, [(0, 140), (400, 140)])]
  (made_of("Clay", outline, Symbol.clay()), cuts)
}

test "a mark that nothing steers takes its dip from the nearer side" {
  (clay, cuts) = sagging_clay()
  for Mark { x, pose, .. } in marks_of(draw(400, 140, [clay], cuts: Cuts.new(cuts)).fills[0])[0] {
    expect pose == Pose { degrees: if x < 200 { 21 } else { -21 } }
  }
}

test "no mark takes its dip from another piece, and a piece that nothing steers is level" {
  (clay, limits) = sagging_clay()
  cuts = Cuts.new(limits + [120, 170].map(x => cut(:fault, [(x, 0), (x, 140)])))
  for Mark { x, pose, .. } in marks_of(draw(400, 140, [clay], cuts: cuts).fills[0])[0] {
    expect pose == Pose { degrees: if x < 120 { 21 } else if x < 170 { 0 } else { -21 } }
  }
}

// Returns an open line with more vertices, so that no edge is longer than `step`.
fn subdivided(line: [Point], step: Int) -> List<Point> {
  var points: List<Point> = [line[0]]
  for at, to in line[1..] {
    from = line[at]
    count = ((to.x - from.x).hypot(to.y - from.y) / F64(step)).ceil().to_int() else panic("finite")
    for done in 1..=count { points.push(part_way(from, to, F64(done) / F64(count))) }
  }

  points
}

fn part_way(from: Point, to: Point, part: F64) -> Point {
  Point { x: from.x + (to.x - from.x) * part, y: from.y + (to.y - from.y) * part }
}

test "a level bed stays level over the lips of a channel that it buries" {
  (shift, depth, step) = (each(0..4), each(15, 70), each(1, 5, 400))
  floor = ring([(80 + shift, 60), (130, 60 + depth), (230, 60 + depth), (280 + shift, 60)])
  ground = subdivided(each(floor, ring([(0, 60)]) + floor + ring([(400, 60)])), each(3, 400))
  cover = made_of("Cover", subdivided(box(0, 0, 400, 60).reversed(), step), Symbol.clay())
  fills = draw(400, 140, [cover], cuts: Cuts.new([Cut { kind: :erosion, points: ground }])).fills
  expect poses_in(fills[0]) == straight_at(0)
}

test "a level bed with a digitized base doesn't sag over the lips of a channel" {
  (line_width, step, left, depth) = each((4, 10, 260, 150), (8, 20, 110, 150), (1, 20, 260, 120))
  floor = ring([(60, 100), (left, depth), (600 - left, depth), (540, 100)])
  outline = subdivided(ring([(0, 100), (600, 100)]), step) + ring([(600, 0), (0, 0)])
  layers = [made_of("Clay", outline, Symbol.clay()), made_of("Channel", floor, Symbol.gravel())]
  cuts = Cuts.new([Cut { kind: :erosion, points: floor }])
  expect poses_in(draw(600, 200, layers, Style { line_width }, cuts).fills[0]) == straight_at(0)
}

test "a level base stays level right up to the bank that it then runs along" {
  (line_width, step) = (each(1, 4, 8), each(1, 5, 10, 500))
  floor = ring([(0, 60), (240, 120), (360, 120), (600, 60)])
  base = subdivided(ring([(0, 60), (120, 90), (480, 90), (600, 60)]), step)
  clay = made_of("Clay", base + ring([(600, 0), (0, 0)]), Symbol.clay())
  cuts = Cuts.new([Cut { kind: :erosion, points: floor }])
  marks = marks_of(draw(600, 130, [clay], Style { line_width }, cuts).fills[0])[0]
  expect marks.all(mark => mark.pose.degrees == 0 or not (120 <= mark.x < 480))
}

test "a straight base keeps its dip over any channel that it buries, however it's digitized" (
  seed: Int,
  line_width: UpToEight,
  is_rough: Bool,
) {
  set_time_limit(120s)
  var rng = random.new(seed)
  (dip, width) = (3 * rng.below(15) - 21, 60 + rng.below(240))
  slope = F64(dip).to_radians().tan()

  // Each bank gets over a line width below the base before the bed ends, and may do so very slowly.
  (left, right) = (rng.below(20), width - rng.below(20))
  (deepest, depth) = (left + 1 + rng.below(right - left - 1), line_width + 2 + rng.below(40))
  floor = [(left, 0), (deepest, depth), (right, 0)].map(((x, below)) => {
    Point { x: F64(x), y: 190.0 + F64(x) * slope + F64(below) }
  })

  // The base may go either way and start anywhere, and a rough one is out by a twentieth of a
  // pixel.
  ends = [0.0, F64(width)].map(x => Point { x, y: 190.0 + x * slope })
  base = subdivided(ends, 4 + rng.below([30, 300][rng.below(2)])).map(point => {
    Point { ..point, y: point.y + if is_rough { rng.float() * 0.05 } else { 0.0 } }
  })

  var outline = base + ends.reversed().map(point => Point { ..point, y: point.y - 70.0 })
  if rng.chance(0.5) { outline.reverse() }
  start = rng.below(outline.size)
  cover = made_of("Cover", outline[start..] + outline[..start], Symbol.clay())

  // A rough base mustn't pass below the lips, or they'd be in the bed, and would steer it.
  surface = floor.map(point => Point { ..point, y: point.y + if is_rough { 0.06 } else { 0.0 } })
  cuts = Cuts.new([Cut { kind: :erosion, points: subdivided(surface, [5, 500][rng.below(2)]) }])
  fill = draw(width, 310, [cover], Style { line_width }, cuts).fills[0]
  expect poses_in(fill) == straight_at(dip)
}

test "a base that wanders along an erosion surface steers at the surface's dip" {
  step = each(4, 20, 50)
  base = List.filled_by(200 / step + 1, at => {
    Point {
      x: F64(at * step),
      y: 60.0 + 0.4 * F64(at * step) + if at % 2 == 0 { 0.9 } else { -0.9 },
    }
  })

  clay = made_of("Clay", base + ring([(200, 0), (0, 0)]), Symbol.clay())
  cuts = Cuts.new([cut(:erosion, [(-10, 56), (210, 144)]), cut(:erosion, [(0, 0), (200, 0)])])
  expect poses_in(draw(200, 150, [clay], cuts: cuts).fills[0]) == straight_at(21)
}

test "short edges aren't averaged across a fault with a small throw" {
  (throw, step, hade) = (each(0, 3, 9), each(1, 5, 11), each(0, 1))
  top = [(0, 20), (100, 20), (100 + hade * throw, 20 + throw), (200 + hade * throw, 60 + throw)]
  outline = subdivided(ring(top), step) + ring([(200 + hade * throw, 160), (0, 160)])
  cuts = [
    cut(:fault, [(100 - 20 * hade, 0), (100 + 140 * hade, 160)]),
    cut(:limit, [(0, 160), (300, 160)]),
  ]
  fills = draw(220, 160, [made_of("Clay", outline, Symbol.clay())], cuts: Cuts.new(cuts)).fills
  for Mark { x, y, pose } in marks_of(fills[0])[0] {
    expect pose == Pose { degrees: if x < 100 + hade * (y - 20) { 0 } else { 21 } }
  }
}

test "a bed of one dip has straight marks at that dip, however its top and ends are cut" (
  seed: Int,
  line_width: UpToThree,
  gap: UpToThree,
  is_upright: Bool,
) {
  set_time_limit(120s)
  var rng = random.new(seed)
  (dip, step) = (3 * rng.below(21) - 30, [1, 3, 7, 11, 500][rng.below(5)])
  slope = (F64(dip) + rng.float() * 2.8 - 1.4).to_radians().tan()

  // Only the base steers. The rest of the outline is any jagged line, and is all along cuts.
  base = [20.0 + rng.float() * 20.0, 160.0 + rng.float() * 20.0].map(x => Point {
    x,
    y: 150.0 + (x - 100.0) * slope,
  })

  peaks =
    List.filled_by(5, at => Point { x: F64(at * 45) + rng.float() * 20.0, y: rng.float() * 70.0 })
  var cuts =
    [[base[0], peaks[0]], [peaks[4], base[1]]].map(ends => Cut { kind: :fault, points: ends })
  cuts.push(Cut { kind: CutKind.all[rng.below(3)], points: subdivided(peaks, step) })
  if not is_upright and rng.chance(0.5) {
    cuts.push(Cut { kind: :erosion, points: subdivided(base, 1 + rng.below(20)) })
  }

  // These end in the bed or cut it through, and leave each piece with some of the base.
  for x in [70.0, 130.0] {
    top = Point { x: x + rng.float() * 40.0 - 20.0, y: -9.0 }
    points = [top, part_way(top, Point { x, y: 220.0 }, rng.float() + 0.01)]
    cuts.push(Cut { kind: if rng.chance(0.5) { :fault } else { :limit }, points })
  }

  (dx, dy) =
    (F64(line_width) * (rng.float() * 1.4 - 0.7), F64(line_width) * (rng.float() * 1.4 - 0.7))
  outline = subdivided([base[0]] + peaks + [base[1], base[0]], step)
    .map(point => Point { x: point.x + dx, y: point.y + dy })
  symbol = if rng.chance(0.5) { Symbol.clay() } else { Symbol.shale() }
  scene = Scene(210, 210, [made_of("Bed", outline, symbol)], Style { gap, line_width }, cuts)
  fill = scene.turned(is_upright).draw().fills[0]

  // With wide lines and gaps, the faults can leave too little room for the longer marks.
  if fill is :callout(_) and symbol == Symbol.shale() { return }
  degrees = if not is_upright { dip } else if dip > 0 { 90 - dip } else { -90 - dip }
  for pose in poses_in(fill) { expect pose.sag == 0 and (pose.degrees - degrees) % 180 == 0 }
}

test "a base steers if it's along an erosion surface, and a limit is only near that surface" {
  clay = made_of("Clay", ring([(0, 20), (300, 20), (300, 140), (0, 180)]), Symbol.clay())
  (top, surface) = (cut(:limit, [(0, 20), (300, 20)]), cut(:erosion, [(0, 181), (300, 141)]))
  cuts = Cuts.new([top, surface, cut(:limit, [(0, 182), (300, 142)])])
  expect poses_in(draw(300, 200, [clay], cuts: cuts).fills[0]) == straight_at(-9)
}
