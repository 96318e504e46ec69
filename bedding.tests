import ./plain { between, box, ring }

const window = Rect { x: 0, y: 0, width: 400, height: 400 }

fn bedding_of(outline: [Point]) -> Bedding { Bedding.new(outline, [], window, false) }

fn Bedding.has_dip(self, x: Int, y: Int, degrees: F64, within: F64 = 0.5) -> Bool {
  self is :uncut(crossings) and crossings.dip_at(x, y) is some(dip) and dip.is_near(degrees, within)
}

test "a borehole's column is bedded flat, right up to its sides" {
  expect bedding_of(box(0, 0, 40, 400)).has_dip(each(0, 20, 39), each(1, 200, 398), 0.0)
}

test "a dipping layer is bedded at its dip, whichever way its outline runs" {
  degrees = F64(each(-80, -30, 0, 10, 45, 70))
  slope = degrees.to_radians().tan()
  outline =
    between(400, each(1, 400), x => 150.0 + (x - 200.0) * slope, x => 250.0 + (x - 200.0) * slope)
  expect bedding_of(outline).has_dip(200, 200, degrees)
  expect bedding_of(outline.reversed()).has_dip(200, 200, degrees)
}

test "bedding fans out evenly in a wedge" {
  bedding = bedding_of(ring([(0, 0), (400, 0), (400, 400)]))
  expect bedding.has_dip(302, 0, 0.0)
    and bedding.has_dip(302, 151, 22.5)
    and bedding.has_dip(302, 301, 45.0)
}

test "bedding follows a lens as it passes over it" {
  lens = ring([(100, 200), (200, 150), (300, 200)])
  bedding = Bedding.new(box(0, 0, 400, 400), [lens], window, false)
  expect bedding.has_dip(150, 173, -26.6, 1.0) and bedding.has_dip(250, 173, 26.6, 1.0)
  expect bedding.has_dip(50, 173, 0.0) and bedding.has_dip(150, 0, 0.0)
}

test "bedding follows the nearer face at the tip of a lens, whichever way its outline runs" {
  lens = ring([(102, 200), (200, 150), (300, 200)])
  bedding =
    Bedding.new(box(0, 0, 400, 400), [each(lens, [lens[0], lens[2], lens[1]])], window, false)
  expect bedding.has_dip(103, 197, -27.0) and bedding.has_dip(103, 203, 0.0)
}

test "a boundary that was traced in whole pixels gives a smooth dip" {
  bedding = bedding_of(between(400, 1, x => (x / 4.0).round(), x => (x / 4.0).round() + 60.0))
  for x in 20..380 { expect bedding.has_dip(x, x / 4 + 30, 14.0, 3.0) }
}

// Leaves out each vertex that's in line with those on either side.
fn corners_of(points: [Point]) -> List<Point> {
  List.filled_by(points.size, at => at).filter_map(at => {
    (a, b, c) =
      (points[(at - 1).floor_mod(points.size)], points[at], points[(at + 1) % points.size])
    if (b.x - a.x) * (c.y - b.y) == (b.y - a.y) * (c.x - b.x) { none } else { some(b) }
  })
}

test "a traced boundary gives its dip at any slope, with every pixel's vertex or just the corners" {
  degrees = F64(each(-60..61))
  slope = degrees.to_radians().tan()
  traced = between(400, 1, x => (x * slope).round(), x => (x * slope).round() + 60.0)
  bedding = bedding_of(each(traced, corners_of(traced), corners_of(traced).reversed()))
  for x in 20..380 {
    expect bedding.has_dip(x, round_to_even(F64(x) * slope) + 30, degrees, 5.0)
  }
}

test "an end that's nearly vertical doesn't tilt the bedding beside it" {
  outline = between(400, each(1, 5, 400), _ => 10.0, _ => 200.0)
  lean = each(0.01, 1.0)
  bedding = bedding_of(outline.map(point => Point { ..point, x: point.x + lean * point.y / 200.0 }))
  for x in 0..400 {
    expect bedding.has_dip(x, 20, 0.0) and bedding.has_dip(x, 190, 0.0)
  }
}

test "the ends of a thin layer don't tilt its bedding" {
  bedding = bedding_of(between(400, 2, _ => 10.0, _ => 18.0))
  for x in 0..400 { expect bedding.has_dip(x, 14, 0.0) }
}

test "an upright layer is bedded along its walls" {
  dyke = ring([(100, 0), (140, 0), (240, 400), (200, 400)])
  expect Bedding.new(dyke, [], window, true).has_dip(each(105, 135), 5, 76.0)
}

test "positions are counted from the window's corner" {
  wedge = ring([(1000, 500), (1400, 500), (1400, 900)])
  expect Bedding.new(wedge, [], Rect { ..window, x: 1000, y: 500 }, false).has_dip(302, 151, 22.5)
}

test "a long mark arches over a crest, sags in a trough and is straight on a limb" {
  bedding = bedding_of(
    between(400, 2, x => 100.0 - 40.0 * (x / 40.0).cos(), x => 160.0 - 40.0 * (x / 40.0).cos())
  )

  // The fold's curvature is 1/40, which takes a mark's ends 5 pixels from its middle.
  expect bedding.pose_at(Symbol.shale(), 251, 90) is Pose { degrees: -3..=3, sag: -5 }
  expect bedding.pose_at(Symbol.shale(), 126, 170) is Pose { degrees: -3..=3, sag: 5 }
  expect bedding.pose_at(Symbol.shale(), 62, 130) == Pose { degrees: 45, sag: 0 }
}

test "a mark stays straight where a fault meets the top of its layer" {
  bedding = bedding_of(ring([(0, 0), (200, 0), (280, 150), (0, 150)]))
  for x in 180..200 { expect bedding.pose_at(Symbol.shale(), x, 40) == Pose {} }
}
