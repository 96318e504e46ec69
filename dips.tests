// Which way marks lie in a layer that has cuts, or a dip of its own.

import ./drafting { marks_of }
import ./layer { BadDip, Layer }
import ./pebbles { Fill, draw }
import ./plain { box, ring }
import ./scenes { made_of }
import ./symbol { Pose, Symbol }

// Returns each pose that the first symbol of a layer's mix has.
fn poses_in(fill: Fill) -> List<Pose> { Set.of(marks_of(fill)[0].map(mark => mark.pose)).keys() }

fn straight_at(degrees: Int) -> List<Pose> { [Pose { degrees }] }

fn tapering_clay() -> Layer {
  made_of("Clay", ring([(0, 20), (300, 60), (300, 140), (0, 180)]), Symbol.clay())
}

test "a layer's own dip lays all of its marks straight, and leaves its legend as it was" {
  clay = Layer { ..tapering_clay(), is_upright: each(false, true) }
  drawing = draw(300, 200, [clay.with_dip(-25.0)])
  expect poses_in(drawing.fills[0]) == straight_at(-24)
  expect drawing.legend.picture == draw(300, 200, [clay]).legend.picture
}

test "any dip from -90 to 90 is followed to the nearest 3 degrees" {
  tenths = if each(true, false) { each(-900, 900) } else { each(-30..30) * 30 + each(1, 14, 16) }
  shale = made_of("Shale", ring([(0, 0), (50, 20), (99, 0), (99, 99), (0, 80)]), Symbol.shale())
  [pose] = poses_in(draw(99, 99, [shale.with_dip(F64(tenths) / 10.0)]).fills[0]) else panic("one")
  expect pose.sag == 0 and pose.degrees % 3 == 0 and (10 * pose.degrees - tenths).abs() < 15
}

test "a dip that's out of range or not a number is refused, and its layer named" {
  clay = made_of("Clay", box(0, 100, 400, 200), Symbol.clay())
  degrees = each(91.0, -90.001, F64.nan(), F64.infinity())
  expect clay.with_dip(degrees) fails BadDip { name: "Clay", .. }
}
