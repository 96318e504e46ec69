import random
import ./plain { box, distance_to_edge, is_inside, ring }

fn view_of(width: Int, height: Int) -> Rect { Rect { x: 0, y: 0, width, height } }

// Returns the given pixels of a region, at their place in the section.
fn in_view(pixels: Bitmap, region: Region, view: Rect) -> Bitmap {
  var picture = Bitmap.new(view.width, view.height)
  picture.paint(pixels, region.window.x, region.window.y)
  picture
}

test "a layer that fills the section has a line on all four sides, and around its hole" {
  region = rasterize(box(0, 0, 9, 7), [box(3, 2, 6, 4)], view_of(9, 7), 1) else panic("in view")
  expect region.boundary.to_art() == """
    #########
    #.......#
    #..####.#
    #..#..#.#
    #..####.#
    #.......#
    #########
    """
  expect region.inside.ink_count() == 7 * 5 - 4 * 3
}

test "a layer with no thickness is still a line" {
  region = rasterize(ring([(1, 2), (5, 2), (3, 2)]), [], view_of(9, 7), 1) else panic("in view")
  expect region.boundary.ink_count() == 5 and region.inside.ink_count() == 0
}

test "a layer that's outside the section has no pixels" {
  outline = each(
    box(9, 0, 20, 7),
    box(-9, 0, 0, 7),
    box(0, 50, 9, 60),
    ring([(-99, 5), (5, -99), (-99, -99)]),
  )
  expect rasterize(outline, [], view_of(9, 7), 1) is none
}

// Its corners are on a grid of 20 pixels, so its edges often run along those of a section of 40 by
// 40, or through its corners.
fn ring_on_grid(edit rng: random.Rng) -> List<Point> {
  ring(List.filled_by(3 + rng.below(3), _ => (20 * rng.below(7) - 40, 20 * rng.below(7) - 40)))
}

// Says whether an edge comes among the pixels of that section, and doesn't just touch its border.
fn enters_section(points: [Point]) -> Bool {
  38.any_below(y => 38.any_below(x => distance_to_edge(points, x + 1, y + 1) < 0.71))
}

test "a layer is in view exactly when some of it is past the section's border" (seed: Int) {
  var rng = random.new(seed)
  (view, line_width) = (view_of(40, 40), 1 + rng.below(6))
  for _ in 0..10 {
    points = ring_on_grid(edit rng)
    (enters, has_middle) = (enters_section(points), is_inside(points, 20, 20))
    expect (rasterize(points, [], view, line_width) is not none) == (enters or has_middle)
    expect (rasterize(box(-99, -99, 99, 99), [points], view, line_width) is not none)
      == (enters or not has_middle)
  }
}

test "a layer that's far larger than the section is clipped to it" {
  far = 1_000_000_000_000
  region = rasterize(box(-far, -far, far, far), [], view_of(70, 7), 3) else panic("in view")
  expect region.inside.ink_count() == 70 * 7
}

fn random_ring(edit rng: random.Rng) -> List<Point> {
  List.filled_by(3 + rng.below(5), _ => {
    Point { x: rng.float() * 180.0 - 20.0, y: rng.float() * 50.0 - 10.0 }
  })
}

test "any polygon, even a tangled one, has the pixels that plain geometry gives" (seed: Int) {
  var rng = random.new(seed)
  rings = List.filled_by(2 + rng.below(2), _ => random_ring(edit rng))
  view = view_of(140, 30)
  region = rasterize(rings[0], rings[1..], view, 1) else return
  inside = in_view(region.inside, region, view)
  boundary = in_view(region.boundary, region, view)
  for y in 0..30 {
    for x in 0..140 {
      // A pixel is left out by the outline if it's outside it, and by a hole if it's inside.
      distances = rings.map(points => distance_to_edge(points, x, y))
      left_out_by =
        List.filled_by(rings.size, at => at).filter(at => is_inside(rings[at], x, y) != (at == 0))
      if boundary.get(x, y) {
        expect not inside.get(x, y)
        expect distances.any(distance => distance < 0.71)
        expect left_out_by.all(at => distances[at] < 0.71)
      } else {
        expect inside.get(x, y) == left_out_by.is_empty()
        for at, distance in distances {
          expect distance > 0.1 or left_out_by.any(other => other != at)
        }
      }
    }
  }
}

test "a neighbor with other vertices on a shared boundary stays out of the room" (seed: Int) {
  var rng = random.new(seed)
  view = view_of(100, 100)
  left = Point { x: rng.float() * 50.0 - 5.0, y: rng.float() * 90.0 + 5.0 }
  right = Point { x: rng.float() * 50.0 + 55.0, y: rng.float() * 90.0 + 5.0 }

  // The extra vertex is rounded to a whole pixel's height, so the layers overlap by a sliver.
  middle = Point { x: (left.x + right.x) / 2.0, y: ((left.y + right.y) / 2.0).round() }
  upper = [left, right, Point { ..right, y: 0.0 }, Point { ..left, y: 0.0 }]
  lower = [left, middle, right, Point { ..right, y: 100.0 }, Point { ..left, y: 100.0 }]
  line_width = 1 + rng.below(4)
  a = rasterize(upper, [], view, line_width) else panic("in view")
  b = rasterize(lower, [], view, line_width) else panic("in view")
  expect not in_view(a.cover(), a, view).overlaps(b.room(), b.window.x, b.window.y)
  expect not in_view(b.cover(), b, view).overlaps(a.room(), a.window.x, a.window.y)
}
