import ./pictures { ink_of, plotted, speckled }
import ./plain { ring }

test "a pebble's body is solid, and its halo covers the corners too" {
  stamp = make_stamp(Symbol.new("Ring", Bitmap.from_art(".#.\n#.#\n.#.")), Pose {}, [1])
  expect stamp.body.ink.to_art() == ".#.\n###\n.#."
  expect stamp.halos[0].ink.to_art() == ".###.\n#####\n#####\n#####\n.###."
}

type Side = Int where 1 <= it <= 9

test "a halo is everything near the body, which covers the ink and the center" (
  width: Side,
  height: Side,
  padding: Side,
  degrees: i8,
  seed: Int,
) {
  symbol = Symbol.new("Test", speckled(width, height, 60, seed)) catch _ { return }
  stamp = make_stamp(symbol, Pose { degrees }, [padding])
  body = stamp.body
  expect body.ink.holds(stamp.ink.ink, 0, 0) and body.ink.get(body.center_x, body.center_y)

  pixels = ink_of(body.ink)
  near = plotted(body.ink.width + 2 * padding, body.ink.height + 2 * padding, (x, y) => {
    pixels.any(
      ((px, py)) => (px + padding - x).pow(2) + (py + padding - y).pow(2) < (padding + 1).pow(2)
    )
  })

  expect stamp.halos[0]
    == Sprite { ink: near, center_x: body.center_x + padding, center_y: body.center_y + padding }
}

test "a body has each pixel that's between two of its symbol's, whichever way the hollow opens" (
  width: Side,
  height: Side,
  degrees: i8,
  seed: Int,
) {
  symbol = Symbol.new("Test", speckled(width, height, 60, seed)) catch _ { return }
  stamp = make_stamp(symbol, Pose { degrees }, [1])
  ink = ink_of(stamp.ink.ink)
  for (left, top) in ink {
    for (right, bottom) in ink {
      if left != right and top != bottom { continue }
      for y in top..=bottom {
        for x in left..=right { expect stamp.body.ink.get(x, y) }
      }
    }
  }
}

test "each pose is made once, and only aligned symbols have more than one" {
  window = Rect { x: 0, y: 0, width: 100, height: 100 }
  bedding =
    Bedding.new(ring([(0, 50), (50, 0), (100, 50), (70, 100)]), [], window, each(false, true))
  var dashes = Stamps.new(Symbol.clay(), 1, 4), pebbles = Stamps.new(Symbol.gravel(), 1, 4)
  var poses = Set<Pose>()
  for y in 0..100 by 3 {
    for x in 0..100 by 3 {
      chosen = dashes.choose(bedding, x, y)
      expect dashes.made[chosen].pose == bedding.pose_at(dashes.symbol, x, y)
      poses.add(dashes.made[chosen].pose)
      expect pebbles.choose(bedding, x, y) == 0
    }
  }

  expect dashes.made.size == poses.size and pebbles.made[0].pose == Pose {}
}
