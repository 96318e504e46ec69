import random
import ./plain { distance_to_edge }

test "two segments are near if any points along them are" (seed: Int) {
  var rng = random.new(seed)
  ends = List.filled_by(4, _ => Point { x: F64(rng.below(6)), y: F64(rng.below(6)) })
  [a, b, c, d] = ends else panic("four")

  // Each point along the second segment is moved to the center of pixel (0, 0).
  distances = List.filled_by(201, step => {
    part = F64(step) / 200.0
    (x, y) = (c.x + (d.x - c.x) * part - 0.5, c.y + (d.y - c.y) * part - 0.5)
    distance_to_edge([a, b].map(end => Point { x: end.x - x, y: end.y - y }), 0, 0)
  })

  least = distances.min() else panic("there are some")
  (first, second) = (Segment { from: a, to: b }, Segment { from: c, to: d })
  expect first.is_within(least + 0.001, second)
  expect least < 0.05 or not first.is_within(least - 0.05, second)
}
