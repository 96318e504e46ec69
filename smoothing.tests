import ./plain { ring }

test "a straight line loses its middle vertices, and a corner that's given twice is kept" {
  [a, b, c, d] = ring([(0, 0), (5, 1), (10, 2), (10, 9)]) else panic("four")
  again = Point { ..c, x: c.x + 1e-12 }
  expect bends_of([a, b, c, again, d]) == [a, again, d]
}
