import ./plain { box }

test "a ring is followed either way from an edge, once round or until that's enough" {
  ring = box(0, 0, 9, 5)
  edge = RingEdge.new(ring, 3)
  expect edge.segment == Segment { from: ring[3], to: ring[0] }

  (way, order) = each((Way.forward, [0, 1, 2, 3]), (Way.backward, [3, 2, 1, 0]))
  wanted = each(1..5)
  var steps = List<Segment>()
  edge.follow(way, step => {
    steps.push(step)
    steps.size < wanted
  })

  all = List.filled_by(3, at => Segment { from: ring[order[at]], to: ring[order[at + 1]] })
  expect steps == all.first_items(wanted)
}
