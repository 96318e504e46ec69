import random
import ./drafting { lines_of_cuts, marks_of, pixels_of }
import ./layer { Layer }
import ./pebbles { Drawing, draw }
import ./plain { box, ring }
import ./reading { has_ink_near }
import ./scenes { cut, made_of, random_cuts, tangled_layers }
import ./sheet { Style }
import ./symbol { Symbol }

test "a fault is three lines wide, and the other kinds are one, even where there's no layer" {
  cuts = [cut(:fault, [(2, -5), (2, 3)]), cut(:erosion, [(5, 1), (8, 1), (8, 4)])]
  section = draw(11, 7, [], cuts: Cuts.new(cuts + [cut(:limit, [(0, 7), (5, 7)])])).section
  expect section.to_art() == """
    .###.......
    .###.####..
    .###....#..
    .###....#..
    .###....#..
    ...........
    ######.....
    """
}

type Few = Int where 1 <= it <= 3

test "any cuts have the ink that a plain pen gives, and no more" (seed: Int, line_width: Few) {
  var rng = random.new(seed)
  cuts = random_cuts(tangled_layers(seed), edit rng)
  expect draw(100, 75, [], Style { line_width }, Cuts.new(cuts)).section
    == lines_of_cuts(cuts, 100, 75, line_width)
}

fn sand_on_clay() -> List<Layer> {
  [
    made_of("Sand", box(0, 0, 400, 100), Symbol.sand()),
    made_of("Clay", box(0, 100, 400, 200), Symbol.clay()),
  ]
}

test "a fault that ends in the sand keeps the grains off it, and leaves the clay as it was" {
  fault = cut(:fault, [(100, 0), (140, 80)])
  drawing = draw(400, 200, sand_on_clay(), cuts: Cuts.new([fault]))
  line = lines_of_cuts([fault], 400, 200, 1)
  grains = marks_of(drawing.fills[0])[0].flat_map(mark => pixels_of(Symbol.sand(), mark))
  expect grains.size > 1000 and not grains.any(((x, y)) => has_ink_near(line, x, y, 2))
  expect drawing.callouts.is_empty()
  expect marks_of(drawing.fills[1])[0].size == 206
  expect drawing.fills[1] == draw(400, 200, sand_on_clay()).fills[1]
}

test "a fault that's out of view changes nothing" {
  drawing = draw(400, 200, sand_on_clay(), cuts: Cuts.new([cut(:fault, [(500, 0), (540, 80)])]))
  expect drawing == draw(400, 200, sand_on_clay())
}

test "a cut that can't be drawn is named" {
  good = cut(:fault, [(100, 0), (140, 80)])
  count = each(0, 1, 2)
  expect Cuts.new([good, cut(:limit, List.filled(count, (10, 10)))]) fails :too_few_points(1)

  stray = Point { x: each(F64.nan(), F64.infinity(), -1e13), y: 10.0 }
  bad = Cut { ..good, points: good.points + [stray] }
  expect Cuts.new([good, bad]) fails :point_out_of_range(1)
}

test "an overlap is refused even if a cut's line would hide it" {
  layers = sand_on_clay() + [made_of("Seam", ring([(9, 50), (99, 50), (50, 50)]), Symbol.silt())]
  cuts = Cuts.new([cut(:fault, [(0, 50), (400, 50)])])
  expect draw(400, 200, layers, cuts: cuts) fails :overlap(0, 2)
}
