import random
import ./drafting { is_in_layer, lines_of_cuts, marks_of, pixels_of }
import ./layer { Layer }
import ./pebbles { draw }
import ./pictures { ink_of }
import ./plain { between, box, distance_to_edge, ring }
import ./ranges { UpToThree }
import ./reading { has_ink_near }
import ./scenes {
  Scene, cut, made_of, random_cuts, random_layers, scene_height, scene_width, tangled_layers,
}
import ./style { Style }
import ./symbol { Symbol }

test "a fault is three lines wide, and the other kinds are one, even where there's no layer" {
  cuts = [cut(:fault, [(2, -5), (2, 3)]), cut(:erosion, [(5, 1), (8, 1), (8, 4)])]
  section = draw(11, 7, [], cuts: Cuts.new(cuts + [cut(:limit, [(0, 7), (5, 7)])])).section
  expect section.to_art() == """
    .###.......
    .###.####..
    .###....#..
    .###....#..
    .###....#..
    ...........
    ######.....
    """
}

test "any cuts have the ink that a plain pen gives, and no more" (
  seed: Int,
  line_width: UpToThree,
) {
  var rng = random.new(seed)
  cuts = random_cuts(tangled_layers(seed), edit rng)
  scene = Scene(100, 75, [], Style { line_width }, cuts)
  expect scene.draw().section == lines_of_cuts(scene)
}

fn sand_on_clay() -> List<Layer> {
  [
    made_of("Sand", box(0, 0, 400, 100), Symbol.sand()),
    made_of("Clay", box(0, 100, 400, 200), Symbol.clay()),
  ]
}

test "a fault that ends in the sand keeps the grains off it, and leaves the clay as it was" {
  scene = Scene(400, 200, sand_on_clay(), cuts: [cut(:fault, [(100, 0), (140, 80)])])
  (drawing, line) = (scene.draw(), lines_of_cuts(scene))
  grains = marks_of(drawing.fills[0])[0].flat_map(mark => pixels_of(Symbol.sand(), mark))
  expect grains.size > 1000 and not grains.any(((x, y)) => has_ink_near(line, x, y, 2))
  expect drawing.callouts.is_empty()
  expect marks_of(drawing.fills[1])[0].size == 206
  expect drawing.fills[1] == draw(400, 200, sand_on_clay()).fills[1]
}

test "a fault that's out of view changes nothing" {
  drawing = draw(400, 200, sand_on_clay(), cuts: Cuts.new([cut(:fault, [(500, 0), (540, 80)])]))
  expect drawing == draw(400, 200, sand_on_clay())
}

test "a cut that can't be drawn is named" {
  good = cut(:fault, [(100, 0), (140, 80)])
  count = each(0, 1, 2)
  expect Cuts.new([good, cut(:limit, List.filled(count, (10, 10)))]) fails :too_few_points(1)

  stray = Point { x: each(F64.nan(), F64.infinity(), -1e13), y: 10.0 }
  bad = Cut { ..good, points: good.points + [stray] }
  expect Cuts.new([good, bad]) fails :point_out_of_range(1)
}

fn refusal_of(bad: Cut) -> Text {
  _ = Cuts.new([bad]) catch problem { return "{problem}" }
  panic("it was accepted")
}

test "the range of a cut's points is checked before they're counted" {
  expect refusal_of(Cut { kind: :fault, points: [Point { x: F64.nan(), y: 9.0 }] })
    == "cut 0 has a coordinate that isn't from -1e12 to 1e12"
  expect refusal_of(cut(:fault, [(9, 9), (9, 9)])) == "cut 0 has fewer than two different points"
}

test "an overlap is refused even if a cut's line would hide it" {
  layers = sand_on_clay() + [made_of("Seam", ring([(9, 50), (99, 50), (50, 50)]), Symbol.silt())]
  cuts = Cuts.new([cut(:fault, [(0, 50), (400, 50)])])
  expect draw(400, 200, layers, cuts: cuts) fails :overlap(0, 2)
}

test "the order of the cuts, and the direction of each, change nothing" (seed: Int) {
  set_time_limit(120s)
  var rng = random.new(seed)
  layers = random_layers(seed)
  var cuts = random_cuts(layers, edit rng) + random_cuts(layers, edit rng)
  expected = draw(scene_width, scene_height, layers, cuts: Cuts.new(cuts))
  rng.shuffle(edit cuts)
  for edit line in cuts {
    if rng.chance(0.5) { line.points.reverse() }
  }

  expect draw(scene_width, scene_height, layers, cuts: Cuts.new(cuts)) == expected
}

test "a fault inside a dyke moves no marks in the bed that the dyke cuts" {
  // The bed's outline has short edges, and goes on through the dyke, where the fault crosses it.
  tick = Symbol.new("Tick", Bitmap.from_art("#####"), :aligned)
  outline =
    between(300, 2, x => 40.0 + 30.0 * (x / 25.0).sin(), x => 140.0 + 30.0 * (x / 25.0).sin())
  bed = Layer { ..made_of("Shale", outline, tick), holes: [box(140, -9, 170, 209)] }

  others = [cut(:fault, [(20, 0), (60, 200)])].first_items(each(0, 1))
  x = each(143, 155, 167)
  expect draw(300, 200, [bed], cuts: Cuts.new(others + [cut(:fault, [(x, 0), (x, 200)])])).fills
    == draw(300, 200, [bed], cuts: Cuts.new(others)).fills
}

test "a cut moves no symbols in a layer that's over a line width from its ink" (
  seed: Int,
  line_width: UpToThree,
) {
  set_time_limit(120s)
  var rng = random.new(seed)
  (layers, style) = (random_layers(seed), Style { line_width })
  others = random_cuts(layers, edit rng).first_items(rng.below(3))
  before = draw(scene_width, scene_height, layers, style, Cuts.new(others)).fills

  // It's all in view, so that its ink shows where it is.
  points = List.filled_by(2, at => (10 + 70 * at + rng.below(70), 10 + rng.below(100)))
  added = cut(CutKind.all[rng.below(3)], points)
  ink = ink_of(lines_of_cuts(Scene(scene_width, scene_height, [], style, [added])))
  after = draw(scene_width, scene_height, layers, style, Cuts.new(others + [added])).fills
  for at, layer in layers {
    is_near = ink.any(((x, y)) => {
      is_in_layer(layer, x, y) or distance_to_edge(layer.outline, x, y) <= F64(line_width) + 0.5
    })

    expect is_near or marks_of(after[at]) == marks_of(before[at])
  }
}
