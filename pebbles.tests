import random
import ./drafting { is_in_layer, lines_of_cuts, marks_of, pixels_of }
import ./pictures { pieces_of }
import ./plain { between, box, dip_between, ring }
import ./ranges { UpToEight, UpToThree }
import ./reading { has_ink_near, has_pixel, unexcused_flaws }
import ./scenes {
  Scene, made_of, mosaic_height, mosaic_width, random_cuts, random_layers, random_mix,
  random_mosaic, scene_height, scene_width, tangled_layers, turned_back,
}

// Looks at the finished picture, a pixel at a time. Each symbol has to be all there and inside its
// layer, with no other ink within the gap but a leader, and that at least a line width away.
fn expect_whole_and_apart(scene: Scene, drawing: Drawing) {
  Scene { width, height, layers, style, .. } = scene
  (gap, legs) = (Int(style.gap), drawing.callouts.flat_map(callout => callout.legs))
  var taken = Set<(Int, Int)>()
  for at, layer in layers {
    for portion, marks in marks_of(drawing.fills[at]) {
      for mark in marks {
        own = Set.of(pixels_of(layer.mix[portion].symbol, mark))
        expect not taken.has_any(own)
        taken.add_all(own)
        for (x, y) in own {
          expect drawing.section.get(x, y) and gap <= x < width - gap and gap <= y < height - gap
          expect is_in_layer(layer, x, y)
          for dy in -gap..=gap {
            for dx in -gap..=gap {
              if dx * dx + dy * dy < (gap + 1) * (gap + 1) and drawing.section.get(x + dx, y + dy) {
                expect own.has((x + dx, y + dy))
                  or dx * dx + dy * dy >= (style.line_width + 1).pow(2)
                    and legs.any(leg => has_pixel(leg, x + dx, y + dy))
              }
            }
          }
        }
      }
    }
  }
}

test "no symbol is clipped, and none touches anything" (
  seed: Int,
  gap: UpToThree,
  line_width: UpToThree,
) {
  set_time_limit(120s)
  scene = Scene(scene_width, scene_height, random_layers(seed), Style { gap, line_width })
  expect_whole_and_apart(scene, scene.draw())
}

test "cuts are drawn whole, and symbols keep the gap and a pixel more from them" (
  seed: Int,
  gap: UpToThree,
  line_width: UpToThree,
) {
  set_time_limit(120s)
  var rng = random.new(seed)
  (layers, style) = (random_layers(seed), Style { gap, line_width })
  scene = Scene(scene_width, scene_height, layers, style, random_cuts(layers, edit rng))
  drawing = scene.draw()
  expect_whole_and_apart(scene, drawing)

  lines = lines_of_cuts(scene)
  expect drawing.section.holds(lines, 0, 0)
  for at, layer in layers {
    for portion, marks in marks_of(drawing.fills[at]) {
      for (x, y) in marks.flat_map(mark => pixels_of(layer.mix[portion].symbol, mark)) {
        expect not has_ink_near(lines, x, y, gap + 1)
      }
    }
  }
}

test "a section of many layers keeps every rule, in any style" (
  seed: Int,
  gap: UpToEight,
  line_width: UpToThree,
  text_scale: UpToThree,
) {
  set_time_limit(120s)
  style = Style { gap, line_width, text_scale }
  scene = Scene(mosaic_width, mosaic_height, random_mosaic(seed), style)
  drawing = scene.draw()
  expect_whole_and_apart(scene, drawing)
  expect unexcused_flaws(scene, drawing) == []
}

test "each of many layers has the symbols and as many callouts as it has alone, in any style" (
  seed: Int,
  gap: UpToEight,
  line_width: UpToThree,
  text_scale: UpToThree,
) {
  set_time_limit(120s)
  (layers, style) = (random_mosaic(seed), Style { gap, line_width, text_scale })
  together = draw(mosaic_width, mosaic_height, layers, style)
  for at, layer in layers {
    alone = draw(mosaic_width, mosaic_height, [layer], style)
    (fill, own) = (together.fills[at], alone.fills[0])
    expect if own is :callout(_) { fill is :callout(_) } else { fill == own }
    expect together.callouts.count(callout => callout.layer == at) == alone.callouts.size
  }
}

test "an overlap is refused, and both layers named, whichever batches they're in" {
  (first, second) = each((0, 15), (15, 16), (3, 39), (16, 32))
  var layers =
    List.filled_by(40, at => made_of("Bed", box(0, at * 20, 40, at * 20 + 20), Symbol.sand()))
  layers[second].outline = layers[first].outline
  expect draw(40, 800, layers) fails :overlap(first, second)
}

test "the picture has the proportions that were asked for, when its pieces are counted" (
  gravel: UpToThree,
  sand: u8,
  silt: u8,
  thickness: u8,
) {
  mix: List<Portion> = [
    Portion { symbol: Symbol.sand(), share: sand },
    Portion { symbol: Symbol.gravel(), share: u32(gravel) * 30 },
    Portion { symbol: Symbol.silt(), share: silt },
  ]

  layer = Layer { name: "Till", outline: box(0, 0, 200, 20 + thickness / 4), mix }
  sizes = pieces_of(draw(200, 100, [layer]).section).map(piece => piece.size)
  counts = mix.map(portion => sizes.count(size => size == portion.symbol.shape.ink_count()))

  // The one other piece is the boundary.
  expect counts.sum() == sizes.size - 1 and counts.sum() > 0
  whole = F64(gravel * 30 + sand + silt)
  for at, portion in mix {
    expect (F64(counts[at]) - F64(counts.sum()) * F64(portion.share) / whole).abs() < 1.0
  }
}

test "editing, removing or reordering layers leaves the others as they were" (
  seed: Int,
  choice: u8,
  gap: UpToThree,
  line_width: UpToThree,
  text_scale: UpToThree,
) {
  set_time_limit(120s)
  style = Style { gap, line_width, text_scale }
  var layers = random_layers(seed), rng = random.new(seed +% 1)
  var expected = draw(scene_width, scene_height, layers, style).fills.map(marks_of)
  at = choice % layers.size

  // Replace the mix, and cut off the layer's left end.
  layers[at].mix = random_mix(edit rng)
  layers[at].outline.retain(point => point.x >= 64.0)
  edited = draw(scene_width, scene_height, layers, style).fills.map(marks_of)
  expect layers.size.all_below(other => other == at or edited[other] == expected[other])

  layers.remove(at)
  expected.remove(at)
  expect draw(scene_width, scene_height, layers.reversed(), style).fills.map(marks_of)
    == expected.reversed()
}

test "no sand is drawn inside a shell that opens to the side" {
  rim = "#".repeat(20)
  shell = Symbol.new("Shell", Bitmap.from_art("{rim}\n{"#\n".repeat(18)}{rim}"))
  mix: List<Portion> = [Portion { symbol: shell }, Portion { symbol: Symbol.sand(), share: 8 }]
  drawing = draw(300, 200, [Layer { name: "Shelly sand", outline: box(0, 0, 300, 200), mix }])
  for Mark { x, y, .. } in marks_of(drawing.fills[0])[0] {
    expect not drawing.section.has_ink_in(Rect { x: x - 9, y: y - 9, width: 19, height: 18 })
  }
}

test "another seed gives another arrangement" {
  layer = made_of("Sand", box(0, 0, 60, 60), Symbol.sand())
  expect draw(60, 60, [layer]).section != draw(60, 60, [Layer { ..layer, seed: 1 }]).section
}

test "a lens needs a hole in the layer around it" {
  outline = ring([(30, 50), (80, 30), (130, 50), (80, 75)])
  lens = made_of("Lens", outline, Symbol.gravel())
  apart = made_of("Apart", box(0, 100, 160, 120), Symbol.sand())
  clay = made_of("Clay", box(0, 0, 160, 100), Symbol.clay())
  expect draw(160, 120, [apart, clay, lens]) fails :overlap(1, 2)
  expect draw(160, 120, [lens, apart, clay]) fails :overlap(0, 2)

  scene = Scene(160, 120, [Layer { ..clay, holes: [outline] }, lens])
  drawing = scene.draw()
  expect drawing.fills.all(fill => fill is :symbols(_))
  expect_whole_and_apart(scene, drawing)
}

test "a dyke can cut through a lens and the layer around it" {
  (dyke, lens) = (box(140, 0, 170, 200), box(60, 80, 250, 120))
  layers = [
    Layer { ..made_of("Sand", box(0, 0, 300, 200), Symbol.sand()), holes: [lens, dyke] },
    Layer { ..made_of("Lens", lens, Symbol.clay()), holes: [dyke] },
    made_of("Dyke", dyke, Symbol.gravel()),
  ]

  scene = Scene(300, 200, layers)
  drawing = scene.draw()
  expect drawing.fills.all(fill => fill is :symbols(_))
  expect_whole_and_apart(scene, drawing)
}

test "a pit that's cut from above the ground leaves no line in the sky" {
  pit = box(100, 20, 200, 100)
  ground = Layer { ..made_of("Sand", box(0, 60, 300, 200), Symbol.sand()), holes: [pit] }
  section = draw(300, 200, [ground]).section
  expect not section.has_ink_in(Rect { x: 0, y: 0, width: 300, height: 60 })
  for y in 60..=100 { expect section.get(100, y) and section.get(200, y) }
}

test "a bare line through another layer is an overlap, whichever comes first" {
  sand = made_of("Sand", box(0, 0, 60, 60), Symbol.sand())
  seam = made_of("Seam", box(0, 30, 60, 30), Symbol.clay())
  expect draw(60, 60, each([sand, seam], [seam, sand])) fails :overlap(0, 1)
}

test "a layer that can't be drawn is named" {
  good = made_of("Sand", box(0, 0, 60, 60), Symbol.sand())
  expect draw(60, 60, [good, Layer { ..good, outline: [] }]) fails :too_few_points(1)
  expect draw(60, 60, [Layer { ..good, holes: [ring([(1, 1), (9, 9)])] }]) fails :too_few_points(0)
  expect draw(60, 60, [Layer { ..good, mix: [] }]) fails :empty_mix(0)
  expect draw(60, 60, [
    Layer { ..good, mix: [Portion { symbol: Symbol.sand(), share: 0 }] },
  ]) fails :empty_mix(0)

  stray = Point { x: 0.0, y: each(F64.nan(), F64.infinity(), -1e13) }
  expect draw(60, 60, [
    Layer { ..good, outline: good.outline + [stray] },
  ]) fails :point_out_of_range(0)
}

// Returns what the caller is told about some layers that can't be drawn.
fn refusal_of(layers: [Layer]) -> Text {
  _ = draw(60, 60, layers) catch problem { return "{problem}" }
  panic("they were drawn")
}

test "a bad layer is reported before a clash of codes, and that before an overlap" {
  sand = made_of("Sand", box(0, 0, 60, 60), Symbol.sand())
  (upper, lower) = (Layer { ..sand, name: "Upper" }, Layer { ..sand, name: "Lower" })
  expect refusal_of([upper, lower]) == "layers 0 and 1 overlap. For a lens, cut a hole"

  coded = [upper.with_code("S"), lower.with_code("s")]
  expect refusal_of(coded)
    == "layers 0 and 1 have codes that read the same, so they need the same name, mix and spacing, "
      + "and the code written the same way"

  empty = Layer { ..sand, mix: [Portion { symbol: Symbol.sand(), share: 0 }] }
  expect refusal_of(coded + [empty]) == "layer 2 has no symbol with a share above 0"
}

test "an outline's points are counted before their range is checked" {
  two = [Point { x: 0.0, y: 0.0 }, Point { x: F64.nan(), y: 9.0 }]
  expect refusal_of([made_of("Sand", two, Symbol.sand())])
    == "layer 0 has an outline or a hole with fewer than three points"
  expect refusal_of([made_of("Sand", two + ring([(0, 9)]), Symbol.sand())])
    == "layer 0 has a coordinate that isn't from -1e12 to 1e12"
}

// Callers match on Problem, so one more case would stop their programs from building.
fn layer_at_fault(problem: Problem) -> Int {
  match problem {
    :too_few_points(at) | :point_out_of_range(at) | :empty_mix(at) => at
    :overlap(_, at) | :same_code(_, at) => at
  }
}

test "a caller that handles each of the five problems has handled all that draw can fail with" {
  _ = draw(9, 9, [made_of("Sand", [], Symbol.sand())]) catch problem {
    expect layer_at_fault(problem) == 0
    return
  }

  panic("it has no outline")
}

test "a section with nothing in view is blank" {
  drawing = draw(9, 9, [made_of("Sand", box(20, 0, 60, 60), Symbol.sand())])
  expect drawing.section == Bitmap.new(9, 9) and drawing.fills == [:out_of_view]
  expect draw(9, 9, []).section == Bitmap.new(9, 9)
}

test "a layer that only touches the section from outside has no callout or row in the legend" {
  sand = made_of("Sand", box(0, 0, 300, 200), Symbol.sand())

  // One passes under the section and rises beside it, and the other is all around it.
  below = ring([(0, 200), (300, 200), (400, 150), (400, 300), (0, 300)])
  around = Layer {
    ..made_of("Clay", box(-50, -50, 400, 300), Symbol.clay()),
    holes: [sand.outline],
  }

  drawing = draw(300, 200, [sand, each(made_of("Clay", below, Symbol.clay()), around)])
  expect drawing.fills[1] is :out_of_view
  expect drawing.legend.entries.map(entry => entry.name) == ["Sand"]
}

test "the marks in a drawing lie along a fold, and curve with it" {
  outline =
    between(600, 3, x => 90.0 + 40.0 * (x / 60.0).sin(), x => 190.0 + 40.0 * (x / 60.0).sin())
  symbol = each(Symbol.clay(), Symbol.shale())
  scene = Scene(600, 240, [made_of("Fold", outline, symbol)])
  drawing = scene.draw()
  expect_whole_and_apart(scene, drawing)
  marks = marks_of(drawing.fills[0])[0]
  expect marks.size > 100

  // A mark has to stay at one depth below the fold. A straight stroke would stray by over 2 pixels.
  for mark in marks {
    for (x, y) in pixels_of(symbol, mark) {
      rise = 40.0 * (((F64(x) + 0.5) / 60.0).sin() - ((F64(mark.x) + 0.5) / 60.0).sin())
      expect (F64(y - mark.y) - rise).abs() < 2.0
    }
  }
}

test "no mark is tilted by a step of one pixel in a traced boundary" {
  // It drops a pixel in every 21, which is under 3 degrees.
  top = List.filled_by(28, at => (at / 2 * 21 + at % 2 * 20, 10 + at / 2))
  outline = ring(top + top.reversed().map(((x, y)) => (x, y + 160)))
  marks = marks_of(draw(300, 200, [made_of("Clay", outline, Symbol.clay())]).fills[0])[0]
  expect marks.size > 200
  for mark in marks { expect 0 <= mark.pose.degrees <= 6 }
}

test "marks follow their layer and its lens, among other symbols, anywhere and either way up" (
  seed: Int,
  is_upright: Bool,
) {
  set_time_limit(120s)
  var rng = random.new(seed)
  (left, top) = (rng.below(100) - 30, rng.below(100) - 30)
  upper = List.filled_by(6, at => (left + at * 40, top + rng.below(30)))
  lower = List.filled_by(6, at => (left + 200 - at * 40, top + 120 + rng.below(30)))
  lens = [(left + 50, top + 80), (left + 100, top + 55), (left + 150, top + 80)]
  rings = [ring(upper + lower), ring(lens)]
  mix: List<Portion> = [Portion { symbol: Symbol.sand() }, Portion { symbol: Symbol.clay() }]
  layer = Layer { name: "Clay", outline: rings[0], holes: [rings[1]], mix }
  scene = Scene(280, 280, [layer]).turned(is_upright)

  [dots, dashes] = marks_of(scene.draw().fills[0]) else panic("it's thick")
  expect dots.all(mark => mark.pose == Pose {}) and dashes.size > 20
  for mark in dashes {
    (along, across, degrees) = turned_back(mark, is_upright)

    // The dip may be taken from up to 2 pixels to one side, and is rounded to a step of 3 degrees.
    dips =
      [-1, 0, 1, 2].filter_map(aside => dip_between(rings, F64(along + aside), F64(across) + 0.5))
    expect dips.any(dip => dip.is_near(F64((degrees + 90) % 180 - 90), 1.501))
  }
}

test "tangled outlines and stray holes are drawn by the rules, or refused as overlaps" (
  seed: Int,
  gap: UpToThree,
  line_width: UpToThree,
) {
  set_time_limit(120s)
  scene = Scene(100, 100, tangled_layers(seed), Style { gap, line_width })
  drawing = scene.draw() catch problem {
    expect problem == :overlap(0, 1)
    return
  }

  expect_whole_and_apart(scene, drawing)
}
