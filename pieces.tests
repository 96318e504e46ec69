import random
import ./cuts { Cuts }
import ./drafting { Underlay, marks_of }
import ./layer { Layer, Portion }
import ./pebbles { draw }
import ./pictures { Height, Width, pieces_of, speckled }
import ./plain { box, ring }
import ./ranges { UpToEight, UpToTwo }
import ./reading { flaws_in, unexcused_flaws }
import ./region { Point }
import ./scenes {
  Scene, borehole, cut, made_of, random_cuts, random_mix, tangled_layers, warped, with_random_codes,
}
import ./style { Style }
import ./symbol { Symbol }

test "pieces are found by runs as they would be by pixels" (
  width: Width,
  height: Height,
  density: u8,
  seed: Int,
) {
  shape = speckled(width, height * 3, density, seed)
  found = pieces_in(shape).map(piece => {
    piece.pixels.runs.flat_map(run => List.filled_by(run.width, at => (run.x + at, run.y)))
  })

  expect found
    == pieces_of(shape, joins_corners: false).map(piece => piece.sorted_by(((x, y)) => (y, x)))
}

// Returns gravel, and a dyke of silt that cuts it.
fn cut_by_dyke(outline: [Point]) -> List<Layer> {
  dyke = box(190, 0, 220, 200)
  [
    Layer { ..made_of("Gravel", outline, Symbol.gravel()), holes: [dyke] },
    made_of("Dyke", dyke, Symbol.silt()),
  ]
}

// It's thick at the left, and thin from x = 190.
fn wedge(width: Int) -> List<Point> {
  ring([(0, 40), (190, 100), (width, 100), (width, 106), (0, 106)])
}

test "the thin piece that a dyke cuts off a thick layer gets a callout" {
  layers = cut_by_dyke(wedge(400))
  drawing = draw(400, 200, layers)
  expect marks_of(drawing.fills[0])[0].size == 26
  expect drawing.callouts.map(callout => (callout.letters, callout.x > 220)) == [("A", true)]
  expect drawing.legend.entries.map(entry => entry.letters else "-") == ["A", "-"]
  expect flaws_in(Scene(400, 200, layers)) == []
}

test "a thin arm stays blank while it's joined to the thick part of its layer" {
  drawing = draw(400, 200, [made_of("Gravel", wedge(400), Symbol.gravel())])
  expect marks_of(drawing.fills[0])[0].size == 27 and drawing.callouts.is_empty()
}

test "the thin piece that a fault cuts off a thick layer gets a callout" {
  layers = [made_of("Gravel", wedge(400), Symbol.gravel())]
  cuts = [cut(:fault, [(205, 0), (205, 200)])]
  drawing = draw(400, 200, layers, cuts: Cuts.new(cuts))
  marks = marks_of(drawing.fills[0])[0]
  expect marks.size > 20 and marks.all(mark => mark.x < 205)
  expect drawing.callouts.map(callout => (callout.letters, callout.x > 206)) == [("A", true)]
  expect flaws_in(Scene(400, 200, layers, cuts: cuts)) == []
}

test "a faulted wedge is drawn the same, however its outline, its fault and its mix are written" {
  gravel = made_of("Gravel", wedge(400), Symbol.gravel())
  fault = cut(:fault, [(205, 0), (205, 200)])
  cuts = Cuts.new([fault])
  drawing = draw(400, 200, [gravel], cuts: cuts)
  expect drawing.callouts.size == 1
  for outline in [gravel.outline.reversed(), gravel.outline + [gravel.outline[0]]] {
    expect draw(400, 200, [Layer { ..gravel, outline }], cuts: cuts) == drawing
  }

  expect draw(400, 200, [gravel], cuts: Cuts.new([fault, fault])) == drawing

  mix = gravel.mix + [Portion { symbol: Symbol.shale(), share: 0 }]
  with_shale = draw(400, 200, [Layer { ..gravel, mix }], cuts: cuts)
  expect with_shale.section == drawing.section and with_shale.callouts == drawing.callouts
  expect with_shale.legend.picture == drawing.legend.picture
}

test "each half of a seam that a dyke cuts gets a callout" {
  layers = cut_by_dyke(box(0, 100, 400, 106))
  drawing = draw(400, 200, layers)
  expect drawing.callouts.map(callout => callout.letters) == ["A", "A"]
  expect drawing.callouts[0].x < 190 and drawing.callouts[1].x > 220
  expect drawing.legend.entries.map(entry => entry.name) == ["Gravel", "Dyke"]
  expect flaws_in(Scene(400, 200, layers)) == []
}

test "a layer that pinches out gets a callout where it comes back" {
  outline = ring([(0, 40), (150, 106), (250, 106), (280, 100), (400, 100), (400, 106), (0, 106)])
  layers = [made_of("Gravel", outline, Symbol.gravel())]
  drawing = draw(400, 200, layers)
  expect marks_of(drawing.fills[0])[0].size == 19
  expect drawing.callouts.map(callout => (callout.letters, callout.x > 250)) == [("A", true)]
  expect flaws_in(Scene(400, 200, layers)) == []
}

test "a cut-off piece that's smaller than a tag gets no callout" {
  drawing = draw(240, 200, cut_by_dyke(wedge(240)))
  expect marks_of(drawing.fills[0])[0].size == 23 and drawing.callouts.is_empty()
}

test "a seam of exactly 2 pixels that dips gently gets a callout at each step of its lines" {
  (thickness, count) = each((2, 9), (3, 1))
  outline = ring([(0, 40), (1800, 49), (1800, 49 + thickness), (0, 40 + thickness)])
  callouts = draw(1800, 100, [made_of("Seam", outline, Symbol.gravel())]).callouts
  expect callouts.size == count and callouts.all(callout => callout.letters == "A")
}

test "letters run in the order of the layers that have callouts, with or without symbols" {
  seams = [20, 180].map(top => made_of("Seam {top}", box(0, top, 150, top + 6), Symbol.gravel()))
  drawing = draw(400, 200, [seams[0]] + cut_by_dyke(wedge(400)) + [seams[1]])
  expect drawing.callouts.map(callout => (callout.layer, callout.letters))
    == [(0, "A"), (1, "B"), (3, "C")]
}

test "a piece needs as many pixels as a tag of one letter has, at any scale and with any code" {
  (text_scale, pixels) = each((1, 168), (1, 169), (2, 675), (2, 676))

  // The arm has one row of pixels between its lines, and runs out of view.
  outline = ring([(0, 0), (60, 0), (60, 50), (999, 50), (999, 52), (0, 52)])
  layer = Layer { ..made_of("Gravel", outline, Symbol.gravel()), holes: [box(70, 0, 79, 60)] }
  drawing = draw(80 + pixels, 60, [each(layer, layer.with_code("Qal2"))], Style { text_scale })
  expect drawing.callouts.size == Int(pixels is 169 | 676)
}

test "a code doesn't move the one callout of a thin bed across a fault" {
  var log = warped(borehole(60, [0, 40, 46, 100]), point => Point { ..point, x: point.x + 20.0 })
  cuts = Cuts.new([cut(:fault, [(50, 0), (50, 100)])])
  [plain] = draw(100, 100, log, cuts: cuts).callouts else panic("one callout")
  log[1] = log[1].with_code("PT1")
  [coded] = draw(100, 100, log, cuts: cuts).callouts else panic("one callout")
  expect (plain.x < 50) == (coded.x < 50)
}

test "another layer doesn't move the one callout of a seam across a fault" {
  seam = made_of("Seam", box(0, 40, 60, 46), Symbol.gravel())
  below = made_of("Gravel", box(30, 46, 60, 100), Symbol.gravel())
  cuts = Cuts.new([cut(:fault, [(30, 0), (30, 100)])])
  [alone] = draw(60, 100, [seam], cuts: cuts).callouts else panic("one callout")
  [beside] = draw(60, 100, [seam, below], cuts: cuts).callouts else panic("one callout")
  expect (alone.x < 30) == (beside.x < 30)
}

// Looks at each space between the lines of a layer that's drawn alone, a pixel at a time.
fn expect_labeled_pieces(scene: Scene) {
  [layer] = scene.layers else panic("one layer")
  drawing = scene.draw()
  if drawing.fills[0] is :out_of_view { return }
  underlay = Underlay.of(scene, drawing.fills)
  (symbols, least) = (underlay.symbols, 169 * scene.style.text_scale.pow(2))
  bare = pieces_of(underlay.spaces_in(layer), joins_corners: false).filter(piece => {
    piece.size >= least and not piece.any(((x, y)) => symbols.get(x, y))
  })

  for piece in bare {
    expect drawing.callouts.count(callout => piece.has((callout.x, callout.y))) == 1
  }

  expect drawing.callouts.size == max(bare.size, Int(symbols.ink_count() == 0))
  expect drawing.callouts.all(callout => callout.letters == "A")
  expect unexcused_flaws(scene, drawing) == []
}

// Returns a bed that swells, pinches out and leaves a section of 200 by 80, and has dykes in it.
fn broken_bed(edit rng: random.Rng) -> Layer {
  top = List.filled_by(7, at => (at * 40 - 20, rng.below(70) - 15))
  base = top.map(((x, y)) => (x, y + [0, 3, 9, 14, 50][rng.below(5)]))
  holes = List.filled_by(rng.below(4), _ => {
    (x, lean, width) = (rng.below(200), rng.below(81) - 40, rng.below(12))
    ring([(x, -9), (x + width, -9), (x + width + lean, 99), (x + lean, 99)])
  })

  Layer { name: "Bed", outline: ring(top + base.reversed()), holes, mix: random_mix(edit rng) }
}

test "each piece that's as large as a tag has either symbols or one dot" (
  seed: Int,
  line_width: UpToEight,
  text_scale: UpToTwo,
) {
  set_time_limit(120s)
  var rng = random.new(seed)
  style = Style { line_width, text_scale }
  expect_labeled_pieces(Scene(200, 80, [broken_bed(edit rng)], Style { text_scale }))
  expect_labeled_pieces(Scene(200, 80, [broken_bed(edit rng)], style))
  expect_labeled_pieces(Scene(100, 100, tangled_layers(seed)[..1], style))
}

test "a piece that a cut divides off has either symbols or one dot, if it's as large as a tag" (
  seed: Int,
  line_width: UpToTwo,
  text_scale: UpToTwo,
) {
  set_time_limit(120s)
  var rng = random.new(seed)
  bed = broken_bed(edit rng)
  cuts = random_cuts([bed], edit rng)
  expect_labeled_pieces(Scene(200, 80, [bed], Style { line_width, text_scale }, cuts))
}

// Returns the position of each piece of one layer that has a dot in it, and then for each of its
// dots, how many of the cuts are to the left. Those have to be upright.
fn places_of_dots(scene: Scene, at: Int, pieces: [List<(Int, Int)>]) -> (List<Int>, List<Int>) {
  dots = scene.draw().callouts.filter(callout => callout.layer == at)
  (
    dots.filter_map(dot => pieces.find_where(piece => piece.has((dot.x, dot.y)))),
    dots.map(dot => scene.cuts.count(fault => fault.points[0].x < F64(dot.x))),
  )
}

test "no code and no other layer changes which pieces get a callout, however small they are" (
  seed: Int,
  line_width: UpToTwo,
  text_scale: UpToTwo,
) {
  set_time_limit(120s)
  var rng = random.new(seed)
  (style, slope) = (Style { line_width, text_scale }, [0.0, rng.float() * 0.6][rng.below(2)])
  (left, width) = (rng.below(30), 20 + rng.below(70))

  // The thin bed may be all line, or have a piece at each step of its lines.
  depths = [0, 40, 41 + rng.below(7), 90]
  log = warped(borehole(width, depths), point => {
    Point { x: point.x + F64(left), y: point.y + point.x * slope }
  })

  faults = List.filled_by(rng.below(4), _ => left + rng.below(width))
  scene = Scene(120, 140, [log[1]], style, faults.map(x => cut(:fault, [(x, 0), (x, 140)])))
  spaces = Underlay.of(scene, scene.draw().fills).spaces_in(log[1])
  pieces = pieces_of(spaces, joins_corners: false)

  alone = places_of_dots(scene, 0, pieces)
  expect places_of_dots(Scene { ..scene, layers: [log[1].with_code("PT1")] }, 0, pieces) == alone
  expect places_of_dots(Scene { ..scene, layers: log[1..] }, 0, pieces) == alone
  coded = with_random_codes(log, edit rng)
  expect places_of_dots(Scene { ..scene, layers: coded }, 1, pieces) == alone
}
