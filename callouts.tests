import random
import ./cuts { Cuts }
import ./layer { Layer, Portion }
import ./pebbles { draw }
import ./pictures { plotted }
import ./plain { box, distance_to_edge, is_inside, ring }
import ./ranges { UpToThree }
import ./reading { expect_legible_tags, flaws_in, unexcused_flaws }
import ./region { Point }
import ./scenes {
  Scene, borehole, cut, made_of, mosaic_height, mosaic_width, random_cuts, random_depths,
  random_layers, random_log, random_mosaic, scene_height, scene_width, style_at, tangled_layers,
  thin_beds, warped,
}
import ./symbol { Symbol }

fn gravel(top: Int, bottom: Int) -> Layer {
  made_of("Gravel {top}", box(0, top, 400, bottom), Symbol.gravel())
}

test "thin topsoil is tagged in the sky above it" {
  drawing = draw(400, 200, [gravel(50, 55), gravel(55, 200)])
  [callout] = drawing.callouts else panic("one callout")
  expect callout.letters == "A" and 50 < callout.y < 55 and callout.tag.bottom() < 50
  expect drawing.section.width == 400 and drawing.section.height == 200
  for y in callout.tag.bottom()..=callout.y { expect drawing.section.get(callout.x, y) }
}

test "a deep seam is tagged beside the section, which gets wider" {
  drawing = draw(400, 400, [gravel(0, 200), gravel(200, 205), gravel(205, 400)])
  [callout] = drawing.callouts else panic("one callout")
  expect callout.tag.x > 400 and drawing.section.width == callout.tag.right()
  for x in callout.x..=callout.tag.x { expect drawing.section.get(x, callout.y) }
  expect_legible_tags(drawing, 1)
}

test "a buried lens has a leader that shows between the symbols" {
  lens = box(180, 120, 220, 125)
  host = Layer { ..made_of("Sand", box(0, 0, 400, 200), Symbol.sand()), holes: [lens] }
  drawing = draw(400, 200, [host, made_of("Lens", lens, Symbol.gravel())])
  [callout] = drawing.callouts else panic("one callout")
  expect callout.tag.y > 200
  expect List.filled_by(75, step => 125 + step).count(y => drawing.section.get(callout.x, y)) > 45
}

test "a parting that a dyke cuts has its dot on the parting, and not on the dyke's wall" {
  dyke = box(40, 0, 60, 300)
  parting = Layer { ..made_of("Parting", box(0, 40, 100, 41), Symbol.clay()), holes: [dyke] }
  drawing = draw(100, 300, [parting, made_of("Dyke", dyke, Symbol.sand())])
  expect drawing.callouts is [Callout { y: 40..=41, .. }]
}

test "a section of one pixel has room for its callout" {
  drawing = draw(1, 1, [gravel(0, 1)])
  expect drawing.callouts.size == 1
  expect_legible_tags(drawing, 1)
}

test "each of a stack of laminae gets a tag of its own" {
  drawing = draw(400, 180, List.filled_by(60, at => gravel(at * 3, at * 3 + 3)))
  expect Set.of(drawing.callouts.map(callout => callout.letters)).size == 60
  expect_legible_tags(drawing, 1)
}

// The beds at these positions have to get the letters from A, and callouts that can be followed.
fn expect_clear_log(width: Int, depths: [Int], thin: [Int], scale: Int = 1) {
  height = depths[depths.size - 1]
  scene = Scene(width * scale, height * scale, borehole(width, depths, scale), style_at(scale))
  drawing = scene.draw()
  callouts = drawing.callouts
  expect callouts.size == thin.size
  for at, bed in thin {
    expect callouts[at].letters == "ABCDEFGHIJ"[at..at + 1]
    expect depths[bed] * scale < callouts[at].y < depths[bed + 1] * scale
  }

  expect_legible_tags(drawing, scale)
  expect flaws_in(scene) == []
}

test "ten thin beds of a narrow log each have a leader of their own" {
  depths = [0, 40, 45, 50, 55, 60, 65, 70, 75, 80, 85, 90, 130]
  expect_clear_log(60, depths, [1, 2, 3, 4, 5, 6, 7, 8, 9, 10])
}

test "the leaders of two thin beds keep off the sides of the log, and move no symbols" {
  depths = [0, 100, 106, 112, 200]
  expect_clear_log(100, depths, [1, 2])

  // How many symbols each thick bed has always had, and the sums of their positions.
  fills = draw(100, 200, borehole(100, depths)).fills
  marks = fills.filter_map(fill => if fill is :symbols(lists) { some(lists[0]) } else { none })
  expect marks.map(list => (list.size, list.sum(mark => mark.x), list.sum(mark => mark.y)))
    == [(34, 1625, 1719), (29, 1434, 4514)]
}

test "seven thin beds of a long log can be followed, on a screen and in print" {
  depths = [0, 8, 60, 66, 72, 150, 156, 240, 244, 249, 255, 400]
  expect_clear_log(60, depths, [0, 2, 3, 5, 7, 8, 9], each(1, 3))
}

test "a leader doesn't run down a bed that has no room beside it" {
  expect_clear_log(60, [0, 100, 103, 200], [1])
}

// Returns sand, with a thin lens of gravel in each hole.
fn lenses_in_sand(holes: [List<Point>]) -> List<Layer> {
  host = Layer { ..made_of("Sand", box(0, 0, 200, 160), Symbol.sand()), holes }
  [host] + List.filled_by(holes.size, at => made_of("Lens {at}", holes[at], Symbol.gravel()))
}

fn random_lenses(edit rng: random.Rng) -> List<Layer> {
  lenses_in_sand(List.filled_by(1 + rng.below(12), at => {
    (x, y) = (10 + at % 4 * 30 + rng.below(4), 10 + at / 4 * 24 + rng.below(4))
    box(x, y, x + 4 + rng.below(18), y + 4 + rng.below(3))
  }))
}

test "a leader bends around the lenses that are below it and beside it" {
  corners = [(20, 20), (60, 20), (20, 60), (60, 60)]
  layers = lenses_in_sand(corners.map(((x, y)) => box(x, y, x + 6, y + 6)))
  expect flaws_in(Scene(200, 160, layers)) == []
}

test "a leader leaves a place for the dot of each lens that it passes" {
  holes = List.filled_by(16, at => {
    (x, y) = (20 + at % 4 * 36, 20 + at / 4 * 30)
    box(x, y, x + 6, y + 6)
  })

  expect flaws_in(Scene(200, 160, lenses_in_sand(holes))) == []
}

test "a leader doesn't run down the side from a bed whose lines only part at its end" {
  wedge = ring([(0, 30), (60, 30), (4, 31), (0, 33)])
  below = ring([(0, 33), (4, 31), (60, 30), (60, 200), (0, 200)])
  layers =
    [box(0, 0, 60, 30), wedge, below].map(outline => made_of("Bed", outline, Symbol.gravel()))
  expect flaws_in(Scene(60, 200, layers)) == []
}

test "the dots of narrow dykes are at different depths, so that they don't touch" {
  log = Scene(200, 53, borehole(200, [0, 40, 44, 49, 53]))
  expect flaws_in(log.turned(is_on_its_side: true)) == []
}

test "a log has room for as many thin beds as the README says" {
  (thickness, count) = if each(true, false) { (each(2, 3), each(1..21)) } else { (each(4, 5), 100) }
  expect flaws_in(thin_beds(thickness, count)) == []
}

test "a log of silt that only just has room isn't crowded" {
  depths = [0] + List.filled_by(20, at => 40 + 2 * at) + [98]
  mix: List<Portion> = [Portion { symbol: Symbol.silt() }]
  expect flaws_in(Scene(60, 98, borehole(60, depths).map(bed => Layer { ..bed, mix, seed: 4 })))
    == []
}

test "beds too crowded for clear leaders still get their tags, and are said to be crowded" {
  drawing = draw(12, 200, borehole(12, List.filled_by(101, at => 2 * at)))
  expect drawing.callouts.size == 100 and drawing.callouts.any(callout => callout.is_crowded)
  expect_legible_tags(drawing, 1)
}

// Nothing excuses a tag that isn't whole. Returns how many callouts are crowded.
fn checked_crowding(scene: Scene) -> Int {
  drawing = scene.draw()
  expect_legible_tags(drawing, scene.style.text_scale)
  expect unexcused_flaws(scene, drawing) == []
  drawing.callouts.count(callout => callout.is_crowded)
}

fn expect_clear_or_crowded(scene: Scene) { _ = checked_crowding(scene) }

test "no more callouts are given up as crowded than have been so far" {
  set_time_limit(120s)
  var logs = [0, 0, 0], tangles = 0, clusters = 0
  for seed in 0..90 {
    var rng = random.new(seed)
    style = Style { line_width: 1 + seed % 3, gap: 1 + seed / 3 % 3, text_scale: 1 + seed / 9 % 3 }
    logs[seed % 3] += checked_crowding(Scene(60, 300, borehole(60, random_depths(edit rng)), style))
    tangles += checked_crowding(Scene(100, 100, tangled_layers(seed)[..1], style))
    clusters += checked_crowding(Scene(200, 160, random_lenses(edit rng), style))
  }

  // The logs are counted by the width of their lines. Lower these if the search gets better.
  expect logs[0] == 0 and logs[1] <= 3 and logs[2] <= 61
  expect tangles == 0 and clusters <= 89
}

test "a place that was held for another dot doesn't make a callout crowded" {
  style = Style { gap: 6, line_width: 3 }
  expect_clear_or_crowded(Scene(mosaic_width, mosaic_height, random_mosaic(3), style))
}

test "a lens's dot shows, however wide the gaps around the symbols near it" {
  layers = lenses_in_sand([box(98, 78, 102, 82)])
  host = Layer { ..layers[0], seed: each(0..20), spacing: 1 }
  expect flaws_in(Scene(200, 160, [host, layers[1]], Style { gap: each(6, 12, 24) })) == []
}

test "folded sections have room for their callouts" {
  expect flaws_in(Scene(scene_width, scene_height, random_layers(each(0..300)))) == []
}

test "a callout isn't cut in half by the edge of the picture" {
  style = Style { line_width: 2, text_scale: 2 }
  expect_clear_or_crowded(Scene(scene_width, scene_height, random_layers(each(4387, 5998)), style))
  expect_clear_or_crowded(Scene(100, 100, tangled_layers(4725)[..1], Style { line_width: 3 }))
}

test "a layer in view has symbols, or else a tag that points at it" (
  seed: Int,
  text_scale: UpToThree,
) {
  scene = Scene(scene_width, scene_height, random_layers(seed), Style { text_scale })
  drawing = scene.draw()
  expect_clear_or_crowded(scene)
  for at, layer in scene.layers {
    match drawing.fills[at] {
      :symbols(marks) => expect marks.any(list => not list.is_empty())
      :out_of_view => {
        expect plotted(40, 30, (x, y) => is_inside(layer.outline, x * 4, y * 4)).ink_count() == 0
      }
      :callout(Callout { x, y, .. }) => {
        expect drawing.section.get(x, y)
        expect is_inside(layer.outline, x, y) or distance_to_edge(layer.outline, x, y) < 1.0
      }
    }
  }
}

test "each callout of a log can be followed, either way up, and with or without paper around it" (
  seed: Int,
  scale: UpToThree,
  paper: u8,
  is_on_its_side: Bool,
) {
  set_time_limit(120s)
  var rng = random.new(seed)
  expect flaws_in(random_log(edit rng, scale, paper).turned(is_on_its_side)) == []
}

test "each callout of a log can be followed, however its beds dip" (seed: Int, scale: UpToThree) {
  set_time_limit(120s)
  var rng = random.new(seed)
  (dip, depths) = (rng.below(81) - 40, random_depths(edit rng))
  layers = warped(borehole(60, depths, scale), point => {
    Point { ..point, y: point.y + F64(max(-dip, 0) * scale) + point.x * F64(dip) / 60.0 }
  })

  height = depths[depths.size - 1] + dip.abs()
  expect flaws_in(Scene(60 * scale, height * scale, layers, style_at(scale))) == []
}

test "in any style, callouts can be followed unless one is said to be crowded" (
  seed: Int,
  gap: UpToThree,
  line_width: UpToThree,
  text_scale: UpToThree,
) {
  set_time_limit(120s)
  var rng = random.new(seed)
  style = Style { gap, line_width, text_scale }
  expect_clear_or_crowded(Scene(100, 100, tangled_layers(seed)[..1], style))
  expect_clear_or_crowded(Scene(60, 300, borehole(60, random_depths(edit rng)), style))
}

test "the callouts of a cluster of lenses can be followed unless one is crowded" (seed: Int) {
  set_time_limit(120s)
  var rng = random.new(seed)
  expect_clear_or_crowded(Scene(200, 160, random_lenses(edit rng), Style {}))
}

test "a leader crosses a fault that's at a slant, though it's wider than other lines" {
  // The lens is inside a diamond of faults, so each way out meets one at 45 degrees.
  scale = each(1, 2)
  cuts = [cut(:fault, [(100, 20), (160, 80), (100, 140), (40, 80), (100, 20)])]
  layers = lenses_in_sand([box(110, 96, 120, 102)])
  expect flaws_in(Scene(200, 160, layers, Style { line_width: scale }, cuts)) == []
}

test "a leader doesn't run down a cut" {
  // The cheapest way out would be straight down, on the cut or beside it.
  cuts = [cut(each(:fault, :erosion, :limit), [(100, 86), (100, 160)])]
  expect flaws_in(Scene(200, 160, lenses_in_sand([box(97, 80, 104, 86)]), cuts: cuts)) == []
}

test "a tag keeps off the cuts that are beside the layers and below them" {
  layers = borehole(60, [0, 40, 45, 90])
  cuts = List.filled_by(14, at => cut(:limit, [(64 + 10 * at, 0), (64 + 10 * at, 200)]))
    + List.filled_by(10, at => cut(:fault, [(0, 96 + 10 * at), (60, 96 + 10 * at)]))
  expect flaws_in(Scene(200, 200, layers, cuts: cuts)) == []
}

test "the dot of a parting isn't lost in a fault that crosses it" {
  parting = made_of("Parting", box(0, 40, 100, 41), Symbol.clay())
  x = each(40..60)
  fault = cut(:fault, [(x - 40, 0), (x + 40, 80)])
  [callout] = draw(100, 80, [parting], cuts: Cuts.new([fault])).callouts else panic("one callout")
  expect (callout.x - x).abs() > 3
}

fn expect_clear_among_cuts(seed: Int, style: Style) {
  var rng = random.new(seed)
  for layers in [random_layers(seed), borehole(60, random_depths(edit rng))] {
    cuts = random_cuts(layers, edit rng)
    expect_clear_or_crowded(Scene(scene_width, scene_height, layers, style, cuts))
  }
}

test "among any cuts, callouts can be followed unless one is said to be crowded" (
  seed: Int,
  gap: UpToThree,
  line_width: UpToThree,
) {
  set_time_limit(120s)
  expect_clear_among_cuts(seed, Style { gap, line_width })
}

test "a leader isn't blamed for where a crowded one leads its reader" {
  (seed, gap) = each((322, 2), (989, 3), (2870, 3), (5578, 2))
  expect_clear_among_cuts(seed, Style { gap, line_width: 3 })
}
