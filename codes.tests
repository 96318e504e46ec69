// Layers that have a unit code, which their tags show in place of letters.

import random
import ./cuts { Cuts }
import ./drafting { marks_of }
import ./layer { BadCode, Layer }
import ./lettering { letters_for, tag }
import ./pebbles { Drawing, draw }
import ./pictures { shows }
import ./plain { box }
import ./ranges { UpToThree }
import ./reading { expect_legible_tags, flaws_in, unexcused_flaws }
import ./scenes {
  Scene, borehole, cut, made_of, mosaic_height, mosaic_width, random_cuts, random_depths,
  random_layers, random_log, random_mosaic, scene_height, scene_width, style_at, thin_beds,
  with_random_codes,
}
import ./style { Style }
import ./symbol { Symbol }

// Only its second and third beds are thin.
fn four_beds() -> List<Layer> { borehole(100, [0, 100, 106, 112, 200]) }

test "a code is kept as it was written, and changes nothing else in its layer" {
  (bed, code) = (four_beds()[1], each("7", "3b", "PT1", "Qal2", "09az", "AZ"))
  coded = bed.with_code("X").with_code(code)
  expect coded.code?.text == some(code) and Layer { ..coded, code: none } == bed
}

test "a code that's empty, too long or has another character is refused, and its layer named" {
  code = each("", "SAND1", "P T", "Lö", "A-1", "PT1\n", "/", ":", "@", "[", "`", "\{", "٣")
  expect four_beds()[1].with_code(code) fails BadCode { name: "Bed 1", .. }
}

expect "{BadCode { name: "Bed 2", code: "P T" }}"
  == `layer Bed 2 has the code "P T", which isn't one to four digits or letters from A to Z`

// Gives each layer its code, unless that's "-".
fn coded(layers: [Layer], codes: [Str]) -> List<Layer> {
  List.filled_by(layers.size, at => {
    if codes[at] == "-" { copy layers[at] } else { layers[at].with_code(codes[at]) }
  })
}

// Each of these has a "-" for a row with no tag.
fn row_letters(drawing: Drawing) -> List<Text> {
  drawing.legend.entries.map(entry => entry.letters else "-")
}

fn callout_letters(drawing: Drawing) -> List<Text> {
  drawing.callouts.map(callout => callout.letters)
}

test "a code takes the place of a layer's letter, and of its turn, and moves no pebble" {
  layers = coded(four_beds(), ["-", "PT1", "-", "-"])
  (before, after) = (draw(100, 200, four_beds()), draw(100, 200, layers))
  expect callout_letters(before) == ["A", "B"] and callout_letters(after) == ["PT1", "A"]
  expect row_letters(after) == ["-", "PT1", "A", "-"]
  expect after.fills.map(fill => marks_of(fill)) == before.fills.map(fill => marks_of(fill))

  expect_legible_tags(after, 1)
  expect flaws_in(Scene(100, 200, layers)) == []
  legend = after.legend.picture
  expect shows(legend, tag("PT1", 1))
    and shows(legend, tag("A", 1))
    and not shows(legend, tag("B", 1))
}

test "a code is lettered in capitals, and the caller is told it as it was written" {
  drawing = draw(100, 200, coded(four_beds(), ["-", "3b", "Qal2", "-"]))
  expect callout_letters(drawing) == ["3b", "Qal2"]
  expect row_letters(drawing) == ["-", "3b", "Qal2", "-"]
  expect drawing.fills[2] is :callout(callout) and callout.letters == "Qal2"
  expect drawing.callouts.map(callout => callout.tag.width) == [19, 31]
  for capitals in ["3B", "QAL2"] {
    expect shows(drawing.section, tag(capitals, 1))
      and shows(drawing.legend.picture, tag(capitals, 1))
  }
}

test "the code of a layer that has no callout changes nothing, if no letters have to skip it" {
  layers = coded(four_beds(), [each("MG1", "C"), "-", "-", "-"])
  expect draw(100, 200, layers) == draw(100, 200, four_beds())
}

test "each half of a faulted seam shows the seam's code" {
  seam = made_of("Seam", box(0, 100, 400, 106), Symbol.gravel()).with_code("S1")
  fault = cut(:fault, [(205, 0), (205, 200)])
  drawing = draw(400, 200, [seam], cuts: Cuts.new([fault]))
  expect callout_letters(drawing) == ["S1", "S1"]
  expect drawing.callouts[0].x < 205 < drawing.callouts[1].x
  expect drawing.legend.entries.map(entry => entry.name) == ["Seam", "Fault"]
  expect row_letters(drawing) == ["S1", "-"] and shows(drawing.legend.picture, tag("S1", 1))
  expect_legible_tags(drawing, 1)
  expect flaws_in(Scene(400, 200, [seam], cuts: [fault])) == []
}

fn two_lags(upper: Str, lower: Str) -> Drawing {
  var beds = borehole(100, [0, 60, 66, 130, 136, 200])
  for at in [1, 3] { beds[at].name = "Lag" }
  draw(100, 200, coded(beds, ["-", upper, "-", lower, "-"]))
}

test "layers that are otherwise alike only share a row if they have the same code" {
  same = two_lags("7", "7")
  expect row_letters(same) == ["-", "7", "-", "-"] and same.legend.entries[1].layers == [1, 3]
  expect callout_letters(same) == ["7", "7"]
  expect row_letters(two_lags("7", "8")) == ["-", "7", "-", "8", "-"]
  expect row_letters(two_lags("7", "-")) == ["-", "7", "-", "A", "-"]
  expect callout_letters(two_lags("7", "-")) == ["7", "A"]
}

test "two units with one code are refused, and both named" {
  var beds = borehole(100, [0, 60, 66, 130, 136, 200])
  (beds[1].name, beds[3].name) = ("Peat", "Shell lag")
  expect draw(100, 200, coded(beds, ["-", "P1", "-", "P1", "-"])) fails :same_code(1, 3)
}

test "layers that are alike are refused if their codes only differ in case" {
  expect two_lags("Qa", "QA") fails :same_code(1, 3)
  expect two_lags("Qa", "Qa").legend.entries[1].layers == [1, 3]
}

test "two units with one code are refused even if they're thick, or out of view" {
  layers = coded(borehole(100, [0, 60, 66, 130, 136, 200]), ["G", "-", "G", "-", "-"])
  expect draw(100, each(200, 50), layers) fails :same_code(0, 2)
}

test "letters skip a code that's in no tag, in either case" {
  (code, first, second) = each(("A", "B", "C"), ("b", "A", "C"))
  drawing = draw(100, 200, coded(four_beds(), [code, "-", "-", "-"]))
  expect callout_letters(drawing) == [first, second]
  expect row_letters(drawing) == ["-", first, second, "-"]
}

test "letters skip the code of a layer that's out of view" {
  expect callout_letters(draw(100, 106, coded(four_beds(), ["-", "-", "-", "a"]))) == ["B"]
}

test "ten thin beds of a narrow log each show their own code, and none is crowded or hidden" {
  beds = borehole(60, [0] + List.filled_by(11, at => 40 + 5 * at) + [130])
  layers = List.filled_by(12, at => {
    if 1 <= at <= 10 { beds[at].with_code("{1000 + at}") } else { copy beds[at] }
  })

  drawing = draw(60, 130, layers)
  expect drawing.callouts.size == 10
  for at, callout in drawing.callouts {
    expect callout.letters == "{1001 + at}" and 40 + 5 * at < callout.y < 45 + 5 * at
  }

  expect_legible_tags(drawing, 1)
  expect flaws_in(Scene(60, 130, layers)) == []
}

test "letters skip a code that's on the sheet, in either case, and above them or below" {
  (beds, code) = (borehole(100, [0, 100, 106, 112, 118, 200]), each("A", "a"))
  expect callout_letters(draw(100, 200, coded(beds, ["-", code, "-", "-", "-"])))
    == [code, "B", "C"]
  expect callout_letters(draw(100, 200, coded(beds, ["-", "-", "-", code, "-"])))
    == ["B", "C", code]
  expect callout_letters(draw(100, 200, coded(beds, ["-", "-", "b", code, "-"])))
    == ["C", "b", code]
}

test "letters skip a code of two letters, when they get that far" {
  beds = borehole(60, List.filled_by(29, at => 5 * at))
  drawing = draw(60, 140, beds[..27] + [beds[27].with_code("Aa")])
  expect callout_letters(drawing)[25..] == ["Z", "AB", "Aa"]
}

test "a leader meets its narrow tag below the section, however near a wide one is" {
  (apart, scale) = (each(8..36), each(1, 2))
  dykes = [40, 40 + apart].map(x => {
    made_of("Dyke {x}", box(x * scale, 0, (x + 5) * scale, 40 * scale), Symbol.gravel())
  })

  layers = coded(dykes, each(["Qal2", "-"], ["7", "PT1"], ["-", "1001"]))
  expect flaws_in(Scene((45 + apart) * scale, 40 * scale, layers, style_at(scale))) == []
}

test "each callout of a log with any codes can be followed, either way up" (
  seed: Int,
  scale: UpToThree,
  paper: u8,
  is_on_its_side: Bool,
) {
  set_time_limit(120s)
  var rng = random.new(seed)
  var scene = random_log(edit rng, scale, paper).turned(is_on_its_side)
  scene.layers = with_random_codes(scene.layers, edit rng)
  expect_legible_tags(scene.draw(), scale)
  expect flaws_in(scene) == []
}

// Compares a drawing with that of the same layers with no codes. It has the same symbols and
// callouts, and its rows and their tags are worked out here the slow way.
fn expect_coded_by_the_rules(layers: [Layer], drawing: Drawing, plain: Drawing) {
  expect drawing.fills.map(fill => marks_of(fill)) == plain.fills.map(fill => marks_of(fill))
  expect drawing.callouts.map(callout => callout.layer)
    == plain.callouts.map(callout => callout.layer)

  var rows = List<List<Int>>()
  for at, layer in layers {
    if plain.fills[at] is :out_of_view { continue }
    found = rows.find_where(row => {
      first = layers[row[0]]
      (first.name, first.mix, first.spacing, first.code)
        == (layer.name, layer.mix, layer.spacing, layer.code)
    })

    if found is some(row) { rows[row].push(at) } else { rows.push([at]) }
  }

  codes = layers.filter_map(layer => layer.code?.text.upper_ascii())
  var unused =
    List.filled_by(200, turn => letters_for(turn)).filter(letters => not codes.has(letters))
  var tags: List<Text> = List.filled(rows.size, "-")
  for callout in drawing.callouts {
    row = rows.find_where(row => row.has(callout.layer)) else panic("it's in view")
    if tags[row] == "-" {
      tags[row] = layers[callout.layer].code?.text else unused.remove(0)
    }

    expect callout.letters == tags[row]
  }

  expect drawing.legend.entries[..rows.size].map(entry => entry.layers) == rows
  expect row_letters(drawing)[..rows.size] == tags
}

test "any codes are shown whole and by the rules, and move no symbol, on a section of many layers" (
  seed: Int,
  text_scale: UpToThree,
) {
  set_time_limit(120s)
  var rng = random.new(seed)
  (plain, style) = (random_mosaic(seed)[..17], Style { text_scale })
  layers = with_random_codes(plain, edit rng)
  drawing = draw(mosaic_width, mosaic_height, layers, style)
  expect_coded_by_the_rules(layers, drawing, draw(mosaic_width, mosaic_height, plain, style))
  expect_legible_tags(drawing, text_scale)
}

test "layers are refused just if two have codes that read the same, and can't share a row" (
  seed: Int,
) {
  var rng = random.new(seed)

  // Beds are thick or thin, and the lower ones may be out of view.
  var layers = List<Layer>(), top = 0
  for _ in 0..2 + rng.below(4) {
    base = top + [6, 30][rng.below(2)]
    symbol = if rng.chance(0.8) { Symbol.gravel() } else { Symbol.clay() }
    bed = made_of(if rng.chance(0.8) { "Lag" } else { "Peat" }, box(0, top, 40, base), symbol)
    layers.push(Layer { ..bed, spacing: 8 + Int(rng.chance(0.2)), seed: rng.below(9) })
    top = base
  }

  codes = layers.map(_ => ["-", "-", "A", "a", "Qa", "QA", "7"][rng.below(7)])
  var clashes = List<(Int, Int)>()
  for second, b in layers {
    for first, a in layers[..second] {
      if codes[first] != "-"
          and codes[first].equals_no_case_ascii(codes[second])
          and (a.name, a.mix, a.spacing, codes[first])
            != (b.name, b.mix, b.spacing, codes[second]) {
        clashes.push((first, second))
      }
    }
  }

  drawing = draw(40, 60, coded(layers, codes)) catch problem {
    expect problem is :same_code(first, second) and clashes.has((first, second))
    return
  }

  expect clashes == []
  expect_coded_by_the_rules(coded(layers, codes), drawing, draw(40, 60, layers))
  tags = drawing.legend.entries.filter_map(entry => entry.letters?.upper_ascii())
  expect Set.of(tags).size == tags.size
}

test "with any codes, cuts and style, callouts can be followed unless one is said to be crowded" (
  seed: Int,
  gap: UpToThree,
  line_width: UpToThree,
  text_scale: UpToThree,
) {
  set_time_limit(120s)
  var rng = random.new(seed)
  style = Style { gap, line_width, text_scale }
  for plain in [random_layers(seed), borehole(60, random_depths(edit rng))] {
    (layers, cuts) = (with_random_codes(plain, edit rng), random_cuts(plain, edit rng))
    scene = Scene(scene_width, scene_height, layers, style, cuts)
    drawing = scene.draw()
    expect_coded_by_the_rules(layers, drawing, Scene { ..scene, layers: plain }.draw())
    expect_legible_tags(drawing, text_scale)
    expect unexcused_flaws(scene, drawing) == []
  }
}

test "a log has room for as many thin beds as the README says, whatever their codes" {
  set_time_limit(120s)
  (thickness, count) = each((2, 20), (3, 20), (4, 100))
  var scene = thin_beds(thickness, count), rng = random.new(thickness)
  scene.layers = with_random_codes(scene.layers, edit rng)
  expect flaws_in(scene) == []
}

test "a code is whole even where its callout is crowded" {
  beds = borehole(12, List.filled_by(101, at => 2 * at))
  drawing = draw(12, 200, List.filled_by(100, at => beds[at].with_code("W{100 + at}")))
  expect callout_letters(drawing) == List.filled_by(100, at => "W{100 + at}")
  expect drawing.callouts.any(callout => callout.is_crowded)
  expect_legible_tags(drawing, 1)
}
