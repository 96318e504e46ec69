import ./cuts { CutKind, Cuts }
import ./pebbles { draw }
import ./pictures { excerpt, pieces_of, shows, speckled }
import ./plain { box, ring }
import ./ranges { UpToThree }
import ./scenes {
  cut, made_of, mosaic_height, mosaic_width, random_layers, random_mosaic, scene_height,
  scene_width,
}
import ./symbol { Symbol }

expect [(1, 3), (2, 3), (1, 100), (1, 101), (100, 101), (7, 7)].map(
  ((share, whole)) => percentage(share, whole)
) == ["33%", "67%", "1%", "<1%", ">99%", "100%"]

test "layers of one material share a row and a letter, and one that's out of view has none" {
  layers = [
    made_of("Gravel", box(0, 0, 99, 30), Symbol.gravel()),
    made_of("Clay", box(0, 30, 99, 33), Symbol.clay()),
    made_of("Gravel", box(0, 33, 99, 36), Symbol.gravel()),
    made_of("Clay", box(0, 36, 99, 39), Symbol.clay()),
    made_of("Clay", box(0, 39, 99, 80), Symbol.shale()),
    made_of("Bedrock", box(0, 80, 99, 99), Symbol.silt()),
  ]

  entries = draw(99, 80, layers).legend.entries
  expect entries.map(entry => "{entry.name} {entry.layers} {entry.letters else "-"}")
    == ["Gravel [0, 2] B", "Clay [1, 3] A", "Clay [4] -"]
  expect entries.all(entry => entry.swatch.width == entries[0].swatch.width)
}

test "the same proportions, written two ways, have a row each" {
  layers = [(20, 3, 1), (60, 75, 25)].map(((top, gravel, sand)) => Layer {
    name: "Till",
    outline: box(0, top, 100, top + 6),
    mix: [
      Portion { symbol: Symbol.gravel(), share: u32(gravel) },
      Portion { symbol: Symbol.sand(), share: u32(sand) },
    ],
  })

  entries = draw(100, 100, layers).legend.entries
  expect entries.map(entry => "{entry.layers} {entry.letters else "-"}") == ["[0] A", "[1] B"]
}

test "a unit with no thickness in view still gets a row and a callout" {
  drawing = draw(200, 150, [
    made_of("Sand", box(0, 0, 200, 70), Symbol.sand()),
    made_of("Clay", ring([(-100, 40), (-50, 70), (200, 70), (-100, 70)]), Symbol.clay()),
    made_of("Gravel", box(0, 70, 200, 150), Symbol.gravel()),
  ])

  expect drawing.legend.entries.map(entry => entry.name) == ["Sand", "Clay", "Gravel"]
  [callout] = drawing.callouts else panic("one callout")
  expect callout.layer == 1 and callout.letters == "A" and callout.y == 70
  expect not callout.is_hidden and not callout.is_crowded
}

test "a swatch has the layer's symbols in proportion, and the caption has even a rare one" {
  mix: List<Portion> = [
    Portion { symbol: Symbol.sand(), share: 750 },
    Portion { symbol: Symbol.gravel(), share: 249 },
    Portion { symbol: Symbol.silt(), share: 1 },
    Portion { symbol: Symbol.shale(), share: 0 },
  ]

  legend = draw(99, 3, [Layer { name: "Till", outline: box(0, 0, 99, 3), mix }]).legend
  sizes = pieces_of(legend.entries[0].swatch).map(piece => piece.size)
  (dots, ovals) = (sizes.count(size => size == 4), sizes.count(size => size == 24))
  expect dots + ovals == sizes.size - 1 and ovals >= 3 and (dots - 3 * ovals).abs() < 4

  for text in ["Till", "Sand 75%", "Gravel 25%", "Silt <1%"] {
    expect shows(legend.picture, lettered(text, 1))
  }

  expect shows(legend.picture, Symbol.silt().shape)
    and not shows(legend.picture, lettered("Shale", 1))
}

test "a swatch grows to hold a large symbol, or to make room for wide lines" {
  boulder = Symbol.new("Boulder", speckled(each(3, 150), 90, 255, 0))
  style = each(Style {}, Style { gap: 40 }, Style { line_width: 300 })
  expect shows(swatch(made_of("Scree", [], boulder), 72, style), boulder.shape)
}

test "a swatch is found with the widest lines, with a huge gap, and for a mix of very many symbols" {
  set_time_limit(120s)
  (gap, line_width, rare) = each((1, 1024, 0), (256, 1, 0), (2, 1, 500))
  common = Portion { symbol: Symbol.gravel(), share: 1_000_000 }
  mix = [common] + List.filled(rare, Portion { symbol: Symbol.sand() })
  picture =
    swatch(Layer { name: "Till", outline: [], mix, spacing: 1 }, 72, Style { gap, line_width })
  expect shows(picture, common.symbol.shape)
}

test "every layer in view is in the legend once, with the letters of its callouts" (seed: Int) {
  set_time_limit(120s)
  layers = random_layers(seed)
  drawing = draw(scene_width, scene_height, layers)
  legend = drawing.legend
  for at, fill in drawing.fills {
    entries = legend.entries.filter(entry => entry.layers.has(at))
    expect entries.size == Int(fill is not :out_of_view)
    for entry in entries {
      expect entry.name == layers[at].name and shows(legend.picture, entry.swatch)
      own = drawing.callouts.filter(callout => callout.layer == at)
      expect entry.letters == own.first()?.letters
      expect own.all(callout => entry.letters == some(callout.letters))
      if fill is :callout(first) { expect first == own[0] }
      if entry.letters is some(letters) { expect shows(legend.picture, tag(letters, 1)) }
    }
  }
}

test "a legend ends with one row for all the faults, which has a sample of their line" {
  (layers, scale) = ([made_of("Shale", box(0, 0, 200, 60), Symbol.shale())], each(1, 3))
  style = Style { line_width: scale, text_scale: scale }
  cuts = Cuts.new([cut(:fault, [(20, 70), (30, 99)]), cut(:fault, [(90, 70), (80, 99)])])
  (legend, without) =
    (draw(200, 99, layers, style, cuts).legend, draw(200, 99, layers, style).legend)
  [shale, fault] = legend.entries else panic("two rows")
  expect shale == without.entries[0]
  expect fault.name == "Fault" and fault.layers.is_empty() and fault.letters is none
  expect fault.swatch == speckled(shale.swatch.width, 3 * scale, 255, 0)

  (picture, top) = (legend.picture, without.picture.height)
  expect excerpt(picture, Rect { x: 0, y: 0, width: picture.width, height: top }) == without.picture
  last = excerpt(picture, Rect { x: 0, y: top, width: picture.width, height: picture.height - top })
  expect shows(last, fault.swatch) and shows(last, lettered("Fault", scale))
}

test "only a fault that has ink in the section gets a row, even if there are no layers" {
  (kind, x) = (each(CutKind.all), each(-3..13))
  drawing = draw(9, 9, [], cuts: Cuts.new([cut(kind, [(x, -5), (x, 50)])]))
  is_shown = kind is :fault and drawing.section.ink_count() > 0
  expect drawing.legend.entries.size == Int(is_shown)
  expect (drawing.legend.picture.ink_count() > 0) == is_shown
}

fn legend_for(name: Str) -> Legend {
  draw(60, 60, [made_of(name, box(0, 0, 60, 60), Symbol.sand())]).legend
}

test "names that differ by an accent look different, and a dash is a hyphen" {
  expect Set.of(["Löss", "Läss", "Loss"].map(name => legend_for(name).picture.to_art())).size == 3
  expect legend_for("Löss").picture == legend_for("LÖSS").picture
  expect legend_for("Sand 2–6 mm, 30°").picture == legend_for("Sand 2-6 mm, 30°").picture
}

test "ordinary names have no mark for a missing character" {
  name = each("Löss", "Läss", "LÖSS", "Sand 2–6 mm, 30°", "Argile à silex", "Clay [BH1]")
  picture = legend_for(name).picture
  expect shows(picture, lettered(name, 1)) and not shows(picture, lettered("Г", 1))
}

test "a name in Cyrillic is a mark for each letter, and its entry has it as it was given" {
  legend = legend_for("Глина")
  mark = lettered("Г", 1)
  expect shows(legend.picture, side_by_side(List.filled(5, mark), 1))
  expect legend.entries[0].name == "Глина"
}

// Returns where a swatch is, at or below `top`.
fn find_swatch(picture: Bitmap, sample: Bitmap, top: Int) -> Rect? {
  for y in top..picture.height {
    for x in 0..picture.width {
      area = Rect { x, y, width: sample.width, height: sample.height }
      if picture.holds(sample, x, y) and excerpt(picture, area) == sample { return area }
    }
  }

  none
}

test "each row of the legend shows its own layers' letters, pattern, name and symbols" (
  seed: Int,
  gap: UpToThree,
  line_width: UpToThree,
  text_scale: UpToThree,
) {
  set_time_limit(120s)
  (layers, style) = (random_mosaic(seed)[..8], Style { gap, line_width, text_scale })
  drawing = draw(mosaic_width, mosaic_height, layers, style)
  picture = drawing.legend.picture
  var top = 0
  for Entry { layers: listed, letters, swatch: sample, .. } in drawing.legend.entries {
    expect (letters is not none) == drawing.callouts.any(callout => listed.has(callout.layer))
    Layer { name, mix, spacing, .. } = layers[listed[listed.size - 1]]
    level = Layer { name, mix, spacing, outline: box(0, 0, sample.width, sample.height) }
    expect sample == draw(sample.width, sample.height, [level], style).section

    area = find_swatch(picture, sample, top) else panic("the rows are in order")
    top = area.bottom()
    left = excerpt(picture, Rect { ..area, x: 0, width: area.x })
    expect if letters is some(text) {
      shows(left, tag(text, text_scale))
    } else {
      left.ink_count() == 0
    }

    right = excerpt(picture, Rect { ..area, x: area.right(), width: picture.width - area.right() })
    expect shows(right, lettered(name, text_scale))
    for Portion { symbol, share } in mix {
      expect share == 0
        or shows(right, symbol.shape) and shows(right, lettered(symbol.name, text_scale))
    }
  }

  expect top == picture.height
}
