// Sections for tests to draw.

import random
import ./cuts { Cut, CutKind, Cuts }
import ./ground { Mark }
import ./layer { Layer, Portion }
import ./pebbles { Drawing, Problem }
import ./pictures { plotted, speckled }
import ./plain { between, box, ring }
import ./region { Point }
import ./style { Style }
import ./symbol { Symbol }

// All that `draw` is given.
pub data Scene { width: Int, height: Int, layers: List<Layer>, style: Style, cuts: List<Cut> }

pub fn Scene.new(
  width: Int,
  height: Int,
  layers: [Layer],
  style: Style = Style {},
  cuts: List<Cut> = [],
) -> Scene {
  Scene { width, height, layers, style, cuts }
}

pub fn Scene.draw(self) -> Drawing fails Problem {
  cuts = Cuts.new(@cuts) catch _ { panic("a scene's cuts are good") }
  pebbles.draw(@width, @height, @layers, @style, cuts)
}

// If `is_on_its_side`, this swaps x and y everywhere, and so makes a level layer an upright one.
pub fn Scene.turned(self, is_on_its_side: Bool) -> Scene {
  if not is_on_its_side { return copy self }
  layers = @layers.map(layer => Layer {
    ..layer,
    outline: transposed(layer.outline),
    holes: layer.holes.map(hole => transposed(hole)),
    is_upright: not layer.is_upright,
  })

  cuts = @cuts.map(line => Cut { ..line, points: transposed(line.points) })
  Scene { width: @height, height: @width, layers, style: @style, cuts }
}

fn transposed(points: [Point]) -> List<Point> { points.map(point => point.transposed()) }

// Returns where a mark of a turned scene would be, and at what dip, if it hadn't been turned.
pub fn turned_back(mark: Mark, is_on_its_side: Bool) -> (Int, Int, Int) {
  Mark { x, y, pose } = mark
  if is_on_its_side { (y, x, 90 - pose.degrees) } else { (x, y, pose.degrees) }
}

pub fn made_of(name: Str, outline: [Point], symbol: Symbol) -> Layer {
  Layer { name, outline, mix: [Portion { symbol }] }
}

pub fn cut(kind: CutKind, points: [(Int, Int)]) -> Cut { Cut { kind, points: ring(points) } }

pub fn magnified(symbol: Symbol, scale: Int) -> Symbol {
  Symbol { name, shape, kind } = symbol
  larger =
    plotted(shape.width * scale, shape.height * scale, (x, y) => shape.get(x / scale, y / scale))
  Symbol.new(name, larger, kind) catch _ { panic("it has ink") }
}

// Returns a log of gravel beds, with a boundary at each depth, and everything `scale` times as
// large.
pub fn borehole(width: Int, depths: [Int], scale: Int = 1) -> List<Layer> {
  gravel = magnified(Symbol.gravel(), scale)
  List.filled_by(depths.size - 1, at => {
    outline = box(0, depths[at] * scale, width * scale, depths[at + 1] * scale)
    Layer { ..made_of("Bed {at}", outline, gravel), spacing: 8 * scale }
  })
}

// Returns the layers with each of their points moved.
pub fn warped(layers: [Layer], move: fn(Point) -> Point) -> List<Layer> {
  layers.map(layer => Layer { ..layer, outline: layer.outline.map(point => move(point)) })
}

pub fn style_at(scale: Int) -> Style {
  Style { gap: 2 * scale, line_width: scale, text_scale: scale }
}

// Returns the boundaries of 8 to 16 beds, of which a few, most or all are thin.
pub fn random_depths(edit rng: random.Rng) -> List<Int> {
  var depths: List<Int> = [0], depth = 0
  thin_share = 0.3 + rng.float()
  for _ in 0..8 + rng.below(9) {
    depth += if rng.chance(thin_share) { 4 + rng.below(6) } else { 10 + rng.below(40) }
    depths.push(depth)
  }

  depths
}

// Returns a log of any width, with this much blank paper beside it and below it.
pub fn random_log(edit rng: random.Rng, scale: Int, paper: Int) -> Scene {
  (width, depths) = (30 + rng.below(60), random_depths(edit rng))
  (layers, height) = (borehole(width, depths, scale), depths[depths.size - 1])
  Scene(width * scale + paper, height * scale + paper, layers, style_at(scale))
}

// Returns a log that's 60 wide, with a run of thin beds between two thick ones.
pub fn thin_beds(thickness: Int, count: Int) -> Scene {
  height = 80 + count * thickness
  depths = [0] + List.filled_by(count + 1, at => 40 + at * thickness) + [height]
  Scene(60, height, borehole(60, depths))
}

pub const scene_width = 160
pub const scene_height = 120

// Returns a stack of folded layers. Some are thin or pinch out, and some run off the section.
pub fn random_layers(seed: Int) -> List<Layer> {
  var rng = random.new(seed), layers = List<Layer>()
  (step, fold, phase) = (4 << rng.below(4), rng.float() * 30.0, rng.float() * 6.0)
  var left = rng.float() * 30.0 - 10.0, right = rng.float() * 30.0 - 10.0
  for at in 0..1 + rng.below(5) {
    (next_left, next_right) =
      (left + random_thickness(edit rng), right + random_thickness(edit rng))
    outline = between(
      scene_width,
      step,
      x => left + (right - left) * x / 160.0 + fold * (x / 30.0 + phase).sin(),
      x => next_left + (next_right - next_left) * x / 160.0 + fold * (x / 30.0 + phase).sin(),
    )

    layers.push(Layer {
      name: "Bed {at}",
      outline,
      mix: random_mix(edit rng),
      spacing: 1 + rng.below(10),
      seed: at,
    })

    (left, right) = (next_left, next_right)
  }

  layers
}

pub const mosaic_width = 400
pub const mosaic_height = 300

// Returns 17 to 50 layers in any order, which is more than one batch. They're faulted blocks, some
// of them thin or upright, and some with a lens. Their names and mixes are often the same.
pub fn random_mosaic(seed: Int) -> List<Layer> {
  var rng = random.new(seed), layers = List<Layer>()
  (columns, count) = (2 + rng.below(4), 17 + rng.below(33))
  (dip, hade) = (rng.float() * 0.6 - 0.3, rng.float() * 0.6 - 0.3)
  mixes = List.filled_by(4, _ => random_mix(edit rng))
  width = mosaic_width / columns
  var depths = List.filled(columns, 0)
  while layers.size < count {
    column = depths.find_min_by(depth => depth) else panic("there are columns")
    (left, top) = (column * width, depths[column])
    depths[column] += if rng.chance(0.2) { 3 + rng.below(8) } else { 20 + rng.below(60) }
    outline = box(left, top, left + width, depths[column])
    lens = box(left + 10, top + 15, left + 20 + rng.below(50), top + 19 + rng.below(20))
    holes = if depths[column] - top > 50 and rng.chance(0.5) { [lens] } else { List<List<Point>>() }
    for at, ring in [outline] + holes {
      layers.push(Layer {
        name: "Unit {rng.below(6)}",
        outline: sheared(ring, dip, hade),
        holes: if at == 0 { holes.map(hole => sheared(hole, dip, hade)) } else { [] },
        mix: if rng.chance(0.7) { mixes[rng.below(4)] } else { random_mix(edit rng) },
        spacing: 4 << rng.below(2),
        is_upright: rng.chance(0.2),
        seed: rng.below(3),
      })
    }
  }

  rng.shuffle(edit layers)
  layers
}

fn sheared(ring: [Point], dip: F64, hade: F64) -> List<Point> {
  ring.map(point => Point { x: point.x + point.y * hade, y: point.y + point.x * dip })
}

fn random_thickness(edit rng: random.Rng) -> F64 {
  match rng.below(5) {
    0 => 0.0
    1 => rng.float() * 12.0
    else => rng.float() * 70.0
  }
}

pub fn random_mix(edit rng: random.Rng) -> List<Portion> {
  List.filled_by(1 + rng.below(3), at => {
    Portion { symbol: random_symbol(edit rng), share: u32(rng.below(10) + Int(at == 0)) }
  })
}

fn random_symbol(edit rng: random.Rng) -> Symbol {
  match rng.below(6) {
    0 => Symbol.gravel()
    1 => Symbol.sand()
    2 => Symbol.clay()
    3 => Symbol.shale()
    else => {
      var shape = speckled(1 + rng.below(9), 1 + rng.below(6), 120, rng.below(1000))
      shape.set(0, 0)
      Symbol.new("Fleck", shape, if rng.chance(0.5) { :aligned } else { :scattered })
    }
  }
}

// Returns one or two layers around a section of 100 by 100. Two will often overlap.
pub fn tangled_layers(seed: Int) -> List<Layer> {
  var rng = random.new(seed)
  List.filled_by(1 + rng.below(2), _ => Layer {
    name: "Odd",
    outline: odd_ring(edit rng),
    holes: List.filled_by(rng.below(3), _ => odd_ring(edit rng)),
    mix: random_mix(edit rng),
    is_upright: rng.chance(0.5),
  })
}

// Most points are near the section, often on a pixel's edge or center, and a few are far away.
fn odd_ring(edit rng: random.Rng) -> List<Point> {
  List.filled_by(3 + rng.below(6), _ => Point {
    x: odd_position(edit rng),
    y: odd_position(edit rng),
  })
}

fn odd_position(edit rng: random.Rng) -> F64 {
  match rng.below(20) {
    0 => (rng.float() - 0.5) * 2e12
    1 => rng.float() * 1e-300
    2..=9 => F64(rng.below(5) * 25) + F64(rng.below(2)) / 2.0
    else => rng.float() * 140.0 - 20.0
  }
}

// Returns one to four cuts. Some follow part of a layer's outline, exactly or nearly, and the rest
// go anywhere.
pub fn random_cuts(layers: [Layer], edit rng: random.Rng) -> List<Cut> {
  List.filled_by(1 + rng.below(4), _ => {
    outline = layers[rng.below(layers.size)].outline
    (dx, dy) = if rng.chance(0.5) {
      (0.0, 0.0)
    } else {
      (rng.float() - 0.5, rng.float() * 4.0 - 2.0)
    }

    var points = if rng.chance(0.3) {
      outline[rng.below(outline.size)..].first_items(2 + rng.below(30))
        .map(point => Point { x: point.x + dx, y: point.y + dy })
    } else {
      copy odd_ring(edit rng).first_items(2 + rng.below(2))
    }

    if points.all(point => point == points[0]) { points.push(Point { x: 170.0, y: 61.3 }) }
    Cut { kind: CutKind.all[rng.below(3)], points }
  })
}

// Gives about half of the layers a code of any length. Many look like letters, and some layers that
// are alike have the same one. No others read the same, since they'd be refused.
pub fn with_random_codes(layers: [Layer], edit rng: random.Rng) -> List<Layer> {
  var coded = List<Layer>()
  for layer in layers {
    characters = List.filled_by(1 + rng.below(4), _ => Char("AaBbCW07"[rng.below(8)]))
    code = characters.map(character => "{character}").join("")
    is_taken = coded.any(other => other.code?.text.upper_ascii() == some(code.upper_ascii()))
    twin = coded.find_where(other => {
      (other.name, other.mix, other.spacing) == (layer.name, layer.mix, layer.spacing)
    })

    coded.push(
      if twin is some(at) and rng.chance(0.5) {
        Layer { ..layer, code: coded[at].code }
      } else if is_taken or rng.chance(0.5) {
        copy layer
      } else {
        layer.with_code(code)
      }
    )
  }

  coded
}
