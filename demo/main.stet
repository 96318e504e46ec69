// Draws a river terrace on folded and faulted ground, and prints it with its legend as a PBM
// picture.

import pebbles { Bitmap, Cut, Cuts, Layer, Point, Portion, Symbol }

const width = 900
const height = 480

// Each of these gives a boundary's depth, some way along the section.
fn surface(x: F64) -> F64 { 50.0 + 14.0 * (x / 150.0).sin() + x / 40.0 }
fn topsoil_base(x: F64) -> F64 { surface(x) + 6.0 }
fn terrace_base(x: F64) -> F64 { 105.0 + 65.0 * (-((x - 560.0) / 190.0).powi(2)).exp() }

fn sand_base(x: F64) -> F64 {
  215.0 + 26.0 * (x / 95.0).sin() + 2.4 * (x - 760.0).clamp(0.0, 10.0)
}

fn clay_base(x: F64) -> F64 { 325.0 + 42.0 * (x / 95.0 + 0.3).sin() }
fn seam_base(x: F64) -> F64 { clay_base(x) + 7.0 }

// The fault runs along the step in the base of the sand, and dies out in the clay.
fn fault(x: F64) -> F64 {
  sand_base(760.0) + (sand_base(770.0) - sand_base(760.0)) * (x - 760.0) / 10.0
}

fn along(left: Int, right: Int, depth: fn(F64) -> F64) -> List<Point> {
  var points = List<Point>()
  for x in left..=right by 5 { points.push(Point { x: F64(x), y: depth(F64(x)) }) }
  points
}

// Returns the outline of what's between two boundaries, from one x to another.
fn between(left: Int, right: Int, top: fn(F64) -> F64, base: fn(F64) -> F64) -> List<Point> {
  along(left, right, top) + along(left, right, base).reversed()
}

fn lens(left: Int, right: Int, thickness: F64, middle: pure fn(F64) -> F64) -> List<Point> {
  span = F64(right - left)
  between(
    left,
    right,
    x => middle(x) - 2.0 * thickness * (x - F64(left)) * (F64(right) - x) / (span * span),
    x => middle(x) + 2.0 * thickness * (x - F64(left)) * (F64(right) - x) / (span * span),
  )
}

fn parts(symbol: Symbol, share: u32) -> Portion { Portion { symbol, share } }

fn main() {
  roots = Symbol.new("Roots", Bitmap.from_art("#..#..#\n.#.#.#.\n..###..\n...#..."))
  peat = Symbol.new("Peat", Bitmap.from_art("..#.#..\n..#.#..\n#######"), :aligned)
  (gravel, sand, silt, clay) = (Symbol.gravel(), Symbol.sand(), Symbol.silt(), Symbol.clay())

  gravel_lens = lens(330, 600, 36.0, x => (sand_base(x) + clay_base(x)) / 2.0)
  peat_lens = lens(110, 240, 6.0, x => 165.0 + x / 20.0)
  layers: List<Layer> = [
    Layer {
      name: "Topsoil",
      outline: between(0, width, surface, topsoil_base),
      mix: [parts(roots, 1)],
    },
    Layer {
      name: "Terrace gravel",
      outline: between(0, width, topsoil_base, terrace_base),
      mix: [parts(gravel, 40), parts(sand, 60)],
      spacing: 6,
    },
    Layer {
      name: "Silty sand",
      outline: between(0, width, terrace_base, sand_base),
      holes: [peat_lens],
      mix: [parts(sand, 85), parts(silt, 15)],
    },
    Layer { name: "Peat", outline: peat_lens, mix: [parts(peat, 1)] }.with_code("PT1"),
    Layer {
      name: "Sandy clay",
      outline: between(0, width, sand_base, clay_base),
      holes: [gravel_lens],
      mix: [parts(clay, 70), parts(sand, 30)],
    },
    Layer { name: "Gravel lens", outline: gravel_lens, mix: [parts(gravel, 1)], spacing: 4 },
    Layer {
      name: "Pebble bed",
      outline: between(0, width, clay_base, seam_base),
      mix: [parts(gravel, 1)],
    },
    Layer {
      name: "Shale",
      outline: between(0, width, seam_base, _ => F64(height)),
      mix: [parts(Symbol.shale(), 1)],
    },
  ]

  cuts = Cuts.new([
    Cut { kind: :erosion, points: along(0, width, surface) },
    Cut { kind: :erosion, points: along(0, width, terrace_base) },
    Cut { kind: :fault, points: along(717, 797, fault) },
    Cut { kind: :limit, points: along(0, width, _ => F64(height)) },
  ])

  drawing = pebbles.draw(width, height, layers, cuts: cuts)
  (section, legend) = (drawing.section, drawing.legend.picture)

  margin = 20
  var page = Bitmap.new(
    section.width + legend.width + 3 * margin,
    max(section.height, legend.height) + 2 * margin,
  )
  page.paint(section, margin, margin)
  page.paint(legend, section.width + 2 * margin, page.height - margin - legend.height)
  Stdout.write(page.to_pbm())
}
