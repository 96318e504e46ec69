import ./drafting { marks_of }
import ./layer { Layer }
import ./pebbles { draw }
import ./plain { box, ring }
import ./reading { flaws_in }
import ./region { Point }
import ./scenes { made_of }
import ./symbol { Symbol }

// Returns gravel, and a dyke of silt that cuts it.
fn cut_by_dyke(outline: [Point]) -> List<Layer> {
  dyke = box(190, 0, 220, 200)
  [
    Layer { ..made_of("Gravel", outline, Symbol.gravel()), holes: [dyke] },
    made_of("Dyke", dyke, Symbol.silt()),
  ]
}

// It's thick at the left, and thin from x = 190.
fn wedge(width: Int) -> List<Point> {
  ring([(0, 40), (190, 100), (width, 100), (width, 106), (0, 106)])
}

test "the thin piece that a dyke cuts off a thick layer gets a callout" {
  layers = cut_by_dyke(wedge(400))
  drawing = draw(400, 200, layers)
  expect marks_of(drawing.fills[0])[0].size == 26
  expect drawing.callouts.map(callout => (callout.letters, callout.x > 220)) == [("A", true)]
  expect drawing.legend.entries.map(entry => entry.letters else "-") == ["A", "-"]
  expect flaws_in(400, 200, layers) == []
}

test "a thin arm stays blank while it's joined to the thick part of its layer" {
  drawing = draw(400, 200, [made_of("Gravel", wedge(400), Symbol.gravel())])
  expect marks_of(drawing.fills[0])[0].size == 27 and drawing.callouts.is_empty()
}

test "each half of a seam that a dyke cuts gets a callout" {
  layers = cut_by_dyke(box(0, 100, 400, 106))
  drawing = draw(400, 200, layers)
  expect drawing.callouts.map(callout => callout.letters) == ["A", "A"]
  expect drawing.callouts[0].x < 190 and drawing.callouts[1].x > 220
  expect drawing.legend.entries.map(entry => entry.name) == ["Gravel", "Dyke"]
  expect flaws_in(400, 200, layers) == []
}

test "a layer that pinches out gets a callout where it comes back" {
  outline = ring([(0, 40), (150, 106), (250, 106), (280, 100), (400, 100), (400, 106), (0, 106)])
  layers = [made_of("Gravel", outline, Symbol.gravel())]
  drawing = draw(400, 200, layers)
  expect marks_of(drawing.fills[0])[0].size == 19
  expect drawing.callouts.map(callout => (callout.letters, callout.x > 250)) == [("A", true)]
  expect flaws_in(400, 200, layers) == []
}

test "a cut-off piece that's smaller than a tag gets no callout" {
  drawing = draw(240, 200, cut_by_dyke(wedge(240)))
  expect marks_of(drawing.fills[0])[0].size == 23 and drawing.callouts.is_empty()
}
