// Gives a short edge of a line the dip of those around it too, as far as the nearest cut.

import ./region { Point }
import ./rings { RingEdge, Way }
import ./segment { Segment }

// Edges that are shorter than this are mostly noise from tracing, so their dips are averaged.
pub const smoothing_length = 12.0

// A long edge that's steeper than this is taken for an end or a fault, and isn't averaged with the
// short ones beside it.
const steepest_smoothed = 65.0

// A vertex that's within this many pixels of a line is only off it by rounding.
const in_line = 1e-9

// Leaves out each vertex that's in line with those on either side. Otherwise a straight surface
// with short edges would be averaged with where it turns away from the layer.
pub fn bends_of(line: [Point]) -> List<Point> {
  var bends: List<Point> = [line[0]]
  for at in 1..line.size - 1 {
    shortcut = Segment { from: bends[bends.size - 1], to: line[at + 1] }
    if not shortcut.is_within(in_line, Segment.at(line[at])) { bends.push(line[at]) }
  }

  bends + [line[line.size - 1]]
}

// Returns the line that gives an edge its dip at one point. The edge isn't vertical. A short one is
// averaged with those beside it, but only up to a cut.
pub fn chord_of(edge: RingEdge, here: Point, meets_cut: fn(Segment) -> Bool) -> Segment {
  var chord = edge.segment
  if chord.length() >= smoothing_length { return chord }
  if not meets_cut(Segment { ..chord, to: here }) {
    chord.from = smoothed_end(edge, :backward, meets_cut)
  }

  if not meets_cut(Segment { ..chord, from: here }) {
    chord.to = smoothed_end(edge, :forward, meets_cut)
  }

  chord
}

// Goes a short way on from an edge, and returns the last point that got further in x. It stops
// where the ring turns back, so that it doesn't go around the end of a thin layer.
fn smoothed_end(edge: RingEdge, way: Way, meets_cut: fn(Segment) -> Bool) -> Point {
  heading = edge.run(way).sign()
  var reached = edge.end(way), length = 0.0
  edge.follow(way, step => {
    (span, progress) = (step.length(), step.run() * heading)

    // A step between two long edges has no vertex within reach to be averaged with.
    if span >= smoothing_length and progress > 0.0 and step.dip().abs() <= steepest_smoothed {
      part = step.shortened((smoothing_length - length) / span)
      if not meets_cut(part) { reached = part.to }
      return false
    }

    length += span
    if length > smoothing_length or progress < 0.0 or meets_cut(step) { return false }
    if progress > 0.0 { reached = step.to }
    true
  })

  reached
}
