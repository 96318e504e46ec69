// Chooses which pieces of a layer get a callout. Only the layer itself and the style have a say.

import ./bitmap { Bitmap }
import ./layer { Pattern }
import ./lettering { tag }
import ./pieces { Piece, pieces_in }
import ./region { Region }
import ./spread { spread }
import ./style { Style }

// What a layer's callouts point at. There's one for each of some pieces that have no symbol, or
// else just one, on the layer's line.
pub type Labels = in_pieces(List<Piece>) | on_line

internal spec fn Labels.pieces(self) -> List<Piece> {
  if self is :in_pieces(pieces) { pieces } else { [] }
}

// Says that a layer with no symbols has a callout, and that only such a layer has one on its line.
internal spec fn Labels.suit(self, pattern: Pattern?) -> Bool {
  match self {
    :in_pieces(pieces) => pattern is not none or pieces.size > 0
    :on_line => pattern is none
  }
}

// The pixels in a tag of one letter, at a text scale of 1.
const tag_area: Int = tag("A", 1).width * tag("A", 1).height

// Each piece that has no symbol gets a callout, if it's at least as large as a tag. If that would
// leave the layer with neither, a smaller piece gets one, or failing that its line does.
pub fn Labels.of(region: Region, pattern: Pattern?, style: Style) -> Labels {
  claim result.suit(pattern)
  claim every piece in result.pieces() { piece.pixels.is_in(region.inside) }

  var pieces = pieces_in(region.inside)
  least = tag_area * style.text_scale * style.text_scale
  if pattern is some(drawn) {
    pieces.retain(piece => piece.pixels.size() >= least and not piece.pixels.has_any(drawn.ink))
    return :in_pieces(pieces)
  }

  if pieces.any(piece => piece.pixels.size() >= least) {
    pieces.retain(piece => piece.pixels.size() >= least)
    return :in_pieces(pieces)
  }

  largest = pieces.map(piece => piece.pixels.size()).max() else return :on_line
  if is_mostly_line(region, style) { return :on_line }

  // Any of the larger ones will do. A dipping bed may have one at each step of its lines, so the
  // choice goes by where the layer is, which keeps the dots of a stack of such beds apart.
  pieces.retain(piece => 4 * piece.pixels.size() >= 3 * largest)
  :in_pieces([pieces[spread(region.window.y + region.window.right(), pieces.size)]])
}

// A dot on a line could mean the layer on either side, but some layers are little else.
fn is_mostly_line(region: Region, style: Style) -> Bool {
  (open, ends) = (length_of(region.inside), 2 * style.dot_inset())
  open <= ends and length_of(region.boundary) > open + ends
}

fn length_of(shape: Bitmap) -> Int { max(shape.inked_columns().size, shape.inked_rows().size) }
