// The usual symbols, at a size that suits a screen.

part of symbol

// An oval.
pub fn Symbol.gravel() -> Symbol {
  art = """
    ...#####...
    .##.....##.
    #.........#
    #.........#
    #.........#
    .##.....##.
    ...#####...
    """
  from_art("Gravel", art, :scattered)
}

// A dot.
pub fn Symbol.sand() -> Symbol { from_art("Sand", "##\n##", :scattered) }

// A cross.
pub fn Symbol.silt() -> Symbol {
  from_art("Silt", "#...#\n.#.#.\n..#..\n.#.#.\n#...#", :scattered)
}

// A dash along the bedding.
pub fn Symbol.clay() -> Symbol { from_art("Clay", "#".repeat(13), :aligned) }

// A stroke that's long enough to curve around a fold.
pub fn Symbol.shale() -> Symbol { from_art("Shale", "#".repeat(41), :aligned) }

fn from_art(name: Str, art: Str, kind: Kind) -> Symbol {
  Symbol.new(name, Bitmap.from_art(art), kind) catch _ { panic("the stock art is well formed") }
}
