# Notes

## Open questions
- **What if two layers overlap?** The spec doesn't say. Letting one cover the other would clip or
  move the other's symbols, so the section is refused. A lens goes in a hole in the layer around it.
- **How thin is too thin?** Here, a layer is too thin if one of its symbols fits nowhere in it, or
  by itself fits under a quarter as often as the layer's area calls for, as in a seam with one bulge.
- **Are proportions by number or by area?** By number, since the spec speaks of symbol counts.

## Rules that must always hold
1. Every symbol is whole, and lies inside its own layer.
2. No symbol touches another symbol, a boundary or a callout.
3. A layer's count of each symbol is within one of the proportion that I asked for.
4. A layer that's too thin for its symbols gets a lettered callout, and is never just left blank.
5. When I edit, add, remove or reorder a layer, the symbols in the others stay where they were.
6. Bedding marks follow the top and the base of their layer.
7. The legend shows every layer that's in the picture, with the same symbols and letters.
