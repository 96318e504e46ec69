# Notes

## Rules that must always hold
1. Every symbol is whole, and lies inside its own layer.
2. No symbol touches another symbol, a boundary or a callout, or comes within the gap of a cut.
3. A layer's count of each symbol is within one of the proportion that I asked for.
4. Nothing is just left blank. A layer that's too thin for its symbols gets a lettered callout, and
   every piece of a layer that's as large as a tag of one letter has a symbol or a callout's dot in
   it.
5. Where a layer's symbols are, and which of its pieces get a callout, however small they are,
   depend on no code, no callout and no other layer. So they stay as they were when I edit, add,
   remove or reorder the other layers, or give, change or remove a code.
6. Adding, moving or removing a cut never moves symbols in a layer that's over a line width from
   its ink. The order of the cuts, and the direction of each, change nothing.
7. Unless a layer has its own dip, its bedding marks follow its top and its base, except where those
   are cuts. Where all that steers a piece has one dip, its marks lie straight at that dip, to the
   nearest 3 degrees, however the cuts run.
8. The legend shows every layer that's in the picture, with the same symbols and letters, and no two
   of its rows have tags that read the same. It ends with a row for faults if any is in view.
9. A callout of a layer that has a code shows that code, whole, and nothing else.
10. From the picture alone, I can follow each tag's leader to one dot, in the layer that the tag
    names. A leader may cross a line or another leader, but doesn't run along either, or touch
    another callout's tag or dot. The exception is the limit on crowding in README.md.
11. Every callout's dot stands out from the lines and cuts, and at least half of its leader shows,
    or else I'm told that the callout is hidden.

## Other rules
- Overlapping layers are refused, since one would clip or move the other's symbols. That's so even
  where a cut's line would hide the overlap.
- A layer is too thin if one of its symbols fits nowhere in it, or by itself fits under a quarter as
  often as the layer's area calls for, as in a seam with one bulge.
- Proportions are by count, and not by area.
- A section is at most 2^24 pixels each way, a coordinate is within 1e12 of 0, and a spacing or a
  number in the style is from 1 to 1,024.
- An outline that crosses itself is filled by the even-odd rule.
- A hole may reach outside its layer, or into another hole. Its line is only drawn beside the layer,
  or where it runs along the outline.
- Neighbors may overlap by a sliver, as when only one has a vertex on their common boundary. Layers
  are refused once one reaches more than a pixel past the other's line, and more than a pixel short
  of its far line. So two that are each under the line width and 3 pixels thick may cross, or be the
  same bed twice, and each gets its callouts.
- A symbol stays a pixel further from its layer's line, and from the section's edge, than the gap.
- Nothing is drawn in a symbol's hollows, which have its ink on both sides, or above and below.
- A symbol whose share is 0 is left out of the layer and the legend, and needn't fit.
- Symbols cover at most about half of a layer, counting their gaps, however small the spacing.
- If one symbol runs out of room, the layer gets fewer of them all, to keep the proportions.
- A layer that's too thin has no symbols at all. One that pinches out is just blank at its tip.
- A mark's dip goes evenly from that of the boundary above it to that of the one below, holes
  included, by way of level. Vertical ends are ignored, but a sloping end or dyke steers marks
  unless a cut runs along it. With `is_upright`, the boundaries to the left and right are used
  instead, and it goes by way of vertical.
- Marks look up and down in columns of 4 pixels. One that nothing steers takes the dip at the
  nearest depth in the nearest steered column of its piece, which is the left one if two are as
  near.
- A boundary that runs along an erosion surface steers at the surface's dip. One that only meets it
  at an angle keeps its own, however many vertices it has, so a level bed stays level over the lip
  of a channel. It's at an angle if it goes on straight, to within half a line width, until it has
  drawn over a line width away.
- An erosion surface runs along a fault or a limit wherever it's within a line width of one. A
  boundary beside it still steers if it's further than that from them.
- An edge of under 12 pixels, such as a step in a traced boundary or erosion surface, takes its dip
  from up to 12 pixels on each side too, but not from along a cut or beyond one.
- A cut is in view if any of its ink is in the section, even if its middle is just outside. It isn't
  drawn in the space that's added for callouts.
- A cut's line counts as a line of each layer that it passes through, for symbols, pieces, dots and
  leaders. No tag touches it.
- Marks turn in steps of 3 degrees, and their ends bend by at most 45 degrees.
- A callout's tag goes in blank space, and the section grows to the right or downward if that makes
  a clearer callout.
- Among the layers, a leader is level or upright, and only bends if it has no straight way out of
  which half shows. To the right of the layers and below them, tags are lined up, and leaders slant
  to reach them. Those below are all spaced for the widest of them, so one long code spreads them.
- A callout would sooner be hidden than crowded. A leader isn't lengthened to make half of it show,
  nor bent for that once most of it has been hidden. What's under another tag counts as hidden.
- A leader has at least a pixel of blank on each side, except at its dot and at a crossing. A
  crossing lasts at most three widths of the line that's crossed and two pixels, so it's at about 30
  degrees or more. A leader and its dot don't touch a fault that's within 27 degrees of the way that
  it goes, however briefly.
- A piece that's left without a symbol by chance, as with a wide spacing, gets a callout too.
- A layer with no symbols and only pieces smaller than a tag has its callout in one of the larger
  ones. If it's all but solid line, the dot is on that. It keeps to one stretch between the faults,
  unless it only stands out in another.
- A dot's middle is between its layer's lines, unless the layer has no piece as large as a tag, and
  hardly a dot's length of room. It's always drawn, though the dot's edge is cut away where it's
  within the gap of a symbol.
- One pixel of its own is enough for a dot to stand out. It doesn't leave its piece to do so, even
  if a neighbor's line has strayed over all of that piece.
- To stand out, a dot may go to a bed's end if the section has blank paper beside that, or reach
  below the section from its lowest bed. It isn't pushed past a bed's end at the section's edge.
- Callouts can move when any layer or its code is edited, and the letters of those with no code can
  change. That's so even for a layer that has no callout, or is out of view.
- Layers with the same name, mix and spacing share a row of the legend and its letters, if they have
  the same code or none has one. Rows are in the order of the layers.
- Letters run from A to Z and then from AA, in the order of the layers that have callouts and no
  code.
- A layer that's outside the section, or only touches its edge, has no line or callout, and isn't in
  the legend.
- A line of the legend that has accents is taller, by 3 pixels each way times the text scale.
