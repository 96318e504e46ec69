# Notes

## Rules that must always hold
1. Every symbol is whole, and lies inside its own layer.
2. No symbol touches another symbol, a boundary or a callout, or comes within the gap of a cut.
3. A layer's count of each symbol is within one of the proportion that I asked for.
4. Nothing is just left blank. A layer that's too thin for its symbols gets a lettered callout, and
   every piece of a layer that's as large as a tag of one letter has a symbol or a callout's dot in
   it.
5. Where a layer's symbols are, and which of its pieces get a callout, however small they are,
   depend on no code, no callout and no other layer. So they stay as they were when I edit, add,
   remove or reorder the other layers, or give, change or remove a code.
6. Adding, moving or removing a cut never moves symbols in a layer that's over a line width from
   its ink. The order of the cuts, and the direction of each, change nothing.
7. Unless a layer has its own dip, its bedding marks follow its top and its base, except where those
   are cuts. Where all that steers a piece has one dip, its marks lie straight at that dip, to the
   nearest 3 degrees, however the cuts run. The exception is the limit in README.md on an end
   that's almost vertical.
8. The legend shows every layer that's in the picture, with the same symbols and letters, and no two
   of its rows have tags that read the same. It ends with a row for faults if any is in view.
9. A callout of a layer that has a code shows that code, whole, and nothing else.
10. From the picture alone, I can follow each tag's leader to one dot, in the layer that the tag
    names. A leader may cross a line or another leader, but doesn't run along either, or touch
    another callout's tag or dot. The exception is the limit on crowding in README.md.
11. Every callout's dot stands out from the lines and cuts, and at least half of its leader shows,
    or else I'm told that the callout is hidden.

## Other rules

### Layers and cuts
- A section is at most 2^24 pixels each way, a coordinate is within 1e12 of 0, and a spacing or a
  number in the style is from 1 to 1,024.
- A bad layer is reported before a clash of codes, and that before an overlap. `Cuts.new` gives a
  bad cut's position, and `with_dip` and `with_code` give the layer's name.
- Neighbors may overlap by a sliver, as when only one has a vertex on their common boundary. Layers
  are refused once one reaches more than a pixel past the other's line, and more than a pixel short
  of its far line, even where a cut's line would hide that. So two that are each under the line
  width and 3 pixels thick may cross, or be the same bed twice, and each gets its callouts.
- An outline that crosses itself is filled by the even-odd rule.
- A hole may reach into another hole. Its line is only drawn beside the layer, or where it runs
  along the outline, but see the limits on holes in README.md.
- Moving a hole or a shared boundary edits each layer that has it, and rearranges their symbols.
- A layer that's outside the section, or only touches its edge, has no line or callout, and isn't in
  the legend.
- A cut is in view if any of its ink is in the section, even if its middle is just outside. It isn't
  drawn in the space that's added for callouts.
- A cut's line counts as a line of each layer that it passes through, for symbols, pieces, dots and
  leaders. No tag touches it.

### Symbols
- Proportions are by count and not by area, and hold for a layer as a whole. If one symbol runs out
  of room, the layer gets fewer of them all.
- A symbol whose share is 0 is left out of the layer and the legend, and needn't fit.
- A layer is too thin if one of its symbols fits nowhere in it, or by itself fits under a quarter as
  often as the layer's area calls for, as in a seam with one bulge. It then has no symbols at all.
- A symbol stays a pixel further from its layer's line, and from the section's edge, than the gap.
- Nothing is drawn in a symbol's hollows, which have its ink on both sides, or above and below.
- Symbols cover at most about half of a layer, counting their gaps, however small the spacing.

### Marks
- Marks turn in steps of 3 degrees, and their ends bend by at most 45 degrees. A dip that's halfway
  between two steps goes to the one that's a multiple of 6.
- A mark looks up and down, in columns of 4 pixels, as far as the first boundary, hole or cut, in
  view or not. If both ways steer, its dip goes evenly between them, by way of level. If one does,
  it follows that one. Vertical ends are ignored, but a sloping end or dyke steers like any edge.
- A mark that nothing steers takes the dip at the nearest depth in the nearest steered column of its
  piece, which is the left one if two are as near.
- An upright layer looks left and right, and its dips go by way of vertical. No cut steers it, and
  if nothing else does, its marks are upright.
- A boundary counts as a cut wherever it's within a line width of the cut's middle, even for a
  fault. An erosion surface doesn't steer where it's that near to a fault or a limit, but a boundary
  beside it still does, if it's further from them.
- A boundary that runs along an erosion surface steers at the surface's dip. One that only meets it
  at an angle keeps its own, however many vertices it has, so a level bed stays level over the lip
  of a channel. It's at an angle if it goes on straight, to within half a line width, until it has
  drawn over a line width away.
- An edge of under 12 pixels, such as a step in a traced boundary or erosion surface, takes its dip
  from up to 12 pixels on each side too, but not from along a cut or beyond one.

### Pieces and dots
- A piece is a space in view between a layer's own lines and any cuts, whose pixels join side to
  side. So a thin arm or tip of a piece that has symbols stays blank.
- A piece with no symbol gets a callout if it has 169 pixels, times the square of `text_scale`, even
  if it's only blank by chance, as with a wide spacing.
- A layer with no symbols and only smaller pieces has just one callout, in one of the larger ones.
  If it's all but solid line, with hardly a dot's length of room, the dot is on that line. It keeps
  to one stretch between the faults, unless it only stands out in another.
- A dot is a square of twice the line width and a pixel. It's always drawn, though its edge is cut
  away where it's within the gap of a symbol.
- One pixel of its own is enough for a dot to stand out. It doesn't leave its piece to do so, even
  if a neighbor's line has strayed over all of that piece.
- To stand out, a dot may go to a bed's end if the section has blank paper beside that, or reach
  below the section from its lowest bed. It isn't pushed past a bed's end at the section's edge.

### Leaders and tags
- A tag goes in blank space, or outside the section if that makes a clearer callout. To the right of
  the layers and below them, tags are lined up, and leaders slant to reach them. Those below are all
  spaced for the widest of them, so one long code spreads them.
- Among the layers, a leader is level or upright, and only bends if it has no straight way out of
  which half shows. It has at most three bends, each in an open spot outside the symbols' gaps.
- A leader stays a line width and a pixel away from other dots, tags and parallel leaders. The
  search doesn't try every way, so a callout is sometimes crowded though a clear way exists.
- A leader has at least a pixel of blank on each side, except at its dot and at a crossing. A
  crossing lasts at most three widths of the line that's crossed and two pixels, so it's at about 30
  degrees or more. A leader and its dot don't touch a fault that's within 27 degrees of the way that
  it goes, however briefly.
- A leader is only broken in a symbol's hollows, and where it would come too near a symbol. What
  doesn't show at its full width, or is under another tag, counts as hidden.
- A callout would sooner be hidden than crowded, and a hidden one keeps its other rules. A leader
  isn't lengthened to make half of it show, nor bent for that once most of it has been hidden.
- Callouts can move within their pieces when any layer or its code is edited, and the letters of
  those with no code can change. That's so even if that layer has no callout, or is out of view.

### Codes and the legend
- Layers with the same name, mix and spacing share a row of the legend and its letters, if they have
  the same code, written the same way, or none has one. No other two may have codes that read the
  same in capitals, even if they're thick or out of view.
- Rows are in the order of the layers, and the one for faults has no `layers`. A code doesn't bring
  a callout with it, and a row whose layers have no callout has no tag.
- Letters run from A to Z and then from AA, in the order of the layers that have callouts and no
  code. They skip every layer's code, in either case, even one that's in no tag.
- A tag is as wide as its code needs, and `letters` has the code as it was written. Setting `code`
  to `none` removes it.
- The letters ß, µ, ª and º keep their own shapes. An en or em dash is drawn as a hyphen, and an
  accent that's given as a separate character is a solid block.
- A line of the legend that has accents is taller, by 3 pixels each way times the text scale.
