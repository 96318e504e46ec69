# Reviews

Bugs 1, 2, 3, 5 and 6 have since been mended, and the two points on codes settled. The rest stand.

## 2027-01-09, at fc413fb

I read all of the code, and called it from a program that isn't committed.
- About 40,000 generated sections with codes: faulted folds, logs side by side and lenses, in many
  styles. None panicked or was refused, and the checks in reading.tests found no flaw in them.
- 5,770 of those with and without their codes, and 3,000 logs of thin beds at fractional depths. No
  symbol moved, no layer's count of callouts changed, and none of the logs was crowded.
- About 20,000 beds of a known dip between cuts, with vertices from 1 pixel apart. Two showed bug 4.
- Sections of 1 pixel and of 2^24 along one side, a gap and a line width of 1,024, A0 sheets in print
  styles, 1,000 faults, and README.md's examples from another project.

Below, whatever isn't given is the default, and symbols are the ready-made ones.

### Bugs, worst first

**1. Marks stand upright across the hinge of a steep fold that leans.**
- Input: a section 350 by 410 has clay (0, 190), (150, 10), (350, 250), (350, 340), (200, 160),
  (0, 400). That's an anticline whose limbs dip 50 degrees, and aren't overturned.
- Right: from x = 150 to 200, the top dips 50 and the base -50, so the marks should pass through
  level on the way, and arch over the hinge. SPEC.md has them follow the layer, and README.md has the
  dip go evenly from one to the other. With limbs of 44 degrees they do.
- Got: they pass through vertical, at right angles to the bedding, as at (177, 112). None of the 37
  marks there is within 50 degrees of level.
- It happens wherever the two dips differ by over 90. Take a smooth fold whose top is
  90 - 80 cos((x - 160) / 50) and whose base is 300 - 80 cos((x - 240) / 50), with a vertex every 5
  pixels. An upright band cuts through it like a dyke, with a mark at 87 degrees at (196, 136),
  between ones at -15 at (183, 151) and 12 at (218, 144). A level bed that narrows at 46 degrees from
  above and below gets such a band too. The model in steering.tests turns the same way as the code.

**2. A code, or another layer, changes which piece gets a callout.**
- Input: a section 100 by 100 has a log from x = 20 to 80, with gravel beds between the depths 0, 40,
  46 and 100. A fault runs from (50, 0) to (50, 100), and leaves each half of the thin bed smaller
  than a tag. Draw it, give the thin bed the code "PT1", and draw it again.
- Right: the same half has the callout both times, by the ticket's "Must hold" and rule 16.
- Got: the dot moves from (28, 43), left of the fault, to (74, 43), right of it.
- Rule 11 breaks in the same way. A section 60 by 100 has a gravel seam from (0, 40) to (60, 46), and
  a fault down x = 30. Its dot is at (42, 43). Add gravel from (30, 46) to (60, 100), and the dot
  crosses the fault to (17, 43). README.md called both rules proved.

**3. The dot of a thin layer along a fault can't be seen, and the caller isn't told.**
- Input: a section 200 by 200 has three layers of its full height: clay from x = 0 to 98, a gouge of
  gravel to 102 with the code "FG", and sand to 200. A fault runs from (100, 0) to (100, 200).
- Right: by rule 8, the leader can be followed to a dot, which NOTES.md says "always shows". Failing
  that, the callout should say that it's crowded or hidden.
- Got: the dot, at (100, 194), and all of the leader that's among the layers are lost in the fault's
  ink. Rows 1 to 198 are all the same from x = 96 to 104, so the tag seems to name the fault. Neither
  `is_crowded` nor `is_hidden` is set. A gouge 16 pixels wide does the same at a line width of 4.

**4. An end that's almost vertical tilts a mark in a level bed, though a limit runs along it.**
- Input: a section 240 by 140 has clay with the seed 4, and the outline (20, 20), (30, 20),
  (220, 20), (220, 120), (30, 120), (20.2, 120), (20.18, 110), (20.02, 30). A limit runs from
  (19.5, 0) to (19.5, 140), which is within a line width of all of the left end.
- Right: every mark is level, by rule 12. They are if the limit is at x = 20.
- Got: the mark at (30, 99) is at 21 degrees, as it is with no limit.

### For the owner to decide

These follow README.md and NOTES.md, but could hurt a user.
- **A letter can be another unit's code.** In the ticket's case 1, give only Bed 1 the code "A". Bed
  2's tag still reads A, which in the report's text is Bed 1. If Bed 2 has that code, Bed 3 reads B,
  though the ticket letters from A. Both are NOTES.md's question 1.
- **A code that's given twice by mistake is accepted.** With "PT1" on Beds 2 and 3, two tags and two
  rows read PT1, and nothing says which is which. That's question 2.
- **A seam of just 2 pixels that dips gently gets a callout at each step of its lines.** Gravel
  (0, 40), (1800, 49), (1800, 51), (0, 42) gets nine. Twenty such seams on an A0 sheet got 1,400, and
  20 when they were 2.1 pixels thick.
- **A piece that nothing steers is level, with no warning.** A block that faults enclose, in a bed
  that dips 6 degrees, had 68 level marks.
- **A curly apostrophe is lettered as a solid block,** as in "Smith’s Bed" from a word processor. So
  are the Ł and ź of "Łódź".
- **One fault through 1,000 thin layers** of an A0 sheet took the time from 6 s to 46 s, and left 50
  callouts crowded.

I also tried a thin arm of 800 pixels, which stays blank, and a bed of 3 pixels given twice, which is
accepted. Earlier tickets settled both.

## 2027-01-09, at 316a25e

The code is the same as above, so bugs 1 to 4 stand. I read it again, and looked at what that review
didn't: my own symbols, mixes, holes, upright layers, heavy lines and beds that are all line. I
called it from a program that isn't committed.
- 6,000 sections split into blocks that meet exactly, half with a dyke as a hole. They had odd
  symbols of up to 130 by 70, shares from 0 to 2^32 - 1, and lines of up to 9 pixels. None panicked,
  was refused or took over 3 s.
- 600 of those again, with the outlines reversed, the holes' first points repeated, each cut given
  twice, and a share of 0 added. No symbol or callout moved.
- 12,000 beds of a known dip, upright or not, with lenses, dykes between cuts, and lines of up to 8
  pixels. Every mark was at that dip, or in a section with cuts, at its last resort.
- A0 sheets with marks of up to 1,000 pixels, a spacing of 1 and of 1,024, and 30 buried lenses in
  print styles. Also 40,000 layers, 2,000 beds of a pixel, and a ground line of 100,000 points. The
  slowest took 13 s.
- By eye, turned symbols of my own, and legends with odd names, sizes and styles.

### Bugs, worst first

**5. A level bed's marks tilt over the lip of a buried channel, if its base has many vertices.**
- Input: a section 600 by 200, with a line width of 4, has clay from (0, 0) to (600, 100), whose
  base has a vertex every 10 pixels. Gravel fills the channel (60, 100), (260, 150), (340, 150),
  (540, 100), and an erosion surface runs through those four points.
- Right: every mark is level. NOTES.md says that "a level bed stays level over the lip of a
  channel", and they all are if the same rectangle is given by its four corners.
- Got: 16 of the 302 marks tilt, by up to 12 degrees, as at (69, 93) and (538, 77). They reach up to
  y = 11, so the bed seems to sag over each lip.
- Heavier lines make it worse. Take a line width of 8, a vertex every 20 pixels, and a floor from
  (110, 150) to (490, 150). The mark at (67, 78) is at 36 degrees.
- The default style has it on gentle banks. With a vertex every 20 pixels, and a floor from
  (260, 120) to (340, 120), nine marks tilt, by up to 6 degrees.

**6. The dot of a very thin bed is lost in the beds' own lines, and the caller isn't told.**
- Input: a section 100 by 100 is a log of gravel beds between the depths 0, 40, 41, 42 and 100.
- Right: by rule 8, B's leader can be followed to a dot, which NOTES.md says "always shows". Failing
  that, the callout should say that it's crowded or hidden.
- Got: rows 40 to 42 are solid, and B's dot at (22, 41) adds nothing to them. Its leader just ends at
  that band, which both thin beds are in. Neither `is_crowded` nor `is_hidden` is set.
- Two beds of 4 pixels do the same at a line width of 4, as in a log 200 wide with the depths 0, 80,
  84, 88 and 200.
- So does one bed at the top of the section, such as topsoil. With the depths 0, 1.5 and 100, A has
  no dot to be seen, and its leader runs from the bottom of the log up to the top line.
- It looks like bug 3, but there's no cut in any of these.

**7. Two holes that share an edge leave a line where there's no layer, and a good lens is refused.**
- Input: a section 200 by 150 is filled by sand, with one hole from (50, 50) to (100, 100), and
  another from (100, 50) to (150, 100). A gravel lens runs from (50, 50) to (150, 100).
- Right: it's drawn, since the lens just fills the holes. NOTES.md says that a hole's line "is only
  drawn beside the layer, or where it runs along the outline". It is drawn if the first hole goes on
  to x = 102.
- Got: "layers 0 and 1 overlap. For a lens, cut a hole". Without the lens, the sand has a line down
  x = 100, through the middle of the empty space.

### For the owner to decide

These follow README.md and NOTES.md, but could hurt a user.
- **A thin piece can show only a layer's lesser symbol, and gets no callout.** A section 400 by 150
  has 80 parts gravel to 20 of sand in (0, 10), (190, 10), (205, 100), (400, 100), (400, 112),
  (0, 112), and a fault from (205, 0) to (205, 130). The piece on the right is 195 pixels long and
  too thin for a pebble. It has one grain of sand and nothing else, so it reads as sand or as blank.
- **A small lens can show only its rarest symbol.** One from (10, 10) to (34, 25), with 49 parts
  gravel, 2 of sand and 49 of silt, gets one grain of sand. With the sand listed last, it gets silt.
- **A unit with no thickness in view gets a callout and a row.** Clay (-100, 40), (-50, 70),
  (200, 70), (-100, 70) pinches out left of the section. It's still tagged, on the line between its
  neighbors, as if it were there.
- **A dyke is refused if each bed's hole is only that bed's part of it.** Beds 200 wide, from the
  depths 0 to 70 and 70 to 150, have holes from x = 80 to 120 over just those depths. A dyke that
  fills both is told "For a lens, cut a hole". README.md's way, the whole dyke as each hole, works.
- **The same proportions, written two ways, don't share a row.** Two thin beds named "Till", of
  gravel and sand at 3 to 1 and at 75 to 25, are lettered A and B.
