# Reviews

## 2027-01-09, at fc413fb

I read all of the code, and called it from a program that isn't committed.
- About 40,000 generated sections with codes: faulted folds, logs side by side and lenses, in many
  styles. None panicked or was refused, and the checks in reading.tests found no flaw in them.
- 5,770 of those with and without their codes, and 3,000 logs of thin beds at fractional depths. No
  symbol moved, no layer's count of callouts changed, and none of the logs was crowded.
- About 20,000 beds of a known dip between cuts, with vertices from 1 pixel apart. Two showed bug 4.
- Sections of 1 pixel and of 2^24 along one side, a gap and a line width of 1,024, A0 sheets in print
  styles, 1,000 faults, and README.md's examples from another project.

Below, whatever isn't given is the default, and symbols are the ready-made ones.

### Bugs, worst first

**1. Marks stand upright across the hinge of a steep fold that leans.**
- Input: a section 350 by 410 has clay (0, 190), (150, 10), (350, 250), (350, 340), (200, 160),
  (0, 400). That's an anticline whose limbs dip 50 degrees, and aren't overturned.
- Right: from x = 150 to 200, the top dips 50 and the base -50, so the marks should pass through
  level on the way, and arch over the hinge. SPEC.md has them follow the layer, and README.md has the
  dip go evenly from one to the other. With limbs of 44 degrees they do.
- Got: they pass through vertical, at right angles to the bedding, as at (177, 112). None of the 37
  marks there is within 50 degrees of level.
- It happens wherever the two dips differ by over 90. Take a smooth fold whose top is
  90 - 80 cos((x - 160) / 50) and whose base is 300 - 80 cos((x - 240) / 50), with a vertex every 5
  pixels. An upright band cuts through it like a dyke, with a mark at 87 degrees at (196, 136),
  between ones at -15 at (183, 151) and 12 at (218, 144). A level bed that narrows at 46 degrees from
  above and below gets such a band too. The model in steering.tests turns the same way as the code.

**2. A code, or another layer, changes which piece gets a callout.**
- Input: a section 100 by 100 has a log from x = 20 to 80, with gravel beds between the depths 0, 40,
  46 and 100. A fault runs from (50, 0) to (50, 100), and leaves each half of the thin bed smaller
  than a tag. Draw it, give the thin bed the code "PT1", and draw it again.
- Right: the same half has the callout both times, by the ticket's "Must hold" and rule 16.
- Got: the dot moves from (28, 43), left of the fault, to (74, 43), right of it.
- Rule 11 breaks in the same way. A section 60 by 100 has a gravel seam from (0, 40) to (60, 46), and
  a fault down x = 30. Its dot is at (42, 43). Add gravel from (30, 46) to (60, 100), and the dot
  crosses the fault to (17, 43). README.md called both rules proved.

**3. The dot of a thin layer along a fault can't be seen, and the caller isn't told.**
- Input: a section 200 by 200 has three layers of its full height: clay from x = 0 to 98, a gouge of
  gravel to 102 with the code "FG", and sand to 200. A fault runs from (100, 0) to (100, 200).
- Right: by rule 8, the leader can be followed to a dot, which NOTES.md says "always shows". Failing
  that, the callout should say that it's crowded or hidden.
- Got: the dot, at (100, 194), and all of the leader that's among the layers are lost in the fault's
  ink. Rows 1 to 198 are all the same from x = 96 to 104, so the tag seems to name the fault. Neither
  `is_crowded` nor `is_hidden` is set. A gouge 16 pixels wide does the same at a line width of 4.

**4. An end that's almost vertical tilts a mark in a level bed, though a limit runs along it.**
- Input: a section 240 by 140 has clay with the seed 4, and the outline (20, 20), (30, 20),
  (220, 20), (220, 120), (30, 120), (20.2, 120), (20.18, 110), (20.02, 30). A limit runs from
  (19.5, 0) to (19.5, 140), which is within a line width of all of the left end.
- Right: every mark is level, by rule 12. They are if the limit is at x = 20.
- Got: the mark at (30, 99) is at 21 degrees, as it is with no limit.

### For the owner to decide

These follow README.md and NOTES.md, but could hurt a user.
- **A letter can be another unit's code.** In the ticket's case 1, give only Bed 1 the code "A". Bed
  2's tag still reads A, which in the report's text is Bed 1. If Bed 2 has that code, Bed 3 reads B,
  though the ticket letters from A. Both are NOTES.md's question 1.
- **A code that's given twice by mistake is accepted.** With "PT1" on Beds 2 and 3, two tags and two
  rows read PT1, and nothing says which is which. That's question 2.
- **A seam of just 2 pixels that dips gently gets a callout at each step of its lines.** Gravel
  (0, 40), (1800, 49), (1800, 51), (0, 42) gets nine. Twenty such seams on an A0 sheet got 1,400, and
  20 when they were 2.1 pixels thick.
- **A piece that nothing steers is level, with no warning.** A block that faults enclose, in a bed
  that dips 6 degrees, had 68 level marks.
- **A curly apostrophe is lettered as a solid block,** as in "Smith’s Bed" from a word processor. So
  are the Ł and ź of "Łódź".
- **One fault through 1,000 thin layers** of an A0 sheet took the time from 6 s to 46 s, and left 50
  callouts crowded.

I also tried a thin arm of 800 pixels, which stays blank, and a bed of 3 pixels given twice, which is
accepted. Earlier tickets settled both.
