test "a strip is split at its gaps, and any one stretch of it can be kept" {
  (art, kept) =
    each(("##.###..#", "...###..."), ("#\n#\n.\n#\n#\n#\n.\n.\n#", ".\n.\n.\n#\n#\n#\n.\n.\n."))
  shape = Bitmap.from_art(art)
  strip = Strip.of(shape)
  expect strip.stretches() == [(0, 2), (3, 6), (8, 9)].map(((start, end)) => Stretch { start, end })
  expect strip.only(Stretch { start: 3, end: 6 }).to_art() == kept
}
