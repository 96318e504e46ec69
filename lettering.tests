import ./pictures { plotted }

expect [0, 1, 25, 26, 27, 701, 702].map(number => letters_for(number))
  == ["A", "B", "Z", "AA", "AB", "ZZ", "AAA"]

expect lettered("", 1).width == 0

test "small letters are drawn as capitals, and an unknown character as a box" {
  expect lettered("lö5%", 1).to_art() == """
    #.....#####.#####.##...
    #.....#...#.#.....##..#
    #.....#...#.####.....#.
    #.....#...#.....#...#..
    #.....#...#.....#..#...
    #.....#...#.#...#.#..##
    #####.#####..###.....##
    """
}

test "no two characters look the same" {
  glyphs = (characters + "~").char_list().map(character => lettered("{character}", 1).to_art())
  expect Set.of(glyphs).size == characters.size + 1
}

test "a tag is scaled as a whole" {
  (small, large) = (tag("AB", 1), tag("AB", 3))
  expect large == plotted(small.width * 3, small.height * 3, (x, y) => small.get(x / 3, y / 3))
}
