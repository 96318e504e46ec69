import unicode
import ./pictures { ink_of, plotted }

expect [0, 1, 25, 26, 27, 701, 702].map(number => letters_for(number))
  == ["A", "B", "Z", "AA", "AB", "ZZ", "AAA"]

expect lettered("", 1).width == 0

test "small letters are drawn as capitals, and an unknown character as a block" {
  expect lettered("lя5%", 1).to_art() == """
    #.....#####.#####.##...
    #.....#####.#.....##..#
    #.....#####.####.....#.
    #.....#####.....#...#..
    #.....#####.....#..#...
    #.....#####.#...#.#..##
    #####.#####..###.....##
    """
}

test "accents go above and below letters of the usual size" {
  expect lettered("çöé", 1).to_art() == """
    ...............#.
    .......#.#....#..
    .................
    .###...###..#####
    #...#.#...#.#....
    #.....#...#.#....
    #.....#...#.####.
    #.....#...#.#....
    #...#.#...#.#....
    .###...###..#####
    ..#..............
    ...#.............
    .##..............
    """
}

fn art_of(character: Char) -> Text { lettered("{character}", 1).to_art() }

fn is_promised(character: Char) -> Bool {
  Int(character) is 0x20..=0x7e
    or character is '°' | '–' | '—'
    or Int(character) <= 0xff and unicode.is_letter(character)
}

// Returns Latin-1, the alphabets and punctuation after it, and the last characters of Unicode.
fn some_characters() -> List<Char> {
  (List.filled_by(0x2200, code => code) + [0xfffd, 0x1f600, 0x10ffff]).filter_map(
    code => Char.of(u32(code))
  )
}

test "printable ASCII, the degree sign, dashes and Latin-1's letters are lettered, and no others" {
  mark = art_of('Г')
  for character in some_characters() {
    expect (character, art_of(character) != mark) == (character, is_promised(character))
  }
}

test "two characters only look the same if they have one capital, or are both dashes" {
  var looks = Map<Char, Text>()
  for character in some_characters().filter(character => is_promised(character)) {
    capital = if character is '–' | '—' { '-' } else { unicode.upper_char(character) }
    expect looks.get_or_insert(capital, art_of(character)) == art_of(character)
  }

  expect Set.of(looks.values()).size == looks.size
}

test "an accented letter is its own plain letter, with the same accent as its kin" {
  var marks = Map<Char, Bitmap>()
  for character in some_characters().filter(character => is_promised(character)) {
    [plain, accent] = unicode.nfd("{character}").char_list() else continue
    var mark = lettered("{character}", 1)
    expect mark.holds(lettered("{plain}", 1), 0, 3)
    mark.erase(lettered("{plain}", 1), 0, 3)
    expect marks.get_or_insert(accent, mark) == mark
  }

  expect marks.size == 7
}

test "the mark for a missing character differs from each letter and digit in a third of its pixels" {
  mark = lettered("Г", 1)
  for character in "ABCDEFGHIJKLMNOPQRSTUVWXYZ0123456789ÆÐÞß".chars {
    glyph = lettered("{character}", 1)
    expect plotted(5, 7, (x, y) => glyph.get(x, y) != mark.get(x, y)).ink_count() >= 12
  }
}

test "the characters that have always been lettered are as they were" {
  line = lettered("ABCDEFGHIJKLMNOPQRSTUVWXYZ0123456789 .,:;'-+/()%<>=&?_#", 1)
  expect (line.width, line.height, ink_of(line).sum(((x, y)) => (x * 7 + y).pow(2)))
    == (329, 7, 985_203_296)
}

test "a tag is scaled as a whole, and so is a line with accents" {
  (small, large) = each((tag("AB", 1), tag("AB", 3)), (lettered("Søç", 1), lettered("Søç", 3)))
  expect large == plotted(small.width * 3, small.height * 3, (x, y) => small.get(x / 3, y / 3))
}
