// Capital letters of 5 by 7 pixels, for callouts and the legend.

import ./bitmap { Bitmap, Rect }

// The characters in `font`, in order. After them is a box, which stands for any other.
const characters = "ABCDEFGHIJKLMNOPQRSTUVWXYZ0123456789 .,:;'-+/()%<>=&?_#"

const font_art = """
  .###. ####. .###. ####. ##### ##### .###. #...# .###. ..### #...# #.... #...# #...#
  #...# #...# #...# #...# #.... #.... #...# #...# ..#.. ...#. #..#. #.... ##.## #...#
  #...# #...# #.... #...# #.... #.... #.... #...# ..#.. ...#. #.#.. #.... #.#.# ##..#
  ##### ####. #.... #...# ####. ####. #.### ##### ..#.. ...#. ##... #.... #.#.# #.#.#
  #...# #...# #.... #...# #.... #.... #...# #...# ..#.. ...#. #.#.. #.... #...# #..##
  #...# #...# #...# #...# #.... #.... #...# #...# ..#.. #..#. #..#. #.... #...# #...#
  #...# ####. .###. ####. ##### #.... .#### #...# .###. .##.. #...# ##### #...# #...#

  .###. ####. .###. ####. .#### ##### #...# #...# #...# #...# #...# ##### .###. ..#..
  #...# #...# #...# #...# #.... ..#.. #...# #...# #...# #...# #...# ....# #...# .##..
  #...# #...# #...# #...# #.... ..#.. #...# #...# #...# .#.#. .#.#. ...#. #..## ..#..
  #...# ####. #...# ####. .###. ..#.. #...# #...# #.#.# ..#.. ..#.. ..#.. #.#.# ..#..
  #...# #.... #.#.# #.#.. ....# ..#.. #...# #...# #.#.# .#.#. ..#.. .#... ##..# ..#..
  #...# #.... #..#. #..#. ....# ..#.. #...# .#.#. ##.## #...# ..#.. #.... #...# ..#..
  .###. #.... .##.# #...# ####. ..#.. .###. ..#.. #...# #...# ..#.. ##### .###. .###.

  .###. ####. ...#. ##### ..##. ##### .###. .###. ..... ..... ..... ..... ..... ..#..
  #...# ....# ..##. #.... .#... ....# #...# #...# ..... ..... ..... .##.. .##.. ..#..
  ....# ....# .#.#. ####. #.... ...#. #...# #...# ..... ..... ..... .##.. .##.. .#...
  ...#. .###. #..#. ....# ####. ..#.. .###. .#### ..... ..... ..... ..... ..... .....
  ..#.. ....# ##### ....# #...# .#... #...# ....# ..... ..... .##.. .##.. .##.. .....
  .#... ....# ...#. #...# #...# .#... #...# ...#. ..... .##.. ..#.. .##.. ..#.. .....
  ##### ####. ...#. .###. .###. .#... .###. .##.. ..... .##.. .#... ..... .#... .....

  ..... ..... ....# ...#. .#... ##... ...#. .#... ..... .##.. .###. ..... .#.#. #####
  ..... ..#.. ....# ..#.. ..#.. ##..# ..#.. ..#.. ..... #..#. #...# ..... .#.#. #...#
  ..... ..#.. ...#. .#... ...#. ...#. .#... ...#. ##### #.#.. ....# ..... ##### #...#
  .###. ##### ..#.. .#... ...#. ..#.. #.... ....# ..... .#... ...#. ..... .#.#. #...#
  ..... ..#.. .#... .#... ...#. .#... .#... ...#. ##### #.#.# ..#.. ..... ##### #...#
  ..... ..#.. #.... ..#.. ..#.. #..## ..#.. ..#.. ..... #..#. ..... ..... .#.#. #...#
  ..... ..... #.... ...#. .#... ...## ...#. .#... ..... .##.# ..#.. ##### .#.#. #####
  """

const font: Bitmap = Bitmap.from_art(font_art) catch _ { panic("the font is well formed") }
const glyphs_per_row = 14
const glyph_width = 5
const glyph_height = 7

// Returns a line of text, in which each of the font's pixels is `scale` pixels wide.
pub fn lettered(text: Str, scale: Int) -> Bitmap {
  advance = glyph_width + 1
  var line = Bitmap.new(max(text.char_count() * advance - 1, 0) * scale, glyph_height * scale)
  for at, character in text.upper_ascii().char_list() {
    glyph = characters.bytes.find_where(known => Char(known) == character) else characters.size
    (left, top) = (glyph % glyphs_per_row * advance, glyph / glyphs_per_row * (glyph_height + 1))
    for y in 0..glyph_height {
      for x in 0..glyph_width {
        if not font.get(left + x, top + y) { continue }
        line.fill(Rect { x: (at * advance + x) * scale, y: y * scale, width: scale, height: scale })
      }
    }
  }

  line
}

// Returns a callout's letters in a frame, as they're shown in both the section and the legend.
pub fn tag(letters: Str, scale: Int) -> Bitmap {
  text = lettered(letters, scale)
  var framed = Bitmap.new(text.width + 8 * scale, text.height + 6 * scale)
  framed.frame(scale)
  framed.paint(text, 4 * scale, 3 * scale)
  framed
}

// Counts from 0 as A to Z, and then AA, AB and so on.
pub fn letters_for(number: Size) -> Text {
  claim number_for(result.bytes) == number + 1

  var letters = "", left = number + 1
  while left > 0 {
    invariant left >= 0 and spelled(left) + letters.bytes == spelled(number + 1)

    letters = "{Char(u8('A' + (left - 1) % 26))}{letters}"
    left = (left - 1) / 26
  }

  letters
}

// Reads letters back as a number from 1, which shows that no two numbers have the same ones.
pub spec fn number_for(letters: [u8]) -> Int {
  last = letters.last() else return 0
  number_for(letters[..letters.size - 1]) * 26 + Int(last) - Int('A') + 1
}

spec fn spelled(number: Int) -> [u8] {
  claim if number >= 0 { number_for(result) == number }

  if number <= 0 { [] } else { spelled((number - 1) / 26) + [u8('A' + (number - 1) % 26)] }
}
