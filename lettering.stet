// Capital letters of 5 by 7 pixels, for callouts and the legend.

import ./bitmap { Bitmap, Rect }

// The characters in `font`, in order. After them is a solid block, which stands for any other.
const characters: List<Char> =
  "ABCDEFGHIJKLMNOPQRSTUVWXYZ0123456789 .,:;'-+/()%<>=&?_#!\"$*@[\\]^`\{|}~°ÆÐÞßµªº".char_list()

const font_art = """
  .###. ####. .###. ####. ##### ##### .###. #...# .###. ..### #...# #.... #...# #...#
  #...# #...# #...# #...# #.... #.... #...# #...# ..#.. ...#. #..#. #.... ##.## #...#
  #...# #...# #.... #...# #.... #.... #.... #...# ..#.. ...#. #.#.. #.... #.#.# ##..#
  ##### ####. #.... #...# ####. ####. #.### ##### ..#.. ...#. ##... #.... #.#.# #.#.#
  #...# #...# #.... #...# #.... #.... #...# #...# ..#.. ...#. #.#.. #.... #...# #..##
  #...# #...# #...# #...# #.... #.... #...# #...# ..#.. #..#. #..#. #.... #...# #...#
  #...# ####. .###. ####. ##### #.... .#### #...# .###. .##.. #...# ##### #...# #...#

  .###. ####. .###. ####. .#### ##### #...# #...# #...# #...# #...# ##### .###. ..#..
  #...# #...# #...# #...# #.... ..#.. #...# #...# #...# #...# #...# ....# #...# .##..
  #...# #...# #...# #...# #.... ..#.. #...# #...# #...# .#.#. .#.#. ...#. #..## ..#..
  #...# ####. #...# ####. .###. ..#.. #...# #...# #.#.# ..#.. ..#.. ..#.. #.#.# ..#..
  #...# #.... #.#.# #.#.. ....# ..#.. #...# #...# #.#.# .#.#. ..#.. .#... ##..# ..#..
  #...# #.... #..#. #..#. ....# ..#.. #...# .#.#. ##.## #...# ..#.. #.... #...# ..#..
  .###. #.... .##.# #...# ####. ..#.. .###. ..#.. #...# #...# ..#.. ##### .###. .###.

  .###. ####. ...#. ##### ..##. ##### .###. .###. ..... ..... ..... ..... ..... ..#..
  #...# ....# ..##. #.... .#... ....# #...# #...# ..... ..... ..... .##.. .##.. ..#..
  ....# ....# .#.#. ####. #.... ...#. #...# #...# ..... ..... ..... .##.. .##.. .#...
  ...#. .###. #..#. ....# ####. ..#.. .###. .#### ..... ..... ..... ..... ..... .....
  ..#.. ....# ##### ....# #...# .#... #...# ....# ..... ..... .##.. .##.. .##.. .....
  .#... ....# ...#. #...# #...# .#... #...# ...#. ..... .##.. ..#.. .##.. ..#.. .....
  ##### ####. ...#. .###. .###. .#... .###. .##.. ..... .##.. .#... ..... .#... .....

  ..... ..... ....# ...#. .#... ##... ...#. .#... ..... .##.. .###. ..... .#.#. ..#..
  ..... ..#.. ....# ..#.. ..#.. ##..# ..#.. ..#.. ..... #..#. #...# ..... .#.#. ..#..
  ..... ..#.. ...#. .#... ...#. ...#. .#... ...#. ##### #.#.. ....# ..... ##### ..#..
  .###. ##### ..#.. .#... ...#. ..#.. #.... ....# ..... .#... ...#. ..... .#.#. ..#..
  ..... ..#.. .#... .#... ...#. .#... .#... ...#. ##### #.#.# ..#.. ..... ##### ..#..
  ..... ..#.. #.... ..#.. ..#.. #..## ..#.. ..#.. ..... #..#. ..... ..... .#.#. .....
  ..... ..... #.... ...#. .#... ...## ...#. .#... ..... .##.# ..#.. ##### .#.#. ..#..

  .#.#. ..#.. ..... .###. .###. #.... .###. ..#.. .#... ...## ..#.. ##... ..... .##..
  .#.#. .#### ..#.. #...# .#... #.... ...#. .#.#. ..#.. ..#.. ..#.. ..#.. ..... #..#.
  .#.#. #.#.. #.#.# #.### .#... .#... ...#. #...# ...#. ..#.. ..#.. ..#.. .#... #..#.
  ..... .###. .###. #.#.# .#... ..#.. ...#. ..... ..... .#... ..#.. ...#. #.#.# .##..
  ..... ..#.# #.#.# #.### .#... ...#. ...#. ..... ..... ..#.. ..#.. ..#.. ...#. .....
  ..... ####. ..#.. #.... .#... ....# ...#. ..... ..... ..#.. ..#.. ..#.. ..... .....
  ..... ..#.. ..... .###. .###. ....# .###. ..... ..... ...## ..#.. ##... ..... .....

  .#### .###. #.... .##.. ..... .###. .##.. #####
  #.#.. .#..# ####. #..#. #..#. #..#. #..#. #####
  #.#.. .#..# #...# #..#. #..#. #..#. #..#. #####
  ##### ###.# #...# #.#.. #..#. .#### .##.. #####
  #.#.. .#..# #...# #..#. #..#. ..... ..... #####
  #.#.. .#..# ####. #...# ###.# ##### ####. #####
  #.### .###. #.... #.##. #.... ..... ..... #####
  """

const font: Bitmap = Bitmap.from_art(font_art) catch _ { panic("the font is well formed") }
const glyphs_per_row = 14
const glyph_width = 5
const glyph_height = 7

// Each of the `letters` is drawn as its `plain` one, with the accent on top of that.
table Accent | letters: Str | plain: Str {
  grave      | "ÀÈÌÒÙ"      | "AEIOU"
  acute      | "ÁÉÍÓÚÝ"     | "AEIOUY"
  circumflex | "ÂÊÎÔÛ"      | "AEIOU"
  tilde      | "ÃÑÕ"        | "ANO"
  diaeresis  | "ÄËÏÖÜÿ"     | "AEIOUY"
  ring       | "Å"          | "A"
  cedilla    | "Ç"          | "C"
  stroke     | "Ø"          | "O"
}

// The accents, in the same order. They have `accent_room` more rows above a letter, and below it.
const accent_art = """
  .#... ...#. ..#.. .##.# ..... ..#.. ..... .....
  ..#.. ..#.. .#.#. #.##. .#.#. .#.#. ..... .....
  ..... ..... ..... ..... ..... ..#.. ..... ....#
  ..... ..... ..... ..... ..... ..... ..... ...#.
  ..... ..... ..... ..... ..... ..... ..... ...#.
  ..... ..... ..... ..... ..... ..... ..... ..#..
  ..... ..... ..... ..... ..... ..... ..... ..#..
  ..... ..... ..... ..... ..... ..... ..... ..#..
  ..... ..... ..... ..... ..... ..... ..... .#...
  ..... ..... ..... ..... ..... ..... ..... .#...
  ..... ..... ..... ..... ..... ..... ..#.. #....
  ..... ..... ..... ..... ..... ..... ...#. .....
  ..... ..... ..... ..... ..... ..... .##.. .....
  """

const accents: Bitmap = Bitmap.from_art(accent_art) catch _ { panic("the accents are well formed") }
const accent_room = 3

// `position` is that of a letter in the font.
data Glyph { position: Int, accent: Accent? = none }

fn Glyph.of(character: Char) -> Glyph {
  capital = match character {
    'a'..='z' | 'à'..='ö' | 'ø'..='þ' => Char(u8(Int(character) - 32))
    '–' | '—' => '-'
    else => character
  }

  for accent in Accent.all {
    at = accent.letters.char_list().find(capital) else continue
    return Glyph { position: position_of(Char(accent.plain[at])), accent }
  }

  Glyph { position: position_of(capital) }
}

fn position_of(character: Char) -> Int { characters.find(character) else characters.size }

// Returns a line of text, in which each of the font's pixels is `scale` pixels wide. One that has
// accents is taller both ways, so that its letters are still in its middle.
pub fn lettered(text: Str, scale: Int) -> Bitmap {
  glyphs = text.char_list().map(character => Glyph.of(character))
  room = if glyphs.any(glyph => glyph.accent is not none) { accent_room } else { 0 }
  advance = glyph_width + 1
  var line =
    Bitmap.new(max(glyphs.size * advance - 1, 0) * scale, (glyph_height + 2 * room) * scale)
  for at, Glyph { position, accent } in glyphs {
    (left, top) =
      (position % glyphs_per_row * advance, position / glyphs_per_row * (glyph_height + 1))
    for y in 0..glyph_height + 2 * room {
      for x in 0..glyph_width {
        is_ink = 0 <= y - room < glyph_height and font.get(left + x, top + y - room)
          or accent is some(own) and accents.get(Int(own) * advance + x, y)
        if not is_ink { continue }
        line.fill(Rect { x: (at * advance + x) * scale, y: y * scale, width: scale, height: scale })
      }
    }
  }

  line
}

// Returns a callout's letters in a frame, as they're shown in both the section and the legend.
pub fn tag(letters: Str, scale: Int) -> Bitmap {
  text = lettered(letters, scale)
  var framed = Bitmap.new(text.width + 8 * scale, text.height + 6 * scale)
  framed.frame(scale)
  framed.paint(text, 4 * scale, 3 * scale)
  framed
}

// Counts from 0 as A to Z, and then AA, AB and so on.
pub fn letters_for(number: Size) -> Text {
  claim number_for(result.bytes) == number + 1
  claim result.upper_ascii() == result

  var letters = "", left = number + 1
  while left > 0 {
    invariant left >= 0 and spelled(left) + letters.bytes == spelled(number + 1)

    letters = "{Char(u8('A' + (left - 1) % 26))}{letters}"
    left = (left - 1) / 26
  }

  letters
}

// Reads letters back as a number from 1, which shows that no two numbers have the same ones.
pub spec fn number_for(letters: [u8]) -> Int {
  last = letters.last() else return 0
  number_for(letters[..letters.size - 1]) * 26 + Int(last) - Int('A') + 1
}

spec fn spelled(number: Int) -> [u8] {
  claim if number >= 0 { number_for(result) == number }

  if number <= 0 { [] } else { spelled((number - 1) / 26) + [u8('A' + (number - 1) % 26)] }
}
