// Names that look different to a computer, and the same to a reader.
import random
import unicode
import ./drawn_rigs { pick }

// Writes the same words with other capitals, spaces and accent codes, and characters that don't
// show.
pub fn respelled(name: Str, seed: u32) -> Text {
  var rng = random.new(seed), spelling = ""
  for character in name.chars {
    letter = "{character}"
    ways: List<Text> = if character == ' ' {
      [" ", "  ", "\u{a0}", "\u{2009}", " \u{200b} "]
    } else {
      [letter, unicode.upper(letter), unicode.lower(letter), unicode.nfd(letter)]
    }

    spelling.add(pick(edit rng, ways))
  }

  spelling + pick(edit rng, ["", "\u{200b}", "\u{200e}"])
}
