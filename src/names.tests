import random

// Writes the words in any case, with any spacing, and with characters that don't show.
pub fn disguised(words: [Str], edit rng: random.Rng) -> Text {
  spaces: [Str] = [" ", "  ", "\t", "\u{a0}", " \u{200b}", "\u{200e} "]
  var name = ""
  for i, word in words {
    if i > 0 or rng.chance(0.3) { name.add(spaces[rng.below(spaces.size)]) }
    name.add(if rng.chance(0.3) { unicode.upper(word) } else { word })
  }

  if rng.chance(0.3) { name.add(spaces[rng.below(spaces.size)]) }
  name
}
