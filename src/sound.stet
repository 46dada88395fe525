// One speech sound, in whatever notation the tutor's files share, such as ARPAbet's AE or IPA's æ.
pub type Sound = Text

const arpabet_vowels: List<Text> =
  "AA AE AH AO AW AX AXR AY EH ER EY IH IX IY OW OY UH UW UX".words().map(vowel => "{vowel}")

// Drops ARPAbet's stress digit, since a pattern makes its sound in any syllable.
pub fn parse(symbol: Str) -> Sound {
  // Two symbols become one sound only if they're forms of the same ARPAbet vowel.
  claim result == symbol or (arpabet_vowels.has(result) and symbol.starts_with(result))

  for stress in ["0", "1", "2"] {
    if symbol.strip_suffix(stress) is some(vowel) and arpabet_vowels.has(vowel) { return vowel }
  }

  symbol
}

test "only a stress digit is dropped" {
  expect ["AH0", "EY1", "OW2", "K", "æ", "2"].map(parse) == ["AH", "EY", "OW", "K", "æ", "2"]
}

test "each of the CMU dictionary's vowels loses its stress" {
  for vowel in "IY IH EY EH AE AA AO OW UH UW AH ER AY AW OY".words() {
    for stress in 0..3 { expect parse("{vowel}{stress}") == vowel }
  }
}
