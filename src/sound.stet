// One speech sound, in whatever notation the tutor's files share, such as ARPAbet's AE or IPA's æ.
pub type Sound = Text

const arpabet_vowels: List<Text> =
  "AA AE AH AO AW AX AXR AY EH ER EY IH IX IY OW OY UH UW UX".words().map(vowel => "{vowel}")

// Drops ARPAbet's stress digit, since a pattern makes its sound in any syllable.
pub fn parse(symbol: Str) -> Sound {
  // Two symbols become one sound only if they're forms of the same ARPAbet vowel.
  claim result == symbol or (arpabet_vowels.has(result) and symbol.starts_with(result))

  has_stress = symbol.size > 1 and symbol[symbol.size - 1] is '0'..='2'
  if has_stress { symbol.first_bytes(symbol.size - 1) } else { symbol }
}

test "only a stress digit is dropped" {
  expect ["AH0", "EY1", "OW2", "K", "æ", "2"].map(parse) == ["AH", "EY", "OW", "K", "æ", "2"]
}
