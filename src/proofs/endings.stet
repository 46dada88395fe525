// Why taking endings off one at a time finds every breakdown, and nothing else.
part of endings

proof fn refining_keeps_the_word(
  shorter: Breakdown,
  longer: Breakdown,
  word: Str,
  sounds: [Sound],
  endings: [Ending],
  lexicon: Lexicon,
) {
  about shorter.refines(longer, word, endings, lexicon),
    longer.explains(word, sounds, endings, lexicon)

  require shorter.refines(longer, word, endings, lexicon),
    longer.explains(word, sounds, endings, lexicon)

  claim shorter.explains(word, sounds, endings, lexicon)
}

// Putting the first suffix back on gives another breakdown of the same word.
proof fn has_longer_base(
  shorter: Breakdown,
  word: Str,
  sounds: [Sound],
  endings: [Ending],
  lexicon: Lexicon,
) {
  require shorter.explains(word, sounds, endings, lexicon), shorter.suffixes.size > 0
  claim any longer: Breakdown {
    longer.explains(word, sounds, endings, lexicon)
      and shorter.refines(longer, word, endings, lexicon)
  }

  first = shorter.suffixes[0]
  suffixes = shorter.suffixes[1..]
  letters = stem_of(shorter.base.bytes, first.change) + first.ending.letters.bytes
  said = shorter.sounds + first.ending.sounds
  if suffixes.is_empty() {
    // With no suffix left, it's the word itself.
    longer = Breakdown { base: marks.to_sound_out(word), sounds, suffixes }
    prove longer.explains(word, sounds, endings, lexicon)
      and shorter.refines(longer, word, endings, lexicon)
  } else {
    // The letters are valid text, since they spell a listed word.
    prove is_listed(letters, said, word, lexicon)
    longer = Breakdown { base: letters.utf8() else "", sounds: said, suffixes }
    prove longer.base.bytes == letters
    prove longer.explains(word, sounds, endings, lexicon)
      and shorter.refines(longer, word, endings, lexicon)
  }
}

// If no breakdown has `depth` suffixes, none has more.
proof fn none_is_deeper(
  breakdown: Breakdown,
  depth: Int,
  word: Str,
  sounds: [Sound],
  endings: [Ending],
  lexicon: Lexicon,
) {
  require depth >= 0, breakdown.explains(word, sounds, endings, lexicon)
  require every other: Breakdown {
    if other.explains(word, sounds, endings, lexicon) { other.suffixes.size != depth }
  }

  decreases breakdown.suffixes.size
  claim breakdown.suffixes.size < depth

  if breakdown.suffixes.size > 0 {
    has_longer_base(breakdown, word, sounds, endings, lexicon)
    prove every longer: Breakdown {
      if longer.explains(word, sounds, endings, lexicon)
          and breakdown.refines(longer, word, endings, lexicon) {
        longer.suffixes.size < depth
      }
    } by {
      none_is_deeper(longer, depth, word, sounds, endings, lexicon)
    }
  }
}
