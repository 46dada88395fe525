// Takes the endings off a word, so that they can be checked apart from its base.
part proofs/endings

import ./characters { is_consonant, is_vowel }
import ./lexicon { Lexicon }
import ./marks
import ./patterns { Ending }
import ./sound { Sound }

// The ways that an ending changes its base's spelling, as in hopped, hoping and cried. A lesson
// teaches one by its label, as it does a pattern.
pub table SpellingChange | label: Str {
  doubling               | "doubling"
  drop_e                 | "drop-e"
  y_to_i                 | "y-to-i"
}

pub fn SpellingChange.is_label(name: Str) -> Bool {
  SpellingChange.all.any(change => change.label == name)
}

// An ending as it's joined to one word.
pub data Suffix { ending: Ending, change: SpellingChange? }

// A base word with its sounds, and the suffixes that follow it.
pub data Breakdown { base: Text, sounds: List<Sound>, suffixes: List<Suffix> }

pub spec fn Suffix.is_taught(self, taught: Set<Text>) -> Bool {
  taught.has(@ending.name) and if @change is some(change) { taught.has(change.label) } else { true }
}

// Returns the names of what a student needs for this suffix.
pub fn Suffix.names(self) -> List<Text> {
  claim every taught: Set<Text> {
    @is_taught(taught) == every name in result { taught.has(name) }
  }

  if @change is some(change) { [change.label, @ending.name] } else { [@ending.name] }
}

// How a base is spelled once the suffixes have been added to it.
pub spec fn spelled_with(base: [u8], suffixes: [Suffix]) -> [u8] {
  first = suffixes.first() else return base
  spelled_with(stem_of(base, first.change) + first.ending.letters.bytes, suffixes[1..])
}

pub spec fn said_with(base: [Sound], suffixes: [Suffix]) -> [Sound] {
  base + suffixes.flat_map(suffix => suffix.ending.sounds)
}

spec fn stem_of(base: [u8], change: SpellingChange?) -> [u8] {
  last = base.last() else return base
  match change {
    some(:doubling) => base + [last]
    some(:drop_e) if last == 'e' => base[..base.size - 1]
    some(:y_to_i) if last == 'y' => base[..base.size - 1] + ['i']
    else => base
  }
}

// When a spelling change may apply, and when a base may go without one. The letters are written
// out, and not taken from `is_vowel`, so that a slip there can't change this too.
spec fn may_change(base: [u8], change: SpellingChange?, ending: Ending) -> Bool {
  last = base.last() else return change is none
  is_consonant = last is 'b'..='d' | 'f'..='h' | 'j'..='n' | 'p'..='t' | 'v'..='x' | 'z'
  is_before_vowel = ending.letters[0] is 'a' | 'e' | 'i' | 'o' | 'u' | 'y'
  match change {
    none => not (last == 'e' and ending.letters[0] == 'e')
    some(:doubling) => is_consonant and is_before_vowel
    some(:drop_e) => last == 'e' and is_before_vowel
    some(:y_to_i) => last == 'y'
  }
}

// Each suffix in turn is added to a listed word, with a spelling change that may apply to it.
spec fn can_take(
  base: [u8],
  sounds: [Sound],
  suffixes: [Suffix],
  word: Str,
  lexicon: Lexicon,
) -> Bool {
  first = suffixes.first() else return true
  longer = stem_of(base, first.change) + first.ending.letters.bytes
  is_listed(base, sounds, word, lexicon)
    and may_change(base, first.change, first.ending)
    and can_take(longer, sounds + first.ending.sounds, suffixes[1..], word, lexicon)
}

// The listed word has to have the base's own letters, whichever spellings are tried for it.
spec fn is_listed(letters: [u8], sounds: [Sound], word: Str, lexicon: Lexicon) -> Bool {
  opaque
  any base: Text {
    base.bytes == letters and any spelling in marks.base_spellings(base, word) {
      marks.has_letters_of(spelling.bytes, letters)
        and any listed in lexicon.pronunciations(spelling) { listed == sounds }
    }
  }
}

// Adding some of the endings to the base, as the rules allow, gives this word's letters and sounds.
pub spec fn Breakdown.explains(
  self,
  word: Str,
  sounds: [Sound],
  endings: [Ending],
  lexicon: Lexicon,
) -> Bool {
  spelled_with(@base.bytes, @suffixes) == marks.to_sound_out(word).bytes
    and said_with(@sounds, @suffixes) == sounds
    and can_take(@base.bytes, @sounds, @suffixes, word, lexicon)
    and every suffix in @suffixes { endings.has(suffix.ending) }
}

// Returns each way to see the word as a base and endings. Those with the most endings come first,
// and the last is the word itself, with none.
pub fn breakdowns(
  word: Str,
  sounds: [Sound],
  endings: [Ending],
  lexicon: Lexicon,
) -> List<Breakdown> {
  claim every breakdown in result { breakdown.explains(word, sounds, endings, lexicon) }
  claim every breakdown: Breakdown {
    if breakdown.explains(word, sounds, endings, lexicon) { result.has(breakdown) }
  }

  var found = List<Breakdown>()
  var layer: List<Breakdown> = [Breakdown { base: marks.to_sound_out(word), sounds, suffixes: [] }]
  spec var depth = 0  // How many suffixes each breakdown in the layer has.
  while not layer.is_empty() {
    invariant every breakdown in layer { breakdown.explains(word, sounds, endings, lexicon) }
    invariant every breakdown: Breakdown {
      if breakdown.explains(word, sounds, endings, lexicon) and breakdown.suffixes.size == depth {
        layer.has(breakdown)
      }
    }

    invariant every breakdown: Breakdown {
      if breakdown.explains(word, sounds, endings, lexicon) and breakdown.suffixes.size < depth {
        found.has(breakdown)
      }
    }

    next_layer = layer.flat_map(breakdown => breakdown.shorter_bases(word, endings, lexicon))
    prove every breakdown: Breakdown {
      if breakdown.explains(word, sounds, endings, lexicon)
          and breakdown.suffixes.size == depth + 1 {
        next_layer.has(breakdown)
      }
    } by {
      has_longer_base(breakdown, word, sounds, endings, lexicon)
    }

    found = layer + found
    layer = next_layer
    spec depth += 1
  }

  prove every breakdown: Breakdown {
    if breakdown.explains(word, sounds, endings, lexicon) { breakdown.suffixes.size < depth }
  } by {
    none_is_deeper(breakdown, depth, word, sounds, endings, lexicon)
  }

  found
}

// This is the other breakdown with one more ending taken off.
spec fn Breakdown.refines(
  self,
  other: Breakdown,
  word: Str,
  endings: [Ending],
  lexicon: Lexicon,
) -> Bool {
  first = @suffixes.first() else return false
  endings.has(first.ending)
    and is_listed(@base.bytes, @sounds, word, lexicon)
    and @lacks(first.ending, first.change, other)
}

// Adding this ending to the base, with this change, gives the other breakdown.
spec fn Breakdown.lacks(self, ending: Ending, change: SpellingChange?, other: Breakdown) -> Bool {
  @suffixes == [Suffix { ending, change }] + other.suffixes
    and may_change(@base.bytes, change, ending)
    and stem_of(@base.bytes, change) + ending.letters.bytes == other.base.bytes
    and @sounds + ending.sounds == other.sounds
}

const changes: List<SpellingChange?> = [none, :doubling, :drop_e, :y_to_i]

// Takes one more ending off. What's left has to be a listed word, or bring would be br + ing.
fn Breakdown.shorter_bases(
  self,
  word: Str,
  endings: [Ending],
  lexicon: Lexicon,
) -> List<Breakdown> {
  claim every shorter in result { shorter.refines(self, word, endings, lexicon) }
  claim every shorter: Breakdown {
    if shorter.refines(self, word, endings, lexicon) { result.has(shorter) }
  }

  var found = List<Breakdown>()
  for ending in endings {
    for change in changes {
      shorter = @without(ending, change) else continue
      if shorter.has_listed_base(word, lexicon) { found.push(shorter) }
    }
  }

  found
}

fn Breakdown.has_listed_base(self, word: Str, lexicon: Lexicon) -> Bool {
  claim result == is_listed(@base.bytes, @sounds, word, lexicon)

  marks.base_spellings(@base, word).any(spelling => lexicon.lists(spelling, @sounds))
}

fn Breakdown.without(self, ending: Ending, change: SpellingChange?) -> Breakdown? {
  claim if result is some(shorter) { shorter.lacks(ending, change, self) }
  claim every shorter: Breakdown {
    if shorter.lacks(ending, change, self) { result == shorter }
  }

  stem = try @base.strip_suffix(ending.letters)
  if not @sounds.ends_with(ending.sounds) { return none }

  Breakdown {
    base: try base_of(stem, ending, change),
    sounds: @sounds[..@sounds.size - ending.sounds.size],
    suffixes: [Suffix { ending, change }] + @suffixes,
  }
}

// Undoes a spelling change, or returns none if it couldn't have made this stem before this ending.
fn base_of(stem: Str, ending: Ending, change: SpellingChange?) -> Text? {
  claim every base: Text {
    (result == base)
      == (may_change(base.bytes, change, ending) and stem_of(base.bytes, change) == stem.bytes)
  }

  is_before_vowel = is_vowel(ending.letters[0])
  match change {
    // Otherwise weed would be we + ed.
    none => if stem.ends_with("e") and ending.letters.starts_with("e") { none } else { stem }
    some(:doubling) => if is_before_vowel { try undoubled(stem) } else { none }
    some(:drop_e) => if is_before_vowel { stem + "e" } else { none }
    some(:y_to_i) => (try stem.strip_suffix("i")) + "y"
  }
}

fn undoubled(stem: Str) -> Str? {
  [.., before, last] = stem.bytes else return none
  if before == last and is_consonant(last) { stem[..stem.size - 1] } else { none }
}
