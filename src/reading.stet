// One full account of a word: its base aligned piece by piece, and then its endings.
import ./chart { Alignment }
import ./conditions { Context }
import ./endings { Breakdown }
import ./lexicon { Lexicon }
import ./patterns { Patterns }
import ./sound { Sound }

// `sounds` are the whole word's, and `alignment` is of the breakdown's base.
pub data Reading { sounds: List<Sound>, breakdown: Breakdown, alignment: Alignment }

// The reading is made of the tutor's patterns, and has every letter of the word and every sound of
// one of its listed pronunciations, in order, with nothing added. Conditions are ignored.
pub spec fn Reading.matches(self, word: Str, patterns: Patterns, lexicon: Lexicon) -> Bool {
  opaque
  lexicon.lists(word, @sounds)
    and @breakdown.explains(word, @sounds, patterns.endings, lexicon)
    and @alignment.accounts_for(@breakdown.base.bytes, @breakdown.sounds)
    and @alignment.uses_only(patterns)
}

// The reading matches the word, and each pattern stands where its conditions allow.
pub spec fn Reading.accounts_for(self, word: Str, patterns: Patterns, lexicon: Lexicon) -> Bool {
  opaque
  @matches(word, patterns, lexicon) and @misplaced_in(word).is_empty()
}

pub spec fn Reading.misplaced_in(self, word: Str) -> [Int] {
  @alignment.misplaced_in(Context.of(@breakdown.base, word))
}

// The reading matches the word, and names just the patterns that are misplaced. No other has fewer.
pub spec fn Reading.is_least_misplaced(
  self,
  word: Str,
  patterns: Patterns,
  lexicon: Lexicon,
) -> Bool {
  opaque
  @matches(word, patterns, lexicon)
    and @alignment.misplaced == @misplaced_in(word)
    and every other: Reading {
      if other.matches(word, patterns, lexicon) {
        @alignment.misplaced.size <= other.misplaced_in(word).size
      }
    }
}

pub spec fn Reading.is_taught(self, taught: Set<Text>) -> Bool {
  opaque
  @alignment.is_taught(taught) and every suffix in @breakdown.suffixes { suffix.is_taught(taught) }
}

// Returns the name of each pattern, ending and spelling change, as often as it's used.
pub fn Reading.names(self) -> List<Text> {
  claim every taught: Set<Text> {
    @is_taught(taught) == every name in result { taught.has(name) }
  }

  @alignment.pieces.flat_map(piece => piece.names())
    + @breakdown.suffixes.flat_map(suffix => suffix.names())
}

internal fn Reading.has_been_taught(self, taught: Set<Text>) -> Bool {
  claim result == @is_taught(taught)

  @names().all(name => taught.has(name))
}

// Returns the names that haven't been taught, once each.
pub fn Reading.untaught(self, taught: Set<Text>) -> Set<Text> {
  claim not result.has_any(taught)
  claim result.is_empty() == @is_taught(taught)
  claim every more: Set<Text> {
    if more.has_all(taught) and more.has_all(result) { @is_taught(more) }
  }

  claim every more: Set<Text> {
    if @is_taught(more) { more.has_all(result) }
  }

  Set.of(@names()).difference(taught)
}
