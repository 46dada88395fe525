// What a student has been taught, and what it means for them to be able to read a word.
import ./lessons { Lesson, any_teaches }
import ./lexicon { Lexicon }
import ./patterns { Patterns }
import ./reading { Reading }

// `taught` has the names of patterns and spelling changes. The sight words are normalized, as
// `words.split` returns them.
pub data Student { taught: Set<Text>, sight_words: Set<Text> = Set() }

// Returns the student as they would be once these names were taught too.
pub fn Student.after(self, names: Set<Text>) -> Student {
  claim every name: Text {
    result.taught.has(name) == (@taught.has(name) or names.has(name))
  }

  claim identical(result.sight_words, @sight_words)

  Student { taught: @taught.union(names), sight_words: @sight_words }
}

// What it means to be able to read a word. It ranges over every possible reading, and so doesn't
// depend on how the code searches for one.
pub spec fn Student.can_read(self, spelling: Str, patterns: Patterns, lexicon: Lexicon) -> Bool {
  lexicon.has(spelling) and (@sight_words.has(spelling) or @can_decode(spelling, patterns, lexicon))
}

pub spec fn Student.can_decode(self, spelling: Str, patterns: Patterns, lexicon: Lexicon) -> Bool {
  any reading: Reading {
    reading.accounts_for(spelling, patterns, lexicon) and reading.is_taught(@taught)
  }
}

pub spec fn Student.knows_all_of(self, other: Student) -> Bool {
  @taught.has_all(other.taught) and @sight_words.has_all(other.sight_words)
}

// This is the earlier student, once these lessons and nothing else have been taught.
pub spec fn Student.is_after(self, sequence: [Lesson], earlier: Student) -> Bool {
  identical(@sight_words, earlier.sight_words) and every name: Text {
    @taught.has(name) == (earlier.taught.has(name) or any_teaches(sequence, name))
  }
}

// This is the earlier student, once these words and nothing else have been taught by sight.
pub spec fn Student.has_previewed(self, choice: [Text], earlier: Student) -> Bool {
  identical(@taught, earlier.taught) and every spelling: Text {
    @sight_words.has(spelling) == (earlier.sight_words.has(spelling) or choice.has(spelling))
  }
}
