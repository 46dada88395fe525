// A passage's words, prepared once so that they can be judged for any student.
part proofs/passage

import ./decoding { Word, routes_decide_readability }
import ./lexicon { Lexicon }
import ./patterns { Patterns }
import ./student { Student }
import ./words

// A word, and how many times the passage has it.
pub data Entry { word: Word, count: Int } where count >= 1

// The entries are in the order that their words first appear.
pub type Passage { pub readonly entries: List<Entry>, pub readonly word_count: Size }
  claim @word_count >= 1 and @word_count == @entries.sum(entry => entry.count)

// A text with no words is refused, since it would pass for one that's fully readable.
pub data NoWords {}

pub spec fn Passage.is_from(self, patterns: Patterns, lexicon: Lexicon) -> Bool {
  every entry in @entries { entry.word.is_from(patterns, lexicon) }
}

// Each different spelling has one entry, which says how many times it appears.
pub spec fn Passage.counts(self, spellings: [Text]) -> Bool {
  @word_count == spellings.size
    and every entry in @entries { entry.count == spellings.count_of(entry.word.spelling) }
    and every spelling in spellings {
      @entries.count(entry => entry.word.spelling == spelling) == 1
    }
}

pub fn Passage.new(text: Str, patterns: Patterns, lexicon: Lexicon) -> Passage fails NoWords {
  claim fails == words.split(text, lexicon).is_empty()
  claim if succeeds {
    result.counts(words.split(text, lexicon)) and result.is_from(patterns, lexicon)
  }

  Passage.of_words(words.split(text, lexicon), patterns, lexicon)
}

fn Passage.of_words(spellings: [Text], patterns: Patterns, lexicon: Lexicon) -> Passage {
  claim fails == spellings.is_empty()
  claim if succeeds {
    result.counts(spellings) and result.is_from(patterns, lexicon)
  }

  if spellings.is_empty() { fail NoWords {} }

  var entries = List<Entry>()
  for spelling, count in tally(spellings) {
    entries.push(Entry { word: Word.new(spelling, patterns, lexicon), count })
  }

  Passage { entries, word_count: spellings.size }
}

fn tally(spellings: [Text]) -> Map<Text, Int> {
  claim result.values().sum() == spellings.size
  claim every spelling: Text {
    (result.get(spelling) else 0) == spellings.count_of(spelling)
  }

  var counts = Map<Text, Int>()
  for spelling in spellings { counts.increment(spelling) }
  counts
}

pub spec fn readable_total(entries: [Entry], student: Student) -> Int {
  entries.sum(entry => if entry.word.is_readable(student) { entry.count } else { 0 })
}

// Counts the running words that the student can sound out or knows by sight.
pub fn Passage.readable_count(self, student: Student) -> Size {
  claim result == readable_total(@entries, student)

  var count = 0
  for entry in @entries {
    if entry.word.can_be_read_by(student) { count += entry.count }
  }

  count
}
